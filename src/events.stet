// Flags each event for which the traveler isn't there.
import ./calendar { Day }
import ./entry { Entry, place_named }
import ./problem { Flag, Problem }
import ./route { Place }
import ./schedule { Schedule }
import ./visits { Visit }

// `steps` has the position of each slot's entry.
pub fn flags(entries: [Entry], trip: Schedule, steps: [Size]) -> List<Flag> {
  known =
    visits.by_place(trip, starting_place(entries), steps.map(at => entries[at].position.after))
  var found = List<Flag>()
  for event in entries {
    if event.is_step() { continue }
    var problems = copy event.date_problems
    for day in event.event_days {
      if problem_on(day, place_of(event), trip, known) is some(missed) {
        problems.push_unique(missed)
      }
    }

    problem.flag_all(edit found, event.paragraph, problems)
  }

  found
}

// Where the traveler is before the first step that has a place.
fn starting_place(entries: [Entry]) -> Place? {
  first = try entries.first_where(each => each.slot is not none and each.position.after is not none)
  first.position.before else place_named(first.clause.origin)
}

// An event is in the place that it names, or else wherever the trip is when it's mentioned.
fn place_of(event: Entry) -> Place? {
  named = if event.clause.kind is :other { event.clause.place } else { none }
  place_named(named) else event.position.after
}

fn problem_on(day: Day, place: Place?, trip: Schedule, known: Map<Text, List<Visit>>) -> Problem? {
  nearest = if place is some(there) {
    visits.nearest_day(known.get(there.key) else [], day) else return :never_visited(there.name)
  } else {
    day.clamp(trip.departure, max(trip.departure, trip.end))
  }

  if nearest == day {
    none
  } else {
    :missed_event((day - nearest).abs(), day, nearest, place?.name)
  }
}
