// Flags each event for which the traveler isn't there.
import ./calendar { Day }
import ./entry { Entry, place_named }
import ./problem { Flag, Problem }
import ./route { Place }
import ./schedule { Schedule }
import ./visits { Visit }

// `steps` has the position of each slot's entry.
pub fn flags(entries: [Entry], trip: Schedule, steps: [Size]) -> List<Flag> {
  proved require every each in entries { each.date_problems.all(told => told.is_doubt()) }
  claim every each in entries { each.is_step() or each.has_doubts_in(result) }
  claim every flag in result {
    (flag.problem.is_of_event() or flag.problem.is_doubt())
      and entries.any(each => each.paragraph == flag.paragraph)
  }

  known =
    visits.by_place(trip, starting_place(entries), steps.map(at => entries[at].position.after))
  var found = List<Flag>()
  for index, event in entries {
    invariant every done in entries[..index] { done.is_step() or done.has_doubts_in(found) }
    invariant every flag in found {
      (flag.problem.is_of_event() or flag.problem.is_doubt())
        and entries.any(each => each.paragraph == flag.paragraph)
    }

    if event.is_step() { continue }
    problem.flag_all(edit found, event.paragraph, problems_of(event, trip, known))
  }

  found
}

fn problems_of(event: Entry, trip: Schedule, known: Map<Text, List<Visit>>) -> List<Problem> {
  claim every told in event.date_problems { result.has(told) }
  claim every told in result { told.is_of_event() or event.date_problems.has(told) }

  var problems = copy event.date_problems
  for day in event.event_days {
    if problem_on(day, place_of(event), trip, known) is some(missed) {
      problems.push_unique(missed)
    }
  }

  problems
}

// Where the traveler is before the first step that has a place.
fn starting_place(entries: [Entry]) -> Place? {
  first = try entries.first_where(each => each.slot is not none and each.position.after is not none)
  first.position.before else place_named(first.clause.origin)
}

// An event is in the place that it names, or else wherever the trip is when it's mentioned.
fn place_of(event: Entry) -> Place? {
  named = if event.clause.kind is :other { event.clause.place } else { none }
  place_named(named) else event.position.after
}

fn problem_on(day: Day, place: Place?, trip: Schedule, known: Map<Text, List<Visit>>) -> Problem? {
  nearest = if place is some(there) {
    visits.nearest_day(known.get(there.key) else [], day) else return :never_visited(there.name)
  } else {
    day.clamp(trip.departure, max(trip.departure, trip.end))
  }

  if nearest == day {
    none
  } else {
    :missed_event((day - nearest).abs(), day, nearest, place?.name)
  }
}
