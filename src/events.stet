// Flags each event for which the traveler isn't there.
import ./calendar { Day }
import ./entry { Entry, place_named }
import ./outline { Paragraph }
import ./problem { Flag, Problem }
import ./route { Place }
import ./schedule { Schedule }
import ./visits { Visit }

// The trip sets out from `start`, and `places` has the one in which each slot leaves the traveler.
// The paragraphs say which events have the mark [ok].
pub data Course {
  paragraphs: [Paragraph],
  trip: read Schedule,
  start: Place?,
  places: List<Place?>,
}

// `steps` has the position of each slot's entry.
pub fn course_of(
  paragraphs: [Paragraph],
  entries: [Entry],
  trip: Schedule,
  steps: [Size],
) -> Course {
  from paragraphs, trip
  claim result.paragraphs == paragraphs
  claim result.trip == trip and result.places.size == steps.size
  claim every at, index in steps { result.places[at] == entries[index].position.after }

  first = entries.first_where(each => each.slot is not none and each.position.after is not none)
  start = first?.position.before else place_named(first?.clause.origin)
  Course { paragraphs, trip, start, places: steps.map(at => entries[at].position.after) }
}

// Whether the traveler spends a part of this day in this place. With no place, any day of the trip
// will do.
pub spec fn Course.is_there(self, place: Place?, day: Int) -> Bool {
  there = place else return day == @trip.departure or @trip.departure < day <= @trip.end
  visits.is_in(@trip, @start, @places, there.key, day)
}

// Where the traveler has to be for an event. With [ok], a place that the trip never reaches is
// taken to be nearby, so any day of the trip will do.
pub spec fn Course.place_for(self, event: Entry) -> Place? {
  place = place_of(event)
  is_ok = @paragraphs.get(event.paragraph)?.is_ok == true
  if is_ok and every day: Day { not @is_there(place, day) } { none } else { place }
}

// Whether this problem says that an event in this place is missed on this day.
pub spec fn is_about(told: Problem, place: Place?, day: Day) -> Bool {
  told is :missed_event(_, pin, _, name) and pin == day and name == place?.name
    or told is :never_visited(unreached) and place?.name == unreached
}

// Whether it's right: a missed event is as many days as it says from the nearest that would do.
pub spec fn Course.bears_out(self, told: Problem, place: Place?) -> Bool {
  match told {
    :missed_event(days, pin, nearest, _) => 0 < days == (pin - nearest).abs()
      and @is_there(place, nearest)
      and every day: Day { (day - pin).abs() >= days or not @is_there(place, day) }
    :never_visited(_) => every day: Day { not @is_there(place, day) }
    else => false
  }
}

// Each day of the event on which the traveler isn't there is flagged under its paragraph.
pub spec fn is_checked(event: Entry, course: Course, found: [Flag]) -> Bool {
  every day in event.event_days {
    course.is_there(course.place_for(event), day)
      or found.any(
        flag => flag.paragraph == event.paragraph
          and is_about(flag.problem, course.place_for(event), day)
      )
  }
}

// The problem is about one of the event's days, and is right.
pub spec fn is_fair(told: Problem, event: Entry, course: Course) -> Bool {
  event.event_days.any(day => is_about(told, course.place_for(event), day))
    and course.bears_out(told, course.place_for(event))
}

// An event is flagged just when the traveler isn't there for it, with the days that it's out by.
pub spec fn flag_events(found: [Flag], entries: [Entry], course: Course) -> Bool {
  (every event in entries { is_checked(event, course, found) }) and every flag in found {
    not flag.problem.is_of_event()
      or entries.any(
        event => event.paragraph == flag.paragraph and is_fair(flag.problem, event, course)
      )
  }
}

// Dropping flags of other kinds leaves each event rightly flagged.
pub proof fn other_kinds_dont_matter(all: [Flag], kept: [Flag], entries: [Entry], course: Course) {
  require flag_events(all, entries, course)
  require every flag in kept { all.has(flag) }
  require every flag in all { flag.problem.is_of_other_kind() or kept.has(flag) }
  claim flag_events(kept, entries, course)
}

pub fn flags(entries: [Entry], course: Course) -> List<Flag> {
  proved require every each in entries {
    each.date_problems.all(told => told.is_of_other_kind())
      and (not each.is_step() or each.event_days == [])
  }

  claim flag_events(result, entries, course)
  claim every each in entries { each.is_step() or each.has_date_problems_in(result) }
  claim every flag in result {
    (flag.problem.is_of_event() or flag.problem.is_of_other_kind())
      and entries.any(each => each.paragraph == flag.paragraph)
  }

  known = visits.by_place(course.trip, course.start, course.places)
  var found = List<Flag>()
  for index, event in entries {
    invariant flag_events(found, entries[..index], course)
    invariant every done in entries[..index] { done.is_step() or done.has_date_problems_in(found) }

    if event.is_step() { continue }
    problems = problems_of(event, course, known)
    spec told = problems
    problem.flag_all(edit found, event.paragraph, problems)
    prove every each in told {
      found.has(Flag { paragraph: event.paragraph, problem: each })
    }

    prove is_checked(event, course, found)
  }

  found
}

// An event is in the place that it names, or else wherever the trip is when it's mentioned.
pub fn place_of(event: Entry) -> Place? {
  named = if event.clause.kind is :other { event.clause.place } else { none }
  place_named(named) else event.position.after
}

fn problems_of(event: Entry, course: Course, known: Map<Text, List<Visit>>) -> List<Problem> {
  proved require visits.are_all(known, course.trip, course.start, course.places)
  claim every told in event.date_problems { result.has(told) }
  claim every told in result {
    event.date_problems.has(told) or is_fair(told, event, course)
  }

  claim every day in event.event_days {
    course.is_there(course.place_for(event), day)
      or result.any(told => is_about(told, course.place_for(event), day))
  }

  place = place_to_check(event, course, known)
  var problems = copy event.date_problems
  for day in event.event_days {
    if problem_on(day, place, course, known) is some(missed) { problems.push_unique(missed) }
  }

  problems
}

fn place_to_check(event: Entry, course: Course, known: Map<Text, List<Visit>>) -> Place? {
  place = try place_of(event)
  is_ok = course.paragraphs.get(event.paragraph)?.is_ok == true
  if is_ok and (known.get(place.key) else []).is_empty() { none } else { place }
}

fn problem_on(day: Day, place: Place?, course: Course, known: Map<Text, List<Visit>>) -> Problem? {
  proved require visits.are_all(known, course.trip, course.start, course.places)
  claim (result is none) == course.is_there(place, day)
  claim if result is some(told) { is_about(told, place, day) and course.bears_out(told, place) }

  nearest = if place is some(there) {
    visits.nearest_day(known.get(there.key) else [], day) else return :never_visited(there.name)
  } else {
    day.clamp(course.trip.departure, max(course.trip.departure, course.trip.end))
  }

  if nearest == day {
    none
  } else {
    :missed_event((day - nearest).abs(), day, nearest, place?.name)
  }
}
