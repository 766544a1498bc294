// Gives the entries of a text their dates, and puts those that are steps in a schedule.
import ./calendar { Day, last_day }
import ./entry { Entry, bed_of }
import ./problem { Flag, Problem }
import ./schedule { Schedule, Step }
import ./timing

// The departure day is that of the first step with a date, unless nights come before it. That
// date is returned too, since unlike the departure it stays put when a stay "until" it grows.
pub fn departure_day(entries: [Entry], today: Day, edit flags: List<Flag>) -> (Day, Day) {
  claim every flag in flags {
    (old flags).has(flag)
      or flag.problem.is_of_other_kind() and entries.any(each => each.paragraph == flag.paragraph)
  }

  for Entry { paragraph, clause: said, .. } in entries {
    if bed_of(said.kind) is none { continue }
    var reported_later = List<Problem>()
    if said.dates.first() is some(dated) and dated.date.upcoming(today) is some(near) {
      if timing.of_step(said, near, edit reported_later)?.pin is some(day) {
        if dated.date.year is none { flags.push(Flag { paragraph, problem: :no_year(day) }) }
        return (day, near)
      }
    }

    if (said.nights else 0) > 0 { break }
  }

  if entries.first() is some(first) {
    flags.push(Flag { paragraph: first.paragraph, problem: :no_departure(today) })
  }

  (today, today)
}

// The slots are the counted entries', one each and in order. `steps` has the position of each
// slot's entry.
pub spec fn are_linked(entries: [Entry], trip: Schedule, steps: [Size]) -> Bool {
  steps.size == trip.slots.size
    and (every at, index in steps { index < entries.size and entries[index].slot == at })
    and (every at in 1..steps.size { steps[at - 1] < steps[at] })
    and every index, each in entries {
      each.slot is none or each.slot is some(at) and steps.get(at) == index
    }
}

// A step is counted as it's written, or else has a reason why not. An event has each of its dates.
pub spec fn is_dated(each: Entry, trip: Schedule, near: Day) -> Bool {
  if not each.date_problems.all(told => told.is_of_other_kind()) { return false }
  if not each.is_step() {
    return each.slot is none
      and each.event_days == timing.days_of(each.clause.dates, near).map(day => day.0)
  }

  each.event_days == [] and match each.slot {
    some(at) => at < trip.slots.size and is_as_written(each, trip.slots[at].step, near)
    none => each.date_problems.has(:no_length) or each.date_problems.has(:past_calendar)
  }
}

pub spec fn is_as_written(each: Entry, step: Step, near: Day) -> Bool {
  step.bed == bed_of(each.clause.kind)
    and timing.is_as_written(each.clause, near, step.nights, step.pin, each.date_problems)
}

// Whether they're the same but for their dates.
spec fn is_same_clause(a: Entry, b: Entry) -> Bool {
  a.paragraph == b.paragraph
    and a.passage == b.passage
    and a.clause == b.clause
    and a.position == b.position
}

// Returns the schedule and, for each of its slots, the position of its entry. `near` is the day
// from which a date with no year takes one.
pub fn date_all(edit entries: [Entry], departure: Day, near: Day) -> (Schedule, List<Size>) {
  proved require every each in entries { each.has_no_dates() }
  claim every index, each in entries { is_same_clause(each, (old entries)[index]) }
  claim are_linked(entries, result.0, result.1)
  claim every each in entries { is_dated(each, result.0, near) }

  var trip = Schedule.new(departure), steps = List<Size>()
  for index in 0..entries.size {
    date_one(edit entries[index], near, edit trip)
    if entries[index].slot is not none { steps.push(index) }
  }

  (trip, steps)
}

fn date_one(edit undated: Entry, near: Day, edit trip: Schedule) {
  proved require undated.has_no_dates()
  claim is_same_clause(undated, old undated) and is_dated(undated, trip, near)
  claim undated.slot is none or undated.slot == (old trip).slots.size
  claim trip.slots.size == (old trip).slots.size + if undated.slot is none { 0 } else { 1 }
  claim every at, slot in (old trip).slots { trip.slots[at] == slot }

  // A step with nights and no date is always counted, if the calendar has room for it.
  claim if undated.is_step()
      and undated.clause.dates == []
      and undated.clause.nights is some(nights) {
    (undated.slot is not none) == ((old trip).end + nights <= last_day)
  }

  bed = bed_of(undated.clause.kind) else {
    days = timing.resolve(undated.clause.dates, near, edit undated.date_problems)
    undated.event_days = days.map(day => day.0)
    return
  }

  found = timing.of_step(undated.clause, near, edit undated.date_problems) else return
  trip.add(Step { nights: found.nights, bed, pin: found.pin }) catch _ {
    return undated.date_problems.push(:past_calendar)
  }

  undated.slot = trip.slots.size - 1
}
