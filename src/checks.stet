// Flags what's wrong with the steps of a trip: its wrong places, its clashes and its gaps.
import ./entry { Entry }
import ./problem { Flag, Problem }
import ./schedule { Schedule }
import ./calendar { Day }

// Whether this is a clash or a wrong place that the entry has, with the right days and names.
pub spec fn is_true_of(each: Entry, trip: Schedule, told: Problem) -> Bool {
  position = each.position
  match told {
    :clash(days, pin, reached) => each.slot is some(at)
      and trip.slots.get(at) is some(slot)
      and slot.step.pin == pin
      and slot.reached == reached
      and days == reached - pin
      and days > 0
    :not_reached(origin, here) =>
      position.leaves_elsewhere and each.clause.origin == origin and position.before?.name == here
    :no_journey(here, place) =>
      position.lacks_journey and position.before?.name == here and position.after?.name == place
    else => false
  }
}

// Each clash and wrong place is flagged under its paragraph, and no other is.
pub spec fn flag_steps(flags: [Flag], entries: [Entry], trip: Schedule) -> Bool {
  every flag: Flag {
    (flags.has(flag) and flag.problem.is_of_step()) == entries.any(
      each => each.paragraph == flag.paragraph and is_true_of(each, trip, flag.problem)
    )
  }
}

// `steps` has the position of each slot's entry.
pub fn step_flags(entries: [Entry], trip: Schedule, steps: [Size]) -> List<Flag> {
  proved require every each in entries { each.date_problems.all(told => told.is_of_other_kind()) }
  claim flag_steps(result, entries, trip)
  claim every each in entries { not each.is_step() or each.has_date_problems_in(result) }
  claim every flag in result {
    (flag.problem.is_of_step() or flag.problem.is_of_other_kind())
      and entries.any(each => each.paragraph == flag.paragraph)
  }

  var flags = List<Flag>()
  for each in entries {
    problem.flag_all(edit flags, each.paragraph, problems_of(each, trip))
    if each.slot is some(slot) and may_repeat(entries, trip, steps, slot) {
      flags.push(Flag { paragraph: each.paragraph, problem: :may_repeat })
    }
  }

  flags
}

fn problems_of(checked: Entry, trip: Schedule) -> List<Problem> {
  claim every told: Problem {
    result.has(told)
      == (is_true_of(checked, trip, told) or checked.is_step() and checked.date_problems.has(told))
  }

  var found = List<Problem>()
  position = checked.position
  if position.before is some(here) {
    if position.leaves_elsewhere and checked.clause.origin is some(origin) {
      found.push(:not_reached(origin, here.name))
    }

    if position.lacks_journey and position.after is some(place) {
      found.push(:no_journey(here.name, place.name))
    }
  }

  if checked.is_step() { found.extend(checked.date_problems) }
  if checked.slot is some(at) {
    slot = trip.slots[at]
    if slot.clash_days() > 0 {
      found.push(:clash(slot.clash_days(), slot.start, slot.reached))
    }
  }

  found
}

// Whether the step in this slot is a stay that nothing sets apart from the one before it.
fn may_repeat(entries: [Entry], trip: Schedule, steps: [Size], at: Size) -> Bool {
  (said, place) = (entries[steps[at]].clause, entries[steps[at]].position.after)
  if said.kind is not :stay or said.says_more { return false }
  if said.lodging is not none or not said.dates.is_empty() { return false }

  for index, slot in reverse trip.slots[..at] {
    match slot.step.bed {
      :stay => return entries[steps[index]].position.after?.key == place?.key
      :journey => return false
      :nowhere => if slot.step.nights > 0 or slot.start > slot.reached { return false }
    }
  }

  false
}

// A night with nowhere to sleep is in exactly one flagged gap, and any other night is in none.
pub spec fn flag_gaps(flags: [Flag], trip: Schedule) -> Bool {
  every day: Day {
    flags.count(flag => is_gap_on(flag, day))
      == if trip.night_of(day)?.bed == :nowhere { 1 } else { 0 }
  }
}

pub spec fn is_gap_on(flag: Flag, day: Int) -> Bool {
  flag.problem is :gap(first, morning) and first <= day < morning
}

// `paragraphs` has the one that each slot is written in.
pub fn gap_flags(trip: Schedule, paragraphs: [Size]) -> List<Flag> {
  claim flag_gaps(result, trip)
  claim every flag in result {
    flag.problem is :gap(first, morning)
      and first < morning
      and trip.night_of(first) is some(night)
      and paragraphs.get(night.slot) == flag.paragraph
  }

  var flags = List<Flag>(), first = trip.departure
  for index, night in trip.nights {
    invariant trip.departure <= first <= trip.departure + index
    invariant every at in first - trip.departure..index {
      index < trip.nights.size and trip.nights[at] == trip.nights[index]
    }

    invariant every day: Day {
      flags.count(flag => is_gap_on(flag, day))
        == if day < first and trip.night_of(day)?.bed == :nowhere { 1 } else { 0 }
    }

    if trip.nights.get(index + 1) == night { continue }
    morning = trip.departure + index + 1
    if night.bed is :nowhere {
      flags.push(Flag { paragraph: paragraphs[night.slot], problem: :gap(first, morning) })
    }

    first = morning
  }

  flags
}
