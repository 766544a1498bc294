// Flags what's wrong with the steps of a trip: its wrong places, its clashes and its gaps.
import ./entry { Entry }
import ./problem { Flag, Problem }
import ./schedule { Schedule }

// `steps` has the position of each slot's entry.
pub fn step_flags(entries: [Entry], trip: Schedule, steps: [Size]) -> List<Flag> {
  var flags = List<Flag>()
  for each in entries {
    problem.flag_all(edit flags, each.paragraph, problems_of(each, trip))
    if each.slot is some(slot) and may_repeat(entries, trip, steps, slot) {
      flags.push(Flag { paragraph: each.paragraph, problem: :may_repeat })
    }
  }

  flags
}

fn problems_of(checked: Entry, trip: Schedule) -> List<Problem> {
  var found = List<Problem>()
  position = checked.position
  if position.before is some(here) {
    if position.leaves_elsewhere and checked.clause.origin is some(origin) {
      found.push(:not_reached(origin, here.name))
    }

    if position.lacks_journey and position.after is some(place) {
      found.push(:no_journey(here.name, place.name))
    }
  }

  if checked.is_step() { found.extend(checked.date_problems) }
  if checked.slot is some(at) {
    slot = trip.slots[at]
    if slot.clash_days() > 0 {
      found.push(:clash(slot.clash_days(), slot.start, slot.reached))
    }
  }

  found
}

// Whether the step in this slot is a stay that nothing sets apart from the one before it.
fn may_repeat(entries: [Entry], trip: Schedule, steps: [Size], at: Size) -> Bool {
  (said, place) = (entries[steps[at]].clause, entries[steps[at]].position.after)
  if said.kind is not :stay or said.says_more { return false }
  if said.lodging is not none or not said.dates.is_empty() { return false }

  for index, slot in reverse trip.slots[..at] {
    match slot.step.bed {
      :stay => return entries[steps[index]].position.after?.key == place?.key
      :journey => return false
      :nowhere => if slot.step.nights > 0 or slot.start > slot.reached { return false }
    }
  }

  false
}

// `paragraphs` has the one that each slot is written in.
pub fn gap_flags(trip: Schedule, paragraphs: [Size]) -> List<Flag> {
  var flags = List<Flag>(), day = trip.departure
  for run in trip.nights.chunks_by(night => night) {
    if run[0].bed is :nowhere {
      flags.push(Flag { paragraph: paragraphs[run[0].slot], problem: :gap(day, day + run.size) })
    }

    day += run.size
  }

  flags
}
