// Days that are named without a date, judged by the plan and the sheet.
import ./helpers { today }
import ./schedule
import ./trip

// These two lines put the traveler in Porto from Mon 3 to Thu 6 May.
const opening = "Leave London on 3 May 2027 and fly to Porto.\nThree nights in Porto.\n"

// Each step's dates, pin, bed and place.
fn steps_of(text: Str) -> List<(schedule.Slot, Text?)> {
  found = trip.read(opening + text, today)
  List.filled_by(
    found.schedule.slots.size,
    at => (found.schedule.slots[at], found.step(at).position.after?.name),
  )
}

test "naming a day leaves the steps as they are without it" {
  text = each(
    "Fly to Rome DAY.",
    "DAY drive to Lisbon.",
    "DAY, return to London.",
    "DAY return to London.",
    "Porto to Lisbon DAY.",
    "DAY, Porto to Lisbon by night train.",
    "Train to Madrid, DAY, overnight.",
    "Overnight train, DAY.",
    "Two-night ferry DAY to Bilbao.",
    "Fly back from Lisbon DAY.",
    "Leave Porto DAY and fly to Sydney, landing at 06:10+2.",
    "Fly to Tokyo. DAY you land at 07:15+1.",
    "Fly to Tokyo, arriving the next day, with dinner DAY, after a night on the plane.",
    "Fly to Rome, sleep well, DAY.",
    "DAY, 7 May, fly to Rome.",
    "Train to Lisbon. Two nights, DAY, in Lisbon.",
    "Two more nights, with fado DAY, from 8 May.",
    "Boat trip DAY.",
    "Leave at 9 DAY for a wine tour.",
  )
  day = each("on Friday morning", "on the second day", "on your last night", "on the 2nd full day")
  expect steps_of(text.replace("DAY", day))
    == steps_of(text.replace(", DAY", "").trim_prefix("DAY, ").replace("DAY", ""))
}

test "a ride or a day trip on a named day is no step" {
  text = each(
    "Night cruise on Tuesday.",
    "On the second day, a night cruise.",
    "On your last night, the night boat.",
    "Boat trip on the second day, 4 May.",
    "On the second day trip to Braga.",
  )
  expect steps_of(text) == steps_of("")
}

test "the last night train still takes a night" {
  expect steps_of("Travel to Madrid on the last night train.") == steps_of("Sleeper to Madrid.")
}

test "the figure of a counted day isn't flagged as a date" {
  text = each("On the 2nd morning, a walk.", "Fireworks on the 2nd day of the festival.")
  expect trip.read(opening + text, today).flags == []
}
