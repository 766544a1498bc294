// The ways to write a date, and which end of a stay it pins.
import ../calendar
import ../drawn
import ../helpers { today }
import ../trip
import ./support { Sheet, after_porto, sheet_of, trip_after_porto }

// Whether the sheet says that a date pins nothing, and has nothing pinned.
fn is_left_unpinned(text: Str) -> Bool {
  found = after_porto(text)
  found.problems.any(problem => problem.contains("pins nothing"))
    and not found.rows.any(row => row.contains("pinned"))
}

test "a booking's date isn't ignored in silence" {
  expect after_porto("Fly to Rome on May the 9th.") == after_porto("Fly to Rome on 9 May.")
  expect is_left_unpinned("Fly to Rome on {each("09MAY", "the ninth of May", "Sunday the 9th")}.")
}

const ninths_of_may = [
  "9 May",
  "the 9th of May",
  "May the 9th",
  "Sunday, May the 9th",
  "the ninth of May",
  "May ninth",
  "May the ninth",
  "9May",
  "09MAY27",
  "9thMay",
  "9-May-2027",
  "9/5",
  "9.5",
  "9/5/27",
  "9.5.2027",
  "9-5-2027",
  "09-05-27",
  "the 9th",
  "9th",
  "Sunday the 9th",
  "Sun 9th",
  "the ninth",
]

test "however I write a booking's date, it's pinned there or I'm told that it isn't" {
  booking = each(
    "Fly to Rome on X.",
    "Fly to Rome on X at 10.",
    "On X, fly to Rome.",
    "Two more nights until X.",
    "Two more nights from X at the Ritz.",
    "Two more nights, booked for X.",
  )
  date = each(ninths_of_may)

  // After any other word than "on", 9.5 is likelier to be a time or a price.
  if date == "9.5" and not booking.lower_ascii().contains("on x") { return }
  text = booking.replace("X", date)
  expect after_porto(text) == after_porto(booking.replace("X", "9 May")) or is_left_unpinned(text)
}

test "other numbers raise no doubt about a date" {
  text = each(
    "The walls date from the 12th century.",
    "Shop on 5th Avenue.",
    "Your room is on the third floor.",
    "Rest on the first day.",
    "The lodges are open from 9.30 until 5.30.",
    "The desk is open 24/7, on 22-555-0100.",
    "The second may be better.",
    "In May the 2nd week is busy.",
    "Opera on 5 May first.",
    "Hire bikes for 1/2 day.",
    "Upgrade from second to first.",
  )
  expect after_porto(text).problems == []
}

test "a stay that's said to end on a date doesn't start on it" {
  expect after_porto("Two more nights {each("ending", "to")} 8 May.").rows
    == ["Porto Thu 6 May Sat 8 May 2 pinned"]
}

test "the year at the end of a range is its first date's too" {
  expect sheet_of("Stay in Porto from 4 May to 6 May 2028.")
    == Sheet { totals: "2 nights: 2 in stays", rows: ["Porto Thu 4 May Sat 6 May 2 pinned"] }
}

test "each way to say when a stay ends reads as \"until\" does" {
  stay = each(
    "Two more nights X 8 May.",
    "A week at the Ritz, X Thu 13 May.",
    "Two nights to be arranged X 9 May.",
  )
  cue = each("till", "to", "up to", "ending", "ending on", "checking out on")
  expect after_porto(stay.replace("X", cue)) == after_porto(stay.replace("X", "until"))
}

test "a stay that's pinned to a date starts on it" {
  expect after_porto("Two more nights {each("pinned", "fixed", "moved")} to 8 May.")
    == after_porto("Two more nights from 8 May.")
}

type Span = Int where 1 <= it <= 150

test "a range with its year only at the end has the dates that it would with both" (
  days_on: u16,
  nights: Span,
) {
  (first, last) =
    (calendar.with_year(today + days_on), drawn.written(today + days_on + nights, has_year: true))
  found = trip.read("Stay in Porto from {first.cut_last(' ').0} to {last}.", today)
  expect (found.schedule.departure, found.schedule.end)
    == (today + days_on, today + days_on + nights)
  expect found.flags == []
}

test "a time after a date isn't its year" {
  date = each("on 6 May 1430", "on 6 May, 0930", "on 6 May 2130", "May 6", "on 6 may")
  expect after_porto("Fly to Rome {date}.") == Sheet {
    totals: "3 nights: 3 in stays",
    rows: ["Porto to Rome Thu 6 May Thu 6 May 0 pinned"],
  }
}

test "four digits that begin with 20 are a date's year" {
  found = after_porto("Fly to Rome on 6 May 2028.")
  expect found.rows == ["Porto to Rome Sat 6 May 2028 Sat 6 May 2028 0 pinned"]
  expect found.totals == "369 nights: 3 in stays, 366 with nowhere to sleep"
}

test "the verb \"may\" pins nothing" {
  found = trip_after_porto("Room 12 may be noisy.")
  expect found.flags == [] and found.margins[2]?.is_pinned == false
}

test "\"may\" before \"be\", \"have\" or \"not\" reads as \"will\" does" {
  text = each(
    "Room 12 VERB quiet.",
    "Rooms 12-14 VERB quiet.",
    "Tickets for the 2nd VERB sold.",
    "Seats for the second VERB sold.",
    "Two more nights in room 7 VERB quiet.",
    "Fly to Rome at 10 VERB late.",
    "Two more nights from May 6-8 VERB wet.",
  )
  verb = each("be", "have", "not")
  (with_may, with_will) = (text.replace("VERB", "may {verb}"), text.replace("VERB", "will {verb}"))
  expect after_porto(with_may) == after_porto(with_will)
}

test "any other May is a month" {
  date = each("7 May be early", "7 MAY not later", "7 may, not later", "7 may before lunch")
  expect after_porto("Fly to Rome on {date}.") == after_porto("Fly to Rome on 7 May.")
}
