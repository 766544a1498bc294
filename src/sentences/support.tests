// What the tests in this folder share. Each of its other files has the tests of one subject, which
// read everyday sentences and judge them by the documents that come out.
import ../app { App }
import ../bookings
import ../calendar
import ../helpers { may, printed_bookings, today }
import ../plan
import ../sheet { Line }
import ../trip { Trip }

pub const first_line = "Leave London on 3 May 2027 and fly to Porto.\n"

// These two lines put the traveler in Porto from Mon 3 to Thu 6 May.
pub const opening = "{first_line}Three nights in Porto.\n"

pub fn trip_after_porto(text: Str) -> Trip { trip.read(opening + text, today) }

// The plan and then the bookings, as they're printed.
pub fn documents(text: Str) -> Text {
  plan.printed(trip.read(text, today)) + printed_bookings(text)
}

// The rows of the bookings' tables, with one space between their columns.
pub fn rows_in(lines: [Line]) -> List<Text> {
  lines.filter(line => line.tone is :table).map(line => line.text.words().list().join(" "))
}

fn problems_in(lines: [Line]) -> List<Text> {
  lines.filter(line => line.tone is :problem).map(line => line.text)
}

fn start_of_activities(lines: [Line]) -> Size {
  lines.find_where(line => line.text == "Activities") else lines.size
}

// The bookings' steps. `rows` are the stays and then the journeys, without those of the opening.
pub data Sheet { totals: Text, rows: List<Text>, problems: List<Text> = [] }

pub fn sheet_of(text: Str) -> Sheet {
  found = trip.read(text, today)
  lines = bookings.lines(found)
  Sheet {
    totals: bookings.totals(found),
    rows: rows_in(lines[..start_of_activities(lines)])
      .filter(row => not row.contains("Nights") and not row.contains("Mon 3 May")),
    problems: problems_in(lines),
  }
}

pub fn after_porto(text: Str) -> Sheet { sheet_of(opening + text) }

// The bookings' activities and events, and the problems.
pub data Agenda { rows: List<Text> = [], problems: List<Text> = [] }

pub fn agenda_of(text: Str) -> Agenda {
  lines = bookings.lines(trip.read(text, today))
  first = min(start_of_activities(lines) + 2, lines.size)  // It has a title and a row of headings.
  Agenda { rows: rows_in(lines[first..]), problems: problems_in(lines) }
}

pub fn agenda_after_porto(text: Str) -> Agenda { agenda_of(opening + text) }

// A day of May 2027, as the documents show it.
pub fn date_of(day: Int) -> Text { calendar.short(may(day), may(3)) }

// The text, once F5 for -1 or F6 for 1 has been pressed at its end, or else in the first paragraph
// that has the words `at`.
pub fn stretched(text: Str, change: Int, at: Str? = none) -> Text {
  var editor = App.new(text, today)
  if at is some(words) {
    _ = editor.handle(:key(:home, :ctrl), 200, 24)
    for _ in 0..text.cut_text(words).0.count("\n") {
      _ = editor.handle(:key(:down, :plain), 200, 24)
    }
  }

  editor.stretch(change)
  editor.text[..]
}

// Whether the sheet has no nights but the opening's, and says that some aren't counted.
pub fn is_left_uncounted(text: Str) -> Bool {
  found = after_porto(text)
  found.totals == "3 nights: 3 in stays"
    and found.problems.any(problem => problem.contains("isn't counted"))
}

pub fn activities_in(text: Str) -> Size { trip_after_porto(text).activities.size }

pub fn in_lisbon(text: Str) -> Sheet { after_porto("Train to Lisbon.\n{text}\nFly home.") }

pub const to_lisbon = "Porto to Lisbon Thu 6 May Thu 6 May 0"

// The flight home from Lisbon, on this day of May.
pub fn home_on(day: Int) -> Text { "Lisbon to London {date_of(day)} {date_of(day)} 0" }

pub type Pick = Int where 0 <= it < 120

pub type FewNights = Int where 1 <= it <= 3

pub fn one_of(choices: [Str], pick: Pick) -> Str { choices[pick % choices.size] }

// What may come before a stay's length, and after it.
pub const stay_leads = [
  "",
  "Then ",
  "Train to Lisbon for ",
  "Enjoy ",
  "At the Yeatman, ",
  "We add ",
]

pub const stay_tails = [
  "",
  " with breakfast at the Yeatman",
  " B&B in Porto",
  " Faro",
  " half board",
  " all-inclusive",
  " until 9 May",
  " by the river",
  " including dinner",
  " for shopping",
  " exploring Gaia",
  " booked from 6 May",
  " (room only)",
  ": the Yeatman",
  " - no car",
  "!",
  " to be arranged",
  " without car",
  " checking out on 9 May",
  " on the boat",
  " walking in the hills",
  " please",
]
