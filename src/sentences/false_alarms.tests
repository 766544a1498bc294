// The mark [ok] dismisses the false alarms under its paragraph, and hides nothing else.
import ../app { App }
import ../bookings
import ../helpers { may, today }
import ../plan
import ../trip { Trip }
import ./support { documents, opening, rows_in, trip_after_porto }

// The line number of each problem.
fn flagged_lines(text: Str) -> List<Int> {
  found = trip_after_porto(text)
  found.flags.map(flag => found.paragraphs[flag.paragraph].line + 1)
}

// The totals, and each row of the bookings' tables with one space between its columns.
fn tables(found: Trip) -> List<Text> { [bookings.totals(found)] + rows_in(bookings.lines(found)) }

// The plan's words for the day with this heading.
fn plan_for(found: Trip, day: Str) -> Text {
  from_day = plan.printed(found).cut_text(day).1 else panic("the plan has no such day")
  from_day.cut_text("\n\n").0
}

test "with its only flag dismissed, the plan isn't a draft and there's nothing to settle" {
  text = "Booking ref 12-34-56. [ok]"
  found = trip_after_porto(text)
  expect found.flags == [] and plan_for(found, "Mon 3 May").contains("  Booking ref 12-34-56.\n")
  expect not documents(opening + text).contains(each("draft", "To settle", "pins nothing", "[ok]"))
}

test "the mark may be anywhere in its paragraph, in any case" {
  found = trip_after_porto(
    each(
      "[ OK ] Hire a car for five days. Booking ref 12-34-56.",
      "Booking ref 12-34-56 [Ok] covers the car.",
      "Booking ref 12-34-56. [net 90] [ok]",
      "An extra night at the Yeatman costs £180. [ok]",
    )
  )
  expect found.flags == [] and found.schedule.nights.size == 3
  expect plan.printed(trip_after_porto("Booking ref 12-34-56 [Ok] covers the car."))
    .contains("Booking ref 12-34-56 covers the car.")
}

test "nothing else is the mark" {
  rest = each("[ok with the hotel]", "[price [ok] by phone]", "ok", "\n[ok]", "[net\n[ok]\n90]")
  expect flagged_lines("Booking ref 12-34-56. {rest}") == [3]
}

test "the mark dismisses nothing under another paragraph" {
  text = "Booking ref 12-34-56. [ok]\nHire a car for five days."
  expect flagged_lines(text) == [4] and flagged_lines("A few nights.\n{text}") == [3, 5]
  expect documents(opening + text).contains("a draft, with 1 problem to settle")
  expect documents(opening + text).cut_text("To settle\n").1 is some(rest)
    and rest.starts_with("Line 4: ")
    and rest.count("Line ") == 1
}

test "for the mark, lines that a note joins are one paragraph" {
  text = each(
    "Booking ref 12-34-56. [net\n90] [ok]",
    "[ok] [net\n90] Booking ref 12-34-56.",
    "Rest. [net\n90] [ok] Booking ref 12-34-56.",
    "Booking ref 12-34-56. [net\n90] Hire a car [ok] for five days.",
    "Booking [net\n90] ref 12-34-56. [ok]",
  )
  expect flagged_lines(text) == [] and flagged_lines("{text}\nA few nights.") == [5]
}

test "an event in a place that the trip never reaches is still pinned to its day" {
  found = trip_after_porto("Port tasting in Gaia on 4 May. [ok]")
  expect found.flags == [] and found.margins[2]?.is_pinned == true
  expect plan_for(found, "Tue 4 May").contains("Port tasting in Gaia on 4 May.")
  expect tables(found).has("Tue 4 May Port tasting in Gaia on 4 May. pinned")
}

test "such an event clashes once the trip no longer has its day" {
  text = "{opening}Port tasting in Gaia on 6 May. [ok]"
  expect trip.read(text, today).flags == []
  expect trip.read(text.replace("3 May", "10 May"), today).flags.map(flag => flag.problem)
    == [:missed_event(4, may(6), may(10), none)]
  expect trip_after_porto("Port tasting in Gaia on 7 May. [ok]").flags.map(flag => flag.problem)
    == [:missed_event(1, may(7), may(6), none)]
}

test "F6 keeps the mark, and its flags stay dismissed" {
  text = "Train to Lisbon. [ok]\nTwo nights in Lisbon. Hire a car for five days. [ok]"
  var editor = App.new(opening + text, today)
  expect editor.trip.flags == [] and tables(editor.trip).has("Lisbon Thu 6 May Sat 8 May 2")
  editor.stretch(1)
  expect editor.text.ends_with("\nThree nights in Lisbon. Hire a car for five days. [ok]")
  expect editor.trip.flags == [] and tables(editor.trip).has("Lisbon Thu 6 May Sun 9 May 3")
}

// There's one for each kind of flag that's dismissed.
const false_alarms = [
  "Booking ref 12-34-56.",
  "Room 45 may suit you.",
  "Hire a car for five days.",
  "The pools stay open until 8 May.",
  "An extra night at the Yeatman costs £180.",
  "Four more nights: two nights at the Ritz.",
  "Two nights in Porto.",
  "The night train museum is good.",
  "Others fly Lisbon-Rome.",
  "Drive to wineries.",
  "Sleeper to Madrid. Two nights on board.",
  "Fly home. Price for 3 nights: £900.",
  "Two more nights, opera on 7 May.",
  "Port tasting in Gaia on 4 May.",
]

test "the mark dismisses each guess about wording, and changes no table" {
  text = each(false_alarms)
  expect flagged_lines(text) == [3]
  for at, byte in " {text} ".bytes {
    if byte != ' ' { continue }
    marked = " {text} "[..at] + " [ok]" + " {text} "[at..]
    found = trip_after_porto(marked)
    expect found.flags == [] and tables(found) == tables(trip_after_porto(text))
    expect not documents(opening + marked).contains("[")
  }
}

// There's one for each kind of flag that's kept, but for those about the departure day.
const true_alarms = [
  "Two nights to be arranged.",
  "Fly to Rome on 9 May.",
  "Fly to Rome on 4 May.",
  "Opera on 9 May.",
  "Lunch in London on 4 May.",
  "Fly from Lisbon to Rome.",
  "Board the train in Lisbon to Madrid.",
  "Two nights in Lisbon.",
  "Golf on the ninth day.",
  "Fly to Rome. Golf on Tuesday.",
  "Golf on Tuesday or on Wednesday.",
  "Fly to Rome on Friday.",
  "Opera on Friday 4 May.",
  "Two more nights from 6 May until 9 May.",
  "Two-night ferry to Bilbao, arriving the next day.",
  "9999999 more nights.",
  "Rest. [markup 40%",
]

test "the mark leaves a true alarm, even as it dismisses a false one beside it" {
  text = each(true_alarms)
  expect flagged_lines(text) == [3]
  expect documents("{opening}[ok] {text}") == documents(opening + text)
  expect trip_after_porto("Booking ref 12-34-56. [ok] {text}").flags == trip_after_porto(text).flags
}

test "the mark doesn't hide that the dates depend on today's" {
  text = each("Leave on 3 May.", "Three nights in Porto.")
  flags = trip.read("{text} [ok]", today).flags
  expect flags.size == 1 and flags == trip.read(text, today).flags
}

test "in a paragraph with no flags, the mark does nothing" {
  text = each("", "Fly home.", "Golf on Tuesday.", "Opera on 4 May.", "# Porto")
  expect documents("{opening}{text} [ok]") == documents(opening + text)
}

test "a heading is still one with the mark before it" {
  text = "# Two weeks in Spain\nFly home."
  mark = each("[ok]", "[ OK ] ", "[ok] [ok] ")
  expect documents(opening + mark + text) == documents(opening + text)
}
