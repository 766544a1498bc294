// Everyday sentences, judged by the sheet from which the adviser books.
import ./bookings
import ./calendar
import ./drawn
import ./helpers { may, today }
import ./problem { Problem }
import ./trip
import ./sentences/messages { gap, unpinned_journey, unpinned_stay }
import ./sentences/support {
  Pick, Sheet, activities_in, after_porto, home_on, in_lisbon, one_of, opening, sheet_of, stretched,
  to_lisbon, trip_after_porto,
}

// Whether the sheet says that a date pins nothing, and has nothing pinned.
fn is_left_unpinned(text: Str) -> Bool {
  found = after_porto(text)
  found.problems.any(problem => problem.contains("pins nothing"))
    and not found.rows.any(row => row.contains("pinned"))
}

test "a booking's date isn't ignored in silence" {
  expect after_porto("Fly to Rome on May the 9th.") == after_porto("Fly to Rome on 9 May.")
  expect is_left_unpinned("Fly to Rome on {each("09MAY", "the ninth of May", "Sunday the 9th")}.")
}

const ninths_of_may = [
  "9 May",
  "the 9th of May",
  "May the 9th",
  "Sunday, May the 9th",
  "the ninth of May",
  "May ninth",
  "May the ninth",
  "9May",
  "09MAY27",
  "9thMay",
  "9-May-2027",
  "9/5",
  "9.5",
  "9/5/27",
  "9.5.2027",
  "9-5-2027",
  "09-05-27",
  "the 9th",
  "9th",
  "Sunday the 9th",
  "Sun 9th",
  "the ninth",
]

test "however I write a booking's date, it's pinned there or I'm told that it isn't" {
  booking = each(
    "Fly to Rome on X.",
    "Fly to Rome on X at 10.",
    "On X, fly to Rome.",
    "Two more nights until X.",
    "Two more nights from X at the Ritz.",
    "Two more nights, booked for X.",
  )
  date = each(ninths_of_may)

  // After any other word than "on", 9.5 is likelier to be a time or a price.
  if date == "9.5" and not booking.lower_ascii().contains("on x") { return }
  text = booking.replace("X", date)
  expect after_porto(text) == after_porto(booking.replace("X", "9 May")) or is_left_unpinned(text)
}

test "other numbers raise no doubt about a date" {
  text = each(
    "The walls date from the 12th century.",
    "Shop on 5th Avenue.",
    "Your room is on the third floor.",
    "Rest on the first day.",
    "The lodges are open from 9.30 until 5.30.",
    "The desk is open 24/7, on 22-555-0100.",
    "The second may be better.",
    "In May the 2nd week is busy.",
    "Opera on 5 May first.",
    "Hire bikes for 1/2 day.",
    "Upgrade from second to first.",
  )
  expect after_porto(text).problems == []
}

test "a stay that's said to end on a date doesn't start on it" {
  expect after_porto("Two more nights {each("ending", "to")} 8 May.").rows
    == ["Porto Thu 6 May Sat 8 May 2 pinned"]
}

test "the year at the end of a range is its first date's too" {
  expect sheet_of("Stay in Porto from 4 May to 6 May 2028.")
    == Sheet { totals: "2 nights: 2 in stays", rows: ["Porto Thu 4 May Sat 6 May 2 pinned"] }
}

test "each way to say when a stay ends reads as \"until\" does" {
  stay = each(
    "Two more nights X 8 May.",
    "A week at the Ritz, X Thu 13 May.",
    "Two nights to be arranged X 9 May.",
  )
  cue = each("till", "to", "up to", "ending", "ending on", "checking out on")
  expect after_porto(stay.replace("X", cue)) == after_porto(stay.replace("X", "until"))
}

test "a stay that's pinned to a date starts on it" {
  expect after_porto("Two more nights {each("pinned", "fixed", "moved")} to 8 May.")
    == after_porto("Two more nights from 8 May.")
}

type Span = Int where 1 <= it <= 150

test "a range with its year only at the end has the dates that it would with both" (
  days_on: u16,
  nights: Span,
) {
  (first, last) =
    (calendar.with_year(today + days_on), drawn.written(today + days_on + nights, has_year: true))
  found = trip.read("Stay in Porto from {first.cut_last(' ').0} to {last}.", today)
  expect (found.schedule.departure, found.schedule.end)
    == (today + days_on, today + days_on + nights)
  expect found.flags == []
}

test "a time after a date isn't its year" {
  date = each("on 6 May 1430", "on 6 May, 0930", "on 6 May 2130", "May 6", "on 6 may")
  expect after_porto("Fly to Rome {date}.") == Sheet {
    totals: "3 nights: 3 in stays",
    rows: ["Porto to Rome Thu 6 May Thu 6 May 0 pinned"],
  }
}

test "four digits that begin with 20 are a date's year" {
  found = after_porto("Fly to Rome on 6 May 2028.")
  expect found.rows == ["Porto to Rome Sat 6 May 2028 Sat 6 May 2028 0 pinned"]
  expect found.totals == "369 nights: 3 in stays, 366 with nowhere to sleep"
}

test "the verb \"may\" pins nothing" {
  found = trip_after_porto("Room 12 may be noisy.")
  expect found.flags == [] and found.margins[2]?.is_pinned == false
}

test "\"may\" before \"be\", \"have\" or \"not\" reads as \"will\" does" {
  text = each(
    "Room 12 VERB quiet.",
    "Rooms 12-14 VERB quiet.",
    "Tickets for the 2nd VERB sold.",
    "Seats for the second VERB sold.",
    "Two more nights in room 7 VERB quiet.",
    "Fly to Rome at 10 VERB late.",
    "Two more nights from May 6-8 VERB wet.",
  )
  verb = each("be", "have", "not")
  (with_may, with_will) = (text.replace("VERB", "may {verb}"), text.replace("VERB", "will {verb}"))
  expect after_porto(with_may) == after_porto(with_will)
}

test "any other May is a month" {
  date = each("7 May be early", "7 MAY not later", "7 may, not later", "7 may before lunch")
  expect after_porto("Fly to Rome on {date}.") == after_porto("Fly to Rome on 7 May.")
}

test "nights whose accommodation isn't booked are a gap" {
  rest = each(
    ", accommodation to be arranged.",
    ", accommodation to be arranged. [ok]",
    ", still to be arranged.",
    ", accommodation TBC.",
    ", not booked.",
    " with no hotel yet.",
    " to be booked.",
    ". The hotel is not yet booked.",
  )
  expect in_lisbon("Two nights in Lisbon{rest}") == Sheet {
    totals: "5 nights: 3 in stays, 2 with nowhere to sleep",
    rows: [to_lisbon, home_on(8)],
    problems: [gap(4, 6, 8)],
  }
}

test "a stay is booked though something else isn't" {
  rest =
    each(", transfers to be arranged.", " with dinner to be booked.", ". Dinner is not booked.")
  expect in_lisbon("Two nights in Lisbon{rest}") == Sheet {
    totals: "5 nights: 5 in stays",
    rows: ["Lisbon Thu 6 May Sat 8 May 2", to_lisbon, home_on(8)],
  }
}

const no_bed_phrases = [
  "to be arranged", "to be booked", "not booked", "not yet booked", "no hotel yet", "TBC", "TBA",
  "tbc", "TO BE BOOKED", "Not Booked",
]

// Each is of two nights, and has a place for its DAYS.
const two_nights = [
  "Two nights at the Ritz",
  "Two more nights",
  "2 more nights Porto",
  "Two more nights in Porto",
  "Two more nights (B&B) in Porto",
  "Stay in Porto DAYS",
]

// Each follows a stay, and is true if its PHRASE is about the stay's bed.
const remarks_on_a_stay = [
  (" PHRASE", true),
  (", PHRASE", true),
  (" (PHRASE)", true),
  (" with the room PHRASE", true),
  (" but the hotel is still PHRASE", true),
  (", half board, accommodation PHRASE", true),
  (" with breakfast and Hotel PHRASE", true),
  (". Accommodation PHRASE", true),
  (". [net\n90] Room PHRASE", true),
  (", by the river. Sadly, the hotel is PHRASE", true),
  (", half board, PHRASE, drive to Porto", true),
  (", tickets PHRASE", false),
  (". Dinner is PHRASE", false),
  (". Rest. Hotel PHRASE", false),
  (".\nHotel PHRASE", false),
  (", then drive to Porto. Hotel PHRASE", false),
  (". PHRASE: the drive to Porto", false),
  (" [hotel PHRASE]", false),
]

data Lodged { stay: Pick, remark: Pick, phrase: Pick, has_ok: Bool }
type Lodgings = List<Lodged> where it.size <= 6

// Each stay is listed as booked, or else is a flagged gap, just as its remark says.
fn check_beds(lodgings: [Lodged]) {
  var text = copy opening, day = 6, booked = List<Int>(), gaps = List<Int>()
  for lodged in lodgings {
    (remark, has_no_bed) = remarks_on_a_stay[lodged.remark % remarks_on_a_stay.size]
    stay = one_of(two_nights, lodged.stay).replace("DAYS", "{day}-{day + 2} May")
    text.add(stay + remark.replace("PHRASE", one_of(no_bed_phrases, lodged.phrase)))
    text.add(if lodged.has_ok { ". [ok]\n" } else { ".\n" })
    if has_no_bed { gaps.push(may(day)) } else { booked.push(may(day)) }
    day += 2
  }

  found = trip.read(text, today)
  expect (
    text,
    found.schedule.slots[3..].filter(slot => slot.step.bed is :stay).map(slot => slot.start),
  ) == (text, booked)
  expect (text, found.flags.map(flag => flag.problem))
    == (text, gaps.map(first => Problem.gap(first, first + 2)))
}

test "nights that I say have no bed are flagged, and just the others are listed as booked" (
  lodgings: Lodgings,
) {
  check_beds(lodgings)
}

test "each way to say that there's no bed works with each way to write a stay" {
  (stay, remark) = (each(0..two_nights.size), each(0..remarks_on_a_stay.size))
  for phrase in 0..no_bed_phrases.size {
    check_beds([Lodged { stay, remark, phrase, has_ok: false }])
  }
}

test "a stay is pinned by its \"from\", though other words come between" {
  stay = each(
    "Two nights in Lisbon with breakfast, booked from 7 May.",
    "Two nights bed and breakfast in Lisbon from 7 May.",
    "Two nights in Lisbon, commencing 7 May.",
  )
  expect activities_in("Train to Lisbon.\n{stay}") == 0
  expect in_lisbon(stay) == Sheet {
    totals: "6 nights: 5 in stays, 1 with nowhere to sleep",
    rows: ["Lisbon Fri 7 May Sun 9 May 2 pinned", to_lisbon, home_on(9)],
    problems: [gap(4, 6, 7)],
  }

  text = "{opening}Train to Lisbon.\n{stay.replace("7", "6")}\nFly home."
  longer = sheet_of(stretched(text, 1, at: "Three nights"))
  expect sheet_of(text).problems == [] and longer.rows[0] == "Lisbon Thu 6 May Sat 8 May 2 pinned"
  expect longer.problems is [told] and told.starts_with("Line 4: Clash of 1 day")
}

test "I'm told of a date that doesn't pin the booking beside it" {
  flight = each("Fly to Paris, France on 7 May.", "Fly to Paris with Ann and Bob on 7 May.")
  loose = after_porto("Fly to Paris.\nThree nights in Paris.")
  expect after_porto("{flight}\nThree nights in Paris.")
    == Sheet { ..loose, problems: [unpinned_journey(3, "7 May")] }
  expect after_porto("{flight} [ok]\nThree nights in Paris.") == loose
  expect in_lisbon("Two nights at the Ritz, moved to 7 May.")
    == Sheet { ..in_lisbon("Two nights at the Ritz."), problems: [unpinned_stay(4, "7 May")] }
}

test "a date that's plainly something else's pins nothing, and raises no doubt" {
  text = each(
    "Fly to Paris for the wedding on 8 May.\nThree nights in Paris.",
    "Train to Lisbon.\nTwo nights in Lisbon, with a car from 7 May.",
    "Train to Lisbon.\nTwo nights in Lisbon. Opera on 7 May.",
    "Opera on 5 May, then train to Lisbon.",
  )
  found = after_porto(text)
  expect found.problems == [] and not found.rows.any(row => row.contains("pinned"))
  expect activities_in(text) == 1
}

const bookings_to_pin = [
  "Two more nights",
  "Two nights at the Ritz",
  "Two more nights in Porto",
  "Drive to Braga for two nights",
  "Fly to Rome",
  "Overnight train to Madrid",
  "Fly home",
]

const words_between = [
  ", economy class",
  " with Ann and Bob",
  " (sea view)",
  ", including breakfast, all paid",
  "; Ann's treat",
  " and a bottle of port",
  " - deposit paid",
  ", for a rest, as agreed",
]

const date_leads = [" from", ", booked from", ", commencing", " from the", " on", ", moved to", ","]

type Betweens = List<Pick> where it.size <= 3
type FirstStay = Int where 1 <= it <= 9

test "whatever comes between, a booking is on its date however the trip grows, or I'm told" (
  picks: (Pick, Pick),
  between: Betweens,
  first_stay: FirstStay,
) {
  (booking, lead) = (one_of(bookings_to_pin, picks.0), one_of(date_leads, picks.1))
  text = "{booking}{between.map(pick => one_of(words_between, pick)).join("")}{lead} 9 May."
  found = trip.read(opening.replace("Three", "{first_stay}") + text, today)
  is_pinned = found.schedule.slots[3..].any(slot => slot.step.pin == may(9))
  is_told = sheet_of(opening + text).problems.any(told => told.contains("\"9 May\" doesn't pin"))
  expect (text, is_pinned) == (text, not is_told)
  if booking.contains("nights") and (lead.contains("from") or lead.contains("commencing")) {
    expect (text, found.schedule.slots.last()?.start) == (text, may(9))
  }
}

test "a date that comes before its booking isn't ignored in silence" {
  expect after_porto("Big day on 6 May{each(",", ";", " and")} fly to Rome.").problems
    == [unpinned_journey(3, "6 May")]
  expect after_porto("Sea view from 6 May and two nights at the Ritz.").problems
    == [unpinned_stay(3, "6 May")]
}

test "a \"from\" pins a stay as it would with no words between" {
  stay = each("Two nights at the Ritz", "Two more nights, not booked")
  date = each("7 May", "7-9 May", "7 May until 10 May", "31 April", "Thursday", "Friday")
  expect after_porto("{stay}, with breakfast, booked from {date}.")
    == after_porto("{stay}, from {date}.")
}

test "an event beside the date that pins a stay is still listed, with no doubt" {
  text = each(
    "Two nights at the Ritz, opera on 8 May, booked from 7 May.",
    "Two nights at the Ritz with fado on 7 May, booked from 7 May.",
    "Two nights at the Ritz and golf from 7 May and tennis from 8 May.",
  )
  expect after_porto(text) == after_porto("Two nights at the Ritz from 7 May.")
  expect activities_in(text) == 1
}

test "a stay that names nowhere is in the place that's named with its date" {
  expect after_porto("Two nights bed and breakfast in Lisbon from 6 May.")
    == after_porto("Two nights in Lisbon from 6 May.")
}

test "a date that belongs elsewhere neither pins a booking nor raises a doubt about it" {
  text = each(
    "Two nights at the Ritz, then golf from 7 May.",
    "Two nights at the Ritz, including the opera on 7 May.",
    "Two nights at the Ritz from 6 May and golf from 7 May.",
    "Two nights at the Ritz, and an extra night from 8 May costs £90.",
    "Four more nights: two nights at the Ritz and golf from 7 May.",
    "Four more nights: two at the Ritz and the Avenida from 8 May.",
    "Four more nights (two nights at the Ritz, golf from 7 May).",
    "On 6 May, pack and fly to Rome for two nights.",
    "Leave Porto on 6 May and fly to Sydney, arriving exhausted on 8 May.",
    "Fly to Rome, opera on 31 April.",
  )
  found = after_porto(text)
  expect not found.problems.any(told => told.contains("doesn't pin") or told.contains("nowhere"))
}

test "a counted day after \"from\" is still an activity" {
  expect activities_in("Two nights at the Ritz and golf from your second day.") == 1
}

test "a boat trip on a date is an event" {
  text = "Boat trip on 4 May.\nFly home."
  expect after_porto(text) == after_porto("Fly home.")
  expect bookings.lines(trip_after_porto(text)).last()?.text
    == "Tue 4 May  Boat trip on 4 May.  pinned"
}

// Each has a place for its RIDE.
const dated_rides = [
  "RIDE on 4 May.",
  "A RIDE on 9 May.",
  "4 May: take the RIDE at 10.",
  "RIDE, booked for 5 May.",
  "RIDE in Porto, 4-5 May.",
  "RIDE from Porto on 4 May.",
  "RIDE on 4 May, then fly to Rome.",
  "RIDE on 6 May, fly to Rome.",
  "Two more nights, RIDE on 7 May.",
  "Fly to Rome, RIDE on 7 May. Two nights.",
  "Fly to Rome. RIDE booked for 7 May. Two nights.",
]

test "a trip on a date that goes nowhere reads as a tour does" {
  (text, way) =
    (each(dated_rides), each("boat", "coach", "train", "ferry", "sailing", "car", "cycle"))
  (ride, tour) = (text.replace("RIDE", "{way} trip"), text.replace("RIDE", "{way} tour"))
  expect after_porto("{ride}\nFly home.") == after_porto("{tour}\nFly home.")
  expect activities_in(ride) == 1
}

test "a trip that goes somewhere, or takes a night, is still a step" {
  (text, same) = each(
    ("Boat trip to Vigo on 6 May.", "Boat to Vigo on 6 May."),
    ("Overnight boat trip on 6 May.", "Overnight boat on 6 May."),
    ("Return trip on 7 May.", "7 May."),
    ("Boat trip from Porto on Tuesday.", "Leave Porto on Tuesday."),
  )
  expect after_porto(text) == after_porto(same) and activities_in(text) == 0
}

test "a boat trip from a place that I haven't reached is flagged" {
  expect after_porto("Boat trip from Lisbon on 4 May.") == after_porto("Leave Lisbon.")
}
