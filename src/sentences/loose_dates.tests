// A date beside a booking pins it, is flagged, or is plainly an event's.
import ../helpers { may, today }
import ../trip
import ./messages { gap, unpinned_journey, unpinned_stay }
import ./support {
  Pick, Sheet, activities_in, after_porto, agenda_after_porto, home_on, in_lisbon, one_of, opening,
  sheet_of, stretched, to_lisbon,
}

test "a stay is pinned by its \"from\", though other words come between" {
  stay = each(
    "Two nights in Lisbon with breakfast, booked from 7 May.",
    "Two nights bed and breakfast in Lisbon from 7 May.",
    "Two nights in Lisbon, commencing 7 May.",
  )
  expect activities_in("Train to Lisbon.\n{stay}") == 0
  expect in_lisbon(stay) == Sheet {
    totals: "6 nights: 5 in stays, 1 with nowhere to sleep",
    rows: ["Lisbon Fri 7 May Sun 9 May 2 pinned", to_lisbon, home_on(9)],
    problems: [gap(4, 6, 7)],
  }

  text = "{opening}Train to Lisbon.\n{stay.replace("7", "6")}\nFly home."
  longer = sheet_of(stretched(text, 1, at: "Three nights"))
  expect sheet_of(text).problems == [] and longer.rows[0] == "Lisbon Thu 6 May Sat 8 May 2 pinned"
  expect longer.problems is [told] and told.starts_with("Line 4: Clash of 1 day")
}

test "I'm told of a date that doesn't pin the booking beside it" {
  flight = each("Fly to Paris, France on 7 May.", "Fly to Paris with Ann and Bob on 7 May.")
  loose = after_porto("Fly to Paris.\nThree nights in Paris.")
  expect after_porto("{flight}\nThree nights in Paris.")
    == Sheet { ..loose, problems: [unpinned_journey(3, "7 May")] }
  expect after_porto("{flight} [ok]\nThree nights in Paris.") == loose
  expect in_lisbon("Two nights at the Ritz, moved to 7 May.")
    == Sheet { ..in_lisbon("Two nights at the Ritz."), problems: [unpinned_stay(4, "7 May")] }
}

test "a date that's plainly something else's pins nothing, and raises no doubt" {
  text = each(
    "Fly to Paris for the wedding on 8 May.\nThree nights in Paris.",
    "Train to Lisbon.\nTwo nights in Lisbon, with a car from 7 May.",
    "Train to Lisbon.\nTwo nights in Lisbon. Opera on 7 May.",
    "Opera on 5 May, then train to Lisbon.",
  )
  found = after_porto(text)
  expect found.problems == [] and not found.rows.any(row => row.contains("pinned"))
  expect activities_in(text) == 1
}

const bookings_to_pin = [
  "Two more nights",
  "Two nights at the Ritz",
  "Two more nights in Porto",
  "Drive to Braga for two nights",
  "Fly to Rome",
  "Overnight train to Madrid",
  "Fly home",
]

const words_between = [
  ", economy class",
  " with Ann and Bob",
  " (sea view)",
  ", including breakfast, all paid",
  "; Ann's treat",
  " and a bottle of port",
  " - deposit paid",
  ", for a rest, as agreed",
]

const date_leads = [" from", ", booked from", ", commencing", " from the", " on", ", moved to", ","]

type Betweens = List<Pick> where it.size <= 3
type FirstStay = Int where 1 <= it <= 9

test "whatever comes between, a booking is on its date however the trip grows, or I'm told" (
  picks: (Pick, Pick),
  between: Betweens,
  first_stay: FirstStay,
) {
  (booking, lead) = (one_of(bookings_to_pin, picks.0), one_of(date_leads, picks.1))
  text = "{booking}{between.map(pick => one_of(words_between, pick)).join("")}{lead} 9 May."
  found = trip.read(opening.replace("Three", "{first_stay}") + text, today)
  is_pinned = found.schedule.slots[3..].any(slot => slot.step.pin == may(9))
  is_told = sheet_of(opening + text).problems.any(told => told.contains("\"9 May\" doesn't pin"))
  expect (text, is_pinned) == (text, not is_told)
  if booking.contains("nights") and (lead.contains("from") or lead.contains("commencing")) {
    expect (text, found.schedule.slots.last()?.start) == (text, may(9))
  }
}

test "a date that comes before its booking isn't ignored in silence" {
  expect after_porto("Big day on 6 May{each(",", ";", " and")} fly to Rome.").problems
    == [unpinned_journey(3, "6 May")]
  expect after_porto("Sea view from 6 May and two nights at the Ritz.").problems
    == [unpinned_stay(3, "6 May")]
}

test "a \"from\" pins a stay as it would with no words between" {
  stay = each("Two nights at the Ritz", "Two more nights, not booked")
  date = each("7 May", "7-9 May", "7 May until 10 May", "31 April", "Thursday", "Friday")
  expect after_porto("{stay}, with breakfast, booked from {date}.")
    == after_porto("{stay}, from {date}.")
}

test "an event beside the date that pins a stay is still listed, with no doubt" {
  text = each(
    "Two nights at the Ritz, opera on 8 May, booked from 7 May.",
    "Two nights at the Ritz with fado on 7 May, booked from 7 May.",
    "Two nights at the Ritz and golf from 7 May and tennis from 8 May.",
  )
  expect after_porto(text) == after_porto("Two nights at the Ritz from 7 May.")
  expect activities_in(text) == 1
}

test "a stay that names nowhere is in the place that's named with its date" {
  expect after_porto("Two nights bed and breakfast in Lisbon from 6 May.")
    == after_porto("Two nights in Lisbon from 6 May.")
}

test "a date that belongs elsewhere neither pins a booking nor raises a doubt about it" {
  text = each(
    "Two nights at the Ritz, then golf from 7 May.",
    "Two nights at the Ritz, including the opera on 7 May.",
    "Two nights at the Ritz from 6 May and golf from 7 May.",
    "Two nights at the Ritz, and an extra night from 8 May costs £90.",
    "Four more nights: two nights at the Ritz and golf from 7 May.",
    "Four more nights: two at the Ritz and the Avenida from 8 May.",
    "Four more nights (two nights at the Ritz, golf from 7 May).",
    "On 6 May, pack and fly to Rome for two nights.",
    "Leave Porto on 6 May and fly to Sydney, arriving exhausted on 8 May.",
    "Fly to Rome, opera on 31 April.",
  )
  found = after_porto(text)
  expect not found.problems.any(told => told.contains("doesn't pin") or told.contains("nowhere"))
}

test "a counted day after \"from\" is still an activity" {
  expect activities_in("Two nights at the Ritz and golf from your second day.") == 1
}

test "a date in a stay's bracket that has no parts is an event, and I'm told" {
  text = "Train to Lisbon.\nTwo nights in Lisbon (moved to 7 May)."
  expect after_porto(text) == Sheet {
    totals: "5 nights: 5 in stays",
    rows: ["Lisbon Thu 6 May Sat 8 May 2", to_lisbon],
    problems: [unpinned_stay(4, "7 May")],
  }

  expect agenda_after_porto(text).rows == ["Fri 7 May (moved to 7 May). pinned"]
}
