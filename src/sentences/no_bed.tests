// Nights that are said to have no bed are a gap.
import ../helpers { may, today }
import ../problem { Problem }
import ../trip
import ./messages { gap }
import ./support { Pick, Sheet, after_porto, home_on, in_lisbon, one_of, opening, to_lisbon }

test "nights whose accommodation isn't booked are a gap" {
  rest = each(
    ", accommodation to be arranged.",
    ", accommodation to be arranged. [ok]",
    ", still to be arranged.",
    ", accommodation TBC.",
    ", not booked.",
    " with no hotel yet.",
    " to be booked.",
    ". The hotel is not yet booked.",
  )
  expect in_lisbon("Two nights in Lisbon{rest}") == Sheet {
    totals: "5 nights: 3 in stays, 2 with nowhere to sleep",
    rows: [to_lisbon, home_on(8)],
    problems: [gap(4, 6, 8)],
  }
}

test "a stay is booked though something else isn't" {
  rest =
    each(", transfers to be arranged.", " with dinner to be booked.", ". Dinner is not booked.")
  expect in_lisbon("Two nights in Lisbon{rest}") == Sheet {
    totals: "5 nights: 5 in stays",
    rows: ["Lisbon Thu 6 May Sat 8 May 2", to_lisbon, home_on(8)],
  }
}

const no_bed_phrases = [
  "to be arranged", "to be booked", "not booked", "not yet booked", "no hotel yet", "TBC", "TBA",
  "tbc", "TO BE BOOKED", "Not Booked",
]

// Each is of two nights, and has a place for its DAYS.
const two_nights = [
  "Two nights at the Ritz",
  "Two more nights",
  "2 more nights Porto",
  "Two more nights in Porto",
  "Two more nights (B&B) in Porto",
  "Stay in Porto DAYS",
]

// Each follows a stay, and is true if its PHRASE is about the stay's bed.
const remarks_on_a_stay = [
  (" PHRASE", true),
  (", PHRASE", true),
  (" (PHRASE)", true),
  (" with the room PHRASE", true),
  (" but the hotel is still PHRASE", true),
  (", half board, accommodation PHRASE", true),
  (" with breakfast and Hotel PHRASE", true),
  (". Accommodation PHRASE", true),
  (". [net\n90] Room PHRASE", true),
  (", by the river. Sadly, the hotel is PHRASE", true),
  (", half board, PHRASE, drive to Porto", true),
  (", tickets PHRASE", false),
  (". Dinner is PHRASE", false),
  (". Rest. Hotel PHRASE", false),
  (".\nHotel PHRASE", false),
  (", then drive to Porto. Hotel PHRASE", false),
  (". PHRASE: the drive to Porto", false),
  (" [hotel PHRASE]", false),
]

data Lodged { stay: Pick, remark: Pick, phrase: Pick, has_ok: Bool }
type Lodgings = List<Lodged> where it.size <= 6

// Each stay is listed as booked, or else is a flagged gap, just as its remark says.
fn check_beds(lodgings: [Lodged]) {
  var text = copy opening, day = 6, booked = List<Int>(), gaps = List<Int>()
  for lodged in lodgings {
    (remark, has_no_bed) = remarks_on_a_stay[lodged.remark % remarks_on_a_stay.size]
    stay = one_of(two_nights, lodged.stay).replace("DAYS", "{day}-{day + 2} May")
    text.add(stay + remark.replace("PHRASE", one_of(no_bed_phrases, lodged.phrase)))
    text.add(if lodged.has_ok { ". [ok]\n" } else { ".\n" })
    if has_no_bed { gaps.push(may(day)) } else { booked.push(may(day)) }
    day += 2
  }

  found = trip.read(text, today)
  expect (
    text,
    found.schedule.slots[3..].filter(slot => slot.step.bed is :stay).map(slot => slot.start),
  ) == (text, booked)
  expect (text, found.flags.map(flag => flag.problem))
    == (text, gaps.map(first => Problem.gap(first, first + 2)))
}

test "nights that I say have no bed are flagged, and just the others are listed as booked" (
  lodgings: Lodgings,
) {
  check_beds(lodgings)
}

test "each way to say that there's no bed works with each way to write a stay" {
  (stay, remark) = (each(0..two_nights.size), each(0..remarks_on_a_stay.size))
  for phrase in 0..no_bed_phrases.size {
    check_beds([Lodged { stay, remark, phrase, has_ok: false }])
  }
}

test "one word makes a gap anywhere among a stay's own, but a phrase doesn't after a \"with\"" {
  rest = each(", unbooked", " with nowhere to stay", " with dinner TBC")
  expect after_porto("Two more nights{rest}.") == Sheet {
    totals: "5 nights: 3 in stays, 2 with nowhere to sleep",
    rows: [],
    problems: [gap(3, 6, 8)],
  }

  expect after_porto("Two more nights with dinner to be booked.")
    == Sheet { totals: "5 nights: 5 in stays", rows: ["Porto Thu 6 May Sat 8 May 2"] }
}

test "a phrase makes a gap from before a colon, or from the clause that dates the stay" {
  (stay, nights) = each(
    ("Not booked: two nights in Lisbon.", 2),
    ("Two nights in Lisbon, hotel to be booked from 7 May.", 3),
  )
  expect after_porto("Train to Lisbon.\n{stay}") == Sheet {
    totals: "{3 + nights} nights: 3 in stays, {nights} with nowhere to sleep",
    rows: [to_lisbon],
    problems: [gap(4, 6, 6 + nights)],
  }
}

test "a journey's TBC is no part of its destination, and leaves the next stay booked" {
  expect after_porto("Fly to Rome TBC.\nTwo nights in Rome.") == Sheet {
    totals: "5 nights: 5 in stays",
    rows: ["Rome Thu 6 May Sat 8 May 2", "Porto to Rome Thu 6 May Thu 6 May 0"],
  }
}

test "a TBC by itself is about the last stay in its paragraph" {
  stay = "Train to Lisbon.\nTwo nights at the Ritz."
  expect after_porto("{stay} Price: TBC.") == Sheet {
    totals: "5 nights: 3 in stays, 2 with nowhere to sleep",
    rows: [to_lisbon],
    problems: [gap(4, 6, 8)],
  }

  expect after_porto(stay + each(" Price TBC.", "\nPrice: TBC.")) == Sheet {
    totals: "5 nights: 5 in stays",
    rows: ["Lisbon, Ritz Thu 6 May Sat 8 May 2", to_lisbon],
  }
}
