// Nights that are only offered aren't booked.
import ./messages { offered }
import ./support { Sheet, after_porto }

test "nights that are only offered aren't booked" {
  (offer, length) = each(
    ("An extra night at the Yeatman costs £180.", "An extra night"),
    ("Two extra nights cost £360.", "Two extra nights"),
    ("An extra night on request.", "An extra night"),
    ("You can add an extra night.", "an extra night"),
    ("Another night you might try the Time Out Market.", "Another night"),
  )
  expect after_porto("{offer}\nFly home.") == Sheet {
    totals: "3 nights: 3 in stays",
    rows: ["Porto to London Thu 6 May Thu 6 May 0"],
    problems: [offered(3, length)],
  }
}

test "a price or a \"can\" near a stay doesn't make it an offer" {
  (text, leaves) = each(
    ("Two more nights, so you can see the Douro.", "Sat 8 May"),
    ("Two nights at the Yeatman cost £600.", "Sat 8 May"),
    ("Extra nights cost £180.", "Thu 6 May"),
  )
  found = after_porto("{text}\nFly home.")
  expect found.rows.last() == "Porto to London {leaves} {leaves} 0" and found.problems == []
}

const added_lengths = ["two more nights", "an extra night", "another night", "3 extra nights"]

// Each has a place for its LENGTH, and a word that makes it an offer.
const offers = [
  "LENGTH costs £180",
  "LENGTH would cost little",
  "LENGTH can be arranged",
  "We could add LENGTH at the Yeatman",
  "You could delay leaving for LENGTH",
  "You can (for £180) add LENGTH",
  "LENGTH in Braga might suit you",
  "LENGTH is on request",
  "LENGTH at the Yeatman with breakfast costs £180",
  "LENGTH at the Yeatman (B&B) costs £180",
]

test "an offer is flagged, and the trip is as it would be without it" {
  (offer, length) = (each(offers), each(added_lengths))
  for (before, after) in [
    ("", ""),
    ("Two nights at the Ritz, and ", ""),
    ("", ", then two nights at the Ritz"),
    ("Two nights at the Ritz. ", ". Train to Vigo"),
  ] {
    found = after_porto("{before}{offer.replace("LENGTH", length)}{after}.\nFly home.")
    expect found
      == Sheet { ..after_porto("{before}rest{after}.\nFly home."), problems: [offered(3, length)] }
  }
}

test "a word that makes an offer has no effect from another clause" {
  (length, cue) =
    (each(added_lengths), each("it costs £9", "you can swim", "we might sail", "cots on request"))
  for text in [
    "LENGTH, so CUE.",
    "LENGTH at the Ritz and CUE.",
    "LENGTH at the Ritz (CUE).",
    "LENGTH, CUE, from 6 May.",
    "CUE, so LENGTH.",
    "CUE. LENGTH.",
    "CUE (LENGTH).",
    "CUE on the train to Vigo for LENGTH.",
  ] {
    stay = text.replace("LENGTH", length)
    expect after_porto(stay.replace("CUE", cue)) == after_porto(stay.replace("CUE", "rest"))
  }
}

test "an offer leaves the stay beside it booked, and a name isn't an offer" {
  expect after_porto("Two more nights at the Ritz with an extra night on request.")
    == Sheet { ..after_porto("Two nights at the Ritz."), problems: [offered(3, "an extra night")] }
  expect after_porto("Fly to Palma. Two more nights {each("", "in ", "at ")}Can Picafort.").totals
    == "5 nights: 5 in stays"
}
