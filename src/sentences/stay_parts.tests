// The lengths after a stay's colon or "including", or in its brackets, are its parts.
import ./messages { gap, no_unit, offered, uncounted }
import ./support {
  FewNights, Pick, Sheet, activities_in, after_porto, home_on, in_lisbon, one_of, to_lisbon,
}

test "the parts of a stay aren't counted again" {
  parts = "Four nights in Lisbon: two nights at the Ritz and two nights at the Avenida."
  expect after_porto("Train to Lisbon.\n{parts}\nFly home.") == Sheet {
    totals: "7 nights: 7 in stays",
    rows: [
      "Lisbon Thu 6 May Mon 10 May 4",
      "Porto to Lisbon Thu 6 May Thu 6 May 0",
      "Lisbon to London Mon 10 May Mon 10 May 0",
    ],
    problems: [uncounted(4, "two nights"), uncounted(4, "two nights")],
  }

  more = "Four nights in Lisbon, including one night at the Ritz, then two more nights."
  found = after_porto("Train to Lisbon.\n{more}\nFly home.")
  expect found.rows.last() == "Lisbon to London Wed 12 May Wed 12 May 0"
  expect found.problems == [uncounted(4, "one night")]
}

test "only what follows a stay's length, in its sentence, is a part of it" {
  text = each(
    "Day 4: two nights at the Ritz and two nights at the Avenida.",
    "Two nights at the Ritz, including breakfast. Two nights at the Avenida.",
    "Two nights at the Ritz, then: two nights at the Avenida.",
  )
  expect after_porto(text) == after_porto("Two nights at the Ritz. Two nights at the Avenida.")
}

test "a part of a stay doesn't pin it, and a journey in it takes no more nights" {
  stay = "Four nights at the Ritz"
  flagged: List<Text> = [uncounted(3, "one night")]
  expect after_porto("{stay}, including one night in Braga on 8 May.")
    == Sheet { ..after_porto(stay), problems: flagged }
  expect after_porto("{stay}, including one night on the sleeper to Madrid.")
    == Sheet { ..after_porto("{stay}. Train to Madrid."), problems: flagged }
}

type Parts = List<(FewNights, Pick)> where 1 <= it.size <= 3

test "however a stay is broken down, the sheet has just that stay" (
  parts: Parts,
  lead: Pick,
  has_more: Bool,
) {
  whole = "{parts.sum(part => part.0)} nights in Lisbon"
  var text =
    "{whole}{one_of([":", ", including", " including", " (including", ", all booked:"], lead)}"
  for at, (nights, pick) in parts {
    joiner = if at == 0 { "" } else { one_of([" and", ",", ";", " plus"], pick / 5) }
    text.add(
      "{joiner} {nights} nights{one_of([" at the Ritz", " in Belém", "", " on a boat", " TBC"], pick)}"
    )
  }

  rest = if has_more { ", then two more nights." } else { "." }
  expect after_porto("Train to Lisbon.\n{text}{rest}\nFly home.") == Sheet {
    ..after_porto("Train to Lisbon.\n{whole}{rest}\nFly home."),
    problems: parts.map(part => uncounted(4, "{part.0} nights")),
  }
}

test "the parts of a stay in round brackets aren't counted again" {
  parts = "(two nights at the Ritz, then two nights at the Avenida)"
  expect after_porto(
    "Train to Lisbon.\nFour nights in Lisbon {parts}, then one more night.\nFly home."
  )
    == Sheet {
      totals: "8 nights: 8 in stays",
      rows: [
        "Lisbon Thu 6 May Mon 10 May 4",
        "Lisbon Mon 10 May Tue 11 May 1",
        "Porto to Lisbon Thu 6 May Thu 6 May 0",
        "Lisbon to London Tue 11 May Tue 11 May 0",
      ],
      problems: [uncounted(4, "two nights"), uncounted(4, "two nights")],
    }
}

test "a bracket in another clause holds no parts of a stay" {
  link = each(", then", ",", " and", ";", "", " (B&B)")
  expect after_porto("Train to Lisbon.\nTwo nights in Lisbon{link} drive to Faro (three nights).")
    == Sheet {
      totals: "8 nights: 8 in stays",
      rows: [
        "Lisbon Thu 6 May Sat 8 May 2",
        "Faro Sat 8 May Tue 11 May 3",
        "Porto to Lisbon Thu 6 May Thu 6 May 0",
        "Lisbon to Faro Sat 8 May Sat 8 May 0",
      ],
    }
}

// Each has a place for its PARTS.
const bracketed_stays = [
  "Four nights in Lisbon PARTS",
  "Four nights PARTS in Lisbon",
  "4 nights Lisbon PARTS",
  "Four nights in Lisbon, at the Tivoli PARTS",
  "Four nights in Lisbon with breakfast PARTS",
  "Four nights in Lisbon (B&B) PARTS",
  "Four nights in Lisbon PARTS, from 7 May",
  "Four nights in Lisbon PARTS. Booked for 7 May",
  "Four nights to be arranged PARTS",
  "Drive to Faro for a week PARTS",
  "Drive to Faro (four nights PARTS)",
]

const sequels = [
  "",
  " and two more nights",
  ", then two more nights",
  ", drive to Lagos (three nights)",
  ". Two more nights",
]

test "a stay with parts in brackets is booked as it is without them" (
  parts: Parts,
  lead: Pick,
  sequel: Pick,
) {
  var inside = copy one_of(["", "including ", "as follows: "], lead)
  for at, (nights, pick) in parts {
    if at > 0 {
      inside.add(one_of([" and ", ", ", "; ", " plus ", ", then ", ". "], pick / 5))
    }

    inside.add("{nights} nights")
    inside.add(one_of([" at the Ritz", " in Belém", "", " on a boat", " (room only)"], pick))
  }

  text = "Train to Lisbon.\n{each(bracketed_stays)}{one_of(sequels, sequel)}.\nFly home."
  (found, without) =
    (after_porto(text.replace("PARTS", "({inside})")), after_porto(text.replace(" PARTS", "")))
  expect found == Sheet {
    ..without,
    problems: parts.map(part => uncounted(4, "{part.0} nights")) + without.problems,
  }
}

test "a bracket with no parts leaves the nights after it counted" {
  aside = each("including breakfast", "board: none", "rest, then shop")
  expect after_porto("Two nights at the Ritz ({aside}) and two nights at the Avenida.")
    == after_porto("Two nights at the Ritz and two nights at the Avenida.")
}

test "a date that opens the bracket is the whole stay's, and a part's own isn't" {
  flagged: List<Text> = [uncounted(3, "two nights")]
  expect after_porto("Four more nights (6-10 May: two nights at the Ritz).")
    == Sheet { ..after_porto("Four more nights, 6-10 May."), problems: flagged }
  expect after_porto("Four more nights (two nights at the Ritz from 8 May).")
    == Sheet { ..after_porto("Four more nights."), problems: flagged }
}

test "a bracket in a list of stays belongs to its own" {
  expect after_porto(
    "Drive to Faro (three nights){each("", ",", " and")} Lagos (two nights)."
  ).totals == "8 nights: 8 in stays"
}

test "a part, a later date, a count and an offer in one paragraph are each settled, in order" {
  text = "Four nights in Lisbon (two nights at the Ritz) with breakfast, booked from 7 May, and three in Sintra. An extra night costs £90."
  expect in_lisbon(text) == Sheet {
    totals: "8 nights: 7 in stays, 1 with nowhere to sleep",
    rows: ["Lisbon Fri 7 May Tue 11 May 4 pinned", to_lisbon, home_on(11)],
    problems: [
      no_unit(4, "three"),
      uncounted(4, "two nights"),
      offered(4, "An extra night"),
      gap(4, 6, 7),
    ],
  }

  expect activities_in("Train to Lisbon.\n{text}\nFly home.") == 0
}
