// A single night counts wherever two would.
import ../helpers
import ./support { Pick, Sheet, after_porto, one_of, stay_leads, stay_tails, trip_after_porto }

test "a single night counts, whatever follows it" {
  (stay, row) = each(
    ("One extra night with breakfast at the Yeatman.", "Porto, Yeatman Thu 6 May Fri 7 May 1"),
    ("1 more night B&B in Porto.", "Porto Thu 6 May Fri 7 May 1"),
    ("Another night with breakfast.", "Porto Thu 6 May Fri 7 May 1"),
    ("An extra night with breakfast.", "Porto Thu 6 May Fri 7 May 1"),
    ("One extra night until 7 May.", "Porto Thu 6 May Fri 7 May 1 pinned"),
  )
  expect after_porto("{stay}\nFly home.") == Sheet {
    totals: "4 nights: 4 in stays",
    rows: [copy row, "Porto to London Fri 7 May Fri 7 May 0"],
  }
}

test "a night out, a night tour or a night train isn't a stay" {
  expect after_porto(each("Another night out in Porto.", "One late night tour of Porto."))
    == Sheet { totals: "3 nights: 3 in stays", rows: [] }
  expect after_porto("Take one more night train to Madrid.") == Sheet {
    totals: "4 nights: 3 in stays, 1 traveling",
    rows: ["Porto to Madrid Thu 6 May Fri 7 May 1"],
  }
}

test "a single night is counted wherever two would be" (
  lead: Pick,
  count: Pick,
  adjective: Pick,
  tail: Pick,
  is_possessive: Bool,
) {
  (before, after) = (one_of(stay_leads, lead), one_of(stay_tails, tail))
  number = one_of(["one", "1", "another", "an extra", "One", "Another"], count)
  described = one_of(["", " more", " relaxing", " last"], adjective)
  (one, two) = if is_possessive { ("night's stay", "nights' stay") } else { ("night", "nights") }
  single = trip_after_porto("{before}{number}{described} {one}{after}.")
  double = trip_after_porto("{before}two{described} {two}{after}.")
  expect double.entries.last()?.clause.nights == 2
  expect single.entries.map(entry => helpers.summary(entry.clause))
    == double.entries.map(entry => helpers.summary(entry.clause).replace(" 2", " 1"))
}
