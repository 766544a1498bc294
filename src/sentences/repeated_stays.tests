// A stay that may repeat the one before it is counted, and flagged.
import ./messages { gap, may_repeat }
import ./support { Sheet, after_porto, opening, sheet_of }

test "a stay that may repeat the one before it is counted, and flagged" {
  expect after_porto("Your three nights include breakfast.") == Sheet {
    totals: "6 nights: 6 in stays",
    rows: ["Porto Thu 6 May Sun 9 May 3"],
    problems: [may_repeat(3)],
  }

  found = after_porto(each("Two more nights.", "Two nights at the Yeatman."))
  expect found.totals == "5 nights: 5 in stays" and found.problems == []
}

test "a stay isn't a repeat if it has a date, follows a gap or is somewhere else" {
  text = each("Two nights from 6 May.", "8 May. Two nights.", "Two nights in Braga.")
  expect not after_porto(text).problems.has(may_repeat(3))
}

// `is_new` means that its own words show that its nights aren't those of the stay before.
table Mention | text: Str                      | is_stay: Bool | is_new: Bool | ends_stay: Bool {
  bare        | "Two nights."                  | true          | false        | false
  placed      | "Two nights in PORTO."         | true          | false        | false
  echo        | "Your two nights include tea." | true          | false        | false
  more        | "Two more nights."             | true          | true         | false
  another     | "Another two nights."          | true          | true         | false
  extra       | "An extra night."              | true          | true         | false
  lodged      | "Two nights, at the Yeatman."  | true          | true         | false
  journey     | "Bus to Porto."                | false         | false        | true
  gap         | "Two nights to be arranged."   | false         | false        | true
  outing      | "Day trip to Braga."           | false         | false        | false
  arrival     | "Arrive in Porto."             | false         | false        | false
}

test "nights that may be the same as those before are never added in silence" (
  mentions: List<Mention>,
) {
  var text = copy opening, follows_stay = true, expected = List<Text>()
  for at, mention in mentions {
    text.add("{mention.text}\n")
    if follows_stay and mention.is_stay and not mention.is_new { expected.push(may_repeat(at + 3)) }
    follows_stay = mention.is_stay or follows_stay and not mention.ends_stay
  }

  found = sheet_of(text)
  expect found.problems.filter(problem => not problem.contains("nowhere to sleep")) == expected
  expect found.rows.size == mentions.count(mention => mention.is_stay or mention is :journey)
}
