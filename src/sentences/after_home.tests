// A price or a total after the journey home books no nights.
import ./messages { after_home, gap }
import ./support { Pick, Sheet, after_porto, one_of }

test "a price or a total after the journey home books no nights" {
  (text, length) = each(
    ("Price for 3 nights: £900.", "3 nights"),
    ("Total: five nights.", "five nights"),
    ("Insurance covers trips of up to 30 nights.", "30 nights"),
  )
  home = Sheet { totals: "3 nights: 3 in stays", rows: ["Porto to London Thu 6 May Thu 6 May 0"] }
  expect after_porto("Fly home.\n{text}") == Sheet { ..home, problems: [after_home(4, length)] }
  expect after_porto("Fly home.\n{text} [ok]") == home
}

test "a stay after the journey home is counted if it says where or when" {
  (text, row) = each(
    ("Two nights at home.", "London Thu 6 May Sat 8 May 2"),
    ("Two nights at the Sofitel.", "London, Sofitel Thu 6 May Sat 8 May 2"),
    ("Two nights in London.", "London Thu 6 May Sat 8 May 2"),
    ("Two nights from 6 May.", "London Thu 6 May Sat 8 May 2 pinned"),
  )
  found = after_porto("Fly home.\n{text}")
  expect found.rows[0] == row and found.problems == []
}

const ways_home = [
  "Fly home.",
  "Overnight train home.",
  "Drive back home to London.",
  "Fly home, arriving in London the next day.",
  "Fly home on 6 May. Land on 7 May.",
]

// Each has a place for its LENGTH.
const small_print = [
  "Price for LENGTH: £900.",
  "Total: LENGTH.",
  "Insurance covers LENGTH, and golf.",
  "That makes LENGTH in all.",
  "Parking for LENGTH until Saturday.",
  "LENGTH with breakfast.",
]

const printed_lengths = ["3 nights", "one night", "two more nights", "twenty-one nights"]

data SmallPrint { words: Pick, length: Pick, shares_line: Bool }
type SmallPrints = List<SmallPrint> where it.size <= 5

test "small print after the journey home never lengthens the trip, and each length in it is flagged" (
  way: Pick,
  prints: SmallPrints,
) {
  home = one_of(ways_home, way)
  var text = copy home, told = List<Text>()
  for print in prints {
    length = one_of(printed_lengths, print.length)
    text.add(if print.shares_line { " " } else { "\n" })
    text.add(one_of(small_print, print.words).replace("LENGTH", length))
    told.push(after_home(3 + text.count("\n"), length))
  }

  expect (text, after_porto(text)) == (text, Sheet { ..after_porto(home), problems: told })
}

test "nights with no bed are a gap even after the journey home" {
  expect after_porto("Fly home. Two nights{each(" to be arranged", ", not booked")}. [ok]").problems
    == [gap(3, 6, 8)]
}

test "once another step follows the journey home, a stay needn't say where it is" {
  step = each("Train to Bath.", "A night at home.", "6 May.", "Fly to London.")
  expect after_porto("Fly home. {step} Two more nights.").rows.any(row => row.ends_with("May 2"))
}

test "a remark on the night of the journey home is no step before a total" {
  expect after_porto("Overnight flight home. Spend the night on board. Total: 4 nights.") == Sheet {
    totals: "4 nights: 3 in stays, 1 traveling",
    rows: ["Porto to London Thu 6 May Fri 7 May 1"],
    problems: [after_home(3, "4 nights")],
  }
}
