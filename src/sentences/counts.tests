// A second stay with no "nights", as in "and three at the Avenida", is flagged.
import ./messages { no_unit }
import ./support { Pick, Sheet, home_on, in_lisbon, one_of, to_lisbon }

test "a second stay that doesn't say \"nights\" is flagged" {
  rest = each(
    " and three at the Avenida.",
    ", three in Sintra.",
    ", followed by three in Sintra.",
    ", then three more at the Avenida.",
  )
  expect in_lisbon("Two nights at the Ritz{rest}") == Sheet {
    totals: "5 nights: 5 in stays",
    rows: ["Lisbon, Ritz Thu 6 May Sat 8 May 2", to_lisbon, home_on(8)],
    problems: [no_unit(4, "three")],
  }
}

test "other numbers after a stay raise no doubt" {
  rest = each(", one in a suite.", ", with dinner for two at Belcanto.")
  expect in_lisbon("Two nights at the Ritz{rest}") == in_lisbon("Two nights at the Ritz.")
}

const further_counts = ["three", "one", "3", "twenty-one", "Two or three", "another"]
const further_links = [",", " and", ", and", " then", ", then", " followed by", ", followed by"]
const further_places = ["at the Avenida", "in Sintra", "at Hotel Mundial", "in the Algarve"]

const first_stays = [
  "Two nights at the Ritz",
  "Two nights in Lisbon",
  "Two nights at the Ritz (B&B)",
  "Two nights in Lisbon with breakfast",
  "Two nights at the Ritz, including breakfast",
  "Two nights in Lisbon, not booked",
]

data Further { link: Pick, count: Pick, says_more: Bool, place: Pick }
type Furthers = List<Further> where it.size <= 4

test "in a list of stays, each one that isn't counted is flagged once, and changes nothing" (
  stay: Pick,
  further: Furthers,
) {
  first = one_of(first_stays, stay)
  var text = copy first, told = List<Text>()
  for next in further {
    count = one_of(further_counts, next.count)
    more = if next.says_more { " more" } else { "" }
    text.add(
      "{one_of(further_links, next.link)} {count}{more} {one_of(further_places, next.place)}"
    )
    told.push(no_unit(4, count))
  }

  (found, alone) = (in_lisbon("{text}."), in_lisbon("{first}."))
  expect (text, found.rows, found.totals) == (text, alone.rows, alone.totals)
  expect (text, found.problems.sorted()) == (text, (alone.problems + told).sorted())
  expect in_lisbon("{text}. [ok]") == alone
}

test "a count that's a part of a stay, or follows none in its sentence, raises no doubt" {
  text = each(
    "Four nights in Lisbon: two at the Ritz and two at the Avenida.",
    "Four nights in Lisbon (one at the Ritz, then three at the Avenida).",
    "Four nights in Lisbon, including two at the Ritz and two at the Avenida.",
    "Four nights in Lisbon. Two dinners here and one at Belcanto.",
    "Two dinners here and one at Belcanto, in four nights in Lisbon.",
    "Four nights in Lisbon, with dinner early, 7.30 at Belcanto.",
  )
  expect in_lisbon(text) == in_lisbon("Four nights in Lisbon.")
}

test "a count after a stay's parts is flagged" {
  parts = each(": two at the Ritz, then", " (two at the Ritz) and")
  expect in_lisbon("Four nights in Lisbon{parts} three at the Avenida.").problems
    == [no_unit(4, "three")]
}
