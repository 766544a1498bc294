import ./rewording { reworded }

// The first length in the text: its nights, "?" if it's vague, or "" if there's none.
fn length_in(text: Str) -> Text {
  line = words.split(text)
  for at in 0..line.size {
    if read(line, at) is some(found) { return found.nights.map(nights => "{nights}") else "?" }
  }

  ""
}

test "nights are counted in words or in digits" {
  expect length_in(each("Three nights in Porto", "3 nights", "a three-night stay", "3-night ferry"))
    == "3"
  expect length_in(each("three more nights", "another three nights", "three quiet nights")) == "3"
  expect length_in(each("twenty-one nights", "twenty one nights", "three weeks in Goa")) == "21"
  expect length_in(each("a couple of nights", "the last two nights in Rome")) == "2"
  expect length_in(each("a week in Crete", "stay a week", "Crete. A week.", "for one week")) == "7"
  expect length_in("a fortnight at the villa") == "14"
}

test "the ways to say one night" {
  text = each(
    "a night in Évora",
    "for a night.",
    "one night B&B",
    "a final night in Lisbon",
    "another night there",
    "spend the night at the airport",
    "Overnight in Évora",
    "stay overnight",
    "Night in Vigo",
    "another night's stay",
    "one extra night pre-cruise",
    "one more night with tour",
    "an extra quiet night with dinner",
  )
  expect length_in(text) == "1"
}

test "a length that isn't one number of nights is never guessed" {
  text = each(
    "a few nights",
    "two or three nights",
    "2-3 nights",
    "2.5 nights",
    "a hundred and ten nights",
    "99999999999999999999 nights",
    "three days in Porto",
    "two days later",
    "a weekend in Paris",
    "a month in Goa",
    "and two in Lisbon",
    "3nights in Lisbon",
  )
  expect length_in(text) == "?"
}

test "other mentions of nights aren't stays" {
  text = each(
    "a night train to Madrid",
    "overnight train",
    "fly overnight on 6 May",
    "£90 a night.",
    "90 euros a night in May",
    "a night out",
    "another night walking tour",
    "another night kayak tour",
    "from Terminal 1 Friday night with Ann",
    "one more Night Market",
    "an extra night-time swim",
    "dinner for one each night is included",
    "the first two nights include dinner",
    "ferries run twice a week in May",
    "pay six weeks before departure",
    "a day in Toledo",
  )
  expect length_in(text) == ""
}

test "a reworded length reads back" {
  nights = each(1..120)
  written = each("Two nights", "2 more nights", "twenty-one-night", "a week", "overnight")
  expect length_in("{reworded(written, nights)} in Porto") == "{nights}"
}
