// Where a journey leaves from, and the words that make it one.
import ./messages { needs_to, not_reached }
import ./support { Pick, Sheet, after_porto, date_of, one_of }

test "a journey leaves from where I board it" {
  expect after_porto("Board the overnight train in Lisbon to Madrid.") == Sheet {
    totals: "4 nights: 3 in stays, 1 traveling",
    rows: ["Lisbon to Madrid Thu 6 May Fri 7 May 1"],
    problems: [not_reached(3, "Lisbon")],
  }

  expect after_porto("Catch the ferry at Santander to Plymouth.") == Sheet {
    totals: "3 nights: 3 in stays",
    rows: ["Santander to Plymouth Thu 6 May Thu 6 May 0"],
    problems: [not_reached(3, "Santander")],
  }

  expect after_porto("Board the overnight train in Porto to Madrid.").problems == []
}

test "only a name in the journey's own clause, before its goal, is where it's boarded" {
  text = each(
    "At the Infante, train to Madrid.",
    "Train to Madrid in Castile.",
    "In Lisbon, train to Madrid.",
    "Train to Madrid, half board at the Ritz.",
    "Train to Madrid, boarding the bus in Toledo.",
    "Train to Madrid and board at Toledo.",
    "Board the train at Campanhã from Porto to Madrid.",
    "Catch the bus at the Hotel Infante to Madrid.",
    "Catch the bus at the Airport to Madrid.",
  )
  expect after_porto(text) == after_porto("Train to Madrid.")
}

test "a place that I board in is checked, whatever is joined to the journey" {
  text = each(
    "Leave Porto on 6 May, board the train in Lisbon to Madrid.",
    "Board the train in Lisbon, at 9pm, to Madrid.",
    "Catch the flight in Lisbon back home.",
    "In Lisbon, board the train to Madrid.",
    "Train to Madrid, boarding in Lisbon.",
    "Train to Madrid boarding at Lisbon.",
    "Board the train in Lisbon and travel to Madrid.",
    "Leave Lisbon, board the train in Porto to Madrid.",
  )
  expect after_porto(text).problems == [not_reached(3, "Lisbon")]
  expect after_porto("Board the train in Porto to Madrid, leaving Porto on 6 May.")
    == after_porto("Train to Madrid on 6 May.")
}

test "going by air is a journey" {
  expect after_porto("Lisbon to Rome by air.") == Sheet {
    totals: "3 nights: 3 in stays",
    rows: ["Lisbon to Rome Thu 6 May Thu 6 May 0"],
    problems: [not_reached(3, "Lisbon")],
  }
}

test "by air, by road and by sea read as by plane does" {
  text = each(
    "Overnight by plane to Rome.",
    "Home by plane.",
    "To Rome, by plane, on 7 May.",
    "Two nights by plane to Rome.",
    "Day trip to Braga by plane.",
    "Two nights at the Eva by plane to Rome.",
  )
  expect after_porto(text.replace("plane", each("air", "Road", "sea"))) == after_porto(text)
}

test "the air, a road or the sea isn't a journey by itself" {
  expect after_porto(each("Walk by the sea to Foz.", "The road to Braga is pretty.")).rows == []
}

test "however I say where I board, I'm flagged just when I'm not there" (
  wording: Pick,
  way: Pick,
  town: Pick,
  is_pinned: Bool,
) {
  origin = one_of(["Porto", "Lisbon", "Vila Nova de Gaia"], town)
  vehicle = one_of(["train", "ferry", "overnight bus", "two-night ferry"], way)
  means = one_of(["plane", "air", "road", "sea"], way)
  (said, nights) = match wording % 8 {
    0 => ("Board the {vehicle} in {origin} to Rome", max(way % 4 - 1, 0))
    1 => ("Catch the {vehicle} at {origin} to Rome", max(way % 4 - 1, 0))
    2 => ("At {origin} Station take the {vehicle} to Rome", max(way % 4 - 1, 0))
    3 => ("Take the {vehicle} from {origin} to Rome", max(way % 4 - 1, 0))
    4 => ("Join the {vehicle} at Central in {origin} at 9pm to Rome", max(way % 4 - 1, 0))
    5 => ("{origin} to Rome by {means}", 0)
    6 => ("From {origin}, on to Rome, overnight by {means}", 1)
    else => ("By {means} from {origin} to Rome", 0)
  }

  found = after_porto("{said}{if is_pinned { " on 6 May" } else { "" }}.")
  remark = if is_pinned { " pinned" } else { "" }
  expect found.rows == ["{origin} to Rome Thu 6 May {date_of(6 + nights)} {nights}{remark}"]
  expect found.problems == if origin == "Porto" { [] } else { [not_reached(3, origin)] }
}

test "leaving a place that I haven't reached is flagged, though I don't say where to" {
  text =
    each("Fly back from Lisbon.", "Board the train in Lisbon.", "Fly from Lisbon and on to Rome.")
  expect after_porto(text).problems == [not_reached(3, "Lisbon")]
}

const settings_out = [
  "Fly from X",
  "Fly back from X",
  "Return flight from X",
  "Take the train from X at 10",
  "Sail from X in the evening",
  "Set off from X",
  "Board the train in X",
  "Board the ferry at X at 9pm",
]

test "setting out with no destination is flagged just when leaving there would be" {
  (said, origin) = (each(settings_out), each("Porto", "Lisbon", "Faro"))
  before = each("", "One more night, then ", "Train to Faro. A night.\n", "Train to Faro. ")

  // Straight after a journey, the place that it left is a remark on that journey.
  is_remark = before == "Train to Faro. " and origin == "Porto"
  expect after_porto("{before}{said.replace("X", origin)}.")
    == after_porto(if is_remark { copy before } else { "{before}Leave {origin}." })
}

test "a place that something else comes from isn't one that I leave" {
  text = each(
    "Sintra is a short drive from Lisbon.",
    "Your guide flies from Madrid.",
    "The train arrives from Lisbon at 10.",
    "Transfer from the Ritz.",
    "Take the car from Avis.",
    "Board the boat at Ribeira for a river tour.",
  )
  expect after_porto(text) == after_porto("")
}

test "a journey between hyphenated names isn't ignored in silence" {
  (text, words) = each(
    ("Fly Lisbon-Rome.", "Fly Lisbon-Rome"),
    ("Train Porto-Lisbon on 6 May.", "Train Porto-Lisbon"),
  )
  expect after_porto(text)
    == Sheet { totals: "3 nights: 3 in stays", rows: [], problems: [needs_to(words)] }
}

test "a hyphen may be a part of a name" {
  expect after_porto("Drive to Aix-en-Provence.") == Sheet {
    totals: "3 nights: 3 in stays",
    rows: ["Porto to Aix-en-Provence Thu 6 May Thu 6 May 0"],
  }
}

const hyphenated_routes = [
  "Lisbon-Rome",
  "New York-São Paulo",
  "Rio de Janeiro-Lima-Quito",
  "LIS-FCO",
  "Aix-en-Provence",
]

test "any way of traveling before hyphenated names is flagged, and changes nothing else" (
  route: Pick,
) {
  words = "{each("Fly", "train", "Ferry", "drive", "flight", "Travel")} {one_of(hyphenated_routes, route)}"
  for text in [
    "X.",
    "Take the early X on 6 May at 10.",
    "Two more nights, then X.",
    "X, train to Vigo.",
    "X, overnight train to Vigo.",
    "Train to Vigo and X.",
    "X, arriving the next day.",
    "Stay two nights at the Ritz (X).",
  ] {
    expect after_porto(text.replace("X", words))
      == Sheet { ..after_porto(text.replace("X", "rest")), problems: [needs_to(words)] }
  }
}

test "other hyphens, a clause with \"to\" and overnight journeys don't need a \"to\"" {
  text = each(
    "Fly business-class.",
    "Fly Business-class.",
    "Trains run Monday-Friday, and you can fly Monday-Friday.",
    "Fly TAP.",
    "The Lisbon-Rome flight is short.",
    "Drive Aix-en-Provence to Nice.",
    "Take the train Porto-Lisbon to see Ann.",
    "Overnight train Porto-Madrid.",
    "Sleeper Porto-Madrid.",
    "Train Porto-Madrid, overnight.",
    "Two-night ferry Porto-Bilbao.",
    "Overnight train to Madrid. Board the night train Porto-Madrid.",
  )
  expect not after_porto(text).problems.any(problem => problem.contains("needs \"to\""))
}
