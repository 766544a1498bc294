// Where a stay is, and where a name ends.
import ../helpers { today }
import ../trip
import ./support { Pick, Sheet, after_porto, one_of }

test "a stay's place needs no \"in\"" {
  (text, place) = each(("3 nights Faro.", "Faro"), ("Three nights on Santorini.", "Santorini"))
  expect after_porto(text) == Sheet {
    totals: "6 nights: 6 in stays",
    rows: ["{place} Thu 6 May Sun 9 May 3"],
    problems: ["Line 3: No journey leads from Porto to {place}."],
  }

  expect after_porto("Train to Faro.\n3 nights B&B at the Eva.") == Sheet {
    totals: "6 nights: 6 in stays",
    rows: ["Faro, Eva Thu 6 May Sun 9 May 3", "Porto to Faro Thu 6 May Thu 6 May 0"],
  }
}

test "a place with no \"in\" reads as it does with one" {
  rest = each(
    " to unwind.",
    " to be arranged.",
    " by car.",
    " near the train station.",
    ", from 7 May.",
    " with the opera on 8 May.",
    " with a boat trip to Tavira.",
    " in the Hotel Eva.",
  )
  expect after_porto("3 nights {each("", "on ")}Faro{rest}")
    == after_porto("3 nights in Faro{rest}")
  expect after_porto("3 nights Faro TBC.") == after_porto("3 nights in Faro to be arranged.")
  expect after_porto("3 nights Faro, in the Algarve.") == after_porto("3 nights in the Algarve.")
}

test "a ship, a train, a day or a remark isn't a stay's place" {
  text = each(
    "Two nights on the Orient Express.",
    "Two nights on the Queen Mary.",
    "Two-night Douro river cruise.",
    "Two nights on New Year's Eve.",
    "Two nights on Easter Monday.",
    "Two nights Thu-Sat.",
    "Two nights Booked.",
    "Two nights on Half Board Basis.",
    "Two nights Bed and Breakfast.",
    "Your two nights include a day on the Douro.",
  )
  expect after_porto(text) == after_porto("Two nights.")
  expect after_porto(each("Two nights on the Caledonian Sleeper.", "Two Nights On Board."))
    == after_porto("Two nights at sea.")
}

test "checking in isn't a journey" {
  expect after_porto("Check in to the Yeatman for two nights.\nTrain from Porto to Lisbon.")
    == Sheet {
      totals: "5 nights: 5 in stays",
      rows: ["Porto, Yeatman Thu 6 May Sat 8 May 2", "Porto to Lisbon Sat 8 May Sat 8 May 0"],
    }
}

test "checking in to a lodging reads as checking in at it does" {
  text = each(
    "Check in at the Yeatman. Two more nights.",
    "Train to Lisbon and check in at the Ritz for two nights.",
    "Check in at the Yeatman from 6 to 8 May.",
  )
  expect after_porto(text.replace(" in at", each(" in to", " into", "-in to", "ing in to")))
    == after_porto(text)
}

test "a stay is listed in the place and the lodging that I name" (
  wording: Pick,
  town: Pick,
  terms: Pick,
  has_journey: Bool,
) {
  place = one_of(["Faro", "São Miguel", "Isle of Skye", "Half Moon Bay", "St. Kitts"], town)
  board = one_of(
    ["", " B&B", " Half Board", " Full-Board", " All Inclusive", " HB", " Bed & Breakfast"],
    terms,
  )
  (said, lodging) = match wording % 10 {
    0 => ("3 nights {place}{board}", "")
    1 => ("3 nights{board} {place}", "")
    2 => ("Three nights{board} on {place}", "")
    3 => ("Three nights on the {place}{board} at the Eva", ", Eva")
    4 => ("Stay on {place} for three nights{board}", "")
    5 => ("3 nights{board} at the Eva on {place}", ", Eva")
    6 => ("3 nights Eva Hotel{board} on {place}", ", Eva Hotel")
    7 => ("3 nights Seafront{board} in {place}", "")
    8 => ("Check in to the Eva in {place} for three nights{board}", ", Eva")
    else => ("Check into the Eva for 3 nights {place}{board}", ", Eva")
  }

  var rows: List<Text> = ["{place}{lodging} Thu 6 May Sun 9 May 3"]
  if has_journey { rows.push("Porto to {place} Thu 6 May Thu 6 May 0") }
  expect after_porto("{if has_journey { "Fly to {place}. " } else { "" }}{said}.") == Sheet {
    totals: "6 nights: 6 in stays",
    rows,
    problems: if has_journey { [] } else { ["Line 3: No journey leads from Porto to {place}."] },
  }
}

test "a name keeps its last word" {
  expect after_porto("Drive to Cape May.\nTwo nights in Cape May at the Only You.") == Sheet {
    totals: "5 nights: 5 in stays",
    rows: ["Cape May, Only You Thu 6 May Sat 8 May 2", "Porto to Cape May Thu 6 May Thu 6 May 0"],
  }
}

test "a name with a month or a \"You\" in it reads as any other name does" {
  name = each("Cape May", "Cape May Point", "Villa June", "Only You", "Only YOU Boutique")
  for text in [
    "Drive to X.",
    "Drive to X on 7 May.",
    "Drive to X, 7 May.",
    "Drive to X 7 May.",
    "Drive to X May 7.",
    "Drive to X Friday 7 May.",
    "Drive to X 13:20-09:05+1.",
    "Drive to X for two nights.",
    "Drive to X 2 nights.",
    "Drive from X to Vigo.",
    "X to Vigo by train.",
    "Board the ferry at X to Vigo.",
    "3 nights X B&B.",
    "Two nights at the X Hotel in Porto.",
    "Opera in X on 5 May.",
  ] {
    if text.starts_with("X") and name == "Only You" { continue }  // It's like "Thank You to Ann".
    other = after_porto(text.replace("X", "Zed Zed"))
    expect (text, after_porto(text.replace("X", name)))
      == (
        text,
        Sheet {
          ..other,
          rows: other.rows.map(row => row.replace("Zed Zed", name)),
          problems: other.problems.map(problem => problem.replace("Zed Zed", name)),
        },
      )
  }
}

test "a name still ends at a date, a weekday, a small word or \"and\"" {
  rest = each(
    "May 6",
    "May 6-9",
    "May 30 to 2 June",
    "May the 6th",
    "May the sixth",
    "May sixth",
    "May 2027",
    "May to June",
    "May-June",
    "Thursday",
    "may be best",
    "you know",
    "I think",
    "and Herzegovina",
  )
  expect trip.read("Fly to Bosnia {rest}.", today).entries[0].clause.destination == "Bosnia"
}

test "a greeting that ends in \"You\" isn't a place that I leave" {
  expect after_porto(each("Thank You to Ann.", "Taking You to Lisbon.")) == after_porto("")
}

test "sailing for a place goes there, and a stay close to another is in that one" {
  expect after_porto("Sail for Cork.\nTwo nights close to Kinsale.") == Sheet {
    totals: "5 nights: 5 in stays",
    rows: ["Kinsale Thu 6 May Sat 8 May 2", "Porto to Cork Thu 6 May Thu 6 May 0"],
    problems: ["Line 4: No journey leads from Cork to Kinsale."],
  }
}
