// Which words give a stay its length, which are flagged, and which give none.
import ./support {
  Pick, Sheet, after_porto, date_of, home_on, in_lisbon, is_left_uncounted, one_of, to_lisbon,
}

test "a length has the number of nights that I wrote" {
  expect after_porto("7 night cruise to Madeira.").rows
    == ["Porto to Madeira Thu 6 May Thu 13 May 7"]
  expect after_porto("Three 5-star nights at the Ritz.").rows
    == ["Porto, Ritz Thu 6 May Sun 9 May 3"]
}

test "a part of a length isn't taken for the whole" {
  expect is_left_uncounted(
    each(
      "Half a week at the Ritz.",
      "Stay at the Ritz for a week and a half.",
      "Two nights each at the Ritz and the Avenida.",
    )
  )
}

const counts: List<(Text, Int)> = [("2", 2), ("seven", 7), ("14", 14), ("twenty", 20)]

test "a number of nights reads the same with a hyphen and without" {
  (count, _) = each(counts)
  lead = each("", "A ", "Enjoy your ", "Train to Lisbon for a ")
  thing = each(
    "cruise",
    "ferry to Bilbao",
    "train to Beijing",
    "package at the Ritz",
    "Azores cruise",
    "walking tour",
  )
  expect after_porto("{lead}{count} night {thing}.") == after_porto("{lead}{count}-night {thing}.")
}

test "a number of night trains, or the number of one, isn't a number of nights" {
  text = each(
    "Take the 22 night bus to Madrid.",
    "2230 night train to Madrid.",
    "From platform 2 night train to Madrid.",
    "Day 4 night train to Madrid.",
  )
  expect after_porto(text) == after_porto("Night train to Madrid.")
  expect after_porto("Take bus 27 night service to Braga.") == after_porto("Bus to Braga.")
  expect after_porto("May 7 night train to Madrid.") == after_porto("7 May night train to Madrid.")
  expect after_porto(each("Two night tours.", "Two night walking tours.")) == after_porto("")
}

test "a hotel's stars don't change the number of nights" {
  (count, nights) = each(counts + [(copy "a", 1), (copy "one", 1)])
  stars = "{each("5", "four")}{each("-star", " star", "*")}"
  expect after_porto("{count} {stars} {if nights == 1 { "night" } else { "nights" }} at the Ritz.")
    == Sheet {
      totals: "{3 + nights} nights: {3 + nights} in stays",
      rows: ["Porto, Ritz Thu 6 May {date_of(6 + nights)} {nights}"],
    }
}

test "nights that I describe aren't dropped in silence" {
  expect after_porto(
    each("Two more relaxing nights.", "Two all-inclusive nights at the Ritz.")
  ).totals == "5 nights: 5 in stays"
  expect is_left_uncounted(
    each(
      "Three very quiet nights at the Ritz.",
      "A night with breakfast at the Ritz.",
      "A week relaxing at the Ritz.",
      "Three days exploring Gaia.",
      "3 nts at the Ritz.",
    )
  )
}

const descriptions = [
  "",
  " more",
  " more relaxing",
  " very quiet",
  " all-inclusive",
  " long, lazy",
  " extra sun-filled",
  " wonderful and restful",
  " really well-earned",
]

const units: List<(Text, Int)> = [
  ("nights", 1),
  ("nts", 1),
  ("weeks", 7),
  ("fortnights", 14),
  ("days", 1),
]

const pastimes = [
  "", " relaxing", " with friends", " near Gaia", " touring the Douro", " Gaia", " of golf",
  "' stay",
]

test "a length that I write is counted in full, or I'm told that it isn't" (
  lead: Pick,
  count: Pick,
  description: Pick,
  pastime: Pick,
) {
  (number, value) = counts[count % counts.size]
  (unit, nights_each) = each(units)
  length = "{number}{one_of(descriptions, description)} {unit}"
  text = "{one_of(["", "Then ", "Enjoy ", "Spend "], lead)}{length}{one_of(pastimes, pastime)}."
  nights = 3 + value * nights_each
  expect is_left_uncounted(text)
    or unit != "days" and after_porto(text).totals == "{nights} nights: {nights} in stays"
}

test "a single night or week is counted, or I'm told that it isn't" {
  (length, nights) = each(("A night", 4), ("A quiet night", 4), ("A week", 10), ("One week", 10))
  text = "{length}{each(" with breakfast", " B&B", " near Gaia", " including dinner", "'s stay")}."
  expect is_left_uncounted(text) or after_porto(text).totals == "{nights} nights: {nights} in stays"
}

test "nights, days and weeks that aren't a stay's raise no doubt" {
  text = each(
    "Two bars are open most nights.",
    "Dinner for 2 is served Friday nights.",
    "Six weeks before departure, pay the balance.",
    "Two weeks' notice is needed.",
    "The lodges open daily, 7 days a week.",
    "Have a wonderful week!",
    "A night of fado awaits.",
    "Dinner and a good night's sleep.",
    "A night cruise with dinner is extra.",
    "The first two quiet, lazy nights include dinner.",
  )
  expect after_porto(text) == after_porto("")
  expect after_porto("4 days {each("/", "and")} 3 nights at the Ritz.")
    == after_porto("3 nights at the Ritz.")
}

test "a late-night dinner isn't a stay" {
  expect after_porto("A late-night dinner at the Yeatman.") == after_porto("")
}

test "a describing word that ends in a unit gives no length of its own" {
  word = each("late-night", "all-night", "mid-week", "once-a-week", "Saturday-night")
  expect after_porto("{each("A", "One", "Two")} {word} {each("dinner", "market")} at the Ritz.")
    == after_porto("")
  expect after_porto("Two {word} nights at the Ritz.") == after_porto("Two nights at the Ritz.")
}

test "a half or an extra that's joined to its unit still says how long" {
  expect is_left_uncounted("A half{each("-", " ")}week at the Ritz.")
  expect after_porto("An extra-night stay.") == after_porto("An extra night.")
}

test "a number of guests or a time of day is no length" {
  evening = each(
    "Dinner for two each night at Belcanto.",
    "Dinner at 8 Friday night at Belcanto.",
    "Fado starts at 9 every night at the Clube.",
  )
  expect in_lisbon("Four nights at the Ritz. {evening}") == Sheet {
    totals: "7 nights: 7 in stays",
    rows: ["Lisbon, Ritz Thu 6 May Mon 10 May 4", to_lisbon, home_on(10)],
  }

  expect in_lisbon("One Friday night at the Ritz.") == in_lisbon("One night at the Ritz.")
}

const small_figures = ["one", "two", "1", "8", "8.30", "twenty one", "8 or 9", "7-8"]

// Each has a place for a NUMBER that doesn't count nights.
const not_lengths = [
  "Dinner for NUMBER each night",
  "A table for NUMBER every night",
  "Fado at NUMBER every night",
  "Room for NUMBER more each night",
  "Lunch for NUMBER each week",
  "Dinner at NUMBER Friday night",
  "Dinner at NUMBER Sat night",
  "Fado at NUMBER Saturday nights",
]

test "a number that doesn't count nights leaves the trip as it is without it" {
  text = each(not_lengths).replace("NUMBER", each(small_figures))
  for tail in ["", " at Belcanto", " in Alfama", ", with wine", " on the boat"] {
    expect in_lisbon("Four nights at the Ritz. {text}{tail}.").rows
      == in_lisbon("Four nights at the Ritz.").rows
  }

  for tail in ["", " at Belcanto", " in Alfama"] {
    expect in_lisbon("Four nights at the Ritz. {text}{tail}.").problems == []
  }
}
