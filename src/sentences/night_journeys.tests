// Words about a night on the way that has no destination are counted, flagged or innocent.
import ./messages { no_destination }
import ./support { Agenda, after_porto, agenda_after_porto, is_left_uncounted }

test "a night on the way isn't dropped in silence" {
  expect is_left_uncounted(each("Overnight train Porto-Madrid.", "Board the overnight train."))
}

const night_journeys = [
  "Overnight train",
  "Board the overnight ferry",
  "Take the comfortable sleeper",
  "Night train",
  "Overnight Caledonian Express",
  "Fly overnight",
  "Red-eye",
  "Sleep on the plane",
  "Night on the train",
]

const routes = [
  "", " Porto-Madrid", " Porto – Madrid", " via Salamanca", " bound for Madrid", " with dinner",
]

test "an overnight journey is counted once, or I'm told that it isn't" {
  text = "{each("", "Dine early, then ")}{each(night_journeys)}{each(routes)}."
  expect is_left_uncounted(text) or after_porto(text).totals == "4 nights: 3 in stays, 1 traveling"
}

test "other things that are overnight raise no doubt" {
  text = each(
    "Pack an overnight bag for the train.",
    "Overnight parking is free.",
    "The bar is open overnight.",
    "Enjoy a night cruise with dinner.",
    "The sleeper has cabins.",
    "The overnight train is comfortable.",
  )
  expect after_porto(text) == after_porto("")
}

test "a night train with a day and no destination is an activity, and is flagged as not counted" {
  text = "Overnight train on Thursday."
  rows: List<Text> = ["Thu 6 May {text}"]
  expect agenda_after_porto(text)
    == Agenda { rows, problems: [no_destination(3, "Overnight train")] }
  expect agenda_after_porto("{text} [ok]") == Agenda { rows }
  expect after_porto(text + each("", " [ok]")).totals == "3 nights: 3 in stays"
}
