import ./tokens

fn names_in(text: Str) -> List<DayName> {
  tokens.read(text).filter_map(token => if token.kind is :day(name) { name } else { none })
}

test "a counted day has a count and a unit" {
  (first, count) = each(
    ("first", Count.nth(1)),
    ("Second", Count.nth(2)),
    ("twentieth", Count.nth(20)),
    ("2nd", Count.nth(2)),
    ("101st", Count.nth(101)),
    ("last", Count.last),
    ("final", Count.last),
  )
  (second, unit) = each(
    ("day", Unit.day),
    ("full day", Unit.full_day),
    ("morning", Unit.morning),
    ("afternoon", Unit.evening),
    ("evening", Unit.evening),
    ("night", Unit.evening),
    ("Monday", Unit.weekday(1)),
    ("Sunday", Unit.weekday(7)),
  )
  expect names_in("{each("On the", "Your", "Golf on your")} {first} {second}{each("", ", free.")}")
    == [DayName { count, unit }]
}

test "a weekday needs no count" {
  expect names_in("{each("on", "on the", "from", "until")} Tuesday{each("", " night", " at 10")}")
    == [DayName { count: :uncounted, unit: :weekday(2) }]
}

test "other words name no day" {
  text = each(
    "Day 2",
    "on Mondays",
    "Tuesday",
    "on Tuesday's boat",
    "the second day",
    "on the last day of the festival",
    "on the first Sunday of the month",
    "on the thirtieth day",
    "on the twenty-first day",
    "on the 99999999999999999999th day",
    "on the first floor",
    "your last two nights",
    "your first day-trip",
    "on the last night train",
    "on Tuesday 4 May",
    "on the Tuesday, the 4th of May",
    "on Tuesday the 4th",
    "on the first Tuesday, 4 May",
  )
  expect names_in(text) == []
}
