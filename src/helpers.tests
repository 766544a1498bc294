// What several modules' tests share.
import time { Date }
import ./calendar { Day }
import ./clause { Clause }

// What the clause says, in short.
pub fn summary(said: Clause) -> Text {
  var parts: List<Text> = [copy said.kind.name]
  if said.nights is some(nights) { parts.push("{nights}") }
  if said.origin is some(name) { parts.push("from {name}") }
  if said.destination is some(name) { parts.push("to {name}") }
  if said.goes_home { parts.push("home") }
  if said.place is some(name) { parts.push("in {name}") }
  if said.lodging is some(name) { parts.push("at {name}") }
  for dated in said.dates {
    parts.push("{if dated.is_end { "until" } else { "on" }} {dated.date.day}/{dated.date.month}")
  }

  parts.join(" ")
}

pub fn day(iso: Str) -> Day { (Date.parse(iso) else panic("not a date")).day_number() }

// A day of May 2027, when most of the tests' trips are.
pub fn may(number: Int) -> Day { day("2027-04-30") + number }
