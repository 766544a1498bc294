// What several modules' tests share.
import time { Date }
import ./bookings
import ./calendar { Day }
import ./clause { Clause }
import ./sheet
import ./trip

// What the clause says, in short.
pub fn summary(said: Clause) -> Text {
  var parts: List<Text> = [copy said.kind.name]
  if said.nights is some(nights) { parts.push("{nights}") }
  if said.origin is some(name) { parts.push("from {name}") }
  if said.destination is some(name) { parts.push("to {name}") }
  if said.goes_home { parts.push("home") }
  if said.place is some(name) { parts.push("in {name}") }
  if said.lodging is some(name) { parts.push("at {name}") }
  for dated in said.dates {
    parts.push("{if dated.is_end { "until" } else { "on" }} {dated.date.day}/{dated.date.month}")
  }

  parts.join(" ")
}

pub fn day(iso: Str) -> Day { (Date.parse(iso) else panic("not a date")).day_number() }

// A day of May 2027, when most of the tests' trips are.
pub fn may(number: Int) -> Day { day("2027-04-30") + number }

pub const today = day("2027-01-07")

pub fn printed_bookings(text: Str) -> Text { sheet.printed(bookings.lines(trip.read(text, today))) }

pub const iberia = """
  # The Rossis in Iberia
  Leave London on 3 May 2027 and fly to Porto.
  Three nights in Porto at the Infante. Don't miss the port lodges.
  Overnight train to Madrid. [Ask for a double cabin.]
  Two nights in Madrid, booked from 7 May.
  Fly home.
  """
