// A night on the way that's described again is counted once.
import ../plan
import ./messages { repeated }
import ./support { Pick, Sheet, after_porto, date_of, one_of, trip_after_porto }

test "a night on the way is counted once, though it's described twice" {
  flight = each(
    "Fly to Tokyo, arriving the next day after a night on the plane.",
    "Fly to Tokyo, arriving the next day, one night on board.",
    "Fly to Tokyo, arriving the next day. One night on board.",
    "Fly to Tokyo, one night on board, arriving the next day.",
    "Fly to Tokyo (one night), arriving the next day.",
    "Fly to Tokyo overnight at 9pm, arriving the next day.",
  )
  expect after_porto(flight) == after_porto("Overnight flight to Tokyo.")
  expect after_porto("Fly to Tokyo overnight in economy, arriving the next day.").totals
    == "4 nights: 3 in stays, 1 traveling"
  expect after_porto("Sail to Bilbao on 6 May and arrive on 8 May after two nights at sea.")
    == after_porto("Two-night ferry to Bilbao on 6 May.")
}

test "nights that come after an arrival are counted too" {
  nights = each(
    ", then one night on the boat.",
    ", and one more night on the boat.",
    ". Then one night on the boat.",
    ". Then a one-night cruise.",
    ". One night.",
    ", overnight in Giza.",
  )
  expect after_porto("Fly to Cairo, arriving the next day{nights}").totals.starts_with("5 nights")
  expect after_porto("Fly to Miami, arriving the next day. Then seven nights at sea.").totals
    == "11 nights: 3 in stays, 8 traveling"
}

test "with no \"then\" or \"more\", nights on the way after an arrival are taken for the journey's" {
  flight = "Fly to Miami, arriving the next day"
  expect after_porto(flight + each(", and one night on the boat.", ". One-night cruise."))
    == after_porto(flight)
  expect after_porto("{flight}. Seven nights at sea.")
    == Sheet { ..after_porto(flight), problems: [repeated(3, "Seven nights at sea")] }
}

test "a remark on an overnight journey raises no doubt" {
  journey = each("Overnight train to Madrid.", "Train to Madrid on 6 May, arriving on 7 May.")
  remark =
    each("Board the overnight train in Porto.", "\nSleep on the train.", "Enjoy the sleeper.")
  expect after_porto("{journey} {remark}") == after_porto(journey)
}

fn to_madrid(text: Str) -> Sheet {
  after_porto("Overnight train to Madrid.{text}\nTwo nights in Madrid.")
}

test "words that describe a night on the way don't add another" {
  remark = each(
    "Spend the night on board.",
    "One night on the train.",
    "A sleeper is booked.",
    "The sleeper to Madrid has cabins.",
  )
  expect to_madrid(" {remark}") == Sheet {
    totals: "6 nights: 5 in stays, 1 traveling",
    rows: ["Madrid Fri 7 May Sun 9 May 2", "Porto to Madrid Thu 6 May Fri 7 May 1"],
  }

  found = trip_after_porto("Overnight train to Madrid. {remark}")
  expect plan.printed(found).contains("Overnight train to Madrid. {remark}")
  expect after_porto(
    "Fly to Tokyo, arriving the next day. The flight is overnight.\nTwo nights in Tokyo."
  ) == after_porto("Overnight flight to Tokyo.\nTwo nights in Tokyo.")
}

test "they're flagged if they're in a later paragraph, or give more nights" {
  (text, told) = each(
    ("\nSpend the night on board.", repeated(4, "Spend the night on board")),
    (" Two nights on board.", repeated(3, "Two nights on board")),
  )
  expect to_madrid(text) == Sheet { ..to_madrid(""), problems: [told] }
  expect to_madrid("{text} [ok]") == to_madrid("")
}

test "another night on board is counted" {
  found = to_madrid(" Another night on board.")
  expect found.rows[0] == "Madrid Sat 8 May Mon 10 May 2" and found.problems == []
}

// Each goes to Tokyo, and takes this many nights.
const long_journeys = [
  ("Overnight flight to Tokyo", 1),
  ("Pack, then take the night flight from Porto to Tokyo", 1),
  ("Fly to Tokyo 13:20-09:05+1", 1),
  ("Fly to Tokyo, arriving in Tokyo the next day", 1),
  ("Fly to Tokyo. Arrive in Tokyo at 06:10+2", 2),
  ("Fly to Tokyo on 6 May, arriving on 8 May", 2),
  ("Leave Porto on 6 May and sail to Tokyo and arrive on 9 May", 3),
  ("Three-night cruise to Tokyo", 3),
]

// Each would be a journey of this many nights, if it stood alone.
const nights_on_board = [
  ("Spend the night aboard the plane", 1),
  ("The flight is overnight", 1),
  ("A sleeper is booked", 1),
  ("The sleeper to TOKYO has cabins", 1),
  ("The sleeper leaves Porto for Tokyo at ten", 1),
  ("Enjoy two nights at sea", 2),
  ("Four-night cruise", 4),
]

const remark_links = [". ", ". Relax. ", "; ", " and ", ".\nRelax. "]

data Remark { link: Pick, words: Pick, has_sequel: Bool }
type Remarks = List<Remark> where it.size <= 4

test "however often I describe a journey's nights, the hotel starts when it ends" (
  way: Pick,
  remarks: Remarks,
) {
  (journey, nights) = long_journeys[way % long_journeys.size]
  var text = copy journey, told = List<Text>(), link = ". Relax. "
  for remark in remarks {
    (words, count) = nights_on_board[remark.words % nights_on_board.size]
    text.add(link + words)
    if text.has('\n') or count > nights { told.push(repeated(3 + text.count("\n"), words)) }
    link = one_of(remark_links, remark.link)
    if remark.has_sequel { link = ", then breakfast. " }
  }

  hotel = ".\nTwo nights in Tokyo."
  found = after_porto(text + link.trim_suffix(" and ") + hotel)
  expect found.rows[0] == "Tokyo {date_of(6 + nights)} {date_of(8 + nights)} 2"
  expect (text, found) == (text, Sheet { ..after_porto(journey + hotel), problems: told })
}

test "a night on the way that's said to be a new one is counted" {
  text = each(
    " Then one night on the boat.",
    " Then find the port and spend the night on board.",
    " One more night on board.",
    " An extra night on board.",
    " One night on the boat on 7 May.",
    " Sleeper to Paris.",
    " Sleeper home.",
    " Drive to Vigo. One night on the boat.",
    " Arrive in Madrid. One night on the boat.",
  )
  expect after_porto("Overnight train to Madrid.{text}").totals
    == "5 nights: 3 in stays, 2 traveling"
}

test "a night on board is counted after a journey that has none, or goes nowhere" {
  expect after_porto(
    "{each("Train to Vigo", "Sail to Vigo on 6 May, arriving on 6 May")}. One night on board."
  ).totals == "4 nights: 3 in stays, 1 traveling"
  expect after_porto("Two nights at sea. One night on board.").totals.ends_with("3 traveling")
}

test "home is no other destination than its own name" {
  text = each("Sleeper home. The sleeper to London has cabins.", "Sleeper to London. Sleeper home.")
  expect after_porto(text) == after_porto("Sleeper to London.")
}

test "a remark that leaves from somewhere else adds no night, and I'm told" {
  expect to_madrid(" The sleeper from Lisbon to Madrid has cabins.") == Sheet {
    ..to_madrid(""),
    problems: ["Line 3: This leaves from Lisbon, but the traveler is in Madrid."],
  }

  expect to_madrid(" Sleeper from Madrid.")
    == Sheet { ..to_madrid(""), problems: [repeated(3, "Sleeper from Madrid")] }
  expect to_madrid(" A sleeper is booked. Board the train in Porto.") == to_madrid("")
}
