// Journeys that have a date of arrival, or a range of dates.
import ./messages { disagree }
import ./support { Sheet, after_porto, date_of, opening, sheet_of }

test "a journey with two dates takes the nights between them" {
  flight = each(
    "Fly to Sydney on 6 May, arriving on 8 May.",
    "Overnight flight to Sydney on 6 May, landing on 8 May.",
    "Fly to Sydney on 6 May and arrive on 8 May.",
  )
  text = "{opening}{flight}\nTwo nights in Sydney."
  rows: List<Text> = [
    "Sydney Sat 8 May Mon 10 May 2",
    "Porto to Sydney Thu 6 May Sat 8 May 2 pinned",
  ]
  expect sheet_of(text) == Sheet { totals: "7 nights: 5 in stays, 2 traveling", rows }

  longer = sheet_of(text.replace("Three", "Four"))
  expect longer.rows == rows
  expect longer.problems == [
    "Line 3: Clash of 1 day: this is pinned to Thu 6 May, but the trip has already reached Fri 7 May.",
  ]
}

test "a journey keeps its own number of nights" {
  expect after_porto("Two-night ferry to Bilbao on 6 May, arriving on 7 May.") == Sheet {
    totals: "5 nights: 3 in stays, 2 traveling",
    rows: ["Porto to Bilbao Thu 6 May Sat 8 May 2 pinned"],
    problems: [
      "Line 3: The dates here don't agree. It's counted as 2 nights, from Thu 6 May to Sat 8 May.",
    ],
  }
}

test "other ways to give a journey both its dates" {
  flight = each(
    "Leave Porto on 6 May and fly to Sydney, arriving on 8 May.",
    "On 6 May, pack and fly to Sydney, arriving on 8 May.",
    "Fly to Sydney, arriving 8 May, leaving 6 May.",
    "Fly to Sydney on 6 May. On 8 May, land in Sydney.",
  )
  expect after_porto(flight) == after_porto("Two-night flight to Sydney on 6 May.")
}

test "a flight that arrives the next day is pinned by either date" {
  flight = each(
    "Fly to Tokyo on 6 May, arriving the next day.",
    "On 6 May, pack and fly to Tokyo, arriving the next morning.",
    "Fly to Tokyo, landing the next day, 7 May.",
  )
  expect after_porto(flight) == after_porto("Overnight flight to Tokyo on 6 May.")
}

test "a flight that's booked for a date leaves on it, though its arrival comes between" {
  arrival =
    each(", arriving the next day", ", arriving the next morning", ". Arrive in Tokyo the next day")
  booking = each(", booked for 6 May.", ". Booked for 6 May.")
  flight = "Fly to Tokyo{arrival}{booking}"
  expect after_porto(flight) == after_porto("Overnight flight to Tokyo on 6 May.")
  expect after_porto("Two more nights. {flight}")
    == after_porto("Two more nights. Overnight flight to Tokyo on 6 May.")
}

test "a stay keeps the date that it shares with an arrival" {
  expect after_porto("Fly to Sydney on 6 May. Arrive in Sydney on 8 May for two nights.")
    == after_porto("Two-night flight to Sydney on 6 May. Two nights in Sydney from 8 May.")
}

test "an arrival that disagrees with a journey's own nights is flagged" {
  expect after_porto("Two-night ferry to Bilbao on 6 May. Arrive on 7 May.")
    == after_porto("Two-night ferry to Bilbao on 6 May, arriving on 7 May.")
  expect after_porto("Two-night ferry to Bilbao, arriving the next day.") == Sheet {
    totals: "5 nights: 3 in stays, 2 traveling",
    rows: ["Porto to Bilbao Thu 6 May Sat 8 May 2"],
    problems: [
      "Line 3: The dates here don't agree. It arrives the next day, but it's counted as 2 nights.",
    ],
  }
}

test "a journey with only an arrival date is pinned by it, and keeps its length" {
  expect after_porto("Fly to Sydney, arriving on 8 May.") == after_porto("Fly to Sydney on 8 May.")
  expect after_porto("Fly to Sydney. Arrive on 8 May.").totals
    == "5 nights: 3 in stays, 2 with nowhere to sleep"
}

test "a range of dates gives a journey no nights" {
  flight = each("Fly to Rome, 6-9 May.", "Fly to Rome from 6 to 9 May.")
  expect after_porto("{flight}\nThree nights in Rome.") == Sheet {
    totals: "6 nights: 6 in stays",
    rows: ["Rome Thu 6 May Sun 9 May 3", "Porto to Rome Thu 6 May Thu 6 May 0 pinned"],
    problems: [disagree(6, 0)],
  }
}

test "a range that fits a journey's own length only pins it" {
  expect after_porto("Two-night ferry to Bilbao, 6-8 May.") == Sheet {
    totals: "5 nights: 3 in stays, 2 traveling",
    rows: ["Porto to Bilbao Thu 6 May Sat 8 May 2 pinned"],
  }

  expect after_porto("Overnight ferry to Bilbao, 6-7 May.") == Sheet {
    totals: "4 nights: 3 in stays, 1 traveling",
    rows: ["Porto to Bilbao Thu 6 May Fri 7 May 1 pinned"],
  }
}

// A journey with a place for its RANGE, and the nights that its other words give it.
const ranged_journeys = [
  ("Fly to Rome, RANGE.", 0),
  ("RANGE: fly to Rome.", 0),
  ("Fly to Rome. Booked RANGE.", 0),
  ("Overnight ferry to Rome RANGE.", 1),
  ("Overnight ferry to Rome on 6 May, RANGE.", 1),
  ("Fly to Rome, RANGE, arriving the next day.", 1),
  ("Fly to Rome, arriving the next day, RANGE.", 1),
  ("Fly to Rome, RANGE, landing at 06:10+2.", 2),
  ("Fly to Rome, RANGE, arriving on 8 May.", 2),
  ("Three-night ferry to Rome (RANGE).", 3),
]

test "a journey leaves on a range's first date, and is flagged unless it arrives on the second" {
  ((journey, nights), span) = (each(ranged_journeys), each(0..=3))
  last = 6 + span
  for range in ["6-{last} May", "from 6 to {last} May", "6 May – {last} May", "May 6-{last}"] {
    found = after_porto("{journey.replace("RANGE", range)}\nThree nights in Rome.")
    expect found.rows == [
      "Rome {date_of(6 + nights)} {date_of(9 + nights)} 3",
      "Porto to Rome Thu 6 May {date_of(6 + nights)} {nights} pinned",
    ]
    expect found.problems == if span == nights { [] } else { [disagree(6, nights)] }
  }
}

test "a hotel starts on the date that the flight lands" {
  (flight, row) = each(
    ("Fly to Sydney, landing on 8 May.", "Porto to Sydney Sat 8 May Sat 8 May 0 pinned"),
    ("Fly to Sydney. Land on 8 May.", "Porto to Sydney Thu 6 May Thu 6 May 0"),
  )
  expect after_porto("{flight}\nTwo nights in Sydney.") == Sheet {
    totals: "7 nights: 5 in stays, 2 with nowhere to sleep",
    rows: ["Sydney Sat 8 May Mon 10 May 2", copy row],
    problems: ["Line 3: 2 nights with nowhere to sleep, between Thu 6 May and Sat 8 May."],
  }
}

test "an overnight flight leaves the day before it lands" {
  expect after_porto("Overnight flight to Sydney landing on 7 May.\nTwo nights in Sydney.")
    == Sheet {
      totals: "6 nights: 5 in stays, 1 traveling",
      rows: ["Sydney Fri 7 May Sun 9 May 2", "Porto to Sydney Thu 6 May Fri 7 May 1 pinned"],
    }
}

// Each has a place for its VERB and its DATE.
const dated_arrivals = [
  ", VERBing on DATE",
  " VERBing DATE",
  " via Dubai VERBing on DATE",
  ", business class, VERBing in Sydney on DATE",
  ", VERBing Sydney on DATE",
  ", VERBing before dawn on DATE",
  ", VERBing mid-morning on DATE",
  ", VERBing at noon, local time, on DATE",
  ", VERBing on DATE at 07:15+1",
  ", VERBing on DATE, leaving 6 May",
  " for a night, VERBing on DATE",
  ", which VERBs on DATE",
  " and VERB on DATE",
  ", due to VERB on DATE",
  ". VERB on DATE",
  ". VERB Sydney on DATE",
  ". On DATE, VERB in Sydney",
  ". The Rossis VERB in Sydney on DATE",
  ". Rest. VERB in Melbourne on DATE",
  ".\nThe flight VERBs in Sydney on DATE",
  ".\nVERB in Sydney on DATE for a night",
]

test "a date on which a journey lands reads as one on which it arrives" {
  (way, arrival) = (each("Fly", "Overnight flight", "Two-night ferry"), each(dated_arrivals))
  for leaves in ["", " on 6 May"] {
    for date in ["5 May", "7 May", "8 May", "7-8 May"] {
      text = "{way} to Sydney{leaves}{arrival.replace("DATE", date)}.\nTwo nights in Sydney."
      landed = text.replace(". VERB", ". Land").replace("VERB", "land")
      arrived = text.replace("VERBing", "arriving").replace("VERB", "arrive")
      expect (landed, after_porto(landed)) == (landed, after_porto(arrived))
    }
  }
}

test "other land, and a landing that has no date, leave the journey as it is" {
  rest = each(
    ". See the landing beaches on 8 May",
    ". Glacier landing in Sydney on 8 May",
    ". Land Rover tour in Sydney on 8 May",
    ". Explore by land in Sydney on 8 May",
    ". Your guide lands in Sydney on 8 May",
    ", landing in Dubai to refuel",
    ", landing at noon, then the opera on 8 May",
    " landing at noon, booked for 6 May",
  )
  found = after_porto("Overnight flight to Sydney{rest}.\nTwo nights in Sydney.")
  expect found.rows[0] == "Sydney Fri 7 May Sun 9 May 2" and found.problems == []
}
