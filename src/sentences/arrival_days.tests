// Journeys that are said to arrive on a later day, by "the next day" or a "+1".
import ./support { FewNights, Pick, Sheet, after_porto, date_of, one_of, opening, sheet_of }

test "a journey that arrives the next day takes a night" {
  flight = each(
    "Fly to Tokyo, arriving the next day.",
    "Fly to Tokyo, landing the following morning.",
    "Fly to Tokyo. Arrive in Tokyo the next morning.",
    "Overnight flight to Tokyo, arriving the next day.",
  )
  expect after_porto("{flight}\nTwo nights in Tokyo.") == Sheet {
    totals: "6 nights: 5 in stays, 1 traveling",
    rows: ["Tokyo Fri 7 May Sun 9 May 2", "Porto to Tokyo Thu 6 May Fri 7 May 1"],
  }
}

test "other ways to say that a journey arrives the next day" {
  flight = each(
    "Fly to Tokyo. The next morning, you land.",
    "Fly to Tokyo and the following day arrive in Tokyo.",
    "Fly to Tokyo, arriving at 6 a.m., the next day.",
    "Fly to Tokyo, arriving in time for breakfast the next morning.",
    "Fly to Tokyo, arriving from Dubai the next day.",
    "Fly to Tokyo, landing Narita next day.",
    "Fly to Tokyo on a flight that lands at Narita the next day.",
    "Fly to Tokyo, arriving the next day. Arrive in Tokyo the next morning.",
  )
  expect after_porto(flight) == after_porto("Overnight flight to Tokyo.")
  expect after_porto(
    each(
      "Fly to Tokyo for two nights, arriving the next day.",
      "Fly to Tokyo. Arrive in Tokyo the next day for two nights.",
    )
  ) == after_porto("Overnight flight to Tokyo. Two nights in Tokyo.")
}

test "an arrival belongs to the journey before it" {
  expect after_porto(
    each(
      "Fly to Tokyo. Land the next day and take the train to Kyoto.",
      "Fly to Tokyo. The flight lands the next day, then train to Kyoto.",
    )
  ) == after_porto("Overnight flight to Tokyo. Train to Kyoto.")
  expect after_porto("Train to Lisbon, then fly to Tokyo, arriving the next day.")
    == after_porto("Train to Lisbon. Overnight flight to Tokyo.")
}

test "a flight that arrives later the next day takes a night" {
  flight = each(
    "Fly to Tokyo, arriving the following afternoon.",
    "Fly to Tokyo. Land the next evening.",
    "Fly to Tokyo, arriving a day later.",
    "Fly to Tokyo, arriving the day after.",
    "Fly to Tokyo, arriving at 07:15+1.",
    "Overnight flight to Tokyo, departing 13:20, arriving 09:05 (+1).",
  )
  expect after_porto("{flight}\nTwo nights in Tokyo.") == Sheet {
    totals: "6 nights: 5 in stays, 1 traveling",
    rows: ["Tokyo Fri 7 May Sun 9 May 2", "Porto to Tokyo Thu 6 May Fri 7 May 1"],
  }
}

// A journey that takes nights, and the stay after it. An undated one takes one night.
data LongHaul { dated_nights: FewNights?, way: Pick, link: Pick, time: Pick, stay: FewNights }
type LongHauls = List<LongHaul> where it.size <= 4

test "each hotel starts on the day that I say I arrive" (hauls: LongHauls) {
  var text = copy opening, day = 6, here = "Porto"
  var stays = List<Text>(), journeys = List<Text>()
  for at, haul in hauls {
    goal = one_of(["Tokyo", "Rio de Janeiro"], at)
    nights = haul.dated_nights else 1
    way = one_of(["Fly", "Overnight flight", "Take the ferry", "Sleeper", "Sail"], haul.way)
    link = one_of(
      [
        ", arriving",
        " arriving",
        ", landing",
        " landing",
        " and arrive",
        ", then land",
        ", business class, arriving",
        ", which lands",
        ". Arrive",
        ". You land",
        ".\nArrive",
        ".\n\n# Away\nThe flight lands",
      ],
      haul.link,
    )
    detail = one_of(["", " in {goal}", " at 6.30", " early"], haul.time / 4)
    (leaves, arrives) = if haul.dated_nights is none {
      ("", copy one_of(["the next day", "the following morning", "next morning"], haul.time))
    } else {
      (" on {day} May", "on {day + nights} May")
    }

    text.add("{way} to {goal}{leaves}{link}{detail} {arrives}.\n{haul.stay} nights in {goal}.\n")
    pinned = if haul.dated_nights is none { "" } else { " pinned" }
    journeys.push("{here} to {goal} {date_of(day)} {date_of(day + nights)} {nights}{pinned}")
    day += nights
    stays.push("{goal} {date_of(day)} {date_of(day + haul.stay)} {haul.stay}")
    (day, here) = (day + haul.stay, goal)
  }

  found = sheet_of(text)
  expect found.rows == stays + journeys
  expect found.problems == []
}

test "+2 gives an overnight flight two nights, but a journey keeps its own number" {
  expect after_porto("Overnight flight to Sydney, landing at 06:10 +2.\nTwo nights in Sydney.")
    == Sheet {
      totals: "7 nights: 5 in stays, 2 traveling",
      rows: ["Sydney Sat 8 May Mon 10 May 2", "Porto to Sydney Thu 6 May Sat 8 May 2"],
    }

  expect after_porto("Two-night ferry to Bilbao, arriving at 08:00+1.") == Sheet {
    totals: "5 nights: 3 in stays, 2 traveling",
    rows: ["Porto to Bilbao Thu 6 May Sat 8 May 2"],
    problems: [
      "Line 3: The dates here don't agree. It arrives the next day, but it's counted as 2 nights.",
    ],
  }
}

test "words that only look like a later arrival give no night" {
  rest = each(
    "arriving at noon. The next evening, dinner in Trastevere",
    "arriving the day after the wedding",
    "arriving at 14:00, call +1 212 555 0100",
    "arriving at 14:00 (+1 212 555 0100)",
    "arriving at 14:00 +1-212-555-0100",
    "arriving at 14:00 +1 (212) 555 0100",
    "arriving at 14:00 +1 hour",
    "arriving at 14:00 GMT+1",
    "arriving at 14:00+10",
    "arriving at gate 4 +1",
    "arriving the day after Easter",
    "arriving the day after tomorrow",
    "arriving half a day later",
    "arriving a day later than Ann",
    "arriving at noon. The day after you land, see the Forum",
    "and your luggage arrives the day after",
  )
  expect after_porto("Fly to Rome, {rest}.\nTwo nights in Rome.") == Sheet {
    totals: "5 nights: 5 in stays",
    rows: ["Rome Thu 6 May Sat 8 May 2", "Porto to Rome Thu 6 May Thu 6 May 0"],
  }
}

// Ways to say when a journey arrives, and how many days that is after it leaves.
const later_arrivals: List<(Text, Int)> = [
  ("the next afternoon", 1),
  ("the following evening", 1),
  ("the next night", 1),
  ("at 10 next night", 1),
  ("a day later", 1),
  ("one day later", 1),
  ("the day after", 1),
  ("the day after at 9am", 1),
  ("at 6am, the day after", 1),
  ("at 07:15+1", 1),
  ("07:15 (+1)", 1),
  ("at 7.15pm(+1)", 1),
  ("at 7 a.m. +1", 1),
  ("at noon + 1", 1),
  ("0715+1", 1),
  ("at 06:10+2", 2),
  ("at 6 am (+2)", 2),
]

// A flight, and whether it's pinned. WHEN and DATE stand for its arrival, and NIGHTS for its
// length.
const arrival_sentences = [
  ("Fly to Tokyo, arriving WHEN.", false),
  ("Overnight flight to Tokyo landing WHEN.", false),
  ("Fly to Tokyo and arrive in Tokyo WHEN.", false),
  ("Fly to Tokyo, landing Narita WHEN.", false),
  ("Fly to Tokyo.\nThe flight lands WHEN.", false),
  ("Fly to Tokyo. WHEN, you land.", false),
  ("Fly to Tokyo. Land Narita WHEN.", false),
  ("Fly to Tokyo, arriving WHEN after an overnight flight.", false),
  ("Fly to Tokyo and WHEN arrive in Tokyo.", false),
  ("Fly to Tokyo, arriving WHEN after NIGHTS on the plane.", false),
  ("Fly to Tokyo, arriving WHEN. NIGHTS on board.", false),
  ("Fly to Tokyo (NIGHTS), arriving WHEN.", false),
  ("Fly to Tokyo overnight at 9pm, arriving WHEN.", false),
  ("Fly to Tokyo on 6 May, arriving WHEN.", true),
  ("Fly to Tokyo, landing WHEN, DATE.", true),
  ("Fly to Tokyo, arriving WHEN, booked for 6 May.", true),
  ("Fly to Tokyo. Arrive in Tokyo WHEN. Booked for 6 May.", true),
]

test "however I say that I arrive on a later day, the hotel starts on that day" {
  (when, nights) = each(later_arrivals)
  for (sentence, is_pinned) in arrival_sentences {
    flight = sentence
      .replace("WHEN", when)
      .replace("NIGHTS", nights.with_noun("night", "nights"))
      .replace("DATE", "{6 + nights} May")
    remark = if is_pinned { " pinned" } else { "" }
    expect (flight, after_porto("{flight}\nTwo nights in Tokyo."))
      == (
        flight,
        Sheet {
          totals: "{5 + nights} nights: 5 in stays, {nights} traveling",
          rows: [
            "Tokyo {date_of(6 + nights)} {date_of(8 + nights)} 2",
            "Porto to Tokyo Thu 6 May {date_of(6 + nights)} {nights}{remark}",
          ],
        },
      )
  }
}

test "a later day that isn't the journey's arrival gives no night, however it's said" {
  (when, _) = each(later_arrivals)
  for sentence in [
    "Fly to Rome. WHEN, visit the Forum.",
    "Fly to Rome, arriving at noon, with dinner WHEN.",
    "Fly to Rome. Your guide arrives WHEN.",
    "Fly to Rome. Rest. Arrive WHEN.",
  ] {
    // In the journey's own sentence, any time's "+1" is its arrival.
    is_arrival = when.has('+') and sentence.contains("with dinner")
    flight = if is_arrival { "Fly to Rome, arriving {when}." } else { "Fly to Rome." }
    expect after_porto("{sentence.replace("WHEN", when)}\nTwo nights in Rome.")
      == after_porto("{flight}\nTwo nights in Rome.")
  }
}

test "a journey's own nights are flagged just when its arrival disagrees" {
  ((when, days), own) = (each(later_arrivals), each(1, 2, 3))
  found = after_porto("{own}-night ferry to Bilbao, arriving {when}.")
  expect found.rows == ["Porto to Bilbao Thu 6 May {date_of(6 + own)} {own}"]
  expect found.problems.map(problem => problem.contains("don't agree"))
    == if own == days { [] } else { [true] }
}

test "the 1 of a +1 doesn't begin a date or a length" {
  expect after_porto("Fly to Tokyo, arriving 23:15+1 Friday night.")
    == after_porto("Overnight flight to Tokyo.")
  expect after_porto("Fly to Tokyo, arriving 23:15+1 May 7.")
    == after_porto("Overnight flight to Tokyo on 6 May.")
}

test "a journey of one night that arrives +2 is told so" {
  expect after_porto("One-night ferry to Bilbao, arriving at 08:00+2.").problems
    == ["Line 3: The dates here don't agree. It arrives 2 days later, but it's counted as 1 night."]
}

test "a flight's times, as the airline gives them, take its night" {
  (flight, remark) = each(
    ("Fly to Tokyo, dep 13:20 arr 09:05+1.", ""),
    ("Fly to Tokyo 13:20-09:05+1.", ""),
    ("Fly to Tokyo on 6 May 1320-0905+1.", " pinned"),
  )
  expect after_porto("{flight}\nTwo nights in Tokyo.") == Sheet {
    totals: "6 nights: 5 in stays, 1 traveling",
    rows: ["Tokyo Fri 7 May Sun 9 May 2", "Porto to Tokyo Thu 6 May Fri 7 May 1{remark}"],
  }
}

test "of several days that follow a journey's times, the largest counts" {
  expect after_porto("Fly to Sydney via Dubai, arriving Dubai 00:30+1, arriving Sydney 06:10+2.")
    == Sheet {
      totals: "5 nights: 3 in stays, 2 traveling",
      rows: ["Porto to Sydney Thu 6 May Sat 8 May 2"],
    }
}

test "a journey keeps its own nights, and is flagged if its times disagree" {
  expect after_porto("Two-night ferry to Bilbao 20:00-08:00+1.")
    == after_porto("Two-night ferry to Bilbao, arriving at 08:00+1.")
}

test "a phone number or a note after a time gives no night" {
  expect after_porto(
    each("Fly to Rome at 14:00, call +1 212 555 0100.", "Fly to Rome 13:20-09:05 [+1].")
  ) == after_porto("Fly to Rome.")
}

// The times of a leg, with a place for the days that it adds.
const timetables = [
  " 13:20-09:05PLUS",
  " 1320-0905PLUS",
  ", dep 13:20 arr 09:05PLUS",
  ", dep. 13:20 arr. 09:05PLUS",
  " (13.20 – 09.05PLUS)",
  ", 1:20pm to 9:05amPLUS",
  ", 1:20 p.m.-9:05 a.m.PLUS",
  " 13h20-09h05PLUS 11h45",
  ", flight JL44 noon-midnightPLUS",
  " and change at 7PLUS",
  ", arriving 06:10PLUS",
  ", departing at 13:20PLUS",
  " 1320-0905PLUS 1100-1400",
  " 13:20-09:05PLUS (1 stop)",
  " 13:20-09:05PLUS - 2 bags",
  ", then on at 0230 hrsPLUS",
]

type Days = Int where 0 <= it <= 2
data Leg { times: Pick, plus: Pick, days: Days }
type Legs = List<Leg> where it.size <= 3
type Flights = List<Legs> where 1 <= it.size <= 3

test "each journey takes the most days that follow a time of its own" (
  flights: Flights,
  link: Pick,
) {
  var sentences = List<Text>(), expected = List<Text>(), day = 6, here = "Porto"
  for at, legs in flights {
    goal = one_of(["Tokyo", "Rio de Janeiro"], at)
    times = legs.map(leg => {
      plus = one_of(["+N", " +N", " (+N)"], leg.plus).replace("N", "{leg.days}")
      one_of(timetables, leg.times).replace("PLUS", if leg.days == 0 { "" } else { plus })
    })

    sentences.push("fly to {goal}{times.join(",")}")
    nights = legs.map(leg => leg.days).max() else 0
    expected.push("{here} to {goal} {date_of(day)} {date_of(day + nights)} {nights}")
    (day, here) = (day + nights, goal)
  }

  found = after_porto(sentences.join(one_of([", then ", " and ", "; ", ". ", ".\n"], link)))
  expect found.rows == expected and found.problems == []
}

test "a +1 that follows no time, or no journey in its sentence, gives no night" {
  text = each(
    "Fly to Rome, 23kg +1 bag.",
    "Fly to Rome, seat 14A +1.",
    "Fly to Rome for £12.50 +1 bag.",
    "Fly to Rome, room 101 +1.",
    "Fly to Rome, code 7788 +2.",
    "Fly to Rome 14:00 +1 212.555.0100.",
    "Fly to Rome 14:00+3.",
    "Fly to Rome. Dinner 21:00-00:30+1.",
    "Dinner 21:00-00:30+1, then fly to Rome.",
  )
  expect after_porto(text).rows == ["Porto to Rome Thu 6 May Thu 6 May 0"]
}

test "a journey's times go with its other words as an arrival does" {
  text = each(
    "Overnight flight to Tokyo, X.",
    "Fly to Tokyo on 6 May, X.",
    "Fly to Tokyo, X, booked for 7 May.",
    "Fly to Tokyo, X. Booked for 7 May.",
    "Fly to Tokyo, X, one night on board.",
    "Fly to Tokyo for two nights, X.",
    "Fly to Tokyo, X. Arrive in Tokyo the next day.",
  )
  days = each("+1", "+2")
  expect after_porto(text.replace("X", "{each("13:20-", "dep 13:20 arr ")}09:05{days}"))
    == after_porto(text.replace("X", "arriving at 09:05{days}"))
}

test "a day that isn't the journey's arrival gives it no night" {
  text = each(
    "Fly to Rome. The next day, visit the Forum.",
    "Fly to Rome, arriving at noon, with the next day free.",
    "Fly to Rome, arriving at noon, the next day is free.",
    "Fly to Rome, and your luggage arrives the next day.",
    "Fly to Rome. Your guide arrives the next day.",
    "Fly to Rome. The car arrives the next morning.",
    "Fly to Rome. Rest. Arrive the next day.",
    "Fly to Caen and see the landing beaches the next day.",
    "Fly to Rome for a night, then arrive home the next day.",
    "Fly to Rome on 6 May, arriving in time for the opera on 8 May.",
    "Fly to Rome on 6 May, returning on 9 May.",
    "Fly to Rome on 6 May until 9 May.",
    "Fly to Rome, at the Hassler 6-9 May.",
    "Fly to Rome on 6 May. Arrive in Naples on 9 May.",
    "Fly to Rome on 6 May, arriving on 5 May.",
    "Leave Porto on 6 May and the next day fly to Rome, arriving on 8 May.",
  )
  expect not after_porto(text).totals.contains("traveling")
}
