// Days that are named without a date, judged by the plan and the sheet.
import ../helpers { may }
import ../plan { Plan }
import ../schedule
import ./support { Agenda, agenda_after_porto, agenda_of, opening, stretched, trip_after_porto }

// Each step's dates, pin, bed and place.
fn steps_of(text: Str) -> List<(schedule.Slot, Text?)> {
  found = trip_after_porto(text)
  List.filled_by(
    found.schedule.slots.size,
    at => (found.schedule.slots[at], found.step(at).position.after?.name),
  )
}

test "naming a day leaves the steps as they are without it" {
  text = each(
    "Fly to Rome DAY.",
    "DAY drive to Lisbon.",
    "DAY, return to London.",
    "DAY return to London.",
    "Porto to Lisbon DAY.",
    "DAY, Porto to Lisbon by night train.",
    "Train to Madrid, DAY, overnight.",
    "Overnight train, DAY.",
    "Two-night ferry DAY to Bilbao.",
    "Fly back from Lisbon DAY.",
    "Leave Porto DAY and fly to Sydney, landing at 06:10+2.",
    "Fly to Tokyo. DAY you land at 07:15+1.",
    "Fly to Tokyo, arriving the next day, with dinner DAY, after a night on the plane.",
    "Fly to Rome, sleep well, DAY.",
    "DAY, 7 May, fly to Rome.",
    "Train to Lisbon. Two nights, DAY, in Lisbon.",
    "Two more nights, with fado DAY, from 8 May.",
    "Boat trip DAY.",
    "Leave at 9 DAY for a wine tour.",
  )
  day = each("on Friday morning", "on the second day", "on your last night", "on the 2nd full day")
  expect steps_of(text.replace("DAY", day))
    == steps_of(text.replace(", DAY", "").trim_prefix("DAY, ").replace("DAY", ""))
}

test "a ride or a day trip on a named day is no step" {
  text = each(
    "Night cruise on Tuesday.",
    "Night cruise from Gaia on Tuesday.",
    "On the second day, a night cruise.",
    "On your last night, the night boat.",
    "Boat trip on the second day, 4 May.",
    "On the second day trip to Braga.",
  )
  expect steps_of(text) == steps_of("")
}

test "the last night train still takes a night" {
  expect steps_of("Travel to Madrid on the last night train.") == steps_of("Sleeper to Madrid.")
}

test "the figure of a counted day isn't flagged as a date" {
  text = each("On the 2nd morning, a walk.", "Fireworks on the 2nd day of the festival.")
  expect trip_after_porto(text).flags == []
}

const tasting = "Porto is lovely. On the second day, a port tasting in Gaia. Bring a hat. On your last evening, dinner at the Yeatman [net 90].\nFly home."

test "an activity is listed with its date and its own words" {
  expect agenda_after_porto(tasting) == Agenda {
    rows: [
      "Tue 4 May On the second day, a port tasting in Gaia.",
      "Wed 5 May On your last evening, dinner at the Yeatman.",
    ],
  }
}

const days_in_porto = [
  ("Mon 3 May", "On the first night, fado."),
  ("Tue 4 May", "On your first morning, a walk."),
  ("Tue 4 May", "On your first full day, golf."),
  ("Tue 4 May", "Boat trip on Tuesday."),
  ("Wed 5 May", "On the 2nd morning, a walk."),
  ("Wed 5 May", "Your last full day is free."),
  ("Thu 6 May", "On your last morning, coffee."),
  ("Thu 6 May", "Shopping on the fourth day."),
  ("Tue 4 May", "Day trip to Braga on the Tuesday."),
  ("Tue 4 May", "On the second day trip to Braga."),
  ("Tue 4 May", "Night cruise on Tuesday."),
  ("Tue 4 May", "On the second day, leave at 9 for a wine tour."),
  ("Tue 4 May", "On Tuesday, stay at the beach until sunset."),
  ("Tue 4 May", "On the second day, arrive at the lodges by ten."),
  ("Tue 4 May", "Day trip to Braga. Booked on Tuesday."),
]

test "each form names its own day" {
  (day, text) = each(days_in_porto)
  expect agenda_after_porto(text) == Agenda { rows: ["{day} {text}"] }
}

const days_not_in_porto = [
  ("the fourth evening", "On the fourth evening, fado."),
  ("the fifth day", "On the fifth day, golf."),
  ("Friday", "Flamenco on Friday."),
  ("the 0th day", "Golf on the 0th [net 90] day."),
]

test "a day that the stay doesn't have is flagged with the stay's dates" {
  (name, text) = each(days_not_in_porto)
  expect agenda_after_porto(text) == Agenda {
    problems: ["Line 3: \"{name}\" isn't in this stay, which is from Mon 3 May to Thu 6 May."],
  }
}

const plain_prose = [
  "Fireworks on the last day of the festival.",
  "Shut on Tuesdays.",
  "Day 2: a walk.",
  "The pool is shut from Tuesday until Friday.",
]

test "other words about days make no activity" {
  expect agenda_after_porto(each(plain_prose)) == Agenda {}
}

const lisbon = "Train to Lisbon.\nTwo nights in Lisbon. On the second evening, fado. On your last morning, coffee. Market on Saturday."

test "activities move with their stay, and one that loses its day is flagged" {
  (fado, coffee) = ("On the second evening, fado.", "On your last morning, coffee.")
  market = "Sat 8 May Market on Saturday."
  expect agenda_after_porto(lisbon)
    == Agenda { rows: ["Fri 7 May {fado}", "Sat 8 May {coffee}", market] }
  margin = trip_after_porto(lisbon).margins[3] else panic("it has no margin")
  expect margin.day == may(8) and margin.place?.name == "Lisbon" and not margin.is_pinned

  later = stretched(opening + lisbon, 1, at: "Three nights")
  expect agenda_of(later) == Agenda { rows: ["Sat 8 May {fado}", market, "Sun 9 May {coffee}"] }
  expect agenda_of(stretched(later, -1, at: "Two nights")) == Agenda {
    rows: ["Sat 8 May {coffee}", market],
    problems: [
      "Line 4: \"the second evening\" isn't in this stay, which is from Fri 7 May to Sat 8 May.",
    ],
  }
}

test "an activity in a pinned stay stays with it" {
  text =
    "{opening}Train to Lisbon.\nTwo nights in Lisbon, from 8 May, with fado on your last evening."
  rows: List<Text> = ["Sun 9 May With fado on your last evening."]
  expect agenda_of(text) == Agenda {
    rows,
    problems: ["Line 4: 2 nights with nowhere to sleep, between Thu 6 May and Sat 8 May."],
  }

  expect agenda_of(stretched(text, 1, at: "Three nights")) == Agenda {
    rows,
    problems: ["Line 4: 1 night with nowhere to sleep, between Fri 7 May and Sat 8 May."],
  }
}

test "after a journey, an activity belongs to the next step" {
  text = "Train to Lisbon. On your first evening, fado.{each("", " Arrive in Lisbon.", "\n6 May")}\nTwo weeks in Lisbon. On Thursday, a tram ride. On the second Thursday, golf. On the final Sunday, a picnic."
  expect agenda_after_porto(text) == Agenda {
    rows: [
      "Thu 6 May On your first evening, fado.",
      "Thu 6 May On Thursday, a tram ride.",
      "Thu 13 May On the second Thursday, golf.",
      "Sun 16 May On the final Sunday, a picnic.",
    ],
  }
}

test "leaving a place after a journey doesn't part a later activity from its stay" {
  expect agenda_after_porto("Fly to Faro. Leave Faro. Golf on Friday. Two nights at the Ritz.")
    == Agenda { rows: ["Fri 7 May Golf on Friday."] }
}

test "a gap or a long journey serves as a stay" {
  stay = each(
    "Three-night ferry to Bergen.",
    "Fly to Bergen on 6 May, arriving on 8 May.",
    "Three nights to be arranged.",
  )
  expect agenda_after_porto("{stay} On the third day, a whale watch. Two more nights.").rows
    == ["Sat 8 May On the third day, a whale watch."]
}

test "an activity with no stay is flagged" {
  text = each(
    "{opening}Fly home. GOLF",
    "{opening}Overnight train to Madrid. GOLF Fly to Rome. Three nights in Rome.",
    "{opening}Fly to Rome. GOLF Leave Rome. Three nights at the Ritz.",
    "\n\nGOLF {opening}",
  )
  expect agenda_of(text.replace("GOLF", "On the second day, golf.")) == Agenda {
    problems: [
      "Line 3: \"the second day\" has no stay to be counted in. Write it after the stay that it's in.",
    ],
  }
}

test "an activity isn't given to an earlier stay if its own isn't counted" {
  found = agenda_after_porto("Stay at the Ritz until 9 May. On the second day, golf.")
  expect found.rows == [] and found.problems.any(told => told.contains("has no stay"))
}

test "activities, events and steps can share a sentence" {
  text = "Golf on Tuesday, opera on 5 May and tea on your last day, then two more nights."
  expect agenda_after_porto(text).rows == [
    "Tue 4 May Golf on Tuesday.",
    "Wed 5 May Opera on 5 May. pinned",
    "Thu 6 May And tea on your last day.",
  ]
}

test "an activity's place isn't checked, but leaving from the wrong one is still flagged" {
  expect agenda_after_porto("On Tuesday, lunch in Oslo.").problems == []
  expect agenda_after_porto("Day trip from Lisbon to Sintra on Tuesday.") == Agenda {
    rows: ["Tue 4 May Day trip from Lisbon to Sintra on Tuesday."],
    problems: ["Line 3: This leaves from Lisbon, but the traveler is in Porto."],
  }
}

// The adviser's words in the plan, each after its day of May. The opening's are left out.
fn planned(text: Str) -> List<Text> {
  found = trip_after_porto(text)
  days = Plan(found)
  var said = List<Text>()
  for index in 1..days.section_count() {
    for line in days.section(found, index)[1..] {
      if line.tone is not :plain | :heading or opening.contains(line.text) { continue }
      said.push("{index + 2}: {line.text}")
    }
  }

  said
}

test "an activity goes under its day, with the plain sentences that follow it" {
  expect planned(tasting) == [
    "3: Porto is lovely.",
    "4: On the second day, a port tasting in Gaia. Bring a hat.",
    "5: On your last evening, dinner at the Yeatman.",
    "6: Fly home.",
  ]

  (day, text) = each(days_in_porto)
  expect planned(text) == ["{day[4..5]}: {text}"]
}

test "an activity with no day is placed as plain prose is" {
  text = each(days_not_in_porto.map(case => case.1) + plain_prose.map(prose => prose))
  expect planned(text) == ["3: {text.replace(" [net 90]", "")}"]
  expect planned("Golf on Tuesday. Flamenco on Friday.")
    == ["4: Golf on Tuesday. Flamenco on Friday."]
  expect planned("Golf on Tuesday. Flamenco on Friday, then fly home.")
    == ["4: Golf on Tuesday.", "6: Flamenco on Friday, then fly home."]
}

test "an activity takes no words from a step, an event or another paragraph" {
  expect planned("Rest. Golf on Tuesday, then fly home. Sleep.")
    == ["4: Golf on Tuesday.", "6: Rest.", "6: Then fly home. Sleep."]
  expect planned("Golf on Tuesday and opera on 5 May. Dress up.\nRest.")
    == ["3: Rest.", "4: Golf on Tuesday.", "5: And opera on 5 May. Dress up."]
  expect planned("Two more nights, with fado on your last evening. Dress up.")
    == ["6: Two more nights.", "7: With fado on your last evening. Dress up."]
}

test "a heading goes with the activity that it heads" {
  expect planned("# Sport\nGolf on Tuesday.") == ["4: Sport", "4: Golf on Tuesday."]
}

test "the next day follows the stay's previous activity or event" {
  text = "Opera on 4 May.{each(" ", "\n", " Rest.\n- ")}The next day, golf. The following morning, coffee."
  expect agenda_after_porto(text) == Agenda {
    rows: [
      "Tue 4 May Opera on 4 May. pinned",
      "Wed 5 May The next day, golf.",
      "Thu 6 May The following morning, coffee.",
    ],
  }

  expect agenda_after_porto("Festival 3-4 May. The next day, golf.").rows[1]
    == "Wed 5 May The next day, golf."
}

test "with nothing before it in its own stay, the next day follows the check-in" {
  text = each(
    "The next day, golf.",
    "The next day, a glacier landing.",
    "The next day Ann's car arrives.",
  )
  expect agenda_after_porto(text) == Agenda { rows: ["Tue 4 May {text}"] }
  expect planned(text) == ["4: {text}"]
  expect agenda_after_porto("Golf on Tuesday. Two more nights. {text}").rows[1]
    == "Fri 7 May {text}"
}

test "the next day is flagged if it's past the stay, or follows an activity that has no day" {
  found = agenda_after_porto("On the fifth day, golf. The next day, tennis.")
  expect found.rows == [] and found.problems.size == 2
  expect agenda_after_porto("On the third day, golf. The next evening, fado.").problems
    == ["Line 3: \"The next evening\" isn't in this stay, which is from Mon 3 May to Thu 6 May."]
}

test "the next day makes no activity beside a step or an arrival, or inside a sentence" {
  (text, end) = each(
    ("The next morning, fly to Rome.", 6),
    ("The next day, pack, then fly to Rome.", 6),
    ("Fly to Tokyo. The next day you arrive in Tokyo.", 7),
    ("Fly to Tokyo. The next morning, you land.", 7),
    ("Rest the next day.", 6),
  )
  expect agenda_after_porto(text) == Agenda {}
  expect trip_after_porto(text).schedule.end == may(end)
}

// Each is right as it is, and wrong with the second word in place of the first.
const checked_steps = [
  ("Fly to Rome on Thursday.", "Thursday", "Friday"),
  ("Leave Porto on Thursday and fly to Rome.", "Thursday", "Tuesday"),
  ("On your last day, drive to Lisbon.", "your last day", "your second day"),
  ("On the fourth day, take the train to Braga.", "the fourth day", "the second day"),
  ("Leave Porto and fly to Rome on your last morning.", "your last morning", "your ninth morning"),
  ("Two more nights, from Thursday.", "Thursday", "Friday"),
  ("Two more nights with breakfast from Thursday.", "Thursday", "Friday"),
  ("Two more nights. Booked from Thursday.", "Thursday", "Friday"),
  ("Leave on Thursday and fly to Rome.", "Thursday", "Tuesday"),
  ("On your last day, check out, then fly to Rome.", "your last day", "your first day"),
  ("Porto to Lisbon on the Thursday.", "the Thursday", "the Friday"),
  ("Fly to Rome, business class, on Thursday.", "Thursday", "Friday"),
  ("On Thursday, pack and fly to Rome.", "Thursday", "Friday"),
  ("On Thursday, your last day, fly to Rome.", "your last day", "your first day"),
  ("Sleeper to Madrid for two nights on Thursday.", "Thursday", "Friday"),
  ("Overnight train to Madrid on Thursday, arriving on Friday.", "Thursday", "Monday"),
  ("Two-night cruise on Thursday.", "Thursday", "Friday"),
  ("Train to Madrid. Fly from Porto on Thursday.", "Thursday", "Friday"),
]

test "a named day checks a step, and doesn't move it" {
  (text, right, wrong) = each(checked_steps)
  expect agenda_after_porto(text) == Agenda {}
  expect steps_of(text)[3..].all(step => step.0.step.pin is none)
  expect steps_of(text)[3].0.start == may(6)

  slip = text.replace(right, wrong)
  expect agenda_after_porto(slip)
    == Agenda { problems: ["Line 3: This starts on Thu 6 May, which isn't \"{wrong}\"."] }
  expect steps_of(slip) == steps_of(text) and planned(slip)[0].starts_with("6: ")
}

const checked_ends = [
  ("Overnight train to Madrid, arriving on Friday.", "Friday", "Fri 7 May"),
  ("Overnight flight to Tokyo, landing on Friday.", "Friday", "Fri 7 May"),
  ("Overnight flight to Tokyo. On Friday, you land.", "Friday", "Fri 7 May"),
  ("Overnight flight to Tokyo and arrive late on Friday.", "Friday", "Fri 7 May"),
  ("Sleeper to Madrid. Arrive on Friday and take the sleeper to Paris.", "Friday", "Fri 7 May"),
  ("Two more nights until Saturday.", "Saturday", "Sat 8 May"),
  ("Two more nights from Thursday until Saturday.", "Saturday", "Sat 8 May"),
  ("Two more nights until noon on Saturday.", "Saturday", "Sat 8 May"),
]

test "a weekday is checked against the end that a date would pin" {
  (text, right, day) = each(checked_ends)
  expect agenda_after_porto(text) == Agenda {} and steps_of(text)[3].0.start == may(6)
  expect agenda_after_porto(text.replace(right, "Monday"))
    == Agenda { problems: ["Line 3: This ends on {day}, which isn't \"Monday\"."] }
}

test "two weekdays give a journey no night" {
  text = "Fly to Tokyo on Thursday, arriving on Friday."
  expect steps_of(text) == steps_of("Fly to Tokyo.")
  expect agenda_after_porto(text)
    == Agenda { problems: ["Line 3: This ends on Thu 6 May, which isn't \"Friday\"."] }
}

test "a step with two wrong days is flagged once" {
  expect agenda_after_porto("Two more nights from Friday until Sunday.").problems.size == 1
}

const unchecked = [
  "Fly to Rome. On the second day, train to Naples.",
  "Fly to Rome. On the second day, a three-night ferry to Tunis.",
  "Overnight train to Madrid, arriving on the second day.",
  "Fly to Rome. Arrive in Rome on the second day.",
  "Fly to Rome. Land on the second day.",
  "Two more nights, from your second day.",
]

test "a counted day is only prose on an arrival or a stay, or with no stay before it" {
  expect agenda_after_porto(each(unchecked)) == Agenda {}
}

test "what's done during a step, or beside one, is still an activity" {
  (text, row) = each(
    ("Two more nights, with fado from 9pm on Friday.", "Fri 7 May With fado from 9pm on Friday."),
    (
      "Two more nights, with fado on Friday until late.",
      "Fri 7 May With fado on Friday until late.",
    ),
    ("Fly to Rome for the opera on Friday. Two nights.", "Fri 7 May For the opera on Friday."),
    ("Boat trip on Tuesday, then fly to Rome.", "Tue 4 May Boat trip on Tuesday."),
    ("Fly to Rome. Tea on arrival on Thursday. A night.", "Thu 6 May Tea on arrival on Thursday."),
    ("3 nights at sea with a gala on Friday.", "Fri 7 May 3 nights at sea with a gala on Friday."),
  )
  expect agenda_after_porto(text) == Agenda { rows: [row] }
}

test "an event keeps its date, and is flagged if its named day is another" {
  text = each(
    "On the second day, opera on 4 May.",
    "Opera on Tuesday evening, 4 May.",
    "The next day, opera on 4 May.",
  )
  expect agenda_after_porto(text) == Agenda { rows: ["Tue 4 May {text} pinned"] }

  slip = text.replace("4 May", "5 May")
  found = agenda_after_porto(slip)
  expect found.rows == ["Wed 5 May {slip} pinned"]
  expect found.problems is [told] and told.contains("This starts on Wed 5 May")
}

test "an activity that names two days is flagged unless they're one" {
  text = "On Thursday, your last day, coffee."
  expect agenda_after_porto("Seven more nights. {text}") == Agenda { rows: ["Thu 13 May {text}"] }
  expect agenda_after_porto("Golf on Tuesday or on Wednesday.") == Agenda {
    rows: ["Tue 4 May Golf on Tuesday or on Wednesday."],
    problems: ["Line 3: This starts on Tue 4 May, which isn't \"Wednesday\"."],
  }
}
