import ./helpers { summary }

fn read(text: Str) -> List<Passage> { passages(text, tokens.read(text)) }

fn said(text: Str) -> Text {
  read(text).filter_map(passage => passage.clause.map(found => summary(found))).join("; ")
}

test "one paragraph can have several steps" {
  text = each(
    "Three nights in Porto. Overnight train to Madrid.",
    "Three nights in Porto, then the overnight train to Madrid",
    "Three nights in Porto followed by a night train to Madrid.",
    "three nights in Porto overnight train to Madrid",
    "Three nights in Porto, with time for the lodges, and a sleeper to Madrid",
  )
  expect said(text) == "stay 3 in Porto; journey 1 to Madrid"
  expect said("Fly to Porto for three nights") == "journey 0 to Porto; stay 3"
  expect said("Train to Vigo, to Madrid") == "journey 0 to Vigo; journey 0 to Madrid"
}

test "a detail belongs to the clause beside it" {
  text = each(
    "On 6 May, take the overnight train from Porto to Madrid.",
    "6 May: from Porto, the sleeper to Madrid",
    "Overnight train (Porto to Madrid), booked for 6 May.",
    "Porto to Madrid, by night train, on 6 May",
    "Leave Porto on 6 May, overnight train to Madrid",
    "Overnight train from Porto to Madrid. Booked for 6 May.",
  )
  expect said(text) == "journey 1 from Porto to Madrid on 6/5"
  expect said("Two nights in Madrid, at the Ritz, from 7 May") == "stay 2 in Madrid at Ritz on 7/5"
  expect said("Two nights in Madrid with breakfast from 7 May") == "stay 2 in Madrid on 7/5"
}

test "a date pins the step that it's written with" {
  expect said("Three nights in Porto, then on 6 May, fly to Rome")
    == "stay 3 in Porto; journey 0 to Rome on 6/5"
  expect said("Fly to Porto for three nights on 3 May") == "journey 0 to Porto on 3/5; stay 3"
  expect said("Sleeper to Porto for three nights from 3 May") == "journey 1 to Porto; stay 3 on 3/5"
  expect said("Leave London on 3 May for three nights in Porto")
    == "leave from London on 3/5; stay 3 in Porto"
}

test "a journey's night isn't counted again as a stay" {
  text = each(
    "Overnight ferry to Palma (one night).",
    "Overnight ferry to Palma, one night on board.",
    "The ferry to Palma takes one night.",
  )
  expect said(text) == "journey 1 to Palma"
  expect said("Overnight ferry to Palma (two nights).") == "journey 1 to Palma; stay 2"
}

test "a flight's date doesn't pin the stay before it" {
  expect said("Three nights in Porto. Flight booked for 6 May.") == "stay 3 in Porto; leave on 6/5"
}

test "other words between a step and its date don't unpin it" {
  expect said("Three nights in Porto, Portugal, half board, from 3 May") == "stay 3 in Porto on 3/5"
  expect said("Fly to Rome, business class, on 12 May") == "journey 0 to Rome on 12/5"
  expect said("On 12 May, pack, lunch and fly to Rome")
    == "other on 12/5; journey 0 to Rome on 12/5"
  expect said(
    each("On 12 May, opera, and the next day fly to Rome", "On 12 May, opera. Fly to Rome")
  ) == "other on 12/5; journey 0 to Rome"
}

test "an event's date doesn't pin the stay or the journey around it" {
  text = each(
    "Three nights in Madrid, with the opera on 12 May.",
    "Three nights in Madrid for the opera on 12 May.",
    "Three nights in Madrid. Opera, 12 May.",
  )
  expect said(text) == "stay 3 in Madrid; other on 12/5"
  expect said("Fly to Madrid to see Carmen on 12 May") == "journey 0 to Madrid; other on 12/5"
  expect said("Opera on 12 May, fly to Rome") == "other on 12/5; journey 0 to Rome"
}

test "a place that's left isn't lost in the stay beside it" {
  expect said("Three nights in Porto, leaving Lisbon on 6 May")
    == "stay 3 in Porto; leave from Lisbon on 6/5"
}

test "each passage has its own words" {
  text = "Rest. At last, three nights in Porto, by the river, then fly to Rome for a week. Enjoy!"
  expect read(text).map(passage => text[passage.start..passage.end].trim()) == [
    "Rest.",
    "At last, three nights in Porto, by the river,",
    "then fly to Rome",
    "for a week.",
    "Enjoy!",
  ]
}
