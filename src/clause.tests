import ./helpers { summary }

fn said(text: Str) -> Text { summary(read(text, tokens.read(text))) }

test "stays" {
  expect said("three nights in Porto") == "stay 3 in Porto"
  expect said("Stay in Porto for three nights") == "stay 3 in Porto"
  expect said("two more nights") == "stay 2"
  expect said("a week at the Infante in Porto") == "stay 7 in Porto at Infante"
  expect said("a night in the Hotel Infante") == "stay 1 at Hotel Infante"
  expect said("two nights near the train station in Porto") == "stay 2 in Porto"
  expect said("two nights to be arranged") == "unbooked 2"
}

test "journeys by day" {
  expect said(each("Fly to Porto", "bus to Porto Airport", "on to Porto", "Leave for Porto"))
    == "journey 0 to Porto"
  expect said(each("Train from Porto to Vigo", "Porto to Vigo by train", "Leave Porto for Vigo"))
    == "journey 0 from Porto to Vigo"
  expect said("Drive to the Douro Valley") == "journey 0 to Douro Valley"
  expect said(each("Fly home", "home by train")) == "journey 0 home"
}

test "overnight journeys" {
  text = each(
    "overnight train to Madrid",
    "Night bus to Madrid",
    "the sleeper to Madrid",
    "red-eye to Madrid",
    "fly to Madrid overnight",
  )
  expect said(text) == "journey 1 to Madrid"
  expect said(each("two-night ferry to Bilbao", "two nights on the ferry to Bilbao"))
    == "journey 2 to Bilbao"
  expect said("two nights at sea") == "journey 2"
  expect said("Overnight train") == "journey 1"
}

test "leaving and arriving" {
  expect said(each("The Rossis leave London on 3 May", "Start in London on 3 May"))
    == "leave from London on 3/5"
  expect said("3 May 2027") == "leave on 3/5"
  expect said("Arrive in Madrid on 7 May") == "arrive in Madrid on 7/5"
}

test "a date is the start or the end" {
  expect said(each("two nights from 6 May", "two nights arriving 6 May")) == "stay 2 on 6/5"
  expect said(each("two nights until 8 May", "two nights checking out 8 May")) == "stay 2 until 8/5"
  expect said("Stay in Madrid from 6 to 8 May") == "stay in Madrid on 6/5 until 8/5"
  expect said("Sleeper to Madrid arriving 7 May") == "journey 1 to Madrid until 7/5"
  expect said("Sleeper to Madrid leaving 6 May arriving 7 May")
    == "journey 1 to Madrid on 6/5 until 7/5"
}

test "clauses that don't move the traveler" {
  expect said(
    each("Day trip to Sintra by train", "Drive to Sintra and back", "Bus to Sintra for the day")
  ) == "outing to Sintra"
  expect said(
    each("The sleeper has cabins", "Leave your bags", "Home cooking", "Transfer to the Airport")
  ).starts_with("other")
  expect said("Transfer to the Hotel Infante") == "other at Hotel Infante"
  expect said("Opera in Madrid on 12 May") == "other in Madrid on 12/5"
}

test "the first word of a sentence isn't taken for a place" {
  expect said(each("TGV to Lyon", "Take the AVE to Lyon")) == "journey 0 to Lyon"
  expect said("Excursion to Sintra") == "outing to Sintra"
  expect said(each("Walk to the Prado", "Tickets to Carmen", "Head to the Prado"))
    .starts_with("other")
}

test "other ways to begin a trip, and to travel overnight" {
  expect said("Their honeymoon begins on 3 May") == "leave on 3/5"
  expect said("Sleep on the train to Madrid") == "journey 1 to Madrid"
}
