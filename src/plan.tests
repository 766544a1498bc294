import time
import ./helpers { iberia, today }

fn plan_of(text: Str) -> Text { printed(trip.read(text, today)) }

test "the plan has each day, the adviser's words and no private notes" {
  expect plan_of(iberia) == """
    The Rossis in Iberia

    Day 1: Mon 3 May 2027
      Leave London on 3 May 2027 and fly to Porto.
      Three nights in Porto at the Infante. Don't miss the port lodges.
      Night at Infante in Porto (1 of 3).

    Day 2: Tue 4 May 2027
      Night at Infante in Porto (2 of 3).

    Day 3: Wed 5 May 2027
      Night at Infante in Porto (3 of 3).

    Day 4: Thu 6 May 2027
      Check out of Infante in Porto.
      Overnight train to Madrid.
      Night on the way to Madrid.

    Day 5: Fri 7 May 2027
      Arrive in Madrid.
      Two nights in Madrid, booked from 7 May.
      Night in Madrid (1 of 2).

    Day 6: Sat 8 May 2027
      Night in Madrid (2 of 2).

    Day 7: Sun 9 May 2027
      Check out in Madrid.
      Fly home.


    """
}

test "a sentence that spans several days is shared among them" {
  page = plan_of("Fly to Porto on 3 May 2027 for two nights, with fado on 4 May, then fly to Rome.")
  expect page.contains("3 May 2027\n  Fly to Porto on 3 May 2027 for two nights.\n")
  expect page.contains("4 May 2027\n  With fado on 4 May.\n")
  expect page.contains("Check out in Porto.\n  Then fly to Rome.\n")
}

test "a paragraph of plain prose goes with the stay before it" {
  expect plan_of(iberia.replace("Fly home", "See the Prado.\nFly home"))
    .contains("from 7 May.\n  See the Prado.\n")
}

test "the customer is told of gaps and clashes" {
  short = plan_of(iberia.replace("Three nights", "One night"))
  expect short.contains("a draft, with 1 problem") and short.count("Nowhere to sleep") == 2
  expect plan_of(iberia.replace("Three nights", "Five nights")).contains("! Clash of 2 days")
}

test "a booking that's pinned outside the trip is still on its date" {
  expect plan_of("{iberia} Opera on 12 May.")
    .contains("Outside the trip: Wed 12 May 2027\n  Opera on 12 May.")
}

test "the plan has one line for each night" (first: u8, pin: time.Day, second: u8) {
  text = "Leave on 9 May 2027. {first} nights. Sleeper to Vigo on {pin} May. {second} nights."
  lines = plan_of(text).lines()
  expect lines.count(line => line.starts_with("  Night") or line.contains("Nowhere to sleep"))
    == max(pin + 1 + second - 9, 0)
}

test "an empty text has an empty plan" { expect plan_of("") == "" }
