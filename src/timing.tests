import ./helpers { may }
import ./tokens

fn timed(text: Str) -> (Timing?, List<Problem>) {
  var problems = List<Problem>()
  found = of_step(clause.read(text, tokens.read(text)), may(3), edit problems)
  (found, problems)
}

test "either end of a booking pins it" {
  text = each(
    "three nights from 12 May",
    "three nights until 15 May",
    "three nights 12-15 May",
    "stay in Madrid from 12 May to 15 May",
  )
  expect timed(text) == (Timing { nights: 3, pin: may(12) }, [])
}

test "a step with no date isn't pinned" {
  expect timed("three nights") == (Timing { nights: 3, pin: none }, [])
}

test "dates that don't fit the nights are flagged" {
  expect timed("three nights 12-14 May")
    == (Timing { nights: 3, pin: may(12) }, [:dates_disagree(3, may(12), may(15))])
}

test "a stay with no length isn't counted" {
  expect timed(each("stay in Madrid until 15 May", "stay in Madrid 15-12 May"))
    == (none, [:no_length])
}

test "a wrong date is flagged" {
  expect timed("fly to Rome on 31 June")
    == (Timing { nights: 0, pin: none }, [:no_such_date("31 June")])
  expect timed("fly to Rome on Friday 12 May").1 == [:wrong_weekday("Friday 12 May", may(12))]
  expect timed(each("two nights from 31 Dec 9999", "9999999 nights until 3 May"))
    == (none, [:past_calendar])
}

test "a problem's message counts in days and nights" {
  expect Problem.clash(1, may(6), may(7)).message(may(3))
    == "Clash of 1 day: this is pinned to Thu 6 May, but the trip has already reached Fri 7 May."
  expect Problem.gap(may(6), may(8)).message(may(3))
    == "2 nights with nowhere to sleep, between Thu 6 May and Sat 8 May."
}
