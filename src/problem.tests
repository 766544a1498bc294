import ./helpers { may }

fn told(problem: Problem) -> Text { problem.message(may(3)) }

test "a missed event says which way the traveler is out" {
  expect told(:missed_event(3, may(12), may(9), "Madrid"))
    == "Clash of 3 days: this is pinned to Wed 12 May, but the traveler is in Madrid only until Sun 9 May."
  expect told(:missed_event(2, may(1), may(3), none))
    == "Clash of 2 days: this is pinned to Sat 1 May, but the trip runs only from Mon 3 May."
}

test "a wrong place names each place in its own role" {
  expect told(:not_reached("Lisbon", "Porto"))
    == "This leaves from Lisbon, but the traveler is in Porto."
  expect told(:no_journey("Porto", "Lisbon")) == "No journey leads from Porto to Lisbon."
  expect told(:never_visited("Lisbon")) == "This is in Lisbon, which the trip never reaches."
}

test "a date shows its year only when it's over half a year from the departure" {
  expect told(:gap(may(3) + 183, may(3) + 184))
    == "1 night with nowhere to sleep, between Tue 2 Nov and Wed 3 Nov 2027."
  expect told(:gap(may(3) - 184, may(3) - 183))
    == "1 night with nowhere to sleep, between Sat 31 Oct 2026 and Sun 1 Nov."
}

test "the adviser is told what isn't counted or pinned" {
  expect told(each(Problem.no_length, Problem.past_calendar)).contains("isn't counted")
  expect told(each(Problem.no_such_date("31 June"), Problem.unclear_date("3/5")))
    .contains("pins nothing")
  expect told(:wrong_weekday("Friday 12 May", may(12))).ends_with("That date is Wed 12 May 2027.")
}
