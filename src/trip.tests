import ./helpers { day, iberia, may, today }

fn problems_in(text: Str) -> List<(Size, Problem)> {
  read(text, today).flags.map(flag => (flag.paragraph, flag.problem))
}

// Each paragraph's margin, with a * if it has a pin.
fn margins_of(text: Str) -> List<Text> {
  read(text, today).margins.map(found => {
    margin = found else return ""
    "{margin.day - may(0)} {margin.place?.name else "?"}{if margin.is_pinned { "*" } else { "" }}"
  })
}

test "each paragraph reaches a date and a place" {
  expect margins_of(iberia) == ["", "3 Porto*", "6 Porto", "7 Madrid", "9 Madrid*", "9 London"]
  expect problems_in(iberia) == []
}

test "a longer stay moves what follows, and clashes with the pinned booking" {
  longer = iberia.replace("Three nights", "Five nights")
  expect margins_of(longer) == ["", "3 Porto*", "8 Porto", "9 Madrid", "9 Madrid*", "9 London"]
  expect problems_in(longer) == [(4, :clash(2, may(7), may(9)))]
}

test "a shorter stay leaves nights with nowhere to sleep" {
  expect problems_in(iberia.replace("Three nights", "One night")) == [(4, :gap(may(5), may(7)))]
}

test "nights that are left open are a gap" {
  expect problems_in("Leave on 3 May 2027.\nTwo nights to be arranged.")
    == [(1, :gap(may(3), may(5)))]
}

test "a later departure doesn't move a pinned booking, even past it" {
  trip = read(iberia.replace("3 May", "10 May"), today)
  expect trip.schedule.slots[4].start == may(7)
  expect trip.flags.map(flag => flag.problem) == [:clash(7, may(7), may(14))]
}

test "leaving from a place that hasn't been reached is flagged" {
  expect problems_in(iberia.replace("train to", "train from Lisbon to"))
    == [(3, :not_reached("Lisbon", "Porto"))]
  expect problems_in(iberia.replace("Fly home", "Day trip from Seville to Cádiz"))
    == [(5, :not_reached("Seville", "Madrid"))]
  expect problems_in(iberia.replace("train to", "train from PORTO to")) == []
}

test "a stay that no journey leads to is flagged" {
  expect problems_in(iberia.replace(" and fly to Porto", ""))
    == [(2, :no_journey("London", "Porto"))]
}

test "the first step's date is the departure day" {
  text =
    each("Fly to Porto on 3 May 2027.", "3 May 2027", "Fly to Porto. Two nights until 5 May 2027.")
  expect read(text, today).schedule.departure == may(3) and problems_in(text) == []
}

test "a departure that depends on today's date is flagged" {
  expect problems_in("Leave on 3 May.") == [(0, :no_year(may(3)))]
  expect problems_in("\nThree nights in Porto.") == [(1, :no_departure(today))]
  expect problems_in("") == []
}

test "a trip can run into the next year" {
  trip = read("Leave on 29 December 2027. Four nights. Fly to Oslo on 2 January.", today)
  expect trip.flags == [] and trip.schedule.end == day("2028-01-02")
}

test "a stay that's too long for the calendar is flagged" {
  expect problems_in("Leave on 3 May 2027. 9999999 nights.") == [(0, :past_calendar)]
}
