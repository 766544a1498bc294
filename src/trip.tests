import ./drawn { Drawn, Sentence, Town }
import ./helpers { day, iberia, may, today }
import ./problem { Problem }

fn problems_in(text: Str) -> List<(Size, Problem)> {
  read(text, today).flags.map(flag => (flag.paragraph, flag.problem))
}

// Each paragraph's margin, with a * if it has a pin.
fn margins_of(text: Str) -> List<Text> {
  read(text, today).margins.map(found => {
    margin = found else return ""
    "{margin.day - may(0)} {margin.place?.name else "?"}{if margin.is_pinned { "*" } else { "" }}"
  })
}

test "each paragraph reaches a date and a place" {
  expect margins_of(iberia) == ["", "3 Porto*", "6 Porto", "7 Madrid", "9 Madrid*", "9 London"]
  expect problems_in(iberia) == []
}

test "a longer stay moves what follows, and clashes with the pinned booking" {
  longer = iberia.replace("Three nights", "Five nights")
  expect margins_of(longer) == ["", "3 Porto*", "8 Porto", "9 Madrid", "9 Madrid*", "9 London"]
  expect problems_in(longer) == [(4, :clash(2, may(7), may(9)))]
}

test "a shorter stay leaves nights with nowhere to sleep" {
  expect problems_in(iberia.replace("Three nights", "One night")) == [(4, :gap(may(5), may(7)))]
}

test "nights that are left open are a gap" {
  expect problems_in("Leave on 3 May 2027.\nTwo nights to be arranged.")
    == [(1, :gap(may(3), may(5)))]
}

test "a later departure doesn't move a pinned booking, even past it" {
  trip = read(iberia.replace("3 May", "10 May"), today)
  expect trip.schedule.slots[4].start == may(7)
  expect trip.flags.map(flag => flag.problem) == [:clash(7, may(7), may(14))]
}

test "leaving from a place that hasn't been reached is flagged" {
  expect problems_in(iberia.replace("train to", "train from Lisbon to"))
    == [(3, :not_reached("Lisbon", "Porto"))]
  expect problems_in(iberia.replace("Fly home", "Day trip from Seville to Cádiz"))
    == [(5, :not_reached("Seville", "Madrid"))]
  expect problems_in(iberia.replace("train to", "train from PORTO to")) == []
}

test "a stay that no journey leads to is flagged" {
  expect problems_in(iberia.replace(" and fly to Porto", ""))
    == [(2, :no_journey("London", "Porto"))]
}

test "the first step's date is the departure day" {
  text =
    each("Fly to Porto on 3 May 2027.", "3 May 2027", "Fly to Porto. Two nights until 5 May 2027.")
  expect read(text, today).schedule.departure == may(3) and problems_in(text) == []
}

test "a departure that depends on today's date is flagged" {
  expect problems_in("Leave on 3 May.") == [(0, :no_year(may(3)))]
  expect problems_in("\nThree nights in Porto.") == [(1, :no_departure(today))]
  expect problems_in("") == []
}

test "a trip can run into the next year" {
  trip = read("Leave on 29 December 2027. Four nights. Fly to Oslo on 2 January.", today)
  expect trip.flags == [] and trip.schedule.end == day("2028-01-02")
}

test "a date with no year keeps the same one, however long the first stay grows" {
  nights = each(2, 3, 400)
  trip = read("{nights} nights until 5 May 2027. Fly to Rome on 2 Nov. Opera on 2 Nov.", today)
  expect trip.schedule.slots[1].start == day("2027-11-02")
  expect trip.entries[2].event_days == [day("2027-11-02")]
}

test "a long first stay with no year ends on the next such day" {
  expect problems_in("200 nights in Porto until 3 December.") == [(0, :no_year(may(17)))]
}

test "a stay that's too long for the calendar is flagged" {
  expect problems_in("Leave on 3 May 2027. 9999999 nights.") == [(0, :past_calendar)]
}

test "an event during a stay moves nothing" {
  text = iberia.replace("Fly home", "Opera on {each(7, 8, 9)} May. Fly home")
  expect problems_in(text) == [] and read(text, today).schedule == read(iberia, today).schedule
}

test "an event that the traveler isn't there for is a clash in days" {
  expect problems_in(iberia.replace("Fly home", "Opera on 12 May. Fly home"))
    == [(5, :missed_event(3, may(12), may(9), "Madrid"))]
  expect problems_in(iberia.replace("Fly home", "Day trip to Toledo on 6 May"))
    == [(5, :missed_event(1, may(6), may(7), "Madrid"))]
  expect problems_in("Party on 1 May.\n{iberia}") == [(0, :missed_event(2, may(1), may(3), none))]
}

test "an event that names its place can be written anywhere" {
  expect problems_in("{iberia}\nFado in Porto on 5 May. Lunch in London on 3 May.") == []
  expect problems_in("{iberia}\nFado in Lisbon on 5 May.") == [(6, :never_visited("Lisbon"))]
}

test "an event is missed if a pinned booking takes the traveler away first" {
  text = "Fly to Porto on 3 May 2027. Five nights. Fado on 7 May.\nFly to Rome on 6 May."
  expect problems_in(text)
    == [(0, :missed_event(1, may(7), may(6), "Porto")), (1, :clash(2, may(6), may(8)))]
}

test "the traveler is in the place that they first leave, though the first step doesn't name it" {
  opening = each("Leave on 3 May 2027.", "Day trip from London to Bath. Leave on 3 May 2027.")
  expect problems_in("{opening} Fly from London to Porto. Lunch in London on 3 May.") == []

  text = "{opening} Two nights. Fly from London to Porto. Lunch in London on 5 May."
  expect problems_in(text) == []
  expect problems_in(text.replace("5 May", "6 May"))
    == [(0, :missed_event(1, may(6), may(5), "London"))]
}

test "an event halfway between two visits is measured against the later" {
  text = "Fly to Rio on 3 May 2027. Fly to Porto. Two nights. Fly to Rio. Samba in Rio on 4 May."
  expect problems_in(text) == [(0, :missed_event(1, may(4), may(5), "Rio"))]
}

test "a trip is read as it was meant" (drawn: Drawn) {
  meant = drawn.meant()
  trip = read(meant.text, today)
  expect (trip.schedule.departure, trip.schedule.end) == (meant.departure, meant.end)
  expect trip.schedule.slots.map(slot => (slot.start, slot.end, slot.step.bed))
    == meant.steps.map(step => (step.start, step.end, step.bed))
  expect trip.margins.filter_map(margin => margin).map(at => (at.day, at.place?.name, at.is_pinned))
    == meant.margins.map(at => (at.day, at.place.map(town => copy town.text), at.is_pinned))

  found = problems_in(meant.text)
  expect found.filter(flag => flag.1 is not :gap(..)) == meant.problems

  // A night with no bed is in exactly one flagged gap, and any other night is in none.
  for night in meant.days_around() {
    gaps = found.count(flag => flag.1 is :gap(first, morning) and first <= night < morning)
    expect gaps == if meant.bed_at(night) == :nowhere { 1 } else { 0 }
  }
}

test "an event on any day is flagged just when the traveler isn't in its place" (drawn: Drawn) {
  var operas = List<Sentence>()
  for town in Town.all {
    for offset in -2..=17 { operas.push(Sentence { move: :event(town), offset }) }
  }

  meant = drawn.meant(operas)
  expect problems_in(meant.text).filter(flag => flag.1 is not :gap(..)) == meant.problems
}
