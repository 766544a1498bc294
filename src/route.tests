fn journey(from: Str, to: Str) -> Leg { Leg { from: Place(from), to: Place(to), is_journey: true } }
fn stay(place: Str) -> Leg { Leg { to: Place(place) } }

test "case, accents and hyphens don't make another place" {
  expect Place("Málaga").key == Place("MALAGA").key
  expect Place("St. Jean-de-Luz").key == Place("St Jean de Luz").key
  expect Place("Porto").key != Place("Porto Alegre").key
}

test "leaving from the wrong place is flagged once" {
  legs = [journey("London", "Porto"), journey("Lisbon", "Madrid"), journey("Madrid", "London")]
  expect follow(legs).map(position => position.leaves_elsewhere) == [false, true, false]
}

test "a place that was reached and then left can't be left again" {
  expect follow([journey("London", "Porto"), journey("London", "Rome")])[1].leaves_elsewhere
}

test "a stay in a new place needs a journey, unless it's the first place" {
  legs = [stay("Porto"), Leg {}, stay("Porto"), stay("Lisbon")]
  expect follow(legs).map(position => position.lacks_journey) == [false, false, false, true]
}
