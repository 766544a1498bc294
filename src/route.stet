// Follows the traveler from place to place, and notices steps that don't join up.
import text_search

// `key` is what's compared, so that Málaga and MALAGA are one place.
pub type Place { pub readonly name: Text, pub readonly key: Text }

pub fn Place.new(name: Str) -> Place {
  Place { name, key: text_search.fold(name).replace("-", " ").replace(".", "").replace("’", "'") }
}

// What a step says about places. `to` is where it leaves the traveler, and a step that has neither
// happens wherever they are.
pub data Leg { from: Place? = none, to: Place? = none, is_journey: Bool = false }

// Where the traveler is on each side of a leg, which is none until a place has been named.
pub data Position {
  before: Place?,
  after: Place?,
  // The leg leaves from somewhere other than where the traveler is.
  leaves_elsewhere: Bool,
  // The leg is in a new place, and no journey leads there.
  lacks_journey: Bool,
}

// The traveler is in the last place that they went to, or else the first that they left from.
spec fn whereabouts(legs: [Leg]) -> Place? {
  last = legs.last() else return none
  last.to else whereabouts(legs[..legs.size - 1]) else last.from
}

spec fn is_right(position: Position, earlier: [Leg], leg: Leg) -> Bool {
  here = whereabouts(earlier)
  is_away = here is some(place) and leg.from is some(origin) and origin.key != place.key
  has_moved = here is some(place) and leg.to is some(target) and target.key != place.key
  position.before == here
    and position.after == (leg.to else here else leg.from)
    and position.leaves_elsewhere == is_away
    and position.lacks_journey == (has_moved and not leg.is_journey)
}

// After a leg that doesn't join up, the route goes on from where that leg ends, so that one mistake
// is flagged once.
pub fn follow(legs: [Leg]) -> List<Position> {
  claim result.size == legs.size
  claim every i, position in result { is_right(position, legs[..i], legs[i]) }
  claim every i, position in result {
    position.before == if i == 0 { none } else { result[i - 1].after }
  }

  var positions = List<Position>(), here: Place? = none
  for at, leg in legs {
    invariant positions.size == at and here == whereabouts(legs[..at])

    after = leg.to else here else leg.from
    positions.push(Position {
      before: here,
      after,
      leaves_elsewhere: differ(here, leg.from),
      lacks_journey: not leg.is_journey and differ(here, leg.to),
    })

    here = after
  }

  positions
}

pub spec fn are_apart(a: Place?, b: Place?) -> Bool {
  a is not none and b is not none and a?.key != b?.key
}

fn differ(a: Place?, b: Place?) -> Bool {
  a is some(first) and b is some(second) and first.key != second.key
}

// Once a trip has set out from somewhere, leaving any other place that it has never gone to is
// flagged.
pub proof fn unreached_place_is_flagged(legs: [Leg], index: Size, start: Place, origin: Place) {
  require 0 < index < legs.size and legs[0].from == start and legs[index].from == origin
  require origin.key != start.key
  require every leg in legs[..index] { leg.to?.key != origin.key }
  claim follow(legs)[index].leaves_elsewhere

  is_somewhere_else(legs[..index], start, origin)
}

proof fn is_somewhere_else(legs: [Leg], start: Place, origin: Place) {
  require legs.size > 0 and legs[0].from == start and origin.key != start.key
  require every leg in legs { leg.to?.key != origin.key }
  claim whereabouts(legs) is some(place) and place.key != origin.key

  if legs.size > 1 { is_somewhere_else(legs[..legs.size - 1], start, origin) }
}
