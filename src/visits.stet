// When the traveler is in each place, so that an event such as "the opera on 12 May" can be
// checked.
import ./calendar { Day }
import ./route { Place }
import ./schedule { Schedule }

// The first and last days in a place. One can be in two places on the day of a journey.
pub data Visit { first: Day, last: Day } where first <= last

// The traveler is where a step leaves them on the day that it gets there, and from then on until a
// later step begins or the trip ends.
pub spec fn is_after_step(trip: Schedule, index: Int, day: Int) -> Bool {
  slot = trip.slots.get(index) else return false
  arrives = if slot.step.bed is :journey { slot.end } else { slot.start }
  day == arrives
    or arrives < day <= trip.end
      and every later in index + 1..trip.slots.size { day <= trip.slots[later].start }
}

// Whether the traveler spends a part of this day in the place with this key. They're in `start` on
// the departure day, and until a step has a place.
pub spec fn is_in(trip: Schedule, start: Place?, places: [Place?], key: Text, day: Int) -> Bool {
  start?.key == key and day == trip.departure or any index in 0..places.size {
    (places[index] else start)?.key == key and is_after_step(trip, index, day)
  }
}

pub spec fn has_day(known: Map<Text, List<Visit>>, key: Text, day: Int) -> Bool {
  known.get(key) is some(visits) and visits.any(visit => visit.first <= day <= visit.last)
}

// A place's visits have just the days on which the traveler is in it.
pub spec fn are_all(
  known: Map<Text, List<Visit>>,
  trip: Schedule,
  start: Place?,
  places: [Place?],
) -> Bool {
  every key: Text {
    every day: Day {
      has_day(known, key, day) == is_in(trip, start, places, key, day)
    }
  }
}

// The visits to each place, by its key. The trip sets out from `start`, and `places` has the one in
// which each slot of the schedule leaves the traveler.
pub fn by_place(trip: Schedule, start: Place?, places: [Place?]) -> Map<Text, List<Visit>> {
  require places.size == trip.slots.size
  claim are_all(result, trip, start, places)

  var visits = Map<Text, List<Visit>>(), leaves = trip.end
  if start is some(place) {
    visits[place.key] = [Visit { first: trip.departure, last: trip.departure }]
  }

  for index, slot in reverse trip.slots {
    invariant leaves <= trip.end
      and every later in index..places.size { leaves <= trip.slots[later].start }
    invariant leaves == trip.end
      or any later in index..places.size { leaves == trip.slots[later].start }
    invariant every key: Text {
      every day: Day {
        has_day(visits, key, day)
          == (start?.key == key and day == trip.departure or any done in index..places.size {
            (places[done] else start)?.key == key and is_after_step(trip, done, day)
          })
      }
    }

    first = if slot.step.bed is :journey { slot.end } else { slot.start }
    if (places[index] else start) is some(place) {
      visits.get_or_insert(place.key, []).push(Visit { first, last: max(first, leaves) })
    }

    leaves = min(leaves, slot.start)
  }

  visits
}

// The day of a visit that's closest to this one, which is that same day if the traveler is there.
// Of two that are as close, it's the later.
pub fn nearest_day(visits: [Visit], day: Day) -> Day? {
  claim (result is none) == visits.is_empty()
  claim if result is some(nearest) { visits.any(visit => visit.first <= nearest <= visit.last) }
  claim if result is some(nearest) {
    every visit in visits {
      every other in visit.first..visit.last + 1 { (nearest - day).abs() <= (other - day).abs() }
    }
  }

  visits
    .map(visit => day.clamp(visit.first, visit.last))
    .min_by(other => ((other - day).abs(), -other))
}

// An event during a stay is never missed: in a trip with no clash, the traveler is in a stay's
// place from its check-in to its checkout.
pub proof fn is_there_for_a_stay(
  trip: Schedule,
  start: Place?,
  places: [Place?],
  index: Size,
  day: Day,
) {
  require index < places.size == trip.slots.size and trip.has_no_clash()

  spec slot = trip.slots[index]

  require slot.step.bed is :stay and slot.start <= day <= slot.end

  claim if places[index] is some(place) { is_in(trip, start, places, place.key, day) }
}

// An event elsewhere never passes: in a trip with no clash, the traveler is in no other place in
// the middle of a stay, and in none at all in the middle of a journey.
pub proof fn is_nowhere_else(
  trip: Schedule,
  start: Place?,
  places: [Place?],
  index: Size,
  key: Text,
  day: Day,
) {
  require index < places.size == trip.slots.size and trip.has_no_clash()

  spec slot = trip.slots[index]

  require slot.start < day < slot.end and is_in(trip, start, places, key, day)

  claim slot.step.bed is not :journey and (places[index] else start)?.key == key
}
