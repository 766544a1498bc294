// When the traveler is in each place, so that an event such as "the opera on 12 May" can be
// checked.
import ./calendar { Day }
import ./route { Place }
import ./schedule { Schedule }

// The first and last days in a place. One can be in two places on the day of a journey.
pub data Visit { first: Day, last: Day } where first <= last

// The visits to each place, by its key. The trip sets out from `start`, and `places` has the one in
// which each slot of the schedule leaves the traveler.
pub fn by_place(trip: Schedule, start: Place?, places: [Place?]) -> Map<Text, List<Visit>> {
  require places.size == trip.slots.size

  var visits = Map<Text, List<Visit>>(), leaves = trip.end
  if start is some(place) {
    visits[place.key] = [Visit { first: trip.departure, last: trip.departure }]
  }

  for index, slot in reverse trip.slots {
    first = if slot.step.bed is :journey { slot.end } else { slot.start }
    if (places[index] else start) is some(place) {
      visits.get_or_insert(place.key, []).push(Visit { first, last: max(first, leaves) })
    }

    leaves = min(leaves, slot.start)
  }

  visits
}

// The day of a visit that's closest to this one, which is that same day if the traveler is there.
// Of two that are as close, it's the later.
pub fn nearest_day(visits: [Visit], day: Day) -> Day? {
  claim (result is none) == visits.is_empty()
  claim if result is some(nearest) { visits.any(visit => visit.first <= nearest <= visit.last) }
  claim if result is some(nearest) {
    every visit in visits {
      every other in visit.first..visit.last + 1 { (nearest - day).abs() <= (other - day).abs() }
    }
  }

  visits
    .map(visit => day.clamp(visit.first, visit.last))
    .min_by(other => ((other - day).abs(), -other))
}
