// Gives the entries of a text their dates, and puts those that are steps in a schedule.
import ./calendar { Day }
import ./entry { Entry, bed_of }
import ./problem { Flag, Problem }
import ./schedule { Schedule, Step }
import ./timing

// The departure day is that of the first step with a date, unless nights come before it. That
// date is returned too, since unlike the departure it stays put when a stay "until" it grows.
pub fn departure_day(entries: [Entry], today: Day, edit flags: List<Flag>) -> (Day, Day) {
  for Entry { paragraph, clause: said, .. } in entries {
    if bed_of(said.kind) is none { continue }
    var reported_later = List<Problem>()
    if said.dates.first() is some(dated) and dated.date.upcoming(today) is some(near) {
      if timing.of_step(said, near, edit reported_later)?.pin is some(day) {
        if dated.date.year is none { flags.push(Flag { paragraph, problem: :no_year(day) }) }
        return (day, near)
      }
    }

    if (said.nights else 0) > 0 { break }
  }

  if entries.first() is some(first) {
    flags.push(Flag { paragraph: first.paragraph, problem: :no_departure(today) })
  }

  (today, today)
}

// Returns the schedule and, for each of its slots, the position of its entry. `near` is the day
// from which a date with no year takes one.
pub fn date_all(edit entries: [Entry], departure: Day, near: Day) -> (Schedule, List<Size>) {
  var trip = Schedule.new(departure), steps = List<Size>()
  for index in 0..entries.size {
    date_one(edit entries[index], near, edit trip)
    if entries[index].slot is not none { steps.push(index) }
  }

  (trip, steps)
}

fn date_one(edit undated: Entry, near: Day, edit trip: Schedule) {
  bed = bed_of(undated.clause.kind) else {
    days = timing.resolve(undated.clause.dates, near, edit undated.date_problems)
    undated.event_days = days.map(day => day.0)
    return
  }

  found = timing.of_step(undated.clause, near, edit undated.date_problems) else return
  trip.add(Step { nights: found.nights, bed, pin: found.pin }) catch _ {
    return undated.date_problems.push(:past_calendar)
  }

  undated.slot = trip.slots.size - 1
}
