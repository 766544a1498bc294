// Turns the dates that are written in a clause into days. A pin depends only on its own clause and
// on the year that the trip's first date implies, so no stay's length can move it.
import ./calendar { Day, first_day, last_day }
import ./clause { Clause, Dated }
import ./problem { Problem }

pub data Timing { nights: Size, pin: Day? }

// A step with these days starts on this date, or ends on it if it's an end. A date that doesn't
// exist says nothing.
pub spec fn is_on(dated: Dated, near: Day, start: Int, end: Int) -> Bool {
  day = dated.date.nearest(near) else return true
  day == if dated.is_end { end } else { start }
}

// The first date that exists pins the step, and with none it isn't pinned.
pub spec fn is_pinned_as_written(said: Clause, near: Day, pin: Day?, nights: Int) -> Bool {
  (day, is_end) = first_date(said.dates, near) else return pin is none
  pin is some(start) and day == if is_end { start + nights } else { start }
}

// The first date that exists, and whether it's an end.
pub spec fn first_date(written: [Dated], near: Day) -> (Day, Bool)? {
  written.filter_map(dated => day_of(dated, near)).first()
}

// The nights that a clause gives, unless they're left to its dates.
pub spec fn written_nights(said: Clause) -> Size? {
  if said.has_own_length or not said.dates.any(dated => dated.is_arrival) {
    said.nights
  } else {
    none
  }
}

// `near` is the day from which a date with no year takes one. It's none if there's nothing to
// count.
pub fn of_step(said: Clause, near: Day, edit problems: List<Problem>) -> Timing? {
  claim if result is some(found) { is_pinned_as_written(said, near, found.pin, found.nights) }
  claim if result is some(found) and written_nights(said) is some(count) { found.nights == count }

  // It's on every one of its dates, or else the adviser is told the days that it was given.
  claim if result is some(found) and found.pin is some(first) {
    said.dates.all(dated => is_on(dated, near, first, first + found.nights))
      or any told in problems {
        told is :dates_disagree(count, from, to)
          and count == found.nights
          and from == first
          and to == first + count
      }
  }

  // A step is left out only with a reason. If it gives its nights, that's a date so near an end of
  // the calendar that they don't fit.
  claim if result is none { problems.has(:no_length) or problems.has(:past_calendar) }
  claim if result is none and written_nights(said) is some(count) {
    any dated in said.dates {
      dated.date.nearest(near) is some(day) and not (first_day + count <= day <= last_day - count)
    }
  }

  days = resolve(said.dates, near, edit problems)
  length = nights_until_arrival(said, near)
    else said.nights
    else if said.kind is :stay { nights_between(days) } else { 0 }
  nights = length else {
    problems.push(:no_length)
    return none
  }

  if said.arrives_days_later is some(later) and nights != later {
    problems.push(:arrival_disagrees(later, nights))
  }

  starts = days.map(((day, is_end)) => if is_end { day - nights } else { day })
  start = starts.first() else return Timing { nights, pin: none }
  (some(pin), some(end)) = (Day.of(start), Day.of(start + nights)) else {
    problems.push(:past_calendar)
    return none
  }

  if starts.any(other => other != pin) { problems.push(:dates_disagree(nights, pin, end)) }
  Timing { nights, pin }
}

spec fn day_of(dated: Dated, near: Day) -> (Day, Bool)? {
  dated.date.nearest(near).map(day => (day, dated.is_end))
}

// Each date that exists, and whether it's an end.
pub fn resolve(written: [Dated], near: Day, edit problems: List<Problem>) -> List<(Day, Bool)> {
  claim result == written.filter_map(dated => day_of(dated, near))
  claim every dated in written {
    dated.date.nearest(near) is not none or problems.has(:no_such_date(dated.text))
  }

  var days = List<(Day, Bool)>()
  for dated in written {
    day = dated.date.nearest(near) else {
      problems.push_unique(:no_such_date(dated.text))
      continue
    }

    if dated.date.has_wrong_weekday(day) { problems.push(:wrong_weekday(dated.text, day)) }
    days.push((day, dated.is_end))
  }

  days
}

// It's none unless a journey's length is left to its leaving date and a later arrival.
fn nights_until_arrival(said: Clause, near: Day) -> Size? {
  if said.has_own_length or said.arrives_days_later is not none { return none }
  leaves = try said.dates.first_where(dated => not dated.is_end)?.date.nearest(near)
  arrives = try said.dates.first_where(dated => dated.is_arrival)?.date.nearest(near)
  if leaves < arrives { arrives - leaves } else { none }
}

fn nights_between(days: [(Day, Bool)]) -> Size? {
  [(first, false), (last, true), ..] = days else return none
  if first < last { last - first } else { none }
}
