// Turns the dates that are written in a clause into days. A pin depends only on its own clause and
// on the year that the trip's first date implies, so no stay's length can move it.
import ./calendar { Day, first_day, last_day }
import ./clause { Clause, Dated }
import ./problem { Problem }

pub data Timing { nights: Size, pin: Day? }

// A step has the nights that its clause gives. The first date that exists pins it, by the end that
// the date is for, and with none it isn't pinned. It's on all of its other dates too, or else the
// problems give the days that it has.
pub spec fn is_as_written(
  said: Clause,
  near: Day,
  nights: Int,
  pin: Day?,
  problems: [Problem],
) -> Bool {
  if written_nights(said) is some(count) and nights != count { return false }
  days = days_of(said.dates, near)
  start = pin else return days.size == 0
  days.size > 0
    and is_on(days[0], start, start + nights)
    and (days.all(day => is_on(day, start, start + nights)) or any told in problems {
      told is :dates_disagree(count, from, to)
        and count == nights
        and from == start
        and to == start + nights
    })
}

pub spec fn is_on(dated: (Day, Bool), start: Int, end: Int) -> Bool {
  (day, is_end) = dated
  day == if is_end { end } else { start }
}

// Each date that exists, and whether it's an end.
pub spec fn days_of(written: [Dated], near: Day) -> [(Day, Bool)] {
  written.filter_map(dated => dated.date.nearest(near).map(day => (day, dated.is_end)))
}

// The nights that a clause gives, unless they may be left to its dates.
pub spec fn written_nights(said: Clause) -> Size? {
  has_arrival = said.dates.any(dated => dated.is_arrival)
  if said.has_own_length or not has_arrival { said.nights } else { none }
}

// `near` is the day from which a date with no year takes one. It's none if there's nothing to
// count.
pub fn of_step(said: Clause, near: Day, edit problems: List<Problem>) -> Timing? {
  claim if result is some(found) { is_as_written(said, near, found.nights, found.pin, problems) }

  claim every told in problems { told.is_of_other_kind() or (old problems).has(told) }

  // A step is left out only with a reason. If it gives its nights, that's a date so near an end of
  // the calendar that they don't fit.
  claim if result is none { problems.has(:no_length) or problems.has(:past_calendar) }
  claim if result is none and written_nights(said) is some(count) {
    any dated in said.dates {
      dated.date.nearest(near) is some(day) and not (first_day + count <= day <= last_day - count)
    }
  }

  days = resolve(said.dates, near, edit problems)
  length = nights_until_arrival(said, near)
    else said.nights
    else if said.kind is :stay | :unbooked { nights_between(days) } else { 0 }
  nights = length else {
    problems.push(:no_length)
    return none
  }

  if said.arrives_days_later is some(later) and nights != later {
    problems.push(:arrival_disagrees(later, nights))
  }

  starts = days.map(((day, is_end)) => if is_end { day - nights } else { day })
  start = starts.first() else return Timing { nights, pin: none }
  (some(pin), some(end)) = (Day.of(start), Day.of(start + nights)) else {
    problems.push(:past_calendar)
    return none
  }

  if starts.any(other => other != pin) { problems.push(:dates_disagree(nights, pin, end)) }
  Timing { nights, pin }
}

pub fn resolve(written: [Dated], near: Day, edit problems: List<Problem>) -> List<(Day, Bool)> {
  claim result == days_of(written, near)
  claim every told in problems { told.is_of_other_kind() or (old problems).has(told) }
  claim every dated in written {
    dated.date.nearest(near) is not none or problems.has(:no_such_date(dated.text))
  }

  var days = List<(Day, Bool)>()
  for dated in written {
    day = dated.date.nearest(near) else {
      problems.push_unique(:no_such_date(dated.text))
      continue
    }

    if dated.date.has_wrong_weekday(day) { problems.push(:wrong_weekday(dated.text, day)) }
    days.push((day, dated.is_end))
  }

  days
}

// It's none unless a journey's length is left to its leaving date and a later arrival.
fn nights_until_arrival(said: Clause, near: Day) -> Size? {
  if said.has_own_length or said.arrives_days_later is not none { return none }
  leaves = try said.dates.first_where(dated => not dated.is_end)?.date.nearest(near)
  arrives = try said.dates.first_where(dated => dated.is_arrival)?.date.nearest(near)
  if leaves < arrives { arrives - leaves } else { none }
}

fn nights_between(days: [(Day, Bool)]) -> Size? {
  [(first, false), (last, true), ..] = days else return none
  if first < last { last - first } else { none }
}
