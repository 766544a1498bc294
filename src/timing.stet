// Turns the dates that are written in a clause into days. A pin depends only on its own clause and
// on the year that the trip's first date implies, so no stay's length can move it.
import ./calendar { Day }
import ./clause { Clause, Dated }
import ./problem { Problem }

pub data Timing { nights: Size, pin: Day? }

// `near` is the day from which a date with no year takes one. It's none if there's nothing to
// count.
pub fn of_step(said: Clause, near: Day, edit problems: List<Problem>) -> Timing? {
  days = resolve(said.dates, near, edit problems)
  length = nights_until_arrival(said, near)
    else said.nights
    else if said.kind is :stay { nights_between(days) } else { 0 }
  nights = length else {
    problems.push(:no_length)
    return none
  }

  if said.arrives_days_later is some(later) and nights != later {
    problems.push(:arrival_disagrees(later, nights))
  }

  starts = days.map(((day, is_end)) => if is_end { day - nights } else { day })
  start = starts.first() else return Timing { nights, pin: none }
  (some(pin), some(end)) = (Day.of(start), Day.of(start + nights)) else {
    problems.push(:past_calendar)
    return none
  }

  if starts.any(other => other != pin) { problems.push(:dates_disagree(nights, pin, end)) }
  Timing { nights, pin }
}

// Each date that exists, and whether it's an end.
pub fn resolve(written: [Dated], near: Day, edit problems: List<Problem>) -> List<(Day, Bool)> {
  var days = List<(Day, Bool)>()
  for dated in written {
    day = dated.date.nearest(near) else {
      problems.push_unique(:no_such_date(dated.text))
      continue
    }

    if dated.date.has_wrong_weekday(day) { problems.push(:wrong_weekday(dated.text, day)) }
    days.push((day, dated.is_end))
  }

  days
}

// It's none unless a journey's length is left to its leaving date and a later arrival.
fn nights_until_arrival(said: Clause, near: Day) -> Size? {
  if said.has_own_length or said.arrives_days_later is not none { return none }
  leaves = try said.dates.first_where(dated => not dated.is_end)?.date.nearest(near)
  arrives = try said.dates.first_where(dated => dated.is_arrival)?.date.nearest(near)
  if leaves < arrives { arrives - leaves } else { none }
}

fn nights_between(days: [(Day, Bool)]) -> Size? {
  [(first, false), (last, true), ..] = days else return none
  if first < last { last - first } else { none }
}
