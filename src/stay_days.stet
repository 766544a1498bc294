// Finds the day of a stay that a name stands for.
import time { Date }
import ./calendar { Day }
import ./day_names { DayName, Unit }
import ./schedule { Slot }

// Day 0 was a Thursday.
spec fn is_weekday(number: Int, day: Int) -> Bool { number == (day + 3).floor_mod(7) + 1 }

// Whether the stay has a day, a morning or the like on this date.
pub spec fn has(stay: Slot, unit: Unit, day: Int) -> Bool {
  stay.start <= day <= stay.end and match unit {
    :day => true
    :full_day => day != stay.start and day != stay.end
    :morning => day != stay.start
    :evening => day != stay.end
    :weekday(number) => is_weekday(number, day)
  }
}

// Whether the name stands for this day. The third of a kind has two before it, and no more.
pub spec fn is_named(name: DayName, stay: Slot, previous: Day?, day: Int) -> Bool {
  apart = if name.unit is :weekday(_) { 7 } else { 1 }
  has(stay, name.unit, day) and match name.count {
    :nth(number) => number > 0
      and has(stay, name.unit, day - (number - 1) * apart)
      and not has(stay, name.unit, day - number * apart)
    :last => not has(stay, name.unit, day + apart)
    :next => previous is some(before) and day == before + 1
    :uncounted => not has(stay, name.unit, day - apart)
  }
}

// It's none if the stay has no such day. "The next day" is the one after `previous`.
pub fn day_of(name: DayName, stay: Slot, previous: Day?) -> Day? {
  claim every day: Day { (result == day) == is_named(name, stay, previous, day) }

  (first, last) = bounds(name.unit, stay)
  apart = if name.unit is :weekday(_) { 7 } else { 1 }
  day = match name.count {
    :nth(number) => first + (number - 1) * apart
    :last => last
    :next => 1 + try previous
    :uncounted => first
  }

  if first <= day <= last and (day - first) % apart == 0 { day } else { none }
}

// Whether something that's on this day agrees with the name. A bare weekday may be any such day.
pub spec fn agrees(name: DayName, stay: Slot?, previous: Day?, day: Int) -> Bool {
  if name.count is :uncounted and name.unit is :weekday(number) { return is_weekday(number, day) }
  stay is some(own) and is_named(name, own, previous, day)
}

pub fn fits(name: DayName, stay: Slot?, previous: Day?, day: Day) -> Bool {
  claim result == agrees(name, stay, previous, day)

  if name.count is :uncounted and name.unit is :weekday(number) { return number == weekday(day) }
  stay is some(own) and day_of(name, own, previous) == day
}

// The stay's first and last days of this kind. If it has none, the last comes before the first.
fn bounds(unit: Unit, stay: Slot) -> (Int, Int) {
  match unit {
    :day => (stay.start, stay.end)
    :full_day => (stay.start + 1, stay.end - 1)
    :morning => (stay.start + 1, stay.end)
    :evening => (stay.start, stay.end - 1)
    :weekday(number) => (
      stay.start + (number - weekday(stay.start)).floor_mod(7),
      stay.end - (weekday(stay.end) - number).floor_mod(7),
    )
  }
}

fn weekday(day: Day) -> Int { Date.from_day_number(day).weekday() }
