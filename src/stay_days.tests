import ./calendar
import ./day_names { Count }
import ./helpers { may }
import ./schedule { Step }

// The stay's days of this kind, listed one by one.
fn listed(unit: Unit, check_in: Day, nights: Size) -> List<Day> {
  all: List<Day> = List.filled_by(nights + 1, at => check_in + at)
  all.filter(day => match unit {
    :day => true
    :full_day => day != all.first() and day != all.last()
    :morning => day != all.first()
    :evening => day != all.last()
    :weekday(number) => calendar.with_year(day)
      .starts_with(["Mon", "Tue", "Wed", "Thu", "Fri", "Sat", "Sun"][number - 1])
  })
}

test "a name picks its day from the stay's days of that kind" {
  unit = each(Unit.day, Unit.full_day, Unit.morning, Unit.evening, Unit.weekday(each(1..8)))
  start: Day = each(may(3), -5) + each(0..7)
  for nights in 0..23 {
    stay = Slot { step: Step { nights, bed: :stay }, reached: start, start, end: start + nights }
    days = listed(unit, start, nights)
    expect day_of(DayName { count: :last, unit }, stay, none) == days.last()
    expect day_of(DayName { count: :uncounted, unit }, stay, none) == days.first()
    for number in 0..26 {
      expect day_of(DayName { count: Count.nth(number), unit }, stay, none) == days.get(number - 1)
      previous = start + number - 3
      expect day_of(DayName { count: :next, unit }, stay, previous)
        == days.first_where(day => day == previous + 1)
    }
  }
}
