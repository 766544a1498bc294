fn schedule_of(steps: [Step]) -> Schedule {
  var trip = Schedule.new(10)
  for step in steps { trip.add(step) }
  trip
}

fn stay(nights: Size, pin: Day? = none) -> Step { Step { nights, bed: :stay, pin } }
fn journey(nights: Size, pin: Day? = none) -> Step { Step { nights, bed: :journey, pin } }

table letter(bed: Bed) -> Str {
  :stay    => "S"
  :journey => "J"
  :nowhere => "-"
}

fn Schedule.letters(self) -> Text { @nights.map(night => letter(night.bed)).join("") }

test "steps follow one another from the departure day" {
  trip = schedule_of([journey(0), stay(3), journey(1), stay(2)])
  expect trip.slots.map(slot => slot.start) == [10, 10, 13, 14]
  expect trip.letters() == "SSSJSS" and trip.end == 16
}

test "a pin that comes later leaves a gap" {
  expect schedule_of([stay(2), journey(1, 14), stay(1)]).letters() == "SS--JS"
}

test "a pin that comes too soon keeps its date, and takes the nights" {
  trip = schedule_of([stay(5), journey(1, 13), stay(2)])
  expect trip.slots.map(slot => slot.clash_days()) == [0, 2, 0]
  expect trip.letters() == "SSSJSS"
}

test "a stay that the traveler has left doesn't hide a later gap" {
  expect schedule_of([stay(10), journey(0, 12), stay(1), journey(0, 15)]).letters() == "SSS--"
}

test "a pin before the departure keeps its date, and only the trip's own nights count" {
  trip = schedule_of([stay(2), stay(3, 8)])
  expect trip.slots[1].start == 8 and trip.slots[1].clash_days() == 4
  expect trip.letters() == "S"
}

test "a trip can reach the end of the calendar, but not pass it" {
  var trip = Schedule.new(last_day - 2)
  trip.add(stay(2))
  expect trip.add(stay(1)) fails PastCalendar {}
}

data SmallStep { nights: Few, bed: Bed, pin: NearDay? }
type Few = Int where 0 <= it <= 5
type NearDay = Int where 5 <= it <= 25

// The model asks of each night what the traveler last set out to do.
test "each night goes to the last step that has begun" (small: List<SmallStep>) {
  trip = schedule_of(small.map(step => Step { nights: step.nights, bed: step.bed, pin: step.pin }))
  var today = 10, dated = List<(Int, Int, Bed)>()
  for step in small {
    if step.pin is some(pin) { today = pin }
    dated.push((today, today + step.nights, step.bed))
    today += step.nights
  }

  var expected = ""
  for night in 10..max(today, 10) {
    latest = dated.last_where(step => step.0 <= night)
    expected.add(if latest is some(step) and night < step.1 { letter(step.2) } else { "-" })
  }

  expect trip.letters() == expected
}
