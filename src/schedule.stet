// Gives each step of a trip its dates, and each night one use. It knows nothing of words or places.
import ./calendar { Day, last_day }

// Where a step's nights are spent.
pub type Bed = stay | journey | nowhere

// A step with no pin starts on the day that the one before it ends.
pub data Step { nights: Size, bed: Bed, pin: Day? = none }

// A step with its dates. `reached` is the day that the trip had reached before it.
pub data Slot { step: Step, reached: Day, start: Day, end: Day }

// How a night is spent, and the step that's responsible. For a gap that a pin has opened, that's
// the pinned step.
pub data Night { bed: Bed, slot: Size }

pub type PastCalendar {}

// `nights[0]` is the night of the departure day, and `end` is the day on which the last step ends.
pub type Schedule {
  pub readonly departure: Day,
  pub readonly end: Day,
  pub readonly slots: List<Slot> = [],
  pub readonly nights: List<Night> = [],
}
  // A pinned step is on its date, and any other follows the step before it.
  claim every i, slot in @slots {
    slot.reached == reached_before(@departure, @slots, i)
      and slot.start == (slot.step.pin else slot.reached)
      and slot.end == slot.start + slot.step.nights
  }
  claim @end == reached_before(@departure, @slots, @slots.size)

  // Each night from the departure to the end has exactly one entry, and it's the right one.
  claim @nights.size == max(@end - @departure, 0)
  claim every i, night in @nights { is_spent_as(@slots, @departure + i, night) }

spec fn reached_before(departure: Int, slots: [Slot], index: Int) -> Int {
  if 0 < index <= slots.size { slots[index - 1].end } else { departure }
}

// A night is in its step's dates, or else it's a gap that leads up to them. Either way, no later
// step has taken the traveler away by then.
spec fn is_spent_as(slots: [Slot], day: Int, night: Night) -> Bool {
  if night.slot >= slots.size { return false }
  slot = slots[night.slot]
  is_booked = slot.start <= day < slot.end and night.bed == slot.step.bed
  is_waiting = slot.reached <= day < slot.start and night.bed is :nowhere
  (is_booked or is_waiting)
    and every later in night.slot + 1..slots.size { day < slots[later].start }
}

pub fn Schedule.new(departure: Day) -> Schedule {
  claim result.departure == departure and result.slots.is_empty()

  Schedule { departure, end: departure }
}

// Adds a step to the end of the trip. Steps that are already there keep their dates, but a pin that
// comes too soon takes over the nights from its date on.
pub fn Schedule.add(edit self, step: Step) {
  claim fails == ((step.pin else old @end) + step.nights > last_day)
  claim if fails { self == old self }
  claim if succeeds {
    @slots.size == (old @slots).size + 1 and @slots[@slots.size - 1].step == step
  }

  claim every i, slot in old @slots { @slots[i] == slot }
  claim @departure == old @departure

  start = step.pin else @end
  end = Day.of(start + step.nights) else fail PastCalendar {}
  slot = @slots.size
  nights_before = max(start - @departure, 0)
  @nights.truncate(nights_before)
  @nights.grow_to(nights_before, Night { bed: :nowhere, slot })
  @nights.grow_to(max(end - @departure, 0), Night { bed: step.bed, slot })
  @slots.push(Slot { step, reached: @end, start, end })
  @end = end
}

// By how many days the trip has already passed this step's pinned date.
pub fn Slot.clash_days(self) -> Size {
  claim result == days_late(self)

  if @start < @reached { @reached - @start } else { 0 }
}

spec fn days_late(slot: Slot) -> Int { max(slot.reached - slot.start, 0) }

pub spec fn Schedule.has_no_clash(self) -> Bool {
  every slot in @slots { days_late(slot) == 0 }
}

// How the night that begins on this day is spent, or none if it isn't a night of the trip.
pub fn Schedule.night_of(self, day: Day) -> Night? {
  claim (result is not none) == (@departure <= day < @end)
  claim if result is some(night) { is_spent_as(@slots, day, night) }

  @nights.get(day - @departure)
}

pub fn Schedule.count(self, bed: Bed) -> Size { @nights.count(night => night.bed == bed) }

// The three totals that the adviser sees add up to the length of the trip.
pub proof fn totals_add_up(trip: Schedule) {
  claim trip.count(:stay) + trip.count(:journey) + trip.count(:nowhere)
    == max(trip.end - trip.departure, 0)
}

// If two steps overlap or come out of order, the clashes between them add up to at least as many
// days.
pub proof fn no_overlap_is_hidden(trip: Schedule, first: Size, second: Size) {
  require first < second < trip.slots.size
  claim trip.slots[first].end - trip.slots[second].start
    <= trip.slots[first + 1..second + 1].sum(slot => days_late(slot))

  if first + 1 < second { no_overlap_is_hidden(trip, first, second - 1) }
}

// In a trip with no clash, every night of a step is counted as that step's.
pub proof fn booked_nights_are_counted(trip: Schedule, index: Size, day: Day) {
  require index < trip.slots.size and trip.slots[index].start <= day < trip.slots[index].end
  require trip.has_no_clash()
  claim trip.night_of(day) is some(night)
    and night.slot == index
    and night.bed == trip.slots[index].step.bed

  if index > 0 { in_order(trip, 0, index) }
}

// In a trip with no clash, each step is over before any later one begins.
proof fn in_order(trip: Schedule, first: Size, second: Size) {
  require first < second < trip.slots.size
  require trip.has_no_clash()
  claim trip.slots[first].end <= trip.slots[second].reached

  if first + 1 < second { in_order(trip, first, second - 1) }
}

// Changing the length of one step moves each later step by as many days, unless there's a pin
// between them. Every other step starts when it did.
pub proof fn lengthening_moves_what_follows(
  before: Schedule,
  after: Schedule,
  changed: Size,
  index: Size,
) {
  require before.departure == after.departure and before.slots.size == after.slots.size
  require changed < before.slots.size and index < before.slots.size
  require every i, slot in before.slots {
    after.slots[i].step.pin == slot.step.pin
      and (i == changed or after.slots[i].step.nights == slot.step.nights)
  }

  spec extra = after.slots[changed].step.nights - before.slots[changed].step.nights
  spec follows = changed < index
    and every i in changed + 1..index + 1 { before.slots[i].step.pin is none }
  claim after.slots[index].start == before.slots[index].start + if follows { extra } else { 0 }

  if index > 0 {
    lengthening_moves_what_follows(before, after, changed, index - 1)
  }
}
