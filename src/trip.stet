// The trip that a text describes: every step with its dates and places, and every problem.
import ./activities { Activity }
import ./calendar { Day }
import ./checks
import ./clause { Clause }
import ./dating
import ./day_checks { Check }
import ./entry { Entry }
import ./events
import ./margin { Margin }
import ./mentions { NamedDay }
import ./outline { Paragraph }
import ./problem { Flag }
import ./route { Place }
import ./schedule { Schedule }

pub type Trip {
  pub readonly paragraphs: List<Paragraph>,
  pub readonly schedule: Schedule,
  // The day from which a date with no year took one.
  pub readonly near: Day,
  pub readonly entries: List<Entry>,
  // For each slot of the schedule, the position of its entry.
  steps: List<Size>,
  // For each paragraph.
  pub readonly margins: List<Margin?>,
  // The events among them too, in the order written.
  pub readonly activities: List<Activity>,
  pub readonly day_checks: List<Check>,
  pub readonly flags: List<Flag>,
}
  // Each clause of the text has one entry, which goes on from the place that the last one reached.
  claim entry.are_from(@entries, @paragraphs) and entry.cover(@entries, @paragraphs)
  claim entry.are_joined(@entries)

  // The schedule has just the text's steps, each with the nights and the dates that it was given.
  claim dating.are_linked(@entries, @schedule, @steps)
  claim every each in @entries { dating.is_dated(each, @schedule, @near) }

  // Each gap, clash and wrong place is flagged, and only those. So is each problem with a date,
  // unless it's dismissed.
  claim checks.flag_gaps(@flags, @schedule)
  claim checks.flag_steps(@flags, @entries, @schedule)
  claim every flag in @flags {
    if flag.problem is :gap(first, _) {
      @schedule.night_of(first) is some(night)
        and @entries.any(each => each.slot == night.slot and each.paragraph == flag.paragraph)
    }
  }
  claim every each in @entries {
    every told in each.date_problems {
      @flags.has(Flag { paragraph: each.paragraph, problem: told })
        or @paragraphs[each.paragraph].is_ok and told.may_be_false_alarm()
    }
  }

  // An event is flagged just when the traveler isn't there for it.
  claim events.flag_events(
    @flags,
    @entries,
    events.course_of(@paragraphs, @entries, @schedule, @steps),
  )

  // An activity is on the day of its stay that it names, or else it's flagged.
  claim every activity in @activities { activity.is_placed() and activity.is_told_in(@flags) }

  // A step that isn't on a day that's named for it is flagged, with its real date.
  claim every check in @day_checks { check.is_told_in(@flags) }

  // A paragraph with the mark [ok] has no false alarms. The claims above hold whatever is marked.
  claim every flag in @flags {
    @paragraphs.get(flag.paragraph) is some(paragraph)
      and not (paragraph.is_ok
        and (flag.problem.may_be_false_alarm() or flag.problem is :never_visited(_)))
  }

  // Each paragraph's margin has the day and the place that the trip has reached.
  claim @margins.size == @paragraphs.size
  claim every number, paragraph in @paragraphs {
    number < @margins.size
      and margin.is_right(@margins[number], number, paragraph, @entries, @schedule)
  }

  // Each flag has a paragraph to be shown under, and they're in that order.
  claim every at, flag in @flags {
    flag.paragraph < @paragraphs.size
      and every earlier in 0..at { @flags[earlier].paragraph <= flag.paragraph }
  }

// `today` matters only while the text has no departure day, or gives it no year.
pub fn read(text: Str, today: Day) -> Trip {
  outline.Outline { paragraphs, doubts } = take outline.read(text)
  var entries = entry.all_in(paragraphs), flags = doubts
  (departure, near) = dating.departure_day(entries, today, edit flags)
  (dated, steps) = dating.date_all(edit entries, departure, near)
  flags += checks.step_flags(entries, dated, steps)
  flags += checks.gap_flags(dated, steps.map(index => entries[index].paragraph))
  flags += events.flags(entries, events.course_of(paragraphs, entries, dated, steps))
  (planned, unplaced) = activities.all_in(paragraphs, entries, dated, steps)
  checked = day_checks.all_in(paragraphs, entries, dated, steps)
  day_flags = unplaced + day_checks.flags(checked)

  // None of these is a gap, so each night with no bed is still in just one.
  prove every flag in day_flags { flag.problem.is_of_other_kind() }
  prove every day: Day { day_flags.count(flag => checks.is_gap_on(flag, day)) == 0 }
  prove checks.flag_gaps(flags, dated)
  flags += day_flags
  prove checks.flag_gaps(flags, dated)
  spec raised = flags
  dismiss_false_alarms(edit flags, paragraphs)
  flags.sort_by(flag => flag.paragraph)
  prove every flag in flags { raised.has(flag) }
  proof events.other_kinds_dont_matter(
    raised,
    flags,
    entries,
    events.course_of(paragraphs, entries, dated, steps),
  )
  margins = margin.for_each(paragraphs, entries, dated)
  Trip {
    paragraphs,
    schedule: dated,
    near,
    entries,
    steps,
    margins,
    activities: planned,
    day_checks: checked,
    flags,
  }
}

fn dismiss_false_alarms(edit flags: List<Flag>, paragraphs: [Paragraph]) {
  proved require every flag in flags { flag.paragraph < paragraphs.size }
  claim every flag: Flag {
    flags.has(flag)
      == ((old flags).has(flag)
        and not (paragraphs[flag.paragraph].is_ok and flag.problem.may_be_false_alarm()))
  }

  // No night without a bed is hidden.
  claim every day: Day {
    flags.count(flag => checks.is_gap_on(flag, day))
      == (old flags).count(flag => checks.is_gap_on(flag, day))
  }

  flags.retain(flag => not (paragraphs[flag.paragraph].is_ok and flag.problem.may_be_false_alarm()))
}

// A booking that has one date starts on it, or ends on it if it's given by "until" or "arriving",
// whatever else the text says.
pub proof fn booking_is_on_its_date(trip: Trip, booking: Entry, at: Size, day: Day) {
  require trip.entries.has(booking) and booking.slot == at and booking.clause.dates.size == 1

  spec dated = booking.clause.dates[0]

  require dated.date.nearest(trip.near) == day

  claim day
    == if dated.is_end { trip.schedule.slots[at].end } else { trip.schedule.slots[at].start }
}

// If the trip has passed the day on which a step starts, the adviser is told by how many days.
pub proof fn clash_is_flagged(trip: Trip, booking: Entry, at: Size) {
  require trip.entries.has(booking) and booking.slot == at

  spec slot = trip.schedule.slots[at]
  claim if slot.start < slot.reached {
    trip.flags.has(Flag {
      paragraph: booking.paragraph,
      problem: :clash(slot.reached - slot.start, slot.start, slot.reached),
    })
  }
}

// If a step or a day trip leaves from a place other than where the clause before it left the
// traveler, the adviser is told both places.
pub proof fn wrong_place_is_flagged(trip: Trip, index: Size, here: Place, origin: Text) {
  require 0 < index < trip.entries.size and trip.entries[index - 1].position.after == here

  spec leaving = trip.entries[index]

  require leaving.clause.kind is not :other and leaving.clause.origin == origin
  require entry.place_named(origin) is some(place) and place.key != here.key

  claim trip.flags.has(Flag {
    paragraph: leaving.paragraph,
    problem: :not_reached(origin, here.name),
  })
}

// The entry that has this slot of the schedule.
pub fn Trip.step(self, slot: Size) -> read Entry {
  claim result.slot == slot and @entries.has(result)

  @entries[@steps[slot]]
}

// The paragraph that has this byte offset of the text.
pub fn Trip.paragraph_at(self, offset: Size) -> Size {
  @paragraphs.partition_point(paragraph => paragraph.start <= offset) - 1
}

pub fn Trip.flags_of(self, paragraph: Size) -> [Flag] {
  claim every flag: Flag {
    result.has(flag) == (@flags.has(flag) and flag.paragraph == paragraph)
  }

  @flags[
    @flags.partition_point(flag => flag.paragraph < paragraph)..@flags.partition_point(
      flag => flag.paragraph <= paragraph
    )
  ]
}

pub fn Trip.activities_of(self, paragraph: Size) -> [Activity] {
  first = @activities.partition_point(activity => activity.paragraph < paragraph)
  @activities[first..@activities.partition_point(activity => activity.paragraph <= paragraph)]
}

// The paragraph's named days that make an activity or check something, and aren't only prose.
// They're in order.
pub fn Trip.named_days_of(self, paragraph: Size) -> List<NamedDay> {
  first = @day_checks.partition_point(check => check.paragraph < paragraph)
  next = @day_checks.partition_point(check => check.paragraph <= paragraph)
  all = @activities_of(paragraph).flat_map(activity => activity.names)
    + @day_checks[first..next].flat_map(check => check.names)
  all.sorted_by(named => named.range.start)
}

// They're the same kind of clause with the same dates, and only a stay has `change` more nights.
pub spec fn is_stretched(now: Clause, was: Clause, change: Int) -> Bool {
  now.kind == was.kind
    and now.dates == was.dates
    and if change == 0 {
      now.nights == was.nights
    } else {
      now.kind is :stay | :unbooked
        and (now.nights, was.nights) is (some(nights), some(before))
        and nights == before + change
    }
}

pub spec fn is_stretched_at(now: [Entry], was: [Entry], changed: Int, change: Int) -> Bool {
  now.size == was.size and every at, each in now {
    is_stretched(each.clause, was[at].clause, if at == changed { change } else { 0 })
  }
}

// Whether it has the same steps and dates as `other`, but for one stay with `change` more nights.
pub fn Trip.differs_by_one_stay(self, other: Trip, change: Int) -> Bool {
  claim if result {
    any changed in 0..@entries.size { is_stretched_at(@entries, other.entries, changed, change) }
  }

  if @entries.size != other.entries.size { return false }
  var changes = List<Int>()
  spec var last = 0
  for at, each in @entries {
    invariant changes.size == 0 or 0 <= last < at
    invariant changes.size > 1 or every done in 0..at {
      is_stretched(
        @entries[done].clause,
        other.entries[done].clause,
        if changes.size == 1 and done == last { changes[0] } else { 0 },
      )
    }

    (now, was) = (each.clause, other.entries[at].clause)
    if now.kind != was.kind or now.dates != was.dates { return false }
    if each.slot is none and other.entries[at].slot is not none { return false }
    if now.nights == was.nights { continue }
    (:stay | :unbooked, some(nights), some(before)) =
      (now.kind, now.nights, was.nights) else return false
    changes.push(nights - before)
    spec last = at
  }

  prove if changes == [change] { is_stretched_at(@entries, other.entries, last, change) }
  changes == [change]
}
