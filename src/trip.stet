// The trip that a text describes: every step with its dates and places, and every problem.
import ./calendar { Day }
import ./clause { Clause, Kind }
import ./outline { Paragraph }
import ./problem { Flag, Problem }
import ./route { Leg, Place, Position }
import ./schedule { Bed, Schedule, Slot, Step }
import ./timing
import ./visits { Visit }

// One clause of the text.
pub data Entry {
  paragraph: Size,
  // Its position among its paragraph's passages.
  passage: Size,
  clause: Clause,
  position: Position,
  // Its position in the schedule, if it's a step that was counted.
  slot: Size? = none,
  // An event has a date but isn't a step: it takes no night and moves nothing.
  event_day: Day? = none,
}

pub fn Entry.has_destination(self) -> Bool { @clause.destination is not none or @clause.goes_home }

// The day and the place that the trip has reached at the end of a paragraph.
pub data Margin { day: Day, place: Place?, is_pinned: Bool }

pub type Trip {
  pub readonly paragraphs: List<Paragraph>,
  pub readonly schedule: Schedule,
  // The date from which one with no year takes its own.
  near: Day,
  pub readonly entries: List<Entry> = [],
  // For each slot of the schedule, the position of its entry.
  steps: List<Size> = [],
  // For each paragraph. One that's blank or a heading, or comes before the trip begins, has none.
  pub readonly margins: List<Margin?> = [],
  // In the order of their paragraphs.
  pub readonly flags: List<Flag>,
}

// `today` matters only while the text has no departure day, or gives it no year.
pub fn read(text: Str, today: Day) -> Trip {
  outline.Outline { paragraphs, doubts } = take outline.read(text)
  var said = List<(Size, Size, Clause)>()
  for number, paragraph in paragraphs {
    for index, passage in paragraph.passages {
      if passage.clause is some(found) { said.push((number, index, found)) }
    }
  }

  positions = route.follow(legs(said.map(each => each.2)))
  var entries = List<Entry>()
  for at, (paragraph, passage, found) in take said {
    entries.push(Entry { paragraph, passage, clause: found, position: positions[at] })
  }

  var flags = doubts
  (departure, near) = departure_day(entries, today, edit flags)
  var trip = Trip { paragraphs, schedule: Schedule.new(departure), near, entries, flags }
  for index in 0..trip.entries.size {
    trip.check_route(index)
    trip.add_step(index)
  }

  trip.flag_gaps()
  trip.check_events()
  trip.fill_margins()
  trip.flags.sort_by(flag => flag.paragraph)
  trip
}

// The entry that has this slot of the schedule.
pub fn Trip.step(self, slot: Size) -> read Entry { @entries[@steps[slot]] }

// The paragraph that has this byte offset of the text.
pub fn Trip.paragraph_at(self, offset: Size) -> Size {
  @paragraphs.partition_point(paragraph => paragraph.start <= offset) - 1
}

pub fn Trip.flags_of(self, paragraph: Size) -> [Flag] {
  @flags[
    @flags.partition_point(flag => flag.paragraph < paragraph)..@flags.partition_point(
      flag => flag.paragraph <= paragraph
    )
  ]
}

// Whether it has the same steps and dates as `other`, but for one stay with `change` more nights.
pub fn Trip.differs_by_one_stay(self, other: Trip, change: Int) -> Bool {
  if @entries.size != other.entries.size { return false }
  var changes = List<Int>()
  for at, entry in @entries {
    (now, was) = (entry.clause, other.entries[at].clause)
    if now.kind != was.kind or now.dates != was.dates { return false }
    if entry.slot is none and other.entries[at].slot is not none { return false }
    if now.nights == was.nights { continue }
    (:stay | :unbooked, some(nights), some(before)) =
      (now.kind, now.nights, was.nights) else return false
    changes.push(nights - before)
  }

  changes == [change]
}

// Where the nights of this kind of clause are spent. It's none if the clause isn't a step.
table bed_of(kind: Kind) -> Bed? {
  :stay                          => :stay
  :journey                       => :journey
  :unbooked or :leave or :arrive => :nowhere
  :outing or :other              => none
}

fn legs(clauses: [Clause]) -> List<Leg> {
  // Home is where the trip sets out from, if it leaves a place before it goes to one.
  first = clauses.first_where(
    said => said.kind is not :other
      and (said.origin else said.destination else said.place) is not none
  )
  home = first?.origin else "home"
  clauses.map(said => {
    from = said.origin.map(name => Place(name))
    goal = said.destination else if said.goes_home { home } else { none }
    match said.kind {
      :journey => Leg { from, to: goal.map(name => Place(name)), is_journey: true }
      :stay | :unbooked | :arrive => Leg {
        from,
        to: (said.place else said.destination).map(name => Place(name)),
      }
      :leave | :outing => Leg { from }
      :other => Leg {}
    }
  })
}

// The departure day is that of the first step with a date, unless nights come before it. That
// date is returned too, since unlike the departure it stays put when a stay "until" it grows.
fn departure_day(entries: [Entry], today: Day, edit flags: List<Flag>) -> (Day, Day) {
  steps = entries.filter(entry => bed_of(entry.clause.kind) is not none)
  for Entry { paragraph, clause: said, .. } in steps {
    var reported_later = List<Problem>()
    if said.dates.first() is some(dated) and dated.date.upcoming(today) is some(near) {
      if timing.of_step(said, near, edit reported_later)?.pin is some(day) {
        if dated.date.year is none { flags.push(Flag { paragraph, problem: :no_year(day) }) }
        return (day, near)
      }
    }

    if (said.nights else 0) > 0 { break }
  }

  if entries.first() is some(entry) {
    flags.push(Flag { paragraph: entry.paragraph, problem: :no_departure(today) })
  }

  (today, today)
}

fn Trip.flag(edit self, entry: Size, take problem: Problem) {
  @flags.push(Flag { paragraph: @entries[entry].paragraph, problem })
}

fn Trip.check_route(edit self, index: Size) {
  (said, position) = (copy @entries[index].clause, copy @entries[index].position)
  here = position.before else return
  if position.leaves_elsewhere and said.origin is some(origin) {
    @flag(index, :not_reached(origin, here.name))
  }

  if position.lacks_journey and position.after is some(place) {
    @flag(index, :no_journey(here.name, place.name))
  }
}

fn Trip.add_step(edit self, index: Size) {
  bed = bed_of(@entries[index].clause.kind) else return
  var problems = List<Problem>()
  if timing.of_step(@entries[index].clause, @near, edit problems) is some(found) {
    {
      @schedule.add(Step { nights: found.nights, bed, pin: found.pin })
      slot = @schedule.slots[@steps.size]
      if slot.clash_days() > 0 {
        problems.push(:clash(slot.clash_days(), slot.start, slot.reached))
      }

      if @may_repeat(@entries[index]) { problems.push(:may_repeat) }

      @entries[index].slot = @steps.size
      @steps.push(index)
    } catch _ {
      problems.push(:past_calendar)
    }
  }

  for problem in take problems { @flag(index, problem) }
}

// Whether this next step is a stay that nothing sets apart from the one before it.
fn Trip.may_repeat(self, entry: Entry) -> Bool {
  said = entry.clause
  if said.kind is not :stay or said.says_more { return false }
  if said.lodging is not none or not said.dates.is_empty() { return false }

  for index in reverse 0..@steps.size {
    slot = @schedule.slots[index]
    match slot.step.bed {
      :stay => return @step(index).position.after?.key == entry.position.after?.key
      :journey => return false
      :nowhere => if slot.step.nights > 0 or slot.start > slot.reached { return false }
    }
  }

  false
}

fn Trip.flag_gaps(edit self) {
  var day = @schedule.departure
  for run in @schedule.nights.chunks_by(night => night) {
    if run[0].bed is :nowhere {
      @flags.push(Flag {
        paragraph: @entries[@steps[run[0].slot]].paragraph,
        problem: :gap(day, day + run.size),
      })
    }

    day += run.size
  }
}

// Where the traveler is before the first step that has a place.
fn Trip.starting_place(self) -> Place? {
  entry =
    try @entries.first_where(each => each.slot is not none and each.position.after is not none)
  entry.position.before else entry.clause.origin.map(name => Place(name))
}

fn Trip.check_events(edit self) {
  places = @steps.map(index => @entries[index].position.after)
  known = visits.by_place(@schedule, @starting_place(), places)
  for index in 0..@entries.size {
    if bed_of(@entries[index].clause.kind) is not none { continue }
    var problems = List<Problem>()
    days = timing.resolve(@entries[index].clause.dates, @near, edit problems)
    for (day, _) in days {
      if @event_problem(@entries[index], day, known) is some(found) { problems.push_unique(found) }
    }

    @entries[index].event_day = days.first().map(first => first.0)
    for found in take problems { @flag(index, found) }
  }
}

// An event is in the place that it names, or else wherever the trip is when it's mentioned.
fn Trip.event_problem(self, entry: Entry, day: Day, known: Map<Text, List<Visit>>) -> Problem? {
  named = if entry.clause.kind is :other { entry.clause.place } else { none }
  place = named.map(name => Place(name)) else entry.position.after
  nearest = if place is some(there) {
    visits.nearest_day(known.get(there.key) else [], day) else return :never_visited(there.name)
  } else {
    day.clamp(@schedule.departure, max(@schedule.departure, @schedule.end))
  }

  if nearest == day {
    none
  } else {
    :missed_event((day - nearest).abs(), day, nearest, place?.name)
  }
}

fn Trip.fill_margins(edit self) {
  var reached: Margin? = none, next = 0
  for number, paragraph in @paragraphs {
    var is_pinned = false
    while @entries.get(next) is some(entry) and entry.paragraph == number {
      slot = entry.slot.map(at => @schedule.slots[at])
      is_pinned = is_pinned or entry.event_day is not none or slot?.step.pin is not none
      reached = Margin {
        day: slot?.end else reached?.day else @schedule.departure,
        place: entry.position.after,
        is_pinned: false,
      }

      next += 1
    }

    is_prose = not paragraph.passages.is_empty() and not outline.is_heading(paragraph.text)
    @margins.push(
      if is_prose { reached.map(margin => Margin { ..margin, is_pinned }) } else { none }
    )
  }
}
