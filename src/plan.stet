// The customer's day-by-day plan: the adviser's own words on their days, and where each night is
// spent.
import unicode
import ./activities { Activity }
import ./calendar { Day }
import ./entry { Entry }
import ./outline
import ./prose { Passage }
import ./schedule { Bed, Night, Schedule }
import ./sheet { Line }
import ./trip { Trip }
import ./words

// A plan is made of sections, so that the screen need only lay out those that it shows. The first
// is the introduction, and each of the others is a day.
pub type Plan {
  introduction: List<Line> = [],
  said: Map<Day, List<Line>> = Map(),
  // The days of the trip, and any day outside it to which something is pinned.
  days: List<Day> = [],
}

// Some of a paragraph's words, in bytes, and their day. What comes before the trip has none. A step
// or an event `is_dated` by itself, and not by the words around it.
type Span { start: Size, end: Size, day: Day?, is_dated: Bool = false }

// Each day from the departure to the end is there, once and in order.
spec fn lists_each_day(days: [Day], dated: Schedule) -> Bool {
  is_rising(days) and every day in dated.departure..dated.end + 1 { days.has(day) }
}

spec fn is_rising(days: [Day]) -> Bool {
  every at, day in days {
    every earlier in 0..at { days[earlier] < day }
  }
}

pub fn Plan.new(trip: Trip) -> Plan {
  claim trip.schedule.slots.is_empty() or lists_each_day(result.days, trip.schedule)

  var plan = Plan {}
  for number, spans in paragraph_spans(trip) { plan.add_paragraph(trip.paragraphs[number], spans) }

  for flag in trip.flags {
    if flag.problem is :clash(_, pin, _) | :missed_event(_, pin, _, _) {
      message = flag.problem.message(trip.schedule.departure)
      plan.said.get_or_insert(pin, []).push(Line { text: "! {message}", tone: :problem, indent: 2 })
    }
  }

  if not trip.flags.is_empty() {
    count = trip.flags.size.with_noun("problem", "problems")
    plan.introduction.push(Line {
      text: "! This is a draft, with {count} to settle.",
      tone: :problem,
    })
  }

  if not plan.introduction.is_empty() { plan.introduction.push(sheet.blank) }
  plan.days = days_to_list(trip, plan.said.keys())
  plan
}

pub fn Plan.section_count(self) -> Size { @days.size + 1 }

// Whether these are the words for a night with this bed, which name a stay's place.
spec fn tells_bed(text: Text, bed: Bed, step: Entry) -> Bool {
  match bed {
    :stay => text.starts_with("Night")
      and not text.starts_with("Night on the way")
      and (step.position.after is none
        or step.position.after is some(place) and text.contains(place.name))
    :journey => text.starts_with("Night on the way")
    :nowhere => text == "! Nowhere to sleep tonight."
  }
}

pub fn Plan.section(self, trip: Trip, index: Size) -> List<Line> {
  // A day is headed by its date and, before a blank line, ends with the bed for its night.
  claim if index > 0 {
    result.size >= 2 and result[0].text.ends_with(calendar.with_year(@days[index - 1]))
  }

  claim if index > 0 and trip.schedule.night_of(@days[index - 1]) is some(night) {
    result.size >= 3 and tells_bed(result[result.size - 2].text, night.bed, trip.step(night.slot))
  }

  if index == 0 { return @introduction }
  day = @days[index - 1]
  is_in_trip = trip.schedule.departure <= day <= trip.schedule.end
  label = if is_in_trip { "Day {day - trip.schedule.departure + 1}" } else { "Outside the trip" }
  var lines: List<Line> = [Line { text: "{label}: {calendar.with_year(day)}", tone: :heading }]
  if morning(trip, day) is some(text) { lines.push(Line { text, tone: :derived, indent: 2 }) }
  if @said.get(day) is some(said) { lines.extend(said) }
  if trip.schedule.night_of(day) is some(night) { lines.push(night_line(trip, day, night)) }
  lines.push(sheet.blank)
  lines
}

pub fn printed(trip: Trip) -> Text {
  plan = Plan(trip)
  var page = ""
  for index in 0..plan.section_count() { page.add(sheet.printed(plan.section(trip, index))) }
  page
}

// Each paragraph's words, with their days.
fn paragraph_spans(trip: Trip) -> List<List<Span>> {
  var all = List<List<Span>>(), next = 0, latest: Day? = none
  for number, paragraph in trip.paragraphs {
    first = next
    while trip.entries.get(next)?.paragraph == number { next += 1 }
    entries = trip.entries[first..next]
    spans = passage_spans(trip, paragraph.passages, entries, latest)
    all.push(with_activities(spans, trip.activities_of(number)))
    for entry in entries {
      if entry.slot.map(at => trip.schedule.slots[at]) is some(slot) {
        latest = if slot.step.bed is :journey { slot.end } else { slot.start }
      }
    }
  }

  // A heading goes with what follows it, unless it's a title.
  var following: Day? = none
  for number, paragraph in reverse trip.paragraphs {
    if all[number].is_empty() { continue }
    if outline.is_heading(paragraph.text) and all[number][0].day is not none {
      all[number][0].day = following else all[number][0].day
    }

    following = all[number][0].day
  }

  all
}

// The day of each passage. One with no day goes with its neighbors in the paragraph, or else with
// the `latest` arrival or check-in before it.
fn passage_spans(trip: Trip, passages: [Passage], entries: [Entry], latest: Day?) -> List<Span> {
  var spans = passages.map(passage => Span { start: passage.start, end: passage.end, day: none })
  for entry in entries {
    edit span = spans[entry.passage]
    span.day = entry.slot.map(at => trip.schedule.slots[at].start) else entry.event_days.first()
    span.is_dated = span.day is not none
  }

  var current = spans.filter_map(span => span.day).first() else latest
  for edit span in spans {
    current = span.day else current
    span.day = current
  }

  spans
}

// Moves each activity that has a day to that day, along with the plain prose that follows it.
fn with_activities(take spans: List<Span>, all: [Activity]) -> List<Span> {
  moved = all.filter(activity => activity.pins.is_empty() and activity.day is not none)
  if moved.is_empty() { return spans }

  var found = List<Span>(), next = 0, current: Day? = none
  for span in spans {
    var start = span.start
    while start < span.end {
      var end = min(moved.get(next)?.start else span.end, span.end)
      if end <= start {
        (end, current) = (min(moved[next].end, span.end), moved[next].day)
        if end == moved[next].end { next += 1 }
      } else if span.is_dated {
        current = none
      }

      found.push(Span { start, end, day: current else span.day })
      start = end
    }
  }

  found
}

// Words on one day are kept together, as they were written.
fn Plan.add_paragraph(edit self, paragraph: outline.Paragraph, spans: [Span]) {
  for run in spans.chunks_by(span => span.day) {
    shown = words.without_notes(paragraph.text[run[0].start..run[run.size - 1].end])
    line = if outline.is_heading(paragraph.text) {
      Line { text: shown.trim_chars("#").trim(), tone: :heading }
    } else {
      Line { text: as_sentence(shown) }
    }

    if run[0].day is some(day) {
      @said.get_or_insert(day, []).push(Line { ..line, indent: 2 })
    } else {
      @introduction.push(line)
    }
  }
}

const loose_ends = ascii_set(" \t\r,;-")

// A passage may have been cut from the middle of a sentence.
pub fn as_sentence(passage: Str) -> Text {
  text = passage.trim_chars(loose_ends)
  (first, size) = text.decode_char(0) else return ""
  is_open = not ".!?:…\"”)".chars.any(last => text.ends_with("{last}"))
  "{unicode.upper_char(first)}{text[size..]}{if is_open { "." } else { "" }}"
}

fn days_to_list(trip: Trip, mentioned: [Day]) -> List<Day> {
  proved require every at, day in mentioned {
    every earlier in 0..at { mentioned[earlier] != day }
  }

  claim trip.schedule.slots.is_empty() or lists_each_day(result, trip.schedule)

  if trip.schedule.slots.is_empty() and mentioned.is_empty() { return [] }
  (departure, end) = (trip.schedule.departure, trip.schedule.end)
  earlier = mentioned.filter(day => day < departure).sorted()
  later = mentioned.filter(day => day >= departure and day > end).sorted()
  prove is_rising(earlier) and is_rising(later)

  var days = earlier
  for day in departure..end + 1 {
    invariant is_rising(days) and every listed in days { listed < day }
    invariant every done in departure..day { days.has(done) }

    days.push(day)
  }

  days + later
}

// What ends on the morning of this day.
fn morning(trip: Trip, day: Day) -> Text? {
  last_night = try trip.schedule.night_of(try Day.of(day - 1))
  if trip.schedule.night_of(day) == last_night { return none }
  entry = trip.step(last_night.slot)
  match last_night.bed {
    :stay => "Check out{entry.clause.lodging.map(name => " of {name}") else ""}{in_place(entry)}."
    :journey if trip.schedule.slots[last_night.slot].end == day and entry.has_destination() =>
      "Arrive{in_place(entry)}."
    :journey | :nowhere => none
  }
}

fn night_line(trip: Trip, day: Day, night: Night) -> Line {
  claim tells_bed(result.text, night.bed, trip.step(night.slot))

  (entry, slot) = (trip.step(night.slot), trip.schedule.slots[night.slot])
  count = if slot.step.nights > 1 { " ({day - slot.start + 1} of {slot.step.nights})" } else { "" }
  goal = if entry.has_destination() and entry.position.after is some(place) {
    " to {place.name}"
  } else {
    ""
  }

  text = match night.bed {
    :stay =>
      "Night{entry.clause.lodging.map(name => " at {name}") else ""}{in_place(entry)}{count}."
    :journey => "Night on the way{goal}{count}."
    :nowhere => "! Nowhere to sleep tonight."
  }

  Line { text, tone: if night.bed is :nowhere { :problem } else { :derived }, indent: 2 }
}

fn in_place(entry: Entry) -> Text {
  entry.position.after.map(place => " in {place.name}") else ""
}
