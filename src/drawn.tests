// Draws whole trips, writes them as prose, and works out what they mean by the spec's rules. The
// meaning comes from the moves and not from their prose, and uses none of the program's arithmetic.
import time { Date }
import ./calendar { Day }
import ./problem { Problem }
import ./schedule { Bed }

pub table Town | text: Str {
  porto        | "Porto"
  madrid       | "Madrid"
  rio          | "Rio de Janeiro"
}

pub type Count = Int where 1 <= it <= 4

pub table Which | text: Str {
  first         | "the first"
  second        | "your second"
  third         | "the 3rd"
  last          | "your last"
}

pub table Part | text: Str {
  day          | "day"
  full_day     | "full day"
  morning      | "morning"
  evening      | "evening"
  tuesday      | "Tuesday"
}

pub type Named = counted(Which, Part) | tuesday

pub type Move =
  | stay(Count, Town?, has_lodging: Bool)
  | unbooked(Count)
  | fly(from: Town?, to: Town)
  | sleeper(Town)
  | ferry(Count, Town)
  | leave(Town?)
  | event(Town?)
  | activity(Named)
  | next_evening

// Which of a step's dates are written. An event or a leaving always has its one date.
pub type Pin = loose | start | end | both

// The pinned day, counted from the departure.
pub type Offset = Int where -2 <= it <= 17

pub data Sentence {
  move: Move,
  pin: Pin = :start,
  offset: Offset = 0,
  has_year: Bool = false,
  shares_line: Bool = false,
  // The day that a step names, if it has no date.
  named: Named? = none,
  // The mark [ok] comes before it.
  has_ok: Bool = false,
}

pub type Sentences = List<Sentence> where it.size <= 24

pub type Year = Int where 1001 <= it <= 9998
pub type DaysBefore = Int where 0 <= it <= 30

// The trip leaves some days before the first of a month, so that it often runs over a new year or a
// leap day. Its first step is always pinned to that day, by either end.
pub data Drawn { year: Year, month: time.Month, days_before: DaysBefore, sentences: Sentences }

// `origin` is the place that it says it leaves, and `before` and `place` are where the traveler is.
pub data Step {
  paragraph: Size,
  sentence: Text,
  named: Named?,
  move: Move,
  bed: Bed,
  start: Day,
  end: Day,
  is_pinned: Bool,
  has_lodging: Bool,
  origin: Town?,
  before: Town?,
  place: Town?,
}

pub data Event { paragraph: Size, day: Day, place: Town? }

// A sentence, and how many steps come before it. `day` is none if it's placed as plain prose is.
pub data Said { paragraph: Size, move: Move, words: Text, steps: Size, day: Day? }

pub data Margin { day: Day, place: Town?, is_pinned: Bool }

pub data Meant {
  text: Text = "",
  departure: Day,
  end: Day,
  steps: List<Step> = [],
  events: List<Event> = [],
  margins: List<Margin> = [],
  said: List<Said> = [],
  // Each sentence, and the day on which it happens.
  sentences: List<(Day, Text)> = [],
  // Each with its paragraph. These are all the problems but the gaps.
  problems: List<(Size, Problem)> = [],
  // The days that are named with words that only repeat a journey, each after that step's position.
  repeated_days: List<(Size, Named)> = [],
  // The paragraphs that have the mark.
  marked: List<Size> = [],
}

// `ending` is written after the drawn sentences.
pub fn Drawn.meant(self, ending: [Sentence] = []) -> Meant {
  first = Date { year: @year, month: @month, day: 1 }
  departure = first.day_number() - @days_before
  var meant = Meant { departure, end: departure }
  for sentence in @sentences { meant.add(sentence) }

  if meant.steps.is_empty() { meant.add(Sentence { move: :leave(:porto) }) }
  for sentence in ending { meant.add(sentence) }

  for event in copy meant.events {
    if meant.event_problem(event) is some(found) { meant.problems.push((event.paragraph, found)) }
  }

  meant.date_activities()
  meant.check_steps()
  meant.place_sentences()
  marked = copy meant.marked
  meant.problems.retain(
    ((paragraph, told)) => not (told is :may_repeat | :uncounted(:repeated_night, _)
      and marked.has(paragraph))
  )
  meant.problems.sort_by(problem => (problem.0, problem.1 is not :uncounted(:repeated_night, _)))
  meant
}

// The step in whose dates this night is spent. It's the last one to have begun, if that isn't over.
pub fn Meant.step_at(self, night: Int) -> Size? {
  index = try @steps.find_last_where(step => step.start <= night)
  if @departure <= night < min(@end, @steps[index].end) { index } else { none }
}

// It's none if the night isn't one of the trip's.
pub fn Meant.bed_at(self, night: Int) -> Bed? {
  if night < @departure or night >= @end { return none }
  @step_at(night).map(index => @steps[index].bed) else :nowhere
}

// Every day that's written in a drawn trip, or that it reaches, and a few on each side.
pub fn Meant.days_around(self) -> List<Day> {
  last = max(@steps.map(step => step.end).max() else @departure, @departure + 17)
  List.filled_by(last - @departure + 10, index => @departure - 5 + index)
}

// As in "Mon 3 May".
pub fn shown(day: Day) -> Text {
  date = Date.from_day_number(day)
  weekday = ["Thu", "Fri", "Sat", "Sun", "Mon", "Tue", "Wed"][day.floor_mod(7)]
  "{weekday} {date.day} {time.month_names[date.month - 1][..3]}"
}

// As in " in Porto", or nothing if there's no town.
pub fn after(word: Str, town: Town?) -> Text { town.map(found => "{word} {found.text}") else "" }

fn Meant.add(edit self, sentence: Sentence) {
  is_activity = sentence.move is :activity(_) | :next_evening
  if is_activity and @steps.is_empty() { return }  // Plain prose there has no margin and no day.

  here = @margins.last()?.place
  if @margins.is_empty() or not sentence.shares_line {
    if not @margins.is_empty() { @text.add("\n") }
    @margins.push(Margin { day: @end, place: here, is_pinned: false })
  } else {
    @text.add(" ")
  }

  paragraph = @margins.size - 1
  if sentence.has_ok {
    @text.add("[ok] ")
    @marked.push(paragraph)
  }

  var said = Said { paragraph, move: sentence.move, words: "", steps: @steps.size, day: none }
  if is_activity {
    said.words = if sentence.move is :activity(named) {
      "Golf on {named.text()}."
    } else {
      "The next evening, fado."
    }

    @text.add(said.words)
    return @said.push(said)
  }

  if sentence.move is :event(town) {
    day = @departure + sentence.offset
    words = "Opera{after(" in", town)} on {written(day, sentence.has_year)}."
    @text.add(words)
    @said.push(Said { ..said, words, day })
    @events.push(Event { paragraph, day, place: town else here })
    @margins[paragraph].is_pinned = true
    return
  }

  step = @next_step(sentence, here)
  if @steps.last() is some(last) and step.repeats(last) {
    if paragraph > last.paragraph or step.end - step.start > last.end - last.start {
      @problems.push((paragraph, :uncounted(:repeated_night, step.sentence.trim_suffix("."))))
    } else if step.named is some(named) {
      @repeated_days.push((@steps.size - 1, named))
    }

    @text.add(step.sentence)
    return @said.push(Said { ..said, words: step.sentence })
  }

  for problem in take @step_problems(step) { @problems.push((paragraph, problem)) }
  @text.add(step.sentence)
  @said.push(Said { ..said, words: step.sentence, day: step.start })
  @margins[paragraph] = Margin {
    day: step.end,
    place: step.place,
    is_pinned: step.is_pinned or @margins[paragraph].is_pinned,
  }

  @end = step.end
  @steps.push(step)
}

// After nights on the way to a town, more on the way there with no date only describe them.
fn Step.repeats(self, last: Step) -> Bool {
  [self, last].all(step => step.bed is :journey and step.start < step.end)
    and @place == last.place
    and not @is_pinned
}

fn Meant.next_step(self, sentence: Sentence, here: Town?) -> Step {
  (phrase, bed, nights, origin, goal) = described(sentence.move)
  is_first = @steps.is_empty()
  is_leaving = sentence.move is :leave(_)
  pin: Pin = if is_leaving or is_first and sentence.pin is :loose { :start } else { sentence.pin }
  start = if is_first or pin is :loose { @end } else { @departure + sentence.offset }
  has_year = is_first or sentence.has_year
  (first, last) = (written(start, has_year), written(start + nights, has_year))
  dates = match (pin, bed) {
    (:loose, _) => sentence.named.map(named => " on {named.text()}") else ""
    (:start, _) => " on {first}"
    (:end, :journey) => ", landing on {last}"
    (:end, _) => " until {last}"
    (:both, :journey) => " on {first}, arriving on {last}"
    (:both, _) => " from {first} until {last}"
  }

  Step {
    paragraph: @margins.size - 1,
    sentence: "{phrase}{dates}.",
    named: if pin is :loose { sentence.named } else { none },
    move: sentence.move,
    bed,
    start,
    end: start + nights,
    is_pinned: pin is not :loose,
    has_lodging: sentence.move is :stay(_, _, true),
    origin,
    before: here,
    place: goal else here else origin,
  }
}

// A step's words, its bed, its nights, and the places that it names to leave and to reach.
fn described(move: Move) -> (Text, Bed, Int, Town?, Town?) {
  match move {
    :stay(count, town, has_lodging) => {
      lodging = if has_lodging { " at the Ritz" } else { "" }
      ("{count} nights{after(" in", town)}{lodging}", :stay, count, none, town)
    }
    :unbooked(count) => ("{count} nights to be arranged", :nowhere, count, none, none)
    :fly(from, to) => ("Fly{after(" from", from)} to {to.text}", :journey, 0, from, to)
    :sleeper(to) => ("Overnight train to {to.text}", :journey, 1, none, to)
    :ferry(count, to) => ("A {count}-night ferry to {to.text}", :journey, count, none, to)
    :leave(town) => ("Leave{after("", town)}", :nowhere, 0, town, none)
    :event(_) | :activity(_) | :next_evening => panic("it isn't a step")
  }
}

// A year that would be taken for a time, as 1430 would, has to come first.
pub fn written(day: Day, has_year: Bool) -> Text {
  date = Date.from_day_number(day)
  if has_year and date.year < 2400 and date.year % 100 < 60 and date.year / 100 != 20 {
    return "{date.year}-{date.month.zero_pad(2)}-{date.day.zero_pad(2)}"
  }

  "{date.day} {time.month_names[date.month - 1]}{if has_year { " {date.year}" } else { "" }}"
}

// What's wrong with this next step.
fn Meant.step_problems(self, step: Step) -> List<Problem> {
  var found = List<Problem>()
  if step.before is some(here) {
    if step.origin is some(origin) and origin != here {
      found.push(:not_reached(origin.text, here.text))
    }

    if step.bed is :stay and step.place is some(place) and place != here {
      found.push(:no_journey(here.text, place.text))
    }
  }

  if step.start < @end { found.push(:clash(@end - step.start, step.start, @end)) }
  if step.bed is :stay and not (step.is_pinned or step.has_lodging) and @ends_in_stay(step.place) {
    found.push(:may_repeat)
  }

  found
}

// Whether the last stay is in this place, with no journey or gap since.
fn Meant.ends_in_stay(self, place: Town?) -> Bool {
  last = @steps.find_last_where(step => step.bed is :stay) else return false
  @steps[last].place == place and every index in last + 1..@steps.size {
    @steps[index].bed is :nowhere
      and @steps[index].end <= min(@steps[index].start, @steps[index - 1].end)
  }
}

// The traveler is in a step's place on the day that it gets there, and from then on until a later
// step begins or the trip ends. Until a place is named, they're in the one that they first leave.
fn Meant.is_in(self, town: Town, day: Day) -> Bool {
  start = @steps.first_where(step => step.place is not none)?.origin
  if day == @departure and start == town { return true }
  any index in 0..@steps.size {
    step = @steps[index]
    arrives = if step.bed is :journey { step.end } else { step.start }
    is_still_there = arrives < day <= @end and @steps[index + 1..].all(later => day <= later.start)
    (step.place else start) == town and (day == arrives or is_still_there)
  }
}

fn Meant.event_problem(self, event: Event) -> Problem? {
  days = @days_around().filter(day => if event.place is some(town) {
    @is_in(town, day)
  } else {
    day == @departure or @departure < day <= @end
  })

  // The mark excuses a place that's never reached, but not a day that's outside the trip.
  if days.is_empty() and @marked.has(event.paragraph) {
    return @event_problem(Event { ..event, place: none })
  }

  name = event.place.map(town => copy town.text)
  nearest = days.min_by(day => ((day - event.day).abs(), -day)) else return :never_visited(try name)
  if nearest == event.day { return none }
  :missed_event((nearest - event.day).abs(), event.day, nearest, name)
}

fn Named.text(self) -> Text {
  if self is :counted(which, part) { "{which.text} {part.text}" } else { "Tuesday" }
}

fn Step.serves_as_stay(self) -> Bool {
  @move is :stay(..) | :unbooked(_) or @bed is :journey and @end - @start >= 2
}

// Each day of the stay that has this part.
fn Step.days_with(self, part: Part) -> List<Day> {
  all: List<Day> = List.filled_by(@end - @start + 1, index => @start + index)
  all.filter(day => match part {
    :day => true
    :full_day => day != @start and day != @end
    :morning => day != @start
    :evening => day != @end
    :tuesday => shown(day).starts_with("Tue")
  })
}

fn Step.day_named(self, named: Named) -> Day? {
  :counted(which, part) = named else return @days_with(:tuesday).first()
  if which is :last { @days_with(part).last() } else { @days_with(part).get(Int(which)) }
}

// The last stay among this many steps, unless a journey has come since.
fn Meant.stay_behind(self, count: Size) -> Size? {
  last = try @steps[..count].find_last_where(step => step.move is not :leave(_))
  if @steps[last].serves_as_stay() { last } else { none }
}

// The stay that what's written after this many steps belongs to.
fn Meant.stay_after(self, count: Size) -> Size? {
  if @stay_behind(count) is some(stay) { return stay }
  if not @steps[..count].any(step => step.bed is :journey) { return none }
  next = count + try @steps[count..].find_where(step => step.move is not :leave(none))
  if @steps[next].serves_as_stay() { next } else { none }
}

fn Meant.date_activities(edit self) {
  for at in 0..@said.size {
    said = copy @said[at]
    name = match said.move {
      :activity(named) => named.text()
      :next_evening => "The next evening"
      else => continue
    }

    index = @stay_after(said.steps) else {
      @problems.push((said.paragraph, :no_stay(name)))
      continue
    }

    stay = copy @steps[index]
    day = if said.move is :activity(named) {
      stay.day_named(named)
    } else {
      before = @said[..at].last_where(each => each.is_listed() and @stay_after(each.steps) == index)
      previous = if before is some(found) { found.day } else { stay.start }
      stay.days_with(:evening).first_where(evening => evening - 1 == previous)
    }

    @said[at].day = day
    if day is none {
      @problems.push((said.paragraph, :no_such_day(name, stay.start, stay.end)))
    }
  }
}

pub fn Said.is_listed(self) -> Bool { @move is :event(_) | :activity(_) | :next_evening }

fn Meant.check_steps(edit self) {
  for index, step in copy @steps {
    if step.named is some(named) { @check_step(index, named) }
    for (repeated, named) in copy @repeated_days {
      if repeated == index { @check_step(index, named) }
    }
  }
}

fn Meant.check_step(edit self, index: Size, named: Named) {
  step = copy @steps[index]
  is_right = if named is :tuesday {
    shown(step.start).starts_with("Tue")
  } else {
    if step.bed is not :journey { return }
    @steps[@stay_behind(index) else return].day_named(named) == step.start
  }

  if not is_right {
    @problems.push((step.paragraph, :other_day(named.text(), step.start, false)))
  }
}

// One with no day goes with the sentence before it in its paragraph. If it's the first, it goes
// with the paragraph's first step or event, or else with the last arrival or check-in.
fn Meant.place_sentences(edit self) {
  for at, said in copy @said {
    day = said.day
      else if @said.get(at - 1)?.paragraph == said.paragraph {
        @sentences[at - 1].0
      } else {
        step = @steps[said.steps - 1]
        @said[at..].first_where(
          each => each.paragraph == said.paragraph
            and each.day is not none
            and each.move is not :activity(_) | :next_evening
        )?.day else if step.bed is :journey { step.end } else { step.start }
      }

    @sentences.push((day, said.words))
  }
}
