// What's booked for a day and takes no night: an activity, on the day of its stay that it names, or
// an event, on its date.
import ./calendar { Day }
import ./entry { Entry }
import ./mentions { Mention, NamedDay }
import ./outline { Paragraph }
import ./problem { Flag, Problem }
import ./schedule { Schedule, Slot }
import ./stay_days

// Two stays may have the same dates, so each has its position in the schedule.
pub data Stay { position: Size, slot: Slot }

pub data Activity {
  paragraph: Size,
  // Its words, as bytes of its paragraph.
  start: Size,
  end: Size,
  stay: Stay?,
  names: List<NamedDay>,
  // Only an event has these.
  pins: List<Day> = [],
  // The day of the stay's activity or event before it, or the check-in if there's none.
  previous: Day? = none,
  day: Day? = none,
}

// An event is on its first date. An activity is on the day of its stay that it names, and has no
// day only if there's none.
pub spec fn Activity.is_placed(self) -> Bool {
  if @pins.size > 0 { return @day == @pins[0] }
  (some(named), some(stay)) = (@main_name(), @stay) else return @day is none
  every day: Day {
    (@day == day) == stay_days.is_named(named.name, stay.slot, @previous, day)
  }
}

pub spec fn Activity.is_told_in(self, flags: [Flag]) -> Bool {
  @day is not none
    or flags.any(flag => flag.paragraph == @paragraph and @lacks_day_by(flag.problem))
}

// Whether the problem says that it has no stay, or gives the dates of the one that it has.
pub spec fn Activity.lacks_day_by(self, told: Problem) -> Bool {
  stay = @stay?.slot else return told is :no_stay(_)
  told is :no_such_day(_, check_in, checkout) and check_in == stay.start and checkout == stay.end
}

// They're in the order written. One that has no day is flagged. `steps` has the position of each
// slot's entry.
pub fn all_in(
  paragraphs: [Paragraph],
  entries: [Entry],
  trip: Schedule,
  steps: [Size],
) -> (List<Activity>, List<Flag>) {
  proved require every each in entries { each.paragraph < paragraphs.size }
  claim every activity in result.0 { activity.is_placed() and activity.is_told_in(result.1) }
  claim every flag in result.1 {
    flag.problem.is_of_other_kind() and flag.paragraph < paragraphs.size
  }

  var all = undated(paragraphs, entries, trip, steps), flags = List<Flag>()
  var stay: Stay? = none, previous: Day? = none
  for edit activity in all {
    if activity.stay != stay {
      (stay, previous) = (activity.stay, activity.stay?.slot.start)
    }

    activity.previous = previous
    if activity.find_day() is some(problem) {
      flags.push(Flag { paragraph: activity.paragraph, problem })
    }

    previous = activity.pins.max() else activity.day
  }

  (all, flags)
}

// Returns what's wrong with its day, if anything is.
fn Activity.find_day(edit self) -> Problem? {
  claim @is_placed() and @paragraph == old @paragraph
  claim @day is not none or result is some(told) and @lacks_day_by(told)
  claim if result is some(told) { told.is_of_other_kind() }

  @day = @pins.first()
  if @day is none {
    named = @main_name() else panic("an activity names a day")
    stay = @stay?.slot else return :no_stay(named.text)
    @day = stay_days.day_of(named.name, stay, @previous)
      else return :no_such_day(named.text, stay.start, stay.end)
  }

  // Any other name only checks it.
  day = try @day
  days = @pins + [day]
  wrong = try @names.first_where(
    named => not days.any(each => stay_days.fits(named.name, @stay?.slot, @previous, each))
  )
  :other_day(wrong.text, day, false)
}

// The name that gives its day. In "on Thursday, your last day", it needn't be the first Thursday.
pub fn Activity.main_name(self) -> NamedDay? {
  @names.first_where(each => each.name.count is not :uncounted) else @names.first()
}

fn undated(
  paragraphs: [Paragraph],
  entries: [Entry],
  trip: Schedule,
  steps: [Size],
) -> List<Activity> {
  proved require every each in entries { each.paragraph < paragraphs.size }
  claim every activity in result { activity.paragraph < paragraphs.size }

  stays = stays_of(entries, trip)
  var found = List<Activity>()
  for at, each in entries {
    if each.event_days.is_empty() { continue }
    (start, end) = words_of(paragraphs, each)
    found.push(Activity {
      paragraph: each.paragraph,
      start,
      end,
      stay: stays[at],
      names: names_of_event(paragraphs[each.paragraph], each.passage),
      pins: each.event_days,
    })
  }

  for number, paragraph in paragraphs {
    for mention in paragraph.mentions {
      if mention.subject is :passage(_) { continue }
      if step_of(paragraphs, entries, steps, number, mention) is not none { continue }
      count = entries_up_to(paragraphs, entries, number, mention)
      found.push(Activity {
        paragraph: number,
        start: mention.start,
        end: mention.end,
        stay: stays[count],
        names: mention.days,
      })
    }
  }

  found.sort_by(activity => (activity.paragraph, activity.start))
  found
}

// The slot of the step that a mention in this paragraph checks, if it checks one.
pub fn step_of(
  paragraphs: [Paragraph],
  entries: [Entry],
  steps: [Size],
  number: Size,
  mention: Mention,
) -> Size? {
  if mention.subject is :activity { return none }
  count = entries_up_to(paragraphs, entries, number, mention)
  last = try entries.get(count - 1)
  if last.paragraph == number and mention.subject == :passage(last.passage) { return last.slot }

  // Words that have no entry of their own are about the journey before them.
  slot = try Size.of(steps.partition_point(index => index < count) - 1)
  if entries[steps[slot]].clause.kind is :journey | :arrive { slot } else { none }
}

// How many entries come before a mention in this paragraph, counting the one that it's about.
fn entries_up_to(
  paragraphs: [Paragraph],
  entries: [Entry],
  number: Size,
  mention: Mention,
) -> Size {
  entries.partition_point(each => if mention.subject is :passage(passage) {
    (each.paragraph, each.passage) <= (number, passage)
  } else {
    (each.paragraph, words_of(paragraphs, each).0) <= (number, mention.start)
  })
}

fn names_of_event(paragraph: Paragraph, passage: Size) -> List<NamedDay> {
  paragraph.mentions.flat_map(mention => if mention.subject == :passage(passage) {
    mention.days
  } else {
    []
  })
}

fn words_of(paragraphs: [Paragraph], each: Entry) -> (Size, Size) {
  paragraph = paragraphs[each.paragraph]
  mentions.own_words(paragraph.passages[each.passage], paragraph.mentions)
}

// The stay that an activity belongs to, for each number of entries that can come before it. That's
// the last stay or, if a journey has come since, the next step.
pub fn stays_of(entries: [Entry], trip: Schedule) -> List<Stay?> {
  var stays: List<Stay?> = [none], has_traveled = false, after_step = 0
  for each in entries {
    stay = stay_of(each, trip)
    if each.is_step() and not is_only_a_day(each) {
      if has_traveled {
        for edit waiting in stays[after_step..] { waiting = stay }
      }

      after_step = stays.size
    }

    if each.clause.kind is :stay | :unbooked | :journey {
      has_traveled = each.clause.kind is :journey and stay is none
      stays.push(stay)
    } else {
      stays.push(stays[stays.size - 1])
    }
  }

  stays
}

// A gap that was written, or a journey of two nights or more, serves as a stay.
fn stay_of(each: Entry, trip: Schedule) -> Stay? {
  position = try each.slot
  stay = Stay { position, slot: trip.slots[position] }
  match each.clause.kind {
    :stay | :unbooked => stay
    :journey if stay.slot.step.nights >= 2 => stay
    else => none
  }
}

// An arrival or a date by itself has a slot, but leaves no place.
fn is_only_a_day(each: Entry) -> Bool {
  each.clause.kind is :arrive or each.clause.kind is :leave and each.clause.origin is none
}
