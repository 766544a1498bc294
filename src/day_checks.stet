// Checks each step against the days that are named with it. It never moves one.
import ./activities
import ./calendar { Day }
import ./entry { Entry }
import ./mentions { NamedDay }
import ./outline { Paragraph }
import ./problem { Flag, Problem }
import ./schedule { Schedule, Slot }
import ./stay_days

// `stay` is the one that the step leaves, in which a day is counted.
pub data Check { paragraph: Size, step: Slot, stay: Slot?, names: List<NamedDay> }

// Whether the problem gives the real date of an end of the step that isn't on its named day.
pub spec fn Check.is_wrong_by(self, told: Problem) -> Bool {
  told is :other_day(text, day, is_end)
    and day == (if is_end { @step.end } else { @step.start })
    and @names.any(
      named => named.text == text
        and named.is_end == is_end
        and not stay_days.agrees(named.name, @stay, none, day)
    )
}

pub spec fn Check.is_right(self) -> Bool {
  every named in @names {
    stay_days.agrees(named.name, @stay, none, if named.is_end { @step.end } else { @step.start })
  }
}

pub spec fn Check.is_told_in(self, found: [Flag]) -> Bool {
  @is_right() or found.any(flag => flag.paragraph == @paragraph and @is_wrong_by(flag.problem))
}

// They're in the order written. `steps` has the position of each slot's entry.
pub fn all_in(
  paragraphs: [Paragraph],
  entries: [Entry],
  trip: Schedule,
  steps: [Size],
) -> List<Check> {
  claim every check in result {
    check.paragraph < paragraphs.size and trip.slots.has(check.step)
  }

  stays = activities.stays_of(entries, trip)
  var found = List<Check>()
  for number, paragraph in paragraphs {
    for mention in paragraph.mentions {
      at = activities.step_of(paragraphs, entries, steps, number, mention) else continue
      kind = entries[steps[at]].clause.kind
      stay = if stays[steps[at]] is some(own) and own.position < at { own.slot } else { none }

      // A counted day checks only the day of leaving a stay.
      names = mention.days.filter(
        named => named.name.count is :uncounted
          or stay is not none and (kind is :leave or kind is :journey and not named.is_end)
      )
      found.push(Check { paragraph: number, step: trip.slots[at], stay, names })
    }
  }

  found
}

pub fn flags(checks: [Check]) -> List<Flag> {
  claim every check in checks { check.is_told_in(result) }
  claim every flag in result {
    checks.any(check => check.paragraph == flag.paragraph and check.is_wrong_by(flag.problem))
  }

  checks.filter_map(check => check.problem()
    .map(problem => Flag { paragraph: check.paragraph, problem }))
}

// The step is flagged once, for the first day that's wrong.
fn Check.problem(self) -> Problem? {
  claim (result is none) == @is_right()
  claim if result is some(told) { @is_wrong_by(told) }

  wrong =
    try @names.first_where(named => not stay_days.fits(named.name, @stay, none, @real_day(named)))
  :other_day(wrong.text, @real_day(wrong), wrong.is_end)
}

fn Check.real_day(self, named: NamedDay) -> Day {
  if named.is_end { @step.end } else { @step.start }
}
