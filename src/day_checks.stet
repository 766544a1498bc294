// Checks each step against the days that are named with it. It never moves one.
import ./activities
import ./calendar { Day }
import ./entry { Entry }
import ./mentions { NamedDay }
import ./outline { Paragraph }
import ./problem { Flag, Problem }
import ./schedule { Schedule, Slot }
import ./stay_days

// `stay` is the one that the step leaves, in which a day is counted.
pub data Check { paragraph: Size, step: Slot, stay: Slot?, names: List<NamedDay> }

// They're in the order written. `steps` has the position of each slot's entry.
pub fn all_in(
  paragraphs: [Paragraph],
  entries: [Entry],
  trip: Schedule,
  steps: [Size],
) -> List<Check> {
  stays = activities.stays_of(entries, trip)
  var found = List<Check>()
  for number, paragraph in paragraphs {
    for mention in paragraph.mentions {
      at = activities.step_of(paragraphs, entries, steps, number, mention) else continue
      kind = entries[steps[at]].clause.kind
      stay = if stays[steps[at]] is some(own) and own.position < at { own.slot } else { none }

      // A counted day checks only the day of leaving a stay.
      names = mention.days.filter(
        named => named.name.count is :uncounted
          or stay is not none and (kind is :leave or kind is :journey and not named.is_end)
      )
      found.push(Check { paragraph: number, step: trip.slots[at], stay, names })
    }
  }

  found
}

pub fn flags(checks: [Check]) -> List<Flag> {
  checks.filter_map(check => check.problem()
    .map(problem => Flag { paragraph: check.paragraph, problem }))
}

// The step is flagged once, for the first day that's wrong.
fn Check.problem(self) -> Problem? {
  wrong =
    try @names.first_where(named => not stay_days.fits(named.name, @stay, none, @real_day(named)))
  :other_day(wrong.text, @real_day(wrong), wrong.is_end)
}

fn Check.real_day(self, named: NamedDay) -> Day {
  if named.is_end { @step.end } else { @step.start }
}
