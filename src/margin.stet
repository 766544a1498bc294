// Works out what the margin says beside each paragraph.
import ./calendar { Day }
import ./entry { Entry }
import ./outline { Paragraph }
import ./route { Place }
import ./schedule { Schedule }

// The day and the place that the trip has reached at the end of a paragraph.
pub data Margin { day: Day, place: Place?, is_pinned: Bool }

// The end of the last step among these entries, or the departure day if there's none.
pub spec fn day_reached(entries: [Entry], trip: Schedule) -> Int {
  last = entries.last() else return trip.departure
  at = last.slot else return day_reached(entries[..entries.size - 1], trip)
  trip.slots.get(at)?.end else trip.departure
}

pub spec fn has_pin(each: Entry, trip: Schedule) -> Bool {
  each.event_days.size > 0 or each.slot is some(at) and trip.slots.get(at)?.step.pin is not none
}

// A margin goes by the entries up to its paragraph's end. A paragraph that's blank or a heading, or
// comes before the trip begins, has none.
pub spec fn is_right(
  margin: Margin?,
  number: Int,
  paragraph: Paragraph,
  entries: [Entry],
  trip: Schedule,
) -> Bool {
  count = entries.find_where(each => each.paragraph > number) else entries.size
  if count == 0 or paragraph.passages.size == 0 or outline.is_heading(paragraph.text) {
    return margin is none
  }

  margin is some(shown)
    and shown.day == day_reached(entries[..count], trip)
    and shown.place == entries[count - 1].position.after
    and shown.is_pinned == entries.any(each => each.paragraph == number and has_pin(each, trip))
}

pub fn for_each(paragraphs: [Paragraph], entries: [Entry], trip: Schedule) -> List<Margin?> {
  proved require entry.are_from(entries, paragraphs)
  claim result.size == paragraphs.size
  claim every number, margin in result {
    is_right(margin, number, paragraphs[number], entries, trip)
  }

  var margins = List<Margin?>(), day = trip.departure, next = 0
  for number, paragraph in paragraphs {
    invariant day == day_reached(entries[..next], trip)

    var is_pinned = false
    while entries.get(next) is some(each) and each.paragraph == number {
      invariant every at, other in entries {
        if at < next { other.paragraph <= number } else { other.paragraph >= number }
      }

      invariant is_pinned
        == entries[..next].any(done => done.paragraph == number and has_pin(done, trip))

      slot = each.slot.map(at => trip.slots[at])
      is_pinned = is_pinned or not each.event_days.is_empty() or slot?.step.pin is not none
      day = slot?.end else day
      next += 1
    }

    margins.push(
      if next > 0 and is_prose(paragraph) {
        Margin { day, place: entries[next - 1].position.after, is_pinned }
      } else {
        none
      }
    )
  }

  margins
}

fn is_prose(paragraph: Paragraph) -> Bool {
  not paragraph.passages.is_empty() and not outline.is_heading(paragraph.text)
}
