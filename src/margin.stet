// Works out what the margin says beside each paragraph.
import ./calendar { Day }
import ./entry { Entry }
import ./outline { Paragraph }
import ./route { Place }
import ./schedule { Schedule }

// The day and the place that the trip has reached at the end of a paragraph.
pub data Margin { day: Day, place: Place?, is_pinned: Bool }

// A paragraph that's blank or a heading, or comes before the trip begins, has none.
pub fn for_each(paragraphs: [Paragraph], entries: [Entry], trip: Schedule) -> List<Margin?> {
  var margins = List<Margin?>(), day = trip.departure, next = 0
  for number, paragraph in paragraphs {
    var is_pinned = false
    while entries.get(next) is some(each) and each.paragraph == number {
      slot = each.slot.map(at => trip.slots[at])
      is_pinned = is_pinned or not each.event_days.is_empty() or slot?.step.pin is not none
      day = slot?.end else day
      next += 1
    }

    margins.push(
      if next > 0 and is_prose(paragraph) {
        Margin { day, place: entries[next - 1].position.after, is_pinned }
      } else {
        none
      }
    )
  }

  margins
}

fn is_prose(paragraph: Paragraph) -> Bool {
  not paragraph.passages.is_empty() and not outline.is_heading(paragraph.text)
}
