// What's booked for a day and takes no night.
import ./calendar { Day }
import ./entry { Entry }
import ./outline { Paragraph }

// `start` and `end` are its words, as bytes of its paragraph. An event has `pins`.
pub data Activity { paragraph: Size, start: Size, end: Size, pins: List<Day>, day: Day? }

// They're in the order written.
pub fn all_in(paragraphs: [Paragraph], entries: [Entry]) -> List<Activity> {
  var found = List<Activity>()
  for each in entries {
    day = each.event_days.first() else continue
    passage = paragraphs[each.paragraph].passages[each.passage]
    found.push(Activity {
      paragraph: each.paragraph,
      start: passage.start,
      end: passage.end,
      pins: each.event_days,
      day,
    })
  }

  found
}
