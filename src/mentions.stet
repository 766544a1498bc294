// Works out what each named day in a paragraph is about. It goes where a date would, so the
// paragraph is read again with a date in its place. No step is ever taken from that reading.
import ./clause { Clause }
import ./dates { Written }
import ./day_names { DayName }
import ./entry { bed_of }
import ./prose { Passage }
import ./tokens { Token, word_before }

// `text` is the name as it was typed.
pub data NamedDay { name: DayName, text: Text }

// A `passage`, by its position in the paragraph, is a step or an event.
pub type Subject = activity | passage(Size)

// Words that name one day or more, as bytes of their paragraph.
pub data Mention { start: Size, end: Size, subject: Subject, days: List<NamedDay> }

// They're in order, and don't overlap.
pub fn read(paragraph: Str, line: [Token], passages: [Passage]) -> List<Mention> {
  if not line.any(token => token.kind is :day(_)) { return [] }
  var found = List<Mention>()
  for reading in prose.passages(paragraph, with_dates(line)) {
    said = reading.clause else continue
    subject = subject_of(reading, said, passages)
    is_step = subject is :passage(_) and bed_of(said.kind) is not none
    var days = List<NamedDay>()
    for dated in said.dates {
      at = position_of(dated.date) else continue
      if line[at].start < reading.start {
        // In "on Thursday, pack and fly to Rome", the day is only the flight's.
        if not is_step { continue }
        if found.last()?.subject is some(:activity) { _ = found.pop() }
      }

      if not is_step and is_limit(line, at) { continue }
      :day(name) = line[at].kind else panic("a date stands in only for a day")
      days.push(NamedDay { name, text: line[at].text(paragraph) })
    }

    if days.is_empty() { continue }
    found.push(Mention { start: reading.start, end: reading.end, subject, days })
  }

  found
}

// The bytes of a passage that are its own clause's, and not those of an activity beside it.
pub fn own_words(passage: Passage, all: [Mention]) -> (Size, Size) {
  var start = passage.start
  for mention in all[all.partition_point(each => each.end <= passage.start)..] {
    if mention.start >= passage.end { break }
    if mention.subject is :passage(_) { continue }
    if mention.start > start { return (start, mention.start) }
    start = mention.end
  }

  (if start < passage.end { start } else { passage.start }, passage.end)
}

// The date that stands in for a named day has its position, as a day that no one can write.
fn with_dates(line: [Token]) -> List<Token> {
  var dated = copy line
  for at, token in line {
    if token.kind is :day(_) {
      dated[at].kind = :date(Written { day: -1 - at, month: 1 }, none)
    }
  }

  dated
}

fn position_of(date: Written) -> Size? { Size.of(-1 - date.day) }

// Whether the day at this position is that of "from Tuesday", which only a step can have.
fn is_limit(line: [Token], at: Size) -> Bool {
  line[at].kind is :day(name)
    and name.count is :uncounted
    and word_before(line, at) is "from" | "until"
}

// `reading` is a passage of the paragraph with dates for its days, and `said` is its clause. A step
// that only such a date makes, as in "boat trip on 4 May", isn't among the true `passages`.
fn subject_of(reading: Passage, said: Clause, passages: [Passage]) -> Subject {
  has_date = said.dates.any(dated => position_of(dated.date) is none)
  for at in passages.partition_point(passage => passage.end <= reading.start)..passages.size {
    if passages[at].start >= reading.end { break }
    own = passages[at].clause else continue
    is_same = if bed_of(own.kind) is none { has_date } else { own.kind == said.kind }
    if is_same { return :passage(at) }
  }

  :activity
}
