// Works out what each named day in a paragraph is about. It goes where a date would, so the
// paragraph is read again with a date in its place. No step is ever taken from that reading.
import unicode
import ./arrival_words
import ./arrivals
import ./clause { Clause, has_any }
import ./dates { Written }
import ./day_names { DayName }
import ./entry { bed_of }
import ./prose { Passage }
import ./tokens { ByteRange, Token, word_at, word_before }

// `text` is the name as it was typed, `range` is where it is, and `is_end` means a checkout or an
// arrival.
pub data NamedDay { name: DayName, text: Text, range: ByteRange, is_end: Bool }

// A `passage`, by its position in the paragraph, is a step or an event. An `arrival` is a journey's
// if the last step was one, and otherwise an activity.
pub type Subject = activity | arrival | passage(Size)

// Words that name one day or more, as bytes of their paragraph.
pub data Mention { start: Size, end: Size, subject: Subject, days: List<NamedDay> }

// They're in order, and don't overlap.
pub fn read(paragraph: Str, written: [Token], passages: [Passage]) -> List<Mention> {
  if not (tokens.has_named_day(written) or has_any(written, ["next", "following"])) { return [] }
  line = with_next_days(written, passages)
  if not tokens.has_named_day(line) { return [] }

  dated = with_dates(line)
  readings = prose.passages(paragraph, dated)
  var found = List<Mention>()
  for index, reading in readings {
    said = reading.clause else continue
    subject = subject_of(dated, readings, index, passages)
    is_step = subject is :passage(_) and bed_of(said.kind) is not none
    var days = List<NamedDay>()
    for each in said.dates {
      at = position_of(each.date) else continue
      if line[at].start < reading.start {
        // In "on Thursday, pack and fly to Rome", the day is only the flight's.
        if not is_step { continue }
        if found.last()?.subject is some(:activity) { _ = found.pop() }
      }

      if not is_step and is_limit(line, at) { continue }
      :day(name) = line[at].kind else panic("a date stands in only for a day")

      // A second date is taken for an end, but "on Friday, your last day" names one day twice.
      before = tokens_in(dated, reading.start, line[at].start)
      is_end = subject is :arrival
        or each.is_end and (name.count is :uncounted or has_any(before, clause.arriving_words))
      range = line[at].range()
      days.push(NamedDay { name, text: range.text(paragraph), range, is_end })
    }

    if days.is_empty() { continue }
    found.push(Mention { start: reading.start, end: reading.end, subject, days })
  }

  found
}

// The bytes of a passage that are its own clause's, and not those of an activity beside it.
pub fn own_words(passage: Passage, all: [Mention]) -> (Size, Size) {
  var start = passage.start
  for mention in all[all.partition_point(each => each.end <= passage.start)..] {
    if mention.start >= passage.end { break }
    if mention.subject is :passage(_) { continue }
    if mention.start > start { return (start, mention.start) }
    start = mention.end
  }

  (if start < passage.end { start } else { passage.start }, passage.end)
}

// The tokens, with one named day in place of each "the next day" that is one.
fn with_next_days(line: [Token], passages: [Passage]) -> List<Token> {
  var found = List<Token>(), first = 0
  for last, token in line {
    if not tokens.ends_sentence(token.word) and last + 1 < line.size { continue }
    sentence = line[first..=last]
    first = last + 1

    // A bullet or a quotation mark may come first.
    at = sentence.find_where(each => not is_punctuation(each)) else 0
    name = day_names.following(
      word_at(sentence, at),
      word_at(sentence, at + 1),
      word_at(sentence, at + 2),
    )
    if name is some(day) and not has_step_or_arrival(sentence[at..], passages) {
      found.extend(sentence[..at])
      found.push(Token { ..sentence[at], kind: :day(day), word: "", end: sentence[at + 2].end })
      found.extend(sentence[at + 3..])
    } else {
      found.extend(sentence)
    }
  }

  found
}

fn is_punctuation(token: Token) -> Bool {
  token.kind is :word
    and not token.word.chars.any(char => unicode.is_letter(char) or char.is_digit())
}

fn has_step_or_arrival(sentence: [Token], passages: [Passage]) -> Bool {
  (first, next) = overlapping(passages, sentence[0].start, sentence[sentence.size - 1].end)
  passages[first..next].any(
    passage => passage.clause is some(said) and bed_of(said.kind) is not none
  )
    or any at in 0..sentence.size {
      arrivals.is_travelers_arrival(sentence, at)
        and (sentence[at].word != "landing" or arrival_words.is_journeys(sentence, at))
    }
}

// The position of the first passage that has some of these bytes, and the one after the last.
fn overlapping(passages: [Passage], start: Size, end: Size) -> (Size, Size) {
  (
    passages.partition_point(passage => passage.end <= start),
    passages.partition_point(passage => passage.start < end),
  )
}

fn tokens_in(line: [Token], start: Size, end: Size) -> [Token] {
  from line

  rest = line[line.partition_point(token => token.start < start)..]
  rest[..rest.partition_point(token => token.start < end)]
}

// The date that stands in for a named day has its position, as a day that no one can write.
fn with_dates(line: [Token]) -> List<Token> {
  var dated = copy line
  for at, token in line {
    if token.kind is :day(_) {
      dated[at].kind = :date(Written { day: -1 - at, month: 1 }, none)
    }

    // These would make the date the stay's in "two nights, with fado from 9pm on Friday".
    is_time = token.word is "from" | "until" and line.get(at + 1)?.kind is some(:word)
    if is_time and line.get(at - 1) is some(before) and is_doing(before) { dated[at].word = "at" }
  }

  arrival_words.settle(edit dated)
  dated
}

fn is_doing(token: Token) -> Bool {
  token.kind is :day(_) or token.kind is :word and not clause.is_small(token)
}

fn position_of(date: Written) -> Size? { Size.of(-1 - date.day) }

// Whether the day at this position is that of "from Tuesday", which only a step can have.
fn is_limit(line: [Token], at: Size) -> Bool {
  line[at].kind is :day(name)
    and name.count is :uncounted
    and word_before(line, at) is "from" | "until"
}

// `readings` are the paragraph's passages when it has dates for its days, and `line` its tokens
// then. A step that only such a date makes, as in "cruise on 4 May", isn't among the true
// `passages`.
fn subject_of(line: [Token], readings: [Passage], at: Size, passages: [Passage]) -> Subject {
  reading = readings[at]
  said = reading.clause else return :activity
  words = tokens_in(line, reading.start, reading.end)
  if is_on_board(words, said) { return :activity }

  has_date = said.dates.any(dated => position_of(dated.date) is none)
  (first, next) = overlapping(passages, reading.start, reading.end)
  for index in first..next {
    own = passages[index].clause else continue
    is_same = if bed_of(own.kind) is none { has_date } else { said.is_dated_form_of(own) }
    if is_same { return :passage(index) }
  }

  if is_arrival(words) { return :arrival }

  // as in "check out on Thursday and fly to Rome"
  if said.kind is :leave
      and readings.get(at + 1) is some(after)
      and after.clause?.kind == :journey {
    is_apart = words.any(
      token => tokens.is_travel_word(token.word) or tokens.ends_sentence(token.word)
    ) or prose.moves_on_in_time(tokens_in(line, after.start, after.end))
    if not is_apart and subject_of(line, readings, at + 1, passages) is :passage(index) {
      return :passage(index)
    }
  }

  :activity
}

// As in "seven nights at sea with a gala on Saturday".
fn is_on_board(words: [Token], said: Clause) -> Bool {
  day = words.find_where(token => token.kind is :date(..)) else return false
  said.kind is :journey
    and said.destination is none
    and not said.goes_home
    and has_any(words[..day], ["with", "including"])
}

// As in "on Friday, you land", but not "drinks on arrival on Friday".
fn is_arrival(words: [Token]) -> Bool {
  at = words.find_where(token => clause.arriving_words.has(token.word)) else return false
  words[..at].all(token => arrivals.can_lead(token) or tokens.is_conjunction(token.word))
    and arrivals.phrase_around(words, at).any(token => token.kind is :date(..))
}
