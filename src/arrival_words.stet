// Settles what the words about an arrival mean, before their sentence is cut into clauses.
import ./arrivals
import ./clause
import ./dates
import ./tokens { Token, word_at }

// After one of these "the day after" is complete, as it isn't in "the day after the wedding".
const after_a_day = [
  "at", "in", "on", "by", "for", "from", "to", "via", "with", "around", "about", "just", "early",
  "late", "local", "arrive", "land",
]

pub fn settle(edit line: [Token]) {
  var first = 0, has_arrival = false
  for at in 0..line.size {
    word = line[at].word[..]
    has_arrival = has_arrival or clause.arriving_words.has(word) or clause.landing_verbs.has(word)
    if tokens.ends_sentence(word) or at + 1 == line.size {
      if has_arrival {
        set_days_later(edit line[first..=at])
        reword_landings(edit line[first..=at])
      }

      (first, has_arrival) = (at + 1, false)
    }
  }
}

fn set_days_later(edit sentence: [Token]) {
  for at in 0..sentence.size {
    (next, days) = later_day(sentence, at) else continue
    for edit token in sentence[at..next] {
      token.days_later = days
      if token.word == "after" { token.word = "later" }  // An "after" would begin a new clause.
    }
  }
}

// The words that begin here, if they name a later day: the position after them, and which day it
// is.
fn later_day(line: [Token], at: Size) -> (Size, Size)? {
  match (line[at].word[..], word_at(line, at + 1), word_at(line, at + 2)) {
    ("next" | "following", "day" | "morning" | "afternoon" | "evening" | "night", _) => (at + 2, 1)
    ("a" | "one", "day", "later")
      if word_at(line, at - 1) != "half" and word_at(line, at + 3) != "than" => (at + 3, 1)
    ("the", "day", "after") if not has_object(line, at + 3) => (at + 3, 1)
    else => time_with_plus(line, at)
  }
}

// The same as `time_with_plus`, for a time with no "arrive" beside it. Its figure has to be plainly
// a time, as that of "room 101 +1" or "£12.50 +1 bag" isn't.
pub fn plain_time_with_plus(line: [Token], at: Size) -> (Size, Size)? {
  found = try time_with_plus(line, at)
  (before, word, after) = (word_at(line, at - 1), line[at].word[..], word_at(line, at + 1))
  is_hour = word.size <= 2 and (before == "at" or not after is "h" | "hrs" | "hours")
  is_time = not is_figure(word) or is_hour or dates.is_time_of_day(word)
  if is_time and not before is "£" | "€" | "$" { found } else { none }
}

// As in "07:15+1" and "6 am (+2)".
fn time_with_plus(line: [Token], at: Size) -> (Size, Size)? {
  end = try end_of_time(line, at)
  plus = if word_at(line, end) == "(" { end + 1 } else { end }
  if word_at(line, plus) != "+" or figure_goes_on(line, plus + 2) { return none }
  match word_at(line, plus + 1) {
    "1" => (plus + 2, 1)
    "2" => (plus + 2, 2)
    else => none
  }
}

// Whether what's at this position says what the day is after.
fn has_object(line: [Token], at: Size) -> Bool {
  word = line.get(at)?.word else return false
  not (tokens.is_divider(word) or after_a_day.has(word) or clause.booking_words.has(word))
}

// The position after the time of day that begins here. The 7 of "at 7" is one, and of "gate 7"
// isn't.
fn end_of_time(line: [Token], at: Size) -> Size? {
  word = line[at].word[..]
  if word is "noon" | "midday" | "midnight" { return at + 1 }
  if not is_figure(word) { return none }
  match (word_at(line, at + 1), word_at(line, at + 2)) {
    ("a" | "p", "m") => at + 3
    ("am" | "pm" | "h" | "hrs" | "hours" | "o'clock" | "o’clock", _) => at + 2
    else => if word.size > 2 or word_at(line, at - 1) == "at" { at + 1 } else { none }
  }
}

// As it does after the "+1" of a phone number, or of "+1 hour", but not in "09:05+1 (1 stop)".
fn figure_goes_on(line: [Token], at: Size) -> Bool {
  word = word_at(line, if word_at(line, at) is "-" | "(" { at + 1 } else { at })
  is_number = is_figure(word) and word.bytes.all(byte => byte.is_digit() or byte == '.')
  is_number and word.size >= 3 and not dates.is_time_of_day(word)
    or word is "h" | "hr" | "hrs" | "hour" | "hours"
}

fn is_figure(word: Str) -> Bool { word.size > 0 and word[0].is_digit() }

// A journey that lands on a date arrives on it. With no date, "landing in Dubai" may be only a
// stop.
fn reword_landings(edit sentence: [Token]) {
  for at in 0..sentence.size {
    arriving = match sentence[at].word[..] {
      "land" => "arrive"
      "lands" => "arrives"
      "landing" => "arriving"
      else => continue
    }

    if clause.is_arrival(sentence, at) and is_journeys(sentence, at) and has_date(sentence, at) {
      sentence[at].word = arriving
    }
  }
}

// Whether the landing at this position ends a journey, unlike "glacier landing" and "your guide
// lands".
pub fn is_journeys(sentence: [Token], at: Size) -> Bool {
  divider = sentence[..at].find_last_where(token => tokens.is_divider(token.word))
  before = sentence[(divider.map(found => found + 1) else 0)..at]
  last = before.last() else return true

  // as in "the flight that lands" and "the Rossis land"
  has_subject = sentence[at].word != "landing"
    and (arrivals.can_lead(last) or last.is_capital and not sentence[at].is_capital)
  has_subject
    or tokens.has_name_after(before, ["to", "for"])
    or before.all(
      token => arrivals.can_lead(token)
        or clause.is_small(token)
        or token.kind is :nights(_)
        or token.word.ends_with("ly")
    )
}

// The date may come after an aside, as in "landing at noon, local time, on 8 May".
fn has_date(sentence: [Token], at: Size) -> Bool {
  if arrivals.phrase_around(sentence, at).any(token => token.kind is :date(..)) { return true }
  for token in sentence[at + 1..] {
    word = token.word[..]
    if token.kind is :date(..) { return true }
    is_new_subject = tokens.is_conjunction(word)
      or tokens.leaving_words.has(word)
      or clause.booking_words.has(word)
      or clause.arriving_words.has(word)
      or clause.landing_verbs.has(word)
    if is_new_subject { return false }
  }

  false
}
