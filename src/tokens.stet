// Groups a paragraph's words into the dates, days, lengths and names that its phrases are made of.
import ./dates { Written }
import ./day_names { DayName }
import ./lengths
import ./no_bed
import ./words { Word }

pub type Kind =
  | word
  | name
  | nights(Size)
  | vague_length
  | date(Written, Written?)  // and the end of its range
  | unclear_date
  | day(DayName)

// `word` is the word's meaning in lower case, and is empty unless the kind is `:word`.
pub data Token {
  kind: Kind,
  word: Text = "",
  start: Size,
  end: Size,
  is_capital: Bool,
  // In a sentence about an arrival, each token of "next evening" has 1, and each of "06:10+2"
  // has 2.
  days_later: Size? = none,
  // It's in one of `no_bed`'s phrases, such as "not booked" or "TBC".
  says_no_bed: Bool = false,
}

pub fn Token.range(self) -> ByteRange { ByteRange { start: @start, end: @end } }

// Its words as they were typed. A private note may come between them, and is left out.
pub fn Token.text(self, paragraph: Str) -> Text { @range().text(paragraph) }

// Some of a paragraph's words, by their byte offsets.
pub data ByteRange { start: Size, end: Size }

pub fn ByteRange.text(self, paragraph: Str) -> Text { words.without_notes(paragraph[@start..@end]) }
pub fn ByteRange.covers(self, token: Token) -> Bool { @start <= token.start < @end }

// The ways to travel, and the verbs that say no more than that the traveler moves.
pub const vehicles = [
  "train", "rail", "sleeper", "eurostar", "tgv", "ave", "shinkansen", "fly", "flies", "flying",
  "flight", "plane", "ferry", "boat", "ship", "sail", "sails", "sailing", "cruise", "crossing",
  "bus", "coach", "drive", "drives", "driving", "car", "eye",
]

pub const moves = [
  "travel", "travels", "traveling", "travelling", "journey", "transfer", "continue", "continuing",
  "head", "heading", "go", "going", "move", "moving", "return", "returning", "cycle", "hike",
  "trek",
]

pub const leaving_words = [
  "leave", "leaves", "leaving", "depart", "departs", "departing", "departure",
]

// One checks in to a lodging, and not to a destination.
const check_words = ["check", "checks", "checked", "checking"]

// A name comes after one of these.
const prepositions = ["in", "at", "to", "from", "for", "near", "into"]

// These aren't part of a name even with a capital, as at the start of a sentence.
const common_words = [
  "a", "an", "and", "the", "then", "on", "by", "with", "via", "back", "off", "take", "catch",
  "overnight", "home", "day", "trip", "welcome", "walk", "stroll", "taxi", "tram", "metro", "visit",
  "excursion", "outing", "tour", "ticket", "tickets", "entry", "up", "close", "next", "i", "we",
  "you",
]

// These can be inside a name, as in Rio de Janeiro.
const particles = [
  "de", "da", "do", "dos", "das", "del", "della", "di", "du", "la", "le", "les", "el", "al", "of",
  "upon", "am", "sur", "en", "es", "&",
]

pub fn read(paragraph: Str) -> List<Token> {
  line = words.split(paragraph)
  var tokens = List<Token>(), at = 0, phrase_end = 0
  while at < line.size {
    // The "BE BOOKED" of "TO BE BOOKED" isn't a place.
    (kind, next) = figure(line, at)
      else (if at < phrase_end { none } else { name(line, at) })
      else (Kind.word, at + 1)
    phrase_end = no_bed.after_phrase(line, at) else phrase_end
    word = if kind is :word { meaning(line, at) } else { "" }
    tokens.push(Token {
      kind,
      word,
      start: line[at].start,
      end: line[next - 1].end,
      is_capital: line[at].is_capital,
      says_no_bed: at < phrase_end,
    })

    at = next
  }

  tokens
}

// From the first of these tokens to the last.
pub fn range_of(run: [Token]) -> ByteRange {
  ByteRange { start: run[0].start, end: run[run.size - 1].end }
}

// The plain word at this position, or "" if there's something else there or nothing.
pub fn word_at(tokens: [Token], index: Int) -> Str {
  if 0 <= index < tokens.size { tokens[index].word } else { "" }
}

// The plain word before this position, passing over a "the".
pub fn word_before(tokens: [Token], index: Int) -> Str {
  word_at(tokens, words.position_of_lead(index, word_at(tokens, index - 1)))
}

pub fn has_name_after(tokens: [Token], leads: [Str]) -> Bool {
  any at in 1..tokens.size {
    tokens[at].kind is :name and leads.has(word_before(tokens, at))
  }
}

pub fn has_nights(tokens: [Token]) -> Bool { tokens.any(token => token.kind is :nights(_)) }

pub fn has_named_day(tokens: [Token]) -> Bool { tokens.any(token => token.kind is :day(_)) }

pub fn is_travel_word(word: Str) -> Bool { vehicles.has(word) or moves.has(word) }

pub fn ends_sentence(word: Str) -> Bool { word is "." | "!" | "?" }

pub fn is_conjunction(word: Str) -> Bool {
  word is ";" | "then" | "and" | "before" | "after" | "followed" | "but"
}

// A comma, or other punctuation that divides as lightly.
pub fn is_comma(word: Str) -> Bool { word is "," | ":" | "(" | ")" | "-" | "–" | "—" }

pub fn is_divider(word: Str) -> Bool {
  ends_sentence(word) or is_conjunction(word) or is_comma(word)
}

// The word at this position, or a commoner one that means what it does here.
fn meaning(line: [Word], at: Size) -> Str {
  match (words.at(line, at - 1), line[at].lower[..]) {
    ("by", "air") => "plane"
    ("by", "road") => "car"
    ("by", "sea") => "boat"
    ("in", "to") if check_words.has(words.at(line, at - 2)) => "at"
    (before, "into") if check_words.has(before) => "at"
    (_, word) => word
  }
}

// The date, the day or the length that begins here, and the position after it.
fn figure(line: [Word], at: Size) -> (Kind, Size)? {
  // The 1 of "23:15+1 Friday night" or "23:15+1 May 7" goes with the time.
  is_added = words.at(line, at - 1) == "+" and line[at - 1].end == line[at].start
  if is_added
      and dates.is_month_or_weekday(words.at(line, at + 1))
      and line[at].lower is "1" | "2" {
    return none
  }

  if dates.read(line, at) is some(found) { return (:date(found.first, found.last), found.next) }
  if day_names.read(line, at) is some((day, next)) { return (:day(day), next) }
  if lengths.read(line, at) is some(found) {
    return (
      if found.nights is some(nights) { Kind.nights(nights) } else { Kind.vague_length },
      found.next,
    )
  }

  next = try dates.after_unclear(line, at)
  if day_names.is_count_of_something(line, at) { none } else { (:unclear_date, next) }
}

// The name that begins here, and the position after it. A capital alone doesn't make a name, since
// every sentence begins with one.
fn name(line: [Word], at: Size) -> (Kind, Size)? {
  if not is_name_word(line, at) { return none }
  is_inside_name = at > 0 and is_name_word(line, at - 1) and line[at].lower != "hotel"
  if is_inside_name or check_words.has(line[at].lower) { return none }

  next = end_of_name(line, at)
  before = words.at(line, words.position_of_lead(at, words.at(line, at - 1)))
  is_introduced = prepositions.has(before) or leaving_words.has(before)
  is_origin = words.at(line, next) == "to"
    and not before is "with" | "on" | "by" | "via" | "aboard"
    and line[next - 1].lower != "you"  // as in "Thank You to Ann"
  if is_introduced or is_origin or line[at].lower == "hotel" { (:name, next) } else { none }
}

// The position after the name whose first word is here.
pub fn end_of_name(line: [Word], at: Size) -> Size {
  var next = at + 1
  while next_name_word(line, next) is some(last) { next = last + 1 }
  next
}

// Where a name goes on, perhaps after a particle or two. It doesn't in "the Ritz TBC".
fn next_name_word(line: [Word], from: Size) -> Size? {
  if from < line.size and no_bed.after_phrase(line, from) is not none { return none }
  if continues_name(line, from) { return from }
  for at in from..min(from + 3, line.size) {
    if line[at].is_hyphenated or is_name_word(line, at) { return at }
    if not particles.has(line[at].lower) { return none }
  }

  none
}

// Whether it's a word that can't begin a name, but goes on with one, as in Cape May and Only You.
fn continues_name(line: [Word], at: Size) -> Bool {
  word = line.get(at) else return false
  word.is_capital and (word.lower == "you" or dates.is_bare_month(line, at))
}

pub fn is_name_word(line: [Word], at: Size) -> Bool {
  word = line[at].lower
  is_elided = word.starts_with("d'") or word.starts_with("d’")  // as in Côte d'Azur
  (line[at].is_capital or is_elided)
    and not word.bytes.any(byte => byte.is_digit())  // as in a flight's number
    and not (common_words.has(word) or prepositions.has(word) or leaving_words.has(word))
    and not (is_travel_word(word) or dates.is_month_or_weekday(word))
    and figure(line, at) is none
}
