// Splits a paragraph into words and punctuation.
import unicode

// A word, a number or one character of punctuation. `start` and `end` are byte offsets in the
// paragraph, and `is_hyphenated` means that a hyphen joins it to the word before.
pub data Word { lower: Text, start: Size, end: Size, is_capital: Bool, is_hyphenated: Bool }

// A [private note], by its byte offsets.
pub data Note { start: Size, end: Size, is_closed: Bool }

pub const digits = ascii_set("0123456789")

// A full stop after one of these doesn't end the sentence.
const titles = ["st", "ste", "mt", "ft", "mr", "mrs", "ms", "dr"]

// Nor does one between any of these and a number.
const short_months = [
  "jan", "feb", "mar", "apr", "jun", "jul", "aug", "sep", "sept", "oct", "nov", "dec",
]

// Leaves out spaces, hyphens inside words, the full stops of abbreviations, and [private notes].
pub fn split(paragraph: Str) -> List<Word> {
  chars = chars_outside_notes(paragraph)
  var words = List<Word>(), at = 0, is_hyphenated = false
  while at < chars.size {
    (start, char) = chars[at]
    first = at
    at += 1
    if char.is_space() { continue }

    if words.last() is some(last) and last.end == start {
      is_hyphenated = char == '-'
        and is_word_char(char_at(chars, first - 1))
        and unicode.is_letter(char_at(chars, at))
      if is_hyphenated or char == '.' and is_abbreviation(last, chars[at..]) { continue }
    }

    if is_word_char(char) {
      while at < chars.size and continues_word(chars, at) { at += 1 }
    }

    end = if at < chars.size { chars[at].0 } else { paragraph.size }
    words.push(Word {
      lower: unicode.lower(paragraph[start..end]),
      start,
      end,
      // A script that has no capitals can still name a place.
      is_capital: unicode.is_letter(char) and not unicode.is_lower(char),
      is_hyphenated,
    })

    is_hyphenated = false
  }

  words
}

// The word at this position in lower case, or "" past either end.
pub fn at(words: [Word], index: Int) -> Str {
  if 0 <= index < words.size { words[index].lower } else { "" }
}

// The position of the word that leads into the one at `index`, passing over a "the", as "at" does
// in "at the Ritz". `previous` is the word straight before it, so this serves for tokens too.
pub fn position_of_lead(index: Int, previous: Str) -> Int {
  if previous == "the" { index - 2 } else { index - 1 }
}

// The text without its [private notes].
pub fn without_notes(text: Str) -> Text {
  var kept = "", from = 0
  for note in notes_of(text) {
    kept.add(text[from..note.start].trim_end())
    from = note.end
    if text.decode_char(from) is some((next, _)) and is_word_char(next) { kept.push(' ') }
  }

  kept + text[from..]
}

// The text's [private notes], in order. A note may have line breaks and brackets of its own. One
// that's never closed ends with its line, so that it can't hide the rest of the trip.
pub fn notes_of(text: Str) -> List<Note> {
  var notes = List<Note>()
  for (start, close) in brackets_of(text) {
    if edit notes.last() is some(last) and start < last.end {
      // A pair that opens in an unclosed note may close on a later line.
      last.end = max(last.end, close else start)
    } else {
      end = close else (start + text[start..].find_or_end('\n'))
      notes.push(Note { start, end, is_closed: close is not none })
    }
  }

  notes
}

// Whether one of its notes is the mark [ok], which says that its words are as they're meant.
pub fn has_ok(text: Str) -> Bool {
  notes_of(text).any(note => is_ok(text[note.start..note.end]))
}

// The offset of what follows any notes that open the text, and the spaces after them.
pub fn after_notes(text: Str) -> Size {
  if not text.starts_with("[") { return 0 }
  var at = 0
  for note in notes_of(text) {
    if note.start > at { break }
    at = text.size - text[note.end..].trim_start().size
  }

  at
}

fn is_ok(note: Str) -> Bool {
  inside = note.strip_prefix("[")?.strip_suffix("]") else return false
  unicode.trim(inside).equals_no_case_ascii("ok")
}

// The offset of each [, and the one after the ] that pairs with it.
fn brackets_of(text: Str) -> List<(Size, Size?)> {
  var brackets = List<(Size, Size?)>(), open = List<Size>()
  for at, byte in text.bytes {
    if byte == '[' {
      open.push(brackets.size)
      brackets.push((at, none))
    } else if byte == ']' and open.pop() is some(index) {
      brackets[index].1 = at + 1
    }
  }

  brackets
}

// Each character and its offset. A note and the spaces around it are one space, so that the words
// on each side read as they would without it.
fn chars_outside_notes(text: Str) -> List<(Size, Char)> {
  notes = notes_of(text)
  var chars = List<(Size, Char)>(), next = 0, is_hidden = false
  for (offset, char) in unicode.char_indices(text) {
    if next < notes.size and notes[next].end <= offset { next += 1 }
    is_hidden = next < notes.size and notes[next].start <= offset or is_hidden and char == ' '
    if not is_hidden {
      chars.push((offset, char))
    } else if char_at(chars, chars.size - 1) != ' ' {
      chars.push((offset, ' '))
    }
  }

  chars
}

fn char_at(chars: [(Size, Char)], index: Int) -> Char {
  if 0 <= index < chars.size { chars[index].1 } else { ' ' }
}

fn is_word_char(char: Char) -> Bool {
  unicode.is_letter(char) or char.is_digit() or unicode.category(char).label.starts_with("M")
}

// An apostrophe can be inside a word, and a time, a price or 3/5/27 is one word.
fn continues_word(chars: [(Size, Char)], index: Size) -> Bool {
  (before, after) = (char_at(chars, index - 1), char_at(chars, index + 1))
  match chars[index].1 {
    '\'' | '’' => unicode.is_letter(after)
    ':' | '.' | ',' | '/' => before.is_digit() and after.is_digit()
    char => is_word_char(char)
  }
}

// `rest` is what follows the full stop.
fn is_abbreviation(word: Word, rest: [(Size, Char)]) -> Bool {
  is_initial = word.lower.size == 1 and word.lower[0].is_letter()
  titles.has(word.lower)
    or short_months.has(word.lower) and char_at(rest, 1).is_digit()
    or is_initial and (unicode.is_letter(char_at(rest, 0)) or unicode.is_lower(char_at(rest, 1)))
    or is_initial and char_at(rest, 0) == ','
    or word.lower == "m" and rest.first_items(3).any(each => each.1 == '+')  // as in 7 a.m. (+1)
    or word.lower == "m" and char_at(rest, 0) is '-' | '–' and char_at(rest, 1).is_digit()
    or word.lower is "dep" | "arr" and starts_with_time(rest)
}

// As " 13:20" and " 1320" do, and " 13 May" doesn't.
fn starts_with_time(rest: [(Size, Char)]) -> Bool {
  char_at(rest, 1).is_digit() and any at in 2..4 {
    char_at(rest, at) is '0'..='9' | ':' | '.' and char_at(rest, at + 1).is_digit()
  }
}
