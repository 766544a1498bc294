// Splits a paragraph into words and punctuation.
import unicode

// A word, a number or one mark. `start` and `end` are byte offsets in the paragraph, and
// `is_hyphenated` means that a hyphen joins it to the word before.
pub data Word { lower: Text, start: Size, end: Size, is_capital: Bool, is_hyphenated: Bool }

pub const digits = ascii_set("0123456789")

// A full stop after one of these doesn't end the sentence.
const titles = ["st", "ste", "mt", "ft", "mr", "mrs", "ms", "dr"]

// Nor does one between any of these and a number.
const short_months = [
  "jan", "feb", "mar", "apr", "jun", "jul", "aug", "sep", "sept", "oct", "nov", "dec",
]

// Leaves out spaces, hyphens inside words, the full stops of abbreviations, and [private notes].
pub fn split(paragraph: Str) -> List<Word> {
  chars = unicode.char_indices(paragraph).list()
  var words = List<Word>(), at = 0, is_hyphenated = false
  while at < chars.size {
    (start, char) = chars[at]
    first = at
    at += 1
    if char.is_space() { continue }
    if char == '[' and note_size(paragraph[start..]) is some(size) {
      at = chars.partition_point(each => each.0 < start + size)
      continue
    }

    if words.last() is some(last) and last.end == start {
      is_hyphenated = char == '-'
        and is_word_char(char_at(chars, first - 1))
        and unicode.is_letter(char_at(chars, at))
      if is_hyphenated or char == '.' and is_abbreviation(last, chars[at..]) { continue }
    }

    if is_word_char(char) {
      while at < chars.size and continues_word(chars, at) { at += 1 }
    }

    end = if at < chars.size { chars[at].0 } else { paragraph.size }
    words.push(Word {
      lower: unicode.lower(paragraph[start..end]),
      start,
      end,
      // A script that has no capitals can still name a place.
      is_capital: unicode.is_letter(char) and not unicode.is_lower(char),
      is_hyphenated,
    })

    is_hyphenated = false
  }

  words
}

// The word at this position in lower case, or "" past either end.
pub fn at(words: [Word], index: Int) -> Str {
  if 0 <= index < words.size { words[index].lower } else { "" }
}

// The text without its [private notes].
pub fn without_notes(text: Str) -> Text {
  var kept = "", rest = text
  while first_note(rest) is some((start, end)) {
    kept.add(rest[..start].trim_end())
    rest = rest[end..]
    if rest.decode_char(0) is some((next, _)) and is_word_char(next) { kept.push(' ') }
  }

  kept + rest
}

// The text's [private notes], each with its brackets.
pub fn notes_in(text: Str) -> List<Text> {
  var notes = List<Text>(), rest = text
  while first_note(rest) is some((start, end)) {
    notes.push(rest[start..end])
    rest = rest[end..]
  }

  notes
}

// The byte offsets at which the first note begins and ends.
fn first_note(text: Str) -> (Size, Size)? {
  start = try text.find('[')
  (start, start + try note_size(text[start..]))
}

// The bytes in the note that opens this text. It may have brackets of its own, but if they don't
// pair up it ends at the first ]. A bracket that's never closed is just a mark, so that it can't
// hide the rest of the paragraph.
fn note_size(text: Str) -> Size? {
  var depth = 0
  for at, byte in text.bytes {
    if byte == '[' { depth += 1 }
    if byte == ']' { depth -= 1 }
    if depth == 0 { return at + 1 }
  }

  try text.find(']') + 1
}

fn char_at(chars: [(Size, Char)], index: Int) -> Char {
  if 0 <= index < chars.size { chars[index].1 } else { ' ' }
}

fn is_word_char(char: Char) -> Bool {
  unicode.is_letter(char) or char.is_digit() or unicode.category(char).label.starts_with("M")
}

// An apostrophe can be inside a word, and a time, a price or 3/5/27 is one word.
fn continues_word(chars: [(Size, Char)], index: Size) -> Bool {
  (before, after) = (char_at(chars, index - 1), char_at(chars, index + 1))
  match chars[index].1 {
    '\'' | '’' => unicode.is_letter(after)
    ':' | '.' | ',' | '/' => before.is_digit() and after.is_digit()
    char => is_word_char(char)
  }
}

// `rest` is what follows the full stop.
fn is_abbreviation(word: Word, rest: [(Size, Char)]) -> Bool {
  is_initial = word.lower.size == 1 and word.lower[0].is_letter()
  titles.has(word.lower)
    or short_months.has(word.lower) and char_at(rest, 1).is_digit()
    or is_initial and (unicode.is_letter(char_at(rest, 0)) or unicode.is_lower(char_at(rest, 1)))
    or is_initial and char_at(rest, 0) == ','
    or word.lower == "m" and rest.first_items(3).any(each => each.1 == '+')  // as in 7 a.m. (+1)
}
