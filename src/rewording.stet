// Rewrites a stay's length for F5 and F6.
import ./numbers
import ./words

// Rewrites a length that `lengths.read` has found, in the same style: "Three quiet nights" may
// become "Four quiet nights". Any private notes in it are kept, after the number.
pub fn reworded(typed: Str, nights: Size) -> Text {
  written = words.without_notes(typed)
  notes = words.notes_of(typed).map(note => " {typed[note.start..note.end]}").join("")
  line = words.split(written)
  unit = line[line.size - 1]
  figure = if line[0].lower[0].is_digit() { "{nights}" } else { numbers.in_words(nights) }

  // Without its "another", the stay would be flagged as repeating the one before it.
  count = if line[0].lower == "another" { "another {figure}" } else { figure }
  adjective = if numbers.quantity(line, 0) is some((_, next)) and next + 1 < line.size {
    "{written[line[next].start..line[line.size - 2].end]} "
  } else {
    ""
  }

  rest = if unit.is_hyphenated {
    "-night{notes}"
  } else {
    "{notes} {adjective}{if nights == 1 { "night" } else { "nights" }}"
  }

  if line[0].is_capital { count[..1].upper_ascii() + count[1..] + rest } else { count + rest }
}

// Rewrites "a" or "an" to come before this number, which is said with a vowel if it begins with
// eight, eleven or eighteen.
pub fn article_for(typed: Str, number: Size) -> Text {
  var leading = number
  while leading >= 1000 { leading /= 1000 }
  if leading is 8 | 11 | 18 | 80..=89 | 800..=899 {
    if typed.size == 1 { "{typed}n" } else { typed }
  } else {
    typed[..1]
  }
}
