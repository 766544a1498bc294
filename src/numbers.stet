// Reads and writes the count in a length: three, 21, a couple of, 2-3.
import ./dates
import ./tokens { Token }
import ./words { Word }

const small_numbers = [
  "zero", "one", "two", "three", "four", "five", "six", "seven", "eight", "nine", "ten", "eleven",
  "twelve", "thirteen", "fourteen", "fifteen", "sixteen", "seventeen", "eighteen", "nineteen",
]

const tens = ["twenty", "thirty", "forty", "fifty", "sixty", "seventy", "eighty", "ninety"]

// A count, which is none if it's vague, and the position after it.
pub fn quantity(line: [Word], at: Size) -> (Size?, Size)? {
  (word, after) = (line[at].lower, words.at(line, at + 1))
  if word == "a" and after == "couple" and words.at(line, at + 2) == "of" { return (2, at + 3) }
  if word is "hundred" | "thousand" {
    rest = if after == "and" { at + 2 } else { at + 1 }
    return (none, number(line, rest).map(found => found.1) else rest)
  }

  if word is "few" | "several" | "some" | "dozen" { return (none, at + 1) }
  if word is "a" | "an" | "another" { return (1, at + 1) }

  (count, next) = try number(line, at)
  is_range = words.at(line, next) is "or" | "to"
    or words.at(line, next) is "-" | "–" and line[next].start == line[at].end
  if is_range and number(line, next + 1) is some((_, end)) { return (none, end) }
  (count, next)
}

// The count is none for 2.5, and for a number too large to hold.
pub fn number(line: [Word], at: Size) -> (Size?, Size)? {
  if is_rating(line, at) { return none }
  word = words.at(line, at)
  if word.size > 0
      and word.bytes.all(byte => byte.is_digit() or byte is ',' | '.')
      and word[0].is_digit() {
    return (whole_number(word), at + 1)
  }

  value = try number_word(word)
  if value >= 20
      and number_word(words.at(line, at + 1)) is some(units)
      and 1 <= units <= 9
      and not is_rating(line, at + 1) {
    return (value + units, at + 2)
  }

  (value, at + 1)
}

fn whole_number(word: Str) -> Size? { Size.of(try word.to_int()) }

pub fn number_word(word: Str) -> Size? {
  small_numbers.find(word) else tens.find(word).map(index => 20 + 10 * index)
}

// Whether these are a count and nothing else, as "three" and "2-3" are, and "7.30" isn't.
pub fn is_count(run: [Token]) -> Bool {
  if run.is_empty() or run.any(token => token.kind is not :word) { return false }
  line = run.map(token => Word {
    lower: token.word,
    start: token.start,
    end: token.end,
    is_capital: token.is_capital,
    is_hyphenated: false,
  })

  quantity(line, 0)?.1 == line.size and not dates.is_time_of_day(line[0].lower)
}

// As in "five-star" and "4*", whose number isn't a count.
pub fn is_rating(line: [Word], at: Size) -> Bool {
  word = words.at(line, at)
  words.at(line, at + 1) is "star" | "*" and (word.to_int() else number_word(word)) is some(1..=7)
}

pub fn in_words(number: Size) -> Text {
  if number < 20 { return small_numbers[number] }
  if number >= 100 { return "{number}" }
  if number % 10 == 0 {
    tens[number / 10 - 2]
  } else {
    "{tens[number / 10 - 2]}-{small_numbers[number % 10]}"
  }
}
