// Reads the name of a day that has no date: on the second day, your last evening, on Tuesday.
import ./dates
import ./words { Word }

pub type Weekday = Int where 1 <= it <= 7  // from Monday

// An afternoon or a night is on the same days as an evening.
pub type Unit = day | full_day | morning | evening | weekday(Weekday)

// A weekday may have no count.
pub type Count = nth(Size) | last | next | uncounted

pub data DayName { count: Count, unit: Unit }

// These make "night" a part of their own name, as in "on the last night train".
const night_services = [
  "train", "sleeper", "flight", "plane", "ferry", "boat", "ship", "crossing", "sailing", "bus",
  "coach",
]

// The name that begins here, and the position after it. As with a date, an "on", a "from" or an
// "until" comes before it, and isn't a part of it.
pub fn read(line: [Word], at: Size) -> (DayName, Size)? {
  (name, next) = counted(line, at) else bare_weekday(line, at) else return none
  after = line.get(next) else return (name, next)
  is_other_thing = after.is_hyphenated
    or after.lower == "of" and name.count is not :uncounted
    or line[next - 1].lower == "night" and night_services.has(after.lower)
  if is_other_thing or name.unit is :weekday(_) and begins_date(line, next - 1) { return none }
  (name, next)
}

// Whether the weekday at this position does, as in "Tuesday 4 May" and "Tuesday the 4th".
fn begins_date(line: [Word], at: Size) -> Bool {
  figure = if words.at(line, at + 1) == "the" { at + 2 } else { at + 1 }
  dates.read(line, at) is not none
    or figure < line.size and dates.after_unclear(line, figure) is not none
}

// Whether this is the figure of "on the 2nd day of the festival", which is no date.
pub fn is_count_of_something(line: [Word], at: Size) -> Bool {
  at > 0 and counted(line, at - 1) is some((_, next)) and words.at(line, next) == "of"
}

// The name in "the next morning", which is one only where it opens a sentence.
pub fn following(first: Str, second: Str, third: Str) -> DayName? {
  if (first, second) is not ("the", "next" | "following") { return none }
  DayName { count: :next, unit: try unit_of(third) }
}

fn counted(line: [Word], at: Size) -> (DayName, Size)? {
  lead = line[at].lower[..]
  if lead != "your" and (words.at(line, at - 1), lead) != ("on", "the") { return none }
  count = try count_of(words.at(line, at + 1))
  if (words.at(line, at + 2), words.at(line, at + 3)) == ("full", "day") {
    return (DayName { count, unit: :full_day }, at + 4)
  }

  word = words.at(line, at + 2)
  (DayName { count, unit: try (unit_of(word) else weekday_of(word)) }, at + 3)
}

fn bare_weekday(line: [Word], at: Size) -> (DayName, Size)? {
  if not words.at(line, at - 1) is "on" | "from" | "until" { return none }
  last = if line[at].lower == "the" { at + 1 } else { at }
  (DayName { count: :uncounted, unit: try weekday_of(words.at(line, last)) }, last + 1)
}

fn count_of(word: Str) -> Count? {
  if word is "last" | "final" { return :last }
  if dates.ordinals[..20].find(word) is some(index) { return :nth(index + 1) }
  if not word.last_bytes(2) is "st" | "nd" | "rd" | "th" { return none }
  :nth(try Size.of(try word[..word.size - 2].to_int()))
}

table unit_of(word: Str) -> Unit? {
  "day"                               => :day
  "morning"                           => :morning
  "afternoon" or "evening" or "night" => :evening
  else                                => none
}

fn weekday_of(word: Str) -> Unit? { :weekday(1 + try dates.weekdays.find(word)) }
