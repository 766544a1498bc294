// Reads dates as people write them: 3 May, Monday the 3rd of May 2027, May 3, 2027-05-03, 3-6 May.
import time { Date }
import ./calendar { Day, half_year }
import ./tokens
import ./words { Word }

// A date as it was written, which may not exist. Monday is weekday 1.
pub data Written { day: Int, month: time.Month, year: Int? = none, weekday: Int? = none }

// `last` is the end of a range, and `next` is the position of the word that follows.
pub data Found { first: Written, last: Written? = none, next: Size }

pub const weekdays = ["monday", "tuesday", "wednesday", "thursday", "friday", "saturday", "sunday"]

pub const ordinals = [
  "first", "second", "third", "fourth", "fifth", "sixth", "seventh", "eighth", "ninth", "tenth",
  "eleventh", "twelfth", "thirteenth", "fourteenth", "fifteenth", "sixteenth", "seventeenth",
  "eighteenth", "nineteenth", "twentieth", "thirtieth",
]

const time_separators = ascii_set(":.h")

const range_words = ["-", "–", "to", "until", "till"]

// The date, or the range of dates, that begins at this word.
pub fn read(line: [Word], at: Size) -> Found? {
  found = iso_date(line, at) else worded_date(line, at) else return none
  if found.last is none and range_words.has(words.at(line, found.next)) {
    if (iso_date(line, found.next + 1) else worded_date(line, found.next + 1)) is some(second) {
      first = Written {
        ..found.first,
        year: found.first.year else year_before(found.first, second.first),
      }

      return Found { first, last: second.first, next: second.next }
    }
  }

  found
}

// The year that a range's last date gives its first. Two dates that are out of order may be a slip,
// so they're in different years only if that makes the range half a year at most.
fn year_before(first: Written, last: Written) -> Int? {
  year = try last.year
  if first.month - last.month >= 6 { year - 1 } else { year }
}

// The position after the words that begin here, if they look like a date that can't be read for
// sure: 3/5/2027 is in March or in May, and "on the 12th" has no month.
pub fn after_unclear(line: [Word], at: Size) -> Size? {
  (word, has_the) = (line[at].lower, words.at(line, at - 1) == "the")
  lead = words.at(line, if has_the { at - 2 } else { at - 1 })
  is_introduced = lead is "on" | "from" | "until" | "till" | "for" or is_weekday(lead)
  if word[0].is_digit() {
    has_two_stops = word.count(".") == 2 and word.size <= 10  // A phone number is longer.
    if word.count("/") == 2 or has_two_stops or is_run_together(word) { return at + 1 }
    if has_two_hyphens(line, at) { return at + 5 }
    if word.has('/') and (lead == "on" or is_introduced and can_follow_date(line, at + 1)) {
      return at + 1
    }

    // After another word, 9.30 is a time.
    if word.has('.') and lead == "on" and can_follow_date(line, at + 1) { return at + 1 }
  }

  next = try after_ordinal(line, at)
  if words.at(line, next) == "of" and month_at(line, next + 1) is not none { return next + 2 }
  if word[0].is_digit() and lead == "on" and has_the and words.at(line, next) != "floor" {
    return next
  }

  is_day = is_month(lead) and day_of_month(words.at(line, at - 2)) is none
    or is_introduced and (has_the or word[0].is_digit())
  if is_day and can_follow_date(line, next) { next } else { none }
}

// Whether a date could end before this word. None does in "from the 12th century" or "for 1/2 day".
fn can_follow_date(line: [Word], at: Size) -> Bool {
  word = words.at(line, at)
  word is "" | "at" | "in" | "to" | "for" | "from" | "until" | "by" | "with"
    or tokens.is_divider(word)
    or month_at(line, at) is not none
}

// As in 09MAY and 9May27.
fn is_run_together(word: Str) -> Bool {
  name = word.trim_chars(words.digits)
  ["", "st", "nd", "rd", "th"].any(suffix => is_month(name.trim_prefix(suffix)))
}

// As in 9-5-2027.
fn has_two_hyphens(line: [Word], at: Size) -> Bool {
  [day, first, month, second, year] = line[at..].first_items(5) else return false
  first.lower == "-"
    and second.lower == "-"
    and day_of_month(day.lower) is not none
    and day_of_month(month.lower) is not none
    and (day_of_month(year.lower) else year_of(year.lower)) is not none
}

// The position after the "9th" or the "twenty-first" that begins here.
fn after_ordinal(line: [Word], at: Size) -> Size? {
  word = line[at].lower
  if word is "twenty" | "thirty" and ordinals.has(words.at(line, at + 1)) { return at + 2 }
  is_figure = day_of_month(word) is not none and word.to_int() is none
  if is_figure or ordinals.has(word) { at + 1 } else { none }
}

// It may be short, as "Fri" is.
pub fn is_weekday(word: Str) -> Bool { named(weekdays, word) is not none }

fn is_month(word: Str) -> Bool { named(time.month_names, word) is not none }

// The "may" of "room 12 may be noisy" is a verb.
fn month_at(line: [Word], at: Size) -> time.Month? {
  word = try line.get(at)
  is_verb = word.lower == "may" and words.at(line, at + 1) is "be" | "have" | "not"
  if is_verb and not word.is_capital { return none }
  try named(time.month_names, word.lower)
}

// Whether this word is a month that no day, year or second month goes with. In "Cape May 6 June",
// the day has a month of its own.
pub fn is_bare_month(line: [Word], at: Size) -> Bool {
  if month_at(line, at) is none { return false }
  next = line.get(at + 1) else return true
  if month_at(line, at + 2) is not none { return not range_words.has(next.lower) }

  day = if next.lower == "the" and at + 2 < line.size { at + 2 } else { at + 1 }
  read(line, at) is none
    and after_unclear(line, day) is none
    and year_after_date(next.lower) is none
    and not (next.is_hyphenated and month_at(line, at + 1) is not none)
}

pub fn is_month_or_weekday(word: Str) -> Bool {
  weekdays.has(word) or time.month_names.any(name => name.equals_no_case_ascii(word))
}

// As in 09:05, 9.05pm, 09h05, 0905 and 9am.
pub fn is_time_of_day(word: Str) -> Bool {
  figure =
    word.trim_suffix("m").trim_suffix("a").trim_suffix("p").trim_suffix("hrs").trim_suffix("h")
  (hours, minutes) = match figure.split_in(time_separators).list() {
    [first, second] => (first, second)
    [only] if only.size == 4 => (only.first_bytes(2), only.last_bytes(2))
    [only] if word.ends_with("m") => (only, "00")
    else => return false
  }

  hours.to_int() is some(0..=23) and minutes.size == 2 and minutes.to_int() is some(0..=59)
}

spec fn Written.names(self, date: Date) -> Bool {
  date.day == @day and date.month == @month and date.year == (@year else date.year)
}

// With no year, it's the one within half a year of `near`. It's none if there's no such date.
pub fn Written.nearest(self, near: Day) -> Day? {
  claim if result is some(day) {
    @names(Date.from_day_number(day)) and (@year is not none or (day - near).abs() <= half_year)
  }

  claim if @year is some(year) { (result is none) == (Date.of(year, @month, @day) is none) }

  if @year is some(year) { return @in_year(year) }
  around = Date.from_day_number(near).year
  [around + 1, around, around - 1]
    .filter_map(year => @in_year(year))
    .first_where(day => (day - near).abs() <= half_year)
}

// With no year, it's the next one from `today` on. It's none if there's no such date.
pub fn Written.upcoming(self, today: Day) -> Day? {
  if @year is some(year) { return @in_year(year) }
  this_year = Date.from_day_number(today).year
  [this_year, this_year + 1].filter_map(year => @in_year(year)).first_where(day => day >= today)
}

// With no year, it's tried in a leap year.
pub fn Written.may_exist(self) -> Bool { @in_year(@year else 2000) is not none }

pub fn Written.has_wrong_weekday(self, day: Day) -> Bool {
  @weekday is some(weekday) and weekday != Date.from_day_number(day).weekday()
}

fn Written.in_year(self, year: Int) -> Day? {
  Date.of(year, @month, @day).map(date => date.day_number())
}

fn iso_date(line: [Word], at: Size) -> Found? {
  if words.at(line, at + 1) != "-" or words.at(line, at + 3) != "-" { return none }
  year = try year_of(words.at(line, at))
  month = try time.Month.of(try words.at(line, at + 2).to_int())
  day = try day_of_month(words.at(line, at + 4))
  Found { first: Written { day, month, year }, next: at + 5 }
}

fn worded_date(line: [Word], from: Size) -> Found? {
  var at = from
  weekday = named(weekdays, words.at(line, at))
  if weekday is not none {
    at += 1
    skip(line, edit at, ",")
    skip(line, edit at, "the")
  }

  var month = read_month(line, edit at)

  // as in "May the 9th", but not "in May the 2nd week"
  if month is not none
      and words.at(line, from - 1) != "in"
      and words.at(line, at + 1).to_int() is none {
    skip(line, edit at, "the")
  }

  day = try day_of_month(words.at(line, at))
  at += 1
  ends_in_other_month = month is not none and month_at(line, at + 2) is not none
  last_day = if ends_in_other_month { none } else { read_last_day(line, edit at) }
  if month is none {
    skip(line, edit at, "of")
    month = read_month(line, edit at)
  } else if words.at(line, at) is "night" | "nights"
      and not tokens.vehicles.has(words.at(line, at + 1)) {
    return none  // As in "in May 3 nights are enough", but not "May 3 night train".
  }

  year = read_year(line, edit at)
  first = Written { day, month: try month, year, weekday }
  Found {
    first,
    last: last_day.map(last => Written { ..first, day: last, weekday: none }),
    next: at,
  }
}

fn skip(line: [Word], edit at: Size, word: Str) {
  if words.at(line, at) == word { at += 1 }
}

fn read_month(line: [Word], edit at: Size) -> time.Month? {
  month = try month_at(line, at)
  at += 1
  month
}

// The "-6" of "3-6 May". In "May 3 - 2 nights", the second number isn't one.
fn read_last_day(line: [Word], edit at: Size) -> Int? {
  if not range_words.has(words.at(line, at)) or words.at(line, at + 2) is "night" | "nights" {
    return none
  }

  day = try day_of_month(words.at(line, at + 1))
  at += 2
  day
}

fn read_year(line: [Word], edit at: Size) -> Int? {
  position = if words.at(line, at) == "," { at + 1 } else { at }
  year = try year_after_date(words.at(line, position))
  at = position + 1
  year
}

// The number, from 1, of the name that this word is, or that it begins with three letters or more.
fn named(names: [Str], word: Str) -> Int? {
  if word.size < 3 { return none }
  names
    .find_where(name => name.first_bytes(word.size).equals_no_case_ascii(word))
    .map(index => index + 1)
}

// The 1430 of "6 May 1430" is a time, though 2030 would be the year.
fn year_after_date(word: Str) -> Int? {
  if is_time_of_day(word) and not word.starts_with("20") { none } else { year_of(word) }
}

fn year_of(word: Str) -> Int? {
  if word.size == 4 { word.to_int() } else { none }
}

fn day_of_month(word: Str) -> Int? {
  digits = word.trim_suffix("st").trim_suffix("nd").trim_suffix("rd").trim_suffix("th")
  if digits.size <= 2 { digits.to_int() } else { none }
}
