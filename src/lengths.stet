// Reads how long something lasts: three nights, 2 more nights, a week, overnight in.
import ./dates
import ./numbers
import ./tokens
import ./words { Word }

// `nights` is none if the words don't give one number of nights, as "a few days" doesn't. `next` is
// the position of the word that follows.
pub data Found { nights: Size?, next: Size }

// Words that show, before a length or after it, that it's about where the traveler sleeps.
const leading_cues = ["for", "stay", "staying", "spend", "spending", "another"]

const trailing_cues = [
  "in", "at", "on", "aboard", "there", "here", "stay", "stop", "stopover", "unbooked", "tbc", "tba",
]

// Words that point back at nights which are already counted, or that make a length into a rate.
const pointers = ["first", "last", "final", "those", "these", "all"]
const rates = ["once", "twice", "times", "euros", "pounds", "dollars", "€", "days", "nights"]

// After one of these a length says when or how often, as in "six weeks before" and "7 days a week".
const relations = [
  "before", "after", "ago", "earlier", "prior", "ahead", "beforehand", "a", "per", "each", "every",
]

// Words that can't be the adjective in "three quiet nights".
const joiners = ["a", "and", "at", "by", "for", "in", "of", "on", "or", "per", "the", "to"]

// With the ways to travel, these make "night" a part of another thing's name, as in "night tour".
const night_things = [
  "out", "off", "tour", "walk", "stroll", "hike", "trek", "ride", "trip", "journey", "transfer",
  "travel", "service", "departure", "excursion", "outing", "visit", "safari", "dive", "swim",
  "market", "bazaar", "show", "concert", "performance", "party", "club", "bar", "life",
  "cap", "snack", "sky", "view", "porter", "tram", "taxi", "time",
]

// A word may come before one of these, as in "night kayak tour", unless it's one of the links.
const outings = ["tour", "walk", "safari", "cruise", "drive", "ride", "trip"]
const links = ["with", "without", "including", "includes", "plus", "after", "until", "pre", "post"]

// These go by numbers, as in "the 22 night bus".
const services = ["bus", "tram", "train", "flight"]

// A number after one of these is a name or a time, as in "Terminal 1 Friday night".
const labels = ["terminal", "gate", "platform", "at"]

// A count and the word that may be its unit, by their positions. In "two more quiet nights",
// `start` is at "two", `next` at "more" and `unit` at "nights".
type Counted { line: [Word], count: Size?, start: Size, next: Size, unit: Size }

fn Counted.word(self, at: Int) -> Str { words.at(@line, at) }
fn Counted.before(self) -> Str { @word(@start - 1) }
fn Counted.after(self) -> Str { @word(@unit + 1) }

// The length that begins at this word, if it's meant as a part of the trip.
pub fn read(line: [Word], at: Size) -> Found? {
  if with_no_count(line, at) is some(found) { return found }
  (count, next) = try numbers.quantity(line, at)

  // "And two in Lisbon" leaves its unit unsaid.
  if words.at(line, at - 1) is "and" | "then" and words.at(line, next) == "in" {
    return Found { nights: none, next }
  }

  counted = Counted { line, count, start: at, next, unit: position_of_unit(line, next) }

  // The number is of guests in "dinner for two each night", and is an hour in "at 8 Friday night".
  says_how_often = counted.word(counted.unit - 1) is "each" | "every"
  if says_how_often or is_after_hour(line, next) { return none }
  with_unit(counted) else doubtful(line, at, next)
}

// The lengths that don't begin with a count as a word of its own.
fn with_no_count(line: [Word], at: Size) -> Found? {
  (before, after) = (words.at(line, at - 1), words.at(line, at + 1))
  (one_night, the_night) = (Found { nights: 1, next: at + 1 }, Found { nights: 1, next: at + 2 })
  vague = Found { nights: none, next: at + 1 }
  match line[at].lower[..] {
    // "Overnight in Évora" and "stay overnight", but not "fly overnight on 6 May".
    "overnight" if trailing_cues.has(after) and after != "on" or before is "stay" | "staying" =>
      one_night

    // "Night in Vigo" opens its clause, as that of "fado at night in Alfama" doesn't.
    "night" if after == "in" and before is "" | "." | "," | "then" => one_night

    // "Spend the night at the airport", but not "tickets for the night train".
    "the" if after == "night" and leading_cues.has(before) and ends_a_stay(line, at + 2) =>
      the_night

    // "A weekend in Paris" doesn't say how many nights. "Those nights in Porto" are counted
    // already, and "at 8 Friday nights in Alfama" are no stay.
    "nights" | "weekend"
      if after == "in"
        and not (pointers.has(before) or before == "the" or is_after_hour(line, at - 1)) => vague

    // "3nights" lacks its space.
    word if word[0].is_digit() and word.trim_chars(words.digits) is "nights" | "nts" => vague
    else => none
  }
}

// Whether this is the weekday of "at 8 Friday night" or "at 8 or 9 Friday night".
fn is_after_hour(line: [Word], at: Int) -> Bool {
  dates.is_weekday(words.at(line, at)) and any hour in max(at - 5, 1)..at {
    line[hour - 1].lower == "at"
      and numbers.number(line, hour) is not none
      and numbers.quantity(line, hour)?.1 == at
  }
}

fn with_unit(counted: Counted) -> Found? {
  nights_each = match counted.word(counted.unit) {
    "nights" => 1
    "night" if counted.is_night_of_stay() => 1
    "night's" | "night’s" if counted.is_single() => 1  // as in "another night's stay"
    "week" | "weeks" if counted.has_cue() or counted.line[counted.unit].is_hyphenated => 7
    "fortnight" | "fortnights" if counted.has_cue() => 14
    "days" | "weeks" | "month" | "months" if counted.takes_time_but_no_nights() => none
    else => return none
  }

  if counted.adds_no_nights() { return none }
  Found {
    nights: if counted.is_inexact() { none } else { times(counted.count, nights_each) },
    next: counted.unit + 1,
  }
}

// Whether it's a rate, as in "£90 a night", a time, as in "at 10 next night", or nights that are
// counted already, as in "the first two nights include dinner". "The last two nights in Rome" say
// where they are, so they're a stay.
fn Counted.adds_no_nights(self) -> Bool {
  is_time = @before() == "at" and @word(@next) is "next" | "following" and @word(@unit) == "night"
  points_back = pointers.has(@before()) and not @after() is "in" | "at"
  is_rate(@line, @start, @after()) or is_time or points_back
}

// Whether the words around it show that it's where the traveler sleeps, as in "for a week", "a week
// in Crete" and "Crete. A week." Weeks need that, since they measure much else.
fn Counted.has_cue(self) -> Bool {
  stands_alone = @before() is "" | "." | "," | ":" | "(" and @after() is "" | "." | "," | ")"
  (leading_cues.has(@before()) or trailing_cues.has(@after()) or stands_alone)
    and not @after() is "later" | "ago"  // as in "booked for a week later"
}

// "Three days in Porto" and "two weeks later" take time, but don't say how many nights. In "for 4
// days and 3 nights", the nights do.
fn Counted.takes_time_but_no_nights(self) -> Bool {
  @has_cue() and @after() != "and" or @after() == "later"
}

// Whether a unit of "night", with no "s", is spent in a bed or on the way. It is in "two-night
// ferry", "a night in Évora", "one night out" and "another night with breakfast", but not in "a
// night out" or "another night tour".
fn Counted.is_night_of_stay(self) -> Bool {
  follows_count = @unit == @next
  @line[@unit].is_hyphenated
    or ends_a_stay(@line, @unit + 1)
    or follows_count and @word(@start) is "one" | "1"
    or @is_single() and not is_night_thing(@line, @unit + 1)
    or follows_count and @lacks_only_a_hyphen()
}

// Whether it's plainly one night, by "one", "1", "another" or "an extra", as "a night" isn't. Nor
// are "a table for one that night" and "Terminal 1 Friday night".
fn Counted.is_single(self) -> Bool {
  @count == 1
    and (@word(@start) is "one" | "1" | "another" or @word(@next) == "extra")
    and not @word(@unit - 1) is "each" | "every" | "that" | "this"
    and not (@word(@start) == "1" and labels.has(@before()))
}

// Whether its "night" is that of "7 night cruise", and not of "two night tours", "the 22 night bus"
// or "day 4 night train".
fn Counted.lacks_only_a_hyphen(self) -> Bool {
  (before, thing) = (@before(), @after())
  is_service = @word(@start)[0].is_digit()
    and (services.has(before) or before == "the" and services.has(thing))
  is_plural = thing.ends_with("s") and thing != "bus" and not @line[@unit + 1].is_capital
    or outings.any(outing => @word(@unit + 2) == "{outing}s")
  @count is some(2..=99) and not (is_service or is_plural or labels.has(before) or before == "day")
}

// Whether its count doesn't give all of its nights, as in "a few nights", "half a week", "a half
// week", "a week and a half" and "two nights each in Porto and Lisbon".
fn Counted.is_inexact(self) -> Bool {
  is_vague = @word(@start) == "a" and @next == @start + 1 and @word(@unit).ends_with("s")
  is_vague
    or @before() == "half"
    or @word(@unit - 1) == "half"
    or (@after(), @word(@unit + 2), @word(@unit + 3)) is ("and", "a", "half")
      | ("each", "in" | "at", _)
}

// A count ends at `next`. A "more" or an "extra" may follow it, and so may a describing word, as in
// "an extra quiet night".
fn position_of_unit(line: [Word], next: Size) -> Size {
  is_added = words.at(line, next) == "extra"
    or words.at(line, next) == "more" and words.at(line, next - 1) != "a"
  if is_added and words.at(line, after_description(line, next + 1)).starts_with("night") {
    after_description(line, next + 1)
  } else {
    after_description(line, next)
  }
}

// The position after the describing word that's here, if there is one. It may have hyphens.
fn after_description(line: [Word], at: Size) -> Size {
  if numbers.is_rating(line, at) { return at + 2 }
  if is_unit(words.at(line, at)) or not is_adjective(words.at(line, at)) { return at }

  // The unit is a part of "late-night", but not of "two-more-night" or "half-week".
  stops_at_unit = line[at].is_hyphenated or line[at].lower is "half" | "extra"
  var next = at + 1
  while line.get(next) is some(word) and word.is_hyphenated {
    if stops_at_unit and is_unit(word.lower) { break }
    next += 1
  }

  next
}

// Words that may be meant as a stay, in a form that isn't counted: "three very quiet nights" and "a
// week relaxing in Crete". Their count is between `start` and `next`.
fn doubtful(line: [Word], start: Size, next: Size) -> Found? {
  at = try position_of_distant_unit(line, next)
  (before, after) = (words.at(line, start - 1), words.at(line, at + 1))
  if is_rate(line, start, after) or pointers.has(before) or labels.has(before) { return none }

  rest = line[at + 1..].first_items(5).split_where(word => tokens.is_divider(word.lower)).first()
  names_a_place = rest is some(tail) and any index in 1..tail.size {
    tail[index - 1].lower is "in" | "at" and tail[index].is_capital
  }

  is_led = tokens.is_divider(before) or before is "" | "enjoy" or leading_cues.has(before)
  is_time_spent =
    (is_led or names_a_place) and not relations.has(after) and words.at(line, at + 2) != "notice"
  is_doubtful = match line[at].lower[..] {
    "nights" | "nts" => not line[start].lower is "a" | "an"
    "night" => is_time_spent
      and (links.has(after) or after == "under" or line.get(at + 1)?.is_capital is some(true))
      and not is_night_thing(line, at + 1)
    "night's" | "night’s" => is_time_spent and after == "stay"
    "day" => false
    // In "4 days and 3 nights", the nights are counted.
    "days" if after is "and" | "/" and words.at(line, at + 3).starts_with("night") => false
    else => is_time_spent
  }

  if is_doubtful { Found { nights: none, next: at + 1 } } else { none }
}

// The unit after a count and up to three describing words, as in "three long, lazy nights".
fn position_of_distant_unit(line: [Word], next: Size) -> Size? {
  var at = next
  for _ in 0..=3 {
    word = words.at(line, at)
    if is_unit(word) or word is "nts" | "week's" | "week’s" { return at }
    if after_description(line, at) == at or rules_out_a_length(word) { return none }
    at = after_description(line, at)
    if words.at(line, at) is "," | "and" and not is_unit(words.at(line, at + 1)) { at += 1 }
  }

  none
}

// As in "two bars open most nights" and "two buses run Friday nights".
fn rules_out_a_length(word: Str) -> Bool {
  word is "most" | "many" | "some" | "each" | "every"
    or dates.weekdays.has(word)
    or tokens.is_travel_word(word)
}

// As in "£90 a night" and "twice a week". `after` is the word that follows the length.
fn is_rate(line: [Word], start: Size, after: Str) -> Bool {
  before = words.at(line, start - 1)
  is_price = before.bytes.any(byte => byte.is_digit())
    and (words.at(line, start - 2) is "£" | "€" | "$" or not after is "in" | "at")
  line[start].lower == "a" and (rates.has(before) or is_price)
}

fn times(count: Size?, nights_each: Int?) -> Size? {
  Size.of(try (try count).checked_mul(try nights_each))
}

// Whether what's at this position can follow the "night" of a stay, as "train" and "out" can't.
fn ends_a_stay(line: [Word], at: Size) -> Bool {
  word = words.at(line, at)
  trailing_cues.has(word)
    or word is "" | "." | "," | ";" | ")" | "then" | "and" | "before" | "to" | "from" | "near"
}

// Whether what's at this position makes the "night" before it a train, a tour or the like.
fn is_night_thing(line: [Word], at: Size) -> Bool {
  word = words.at(line, at)
  night_things.has(word)
    or tokens.vehicles.has(word)
    or outings.has(words.at(line, at + 1)) and is_adjective(word) and not links.has(word)
}

fn is_unit(word: Str) -> Bool {
  word.trim_suffix("s") is "night" | "night'" | "night’" | "week" | "fortnight" | "day" | "month"
}

fn is_adjective(word: Str) -> Bool {
  word.size > 1
    and word[0].is_letter()
    and not joiners.has(word)
    and numbers.number_word(word) is none
}
