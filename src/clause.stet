// Works out what one clause says, such as "overnight train from Porto to Madrid on 6 May".
part dated_rides

import ./dates { Written }
import ./no_bed
import ./tokens { Token, is_travel_word, leaving_words, word_at }
import ./words

// An outing is there and back in a day, and `other` is any clause that doesn't shape the trip.
pub type Kind = stay | unbooked | journey | leave | arrive | outing | other

// `is_end` means the day of a checkout or an arrival, which any second date is taken for, and
// `is_arrival` one that a journey is said to arrive on. `text` is the date as it was typed.
pub data Dated { date: Written, is_end: Bool, is_arrival: Bool = false, text: Text }

pub data Clause {
  kind: Kind,
  // This is none if the clause gives no length.
  nights: Size?,
  // It gives a number of nights, which "overnight" doesn't.
  has_own_length: Bool,
  // It says "more", "another" or "extra".
  says_more: Bool,
  // The days after leaving that it's said to arrive, by "the next day", "+2" or the like.
  arrives_days_later: Size? = none,
  // The names after "from", "to", "in" and "at".
  origin: Text?,
  destination: Text?,
  place: Text?,
  lodging: Text?,
  goes_home: Bool,
  dates: List<Dated>,
  // It has only names, dates and small words, so it may be a part of the clause beside it.
  is_detail: Bool,
}

pub const booking_words = ["booked", "reserved", "confirmed", "pinned", "fixed"]
pub const arriving_words = ["arrive", "arrives", "arriving", "arrival"]
pub const landing_verbs = ["land", "lands", "landing"]
const starting_words = ["start", "starts", "starting", "begin", "begins", "beginning"]
pub const more_words = ["more", "another", "extra"]

// These can follow "land" when it's a verb, as small words can.
const landing_words = [
  "following", "there", "late", "around", "about", "just", "before", "after", "and", "one", "mid",
  "first", "sometime", "noon", "midday", "midnight",
]

const small_words = [
  "a", "an", "the", "on", "in", "at", "to", "from", "for", "by", "until", "till", "back", "off",
  "out", "set", "home", "take", "catch", "overnight", "night", "red", "stay", "staying", "hotel",
  "check", "checking", "checkout", "is", "be", "already", "we", "you", "trip", "holiday", "morning",
  "afternoon", "evening", "next", "am", "pm", "ending", "up",
]

pub fn read(paragraph: Str, line: [Token]) -> Clause {
  var clause = Clause {
    kind: :other,
    nights: line
      .filter_map(token => if token.kind is :nights(count) { count } else { none })
      .first(),
    has_own_length: line.any(
      token => token.kind is :nights(_) and not is_overnight_stop(paragraph, token)
    ),
    says_more: line.any(token => says_more(paragraph, token)),
    origin: none,
    destination: none,
    place: none,
    lodging: none,
    goes_home: any at in 0..line.size { is_way_home(line, at) },
    dates: [],
    is_detail: line.all(token => is_small(token)),
  }

  for at, token in line {
    if token.kind is :name { clause.add_name(token.text(paragraph), line, at) }
  }

  if clause.is_dated_ride(line) {
    clause.classify_ride(line)
  } else {
    clause.kind = clause.classify(line)
  }

  clause.dates = read_dates(paragraph, line, clause.kind)
  if clause.kind is :journey and clause.nights is none {
    clause.nights = if is_overnight(line) { 1 } else { 0 }
  }

  if clause.kind is :leave and clause.origin is none { clause.origin = clause.place.take() }
  clause
}

// Whether one of its places, or its lodging, was read from this name.
pub fn Clause.names(self, written: Str) -> Bool {
  [@origin, @destination, @place, @lodging].any(
    found => found is some(name) and written.starts_with(name)
  )
}

pub fn Clause.says_only_its_length(self) -> Bool {
  (@origin else @destination else @place else @lodging) is none
    and not @goes_home
    and @dates.is_empty()
}

// A journey still takes the traveler where it goes. Of anything else only the dates are left, as an
// event's.
pub fn Clause.drop_nights(edit self) {
  goes_somewhere = (@origin else @destination) is not none or @goes_home
  if @kind is :journey and goes_somewhere {
    @nights = 0
  } else {
    self = Clause { ..self, kind: :other, nights: none, origin: none, place: none, lodging: none }
  }
}

pub fn has_any(line: [Token], wanted: [Str]) -> Bool { line.any(token => wanted.has(token.word)) }

// Whether the word at this position speaks of arriving, as it doesn't in "the landing beaches".
pub fn is_arrival(line: [Token], at: Size) -> Bool {
  if not landing_verbs.has(line[at].word) { return arriving_words.has(line[at].word) }
  if word_at(line, at - 1) is "by" | "the" | "a" | "of" { return false }
  next = line.get(at + 1) else return true

  // as in "landing Narita next day"
  has_time_soon =
    word_at(line, at + 2) is "next" | "following" or line.get(at + 2)?.kind is some(:date(..))

  // as in "landing Narita" and "Land Narita at 07:15"
  has_place = next.is_capital
    and (not line[at].is_capital
      or line[at].word == "land"
        and not next.word is "rover" | "cruiser" | "tour"
        and (word_at(line, at + 2) is "on" | "at" | "the"
          or line.get(at + 2)?.days_later is not none))
  is_small(next)
    or landing_words.has(next.word)
    or next.word.ends_with("ly")
    or has_time_soon
    or has_place
}

// Whether this is the length in "overnight in Vigo".
pub fn is_overnight_stop(paragraph: Str, token: Token) -> Bool {
  token.kind is :nights(_) and token.text(paragraph).equals_no_case_ascii("overnight")
}

// Whether it could be in a clause that only adds detail to another.
pub fn is_small(token: Token) -> Bool {
  if token.kind is not :word { return token.kind is not :nights(_) }
  word = token.word[..]
  small_words.has(word)
    or booking_words.has(word)
    or arriving_words.has(word)
    or starting_words.has(word)
    or no_bed.single_words.has(word)
    or leaving_words.has(word) and word != "leaves"
    or is_travel_word(word)
    or word.size == 1
    or word.bytes.any(byte => byte.is_digit())
    or word is "–" | "—"
}

// The place that a name is in. A bare "Airport" doesn't say.
pub fn place_name(written: Str) -> Str? {
  name = written.trim_suffix(" Airport").trim_suffix(" Station")
  if name is "Airport" | "Station" { none } else { name }
}

// The first name in each role is the one that counts.
fn Clause.add_name(edit self, written: Str, line: [Token], at: Size) {
  lead = words.position_of_lead(at, word_at(line, at - 1))
  before = word_at(line, lead)
  name = place_name(written) else return

  // as in "head to the Prado"
  is_sight = lead == at - 2 and word_at(line, lead - 1) is "go" | "head"
  if is_sight { return }

  is_bound_for =
    before == "for" and (has_any(line, leaving_words) or has_any(line, ["sail", "sails"]))
  if name.starts_with("Hotel") or name.ends_with("Hotel") or before == "at" {
    @lodging = @lodging else written
  } else if before is "in" | "near" or word_at(line, lead - 1) is "close" | "next" {
    @place = @place else name
  } else if before is "to" | "into" or is_bound_for {
    @destination = @destination else name
  } else if before != "for" {
    @origin = @origin else name
  }
}

fn Clause.classify(self, line: [Token]) -> Kind {
  has_date = line.any(token => token.kind is :date(..))
  has_goal = @destination is not none or @goes_home
  travels = line.any(token => is_travel_word(token.word))
  leaves = has_any(line, leaving_words)
  if @nights is not none {
    if has_goal and travels or is_aboard(line) { return :journey }
    return if has_any(line, no_bed.single_words) { :unbooked } else { :stay }
  }

  if is_outing(line) { return :outing }
  if has_goal and (travels or leaves or @is_detail or is_overnight(line)) { return :journey }
  if @is_detail and is_night_ride(line) { return :journey }

  has_end = line.any(token => token.kind is :date(_, some(_)))
    or has_date and has_any(line, ["until", "till"])
  is_lodged =
    has_any(line, ["stay", "staying"]) or @is_detail and (@place else @lodging) is not none
  if has_end and is_lodged { return :stay }

  is_about_trip = @is_detail or has_any(line, ["trip", "holiday", "vacation", "honeymoon"])
  starts = is_about_trip and has_any(line, starting_words) and (has_date or @place is not none)
  if starts or leaves and (has_date or @origin is not none) { return :leave }
  if has_any(line, arriving_words) and (@place is not none or @is_detail and has_date) {
    return :arrive
  }

  // A date by itself says that the trip goes on from that day.
  is_ride = travels and tokens.has_named_day(line)
  is_bare = @is_detail and not is_ride and (@place else @lodging) is none
  if is_bare and has_date { :leave } else { :other }
}

// Whether it's a night on the way, though to nowhere. "Overnight train, on Thursday" is one before
// its day is named, but "on Tuesday, a night cruise" is only something to do.
fn is_night_ride(line: [Token]) -> Bool {
  end = if line.find_where(token => token.kind is :day(_)) is some(day) {
    line[..day].find_last_where(token => tokens.is_comma(token.word)) else 0
  } else {
    line.size
  }

  line[..end].any(token => is_travel_word(token.word)) and is_overnight(line[..end])
}

pub fn read_dates(paragraph: Str, line: [Token], kind: Kind) -> List<Dated> {
  var found = List<Dated>(), is_end = false
  for at, token in line {
    if is_end_cue(token.word, kind) { is_end = true }
    if is_start_cue(token.word, kind) { is_end = false }
    :date(first, last) = token.kind else continue
    text = token.text(paragraph)

    if kind is :stay | :unbooked and last is none and runs_up_to(line, at) { is_end = true }

    // A journey leaves on the first date of a range, whatever comes before it.
    if kind is :journey and last is not none { is_end = false }
    found.push(Dated { date: first, is_end, text })
    if last is some(date) { found.push(Dated { date, is_end: true, text }) }
    is_end = true
  }

  found
}

// One arrives at the end of a journey and at the start of a stay, and leaves the other way round.
fn is_end_cue(word: Str, kind: Kind) -> Bool {
  match kind {
    :journey => arriving_words.has(word)
    :stay | :unbooked =>
      leaving_words.has(word) or word is "until" | "till" | "ending" | "checkout" | "out"
    :leave | :arrive | :outing | :other => false
  }
}

// Whether the date at this position is that of "two nights to 8 May", and not "pinned to 8 May".
fn runs_up_to(line: [Token], at: Size) -> Bool {
  verb = word_at(line, at - 2)
  word_at(line, at - 1) == "to"
    and not (booking_words.has(verb) or verb is "moved" | "changed" | "postponed")
}

fn is_start_cue(word: Str, kind: Kind) -> Bool {
  word == "from"
    or if kind is :journey { leaving_words.has(word) } else { arriving_words.has(word) }
}

// The word may be inside a length, as it is in "two more nights".
fn says_more(paragraph: Str, token: Token) -> Bool {
  if token.kind is not :nights(_) { return more_words.has(token.word) }
  words.split(token.text(paragraph)).any(word => more_words.has(word.lower))
}

fn is_way_home(line: [Token], at: Size) -> Bool {
  before = word_at(line, at - 1)
  line[at].word == "home" and (at == 0 or before is "to" | "back" | "for" or is_travel_word(before))
}

pub fn is_overnight(line: [Token]) -> Bool {
  has_any(line, ["overnight", "sleeper", "sleep", "couchette"])
    or has_pair(line, ["red"], ["eye"])
    or has_pair(line, ["night"], tokens.vehicles)
}

// As in "two nights on the train" and "a night at sea".
fn is_aboard(line: [Token]) -> Bool {
  at = line.find_where(token => token.kind is :nights(_)) else return false
  next = (word_at(line, at + 1), word_at(line, at + 2))
  next is ("aboard", _) | ("on", "board") | ("at", "sea")
    or tokens.vehicles.has(next.0)
    or next is ("on", "the" | "a") and has_any(line[at..].first_items(5), tokens.vehicles)
}

fn is_outing(line: [Token]) -> Bool {
  has_any(line, ["excursion", "outing"])
    or has_pair(line, ["day"], ["trip", "trips", "tour", "return", "out"])
    or has_pair(line, ["and"], ["back"])
    or (any at in 1..line.size {
      line[at].word is "trip" | "tour" | "out"
        and line[at - 1].kind is :day(name)
        and name.unit is :day
    })
    or any at in 0..line.size {
      line[at..].first_items(3).map(token => token.word) == ["for", "the", "day"]
    }
}

pub fn has_pair(line: [Token], firsts: [Str], seconds: [Str]) -> Bool {
  any at in 1..line.size { firsts.has(line[at - 1].word) and seconds.has(line[at].word) }
}
