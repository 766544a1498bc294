// Finds the places that only a whole clause shows, once it's known what kind of step it is.
import ./clause { Clause, place_name }
import ./dates
import ./no_bed
import ./prose { Tag }
import ./tokens { ByteRange, Token, word_at, word_before }
import ./words { Word }

// Each is split into words as a paragraph is. "And" ends a clause, which leaves "bed" by itself.
const board_terms = [
  "b & b", "bed & breakfast", "half board", "full board", "all inclusive", "room only",
  "self catering", "self catered", "half pension", "full pension", "demi pension", "b", "bb", "bnb",
  "dbb", "hb", "fb", "ai", "ro", "sc", "bed", "breakfast", "dinner", "accommodation", "basis",
]

// These can follow a length or a place with a capital, and aren't a part of a name.
const remarks = [
  "stay", "staying", "until", "till", "check", "checking", "checkout", "board", "only", "total",
  "there", "here", "request", "airbnb", "mon", "tue", "wed", "thu", "fri", "sat",
]

// What follows one of these isn't about where the stay is.
const asides = ["with", "include", "includes", "including", "for"]

// Where "catch the ferry at Santander to Plymouth" leaves from. It's none if the journey says
// "from".
pub fn boarding(paragraph: Str, line: [Token], said: Clause) -> Text? {
  if said.kind is not :journey { return none }
  if tokens.has_name_after(line, ["from"]) or tokens.has_name_after(line, tokens.leaving_words) {
    return none
  }

  if boarded_at(paragraph, line) is some(name) { return name }

  // A detail that was joined on, as in "at the Ritz, train to Madrid", isn't the journey's own.
  goal = try position_of_goal(paragraph, line, said)
  var own = List<Token>()
  for run in line[..=goal].split_where(token => tokens.is_divider(token.word)) {
    if run.any(token => tokens.is_travel_word(token.word) or token == line[goal]) {
      own.extend(run)
    }
  }

  // as in "in Lisbon, board the train to Madrid"
  says_board = any at in 0..own.size { is_board_verb(own, at) }
  name_after(paragraph, if says_board { line[..goal] } else { own[..] }, "in")
    else name_after(paragraph, own, "at")
}

// The place in "boarding in Lisbon" or "board the ferry at Santander", with or without a goal.
pub fn boarded_at(paragraph: Str, line: [Token]) -> Text? {
  for run in line.split_where(token => tokens.is_divider(token.word) or token.word == "to") {
    for at in 0..run.size {
      if not is_board_verb(run, at) { continue }
      return name_after(paragraph, run[at..], "in") else name_after(paragraph, run[at..], "at")
    }
  }

  none
}

// The place in "fly back from Lisbon" or "board the train in Lisbon", if nothing else is said.
pub fn set_out_from(paragraph: Str, line: [Token], said: Clause) -> Text? {
  if is_board_verb(line, 0) and line[1..].all(token => clause.is_small(token)) {
    return boarded_at(paragraph, line)
  }

  sets_out =
    clause.has_any(line, tokens.vehicles) or clause.has_any(line, ["return", "travel", "set"])

  // A car comes from a firm, as in "take the car from Avis".
  is_brought = clause.has_any(line, clause.arriving_words) or clause.has_any(line, ["car"])

  // "Night cruise from Gaia on Tuesday" is an activity.
  is_ride = clause.is_overnight(line) and tokens.has_named_day(line)
  if said.is_detail and sets_out and not (is_brought or is_ride) {
    name_after(paragraph, line, "from")
  } else {
    none
  }
}

// The words such as "fly Lisbon-Rome", which are no journey, since a hyphen may be a part of a
// name. Overnight ones are left to `repeated_nights`.
pub fn hyphenated_routes(paragraph: Str, line: [Token]) -> List<Tag> {
  if clause.is_overnight(line) and not clause.has_any(line, ["to"]) { return [] }
  var found = List<Tag>()
  for run in line.split_where(token => tokens.is_divider(token.word)) {
    if clause.has_any(run, ["to"]) or clause.is_overnight(run) { continue }
    for at in 0..run.size {
      route = hyphenated_route(paragraph, run[at..]) else continue
      if clause.read(paragraph, run).kind is not :journey {
        found.push(Tag { range: route, uncounted: :route })
      }

      break
    }
  }

  found
}

// The way of traveling that opens these tokens, if hyphenated names follow it.
fn hyphenated_route(paragraph: Str, line: [Token]) -> ByteRange? {
  [way, next, ..] = line else return none
  if not (next.is_capital and tokens.is_travel_word(way.word)) { return none }

  // Only the words up to the next way of traveling are split, so that none is split twice.
  last = line[1..].find_where(token => tokens.is_travel_word(token.word)) else line.size - 1
  if last == 0 { return none }
  rest = words.split(paragraph[next.start..line[last].end])
  if not tokens.is_name_word(rest, 0) { return none }

  names = rest[..tokens.end_of_name(rest, 0)]
  hyphen = try names.find_where(word => word.is_hyphenated)
  if not names[hyphen..].any(word => word.is_capital) { return none }
  ByteRange { start: way.start, end: next.start + names[names.size - 1].end }
}

fn is_board_verb(line: [Token], at: Size) -> Bool {
  line[at].word is "board" | "boarding"
    and word_at(line, at + 1) is "in" | "at" | "the" | "a" | "an" | "your"
    and not word_at(line, at - 1) is "on" | "half" | "full"
}

fn position_of_goal(paragraph: Str, line: [Token], said: Clause) -> Size? {
  destination = said.destination else return line.find_where(token => token.word == "home")
  for at, token in line {
    is_named = token.kind is :name and token.text(paragraph).starts_with(destination)
    if is_named and word_before(line, at) is "to" | "into" | "for" { return at }
  }

  none
}

fn name_after(paragraph: Str, line: [Token], lead: Str) -> Text? {
  for at, token in line {
    if token.kind is not :name or word_before(line, at) != lead { continue }
    name = place_name(token.text(paragraph)) else continue
    if not name.contains("Hotel") { return name }
  }

  none
}

// Gives a stay the place in "3 nights Faro" or "three nights on Santorini", or the hotel in "3
// nights Eva Hotel". Returns the names that it took.
pub fn name_stay(paragraph: Str, line: [Token], edit said: Clause) -> List<Tag> {
  if said.kind is not :stay | :unbooked { return [] }
  var needs_place = name_after(paragraph, line, "in") is none, taken = List<Tag>()
  has_lodging = tokens.has_name_after(line, ["at"])
  for range in names_of_stay(paragraph, line) {
    name = place_name(range.text(paragraph)) else continue
    if name.contains("Hotel") {
      if has_lodging { continue }
      said.lodging = name
    } else {
      if not needs_place { continue }
      said.place = name
      needs_place = false
    }

    // In "3 nights Faro to unwind", it was taken for an origin.
    if said.origin is some(origin) and origin.starts_with(name) { said.origin = none }
    taken.push(Tag { range })
  }

  taken
}

// The names that come straight after the length or after an "on", if the nights are spent ashore.
pub fn names_of_stay(paragraph: Str, clause_line: [Token]) -> List<ByteRange> {
  length = clause_line.find_where(token => token.kind is :nights(_))
  aside = clause_line[length else 0..].find_where(token => asides.has(token.word))
  line = clause_line.first_items(aside.map(at => at + (length else 0)) else clause_line.size)
  has_lead = any at in 0..line.size { may_lead_to_name(line, at) }
  if not has_lead or any at in 0..line.size { is_vessel(line, at) } { return [] }

  base = line[0].start
  all = words.split(paragraph[base..line[line.size - 1].end])
  var found = List<ByteRange>()
  for at, token in line {
    if not may_lead_to_name(line, at) { continue }
    rest = all[all.partition_point(word => base + word.start < token.end)..]
    (first, next) = name_opening(rest) else continue
    if is_vessel_name(rest[first..next]) or leads_to_place(rest, next) { continue }
    if token.word == "on" and is_holiday(rest, next) { continue }
    found.push(ByteRange { start: base + rest[first].start, end: base + rest[next - 1].end })
  }

  found
}

fn may_lead_to_name(line: [Token], at: Size) -> Bool {
  (line[at].kind is :nights(_) or line[at].word == "on")
    and not word_at(line, at + 1) is "in" | "at"
}

// Where the name that opens these words begins and ends, leaving out board terms on either side.
fn name_opening(line: [Word]) -> (Size, Size)? {
  var first = 0
  while board_term_size(line[first..]) is some(size) { first += size }
  if words.at(line, first) == "the" { first += 1 }

  if first >= line.size or not tokens.is_name_word(line, first) { return none }
  if no_bed.after_phrase(line, first) is not none { return none }

  end = tokens.end_of_name(line, first)
  var limit = first
  while limit < end
      and board_term_size(line[limit..]) is none
      and not is_remark(line[..end], limit) {
    limit += 1
  }

  if first == limit { return none }
  (first, tokens.end_of_name(line[..limit], first))
}

// How many words the longest board term at the start of these has.
fn board_term_size(line: [Word]) -> Size? {
  var phrase = "", found: Size? = none
  for at, word in line.first_items(3) {
    phrase.add(word.lower)
    if board_terms.has(phrase) { found = at + 1 }
    phrase.push(' ')
  }

  found
}

fn is_remark(name: [Word], at: Size) -> Bool {
  word = name[at].lower[..]
  remarks.has(word) and words.at(name, at + 1) != "you"  // as in Only You
    or clause.booking_words.has(word)
    or no_bed.single_words.has(word)
    or clause.arriving_words.has(word)
    or clause.more_words.has(word)
}

// It isn't in "by train" or "near the train station".
fn is_vessel(line: [Token], at: Size) -> Bool {
  (tokens.vehicles.has(line[at].word) or line[at].word is "aboard" | "yacht")
    and word_at(line, at - 1) != "by"
    and not word_at(line, at + 1) is "station" | "terminal" | "port" | "hire" | "rental"
}

// As the Orient Express and the MS Nordlys are.
fn is_vessel_name(name: [Word]) -> Bool {
  name[0].lower is "ms" | "mv" | "ss" | "rms" | "queen" or name[name.size - 1].lower == "express"
}

// As the name that ends at `next` does in "two nights on the Ghan to Darwin".
fn leads_to_place(line: [Word], next: Size) -> Bool {
  words.at(line, next) == "to" and line.get(next + 1)?.is_capital is some(true)
}

// As the name that ends at `next` is in "on New Year's Eve" and "on Easter Monday".
fn is_holiday(line: [Word], next: Size) -> Bool {
  after = words.at(line, next)
  words.at(line, next - 1) == "eve" or after == "day" or dates.weekdays.has(after)
}
