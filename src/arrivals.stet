// Finds when each journey arrives. That may be said in the journey's sentence or open the next one,
// which can be in the next paragraph.
import ./arrival_words
import ./clause { Clause, Dated, has_any }
import ./dates { Written }
import ./excerpts { Excerpt, clause_of, journey_of, passage_of }
import ./outline { Paragraph }
import ./prose { Tag }
import ./repeated_nights
import ./route { Place }
import ./tokens { ByteRange, Token, is_comma, is_conjunction, is_travel_word, word_at }

// Words such as "next day" and "+2", the excerpt that has them, and how many days after leaving
// they mean.
pub data Later { days: Size, excerpt: Size, range: ByteRange }

// When the words in one excerpt say that a journey arrives.
pub data Arrival { excerpt: Size, later: Later?, date: Text? }

const time_words = ["on", "the", "at", "next", "following", "day", "morning", "early", "am", "pm"]

// What can come before "arrive" when it's the traveler who does, and not their luggage.
const subject_words = [
  "you", "you'll", "you’ll", "we", "we'll", "we’ll", "they", "it", "which", "that", "will", "your",
  "then", "finally", "due", "to",
]

pub fn join(edit paragraphs: [Paragraph], excerpts: [Excerpt]) {
  for at, excerpt in excerpts {
    if clause_of(paragraphs, excerpt)?.kind is not some(:journey) { continue }
    arrival = arrival_of(paragraphs, excerpts, at) else continue
    if arrival.date is some(date) {
      give_date(edit paragraphs, excerpts, at, arrival, date)
    } else {
      give_booking(edit paragraphs, excerpts, at, arrival)
    }

    if arrival.later is some(later) {
      passage_of(edit paragraphs, excerpts[later.excerpt]).tags.push(Tag { range: later.range })
      edit journey = journey_of(edit paragraphs, excerpt)
      journey.arrives_days_later = later.days
      if not journey.has_own_length { journey.nights = later.days }
    }

    repeated_nights.join_to_arrival(edit paragraphs, excerpts, at, arrival)
  }
}

// Whether the arrival in the excerpt at `at` is the journey's own, and so no step after it. That's
// one in its sentence, or one that says when it arrives.
pub fn is_own(paragraphs: [Paragraph], excerpts: [Excerpt], start: Size, at: Size) -> Bool {
  excerpts[at].sentence == excerpts[start].sentence
    or arrival_of(paragraphs, excerpts, start)?.excerpt == at
}

// When the journey in the excerpt at `start` arrives, by its words or by its times.
fn arrival_of(paragraphs: [Paragraph], excerpts: [Excerpt], start: Size) -> Arrival? {
  said = find(paragraphs, excerpts, start)
  plus = largest_plus(paragraphs, excerpts, start) else return said
  if (said?.later?.days else 0) >= plus.days { return said }
  Arrival { excerpt: max(said?.excerpt else start, plus.excerpt), later: plus, date: said?.date }
}

// The largest "+1" or "+2" after a time that follows this journey in its sentence, and comes before
// the next journey.
fn largest_plus(paragraphs: [Paragraph], excerpts: [Excerpt], start: Size) -> Later? {
  var found: Later? = none
  for index in start..excerpts.size {
    (excerpt, is_own) = (excerpts[index], index == start)
    if excerpt.sentence != excerpts[start].sentence { break }
    is_journey = clause_of(paragraphs, excerpt)?.kind is some(:journey)
    (from, to) = between_journeys(excerpt.words, is_journey, is_own)
    for at in from..to {
      (next, days) = arrival_words.plain_time_with_plus(excerpt.words, at) else continue
      range = tokens.range_of(excerpt.words[at..next])
      if days > (found?.days else 0) { found = Later { days, excerpt: index, range } }
    }

    if is_journey and not is_own { break }
  }

  found
}

// The first arrival that belongs to the journey in the excerpt at `start`.
fn find(paragraphs: [Paragraph], excerpts: [Excerpt], start: Size) -> Arrival? {
  goal = clause_of(paragraphs, excerpts[start])?.destination
  var has_stayed = false
  for index in start..excerpts.size {
    (excerpt, is_own) = (excerpts[index], index == start)
    said: read Clause? = clause_of(paragraphs, excerpt)
    text = paragraphs[excerpt.paragraph].text[..]
    is_next_sentence = excerpt.sentence != excerpts[start].sentence
    if said?.kind is some(:outing) { return none }

    is_journey = said?.kind is some(:journey)
    (from, to) = between_journeys(excerpt.words, is_journey, is_own)
    for at in from..to {
      if excerpt.words[at].kind is :nights(_) and not is_own { has_stayed = true }
      if not is_travelers_arrival(excerpt.words, at) { continue }
      if is_next_sentence and not excerpt.words[..at].all(token => can_lead(token)) { return none }

      phrase = phrase_around(excerpt.words, at)
      place = place_in(text, phrase) else if is_journey { none } else { said?.place }
      is_elsewhere =
        not is_own and (goal, place) is (some(a), some(b)) and Place(a).key != Place(b).key
      if has_stayed and (is_elsewhere or has_any(phrase, ["home"])) { return none }

      later = later_day_in(phrase, index)
      date = if is_elsewhere { none } else { date_in(text, phrase) }
      if later is not none or date is not none { return Arrival { excerpt: index, later, date } }
    }

    if is_next_sentence or is_journey and not is_own { return none }
  }

  none
}

// Where an excerpt's words may be about a journey: from where it sets out, if the excerpt is its
// own, or else up to where the next one does.
fn between_journeys(words: [Token], is_journey: Bool, is_own: Bool) -> (Size, Size) {
  sets_out = if is_journey { start_of_journey(words) } else { words.size }
  if is_own { (sets_out, words.size) } else { (0, sets_out) }
}

// In "arrive the next day and take the train to Kyoto", what comes before "train" is about an
// earlier journey.
fn start_of_journey(words: [Token]) -> Size {
  goal = words.find_where(token => token.word is "to" | "into" | "for" | "home") else return 0
  first = words[..goal].find_last_where(token => is_conjunction(token.word)) else 0
  first + (words[first..goal].find_where(token => is_travel_word(token.word)) else goal - first)
}

pub fn is_travelers_arrival(words: [Token], at: Size) -> Bool {
  if not clause.is_arrival(words, at) { return false }
  if at == 0 or words[at].word is "arriving" | "landing" | "arrival" { return true }
  before = words[at - 1]
  can_lead(before) or before.kind is :name or is_conjunction(before.word)
}

// A car that arrives has come to fetch the traveler.
pub fn can_lead(token: Token) -> Bool {
  is_time(token)
    or is_comma(token.word)
    or subject_words.has(token.word)
    or is_travel_word(token.word) and token.word != "car"
}

fn is_time(token: Token) -> Bool {
  token.kind is :date(..) | :day(_)
    or token.days_later is not none
    or time_words.has(token.word)
    or token.word.bytes.any(byte => byte.is_digit())
}

// The words that go with the "arrive" at this position. They begin before it in "the next morning,
// you arrive".
pub fn phrase_around(words: [Token], at: Size) -> [Token] {
  var first = at, next = at + 1
  while first > 0 and can_lead(words[first - 1]) and not is_conjunction(words[first - 1].word) {
    first -= 1
  }

  while next < words.size and continues_phrase(words, next) { next += 1 }
  words[if first == 0 or is_conjunction(words[first - 1].word) { first } else { at }..next]
}

// It doesn't go on into "with the next day free" or "for the opera on 8 May".
fn continues_phrase(words: [Token], at: Size) -> Bool {
  (word, next) = (words[at].word[..], word_at(words, at + 1))
  if is_comma(word) {
    rest = words[at + 1..]
    after_time = rest.first_where(token => not is_time(token)) else return true
    return tokens.is_divider(after_time.word)
  }

  if word is "for" | "before" | "after" {
    return next is "dawn" | "sunrise" | "breakfast" | "noon" | "midday" | "lunch" | "midnight"
      or next.bytes.any(byte => byte.is_digit())
  }

  not (tokens.is_divider(word) or tokens.leaving_words.has(word) or tokens.moves.has(word))
    and not clause.is_arrival(words, at)
    and not word is "with" | "including" | "until" | "till"
    and not (word is "to" | "from" and words.get(at + 1)?.kind is not some(:name))
}

fn place_in(text: Str, phrase: [Token]) -> Text? { clause.read(text, phrase).place }

fn date_in(text: Str, phrase: [Token]) -> Text? {
  token = try phrase.last_where(each => each.kind is :date(_, none))
  token.text(text)
}

// In "the next morning at 06:10+2", the latest day counts.
fn later_day_in(phrase: [Token], excerpt: Size) -> Later? {
  days = try phrase.filter_map(token => token.days_later).max()
  run = try phrase
    .chunks_by(token => token.days_later)
    .first_where(each => each[0].days_later == days)
  Later { days, excerpt, range: tokens.range_of(run) }
}

// Makes the date that's written as `text` the arrival of the journey at `start`, if that says when
// it leaves.
fn give_date(
  edit paragraphs: [Paragraph],
  excerpts: [Excerpt],
  start: Size,
  arrival: Arrival,
  text: Str,
) {
  is_own = arrival.excerpt == start
  var holder = copy clause_of(paragraphs, excerpts[arrival.excerpt]) else return
  dated = holder.dates.remove(holder.dates.find_last_where(each => each.text == text) else return)
  var dates = if is_own {
    copy holder.dates
  } else {
    clause_of(paragraphs, excerpts[start])?.dates else []
  }

  if dates.is_empty() { dates = dates_of_leaving(paragraphs, excerpts, start) }
  if dates.all(each => each.is_end) and not (is_own and arrival.later is not none) { return }

  edit journey = journey_of(edit paragraphs, excerpts[start])
  journey.dates = dates + [Dated { ..dated, is_end: true, is_arrival: true }]

  // A booking keeps its date too, but a bare arrival now just follows its journey.
  if holder.kind is :arrive | :other and holder.dates.is_empty() {
    passage_of(edit paragraphs, excerpts[arrival.excerpt]).clause = Clause {
      ..holder,
      kind: :arrive,
    }
  }
}

// In "fly to Tokyo, arriving the next day, booked for 6 May", the date is the day that it leaves.
fn give_booking(edit paragraphs: [Paragraph], excerpts: [Excerpt], start: Size, arrival: Arrival) {
  for index in arrival.excerpt..min(arrival.excerpt + 2, excerpts.size) {
    excerpt = excerpts[index]
    at = excerpt.words.find_where(token => clause.booking_words.has(token.word)) else continue
    if at > 0 and not tokens.is_divider(excerpt.words[at - 1].word) { return }
    if index != start and clause_of(paragraphs, excerpts[start])?.dates.is_empty() is some(false) {
      return
    }

    edit holder = clause_of(edit paragraphs, excerpt) else return
    is_bare = holder.kind is :arrive | :leave
      and holder.origin is none
      and excerpt.paragraph == excerpts[arrival.excerpt].paragraph
    if holder.dates.size != 1 or not (index == start or is_bare) { return }
    dated = holder.dates.remove(0)
    edit journey = journey_of(edit paragraphs, excerpts[start])
    journey.dates = [Dated { ..dated, is_end: false }]
    return
  }
}

// In "leave Porto on 6 May and fly to Sydney", the flight leaves on 6 May. A wrong weekday is
// flagged where it's written.
fn dates_of_leaving(paragraphs: [Paragraph], excerpts: [Excerpt], start: Size) -> List<Dated> {
  if excerpts[start].opens_sentence { return [] }
  before = clause_of(paragraphs, excerpts[start - 1]) else return []
  is_later = prose.moves_on_in_time(excerpts[start - 1].words)
    or prose.moves_on_in_time(excerpts[start].words)
  if before.kind is not :leave or is_later { return [] }
  before.dates.map(dated => Dated { ..dated, date: Written { ..dated.date, weekday: none } })
}
