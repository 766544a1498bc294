// Counts a night on the way once, however often it's described. Four rules take the cases, in this
// order, and each sees only what the earlier ones have left.
//
// 1. `gives_length` takes a length straight after a journey that has none, in its sentence: "the
//    ferry to Palma takes one night". `prose` joins the two clauses, so it's the journey's length.
// 2. `join_to_arrival` takes the first length beside a journey's arrival: "fly to Tokyo, arriving
//    the next day after a night on the plane". That's the journey's length too. `arrivals` asks it.
// 3. `drop_remark` takes any later clause that would be a night on the way, until the next step:
//    "Sleeper to Madrid. Spend the night on board". It adds nothing, and is flagged if it may have
//    been a new night. `after_journey` asks it.
// 4. `flag_uncounted` takes the words that make no night anyway: "Enjoy the sleeper".
//    They're flagged, unless the last stay or journey is a night on the way. `outline` asks it.
import ./arrivals { Arrival }
import ./calendar { Day }
import ./clause { Clause, has_any }
import ./entry { goal_of, place_named }
import ./excerpts { Excerpt, clause_of, journey_of, leave_out, passage_of }
import ./outline { Paragraph }
import ./problem { Flag, Problem }
import ./prose { Tag }
import ./route { Place }
import ./timing
import ./tokens { ByteRange, Token, has_nights, word_at }

// In "overnight ferry to Palma, one night on board", there's only the one night. `words` are those
// of the clause `said`, after the token that leads into them.
pub fn gives_length(journey: Clause, said: Clause, words: [Token]) -> Bool {
  if not has_nights(words[1..]) { return false }

  // as in "overnight ferry to Palma (one night)"
  is_echo = words[0].word == "(" and words.size == 2 and said.nights == journey.nights
  is_echo
    or said.kind is :journey and said.destination is none
    or said.place is none and has_any(words, ["takes", "taking", "lasts", "lasting"])
}

// In "fly to Tokyo, arriving the next day after a night on the plane", there's only the one night.
pub fn join_to_arrival(
  edit paragraphs: [Paragraph],
  excerpts: [Excerpt],
  start: Size,
  arrival: Arrival,
) {
  if clause_of(paragraphs, excerpts[start])?.has_own_length is some(true) { return }
  for index in start + 1..min(arrival.excerpt + 2, excerpts.size) {
    excerpt = excerpts[index]
    said = copy clause_of(paragraphs, excerpt) else continue
    nights = said.nights else continue
    text = paragraphs[excerpt.paragraph].text[..]
    is_that_night =
      arrival.later is some(later) and (nights == later.days or not said.has_own_length)
    is_same = if is_on_board(excerpt.words, said) {
      is_that_night or not excerpt.opens_sentence
    } else {
      is_that_night
        and (is_bare_length(text, excerpt, excerpts[index - 1]) or is_that_journey(excerpt, said))
    }

    if not is_same or not said.says_only_its_length() { return }
    passage_of(edit paragraphs, excerpt).clause = none
    if is_that_night and not said.has_own_length { return }  // "Overnight" may be two nights.

    edit journey = journey_of(edit paragraphs, excerpts[start])
    journey.nights = nights
    journey.has_own_length = true
    return
  }
}

// As in "after a night on the plane", but not "then a night on the boat" or "a one-night cruise".
fn is_on_board(words: [Token], said: Clause) -> Bool {
  at = words.find_where(token => token.kind is :nights(_)) else return false
  said.kind is :journey
    and word_at(words, at + 1) is "on" | "aboard" | "at"
    and words[..at].all(token => token.word is "after" | "with" | "spending" | "(")
}

// As in "fly to Tokyo (one night)" and "fly to Tokyo overnight in economy".
fn is_bare_length(text: Str, excerpt: Excerpt, before: Excerpt) -> Bool {
  word_at(excerpt.words, 0) == "(" and word_at(excerpt.words, 2) == ")"
    or not excerpt.opens_sentence
      and before.words.last()?.kind is some(:name)
      and clause.is_overnight_stop(text, excerpt.words[0])
}

// As in "arriving the next day after an overnight flight".
fn is_that_journey(excerpt: Excerpt, said: Clause) -> Bool {
  said.kind is :journey and not excerpt.opens_sentence and word_at(excerpt.words, 0) == "after"
}

// Where "home" is, and the day from which a date with no year takes one.
pub data Outset { home: Text, near: Day }

// Today isn't known here, so a departure with no year, which is flagged, is taken to be in 1970.
// That matters only to the length of a journey over the end of February.
pub fn outset_of(paragraphs: [Paragraph], excerpts: [Excerpt]) -> Outset {
  var home: Text? = none, near: Day? = none
  for excerpt in excerpts {
    said = clause_of(paragraphs, excerpt) else continue
    home = home else entry.home_by(said)
    if entry.bed_of(said.kind) is not none { near = near else said.dates.first()?.date.upcoming(0) }
    if home is not none and near is not none { break }
  }

  Outset { home: home else "home", near: near else 0 }
}

// Drops the clause in `excerpt` if it only describes the nights of the last step, which is the
// journey at `start` and left the place `left`.
pub fn drop_remark(
  edit paragraphs: [Paragraph],
  start: Excerpt,
  left: Place?,
  excerpt: Excerpt,
  outset: Outset,
) {
  journey = journey_of(paragraphs, start)
  said = clause_of(paragraphs, excerpt) else return
  if not may_describe(said, journey, outset.home) or follows_then(paragraphs, start, excerpt) {
    return
  }

  nights = nights_of(journey, outset.near)
  if nights == 0 { return }

  // A journey that leaves from where the last one ends is likely to be a new one.
  origin = place_named(said.origin)
  may_be_new = excerpt.paragraph != start.paragraph
    or max(said.nights else 0, said.arrives_days_later else 0) > nights
    or origin is not none and origin?.key == goal_of(journey, outset.home)?.key

  // The place that it leaves is still checked, unless the journey left it too.
  leaving: Clause? = if origin is none or origin?.key == left?.key {
    none
  } else {
    Clause { ..said, kind: :leave, nights: none, arrives_days_later: none }
  }

  if may_be_new {
    own = passage_of(paragraphs, excerpt).own
    leave_out(edit paragraphs, excerpt, Tag { range: own, uncounted: :repeated_night })
  }

  passage_of(edit paragraphs, excerpt).clause = leaving
}

// Whether it's a night on the way that nothing sets apart from this journey to somewhere.
fn may_describe(said: Clause, journey: Clause, home: Text) -> Bool {
  if said.kind is not :journey or said.nights == 0 { return false }
  if said.says_more or not said.dates.is_empty() { return false }
  goal = goal_of(journey, home) else return false
  (goal_of(said, home)?.key else goal.key) == goal.key
}

// Whether a "then" comes before the clause in its sentence, and after the journey.
fn follows_then(paragraphs: [Paragraph], journey: Excerpt, excerpt: Excerpt) -> Bool {
  stage = passage_of(paragraphs, excerpt).stage
  journeys = passage_of(paragraphs, journey).stage
  stage.follows_then and (excerpt.paragraph, stage) != (journey.paragraph, journeys)
}

// Its dates may give them. What's wrong with those is flagged when the trip is dated.
fn nights_of(journey: Clause, near: Day) -> Size {
  var reported_later = List<Problem>()
  timing.of_step(journey, near, edit reported_later)?.nights else 0
}

// Flags words such as "overnight train via Burgos" that gave no night. They aren't counted, since
// they may be about something else. After a night on the way, they're taken to describe it.
pub fn flag_uncounted(paragraphs: [Paragraph], excerpts: [Excerpt]) -> List<Flag> {
  claim every flag in result {
    flag.problem.is_of_other_kind() and flag.paragraph < paragraphs.size
  }

  var flags = List<Flag>(), is_on_the_way = false
  for excerpt in excerpts {
    if clause_of(paragraphs, excerpt) is some(said) and said.kind is :journey | :stay | :unbooked {
      is_on_the_way =
        said.kind is :journey and (said.nights != 0 or said.dates.any(dated => dated.is_arrival))
    }

    is_flagged = passage_of(paragraphs, excerpt).tags.any(tag => tag.uncounted == :part)
    if is_on_the_way or is_flagged { continue }
    phrase = night_on_the_way(excerpt.words) else continue
    flags.push(Flag {
      paragraph: excerpt.paragraph,
      problem: :uncounted(:night_journey, phrase.text(paragraphs[excerpt.paragraph].text)),
    })
  }

  flags
}

// The first words that speak of one, as far as their vehicle.
fn night_on_the_way(words: [Token]) -> ByteRange? {
  for at, token in words {
    if not is_night_on_the_way(words, at) { continue }
    vehicle = words[at..].first_items(4).first_where(each => tokens.vehicles.has(each.word))
    return ByteRange { start: token.start, end: vehicle?.end else token.end }
  }

  none
}

// Whether the word at this position speaks of one. It doesn't in "overnight bag" or "the sleeper
// has cabins".
fn is_night_on_the_way(words: [Token], at: Size) -> Bool {
  (before, after) = (word_at(words, at - 1), word_at(words, at + 1))
  is_described = has_any(words[at + 1..].first_items(2), ["is", "has"])
  if is_described or after is "bag" | "bags" | "case" | "parking" { return false }

  has_vehicle = has_any(words[max(at - 1, 0)..].first_items(5), tokens.vehicles)
  match words[at].word[..] {
    "overnight" => has_vehicle or at == 0 or tokens.is_divider(before)
    "sleeper" => before != "light"
    "red" => after == "eye"
    "night" | "sleep" => after is "train" | "ferry" | "flight" or after == "on" and has_vehicle
    else => false
  }
}
