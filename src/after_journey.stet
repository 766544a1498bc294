// Leaves out the nights after a journey that aren't new ones: those of a price after the way home,
// and those of words that describe the journey's nights again.
import ./calendar { Day }
import ./clause { Clause }
import ./entry { goal_of, place_named }
import ./excerpts { Excerpt, clause_of, journey_of, passage_of }
import ./outline { Paragraph }
import ./problem { Problem }
import ./prose { Mark }
import ./route { Place }
import ./timing

// The last step, by the position of its excerpt, and the place that it left.
pub data Journey { excerpt: Size, left: Place? }

// Where "home" is, and the day from which a date with no year takes one.
pub data Outset { home: Text, near: Day }

// Today isn't known here, so a departure with no year, which is flagged, is taken to be in 1970.
// That matters only to the length of a journey over the end of February.
pub fn outset_of(paragraphs: [Paragraph], excerpts: [Excerpt]) -> Outset {
  var home: Text? = none, near: Day? = none
  for excerpt in excerpts {
    said = clause_of(paragraphs, excerpt) else continue
    home = home else entry.home_by(said)
    if entry.bed_of(said.kind) is not none { near = near else said.dates.first()?.date.upcoming(0) }
    if home is not none and near is not none { break }
  }

  Outset { home: home else "home", near: near else 0 }
}

// Settles the clause in `excerpt`, which has no step between it and the journey.
pub fn settle(
  edit paragraphs: [Paragraph],
  excerpts: [Excerpt],
  last: Journey,
  excerpt: Excerpt,
  outset: Outset,
) {
  start = excerpts[last.excerpt]
  journey = journey_of(paragraphs, start)
  said = clause_of(paragraphs, excerpt) else return
  if journey.goes_home and is_only_a_length(said, excerpt) {
    length = excerpt.words.first_where(token => token.kind is :nights(_))
      else panic("a stay with no dates has a length")
    mark = Mark { start: length.start, end: length.end, uncounted: :after_home }
    return leave_out(edit paragraphs, excerpt, mark)
  }

  if not may_describe(said, journey, outset.home) or follows_then(paragraphs, start, excerpt) {
    return
  }

  nights = nights_of(journey, outset.near)
  if nights == 0 { return }

  // A journey that leaves from where the last one ends is likely to be a new one.
  origin = place_named(said.origin)
  may_be_new = excerpt.paragraph != start.paragraph
    or max(said.nights else 0, said.arrives_days_later else 0) > nights
    or origin is not none and origin?.key == goal_of(journey, outset.home)?.key

  // The place that it leaves is still checked, unless the journey left it too.
  leaving: Clause? = if origin is none or origin?.key == last.left?.key {
    none
  } else {
    Clause { ..said, kind: :leave, nights: none, arrives_days_later: none }
  }

  if may_be_new {
    own = passage_of(paragraphs, excerpt).own
    leave_out(edit paragraphs, excerpt, Mark { ..own, uncounted: :repeat })
  }

  passage_of(edit paragraphs, excerpt).clause = leaving
}

// As in "price for 3 nights", which says neither where nor when.
fn is_only_a_length(said: Clause, excerpt: Excerpt) -> Bool {
  said.kind is :stay
    and (said.place else said.destination else said.lodging) is none
    and said.dates.is_empty()
    and not clause.has_pair(excerpt.words, ["at"], ["home"])
}

// Whether it's a night on the way that nothing sets apart from this journey to somewhere.
fn may_describe(said: Clause, journey: Clause, home: Text) -> Bool {
  if said.kind is not :journey or said.nights == 0 { return false }
  if said.says_more or not said.dates.is_empty() { return false }
  goal = goal_of(journey, home) else return false
  (goal_of(said, home)?.key else goal.key) == goal.key
}

// Whether a "then" comes before the clause in its sentence, and after the journey.
fn follows_then(paragraphs: [Paragraph], journey: Excerpt, excerpt: Excerpt) -> Bool {
  stage = passage_of(paragraphs, excerpt).stage
  journeys = passage_of(paragraphs, journey).stage
  stage.follows_then and (excerpt.paragraph, stage) != (journey.paragraph, journeys)
}

// Its dates may give them. What's wrong with those is flagged when the trip is dated.
fn nights_of(journey: Clause, near: Day) -> Size {
  var reported_later = List<Problem>()
  timing.of_step(journey, near, edit reported_later)?.nights else 0
}

// A day that was named with the words would otherwise be checked against the journey.
fn leave_out(edit paragraphs: [Paragraph], excerpt: Excerpt, mark: Mark) {
  edit passage = passage_of(edit paragraphs, excerpt)
  passage.clause = none
  passage.marks.push(mark)
  paragraphs[excerpt.paragraph].mentions.retain(
    mention => mention.subject != :passage(excerpt.passage)
  )
}
