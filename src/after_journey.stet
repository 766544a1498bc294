// Drops the clauses that only seem to be steps, given the journey before them. There are three
// kinds: a price after the way home, a remark on the journey's nights, and a second leaving of the
// place that it left.
import ./after_home
import ./arrivals
import ./calendar { Day }
import ./clause { Clause }
import ./entry { goal_of, place_named }
import ./excerpts { Excerpt, clause_of, journey_of, leave_out, passage_of }
import ./outline { Paragraph }
import ./problem { Problem }
import ./prose { Mark }
import ./route { Place }
import ./timing
import ./tokens

// The last step, by the position of its excerpt, and the place that it left.
type Journey { excerpt: Size, left: Place? }

// Goes through the text in order, since a clause that's dropped is no step before the next.
pub fn settle(edit paragraphs: [Paragraph], excerpts: [Excerpt]) {
  outset = outset_of(paragraphs, excerpts)
  var here: Place? = none, just_left: Place? = none, journey: Journey? = none
  for at, excerpt in excerpts {
    if journey is some(last) {
      start = excerpts[last.excerpt]
      after_home.leave_out_price(edit paragraphs, start, excerpt)
      drop_remark(edit paragraphs, start, last.left, excerpt, outset)
    }

    said = copy clause_of(paragraphs, excerpt) else continue
    origin = place_named(said.origin)
    match said.kind {
      :journey => {
        (just_left, here) = (origin else here, place_named(said.destination))
        journey = Journey { excerpt: at, left: just_left }
      }
      :stay | :unbooked =>
        (just_left, here, journey) = (none, place_named(said.place) else here, none)
      :arrive => {
        here = place_named(said.place) else here
        if journey is some(last) and not arrivals.is_own(paragraphs, excerpts, last.excerpt, at) {
          journey = none
        }
      }
      :leave => {
        if repeats_leaving(said, excerpt, just_left) {
          passage_of(edit paragraphs, excerpt).clause = none
        } else {
          journey = none
        }

        here = here else origin
      }
      :outing | :other => {}
    }
  }
}

// In "Train to Madrid. Board the train in Porto", the traveler leaves Porto only once.
fn repeats_leaving(said: Clause, excerpt: Excerpt, just_left: Place?) -> Bool {
  just_left is some(left)
    and place_named(said.origin)?.key == left.key
    and said.dates.is_empty()
    and not clause.has_any(excerpt.words, tokens.leaving_words)
}

// Where "home" is, and the day from which a date with no year takes one.
pub data Outset { home: Text, near: Day }

// Today isn't known here, so a departure with no year, which is flagged, is taken to be in 1970.
// That matters only to the length of a journey over the end of February.
fn outset_of(paragraphs: [Paragraph], excerpts: [Excerpt]) -> Outset {
  var home: Text? = none, near: Day? = none
  for excerpt in excerpts {
    said = clause_of(paragraphs, excerpt) else continue
    home = home else entry.home_by(said)
    if entry.bed_of(said.kind) is not none { near = near else said.dates.first()?.date.upcoming(0) }
    if home is not none and near is not none { break }
  }

  Outset { home: home else "home", near: near else 0 }
}

// Drops the clause in `excerpt` if it only describes the nights of the last step, which is the
// journey at `start` and left the place `left`.
fn drop_remark(
  edit paragraphs: [Paragraph],
  start: Excerpt,
  left: Place?,
  excerpt: Excerpt,
  outset: Outset,
) {
  journey = journey_of(paragraphs, start)
  said = clause_of(paragraphs, excerpt) else return
  if not may_describe(said, journey, outset.home) or follows_then(paragraphs, start, excerpt) {
    return
  }

  nights = nights_of(journey, outset.near)
  if nights == 0 { return }

  // A journey that leaves from where the last one ends is likely to be a new one.
  origin = place_named(said.origin)
  may_be_new = excerpt.paragraph != start.paragraph
    or max(said.nights else 0, said.arrives_days_later else 0) > nights
    or origin is not none and origin?.key == goal_of(journey, outset.home)?.key

  // The place that it leaves is still checked, unless the journey left it too.
  leaving: Clause? = if origin is none or origin?.key == left?.key {
    none
  } else {
    Clause { ..said, kind: :leave, nights: none, arrives_days_later: none }
  }

  if may_be_new {
    own = passage_of(paragraphs, excerpt).own
    leave_out(edit paragraphs, excerpt, Mark { ..own, uncounted: :repeat })
  }

  passage_of(edit paragraphs, excerpt).clause = leaving
}

// Whether it's a night on the way that nothing sets apart from this journey to somewhere.
fn may_describe(said: Clause, journey: Clause, home: Text) -> Bool {
  if said.kind is not :journey or said.nights == 0 { return false }
  if said.says_more or not said.dates.is_empty() { return false }
  goal = goal_of(journey, home) else return false
  (goal_of(said, home)?.key else goal.key) == goal.key
}

// Whether a "then" comes before the clause in its sentence, and after the journey.
fn follows_then(paragraphs: [Paragraph], journey: Excerpt, excerpt: Excerpt) -> Bool {
  stage = passage_of(paragraphs, excerpt).stage
  journeys = passage_of(paragraphs, journey).stage
  stage.follows_then and (excerpt.paragraph, stage) != (journey.paragraph, journeys)
}

// Its dates may give them. What's wrong with those is flagged when the trip is dated.
fn nights_of(journey: Clause, near: Day) -> Size {
  var reported_later = List<Problem>()
  timing.of_step(journey, near, edit reported_later)?.nights else 0
}
