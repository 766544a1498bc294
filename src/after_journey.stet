// Drops the clauses that only seem to be steps, given the journey before them. There are three
// kinds: a price after the way home, a remark on the journey's nights, and a second leaving of the
// place that it left.
import ./after_home
import ./arrivals
import ./clause { Clause }
import ./entry { place_named }
import ./excerpts { Excerpt, clause_of, passage_of }
import ./outline { Paragraph }
import ./repeated_nights
import ./route { Place }
import ./tokens

// The last step, by the position of its excerpt, and the place that it left.
type Journey { excerpt: Size, left: Place? }

// Goes through the text in order, since a clause that's dropped is no step before the next.
pub fn settle(edit paragraphs: [Paragraph], excerpts: [Excerpt]) {
  outset = repeated_nights.outset_of(paragraphs, excerpts)
  var here: Place? = none, just_left: Place? = none, journey: Journey? = none
  for at, excerpt in excerpts {
    if journey is some(last) {
      start = excerpts[last.excerpt]
      after_home.leave_out_price(edit paragraphs, start, excerpt)
      repeated_nights.drop_remark(edit paragraphs, start, last.left, excerpt, outset)
    }

    said = copy clause_of(paragraphs, excerpt) else continue
    origin = place_named(said.origin)
    match said.kind {
      :journey => {
        (just_left, here) = (origin else here, place_named(said.destination))
        journey = Journey { excerpt: at, left: just_left }
      }
      :stay | :unbooked =>
        (just_left, here, journey) = (none, place_named(said.place) else here, none)
      :arrive => {
        here = place_named(said.place) else here
        if journey is some(last) and not arrivals.is_own(paragraphs, excerpts, last.excerpt, at) {
          journey = none
        }
      }
      :leave => {
        if repeats_leaving(said, excerpt, just_left) {
          passage_of(edit paragraphs, excerpt).clause = none
        } else {
          journey = none
        }

        here = here else origin
      }
      :outing | :other => {}
    }
  }
}

// In "Train to Madrid. Board the train in Porto", the traveler leaves Porto only once.
fn repeats_leaving(said: Clause, excerpt: Excerpt, just_left: Place?) -> Bool {
  just_left is some(left)
    and place_named(said.origin)?.key == left.key
    and said.dates.is_empty()
    and not clause.has_any(excerpt.words, tokens.leaving_words)
}
