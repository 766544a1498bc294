// Tells a remark on the journey before it from words about another, which name no destination.
import ./arrivals { Part, clause_of }
import ./clause { has_any }
import ./entry { place_named }
import ./outline { Paragraph }
import ./route { Place }
import ./tokens

// In "Train to Madrid. Board the train in Porto", the traveler leaves Porto only once.
pub fn drop_repeated_leavings(edit paragraphs: [Paragraph], parts: [Part]) {
  var here: Place? = none, just_left: Place? = none
  for part in parts {
    said = copy clause_of(paragraphs, part) else continue
    origin = place_named(said.origin)
    match said.kind {
      :journey => (just_left, here) = (origin else here, place_named(said.destination))
      :stay | :unbooked => (just_left, here) = (none, place_named(said.place) else here)
      :arrive => here = place_named(said.place) else here
      :leave => {
        is_repeat = just_left is some(left) and origin?.key == left.key and said.dates.is_empty()
        if is_repeat and not has_any(part.words, tokens.leaving_words) {
          paragraphs[part.paragraph].passages[part.passage].clause = none
        }

        here = here else origin
      }
      :outing | :other => {}
    }
  }
}
