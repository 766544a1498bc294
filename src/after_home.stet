// Leaves out the nights of a price or a total that follows the journey home.
import ./clause { Clause }
import ./excerpts { Excerpt, clause_of, journey_of, leave_out }
import ./outline { Paragraph }
import ./prose { Tag }

// No step comes between the journey and `excerpt`.
pub fn leave_out_price(edit paragraphs: [Paragraph], journey: Excerpt, excerpt: Excerpt) {
  said = clause_of(paragraphs, excerpt) else return
  if not (journey_of(paragraphs, journey).goes_home and is_only_a_length(said, excerpt)) { return }
  length = excerpt.words.first_where(token => token.kind is :nights(_))
    else panic("a stay with no dates has a length")
  leave_out(edit paragraphs, excerpt, Tag { range: length.range(), uncounted: :after_home })
}

// As in "price for 3 nights", which says neither where nor when.
fn is_only_a_length(said: Clause, excerpt: Excerpt) -> Bool {
  said.kind is :stay
    and (said.place else said.destination else said.lodging) is none
    and said.dates.is_empty()
    and not clause.has_pair(excerpt.words, ["at"], ["home"])
}
