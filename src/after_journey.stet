// Leaves out the nights that follow a journey and book no bed.
import ./arrivals { Part, clause_of }
import ./clause { Clause }
import ./outline { Paragraph }
import ./prose { Mark }

// Settles the clause in `part`, which comes next after this journey's.
pub fn settle(edit paragraphs: [Paragraph], journey: Part, part: Part) {
  is_home = clause_of(paragraphs, journey)?.goes_home == true
  if is_home and clause_of(paragraphs, part) is some(said) and is_only_a_length(said, part) {
    length = part.words.first_where(token => token.kind is :nights(_))
      else panic("a stay with no dates has a length")
    leave_out(edit paragraphs, part, Mark {
      start: length.start,
      end: length.end,
      uncounted: :after_home,
    })
  }
}

// As in "price for 3 nights", which says neither where nor when.
fn is_only_a_length(said: Clause, part: Part) -> Bool {
  said.kind is :stay
    and (said.place else said.destination else said.lodging) is none
    and said.dates.is_empty()
    and not clause.has_pair(part.words, ["at"], ["home"])
}

// A day that was named with the words would otherwise be checked against the journey.
fn leave_out(edit paragraphs: [Paragraph], part: Part, mark: Mark) {
  edit paragraph = paragraphs[part.paragraph]
  paragraph.passages[part.passage].clause = none
  paragraph.passages[part.passage].marks.push(mark)
  paragraph.mentions.retain(mention => mention.subject != :passage(part.passage))
}
