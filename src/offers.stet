// Leaves out the nights that are only offered.
part of prose

// With one of these, or "on request", added nights are only an offer.
const offer_words = ["cost", "costs", "can", "could", "might"]

// As in "an extra night at the Yeatman costs £180".
fn leave_out_offers(line: [Token], edit pieces: [Piece]) {
  offers = pieces.map(piece => offered_length(line, pieces, piece))
  for at, offer in offers {
    if offer is some(length) { pieces[at].leave_out(line[length], :offer) }
  }
}

fn offered_length(line: [Token], pieces: [Piece], stay: Piece) -> Size? {
  if not stay.clause.says_more { return none }
  length = try length_of_stay(line, stay)
  own = start_of_clause(line, pieces, stay, length) + up_to_divider(line, pieces, stay, length)
  if own.any(at => makes_an_offer(line, at, stay)) { length } else { none }
}

// The "Can" of "two more nights Can Picafort" is tagged as a name.
fn makes_an_offer(line: [Token], at: Size, stay: Piece) -> Bool {
  (offer_words.has(line[at].word) or line[at].word == "on" and word_at(line, at + 1) == "request")
    and not stay.tags.any(tag => tag.range.covers(line[at]))
}
