// Flags a second stay that gives a count, and doesn't say "nights".
part of prose

// Tags the "three" of "two nights at the Ritz and three at the Avenida". `line` has the stays'
// parts blanked out.
fn tag_counts(line: [Token], edit pieces: [Piece]) {
  var follows_stay = false
  for edit piece in pieces {
    if piece.divider is :sentence { follows_stay = false }
    for at in piece.first..piece.next {
      if follows_stay and after_further_count(line, at) is some(next) {
        piece.tags.push(Tag { range: tokens.range_of(line[at..next]), uncounted: :vague_length })
      }

      if piece.clause.kind is :stay | :unbooked and line[at].kind is :nights(_) | :date(..) {
        follows_stay = true
      }
    }
  }
}

// The same as `after_count`, for one that goes on with a list.
fn after_further_count(line: [Token], at: Size) -> Size? {
  is_listed =
    (word_at(line, at - 2), word_at(line, at - 1)) is (_, "," | "and" | "then") | ("followed", "by")
  if is_listed { after_count(line, at) } else { none }
}

// The position after the number that begins here, if it's that of "three more at the Avenida".
fn after_count(line: [Token], at: Size) -> Size? {
  lead = at + try line[at..].first_items(6).find_where(token => token.word is "at" | "in")
  name = try line.get(if word_at(line, lead + 1) == "the" { lead + 2 } else { lead + 1 })
  next = if lead > at and line[lead - 1].word == "more" { lead - 1 } else { lead }
  if name.kind is :name and numbers.is_count(line[at..next]) { next } else { none }
}
