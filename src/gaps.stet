// Makes a gap of each stay that a phrase such as "not booked" is about. no_bed.stet has the
// phrases, and says how they differ from the single words, whose stays are gaps already.
part of prose

// With any other word, as in "dinner is not booked", a later clause is about something else.
const bed_words = ["accommodation", "hotel", "room", "still", "with", "the", "is"]

// What's said about a bed reaches back to the last step, in its sentence or the one before.
fn open_gaps(paragraph: Str, line: [Token], edit pieces: [Piece]) {
  if not line.any(token => token.says_no_bed) { return }
  for at in 0..pieces.size {
    if lacks_bed(paragraph, line, pieces, pieces[at]) { pieces[at].clause.kind = :unbooked }
  }

  clauses = cut(paragraph, line)
  var last_step: Size? = none, is_next_sentence = false
  for at, said in clauses {
    if said.divider is :sentence {
      if is_next_sentence { last_step = none }
      is_next_sentence = true
    }

    if step_made_by(line, pieces, said) is some(step) and step != last_step {
      (last_step, is_next_sentence) = (step, false)
    }

    // In "not booked: the train to Madrid", it's about what follows.
    labeled = if word_at(line, said.next) == ":" and clauses.get(at + 1) is some(next) {
      step_made_by(line, pieces, next)
    } else {
      none
    }

    edit stay = pieces[labeled else last_step else continue]
    is_joined = stay.first <= said.first < stay.next
    words =
      line[said.first..said.next].filter(token => not (is_joined and says_where_or_when(token)))
    if stay.clause.kind is :stay and says_only_no_bed(paragraph, words) {
      stay.clause.kind = :unbooked
    }
  }
}

// Whether it's a stay whose own clause says so. A "with" begins another, as in "two more nights
// with dinner to be booked".
fn lacks_bed(paragraph: Str, line: [Token], pieces: [Piece], stay: Piece) -> Bool {
  if stay.clause.kind is not :stay { return false }
  length = length_of_stay(line, stay) else stay.first
  rest = up_to_divider(line, pieces, stay, length)
  end = rest.find_where(
    at => line[at].word is "with" | "including" or at >= stay.next and line[at].word == "for"
  ) else rest.size

  own = start_of_clause(line, pieces, stay, length) + rest[..end]
  own.any(at => line[at].says_no_bed)
    or says_only_no_bed(paragraph, rest[end..].map(at => line[at]))
}

fn says_only_no_bed(paragraph: Str, words: [Token]) -> Bool {
  words.any(token => token.says_no_bed)
    and words.all(
      token => token.says_no_bed
        or token.text(paragraph).lower_ascii().words().all(word => bed_words.has(word))
    )
}

// Names and dates that are joined to a stay are its own, as in "hotel to be booked from 7 May".
fn says_where_or_when(token: Token) -> Bool {
  token.kind is :name | :date(..) | :day(_) and not token.says_no_bed
    or token.word is "in" | "at" | "on" | "from" | "for" | "until"
}

// The position of the step that this clause makes. A clause that's only joined to one makes none.
fn step_made_by(line: [Token], pieces: [Piece], said: Piece) -> Size? {
  at = pieces.partition_point(piece => piece.next <= said.first)
  piece = try pieces.get(at)
  if said.first < piece.first or bed_of(piece.clause.kind) is none { return none }

  // By itself, "fly back from Lisbon" isn't read as a leaving.
  is_leaving = piece.clause.kind is :leave
    and has_name_after(line[said.first..said.next], ["from", "in", "at"])
  if is_leaving or bed_of(said.clause.kind) is not none { at } else { none }
}
