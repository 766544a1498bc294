// Finds the words of a stay's own clause, which may run past its piece on either side. A word
// there can make it an offer or a gap, and a bracket there holds its parts.
part of prose

fn length_of_stay(line: [Token], piece: Piece) -> Size? {
  if piece.clause.kind is not :stay | :unbooked { return none }
  piece.first + try line[piece.first..piece.next].find_where(token => token.kind is :nights(_))
}

// The positions that come before a stay's length in its own clause, leaving out what's in brackets.
fn start_of_clause(line: [Token], pieces: [Piece], stay: Piece, length: Size) -> List<Size> {
  var found = List<Size>(), depth = 0
  for at in reverse 0..length {
    word = line[at].word[..]
    if word == ")" or depth > 0 {
      depth += if word == ")" { 1 } else if word == "(" { -1 } else { 0 }
    } else if tokens.is_divider(word) or at < stay.first and ends_clause(line, pieces, at) {
      break
    } else {
      found.push(at)
    }
  }

  found
}

// The positions that follow a stay's length in its own clause, leaving out what's in brackets. The
// clause goes on past the stay's piece in "four nights in Lisbon with breakfast".
fn rest_of_clause(line: [Token], pieces: [Piece], stay: Piece, length: Size) -> List<Size> {
  var found = List<Size>(), at = length + 1
  while at < line.size {
    if line[at].word == "(" {
      found.push(at)
      at = end_of_bracket(line, at)
      if word_at(line, at) != ")" { break }
    } else if at < stay.next or not ends_clause(line, pieces, at) {
      found.push(at)
    } else {
      break
    }

    at += 1
  }

  found
}

// The same, without any aside that the piece takes in, as in "two more nights, so you can swim,
// from 6 May".
fn up_to_divider(line: [Token], pieces: [Piece], stay: Piece, length: Size) -> List<Size> {
  rest = rest_of_clause(line, pieces, stay, length).filter(at => line[at].word != "(")
  rest[..rest.find_where(at => tokens.is_divider(line[at].word)) else rest.size]
}

// Whether the token at this position is a divider, or is in a step.
fn ends_clause(line: [Token], pieces: [Piece], at: Size) -> Bool {
  tokens.is_divider(line[at].word)
    or pieces[pieces.partition_point(piece => piece.next <= at)].clause.kind is not :other | :outing
}

// The position of the ")" that closes this "(". If none does, it ends where a colon's parts would.
fn end_of_bracket(line: [Token], open: Size) -> Size {
  var depth = 0
  for at in open..line.size {
    if line[at].word == "(" { depth += 1 }
    if line[at].word == ")" { depth -= 1 }
    if depth == 0 { return at }
  }

  end_of_parts(line, open)
}
