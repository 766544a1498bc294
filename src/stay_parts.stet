// Leaves out the parts of a stay, which follow its colon or "including", or are in its brackets.
part of prose

// A run of tokens, by their positions.
type Span { first: Size, next: Size }

// Where a paragraph's stays have parts.
type Parts {
  // The ones in brackets that have a length, which have no pieces until `add_pieces_set_aside`.
  set_aside: List<Span>,
  // Those and all the others, even bare counts, as in "four nights: two at the Ritz".
  everywhere: List<Span>,
}

fn leave_out_parts(paragraph: Str, line: [Token], edit pieces: List<Piece>) -> Parts {
  in_brackets = brackets_of_stays(line, pieces)
  set_aside = in_brackets.filter_map(bracket => parts_in(line, pieces, bracket))

  // A place or a date that follows a bracket is the whole stay's, and not its last part's.
  if not set_aside.is_empty() { pieces = pieces_of(paragraph, blanked(line, set_aside)) }

  // A colon in a bracket, as in "(board: none)", makes no parts of what follows the bracket.
  after_colons = leave_out_after_colons(
    if in_brackets.is_empty() { line } else { blanked(line, in_brackets)[..] },
    edit pieces,
  )

  others = (in_brackets + after_colons).filter_map(span => from_first_part(line, span))
  Parts { everywhere: set_aside + others, set_aside }
}

fn add_pieces_set_aside(paragraph: Str, line: [Token], parts: Parts, edit pieces: List<Piece>) {
  for span in parts.set_aside { pieces += pieces_of_parts(paragraph, line, span) }
  pieces.sort_by(piece => piece.first)
}

// What's inside each round bracket that opens in a stay's own clause, after its length.
fn brackets_of_stays(line: [Token], pieces: [Piece]) -> List<Span> {
  var found = List<Span>()
  for piece in pieces {
    length = length_of_stay(line, piece) else continue
    if found.last() is some(last) and length < last.next { continue }
    for at in rest_of_clause(line, pieces, piece, length) {
      if line[at].word == "(" {
        found.push(Span { first: at + 1, next: end_of_bracket(line, at) })
      }
    }
  }

  found
}

// It's none if the bracket has no length. Details that open it stay with the whole stay, as the
// dates do in "four nights (6-10 May: two nights at the Ritz)".
fn parts_in(line: [Token], pieces: [Piece], bracket: Span) -> Span? {
  if not has_nights(line[bracket.first..bracket.next]) { return none }
  piece = try pieces.get(pieces.partition_point(each => each.first < bracket.first))
  if piece.first < bracket.next { Span { first: piece.first, next: bracket.next } } else { none }
}

// In "four nights in Lisbon: two nights at the Ritz and two nights at the Avenida", the later
// lengths are parts of the first. Returns what follows each such colon or "including".
fn leave_out_after_colons(line: [Token], edit pieces: [Piece]) -> List<Span> {
  var has_whole = false, is_in_parts = false, first = 0, found = List<Span>()
  for edit piece in pieces {
    for at in first..piece.next {
      token = line[at]
      if ends_parts(token) {
        (has_whole, is_in_parts) = (false, false)
      } else if token.word is ":" | "including" {
        if has_whole and not is_in_parts {
          found.push(Span { first: at + 1, next: end_of_parts(line, at) })
        }

        is_in_parts = has_whole
      } else if token.kind is :nights(_) and is_in_parts {
        piece.leave_out(token, :part)
      } else if token.kind is :nights(_) and piece.clause.kind is :stay | :unbooked {
        has_whole = true
      }
    }

    first = piece.next
  }

  found
}

fn end_of_parts(line: [Token], open: Size) -> Size {
  open + (line[open..].find_where(token => ends_parts(token)) else line.size - open)
}

fn ends_parts(token: Token) -> Bool { token.word == "then" or tokens.ends_sentence(token.word) }

// What follows a stay's colon, bracket or "including" has parts from its first length or count on.
// There are none in "including breakfast, and three at the Avenida".
fn from_first_part(line: [Token], span: Span) -> Span? {
  var takes_counts = line[span.first - 1].word != "including"
  for at in span.first..span.next {
    takes_counts = takes_counts or line[at].word == ":"
    is_count = (takes_counts or at == span.first) and after_count(line, at) is not none
    if is_count or line[at].kind is :nights(_) { return Span { first: at, next: span.next } }
  }

  none
}

// Reads the parts in a bracket, none of which takes a night.
fn pieces_of_parts(paragraph: Str, line: [Token], parts: Span) -> List<Piece> {
  var pieces = pieces_of(paragraph, line[parts.first..parts.next])
  for edit piece in pieces {
    (piece.first, piece.next) = (parts.first + piece.first, parts.first + piece.next)
    piece.divider = :comma
    for token in line[piece.first..piece.next] {
      if token.kind is :nights(_) { piece.leave_out(token, :part) }
    }
  }

  pieces
}

// The tokens, with commas in place of those in the spans, so that the rest keep their positions.
fn blanked(line: [Token], spans: [Span]) -> List<Token> {
  var rest = copy line
  for span in spans {
    for edit token in rest[span.first..span.next] { (token.kind, token.word) = (:word, ",") }
  }

  rest
}
