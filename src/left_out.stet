// Finds the lengths that add no nights to the trip.
part of prose

// A run of tokens, by their positions.
type Span { first: Size, next: Size }

// With one of these, or "on request", added nights are only an offer.
const offer_words = ["cost", "costs", "can", "could", "might"]

// In "four nights in Lisbon: two nights at the Ritz and two nights at the Avenida", the later
// lengths are parts of the first. Returns what follows each such colon or "including".
fn leave_out_parts(line: [Token], edit pieces: [Piece]) -> List<Span> {
  var has_whole = false, is_in_parts = false, first = 0, lists = List<Span>()
  for edit piece in pieces {
    for at in first..piece.next {
      token = line[at]
      if ends_parts(token) {
        (has_whole, is_in_parts) = (false, false)
      } else if token.word is ":" | "including" {
        if has_whole and not is_in_parts {
          lists.push(Span { first: at + 1, next: end_of_parts(line, at) })
        }

        is_in_parts = has_whole
      } else if token.kind is :nights(_) and is_in_parts {
        piece.leave_out(token, :part)
      } else if token.kind is :nights(_) and piece.clause.kind is :stay | :unbooked {
        has_whole = true
      }
    }

    first = piece.next
  }

  lists
}

fn end_of_parts(line: [Token], open: Size) -> Size {
  open + (line[open..].find_where(token => ends_parts(token)) else line.size - open)
}

// What follows a stay's colon, bracket or "including" has parts from its first length or count on.
// There are none in "including breakfast, and three at the Avenida".
fn from_first_part(line: [Token], list: Span) -> Span? {
  var takes_counts = line[list.first - 1].word != "including"
  for at in list.first..list.next {
    takes_counts = takes_counts or line[at].word == ":"
    is_count = (takes_counts or at == list.first) and after_count(line, at) is not none
    if is_count or line[at].kind is :nights(_) { return Span { first: at, next: list.next } }
  }

  none
}

// Tags the "three" of "two nights at the Ritz and three at the Avenida". `line` has the stays'
// parts blanked out.
fn tag_counts(line: [Token], edit pieces: [Piece]) {
  var follows_stay = false
  for edit piece in pieces {
    if piece.divider is :sentence { follows_stay = false }
    for at in piece.first..piece.next {
      if follows_stay and after_further_count(line, at) is some(next) {
        piece.tags.push(Tag { range: tokens.range_of(line[at..next]), uncounted: :vague_length })
      }

      if piece.clause.kind is :stay | :unbooked and line[at].kind is :nights(_) | :date(..) {
        follows_stay = true
      }
    }
  }
}

// The same as `after_count`, for one that goes on with a list.
fn after_further_count(line: [Token], at: Size) -> Size? {
  is_listed =
    (word_at(line, at - 2), word_at(line, at - 1)) is (_, "," | "and" | "then") | ("followed", "by")
  if is_listed { after_count(line, at) } else { none }
}

// The position after the number that begins here, if it's that of "three more at the Avenida".
fn after_count(line: [Token], at: Size) -> Size? {
  lead = at + try line[at..].first_items(6).find_where(token => token.word is "at" | "in")
  name = try line.get(if word_at(line, lead + 1) == "the" { lead + 2 } else { lead + 1 })
  next = if lead > at and line[lead - 1].word == "more" { lead - 1 } else { lead }
  if name.kind is :name and lengths.is_count(line[at..next]) { next } else { none }
}

fn ends_parts(token: Token) -> Bool { token.word == "then" or tokens.ends_sentence(token.word) }

fn Piece.leave_out(edit self, length: Token, reason: Uncounted) {
  @clause.drop_nights()
  @tags.retain(tag => tag.uncounted is not none)
  @tags.push(Tag { range: length.range(), uncounted: reason })
}

// As in "an extra night at the Yeatman costs £180".
fn leave_out_offers(line: [Token], edit pieces: [Piece]) {
  offers = pieces.map(piece => offered_length(line, pieces, piece))
  for at, offer in offers {
    if offer is some(length) { pieces[at].leave_out(line[length], :offer) }
  }
}

fn offered_length(line: [Token], pieces: [Piece], stay: Piece) -> Size? {
  if not stay.clause.says_more { return none }
  length = try length_of_stay(line, stay)
  own = start_of_clause(line, pieces, stay, length) + up_to_divider(line, pieces, stay, length)
  if own.any(at => makes_an_offer(line, at, stay)) { length } else { none }
}

// The "Can" of "two more nights Can Picafort" is tagged as a name.
fn makes_an_offer(line: [Token], at: Size, stay: Piece) -> Bool {
  (offer_words.has(line[at].word) or line[at].word == "on" and word_at(line, at + 1) == "request")
    and not stay.tags.any(tag => tag.range.covers(line[at]))
}

// What's inside each round bracket that opens in a stay's own clause, after its length.
fn brackets_of_stays(line: [Token], pieces: [Piece]) -> List<Span> {
  var found = List<Span>()
  for piece in pieces {
    length = length_of_stay(line, piece) else continue
    if found.last() is some(last) and length < last.next { continue }
    for at in rest_of_clause(line, pieces, piece, length) {
      if line[at].word == "(" {
        found.push(Span { first: at + 1, next: end_of_bracket(line, at) })
      }
    }
  }

  found
}

fn length_of_stay(line: [Token], piece: Piece) -> Size? {
  if piece.clause.kind is not :stay | :unbooked { return none }
  piece.first + try line[piece.first..piece.next].find_where(token => token.kind is :nights(_))
}

// The positions that come before a stay's length in its own clause, leaving out what's in brackets.
fn start_of_clause(line: [Token], pieces: [Piece], stay: Piece, length: Size) -> List<Size> {
  var found = List<Size>(), depth = 0
  for at in reverse 0..length {
    word = line[at].word[..]
    if word == ")" or depth > 0 {
      depth += if word == ")" { 1 } else if word == "(" { -1 } else { 0 }
    } else if tokens.is_divider(word) or at < stay.first and ends_clause(line, pieces, at) {
      break
    } else {
      found.push(at)
    }
  }

  found
}

// The positions that follow a stay's length in its own clause, leaving out what's in brackets. The
// clause goes on past the stay's piece in "four nights in Lisbon with breakfast".
fn rest_of_clause(line: [Token], pieces: [Piece], stay: Piece, length: Size) -> List<Size> {
  var found = List<Size>(), at = length + 1
  while at < line.size {
    if line[at].word == "(" {
      found.push(at)
      at = end_of_bracket(line, at)
      if word_at(line, at) != ")" { break }
    } else if at < stay.next or not ends_clause(line, pieces, at) {
      found.push(at)
    } else {
      break
    }

    at += 1
  }

  found
}

// The same, without any aside that the piece takes in, as in "two more nights, so you can swim,
// from 6 May".
fn up_to_divider(line: [Token], pieces: [Piece], stay: Piece, length: Size) -> List<Size> {
  rest = rest_of_clause(line, pieces, stay, length).filter(at => line[at].word != "(")
  rest[..rest.find_where(at => tokens.is_divider(line[at].word)) else rest.size]
}

// Whether the token at this position is a divider, or is in a step.
fn ends_clause(line: [Token], pieces: [Piece], at: Size) -> Bool {
  tokens.is_divider(line[at].word)
    or pieces[pieces.partition_point(piece => piece.next <= at)].clause.kind is not :other | :outing
}

// The position of the ")" that closes this "(". If none does, it ends where a colon's parts would.
fn end_of_bracket(line: [Token], open: Size) -> Size {
  var depth = 0
  for at in open..line.size {
    if line[at].word == "(" { depth += 1 }
    if line[at].word == ")" { depth -= 1 }
    if depth == 0 { return at }
  }

  end_of_parts(line, open)
}

// It's none if the bracket has no length. Details that open it stay with the whole stay, as the
// dates do in "four nights (6-10 May: two nights at the Ritz)".
fn parts_in(line: [Token], pieces: [Piece], bracket: Span) -> Span? {
  if not has_nights(line[bracket.first..bracket.next]) { return none }
  piece = try pieces.get(pieces.partition_point(each => each.first < bracket.first))
  if piece.first < bracket.next { Span { first: piece.first, next: bracket.next } } else { none }
}

// Reads the parts in a bracket, none of which takes a night.
fn pieces_of_parts(paragraph: Str, line: [Token], parts: Span) -> List<Piece> {
  var pieces = pieces_of(paragraph, line[parts.first..parts.next])
  for edit piece in pieces {
    (piece.first, piece.next) = (parts.first + piece.first, parts.first + piece.next)
    piece.divider = :comma
    for token in line[piece.first..piece.next] {
      if token.kind is :nights(_) { piece.leave_out(token, :part) }
    }
  }

  pieces
}

// The tokens, with commas in place of those in the spans, so that the rest keep their positions.
fn blanked(line: [Token], spans: [Span]) -> List<Token> {
  var rest = copy line
  for span in spans {
    for edit token in rest[span.first..span.next] { (token.kind, token.word) = (:word, ",") }
  }

  rest
}
