// Reads a paragraph: cuts it into clauses, joins each detail to the clause that it belongs to, and
// gives every clause its share of the text.
part counts, gaps, loose_dates, offers, own_clause, stay_parts

import ./clause { Clause, Dated, has_any }
import ./entry { bed_of }
import ./numbers
import ./places
import ./problem { Uncounted }
import ./repeated_nights
import ./tokens { ByteRange, Token, has_name_after, has_nights, word_at }

// A part of the paragraph, in bytes. The passages are in order, and one with no clause is only
// prose.
pub data Passage {
  start: Size,
  end: Size,
  clause: Clause?,
  tags: List<Tag> = [],
  // The clause's own words, without the prose around them.
  own: ByteRange = ByteRange { start: 0, end: 0 },
  stage: Stage = Stage {},
  // An event's dates, as they were typed, that could have been meant for a booking in its stage.
  loose_dates: List<Text> = [],
}

// A paragraph's clauses are in one stage if they're in one sentence, with no "then" between them.
pub data Stage { number: Size = 0, follows_then: Bool = false }

// Words whose tokens don't show what was made of them: that they were understood, or why they
// aren't counted.
pub data Tag { range: ByteRange, uncounted: Uncounted? = none }

pub fn Passage.tag_of(self, token: Token) -> Tag? {
  @tags.first_where(tag => tag.range.covers(token))
}

// What divides a clause from the one before it. A clause is `implied` where nothing does, as the
// stay is in "fly to Porto for three nights".
type Divider = sentence | conjunction | comma | implied

// A run of tokens, by their positions.
type Piece {
  first: Size,
  next: Size,
  divider: Divider,
  clause: Clause,
  tags: List<Tag> = [],
  stage: Stage = Stage {},
  loose_dates: List<Text> = [],
}

fn Piece.leave_out(edit self, length: Token, reason: Uncounted) {
  @clause.drop_nights()
  @tags.retain(tag => tag.uncounted is not none)
  @tags.push(Tag { range: length.range(), uncounted: reason })
}

pub fn passages(paragraph: Str, line: [Token]) -> List<Passage> {
  var pieces = pieces_of(paragraph, line)

  // Parts come first, since setting some aside makes the pieces anew. It also means that a part
  // with a price is flagged as a part, and not as an offer.
  parts = leave_out_parts(paragraph, line, edit pieces)
  leave_out_offers(line, edit pieces)

  // "Hotel TBC" reaches back to the last step, and by now no part or offer is taken for a stay.
  open_gaps(paragraph, line, edit pieces)

  // The passes above look a token up among pieces that don't overlap, and these may be inside
  // their stay's.
  add_pieces_set_aside(paragraph, line, parts, edit pieces)

  // The rest need to know which pieces are still stays. They don't see the parts, since a "then",
  // a date or a count among those isn't the whole stay's. A date pins only within its stage.
  outside = if parts.everywhere.is_empty() { line } else { blanked(line, parts.everywhere)[..] }
  number_stages(outside, edit pieces)
  settle_loose_dates(paragraph, outside, edit pieces)
  tag_counts(outside, edit pieces)
  share_out(paragraph, line, pieces)
}

fn pieces_of(paragraph: Str, line: [Token]) -> List<Piece> {
  var pieces = List<Piece>()
  for piece in take cut(paragraph, line) {
    if owner_of(paragraph, line, pieces, piece) is some(at) {
      pieces.truncate(at + 1)
      pieces[at].next = piece.next
      pieces[at].clause = clause.read(paragraph, line[pieces[at].first..piece.next])
    } else {
      pieces.push(piece)
    }
  }

  for edit piece in pieces {
    words = line[piece.first..piece.next]
    if places.boarding(paragraph, words, piece.clause) is some(name) { piece.clause.origin = name }
    piece.tags = places.name_stay(paragraph, words, edit piece.clause)
    piece.tags += places.hyphenated_routes(paragraph, words)
  }

  pass_dates_on(line, edit pieces)

  for at in 1..pieces.size {
    pieces.edit_two(at - 1, at, (before, after) => {
      pass_date_back(line, edit before, edit after)
      pass_boarding(paragraph, line, edit before, edit after)
    })
  }

  add_leavings(paragraph, line, edit pieces)
  pieces
}

fn cut(paragraph: Str, line: [Token]) -> List<Piece> {
  var pieces = List<Piece>(), first = 0, divider: Divider = :sentence
  for at in 0..=line.size {
    found = if at == line.size {
      Divider.sentence
    } else {
      divider_at(paragraph, line, first, at) else continue
    }

    if first < at {
      pieces.push(Piece {
        first,
        next: at,
        divider,
        clause: clause.read(paragraph, line[first..at]),
      })

      divider = found
    } else if Int(found) < Int(divider) {
      divider = found  // Of two in a row, as in ", then", the stronger counts.
    }

    first = if found is :implied { at } else { at + 1 }
  }

  pieces
}

// `first` is where the clause that's being read began.
fn divider_at(paragraph: Str, line: [Token], first: Size, at: Size) -> Divider? {
  (word, next) = (line[at].word[..], word_at(line, at + 1))
  if tokens.ends_sentence(word) { return :sentence }
  if word == "and" and next == "back" and word_at(line, at + 2) != "to" { return none }
  if tokens.is_conjunction(word) { return :conjunction }
  if tokens.is_comma(word) { return :comma }

  so_far = line[first..at]
  if line[at].kind is :nights(_) {
    is_new = has_nights(so_far) or has_goal(so_far) or has_any(so_far, tokens.leaving_words)
    return if is_new { :implied } else { none }
  }

  // What follows these has its own date, as in "to Madrid for the opera on 12 May".
  gives_purpose = word == "for" and next is "the" | "a" | "an" and word_at(line, at + 2) != "day"
    or word == "to" and next is "see" | "attend" | "visit"
  if gives_purpose and (has_nights(so_far) or has_goal(so_far)) { return :implied }

  // The length in "at Santander board the two-night ferry" isn't a stay's.
  if at > first
      and line[at - 1].kind is :nights(_)
      and word_at(line, at - 2) is "the" | "a"
      and tokens.vehicles.has(word) {
    return none
  }

  if word is "with" | "including"
      and has_nights(so_far)
      and not places.names_of_stay(paragraph, so_far).is_empty() {
    return :implied
  }

  follows_stay = word is "with" | "including" | "overnight" | "night" or tokens.is_travel_word(word)
  if follows_stay and has_nights(so_far) and has_name_after(so_far, ["in", "at"]) {
    :implied
  } else {
    none
  }
}

fn has_goal(line: [Token]) -> Bool {
  has_name_after(line, ["to"])
    or has_any(line, ["home"]) and line.any(token => tokens.is_travel_word(token.word))
}

// The earlier piece that this one is a part of. A date can reach its step past an aside, as in "fly
// to Rome, business class, on 12 May".
fn owner_of(paragraph: Str, line: [Token], earlier: [Piece], piece: Piece) -> Size? {
  // In "leave Porto, board the train in Lisbon to Madrid", both places have to be checked.
  if earlier.last()?.clause.origin is some(origin)
      and places.boarding(paragraph, line[piece.first..piece.next], piece.clause) is some(other)
      and other != origin {
    return none
  }

  if piece.divider is :comma and piece.clause.is_detail and not piece.clause.dates.is_empty() {
    at = earlier.find_last_where(each => not is_aside(line, each))
    if at is some(step)
        and earlier[step].clause.kind is :stay | :unbooked | :journey
        and belong_together(line, earlier[step], piece) {
      return step
    }
  }

  if belong_together(line, try earlier.last(), piece) { earlier.size - 1 } else { none }
}

fn is_aside(line: [Token], piece: Piece) -> Bool {
  piece.divider is :comma
    and says_nothing(piece.clause)
    and not begins_own_subject(line[piece.first].word)
}

// A clause that begins with one of these may have a date of its own.
fn begins_own_subject(word: Str) -> Bool { word is "with" | "for" | "including" }

fn says_nothing(said: Clause) -> Bool { said.kind is :other and said.dates.is_empty() }

fn belong_together(line: [Token], before: Piece, after: Piece) -> Bool {
  if is_journeys_length(line, before, after) { return true }
  if conflict(before.clause, after.clause) or conflict(after.clause, before.clause) { return false }
  is_event = before.clause.kind is :other | :outing and not before.clause.dates.is_empty()
  if is_event and after.clause.kind is :journey { return false }

  words = line[after.first..after.next]
  is_stay = before.clause.kind is :stay | :unbooked
  if is_stay and has_any(words, tokens.vehicles) { return false }

  // In "two nights at the Ritz, 3 in Sintra", the Ritz isn't in Sintra.
  if is_stay and after_further_count(line, after.first) is not none { return false }

  has_date = not after.clause.dates.is_empty()
  match after.divider {
    // As in "Three nights in Madrid. Booked for 12 May."
    :sentence => before.clause.kind is not :other
      and after.clause.is_detail
      and has_date
      and has_any(words, clause.booking_words)
    :conjunction => false
    :comma | :implied => before.clause.is_detail and before.clause.kind is not :journey
      or after.clause.is_detail
      or is_stay and after.clause.nights is none and has_date and has_any(words, ["from", "until"])
  }
}

fn is_journeys_length(line: [Token], before: Piece, after: Piece) -> Bool {
  before.clause.kind is :journey
    and after.divider is :comma | :implied
    and not has_nights(line[before.first..before.next])
    and repeated_nights.gives_length(before.clause, after.clause, line[after.first - 1..after.next])
}

// Whether one clause that said both would lose something. It's asked both ways round.
fn conflict(a: Clause, b: Clause) -> Bool {
  b_moves = b.origin is not none or b.destination is not none or b.goes_home or b.kind is :journey
  a.kind is :stay | :unbooked and b_moves
    or (a.destination is not none or a.goes_home) and (b.destination is not none or b.goes_home)
    or a.origin is not none and b.origin is not none
    or a.place is not none and b.place is not none and a.place != b.place
}

// In "fly to Porto for three nights on 3 May" the date is the flight's, which "from 3 May" isn't.
fn pass_date_back(line: [Token], edit before: Piece, edit after: Piece) {
  if after.divider is :implied
      and before.clause.kind is :journey
      and before.clause.dates.is_empty() {
    if after.clause.kind is :stay
        and after.clause.dates.size == 1
        and has_any(line[after.first..after.next], ["on"]) {
      swap(edit before.clause.dates, edit after.clause.dates)
    }
  }
}

// As in "board the train in Lisbon and travel to Madrid" and "train to Madrid, boarding in Lisbon".
fn pass_boarding(paragraph: Str, line: [Token], edit before: Piece, edit after: Piece) {
  if after.divider is :sentence { return }
  if before.clause.kind is :other
      and after.clause.kind is :journey
      and after.clause.origin is none {
    after.clause.origin = places.boarded_at(paragraph, line[before.first..before.next])
  }

  // In "fly to Miami, boarding the ship in Key West", it's something else that's boarded.
  is_detail = after.divider is :comma
    and after.clause.kind is :other
    and word_at(line, after.first + 1) is "in" | "at"
  if is_detail and before.clause.kind is :journey and before.clause.origin is none {
    before.clause.origin = places.boarded_at(paragraph, line[after.first..after.next])
  }
}

// "Fly back from Lisbon" is no journey, since it has no destination, but it does leave a place.
// Straight after a journey in the same sentence, it's about that journey.
fn add_leavings(paragraph: Str, line: [Token], edit pieces: [Piece]) {
  for at in 0..pieces.size {
    piece = pieces[at]
    follows_journey =
      piece.divider is not :sentence and pieces.get(at - 1)?.clause.kind is some(:journey)
    if not says_nothing(piece.clause) or follows_journey { continue }
    origin =
      places.set_out_from(paragraph, line[piece.first..piece.next], piece.clause) else continue

    // The next clause is checked for it, as in "board the train in Lisbon and travel to Madrid".
    if pieces.get(at + 1) is some(next)
        and next.clause.kind is :journey
        and next.clause.origin == origin {
      continue
    }

    edit said = pieces[at].clause
    said = Clause { ..said, kind: :leave, origin, place: none, lodging: none }
  }
}

// A date that opens a sentence is also its journey's, as in "On 12 May, pack and fly to Rome".
fn pass_dates_on(line: [Token], edit pieces: [Piece]) {
  var opening = List<Dated>()
  for edit piece in pieces {
    words = line[piece.first..piece.next]
    if piece.divider is :sentence or moves_on_in_time(words) { opening.clear() }

    if piece.clause.kind is :journey and piece.clause.dates.all(dated => dated.is_end) {
      piece.clause.dates = opening + piece.clause.dates
    }

    if not says_nothing(piece.clause) { opening.clear() }

    opens_with_date =
      piece.divider is :sentence and words.first_items(2).any(token => token.kind is :date(..))
    if opens_with_date and piece.clause.kind is :other and (words[0].word is "" | "on") {
      opening = piece.clause.dates
    }
  }
}

// As "the next day, fly to Rome" does, and "fly to Rome, arriving the next day" doesn't.
pub fn moves_on_in_time(line: [Token]) -> Bool {
  for at, token in line {
    if clause.is_arrival(line, at) { break }
    if token.word is "next" | "following" | "later" { return true }
  }

  false
}

fn number_stages(line: [Token], edit pieces: [Piece]) {
  var stage = Stage {}, passed = 0
  for edit piece in pieces {
    for token in line[passed..piece.first] {
      if ends_parts(token) {
        stage = Stage { number: stage.number + 1, follows_then: token.word == "then" }
      }
    }

    (piece.stage, passed) = (stage, piece.first)
  }
}

// A passage begins with each sentence, and with each further clause that says something.
fn share_out(paragraph: Str, line: [Token], pieces: [Piece]) -> List<Passage> {
  var found = List<Passage>()
  for piece in pieces {
    var next = Passage {
      start: 0,
      end: paragraph.size,
      clause: if says_nothing(piece.clause) { none } else { piece.clause },
      tags: piece.tags,
      own: tokens.range_of(line[piece.first..piece.next]),
      stage: piece.stage,
      loose_dates: piece.loose_dates,
    }

    if edit found.last() is some(last) {
      if piece.divider is not :sentence and (next.clause is none or last.clause is none) {
        last.tags += piece.tags
        if next.clause is not none {
          last = Passage { ..next, start: last.start, tags: last.tags }
        }

        continue
      }

      next.start = line[lead_in(line, piece)].start
      last.end = next.start
    }

    found.push(next)
  }

  found
}

// The position of the piece's first token, counting the small words that lead into it.
fn lead_in(line: [Token], piece: Piece) -> Size {
  var at = piece.first
  while word_at(line, at - 1) is "then" | "and" | "before" | "after" | "followed" | "but" | "for"
      | "(" {
    at -= 1
  }

  at
}
