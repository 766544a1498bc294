// Settles each event's date that may have been meant for the stay or the journey beside it.
part of prose

// `line` has the stays' parts blanked out.
fn settle_loose_dates(paragraph: Str, line: [Token], edit pieces: [Piece]) {
  var undated_stay: Size? = none
  for at in 0..pieces.size {
    if at > 0 and pieces[at].stage != pieces[at - 1].stage { undated_stay = none }
    if pieces[at].clause.kind is :stay | :unbooked {
      undated_stay = if pieces[at].clause.dates.is_empty() { at } else { none }
    }

    for position in positions_of_loose_dates(line, pieces[at]) {
      date = line[position]
      if is_start_of_stay(paragraph, line, position) and undated_stay.take() is some(stay) {
        pieces.edit_two(stay, at, (booking, event) => {
          pin_stay(paragraph, date, edit booking.clause, edit event.clause)
        })
      } else if date.kind is :date(first, _) and first.may_exist() {
        pieces[at].loose_dates.push(date.text(paragraph))
      }
    }
  }
}

// The positions of an event's dates, but for those that are plainly its own, as in "with a car from
// 7 May".
fn positions_of_loose_dates(line: [Token], piece: Piece) -> List<Size> {
  is_left_out = piece.tags.any(tag => tag.uncounted is some(:part | :offer))
  if piece.clause.kind is not :other | :outing or is_left_out { return [] }

  var found = List<Size>(), opening = piece.first
  for at in piece.first..piece.next {
    if tokens.is_divider(line[at].word) { opening = at + 1 }
    if line[at].kind is :date(..) and not begins_own_subject(line[opening].word) { found.push(at) }
  }

  found
}

// `mentions` puts a date in place of a named day, but no stay starts "from your second day".
fn is_start_of_stay(paragraph: Str, line: [Token], at: Size) -> Bool {
  tokens.word_before(line, at) is "from" | "commencing"
    and not line[at].text(paragraph).lower_ascii().starts_with("your")
}

fn pin_stay(paragraph: Str, date: Token, edit stay: Clause, edit event: Clause) {
  stay.dates = clause.read_dates(paragraph, [date], stay.kind)
  for moved in stay.dates {
    at = event.dates.find_last_where(dated => dated.text == moved.text)
    _ = event.dates.remove(at else panic("an event has each of its dates"))
  }

  // As in "two nights bed and breakfast in Lisbon from 7 May", whose place has to be checked.
  if (stay.place else stay.lodging) is none and event.dates.is_empty() { stay.place = event.place }
}
