// "Boat trip on 4 May" has only small words, but it's something to do, as "boat tour" is.
part of clause

fn Clause.is_dated_ride(self, line: [Token]) -> Bool {
  is_ride = any at in 1..line.size {
    line[at].word == "trip" and is_travel_word(line[at - 1].word) and line[at - 1].word != "return"
  }

  is_ride
    and line.any(token => token.kind is :date(..))
    and not (@destination is not none or @goes_home or is_overnight(line))
}

// As a detail, it would give its date to the clause beside it, or the trip would go on from that
// day. One that has an origin is an outing, so that the place is checked.
fn Clause.classify_ride(edit self, line: [Token]) {
  @is_detail = false
  @kind = @classify(line)
  if @kind is :other and @origin is not none { @kind = :outing }
}

// Whether it's of the kind that `undated` is, but for what a date makes of a ride. "Boat trip from
// Gaia" is a leaving, and "boat trip from Gaia on 4 May" an outing.
pub fn Clause.is_dated_form_of(self, undated: Clause) -> Bool {
  @kind == undated.kind or @kind is :outing and undated.kind is :leave
}
