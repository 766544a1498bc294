// Settles words about travel that name no destination. They may be a remark on the journey before
// them, or a part of the trip that would otherwise be missed.
import ./after_journey { Journey }
import ./arrivals
import ./clause { has_any }
import ./entry { place_named }
import ./excerpts { Excerpt, clause_of, passage_of }
import ./outline { Paragraph }
import ./problem { Flag }
import ./prose { Mark }
import ./route { Place }
import ./tokens { Token, word_at }

// Drops the clauses that only seem to be steps, given the journey before them. In "Train to Madrid.
// Board the train in Porto", the traveler leaves Porto only once.
pub fn drop_false_steps(edit paragraphs: [Paragraph], excerpts: [Excerpt]) {
  outset = after_journey.outset_of(paragraphs, excerpts)
  var here: Place? = none, just_left: Place? = none, journey: Journey? = none
  for at, excerpt in excerpts {
    if journey is some(last) {
      after_journey.settle(edit paragraphs, excerpts, last, excerpt, outset)
    }

    said = copy clause_of(paragraphs, excerpt) else continue
    origin = place_named(said.origin)
    match said.kind {
      :journey => {
        (just_left, here) = (origin else here, place_named(said.destination))
        journey = Journey { excerpt: at, left: just_left }
      }
      :stay | :unbooked =>
        (just_left, here, journey) = (none, place_named(said.place) else here, none)
      :arrive => {
        here = place_named(said.place) else here
        if journey is some(last) and not arrivals.is_own(paragraphs, excerpts, last.excerpt, at) {
          journey = none
        }
      }
      :leave => {
        is_repeat = just_left is some(left) and origin?.key == left.key and said.dates.is_empty()
        if is_repeat and not has_any(excerpt.words, tokens.leaving_words) {
          passage_of(edit paragraphs, excerpt).clause = none
        } else {
          journey = none
        }

        here = here else origin
      }
      :outing | :other => {}
    }
  }
}

// Flags words such as "overnight train via Burgos" that gave no night. They aren't counted, since
// they may be about something else.
pub fn uncounted_nights(paragraphs: [Paragraph], excerpts: [Excerpt]) -> List<Flag> {
  claim every flag in result { flag.problem.is_doubt() and flag.paragraph < paragraphs.size }

  var flags = List<Flag>(), is_on_the_way = false
  for excerpt in excerpts {
    if clause_of(paragraphs, excerpt) is some(said) and said.kind is :journey | :stay | :unbooked {
      is_on_the_way =
        said.kind is :journey and (said.nights != 0 or said.dates.any(dated => dated.is_arrival))
    }

    is_flagged = passage_of(paragraphs, excerpt).marks.any(mark => mark.uncounted == :part)
    if is_on_the_way or is_flagged { continue }
    phrase = night_on_the_way(excerpt.words) else continue
    flags.push(Flag {
      paragraph: excerpt.paragraph,
      problem: :uncounted_night(phrase.text(paragraphs[excerpt.paragraph].text)),
    })
  }

  flags
}

// The first words that speak of one, as far as their vehicle.
fn night_on_the_way(words: [Token]) -> Mark? {
  for at, token in words {
    if not is_night_on_the_way(words, at) { continue }
    vehicle = words[at..].first_items(4).first_where(each => tokens.vehicles.has(each.word))
    return Mark { start: token.start, end: vehicle?.end else token.end }
  }

  none
}

// Whether the word at this position speaks of one. It doesn't in "overnight bag" or "the sleeper
// has cabins".
fn is_night_on_the_way(words: [Token], at: Size) -> Bool {
  (before, after) = (word_at(words, at - 1), word_at(words, at + 1))
  is_described = has_any(words[at + 1..].first_items(2), ["is", "has"])
  if is_described or after is "bag" | "bags" | "case" | "parking" { return false }

  has_vehicle = has_any(words[max(at - 1, 0)..].first_items(5), tokens.vehicles)
  match words[at].word[..] {
    "overnight" => has_vehicle or at == 0 or tokens.is_divider(before)
    "sleeper" => before != "light"
    "red" => after == "eye"
    "night" | "sleep" => after is "train" | "ferry" | "flight" or after == "on" and has_vehicle
    else => false
  }
}
