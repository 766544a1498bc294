// Flags the words about a night on the way that gave none.
import ./clause { has_any }
import ./excerpts { Excerpt, clause_of, passage_of }
import ./outline { Paragraph }
import ./problem { Flag }
import ./prose { Mark }
import ./tokens { Token, word_at }

// Flags words such as "overnight train via Burgos" that gave no night. They aren't counted, since
// they may be about something else.
pub fn uncounted_nights(paragraphs: [Paragraph], excerpts: [Excerpt]) -> List<Flag> {
  claim every flag in result { flag.problem.is_doubt() and flag.paragraph < paragraphs.size }

  var flags = List<Flag>(), is_on_the_way = false
  for excerpt in excerpts {
    if clause_of(paragraphs, excerpt) is some(said) and said.kind is :journey | :stay | :unbooked {
      is_on_the_way =
        said.kind is :journey and (said.nights != 0 or said.dates.any(dated => dated.is_arrival))
    }

    is_flagged = passage_of(paragraphs, excerpt).marks.any(mark => mark.uncounted == :part)
    if is_on_the_way or is_flagged { continue }
    phrase = night_on_the_way(excerpt.words) else continue
    flags.push(Flag {
      paragraph: excerpt.paragraph,
      problem: :uncounted_night(phrase.text(paragraphs[excerpt.paragraph].text)),
    })
  }

  flags
}

// The first words that speak of one, as far as their vehicle.
fn night_on_the_way(words: [Token]) -> Mark? {
  for at, token in words {
    if not is_night_on_the_way(words, at) { continue }
    vehicle = words[at..].first_items(4).first_where(each => tokens.vehicles.has(each.word))
    return Mark { start: token.start, end: vehicle?.end else token.end }
  }

  none
}

// Whether the word at this position speaks of one. It doesn't in "overnight bag" or "the sleeper
// has cabins".
fn is_night_on_the_way(words: [Token], at: Size) -> Bool {
  (before, after) = (word_at(words, at - 1), word_at(words, at + 1))
  is_described = has_any(words[at + 1..].first_items(2), ["is", "has"])
  if is_described or after is "bag" | "bags" | "case" | "parking" { return false }

  has_vehicle = has_any(words[max(at - 1, 0)..].first_items(5), tokens.vehicles)
  match words[at].word[..] {
    "overnight" => has_vehicle or at == 0 or tokens.is_divider(before)
    "sleeper" => before != "light"
    "red" => after == "eye"
    "night" | "sleep" => after is "train" | "ferry" | "flight" or after == "on" and has_vehicle
    else => false
  }
}
