// The words that say that a stay has no bed. They come in two strengths, and "TBC", "TBA" and the
// "arranged" of "to be arranged" have both.
//
// - A word makes a gap anywhere among a stay's own words, whatever it's about: "two nights with
//   dinner TBC". It has no effect from another clause. `clause.read` applies it.
// - A phrase makes a gap only where it's about the bed, so "two nights with dinner to be booked" is
//   a stay. But it reaches back from a later clause: "Two nights. Hotel not booked." It also ends a
//   name. `tokens.read` finds it, and gaps.stet applies it, once the paragraph's steps are known.
import ./words { Word }

pub const single_words = ["unbooked", "arranged", "tbc", "tba", "nowhere"]

// The position after the phrase that begins here, if one does.
pub fn after_phrase(line: [Word], at: Size) -> Size? {
  match (line[at].lower[..], words.at(line, at + 1), words.at(line, at + 2)) {
    ("tbc" | "tba", _, _) => at + 1
    ("not", "booked", _) => at + 2
    ("to", "be", "arranged" | "booked") | ("not", "yet", "booked") | ("no", "hotel", "yet") =>
      at + 3
    else => none
  }
}
