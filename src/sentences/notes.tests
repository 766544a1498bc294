// A [private note] is the adviser's alone, and is never lost.
import ../helpers { today }
import ../trip
import ../words
import ./support { documents, first_line, opening, stretched }

test "the customer doesn't see a note that's inside a name, or has brackets of its own" {
  stay = each(
    "One night at the Hotel [markup 40%] Infante.",
    "One night at the Hotel Infante. [Net rate [code X1] is 80. Offer two nights in Faro.]",
  )
  expect documents(first_line + stay) == documents("{first_line}One night at the Hotel Infante.")
}

test "a note runs to its closing bracket, on a later line" {
  text = "{opening}[net rate 90,\ntwo nights free,\nmarkup 40%] Lovely views.\nFly home."
  expect documents(text) == documents("{opening}Lovely views.\nFly home.")
  expect documents(text).contains("Lovely views.") and trip.read(text, today).flags == []
}

test "a note that's never closed hides only the rest of its line, and I'm told" {
  shown = documents("{opening}Two more nights. [markup 40%\nFly home. [seat 4A]")
  expect not shown.contains("markup") and not shown.contains("seat")
  expect shown.contains("5 nights: 5 in stays") and shown.contains("Porto to London  Sat 8 May")
  expect shown.contains("with 1 problem") and shown.contains("Line 3: This [ isn't closed")
}

// Between them, these have each kind of name, length, date and flag that repeats what was typed.
const sentences = [
  "Fly from Vila Nova de Gaia to Rio de Janeiro on Monday 3 May 2027.",
  "Two quiet nights at the Hotel Infante Sagres, then 3 nights Ponte de Lima B&B.",
  "Board the train in Vila Real to San Sebastián, arriving the next day.",
  "Fly to Hong Kong on 3 May, landing on 5 May.",
  "Four nights: two quiet nights at the Ritz. Two lazy nights.",
  "A few nights in Porto. Opera on 31 June or Friday 4 May.",
  "Two nights. Tea on the ninth day. Golf on your first full day, and fado on Tuesday.",
  "# The Rossis in Iberia",
]

test "a note between any two words changes neither document" {
  sentence = each(sentences)
  note = each("[40%]", "[two more nights in Faro, on 9 May.]", "[a [b] c [d]]", "[a] [b]")
  for at, byte in sentence.bytes {
    if byte != ' ' { continue }
    for after in [" ", ""] {
      expect documents("{first_line}{sentence[..at]} {note}{after}{sentence[at + 1..]}")
        == documents(first_line + sentence)
    }
  }
}

// What the documents say, whichever lines it's on.
fn gist(text: Str) -> Text {
  documents(text)
    .lines()
    .map(line => if line.starts_with("Line ") { line.cut(':').1 else line } else { line })
    .flat_map(line => line.words().list())
    .join(" ")
}

test "a note of several lines, between any two words, changes no date and no word" {
  sentence = each(
    sentences.filter(text => not text.starts_with("#"))
      + ["Train to Madrid. Two nights in Madrid. Booked for Sept. 3."]
  )
  note = each("[40%\nnet]", "[\n\n# Two more nights.\n]", "[a [b\nc] d\n[e]]", "[a\nb] [c\nd]")
  for at, byte in sentence.bytes {
    if byte != ' ' { continue }
    (before, after) = (first_line + sentence[..at], sentence[at..])

    // Plain prose that's left on a line of its own goes with the last arrival, as any does.
    plain_break = if before.ends_with("A few nights in Porto.") { "\n" } else { "" }
    expect gist("{before} {note}{after}") == gist(before + plain_break + after)
  }
}

table Scrap | text: Str {
  word      | "WORD. "
  day       | "on Tuesday "
  open      | "["
  close     | "]"
  new_line  | "\n"
  heading   | "\n# "
}

// Which scraps are private, and whether a [ is left over. It pairs the brackets from the inside
// out.
fn private_scraps(scraps: [Scrap]) -> (List<Bool>, Bool) {
  var is_private = List.filled(scraps.size, false)
  for close, scrap in scraps {
    if scrap is not :close { continue }
    for open in reverse 0..close {
      if scraps[open] is not :open or is_private[open] { continue }
      for at in open..=close { is_private[at] = true }
      break
    }
  }

  var has_leftover = false, is_hiding = false
  for at, scrap in scraps {
    if scrap is :new_line | :heading { is_hiding = false }
    if scrap is :open and not is_private[at] { (has_leftover, is_hiding) = (true, true) }
    if is_hiding { is_private[at] = true }
  }

  (is_private, has_leftover)
}

test "however the brackets fall, the customer sees just the words outside them" (
  scraps: List<Scrap>,
) {
  (is_private, has_leftover) = private_scraps(scraps)
  var text = copy opening
  for at, scrap in scraps { text.add(scrap.text.replace("WORD", "W{at}")) }

  shown = documents(text)
  for at, scrap in scraps {
    if scrap is :word { expect shown.contains("W{at}.") == not is_private[at] }
  }

  expect shown.contains("This [ isn't closed") == has_leftover
}

test "a problem keeps its own line's number, whatever note comes before it" {
  (before, line) = each(
    ("[a\nb]\n", 5),
    ("[a\nb\nc] ", 5),
    ("Rest. [a\nb] ", 4),
    ("# Porto [a\nb] ", 4),
    ("Two [a\nb] more nights.\n", 5),
  )
  expect documents("{opening}{before}{each("A few nights.", "Train from Faro to Vigo.", "[ask")}")
    .contains("To settle\nLine {line}: ")
}

test "F6 keeps a note that's inside a stay's length" {
  expect stretched("Two [check with Ann] nights.", 1) == "Three [check with Ann] nights."
}

test "F5 and F6 keep each note once, and change the rest as they would without it" {
  stay = each(
    "Two nights in Porto.",
    "Another twenty one extra quiet nights.",
    "A couple of lazy nights.",
    "A two week stay.",
    "Spend two weeks in Porto.",
  )
  (note, change) = (each("[ask Ann]", "[ask\nAnn]", "[or 3 [or 4] nights]", "[a] [b]"), each(-1, 1))
  for at, byte in stay.bytes {
    if byte != ' ' { continue }
    text = stretched("{stay[..at]} {note}{stay[at..]}", change)
    expect text.count(note) == 1 and words.without_notes(text) == stretched(stay, change)
  }
}

test "a heading is still one with a note before it" {
  heading = "# Two weeks in Spain\nFly home."
  expect documents("{opening}[net 90] {heading}") == documents(opening + heading)
  expect trip.read("{opening}[net 90] {heading}", today).schedule.nights.size == 3
}

test "notes that open a line change neither document, whatever the line is" {
  line = each(
    sentences[..]
      + ["# Two weeks in Spain", "## Fly to Rome [a\nb] Two more nights.", "Rest. # Two nights."]
  )
  note = each("[40%]", "[# 40%]", "[ref #12 [a]] [b]", "[40%\nnet]", "[a\n# b] [c\n\nd]")
  for space in ["", " "] {
    expect gist("{opening}{note}{space}{line}\nFly home.") == gist("{opening}{line}\nFly home.")
  }
}

test "a note doesn't make a heading of a # in mid-line" {
  note = each("[40%]", "[40%\nnet]")
  expect trip.read("{opening}Rest. {note} # Two more nights.", today).schedule.nights.size == 5
}
