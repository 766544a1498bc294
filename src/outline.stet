// Reads a whole text, a paragraph at a time. One that begins with # is a heading.
import unicode
import ./after_journey
import ./arrival_words
import ./arrivals
import ./clause { Clause }
import ./excerpts
import ./line_breaks
import ./mentions { Mention }
import ./problem { Flag, Problem }
import ./prose { Tag, Passage }
import ./repeated_nights
import ./tokens { Token, word_at }
import ./words

pub data Paragraph {
  // Its byte offset in the whole text, and the number of its first line, from 0.
  start: Size,
  line: Size,
  typed: Text,
  // What's read. It has spaces in place of the rest of a note that began in an earlier paragraph.
  text: Text,
  // It has the mark [ok], or a note joins it to a line that has.
  is_ok: Bool,
  passages: List<Passage> = [],
  mentions: List<Mention> = [],
}

// `doubts` are about words that may have been meant to count, and don't.
pub data Outline { paragraphs: List<Paragraph>, doubts: List<Flag> }

// These come after "to" or "in" without being places.
const no_places = [
  "total", "all", "town", "bed", "breakfast", "lunch", "dinner", "see", "visit", "explore", "meet",
  "your", "their", "our", "one",
]

pub fn read(text: Str) -> Outline {
  claim every flag in result.doubts {
    flag.problem.is_of_other_kind() and flag.paragraph < result.paragraphs.size
  }

  var found = Outline { paragraphs: [], doubts: [] }, lines = List<List<Token>>()
  open_notes = words.notes_of(text).filter(note => not note.is_closed)
  for unread in take line_breaks.paragraphs_of(text) {
    // Each doubt so far is under a paragraph that has been added.
    invariant every flag in found.doubts {
      flag.problem.is_of_other_kind() and flag.paragraph < found.paragraphs.size
    }

    (paragraph, line) = (found.paragraphs.size, unread.text[..])
    open_note = open_notes.get(open_notes.partition_point(note => note.start < unread.start))
    if open_note is some(note) and note.start < unread.start + line.size {
      found.doubts.push(Flag { paragraph, problem: :open_note })
    }

    var all_tokens = tokens_of(line)
    arrival_words.settle(edit all_tokens)
    for problem in take doubts(line, all_tokens) { found.doubts.push(Flag { paragraph, problem }) }

    passages = if is_heading(line) {
      [Passage { start: words.after_notes(line) + 1, end: line.size, clause: none }]
    } else {
      prose.passages(line, all_tokens)
    }

    named = mentions.read(line, all_tokens, passages)
    found.paragraphs.push(Paragraph { ..unread, passages, mentions: named })
    lines.push(all_tokens)
  }

  found.doubts += join_sentences(edit found.paragraphs, lines)

  found
}

// Settles what a sentence says about the journey before it, and flags the words that are then left
// uncounted. `lines` has each paragraph's tokens.
fn join_sentences(edit paragraphs: [Paragraph], lines: [List<Token>]) -> List<Flag> {
  claim every flag in result {
    flag.problem.is_of_other_kind() and flag.paragraph < paragraphs.size
  }

  all = excerpts.all_in(paragraphs, lines)
  arrivals.join(edit paragraphs, all)
  after_journey.settle(edit paragraphs, all)
  var flags = List<Flag>()
  for number, paragraph in paragraphs {
    problem.flag_all(edit flags, number, doubts_of_passages(paragraph))
  }

  flags + repeated_nights.flag_uncounted(paragraphs, all)
}

fn doubts_of_passages(paragraph: Paragraph) -> List<Problem> {
  claim every doubt in result { doubt.is_of_other_kind() }

  tags = paragraph.passages.flat_map(passage => passage.tags)
  var found = tags.filter_map(tag => doubt_about(paragraph.text, tag))
  for stage in paragraph.passages.chunks_by(passage => passage.stage) {
    found += doubts_about_dates(stage)
  }

  found
}

// An event's date is flagged beside a booking that has none, even now that arrivals are settled.
fn doubts_about_dates(stage: [Passage]) -> List<Problem> {
  claim every doubt in result { doubt.is_of_other_kind() }

  var nearest = stage.find_where(passage => is_undated_booking(passage)) else return []
  var found = List<Problem>()
  for at, passage in stage {
    if is_undated_booking(passage) { nearest = at }
    if passage.clause?.kind is not some(:other | :outing) { continue }
    for text in passage.loose_dates {
      // In "on 6 May, pack and fly to Rome for two nights", the date does pin a booking.
      is_passed_on = stage.get(at + 1)?.clause is some(next)
        and next.kind is :journey
        and next.dates.any(dated => dated.text == text)
      if not is_passed_on {
        found.push(:loose_date(text, stage[nearest].clause?.kind == :journey))
      }
    }
  }

  found
}

fn is_undated_booking(passage: Passage) -> Bool {
  passage.clause is some(said)
    and said.kind is :stay | :unbooked | :journey
    and said.dates.is_empty()
}

// Notes may come before its #, or else a note would make a stay of "# Two weeks in Spain".
pub fn is_heading(line: Str) -> Bool { line[words.after_notes(line)..].starts_with("#") }

// A heading isn't read, so "# Two weeks in Spain" isn't a stay.
pub fn tokens_of(line: Str) -> List<Token> {
  if is_heading(line) { [] } else { tokens.read(line) }
}

fn doubts(text: Str, line: [Token]) -> List<Problem> {
  claim every doubt in result { doubt.is_of_other_kind() }

  var found = List<Problem>()
  for at, token in line {
    if token.kind is :vague_length { found.push(:uncounted(:vague_length, token.text(text))) }
    if token.kind is :unclear_date { found.push(:unclear_date(token.text(text))) }
    if at > 0 and may_be_a_place(line, at) { found.push(:no_capital(token.text(text))) }
  }

  found
}

fn doubt_about(text: Str, tag: Tag) -> Problem? {
  claim if result is some(doubt) { doubt.is_of_other_kind() }

  :uncounted(try tag.uncounted, tag.range.text(text))
}

// Whether this is a word in lower case where a place belongs, as in "three nights in porto".
fn may_be_a_place(line: [Token], at: Size) -> Bool {
  (preposition, token) = (word_at(line, at - 1), line[at])
  is_expected = line.get(at - 2)?.kind is some(:nights(_)) and preposition == "in"
    or tokens.is_travel_word(word_at(line, at - 2)) and preposition is "to" | "from"
    or tokens.leaving_words.has(preposition) and word_at(line, at + 1) is "on" | "for"
  is_expected
    and not clause.is_small(token)
    and token.kind is :word
    and not no_places.has(token.word)
    and token.word.chars.all(char => unicode.is_letter(char))
}
