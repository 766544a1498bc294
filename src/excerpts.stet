// The passages of a whole text in one list, for the rules that look from a sentence to the next.
import ./clause { Clause }
import ./outline { Paragraph }
import ./prose { Tag, Passage }
import ./tokens { Token }

// Where a passage is, and its tokens. Sentences are numbered through the whole text.
pub data Excerpt {
  paragraph: Size,
  passage: Size,
  sentence: Size,
  opens_sentence: Bool,
  words: [Token],
}

// `lines` has each paragraph's tokens.
pub fn all_in(paragraphs: [Paragraph], lines: [List<Token>]) -> List<Excerpt> {
  from lines

  var all = List<Excerpt>(), sentence = 0
  for paragraph, line in lines {
    var first = 0
    for passage, found in paragraphs[paragraph].passages {
      next = line.partition_point(token => token.start < found.end)
      if first == next { continue }
      opens_sentence = first == 0 or tokens.ends_sentence(line[first - 1].word)
      if opens_sentence { sentence += 1 }
      all.push(Excerpt { paragraph, passage, sentence, opens_sentence, words: line[first..next] })
      first = next
    }
  }

  all
}

pub fn passage_of(paragraphs: [Paragraph], excerpt: Excerpt) -> edit Passage {
  paragraphs[excerpt.paragraph].passages[excerpt.passage]
}

pub fn clause_of(paragraphs: [Paragraph], excerpt: Excerpt) -> edit Clause? {
  passage_of(edit paragraphs, excerpt).clause
}

// The clause of an excerpt that's known to be a journey.
pub fn journey_of(paragraphs: [Paragraph], excerpt: Excerpt) -> edit Clause {
  clause_of(edit paragraphs, excerpt) else panic("a journey has a clause")
}

// Drops its clause, and flags the words. A day that was named with them goes too, since it would
// otherwise be checked against the journey.
pub fn leave_out(edit paragraphs: [Paragraph], excerpt: Excerpt, tag: Tag) {
  edit passage = passage_of(edit paragraphs, excerpt)
  passage.clause = none
  passage.tags.push(tag)
  paragraphs[excerpt.paragraph].mentions.retain(
    mention => mention.subject != :passage(excerpt.passage)
  )
}
