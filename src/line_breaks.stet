// Cuts a text into paragraphs. Each line is one, unless a private note breaks it in mid-sentence.
import ./clause
import ./no_bed
import ./outline { Paragraph }
import ./tokens
import ./words { Word }

// They have no passages yet.
pub fn paragraphs_of(text: Str) -> List<Paragraph> {
  notes = words.notes_of(text)
  var found = List<Paragraph>(), start = 0, end = -1
  for line in text.split('\n') {
    end += line.size + 1
    note = notes.get(notes.partition_point(each => each.end <= end))
    if note is some(next) and next.start < end { continue }
    add_lines(edit found, text[start..end], start)
    start = end + 1
  }

  found
}

// Every line break in `lines` is inside a note. They begin at `offset` in the whole text.
fn add_lines(edit found: List<Paragraph>, lines: Str, offset: Size) {
  all = if lines.has('\n') { words.split(lines) } else { [] }
  (is_ok, is_heading) = (words.has_ok(lines), outline.is_heading(lines))
  var start = 0, end = -1, first = 0
  for line in lines.split('\n') {
    end += line.size + 1
    next = all.partition_point(word => word.start < end)

    // A heading takes in the notes before its #, and ends with that line.
    goes_on = if is_heading and start == 0 {
      next == 0 and end < lines.size
    } else {
      reads_on(all[first..next], all[next..])
    }

    if goes_on { continue }

    hidden = if start == 0 { 0 } else { min(all.get(first)?.start else end, end) - start }
    found.push(Paragraph {
      start: offset + start,
      line: found.last().map(last => last.line + last.typed.count("\n") + 1) else 0,
      typed: lines[start..end],
      text: " ".repeat(hidden) + lines[start + hidden..end],
      is_ok,
    })

    (start, first) = (end + 1, next)
  }
}

// Whether the words after a note have to be read with those before it, or the note could change a
// date or hide a gap. "Booked for 12 May." and "Hotel TBC." go with the sentence before them.
fn reads_on(before: [Word], after: [Word]) -> Bool {
  last = before.last() else return false
  end = after.find_where(word => tokens.ends_sentence(word.lower)) else after.size
  not after.is_empty() and not tokens.ends_sentence(last.lower)
    or after[..end].any(word => clause.booking_words.has(word.lower))
    or any at in 0..end { no_bed.after_phrase(after, at) is not none }
}
