// Draws the text beside its margin, with each paragraph's problems below it.
import extra/tui { Frame, Run, Style, StyledRange }
import ./calendar
import ./mentions { NamedDay }
import ./outline { Paragraph }
import ./prose { Passage }
import ./tokens { Token }
import ./trip { Trip }

// A row on the page, counted within its paragraph.
pub data Spot { paragraph: Size = 0, row: Size = 0 }

pub const problem_style = Style { color: :red, bold: true }
pub const pin_style = Style { color: :magenta, bold: true }
const phrase_style = Style { color: :cyan }
const muted = Style { dim: true }

// A paragraph as it's drawn. The rows of its text come first, and then those of its problems.
type Block { rows: List<List<Run>>, text_rows: Size }

// Returns the spot to show at the top, which is as near to `top` as keeps the cursor in view.
// `cursor` is a byte offset in the text.
pub fn scrolled(trip: Trip, cursor: Size, top: Spot, columns: Size, rows: Size) -> Spot {
  (spot, _) = locate(trip, cursor, columns)
  if (spot.paragraph, spot.row) < (top.paragraph, top.row) { return spot }

  // Walk up from the cursor, leaving room for its paragraph's problems if they're close.
  below = block(trip, spot.paragraph, columns).rows.size - spot.row - 1
  var highest = spot, room = rows - 1 - min(below, rows / 3)
  while highest.row < room and highest.paragraph > 0 {
    room -= highest.row + 1
    paragraph = highest.paragraph - 1
    highest = Spot { paragraph, row: block(trip, paragraph, columns).rows.size - 1 }
  }

  highest.row = max(highest.row - max(room, 0), 0)
  if (top.paragraph, top.row) < (highest.paragraph, highest.row) { return highest }
  Spot { ..top, row: min(top.row, block(trip, top.paragraph, columns).rows.size - 1) }
}

pub fn draw(edit frame: Frame, trip: Trip, cursor: Size, top: Spot) {
  margin = margin_width(frame.columns)
  (spot, column) = locate(trip, cursor, frame.columns)
  for y in 0..frame.rows { frame.put(margin - 2, y, "│", muted) }

  var y = -top.row
  for paragraph in top.paragraph..trip.paragraphs.size {
    if y >= frame.rows { break }
    draw_margin(edit frame, trip, paragraph, max(y, 0))
    if paragraph == spot.paragraph {
      frame.cursor = (min(margin + column, frame.columns - 1), y + spot.row)
    }

    for row in block(trip, paragraph, frame.columns).rows {
      frame.put_row(margin, y, row)
      y += 1
    }
  }
}

// The columns for the text, which include a last one that only the cursor uses.
pub fn text_width(columns: Size) -> Size { max(columns - margin_width(columns), 2) }

// This includes the line beside the margin, and the space after it.
fn margin_width(columns: Size) -> Size { min(columns * 2 / 5, 30) }

// A paragraph that's only prose repeats the margin before it, so that's dimmed.
fn draw_margin(edit frame: Frame, trip: Trip, paragraph: Size, y: Int) {
  margin = trip.margins[paragraph] else return
  is_prose = trip.paragraphs[paragraph].passages.all(passage => passage.clause is none)
  style = if trip.flags_of(paragraph).is_empty() { Style { dim: is_prose } } else { problem_style }
  date = calendar.short(margin.day, trip.schedule.departure).pad_end(10)
  room = max(margin_width(frame.columns) - 4, 0)
  if margin.is_pinned { frame.put(0, y, "*", pin_style) }
  frame.put(1, y, tui.truncate("{date} {margin.place?.name else ""}", room), style)
}

fn block(trip: Trip, number: Size, columns: Size) -> Block {
  paragraph = trip.paragraphs[number]
  width = text_width(columns) - 1
  ranges = highlights(paragraph, trip.named_days_of(number))
  var rows = tui.wrap(tui.styled_runs(paragraph.typed, ranges), width)
  if rows.is_empty() { rows.push([]) }
  text_rows = rows.size
  for flag in trip.flags_of(number) {
    message = Run { text: flag.problem.message(trip.schedule.departure), style: problem_style }
    for index, row in tui.wrap([message], max(width - 2, 1)) {
      rows.push([Run { text: if index == 0 { "! " } else { "  " }, style: problem_style }] + row)
    }
  }

  Block { rows, text_rows }
}

// The cursor's row, and its column in that row.
fn locate(trip: Trip, cursor: Size, columns: Size) -> (Spot, Size) {
  paragraph = trip.paragraph_at(cursor)
  text = trip.paragraphs[paragraph].typed[..]
  offset = cursor - trip.paragraphs[paragraph].start
  drawn = block(trip, paragraph, columns)
  var row = 0, start = 0
  while row + 1 < drawn.text_rows {
    end = start + drawn.rows[row].sum(run => run.text.size)
    if offset < end { break }
    (row, start) = (row + 1, end)
  }

  (Spot { paragraph, row }, tui.display_width(text[start..offset]))
}

// The words that were understood are colored, so that a phrase that wasn't stands out.
fn highlights(paragraph: Paragraph, days: [NamedDay] = []) -> List<StyledRange> {
  if outline.is_heading(paragraph.text) {
    return [StyledRange { start: 0, end: paragraph.text.size, style: Style { bold: true } }]
  }

  var ranges = List<StyledRange>(), passage = 0
  for token in tokens.read(paragraph.text) {
    while passage < paragraph.passages.size and paragraph.passages[passage].end <= token.start {
      passage += 1
    }

    day = days.get(days.partition_point(each => each.range.end <= token.start))
    is_named = day is some(named) and named.range.start <= token.start
    found = if is_named {
      phrase_style
    } else {
      style_of(paragraph, token, paragraph.passages.get(passage))
    }

    if found is some(style) {
      ranges.push(StyledRange { start: token.start, end: token.end, style })
    }
  }

  ranges
}

fn style_of(paragraph: Paragraph, token: Token, passage: read Passage?) -> Style? {
  doubt_style: Style? = if paragraph.is_ok { none } else { problem_style }
  if token.kind is :vague_length | :unclear_date { return doubt_style }
  if passage?.tag_of(token) is some(tag) {
    return if tag.uncounted is none { phrase_style } else { doubt_style }
  }

  found = try passage?.clause
  is_understood = match token.kind {
    :date(..) => return pin_style
    :day(_) => false
    :name => found.kind is not :other and found.names(token.text(paragraph.text))
    :word => found.kind is :journey
      and (tokens.is_travel_word(token.word) or token.word is "overnight" | "night" | "home")
    else => true
  }

  if is_understood { phrase_style } else { none }
}
