// The editor's state, and what the adviser can do to it. There are no ports here.
import extra/tui { Editor, Event }
import ./bookings
import ./calendar { Day }
import ./outline
import ./page { Spot }
import ./plan { Plan }
import ./rewording
import ./sheet { Line }
import ./tokens { Token, word_at }
import ./trip { Trip }

pub table Tab | title: Str {
  write       | "Write"
  plan        | "Day by day"
  bookings    | "Bookings"
  help        | "Help"
}

// A document is made when its tab is opened, since the text can't change while it's shown.
pub type Content = text | plan(Frozen<Plan>) | bookings(Frozen<List<Line>>) | help

// Where a stay's length is in the text, and the "a" or "an" before it. With no article, that's an
// empty range at the length's start.
type Length { article: (Size, Size), start: Size, end: Size, nights: Size }

// The state is copied for each key, so what's large is Frozen.
pub type App {
  editor: Editor,
  today: Day,
  pub readonly text: Frozen<Text>,
  pub readonly trip: Frozen<Trip>,
  // The text has been changed, even if that was undone.
  pub readonly is_edited: Bool = false,
  pub readonly tab: Tab = :write,
  pub readonly content: Content = :text,
  pub top: Spot = Spot {},
  // Why the text isn't being saved, if it isn't.
  pub warning: Text = "",
  // The answer to the last key, if it needs one.
  pub notice: Text = "",
}
  // The dates on the screen are never those of an older text.
  claim @trip == Frozen.of(trip.read(@text, @today))

// The cursor starts at the end, where the trip goes on.
pub fn App.new(text: Str, today: Day) -> App {
  App {
    editor: Editor.with_text(text, []),
    today,
    text: Frozen.of(copy text),
    trip: Frozen.of(trip.read(text, today)),
  }
}

pub fn App.open(edit self, tab: Tab) {
  @tab = tab
  @content = match tab {
    :write => :text
    :plan => :plan(Frozen.of(Plan(@trip)))
    :bookings => :bookings(Frozen.of(bookings.lines(@trip)))
    :help => :help
  }
}

// Opens the next tab, or the previous one for -1.
pub fn App.turn(edit self, step: Int) { @open(Tab.all[(Int(@tab) + step).floor_mod(Tab.all.size)]) }

// A byte offset in the text.
pub fn App.cursor(self) -> Size { @editor.before_cursor.size }

// Returns false if the event has nothing to do with editing. `columns` and `rows` are the text's.
pub fn App.handle(edit self, event: Event, columns: Size, rows: Size) -> Bool {
  match event {
    :key(:up, :plain) => @move_by_rows(-1, columns)
    :key(:down, :plain) => @move_by_rows(1, columns)
    :key(:page_up, :plain) => @move_by_rows(-rows, columns)
    :key(:page_down, :plain) => @move_by_rows(rows, columns)
    :key(:home, :ctrl) => @editor.set_cursor(0)
    :key(:end, :ctrl) => @editor.set_cursor(@text.size)
    :key(:enter, :plain) => @replace(@cursor(), @cursor(), "\n")
    :key(:char('z'), :ctrl) => _ = @editor.undo()
    :key(:char('r'), :ctrl) => _ = @editor.redo()
    else => if not @editor.handle_event(event) { return false }
  }

  @reread()
  true
}

// Makes the stay at the cursor a night longer, or a night shorter for -1, by rewriting its words.
pub fn App.stretch(edit self, change: Int) {
  Length { article: (from, to), start, end, nights } =
    @stay_at_cursor() else return @notice.add("This paragraph has no stay with a number of nights.")
  if nights + change < 1 { return @notice.add("A stay has at least one night.") }

  (cursor, written) = (@cursor(), rewording.reworded(@text[start..end], nights + change))
  article = if from < to { rewording.article_for(@text[from..to], nights + change) } else { "" }
  lead = article + @text[to..start]
  text = "{@text[..from]}{lead}{written}{@text[end..]}"
  stretched = trip.read(text, @today)
  if not stretched.differs_by_one_stay(@trip, change) {
    return @notice.add(
      "With \"{written}\" this would be read as something else, so reword it by hand."
    )
  }

  moved = if cursor >= end {
    cursor + text.size - @text.size
  } else if cursor > from {
    from + lead.size
  } else {
    cursor
  }

  @replace(from, end, lead + written)
  (@text, @trip, @is_edited) = (Frozen.of(text), Frozen.of(stretched), true)
  @editor.set_cursor(moved)
  @reread()
}

// Moves the cursor to the next paragraph that has a problem, going round from the end to the start.
pub fn App.go_to_problem(edit self) {
  current = @trip.paragraph_at(@cursor())
  flag = @trip.flags.first_where(each => each.paragraph > current)
    else @trip.flags.first()
    else return @notice.add("There are no problems.")

  @editor.set_cursor(@trip.paragraphs[flag.paragraph].start)
  @open(:write)
}

// It's the last stay in the cursor's paragraph that begins at or before the cursor, or else the
// first.
fn App.stay_at_cursor(self) -> Length? {
  paragraph = @trip.paragraphs[@trip.paragraph_at(@cursor())]
  (line, offset) = (outline.tokens_of(paragraph.text), paragraph.start)
  var found: Length? = none
  for at, token in line {
    :nights(nights) = token.kind else continue
    passage = paragraph.passages.first_where(each => token.start < each.end)
      else panic("a length is in a passage")
    is_stay = passage.clause?.kind is some(:stay | :unbooked) and passage.tag_of(token) is none
    if is_stay and (found is none or offset + passage.start <= @cursor()) {
      (start, end) = (offset + token.start, offset + token.end)
      article = if has_article(paragraph.text, line, at) {
        (offset + line[at - 1].start, offset + line[at - 1].end)
      } else {
        (start, start)
      }

      found = Length { article, start, end, nights }
    }
  }

  found
}

// Whether the length at this position has one. The "A" of "Option A 7 nights" is a label.
fn has_article(paragraph: Str, line: [Token], at: Size) -> Bool {
  if not word_at(line, at - 1) is "a" | "an" { return false }
  opens_clause = at == 1 or tokens.is_divider(word_at(line, at - 2))
  is_plural = line[at].text(paragraph).lower_ascii().ends_with("s")
  line[at - 1].text(paragraph) != "A" or opens_clause or not is_plural
}

fn App.move_by_rows(edit self, rows: Int, columns: Size) {
  for _ in 0..rows.abs() { _ = @editor.move_by_row(rows > 0, columns) }
}

// This is one step for undo.
fn App.replace(edit self, from: Size, to: Size, replacement: Str) {
  @editor.end_undo_step()
  _ = @editor.replace(from, to, replacement)
  @editor.end_undo_step()
}

fn App.reread(edit self) {
  text = @editor.text()
  if text[..] != @text[..] {
    @trip = Frozen.of(trip.read(text, @today))
    (@text, @is_edited) = (Frozen.of(text), true)
  }
}
