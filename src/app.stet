// The editor's state, and what the adviser can do to it. There are no ports here.
import extra/tui { Editor, Event }
import ./bookings
import ./calendar { Day }
import ./page { Spot }
import ./plan { Plan }
import ./sheet { Line }
import ./trip { Trip }

pub table Tab | title: Str {
  write       | "Write"
  plan        | "Day by day"
  bookings    | "Bookings"
  help        | "Help"
}

// A document is made when its tab is opened, since the text can't change while it's shown.
pub type Content = text | plan(Frozen<Plan>) | bookings(Frozen<List<Line>>) | help

// The state is copied for each key, so what's large is Frozen. `trip` is always read from `text`.
pub type App {
  editor: Editor,
  today: Day,
  pub readonly text: Frozen<Text>,
  pub readonly trip: Frozen<Trip>,
  pub readonly tab: Tab = :write,
  pub readonly content: Content = :text,
  pub top: Spot = Spot {},
  // Why the text isn't being saved, if it isn't.
  pub warning: Text = "",
  // The answer to the last key, if it needs one.
  pub notice: Text = "",
}

// The cursor starts at the end, where the trip goes on.
pub fn App.new(text: Str, today: Day) -> App {
  App {
    editor: Editor.with_text(text, []),
    today,
    text: Frozen.of(copy text),
    trip: Frozen.of(trip.read(text, today)),
  }
}

pub fn App.open(edit self, tab: Tab) {
  @tab = tab
  @content = match tab {
    :write => :text
    :plan => :plan(Frozen.of(Plan(@trip)))
    :bookings => :bookings(Frozen.of(bookings.lines(@trip)))
    :help => :help
  }
}

// Opens the next tab, or the previous one for -1.
pub fn App.turn(edit self, step: Int) { @open(Tab.all[(Int(@tab) + step).floor_mod(Tab.all.size)]) }

// A byte offset in the text.
pub fn App.cursor(self) -> Size { @editor.before_cursor.size }

// Returns false if the event has nothing to do with editing. `columns` and `rows` are the text's.
pub fn App.handle(edit self, event: Event, columns: Size, rows: Size) -> Bool {
  match event {
    :key(:up, :plain) => @move_by_rows(-1, columns)
    :key(:down, :plain) => @move_by_rows(1, columns)
    :key(:page_up, :plain) => @move_by_rows(-rows, columns)
    :key(:page_down, :plain) => @move_by_rows(rows, columns)
    :key(:home, :ctrl) => @editor.set_cursor(0)
    :key(:end, :ctrl) => @editor.set_cursor(@text.size)
    :key(:enter, :plain) => @replace(@cursor(), @cursor(), "\n")
    :key(:char('z'), :ctrl) => _ = @editor.undo()
    :key(:char('r'), :ctrl) => _ = @editor.redo()
    else => if not @editor.handle_event(event) { return false }
  }

  @reread()
  true
}

fn App.move_by_rows(edit self, rows: Int, columns: Size) {
  for _ in 0..rows.abs() { _ = @editor.move_by_row(rows > 0, columns) }
}

// This is one step for undo.
fn App.replace(edit self, from: Size, to: Size, replacement: Str) {
  @editor.end_undo_step()
  _ = @editor.replace(from, to, replacement)
  @editor.end_undo_step()
}

fn App.reread(edit self) {
  text = @editor.text()
  if text[..] != @text[..] {
    @trip = Frozen.of(trip.read(text, @today))
    @text = Frozen.of(text)
  }
}
