// What the screen shows, and what each key does.
import extra/term_ui as ui
import extra/tui { Frame, Style }
import ./app { App }
import ./bookings
import ./page
import ./schedule { Bed, Night }

const muted = Style { dim: true }

const example = """
  Write the trip as you'd say it, like this:

  Leave London on 3 May 2027 and fly to Porto.
  Three nights in Porto.
  Overnight train to Madrid.
  Two nights in Madrid, booked from 8 May.
  Fly home.
  """

// This runs again after every key or timer.
pub fn show(edit app: App) {
  summary(app)
  ui.separator()
  editor(edit app)
  ui.separator()
  if not app.warning.is_empty() { ui.text(app.warning, style: page.problem_style) }
  if ui.is_pressed(:char('q'), mods: :ctrl, help: "quit") { ui.quit() }
  ui.key_help()
}

fn summary(app: App) {
  ui.column(padding: (1, 0), () => {
    ui.row(gap: 2, () => {
      ui.label(bookings.totals(app.trip), width: :fill)
      if not app.trip.flags.is_empty() {
        ui.label(app.trip.flags.size.with_noun("problem", "problems"), style: page.problem_style)
      }
    })

    ui.canvas(height: :fixed(1), (edit frame) => draw_nights(edit frame, app.trip.schedule.nights))
  })
}

table night_mark(bed: Bed) -> (Str, Style) {
  :stay    => ("■", Style { color: :green })
  :journey => (">", Style { color: :cyan, bold: true })
  :nowhere => ("!", page.problem_style)
}

// A mark for each night, with a space between steps.
fn draw_nights(edit frame: Frame, nights: [Night]) {
  var x = 0
  for index, night in nights {
    if index > 0 and night != nights[index - 1] { x += 1 }
    if x >= frame.columns { return frame.put(frame.columns - 1, 0, "…", muted) }
    (mark, style) = night_mark(night.bed)
    frame.put(x, 0, mark, style)
    x += 1
  }
}

fn editor(edit app: App) {
  ui.with_size((columns, rows) => {
    ui.on_event(event => app.handle(event, page.text_width(columns), rows))
    app.top = page.scrolled(app.trip, app.cursor(), app.top, columns, rows)
    ui.canvas((edit frame) => {
      page.draw(edit frame, app.trip, app.cursor(), app.top)
      if app.text.is_empty() {
        for y, line in example.lines() {
          frame.put(columns - page.text_width(columns), y, line, muted)
        }
      }
    })
  })
}
