// What the screen shows, and what each key does.
import extra/term_ui as ui
import extra/tui { Frame, Style }
import ./app { App, Tab }
import ./bookings
import ./page
import ./schedule { Bed, Night }
import ./sheet { Line, Tone }

const muted = Style { dim: true }

const help: Str = embed "help.txt"

const example = """
  Write the trip as you'd say it, like this:

  Leave London on 3 May 2027 and fly to Porto.
  Three nights in Porto.
  Overnight train to Madrid.
  Two nights in Madrid, booked from 8 May.
  Fly home.
  """

// This runs again after every key or timer.
pub fn show(edit app: App) {
  ui.intercept_keys(event => {
    app.notice.clear()
    match event {
      :key(:tab, :plain) => app.turn(1)
      :key(:tab, :shift) => app.turn(-1)
      :key(:char('n'), :ctrl) => app.go_to_problem()
      else => return false
    }

    true
  })

  ui.column(padding: (1, 0), () => header(app))
  ui.separator()
  body(edit app)
  ui.separator()
  if not app.warning.is_empty() { ui.text(app.warning, style: page.problem_style) }
  if not app.notice.is_empty() { ui.text(app.notice, style: Style { color: :yellow }) }
  if app.tab is not :write and ui.is_pressed(:escape, help: "write") { app.open(:write) }
  if app.tab is :write {
    if ui.is_pressed(:function(5), help: "shorter") { app.stretch(-1) }
    if ui.is_pressed(:function(6), help: "longer") { app.stretch(1) }
  }

  if ui.is_pressed(:function(1), help: "help") { app.open(:help) }
  if ui.is_pressed(:char('q'), mods: :ctrl, help: "quit") { ui.quit() }
  ui.key_help()
}

fn header(app: App) {
  ui.row(gap: 1, () => {
    for tab in Tab.all {
      ui.label(" {tab.title} ", style: Style { reverse: tab == app.tab })
    }

    ui.label("(Tab)", style: muted, width: :fill)
    if not app.trip.flags.is_empty() {
      ui.label(app.trip.flags.size.with_noun("problem", "problems"), style: page.problem_style)
    }
  })

  ui.label(bookings.totals(app.trip))
  ui.canvas(height: :fixed(1), (edit frame) => draw_nights(edit frame, app.trip.schedule.nights))
}

fn body(edit app: App) {
  match copy app.content {
    :text => editor(edit app)
    :plan(plan) => ui.scroll_list("plan", plan.section_count(), index => {
      for line in plan.section(app.trip, index) { sheet_line(line) }
    })
    :bookings(lines) => ui.scroll_list("bookings", lines.size, index => sheet_line(lines[index]))
    :help => ui.scroll("help", () => {
      for text in help.lines() {
        sheet_line(Line {
          text: text.trim_prefix("# "),
          tone: if text.starts_with("#") { :heading } else { :plain },
        })
      }
    })
  }
}

table tone_style(tone: Tone) -> Style {
  :heading         => Style { bold: true }
  :plain or :table => Style {}
  :derived         => Style { color: :cyan }
  :problem         => page.problem_style
}

fn sheet_line(line: Line) {
  ui.column(padding: (1 + line.indent, 0), () => ui.text(line.text, style: tone_style(line.tone)))
}

table night_symbol(bed: Bed) -> (Str, Style) {
  :stay    => ("■", Style { color: :green })
  :journey => (">", Style { color: :cyan, bold: true })
  :nowhere => ("!", page.problem_style)
}

// A symbol for each night, with a space between steps.
fn draw_nights(edit frame: Frame, nights: [Night]) {
  var x = 0
  for index, night in nights {
    if index > 0 and night != nights[index - 1] { x += 1 }
    if x >= frame.columns { return frame.put(frame.columns - 1, 0, "…", muted) }
    (symbol, style) = night_symbol(night.bed)
    frame.put(x, 0, symbol, style)
    x += 1
  }
}

fn editor(edit app: App) {
  ui.with_size((columns, rows) => {
    ui.on_event(event => app.handle(event, page.text_width(columns), rows))
    app.top = page.scrolled(app.trip, app.cursor(), app.top, columns, rows)
    ui.canvas((edit frame) => {
      page.draw(edit frame, app.trip, app.cursor(), app.top)
      if app.text.is_empty() {
        for y, line in example.lines() {
          frame.put(columns - page.text_width(columns), y, line, muted)
        }
      }
    })
  })
}
