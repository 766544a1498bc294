// itinerary FILE
//
// An editor for a trip that's written as prose, and works out its own dates. The text is saved in
// FILE as it's typed.
import cli
import io
import screen_io { ScreenIo }
import system
import terminal
import zone
import extra/term_ui as ui
import ./app { App }
import ./calendar { Day }
import ./trip_file { Changed, TripFile }
import ./view

// Edits the trip in FILE, which is made if it's new.
data Options { file: cli.File }

Options is cli.Cli { file as "FILE" }

const save_interval = 500ms

// How long the program has to finish after a signal such as SIGTERM.
const time_to_stop = 5s

type Failure { message: LogLine }

// `is_in_conflict` means that the last save found someone else's changes in the file.
type State { app: App, file: TripFile, is_in_conflict: Bool = false }

// The customer won't wait for a full disk, so editing goes on after a failure, with a warning.
fn State.save(edit self, path: Path, overwrites: Bool = false) {
  (@app.warning, @is_in_conflict) = ("", false)
  if @file.holds(@app.text) { return }
  @file.save(path, @app.text, overwrites) catch e {
    match e {
      Changed(_) => {
        @is_in_conflict = true
        @app.warning = "Not saved: the file was changed elsewhere."
      }
      io.Error(reason) => @app.warning = "Not saved: {reason}."
    }
  }
}

fn autosave(path: Path, edit state: State) {
  is_behind = not state.file.holds(state.app.text) or not state.app.warning.is_empty()
  if is_behind and ui.every("save", save_interval) { state.save(path) }
  if state.is_in_conflict and ui.is_pressed(:char('o'), mods: :ctrl, help: "overwrite") {
    state.save(path, overwrites: true)
  }
}

// Takes over the terminal, runs the view until it ends, and then puts the terminal back.
fn run_on_screen(path: Path, edit state: State) -> ui.Ending {
  options = ui.Options { uses_mouse: false }
  (ending, received) = terminal.full_screen(time_to_stop, screen => with ScreenIo = screen.io() {
    ui.run(edit state, options, (edit draft, edit provider) => with ui.View = edit provider {
      autosave(path, edit draft)
      view.show(edit draft.app)
    })
  })

  // If a signal stopped the program, it exits by that signal once main has returned.
  if received is some(signal) { Signals.exit_with_signal(signal) }
  ending
}

fn run_editor(path: Path) -> u8 {
  file = trip_file.open(path) catch e { fail Failure { message: "can't read the trip: {e}" } }
  var state = State { app: App.new(file.text, today()), file }
  ending: ui.Ending? = run_on_screen(path, edit state) catch e {
    Log.line("itinerary: can't use the terminal: {e}")
    none
  }

  // The work is kept however the editor ended.
  state.save(path)
  if not state.file.holds(state.app.text) {
    Console.print(state.app.text)
    fail Failure { message: "{system.unquoted_line(state.app.warning)} The text is printed above." }
  }

  match ending {
    some(:quit) => 0
    some(:interrupted) => 130  // as a shell reports Ctrl-C
    none => 1
  }
}

// A machine whose time zone is unknown is taken to be on UTC.
fn today() -> Day {
  local = zone.local(system.time_zone()) catch _ { zone.Zone.new_utc() }
  local.to_local(Clock.now()).date.day_number()
}

fn main() -> u8 {
  options = cli.read<Options>("itinerary") catch e { return cli.report(e) }
  run_editor(options.file.path()) catch failure { io.report(1, "itinerary: {failure.message}") }
}
