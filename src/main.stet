// itinerary FILE
//
// An editor for a trip that's written as prose, and works out its own dates. The text is saved in
// FILE as it's typed.
import cli
import io
import screen_io { ScreenIo }
import system
import terminal
import zone
import extra/term_ui as ui
import ./app { App }
import ./bookings
import ./calendar { Day }
import ./plan
import ./sheet
import ./trip { Trip }
import ./trip_file { Changed, TripFile }
import ./view

// Edits the trip in FILE, which is made if it's new.
data Options {
  file: cli.File,
  print: Document?,  // print this document, and don't open the editor
}

Options is cli.Cli { file as "FILE", print as "--print" }

type Document = plan | bookings

const save_interval = 500ms

// How long the program has to finish after a signal such as SIGTERM.
const time_to_stop = 5s

type Failure { message: LogLine }

// `is_in_conflict` means that the last save found someone else's changes in the file.
type State { app: App, file: TripFile, is_in_conflict: Bool = false }

fn State.save(edit self, path: Path, overwrites: Bool = false) {
  (@app.warning, @is_in_conflict) = ("", false)
  if not @file.holds(@app.text) { _ = @write(path, overwrites) }
}

// Returns false if it wasn't saved. The customer won't wait for a full disk, so editing goes on
// after a failure, with a warning.
fn State.write(edit self, path: Path, overwrites: Bool = false) -> Bool {
  @file.save(path, @app.text, overwrites) catch e {
    match e {
      Changed(_) => {
        @is_in_conflict = true
        @app.warning = "Not saved: the file was changed elsewhere."
      }
      io.Error(reason) => @app.warning = "Not saved: {reason}."
    }

    return false
  }

  true
}

fn autosave(path: Path, edit state: State) {
  is_behind = not state.file.holds(state.app.text) or not state.app.warning.is_empty()
  if is_behind and ui.every("save", save_interval) { state.save(path) }
  if state.is_in_conflict and ui.is_pressed(:char('o'), mods: :ctrl, help: "overwrite") {
    state.save(path, overwrites: true)
  }
}

fn Document.printed(self, found: Trip) -> Text {
  match self {
    :plan => plan.printed(found)
    :bookings => sheet.printed(bookings.lines(found))
  }
}

// Writes both documents to the working folder. For rossi.txt, one is rossi.plan.txt.
fn write_documents(file: cli.File, edit app: App) {
  stem = (file.text().cut_last('/').1 else file.text()).trim_suffix(".txt")
  var written = List<Text>()
  for document in Document.all {
    name = "{stem}.{document.name}.txt"
    io.save("./{name}", document.printed(app.trip)) catch e {
      app.notice = "Can't write {e}."
      return
    }

    written.push(name)
  }

  app.notice = "Wrote {written.join(" and ")}."
}

// Takes over the terminal, runs the view until it ends, and then puts the terminal back.
fn run_on_screen(file: cli.File, edit state: State) -> ui.Ending {
  options = ui.Options { uses_mouse: false }
  (ending, received) = terminal.full_screen(time_to_stop, screen => with ScreenIo = screen.io() {
    ui.run(edit state, options, (edit draft, edit provider) => with ui.View = edit provider {
      autosave(file.path(), edit draft)
      if ui.is_pressed(:char('p'), mods: :ctrl, help: "print") {
        write_documents(file, edit draft.app)
      }

      view.show(edit draft.app)
    })
  })

  // If a signal stopped the program, it exits by that signal once main has returned.
  if received is some(signal) { Signals.exit_with_signal(signal) }
  ending
}

fn run_editor(named: cli.File) -> u8 {
  path = named.path()
  file = trip_file.open(path) catch e { fail Failure { message: "can't read the trip: {e}" } }
  var state = State { app: App.new(file.text, today()), file }
  ending: ui.Ending? = run_on_screen(named, edit state) catch e {
    Log.line("itinerary: can't use the terminal: {e}")
    none
  }

  // The work is kept however the editor ended, and whatever became of the file since its last save.
  is_safe = not state.app.is_edited or trip_file.has_text(path, state.app.text) or state.write(path)
  if not is_safe {
    Console.print(state.app.text)
    fail Failure { message: "{system.unquoted_line(state.app.warning)} The text is printed above." }
  }

  match ending {
    some(:quit) => 0
    some(:interrupted) => 130  // as a shell reports Ctrl-C
    none => 1
  }
}

fn print_document(path: Path, document: Document) -> u8 {
  contents = io.read_text(path) catch e { fail Failure { message: "can't read the trip: {e}" } }
  found = trip.read(TripFile.of(contents).text, today())
  io.write_stdout(document.printed(found)) catch e {
    fail Failure { message: "output was lost: {e}" }
  }

  0
}

// A machine whose time zone is unknown is taken to be on UTC.
fn today() -> Day {
  local = zone.local(system.time_zone()) catch _ { zone.Zone.new_utc() }
  local.to_local(Clock.now()).date.day_number()
}

fn main() -> u8 {
  options = cli.read<Options>("itinerary") catch e { return cli.report(e) }
  {
    if options.print is some(document) {
      print_document(options.file.path(), document)
    } else {
      run_editor(options.file)
    }
  } catch failure {
    io.report(1, "itinerary: {failure.message}")
  }
}
