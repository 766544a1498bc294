// itinerary
//
// An editor for a trip that's written as prose, and works out its own dates.
import cli
import io
import screen_io { ScreenIo }
import system
import terminal
import zone
import extra/term_ui as ui
import ./app { App }
import ./calendar { Day }
import ./view

// Edits a trip.
data Options is cli.Cli {}

// How long the program has to finish after a signal such as SIGTERM.
const time_to_stop = 5s

// Takes over the terminal, runs the view until it ends, and then puts the terminal back.
fn run_on_screen(edit app: App) -> ui.Ending {
  (ending, received) = terminal.full_screen(time_to_stop, screen => with ScreenIo = screen.io() {
    ui.run(
      edit app,
      ui.Options { uses_mouse: false },
      (edit draft, edit provider) => with ui.View = edit provider { view.show(edit draft) },
    )
  })

  // If a signal stopped the program, it exits by that signal once main has returned.
  if received is some(signal) { Signals.exit_with_signal(signal) }
  ending
}

// A machine whose time zone is unknown is taken to be on UTC.
fn today() -> Day {
  local = zone.local(system.time_zone()) catch _ { zone.Zone.new_utc() }
  local.to_local(Clock.now()).date.day_number()
}

fn main() -> u8 {
  _ = cli.read<Options>("itinerary") catch e { return cli.report(e) }
  var app = App.new("", today())
  ending = run_on_screen(edit app) catch e {
    return io.report(1, "itinerary: can't use the terminal: {e}")
  }

  // Save the user's work however it ended, but act on what they chose only after a quit.
  match ending {
    :quit => 0
    :interrupted => 130  // as a shell reports Ctrl-C
  }
}
