// drafter --limits FILE [--month YYYY-MM]
//
// An editor for coded airport forecasts.
import cli
import io
import screen_io { ScreenIo }
import terminal
import time
import extra/term_ui as ui
import ./app { App }
import ./calendar { Dating }
import ./limits { Limits }
import ./view

// Edits a coded airport forecast (TAF), and compares it with the airline's limits.
data Options {
  limits: cli.File,        // the desk's file of limits
  month: time.YearMonth?,  // the month of issue, if it isn't around today
}

Options is cli.Cli { limits as "-l --limits FILE", month as "--month YYYY-MM" }

// How long the program has to finish after a signal such as SIGTERM.
const time_to_stop = 5s

type Failure { message: LogLine }

fn load_limits(path: Path) -> Limits {
  text = io.read_text(path) catch e { fail Failure { message: "can't read the limits: {e}" } }
  limits.read(text) catch bad {
    fail Failure { message: "line {bad.number} of the limits: {bad.reason.message}" }
  }
}

// Takes over the terminal, runs the view until it ends, and then puts the terminal back.
fn run_on_screen(edit app: App) -> ui.Ending {
  // With the mouse off, the terminal lets the forecaster select and copy the code.
  options = ui.Options { uses_mouse: false }
  (ending, received) = terminal.full_screen(time_to_stop, screen => with ScreenIo = screen.io() {
    ui.run(edit app, options, (edit draft, edit provider) => with ui.View = edit provider {
      view.show(edit draft)
    })
  }) catch e {
    fail Failure { message: "can't use the terminal: {e}" }
  }

  // If a signal stopped the program, it exits by that signal once main has returned.
  if received is some(signal) { Signals.exit_with_signal(signal) }
  ending
}

fn run(options: Options) -> u8 {
  desk = load_limits(options.limits.path())
  var app = App.new("", desk, Dating { today: time.date(Clock.now()), month: options.month })
  match run_on_screen(edit app) {
    :quit => 0
    :interrupted => 130
  }
}

fn main() -> u8 {
  options = cli.read<Options>("drafter") catch e { return cli.report(e) }
  run(options) catch failure { io.report(1, "drafter: {failure.message}") }
}
