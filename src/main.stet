// drafter FORECAST --limits FILE [--month YYYY-MM]
//
// An editor for coded airport forecasts.
import cli
import io
import printf
import screen_io { ScreenIo }
import terminal
import time
import extra/term_ui as ui
import ./app { App, Files }
import ./document
import ./desk_file
import ./view

// Edits a coded airport forecast (TAF), and compares it with the airline's limits.
data Options {
  forecast: cli.File,      // the file to edit, which needn't exist yet
  limits: cli.File,        // the desk's file of limits
  month: time.YearMonth?,  // the month of issue, if it isn't around today
}

Options is cli.Cli {
  forecast as "FORECAST", limits as "-l --limits FILE", month as "--month YYYY-MM"
}

// How long the program has to finish after a signal such as SIGTERM.
const time_to_stop = 5s

type Failure { message: LogLine }

fn load_forecast(path: Path, desk_path: Path) -> Text? {
  {
    if io.is_same_file(path, desk_path) {
      fail Failure { message: "the forecast and the limits are the same file" }
    }

    document.load(path)
  } catch io.Error(e) {
    fail Failure { message: "can't read the forecast: {e}" }
  }
}

// Takes over the terminal, runs the view until it ends, and then puts the terminal back.
fn run_on_screen(edit app: App, files: Files) -> ui.Ending {
  // With the mouse off, the terminal lets the forecaster select and copy the code.
  options = ui.Options { uses_mouse: false }
  (ending, received) = terminal.full_screen(time_to_stop, screen => with ScreenIo = screen.io() {
    ui.run(edit app, options, (edit draft, edit provider) => with ui.View = edit provider {
      view.show(edit draft, files)
    })
  }) catch e {
    fail Failure { message: "can't use the terminal: {e}" }
  }

  // If a signal stopped the program, it exits by that signal once main has returned.
  if received is some(signal) { Signals.exit_with_signal(signal) }
  ending
}

fn run(options: Options) {
  (path, desk_path) = (options.forecast.path(), options.limits.path())
  desk = desk_file.load(desk_path) catch e { fail Failure { message: e.message } }
  file_text = load_forecast(path, desk_path)
  var app = App.new(file_text, desk, time.date(Clock.now()), options.month)
  ending = run_on_screen(edit app, Files { forecast: path, desk: desk_path })

  // There was no chance to ask, and a half-typed draft mustn't replace the saved forecast.
  if ending is :interrupted and app.has_unsaved_changes() {
    for line in app.editor.text().lines() { Console.print(printf.replace_control_chars(line)) }
    fail Failure { message: "stopped before the forecast above was saved" }
  }
}

fn main() -> u8 {
  options = cli.read<Options>("drafter") catch e { return cli.report(e) }
  run(options) catch failure { return io.report(1, "drafter: {failure.message}") }
  0
}
