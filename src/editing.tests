// Runs the editor with no terminal, on the test's fake disk.
import io
import time { YearMonth }
import extra/term_ui as ui
import extra/tui { Frame }
import ./app { App, Files }
import ./calendar { Dating }
import ./document
import ./keystrokes { ctrl_s, left }
import ./desk_file
import ./samples
import ./view

pub data Editing { app: App, session: ui.Session, files: Files }

const in_january = Dating { ..samples.the_9th, month: YearMonth { year: 2027, month: 1 } }

// Writes the desk's file, opens the forecast's file as main does, and pastes any code that's given.
pub fn Editing.new(
  pasted: Str = "",
  desk: Str = samples.desk_text,
  size: (Int, Int) = (80, 24),
  path: Path = "egll.taf",
  dating: Dating = in_january,
) -> Editing {
  files = Files { forecast: path, desk: "limits.txt" }
  io.save(files.desk, desk)
  var app = App.new(document.load(path), desk_file.load(files.desk), dating.today, dating.month)
  if not pasted.is_empty() { _ = app.handle_event(:paste(pasted), size.0, dating.today) }
  Editing { app, session: ui.Session.new(size), files }
}

pub fn Editing.frame(edit self) -> Frame {
  @session.render((edit provider) => with ui.View = edit provider { view.show(edit @app, @files) })
}

// Returns the text on the screen after these keys.
pub fn Editing.press(edit self, keys: Str) -> Text {
  @session.send_keys(keys)
  @frame().text()
}

pub fn Editing.lines(edit self, keys: Str) -> List<Text> {
  @press(keys).lines().map(line => Text(line))
}

// No line of a verdict or a crossing wraps on this.
pub const wide = (120, 40)

// Saves, and returns the screen once the notice has gone, and the file.
pub fn Editing.screen_and_file(edit self) -> List<Text> {
  [@press("{ctrl_s}{left}"), io.read_text("egll.taf")]
}
