// The text that's being edited, and what the program makes of it. There are no ports here, so the
// caller says what day it is.
import time { Date }
import extra/tui { Editor, Event }
import ./assessment { Assessment }
import ./calendar { Dating }
import ./draft
import ./limits { Limits }

// What the lower half of the screen shows.
pub table Pane | title: Str {
  chart        | "Chart"
  hours        | "Hours"
  reading      | "Reading"
  help         | "Help"
}

pub fn Pane.step(self, steps: Int) -> Pane {
  Pane.all[(Int(self) + steps).floor_mod(Pane.all.size)]
}

pub type App {
  pub readonly editor: Editor,
  // This is worked out again whenever the text changes.
  pub readonly assessed: Assessment,
  pub pane: Pane = :chart,
  desk: Limits,
  dating: Dating,
}

pub fn App.new(code: Str, take desk: Limits, dating: Dating) -> App {
  App {
    editor: Editor.with_text(code, []),
    assessed: assessment.assess(draft.read(code, dating), desk),
    desk,
    dating,
  }
}

pub fn App.caret(self) -> Size { @editor.before_cursor.size }

// Returns false if the event isn't one for editing. `columns` is the width that lines wrap at.
pub fn App.handle_event(edit self, event: Event, columns: Size, today: Date) -> Bool {
  before = @editor.text()
  if not apply(edit @editor, event, columns) { return false }

  code = @editor.text()
  if code != before {
    @dating.today = today
    @assessed = assessment.assess(draft.read(code, @dating), @desk)
  }

  true
}

// The code has only capitals, so that's what letters become.
fn apply(edit editor: Editor, event: Event, columns: Size) -> Bool {
  match event {
    :key(:char(char), :plain) => return editor.handle_event(:key(:char(char.upper_ascii()), :plain))
    :paste(text) => return editor.handle_event(:paste(text.upper_ascii()))
    :key(:enter, :plain) => return editor.handle_event(:key(:enter, :shift))
    :key(:up, :plain) => _ = editor.move_by_row(false, columns)
    :key(:down, :plain) => _ = editor.move_by_row(true, columns)
    :key(:char('z'), :ctrl) => _ = editor.undo()
    :key(:char('r'), :ctrl) => _ = editor.redo()
    else => return editor.handle_event(event)
  }

  true
}

// After the last problem comes the first again.
pub fn App.go_to_next_problem(edit self) {
  starts = @assessed.draft.problems.map(problem => problem.span.start)
  caret = @caret()
  start = starts.first_where(offset => offset > caret) else starts.first() else return
  @editor.set_cursor(start)
}
