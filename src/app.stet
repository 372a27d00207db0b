// The text that's being edited, and what the program makes of it. It never reads the clock, so the
// caller says what day it is.
part saving

import io
import time { Date, YearMonth }
import extra/tui { Editor, Event }
import ./assessment { Assessment }
import ./calendar { Dating }
import ./document
import ./draft
import ./desk_file { DeskFile }

// What the lower half of the screen shows.
pub table Pane | title: Str {
  chart        | "Chart"
  hours        | "Hours"
  reading      | "Reading"
  help         | "Help"
}

pub fn Pane.step(self, steps: Int) -> Pane {
  Pane.all[(Int(self) + steps).floor_mod(Pane.all.size)]
}

pub type App {
  pub readonly editor: Editor,
  // This is worked out again whenever the text or the limits change.
  pub readonly assessed: Assessment,
  pub pane: Pane = :chart,
  // Whether Hours leaves out each hour that only repeats the one before.
  pub readonly has_short_list: Bool = false,
  pub question: Question? = none,
  pub notice: Notice? = none,
  last_save: LastSave,
  desk: DeskFile,
  // What the text was last read with.
  dating: Dating,
}
  // **Never stale.** What's shown and saved is about the text that's in the editor.
  claim @assessed == assessment.assess(draft.read(@editor.text(), @dating), @desk)

pub fn App.new(take file_text: Text?, take desk: DeskFile, today: Date, month: YearMonth?) -> App {
  last_save = LastSave.of_opened(file_text)
  dating = Dating { today, month, saved: last_save.issue_date }
  editor = Editor.with_text(last_save.code, [])
  App {
    assessed: assessment.assess(draft.read(editor.text(), dating), desk),
    editor,
    last_save,
    desk,
    dating,
  }
}

pub fn App.switch_list(edit self) {
  // **The code and its verdict are left alone,** as is all else but what's shown.
  claim identical(self, App { ..old self, has_short_list: not old @has_short_list, pane: :hours })

  @has_short_list = not @has_short_list
  @pane = :hours
}

pub fn App.caret(self) -> Size { @editor.before_cursor.size }

// Returns false if the event isn't one for editing. `columns` is the width that lines wrap at.
pub fn App.handle_event(edit self, event: Event, columns: Size, today: Date) -> Bool {
  before = @editor.text()
  if not apply(edit @editor, event, columns) { return false }

  code = @editor.text()
  if code != before {
    @dating = Dating {
      ..@dating,
      today,
      saved: @last_save.issue_date,
      is_edited: code != @last_save.code,
    }

    @assessed = assessment.assess(draft.read(code, @dating), @desk)
  }

  true
}

// The code has only capitals, so that's what letters become.
fn apply(edit editor: Editor, event: Event, columns: Size) -> Bool {
  match event {
    :key(:char(char), :plain) => return editor.handle_event(:key(:char(char.upper_ascii()), :plain))
    :paste(text) => return editor.handle_event(:paste(text.upper_ascii()))
    :key(:enter, :plain) => return editor.handle_event(:key(:enter, :shift))
    :key(:up, :plain) => _ = editor.move_by_row(false, columns)
    :key(:down, :plain) => _ = editor.move_by_row(true, columns)
    :key(:char('z'), :ctrl) => _ = editor.undo()
    :key(:char('r'), :ctrl) => _ = editor.redo()
    else => return editor.handle_event(event)
  }

  true
}

// After the last problem comes the first again.
pub fn App.go_to_next_problem(edit self) {
  starts = @assessed.draft.problems.map(problem => problem.span.start)
  caret = @caret()
  start = starts.first_where(offset => offset > caret) else starts.first() else return
  @editor.set_cursor(start)
}
