import system { FakeDisk }
import ./editing { Editing }
import ./keystrokes { backspace, ctrl_g, ctrl_r, ctrl_w, ctrl_y, ctrl_z, f1, f2, left, up }
import ./samples { foggy_night }

with Fs, Disk, FileInfo, FileControl = FakeDisk.new()

// Each key draws the screen and reads the whole text twice, so thousands of them take too long.
type Choices = List<u8> where it.size <= 100

test "whatever keys are pressed, the screen is about the text that's there" (choices: Choices) {
  keys = [
    left,
    up,
    backspace,
    ctrl_g,
    ctrl_r,
    ctrl_z,
    "\r",
    " ",
    "0",
    "9",
    "é",
    ctrl_w,
    ctrl_y,
    "\t",
  ]
  var screen = Editing(foggy_night)
  for choice in choices {
    _ = screen.press(keys[choice % keys.size])
    expect screen.app.assessed == Editing(screen.app.editor.text()).app.assessed
  }
}

// Any key for the view ends a step of undo, so the other editor gets F1 in place of each F2.
test "F2 changes nothing about the code, wherever it comes among other keys" (choices: Choices) {
  keys = [f2, f2, left, up, backspace, ctrl_r, ctrl_z, " ", "0", "9", ctrl_w, ctrl_y, "\t"]
  var screen = Editing(foggy_night), other = Editing(foggy_night)
  for choice in choices {
    key = keys[choice % keys.size]
    before = screen.app.code_state()
    _ = screen.press(key)
    _ = other.press(if key == f2 { f1 } else { key })
    expect screen.app.code_state() == other.app.code_state()
    if key == f2 { expect screen.app.code_state() == before }
  }
}

fn App.code_state(self) -> (Text, Size, Assessment) { (@editor.text(), @caret(), @assessed) }

test "a screen of any size can be drawn" (columns: u8, rows: u8) {
  var screen = Editing(foggy_night, size: (Int(columns), Int(rows)))
  for keys in ["{up}x", "\t", "\t", "\t"] { _ = screen.press(keys) }
}
