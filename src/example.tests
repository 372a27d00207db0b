// Checks that the example runs just as README.md shows it.
import io
import system { FakeDisk }
import ./editing { Editing }
import ./keystrokes { ctrl_s, page_down }

const readme: Str = embed "../README.md"
const forecast_text: Str = embed "../example/egll.taf"
const desk_text: Str = embed "../example/limits.txt"

with Fs, Disk, FileInfo, FileControl = FakeDisk.new()

// Returns the text without its scrollbar, and with a single space between words.
fn unwrapped(text: Str) -> Text { text.replace("┃", "").words().list().join(" ") }

test "README.md shows the example's own code, chart, crossings, reading and limits" {
  blocks = readme.split_text("```text\n").list()[1..].map(rest => rest.cut_text("\n```").0)
  [code, chart, crossings, paragraph, desk_start] = blocks else panic("not five blocks")
  expect desk_text.starts_with(desk_start)

  io.save("egll.taf", forecast_text)
  var screen = Editing(desk: desk_text)
  expect screen.app.editor.text() == code

  shown = screen.lines("").map(line => line.trim_suffix("┃").trim_end()).join("\n")
  expect shown.contains("Crosses limits\n{chart}\nctrl+s save")
  expect unwrapped(screen.press(page_down)).contains("─ {unwrapped(crossings)} ctrl+s save")

  _ = screen.press(ctrl_s)
  expect io.read_text("egll.taf").contains("\n\n{paragraph}\n\n")
}
