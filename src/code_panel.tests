import system { FakeDisk }
import ./editing { Editing }
import ./keystrokes { up }

with Fs, Disk, FileInfo, FileControl = FakeDisk.new()

test "an empty editor shows an example, and says what to type" {
  var screen = Editing()
  expect screen.press("").contains(example)
  expect screen.press("taf ").contains("Next comes the airport's four-letter code")
}

test "what's typed or pasted becomes capitals, and Enter starts a line" {
  var screen = Editing()
  _ = screen.press("taf\regll \x1b[200~311700z\r\n3118/0124\x1b[201~")
  expect screen.app.editor.text() == "TAF\nEGLL 311700Z\n3118/0124"
}

test "a long text scrolls to the caret" {
  var screen = Editing("TAF{"\n".repeat(30)}EGLL")
  expect screen.press("").contains("│EGLL") and not screen.press("").contains("│TAF")
  expect screen.press(up.repeat(30)).contains("│TAF")
}
