import io
import system { FakeDisk }
import ./editing { Editing, wide }
import ./keystrokes { backspace, ctrl_g, ctrl_r, ctrl_w, ctrl_y, ctrl_z, f1, f2, left, up }
import ./samples { fair_on_31st, foggy_night, low_cloud }

with Fs, Disk, FileInfo, FileControl = FakeDisk.new()

test "an empty editor shows an example, and says what to type" {
  var screen = Editing()
  expect screen.press("").contains(example)
  expect screen.press("taf ").contains("Next comes the airport's four-letter code")
}

test "what's typed or pasted becomes capitals, and Enter starts a line" {
  var screen = Editing()
  _ = screen.press("taf\regll \x1b[200~311700z\r\n3118/0124\x1b[201~")
  expect screen.app.editor.text() == "TAF\nEGLL 311700Z\n3118/0124"
}

test "the explanation follows the caret" {
  var screen = Editing(fair_on_31st)
  expect screen.press("").contains("SCT030  Scattered cloud at 3000 ft.")
  expect screen.press(left.repeat(7)).contains("9999  Visibility 10 km or more.")
  expect screen.press("").contains("issued 31 January 2027")
}

test "the verdict follows each key, undo and redo" {
  var screen = Editing(fair_on_31st)
  expect screen.press("").contains("Within limits")
  expect screen.press(" ovc00").contains("1 mistake")
  expect screen.press("{backspace}{backspace}040").contains("Within limits")
  expect screen.press(" tempo 0102/0104 0800").contains("Crosses limits")
  expect screen.press(ctrl_z).contains("1 mistake")
  expect screen.press(ctrl_r).contains("Crosses limits")
}

test "Ctrl-G goes round the problems" {
  var screen = Editing("{fair_on_31st}\nTEMPO 0202/0204 RA\nBECMG 0101/0108 SN")
  expect screen.press(ctrl_g).contains("Mistake: TEMPO 0202/0204 isn't inside the validity")
  expect screen.press(ctrl_g).contains("Caution: BECMG 0101/0108 takes more than 4 hours.")
  expect screen.press(ctrl_g).contains("Mistake: TEMPO 0202/0204")
}

test "a long text scrolls to the caret" {
  var screen = Editing("TAF{"\n".repeat(30)}EGLL")
  expect screen.press("").contains("│EGLL") and not screen.press("").contains("│TAF")
  expect screen.press(up.repeat(30)).contains("│TAF")
}

// Each key draws the screen and reads the whole text twice, so thousands of them take too long.
type Choices = List<u8> where it.size <= 100

test "whatever keys are pressed, the screen is about the text that's there" (choices: Choices) {
  keys = [
    left,
    up,
    backspace,
    ctrl_g,
    ctrl_r,
    ctrl_z,
    "\r",
    " ",
    "0",
    "9",
    "é",
    ctrl_w,
    ctrl_y,
    "\t",
  ]
  var screen = Editing(foggy_night)
  for choice in choices {
    _ = screen.press(keys[choice % keys.size])
    expect screen.app.assessed == Editing(screen.app.editor.text()).app.assessed
  }
}

// Any key for the view ends a step of undo, so the other editor gets F1 in place of each F2.
test "F2 changes nothing about the code, wherever it comes among other keys" (choices: Choices) {
  keys = [f2, f2, left, up, backspace, ctrl_r, ctrl_z, " ", "0", "9", ctrl_w, ctrl_y, "\t"]
  var screen = Editing(foggy_night), other = Editing(foggy_night)
  for choice in choices {
    key = keys[choice % keys.size]
    before = screen.app.code_state()
    _ = screen.press(key)
    _ = other.press(if key == f2 { f1 } else { key })
    expect screen.app.code_state() == other.app.code_state()
    if key == f2 { expect screen.app.code_state() == before }
  }
}

fn App.code_state(self) -> (Text, Size, Assessment) { (@editor.text(), @caret(), @assessed) }

test "a screen of any size can be drawn" (columns: u8, rows: u8) {
  var screen = Editing(foggy_night, size: (Int(columns), Int(rows)))
  for keys in ["{up}x", "\t", "\t", "\t"] { _ = screen.press(keys) }
}

test "a cancelled or missing forecast has its own verdict, no problem and no hours" {
  (code, verdict) = each(
    ("TAF AMD EGLL 091900Z 0918/1024 CNL", "Cancelled"),
    ("TAF EGLL 091700Z NIL", "No forecast"),
  )
  var screen = Editing("{code}=", each(samples.airports_desk_text, ""), wide)
  texts = screen.screen_and_file()
  expect screen.app.assessed.draft.problems.is_empty() and screen.app.assessed.hours.is_empty()
  expect texts[0].contains("  {verdict}\n") and not texts[0].contains("The hours appear")
  expect texts[1].ends_with("\n{verdict}. There are no hours to compare with the limits.\n")

  io.save("limits.txt", "ceiling 400 ft\nwind high")
  for text in screen.screen_and_file() {
    expect text.contains(verdict) and text.contains("line 2 of the limits")
  }

  io.remove("egll.taf")
  screen = Editing("{code} 24010KT=", size: wide)
  for text in screen.screen_and_file() {
    expect text.contains("Mistake: Only a remark and = may follow") and not text.contains(verdict)
  }

  expect io.read_text("egll.taf").contains("DRAFT WITH MISTAKES")
}

// Each verdict, with the screen's words for it, its mark for the first hour and the reading's end.
test "each verdict has its own words, and only one is within limits" {
  (code, desk, words, mark, ending) = each(
    (
      samples.fair_on_9th,
      "ceiling 200 ft",
      "Within limits",
      "─",
      "Within limits for the whole validity.",
    ),
    (
      low_cloud,
      "ceiling 600 ft",
      "Crosses limits",
      "X",
      "ceiling 500 ft, below 600 ft (prevailing).",
    ),
    (
      samples.fair_on_9th,
      "[KJFK]\nceiling 200 ft",
      "No limits for this airport",
      "?",
      "Not compared with any limits, since the desk's file has none for this airport.",
    ),
    (
      samples.fair_on_9th,
      "ceiling high",
      "No limits",
      "?",
      "Mend the desk's file, and save again.",
    ),
    (
      "{low_cloud} X",
      "ceiling 200 ft",
      "1 mistake",
      "?",
      "Not fully compared with the limits until the mistakes are mended.",
    ),
    (
      "EGLL 091700Z 0918/1018 CNL",
      "ceiling 200 ft",
      "Cancelled",
      "",
      "Cancelled. There are no hours to compare with the limits.",
    ),
    (
      "EGLL 091700Z NIL",
      "ceiling 200 ft",
      "No forecast",
      "",
      "No forecast. There are no hours to compare with the limits.",
    ),
  )
  var screen = Editing(code, size: wide)
  io.save("limits.txt", desk)
  texts = screen.screen_and_file()
  lines = texts[0].lines()
  expect lines.any(line => line.trim_prefix(" Chart  Hours  Reading  Help").trim() == words)
  expect lines.any(line => line.starts_with("Limits     {mark}")) == not mark.is_empty()
  expect texts[1].ends_with("{ending}\n")

  is_within = words == "Within limits"
  for text in texts {
    expect text.lower_ascii().contains("within limits") == is_within
  }

  expect screen.frame().runs().any(row => row.any(run => run.style == styles.good)) == is_within
}

test "a surface wind at the caret has its runway and both figures, and wind shear has neither" {
  var screen = Editing("EGLL 091700Z 0918/1018 30030G50KT", "[EGLL]\nrunway 27 270", wide)
  expect screen.press("").contains("On runway 27: crosswind 25 kt, tailwind 0 kt.")
  expect screen.press(" cavok{left.repeat(6)}").contains("tailwind 0 kt. Opening conditions, from")
  expect not screen.press(" ws020/18060kt").contains("On runway")
}

test "a mistyped airport has no runways, and no hour is shown as good until a save finds some" {
  code = "TAF KJKF 091700Z 0918/1018 21005KT 9999 SCT030"
  (rest, words, marks) = each(
    ("", "No runways for this airport", "?".repeat(96)),
    (" TEMPO 1002/1004 0800 FG", "Crosses limits", "?".repeat(32) + "X".repeat(8) + "?".repeat(56)),
  )
  var screen = Editing("{code}{rest}", samples.runway_desk_text, wide)
  texts = screen.screen_and_file()
  expect texts[0].contains("  {words}\n") and texts[0].contains("\nLimits     {marks}\n")
  expect texts[1].contains("Crosswind and tailwind weren't tested")
  expect not texts.any(text => text.lower_ascii().contains("within limits"))

  io.save("limits.txt", "{samples.runway_desk_text}\n[KJKF]\nrunway 22 211")
  for text in screen.screen_and_file() {
    expect text.contains("Within limits") == rest.is_empty()
    expect not text.contains("?") and not text.contains("weren't tested")
  }
}

test "a cancelled forecast needs no runways" {
  var screen = Editing("TAF AMD KJKF 091900Z 0918/1018 CNL", samples.runway_desk_text, wide)
  expect screen.screen_and_file()
    .all(text => text.contains("Cancelled") and not text.contains("runway"))
}

test "on 80 columns, the longest wind has its runway and all of its time at the caret" {
  code = "{fair_on_31st} PROB30 TEMPO 3122/0110 180120G130MPS"
  var screen = Editing(code, "crosswind 9 m/s\ntailwind 9 m/s\n[EGLL]\nrunway 04L 040")
  expect screen.press("")
    .words()
    .list()
    .join(" ")
    .contains(
      "On runway 04L (none is usable): crosswind 84 m/s, tailwind 100 m/s. 30% chance of a temporary change, Sun 31 Jan 22:00 to Mon 1 Feb 10:00 (12 hours)."
    )
}
