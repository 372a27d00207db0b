import system { FakeDisk }
import ./editing { Editing, wide }
import ./keystrokes {
  backspace, ctrl_g, ctrl_q, ctrl_r, ctrl_s, ctrl_w, ctrl_y, ctrl_z, escape, f1, f2, left,
  page_down, shift_tab, up,
}
import ./samples { fair_on_31st, foggy_night, low_cloud }

with Fs, Disk, FileInfo, FileControl = FakeDisk.new()

test "an empty editor shows an example, and says what to type" {
  var screen = Editing()
  expect screen.press("").contains(example)
  expect screen.press("taf ").contains("Next comes the airport's four-letter code")
}

test "what's typed or pasted becomes capitals, and Enter starts a line" {
  var screen = Editing()
  _ = screen.press("taf\regll \x1b[200~311700z\r\n3118/0124\x1b[201~")
  expect screen.app.editor.text() == "TAF\nEGLL 311700Z\n3118/0124"
}

test "the explanation follows the caret" {
  var screen = Editing(fair_on_31st)
  expect screen.press("").contains("SCT030  Scattered cloud at 3000 ft.")
  expect screen.press(left.repeat(7)).contains("9999  Visibility 10 km or more.")
  expect screen.press("").contains("issued 31 January 2027")
}

test "the verdict follows each key, undo and redo" {
  var screen = Editing(fair_on_31st)
  expect screen.press("").contains("Within limits")
  expect screen.press(" ovc00").contains("1 mistake")
  expect screen.press("{backspace}{backspace}040").contains("Within limits")
  expect screen.press(" tempo 0102/0104 0800").contains("Crosses limits")
  expect screen.press(ctrl_z).contains("1 mistake")
  expect screen.press(ctrl_r).contains("Crosses limits")
}

test "Ctrl-G goes round the problems" {
  var screen = Editing("{fair_on_31st}\nTEMPO 0202/0204 RA\nBECMG 0101/0108 SN")
  expect screen.press(ctrl_g).contains("Mistake: TEMPO 0202/0204 isn't inside the validity")
  expect screen.press(ctrl_g).contains("Caution: BECMG 0101/0108 takes more than 4 hours.")
  expect screen.press(ctrl_g).contains("Mistake: TEMPO 0202/0204")
}

test "a long text scrolls to the caret" {
  var screen = Editing("TAF{"\n".repeat(30)}EGLL")
  expect screen.press("").contains("│EGLL") and not screen.press("").contains("│TAF")
  expect screen.press(up.repeat(30)).contains("│TAF")
}

// Each key draws the screen and reads the whole text twice, so thousands of them take too long.
type Choices = List<u8> where it.size <= 100

test "whatever keys are pressed, the screen is about the text that's there" (choices: Choices) {
  keys = [
    left,
    up,
    backspace,
    ctrl_g,
    ctrl_r,
    ctrl_z,
    "\r",
    " ",
    "0",
    "9",
    "é",
    ctrl_w,
    ctrl_y,
    "\t",
  ]
  var screen = Editing(foggy_night)
  for choice in choices {
    _ = screen.press(keys[choice % keys.size])
    expect screen.app.assessed == Editing(screen.app.editor.text()).app.assessed
  }
}

test "a screen of any size can be drawn" (columns: u8, rows: u8) {
  var screen = Editing(foggy_night, size: (Int(columns), Int(rows)))
  for keys in ["{up}x", "\t", "\t", "\t"] { _ = screen.press(keys) }
}

test "the whole chart is in sight on 80 by 24, and the crossings are a page below" {
  var screen = Editing(foggy_night)
  expect screen.press("").contains("Sun 31 Jan  Mon 1 Feb")
    and screen.press("").contains("XXXXXXXX")
  expect screen.press(page_down).contains("visibility 600 m, below 1500 m")
}

test "Tab goes round the views, and typing still edits the code" {
  var screen = Editing(fair_on_31st)
  expect screen.press("\t").contains("Worst stated")
  expect screen.press("\t bkn040").contains("Scattered cloud at 3000 ft, broken cloud at 4000 ft.")
  expect screen.press("\t").contains("Ctrl-Z undo")
  expect screen.press("\t").contains("at worst")
  expect screen.press(shift_tab).contains("Ctrl-Z undo")
}

test "the list of hours has exact figures, and scrolls to the last hour" {
  var screen = Editing(foggy_night)
  expect screen.press("\t")
    .contains("Mon 02 4000     800   3     3     VRB │ 600!     200!  3     3     BR FG")
  expect screen.press(page_down.repeat(3)).contains("Mon 23 8000     2500  22    38    270 │")
}

const thirty_hours = "EGLL 311700Z 3118/0124"

test "a limit of a mile and a half is whole beside the chart" {
  var screen = Editing("{thirty_hours} 24010KT CAVOK", "visibility 1 1/2 SM")
  expect screen.press("").contains("≥1 1/2SM")
}

test "a wind in meters per second that's beyond its limit stays in its column" {
  var screen = Editing("{thirty_hours} 24016MPS CAVOK", "wind 15 m/s")
  lines = screen.lines("\t")
  heading = lines.find_where(line => line.starts_with("UTC")) else panic("no list")
  expect lines[heading + 1].find_bytes("│") == lines[heading].find_bytes("│")
}

test "the widest limit of each measure is whole beside all of the hours, on any screen from 80 columns" {
  (desk, label) = each(
    ("visibility 10000 m", "≥10000"),
    ("visibility 1 1/2 SM", "≥1 1/2SM"),
    ("visibility 9 15/16 SM", "≥9 15/16SM"),
    ("ceiling 99900 ft", "≥99900"),
    ("wind 999 m/s", "≤999m/s"),
    ("gust 999 m/s", "≤999m/s"),
  )
  for columns in 80..115 {
    var screen = Editing("{thirty_hours} 24010KT CAVOK", desk, (columns, 24))
    lines = screen.lines("")
    expect lines.any(line => line.contains(label)) and not lines.any(line => line.contains("…"))
  }
}

test "every figure in the list of hours begins under its heading, however wide any is" {
  widest = each("240998G999MPS", "24016MPS", "9 15/16SM", "OVC998")
  desk = "visibility 10 SM\nceiling 99900 ft\nwind 15 m/s\ngust 15 m/s"
  var screen =
    Editing("{thirty_hours} 24010KT 9999 RA NSC BECMG 3119/3120 {widest}", desk, (120, 24))
  lines = screen.lines("\t")
  top = lines.find_where(line => line.starts_with("UTC")) else panic("no list")
  heading = lines[top]
  for row in lines[top + 1..top + 4] {
    for at in 1..heading.size {
      if heading[at - 1] == ' ' and heading[at] != ' ' {
        expect row[at - 1] == ' ' and row[at] != ' '
      }
    }
  }
}

test "the help has the rarer groups" {
  var screen = Editing(size: (80, 66))
  help = screen.press(shift_tab)
  for code in ["M1/4SM", "WS020/08045KT", "RMK", "AMD NOT SKED", "AMD LTD TO", "CNL", "NIL"] {
    expect help.contains("  {code}  ")
  }
}

test "the help has the desk's lines for runways and weather, and their marks" {
  var screen = Editing(size: (80, 80))
  help = screen.press(shift_tab)
  for words in [
    "crosswind 25 kt", "tailwind 10 kt", "avoid TS", "runway 27L 271", "!RWY", "no runways",
  ] {
    expect help.contains(words)
  }
}

test "the help explains the chart's star" {
  var screen = Editing(size: (80, 80))
  expect screen.press(f1).contains("  * begins a stretch that has no room for its figure")
}

test "the help has F2 on its first page" {
  var screen = Editing()
  expect screen.press(f1).contains("\n  F2 switches Hours between the full list and a short one")
}

test "a cancelled or missing forecast has its own verdict, no problem and no hours" {
  (code, verdict) = each(
    ("TAF AMD EGLL 091900Z 0918/1024 CNL", "Cancelled"),
    ("TAF EGLL 091700Z NIL", "No forecast"),
  )
  var screen = Editing("{code}=", each(samples.airports_desk_text, ""), wide)
  texts = screen.screen_and_file()
  expect screen.app.assessed.draft.problems.is_empty() and screen.app.assessed.hours.is_empty()
  expect texts[0].contains("  {verdict}\n") and not texts[0].contains("The hours appear")
  expect texts[1].ends_with("\n{verdict}. There are no hours to compare with the limits.\n")

  io.save("limits.txt", "ceiling 400 ft\nwind high")
  for text in screen.screen_and_file() {
    expect text.contains(verdict) and text.contains("line 2 of the limits")
  }

  io.remove("egll.taf")
  screen = Editing("{code} 24010KT=", size: wide)
  for text in screen.screen_and_file() {
    expect text.contains("Mistake: Only a remark and = may follow") and not text.contains(verdict)
  }

  expect io.read_text("egll.taf").contains("DRAFT WITH MISTAKES")
}

// Each verdict, with the screen's words for it, its mark for the first hour and the reading's end.
test "each verdict has its own words, and only one is within limits" {
  (code, desk, words, mark, ending) = each(
    (
      samples.fair_on_9th,
      "ceiling 200 ft",
      "Within limits",
      "─",
      "Within limits for the whole validity.",
    ),
    (
      low_cloud,
      "ceiling 600 ft",
      "Crosses limits",
      "X",
      "ceiling 500 ft, below 600 ft (prevailing).",
    ),
    (
      samples.fair_on_9th,
      "[KJFK]\nceiling 200 ft",
      "No limits for this airport",
      "?",
      "Not compared with any limits, since the desk's file has none for this airport.",
    ),
    (
      samples.fair_on_9th,
      "ceiling high",
      "No limits",
      "?",
      "Mend the desk's file, and save again.",
    ),
    (
      "{low_cloud} X",
      "ceiling 200 ft",
      "1 mistake",
      "?",
      "Not fully compared with the limits until the mistakes are mended.",
    ),
    (
      "EGLL 091700Z 0918/1018 CNL",
      "ceiling 200 ft",
      "Cancelled",
      "",
      "Cancelled. There are no hours to compare with the limits.",
    ),
    (
      "EGLL 091700Z NIL",
      "ceiling 200 ft",
      "No forecast",
      "",
      "No forecast. There are no hours to compare with the limits.",
    ),
  )
  var screen = Editing(code, size: wide)
  io.save("limits.txt", desk)
  texts = screen.screen_and_file()
  lines = texts[0].lines()
  expect lines.any(line => line.trim_prefix(" Chart  Hours  Reading  Help").trim() == words)
  expect lines.any(line => line.starts_with("Limits     {mark}")) == not mark.is_empty()
  expect texts[1].ends_with("{ending}\n")

  is_within = words == "Within limits"
  for text in texts {
    expect text.lower_ascii().contains("within limits") == is_within
  }

  expect screen.frame().runs().any(row => row.any(run => run.style == styles.good)) == is_within
}

test "a surface wind at the caret has its runway and both figures, and wind shear has neither" {
  var screen = Editing("EGLL 091700Z 0918/1018 30030G50KT", "[EGLL]\nrunway 27 270", wide)
  expect screen.press("").contains("On runway 27: crosswind 25 kt, tailwind 0 kt.")
  expect screen.press(" cavok{left.repeat(6)}").contains("tailwind 0 kt. Opening conditions, from")
  expect not screen.press(" ws020/18060kt").contains("On runway")
}

test "a mistyped airport has no runways, and no hour is shown as good until a save finds some" {
  code = "TAF KJKF 091700Z 0918/1018 21005KT 9999 SCT030"
  (rest, words, marks) = each(
    ("", "No runways for this airport", "?".repeat(96)),
    (" TEMPO 1002/1004 0800 FG", "Crosses limits", "?".repeat(32) + "X".repeat(8) + "?".repeat(56)),
  )
  var screen = Editing("{code}{rest}", samples.runway_desk_text, wide)
  texts = screen.screen_and_file()
  expect texts[0].contains("  {words}\n") and texts[0].contains("\nLimits     {marks}\n")
  expect texts[1].contains("Crosswind and tailwind weren't tested")
  expect not texts.any(text => text.lower_ascii().contains("within limits"))

  io.save("limits.txt", "{samples.runway_desk_text}\n[KJKF]\nrunway 22 211")
  for text in screen.screen_and_file() {
    expect text.contains("Within limits") == rest.is_empty()
    expect not text.contains("?") and not text.contains("weren't tested")
  }
}

test "a cancelled forecast needs no runways" {
  var screen = Editing("TAF AMD KJKF 091900Z 0918/1018 CNL", samples.runway_desk_text, wide)
  expect screen.screen_and_file()
    .all(text => text.contains("Cancelled") and not text.contains("runway"))
}

test "on 80 columns, the longest wind has its runway and all of its time at the caret" {
  code = "{fair_on_31st} PROB30 TEMPO 3122/0110 180120G130MPS"
  var screen = Editing(code, "crosswind 9 m/s\ntailwind 9 m/s\n[EGLL]\nrunway 04L 040")
  expect screen.press("")
    .words()
    .list()
    .join(" ")
    .contains(
      "On runway 04L (none is usable): crosswind 84 m/s, tailwind 100 m/s. 30% chance of a temporary change, Sun 31 Jan 22:00 to Mon 1 Feb 10:00 (12 hours)."
    )
}

test "on 80 by 24 or taller, the Limits row is in sight with a row for the runway, the weather or both" {
  desk = each(samples.runway_desk_text, "avoid TS", "[EGLL]\nrunway 27 270")
  for rows in 24..32 {
    var screen = Editing(samples.veering_night, desk, (80, rows))
    expect screen.press("").contains("\nLimits     ") and screen.press("").contains("Sun 31 Jan")
  }
}

test "on 80 columns, the list marks just the hours that have no runway or weather to avoid" {
  var screen = Editing(
    "{thirty_hours} 27010MPS 9999 -SHRA BR HZ NSC TEMPO 3119/3120 18014MPS TEMPO 3121/3122 +TSRAGRGSSNPL",
    samples.runway_desk_text,
  )
  rows = screen.lines("\t").filter(line => line.starts_with("Sun "))
  expect rows.map(row => row.contains("!")) == [false, true, false, true, false, false]
  expect rows[1].contains(" !RWY -SHRA") and rows[3].contains(" !+TSRA")
}

const avoiding_ts = "{samples.desk_text}avoid TS"

// Returns the lines that are in sight below the headings of Hours, after these keys.
fn Editing.list_lines(edit self, keys: Str) -> List<Text> {
  lines = @press(keys).lines().map(line => Text(line.trim_suffix("┃").trim_end()))
  top = lines.find_where(line => line.starts_with("UTC    Vis")) else panic("no list")
  lines[top + 1..lines.size - 1].filter(line => not line.is_empty())
}

// An hour's line is named by its time, and any other is given whole.
fn times(lines: [Text]) -> Text {
  lines.map(line => Text(if line.contains("│") { line[..6] } else { line[..] })).join(", ")
}

test "F2 shows the whole forecast on one screen, wherever the full list was scrolled to" {
  short =
    "Sun 18, Sun 22, Mon 01, Mon 02, Mon 06, Mon 09, Mon 10, Mon 14, Mon 18, Tue 00 Validity ends."
  var screen = Editing(foggy_night.words().list().join(" "), avoiding_ts)
  expect times(screen.list_lines(f2)) == short

  var full = screen.list_lines(f2)
  for _ in 0..4 {
    for line in screen.list_lines(page_down) { full.push_unique(line) }
  }

  expect full.size == 30 and full.all(line => line.contains("│"))
  expect full[0].starts_with("Sun 18") and full[29].starts_with("Mon 23")
  expect times(screen.list_lines(f2)) == short
}

fn short_times(changes: Str) -> Text {
  var screen = Editing("{samples.fair_on_9th} {changes}", avoiding_ts)
  times(screen.list_lines(f2))
}

test "the short list has a line just where a figure, the direction or the weather changes" {
  (changes, later) = each(
    ("", ""),
    ("TEMPO 1002/1004 FEW010", ""),
    ("TEMPO 0920/0922 -RA TEMPO 0922/1001 VCTS", "Sat 20, Sat 22, Sun 01, "),
    ("FM100600 27010KT 9999 SCT030", "Sun 06, "),
    ("TEMPO 1017/1018 4000", "Sun 17, "),
    // Only what prevails changes at the end of this.
    ("BECMG 1002/1004 4000", "Sun 02, Sun 04, "),
    // These are written alike in the list.
    ("FM100600 24010G10KT CAVOK", ""),
    ("TEMPO 1002/1004 27010KT", ""),
    // These are written differently, though they're equally strong.
    ("FM100600 24000KT CAVOK FM100800 24000MPS CAVOK", "Sun 06, Sun 08, "),
    ("TEMPO 0920/0922 -RA BR TEMPO 0922/1001 BR -RA", "Sat 20, Sun 01, "),
  )
  expect short_times(changes) == "Sat 18, {later}Sun 18 Validity ends."
}

test "a line of the short list has its own hour's weather and direction" {
  var screen =
    Editing("{samples.fair_on_9th} TEMPO 0920/0922 -RA TEMPO 0922/1001 VCTS", avoiding_ts)
  lines = screen.list_lines(f2)
  expect lines[1].ends_with(" -RA") and lines[2].ends_with(" !VCTS")

  screen = Editing("{samples.fair_on_9th} FM100600 27010KT 9999 SCT030", avoiding_ts)
  veering = screen.list_lines(f2)
  expect veering[0].contains(" 240 │") and veering[1].contains(" 270 │")
}

test "the short list follows the code, lasts through a save and Tab, and alters no saved file" {
  var screen = Editing(samples.fair_on_9th, avoiding_ts)
  _ = screen.press(f2)
  lines = screen.list_lines(" TEMPO 1002/1004 0800 FG")
  expect times(lines) == "Sat 18, Sun 02, Sun 04, Sun 18 Validity ends."
  expect lines[1].contains(" 800! ") and lines[1].ends_with(" FG")
  expect screen.list_lines(ctrl_s) == lines
  expect screen.list_lines("\t\t\t\t") == lines

  saved = io.read_text("egll.taf")
  io.remove("egll.taf")
  screen = Editing("{samples.fair_on_9th} TEMPO 1002/1004 0800 FG", avoiding_ts)
  _ = screen.press("\t{ctrl_s}")
  expect io.read_text("egll.taf") == saved
}

test "F2 switches the list from every view, and shows it" {
  var screen = Editing(samples.fair_on_9th, avoiding_ts)
  to_view = "\t".repeat(each(0..4))
  expect times(screen.list_lines("{to_view}{f2}")) == "Sat 18, Sun 18 Validity ends."
  expect times(screen.list_lines("{to_view}{f2}")).starts_with("Sat 18, Sat 19, Sat 20")
}

test "with no hours, both lists say why, and neither has a closing line" {
  (code, why) = each(
    ("TAF AMD EGLL 091900Z 0918/1018 CNL", "With CNL or NIL, there are no hours."),
    ("TAF EGLL 091700Z NIL", "With CNL or NIL, there are no hours."),
    (
      "TAF EGLL 091700Z 0918/1018",
      "The hours appear once the header and the opening conditions are complete.",
    ),
  )
  var screen = Editing(code, avoiding_ts)
  for _ in 0..2 { expect screen.list_lines(f2) == [why] }
}

test "at a question, F2 does nothing" {
  var screen = Editing(samples.fair_on_9th, avoiding_ts)
  io.save("egll.taf", "THEIRS")
  before = screen.press(each("", "\t", f2))
  (key, question) = each((ctrl_q, "Save your changes"), (ctrl_s, "Someone else has changed"))
  asked = screen.press(key)
  expect asked.contains(question) and screen.press(f2) == asked
  expect screen.press(escape) == before
}

test "a line that's too long is cut alike in both lists, though only one has a scrollbar" {
  var screen = Editing("{samples.fair_on_9th} TEMPO 0919/0920 +TSRAGR -SHSN BR HZ FU", avoiding_ts)
  cut = screen.list_lines(f2)[1]
  expect cut.ends_with("…") and screen.list_lines(f2)[1] == cut
}

test "a short list that's too long for the screen scrolls, and stays in sight when an edit shrinks it" {
  changes = List.filled_by(17, hour => " FM10{(hour + 1).zero_pad(2)}00 240{11 + hour}KT CAVOK")
  var screen = Editing("{samples.fair_on_9th}{changes.join("")}", avoiding_ts)
  expect times(screen.list_lines(f2)).starts_with("Sat 18, Sun 01, Sun 02")
  expect times(screen.list_lines(page_down)).ends_with("Sun 17, Sun 18 Validity ends.")
  expect times(screen.list_lines(ctrl_w.repeat(17 * 3))) == "Sat 18, Sun 18 Validity ends."
}

test "the short list has a line where a wind with no runway begins and ends, though no figure changes" {
  (change, later) = each(
    ("TEMPO 1002/1004 18028KT", "Sun 02, Sun 04"),
    ("BECMG 1002/1004 18028KT FM100600 27028KT CAVOK", "Sun 02, Sun 04, Sun 06"),
    ("FM100210 18028KT CAVOK FM100211 27028KT CAVOK", "Sun 02, Sun 03"),
  )
  var screen =
    Editing("TAF EGLL 091700Z 0918/1018 27028KT CAVOK {change}", samples.runway_desk_text)
  lines = screen.list_lines(f2)
  expect times(lines) == "Sat 18, {later}, Sun 18 Validity ends."
  for index, line in lines {
    expect line.ends_with("!RWY") == (0 < index < lines.size - 2)
  }
}

// The first FM's weather is listed for its hour, but it never prevails, so it isn't marked there.
test "the short list has a line where weather that's already listed gains its mark" {
  var screen = Editing(
    "{samples.fair_on_9th} FM100200 24010KT 9999 TS NSC FM100200 24010KT CAVOK TEMPO 1003/1004 TS",
    avoiding_ts,
  )
  lines = screen.list_lines(f2)
  expect times(lines) == "Sat 18, Sun 02, Sun 03, Sun 04, Sun 18 Validity ends."
  expect lines[1].ends_with(" TS") and lines[2].ends_with(" !TS")
}

// Any key for the view ends a step of undo, so the other editor gets F1 in place of each F2.
test "F2 changes nothing about the code, wherever it comes among other keys" (choices: Choices) {
  keys = [f2, f2, left, up, backspace, ctrl_r, ctrl_z, " ", "0", "9", ctrl_w, ctrl_y, "\t"]
  var screen = Editing(foggy_night), other = Editing(foggy_night)
  for choice in choices {
    key = keys[choice % keys.size]
    before = screen.app.code_state()
    _ = screen.press(key)
    _ = other.press(if key == f2 { f1 } else { key })
    expect screen.app.code_state() == other.app.code_state()
    if key == f2 { expect screen.app.code_state() == before }
  }
}

fn App.code_state(self) -> (Text, Size, Assessment) { (@editor.text(), @caret(), @assessed) }
