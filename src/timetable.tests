// Reads both lists of hours off the screen.
import io
import system { FakeDisk }
import ./editing { Editing }
import ./keystrokes { ctrl_q, ctrl_s, ctrl_w, escape, f2, page_down }
import ./samples { fair_on_9th, foggy_night, thirty_hours }

with Fs, Disk, FileInfo, FileControl = FakeDisk.new()

const avoiding_ts = "{samples.desk_text}avoid TS"

// Returns the lines that are in sight below the headings of Hours, after these keys.
fn Editing.list_lines(edit self, keys: Str) -> List<Text> {
  lines = @lines(keys).map(line => Text(line.trim_suffix("┃").trim_end()))
  top = lines.find_where(line => line.starts_with("UTC    Vis")) else panic("no list")
  lines[top + 1..lines.size - 1].filter(line => not line.is_empty())
}

// An hour's line is named by its time, and any other is given whole.
fn times(lines: [Text]) -> Text {
  lines.map(line => Text(if line.contains("│") { line[..6] } else { line[..] })).join(", ")
}

test "the list of hours has exact figures, and scrolls to the last hour" {
  var screen = Editing(foggy_night)
  expect screen.press("\t")
    .contains("Mon 02 4000     800   3     3     VRB │ 600!     200!  3     3     BR FG")
  expect screen.press(page_down.repeat(3)).contains("Mon 23 8000     2500  22    38    270 │")
}

test "a wind in meters per second that's beyond its limit stays in its column" {
  var screen = Editing("{thirty_hours} 24016MPS CAVOK", "wind 15 m/s")
  lines = screen.lines("\t")
  heading = lines.find_where(line => line.starts_with("UTC")) else panic("no list")
  expect lines[heading + 1].find_bytes("│") == lines[heading].find_bytes("│")
}

test "every figure in the list of hours begins under its heading, however wide any is" {
  widest = each("240998G999MPS", "24016MPS", "9 15/16SM", "OVC998")
  desk = "visibility 10 SM\nceiling 99900 ft\nwind 15 m/s\ngust 15 m/s"
  var screen =
    Editing("{thirty_hours} 24010KT 9999 RA NSC BECMG 3119/3120 {widest}", desk, (120, 24))
  lines = screen.lines("\t")
  top = lines.find_where(line => line.starts_with("UTC")) else panic("no list")
  heading = lines[top]
  for row in lines[top + 1..top + 4] {
    for at in 1..heading.size {
      if heading[at - 1] == ' ' and heading[at] != ' ' {
        expect row[at - 1] == ' ' and row[at] != ' '
      }
    }
  }
}

test "on 80 columns, the list marks just the hours that have no runway or weather to avoid" {
  var screen = Editing(
    "{thirty_hours} 27010MPS 9999 -SHRA BR HZ NSC TEMPO 3119/3120 18014MPS TEMPO 3121/3122 +TSRAGRGSSNPL",
    samples.runway_desk_text,
  )
  rows = screen.lines("\t").filter(line => line.starts_with("Sun "))
  expect rows.map(row => row.contains("!")) == [false, true, false, true, false, false]
  expect rows[1].contains(" !RWY -SHRA") and rows[3].contains(" !+TSRA")
}

test "F2 shows the whole forecast on one screen, wherever the full list was scrolled to" {
  short =
    "Sun 18, Sun 22, Mon 01, Mon 02, Mon 06, Mon 09, Mon 10, Mon 14, Mon 18, Tue 00 Validity ends."
  var screen = Editing(foggy_night.words().list().join(" "), avoiding_ts)
  expect times(screen.list_lines(f2)) == short

  var full = screen.list_lines(f2)
  for _ in 0..4 {
    for line in screen.list_lines(page_down) { full.push_unique(line) }
  }

  expect full.size == 30 and full.all(line => line.contains("│"))
  expect full[0].starts_with("Sun 18") and full[29].starts_with("Mon 23")
  expect times(screen.list_lines(f2)) == short
}

fn short_times(changes: Str) -> Text {
  var screen = Editing("{fair_on_9th} {changes}", avoiding_ts)
  times(screen.list_lines(f2))
}

test "the short list has a line just where a figure, the direction or the weather changes" {
  (changes, later) = each(
    ("", ""),
    ("TEMPO 1002/1004 FEW010", ""),
    ("TEMPO 0920/0922 -RA TEMPO 0922/1001 VCTS", "Sat 20, Sat 22, Sun 01, "),
    ("FM100600 27010KT 9999 SCT030", "Sun 06, "),
    ("TEMPO 1017/1018 4000", "Sun 17, "),
    // Only what prevails changes at the end of this.
    ("BECMG 1002/1004 4000", "Sun 02, Sun 04, "),
    // These are written alike in the list.
    ("FM100600 24010G10KT CAVOK", ""),
    ("TEMPO 1002/1004 27010KT", ""),
    // These are written differently, though they're equally strong.
    ("FM100600 24000KT CAVOK FM100800 24000MPS CAVOK", "Sun 06, Sun 08, "),
    ("TEMPO 0920/0922 -RA BR TEMPO 0922/1001 BR -RA", "Sat 20, Sun 01, "),
  )
  expect short_times(changes) == "Sat 18, {later}Sun 18 Validity ends."
}

test "a line of the short list has its own hour's weather and direction" {
  var screen = Editing("{fair_on_9th} TEMPO 0920/0922 -RA TEMPO 0922/1001 VCTS", avoiding_ts)
  lines = screen.list_lines(f2)
  expect lines[1].ends_with(" -RA") and lines[2].ends_with(" !VCTS")

  screen = Editing("{fair_on_9th} FM100600 27010KT 9999 SCT030", avoiding_ts)
  veering = screen.list_lines(f2)
  expect veering[0].contains(" 240 │") and veering[1].contains(" 270 │")
}

test "the short list has a line where a wind with no runway begins and ends, though no figure changes" {
  (change, later) = each(
    ("TEMPO 1002/1004 18028KT", "Sun 02, Sun 04"),
    ("BECMG 1002/1004 18028KT FM100600 27028KT CAVOK", "Sun 02, Sun 04, Sun 06"),
    ("FM100210 18028KT CAVOK FM100211 27028KT CAVOK", "Sun 02, Sun 03"),
  )
  var screen =
    Editing("TAF EGLL 091700Z 0918/1018 27028KT CAVOK {change}", samples.runway_desk_text)
  lines = screen.list_lines(f2)
  expect times(lines) == "Sat 18, {later}, Sun 18 Validity ends."
  for index, line in lines {
    expect line.ends_with("!RWY") == (0 < index < lines.size - 2)
  }
}

// The first FM's weather is listed for its hour, but it never prevails, so it isn't marked there.
test "the short list has a line where weather that's already listed gains its mark" {
  var screen = Editing(
    "{fair_on_9th} FM100200 24010KT 9999 TS NSC FM100200 24010KT CAVOK TEMPO 1003/1004 TS",
    avoiding_ts,
  )
  lines = screen.list_lines(f2)
  expect times(lines) == "Sat 18, Sun 02, Sun 03, Sun 04, Sun 18 Validity ends."
  expect lines[1].ends_with(" TS") and lines[2].ends_with(" !TS")
}

test "the short list follows the code, lasts through a save and Tab, and alters no saved file" {
  var screen = Editing(fair_on_9th, avoiding_ts)
  _ = screen.press(f2)
  lines = screen.list_lines(" TEMPO 1002/1004 0800 FG")
  expect times(lines) == "Sat 18, Sun 02, Sun 04, Sun 18 Validity ends."
  expect lines[1].contains(" 800! ") and lines[1].ends_with(" FG")
  expect screen.list_lines(ctrl_s) == lines
  expect screen.list_lines("\t\t\t\t") == lines

  saved = io.read_text("egll.taf")
  io.remove("egll.taf")
  screen = Editing("{fair_on_9th} TEMPO 1002/1004 0800 FG", avoiding_ts)
  _ = screen.press("\t{ctrl_s}")
  expect io.read_text("egll.taf") == saved
}

test "with no hours, both lists say why, and neither has a closing line" {
  (code, why) = each(
    ("TAF AMD EGLL 091900Z 0918/1018 CNL", "With CNL or NIL, there are no hours."),
    ("TAF EGLL 091700Z NIL", "With CNL or NIL, there are no hours."),
    (
      "TAF EGLL 091700Z 0918/1018",
      "The hours appear once the header and the opening conditions are complete.",
    ),
  )
  var screen = Editing(code, avoiding_ts)
  for _ in 0..2 { expect screen.list_lines(f2) == [why] }
}

test "a line that's too long is cut alike in both lists, though only one has a scrollbar" {
  var screen = Editing("{fair_on_9th} TEMPO 0919/0920 +TSRAGR -SHSN BR HZ FU", avoiding_ts)
  cut = screen.list_lines(f2)[1]
  expect cut.ends_with("…") and screen.list_lines(f2)[1] == cut
}

test "a short list that's too long for the screen scrolls, and stays in sight when an edit shrinks it" {
  changes = List.filled_by(17, hour => " FM10{(hour + 1).zero_pad(2)}00 240{11 + hour}KT CAVOK")
  var screen = Editing("{fair_on_9th}{changes.join("")}", avoiding_ts)
  expect times(screen.list_lines(f2)).starts_with("Sat 18, Sun 01, Sun 02")
  expect times(screen.list_lines(page_down)).ends_with("Sun 17, Sun 18 Validity ends.")
  expect times(screen.list_lines(ctrl_w.repeat(17 * 3))) == "Sat 18, Sun 18 Validity ends."
}

test "after F2 each list begins at its top, though both are longer than the screen" {
  changes = List.filled_by(9, index => {
    " TEMPO 10{(2 * index).zero_pad(2)}/10{(2 * index + 1).zero_pad(2)} 4000"
  })

  var screen = Editing("{fair_on_9th}{changes.join("")}", samples.one_limit)
  expect times(screen.list_lines("\t{page_down}{page_down}")).starts_with("Sun 08, ")
  expect times(screen.list_lines(f2)).starts_with("Sat 18, Sun 00, ")
  expect times(screen.list_lines("{page_down}{f2}")).starts_with("Sat 18, Sat 19, ")
}

test "F2 switches the list from every view, and shows it" {
  var screen = Editing(fair_on_9th, avoiding_ts)
  to_view = "\t".repeat(each(0..4))
  expect times(screen.list_lines("{to_view}{f2}")) == "Sat 18, Sun 18 Validity ends."
  expect times(screen.list_lines("{to_view}{f2}")).starts_with("Sat 18, Sat 19, Sat 20")
}

test "at a question, F2 does nothing" {
  var screen = Editing(fair_on_9th, avoiding_ts)
  io.save("egll.taf", "THEIRS")
  before = screen.press(each("", "\t", f2))
  (key, question) = each((ctrl_q, "Save your changes"), (ctrl_s, "Someone else has changed"))
  asked = screen.press(key)
  expect asked.contains(question) and screen.press(f2) == asked
  expect screen.press(escape) == before
}
