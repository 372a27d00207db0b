import system { FakeDisk }
import ./editing { Editing }
import ./keystrokes { f1, page_down, shift_tab }
import ./samples { fair_on_31st, foggy_night, thirty_hours }

with Fs, Disk, FileInfo, FileControl = FakeDisk.new()

test "Tab goes round the views, and typing still edits the code" {
  var screen = Editing(fair_on_31st)
  expect screen.press("\t").contains("Worst stated")
  expect screen.press("\t bkn040").contains("Scattered cloud at 3000 ft, broken cloud at 4000 ft.")
  expect screen.press("\t").contains("Ctrl-Z undo")
  expect screen.press("\t").contains("at worst")
  expect screen.press(shift_tab).contains("Ctrl-Z undo")
}

test "the whole chart is in sight on 80 by 24, and the crossings are a page below" {
  var screen = Editing(foggy_night)
  expect screen.press("").contains("Sun 31 Jan  Mon 1 Feb")
    and screen.press("").contains("XXXXXXXX")
  expect screen.press(page_down).contains("visibility 600 m, below 1500 m")
}

test "on 80 by 24 or taller, the Limits row is in sight with a row for the runway, the weather or both" {
  desk = each(samples.runway_desk_text, "avoid TS", "[EGLL]\nrunway 27 270")
  for rows in 24..32 {
    var screen = Editing(samples.veering_night, desk, (80, rows))
    expect screen.press("").contains("\nLimits     ") and screen.press("").contains("Sun 31 Jan")
  }
}

test "a limit of a mile and a half is whole beside the chart" {
  var screen = Editing("{thirty_hours} 24010KT CAVOK", "visibility 1 1/2 SM")
  expect screen.press("").contains("≥1 1/2SM")
}

test "the widest limit of each measure is whole beside all of the hours, on any screen from 80 columns" {
  (desk, label) = each(
    ("visibility 10000 m", "≥10000"),
    ("visibility 1 1/2 SM", "≥1 1/2SM"),
    ("visibility 9 15/16 SM", "≥9 15/16SM"),
    ("ceiling 99900 ft", "≥99900"),
    ("wind 999 m/s", "≤999m/s"),
    ("gust 999 m/s", "≤999m/s"),
  )
  for columns in 80..115 {
    var screen = Editing("{thirty_hours} 24010KT CAVOK", desk, (columns, 24))
    lines = screen.lines("")
    expect lines.any(line => line.contains(label)) and not lines.any(line => line.contains("…"))
  }
}

test "the help has the rarer groups" {
  var screen = Editing(size: (80, 66))
  help = screen.press(shift_tab)
  for code in ["M1/4SM", "WS020/08045KT", "RMK", "AMD NOT SKED", "AMD LTD TO", "CNL", "NIL"] {
    expect help.contains("  {code}  ")
  }
}

test "the help has the desk's lines for runways and weather, and their marks" {
  var screen = Editing(size: (80, 80))
  help = screen.press(shift_tab)
  for words in [
    "crosswind 25 kt", "tailwind 10 kt", "avoid TS", "runway 27L 271", "!RWY", "no runways",
  ] {
    expect help.contains(words)
  }
}

test "the help explains the chart's star" {
  var screen = Editing(size: (80, 80))
  expect screen.press(f1).contains("  * begins a stretch that has no room for its figure")
}

test "the help has F2 on its first page" {
  var screen = Editing()
  expect screen.press(f1).contains("\n  F2 switches Hours between the full list and a short one")
}
