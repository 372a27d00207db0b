import io
import system { FakeDisk }
import ./editing { Editing, wide }
import ./keystrokes { backspace, ctrl_r, ctrl_z }
import ./samples { fair_on_31st, low_cloud }

with Fs, Disk, FileInfo, FileControl = FakeDisk.new()

test "the verdict follows each key, undo and redo" {
  var screen = Editing(fair_on_31st)
  expect screen.press("").contains("Within limits")
  expect screen.press(" ovc00").contains("1 mistake")
  expect screen.press("{backspace}{backspace}040").contains("Within limits")
  expect screen.press(" tempo 0102/0104 0800").contains("Crosses limits")
  expect screen.press(ctrl_z).contains("1 mistake")
  expect screen.press(ctrl_r).contains("Crosses limits")
}

// Each verdict, with the screen's words for it, its mark for the first hour and the reading's end.
test "each verdict has its own words, and only one is within limits" {
  (code, desk, words, mark, ending) = each(
    (
      samples.fair_on_9th,
      "ceiling 200 ft",
      "Within limits",
      "─",
      "Within limits for the whole validity.",
    ),
    (
      low_cloud,
      "ceiling 600 ft",
      "Crosses limits",
      "X",
      "ceiling 500 ft, below 600 ft (prevailing).",
    ),
    (
      samples.fair_on_9th,
      "[KJFK]\nceiling 200 ft",
      "No limits for this airport",
      "?",
      "Not compared with any limits, since the desk's file has none for this airport.",
    ),
    (
      samples.fair_on_9th,
      "ceiling high",
      "No limits",
      "?",
      "Mend the desk's file, and save again.",
    ),
    (
      "{low_cloud} X",
      "ceiling 200 ft",
      "1 mistake",
      "?",
      "Not fully compared with the limits until the mistakes are mended.",
    ),
    (
      "EGLL 091700Z 0918/1018 CNL",
      "ceiling 200 ft",
      "Cancelled",
      "",
      "Cancelled. There are no hours to compare with the limits.",
    ),
    (
      "EGLL 091700Z NIL",
      "ceiling 200 ft",
      "No forecast",
      "",
      "No forecast. There are no hours to compare with the limits.",
    ),
  )
  var screen = Editing(code, size: wide)
  io.save("limits.txt", desk)
  texts = screen.screen_and_file()
  lines = texts[0].lines()
  expect lines.any(line => line.trim_prefix(" Chart  Hours  Reading  Help").trim() == words)
  expect lines.any(line => line.starts_with("Limits     {mark}")) == not mark.is_empty()
  expect texts[1].ends_with("{ending}\n")

  is_within = words == "Within limits"
  for text in texts {
    expect text.lower_ascii().contains("within limits") == is_within
  }

  expect screen.frame().runs().any(row => row.any(run => run.style == styles.good)) == is_within
}

test "a cancelled or missing forecast has its own verdict, no problem and no hours" {
  (code, verdict) = each(
    ("TAF AMD EGLL 091900Z 0918/1024 CNL", "Cancelled"),
    ("TAF EGLL 091700Z NIL", "No forecast"),
  )
  var screen = Editing("{code}=", each(samples.airports_desk_text, ""), wide)
  texts = screen.screen_and_file()
  expect screen.app.assessed.draft.problems.is_empty() and screen.app.assessed.hours.is_empty()
  expect texts[0].contains("  {verdict}\n") and not texts[0].contains("The hours appear")
  expect texts[1].ends_with("\n{verdict}. There are no hours to compare with the limits.\n")

  io.save("limits.txt", "ceiling 400 ft\nwind high")
  for text in screen.screen_and_file() {
    expect text.contains(verdict) and text.contains("line 2 of the limits")
  }

  io.remove("egll.taf")
  screen = Editing("{code} 24010KT=", size: wide)
  for text in screen.screen_and_file() {
    expect text.contains("Mistake: Only a remark and = may follow") and not text.contains(verdict)
  }

  expect io.read_text("egll.taf").contains("DRAFT WITH MISTAKES")
}

test "a mistyped airport has no runways, and no hour is shown as good until a save finds some" {
  code = "TAF KJKF 091700Z 0918/1018 21005KT 9999 SCT030"
  (rest, words, marks) = each(
    ("", "No runways for this airport", "?".repeat(96)),
    (" TEMPO 1002/1004 0800 FG", "Crosses limits", "?".repeat(32) + "X".repeat(8) + "?".repeat(56)),
  )
  var screen = Editing("{code}{rest}", samples.runway_desk_text, wide)
  texts = screen.screen_and_file()
  expect texts[0].contains("  {words}\n") and texts[0].contains("\nLimits     {marks}\n")
  expect texts[1].contains("Crosswind and tailwind weren't tested")
  expect not texts.any(text => text.lower_ascii().contains("within limits"))

  io.save("limits.txt", "{samples.runway_desk_text}\n[KJKF]\nrunway 22 211")
  for text in screen.screen_and_file() {
    expect text.contains("Within limits") == rest.is_empty()
    expect not text.contains("?") and not text.contains("weren't tested")
  }
}

test "a cancelled forecast needs no runways" {
  var screen = Editing("TAF AMD KJKF 091900Z 0918/1018 CNL", samples.runway_desk_text, wide)
  expect screen.screen_and_file()
    .all(text => text.contains("Cancelled") and not text.contains("runway"))
}
