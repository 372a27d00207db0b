import system { FakeDisk }
import ./editing { Editing, wide }
import ./keystrokes { ctrl_g, left }
import ./samples { fair_on_31st }

with Fs, Disk, FileInfo, FileControl = FakeDisk.new()

test "the explanation follows the caret" {
  var screen = Editing(fair_on_31st)
  expect screen.press("").contains("SCT030  Scattered cloud at 3000 ft.")
  expect screen.press(left.repeat(7)).contains("9999  Visibility 10 km or more.")
  expect screen.press("").contains("issued 31 January 2027")
}

test "Ctrl-G goes round the problems" {
  var screen = Editing("{fair_on_31st}\nTEMPO 0202/0204 RA\nBECMG 0101/0108 SN")
  expect screen.press(ctrl_g).contains("Mistake: TEMPO 0202/0204 isn't inside the validity")
  expect screen.press(ctrl_g).contains("Caution: BECMG 0101/0108 takes more than 4 hours.")
  expect screen.press(ctrl_g).contains("Mistake: TEMPO 0202/0204")
}

test "a surface wind at the caret has its runway and both figures, and wind shear has neither" {
  var screen = Editing("EGLL 091700Z 0918/1018 30030G50KT", "[EGLL]\nrunway 27 270", wide)
  expect screen.press("").contains("On runway 27: crosswind 25 kt, tailwind 0 kt.")
  expect screen.press(" cavok{left.repeat(6)}").contains("tailwind 0 kt. Opening conditions, from")
  expect not screen.press(" ws020/18060kt").contains("On runway")
}

test "on 80 columns, the longest wind has its runway and all of its time at the caret" {
  code = "{fair_on_31st} PROB30 TEMPO 3122/0110 180120G130MPS"
  var screen = Editing(code, "crosswind 9 m/s\ntailwind 9 m/s\n[EGLL]\nrunway 04L 040")
  expect screen.press("")
    .words()
    .list()
    .join(" ")
    .contains(
      "On runway 04L (none is usable): crosswind 84 m/s, tailwind 100 m/s. 30% chance of a temporary change, Sun 31 Jan 22:00 to Mon 1 Feb 10:00 (12 hours)."
    )
}
