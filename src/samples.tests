// Forecasts that the tests of several modules share.
import system { FakeDisk }
import time { Date }
import ./assessment { Assessment }
import ./calendar { Dating }
import ./draft
import ./limits { Limits }
import ./view

pub const dating = Dating { today: Date { year: 2027, month: 1, day: 31 } }

// Thirty hours of fair weather that cross a month's end, for a test to add changes to.
pub const opening = "TAF EGLL 311700Z 3118/0124 24010KT 9999 SCT030"

pub const foggy_night = """
  TAF EGLL 311700Z 3118/0124 24010KT 9999 SCT030
    BECMG 3122/0101 VRB03KT 4000 BR BKN008
    TEMPO 0102/0106 0600 FG OVC002
    FM010930 27022G38KT 8000 -SHRA BKN025CB
    PROB30 TEMPO 0114/0118 28030G48KT TSRA=
  """

pub const desk_text = "visibility 1500 m\nceiling 400 ft\nwind 30 kt\ngust 40 kt\n"

pub fn desk() -> Limits {
  limits.read(desk_text) catch _ { panic("the sample is wrong") }
}

pub fn files() -> view.Files { view.Files { forecast: "egll.taf", limits: "limits.txt" } }

pub fn disk_with_limits(text: Str) -> FakeDisk {
  var disk = FakeDisk.new()
  disk.files["limits.txt"] = copy text.bytes
  disk
}

pub fn assessed(text: Str, desk_file: Str = desk_text) -> Assessment {
  desk = limits.read(desk_file) catch _ { panic("the sample is wrong") }
  assessment.assess(draft.read(text, dating), desk)
}

// The limits of example/limits.txt, and a day and a forecast to go with them.
pub const example_desk_text =
  "{desk_text}[KJFK]\nvisibility 1/2 SM\nceiling 200 ft\n[UUEE]\nwind 15 m/s\n"

// EGXX can have crosswind on one runway and tailwind on the other.
pub const runway_desk_text = """
  visibility 1500 m
  crosswind 25 kt
  tailwind 10 kt
  avoid TS FZRA +SN GS
  [EGLL]
  runway 09 090
  runway 27 270
  [EGXX]
  runway 27 270
  runway 36 360
  [KJFK]
  runway 04L 031
  runway 22R 211
  crosswind 10 m/s
  avoid VA
  """

pub const veering_night = "TAF EGLL 311700Z 3118/0118 27015KT 9999 SCT030 BECMG 3122/0101 18028KT TEMPO 0102/0104 09015KT FM010601 09015KT 9999 SCT030"

pub const ninth = Dating { today: Date { year: 2027, month: 1, day: 9 } }
pub const fair_day = "TAF EGLL 091700Z 0918/1018 24010KT 9999 SCT030"

pub fn assessed_on_ninth(text: Str, desk_file: Str = example_desk_text) -> Assessment {
  desk = limits.read(desk_file) catch _ { panic("the sample is wrong") }
  assessment.assess(draft.read(text, ninth), desk)
}
