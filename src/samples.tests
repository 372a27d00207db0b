// Forecasts, desk's files and helpers that the tests of several modules share.
import system { FakeDisk }
import time { Date }
import ./assessment { Assessment }
import ./calendar { Dating }
import ./conditions { Speed, ThreeDigits }
import ./draft
import ./desk_file { DeskFile }
import ./model { Model }

pub const the_9th = Dating { today: Date { year: 2027, month: 1, day: 9 } }
pub const the_31st = Dating { today: Date { year: 2027, month: 1, day: 31 } }

// These two are for a test to add changes to, and differ only in their dates. The first lasts 24
// hours, and the second lasts 30 and crosses a month's end.
pub const fair_on_9th = "TAF EGLL 091700Z 0918/1018 {fair_weather}"
pub const fair_on_31st = "TAF EGLL 311700Z 3118/0124 {fair_weather}"
const fair_weather = "24010KT 9999 SCT030"

// A header with the longest validity.
pub const thirty_hours = "EGLL 311700Z 3118/0124"

pub const low_cloud = "TAF EGLL 091700Z 0918/1018 24010KT 9999 BKN005"

// These two are issued on the 31st.
pub const veering_night = "TAF EGLL 311700Z 3118/0118 27015KT 9999 SCT030 BECMG 3122/0101 18028KT TEMPO 0102/0104 09015KT FM010601 09015KT 9999 SCT030"
pub const foggy_night = """
  TAF EGLL 311700Z 3118/0124 24010KT 9999 SCT030
    BECMG 3122/0101 VRB03KT 4000 BR BKN008
    TEMPO 0102/0106 0600 FG OVC002
    FM010930 27022G38KT 8000 -SHRA BKN025CB
    PROB30 TEMPO 0114/0118 28030G48KT TSRA=
  """

pub const one_limit = "visibility 1500 m\n"
pub const desk_text = "visibility 1500 m\nceiling 400 ft\nwind 30 kt\ngust 40 kt\n"

// Those limits again, and two airports that have their own.
pub const airports_desk_text =
  "{desk_text}[KJFK]\nvisibility 1/2 SM\nceiling 200 ft\n[UUEE]\nwind 15 m/s\n"

// EGXX can have crosswind on one runway and tailwind on the other.
pub const runway_desk_text = """
  visibility 1500 m
  crosswind 25 kt
  tailwind 10 kt
  avoid TS FZRA +SN GS
  [EGLL]
  runway 09 090
  runway 27 270
  [EGXX]
  runway 27 270
  runway 36 360
  [KJFK]
  runway 04L 031
  runway 22R 211
  crosswind 10 m/s
  avoid VA
  """

pub fn desk(text: Str = desk_text) -> DeskFile {
  desk_file.read(text) catch _ { panic("the sample is wrong") }
}

pub fn disk_with_limits(text: Str) -> FakeDisk {
  var disk = FakeDisk.new()
  disk.files["limits.txt"] = copy text.bytes
  disk
}

fn assessed(code: Str, text: Str, dating: Dating) -> Assessment {
  assessment.assess(draft.read(code, dating), desk(text))
}

pub fn assessed_on_9th(code: Str, text: Str = airports_desk_text) -> Assessment {
  assessed(code, text, the_9th)
}

pub fn assessed_on_31st(code: Str, text: Str = desk_text) -> Assessment {
  assessed(code, text, the_31st)
}

// Assesses any code on a drawn forecast's day, and with its desk's file.
pub fn assessed_like(drawn: Model, code: Str) -> Assessment {
  assessed(code, drawn.desk(), Dating { today: drawn.today() })
}

pub fn assessed_model(drawn: Model) -> Assessment { assessed_like(drawn, drawn.code()) }

pub fn knots(amount: ThreeDigits) -> Speed { Speed { amount, unit: :knots } }
