import ./samples { assessed_on_31st, assessed_on_9th, fair_on_31st, fair_on_9th, foggy_night }

fn reading_of(text: Str) -> Text { lines(assessed_on_31st(text)).join("\n") }

test "a whole forecast is put in words" {
  expect reading_of(foggy_night) == """
    Forecast for EGLL:
      Issued Sun 31 Jan 2027 at 17:00.
      Valid Sun 31 Jan 18:00 to Tue 2 Feb 00:00 (30 hours).
      All times are UTC.

    From Sun 31 Jan 18:00:
      Wind from 240 degrees at 10 kt.
      Visibility 10 km or more.
      No significant weather.
      Scattered cloud at 3000 ft.

    Gradual change, Sun 31 Jan 22:00 to Mon 1 Feb 01:00 (3 hours):
      Wind variable at 3 kt.
      Visibility 4000 m.
      Mist.
      Broken cloud at 800 ft.

    Temporary change, Mon 1 Feb 02:00 to 06:00 (4 hours):
      Visibility 600 m.
      Fog.
      Overcast at 200 ft.

    Immediate change at Mon 1 Feb 09:30:
      Wind from 270 degrees at 22 kt, gusting to 38 kt.
      Visibility 8000 m.
      Light showers of rain.
      Broken cloud at 2500 ft (cumulonimbus).

    30% chance of a temporary change, Mon 1 Feb 14:00 to 18:00 (4 hours):
      Wind from 280 degrees at 30 kt, gusting to 48 kt.
      Thunderstorm with rain.

    Limits:
      Visibility at least 1500 m.
      Ceiling at least 400 ft.
      Wind at most 30 kt.
      Gust at most 40 kt.

    Crosses the limits:
      Mon 1 Feb 02:00 to 06:00 (4 hours): visibility 600 m, below 1500 m (temporary change).
      Mon 1 Feb 02:00 to 06:00 (4 hours): ceiling 200 ft, below 400 ft (temporary change).
      Mon 1 Feb 14:00 to 18:00 (4 hours): gust 48 kt, above 40 kt (30% chance of a temporary change).
    """
}

test "a gradual change crosses from its start, and then prevails" {
  expect reading_of("{fair_on_31st} BECMG 0120/0122 0800").ends_with("""
    Crosses the limits:
      Mon 1 Feb 20:00 to 22:00 (2 hours): visibility 800 m, below 1500 m (gradual change).
      Mon 1 Feb 22:00 to Tue 2 Feb 00:00 (2 hours): visibility 800 m, below 1500 m (prevailing).
    """)
}

test "a draft with a mistake says so first, and isn't called within limits" {
  expect reading_of(fair_on_31st).ends_with("Within limits for the whole validity.")
  text = reading_of(each("", "{fair_on_31st} TEMPO 0102/0104 030"))
  expect text.starts_with("DRAFT WITH MISTAKES") and text.contains("\n  Mistake: ")
  expect not text.contains("Within limits")
}

test "amendments and temperatures are named" {
  text = reading_of("TAF AMD EGLL 311700Z 3118/0124 24010KT CAVOK TX08/0114Z")
  expect text.starts_with("Amended forecast for EGLL:")
  expect text.contains("Temperatures:\n  Highest temperature 8 C on Mon 1 Feb 14:00.")
}

test "miles and meters per second keep their units, against limits in others" {
  text = reading_of(
    "KJFK 311700Z 3118/0124 24016MPS P6SM SKC TEMPO 3118/3119 2SM FM012300 VRB01MPS 3/4SM VV///"
  )
  for phrase in [
    "Visibility more than 6 statute miles.",
    "Visibility 2 statute miles.",
    "Sky obscured, vertical visibility unknown or less than 100 ft.",
    "(29 hours): wind 16 m/s, above 30 kt (prevailing).",
    "(1 hour): visibility 3/4 statute mile, below 1500 m (prevailing).",
  ] {
    expect text.contains(phrase)
  }
}

test "M1/4SM is less than a quarter of a mile, and is below even a limit of 200 m" {
  found = assessed_on_9th("{fair_on_9th} TEMPO 1008/1012 M1/4SM FG", "visibility 200 m")
  expect found.draft.problems.is_empty()
  expect lines(found).has("  Visibility less than 1/4 statute mile.")
  expect crossing_lines(found) == [
    "Sun 10 Jan 08:00 to 12:00 (4 hours): visibility less than 1/4 statute mile, below 200 m (temporary change).",
  ]
}

test "wind shear is put in words, and isn't a surface wind" {
  found = assessed_on_9th("{fair_on_9th} WS020/08045KT")
  expect found.draft.problems.is_empty() and found.verdict is :within_limits
  expect lines(found).has("  Wind shear at 2000 ft with a wind from 080 degrees at 45 kt.")
}

test "a real forecast with wind shear, the least visibility and a remark is correct" {
  code = "TAF KJFK 091730Z 0918/1024 24010KT P6SM SCT030 WS020/08045KT TEMPO 1008/1012 M1/4SM FG AMD NOT SKED 1004/1012="
  (desk, limit) =
    each((samples.airports_desk_text, "1/2 statute mile"), ("visibility 200 m", "200 m"))
  found = assessed_on_9th(code, desk)
  text = lines(found).join("\n")
  expect found.draft.problems.is_empty() and text.starts_with("Forecast for KJFK:")
  expect text.contains("\n  Wind shear at 2000 ft with a wind from 080 degrees at 45 kt.\n")
  expect text.contains("\nRemarks:\n  AMD NOT SKED 1004/1012\n")
  expect text.ends_with(
    "Crosses the limits:\n  Sun 10 Jan 08:00 to 12:00 (4 hours): visibility less than 1/4 statute mile, below {limit} (temporary change)."
  )
}

test "CNL and NIL are right in one place each, with only a remark or = after, and never within limits" {
  (word, place, verdict) = each(("CNL", 4, "Cancelled."), ("NIL", 3, "No forecast."))
  ending = each(
    "",
    "=",
    "RMK FIELD CLOSED",
    "AMD NOT SKED=",
    "= RMK LATE",
    "CNL",
    "NIL",
    "RMK X TEMPO 1002/1004 RA",
  )
  is_good_ending = ending is "" | "=" | "RMK FIELD CLOSED" | "AMD NOT SKED="
  words = "{fair_on_9th} TEMPO 0920/0922 RA FM100600 27012KT CAVOK TX10/1012Z".words().list()
  for at in 0..=words.size {
    for end in at..=words.size {
      found = assessed_on_9th((words[..at] + [word] + words[at..end] + [ending]).join(" "))
      text = lines(found).join("\n")
      is_right = at == place and end == at and is_good_ending
      expect text.contains(verdict) == is_right and text.starts_with("DRAFT WITH") != is_right
      expect not text.contains("Within limits")
      if at == place { expect found.hours.is_empty() }
      if is_right { expect found.draft.problems.is_empty() }
    }
  }
}

test "a mistake in the header of a cancelled or missing forecast makes it a draft" {
  code = each(
    "TAF 091700Z NIL",
    "TAF EGLL NIL",
    "TAF EGLL 321700Z NIL",
    "TAF EGLL 091700Z 0918/1118 CNL",
    "TAF EGLL 091700Z 0918/0918 CNL",
    "TAF EGLL 091700Z 0906/0912 CNL",
  )
  expect assessed_on_9th(code).verdict is :has_mistakes
}

test "an airport is named, and gets its own limits or else the general ones" {
  airport = each("KJFK", "EGLL", "K1V4")
  text =
    lines(assessed_on_9th("TAF {airport} 091730Z 0918/1018 24010KT 3/4SM BR OVC003")).join("\n")
  expect text.starts_with("Forecast for {airport}:")
  expect text.ends_with(
    if airport == "KJFK" {
      "Within limits for the whole validity."
    } else {
      """
        Crosses the limits:
          Sat 9 Jan 18:00 to Sun 10 Jan 18:00 (24 hours): visibility 3/4 statute mile, below 1500 m (prevailing).
          Sat 9 Jan 18:00 to Sun 10 Jan 18:00 (24 hours): ceiling 300 ft, below 400 ft (prevailing).
        """
    }
  )
}

// The first character is a letter.
fn airport_code(choices: [u8; 4]) -> Text {
  characters = "ABCDEFGHIJKLMNOPQRSTUVWXYZ0123456789"
  List
    .filled_by(
      4,
      index => "{Char(characters[Int(choices[index]) % if index == 0 { 26 } else { 36 }])}",
    )
    .join("")
}

test "any airport gets its own limits, and never those of one that's a character away" (
  choices: [u8; 4],
) {
  var other_choices = choices
  other_choices[each(0..4)] ^= 1
  (own, other) = (airport_code(choices), airport_code(other_choices))
  (start, title) = each(
    ("", "Forecast"),
    ("TAF", "Forecast"),
    ("TAF AMD", "Amended forecast"),
    ("TAF COR", "Corrected forecast"),
  )
  (own_section, other_section) = ("[{own}]\nceiling 200 ft\n", "[{other}]\nceiling 600 ft\n")
  for (sections, feet) in [
    (own_section + other_section, 200),
    (other_section + own_section, 200),
    (other_section, 400),
  ] {
    found = assessed_on_9th(
      "{start} {own} 091730Z 0918/0919 24010KT 9999 OVC003",
      "ceiling 400 ft\n{sections}",
    )
    expect lines(found)[0] == "{title} for {own}:"
      and lines(found).has("  Ceiling at least {feet} ft.")
    expect found.verdict == if feet == 200 { :within_limits } else { :crosses_limits }
  }
}

test "runways alone are no limit, but the reading lists them and gives each surface wind its own" {
  found = assessed_on_9th(
    "TAF EGLL 091700Z 0918/1018 09040KT 9999 SCT030 WS020/18060KT TEMPO 1002/1004 30010MPS",
    "[EGLL]\nrunway 27 270",
  )
  text = lines(found).join("\n")
  expect found.verdict is :no_limits and text.count("On runway") == 2
  expect text.contains("at 40 kt.\n  On runway 27: crosswind 0 kt, tailwind 40 kt.\n  Visibility")
  expect text.ends_with("""
      Wind from 300 degrees at 10 m/s.
      On runway 27: crosswind 10 kt, tailwind 0 kt.

    Runways:
      27, true heading 270 degrees.

    Not compared with any limits, since the desk's file has none for this airport.
    """)
}

fn crossing_lines(found: Assessment) -> List<Text> {
  found.crossings.map(crossing => crossing_text(crossing, found.limits))
}

fn crossings_of(code: Str) -> List<Text> {
  crossing_lines(assessed_on_9th(code, "visibility 1500 m\navoid TS"))
}

test "a crossing that prevails is listed, though a less certain one is worse" {
  expect crossings_of(
    "{fair_on_9th} FM100200 24010KT 1200 BR SCT030 PROB30 1002/1006 0400 FG FM100600 24010KT 9999 SCT030"
  )
    == [
      "Sun 10 Jan 02:00 to 06:00 (4 hours): visibility 1200 m, below 1500 m (prevailing).",
      "Sun 10 Jan 02:00 to 06:00 (4 hours): visibility 400 m, below 1500 m (30% chance).",
    ]
}

test "each cause's line runs unbroken beneath the worse ones" {
  expect crossings_of(
    "TAF EGLL 091700Z 0918/1018 24010KT 1200 BR SCT030 TEMPO 1002/1006 0800 FG PROB30 1003/1005 0200 FG"
  )
    == [
      "Sat 9 Jan 18:00 to Sun 10 Jan 18:00 (24 hours): visibility 1200 m, below 1500 m (prevailing).",
      "Sun 10 Jan 02:00 to 06:00 (4 hours): visibility 800 m, below 1500 m (temporary change).",
      "Sun 10 Jan 03:00 to 05:00 (2 hours): visibility 200 m, below 1500 m (30% chance).",
    ]
}

test "a less certain cause isn't listed unless it's worse" {
  expected: List<Text> = [
    "Sun 10 Jan 02:00 to 06:00 (4 hours): visibility 400 m, below 1500 m (temporary change).",
    "Sun 10 Jan 02:00 to 06:00 (4 hours): thunderstorm with rain, to be avoided (temporary change).",
  ]
  expect crossings_of("{fair_on_9th} TEMPO 1002/1006 0400 FG PROB30 1002/1005 1200 BR")
    == expected[..1]
  expect crossings_of("{fair_on_9th} TEMPO 1002/1006 0400 TSRA PROB30 1002/1005 0400 TSRA")
    == expected
}

test "of any two causes, the more certain is always listed, and first" {
  causes = [
    ("BECMG", "gradual change"),
    ("TEMPO", "temporary change"),
    ("PROB40", "40% chance"),
    ("PROB40 TEMPO", "40% chance of a temporary change"),
    ("PROB30", "30% chance"),
    ("PROB30 TEMPO", "30% chance of a temporary change"),
  ]
  index = each(1..6)
  (surer, other) = (causes[each(0..index)], causes[index])
  (meters, is_written_first) = (each(400, 800, 900), each(true, false))
  var changes: List<Text> = ["{surer.0} 1016/1018 0800 TS", "{other.0} 1016/1018 0{meters} TS"]
  if not is_written_first { changes.reverse() }

  hours = "Sun 10 Jan 16:00 to 18:00 (2 hours)"
  var expected: List<Text> = ["{hours}: visibility 800 m, below 1500 m ({surer.1})."]
  if meters < 800 {
    expected.push("{hours}: visibility {meters} m, below 1500 m ({other.1}).")
  }

  expected.push("{hours}: thunderstorm, to be avoided ({surer.1}).")
  expect crossings_of("{fair_on_9th} {changes.join(" ")}") == expected
}

test "of two equally bad figures with one cause, that of the change that ends first is listed" {
  (longer, shorter) = ("TEMPO 1002/1006 0000", "TEMPO 1002/1004 M1/4SM")
  changes = each("{longer} {shorter}", "{shorter} {longer}")
  found = assessed_on_9th("{fair_on_9th} {changes}", samples.one_limit)
  [problem] = found.draft.problems else panic("not one problem")
  expect problem.severity is :mistake and problem.message.contains(" overlaps ")
  expect crossing_lines(found) == [
    "Sun 10 Jan 02:00 to 04:00 (2 hours): visibility less than 1/4 statute mile, below 1500 m (temporary change).",
    "Sun 10 Jan 04:00 to 06:00 (2 hours): visibility less than 50 m, below 1500 m (temporary change).",
  ]
}

test "a gradual change is listed beneath a worse chance, and then prevails" {
  expect crossings_of("{fair_on_9th} BECMG 1002/1004 1200 BR PROB40 TEMPO 1003/1008 0400 FG") == [
    "Sun 10 Jan 02:00 to 04:00 (2 hours): visibility 1200 m, below 1500 m (gradual change).",
    "Sun 10 Jan 03:00 to 08:00 (5 hours): visibility 400 m, below 1500 m (40% chance of a temporary change).",
    "Sun 10 Jan 04:00 to 18:00 (14 hours): visibility 1200 m, below 1500 m (prevailing).",
  ]
}

test "weather to avoid crosses while it prevails, until a BECMG ends it, and in any change" {
  found = assessed_on_9th(
    "TAF EGLL 091700Z 0918/1018 27010KT 5000 -FZDZRA BKN010 BECMG 0920/0922 NSW PROB30 TEMPO 1002/1004 VCTS TEMPO 1006/1008 SGSN TEMPO 1010/1012 +SHSN RMK TS",
    samples.runway_desk_text,
  )
  expect found.verdict is :crosses_limits
  expect crossing_lines(found) == [
    "Sat 9 Jan 18:00 to 22:00 (4 hours): light freezing drizzle and rain, to be avoided (prevailing).",
    "Sun 10 Jan 02:00 to 04:00 (2 hours): thunderstorm nearby, to be avoided (30% chance of a temporary change).",
    "Sun 10 Jan 10:00 to 12:00 (2 hours): heavy showers of snow, to be avoided (temporary change).",
  ]
  expect found.hours.map(hour => if hour.is_marked() { "X" } else { "." }).join("")
    == "XXXX....XX......XX......"
}

test "a group is listed once, however many entries it matches and however often it's stated" {
  found = assessed_on_9th(
    "{fair_on_9th} TSRA TSRA TEMPO 0920/0923 TSRA VA PROB30 0921/0922 VA",
    "avoid TS RA VA",
  )
  expect crossing_lines(found) == [
    "Sat 9 Jan 18:00 to Sun 10 Jan 18:00 (24 hours): thunderstorm with rain, to be avoided (prevailing).",
    "Sat 9 Jan 20:00 to 23:00 (3 hours): volcanic ash, to be avoided (temporary change).",
  ]
}

test "weather to avoid is a limit by itself, and the parts of two groups don't add up" {
  found = assessed_on_9th("{fair_on_9th} TEMPO 1002/1004 FZFG RA", "avoid FZRA +SN")
  expect lines(found).join("\n").ends_with("""
    Limits:
      Avoid freezing rain (FZRA).
      Avoid heavy snow (+SN).

    Within limits for the whole validity.
    """)
}

fn with_wind(
  airport: Str,
  wind: Str,
  rest: Str = "",
  desk: Str = samples.runway_desk_text,
) -> Assessment {
  assessed_on_9th("TAF {airport} 091700Z 0918/1018 {wind} 9999 SCT030 {rest}", desk)
}

// Returns the verdict, the number of marked hours, and what the reading says of each wind's runway.
fn landings(found: Assessment) -> Text {
  said = lines(found).filter_map(line => line.strip_prefix("  On runway "))
  "{found.verdict} {found.hours.count(hour => hour.is_marked())}, {said.join(" ")}"
}

fn landings_at(airport: Str, wind: Str, rest: Str) -> Text {
  landings(with_wind(airport, wind, rest))
}

test landings_at {
  "EGLL", "30030G50KT", ""                                   => "within_limits 0, 27: crosswind 25 kt, tailwind 0 kt."
  "EGLL", "31038KT", ""                                      => "within_limits 0, 27: crosswind 25 kt, tailwind 0 kt."
  "EGLL", "30030G51KT", ""                                   => "crosses_limits 24, 27 (none is usable): crosswind 26 kt, tailwind 0 kt."
  "EGLL", "31039KT", ""                                      => "crosses_limits 24, 27 (none is usable): crosswind 26 kt, tailwind 0 kt."
  "EGXX", "09026KT", ""                                      => "crosses_limits 24, 36 (none is usable): crosswind 26 kt, tailwind 0 kt."
  "EGXX", "09025KT", ""                                      => "within_limits 0, 36: crosswind 25 kt, tailwind 0 kt."
  "EGLL", "VRB10KT", ""                                      => "within_limits 0, 09: crosswind 10 kt, tailwind 10 kt."
  "EGLL", "VRB05G11KT", ""                                   => "crosses_limits 24, 09 (none is usable): crosswind 11 kt, tailwind 11 kt."
  "EGLL", "00000KT", ""                                      => "within_limits 0, 09: crosswind 0 kt, tailwind 0 kt."
  "EGLL", "27020KT", "WS020/18060KT TEMPO 1002/1004 09020KT" => "within_limits 0, 27: crosswind 0 kt, tailwind 0 kt. 09: crosswind 0 kt, tailwind 0 kt."
  "EGLL", "27030KT", "BECMG 1002/1004 09030KT"               => "within_limits 0, 27: crosswind 0 kt, tailwind 0 kt. 09: crosswind 0 kt, tailwind 0 kt."
  "KJFK", "30020KT", ""                                      => "crosses_limits 24, 22R (none is usable): crosswind 11 m/s, tailwind 0 kt."
  "KJFK", "30019KT", ""                                      => "within_limits 0, 22R: crosswind 10 m/s, tailwind 0 kt."
  "KJFK", "30019KT", "TEMPO 1002/1004 TSRA"                  => "within_limits 0, 22R: crosswind 10 m/s, tailwind 0 kt."
  "KJFK", "30019KT", "TEMPO 1002/1004 VA"                    => "crosses_limits 2, 22R: crosswind 10 m/s, tailwind 0 kt."
}

test "a runway with a little tailwind is taken if the nearer one has too much crosswind" {
  desk = samples.runway_desk_text.replace("[EGXX]", "[EGXX]\ncrosswind 5 kt")
  expect landings(with_wind("EGXX", "09008KT", desk: desk))
    == "within_limits 0, 27: crosswind 0 kt, tailwind 8 kt."
}

test "the reading lists the limits and the runways, and a wind's crossing has its runway" {
  expect lines(with_wind("EGLL", "31039KT")).join("\n").ends_with("""
    Limits:
      Visibility at least 1500 m.
      Crosswind at most 25 kt.
      Tailwind at most 10 kt.
      Avoid thunderstorm (TS).
      Avoid freezing rain (FZRA).
      Avoid heavy snow (+SN).
      Avoid small hail (GS).

    Runways:
      09, true heading 090 degrees.
      27, true heading 270 degrees.

    Crosses the limits:
      Sat 9 Jan 18:00 to Sun 10 Jan 18:00 (24 hours): no runway for wind from 310 degrees at 39 kt; 27 has crosswind 26 kt, tailwind 0 kt (prevailing).
    """)
}

test "a wind with no runway crosses from the start of its BECMG, even under a TEMPO that has one" {
  what = "no runway for wind from 180 degrees at 28 kt; 09 has crosswind 28 kt, tailwind 0 kt"
  expect crossing_lines(assessed_on_31st(samples.veering_night, samples.runway_desk_text)) == [
    "Sun 31 Jan 22:00 to Mon 1 Feb 01:00 (3 hours): {what} (gradual change).",
    "Mon 1 Feb 01:00 to 06:01 (5 hours 1 minute): {what} (prevailing).",
  ]
}

test "either limit alone needs runways, and the reading says so whatever else it says" {
  desk = each("crosswind 25 kt", "tailwind 10 kt")
  (rest, verdict) = each(
    ("", assessment.Verdict.no_runways),
    ("TEMPO 1002/1004 TS", assessment.Verdict.crosses_limits),
    ("X", assessment.Verdict.has_mistakes),
  )
  found =
    with_wind("KJKF", "00000KT", rest, if rest.is_empty() { desk } else { "{desk}\navoid TS" })
  expect found.verdict == verdict
  expect lines(found).any(line => line.starts_with("Crosswind and tailwind weren't tested"))
}
