import ./samples { assessed_on_31st, fair_on_31st, foggy_night }

fn drawn(text: Str, columns: Size = 79) -> List<Text> {
  lines(assessed_on_31st(text), columns, none)
    .map(line => line.map(run => run.text).join("").trim_end())
}

test "thirty hours fit on a screen of eighty columns" {
  expect drawn(foggy_night).join("\n") == """
               Sun 31 Jan  Mon 1 Feb
    UTC        18  20  22  00  02  04  06  08  10  12  14  16  18  20  22
    Changes            BECMG─  TEMPO┄┄┄      F─        P┄┄┄┄┄┄┄
    Visibility 10km+▇▇▇▇▇▇▇▇▇4000▅▅▅▅▅▅▅▅▅▅▅▅▅▅8000▆▆▆▆▆▆▆▆▆▆▆▆▆▆▆▆▆▆▆▆▆▆▆▆ ≥1500
     at worst  10km+▇▇▇4000▅▅*▅600░░░░░4000▅▅▅▅8000▆▆▆▆▆▆▆▆▆▆▆▆▆▆▆▆▆▆▆▆▆▆▆▆
    Ceiling    none▇▇▇▇▇▇▇▇▇▇800▃▃▃▃▃▃▃▃▃▃▃▃▃▃▃2500▅▅▅▅▅▅▅▅▅▅▅▅▅▅▅▅▅▅▅▅▅▅▅▅ ≥400
     at worst  none▇▇▇▇800▃▃▃*▃200░░░░░800▃▃▃▃▃2500▅▅▅▅▅▅▅▅▅▅▅▅▅▅▅▅▅▅▅▅▅▅▅▅
    Wind       10▃▃▃▃▃▃▃▃▃▃▃▃3▁▁▁▁▁▁▁▁▁▁▁▁▁▁▁▁▁22▄▄▄▄▄▄▄▄▄▄▄▄▄▄▄▄▄▄▄▄▄▄▄▄▄▄ ≤30
     at worst  10▃▃▃▃▃▃▃▃▃▃▃▃3▁▁▁▁▁▁▁▁▁▁▁▁▁▁▁*▄22▄▄▄▄▄▄30▅▅▅▅▅▅22▄▄▄▄▄▄▄▄▄▄
    Gust       10▃▃▃▃▃▃▃▃▃▃▃▃3▁▁▁▁▁▁▁▁▁▁▁▁▁▁▁▁▁38▆▆▆▆▆▆▆▆▆▆▆▆▆▆▆▆▆▆▆▆▆▆▆▆▆▆ ≤40
     at worst  10▃▃▃▃▃▃▃▃▃▃▃▃3▁▁▁▁▁▁▁▁▁▁▁▁▁▁▁*▆38▆▆▆▆▆▆48░░░░░░38▆▆▆▆▆▆▆▆▆▆
    Limits     ────────────────XXXXXXXX────────────────XXXXXXXX────────────
    """
}

test "a figure that doesn't fit is a star, and is never cut short" {
  expect drawn("{fair_on_31st} TEMPO 3119/3120 1200")[4].starts_with(" at worst  *▇*░10km+▇")
  expect drawn("{fair_on_31st} TEMPO 3119/3120 1200", 200)[4]
    .starts_with(" at worst  10km+▇1200░░10km+▇")
}

test "no hour is shown as good while there's a mistake" {
  expect drawn("{fair_on_31st} TEMPO 3119/3120 0800 BKN00")[11].starts_with("Limits     ??XX????")
}

test "the hours of the change at the caret are highlighted" {
  found = assessed_on_31st(foggy_night)
  for (entry, hours) in [(1, "02  04  "), (2, "  ")] {
    axis = lines(found, 79, found.draft.entries[entry].change.period)[1]
    expect axis.filter(run => run.style.reverse).map(run => run.text) == [hours]
  }
}

test "an hour with several changes is marked even if their letters don't fit" {
  expect drawn("{fair_on_31st} TEMPO 3118/3121 RA PROB30 3119/3120 SN")[2] == "Changes    T┄+┄T┄"
}

test "a figure in miles or meters per second has its unit" {
  found = drawn("KJFK 311700Z 3118/3124 24008MPS P6SM SKC TEMPO 3119/3120 1 1/2SM")
  expect found[4].starts_with(" at worst  6SM+▇▇▇▇▇▇1 1/2SM▄▄▄6SM+")
    and found[7].starts_with("Wind       8m/s")
}

// Returns the rows that follow the gust's.
fn lower_rows(text: Str, desk: Str = samples.runway_desk_text) -> List<Text> {
  lines(assessed_on_31st(text, desk), 79, none)[11..]
    .map(line => line.map(run => run.text).join("").trim_end())
}

test "the runway's row names the prevailing wind's, and is shaded where any stated wind has none" {
  expect lower_rows(samples.veering_night) == [
    "Runway     27······27░░░░09░░░░░░░░░░09····················",
    "Weather",
    "Limits     ────────XXXXXXXXXXXXXXXXXX──────────────────────",
  ]
}

test "the weather's row is shaded where it crosses, and those groups have the first call on its room" {
  text = "{fair_on_31st} BR TEMPO 3120/0100 FZRA TEMPO 0102/0104 TS FM010600 24010KT CAVOK PROB30 0110/0113 SGSN"
  expect lower_rows(text, "avoid TS FZRA GS") == [
    "Weather    BR··BR FZRA░BR··TS░░BR··        SGSN··",
    "Limits     ────XXXXXXXX────XXXX────────────────────────────────────────",
  ]
}

test "runways alone add their row, and an airport that no new line applies to has none" {
  desk = "[EGLL]\nrunway 27 270"
  expect lower_rows(fair_on_31st, desk)
    == ["Runway     27{"·".repeat(58)}", "Limits     {"?".repeat(60)}"]
  expect lower_rows(fair_on_31st, "[KJFK]\nrunway 04 031\navoid TS").size == 1
}

// Returns the rows for the hours from 18:00 on the ninth. Each has two columns.
fn rows_on_ninth(text: Str) -> List<Text> {
  desk = "visibility 1500 m\ntailwind 10 kt\navoid TS FZRA\n[EGLL]\nrunway 09L 089\nrunway 27R 269"
  lines(samples.assessed_on_9th(text, desk), 79, none)
    .map(line => line.map(run => run.text).join("").trim_end())
}

test "a last hour on another runway isn't drawn as more of the first" {
  found = rows_on_ninth("{samples.fair_on_9th} FM101700 09015KT 9999 SCT030")
  expect found[11] == "Runway     27R{"·".repeat(43)}*·"
  expect found[7] == "Wind       10{"▃".repeat(44)}*▄ any"
}

test "four hours of snow aren't drawn as more rain, and no weather stays blank" {
  found = rows_on_ninth(
    "TAF EGLL 091700Z 0918/1018 24010KT 9999 -RA SCT030 FM100600 24010KT 3000 SHSN BLSN SCT030 FM101000 24010KT 9999 SCT030"
  )
  expect found[12] == "Weather    -RA{"·".repeat(21)}*·······"
}

test "an hour of 100 m isn't drawn as more 1400 m" {
  found = rows_on_ninth("TAF EGLL 091700Z 0918/1018 24010KT 1400 BR SCT030 TEMPO 1017/1018 0100 FG")
  expect found[3] == "Visibility 1400{"░".repeat(44)} ≥1500"
  expect found[4] == " at worst  1400{"░".repeat(42)}*░"
}
