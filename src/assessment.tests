import ./samples {
  assessed_on_31st, assessed_on_9th, fair_on_31st, fair_on_9th, foggy_night, the_31st,
}

fn verdict_after_opening(changes: Str) -> Verdict {
  assessed_on_31st("{fair_on_31st} {changes}").verdict
}

// Has a character for each hour, which is X if it crosses a limit.
fn marks(text: Str) -> Text {
  assessed_on_31st(text).hours.map(hour => if hour.is_marked() { "X" } else { "." }).join("")
}

test verdict_after_opening {
  ""                                       => :within_limits
  "TEMPO 0102/0104 24030G40KT 1500 OVC004" => :within_limits
  "TEMPO 0102/0104 1400"                   => :crosses_limits
  "TEMPO 0102/0104 OVC003"                 => :crosses_limits
  "TEMPO 0102/0104 SCT001"                 => :within_limits
  "PROB30 0102/0104 24016MPS"              => :crosses_limits
  "PROB30 0102/0104 24020G41KT"            => :crosses_limits
  "BECMG 0122/0124 3/4SM"                  => :crosses_limits
  "FM012359 24010KT 9999 VV///"            => :crosses_limits
  "TEMPO 0102/0104 8000 PROB30 0103/0104 5000" => :within_limits
  "TEMPO 0102/0104 030"                    => :has_mistakes
  "TEMPO 0202/0204 0300"                   => :has_mistakes
}

test "an airport that has no limits isn't called within them" {
  expect assess(draft.read(fair_on_31st, the_31st), desk_file.read("[KJFK]\nwind 30 kt")).verdict
    is :no_limits
}

test "the hours that cross a limit are marked" {
  expect marks(foggy_night) == "........XXXX........XXXX......"
}

test "one minute of fog marks its hour" {
  text = "EGLL 311700Z 3118/3122 24010KT CAVOK FM311959 24010KT 0100 NSC FM312000 24010KT CAVOK"
  expect marks(text) == ".X.."
  expect assessed_on_31st(text).crossings.map(crossing => crossing.period.length()) == [1m]
}

test "a crossing isn't split by a change that doesn't touch it" {
  found = assessed_on_31st("{fair_on_31st} TEMPO 3122/0106 0600 BECMG 0101/0103 30015KT").crossings
  expect found.map(crossing => (crossing.period.length(), crossing.cause))
    == [(8h, Cause.change(:temporary))]
}

test "an hour lists all of its weather and changes" {
  hour = assessed_on_31st(foggy_night).hours[15]
  expect hour.weather == ["BR", "-SHRA"] and hour.changes == [Kind.immediate]
}

test "changes that are written out of order take effect in the order of their times" {
  text = "EGLL 311700Z 3118/3122 24010KT CAVOK FM312001 24045KT CAVOK FM311900 24010KT CAVOK"
  expect marks(text) == "..XX" and assessed_on_31st(text).verdict is :has_mistakes
}

test "the cloud of a change whose heading is mistyped doesn't join the opening conditions" {
  heading = each("FM312400 24010KT 9999", "TEMP0 0102/0104")
  expect marks("{fair_on_31st} {heading} OVC002").starts_with("......")
}

test "M1/4SM promises nothing, so it crosses every limit above zero" {
  limit = each("0 m", "1 m", "402 m", "10000 m", "0 SM", "1/16 SM", "1/4 SM", "99 SM")
  found = assessed_on_9th("EGLL 091700Z 0918/1018 24010KT M1/4SM NSC", "visibility {limit}")
  expect found.verdict == if limit.starts_with("0") { :within_limits } else { :crosses_limits }
}

test "a remark is no problem, but a change after it is a mistake, and is still tested" {
  code = "TAF CYYZ 091740Z 0918/1024 24010KT P6SM SCT030 RMK NXT FCST BY 092100Z"
  expect assessed_on_9th(code).draft.problems.is_empty()
  expect assessed_on_9th(code).verdict is :within_limits

  found = assessed_on_9th("{code} TEMPO 1002/1004 1/4SM FG")
  [problem] = found.draft.problems else panic("not one problem")
  expect problem.severity is :mistake and problem.span.start == code.size + 1
  marked = found.hours.filter(hour => not hour.crossed.is_empty())
  expect marked.map(hour => calendar.moment_text(hour.period.start))
    == ["Sun 10 Jan 02:00", "Sun 10 Jan 03:00"]
  expect marked.all(hour => hour.crossed == [Figure.visibility(:meters(1500))])
}

test "a validity that began two hours before the issue is a caution, and can be within limits" {
  (header, cautions) = each(
    ("TAF EGLL 091700Z 0915/1015", 1),
    ("TAF AMD EGLL 091700Z 0915/1015", 0),
    ("TAF EGLL 091700Z 0916/1016", 0),
  )
  found = assessed_on_9th("{header} 24010KT CAVOK")
  expect found.draft.problems.size == cautions and found.verdict is :within_limits
}

test "a temperature may be for either end of the validity, but not for outside it" {
  early = assessed_on_9th("{fair_on_9th} TX10/0917Z", samples.one_limit)
  [problem] = early.draft.problems else panic("not one problem")
  expect problem.severity is :mistake and problem.message == "TX10/0917Z is outside the validity."

  at_ends = assessed_on_9th("{fair_on_9th} TN02/0918Z TX10/1018Z", samples.one_limit)
  expect at_ends.draft.problems.is_empty() and at_ends.verdict is :within_limits
}
