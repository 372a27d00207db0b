import ./samples {
  assessed_on_31st, assessed_on_9th, fair_on_31st, fair_on_9th, foggy_night, the_31st,
}

// Returns the text that each problem points at, and its message.
fn problems_in(text: Str) -> List<Text> {
  read(text, the_31st).problems.map(
    problem => "{problem.severity.title} [{text[problem.span.start..problem.span.end]}] {problem.message}"
  )
}

fn problem_in(text: Str) -> Text { problems_in(text).join("\n") }

fn problem_after_opening(changes: Str) -> Text { problem_in("{fair_on_31st} {changes}") }

test "a whole forecast is read" {
  draft = read(foggy_night, the_31st)
  forecast = draft.forecast() else panic("no forecast")
  expect draft.problems.is_empty() and draft.airport == "EGLL"
  expect forecast.validity.text() == "Sun 31 Jan 18:00 to Tue 2 Feb 00:00 (30 hours)"
  expect forecast.changes.map(change => (change.kind, change.period.length()))
    == [(Kind.gradual, 3h), (Kind.temporary, 4h), (Kind.immediate, 0s), (Kind.temporary_30, 4h)]
}

test "other styles of forecast are read" {
  text = each(
    "TAF AMD KJFK 311738Z 3118/0124 31012G20KT P6SM SKC FM010230 VRB04KT 1 1/2SM BR OVC004",
    "UUEE 311700Z 3118/0118 18005MPS CAVOK TXM02/0112Z TNM11/0103Z PROB40 0100/0106 0300 FZFG VV001 =",
    "TAF WSSS 311700Z 3118/0124 00000KT CAVOK",
    "TAF COR TSRA 010020Z 0100/0106 00000KT CAVOK",
  )
  expect problem_in(text) == ""
}

test "an immediate change ends the weather, but a gradual one keeps it until NSW" {
  forecast = read(
    "{fair_on_31st} BECMG 3118/3119 RA BECMG 3119/3120 5000 BECMG 3120/3121 NSW BECMG 3121/3122 SN FM312300 24010KT 9999 NSC",
    the_31st,
  ).forecast() else panic("no forecast")
  weather = forecast.validity.hours()[..6]
    .map(hour => forecast.prevailing(hour.start).weather.map(item => item.code).join(" "))
  expect weather == ["", "RA", "RA", "", "SN", ""]
}

test problem_in {
  ""                                     => "Mistake [] Next comes the airport's four-letter code, as in EGLL."
  "TAF EGLL "                            => "Mistake [] Next comes the day and time of issue, as in 091700Z."
  "EGLL 311700Z 3118/0124"               => "Mistake [] Next comes the wind, as in 24010KT."
  "TAF 311700Z 3118/0124 24010KT CAVOK"  => "Mistake [311700Z] Expected the airport's four-letter code, as in EGLL."
  "EGLL 311700Z 24010KT CAVOK"           => "Mistake [24010KT] Expected the period of validity, as in 0918/1018."
  "EGLL 311700Z 3118/0201 24010KT CAVOK" => "Mistake [3118/0201] The validity is 31 hours, but the most is 30 hours."
  "EGLL 311700Z 3106/3117 24010KT CAVOK" => "Mistake [3106/3117] The validity is over when the forecast is issued."
  "EGLL 311700Z 0118/0124 24010KT CAVOK" => "Caution [0118/0124] The validity begins 25 hours after the issue."
  "EGLL 091700Z 0818/0924 24010KT CAVOK" => "Caution [0818/0924] The validity began 23 hours before the issue."
  "EGLL 311700Z 3118/0124 24010KT 9999"  => "Mistake [24010KT 9999] The opening conditions need cloud."
  "EGLL 311700Z 3118/0124 TEMPO 3118/3120 RA" => "Mistake [TEMPO] The opening conditions need wind, visibility and cloud."
  "EGLL 311700Z 3118/0124 2401KT CAVOK"  => "Mistake [2401KT] 2401KT: Write wind as in 24010KT, 24015G25KT or VRB03KT."
}

test problem_after_opening {
  "TEMPO 4000"                                => "Mistake [TEMPO] TEMPO needs a period, as in 0918/0921."
  "TEMPO 0102/0104"                           => "Mistake [TEMPO 0102/0104] TEMPO 0102/0104 needs a wind, visibility, weather or cloud."
  "0102/0104 BKN040"                          => "Mistake [0102/0104] 0102/0104 needs BECMG, TEMPO or PROB before it."
  "FM010200 4000 BR"                          => "Mistake [FM010200] FM010200 replaces all conditions, so it needs wind and cloud."
  "AMD"                                       => "Mistake [AMD] AMD belongs in the forecast's header."
  "= TEMPO 0102/0104 RA"                      => "Mistake [TEMPO 0102/0104 RA] Nothing may follow the = that closes the forecast."
  "WS020/08045KT WS010/08035KT"               => "Mistake [WS010/08035KT] WS010/08035KT is a second wind shear. Is an FM missing?"
  "TEMPO 0102/0104 RA WS020/08045KT"          => "Mistake [WS020/08045KT] WS020/08045KT belongs in the opening conditions or an FM."
  "FM010200 WS020/08045KT CAVOK"              => "Mistake [FM010200] FM010200 replaces all conditions, so it needs wind."
  "WS20/08045KT"                              => "Mistake [WS20/08045KT] WS20/08045KT: Write wind shear as in WS020/08045KT."
  "TX10/0201Z"                                => "Mistake [TX10/0201Z] TX10/0201Z is outside the validity."
  "TEMPO 0104/0104 RA"                        => "Mistake [0104/0104] A period has to end after it starts, and this one runs from Mon 1 Feb 04:00 to Mon 1 Feb 04:00."
  "TEMPO 3117/3120 RA"                        => "Mistake [TEMPO 3117/3120] TEMPO 3117/3120 isn't inside the validity, Sun 31 Jan 18:00 to Tue 2 Feb 00:00 (30 hours)."
  "TEMPO 3122/0103 RA TEMPO 0102/0104 SN"     => "Mistake [TEMPO 0102/0104] TEMPO 0102/0104 overlaps TEMPO 3122/0103, and both state the same element."
  "TEMPO 3122/0103 RA PROB30 0102/0104 SN"    => "Caution [PROB30 0102/0104] PROB30 0102/0104 overlaps TEMPO 3122/0103. The worse of the two is tested."
  "TEMPO 3122/0103 RA FM010259 24010KT CAVOK" => "Mistake [FM010259] FM010259 overlaps TEMPO 3122/0103. No period may run across an FM."
  "BECMG 0104/0106 RA BECMG 3122/3124 SN"     => "Mistake [BECMG 3122/3124] BECMG 3122/3124 is written after BECMG 0104/0106, but doesn't happen after it."
  "BECMG 3122/0103 RA"                        => "Caution [BECMG 3122/0103] BECMG 3122/0103 takes more than 4 hours."
  "BECMG 3122/0102 RA"                        => ""
}

test "a change that overlaps several earlier ones names each of them" {
  expect problem_after_opening("TEMPO 3120/3122 RA TEMPO 3122/3124 SN PROB30 3121/3123 FG")
    == "Caution [PROB30 3121/3123] PROB30 3121/3123 overlaps TEMPO 3120/3122 and TEMPO 3122/3124. The worst of them is tested."
  expect problem_after_opening("TEMPO 3120/3122 RA TEMPO 3122/3124 SN TEMPO 3121/3123 FG")
    == "Mistake [TEMPO 3121/3123] TEMPO 3121/3123 overlaps TEMPO 3120/3122 and TEMPO 3122/3124, and states the same element as each."
}

test "two overlapping changes of one kind are a mistake just if they state the same element" {
  first = each("30015KT", "4000", "RA", "BKN010")
  second = each("30015KT", "4000", "RA", "BKN010")
  problem = problem_after_opening("TEMPO 3120/3122 {first} TEMPO 3121/3123 {second}")
  expect problem.starts_with(if first == second { "Mistake" } else { "Caution" })
}

test "a mistake about one earlier change doesn't hide an overlap with another" {
  expect problems_in(
    "{fair_on_31st} TEMPO 3119/3121 RA BECMG 0100/0101 SN BECMG 0102/0103 RA BECMG 3120/3122 FG"
  )
    == [
      "Mistake [BECMG 3120/3122] BECMG 3120/3122 is written after BECMG 0100/0101 and BECMG 0102/0103, but doesn't happen after them.",
      "Caution [BECMG 3120/3122] BECMG 3120/3122 overlaps TEMPO 3119/3121. The worse of the two is tested.",
    ]
}

test "after ten earlier changes are named, the rest are counted" {
  (count, ending) =
    each((10, "TEMPO 0118/0119 and TEMPO 0119/0120"), (12, "TEMPO 0119/0120 and 2 more"))
  hourly = List.filled_by(count, index => "TEMPO 01{10 + index}/01{11 + index} RA").join(" ")
  message = problem_after_opening("{hourly} PROB30 0100/0124 SN")
  expect message.count("TEMPO") == 10
    and message.ends_with("{ending}. The worst of them is tested.")
}

test "a day that February doesn't have is a mistake, in the header or after it" {
  february = Dating { today: Date { year: 2027, month: 2, day: 28 } }
  text = each(
    "EGLL 291700Z 0100/0106 24010KT CAVOK",
    "EGLL 281700Z 2818/2918 24010KT CAVOK",
    "EGLL 281700Z 2818/0118 24010KT CAVOK FM290300 24010KT CAVOK",
  )
  expect read(text, february).problems.map(problem => problem.message)
    == ["February 2027 has no day 29."]
}

test "a draft has either a forecast or a mistake, at each key that's typed or removed" {
  for index in 0..foggy_night.size {
    for text in ["{foggy_night[..index]}", "{foggy_night[..index]}{foggy_night[index + 1..]}"] {
      draft = read(text, the_31st)
      expect draft.forecast() is not none or draft.has_mistakes()
    }
  }
}

test "with groups in any order, every change is either kept or a mistake" (choices: List<u8>) {
  codes = foggy_night.words().list()
  draft =
    read("{fair_on_31st} {choices.map(choice => codes[choice % codes.size]).join(" ")}", the_31st)
  written = draft.tokens.count(token => token.group is :from(_) | :change(_))
  expect draft.entries.size == written or draft.has_mistakes()
}

test "a TEMPO on the wrong side of an FM is a mistake in the one that's written later" {
  from = "FM100600 27012KT 9999 SCT030"
  (early, late) = ("TEMPO 1004/1006 4000 RA", "TEMPO 1006/1008 4000 RA")
  expect problem_in("{fair_on_9th} {from} {early}")
    == "Mistake [TEMPO 1004/1006] TEMPO 1004/1006 is on the wrong side of FM100600. A TEMPO or PROB goes under the FM that it happens in."
  expect problem_in("{fair_on_9th} {late} {from}")
    == "Mistake [FM100600] FM100600 is on the wrong side of TEMPO 1006/1008. A TEMPO or PROB goes under the FM that it happens in."

  in_place = assessed_on_9th("{fair_on_9th} {early} {from} {late}")
  expect in_place.draft.problems.is_empty() and in_place.verdict is :within_limits
}

test "wind shear may come once, anywhere in the opening conditions or an FM, and alters no hour" {
  words = "{foggy_night.trim_suffix("=")} =".words().list()
  plain = assessed_on_31st(foggy_night)
  for at in 0..=words.size {
    (before, after) = (words[..at].join(" "), words[at..].join(" "))
    is_opening = before.contains("3118/0124") and not before.contains("BECMG")
    is_from = before.contains("FM") and not before.contains("PROB")
    found = assessed_on_31st("{before} WS020/08045KT {after}")
    if is_opening or is_from {
      expect found.draft.problems.is_empty() and found.hours == plain.hours
      expect assessed_on_31st("{before} WS020/08045KT WS010/08035KT {after}").verdict
        is :has_mistakes
    } else {
      expect found.verdict is :has_mistakes
    }
  }
}

test "a validity has just the problem that its times call for, whatever the kind of forecast" {
  (start_word, body) = each(
    ("TAF", "24010KT CAVOK"),
    ("TAF", "24010KT CAVOK AMD NOT SKED"),
    ("TAF AMD", "24010KT CAVOK"),
    ("TAF COR", "24010KT CAVOK"),
    ("TAF", "CNL"),
  )
  may_have_begun = start_word != "TAF" or body == "CNL"

  // Hours are counted from the start of 1 February.
  (issue_hour, issue_minute, length) = (each(0, 17), each(0, 1, 59), each(1, 6, 30, 31))
  issued = issue_hour * 60 + issue_minute
  for start in -36..48 {
    code = "{start_word} EGLL {day_and_hour(issue_hour)}{issue_minute.zero_pad(2)}Z {day_and_hour(start)}/{day_and_hour(start + length)} {body}"
    expected: List<problems.Severity> = if length > 30 or (start + length) * 60 <= issued {
      [:mistake]
    } else if start * 60 - issued > 24 * 60 or (issued - start * 60 > 60 and not may_have_begun) {
      [:caution]
    } else {
      []
    }

    expect read(code, the_31st).problems.map(problem => problem.severity) == expected
  }
}

fn day_and_hour(hour: Int) -> Text {
  day = [30, 31, 1, 2, 3, 4][hour.floor_div(24) + 2]
  "{day.zero_pad(2)}{hour.floor_mod(24).zero_pad(2)}"
}
