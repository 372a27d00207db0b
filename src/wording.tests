// Follows every value of each kind of group from the code to its words. The words are written out
// here from the code's own tables, and mustn't be taken from the program.
import ./assessment { Assessment }
import ./explanation
import ./reading
import ./samples { assessed_on_9th }

// Checks a group's words in the reading and at the caret, and returns an hour that has the group.
fn expect_words(group: Str, words: Str, before: Str = "", after: Str = "") -> assessment.Hour {
  start = "EGLL 091700Z 0918/0919 {before} "
  found = assessed_on_9th("{start}{group} {after}", "")
  line = "{words[..1].upper_ascii()}{words[1..]}."
  expect found.draft.problems.is_empty() and reading.lines(found).has("  {line}")

  token = explanation.token_at(found.draft, start.size) else panic("no group")
  expect explanation.meaning(found.draft, token).starts_with(line)
  found.hours[0]
}

test "several kinds of weather and a high ceiling are read as they're written" {
  found = assessed_on_9th("TAF EGLL 091700Z 0918/1018 24010KT 4000 -DZ BLSN VA BKN120")
  expect reading.lines(found).has("  Light drizzle, blowing snow, volcanic ash.")
  expect reading.lines(found).has("  Broken cloud at 12000 ft.")
  expect found.hours.size == 24
  for hour in found.hours {
    expect hour.prevailing.figure(:ceiling) == :ceiling(12_000) and hour.worst.has(:ceiling(12_000))
  }
}

const phenomena = "DZ drizzle,RA rain,SN snow,SG snow grains,IC ice crystals,PL ice pellets,GR hail,GS small hail,BR mist,FG fog,FU smoke,VA volcanic ash,DU dust,SA sand,HZ haze,PO dust whirls,SQ squalls,FC funnel cloud,SS sandstorm,DS duststorm"

const descriptors =
  "MI shallow,BC patches of,PR partial,DR drifting,BL blowing,SH showers of,FZ freezing"

fn expect_weather(group: Str, words: Str) {
  expect expect_words(group, words, before: "24010KT 9999", after: "NSC").weather == [group]
}

test "every kind of weather has its own words, however it's qualified" {
  (sign, before, after) =
    each(("", "", ""), ("-", "light ", ""), ("+", "heavy ", ""), ("VC", "", " nearby"))
  expect_weather("{sign}TS", "{before}thunderstorm{after}")
  expect_weather("{sign}SH", "{before}showers{after}")
  for phenomenon in phenomena.split(',') {
    (code, name) = (phenomenon[..2], phenomenon[3..])
    is_tornado = sign == "+" and code == "FC"
    expect_weather(
      "{sign}{code}",
      if is_tornado { "tornado or waterspout" } else { "{before}{name}{after}" },
    )
    expect_weather("{sign}RA{code}SN", "{before}rain and {name} and snow{after}")
    expect_weather("{sign}TS{code}", "thunderstorm with {before}{name}{after}")
    for descriptor in descriptors.split(',') {
      expect_weather("{sign}{descriptor[..2]}{code}", "{before}{descriptor[3..]} {name}{after}")
    }
  }
}

test "cloud of every cover, height and type has its own words and ceiling" {
  (cover, start, is_ceiling) = each(
    ("FEW", "a few clouds at", false),
    ("SCT", "scattered cloud at", false),
    ("BKN", "broken cloud at", true),
    ("OVC", "overcast at", true),
    ("VV", "sky obscured, vertical visibility", true),
  )
  (suffix, end) = each(("", ""), ("CB", " (cumulonimbus)"), ("TCU", " (towering cumulus)"))
  for hundreds in 0..=999 {
    height = if hundreds > 0 {
      "{hundreds}00"
    } else if cover == "VV" {
      "unknown or less than 100"
    } else {
      "less than 100"
    }

    hour = expect_words(
      "{cover}{hundreds.zero_pad(3)}{suffix}",
      "{start} {height} ft{end}",
      before: "24010KT 9999",
    )
    expect hour.worst.has(:ceiling(if is_ceiling { hundreds * 100 } else { none }))
  }
}

fn expect_visibility(group: Str, words: Str, value: Visibility) {
  hour = expect_words(group, "visibility {words}", before: "24010KT", after: "NSC")
  expect hour.worst.has(:visibility(value))
}

test "every visibility in meters has its own words and figure" {
  for meters in 1..9999 {
    expect_visibility(meters.zero_pad(4), "{meters} m", :meters(meters))
  }

  expect_visibility("0000", "less than 50 m", :meters(0))
  expect_visibility("9999", "10 km or more", :ten_kilometers_or_more)
}

test "every visibility in miles has its own words and figure" {
  for whole in 0..=99 {
    unit = if whole == 1 { "mile" } else { "miles" }
    expect_visibility("{whole}SM", "{whole} statute {unit}", :miles(whole * 16))
  }

  for index, fraction in "1/16 1/8 3/16 1/4 5/16 3/8 7/16 1/2 9/16 5/8 11/16 3/4 13/16 7/8 15/16".words()
      .list() {
    expect_visibility("{fraction}SM", "{fraction} statute mile", :miles(index + 1))
    for whole in 1..=9 {
      expect_visibility(
        "{whole} {fraction}SM",
        "{whole} {fraction} statute miles",
        :miles(whole * 16 + index + 1),
      )
    }
  }

  expect_visibility("M1/4SM", "less than 1/4 statute mile", :under_quarter_mile)
  expect_visibility("P6SM", "more than 6 statute miles", :over_six_miles)
}

test "every speed, gust, direction and height of wind shear has its own words and figure" {
  (code, symbol, unit) = each(
    ("KT", "kt", conditions.SpeedUnit.knots),
    ("MPS", "m/s", conditions.SpeedUnit.meters_per_second),
  )
  for amount in 1..999 {
    degrees = (amount % 37 * 10).zero_pad(3)
    (heading, direction) = if degrees == "000" {
      ("VRB", "variable")
    } else {
      (degrees, "from {degrees} degrees")
    }

    (mean, words) = ("{heading}{amount.zero_pad(2)}", "wind {direction} at {amount} {symbol}")
    steady = expect_words("{mean}{code}", words, after: "CAVOK")
    gusty = expect_words(
      "{mean}G{(amount + 1).zero_pad(2)}{code}",
      "{words}, gusting to {amount + 1} {symbol}",
      after: "CAVOK",
    )
    expect steady.worst.has(:wind(Speed { amount, unit }))
      and gusty.worst.has(:gust(Speed { amount: amount + 1, unit }))

    hundreds = 1000 - amount
    _ = expect_words(
      "WS{hundreds.zero_pad(3)}/{mean}{code}",
      "wind shear at {hundreds}00 ft with a {words}",
      before: "24010KT CAVOK",
    )
  }
}

test "every temperature has its own words" {
  (code, extreme) = each(("TX", "highest"), ("TN", "lowest"))
  for celsius in -99..=99 {
    group = "{code}{if celsius < 0 { "M" } else { "" }}{celsius.abs().zero_pad(2)}/0919Z"
    _ = expect_words(
      group,
      "{extreme} temperature {celsius} C on Sat 9 Jan 19:00",
      before: "24010KT CAVOK",
    )
  }
}
