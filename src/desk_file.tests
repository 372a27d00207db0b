const winter_text = """
  # Winter limits
  gust 40 kt
  Visibility 1500 m   # Take-off and landing
  ceiling 400 ft

  [kjfk]
  visibility 1 1/2 SM
  wind 15 m/s
  """

const gust = Figure.gust(Speed { amount: 40, unit: :knots })

test "an airport's own limits replace the general ones, measure by measure" {
  desk = read(winter_text)
  expect desk.for_airport("EGLL").figures == [Figure.visibility(:meters(1500)), :ceiling(400), gust]
  expect desk.for_airport("KJFK").figures == [
    Figure.visibility(:miles(24)),
    :ceiling(400),
    :wind(Speed { amount: 15, unit: :meters_per_second }),
    gust,
  ]
}

test "one airport's limits aren't another's" {
  expect read("[KJFK]\nwind 30 kt").for_airport("EGLL") == Limits {}
}

test "a file from Windows is read" {
  expect read("\u{feff}gust 40 kt\r\n").general.figures == [gust]
}

test "a comment ends with its line in a file whose lines end in CR" {
  expect read("ceiling 400 ft # Landing\rgust 40 kt\r").general.figures
    == [Figure.ceiling(400), gust]
}

test read {
  "headwind 20 kt"                       => fails BadLine { number: 1, reason: :unknown_measure }
  "\n[HEATHROW]"                         => fails BadLine { number: 2, reason: :unknown_measure }
  "visibility"                           => fails BadLine { number: 1, reason: :bad_visibility }
  "visibility 1500"                      => fails BadLine { number: 1, reason: :bad_visibility }
  "visibility 1 500 m"                   => fails BadLine { number: 1, reason: :bad_visibility }
  "visibility 10001 m"                   => fails BadLine { number: 1, reason: :bad_visibility }
  "ceiling 120 m"                        => fails BadLine { number: 1, reason: :bad_ceiling }
  "wind -5 kt"                           => fails BadLine { number: 1, reason: :bad_speed }
  "gust 30 mph"                          => fails BadLine { number: 1, reason: :bad_speed }
  "wind 30 kt\nwind 15 m/s"              => fails BadLine { number: 2, reason: :repeated_limit }
  "runway 09 090\n[EGLL]"                => fails BadLine { number: 1, reason: :stray_runway }
  "[EGLL]\nrunway 09 090\nrunway 09 091" => fails BadLine { number: 3, reason: :repeated_runway }
  "avoid TS\navoid VA"                   => fails BadLine { number: 2, reason: :repeated_limit }
  "crosswind 25"                         => fails BadLine { number: 1, reason: :bad_speed }
  "tailwind 1000 kt"                     => fails BadLine { number: 1, reason: :bad_speed }
  "tailwind 1 0 kt"                      => fails BadLine { number: 1, reason: :bad_speed }
  "crosswind 25 kt\ncrosswind 9 m/s"     => fails BadLine { number: 2, reason: :repeated_limit }
  "[EGLL]\ntailwind 5 kt\ntailwind 5 kt" => fails BadLine { number: 3, reason: :repeated_limit }
  "[EGLL]\n[KJFK]\n[EGLL]"               => fails BadLine { number: 3, reason: :repeated_airport }
}

test "runways belong to their own airport, in the order of the file" {
  desk =
    read("[EGLL]\nRunway 27l 271  # North\nrunway 27 360\nrunway 01C 001\n[KJFK]\nrunway 27L 031")
  expect desk.for_airport("EGLL").runways.map(runway => "{runway.name} {runway.heading}")
    == ["27L 271", "27 360", "01C 1"]
  expect desk.for_airport("KJFK").runways == [Runway { name: "27L", heading: 31 }]
  expect desk.for_airport("EGXX") == Limits {} and not desk.for_airport("EGLL").has_limits()
}

test "a runway needs a name from 01 to 36 and a heading from 001 to 360, and nothing else" {
  words = each(
    "",
    "18",
    "37 090",
    "00 090",
    "9 090",
    "9L 090",
    "090 090",
    "09X 090",
    "09LR 090",
    "09 L 090",
    "+9 090",
    "é 090",
    "0é 090",
    "18 000",
    "18 361",
    "18 90",
    "18 0090",
    "18 +90",
    "18 180 T",
  )
  expect read("[EGLL]\nrunway {words}") fails BadLine { number: 2, reason: :bad_runway }
}

test "an airport's own weather to avoid replaces the general line whole" {
  desk = read("avoid TS fzra +SN TS\n[KJFK]\navoid VA\n[EGLL]\nwind 30 kt")
  for (airport, codes) in [("KJFK", "VA"), ("EGLL", "TS FZRA +SN TS"), ("EGXX", "TS FZRA +SN TS")] {
    expect desk.for_airport(airport).avoid.map(entry => entry.code).join(" ") == codes
  }
}

test "avoid needs weather groups, none of them light or nearby" {
  words = each("", "-RA", "VCTS", "TX", "TS TX", "TS -RA", "+VCTS", "+", "FZ", "NSW", "TS,RA")
  expect read("avoid {words}") fails BadLine { number: 1, reason: :bad_weather }
}

type Section = every_airport | heathrow | kennedy
type Amount = Int where 0 <= it <= 99

// Every way that Unicode has to end a line.
table Ending          | text: Str {
  lf                  | "\n"
  cr_lf               | "\r\n"
  cr                  | "\r"
  vertical_tab        | "\x0b"
  form_feed           | "\x0c"
  next_line           | "\u{85}"
  line_separator      | "\u{2028}"
  paragraph_separator | "\u{2029}"
}

data Line {
  section: Section,
  measure: Measure,
  amount: Amount,
  is_other_unit: Bool,
  has_comment: Bool,
  ending: Ending,
}

fn Line.written(self) -> (Text, Figure) {
  unit: SpeedUnit = if @is_other_unit { :meters_per_second } else { :knots }
  (speed, symbol) = (Speed { amount: @amount, unit }, if @is_other_unit { "m/s" } else { "kt" })
  match @measure {
    :visibility if @is_other_unit => ("visibility {@amount} SM", :visibility(:miles(@amount * 16)))
    :visibility => ("visibility {@amount * 100} m", :visibility(:meters(@amount * 100)))
    :ceiling => ("ceiling {@amount * 100} ft", :ceiling(@amount * 100))
    :wind => ("wind {@amount} {symbol}", :wind(speed))
    :gust => ("gust {@amount} {symbol}", :gust(speed))
  }
}

test "every line of a file is a limit in its own section, or else the file is refused" (
  lines: List<Line>,
  keeps_repeats: Bool,
) {
  var text = "", sections = List<List<Figure>>(), has_repeat = false
  for section in Section.all {
    text.add(["", "[EGLL]\n", "\n[KJFK]  # New York\n"][Int(section)])
    var measures = List<Measure>(), figures = List<Figure>()
    for line in lines.filter(line => line.section == section) {
      if measures.has(line.measure) and not keeps_repeats { continue }
      has_repeat = has_repeat or measures.has(line.measure)
      text.add("{line.written().0}{if line.has_comment { " # Why" } else { "" }}{line.ending.text}")
      measures.push(line.measure)
      figures.push(line.written().1)
    }

    sections.push(figures)
  }

  if has_repeat {
    expect read(text) fails BadLine { reason: :repeated_limit, .. }
  } else {
    desk = read(text)
    expect [desk.general, desk.by_airport["EGLL"], desk.by_airport["KJFK"]]
      == sections.map(figures => Limits { figures })
  }
}

test "a bad line has the same number however the lines end" {
  ending = each(Ending.all).text
  expect read("# Winter{ending}{ending}ceiling low{ending}") fails BadLine { number: 3, .. }
}

// It's read at each save, which a panic would stop.
test "any text is either read or refused" (words: List<u8>, other: Text) {
  known = "visibility,ceiling,gust,crosswind,avoid,+,TS,runway,27,270,1,1/2,99,SM,m,ft,kt,[,EGLL,],#, , , ,\n,\u{feff},\u{a0}"
  pieces = known.split(',').list() + [other[..]]
  _ = read(words.map(word => pieces[word % pieces.size]).join("")) catch BadLine(_) { return }
}
