const desk = """
  # Winter limits
  gust 40 kt
  Visibility 1500 m   # Take-off and landing
  ceiling 400 ft

  [kjfk]
  visibility 1 1/2 SM
  wind 15 m/s
  """

const gust = Figure.gust(Speed { amount: 40, unit: :knots })

test "an airport's own limits replace the general ones, measure by measure" {
  limits = read(desk)
  expect limits.for_airport("EGLL") == [Figure.visibility(:meters(1500)), :ceiling(400), gust]
  expect limits.for_airport("KJFK") == [
    Figure.visibility(:miles(24)),
    :ceiling(400),
    :wind(Speed { amount: 15, unit: :meters_per_second }),
    gust,
  ]
}

test "one airport's limits aren't another's" {
  expect read("[KJFK]\nwind 30 kt").for_airport("EGLL").is_empty()
}

test "a file from Windows is read" { expect read("\u{feff}gust 40 kt\r\n").general == [gust] }

test read {
  "crosswind 20 kt"         => fails BadLine { number: 1, reason: :unknown_measure }
  "\n[HEATHROW]"            => fails BadLine { number: 2, reason: :unknown_measure }
  "visibility"              => fails BadLine { number: 1, reason: :bad_visibility }
  "visibility 1500"         => fails BadLine { number: 1, reason: :bad_visibility }
  "visibility 1 500 m"      => fails BadLine { number: 1, reason: :bad_visibility }
  "visibility 10001 m"      => fails BadLine { number: 1, reason: :bad_visibility }
  "ceiling 120 m"           => fails BadLine { number: 1, reason: :bad_ceiling }
  "wind -5 kt"              => fails BadLine { number: 1, reason: :bad_speed }
  "gust 30 mph"             => fails BadLine { number: 1, reason: :bad_speed }
  "wind 30 kt\nwind 15 m/s" => fails BadLine { number: 2, reason: :repeated_limit }
  "[EGLL]\n[KJFK]\n[EGLL]"  => fails BadLine { number: 3, reason: :repeated_airport }
}
