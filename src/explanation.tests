import ./samples { fair_on_31st, foggy_night, the_31st }

// Explains the text with the caret where the | is.
fn explained(marked: Str) -> Text {
  parsed = draft.read(marked.replace("|", ""), the_31st)
  token = token_at(parsed, marked.find('|') else panic("no caret")) else return "nothing"
  "{meaning(parsed, token)} {context(parsed, token) else ""}".trim()
}

fn explained_after_opening(marked: Str) -> Text { explained("{fair_on_31st} {marked}") }

test explained {
  "|"                                  => "nothing"
  "TAF |  EGLL"                        => "nothing"
  "TAF |TSRA"                          => "The airport that the forecast is for."
  "TAF EGLL 311745Z|"                  => "Issued on Sun 31 Jan 17:45 UTC."
  "EGLL 311700Z 3118/|0124"            => "From Sun 31 Jan 18:00 to Tue 2 Feb 00:00 UTC. The forecast is valid for 30 hours."
  "EGLL 3118/|0124"                    => "From day 31 at 18:00 to day 1 at 24:00 UTC."
  "EGLL 311700Z 3118/0124 |04015G25KT" => "Wind from 040 degrees at 15 kt, gusting to 25 kt. Opening conditions, from Sun 31 Jan 18:00."
  "EGLL 311700Z 3118/0124 CNL|"        => "This cancels the forecast."
  "EGLL 311700Z NIL|"                  => "There is no forecast for the airport."
  "EGLL 311700Z 3118/0124 CNL 9999|"   => "Visibility 10 km or more."
  "EGLL 00000KT|"                      => "Calm."
  "EGLL VRB02MPS|"                     => "Wind variable at 2 m/s."
  "EGLL 1| 1/2SM"                      => "Visibility 1 1/2 statute miles."
  "EGLL 3/4SM|"                        => "Visibility 3/4 statute mile."
  "EGLL M1/4SM|"                       => "Visibility less than 1/4 statute mile."
  "EGLL 0000|"                         => "Visibility less than 50 m."
  "EGLL FEW020CB|"                     => "A few clouds at 2000 ft (cumulonimbus). It doesn't count as a ceiling."
  "EGLL VV002|"                        => "Sky obscured, vertical visibility 200 ft. It counts as a ceiling."
  "EGLL NSC|="                         => "The forecast ends here."
}

test explained_after_opening {
  "TEMPO 3122/0102 -SH|SN"              => "Light showers of snow. Temporary change, Sun 31 Jan 22:00 to Mon 1 Feb 02:00 (4 hours)."
  "FM01|0930"                           => "From this minute, what follows replaces all conditions. Immediate change at Mon 1 Feb 09:30."
  "TEMPO 31 0400|"                      => "Visibility 400 m."
  "FM312400 BKN004|"                    => "Broken cloud at 400 ft. It counts as a ceiling."
  "WS020/08045KT|"                      => "Wind shear at 2000 ft with a wind from 080 degrees at 45 kt. It alters no hour. Opening conditions, from Sun 31 Jan 18:00."
  "RMK NXT FCST BY| 312100Z"            => "A remark, which is copied into the reading and alters no hour."
  "TEMPO 3122/0102 RA AMD| LTD TO CLD=" => "A remark, which is copied into the reading and alters no hour."
  "TNM03/0106Z|"                        => "Lowest temperature -3 C on Mon 1 Feb 06:00."
}

test "every group of a correct forecast has a meaning" {
  parsed = draft.read(foggy_night, the_31st)
  for token in parsed.tokens {
    expect token_at(parsed, token.span.start) == token and not meaning(parsed, token).is_empty()
  }
}

test "a problem is found only from the groups that it's about" {
  text = "{fair_on_31st} TEMPO 0202/0204 RA"
  parsed = draft.read(text, the_31st)
  expect problems_at(parsed, fair_on_31st.size + 1).size == 1
    and problems_at(parsed, text.size).is_empty()
}
