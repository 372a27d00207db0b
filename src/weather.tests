fn description_of(code: Str) -> Text? { decode(code)?.description }

test description_of {
  "BR"      => "mist"
  "-RASN"   => "light rain and snow"
  "+SHRA"   => "heavy showers of rain"
  "+TSRAGR" => "thunderstorm with heavy rain and hail"
  "FZFG"    => "freezing fog"
  "VCSH"    => "showers nearby"
  "+FC"     => "tornado or waterspout"
  "FZ"      => none
  "-"       => none
  "RAX"     => none
  "RAé"     => none
}

fn code_matches(group: Str, entry: Str) -> Bool? {
  matches(try decode(group), try decode_entry(entry))
}

test code_matches {
  "TS", "TS"        => true
  "VCTS", "TS"      => true
  "-TSRA", "TS"     => true
  "+TSRA", "RA"     => true
  "-FZDZRA", "FZRA" => true
  "SNRA", "RASN"    => true
  "FZDZ", "FZRA"    => false
  "RA", "FZRA"      => false
  "SGSN", "GS"      => false
  "-SGSN", "GS"     => false
  "+SHSN", "+SN"    => true
  "SN", "+SN"       => false
  "-SN", "+SN"      => false
  "VCSN", "+SN"     => false
  "+RA", "+SN"      => false
}
