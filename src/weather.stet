// Decodes a weather group, such as -SHRA. It has an intensity, a descriptor and some phenomena, in
// that order, and most groups leave out one or two of those.
import ./conditions { Weather }

table phenomenon(code: Str) -> Str? {
  "DZ" => "drizzle"
  "RA" => "rain"
  "SN" => "snow"
  "SG" => "snow grains"
  "IC" => "ice crystals"
  "PL" => "ice pellets"
  "GR" => "hail"
  "GS" => "small hail"
  "BR" => "mist"
  "FG" => "fog"
  "FU" => "smoke"
  "VA" => "volcanic ash"
  "DU" => "dust"
  "SA" => "sand"
  "HZ" => "haze"
  "PO" => "dust whirls"
  "SQ" => "squalls"
  "FC" => "funnel cloud"
  "SS" => "sandstorm"
  "DS" => "duststorm"
  else => none
}

table descriptor(code: Str) -> Str? {
  "MI" => "shallow"
  "BC" => "patches of"
  "PR" => "partial"
  "DR" => "drifting"
  "BL" => "blowing"
  "SH" => "showers of"
  "FZ" => "freezing"
  else => none
}

pub fn decode(code: Str) -> Weather? {
  description = if code.strip_prefix("VC") is some(rest) {
    "{try describe(rest, "")} nearby"
  } else if code.strip_prefix("-") is some(rest) {
    try describe(rest, "light ")
  } else if code.strip_prefix("+") is some(rest) {
    if rest == "FC" { "tornado or waterspout" } else { try describe(rest, "heavy ") }
  } else {
    try describe(code, "")
  }

  Weather { code, description }
}

fn describe(code: Str, intensity: Str) -> Text? {
  if code == "TS" { return "{intensity}thunderstorm" }
  if code == "SH" { return "{intensity}showers" }

  // The intensity is that of the rain or hail, and not of the storm.
  if code.strip_prefix("TS") is some(rest) {
    return "thunderstorm with {intensity}{try phenomena(rest)}"
  }

  if descriptor(code.first_bytes(2)) is some(words) {
    return "{intensity}{words} {try phenomena(code[2..])}"
  }

  "{intensity}{try phenomena(code)}"
}

fn phenomena(code: Str) -> Text? {
  if code.is_empty() { return none }
  var names = List<Str>(), rest = code
  while not rest.is_empty() {
    names.push(try phenomenon(rest.first_bytes(2)))
    rest = rest[2..]
  }

  names.join(" and ")
}

// The desk's entries say neither "light" nor "nearby", since they match at any intensity and place.
pub fn decode_entry(code: Str) -> Weather? {
  if code.starts_with("-") or code.starts_with("VC") { none } else { decode(code) }
}

// Whether the group has every two-letter part of the entry, and is heavy if the entry is.
pub fn matches(group: Weather, entry: Weather) -> Bool {
  if entry.code.starts_with("+") and not group.code.starts_with("+") { return false }
  letters(entry).chunks(2).all(part => letters(group).chunks(2).has(part))
}

// A VC is left on, as a part that no entry has.
fn letters(group: Weather) -> [u8] { group.code.trim_prefix("+").trim_prefix("-").bytes }
