// Splits coded text into groups, and decodes each by its shape alone. Whether a group is in the
// right place is for draft.stet to say.
import scan
import ./calendar { CodedTime }
import ./conditions {
  CloudType, Cover, Degrees, Feet, Layer, Sixteenths, Speed, SpeedUnit, ThreeDigits, Visibility,
  Weather, Wind,
}
import ./forecast { Kind }
import ./weather

// A range of bytes in the coded text.
pub data Span { start: Size, end: Size }

pub data Token { span: Span, code: Text, group: Group }

pub type Group =
  | taf
  | amended
  | corrected
  | airport  // Only its position tells an airport from weather such as TSRA.
  | issued(CodedTime)
  | period(CodedTime, CodedTime)
  | absent(Absence)
  | from(CodedTime)
  | change(Kind)
  | wind(Wind)
  | visibility(Visibility)
  | weather(Weather)
  | no_weather
  | cloud(Layer)
  | no_cloud
  | cavok
  | wind_shear(WindShear)
  | temperature(Temperature)
  | remark(Text)  // All of its words. The token's code has just those that begin it.
  | end
  | invalid(Text)

// Why a forecast has no conditions, and the group of the header that its code comes after.
pub table Absence | title: Str    | follows: Str {
  cancelled       | "Cancelled"   | "the validity"
  nil             | "No forecast" | "the time of issue"
}

// The wind is that at the height, and not at the surface.
pub data WindShear { height: Feet, wind: Wind }

pub data Temperature { is_highest: Bool, celsius: Int, time: CodedTime }

// A group that has a known shape, and a value that makes no sense.
data BadValue { reason: Text }

const space = ascii_set(" \t\r\n")
const word_end = ascii_set(" \t\r\n=")

pub fn tokens(text: Str) -> List<Token> {
  var found = List<Token>(), scanner = scan.new(text)
  loop {
    scanner.skip_while(space)
    if scanner.is_at_end() { return found }

    start = scanner.offset()
    word = if scanner.eat("=") { "=" } else { scanner.eat_until_one_of(word_end) }
    end = scanner.offset()
    if edit found.last() is some(last)
        and edit last.group is :remark(words)
        and not ends_remark(word) {
      words.add(" {word}")
      last.span.end = end
    } else if edit found.last() is some(last) and is_one_group(last.code, word) {
      last = token(Span { start: last.span.start, end }, "{last.code} {word}")
    } else {
      found.push(token(Span { start, end }, word))
    }
  }
}

// Some groups have a space in them, as in "1 1/2SM", "PROB30 TEMPO" and "AMD NOT SKED".
fn is_one_group(first: Str, second: Str) -> Bool {
  (has_shape(first, "#") and second.has('/') and second.ends_with("SM"))
    or (has_shape(first, "PROB##") and second == "TEMPO")
    or (first, second) is ("AMD", "NOT" | "LTD") | ("AMD NOT", "SKED") | ("AMD LTD", "TO")
}

// A change's keyword counts even in small letters or beside a sign, as a reader would still see it.
fn ends_remark(word: Str) -> Bool {
  capitals = word.upper_ascii()
  pieces = capitals.bytes.split_where(byte => not byte.is_letter() and not byte.is_digit())
  shapes = ["BECMG", "TEMPO", "PROB30", "PROB40", "FM######"]
  word == "=" or pieces.any(piece => shapes.any(shape => has_shape(piece, shape)))
}

fn token(span: Span, code: Str) -> Token {
  Token { span, code, group: decode(code) catch bad { :invalid(bad.reason) } }
}

fn decode(code: Str) -> Group {
  if keyword(code) is some(group) { return group }
  if code is "RMK" | "AMD NOT SKED" | "AMD LTD TO" { return :remark(code) }
  if Kind.all.first_where(kind => kind.code == code and kind != :immediate) is some(kind) {
    return :change(kind)
  }

  if has_shape(code, "######Z") { return :issued(exact_time(code)) }
  if has_shape(code, "FM######") { return :from(exact_time(code[2..])) }
  if has_shape(code, "####/####") {
    return :period(hour_time(code, 23), hour_time(code[5..], 24))
  }

  if has_shape(code, "####") { return :visibility(visibility_in_meters(number(code))) }
  if code.strip_suffix("SM") is some(miles) { return :visibility(:miles(sixteenths(miles))) }
  if code.starts_with("WS") { return :wind_shear(wind_shear(code)) }
  if wind_with_unit(code) is some(found) { return :wind(found) }
  for cover in Cover.all {
    if code.strip_prefix(cover.code) is some(figures) { return :cloud(layer(cover, figures)) }
  }

  if code.starts_with("TX") or code.starts_with("TN") { return :temperature(temperature(code)) }
  if weather.decode(code) is some(found) { return :weather(found) }
  :invalid(hint(code))
}

table keyword(code: Str) -> Group? {
  "TAF"          => :taf
  "AMD"          => :amended
  "COR"          => :corrected
  "CNL"          => :absent(:cancelled)
  "NIL"          => :absent(:nil)
  "CAVOK"        => :cavok
  "M1/4SM"       => :visibility(:under_quarter_mile)
  "P6SM"         => :visibility(:over_six_miles)
  "NSW"          => :no_weather
  "NSC" or "SKC" => :no_cloud
  "="            => :end
  else           => none
}

pub fn is_airport(code: Str) -> Bool {
  code.size == 4 and code[0] is 'A'..='Z' and code.bytes.all(byte => byte is 'A'..='Z' | '0'..='9')
}

// Whether this is a change's heading, or what's left of one after a slip: a period whose keyword
// is lost, a keyword with something wrong after it, or the six digits of an FM.
pub fn Token.is_like_a_heading(self) -> Bool {
  match @group {
    :from(_) | :change(_) | :period(_, _) => true
    :invalid(_) => has_shape(@code.last_bytes(6), "######")
      or Kind.all.any(kind => @code.starts_with(kind.code.first_bytes(4)))
    else => false
  }
}

fn hint(code: Str) -> Text {
  if code.starts_with("FM") {
    return "Write FM with a day, an hour and minutes, as in FM091830."
  }

  if code.starts_with("PROB") { return "A probability is either PROB30 or PROB40." }
  if code.starts_with("AMD ") {
    return "A remark begins with RMK, AMD NOT SKED or AMD LTD TO."
  }

  if code.has('/') {
    return "Write a period as two days and hours, as in 0918/1006."
  }

  "This isn't a group that the editor knows."
}

// In `shape`, # stands for any digit.
fn has_shape(code: [u8], shape: Str) -> Bool {
  if code.size != shape.size { return false }
  for index, wanted in shape.bytes {
    if not (if wanted == '#' { code[index].is_digit() } else { code[index] == wanted }) {
      return false
    }
  }

  true
}

fn number(digits: Str) -> Int { digits.parse_digits(10) else panic("its shape was checked") }

// Reads a day and an hour from the first four digits.
fn hour_time(digits: Str, last_hour: calendar.CodedHour) -> CodedTime {
  (day, hour) = (number(digits[..2]), number(digits[2..4]))
  if not 1 <= day <= 31 { fail BadValue { reason: "No month has a day {day}." } }
  if hour > 24 { fail BadValue { reason: "No day has an hour {hour}." } }
  if hour > last_hour {
    fail BadValue { reason: "Hour 24 can only end a period. Write 00 of the next day." }
  }

  CodedTime { day, hour }
}

fn exact_time(digits: Str) -> CodedTime {
  minute = number(digits[4..6])
  if minute > 59 { fail BadValue { reason: "No hour has a minute {minute}." } }
  CodedTime { ..hour_time(digits, 23), minute }
}

fn visibility_in_meters(meters: Int) -> Visibility {
  if meters == 9999 { :ten_kilometers_or_more } else { :meters(meters) }
}

// Reads statute miles such as "3", "3/4" or "1 1/2".
pub fn parse_miles(text: Str) -> Sixteenths? {
  if has_shape(text, "#") or has_shape(text, "##") { return Sixteenths.of(number(text) * 16) }
  (first, second) = text.cut(' ')
  (whole, fraction) = if second is some(rest) { (first, rest) } else { ("0", first) }
  if not has_shape(whole, "#")
      or not ["#/#", "#/##", "##/##"].any(shape => has_shape(fraction, shape)) {
    return none
  }

  slash = try fraction.find('/')
  (numerator, denominator) = (number(fraction[..slash]), number(fraction[slash + 1..]))
  if denominator is not 2 | 4 | 8 | 16 or not 0 < numerator < denominator { return none }
  Sixteenths.of(number(whole) * 16 + numerator * 16 / denominator)
}

fn sixteenths(miles: Str) -> Sixteenths {
  parse_miles(miles)
    else fail BadValue { reason: "Write miles as in 3SM, 1/2SM, 1 1/2SM, M1/4SM or P6SM." }
}

const bad_wind = BadValue { reason: "Write wind as in 24010KT, 24015G25KT or VRB03KT." }

fn wind_with_unit(code: Str) -> Wind? {
  for unit in SpeedUnit.all {
    if code.strip_suffix(unit.code) is some(figures) { return wind(figures, unit) }
  }

  none
}

fn wind(figures: Str, unit: SpeedUnit) -> Wind {
  heading = figures.first_bytes(3)
  if heading != "VRB" and not has_shape(heading, "###") { fail bad_wind }
  (mean_digits, gust_digits) = figures[3..].cut('G')
  mean = speed(mean_digits, unit)
  gust: Speed? = if gust_digits is some(digits) { speed(digits, unit) } else { none }
  if gust is some(peak) and peak.amount <= mean.amount {
    fail BadValue { reason: "A gust has to be stronger than the mean wind." }
  }

  if heading == "VRB" { return Wind { direction: none, speed: mean, gust } }
  degrees = number(heading)
  if degrees > 360 or degrees % 10 != 0 {
    fail BadValue { reason: "A wind's direction is 010 to 360, in steps of 10 degrees." }
  }

  if degrees == 0 and (mean.amount > 0 or gust is not none) {
    fail BadValue { reason: "Direction 000 is only for a calm. North is 360." }
  }

  Wind { direction: degrees, speed: mean, gust }
}

fn speed(digits: Str, unit: SpeedUnit) -> Speed {
  if not has_shape(digits, "##") and not has_shape(digits, "###") { fail bad_wind }
  Speed { amount: number(digits), unit }
}

const bad_wind_shear = BadValue { reason: "Write wind shear as in WS020/08045KT." }

fn wind_shear(code: Str) -> WindShear {
  if not has_shape(code.first_bytes(6), "WS###/") { fail bad_wind_shear }
  WindShear {
    height: number(code[2..5]) * 100,
    wind: wind_with_unit(code[6..]) else fail bad_wind_shear,
  }
}

fn layer(cover: Cover, figures: Str) -> Layer {
  // Nobody can promise any ceiling when the sky is obscured to an unknown height.
  if cover is :obscured and figures == "///" { return Layer { cover, height: 0 } }

  hundreds = figures.first_bytes(3)
  suffix = figures[hundreds.size..]
  cloud_type = CloudType.all.first_where(each_type => each_type.code == suffix)
  if not has_shape(hundreds, "###") or (cloud_type is none and not suffix.is_empty()) {
    fail BadValue { reason: "Write cloud in hundreds of feet, as in BKN008 or SCT030CB." }
  }

  Layer { cover, height: number(hundreds) * 100, cloud_type }
}

fn temperature(code: Str) -> Temperature {
  figures = code[2..].trim_prefix("M")
  if not has_shape(figures, "##/####Z") {
    fail BadValue { reason: "Write a temperature as in TX12/0915Z or TNM03/1006Z." }
  }

  sign = if code[2] == 'M' { -1 } else { 1 }
  Temperature {
    is_highest: code.starts_with("TX"),
    celsius: sign * number(figures[..2]),
    time: hour_time(figures[3..], 24),
  }
}
