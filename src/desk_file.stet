// The desk's file of limits. Lines at the top are for every airport, and those under a heading
// replace them for one airport:
//
//     visibility 1500 m
//     ceiling 400 ft     # A comment
//     crosswind 25 kt
//     avoid TS FZRA +SN
//
//     [KJFK]
//     visibility 1/2 SM
//     runway 04L 031
import io
import ./conditions {
  Feet, Figure, Hazard, Measure, Meters, Speed, SpeedUnit, ThreeDigits, Weather, Wind,
  is_worse_for_flying,
}
import ./groups
import ./runways { Heading, Landing, Runway, WindLimits }
import ./weather

// What one section of the file sets, or all that applies to one airport.
pub data Limits {
  // Each is the worst figure that's still allowed.
  figures: List<Figure> = [],
  on_runway: WindLimits = WindLimits {},
  avoid: List<Weather> = [],
  // In the order of the file. They're no limit by themselves.
  runways: List<Runway> = [],
}

pub fn Limits.has_limits(self) -> Bool {
  not @figures.is_empty() or @on_runway.has_any() or not @avoid.is_empty()
}

// Whether there's a limit on crosswind or tailwind that can't be tested.
pub fn Limits.lacks_runways(self) -> Bool { @on_runway.has_any() and @runways.is_empty() }

pub fn Limits.figure(self, measure: Measure) -> Figure? {
  @figures.first_where(limit => limit.measure() == measure)
}

// It's none if there are no runways.
pub fn Limits.landing(self, wind: Wind) -> Landing? { runways.choose(wind, @runways, @on_runway) }

// A figure that equals its limit is still allowed.
pub fn is_beyond(figure: Figure, limit: Figure) -> Bool {
  claim if figure.measure() == limit.measure() { result == is_worse_for_flying(figure, limit) }

  figure.severity() > limit.severity()
}

pub fn Limits.forbids_figure(self, figure: Figure) -> Bool {
  claim result == any limit in @figures { is_worse_for_flying(figure, limit) }

  @figures.any(limit => limit.measure() == figure.measure() and is_beyond(figure, limit))
}

// A wind can't be beyond the limits where there's no runway to test it on.
pub spec fn Limits.allows_hazard(self, hazard: Hazard) -> Bool {
  match hazard {
    :wind(wind) => @runways.is_empty()
      or any runway in @runways { runway.can_take(wind, @on_runway) }
    :weather(group) => every entry in @avoid { not weather.matches(group, entry) }
  }
}

pub fn Limits.forbids_hazard(self, hazard: Hazard) -> Bool {
  claim result != @allows_hazard(hazard)

  match hazard {
    :wind(wind) => @landing(wind) is some(landing) and not landing.is_usable
    :weather(group) => @avoid.any(entry => weather.matches(group, entry))
  }
}

// All that the file holds. `for_airport` picks out the limits for one forecast.
pub type DeskFile {
  pub readonly general: Limits = Limits {},
  pub readonly by_airport: Map<Text, Limits> = Map(),
  // Why the desk's file couldn't be used. Then there are no limits at all.
  pub readonly trouble: Text? = none,
}
  claim @trouble is none or (@general == Limits {} and @by_airport.is_empty())
  claim has_no_measure_twice(@general.figures)
  claim every _, own in @by_airport { has_no_measure_twice(own.figures) }

pub spec fn has_no_measure_twice(figures: [Figure]) -> Bool {
  every later in 0..figures.size {
    every earlier in 0..later { figures[earlier].measure() != figures[later].measure() }
  }
}

pub data BadLine { number: Int, reason: Reason }

pub table Reason   | message: LogLine {
  unknown_measure  | "expected visibility, ceiling, wind, gust, crosswind, tailwind, avoid, runway or an airport such as [EGLL]"
  bad_visibility   | "expected a visibility of up to 10000 m, or miles such as 1 1/2 SM"
  bad_ceiling      | "expected a ceiling of up to 99900 ft"
  bad_speed        | "expected a whole speed of up to 999 kt or 999 m/s"
  bad_weather      | "expected weather groups with no - or VC, as in avoid TS FZRA +SN"
  bad_runway       | "expected a runway's name and true heading, as in runway 27L 271"
  stray_runway     | "a runway belongs under an airport such as [EGLL]"
  repeated_runway  | "this airport already has a runway of that name"
  repeated_limit   | "this limit is already set"
  repeated_airport | "this airport already has a heading"
}

pub data Unusable { message: LogLine }

pub fn load(path: Path) -> DeskFile {
  text = io.read_text(path) catch e { fail unreadable(e) }
  read(text) catch bad {
    fail Unusable { message: "line {bad.number} of the limits: {bad.reason.message}" }
  }
}

fn unreadable(error: io.Error) -> Unusable {
  Unusable { message: "can't read the limits: {error}" }
}

// Loads the file for a save, which nothing about it may stop. A pipe could keep it waiting forever.
pub fn reload(path: Path) -> DeskFile {
  claim succeeds

  {
    kind = io.stat(path)?.kind catch e { fail unreadable(e) }
    if kind is not none | some(:file) { fail unreadable(io.error(path, :not_file)) }
    load(path)
  } catch unusable {
    DeskFile { trouble: unusable.message.unquoted() }
  }
}

// A line that can't be understood is refused, since skipping it would drop a limit unseen.
pub fn read(text: Str) -> DeskFile {
  var desk = DeskFile {}, airport: Text? = none
  for index, full_line in lines(text) {
    line = full_line.cut('#').0.trim().upper_ascii()
    if line.is_empty() { continue }

    number = index + 1
    if line.strip_prefix("[")?.strip_suffix("]") is some(code) and groups.is_airport(code) {
      if desk.by_airport.has(code) { fail BadLine { number, reason: :repeated_airport } }
      desk.by_airport[code] = Limits {}
      airport = code
      continue
    }

    edit section = if airport is some(code) {
      desk.by_airport.get_or_insert(code, Limits {})
    } else {
      desk.general
    }

    section.add_line(line.words().list(), is_general: airport is none) catch reason {
      fail BadLine { number, reason }
    }
  }

  desk
}

const other_line_breaks = ["\r\n", "\r", "\x0b", "\x0c", "\u{85}", "\u{2028}", "\u{2029}"]

// A line ends wherever an editor may show it ending, or a comment could hide the limits below it.
fn lines(text: Str) -> List<Text> {
  var plain = Text(text)
  for line_break in other_line_breaks { plain = plain.replace(line_break, "\n") }
  plain.lines().map(line => Text(line))
}

fn Limits.add_line(edit self, words: [Str], is_general: Bool) {
  match words[0] {
    "CROSSWIND" => set_speed(edit @on_runway.crosswind, words[1..])
    "TAILWIND" => set_speed(edit @on_runway.tailwind, words[1..])
    "AVOID" => {
      entries = words[1..].map(code => weather.decode_entry(code) else fail Reason.bad_weather)
      if entries.is_empty() { fail Reason.bad_weather }
      if not @avoid.is_empty() { fail Reason.repeated_limit }
      @avoid = entries
    }
    "RUNWAY" => {
      if is_general { fail Reason.stray_runway }
      runway = read_runway(words[1..]) else fail Reason.bad_runway
      if @runways.any(other => other.name == runway.name) { fail Reason.repeated_runway }
      @runways.push(runway)
    }
    else => {
      limit = read_limit(words)
      if @figure(limit.measure()) is not none { fail Reason.repeated_limit }
      @figures.push(limit)
    }
  }
}

fn set_speed(edit limit: Speed?, words: [Str]) {
  [amount, unit] = words else fail Reason.bad_speed
  most = speed(amount, unit) else fail Reason.bad_speed
  if limit is not none { fail Reason.repeated_limit }
  limit = most
}

fn read_runway(words: [Str]) -> Runway? {
  [name, heading] = words else return none
  number = name.first_bytes(2)
  is_name = number.size == 2
    and 1 <= (try number.parse_digits(10)) <= 36
    and name[2..] is "" | "L" | "C" | "R"
  if not is_name or heading.size != 3 { return none }
  Runway { name, heading: try Heading.of(try heading.parse_digits(10)) }
}

fn read_limit(words: [Str]) -> Figure {
  measure = Measure.from_name(words[0].lower_ascii()) else fail Reason.unknown_measure
  amount = if words.size > 2 { words[1..words.size - 1].join(" ") } else { "" }
  unit = words[words.size - 1]
  match measure {
    :visibility => :visibility(visibility(amount, unit) else fail Reason.bad_visibility)
    :ceiling => :ceiling(height(amount, unit) else fail Reason.bad_ceiling)
    :wind => :wind(speed(amount, unit) else fail Reason.bad_speed)
    :gust => :gust(speed(amount, unit) else fail Reason.bad_speed)
  }
}

fn visibility(amount: Str, unit: Str) -> conditions.Visibility? {
  match unit {
    "M" => :meters(try Meters.of(try amount.parse_digits(10)))
    "SM" => :miles(try groups.parse_miles(amount))
    else => none
  }
}

fn height(amount: Str, unit: Str) -> Feet? {
  if unit == "FT" { Feet.of(try amount.parse_digits(10)) } else { none }
}

fn speed(amount: Str, unit: Str) -> Speed? {
  Speed {
    amount: try ThreeDigits.of(try amount.parse_digits(10)),
    unit: try SpeedUnit.all.first_where(
      known => unit == known.code or unit == known.symbol.upper_ascii()
    ),
  }
}

// Whether these are just the airport's limits. It has its own runways and its own lines, and the
// general line for each limit that those leave out.
pub spec fn DeskFile.sets_for_airport(self, limits: Limits, airport: Str) -> Bool {
  own = @by_airport.get(airport) else Limits {}
  limits.runways == own.runways
    and limits.on_runway.crosswind
      == (if own.on_runway.crosswind is none { @general } else { own }).on_runway.crosswind
    and limits.on_runway.tailwind
      == (if own.on_runway.tailwind is none { @general } else { own }).on_runway.tailwind
    and limits.avoid == (if own.avoid.is_empty() { @general } else { own }).avoid
    and every limit: Figure {
      is_left_out = every other in own.figures { other.measure() != limit.measure() }
      limits.figures.has(limit) == (if is_left_out { @general } else { own }).figures.has(limit)
    }
}

pub fn DeskFile.for_airport(self, airport: Str) -> Limits {
  // **No limit is dropped,** and none is taken from another airport.
  claim @sets_for_airport(result, airport)
  claim has_no_measure_twice(result.figures)

  own = @by_airport.get(airport) else Limits {}
  Limits {
    figures: Measure.all.filter_map(measure => own.figure(measure) else @general.figure(measure)),
    on_runway: WindLimits {
      crosswind: own.on_runway.crosswind else @general.on_runway.crosswind,
      tailwind: own.on_runway.tailwind else @general.on_runway.tailwind,
    },
    avoid: if own.avoid.is_empty() { @general.avoid } else { own.avoid },
    runways: own.runways,
  }
}
