// The weather at one moment, and the figures in it that have limits. Values keep the units that
// they were written in, and are compared in units so small that no conversion rounds.

pub table SpeedUnit | code: Str | symbol: Str | meters_per_hour: Int {
  knots             | "KT"      | "kt"        | 1852
  meters_per_second | "MPS"     | "m/s"       | 3600
}

// The code has room for three digits.
pub type ThreeDigits = Int where 0 <= it <= 999

pub data Speed { amount: ThreeDigits, unit: SpeedUnit }

// A wind with no direction is variable.
pub data Wind { direction: Degrees?, speed: Speed, gust: Speed? = none }
pub type Degrees = Int where 0 <= it <= 360

pub fn Wind.is_calm(self) -> Bool { @speed.amount == 0 and @gust is none }

pub type Visibility =
  | meters(Meters)
  | miles(Sixteenths)
  | under_quarter_mile
  | ten_kilometers_or_more
  | over_six_miles

pub type Meters = Int where 0 <= it <= 10_000
pub type Sixteenths = Int where 0 <= it < 100 * 16

// Rain, fog and the like, such as "-RA" and "light rain".
pub data Weather { code: Text, description: Text }

pub table Cover | code: Str | description: Str  | is_ceiling: Bool {
  few           | "FEW"     | "a few clouds"    | false
  scattered     | "SCT"     | "scattered cloud" | false
  broken        | "BKN"     | "broken cloud"    | true
  overcast      | "OVC"     | "overcast"        | true
  obscured      | "VV"      | "sky obscured"    | true
}

pub table CloudType | code: Str | description: Str {
  cumulonimbus      | "CB"      | "cumulonimbus"
  towering_cumulus  | "TCU"     | "towering cumulus"
}

pub type Feet = Int where 0 <= it <= 99_900
pub data Layer { cover: Cover, height: Feet, cloud_type: CloudType? = none }

pub data Conditions {
  wind: Wind,
  visibility: Visibility,
  weather: List<Weather> = [],
  clouds: List<Layer> = [],
}

// What one part of a forecast says. It's silent about an element that is none.
pub data Stated {
  wind: Wind? = none,
  visibility: Visibility? = none,
  weather: List<Weather>? = none,
  clouds: List<Layer>? = none,
}

pub fn Conditions.changed_by(take self, stated: Stated) -> Conditions {
  // A change replaces each element that it states, whole, and leaves the others alone.
  claim if stated.wind is some(wind) { result.wind == wind } else { result.wind == old @wind }
  claim if stated.visibility is some(visibility) {
    result.visibility == visibility
  } else {
    result.visibility == old @visibility
  }

  claim if stated.weather is some(weather) {
    result.weather == weather
  } else {
    result.weather == old @weather
  }

  claim if stated.clouds is some(clouds) {
    result.clouds == clouds
  } else {
    result.clouds == old @clouds
  }

  Conditions {
    wind: stated.wind else @wind,
    visibility: stated.visibility else @visibility,
    weather: stated.weather else @weather,
    clouds: stated.clouds else @clouds,
  }
}

// A wind or a weather group. Unlike figures, these have no worst, so each is tested by itself.
pub type Hazard = wind(Wind) | weather(Weather)

pub spec fn Hazard.is_among(self, wind: Wind?, weather: [Weather]) -> Bool {
  match self {
    :wind(own) => wind == own
    :weather(group) => weather.has(group)
  }
}

pub fn hazards(wind: Wind?, weather: [Weather]) -> List<Hazard> {
  claim every hazard: Hazard { result.has(hazard) == hazard.is_among(wind, weather) }

  groups = weather.map(group => Hazard.weather(group))
  if wind is some(known) { [Hazard.wind(known)] + groups } else { groups }
}

// Returns the height of the lowest layer that covers more than half of the sky.
pub fn ceiling(clouds: [Layer]) -> Feet? {
  claim (result is none) == every layer in clouds { layer.cover is :few | :scattered }
  claim if result is some(height) {
    every layer in clouds { layer.cover is :few | :scattered or height <= layer.height }
      and any layer in clouds {
        layer.cover is not :few | :scattered and height == layer.height
      }
  }

  clouds.filter(layer => layer.cover.is_ceiling).min_by(layer => layer.height)?.height
}

// What an airline may set a limit on.
pub table Measure | title: Str   | is_minimum: Bool {
  visibility      | "Visibility" | true
  ceiling         | "Ceiling"    | true
  wind            | "Wind"       | false
  gust            | "Gust"       | false
}

// The value of one measure.
pub type Figure = visibility(Visibility) | ceiling(Feet?) | wind(Speed) | gust(Speed)

// A wind with no gust is its own highest gust, so a steady gale can't slip past a limit on gusts.
pub fn Conditions.figure(self, measure: Measure) -> Figure {
  claim result.measure() == measure
  claim match result {
    :visibility(seen) => measure is :visibility and seen == @visibility
    :ceiling(height) => measure is :ceiling and height == ceiling(@clouds)
    :wind(speed) => measure is :wind and speed == @wind.speed
    :gust(speed) =>
      measure is :gust and (@wind.gust == speed or (@wind.gust is none and @wind.speed == speed))
  }

  match measure {
    :visibility => :visibility(@visibility)
    :ceiling => :ceiling(ceiling(@clouds))
    :wind => :wind(@wind.speed)
    :gust => :gust(@wind.gust else @wind.speed)
  }
}

pub fn Figure.measure(self) -> Measure {
  match self {
    :visibility(_) => :visibility
    :ceiling(_) => :ceiling
    :wind(_) => :wind
    :gust(_) => :gust
  }
}

const millimeters_per_sixteenth_mile = 100_584

// An open-ended visibility counts as the least that it promises.
pub fn Visibility.millimeters(self) -> Int {
  match self {
    :meters(meters) => meters * 1000
    :miles(sixteenths) => sixteenths * millimeters_per_sixteenth_mile
    :under_quarter_mile => 0
    :ten_kilometers_or_more => 10_000 * 1000
    :over_six_miles => 6 * 16 * millimeters_per_sixteenth_mile + 1
  }
}

// Orders the figures of one measure: the higher the number, the worse for flying.
pub fn Figure.severity(self) -> Int {
  match self {
    :visibility(visibility) => -visibility.millimeters()
    :ceiling(some(height)) => -height
    :ceiling(none) => Int.min_value()
    :wind(speed) | :gust(speed) => speed.amount * speed.unit.meters_per_hour
  }
}

pub fn Conditions.severity(self, measure: Measure) -> Int {
  claim every other: Figure {
    is_worse_for_flying(@figure(measure), other)
      == (other.measure() == measure and result > other.severity())
  }

  @figure(measure).severity()
}

// What "worse" means to a pilot. It takes the units from their definitions, and not from the code
// above, so that a slip there can't change it too.
pub spec fn is_worse_for_flying(figure: Figure, other: Figure) -> Bool {
  match (figure, other) {
    (:visibility(seen), :visibility(other_seen)) => promised_micrometers(seen)
        < promised_micrometers(other_seen)
      or (seen is :miles(96) and other_seen is :over_six_miles)
    (:ceiling(some(height)), :ceiling(some(other_height))) => height < other_height
    (:ceiling(some(_)), :ceiling(none)) => true
    (:wind(speed), :wind(other_speed)) | (:gust(speed), :gust(other_speed)) =>
      meters_in_an_hour(speed) > meters_in_an_hour(other_speed)
    else => false
  }
}

// A statute mile is 1,609.344 m.
spec fn promised_micrometers(visibility: Visibility) -> Int {
  match visibility {
    :meters(meters) => meters * 1_000_000
    :miles(sixteenths) => sixteenths * 1_609_344_000 / 16
    :under_quarter_mile => 0
    :ten_kilometers_or_more => 10_000 * 1_000_000
    :over_six_miles => 6 * 1_609_344_000
  }
}

// A knot is a nautical mile, 1,852 m, in an hour.
pub spec fn meters_in_an_hour(speed: Speed) -> Int {
  speed.amount * if speed.unit is :knots { 1852 } else { 60 * 60 }
}

// **Figures are ranked as a pilot would rank them,** in any mix of units.
pub proof fn severity_ranks_figures(figure: Figure, other: Figure) {
  claim is_worse_for_flying(figure, other)
    == (figure.measure() == other.measure() and figure.severity() > other.severity())
}
