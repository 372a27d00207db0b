import ./groups
import ./samples { knots }

// Takes the wind's code, each runway's heading, and a limit on crosswind. Tailwind may be 10 kt.
fn chosen(code: Str, headings: [Heading], crosswind: conditions.ThreeDigits) -> Text {
  :wind(wind) = groups.tokens(code)[0].group else panic("not a wind")
  runways = headings.map(heading => Runway { name: "{heading}", heading })
  wind_limits = WindLimits { crosswind: knots(crosswind), tailwind: knots(10) }
  found = choose(wind, runways, wind_limits) else return "none"
  "{found.runway.name}: {found.crosswind.amount} {found.tailwind.amount}{if found.is_usable { "" } else { " !" }}"
}

test chosen {
  "30030G50KT", [90, 270], 25   => "270: 25 0"
  "30030G51KT", [90, 270], 25   => "270: 26 0 !"
  "12020KT", [360], 25          => "360: 18 10"
  "12021KT", [360], 25          => "360: 19 11 !"
  "18028KT", [90, 270], 25      => "90: 28 0 !"
  "18028KT", [270, 90], 25      => "270: 28 0 !"
  "35010KT", [320, 10], 25      => "10: 4 0"
  "09026KT", [270, 360], 25     => "360: 26 0 !"
  "09008KT", [360, 270], 5      => "270: 0 8"
  "09008KT", [265, 360, 250], 5 => "250: 3 8"
  "VRB10KT", [90, 360], 25      => "90: 10 10"
  "VRB05G11KT", [90, 360], 25   => "90: 11 11 !"
  "00000KT", [90, 360], 0       => "90: 0 0"
  "36000KT", [90, 360], 0       => "90: 0 0"
  "36000G10KT", [90, 360], 0    => "360: 0 0"
  "180999MPS", [360], 25        => "360: 0 1942 !"
  "18010KT", [], 25             => "none"
}

const one: i128 = 1_000_000_000_000_000_000
const pi: i128 = 3_141_592_653_589_793_238

// Returns bounds on the true sine, as parts of `one`, from its series and with no floats. At a
// whole degree, a sine is a fraction only if it's 0, a half or 1, and then the bounds are equal.
fn sine_bounds(degrees: Int) -> (i128, i128) {
  turn = degrees.floor_mod(360)
  radians = pi * (if turn > 180 { turn - 360 } else { turn }) / 180
  var sum: i128 = 0, term = radians
  for index in 1..30 {
    sum += term
    term = -term * radians / one * radians / one / (2 * index * (2 * index + 1))
  }

  for halves in -2..=2 {
    exact = one * halves / 2
    if exact - 1000 < sum < exact + 1000 { return (exact, exact) }
  }

  (sum - 1000, sum + 1000)
}

fn hourly_meters(unit: SpeedUnit) -> Int {
  if unit is :knots { 1852 } else { 3600 }
}

// Whether this is the least whole number that's at least the true figure.
fn is_rounded_up(found: Component, speed: Speed, low: i128, high: i128) -> Bool {
  (full, step) = (speed.amount * hourly_meters(speed.unit), one * hourly_meters(found.unit))
  step * (found.amount - 1) < low * full and high * full <= step * found.amount
}

test "every speed at every angle is rounded up from its true figures, in either unit" {
  (unit, limit_unit) = (each(SpeedUnit.all), each(SpeedUnit.all))
  limit = Speed { amount: 25, unit: limit_unit }
  wind_limits = WindLimits { crosswind: limit, tailwind: limit }
  for heading in 1..=360 {
    runway = Runway { name: "", heading }
    (sine, cosine) = (sine_bounds(70 - heading), sine_bounds(70 - heading + 90))
    across = (max(sine.0, -sine.1), max(sine.1, -sine.0))
    behind = (max(-cosine.1, 0), max(-cosine.0, 0))
    for amount in 0..=999 {
      speed = Speed { amount, unit }
      found = runway.landing(Wind { direction: 70, speed }, wind_limits)
      expect found.crosswind.unit == limit_unit and found.tailwind.unit == limit_unit
      expect is_rounded_up(found.crosswind, speed, across.0, across.1)
      expect is_rounded_up(found.tailwind, speed, behind.0, behind.1)
      expect found.is_usable == (max(found.crosswind.amount, found.tailwind.amount) <= 25)
    }
  }
}

test "a figure with no limit is in knots, and never makes a runway unusable" {
  wind = Wind { direction: 120, speed: Speed { amount: 20, unit: :meters_per_second } }
  found = Runway { name: "36", heading: 360 }.landing(wind, WindLimits { tailwind: wind.speed })
  expect found.crosswind == Component { amount: 34, unit: :knots } and found.is_usable
  expect found.tailwind == Component { amount: 10, unit: :meters_per_second }
}
