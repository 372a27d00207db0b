// Splits a wind into crosswind and tailwind on a runway, and finds the runway to land on.
import ./conditions { Speed, SpeedUnit, Wind, meters_in_an_hour }

// One direction of landing. The heading is from true north, as a forecast's winds are.
pub data Runway { name: Text, heading: Heading }
pub type Heading = Int where 1 <= it <= 360

// A part of a wind, in trillionths.
const whole = 1_000_000_000_000
type Share = Int where 0 <= it <= whole

// The sine of each whole degree up to 90. A float's sine of 30 or 150 degrees is a hair off a half,
// which rounding up could turn into a knot. These are exact there and at both ends. The others are
// so close that every speed rounds up as with the true sine, and runways.tests tries them all.
const sines: List<Share> = List.filled_by(
  91,
  degrees => (F64(degrees).to_radians().sin() * F64(whole)).round().to_int(0, whole)
    else panic("a sine is 0 to 1"),
)

// A crosswind or a tailwind. In knots, it can be more than the three digits of a Speed.
pub data Component { amount: Int, unit: SpeedUnit }

// Rounds a share of a speed up, in the unit of its limit.
fn component(speed: Speed, share: Share, limit: Speed?) -> Component {
  unit = limit?.unit else SpeedUnit.knots
  exact = speed.amount * speed.unit.meters_per_hour * share
  Component { amount: exact.ceil_div(unit.meters_per_hour * whole), unit }
}

// The limit is a whole number in the same unit, so rounding up never carries a figure across it.
fn Component.meets(self, limit: Speed?) -> Bool {
  most = limit else return true
  @amount <= most.amount
}

// The most that a usable runway may have.
pub data WindLimits { crosswind: Speed? = none, tailwind: Speed? = none }

pub fn WindLimits.has_any(self) -> Bool { @crosswind is not none or @tailwind is not none }

// What a wind does on one runway.
pub data Landing { runway: Runway, crosswind: Component, tailwind: Component, is_usable: Bool }

type Angle = Int where 0 <= it <= 180

// How far the runway points away from the wind. It's 0 for VRB and a calm, which favor no runway.
fn Runway.angle_to(self, wind: Wind) -> Angle {
  direction = wind.direction else return 0
  if wind.is_calm() { return 0 }
  turn = (direction - @heading).abs()
  min(turn, 360 - turn)
}

spec fn sine(degrees: Int) -> Int {
  turn = degrees.floor_mod(360)
  if turn <= 90 { return sines[turn] }
  if turn <= 180 { return sines[180 - turn] }
  if turn <= 270 { -sines[turn - 180] } else { -sines[360 - turn] }
}

// These two are before any rounding, in trillionths of a meter in an hour.
spec fn Runway.exact_crosswind(self, wind: Wind) -> Int {
  share = if wind.direction is some(from) { sine(from - @heading).abs() } else { whole }
  meters_in_an_hour(wind.gust else wind.speed) * share
}

spec fn Runway.exact_tailwind(self, wind: Wind) -> Int {
  share = if wind.direction is some(from) { max(-sine(from - @heading + 90), 0) } else { whole }
  meters_in_an_hour(wind.gust else wind.speed) * share
}

spec fn is_within(exact: Int, limit: Speed?) -> Bool {
  most = limit else return true
  exact <= meters_in_an_hour(most) * whole
}

pub spec fn Runway.can_take(self, wind: Wind, wind_limits: WindLimits) -> Bool {
  is_within(@exact_crosswind(wind), wind_limits.crosswind)
    and is_within(@exact_tailwind(wind), wind_limits.tailwind)
}

spec fn Component.is_rounded_up_from(self, exact: Int, limit: Speed?) -> Bool {
  step = meters_in_an_hour(Speed { amount: 1, unit: @unit }) * whole
  @unit == (limit?.unit else SpeedUnit.knots) and (@amount - 1) * step < exact <= @amount * step
}

fn Runway.landing(self, wind: Wind, wind_limits: WindLimits) -> Landing {
  claim result.runway == self
  claim result.crosswind.is_rounded_up_from(@exact_crosswind(wind), wind_limits.crosswind)
  claim result.tailwind.is_rounded_up_from(@exact_tailwind(wind), wind_limits.tailwind)

  // **Rounding never hides a crossing, or makes one up.**
  claim result.is_usable == @can_take(wind, wind_limits)

  angle = @angle_to(wind)
  (across, behind): (Share, Share) = if wind.direction is none {
    (whole, whole)
  } else if angle <= 90 {
    (sines[angle], 0)
  } else {
    (sines[180 - angle], sines[angle - 90])
  }

  speed = wind.gust else wind.speed
  crosswind = component(speed, across, wind_limits.crosswind)
  tailwind = component(speed, behind, wind_limits.tailwind)
  is_usable = crosswind.meets(wind_limits.crosswind) and tailwind.meets(wind_limits.tailwind)
  Landing { runway: self, crosswind, tailwind, is_usable }
}

// Returns the usable runway that points most nearly into the wind, or else the nearest of all. A
// tie goes to the first.
pub fn choose(wind: Wind, runways: [Runway], wind_limits: WindLimits) -> Landing? {
  claim (result is none) == runways.is_empty()
  claim if result is some(found) {
    runways.has(found.runway) and found == found.runway.landing(wind, wind_limits)
  }

  // **A usable runway is found if there is one.**
  claim if result is some(found) {
    found.is_usable == any runway in runways { runway.can_take(wind, wind_limits) }
  }

  runways
    .map(runway => runway.landing(wind, wind_limits))
    .min_by(landing => (not landing.is_usable, landing.runway.angle_to(wind)))
}
