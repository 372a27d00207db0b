// A slow model that's written from SPEC.md and NOTES.md, for other tests to compare the program
// with. It steps through plain minutes, and calls none of the program's code. The program is given
// only coded text that's written from those minutes.
import random { Rng }
import time { Date }

// What the desk's file has, besides a limit for each measure.
pub table Extras | has_wind_limits: Bool | has_runways: Bool | avoids: Bool {
  nothing        | false                 | false             | false
  everything     | true                  | true              | true
  for_wind       | true                  | true              | false
  no_runways     | true                  | false             | true
}

pub fn Model.desk(self) -> Text {
  var text = "visibility 1500 m\nceiling 400 ft\nwind 30 kt\ngust 40 kt"
  if @extras.has_wind_limits { text.add("\ncrosswind 20 kt\ntailwind 2 kt") }
  if @extras.avoids { text.add("\navoid TS SN") }
  if @extras.has_runways { text.add("\n[EGLL]\nrunway 27 270\nrunway 33 330") }
  text
}

// The measures are visibility, ceiling, wind and gust, in that order.
pub const measures = 4

// Within a measure, these go from the best to the worst.
pub table Value | short: Str | words: Str                   | is_too_bad: Bool | bar: Str {
  km_10         | "10km+"    | "10 km or more"              | false            | "▇"
  over_6_miles  | "6SM+"     | "more than 6 statute miles"  | false            | "▇"
  miles_1_5     | "1 1/2SM"  | "1 1/2 statute miles"        | false            | "▄"
  m_1500        | "1500"     | "1500 m"                     | false            | "▄"
  m_1400        | "1400"     | "1400 m"                     | true             | "▃"
  miles_0_75    | "3/4SM"    | "3/4 statute mile"           | true             | "▃"
  m_200         | "200"      | "200 m"                      | true             | "▁"
  under_quarter | "<1/4SM"   | "less than 1/4 statute mile" | true             | "▁"
  no_ceiling    | "none"     | "none"                       | false            | "▇"
  ft_400        | "400"      | "400 ft"                     | false            | "▂"
  ft_300        | "300"      | "300 ft"                     | true             | "▂"
  ft_100        | "100"      | "100 ft"                     | true             | "▁"
  ft_0          | "0"        | "0 ft"                       | true             | "▁"
  wind_3        | "3"        | "3 kt"                       | false            | "▁"
  wind_10       | "10"       | "10 kt"                      | false            | "▃"
  wind_20       | "20"       | "20 kt"                      | false            | "▄"
  wind_30       | "30"       | "30 kt"                      | false            | "▅"
  wind_16_mps   | "16m/s"    | "16 m/s"                     | true             | "▅"
  wind_21_mps   | "21m/s"    | "21 m/s"                     | true             | "▆"
  gust_3        | "3"        | "3 kt"                       | false            | "▁"
  gust_10       | "10"       | "10 kt"                      | false            | "▃"
  gust_16_mps   | "16m/s"    | "16 m/s"                     | false            | "▅"
  gust_40       | "40"       | "40 kt"                      | false            | "▆"
  gust_21_mps   | "21m/s"    | "21 m/s"                     | true             | "▆"
  gust_45       | "45"       | "45 kt"                      | true             | "▇"
}

pub table Wind | code: Str    | mean: Value  | gust: Value {
  breeze       | "24010KT"    | :wind_10     | :gust_10
  light        | "VRB03KT"    | :wind_3      | :gust_3
  at_limits    | "36030G40KT" | :wind_30     | :gust_40
  strong       | "09016MPS"   | :wind_16_mps | :gust_16_mps
  gale         | "27021MPS"   | :wind_21_mps | :gust_21_mps
  gusty        | "18020G45KT" | :wind_20     | :gust_45
}

// Each wind's runway, crosswind and tailwind, and whether that's usable, worked out by hand.
pub table Wind.landing(self) -> (Str, Int, Int, Bool) {
  :breeze    => ("27", 5, 0, true)
  :light     => ("27", 3, 3, false)
  :at_limits => ("33", 20, 0, true)
  :strong    => ("33", 27, 16, false)
  :gale      => ("27", 0, 0, true)
  :gusty     => ("27", 45, 0, false)
}

pub fn Wind.figures(self) -> Text { "crosswind {@landing().1} kt, tailwind {@landing().2} kt" }

pub table Sight | code: Str | value: Value {
  clear         | "9999"    | :km_10
  over_six      | "P6SM"    | :over_6_miles
  haze          | "1 1/2SM" | :miles_1_5
  at_limit      | "1500"    | :m_1500
  mist          | "1400"    | :m_1400
  thick         | "3/4SM"   | :miles_0_75
  fog           | "0200"    | :m_200
  dense_fog     | "M1/4SM"  | :under_quarter
}

pub table Weather | code: Str     | words: Str {
  ended           | "NSW"         | "No significant weather"
  rain            | "RA"          | "Rain"
  snow            | "-SN BR"      | "Light snow, mist"
  storm           | "BR VCTS -SN" | "Mist, thunderstorm nearby, light snow"
}

table words_if_avoided(code: Str) -> Str? {
  "-SN"  => "light snow"
  "VCTS" => "thunderstorm nearby"
  else   => none
}

pub table Sky | code: Str                | ceiling: Value {
  few         | "FEW001"                 | :no_ceiling
  clear       | "NSC"                    | :no_ceiling
  at_limit    | "BKN004"                 | :ft_400
  layered     | "SCT001 OVC003 BKN020CB" | :ft_300
  obscured    | "VV001"                  | :ft_100
  unknown     | "VV///"                  | :ft_0
}

pub table Way           | code: Str      | is_lasting: Bool | title: Str {
  at_once               | "FM"           | true             | "Immediate change"
  gradually             | "BECMG"        | true             | "Gradual change"
  temporarily           | "TEMPO"        | false            | "Temporary change"
  perhaps               | "PROB30"       | false            | "30% chance"
  quite_likely          | "PROB40"       | false            | "40% chance"
  perhaps_at_times      | "PROB30 TEMPO" | false            | "30% chance of a temporary change"
  quite_likely_at_times | "PROB40 TEMPO" | false            | "40% chance of a temporary change"
}

// The validity begins on the eve, which is the second of the days.
pub table Night   | eve: Str     | days: Str {
  ordinary        | "2027-01-09" | "Fri 8 Jan,Sat 9 Jan,Sun 10 Jan,Mon 11 Jan"
  end_of_january  | "2027-01-31" | "Sat 30 Jan,Sun 31 Jan,Mon 1 Feb,Tue 2 Feb"
  end_of_february | "2027-02-28" | "Sat 27 Feb,Sun 28 Feb,Mon 1 Mar,Tue 2 Mar"
  first_of_march  | "2027-03-01" | "Sun 28 Feb,Mon 1 Mar,Tue 2 Mar,Wed 3 Mar"
  end_of_april    | "2027-04-30" | "Thu 29 Apr,Fri 30 Apr,Sat 1 May,Sun 2 May"
  leap_day        | "2028-02-28" | "Sun 27 Feb,Mon 28 Feb,Tue 29 Feb,Wed 1 Mar"
  new_year        | "2027-12-31" | "Thu 30 Dec,Fri 31 Dec,Sat 1 Jan,Sun 2 Jan"
}

// Each has a wind that would cross the limits if it were at the surface.
pub table Shear | code: Str        | words: Str {
  low           | "WS005/27060KT"  | "Wind shear at 500 ft with a wind from 270 degrees at 60 kt"
  high          | "WS120/08025MPS" | "Wind shear at 12000 ft with a wind from 080 degrees at 25 m/s"
}

// What one part of the forecast says. CAVOK takes the place of the sight, the weather and the sky.
pub data Elements {
  wind: Wind?,
  sight: Sight?,
  weather: Weather?,
  sky: Sky?,
  is_cavok: Bool,
  shear: Shear?,
}

// A change begins from an hour before the validity to its very end.
pub data Draw {
  night: Night,
  first_hour: time.Hour,
  hours: ValidHours,
  writes_24: Bool,
  opening: Elements,
  steps: DrawnSteps,
  // Most drawn forecasts would have a mistake, unless the steps that make one are left out.
  keeps_mistakes: Bool,
  extras: Extras,
}

pub data DrawnStep {
  way: Way,
  hour: u8,
  minute: time.MinuteOrSecond,
  hours: StepHours,
  said: Elements,
}

pub type DrawnSteps = List<DrawnStep> where it.size <= 8
pub type ValidHours = Int where 1 <= it <= 30
pub type StepHours = Int where 1 <= it <= 6

// Times are in minutes from the start of the validity.
pub data Step { way: Way, start: Int, end: Int, said: Elements }

pub data Model {
  night: Night,
  first_hour: Int,
  hours: Int,
  writes_24: Bool,
  opening: Elements,
  extras: Extras,
  steps: List<Step> = [],
}

// What the tests take. A generated Draw shrinks well, but tends to be short and to have its changes
// in one hour, so the other half are spread evenly from a seed.
pub type Sample = generated(Draw) | spread(u64)

pub fn Sample.draw(self) -> Draw {
  match self {
    :generated(draw) => draw
    :spread(seed) => spread_draw(seed)
  }
}

pub fn Sample.model(self) -> Model { @draw().model() }

fn spread_draw(seed: u64) -> Draw {
  var rng = random.new(seed), steps = List<DrawnStep>()
  is_fair = rng.chance(0.25)
  for _ in 0..rng.below(9) {
    steps.push(DrawnStep {
      way: Way.all[rng.below(if rng.chance(0.5) { 2 } else { Way.all.size })],
      hour: u8(rng.below(256)),
      minute: if rng.chance(0.3) { 0 } else { rng.below(60) },
      hours: 1 + rng.below(6),
      said: spread_elements(edit rng, is_fair),
    })
  }

  // Few periods would end at midnight by chance.
  first_hour = rng.below(24)
  Draw {
    night: Night.all[rng.below(Night.all.size)],
    first_hour,
    hours: if rng.chance(0.15) { 24 - first_hour } else { 1 + rng.below(30) },
    writes_24: rng.chance(0.5),
    opening: spread_elements(edit rng, is_fair),
    steps,
    keeps_mistakes: rng.chance(0.3),
    extras: Extras.all[rng.below(Extras.all.size)],
  }
}

// The first three of each element are within the limits.
fn spread_elements(edit rng: Rng, is_fair: Bool) -> Elements {
  Elements {
    wind: perhaps_one_of(edit rng, Wind.all[..if is_fair { 3 } else { Wind.all.size }]),
    sight: perhaps_one_of(edit rng, Sight.all[..if is_fair { 3 } else { Sight.all.size }]),
    weather: perhaps_one_of(edit rng, Weather.all),
    sky: perhaps_one_of(edit rng, Sky.all[..if is_fair { 3 } else { Sky.all.size }]),
    is_cavok: rng.chance(0.15),
    shear: if rng.chance(0.3) { rng.choice(Shear.all) } else { none },
  }
}

fn perhaps_one_of<T: Copy>(edit rng: Rng, items: [T]) -> T? {
  if rng.chance(0.6) { rng.choice(items) } else { none }
}

pub fn Draw.model(self) -> Model {
  var model = Model {
    night: @night,
    first_hour: @first_hour,
    hours: @hours,
    writes_24: @writes_24,
    opening: @opening.meant(is_complete: true),
    extras: @extras,
  }

  for drawn in @steps {
    is_at_once = drawn.way is :at_once
    start = (Int(drawn.hour) + 1) % (@hours + 2) * 60
      - 60
      + if is_at_once { drawn.minute } else { 0 }
    end = if is_at_once { start } else { start + drawn.hours * 60 }
    model.steps.push(Step {
      way: drawn.way,
      start,
      end,
      said: drawn.said.meant(is_complete: is_at_once),
    })

    if model.has_mistakes() and not @keeps_mistakes { _ = model.steps.pop() }
  }

  model
}

// The opening conditions and an immediate change state everything, and end any other weather.
// Only they may have wind shear.
fn Elements.meant(self, is_complete: Bool) -> Elements {
  wind: Wind? = if is_complete { @wind else :breeze } else { @wind }
  shear: Shear? = if is_complete { @shear } else { none }
  if @is_cavok {
    return Elements {
      wind,
      sight: Sight.clear,
      weather: Weather.ended,
      sky: Sky.clear,
      is_cavok: true,
      shear,
    }
  }

  if not is_complete { return Elements { ..self, shear } }
  Elements {
    wind,
    sight: @sight else :clear,
    weather: @weather else :ended,
    sky: @sky else :few,
    is_cavok: false,
    shear,
  }
}

fn Elements.code(self, is_complete: Bool) -> Text {
  var text = ""
  if @wind is some(wind) { text.add(" {wind.code}") }
  if @shear is some(shear) { text.add(" {shear.code}") }
  if @is_cavok { return "{text} CAVOK" }
  if @sight is some(sight) { text.add(" {sight.code}") }
  if @weather is some(weather) and not (is_complete and weather is :ended) {
    text.add(" {weather.code}")
  }

  if @sky is some(sky) { text.add(" {sky.code}") }
  text
}

fn Elements.are_stated(self) -> [Bool; 4] {
  [@wind is not none, @sight is not none, @weather is not none, @sky is not none]
}

fn Elements.value(self, measure: Int) -> Value? {
  match measure {
    0 => @sight?.value
    1 => @sky?.ceiling
    2 => @wind?.mean
    else => @wind?.gust
  }
}

pub fn Model.today(self) -> Date { Date.parse(@night.eve) else panic("not a date") }

pub fn Model.moment(self, minute: Int) -> Moment {
  @today().start_of_day() + 1h * @first_hour + 1m * minute
}

// As in "Sun 31 Jan".
pub fn Model.day(self, minute: Int) -> Text {
  @night.days.split(',').list()[(@first_hour * 60 + minute).floor_div(24 * 60) + 1]
}

pub fn Model.hour(self, minute: Int) -> Text {
  (@first_hour + minute.floor_div(60)).floor_mod(24).zero_pad(2)
}

fn Model.day_and_hour(self, minute: Int) -> Text {
  "{@day(minute).words().list()[1].pad_start(2, '0')}{@hour(minute)}"
}

fn Model.period_code(self, start: Int, end: Int) -> Text {
  is_24 = @writes_24 and @hour(end) == "00"
  "{@day_and_hour(start)}/{if is_24 { "{@day_and_hour(end - 60)[..2]}24" } else { @day_and_hour(end) }}"
}

pub fn Model.heading(self, step: Step) -> Text {
  if step.way is :at_once {
    "FM{@day_and_hour(step.start)}{step.start.floor_mod(60).zero_pad(2)}"
  } else {
    "{step.way.code} {@period_code(step.start, step.end)}"
  }
}

// It's issued an hour before its validity.
pub fn Model.code(self) -> Text {
  var text = "TAF EGLL {@day_and_hour(-60)}00Z {@period_code(0, @hours * 60)}{@opening.code(true)}"
  for step in @steps {
    text.add("\n{@heading(step)}{step.said.code(step.way is :at_once)}")
  }

  text
}

// For each element, the lasting change that ended last decides, and in a tie the one written last.
pub fn Model.deciding(self, minute: Int, is_stated: fn(Elements) -> Bool) -> Elements {
  var found = @opening, since = Int.min_value()
  for step in @steps {
    if step.way.is_lasting and since <= step.end <= minute and is_stated(step.said) {
      (found, since) = (step.said, step.end)
    }
  }

  found
}

pub fn Model.prevailing(self, measure: Int, minute: Int) -> Value {
  @deciding(minute, said => said.value(measure) is not none).value(measure)
    else panic("it's stated")
}

// From the most certain. What prevails has no cause.
const causes: List<Way?> = [
  none,
  Way.gradually,
  Way.temporarily,
  Way.quite_likely,
  Way.quite_likely_at_times,
  Way.perhaps,
  Way.perhaps_at_times,
]

fn rank(cause: Way?) -> Int {
  causes.find(cause) else panic("an immediate change takes no time")
}

// Returns each value that's stated for the minute, with its cause.
fn Model.values_at(self, measure: Int, minute: Int) -> List<(Value, Way?)> {
  var found: List<(Value, Way?)> = [(@prevailing(measure, minute), none)]
  for step in @steps {
    if step.start <= minute < step.end and step.said.value(measure) is some(value) {
      found.push_unique((value, step.way))
    }
  }

  found
}

fn Model.worst_at(self, measure: Int, minute: Int) -> Value {
  @values_at(measure, minute).max_by(stated => Int(stated.0))?.0 else panic("one prevails")
}

// Each cause's worst value is listed if it crosses, unless a more certain cause has one as bad or
// worse. The most certain comes first.
fn Model.listed_at(self, measure: Int, minute: Int) -> List<(Value, Way?)> {
  stated = @values_at(measure, minute)
  stated
    .filter(
      ((value, cause)) => value.is_too_bad
        and not stated.any(other => other.1 == cause and Int(other.0) > Int(value))
        and not stated.any(other => rank(other.1) < rank(cause) and Int(other.0) >= Int(value))
    )
    .sorted_by(listed => rank(listed.1))
}

// Returns each item with the start and the end of each unbroken run of minutes that have it.
fn runs<T: Equal + Copy>(minutes: [List<T>]) -> List<(T, Int, Int)> {
  var found = List<(T, Int, Int)>()
  for start, items in minutes {
    for item in items {
      if start > 0 and minutes[start - 1].has(item) { continue }
      var end = start
      while end < minutes.size and minutes[end].has(item) { end += 1 }
      found.push((item, start, end))
    }
  }

  found
}

pub fn Model.worst_in_hour(self, measure: Int, hour: Int) -> Value {
  var values = List.filled_by(60, minute => @worst_at(measure, hour * 60 + minute))

  // Two immediate changes for one minute are a mistake. Both are stated for the hour that they
  // split, though the first never prevails.
  for step in @steps {
    is_contested = step.way is :at_once
      and @steps.count(other => other.way is :at_once and other.start == step.start) > 1
    if is_contested
        and hour * 60 < step.start < (hour + 1) * 60
        and step.said.value(measure) is some(value) {
      values.push(value)
    }
  }

  values.max_by(value => Int(value)) else panic("an hour has minutes")
}

// In the order in which they end.
pub fn Model.steps_in_hour(self, hour: Int) -> List<Step> {
  @steps
    .filter(step => hour * 60 <= step.start < (hour + 1) * 60 or step.start <= hour * 60 < step.end)
    .sorted_by(step => step.end)
}

pub fn Model.weather_in_hour(self, hour: Int) -> List<Text> {
  prevailing = @deciding(hour * 60, said => said.weather is not none)
  var codes = List<Text>()
  for said in [prevailing] + @steps_in_hour(hour).map(step => step.said) {
    if said.weather is some(weather) and weather is not :ended {
      for code in weather.code.words() { codes.push_unique(code) }
    }
  }

  codes
}

pub data Crossing { measure: Int, start: Int, end: Int, value: Value, cause: Way? }

pub fn Model.crossings(self) -> List<Crossing> {
  var found = List<Crossing>()
  for measure in 0..measures {
    minutes = List.filled_by(@hours * 60, minute => @listed_at(measure, minute))
    for ((value, cause), start, end) in runs(minutes) {
      found.push(Crossing { measure, start, end, value, cause })
    }
  }

  found.sorted_by(crossing => crossing.start)
}

// A wind or a weather group that crosses the limits, with its mark in the list of hours.
pub data Hazard { mark: Text, words: Text }

fn Model.hazards_of(self, said: Elements) -> List<Hazard> {
  var found = List<Hazard>()
  if @extras.has_runways and said.wind is some(wind) and not wind.landing().3 {
    words = "no runway for wind {wind.words()}; {wind.landing().0} has {wind.figures()}"
    found.push(Hazard { mark: "RWY", words })
  }

  for code in (said.weather?.code else "").words() {
    if @extras.avoids and words_if_avoided(code) is some(words) {
      found.push(Hazard { mark: code, words: "{words}, to be avoided" })
    }
  }

  found
}

pub fn Model.wind_at(self, minute: Int) -> Wind {
  @deciding(minute, said => said.wind is not none).wind else panic("it's stated")
}

// Each comes once, with its most certain cause. What prevails is first, and then the changes' own,
// in the order in which those end.
fn Model.hazards_at(self, minute: Int) -> List<(Hazard, Way?)> {
  prevailing = Elements {
    ..@deciding(minute, said => said.weather is not none),
    wind: @wind_at(minute),
  }

  var found = List<(Hazard, Way?)>()
  for hazard in @hazards_of(prevailing) { found.push((hazard, none)) }
  for step in @steps.filter(step => step.start <= minute < step.end).sorted_by(step => step.end) {
    for hazard in @hazards_of(step.said) {
      if found.find_where(other => other.0 == hazard) is some(at) {
        if rank(step.way) < rank(found[at].1) { found[at].1 = step.way }
      } else {
        found.push((hazard, step.way))
      }
    }
  }

  found
}

// The wind's mark comes first. As with the figures, every FM that splits the hour counts.
pub fn Model.marks_in_hour(self, hour: Int) -> List<Text> {
  var marks = List
    .filled_by(60, minute => @hazards_at(hour * 60 + minute))
    .flat_map(all => all.map(found => found.0.mark))
  for step in @steps.filter(step => hour * 60 < step.start < (hour + 1) * 60) {
    marks.extend(@hazards_of(step.said).map(hazard => hazard.mark))
  }

  ([Text("RWY")] + @weather_in_hour(hour)).filter(mark => marks.has(mark))
}

pub data HazardCrossing { start: Int, end: Int, words: Text, cause: Way? }

pub fn Model.hazard_crossings(self) -> List<HazardCrossing> {
  runs(List.filled_by(@hours * 60, minute => @hazards_at(minute)))
    .map((((hazard, cause), start, end)) => HazardCrossing {
      start,
      end,
      words: hazard.words,
      cause,
    })
}

pub fn Model.crosses(self) -> Bool {
  not @crossings().is_empty() or not @hazard_crossings().is_empty()
}

pub fn Model.is_outside(self, step: Step) -> Bool {
  step.start < 0
    or step.end > @hours * 60
    or (step.way is :at_once and [0, @hours * 60].has(step.start))
}

// An immediate change is in a period if that has a minute on each side of it.
fn share_time(first: Step, second: Step) -> Bool {
  for minute in first.start..first.end {
    if second.start <= minute < second.end { return true }
    if second.way is :at_once and second.start == minute and minute != first.start { return true }
  }

  first.way is :at_once and second.way is not :at_once and share_time(second, first)
}

pub type Clash = across_fm | contradiction | disorder | wrong_side | harmless

pub fn clash(earlier: Step, later: Step) -> Clash? {
  if not share_time(earlier, later) {
    is_disorder = earlier.way.is_lasting and later.way.is_lasting and later.end <= earlier.start
    if is_disorder { return :disorder }
    if earlier.way is :at_once and later.end <= earlier.start { return :wrong_side }
    if later.way is :at_once and earlier.start >= later.start { return :wrong_side }
    return none
  }

  if earlier.way is :at_once or later.way is :at_once { return :across_fm }
  is_shared =
    [0, 1, 2, 3].any(index => earlier.said.are_stated()[index] and later.said.are_stated()[index])
  if earlier.way == later.way and is_shared { :contradiction } else { :harmless }
}

pub fn Step.says_nothing(self) -> Bool { not @said.are_stated().has(true) }

pub fn Model.has_mistakes(self) -> Bool {
  for index, step in @steps {
    if @is_outside(step) or step.says_nothing() { return true }
    if @steps[..index].any(earlier => clash(earlier, step) is not none | some(:harmless)) {
      return true
    }
  }

  false
}

// As in "A, B and C".
pub fn in_words(names: [Text]) -> Text {
  var text = ""
  for index, name in names {
    text.add(
      "{if index == 0 { "" } else if index + 1 < names.size { ", " } else { " and " }}{name}"
    )
  }

  text
}

pub table Wind.words(self) -> Str {
  :breeze    => "from 240 degrees at 10 kt"
  :light     => "variable at 3 kt"
  :at_limits => "from 360 degrees at 30 kt, gusting to 40 kt"
  :strong    => "from 090 degrees at 16 m/s"
  :gale      => "from 270 degrees at 21 m/s"
  :gusty     => "from 180 degrees at 20 kt, gusting to 45 kt"
}

pub table Sky.words(self) -> Str {
  :few      => "A few clouds at 100 ft"
  :clear    => "No significant cloud"
  :at_limit => "Broken cloud at 400 ft"
  :layered  => "Scattered cloud at 100 ft, overcast at 300 ft, broken cloud at 2000 ft (cumulonimbus)"
  :obscured => "Sky obscured, vertical visibility 100 ft"
  :unknown  => "Sky obscured, vertical visibility unknown or less than 100 ft"
}

test "a hundred spread forecasts have every kind of change, group, validity and verdict" {
  models = List.filled_by(100, seed => spread_draw(u64(seed)).model())
  sound = models.filter(model => not model.has_mistakes())
  code = sound.map(model => model.code()).join("\n")
  for group in [
    "CAVOK", "NSW", "P6SM", "M1/4SM", "VV///", " WS", "MPS", "24 ", "\nPROB30 0", "\nPROB40 0",
  ] {
    expect code.contains(group)
  }

  for way in Way.all { expect code.contains("\n{way.code}") }
  for pair in [[Way.at_once, :temporarily], [Way.temporarily, :at_once]] {
    expect sound.any(
      model => model.steps.map(step => step.way).filter(way => pair.has(way)) == pair
    )
  }

  expect sound.size < models.size
  expect sound.any(model => model.crossings().is_empty() and model.hazard_crossings().size >= 3)
  expect sound.any(
    model => List.filled_by(model.hours, hour => model.listed_at(0, hour * 60).size).has(2)
  )
  for extras in Extras.all {
    expect sound.any(model => model.extras == extras and model.crosses())
  }

  expect sound.any(model => model.first_hour + model.hours > 48)
  expect sound.any(model => model.steps.size >= 3 and model.crossings().is_empty())
  expect sound.any(model => model.steps.size >= 5 and not model.crossings().is_empty())
}
