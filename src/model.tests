// Compares the program with a slow model that's written from SPEC.md. The model steps through plain
// minutes, and the program is given only coded text that's written from those minutes.
import time { Date }
import ./assessment
import ./calendar { Dating }
import ./draft
import ./limits

type Way = at_once | gradually | temporarily | perhaps
type Level = Int where 0 <= it <= 3
type HourOffset = Int where -1 <= it <= 12
type Hours = Int where 1 <= it <= 4

// An element's level picks one of the codes below. An element that's not stated has none.
data Step {
  way: Way,
  hour: HourOffset,
  minute: time.MinuteOrSecond,
  hours: Hours,
  wind: Level?,
  visibility: Level?,
  ceiling: Level?,
}

type Steps = List<Step> where it.size <= 5
type Night = ordinary | end_of_january | end_of_february | leap_day | new_year

const valid_minutes = 12 * 60
const visibility_codes = ["9999", "1500", "3/4SM", "0200"]
const cloud_codes = ["FEW001", "BKN004", "SCT001 OVC003", "VV001"]
const wind_codes = ["24010KT", "24030G40KT", "24016MPS", "24020G45KT"]
const desk = "visibility 1500 m\nceiling 400 ft\nwind 30 kt\ngust 40 kt"

// Whether a level is beyond the desk's limit. The measures are visibility, ceiling, wind and gust.
table is_too_bad(measure: Int, level: Level) -> Bool {
  0 or 1 | 2 or 3 => true
  2      | 2      => true
  3      | 3      => true
  _      | _      => false
}

table eve(night: Night) -> Date {
  :ordinary        => Date { year: 2027, month: 1, day: 9 }
  :end_of_january  => Date { year: 2027, month: 1, day: 31 }
  :end_of_february => Date { year: 2027, month: 2, day: 28 }
  :leap_day        => Date { year: 2028, month: 2, day: 28 }
  :new_year        => Date { year: 2027, month: 12, day: 31 }
}

fn Step.start(self) -> Int {
  @hour * 60 + if @way is :at_once { @minute } else { 0 }
}

fn Step.end(self) -> Int {
  @start() + if @way is :at_once { 0 } else { @hours * 60 }
}

// Returns the level that a step states for a measure. An immediate change states everything.
fn Step.level(self, measure: Int) -> Level? {
  level = [@visibility, @ceiling, @wind, @wind][measure]
  if @way is :at_once { level else 0 } else { level }
}

// The validity begins at 18:00.
fn moment_at(night: Night, minute: Int) -> Moment { eve(night).start_of_day() + 18h + 1m * minute }

fn day_and_hour(night: Night, minute: Int) -> Text {
  moment = moment_at(night, minute)
  "{time.date(moment).day.zero_pad(2)}{time.time_of_day(moment).hour.zero_pad(2)}"
}

fn coded(night: Night, steps: [Step]) -> Text {
  var text = "TAF EGLL {day_and_hour(night, -60)}00Z {day_and_hour(night, 0)}/{day_and_hour(night, valid_minutes)} 24010KT 9999 FEW001"
  for step in steps {
    start = day_and_hour(night, step.start())
    period = "{start}/{day_and_hour(night, step.end())}"
    text.add(match step.way {
      :at_once => " FM{start}{step.minute.zero_pad(2)}"
      :gradually => " BECMG {period}"
      :temporarily => " TEMPO {period}"
      :perhaps => " PROB30 {period}"
    })

    if step.level(2) is some(level) { text.add(" {wind_codes[level]}") }
    if step.level(0) is some(level) { text.add(" {visibility_codes[level]}") }
    text.add(" RA")
    if step.level(1) is some(level) { text.add(" {cloud_codes[level]}") }
  }

  text
}

// The lasting change that ended last decides, and in a tie the one that's written last.
fn prevailing_level(steps: [Step], measure: Int, minute: Int) -> Level {
  var level: Level = 0, since = Int.min_value()
  for step in steps {
    if step.way is :at_once | :gradually
        and since <= step.end() <= minute
        and step.level(measure) is some(stated) {
      (level, since) = (stated, step.end())
    }
  }

  level
}

// Two immediate changes for one minute are a mistake. Both are stated for the hour that they split,
// though the first never prevails.
fn is_contested(steps: [Step], measure: Int, hour: Int) -> Bool {
  here = steps.filter(step => step.way is :at_once and step.hour == hour and step.minute > 0)
  here.any(
    step => here.count(other => other.minute == step.minute) > 1
      and is_too_bad(measure, step.level(measure) else 0)
  )
}

fn crosses_at(steps: [Step], measure: Int, minute: Int) -> Bool {
  is_too_bad(measure, prevailing_level(steps, measure, minute))
    or steps.any(
      step => step.start() <= minute < step.end()
        and step.level(measure) is some(level)
        and is_too_bad(measure, level)
    )
}

fn assessed(night: Night, steps: [Step]) -> assessment.Assessment {
  assessment.assess(
    draft.read(coded(night, steps), Dating { today: eve(night) }),
    limits.read(desk),
  )
}

test "hours and crossings agree with the model, minute by minute" (night: Night, steps: Steps) {
  found = assessed(night, steps)
  expect found.hours.size == 12
  var is_ever_crossed = false
  for measure, limit in found.limits {
    for index, hour in found.hours {
      var is_crossed = is_contested(steps, measure, index)
      for minute in index * 60..(index + 1) * 60 {
        expected = crosses_at(steps, measure, minute)
        listed = found.crossings.count(
          crossing => crossing.limit == limit and crossing.period.has(moment_at(night, minute))
        )
        expect listed == if expected { 1 } else { 0 }
        is_crossed = is_crossed or expected
      }

      expect hour.crossed.has(limit) == is_crossed
      expect assessment.is_beyond(hour.worst[measure], limit) == is_crossed
      expect assessment.is_beyond(hour.prevailing.figure(limit.measure()), limit)
        == is_too_bad(measure, prevailing_level(steps, measure, index * 60))
      is_ever_crossed = is_ever_crossed or is_crossed
    }
  }

  if not found.draft.has_mistakes() {
    expect found.verdict == if is_ever_crossed { :crosses_limits } else { :within_limits }
  }
}

// An immediate change is in a period if that has a minute on each side of it.
fn shares_time(first: Step, second: Step) -> Bool {
  for minute in -60..17 * 60 {
    (has_first, has_second) =
      (first.start() <= minute < first.end(), second.start() <= minute < second.end())
    if has_first and has_second { return true }
    if has_first
        and second.way is :at_once
        and second.start() == minute
        and minute != first.start() {
      return true
    }

    if has_second
        and first.way is :at_once
        and first.start() == minute
        and minute != second.start() {
      return true
    }
  }

  false
}

test "just the overlapping and out-of-range periods are reported as such" (
  night: Night,
  steps: Steps,
) {
  found = assessed(night, steps).draft
  expect found.entries.size == steps.size
  for index, step in steps {
    messages = found.problems
      .filter(problem => problem.span == found.entries[index].heading_span)
      .map(problem => problem.message)
      .join(" ")
    is_outside = step.start() < 0
      or step.end() > valid_minutes
      or (step.way is :at_once and [0, valid_minutes].has(step.start()))
    expect messages.contains("isn't inside the validity") == is_outside
    if not messages.contains("is written after") {
      expect messages.contains("overlaps") == steps[..index].any(other => shares_time(other, step))
    }
  }
}
