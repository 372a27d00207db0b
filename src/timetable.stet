// Lists the exact figures for each hour, which the chart doesn't always have room for.
import extra/tui { Run }
import ./assessment { Hour }
import ./calendar
import ./conditions { Figure, Measure }
import ./desk_file { Limits }
import ./styles
import ./wording

const time_width = 7
const direction_width = 4

table column_title(measure: Measure) -> Str {
  :visibility => "Vis"
  :ceiling    => "Ceil"
  :wind       => "Wind"
  :gust       => "Gust"
}

table least_width(measure: Measure) -> Size {
  :visibility                => 9
  :ceiling or :wind or :gust => 6
}

// The width of each measure's two columns, in the order of `Measure.all`.
pub type Widths { by_measure: List<Size> }

// Each column has room for its widest figure, and a space.
pub fn Widths.new(hours: [Hour], limits: Limits) -> Widths {
  var by_measure = Measure.all.map(least_width)
  for hour in hours {
    for figure in Measure.all.map(measure => hour.prevailing.figure(measure)) + hour.worst {
      edit width = by_measure[Int(figure.measure())]
      width = max(width, figure_text(figure, limits).size + 1)
    }
  }

  Widths { by_measure }
}

fn Widths.cell(self, text: Str, measure: Measure) -> Text {
  text.pad_end(@by_measure[Int(measure)])
}

pub fn headings(widths: Widths) -> List<Text> {
  titles = Measure.all.map(measure => widths.cell(column_title(measure), measure)).join("")
  [
    "{"".pad_end(time_width)}{"Prevailing".pad_end(titles.size + direction_width)}│ Worst stated",
    "{"UTC".pad_end(time_width)}{titles}{"Dir".pad_end(direction_width)}│ {titles}Weather",
  ]
}

// Returns the positions of the hours that have a line in the short list.
pub fn short_list(hours: [Hour]) -> List<Size> {
  // They're hours of the full list, in its order.
  claim every index in result { index < hours.size }
  claim every line in 1..result.size { result[line - 1] < result[line] }

  // Just the hours that repeat the one before are left out.
  claim every index, hour in hours {
    result.has(index) == (index == 0 or not are_alike(hour, hours[index - 1]))
  }

  // **Nothing is hidden, or made to last.** Each hour has a line above it or of its own, and the
  // last of those is true of it, marks and all.
  claim hours.is_empty() or result.first() == 0
  claim every line, first in result {
    every index in first..(result.get(line + 1) else hours.size) {
      are_alike(hours[index], hours[first])
    }
  }

  var kept = List<Size>()
  for index, hour in hours {
    if index == 0 or not repeats(hour, hours[index - 1]) { kept.push(index) }
  }

  kept
}

spec fn are_alike(hour: Hour, other: Hour) -> Bool {
  (every measure: Measure {
    hour.prevailing.figure(measure) == other.prevailing.figure(measure)
  })
    and hour.prevailing.wind.direction == other.prevailing.wind.direction
    and hour.worst == other.worst
    and hour.has_no_runway() == other.has_no_runway()
    and every code: Text {
      hour.weather.has(code) == other.weather.has(code)
        and hour.weather_to_avoid().has(code) == other.weather_to_avoid().has(code)
    }
}

// Two figures of one measure are equal just when they're written alike, since each keeps its unit.
// The marks count too, because a wind can turn across the runway and alter no figure.
fn repeats(hour: Hour, before: Hour) -> Bool {
  claim result == are_alike(hour, before)

  Measure.all.all(measure => hour.prevailing.figure(measure) == before.prevailing.figure(measure))
    and hour.prevailing.wind.direction == before.prevailing.wind.direction
    and hour.worst == before.worst
    and Set.of(hour.weather) == Set.of(before.weather)
    and hour.has_no_runway() == before.has_no_runway()
    and Set.of(hour.weather_to_avoid()) == Set.of(before.weather_to_avoid())
}

pub fn closing_row(end: Moment) -> List<Run> { [time_run(end), Run { text: "Validity ends." }] }

fn time_run(moment: Moment) -> Run {
  Run {
    text: "{calendar.day_text(moment)[..3]} {calendar.clock_text(moment)[..2]}".pad_end(time_width),
    style: styles.muted,
  }
}

pub fn row(hour: Hour, limits: Limits, widths: Widths) -> List<Run> {
  var runs: List<Run> = [time_run(hour.period.start)]
  for measure in Measure.all {
    runs.push(figure_run(hour.prevailing.figure(measure), limits, widths, styles.plain))
  }

  direction = if hour.prevailing.wind.direction is some(degrees) {
    degrees.zero_pad(3)
  } else {
    "VRB"
  }

  runs.push(Run { text: "{direction.pad_end(direction_width)}│ " })
  for figure in hour.worst {
    runs.push(figure_run(figure, limits, widths, styles.of_worst(figure, hour.prevailing)))
  }

  // What crosses comes first, with its mark before it, since the screen may cut this column short.
  to_avoid = hour.weather_to_avoid()
  if hour.has_no_runway() { runs.push(Run { text: "!RWY ", style: styles.bad }) }
  for code in to_avoid { runs.push(Run { text: "!{code} ", style: styles.bad }) }
  runs.push(Run { text: hour.weather.filter(code => not to_avoid.has(code)).join(" ") })
  runs
}

// A figure that's beyond its limit has a mark as well as a color.
fn figure_text(figure: Figure, limits: Limits) -> Text {
  "{wording.short(figure)}{if limits.forbids_figure(figure) { "!" } else { "" }}"
}

fn figure_run(figure: Figure, limits: Limits, widths: Widths, style: tui.Style) -> Run {
  Run {
    text: widths.cell(figure_text(figure, limits), figure.measure()),
    style: if limits.forbids_figure(figure) { styles.bad } else { style },
  }
}
