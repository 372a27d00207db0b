// Lists the exact figures for each hour, which the chart doesn't always have room for.
import extra/tui { Run }
import ./assessment { Hour }
import ./calendar
import ./conditions { Figure, Measure }
import ./styles
import ./wording

const time_width = 7
const direction_width = 4

table column_title(measure: Measure) -> Str {
  :visibility => "Vis"
  :ceiling    => "Ceil"
  :wind       => "Wind"
  :gust       => "Gust"
}

table column_width(measure: Measure) -> Size {
  :visibility                => 9
  :ceiling or :wind or :gust => 6
}

pub fn headings() -> List<Text> {
  titles = Measure.all.map(measure => cell(column_title(measure), measure)).join("")
  [
    "{"".pad_end(time_width)}{"Prevailing".pad_end(titles.size + direction_width)}│ Worst stated",
    "{"UTC".pad_end(time_width)}{titles}{"Dir".pad_end(direction_width)}│ {titles}Weather",
  ]
}

pub fn row(hour: Hour, limits: [Figure]) -> List<Run> {
  start = hour.period.start
  var runs: List<Run> = [
    Run {
      text: "{calendar.day_text(start)[..3]} {calendar.clock_text(start)[..2]}".pad_end(time_width),
      style: styles.muted,
    },
  ]
  for measure in Measure.all {
    runs.push(figure_run(hour.prevailing.figure(measure), limits, styles.plain))
  }

  direction = if hour.prevailing.wind.direction is some(degrees) {
    degrees.zero_pad(3)
  } else {
    "VRB"
  }

  runs.push(Run { text: "{direction.pad_end(direction_width)}│ " })
  for figure in hour.worst {
    is_worse = figure != hour.prevailing.figure(figure.measure())
    runs.push(figure_run(figure, limits, if is_worse { styles.change } else { styles.muted }))
  }

  runs.push(Run { text: hour.weather.join(" ") })
  runs
}

// A figure that's beyond its limit has a mark as well as a color.
fn figure_run(figure: Figure, limits: [Figure], style: tui.Style) -> Run {
  if assessment.is_beyond_any(figure, limits) {
    Run { text: cell("{wording.short(figure)}!", figure.measure()), style: styles.bad }
  } else {
    Run { text: cell(wording.short(figure), figure.measure()), style }
  }
}

fn cell(text: Str, measure: Measure) -> Text { "{text} ".pad_end(column_width(measure)) }
