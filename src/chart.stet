// Draws the whole validity from left to right. Each measure has a row for what prevails and a row
// for the worst that's stated. A figure is written where it begins, and goes on as a bar.
import time
import extra/tui { Frame, Run, Style }
import ./assessment { Assessment, Hour }
import ./calendar { Period }
import ./conditions { Figure, Measure }
import ./desk_file { Limits }
import ./styles
import ./wording

// With these, thirty hours get two columns each on a screen of eighty.
const title_width = 11
const least_limit_width = 7

// What's drawn for one hour of one row. Neighbors that are equal are drawn as one band, which
// begins with the first of its labels that fits.
data Cell { labels: List<Text> = [], fill: Text, style: Style, has_star: Bool = false }

// A figure, a runway or some weather. If no label fits, it begins with a star, or it could pass for
// more of the one before.
fn labeled(take labels: List<Text>, fill: Str, style: Style) -> Cell {
  Cell { labels, fill, style, has_star: true }
}

// An hour with nothing to show has no label, and so no star.
fn blank(style: Style) -> Cell { Cell { fill: " ", style } }

data Row { title: Text, title_style: Style = styles.strong, cells: List<Cell>, limit: Text = "" }

// `highlighted` is the period of the change at the caret.
pub fn lines(assessed: Assessment, columns: Size, highlighted: Period?) -> List<List<Run>> {
  require assessed.hours.size > 0

  hours = assessed.hours
  all_rows = rows(assessed)
  widest_limit = all_rows.map(row => row.limit.char_count()).max() else 0
  hour_width = max((columns - title_width - max(widest_limit, least_limit_width)) / hours.size, 1)
  right_edge = title_width + hour_width * hours.size

  // The space before the limits is given up if the widest needs it.
  limit_column = if right_edge + widest_limit == columns { right_edge } else { right_edge + 1 }
  var frame = Frame.new((limit_column + widest_limit, 2 + all_rows.size))
  draw_axis(edit frame, hours, hour_width, highlighted)
  for index, row in all_rows {
    frame.put(0, 2 + index, row.title, row.title_style)
    var column = title_width
    for band in row.cells.chunks_by(cell => cell) {
      width = band.size * hour_width
      frame.put(column, 2 + index, band_text(band[0], width), band[0].style)
      column += width
    }

    frame.put(limit_column, 2 + index, row.limit, styles.muted)
  }

  frame.runs()
}

// A label is never cut short, since 1200 would read as 12.
fn band_text(cell: Cell, width: Size) -> Text {
  stand_in = if cell.has_star { "*" } else { "" }
  label = cell.labels.first_where(text => text.size < width) else stand_in
  "{label}{cell.fill.repeat(width - label.size)}"
}

fn draw_axis(edit frame: Frame, hours: [Hour], hour_width: Size, highlighted: Period?) {
  var column = title_width
  for day in hours.chunks_by(hour => time.date(hour.period.start)) {
    (name, width) = (calendar.day_text(day[0].period.start), day.size * hour_width)
    cell = Cell { labels: [name, name.cut_last(' ').0, name[..3]], fill: " ", style: styles.plain }
    frame.put(column, 0, band_text(cell, width), cell.style)
    column += width
  }

  var axis = ""
  hours_per_label = 3.ceil_div(hour_width)
  for index, hour in hours {
    clock_hour = time.time_of_day(hour.period.start).hour
    if clock_hour % hours_per_label == 0 {
      axis = axis.pad_end(index * hour_width) + clock_hour.zero_pad(2)
    }
  }

  axis = axis.pad_end(hours.size * hour_width)
  frame.put(0, 1, "UTC", styles.muted)
  frame.put(title_width, 1, axis, styles.muted)
  for index, hour in hours {
    if highlighted is some(period)
        and (hour.period.has(period.start) or hour.period.overlaps(period)) {
      start = index * hour_width
      frame.put(title_width + start, 1, axis[start..start + hour_width], Style {
        ..styles.change,
        reverse: true,
      })
    }
  }
}

// The rows that only some airports have.
pub type ExtraRow = runway | weather

pub fn extra_rows(limits: Limits) -> List<ExtraRow> {
  var found = List<ExtraRow>()
  if not limits.runways.is_empty() { found.push(:runway) }
  if not limits.avoid.is_empty() { found.push(:weather) }
  found
}

fn rows(assessed: Assessment) -> List<Row> {
  (hours, limits) = (assessed.hours, assessed.limits)
  var found: List<Row> = [Row { title: "Changes", cells: hours.map(change_cell) }]
  for index, measure in Measure.all {
    found.push(Row {
      title: measure.title,
      cells: hours.map(hour => figure_cell(hour.prevailing.figure(measure), limits, styles.plain)),
      limit: limit_text(limits.figure(measure)),
    })

    found.push(Row {
      title: " at worst",
      title_style: styles.plain,
      cells: hours.map(hour => {
        worst = hour.worst[index]
        figure_cell(worst, limits, styles.of_worst(worst, hour.prevailing))
      }),
    })
  }

  for extra in extra_rows(limits) {
    found.push(match extra {
      :runway => Row { title: "Runway", cells: hours.map(hour => runway_cell(hour, limits)) }
      :weather => Row { title: "Weather", cells: hours.map(weather_cell) }
    })
  }

  found.push(Row { title: "Limits", cells: hours.map(hour => verdict_cell(hour, assessed)) })
  found
}

fn limit_text(limit: Figure?) -> Text {
  figure = limit else return "any"
  "{if figure.measure().is_minimum { "≥" } else { "≤" }}{wording.short(figure)}"
}

fn change_cell(hour: Hour) -> Cell {
  if hour.changes.is_empty() { return blank(styles.change) }
  Cell {
    labels: [
      hour.changes.map(kind => kind.code).join("+"),
      hour.changes.map(kind => kind.code[..1]).join(""),
      "+",
    ],
    fill: if hour.changes.all(kind => kind.is_lasting) { "─" } else { "┄" },
    style: styles.change,
  }
}

fn figure_cell(figure: Figure, limits: Limits, style: Style) -> Cell {
  labels: List<Text> = [wording.short(figure)]
  if limits.forbids_figure(figure) { return shaded(labels) }
  labeled(labels, bar(figure), style)
}

fn shaded(take labels: List<Text>) -> Cell { labeled(labels, "░", styles.beyond_limit) }

fn runway_cell(hour: Hour, limits: Limits) -> Cell {
  landing = limits.landing(hour.prevailing.wind) else panic("this row needs runways")
  labels: List<Text> = [landing.runway.name]
  if hour.has_no_runway() { return shaded(labels) }
  labeled(labels, "·", styles.plain)
}

// If there's no room for all of the groups, there may be for those that cross.
fn weather_cell(hour: Hour) -> Cell {
  (stated, to_avoid) = (hour.weather.join(" "), hour.weather_to_avoid())
  if not to_avoid.is_empty() { return shaded([stated, to_avoid.join(" ")]) }
  if stated.is_empty() { blank(styles.plain) } else { labeled([stated], "·", styles.plain) }
}

// An hour is only shown as good if the comparison can be trusted.
fn verdict_cell(hour: Hour, assessed: Assessment) -> Cell {
  if hour.is_marked() { return Cell { fill: "X", style: styles.bad } }
  is_trusted = match assessed.verdict {
    :within_limits | :crosses_limits => not assessed.limits.lacks_runways()
    :has_mistakes | :absent(_) | :unusable_desk_file | :no_limits | :no_runways => false
  }

  if is_trusted {
    Cell { fill: "─", style: styles.good }
  } else {
    Cell { fill: "?", style: styles.muted }
  }
}

// The steps are close together where the figures matter most to a pilot.
fn bar(figure: Figure) -> Str {
  steps_passed = match figure {
    :visibility(visibility) =>
      [400, 800, 1500, 3000, 5000, 9000].count(meters => visibility.millimeters() >= meters * 1000)
    :ceiling(height) =>
      [200, 500, 1000, 1500, 3000, 5000].count(feet => not (height is some(known) and known < feet))
    :wind(speed) | :gust(speed) => [5, 10, 15, 25, 35, 45].count(
      knots => speed.amount * speed.unit.meters_per_hour
        >= knots * conditions.SpeedUnit.knots.meters_per_hour
    )
  }

  ["▁", "▂", "▃", "▄", "▅", "▆", "▇"][steps_passed]
}
