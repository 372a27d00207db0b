// Compares what the forecaster sees with the minute-by-minute model. Each drawn forecast is pasted
// into the editor, and then read off the screen or out of the saved file.
import io
import system { FakeDisk }
import ./calendar { Dating }
import ./editing { Editing }
import ./keystrokes { ctrl_s, f2 }
import ./model { Elements, Model, Sample, Value }

const titles: List<Text> = ["Visibility", "Ceiling", "Wind", "Gust"]

with Fs, Disk, FileInfo, FileControl = FakeDisk.new()

// Returns the lines of a screen that's tall enough for thirty hours, after the paste and these
// keys.
fn screen(expected: Model, keys: Str, columns: Int = 80) -> List<Text> {
  dating = Dating { today: expected.today() }
  var editor = Editing(expected.code(), expected.desk(), (columns, 66), dating: dating)
  editor.lines(keys)
}

fn Model.is_crossed(self, hour: Int) -> Bool {
  [0, 1, 2, 3].any(measure => @worst_in_hour(measure, hour).is_too_bad)
    or not @marks_in_hour(hour).is_empty()
}

// One hour of a row of the chart. A worst figure that's worse than what prevails has its own color.
data Cell { labels: List<Text> = [], fill: Text, is_worse: Bool = false }

// Equal neighbors make one band, which begins with the first of its labels that fits, or else with
// the sign.
fn bands(cells: [Cell], hour_width: Int, sign: Str = "*") -> Text {
  var text = ""
  for band in cells.chunks_by(cell => cell) {
    width = band.size * hour_width
    label = band[0].labels.first_where(each_label => each_label.size < width) else sign
    text.add("{label}{band[0].fill.repeat(width - label.size)}")
  }

  text
}

fn value_cell(value: Value, prevailing: Value) -> Cell {
  Cell {
    labels: [value.short],
    fill: if value.is_too_bad { "░" } else { value.bar },
    is_worse: value != prevailing and not value.is_too_bad,
  }
}

fn Model.day_cell(self, hour: Int) -> Cell {
  day = @day(hour * 60)
  Cell { labels: [day, day.cut_last(' ').0, day[..3]], fill: " " }
}

fn Model.change_cell(self, hour: Int) -> Cell {
  var ways = List<model.Way>()
  for step in @steps_in_hour(hour) { ways.push_unique(step.way) }
  if ways.is_empty() { return Cell { fill: " " } }
  Cell {
    labels: [ways.map(way => way.code).join("+"), ways.map(way => way.code[..1]).join(""), "+"],
    fill: if ways.all(way => way.is_lasting) { "─" } else { "┄" },
  }
}

fn Model.runway_cell(self, hour: Int) -> Cell {
  Cell {
    labels: [@wind_at(hour * 60).landing().0],
    fill: if @marks_in_hour(hour).has("RWY") { "░" } else { "·" },
  }
}

fn Model.weather_cell(self, hour: Int) -> Cell {
  (all, avoided) = (@weather_in_hour(hour), @marks_in_hour(hour).filter(mark => mark != "RWY"))
  if all.is_empty() { return Cell { labels: [""], fill: " " } }
  if avoided.is_empty() { return Cell { labels: [all.join(" ")], fill: "·" } }
  Cell { labels: [all.join(" "), avoided.join(" ")], fill: "░" }
}

// Returns the title and the rest of each row but the axis.
fn Model.chart(self, hour_width: Int) -> List<(Text, Text)> {
  var rows: List<(Text, Text)> = [
    ("", bands(List.filled_by(@hours, hour => @day_cell(hour)), hour_width, "")),
    ("Changes", bands(List.filled_by(@hours, hour => @change_cell(hour)), hour_width, "")),
  ]
  for measure, title in titles {
    prevailing = List.filled_by(@hours, hour => @prevailing(measure, hour * 60))
    worst =
      List.filled_by(@hours, hour => value_cell(@worst_in_hour(measure, hour), prevailing[hour]))
    limit = ["≥1500", "≥400", "≤30", "≤40"][measure]
    rows.push(
      (title, "{bands(prevailing.map(value => value_cell(value, value)), hour_width)} {limit}")
    )
    rows.push((" at worst", bands(worst, hour_width)))
  }

  if @extras.has_runways {
    rows.push(("Runway", bands(List.filled_by(@hours, hour => @runway_cell(hour)), hour_width)))
  }

  if @extras.avoids {
    rows.push(("Weather", bands(List.filled_by(@hours, hour => @weather_cell(hour)), hour_width)))
  }

  unmarked = if @has_mistakes() or @extras is :no_runways { "?" } else { "─" }
  marks =
    List.filled_by(@hours, hour => Cell { fill: if @is_crossed(hour) { "X" } else { unmarked } })
  rows + [("Limits", bands(marks, hour_width, ""))]
}

test "the chart shows the model's figures and marks, each under its hour" (
  sample: Sample,
  is_wide: Bool,
) {
  (expected, columns) = (sample.model(), if is_wide { 200 } else { 80 })
  lines = screen(expected, "", columns)
  axis_row = lines.find_where(line => line.starts_with("UTC")) else panic("no chart")

  // The titles take 11 columns, the limits 7 and the scrollbar 1.
  hour_width = (columns - 19) / expected.hours
  chart = expected.chart(hour_width)
  drawn = lines[axis_row - 1..axis_row + chart.size].map(
    line => Text(
      line.char_list().first_items(columns - 1).map(char => "{char}").join("").trim_end()
    )
  )
  expect drawn[..1] + drawn[2..]
    == chart.map(((title, row)) => Text("{title.pad_end(11)}{row}".trim_end()))

  // Where an hour has two columns, only the even hours have a label.
  var axis = "UTC".pad_end(11)
  for hour in 0..expected.hours {
    has_label = hour_width > 2 or (expected.first_hour + hour) % 2 == 0
    axis.add((if has_label { expected.hour(hour * 60) } else { "" }).pad_end(hour_width))
  }

  expect drawn[1] == axis.trim_end()
  expect lines[axis_row - 2].contains("Within limits")
    == (not expected.has_mistakes()
      and not expected.crosses()
      and expected.extras is not :no_runways)
}

// Returns, for each row of figures, runway and weather, the names that are true of each hour. The
// first is its full name.
fn Model.names_by_row(self) -> List<List<List<Text>>> {
  var rows = List<List<List<Text>>>()
  for measure in 0..model.measures {
    rows.push(List.filled_by(@hours, hour => [Text(@prevailing(measure, hour * 60).short)]))
    rows.push(List.filled_by(@hours, hour => [Text(@worst_in_hour(measure, hour).short)]))
  }

  if @extras.has_runways {
    rows.push(List.filled_by(@hours, hour => @runway_cell(hour).labels))
  }

  if @extras.avoids {
    rows.push(List.filled_by(@hours, hour => @weather_cell(hour).labels))
  }

  rows
}

// This reads the chart as she would, and knows nothing of bands, or of when a label fits.
test "however narrow the hours are, one that differs from the hour before begins anew" (
  sample: Sample,
  room: u8,
) {
  (expected, hour_width) = (sample.model(), 1 + Int(room) % 4)
  lines = screen(expected, "", 19 + hour_width * expected.hours)
  changes = lines.find_where(line => line.starts_with("Changes")) else panic("no chart")
  for row, names in expected.names_by_row() {
    drawn = lines[changes + 1 + row].pad_end(200).char_list()
    for hour in 0..expected.hours {
      if hour > 0 and names[hour][0] == names[hour - 1][0] { continue }

      rest = drawn[11 + hour * hour_width..].map(char => "{char}").join("")
      if names[hour][0].is_empty() {
        expect rest.starts_with(" ")
      } else {
        expect rest.starts_with("*") or names[hour].any(name => rest.starts_with(name))
      }
    }
  }
}

fn marked(value: Value) -> Text { "{value.short}{if value.is_too_bad { "!" } else { "" }}" }

fn Model.hour_row(self, hour: Int) -> Text {
  minute = hour * 60
  var words: List<Text> = [@day(minute)[..3], @hour(minute)]
  for measure in 0..model.measures { words.push(marked(@prevailing(measure, minute))) }
  words.push("{@wind_at(minute).code[..3]} │")
  for measure in 0..model.measures { words.push(marked(@worst_in_hour(measure, hour))) }
  marks = @marks_in_hour(hour)
  for mark in marks { words.push("!{mark}") }
  (words + @weather_in_hour(hour).filter(code => not marks.has(code))).join(" ")
}

// Returns the two lines of headings in Hours, and then those of the list.
fn list_lines(expected: Model, keys: Str) -> List<Text> {
  lines = screen(expected, keys, 110)
  headings = lines.find_where(line => line.starts_with("UTC")) else panic("no list")
  lines[headings - 1..lines.size - 1].filter(line => not line.is_blank())
}

test "the list of hours shows the model's figures for every hour, and no more" (sample: Sample) {
  expected = sample.model()
  expect list_lines(expected, "\t")[2..].map(line => line.words().list().join(" "))
    == List.filled_by(expected.hours, hour => expected.hour_row(hour))
}

// All that an hour's line says but its time, with its weather groups and marks in a fixed order.
fn Model.gist(self, hour: Int) -> Text {
  minute = hour * 60
  figures = List.filled_by(
    model.measures,
    measure => "{@prevailing(measure, minute).short} {@worst_in_hour(measure, hour).short}",
  )
  groups = @weather_in_hour(hour) + @marks_in_hour(hour).map(mark => "!{mark}")
  "{figures.join(" ")} {@wind_at(minute).code[..3]} {groups.sorted().join(" ")}"
}

test "the short list has the full list's own line for each hour that differs in the model" (
  sample: Sample,
) {
  expected = sample.model()
  full = list_lines(expected, "\t")
  gists = List.filled_by(expected.hours, hour => expected.gist(hour))
  var short = copy full[..2]
  for hour, gist in gists {
    if hour == 0 or gist != gists[hour - 1] { short.push(full[2 + hour]) }
  }

  end = expected.hours * 60
  short.push("{expected.day(end)[..3]} {expected.hour(end)} Validity ends.")
  expect list_lines(expected, f2) == short
}

fn Model.clock(self, minute: Int) -> Text { "{@hour(minute)}:{minute.floor_mod(60).zero_pad(2)}" }

fn Model.time(self, minute: Int) -> Text { "{@day(minute)} {@clock(minute)}" }

fn Model.stretch(self, start: Int, end: Int) -> Text {
  var length = List<Text>()
  if end - start >= 60 { length.push(((end - start) / 60).with_noun("hour", "hours")) }
  if (end - start) % 60 > 0 {
    length.push(((end - start) % 60).with_noun("minute", "minutes"))
  }

  "{@time(start)} to {if @day(start) == @day(end) { @clock(end) } else { @time(end) }} ({length.join(" ")})"
}

fn Model.paragraph(self, heading: Str, said: Elements) -> Text {
  var text = "{heading}:\n"
  if said.wind is some(wind) { text.add("  Wind {wind.words()}.\n") }
  if said.wind is some(wind) and @extras.has_runways {
    doubt = if wind.landing().3 { "" } else { " (none is usable)" }
    text.add("  On runway {wind.landing().0}{doubt}: {wind.figures()}.\n")
  }

  if said.sight is some(sight) { text.add("  Visibility {sight.value.words}.\n") }
  if said.weather is some(weather) { text.add("  {weather.words}.\n") }
  if said.sky is some(sky) { text.add("  {sky.words()}.\n") }
  if said.shear is some(shear) { text.add("  {shear.words}.\n") }
  text
}

fn Model.crossing_line(self, start: Int, end: Int, what: Str, cause: model.Way?) -> (Int, Text) {
  (start, "  {@stretch(start, end)}: {what} ({(cause?.title else "prevailing").lower_ascii()}).\n")
}

fn Model.comparison(self) -> Text {
  var found = List<(Int, Text)>()
  for crossing in @crossings() {
    limit = ["below 1500 m", "below 400 ft", "above 30 kt", "above 40 kt"][crossing.measure]
    figure = "{titles[crossing.measure].lower_ascii()} {crossing.value.words}"
    found.push(@crossing_line(crossing.start, crossing.end, "{figure}, {limit}", crossing.cause))
  }

  for crossing in @hazard_crossings() {
    found.push(@crossing_line(crossing.start, crossing.end, crossing.words, crossing.cause))
  }

  lines = found.sorted_by(line => line.0).map(line => line.1).join("")
  match (@has_mistakes(), lines.is_empty()) {
    (false, true) if @extras is :no_runways =>
      "No runways for this airport. No other limit is crossed.\n"
    (false, true) => "Within limits for the whole validity.\n"
    (false, false) => "Crosses the limits:\n{lines}"
    (true, true) => "Not fully compared with the limits until the mistakes are mended.\n"
    (true, false) => "Crosses the limits at least at these times:\n{lines}"
  }
}

// Returns all of the reading that follows its problems and the forecast's title.
fn Model.reading(self) -> Text {
  var paragraphs: List<Text> = [
    "  Issued {@day(-60)} {@today().year} at {@clock(-60)}.\n  Valid {@stretch(0, @hours * 60)}.\n  All times are UTC.\n",
    @paragraph("From {@time(0)}", @opening),
  ]
  for step in @steps {
    time = if step.way is :at_once {
      " at {@time(step.start)}"
    } else {
      ", {@stretch(step.start, step.end)}"
    }

    paragraphs.push(@paragraph("{step.way.title}{time}", step.said))
  }

  var set = "Limits:\n  Visibility at least 1500 m.\n  Ceiling at least 400 ft.\n  Wind at most 30 kt.\n  Gust at most 40 kt.\n"
  if @extras.has_wind_limits {
    set.add("  Crosswind at most 20 kt.\n  Tailwind at most 2 kt.\n")
  }

  if @extras.avoids { set.add("  Avoid thunderstorm (TS).\n  Avoid snow (SN).\n") }
  paragraphs.push(set)
  if @extras.has_runways {
    paragraphs.push("Runways:\n  27, true heading 270 degrees.\n  33, true heading 330 degrees.\n")
  } else if @extras.has_wind_limits {
    paragraphs.push(
      "Crosswind and tailwind weren't tested, since the desk's file gives no runway to test them on.\n"
    )
  }

  (paragraphs + [@comparison()]).join("\n")
}

test "the saved file has the code and the model's reading of it" (sample: Sample) {
  expected = sample.model()
  _ = screen(expected, ctrl_s)
  (top, reading) = io.read_text("egll.taf").cut_text("Forecast for EGLL:\n")
  expect top.starts_with("{expected.code()}\n\n--- Plain-language reading")
  expect top.contains(" ---\n\nDRAFT WITH MISTAKES.") == expected.has_mistakes()
  expect reading == expected.reading()
}
