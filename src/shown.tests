// Compares what the forecaster sees with the minute-by-minute model. Each drawn forecast is pasted
// into the editor, and then read off the screen or out of the saved file.
import io
import extra/term_ui as ui
import ./app { App }
import ./limits
import ./model { Elements, Model, Sample, Value }
import ./samples
import ./view

const ctrl_s = "\x13"
const titles: List<Text> = ["Visibility", "Ceiling", "Wind", "Gust"]

with Fs, Disk, FileInfo, FileControl = samples.disk_with_limits(model.desk)

// Returns the lines of a screen that's tall enough for thirty hours, after the paste and these
// keys.
fn screen(expected: Model, keys: Str, columns: Int = 80) -> List<Text> {
  var app = App.new(none, limits.read(model.desk), expected.today(), none)
  _ = app.handle_event(:paste(expected.code()), columns, expected.today())
  var session = ui.Session.new((columns, 66))
  session.send_keys(keys)
  frame = session.render((edit provider) => with ui.View = edit provider {
    view.show(edit app, samples.files())
  })

  frame.text().lines().map(line => Text(line))
}

fn Model.is_crossed(self, hour: Int) -> Bool {
  [0, 1, 2, 3].any(measure => @worst_in_hour(measure, hour).is_too_bad)
}

// One hour of a row of the chart. A worst figure that's worse than what prevails has its own color.
data Cell { labels: List<Text> = [], fill: Text, is_worse: Bool = false }

// Equal neighbors make one band, which begins with the first of its labels that fits.
fn bands(cells: [Cell], hour_width: Int) -> Text {
  var text = ""
  for band in cells.chunks_by(cell => cell) {
    width = band.size * hour_width
    label = band[0].labels.first_where(each_label => each_label.size < width) else ""
    text.add("{label}{band[0].fill.repeat(width - label.size)}")
  }

  text
}

fn value_cell(value: Value, prevailing: Value) -> Cell {
  Cell {
    labels: [value.short],
    fill: if value.is_too_bad { "░" } else { value.bar },
    is_worse: value != prevailing and not value.is_too_bad,
  }
}

fn Model.day_cell(self, hour: Int) -> Cell {
  day = @day(hour * 60)
  Cell { labels: [day, day.cut_last(' ').0, day[..3]], fill: " " }
}

fn Model.change_cell(self, hour: Int) -> Cell {
  var ways = List<model.Way>()
  for step in @steps_in_hour(hour) { ways.push_unique(step.way) }
  if ways.is_empty() { return Cell { fill: " " } }
  Cell {
    labels: [ways.map(way => way.code).join("+"), ways.map(way => way.code[..1]).join(""), "+"],
    fill: if ways.all(way => way.is_lasting) { "─" } else { "┄" },
  }
}

// Returns the title and the rest of each row but the axis.
fn Model.chart(self, hour_width: Int) -> List<(Text, Text)> {
  var rows: List<(Text, Text)> = [
    ("", bands(List.filled_by(@hours, hour => @day_cell(hour)), hour_width)),
    ("Changes", bands(List.filled_by(@hours, hour => @change_cell(hour)), hour_width)),
  ]
  for measure, title in titles {
    prevailing = List.filled_by(@hours, hour => @prevailing(measure, hour * 60))
    worst =
      List.filled_by(@hours, hour => value_cell(@worst_in_hour(measure, hour), prevailing[hour]))
    limit = ["≥1500", "≥400", "≤30", "≤40"][measure]
    rows.push(
      (title, "{bands(prevailing.map(value => value_cell(value, value)), hour_width)} {limit}")
    )
    rows.push((" at worst", bands(worst, hour_width)))
  }

  unmarked = if @has_mistakes() { "?" } else { "─" }
  marks =
    List.filled_by(@hours, hour => Cell { fill: if @is_crossed(hour) { "X" } else { unmarked } })
  rows + [("Limits", bands(marks, hour_width))]
}

test "the chart shows the model's figures and marks, each under its hour" (
  sample: Sample,
  is_wide: Bool,
) {
  (expected, columns) = (sample.model(), if is_wide { 200 } else { 80 })
  lines = screen(expected, "", columns)
  axis_row = lines.find_where(line => line.starts_with("UTC")) else panic("no chart")

  // The titles take 11 columns, the limits 7 and the scrollbar 1.
  hour_width = (columns - 19) / expected.hours
  drawn = lines[axis_row - 1..axis_row + 11].map(
    line => Text(
      line.char_list().first_items(columns - 1).map(char => "{char}").join("").trim_end()
    )
  )
  expect drawn[..1] + drawn[2..]
    == expected.chart(hour_width).map(((title, row)) => Text("{title.pad_end(11)}{row}".trim_end()))

  // Where an hour has two columns, only the even hours have a label.
  var axis = "UTC".pad_end(11)
  for hour in 0..expected.hours {
    has_label = hour_width > 2 or (expected.first_hour + hour) % 2 == 0
    axis.add((if has_label { expected.hour(hour * 60) } else { "" }).pad_end(hour_width))
  }

  expect drawn[1] == axis.trim_end()
  expect lines[axis_row - 2].contains("Within limits")
    == (not expected.has_mistakes() and expected.crossings().is_empty())
}

fn marked(value: Value) -> Text { "{value.short}{if value.is_too_bad { "!" } else { "" }}" }

fn Model.hour_row(self, hour: Int) -> Text {
  minute = hour * 60
  wind = @deciding(minute, said => said.wind is not none).wind else panic("it's stated")
  var words: List<Text> = [@day(minute)[..3], @hour(minute)]
  for measure in 0..model.measures { words.push(marked(@prevailing(measure, minute))) }
  words.push("{wind.code[..3]} │")
  for measure in 0..model.measures { words.push(marked(@worst_in_hour(measure, hour))) }
  (words + @weather_in_hour(hour)).join(" ")
}

test "the list of hours shows the model's figures for every hour, and no more" (sample: Sample) {
  expected = sample.model()
  lines = screen(expected, "\t", 100)
  headings = lines.find_where(line => line.starts_with("UTC")) else panic("no list")
  expect lines[headings + 1..lines.size - 1]
      .filter(line => not line.is_blank())
      .map(line => line.words().list().join(" "))
    == List.filled_by(expected.hours, hour => expected.hour_row(hour))
}

fn Model.clock(self, minute: Int) -> Text { "{@hour(minute)}:{minute.floor_mod(60).zero_pad(2)}" }

fn Model.time(self, minute: Int) -> Text { "{@day(minute)} {@clock(minute)}" }

fn Model.stretch(self, start: Int, end: Int) -> Text {
  var length = List<Text>()
  if end - start >= 60 { length.push(((end - start) / 60).with_noun("hour", "hours")) }
  if (end - start) % 60 > 0 {
    length.push(((end - start) % 60).with_noun("minute", "minutes"))
  }

  "{@time(start)} to {if @day(start) == @day(end) { @clock(end) } else { @time(end) }} ({length.join(" ")})"
}

fn paragraph(heading: Str, said: Elements) -> Text {
  var text = "{heading}:\n"
  if said.wind is some(wind) { text.add("  Wind {wind.words()}.\n") }
  if said.sight is some(sight) { text.add("  Visibility {sight.value.words}.\n") }
  if said.weather is some(weather) { text.add("  {weather.words}.\n") }
  if said.sky is some(sky) { text.add("  {sky.words()}.\n") }
  if said.shear is some(shear) { text.add("  {shear.words}.\n") }
  text
}

fn Model.comparison(self) -> Text {
  var lines = ""
  for crossing in @crossings() {
    limit = ["below 1500 m", "below 400 ft", "above 30 kt", "above 40 kt"][crossing.measure]
    cause = (crossing.cause?.title else "prevailing").lower_ascii()
    figure = "{titles[crossing.measure].lower_ascii()} {crossing.value.words}"
    lines.add("  {@stretch(crossing.start, crossing.end)}: {figure}, {limit} ({cause}).\n")
  }

  match (@has_mistakes(), lines.is_empty()) {
    (false, true) => "Within limits for the whole validity.\n"
    (false, false) => "Crosses the limits:\n{lines}"
    (true, true) => "Not fully compared with the limits until the mistakes are mended.\n"
    (true, false) => "Crosses the limits at least at these times:\n{lines}"
  }
}

// Returns all of the reading that follows its problems and the forecast's title.
fn Model.reading(self) -> Text {
  var paragraphs: List<Text> = [
    "  Issued {@day(-60)} {@today().year} at {@clock(-60)}.\n  Valid {@stretch(0, @hours * 60)}.\n  All times are UTC.\n",
    paragraph("From {@time(0)}", @opening),
  ]
  for step in @steps {
    time = if step.way is :at_once {
      " at {@time(step.start)}"
    } else {
      ", {@stretch(step.start, step.end)}"
    }

    paragraphs.push(paragraph("{step.way.title}{time}", step.said))
  }

  paragraphs.push(
    "Limits:\n  Visibility at least 1500 m.\n  Ceiling at least 400 ft.\n  Wind at most 30 kt.\n  Gust at most 40 kt.\n"
  )
  (paragraphs + [@comparison()]).join("\n")
}

test "the saved file has the code and the model's reading of it" (sample: Sample) {
  expected = sample.model()
  _ = screen(expected, ctrl_s)
  (top, reading) = io.read_text("egll.taf").cut_text("Forecast for EGLL:\n")
  expect top.starts_with("{expected.code()}\n\n--- Plain-language reading")
  expect top.contains(" ---\n\nDRAFT WITH MISTAKES.") == expected.has_mistakes()
  expect reading == expected.reading()
}
