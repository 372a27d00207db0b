// The lower half of the screen. The caret stays in the code, and Page Up and Page Down scroll here.
import extra/term_ui as ui
import extra/tui { Run, Style }
import ./app { App, Pane }
import ./assessment { Assessment }
import ./chart
import ./explanation
import ./reading
import ./styles
import ./timetable

const help: Str = embed "help.txt"
const scrollbar_width = 1

pub fn titles(shown: Pane) -> List<Run> {
  Pane.all.map(pane => Run {
    text: " {pane.title} ",
    style: if pane == shown { Style { reverse: true } } else { styles.muted },
  })
}

pub fn show(app: App) {
  match app.pane {
    :chart => chart_pane(app.assessed, app.caret())
    :hours => hours_pane(app.assessed, app.has_short_list)
    :reading => outline("reading", reading.lines(app.assessed))
    :help => outline("help", help.lines().map(line => Text(line)))
  }
}

fn why_no_hours(assessed: Assessment) -> Text {
  if assessed.draft.absence is not none { return "With CNL or NIL, there are no hours." }
  "The hours appear once the header and the opening conditions are complete."
}

// Below the chart are the problems and the crossings, in words.
fn chart_pane(assessed: Assessment, caret: Size) {
  ui.with_size((columns, _) => ui.scroll("chart", takes_focus: false, () => {
    if assessed.hours.is_empty() {
      ui.text(why_no_hours(assessed), style: styles.muted)
    } else {
      highlighted = explanation.entry_at(assessed.draft, caret)?.change.period
      for line in take chart.lines(assessed, max(columns - scrollbar_width, 0), highlighted) {
        ui.styled_text(line, wraps: false)
      }
    }

    ui.label("")
    for problem in assessed.draft.problems {
      ui.text(reading.problem_text(problem), style: styles.of_severity(problem.severity))
    }

    for crossing in assessed.crossings { ui.text(reading.crossing_text(crossing, assessed.limits)) }
  }))
}

fn hours_pane(assessed: Assessment, is_short: Bool) {
  widths = timetable.Widths(assessed.hours, assessed.limits)
  for heading in timetable.headings(widths) { ui.label(heading, style: styles.strong) }
  if assessed.hours.is_empty() { ui.text(why_no_hours(assessed), style: styles.muted) }
  if is_short and assessed.hours.last() is some(last) {
    // With a name of its own, it doesn't begin where the full list was scrolled to.
    kept = timetable.short_list(assessed.hours)
    ui.scroll_list("short hours", kept.size + 1, takes_focus: false, line => {
      if kept.get(line) is some(index) {
        hour_line(assessed, index, widths)
      } else {
        ui.styled_text(timetable.closing_row(last.period.end), wraps: false)
      }
    })
  } else {
    ui.scroll_list("hours", assessed.hours.size, takes_focus: false, index => {
      hour_line(assessed, index, widths)
    })
  }
}

fn hour_line(assessed: Assessment, index: Size, widths: timetable.Widths) {
  ui.styled_text(timetable.row(assessed.hours[index], assessed.limits, widths), wraps: false)
}

// A line that isn't indented is a heading.
fn outline(name: Str, lines: [Text]) {
  ui.scroll_list(name, lines.size, takes_focus: false, index => {
    line = lines[index]
    ui.text(line, style: if line.starts_with(" ") { styles.plain } else { styles.strong })
  })
}
