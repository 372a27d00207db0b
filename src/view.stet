// What the screen shows, and what each key does.
import time
import extra/term_ui as ui
import extra/tui { Frame, Run, Style, StyledRange }
import ./app { App, Files }
import ./assessment { Assessment }
import ./calendar
import ./chart
import ./explanation
import ./groups
import ./panes
import ./questions
import ./reading
import ./shortcuts
import ./styles
import ./wording

const example = "TAF EGLL 091700Z 0918/1018 24010KT 9999 SCT030"

// On 24 rows the code gets five lines, which leaves just enough for the chart. It gets a third of
// any further rows, and gives up a line for each row that's added to the chart.
fn code_lines(screen_rows: Size, assessed: Assessment) -> Size {
  max(5 + (screen_rows - 24) / 3 - chart.extra_rows(assessed.limits), 1)
}

pub fn show(edit app: App, files: Files) {
  ui.with_size((_, rows) => {
    ui.panel(
      title(app, files.forecast),
      height: :fixed(code_lines(rows, app.assessed) + 2),
      () => code_editor(edit app),
    )
    ui.column(height: :fixed(3), padding: (1, 0), () => at_caret(app))
    ui.row(() => {
      ui.styled_text(panes.titles(app.pane), wraps: false, width: :fill)
      ui.styled_text(summary(app.assessed), wraps: false)
    })

    if reading.trouble_text(app.assessed) is some(trouble) { ui.text(trouble, style: styles.bad) }
    panes.show(app)
    bottom_line(app)
  })

  shortcuts.handle(edit app, files)
  questions.show(edit app, files)
}

fn bottom_line(app: App) {
  notice = app.notice else return ui.key_help()
  ui.text(notice.text, style: if notice.is_warning { styles.bad } else { styles.good })
}

// The code has no month, so the one that's assumed is always in sight.
fn title(app: App, path: Path) -> Text {
  shown_path = path.display()
  name = shown_path.cut_last('/').1 else shown_path[..]
  state = if app.has_unsaved_changes() { " (not saved)" } else { "" }
  date = app.assessed.draft.issue_date else return "{name}{state}"
  "{name}{state}, issued {date.day} {calendar.month_text(date.year_month())}"
}

fn code_editor(edit app: App) {
  ui.control("code", height: :fill, has_focus => ui.with_size((columns, _) => {
    ui.on_event(event => app.handle_event(event, columns, time.date(Clock.now())))
    ui.canvas((edit frame) => draw_code(edit frame, app, has_focus))
  }))
}

// The caret's row stays in the middle, where there's enough text on each side of it.
fn draw_code(edit frame: Frame, app: App, has_focus: Bool) {
  size = app.editor.text().size
  hint: List<Run> = if size == 0 { [Run { text: example, style: styles.muted }] } else { [] }
  most_rows = size + example.size
  (rows, (column, row)) = app.editor.visible_rows(frame.columns, most_rows, code_styles(app), hint)
  top = max(min(row - frame.rows / 2, rows.size - frame.rows), 0)
  for index in top..min(rows.size, top + frame.rows) { frame.put_row(0, index - top, rows[index]) }
  if has_focus { frame.cursor = (column, row - top) }
}

// A later range wins, so mistakes come last.
fn code_styles(app: App) -> List<StyledRange> {
  draft = app.assessed.draft
  var ranges = draft.entries.map(entry => styled(entry.heading_span, styles.change))
  if explanation.token_at(draft, app.caret()) is some(token) {
    ranges.push(styled(token.span, styles.strong))
  }

  for problem in draft.problems.sorted_by(problem => problem.severity is :mistake) {
    ranges.push(styled(problem.span, Style {
      ..styles.of_severity(problem.severity),
      underline: true,
    }))
  }

  ranges
}

fn styled(span: groups.Span, style: Style) -> StyledRange {
  StyledRange { start: span.start, end: span.end, style }
}

// What's wrong with a group takes the place of when it applies.
fn at_caret(app: App) {
  draft = app.assessed.draft
  token = explanation.token_at(draft, app.caret())
  if token is some(found) and found.group is not :invalid(_) {
    ui.styled_text([
      Run { text: "{found.code}  ", style: styles.strong },
      Run { text: explanation.meaning(draft, found) },
    ])
  }

  problems = explanation.problems_at(draft, app.caret())
  for problem in problems {
    ui.text(reading.problem_text(problem), style: styles.of_severity(problem.severity))
  }

  // A wind's runway shares its lines with when it applies, or the longest wouldn't have room.
  var details = List<Run>()
  if token?.group is some(:wind(wind)) and app.assessed.limits.landing(wind) is some(landing) {
    details.push(Run { text: "{wording.sentence(wording.landing(landing))} " })
  }

  if problems.is_empty()
      and token is some(found)
      and explanation.context(draft, found) is some(context) {
    details.push(Run { text: context, style: styles.muted })
  }

  if not details.is_empty() { ui.styled_text(details) }
}

fn summary(assessed: Assessment) -> List<Run> {
  cautions = assessed.draft.problems.count(problem => problem.severity is :caution)
  mistakes = assessed.draft.problems.size - cautions
  var runs = List<Run>()
  if cautions > 0 {
    runs.push(Run { text: "{cautions.with_noun("caution", "cautions")}  ", style: styles.doubtful })
  }

  runs.push(match assessed.verdict {
    :has_mistakes => Run { text: mistakes.with_noun("mistake", "mistakes"), style: styles.bad }
    :absent(absence) => Run { text: absence.title, style: styles.doubtful }
    :unusable_desk_file => Run { text: "No limits", style: styles.bad }
    :no_limits => Run { text: "No limits for this airport", style: styles.doubtful }
    :no_runways => Run { text: "No runways for this airport", style: styles.doubtful }
    :crosses_limits => Run { text: "Crosses limits", style: styles.bad }
    :within_limits => Run { text: "Within limits", style: styles.good }
  })

  runs
}
