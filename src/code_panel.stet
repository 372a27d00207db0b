// The code as it's typed, with its changes and problems in color.
import time
import extra/term_ui as ui
import extra/tui { Frame, Run, Style, StyledRange }
import ./app { App }
import ./explanation
import ./groups
import ./styles

const example = "TAF EGLL 091700Z 0918/1018 24010KT 9999 SCT030"

pub fn show(edit app: App) {
  ui.control("code", height: :fill, has_focus => ui.with_size((columns, _) => {
    ui.on_event(event => app.handle_event(event, columns, time.date(Clock.now())))
    ui.canvas((edit frame) => draw_code(edit frame, app, has_focus))
  }))
}

// The caret's row stays in the middle, where there's enough text on each side of it.
fn draw_code(edit frame: Frame, app: App, has_focus: Bool) {
  size = app.editor.text().size
  hint: List<Run> = if size == 0 { [Run { text: example, style: styles.muted }] } else { [] }
  most_rows = size + example.size
  (rows, (column, row)) = app.editor.visible_rows(frame.columns, most_rows, code_styles(app), hint)
  top = max(min(row - frame.rows / 2, rows.size - frame.rows), 0)
  for index in top..min(rows.size, top + frame.rows) { frame.put_row(0, index - top, rows[index]) }
  if has_focus { frame.cursor = (column, row - top) }
}

// A later range wins, so mistakes come last.
fn code_styles(app: App) -> List<StyledRange> {
  draft = app.assessed.draft
  var ranges = draft.entries.map(entry => styled(entry.heading_span, styles.change))
  if explanation.token_at(draft, app.caret()) is some(token) {
    ranges.push(styled(token.span, styles.strong))
  }

  for problem in draft.problems.sorted_by(problem => problem.severity is :mistake) {
    ranges.push(styled(problem.span, Style {
      ..styles.of_severity(problem.severity),
      underline: true,
    }))
  }

  ranges
}

fn styled(span: groups.Span, style: Style) -> StyledRange {
  StyledRange { start: span.start, end: span.end, style }
}
