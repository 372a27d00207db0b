// Lays out the screen, from the code at the top to the keys at the bottom.
import extra/term_ui as ui
import ./app { App, Files }
import ./assessment { Assessment }
import ./calendar
import ./caret
import ./chart
import ./code_panel
import ./panes
import ./questions
import ./reading
import ./shortcuts
import ./styles
import ./summary

// On 24 rows the code gets five lines, which leaves just enough for the chart. It gets a third of
// any further rows, and gives up a line for each row that's added to the chart.
fn code_lines(screen_rows: Size, assessed: Assessment) -> Size {
  max(5 + (screen_rows - 24) / 3 - chart.extra_rows(assessed.limits).size, 1)
}

pub fn show(edit app: App, files: Files) {
  ui.with_size((_, rows) => {
    ui.panel(
      title(app, files.forecast),
      height: :fixed(code_lines(rows, app.assessed) + 2),
      () => code_panel.show(edit app),
    )
    ui.column(height: :fixed(3), padding: (1, 0), () => caret.show(app))
    ui.row(() => {
      ui.styled_text(panes.titles(app.pane), wraps: false, width: :fill)
      ui.styled_text(summary.runs(app.assessed), wraps: false)
    })

    if reading.trouble_text(app.assessed) is some(trouble) { ui.text(trouble, style: styles.bad) }
    panes.show(app)
    bottom_line(app)
  })

  shortcuts.handle(edit app, files)
  questions.show(edit app, files)
}

fn bottom_line(app: App) {
  notice = app.notice else return ui.key_help()
  ui.text(notice.text, style: if notice.is_warning { styles.bad } else { styles.good })
}

// The code has no month, so the one that's assumed is always in sight.
fn title(app: App, path: Path) -> Text {
  shown_path = path.display()
  name = shown_path.cut_last('/').1 else shown_path[..]
  state = if app.has_unsaved_changes() { " (not saved)" } else { "" }
  date = app.assessed.draft.issue_date else return "{name}{state}"
  "{name}{state}, issued {date.day} {calendar.month_text(date.year_month())}"
}
