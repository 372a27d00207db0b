// The keys that don't edit the code. App.handle_event has those that do.
import extra/term_ui as ui
import ./app { App, Files }
import ./questions

pub fn handle(edit app: App, files: Files) {
  ui.intercept_keys(_ => {
    app.notice = none
    false
  })

  if ui.is_pressed(:char('s'), mods: :ctrl, help: "save") { _ = app.save(files) }
  if ui.is_pressed(:char('q'), mods: :ctrl, help: "quit") { questions.ask_to_quit(edit app) }
  if ui.is_pressed(:char('c'), mods: :ctrl) { questions.ask_to_quit(edit app) }
  if ui.is_pressed(:tab, help: "next view") { app.pane = app.pane.step(1) }
  if ui.is_pressed(:tab, mods: :shift) { app.pane = app.pane.step(-1) }
  if ui.is_pressed(:char('g'), mods: :ctrl, help: "next problem") { app.go_to_next_problem() }
  if ui.is_pressed(:function(1), help: "help") { app.pane = :help }
  if ui.is_pressed(:function(2)) { app.switch_list() }
}
