// The two dialogs, which ask before her work or a colleague's is lost.
import extra/term_ui as ui
import ./app { App, Files }

pub fn show(edit app: App, files: Files) {
  match app.question {
    some(:quit_unsaved) => quit_dialog(edit app, files)
    some(:overwrite) => overwrite_dialog(edit app, files)
    none => {}
  }
}

pub fn ask_to_quit(edit app: App) {
  if app.has_unsaved_changes() { app.question = :quit_unsaved } else { ui.quit() }
}

fn quit_dialog(edit app: App, files: Files) {
  ui.dialog("quit", "Save your changes before quitting?", () => {
    if ui.is_pressed(:char('y'), help: "save") or ui.is_pressed(:char('Y')) {
      if app.save_before_quitting(files) { ui.quit() }
    }

    // She may have hit Ctrl-Q for Ctrl-W and be typing on, so no letter discards.
    if ui.is_pressed(:char('d'), mods: :ctrl, help: "discard") { ui.quit() }
    way_back(edit app)
  })
}

// This question comes unasked while she may be typing on, so its key is one that the editor lacks.
fn overwrite_dialog(edit app: App, files: Files) {
  ui.dialog("overwrite", "Someone else has changed this file", () => {
    if ui.is_pressed(:char('o'), mods: :ctrl, help: "overwrite their version") {
      _ = app.save(files, is_forced: true)
    }

    way_back(edit app)
  })
}

// Ctrl-C and Ctrl-Z have to be taken here, or they'd end or suspend the program with work unsaved.
fn way_back(edit app: App) {
  if ui.is_pressed(:escape, help: "go back")
      or ui.is_pressed(:char('c'), mods: :ctrl)
      or ui.is_pressed(:char('z'), mods: :ctrl) {
    app.question = none
  }

  ui.key_help()
}
