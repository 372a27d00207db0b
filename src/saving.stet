// The rules of saving. This is the only part of app that uses files.
part of app

pub data Files { forecast: Path, desk: Path }

// What a dialog is asking.
pub type Question = quit_unsaved | overwrite

// The outcome of a save, which is shown until the next key.
pub data Notice { text: Text, is_warning: Bool = false }

// The forecast's file as it was last read or written.
type LastSave {
  // It's none if there was no file.
  file_text: Text?,
  code: Text,
  issue_date: Date?,
  // After a save that was refused or failed, the file may not hold even this code.
  has_failed_since: Bool = false,
}

fn LastSave.of_opened(take file_text: Text?) -> LastSave {
  found = document.parse(file_text else "")
  LastSave { file_text, code: found.code, issue_date: found.issue_date }
}

pub fn App.has_unsaved_changes(self) -> Bool {
  @last_save.has_failed_since or @editor.text() != @last_save.code
}

// Saves the code with its reading against the desk's file as it is now, and returns whether that
// worked. She's told by a notice, or else asked whether to overwrite a colleague's version.
pub fn App.save(edit self, files: Files, is_forced: Bool = false) -> Bool {
  @question = none
  @use_desk_file(desk_file.reload(files.desk))
  text = @text_to_save()
  {
    if is_forced {
      document.overwrite(files.forecast, text)
    } else {
      document.save(files.forecast, text, @last_save.file_text)
    }
  } catch e {
    @last_save.has_failed_since = true
    match e {
      document.ChangedElsewhere(_) => @question = :overwrite
      io.Error(error) => @notice = Notice { text: "Not saved: {error}", is_warning: true }
    }

    return false
  }

  @last_save = LastSave {
    file_text: text,
    code: @editor.text(),
    issue_date: @assessed.draft.issue_date,
  }

  @notice = Notice {
    text: if @assessed.verdict is :has_mistakes {
      "Saved, and marked as a draft with mistakes."
    } else {
      "Saved, with its reading."
    },
  }

  true
}

// Saves, and returns whether the program may quit. A save reads the desk's file again, so it can
// write a verdict that she hasn't seen.
pub fn App.save_before_quitting(edit self, files: Files) -> Bool {
  (seen_limits, was_usable) = (@assessed.limits, @assessed.desk_trouble is none)
  if not @save(files) { return false }

  why = if was_usable and @assessed.desk_trouble is not none {
    "the desk's file can't be used"
  } else if @assessed.limits != seen_limits {
    "this airport's limits have changed"
  } else {
    return true
  }

  @notice = Notice { text: "Saved, but still open because {why}.", is_warning: true }
  false
}

fn App.use_desk_file(edit self, take desk: DeskFile) {
  claim identical(@desk, old desk)

  @assessed = assessment.assess(draft.read(@editor.text(), @dating), desk)
  @desk = desk
}

fn App.text_to_save(self) -> Text { document.contents(@editor.text(), @assessed) }
