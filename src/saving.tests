// Saves and quits by the keys, on a fake disk.
import system { FakeDisk }
import ./editing { Editing, wide }
import ./keystrokes {
  backspace, ctrl_c, ctrl_d, ctrl_g, ctrl_k, ctrl_o, ctrl_q, ctrl_r, ctrl_s, ctrl_w, ctrl_y, ctrl_z,
  escape, f1, f2, left, page_down, up,
}
import ./samples { fair_on_31st, fair_on_9th, low_cloud, one_limit }

with Fs, Disk, FileInfo, FileControl = FakeDisk.new()

const fog = " TEMPO 1002/1004 0200 FG"
const mist = " TEMPO 1002/1004 2000 BR"

fn saved_code() -> Text? {
  document.load("egll.taf").map(text => document.parse(text).code)
}

fn Editing.expect_unsaved(edit self) {
  expect @press("").contains("(not saved)")
  expect @press(ctrl_q).contains("Save your changes") and not @session.has_quit()
  _ = @press(escape)
}

fn Editing.expect_quits_at_once(edit self) {
  expect not @press("").contains("(not saved)") and not @session.has_quit()
  _ = @press(ctrl_q)
  expect @session.has_quit()
}

// Saving, and saves that are refused or fail.

test "Ctrl-S saves the code with the reading of that code" {
  var screen = Editing(fair_on_31st)
  expect screen.press("").contains("egll.taf (not saved)")
  expect screen.press(" tempo 0102/0104 0800{ctrl_s}").contains("Saved, with its reading.")
  expect saved_code() == "{fair_on_31st} TEMPO 0102/0104 0800"
  expect io.read_text("egll.taf").contains("visibility 800 m, below 1500 m")
  expect not screen.press(left).contains("aved")
  expect screen.press("x{ctrl_s}").contains("marked as a draft with mistakes")
}

test "a file whose lines end in a lone CR opens with nothing to save, and is saved with LF" {
  io.save("egll.taf", "{fair_on_9th}\rTEMPO 1002/1004 0200 FG\r")
  var screen = Editing(desk: one_limit)
  lines = screen.lines("")
  expect lines[1].starts_with("│{fair_on_9th} ")
    and lines[2].starts_with("│TEMPO 1002/1004 0200 FG ")
  expect screen.press("").contains("Crosses limits")
    and not screen.press("").contains("(not saved)")

  _ = screen.press(ctrl_s)
  saved = io.read_text("egll.taf")
  expect saved.starts_with("{fair_on_9th}\nTEMPO 1002/1004 0200 FG\n\n--- ") and not saved.has('\r')
}

test "code that's cut and put back counts as saved again" {
  io.save("egll.taf", fair_on_9th)
  var screen = Editing(desk: one_limit)
  expect screen.press("{left.repeat(" 9999 SCT030".size)}{ctrl_k}").contains("(not saved)")
  expect screen.app.editor.text() == "TAF EGLL 091700Z 0918/1018 24010KT"
  expect not screen.press(ctrl_y).contains("(not saved)")
  expect screen.app.editor.text() == fair_on_9th
}

test "a save that fails says so, and doesn't quit" {
  var screen = Editing(fair_on_31st)
  Fs.free_bytes = 0
  expect screen.press("{ctrl_q}y").contains("Not saved: ")
  expect not screen.session.has_quit() and screen.app.has_unsaved_changes()
}

test "a colleague's version is replaced only when she says so" {
  var screen = Editing(fair_on_31st)
  io.save("egll.taf", "THEIRS")
  expect screen.press("{ctrl_q}y").contains("Someone else has changed this file")
  _ = screen.press(escape)
  expect saved_code() == "THEIRS" and not screen.session.has_quit()
  _ = screen.press("{ctrl_s}{ctrl_o}")
  expect saved_code() == fair_on_31st
}

test "after a save that's refused, quitting asks until a save succeeds" {
  io.save("egll.taf", fair_on_9th)
  var hers = Editing(desk: one_limit), theirs = Editing(desk: one_limit)
  _ = hers.press("{fog}{ctrl_s}")
  _ = theirs.press("={ctrl_s}{ctrl_o}")
  expect hers.press(ctrl_s).contains("Someone else has changed this file")
  _ = hers.press(escape)
  hers.expect_unsaved()

  _ = hers.press("{ctrl_s}{ctrl_o}")
  expect saved_code() == "{fair_on_9th}{fog}"
  hers.expect_quits_at_once()
}

test "after a save that fails, quitting asks until a save succeeds, even after an undo" {
  io.make_folders("d")
  var screen = Editing(desk: one_limit, path: "d/f.taf")
  _ = screen.press("{fair_on_9th}{ctrl_s}")
  io.remove_tree("d")
  expect screen.press(ctrl_s).contains("Not saved: ")
  screen.expect_unsaved()

  _ = screen.press("={ctrl_z}")
  expect screen.app.editor.text() == fair_on_9th
  screen.expect_unsaved()

  io.make_folders("d")
  expect screen.press(ctrl_s).contains("Saved, with its reading.")
  screen.expect_quits_at_once()
}

// Quitting, and the keys that answer each question.

test "quitting asks first if there are changes" {
  var screen = Editing(fair_on_31st)
  expect screen.press(each(ctrl_q, ctrl_c)).contains("Save your changes")
  expect not screen.press(each(escape, ctrl_c)).contains("Save your changes")
  expect not screen.session.has_quit()

  (answer, expected) = each<(Str, Str?)>(("y", fair_on_31st), (ctrl_d, none))
  _ = screen.press("{ctrl_q}{answer}")
  expect screen.session.has_quit() and saved_code() == expected
}

test "typing on after Ctrl-S doesn't replace a colleague's version" {
  var screen = Editing(fair_on_31st)
  io.save("egll.taf", "THEIRS")
  _ = screen.press("{ctrl_s} tempo 0102/0104 ra")
  expect saved_code() == "THEIRS"
}

// She can't know that Ctrl-S will ask anything, so her next keys may be meant for the code.
test "no key that's meant for the code answers a question that she didn't expect" {
  var keys = List.filled_by(95, index => "{Char(u8(' ' + index))}")
  keys.extend(["\r", "\t", ctrl_k, ctrl_w, ctrl_y, "\x1b[200~r\x1b[201~"])
  keys.extend([left, up, backspace, ctrl_g, ctrl_r, ctrl_s, ctrl_z])

  var screen = Editing(fair_on_31st)
  io.save("egll.taf", "THEIRS")
  _ = screen.press("{ctrl_s}{each(keys)}")
  expect saved_code() == "THEIRS" and not screen.session.has_quit()
}

test "typing on after Ctrl-Q doesn't discard her work, and Ctrl-D does" {
  io.save("egll.taf", fair_on_9th)
  var screen = Editing(desk: one_limit)
  asked = screen.press("{fog}{ctrl_q}BKN008")
  expect not screen.session.has_quit()
  expect asked.contains("Save your changes") and asked.contains("ctrl+d discard")
  expect not screen.press(escape).contains("Save your changes")
  expect screen.app.editor.text() == "{fair_on_9th}{fog}"

  _ = screen.press("{ctrl_q}{ctrl_d}")
  expect screen.session.has_quit() and io.read_text("egll.taf") == fair_on_9th
}

// A question can come from a slip of the finger, so any key at all may follow it.
test "at any question, no key but Ctrl-D ends the program with her work unsaved" {
  var keys = List.filled_by(128, byte => "{Char(u8(byte))}")
  keys.extend([left, up, page_down, f1, f2, "\x1b[3~", "\x1bn", "é", "\x1b[200~n{ctrl_d}\x1b[201~"])

  var screen = Editing(fair_on_31st)
  (question, key) = (each(Question.all), each(keys))
  screen.app.question = question
  _ = screen.press(key)
  expect screen.app.editor.text() == fair_on_31st
  expect (screen.session.has_quit() and saved_code() != fair_on_31st)
    == (question is :quit_unsaved and key == ctrl_d)
}

// A Ctrl-Z that the view doesn't take suspends the program.
test "Ctrl-Z takes back the question about quitting" {
  var screen = Editing(fair_on_31st)
  expect not screen.press("{ctrl_q}{ctrl_z}").contains("Save your changes")
  expect screen.app.editor.text() == fair_on_31st
}

// The library ends the program at the one and suspends it at the other.
test "every question takes both Ctrl-C and Ctrl-Z" {
  var screen = Editing(fair_on_31st)
  screen.app.question = each(Question.all)
  _ = screen.press(each(ctrl_c, ctrl_z))
  expect screen.app.question is none and not screen.session.has_quit()
  expect screen.app.editor.text() == fair_on_31st and saved_code() is none
}

type Act =
  | type_a_letter
  | erase
  | undo
  | save
  | quit
  | interrupt
  | yes
  | no
  | discard
  | replace
  | go_back
  | fill_disk
  | free_disk
  | colleague_saves

// Each act draws the screen, so thousands of them take too long.
type Acts = List<Act> where it.size <= 40

// Drawn acts seldom save twice, so most runs begin with a save, a drawn act and another save.
test "whatever happens, work is lost or replaced only when she says so" (
  between_saves: Act?,
  later: Acts,
) {
  acts = if between_saves is some(act) { [Act.save, act, Act.save] + later } else { later }
  var screen = Editing(fair_on_31st)

  // What her last save left in the file, if it succeeded, and what a colleague has saved since.
  var hers: Text? = "", theirs: Text? = none
  for index, act in acts {
    before = screen.press("")
    match act {
      :type_a_letter => _ = screen.press("x")
      :erase => _ = screen.press(backspace)
      :undo => _ = screen.press(ctrl_z)
      :save => _ = screen.press(ctrl_s)
      :quit => _ = screen.press(ctrl_q)
      :interrupt => _ = screen.press(ctrl_c)
      :yes => _ = screen.press("y")
      :no => _ = screen.press("n")
      :discard => _ = screen.press(ctrl_d)
      :replace => _ = screen.press(ctrl_o)
      :go_back => _ = screen.press(escape)
      :fill_disk => Fs.free_bytes = 0
      :free_disk => Fs.free_bytes = 1 << 30
      :colleague_saves => {
        Fs.files["egll.taf"] = copy "THEIRS {index}".bytes
        theirs = "THEIRS {index}"
      }
    }

    asked_to_quit = before.contains("Save your changes")
    asked_to_replace = before.contains("Someone else has changed this file")
    is_replaced = act is :replace and asked_to_replace
    if is_replaced and saved_code() == screen.app.editor.text() { theirs = none }
    if theirs is some(code) { expect saved_code() == code }

    after = screen.press("")
    if is_replaced
        or (act is :yes and asked_to_quit)
        or (act is :save and not asked_to_quit and not asked_to_replace) {
      hers = if after.contains("\nSaved, ") { saved_code() } else { none }
      expect hers is none or hers == screen.app.editor.text()
    }

    is_safe = hers == screen.app.editor.text()
    expect after.contains("(not saved)") != is_safe
    if screen.session.has_quit() {
      expect is_safe or (act is :discard and asked_to_quit)
      return
    }
  }
}

// The desk's file, which each save reads again.

test "each save uses the desk's file as it is then, and so does the screen" {
  var screen = Editing(low_cloud, "ceiling 400 ft", wide)
  expect screen.screen_and_file().all(text => text.contains("Within limits"))

  io.save("limits.txt", "ceiling 600 ft")
  for text in screen.screen_and_file() {
    expect text.contains("(24 hours): ceiling 500 ft, below 600 ft")
    expect text.count(", below ") == 1 and not text.contains("Within limits")
  }

  io.save("limits.txt", "ceiling high")
  io.remove("egll.taf")
  for text in screen.screen_and_file() {
    expect text.contains("line 1 of the limits") and not text.contains("Within limits")
  }

  expect saved_code() == low_cloud
  io.save("limits.txt", "ceiling 400 ft")
  for text in screen.screen_and_file() {
    expect text.contains("Within limits") and not text.contains("line 1")
  }
}

// What the desk's file may be. With it, the screen and the reading of `low_cloud` each say this.
table DeskState | on_screen: Str               | in_reading: Str {
  lenient       | "Within limits"              | "Within limits"
  strict        | "Crosses limits"             | "ceiling 500 ft, below 600 ft"
  strict_here   | "Crosses limits"             | "ceiling 500 ft, below 700 ft"
  empty         | "No limits for this airport" | "has none for this airport"
  bad_line      | "line 2 of the limits"       | "line 2 of the limits"
  not_text      | "can't read the limits"      | "can't read the limits"
  missing       | "no such file"               | "no such file"
  folder        | "can't read the limits"      | "can't read the limits"
}

fn DeskState.put_in_place(self) {
  io.remove("limits.txt")
  match self {
    :lenient => io.save("limits.txt", "ceiling 400 ft")
    :strict => io.save("limits.txt", "ceiling 600 ft")
    :strict_here => io.save("limits.txt", "ceiling 400 ft\n[EGLL]\nceiling 700 ft")
    :empty => io.save("limits.txt", "")
    :bad_line => io.save("limits.txt", "ceiling 400 ft\nwind high")
    :not_text => io.save("limits.txt", [0xff, 0xfe])
    :missing => {}
    :folder => io.make_folders("limits.txt")
  }
}

test "trouble with the desk's file is told even if the draft has mistakes, and marks no hour" {
  var screen = Editing("{low_cloud} OVC001 X", size: wide)
  DeskState.bad_line.put_in_place()
  for text in screen.screen_and_file() {
    expect text.contains("line 2 of the limits") and not text.contains(", below ")
  }
}

// An overwrite has the desk change its file again while the question is on the screen.
type DeskAct = desk_writes(DeskState) | edit_code | next_view | save | overwrite(DeskState)
type DeskActs = List<DeskAct> where it.size <= 20

test "whatever becomes of the desk's file, each way of saving saves, and uses it as it is then" (
  acts: DeskActs,
  last: DeskState,
) {
  var screen = Editing(low_cloud, "ceiling 400 ft", wide)
  var on_disk = DeskState.lenient, in_use = DeskState.lenient
  for act in acts {
    if act is :desk_writes(file) | :overwrite(file) {
      if act is :overwrite(_) {
        io.save("egll.taf", "THEIRS")
        expect screen.press(ctrl_s).contains("Someone else has changed this file")
      }

      file.put_in_place()
      on_disk = file
    }

    _ = screen.press(match act {
      :desk_writes(_) => ""
      :edit_code => " "
      :next_view => "\t"
      :save => ctrl_s
      :overwrite(_) => ctrl_o
    })

    if act is :save | :overwrite(_) {
      in_use = on_disk
      expect_saved_with(in_use, screen.app.editor.text())
    }

    shown = screen.press("")
    expect shown.contains(in_use.on_screen)
    expect shown.contains("Within limits") == (in_use is :lenient)
  }

  last.put_in_place()
  seen = screen.press(" ")
  shown = screen.press("{ctrl_q}y")
  expect_saved_with(last, screen.app.editor.text())

  // She leaves having seen the verdict that's saved, unless nothing was compared before or since.
  if not screen.session.has_quit() {
    expect last != in_use and shown.contains(last.on_screen)
    screen.expect_quits_at_once()
  } else {
    expect seen.contains(last.on_screen) or [seen, shown].all(text => text.contains("No limits"))
  }
}

fn expect_saved_with(desk: DeskState, code: Str) {
  file = io.read_text("egll.taf")
  expect saved_code() == code and file.contains(desk.in_reading)
  expect file.contains("Within limits") == (desk is :lenient)
}

test "saving to quit stays open if the limits have changed or can't be used, and says why" {
  (desk, verdict, why) = each(
    ("visibility 3000 m", "Crosses limits", "this airport's limits have changed"),
    ("visibility high", "line 1 of the limits", "the desk's file can't be used"),
  )
  io.save("egll.taf", fair_on_9th)
  var screen = Editing(desk: one_limit)
  expect screen.press(mist).contains("Within limits")
  io.save("limits.txt", desk)
  shown = screen.press("{ctrl_q}y")
  expect saved_code() == "{fair_on_9th}{mist}" and not screen.session.has_quit()
  expect shown.contains(verdict) and not shown.contains("Within limits")
  expect shown.trim_end().ends_with("\nSaved, but still open because {why}.")
  screen.expect_quits_at_once()
}

test "saving to quit stays open if the desk has only swapped two runways" {
  io.save("egll.taf", fair_on_9th)
  var screen = Editing(desk: "tailwind 10 kt\n[EGLL]\nrunway 09 090\nrunway 27 270")
  _ = screen.press("=")
  io.save("limits.txt", "tailwind 10 kt\n[EGLL]\nrunway 27 270\nrunway 09 090")
  shown = screen.press("{ctrl_q}y")
  expect saved_code() == "{fair_on_9th}=" and not screen.session.has_quit()
  expect shown.contains("Within limits")
  expect shown.contains("Saved, but still open because this airport's limits have changed.")
}

test "saving to quit quits if only another airport's limits have changed" {
  io.save("egll.taf", fair_on_9th)
  var screen = Editing(desk: one_limit)
  _ = screen.press(mist)
  io.save("limits.txt", "visibility 1500 m\n[KJFK]\nceiling 200 ft")
  _ = screen.press("{ctrl_q}y")
  expect saved_code() == "{fair_on_9th}{mist}" and screen.session.has_quit()
}

// Files with the same number give EGLL the same limits, and 0 is none at all.
const desks: List<(Text, Int)> = [
  ("visibility 1500 m", 1),
  ("# As before\nVISIBILITY 1500 M\n[KJFK]\nceiling 200 ft", 1),
  ("visibility 800 m\n[EGLL]\nvisibility 1500 m", 1),
  ("visibility 1600 m", 2),
  ("visibility 1500 m\n[EGLL]\nvisibility 3000 m", 3),
  ("visibility 1500 m\navoid BR", 4),
  ("visibility 1500 m\ntailwind 5 kt", 5),
  ("visibility 1500 m\ntailwind 5 kt\n[EGLL]\nrunway 27 270", 6),
  ("visibility 1500 m\ntailwind 5 kt\n[EGLL]\nrunway 27 090", 7),
  ("", 0),
  ("[KJFK]\nceiling 200 ft", 0),
  ("visibility high", 0),
  ("ceiling high", 0),
]

test "from any desk's file to any other, Y stays just for new limits or new trouble" {
  run_as_written()
  (before, after) = (each(desks), each(desks))
  var screen = Editing(desk: one_limit)
  io.save("limits.txt", before.0)
  _ = screen.press("{fair_on_9th}{ctrl_s}{mist}")
  io.save("limits.txt", after.0)
  shown = screen.press("{ctrl_q}y")
  expect saved_code() == "{fair_on_9th}{mist}"

  stays = before.1 != after.1 or (after.0.ends_with("high") and not before.0.ends_with("high"))
  expect screen.session.has_quit() != stays and shown.contains("still open because") == stays
  if stays { screen.expect_quits_at_once() }
}
