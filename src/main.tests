// These tests run the real main on a fake terminal. Its clock begins on 1 March 2027.
import sockets { FakeSignals }
import system { FakeEnv, FakeLog, FakeStdin, FakeStdout }
import tasks
import unix { FakeTerminal }
import ./keystrokes { ctrl_q, ctrl_s }
import ./samples

with Env = FakeEnv { vars: Map(), arguments: ["egll.taf", "--limits", "limits.txt"] },
  Fs, Disk, FileInfo, FileControl = samples.disk_with_limits(samples.desk_text),
  Log = FakeLog.new(),
  Signals = FakeSignals.new(),
  Stdin = FakeStdin { input: [], stays_open: true },
  Stdout, Console = FakeStdout.new(),
  Terminal = FakeTerminal.new()

fn has_logged(text: Str) -> Bool { Log.lines.any(line => line.contains(text)) }

test "Ctrl-Q quits, and the terminal is put back" {
  // If the key were lost, the program would rightly keep running.
  run_as_written()
  Stdin.after(1s, ctrl_q)
  expect main() == 0 and Terminal.mode is :normal
  expect Stdout.out.contains("egll.taf")
}

test "the terminal is put back after SIGTERM" {
  run_as_written()
  Signals.after(1s, :term)
  _ = main()
  expect Terminal.mode is :normal and Signals.exit_signal == :term
}

test "it says so if there's no terminal" {
  Terminal.attached = false
  expect main() == 1 and has_logged("can't use the terminal")
}

test "it doesn't start without all of the limits" {
  run_as_written()
  Fs.files["limits.txt"] = copy "wind 30 kt\nceiling low".bytes
  expect main() == 1 and has_logged("line 2 of the limits: expected a ceiling")
  _ = Fs.files.swap_remove("limits.txt")
  expect main() == 1 and has_logged("can't read the limits")
}

test "a bad runway, list of weather or crosswind stops it at the start, with the line's number" {
  run_as_written()
  (before, line, number) = each(
    ("runway 09", "runway 37 090", 6),
    ("runway 09", "runway 18 000", 6),
    ("runway 09", "runway 18", 6),
    ("runway 09", "avoid", 6),
    ("runway 09", "avoid -RA", 6),
    ("runway 09", "avoid VCTS", 6),
    ("runway 09", "avoid TX", 6),
    ("runway 09", "crosswind 25", 6),
    ("runway 09", "runway 09 090", 7),
    ("visibility", "runway 09 090", 1),
  )
  io.save("limits.txt", samples.runway_desk_text.replace(before, "{line}\n{before}"))
  expect main() == 1 and has_logged("line {number} of the limits")
}

test "a saved forecast keeps its dates when it's opened months later" {
  run_as_written()
  Stdin.after(1s, "egll 281700z 2818/0106 24010kt cavok{ctrl_s}{ctrl_q}")
  expect main() == 0
  first = io.read_text("egll.taf")
  expect first.contains("Valid Sun 28 Feb 18:00 to Mon 1 Mar 06:00 (12 hours).")

  _ = tasks.sleep(24h * 60)
  Stdin.after(1s, "{ctrl_s}{ctrl_q}")
  expect main() == 0 and io.read_text("egll.taf") == first
}

test "a signal leaves the file alone, and prints what wasn't saved" {
  run_as_written()
  io.save("egll.taf", "TAF\nEGLL")
  Stdin.after(1s, " 0109")
  Signals.after(2s, :term)
  _ = main()
  expect Stdout.out.ends_with("TAF\nEGLL 0109\n") and io.read_text("egll.taf") == "TAF\nEGLL"
}

test "a signal prints the code after a save that failed, even with no edit" {
  run_as_written()
  io.save("egll.taf", "TAF\nEGLL")
  Fs.free_bytes = 0
  Stdin.after(1s, ctrl_s)
  Signals.after(2s, :term)
  _ = main()
  expect Stdout.out.ends_with("TAF\nEGLL\n")
}

test "the limits can't be opened as the forecast" {
  run_as_written()
  Env.arguments = ["limits.txt", "--limits", "limits.txt"]
  expect main() == 1 and has_logged("the same file")
}

test "a file that isn't text is left alone" {
  run_as_written()
  Fs.files["egll.taf"] = [0xff, 0xfe]
  expect main() == 1 and has_logged("can't read the forecast")
}
