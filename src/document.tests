import sim
import system { FakeDisk }
import tasks
import ./samples { assessed_on_31st, foggy_night }

with Fs, Disk, FileInfo, FileControl = FakeDisk.new()

fn saved(code: Str) -> Text { contents(code, assessed_on_31st(code)) }

test "the file has the code, the date of issue and the reading" {
  expect saved(foggy_night).starts_with(
    "{foggy_night}\n\n--- Plain-language reading (rewritten at each save), issued 2027-01-31 ---\n\nForecast for EGLL:\n"
  )
  expect parse(saved(foggy_night))
    == Document { code: foggy_night, issue_date: samples.the_31st.today }
}

test "any code comes back as it was" (pieces: List<u8>, other: Text) {
  // The editor's line breaks are all LF.
  samples_of_code: List<Text> = [
    "\n",
    " ",
    "TAF",
    divider_start,
    saved(foggy_night),
    other.replace("\r", ""),
  ]
  code = pieces.map(piece => samples_of_code[piece % samples_of_code.size]).join("")
  expect parse(saved(code)).code == code
}

test "a file from another program is all code" {
  expect parse("\u{feff}TAF EGLL\r\n  311700Z\r\n") == Document { code: "TAF EGLL\n  311700Z" }
}

test "a file that someone else has changed or made isn't replaced" {
  save("a.taf", "mine", none)
  save("a.taf", "mine again", "mine")
  expect save("a.taf", "theirs", "mine") fails ChangedElsewhere {}
  expect save("a.taf", "theirs", none) fails ChangedElsewhere {}
  expect load("a.taf") == "mine again" and load("b.taf") is none
}

test "of three forecasters who save at once, just one succeeds" {
  save("a.taf", "old", none)
  simulate(only: [], () => {
    names: List<Text> = ["Ann", "Bo", "Cy"]
    results = tasks.map(names, name => {
      save("a.taf", name, "old") catch ChangedElsewhere(_) { return false }
      true
    })

    expect results.count(is_saved => is_saved) == 1
    expect load("a.taf") == names[results.find(true) else panic("one succeeded")]
  })
}

test "a power cut leaves the old file or the new one" {
  save("a.taf", "old", none)
  Disk.power_loss_after = each(0..10)
  save("a.taf", "new", "old") catch io.Error(_) {}
  Disk.restart(each(0..4))
  expect load("a.taf") is some("old" | "new")
}
