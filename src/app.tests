import ./samples

fn reopened(app: App) -> App {
  App.new(app.text_to_save(), samples.desk(), samples.the_31st.today, none)
}

test "odd characters come back as they were pasted" {
  odd = each(
    "\u{feff}",
    "\t",
    "\r",
    "\r\n",
    "\x00",
    "\x1b",
    "\x7f",
    "\u{85}",
    "\u{2028}",
    "\u{202e}",
    "\u{301}",
    " ",
    "\n",
  )
  var app = App.new(none, samples.desk(), samples.the_31st.today, none)
  _ = app.handle_event(:paste("{odd}TAF{odd}EGLL{odd}"), 80, samples.the_31st.today)
  expect reopened(app).editor.text() == app.editor.text()
    and not reopened(app).has_unsaved_changes()
}

test "a forecast that was saved keeps its month while it's edited weeks later"
    with Fs, Disk, FileInfo, FileControl = samples.disk_with_limits(samples.desk_text) {
  var app = App.new(none, samples.desk(), samples.the_31st.today, none)
  _ = app.handle_event(:paste(samples.fair_on_31st), 80, samples.the_31st.today)
  expect app.save(Files { forecast: "egll.taf", desk: "limits.txt" })
  _ = app.handle_event(:paste(" TEMPO 0102/0104 RA"), 80, Date { year: 2027, month: 3, day: 29 })
  expect app.assessed.draft.issue_date == samples.the_31st.today
}

test "today's forecast isn't dated last month because its file was saved on that day then" {
  var app = App.new(none, samples.desk(), Date { year: 2026, month: 12, day: 9 }, none)
  _ = app.handle_event(:paste("EGLL 091100Z"), 80, Date { year: 2026, month: 12, day: 9 })

  today = Date { year: 2027, month: 1, day: 9 }
  app = App.new(app.text_to_save(), samples.desk(), today, none)
  _ = app.handle_event(:key(:char('u'), :ctrl), 80, today)
  _ = app.handle_event(:paste("EGLL 091700Z 0918/1018 24010KT CAVOK"), 80, today)
  expect app.assessed.draft.issue_date == today
}

test "a forecast for around today is read the same whatever its file held before" {
  (months_ago, days_ahead) = (each(1, 2, 12), each(-1, 0, 1))
  for issued in Date { year: 2028, month: 1, day: 1 }.through(Date {
    year: 2028,
    month: 12,
    day: 31,
  }) {
    month = issued.year_month().plus_months(-months_ago) else panic("out of range")
    long_ago = Date.of(month.year, month.month, issued.day) else continue
    today = issued.plus_days(-days_ahead) else panic("out of range")
    tomorrow = issued.plus_days(1) else panic("out of range")
    (day, next_day) = (issued.day.zero_pad(2), tomorrow.day.zero_pad(2))

    var app = App.new("EGLL {day}1700Z", samples.desk(), long_ago, none)
    app = App.new(app.text_to_save(), samples.desk(), today, none)
    expect app.assessed.draft.issue_date == long_ago

    _ = app.handle_event(:paste(" {day}18/{next_day}24 24010KT CAVOK"), 80, today)
    expect app.assessed.draft.issue_date == issued and app.assessed.hours.size == 30
    expect app.assessed == App.new(app.editor.text(), samples.desk(), today, none).assessed

    // With the saved code back, it's the old forecast again.
    _ = app.handle_event(:key(:char('z'), :ctrl), 80, today)
    expect app.assessed.draft.issue_date == long_ago
  }
}
