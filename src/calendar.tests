fn date(text: Str) -> Date { Date.parse(text) else panic("not a date") }

fn period(issued: Str, start: (Day, CodedHour), end: (Day, CodedHour)) -> Period {
  Period {
    start: CodedTime { day: start.0, hour: start.1 }.moment(date(issued)),
    end: CodedTime { day: end.0, hour: end.1 }.moment(date(issued)),
  }
}

test "a period keeps its length across midnight and the end of any month" {
  expect period("2027-01-09", (9, 22), (10, 2)).length() == 4h
  expect period("2027-01-09", (9, 22), (9, 24)).length() == 2h
  expect period("2027-01-31", (31, 18), (1, 24)).length() == 30h
  expect period("2027-04-30", (30, 18), (1, 6)).length() == 12h
  expect period("2027-02-28", (28, 18), (1, 6)).length() == 12h
  expect period("2028-02-28", (28, 18), (1, 6)).length() == 36h
  expect period("2100-02-28", (28, 18), (1, 6)).length() == 12h
  expect period("2027-12-31", (31, 23), (1, 1)).length() == 2h
}

test "a period may begin in the month before its issue" {
  expect period("2027-03-01", (28, 23), (1, 5)).length() == 6h
}

test "a day that the month doesn't have is refused" {
  expect date_near(date("2027-02-28"), 29) fails NoSuchDay { day: 29, .. }
  expect date_near(date("2027-05-01"), 31) fails NoSuchDay { day: 31, .. }
  expect date_near(date("9999-12-31"), 1) fails NoSuchDay { day: 1, .. }
}

test "every day of four years is found from the days around it" {
  offset = each(-12, -1, 0, 1, 12)
  for issued in date("2027-01-01").through(date("2030-12-31")) {
    other = issued.plus_days(offset) else panic("out of range")
    expect date_near(issued, other.day) == other
  }
}

test "a period is cut into hours with no gap" {
  whole = period("2027-01-31", (31, 18), (1, 24))
  hours = whole.hours()
  expect hours.size == 30 and hours[0].start == whole.start and hours[29].end == whole.end
  for index in 1..30 { expect hours[index].start == hours[index - 1].end }
}

test "periods are put in words" {
  expect period("2027-01-31", (31, 22), (1, 1)).text()
    == "Sun 31 Jan 22:00 to Mon 1 Feb 01:00 (3 hours)"
  expect period("2027-01-09", (9, 6), (9, 7)).text() == "Sat 9 Jan 06:00 to 07:00 (1 hour)"
  expect length_text(150m) == "2 hours 30 minutes" and length_text(1m) == "1 minute"
}

test "the issue date follows the chosen month, then the saved date, then today" {
  dating = Dating { today: date("2027-06-01"), saved: date("2027-02-28") }
  expect dating.issue_date(28) == date("2027-02-28")
  expect dating.issue_date(31) == date("2027-05-31") and dating.issue_date(2) == date("2027-06-02")
  expect Dating { ..dating, month: YearMonth { year: 2028, month: 2 } }.issue_date(28)
    == date("2028-02-28")
}
