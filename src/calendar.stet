// A coded time gives only the day of the month. This module finds the date that it means, so that
// all other code works with real moments. Everything is in UTC.
import time { Date, Day, YearMonth }

// A time as it's coded. Hour 24 is the midnight that ends the day.
pub data CodedTime { day: Day, hour: CodedHour, minute: time.MinuteOrSecond = 0 }
pub type CodedHour = Int where 0 <= it <= 24

pub data NoSuchDay { month: YearMonth, day: Day }

// A day number that's further than this from the reference's belongs to a neighboring month.
const half_month = 15

pub fn date_in(month: YearMonth, day: Day) -> Date {
  Date.of(month.year, month.month, day) else fail NoSuchDay { month, day }
}

// Returns the date around `reference` that has this day of the month. The month is chosen first, so
// that 29 on 28 February is refused, and isn't taken for a day in March.
pub fn date_near(reference: Date, day: Day) -> Date {
  gap = day - reference.day
  step = if gap > half_month { -1 } else if gap < -half_month { 1 } else { 0 }
  month = reference.year_month()
  date_in(month.plus_months(step) else fail NoSuchDay { month, day }, day)
}

pub fn CodedTime.moment(self, issue_date: Date) -> Moment {
  // **Exact length.** A time within twelve days of the issue date is read as just that time, across
  // any midnight, month's end or year's end.
  claim every date: Date {
    if @falls_on(date, issue_date) { succeeds and result.micros() == @micros_on(date) }
  }

  date_near(issue_date, @day).start_of_day() + 1h * @hour + 1m * @minute
}

// Whether the date has this day of the month, and is within twelve days of the issue date.
pub spec fn CodedTime.falls_on(self, date: Date, issue_date: Date) -> Bool {
  date.day == @day and -12 <= date.day_number() - issue_date.day_number() <= 12
}

// This time of day on a date, in microseconds since 1970.
pub spec fn CodedTime.micros_on(self, date: Date) -> Int {
  ((date.day_number() * 24 + @hour) * 60 + @minute) * 60_000_000
}

// Whether the moment is just this time, if that falls within twelve days of the issue date.
pub spec fn CodedTime.is_read_as(self, moment: Moment, issue_date: Date) -> Bool {
  every date: Date {
    if @falls_on(date, issue_date) { moment.micros() == @micros_on(date) }
  }
}

// The time from `start` up to, but not including, `end`. An immediate change has an empty period.
pub data Period { start: Moment, end: Moment } where start <= end

pub fn Period.length(self) -> Duration { @end - @start }

pub fn Period.has(self, moment: Moment) -> Bool { @start <= moment < @end }

pub fn Period.encloses(self, other: Period) -> Bool { @start <= other.start and other.end <= @end }

// Periods that only touch don't overlap. An empty one overlaps a period that it's strictly inside.
pub fn Period.overlaps(self, other: Period) -> Bool { @start < other.end and other.start < @end }

// Returns each hour that begins in this period.
pub fn Period.hours(self) -> List<Period> {
  claim are_hours_of(result, self)

  // **No time is left out.**
  claim every moment: Moment {
    if @start <= moment < @end {
      any hour in result { hour.start <= moment < hour.end }
    }
  }

  var hours = List<Period>(), start = @start
  while start < @end {
    hours.push(Period { start, end: start + 1h })
    start += 1h
  }

  hours
}

// Whether these are the hours from the period's start, in order, and just enough to reach its end.
pub spec fn are_hours_of(hours: [Period], period: Period) -> Bool {
  period.start.micros() + hours.size * 1h.micros() >= period.end.micros()
    and every index, hour in hours {
      hour.start.micros() == period.start.micros() + index * 1h.micros()
        and hour.end == hour.start + 1h
        and hour.start < period.end
    }
}

const weekday_names = ["Mon", "Tue", "Wed", "Thu", "Fri", "Sat", "Sun"]

// As in "February 2027".
pub fn month_text(month: YearMonth) -> Text { "{time.month_names[month.month - 1]} {month.year}" }

pub fn NoSuchDay.message(self) -> Text { "{month_text(@month)} has no day {@day}." }

// As in "Sun 31 Jan".
pub fn day_text(moment: Moment) -> Text {
  date = time.date(moment)
  "{weekday_names[date.weekday() - 1]} {date.day} {time.month_names[date.month - 1].first_bytes(3)}"
}

// As in "18:30".
pub fn clock_text(moment: Moment) -> Text {
  clock = time.time_of_day(moment)
  "{clock.hour.zero_pad(2)}:{clock.minute.zero_pad(2)}"
}

pub fn moment_text(moment: Moment) -> Text { "{day_text(moment)} {clock_text(moment)}" }

// As in "2 hours 30 minutes".
pub fn length_text(length: Duration) -> Text {
  total_minutes = length.seconds() / 60
  hours = (total_minutes / 60).with_noun("hour", "hours")
  minutes = (total_minutes % 60).with_noun("minute", "minutes")
  if total_minutes % 60 == 0 {
    hours
  } else if total_minutes < 60 {
    minutes
  } else {
    "{hours} {minutes}"
  }
}

// As in "Sun 31 Jan 22:00 to Mon 1 Feb 01:00 (3 hours)".
pub fn Period.text(self) -> Text {
  is_one_day = time.date(@start) == time.date(@end)
  end = if is_one_day { clock_text(@end) } else { moment_text(@end) }
  "{moment_text(@start)} to {end} ({length_text(@length())})"
}

// What's known of the month in which a forecast is issued. `month` is the user's own choice, and
// `saved` is the issue date that the forecast had when it was last saved. `is_edited` says
// that the code is no longer what was saved.
pub data Dating {
  today: Date,
  month: YearMonth? = none,
  saved: Date? = none,
  is_edited: Bool = false,
}

// A saved forecast keeps its month however late it's opened, until it's given another day. But one
// that's edited within a day of the day that it names is a new forecast in an old file.
pub fn Dating.issue_date(self, day: Day) -> Date {
  if @month is some(month) { return date_in(month, day) }
  is_new = @is_edited and [-1, 0, 1].any(days => @today.plus_days(days)?.day == day)
  if @saved is some(saved) and saved.day == day and not is_new { return saved }
  date_near(@today, day)
}
