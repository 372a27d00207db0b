// Reads coded text as a forecast. It never gives up, since the text is usually half typed: it keeps
// all that it can understand, and lists what's wrong with the rest.
part period_checks

import time { Date }
import ./calendar { CodedTime, Dating, Period, length_text, moment_text }
import ./conditions { Conditions, Stated }
import ./elements
import ./forecast { Change, Forecast, Kind }
import ./groups { Absence, Span, Token, WindShear }
import ./periods { Clash }
import ./problems { Problem, caution, mistake }
import ./wording { listed }

pub data Draft {
  tokens: List<Token>,
  airport: Text? = none,
  issue_date: Date? = none,
  issued: Moment? = none,
  validity: Period? = none,
  // If the header ends with CNL or NIL, there are no conditions and no changes.
  absence: Absence? = none,
  initial: Conditions? = none,
  // Wind shear is kept apart from the conditions, since it alters no hour.
  initial_shear: WindShear? = none,
  // Where the first change begins in the text, even if it can't be read.
  changes_start: Size? = none,
  // The changes whose times could be read, as they're written.
  entries: List<Entry> = [],
  // In the order of the text.
  problems: List<Problem> = [],
}

// The heading is the groups that give the kind and the time, such as "TEMPO 0912/0918".
pub data Entry { change: Change, shear: WindShear?, heading: Text, heading_span: Span, span: Span }

// These limits are the code's own, from ICAO Annex 3.
const longest_validity = 30h
const longest_gradual_change = 4h

// Whether the period begins and ends at just the times that the group gives.
spec fn is_period_of(group: groups.Group, period: Period, issue_date: Date?) -> Bool {
  date = issue_date else return false
  match group {
    :period(start, end) => start.is_read_as(period.start, date) and end.is_read_as(period.end, date)
    :from(time) => time.is_read_as(period.start, date) and period.end == period.start
    else => false
  }
}

// The validity is given by the first period in the text.
spec fn Draft.has_exact_validity(self) -> Bool {
  validity = @validity else return true
  any index, token in @tokens {
    token.group is :period(_, _)
      and is_period_of(token.group, validity, @issue_date)
      and every earlier in 0..index { @tokens[earlier].group is not :period(_, _) }
  }
}

// A change's time is given by the group that ends its heading.
spec fn Entry.has_exact_period(self, tokens: [Token], issue_date: Date?) -> Bool {
  any token in tokens {
    token.span.end == @heading_span.end and is_period_of(token.group, @change.period, issue_date)
  }
}

pub fn read(text: Str, dating: Dating) -> Draft {
  // **Periods keep their exact length,** since each of their ends is just the time that's written.
  claim result.has_exact_validity()
  claim every entry in result.entries { entry.has_exact_period(result.tokens, result.issue_date) }

  // **No overlapping or out-of-range period goes unreported.**
  claim every index in 0..result.entries.size {
    is_range_reported(result.problems, result.entries[index], result.validity)
      and every earlier in 0..index {
        is_clash_reported(result.problems, result.entries, earlier, index)
      }
  }

  // **The airport is the one that's written.**
  claim if result.airport is some(airport) {
    any token in result.tokens { token.group is :airport and token.code == airport }
  }

  // **No CNL or NIL is passed over,** wherever it's written.
  claim every token in result.tokens {
    if token.group is :absent(_) { result.absence is not none or result.has_mistakes() }
  }

  var draft = Draft { tokens: groups.tokens(text) }
  body_start = draft.read_header(dating, Span { start: text.size, end: text.size })
  draft.read_body(body_start)
  draft.check_periods()
  for token in draft.tokens {
    if token.group is :invalid(reason) {
      draft.problems.push(mistake(token.span, "{token.code}: {reason}"))
    } else if token.group is :absent(absence) and draft.absence is none {
      draft.problems.push(
        mistake(token.span, "{token.code} belongs straight after {absence.follows}.")
      )
    }
  }

  draft.problems.sort_by(problem => problem.span.start)
  draft
}

// Changes take effect in the order of their times, even if they're written in another by mistake.
pub fn Draft.forecast(self) -> Forecast? {
  claim (result is none) == (@validity is none or @initial is none or @absence is not none)

  // **No change is lost,** and those that end together stay as they're written.
  claim if result is some(forecast) {
    written = @entries.map(entry => entry.change)
    @validity == forecast.validity
      and @initial == forecast.initial
      and is_permutation(forecast.changes, written)
      and forecast.changes.sorted((first, second) => first.period.end < second.period.end)
      and keeps_ties(
        forecast.changes,
        written,
        (first, second) => first.period.end < second.period.end,
      )
  }

  if @absence is not none { return none }
  Forecast {
    validity: try @validity,
    initial: try @initial,
    changes: @entries.map(entry => entry.change).sorted_by(change => change.period.end),
  }
}

pub fn Draft.has_mistakes(self) -> Bool { @problems.any(problem => problem.severity is :mistake) }

fn Draft.add_mistake(edit self, span: Span, message: Str) { @problems.push(mistake(span, message)) }

fn Draft.add_caution(edit self, span: Span, message: Str) { @problems.push(caution(span, message)) }

fn Draft.group_at(self, index: Size) -> groups.Group? { @tokens.get(index)?.group }

// Returns the position of the first token after the header.
fn Draft.read_header(edit self, dating: Dating, end_of_text: Span) -> Size {
  proved require @validity is none and @airport is none

  claim @has_exact_validity()
  claim if @airport is some(airport) {
    any token in @tokens { token.group is :airport and token.code == airport }
  }

  var next: Size = 0
  if @group_at(next) is some(:taf) { next += 1 }
  is_revised = @group_at(next) is some(:amended | :corrected)
  if is_revised { next += 1 }

  if @tokens.get(next) is some(token) and groups.is_airport(token.code) {
    @airport = token.code
    @tokens[next].group = :airport
    next += 1
  } else {
    next = @report_missing(next, end_of_text, "the airport's four-letter code, as in EGLL")
  }

  if @group_at(next) is some(:issued(coded)) {
    span = @tokens[next].span
    @issue_date = some(dating.issue_date(coded.day)) catch e {
      @add_mistake(span, e.message())
      none
    }

    @issued = @moment(coded, span)
    next += 1
  } else {
    next = @report_missing(next, end_of_text, "the day and time of issue, as in 091700Z")
  }

  if @group_at(next) is some(:absent(:nil)) {
    @absence = :nil
    return next + 1
  }

  if @group_at(next) is some(:period(start, end)) {
    @validity = @period(start, end, @tokens[next].span)
    is_cancelled = @group_at(next + 1) is some(:absent(:cancelled))
    @check_validity(@tokens[next].span, may_have_begun: is_revised or is_cancelled)
    next += 1
  } else {
    next = @report_missing(next, end_of_text, "the period of validity, as in 0918/1018")
  }

  if @group_at(next) is some(:absent(:cancelled)) {
    @absence = :cancelled
    return next + 1
  }

  if next == @tokens.size {
    _ = @report_missing(next, end_of_text, "the wind, as in 24010KT")
  }

  next
}

// Reports that a group of the header is missing, and returns where to go on. A group that can't be
// read is taken for an attempt at it. At the end of the text, only the next thing to type is named.
fn Draft.report_missing(edit self, index: Size, end_of_text: Span, what: Str) -> Size {
  if index == @tokens.size {
    if not @problems.any(problem => problem.span == end_of_text) {
      @add_mistake(end_of_text, "Next comes {what}.")
    }

    return index
  }

  @add_mistake(@tokens[index].span, "Expected {what}.")
  if @tokens[index].group is :invalid(_) { index + 1 } else { index }
}

// One that amends, corrects or cancels an earlier forecast may keep that one's validity.
fn Draft.check_validity(edit self, span: Span, may_have_begun: Bool) {
  (some(validity), some(issued)) = (@validity, @issued) else return
  if validity.length() > longest_validity {
    @add_mistake(
      span,
      "The validity is {length_text(validity.length())}, but the most is {length_text(longest_validity)}.",
    )
  } else if validity.end <= issued {
    @add_mistake(span, "The validity is over when the forecast is issued.")
  } else if validity.start - issued > 24h {
    @add_caution(
      span,
      "The validity begins {length_text(validity.start - issued)} after the issue.",
    )
  } else if issued - validity.start > 1h and not may_have_begun {
    @add_caution(
      span,
      "The validity began {length_text(issued - validity.start)} before the issue.",
    )
  }
}

// With no issue date there are no moments, and the header has a mistake that says why.
fn Draft.moment(edit self, coded: CodedTime, span: Span) -> Moment? {
  claim if result is some(moment) {
    @issue_date is some(issue_date) and coded.is_read_as(moment, issue_date)
  }

  claim if @issue_date is some(issue_date) {
    every date: Date {
      if coded.falls_on(date, issue_date) { result is not none }
    }
  }

  issue_date = try @issue_date
  coded.moment(issue_date) catch e {
    @add_mistake(span, e.message())
    return none
  }
}

fn Draft.period(edit self, coded_start: CodedTime, coded_end: CodedTime, span: Span) -> Period? {
  claim if result is some(period) {
    is_period_of(:period(coded_start, coded_end), period, @issue_date)
  }

  // **Exact length.** A period is refused only if it doesn't end after it starts. Otherwise it's as
  // long as the calendar says, across any midnight, month's end or year's end.
  claim if @issue_date is some(issue_date) {
    every start_date: Date {
      every end_date: Date {
        if coded_start.falls_on(start_date, issue_date)
            and coded_end.falls_on(end_date, issue_date) {
          length = coded_end.micros_on(end_date) - coded_start.micros_on(start_date)
          if result is some(period) {
            length > 0 and period.length().micros() == length
          } else {
            length <= 0
          }
        }
      }
    }
  }

  start = try @moment(coded_start, span)
  end = try @moment(coded_end, span)
  if start < end { return Period { start, end } }
  @add_mistake(
    span,
    "A period has to end after it starts, and this one runs from {moment_text(start)} to {moment_text(end)}.",
  )
  none
}

// The body is the opening conditions, and then a part for each change.
fn Draft.read_body(edit self, start: Size) {
  proved require @entries.is_empty()

  claim every entry in @entries { entry.has_exact_period(@tokens, @issue_date) }

  body = copy @tokens[start..]
  if body.find_where(token => token.group is :end) is some(end) and end + 1 < body.size {
    @add_mistake(span_of(body[end + 1..]), "Nothing may follow the = that closes the forecast.")
  }

  for index in 1..body.size {
    if body[index - 1].group is :remark(_) and body[index].group is not :end {
      @add_mistake(
        body[index].span,
        "{body[index].code} follows a remark. Changes have to come before it.",
      )
    }
  }

  if @absence is not none {
    extra = body.filter(token => token.group is not :remark(_) | :end)
    if not extra.is_empty() {
      @add_mistake(span_of(extra), "Only a remark and = may follow {@tokens[start - 1].code}.")
    }

    return
  }

  var rest = body[..]
  opening = rest[..part_size(rest, 0)]
  if body.size > 0 { @read_opening(opening, body[0].span) }
  rest = rest[opening.size..]
  @changes_start = rest.first()?.span.start
  while not rest.is_empty() {
    invariant every token in rest { @tokens.has(token) }

    has_period = (rest[0].group, rest.get(1)?.group) is (:change(_), some(:period(_, _)))
    size = part_size(rest, if has_period { 2 } else { 1 })
    @read_change(rest[..size])
    rest = rest[size..]
  }
}

// Returns where the first change at or after `from` begins, or else the end.
fn part_size(tokens: [Token], from: Size) -> Size {
  offset = tokens[from..].find_where(token => token.is_like_a_heading())
  if offset is some(found) { from + found } else { tokens.size }
}

fn span_of(tokens: [Token]) -> Span {
  Span { start: tokens[0].span.start, end: tokens[tokens.size - 1].span.end }
}

fn Draft.read_opening(edit self, tokens: [Token], first_span: Span) {
  @initial_shear = @read_shear(tokens, is_allowed: true)
  stated = @read_elements(tokens)
  if stated
      is Stated { wind: some(wind), visibility: some(visibility), weather, clouds: some(clouds) } {
    @initial = Conditions { wind, visibility, weather: weather else [], clouds }
  } else {
    span = if tokens.is_empty() { first_span } else { span_of(tokens) }
    @report_incomplete(
      tokens,
      span,
      "The opening conditions need {listed(elements.missing(stated))}.",
    )
  }
}

fn Draft.read_change(edit self, tokens: [Token]) {
  claim every entry in @entries {
    (old @entries).has(entry) or entry.has_exact_period(tokens, @issue_date)
  }

  var kind = Kind.immediate, period: Period? = none, heading = tokens[..1]
  match (tokens[0].group, tokens.get(1)?.group) {
    (:from(coded), _) =>
      period = @moment(coded, tokens[0].span).map(at => Period { start: at, end: at })
    (:change(named), some(:period(start, end))) => {
      (kind, heading) = (named, tokens[..2])
      period = @period(start, end, tokens[1].span)
    }
    (:change(named), _) => {
      kind = named
      @report_incomplete(tokens, tokens[0].span, "{named.code} needs a period, as in 0918/0921.")
    }
    else => {
      // The heading is a mistake, and nothing says when its groups apply. They're only checked.
      _ = @read_elements(tokens)
      return
    }
  }

  heading_span = span_of(heading)
  heading_code = heading.map(token => token.code).join(" ")
  shear = @read_shear(tokens, is_allowed: kind is :immediate)
  var stated = @read_elements(tokens[heading.size..])
  if kind is :immediate {
    // It replaces everything, so weather that it doesn't repeat has ended.
    stated.weather = stated.weather else []
    missing = elements.missing(stated)
    if not missing.is_empty() {
      @report_incomplete(
        tokens,
        heading_span,
        "{heading_code} replaces all conditions, so it needs {listed(missing)}.",
      )
    }
  } else if stated == Stated {} {
    @report_incomplete(
      tokens,
      heading_span,
      "{heading_code} needs a wind, visibility, weather or cloud.",
    )
  }

  if period is some(known) {
    @entries.push(Entry {
      change: Change { kind, period: known, stated },
      shear,
      heading: heading_code,
      heading_span,
      span: span_of(tokens),
    })
  }
}

// A group that can't be read is a mistake already, and is likely the very one that's missing.
fn Draft.report_incomplete(edit self, tokens: [Token], span: Span, message: Str) {
  if not tokens.any(token => token.group is :invalid(_)) { @add_mistake(span, message) }
}

fn Draft.read_elements(edit self, tokens: [Token]) -> Stated {
  for token in tokens {
    match token.group {
      :taf | :amended | :corrected | :issued(_) =>
        @add_mistake(token.span, "{token.code} belongs in the forecast's header.")
      :period(_, _) =>
        @add_mistake(token.span, "{token.code} needs BECMG, TEMPO or PROB before it.")
      :temperature(temperature) => @check_temperature(temperature.time, token)
      else => {}
    }
  }

  elements.read(tokens, edit @problems)
}

fn Draft.read_shear(edit self, tokens: [Token], is_allowed: Bool) -> WindShear? {
  var first: WindShear? = none
  for token in tokens {
    :wind_shear(shear) = token.group else continue
    if not is_allowed {
      @add_mistake(token.span, "{token.code} belongs in the opening conditions or an FM.")
    } else if first is not none {
      @add_mistake(token.span, "{token.code} is a second wind shear. Is an FM missing?")
    } else {
      first = shear
    }
  }

  first
}

fn Draft.check_temperature(edit self, coded: CodedTime, token: Token) {
  (some(moment), some(validity)) = (@moment(coded, token.span), @validity) else return
  if not validity.start <= moment <= validity.end {
    @add_mistake(token.span, "{token.code} is outside the validity.")
  }
}
