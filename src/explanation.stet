// Explains the group at the caret.
import ./calendar { CodedTime, moment_text }
import ./draft { Draft, Entry }
import ./forecast { Kind }
import ./groups { Token }
import ./problems { Problem }
import ./wording

// The caret is at a group if it's in it or just after it, as it is while the group is typed.
pub fn token_at(draft: Draft, caret: Size) -> Token? {
  draft.tokens.last_where(token => token.span.start <= caret <= token.span.end)
}

pub fn entry_at(draft: Draft, caret: Size) -> Entry? {
  draft.entries.last_where(entry => entry.span.start <= caret <= entry.span.end)
}

pub fn problems_at(draft: Draft, caret: Size) -> List<Problem> {
  draft.problems.filter(problem => problem.span.start <= caret <= problem.span.end)
}

// It's empty for a group that can't be read, whose problem says why.
pub fn meaning(draft: Draft, token: Token) -> Text {
  match token.group {
    :taf => "This is an airport forecast."
    :amended => "This amends an earlier forecast."
    :corrected => "This corrects an error in an earlier forecast."
    :airport => "The airport that the forecast is for."
    :issued(coded) => "Issued on {time_text(draft, coded)} UTC."
    :period(start, end) => "From {time_text(draft, start)} to {time_text(draft, end)} UTC."
    :absent(:cancelled) => "This cancels the forecast."
    :absent(:nil) => "There is no forecast for the airport."
    :from(_) => effect(:immediate)
    :change(kind) => effect(kind)
    :wind(wind) => wording.sentence(wording.wind(wind))
    :visibility(visibility) => wording.sentence(wording.visibility(visibility))
    :weather(weather) => wording.sentence(weather.description)
    :no_weather => "The significant weather ends."
    :cloud(layer) => "{wording.sentence(wording.cloud(layer))} It {if layer.cover.is_ceiling { "counts" } else { "doesn't count" }} as a ceiling."
    :no_cloud => wording.sentence(wording.no_cloud)
    :cavok => "Visibility 10 km or more, and no significant weather or cloud."
    :wind_shear(shear) => "{wording.sentence(wording.wind_shear(shear))} It alters no hour."
    :temperature(temperature) =>
      wording.sentence("{wording.temperature(temperature)} on {time_text(draft, temperature.time)}")
    :remark(_) => "A remark, which is copied into the reading and alters no hour."
    :end => "The forecast ends here."
    :invalid(_) => ""
  }
}

table effect(kind: Kind) -> Text {
  :immediate                     => "From this minute, what follows replaces all conditions."
  :gradual                       => "Becoming. The worse of old and new is tested until it's complete."
  :temporary                     => "At times in the period. Nothing after the period is altered."
  :chance_30 or :chance_40       => "Possible in the period. Nothing after the period is altered."
  :temporary_30 or :temporary_40 => "Possible at times in the period. Nothing after it is altered."
}

// Says when the group applies.
pub fn context(draft: Draft, token: Token) -> Text? {
  if token.group is :absent(_) | :temperature(_) | :remark(_) | :end { return none }
  if entry_at(draft, token.span.start) is some(entry) { return "{wording.heading(entry.change)}." }

  // A group of a change whose time can't be read mustn't be taken for an opening condition.
  if draft.changes_start is some(start) and start <= token.span.start { return none }

  validity = try draft.validity
  match token.group {
    :period(_, _) => "The forecast is valid for {calendar.length_text(validity.length())}."
    :taf | :amended | :corrected | :airport | :issued(_) | :invalid(_) => none
    _ if draft.absence is not none => none
    else => "Opening conditions, from {moment_text(validity.start)}."
  }
}

// Until the header gives a date, only the day of the month is known.
pub fn time_text(draft: Draft, coded: CodedTime) -> Text {
  undated = "day {coded.day} at {coded.hour.zero_pad(2)}:{coded.minute.zero_pad(2)}"
  issue_date = draft.issue_date else return undated
  moment_text(coded.moment(issue_date)) catch calendar.NoSuchDay(_) { undated }
}
