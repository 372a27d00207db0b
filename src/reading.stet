// Writes a whole forecast in plain language, with its problems and how it compares with the limits.
import ./assessment { Assessment, Crossing }
import ./calendar { moment_text }
import ./conditions { Figure, Stated }
import ./draft { Draft }
import ./explanation
import ./groups { WindShear }
import ./desk_file { Limits }
import ./problems { Problem }
import ./runways { Runway }
import ./wording

// A line that isn't indented is a heading, and an empty one comes between paragraphs.
pub fn lines(assessed: Assessment) -> List<Text> {
  (draft, limits) = (assessed.draft, assessed.limits)
  var paragraphs = List<List<Text>>()
  if draft.has_mistakes() {
    paragraphs.push(["DRAFT WITH MISTAKES. This reading may be incomplete."])
  }

  if not draft.problems.is_empty() {
    paragraphs.push(paragraph("Problems", draft.problems.map(problem_text)))
  }

  paragraphs.push(introduction(draft))
  if (draft.validity, draft.initial) is (some(validity), some(initial)) {
    stated = Stated {
      wind: initial.wind,
      visibility: initial.visibility,
      weather: initial.weather,
      clouds: initial.clouds,
    }

    paragraphs.push(
      part_paragraph("From {moment_text(validity.start)}", stated, draft.initial_shear, limits)
    )
  }

  for entry in draft.entries {
    paragraphs.push(
      part_paragraph(wording.heading(entry.change), entry.change.stated, entry.shear, limits)
    )
  }

  temperatures = draft.tokens.filter(token => token.group is :temperature(_))
  if not temperatures.is_empty() {
    paragraphs.push(
      paragraph("Temperatures", temperatures.map(token => explanation.meaning(draft, token)))
    )
  }

  remarks =
    draft.tokens.filter_map(token => if token.group is :remark(words) { some(words) } else { none })
  if not remarks.is_empty() { paragraphs.push(paragraph("Remarks", remarks)) }

  if limits.has_limits() { paragraphs.push(paragraph("Limits", limit_lines(limits))) }

  if not limits.runways.is_empty() {
    paragraphs.push(paragraph("Runways", limits.runways.map(runway_text)))
  }

  if trouble_text(assessed) is some(trouble) { paragraphs.push([trouble]) }
  if limits.lacks_runways() and draft.absence is none {
    paragraphs.push([
      "Crosswind and tailwind weren't tested, since the desk's file gives no runway to test them on.",
    ])
  }

  paragraphs.push(comparison(assessed))
  paragraphs.flat_map(each_paragraph => [Text()] + each_paragraph)[1..]
}

fn paragraph(heading: Str, items: [Text]) -> List<Text> {
  var found: List<Text> = ["{heading}:"]
  for item in items { found.push("  {item}") }
  found
}

// The opening conditions, or a change.
fn part_paragraph(heading: Str, stated: Stated, shear: WindShear?, limits: Limits) -> List<Text> {
  var phrases = wording.phrases(stated)

  // The wind's phrase is the first.
  if stated.wind is some(wind) and limits.landing(wind) is some(landing) {
    phrases.insert(1, wording.landing(landing))
  }

  if shear is some(known) { phrases.push(wording.wind_shear(known)) }
  paragraph(heading, phrases.map(phrase => wording.sentence(phrase)))
}

fn introduction(draft: Draft) -> List<Text> {
  title = if draft.tokens.any(token => token.group is :amended) {
    "Amended forecast"
  } else if draft.tokens.any(token => token.group is :corrected) {
    "Corrected forecast"
  } else {
    "Forecast"
  }

  var items = List<Text>()
  if (draft.issued, draft.issue_date) is (some(issued), some(date)) {
    items.push("Issued {calendar.day_text(issued)} {date.year} at {calendar.clock_text(issued)}.")
  }

  if draft.validity is some(validity) { items.push("Valid {validity.text()}.") }
  items.push("All times are UTC.")
  paragraph("{title} for {draft.airport else "an unnamed airport"}", items)
}

pub fn problem_text(problem: Problem) -> Text { "{problem.severity.title}: {problem.message}" }

fn limit_lines(limits: Limits) -> List<Text> {
  var found = limits.figures.map(limit_text)
  if limits.on_runway.crosswind is some(most) {
    found.push("Crosswind at most {wording.speed(most)}.")
  }

  if limits.on_runway.tailwind is some(most) {
    found.push("Tailwind at most {wording.speed(most)}.")
  }

  for entry in limits.avoid { found.push("Avoid {entry.description} ({entry.code}).") }
  found
}

fn limit_text(limit: Figure) -> Text {
  measure = limit.measure()
  "{measure.title} at {if measure.is_minimum { "least" } else { "most" }} {wording.amount(limit)}."
}

fn runway_text(runway: Runway) -> Text {
  "{runway.name}, true heading {runway.heading.zero_pad(3)} degrees."
}

pub fn trouble_text(assessed: Assessment) -> Text? {
  "Not compared with any limits: {try assessed.desk_trouble}."
}

fn comparison(assessed: Assessment) -> List<Text> {
  crossings = assessed.crossings.map(crossing => crossing_text(crossing, assessed.limits))
  match assessed.verdict {
    :within_limits => ["Within limits for the whole validity."]
    :no_runways => ["No runways for this airport. No other limit is crossed."]
    :absent(absence) => ["{absence.title}. There are no hours to compare with the limits."]
    :unusable_desk_file => ["Mend the desk's file, and save again."]
    :no_limits => ["Not compared with any limits, since the desk's file has none for this airport."]
    :crosses_limits => paragraph("Crosses the limits", crossings)
    :has_mistakes if crossings.is_empty() => [
      "Not fully compared with the limits until the mistakes are mended.",
    ]
    :has_mistakes => paragraph("Crosses the limits at least at these times", crossings)
  }
}

// As in "Mon 1 Feb 02:00 to 06:00 (4 hours): visibility 600 m, below 1500 m (temporary change)."
pub fn crossing_text(crossing: Crossing, limits: Limits) -> Text {
  what = match crossing.breach {
    :beyond(figure, limit) => {
      measure = limit.measure()
      side = if measure.is_minimum { "below" } else { "above" }
      "{measure.name} {wording.amount(figure)}, {side} {wording.amount(limit)}"
    }
    :forbidden(:wind(wind)) => wording.no_runway(
      wind,
      limits.landing(wind) else panic("a wind crosses only where there are runways"),
    )
    :forbidden(:weather(group)) => "{group.description}, to be avoided"
  }

  "{crossing.period.text()}: {what} ({wording.cause(crossing.cause)})."
}
