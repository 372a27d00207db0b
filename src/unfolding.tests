// Compares what the program makes of drawn forecasts with the minute-by-minute model.
import ./assessment { Assessment }
import ./conditions { Conditions, Figure, Measure }
import ./model { Clash, Draw, Model, Sample }
import ./samples { assessed_like, assessed_model }
import ./wording

test "each hour's figures, weather and marks agree with the model" (sample: Sample) {
  expected = sample.model()
  found = assessed_model(expected)
  expect found.hours.size == expected.hours and found.limits.figures.size == model.measures
  for index, hour in found.hours {
    expect hour.period.start == expected.moment(index * 60) and hour.period.length() == 1h
    expect hour.weather == expected.weather_in_hour(index)
    expect hour.forbidden.is_empty() == expected.marks_in_hour(index).is_empty()
    for number, measure in Measure.all {
      worst = expected.worst_in_hour(number, index)
      expect wording.amount(hour.prevailing.figure(measure))
        == expected.prevailing(number, index * 60).words
      expect wording.amount(hour.worst[number]) == worst.words
      expect hour.crossed.has(found.limits.figures[number]) == worst.is_too_bad
    }
  }
}

test "the crossings and the verdict agree with the model, minute by minute" (sample: Sample) {
  expected = sample.model()
  (found, crossings) = (assessed_model(expected), expected.crossings())
  of_figures = found.crossings.filter(crossing => crossing.breach is :beyond(_, _))
  expect of_figures.size == crossings.size
  expect found.crossings.size == crossings.size + expected.hazard_crossings().size
  for index, crossing in crossings {
    listed = of_figures[index]
    expect listed.period.start == expected.moment(crossing.start)
      and listed.period.end == expected.moment(crossing.end)
    :beyond(figure, limit) = listed.breach else panic("not a figure")
    expect limit == found.limits.figures[crossing.measure]
    expect wording.amount(figure) == crossing.value.words
    match listed.cause {
      :prevailing => expect crossing.cause is none
      :change(kind) => expect crossing.cause?.code == kind.code
    }
  }

  expect found.verdict
    == if expected.has_mistakes() {
      :has_mistakes
    } else if expected.crosses() {
      :crosses_limits
    } else if expected.extras is :no_runways {
      :no_runways
    } else {
      :within_limits
    }
}

test "deleting the temporary and probable changes from the text alters nothing that prevails" (
  sample: Sample,
) {
  whole = sample.model()
  lasting = Model { ..whole, steps: whole.steps.filter(step => step.way.is_lasting) }
  expect assessed_model(whole).hours.map(hour => hour.prevailing)
    == assessed_model(lasting).hours.map(hour => hour.prevailing)
}

// Returns how each problem with a step begins.
fn expected_problems(expected: Model, index: Size) -> List<Text> {
  (step, heading) = (expected.steps[index], expected.heading(expected.steps[index]))
  var starts = List<Text>()
  if step.says_nothing() { starts.push("Mistake {heading} needs a wind") }
  if expected.is_outside(step) { starts.push("Mistake {heading} isn't inside the validity") }
  for clash in Clash.all {
    others = expected.steps[..index].filter(other => model.clash(other, step) == clash)
    if others.is_empty() { continue }

    names = model.in_words(others.map(other => expected.heading(other)))
    starts.push(match clash {
      :across_fm => "Mistake {heading} overlaps {names}. No period"
      :contradiction => "Mistake {heading} overlaps {names}, and "
      :disorder => "Mistake {heading} is written after {names}, but "
      :wrong_side => "Mistake {heading} is on the wrong side of {names}. "
      :harmless => "Caution {heading} overlaps {names}. The wors"
    })
  }

  if step.way is :gradually and step.end - step.start > 4 * 60 {
    starts.push("Caution {heading} takes more than 4 hours")
  }

  starts
}

test "just the overlapping and out-of-range periods are reported as such" (sample: Sample) {
  expected = Draw { ..sample.draw(), keeps_mistakes: true }.model()
  found = assessed_model(expected).draft
  expect found.entries.size == expected.steps.size
  expect found.problems.all(
    problem => found.entries.any(entry => entry.heading_span == problem.span)
  )
  for index, entry in found.entries {
    expect entry.change.period.start == expected.moment(expected.steps[index].start)
      and entry.change.period.end == expected.moment(expected.steps[index].end)

    problems = found.problems.filter(problem => problem.span == entry.heading_span)
    starts = expected_problems(expected, index)
    expect problems.size == starts.size
    for number, problem in problems {
      expect "{problem.severity.title} {problem.message}".starts_with(starts[number])
    }
  }
}

test "a slip in a change's heading never moves its conditions to another time" (
  sample: Sample,
  which: u8,
  place: u8,
  is_left_out: Bool,
) {
  whole = sample.model()
  if whole.steps.is_empty() { return }

  index = Int(which) % whole.steps.size
  without = Model { ..whole, steps: whole.steps[..index] + whole.steps[index + 1..] }

  // One character of the heading is left out, or replaced. The first line is the opening.
  var lines = whole.code().lines().map(line => Text(line))
  (line, at) = (copy lines[index + 1], Int(place) % whole.heading(whole.steps[index]).size)
  lines[index + 1] = "{line[..at]}{if is_left_out { "" } else { "X" }}{line[at + 1..]}"

  found = assessed_like(whole, lines.join("\n"))
  expect found.verdict is :has_mistakes
  expect [whole, without].any(expected => figures(found) == figures(assessed_model(expected)))
}

fn figures(found: Assessment) -> List<(Conditions, List<Figure>)> {
  found.hours.map(hour => (hour.prevailing, hour.worst))
}
