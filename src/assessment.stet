// Compares a draft with the airline's limits, hour by hour and as a whole.
part crossings

import ./calendar { Period, are_hours_of }
import ./conditions { Conditions, Figure, Hazard, Measure, Weather, Wind, is_worse_for_flying }
import ./draft { Draft }
import ./forecast { Cause, Change, Forecast, Kind, doubt, in_force }
import ./groups { Absence }
import ./desk_file { DeskFile, Limits, is_beyond }
import ./runways { WindLimits }
import ./weather

spec fn states_figure_beyond(forecast: Forecast, period: Period, limit: Figure) -> Bool {
  any figure: Figure {
    is_worse_for_flying(figure, limit)
      and any cause: Cause { forecast.states_figure_in(figure, period, cause) }
  }
}

fn crosses(forecast: Forecast, period: Period, limit: Figure) -> Bool {
  claim result or forecast.has_no_worse_figure_in(period, limit)

  // **No false alarm.**
  claim if result { states_figure_beyond(forecast, period, limit) }

  is_beyond(forecast.worst_figure_in(period, limit.measure()), limit)
}

// Whether these have each wind and weather group that's stated for any moment of the period and
// crosses the limits, and have nothing that's allowed or that the period doesn't have.
spec fn are_forbidden(found: [Hazard], forecast: Forecast, period: Period, limits: Limits) -> Bool {
  (every hazard: Hazard {
    every moment: Moment {
      every cause: Cause {
        if period.start <= moment < period.end
            and forecast.states_hazard_at(hazard, moment, cause) {
          limits.allows_hazard(hazard) or found.has(hazard)
        }
      }
    }
  }) and every hazard in found { is_forbidden_hazard_in(hazard, forecast, period, limits) }
}

spec fn is_forbidden_hazard_in(
  hazard: Hazard,
  forecast: Forecast,
  period: Period,
  limits: Limits,
) -> Bool {
  not limits.allows_hazard(hazard)
    and any cause: Cause { forecast.states_hazard_in(hazard, period, cause) }
}

fn forbidden(forecast: Forecast, period: Period, limits: Limits) -> List<Hazard> {
  claim are_forbidden(result, forecast, period, limits)

  forecast.hazards_in(period).keys().filter(hazard => limits.forbids_hazard(hazard))
}

pub data Hour {
  period: Period,
  // As the hour begins.
  prevailing: Conditions,
  // One for each measure, in the order of `Measure.all`.
  worst: List<Figure>,
  // The weather groups that prevail or are stated for any part of the hour.
  weather: List<Text>,
  changes: List<Kind>,
  crossed: List<Figure>,
  // The winds and weather groups that are stated for any part of the hour, and cross the limits.
  forbidden: List<Hazard>,
}

pub fn Hour.has_no_runway(self) -> Bool { @forbidden.any(hazard => hazard is :wind(_)) }

// Returns those of the hour's weather groups that cross the limits.
pub fn Hour.weather_to_avoid(self) -> List<Text> {
  @forbidden.filter_map(hazard => if hazard is :weather(group) { some(group.code) } else { none })
}

pub fn Hour.is_marked(self) -> Bool { not @crossed.is_empty() or not @forbidden.is_empty() }

// Whether these are the figures that prevail as the hour begins, and the worst that are stated in
// it.
spec fn Hour.has_right_figures(self, forecast: Forecast) -> Bool {
  @prevailing == in_force(forecast.initial, forecast.changes, @period.start)
    and @worst.size == Measure.all.size
    and every index, figure in @worst {
      Int(figure.measure()) == index and forecast.is_worst_figure_in(figure, @period)
    }
}

// Whether the hour is marked for just those limits that its worst figures are beyond.
spec fn Hour.has_right_marks(self, limits: Limits) -> Bool {
  every limit: Figure {
    @crossed.has(limit)
      == (limits.figures.has(limit) and any figure in @worst { is_worse_for_flying(figure, limit) })
  }
}

fn assess_hour(forecast: Forecast, period: Period, limits: Limits) -> Hour {
  claim result.period == period
  claim result.has_right_figures(forecast) and result.has_right_marks(limits)
  claim are_forbidden(result.forbidden, forecast, period, limits)
  claim every limit in limits.figures {
    result.crossed.has(limit) or forecast.has_no_worse_figure_in(period, limit)
  }

  prevailing = forecast.prevailing(period.start)
  var weather = prevailing.weather.map(item => item.code), changes = List<Kind>()
  for change in forecast.changes {
    is_immediate_here = change.kind is :immediate and period.has(change.period.start)
    if is_immediate_here or change.period.overlaps(period) {
      changes.push_unique(change.kind)
      for item in change.stated.weather else [] { weather.push_unique(item.code) }
    }
  }

  Hour {
    period,
    prevailing,
    worst: Measure.all.map(measure => forecast.worst_figure_in(period, measure)),
    weather,
    changes,
    crossed: limits.figures.filter(limit => crosses(forecast, period, limit)),
    forbidden: forbidden(forecast, period, limits),
  }
}

pub type Verdict =
  | has_mistakes
  | absent(Absence)
  | unusable_desk_file
  | no_limits
  | crosses_limits
  | no_runways
  | within_limits

fn judge(draft: Draft, found: Forecast?, limits: Limits, is_desk_usable: Bool) -> Verdict {
  if draft.has_mistakes() { return :has_mistakes }
  if draft.absence is some(absence) { return :absent(absence) }
  forecast = found else return :has_mistakes
  if not is_desk_usable { return :unusable_desk_file }
  if not limits.has_limits() { return :no_limits }
  if limits.figures.any(limit => crosses(forecast, forecast.validity, limit))
      or not forbidden(forecast, forecast.validity, limits).is_empty() {
    :crosses_limits
  } else if limits.lacks_runways() {
    :no_runways
  } else {
    :within_limits
  }
}

pub data Assessment {
  draft: Draft,
  // Those that apply to the draft's airport.
  limits: Limits,
  // Why the desk's file couldn't be used.
  desk_trouble: Text?,
  verdict: Verdict,
  hours: List<Hour> = [],
  crossings: List<Crossing> = [],
}

// The claims come in this order: the hours, the crossings, the verdict and what was compared.
pub fn assess(take draft: Draft, desk: DeskFile) -> Assessment {
  // **Nothing is missed.** An hour is marked if anything stated for any moment of it crosses a
  // limit.
  claim if result.draft.forecast() is some(forecast) { result.misses_nothing(forecast) }

  // **Every hour is there,** with the right figures, and marked only if they cross a limit.
  claim if result.draft.forecast() is some(forecast) {
    result.has_right_hours(forecast)
  } else {
    result.hours.is_empty() and result.crossings.is_empty()
  }

  // **The list of crossings is exact,** to the moment, and calls none less certain than it is.
  claim if result.draft.forecast() is some(forecast) { result.has_right_crossings(forecast) }

  // **Never wrongly called within limits.** A lack of runways hides no crossing of another limit.
  claim if result.verdict is :within_limits | :no_runways {
    result.draft.forecast() is some(forecast) and result.passes_each_test(forecast)
  }

  // **Within limits, there's always a runway to land on, and never weather to avoid.** So a limit
  // on crosswind or tailwind is never called met at an airport with no runways.
  claim if result.verdict is :within_limits and result.draft.forecast() is some(forecast) {
    every moment: Moment {
      if forecast.validity.start <= moment < forecast.validity.end {
        is_safe_at(forecast, moment, result.limits)
      }
    }
  }

  // **A cancelled or missing forecast is never called within limits,** and has no hours.
  claim if result.draft.absence is not none {
    result.verdict is :absent(_) | :has_mistakes and result.hours.is_empty()
  }

  // **Never wrongly refused.** Each of the other verdicts has its reason.
  claim (result.verdict is :has_mistakes)
    == ((result.draft.forecast() is none and result.draft.absence is none)
      or any problem in result.draft.problems { problem.severity is :mistake })
  claim if result.verdict is :absent(absence) { result.draft.absence == absence }
  claim if result.verdict is :unusable_desk_file { desk.trouble is not none }
  claim if result.verdict is :no_limits { desk.trouble is none and sets_no_limit(result.limits) }
  claim if result.verdict is :crosses_limits {
    result.draft.forecast() is some(forecast) and states_a_breach(forecast, result.limits)
  }

  claim if result.verdict is :no_runways {
    result.limits.runways.is_empty() and result.limits.on_runway != WindLimits {}
  }

  // **It's about this draft,** and all of the desk's limits for its airport.
  claim identical(result.draft, old draft)
  claim if result.draft.airport is some(airport) {
    desk.sets_for_airport(result.limits, airport)
  } else {
    result.limits == Limits {}
  }

  // **If the desk's file couldn't be used,** it says why, and nothing is compared.
  claim result.desk_trouble == desk.trouble
  claim if desk.trouble is not none { result.limits == Limits {} }

  limits = if draft.airport is some(airport) { desk.for_airport(airport) } else { Limits {} }
  (found, desk_trouble) = (draft.forecast(), desk.trouble)
  verdict = judge(draft, found, limits, is_desk_usable: desk_trouble is none)
  forecast = found else return Assessment { draft, limits, desk_trouble, verdict }

  Assessment {
    hours: forecast.validity.hours().map(period => assess_hour(forecast, period, limits)),
    crossings: crossings(forecast, limits),
    draft,
    limits,
    desk_trouble,
    verdict,
  }
}

// Whether each moment is in an hour, and each hour is marked for all that crosses a limit in it.
spec fn Assessment.misses_nothing(self, forecast: Forecast) -> Bool {
  (every moment: Moment {
    if forecast.validity.start <= moment < forecast.validity.end {
      any hour in @hours { hour.period.start <= moment < hour.period.end }
    }
  })
    and every hour in @hours {
      are_forbidden(hour.forbidden, forecast, hour.period, @limits)
        and every limit in @limits.figures {
          hour.crossed.has(limit) or forecast.has_no_worse_figure_in(hour.period, limit)
        }
    }
}

spec fn Assessment.has_right_hours(self, forecast: Forecast) -> Bool {
  are_hours_of(@hours.map(hour => hour.period), forecast.validity) and every hour in @hours {
    hour.has_right_figures(forecast) and hour.has_right_marks(@limits)
  }
}

spec fn Assessment.has_right_crossings(self, forecast: Forecast) -> Bool {
  every crossing in @crossings { crossing.is_true(forecast, @limits) }
    and lists_hazards(@crossings, forecast, forecast.validity, @limits)
    and every limit in @limits.figures {
      lists_figures(@crossings, forecast, forecast.validity, limit)
    }
}

// Whether there's no mistake, there's some limit, and nothing that's stated crosses one.
spec fn Assessment.passes_each_test(self, forecast: Forecast) -> Bool {
  not sets_no_limit(@limits)
    and are_forbidden([], forecast, forecast.validity, @limits)
    and every problem in @draft.problems { problem.severity is :caution }
    and every limit in @limits.figures { forecast.has_no_worse_figure_in(forecast.validity, limit) }
}

// Whether each wind that's stated for this moment has a runway, if one is needed, and no weather to
// avoid is stated.
spec fn is_safe_at(forecast: Forecast, moment: Moment, limits: Limits) -> Bool {
  every cause: Cause {
    (every wind: Wind {
      if forecast.states_hazard_at(:wind(wind), moment, cause)
          and limits.on_runway != WindLimits {} {
        any runway in limits.runways { runway.can_take(wind, limits.on_runway) }
      }
    })
      and every group: Weather {
        if forecast.states_hazard_at(:weather(group), moment, cause) {
          every entry in limits.avoid { not weather.matches(group, entry) }
        }
      }
  }
}

spec fn sets_no_limit(limits: Limits) -> Bool { limits == Limits { runways: limits.runways } }

spec fn states_a_breach(forecast: Forecast, limits: Limits) -> Bool {
  (any limit in limits.figures { states_figure_beyond(forecast, forecast.validity, limit) })
    or any hazard: Hazard {
      is_forbidden_hazard_in(hazard, forecast, forecast.validity, limits)
    }
}
