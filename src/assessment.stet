// Compares a draft with the airline's limits, hour by hour and as a whole.
import ./calendar { Period }
import ./conditions { Conditions, Figure, Measure, is_worse_for_flying }
import ./draft { Draft }
import ./forecast { Forecast, Kind }
import ./limits { Limits }

// A figure that equals its limit is still allowed.
pub fn is_beyond(figure: Figure, limit: Figure) -> Bool {
  claim if figure.measure() == limit.measure() { result == is_worse_for_flying(figure, limit) }

  figure.severity() > limit.severity()
}

pub fn is_beyond_any(figure: Figure, limits: [Figure]) -> Bool {
  claim result == any limit in limits { is_worse_for_flying(figure, limit) }

  limits.any(limit => limit.measure() == figure.measure() and is_beyond(figure, limit))
}

// Whether all that's stated for every moment of the period is within the limit.
spec fn stays_within(forecast: Forecast, period: Period, limit: Figure) -> Bool {
  every moment: Moment {
    if period.start <= moment < period.end {
      forecast.is_no_worse_at(moment, limit.measure(), limit.severity())
    }
  }
}

fn worst_figure(forecast: Forecast, period: Period, measure: Measure) -> Figure {
  forecast.worst(period, measure).conditions.figure(measure)
}

fn crosses(forecast: Forecast, period: Period, limit: Figure) -> Bool {
  claim result or stays_within(forecast, period, limit)

  // **No false alarm.** The figure prevails as the period begins, or a change in it brings it.
  claim if result {
    prevailing = forecast.prevailing(period.start)
    prevailing.severity(limit.measure()) > limit.severity() or any change in forecast.changes {
      change.period.start < period.end
        and period.start < change.period.end
        and prevailing.changed_by(change.stated).severity(limit.measure()) > limit.severity()
    }
  }

  is_beyond(worst_figure(forecast, period, limit.measure()), limit)
}

pub data Hour {
  period: Period,
  // As the hour begins.
  prevailing: Conditions,
  // One for each measure, in the order of `Measure.all`.
  worst: List<Figure>,
  // The weather groups that prevail or are stated for any part of the hour.
  weather: List<Text>,
  changes: List<Kind>,
  crossed: List<Figure>,
}

fn assess_hour(forecast: Forecast, period: Period, limits: [Figure]) -> Hour {
  claim result.period == period
  claim every limit in limits {
    result.crossed.has(limit) or stays_within(forecast, period, limit)
  }

  prevailing = forecast.prevailing(period.start)
  var weather = prevailing.weather.map(item => item.code), changes = List<Kind>()
  for change in forecast.changes {
    is_immediate_here = change.kind is :immediate and period.has(change.period.start)
    if is_immediate_here or change.period.overlaps(period) {
      changes.push_unique(change.kind)
      for item in change.stated.weather else [] { weather.push_unique(item.code) }
    }
  }

  Hour {
    period,
    prevailing,
    worst: Measure.all.map(measure => worst_figure(forecast, period, measure)),
    weather,
    changes,
    crossed: limits.filter(limit => crosses(forecast, period, limit)),
  }
}

// A stretch of time, exact to the minute, in which one figure is beyond its limit.
pub data Crossing { period: Period, limit: Figure, figure: Figure, cause: Kind? }

// Cuts the validity wherever a change starts or ends, so that nothing changes within a piece.
fn steady_periods(forecast: Forecast) -> List<Period> {
  var cuts: List<Moment> = [forecast.validity.start, forecast.validity.end]
  for change in forecast.changes {
    for moment in [change.period.start, change.period.end] {
      if forecast.validity.has(moment) { cuts.push(moment) }
    }
  }

  cuts.sort()
  cuts.dedup()
  List.filled_by(cuts.size - 1, index => Period { start: cuts[index], end: cuts[index + 1] })
}

fn crossings(forecast: Forecast, limits: [Figure]) -> List<Crossing> {
  var found = List<Crossing>()
  pieces = steady_periods(forecast)
  for limit in limits {
    for period in pieces {
      worst = forecast.worst(period, limit.measure())
      figure = worst.conditions.figure(limit.measure())
      if not is_beyond(figure, limit) { continue }

      if edit found.last() is some(last)
          and last.period.end == period.start
          and last.figure == figure
          and last.cause == worst.cause {
        last.period = Period { start: last.period.start, end: period.end }
      } else {
        found.push(Crossing { period, limit, figure, cause: worst.cause })
      }
    }
  }

  found.sort_by(crossing => crossing.period.start)
  found
}

pub type Verdict = has_mistakes | no_limits | crosses_limits | within_limits

fn verdict(draft: Draft, forecast: Forecast, limits: [Figure]) -> Verdict {
  if draft.has_mistakes() { return :has_mistakes }
  if limits.is_empty() { return :no_limits }
  if limits.any(limit => crosses(forecast, forecast.validity, limit)) {
    :crosses_limits
  } else {
    :within_limits
  }
}

pub data Assessment {
  draft: Draft,
  // Those that apply to the draft's airport.
  limits: List<Figure>,
  verdict: Verdict,
  hours: List<Hour> = [],
  crossings: List<Crossing> = [],
}

pub fn assess(take draft: Draft, desk: Limits) -> Assessment {
  // **Never wrongly called within limits.**
  claim if result.verdict is :within_limits {
    result.limits.size > 0
      and every problem in result.draft.problems { problem.severity is :caution }
      and result.draft.forecast() is some(forecast)
      and every limit in result.limits { stays_within(forecast, forecast.validity, limit) }
  }

  // **Nothing is missed.** An hour is marked if anything stated for any moment of it crosses a
  // limit.
  claim if result.draft.forecast() is some(forecast) {
    every hour in result.hours {
      every limit in result.limits {
        hour.crossed.has(limit) or stays_within(forecast, hour.period, limit)
      }
    }
  }

  limits = if draft.airport is some(airport) { desk.for_airport(airport) } else { [] }
  forecast = draft.forecast() else return Assessment { draft, limits, verdict: :has_mistakes }
  Assessment {
    verdict: verdict(draft, forecast, limits),
    hours: forecast.validity.hours().map(period => assess_hour(forecast, period, limits)),
    crossings: crossings(forecast, limits),
    draft,
    limits,
  }
}
