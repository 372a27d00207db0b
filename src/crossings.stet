// Lists the exact times at which a forecast crosses the limits.
part of assessment

// A stretch of time, exact to the minute, in which one thing crosses the limits.
pub data Crossing { period: Period, breach: Breach, cause: Cause }

pub type Breach = beyond(figure: Figure, limit: Figure) | forbidden(Hazard)

// Whether no change starts or ends strictly inside this part of the validity.
spec fn is_steady(forecast: Forecast, piece: Period) -> Bool {
  forecast.validity.start <= piece.start < piece.end <= forecast.validity.end
    and every change in forecast.changes {
      not piece.start < change.period.start < piece.end
        and not piece.start < change.period.end < piece.end
    }
}

// So what's stated as a steady piece begins is stated for all of it.
proof fn same_conditions_prevail(forecast: Forecast, piece: Period) {
  require is_steady(forecast, piece)

  claim every moment: Moment {
    if piece.has(moment) {
      in_force(forecast.initial, forecast.changes, moment)
        == in_force(forecast.initial, forecast.changes, piece.start)
    }
  } by {
    same_until_a_change_ends(forecast.initial, forecast.changes, piece.start, moment)
  }
}

proof fn same_until_a_change_ends(
  initial: Conditions,
  changes: [Change],
  start: Moment,
  end: Moment,
) {
  require start <= end
  require every change in changes { not start < change.period.end <= end }

  claim in_force(initial, changes, end) == in_force(initial, changes, start)

  if changes.size > 0 {
    same_until_a_change_ends(initial, changes[..changes.size - 1], start, end)
  }
}

// Cuts the validity wherever a change starts or ends, so that nothing changes within a piece.
fn steady_periods(forecast: Forecast) -> List<Period> {
  claim every piece in result { is_steady(forecast, piece) }
  claim every moment: Moment {
    if forecast.validity.has(moment) {
      any piece in result { piece.has(moment) }
    }
  }

  var cuts: List<Moment> = [forecast.validity.start, forecast.validity.end]
  for index, change in forecast.changes {
    invariant every done in forecast.changes[..index] {
      (cuts.has(done.period.start) or not forecast.validity.has(done.period.start))
        and (cuts.has(done.period.end) or not forecast.validity.has(done.period.end))
    }

    if forecast.validity.has(change.period.start) { cuts.push(change.period.start) }
    if forecast.validity.has(change.period.end) { cuts.push(change.period.end) }
  }

  cuts.sort()
  cuts.dedup()
  prove every cut in cuts { forecast.validity.start <= cut <= forecast.validity.end }
  prove every change in forecast.changes {
    (cuts.has(change.period.start) or not forecast.validity.has(change.period.start))
      and (cuts.has(change.period.end) or not forecast.validity.has(change.period.end))
  }

  periods_between(cuts)
}

fn periods_between(cuts: [Moment]) -> List<Period> {
  proved require cuts.size > 0
  proved require every later in 0..cuts.size {
    every earlier in 0..later { cuts[earlier] < cuts[later] }
  }

  claim every piece in result {
    piece.start < piece.end
      and cuts.has(piece.start)
      and cuts.has(piece.end)
      and every cut in cuts { not piece.start < cut < piece.end }
  }

  claim every moment: Moment {
    if cuts[0] <= moment < cuts[cuts.size - 1] {
      any piece in result { piece.has(moment) }
    }
  }

  List.filled_by(cuts.size - 1, index => Period { start: cuts[index], end: cuts[index + 1] })
}

// Whether the figure is its cause's worst at this moment, and worse than any more certain one.
spec fn is_figure_to_list(
  forecast: Forecast,
  moment: Moment,
  figure: Figure,
  cause: Cause,
) -> Bool {
  forecast.states_figure_at(figure, moment, cause) and every other: Figure {
    every other_cause: Cause {
      if other.measure() == figure.measure()
          and forecast.states_figure_at(other, moment, other_cause) {
        (other_cause != cause or not is_worse_for_flying(other, figure))
          and (doubt(other_cause) >= doubt(cause) or is_worse_for_flying(figure, other))
      }
    }
  }
}

spec fn Crossing.is_true_figure(self, forecast: Forecast, limit: Figure) -> Bool {
  @breach is :beyond(figure, crossed)
    and crossed == limit
    and is_worse_for_flying(figure, limit)
    and forecast.validity.start <= @period.start < @period.end <= forecast.validity.end
    and every moment: Moment {
      if @period.start <= moment < @period.end {
        is_figure_to_list(forecast, moment, figure, @cause)
      }
    }
}

spec fn Crossing.is_true_hazard(self, forecast: Forecast, limits: Limits) -> Bool {
  @breach is :forbidden(hazard)
    and not limits.allows_hazard(hazard)
    and forecast.validity.start <= @period.start < @period.end <= forecast.validity.end
    and every moment: Moment {
      if @period.start <= moment < @period.end {
        is_hazard_to_list(forecast, moment, hazard, @cause)
      }
    }
}

// Whether the hazard is stated for this moment by this cause, and by no more certain one.
spec fn is_hazard_to_list(
  forecast: Forecast,
  moment: Moment,
  hazard: Hazard,
  cause: Cause,
) -> Bool {
  forecast.states_hazard_at(hazard, moment, cause) and every other: Cause {
    if forecast.states_hazard_at(hazard, moment, other) { doubt(cause) <= doubt(other) }
  }
}

spec fn Crossing.is_true(self, forecast: Forecast, limits: Limits) -> Bool {
  @is_true_hazard(forecast, limits)
    or any limit in limits.figures { @is_true_figure(forecast, limit) }
}

// Whether it's listed for this moment, with this cause or a more certain one.
spec fn Crossing.stands_for(self, moment: Moment, cause: Cause) -> Bool {
  @period.start <= moment < @period.end and doubt(@cause) <= doubt(cause)
}

// Whether each wind and weather group is listed for each moment of the period at which it crosses,
// as no less certain than it's forecast.
spec fn lists_hazards(
  found: [Crossing],
  forecast: Forecast,
  period: Period,
  limits: Limits,
) -> Bool {
  every hazard: Hazard {
    every moment: Moment {
      every cause: Cause {
        if period.start <= moment < period.end
            and forecast.states_hazard_at(hazard, moment, cause) {
          limits.allows_hazard(hazard) or any crossing in found {
            crossing.breach == :forbidden(hazard) and crossing.stands_for(moment, cause)
          }
        }
      }
    }
  }
}

// Whether each figure that's beyond the limit at any moment of the period has a crossing that's at
// least as bad, and at least as certain.
spec fn lists_figures(
  found: [Crossing],
  forecast: Forecast,
  period: Period,
  limit: Figure,
) -> Bool {
  every figure: Figure {
    every moment: Moment {
      every cause: Cause {
        if period.start <= moment < period.end
            and forecast.states_figure_at(figure, moment, cause)
            and is_worse_for_flying(figure, limit) {
          any crossing in found {
            crossing.breach is :beyond(listed, crossed)
              and crossed == limit
              and not is_worse_for_flying(figure, listed)
              and crossing.stands_for(moment, cause)
          }
        }
      }
    }
  }
}

// Returns the crossings of a limit in a period in which nothing changes, the most certain first.
fn steady_figures(forecast: Forecast, period: Period, limit: Figure) -> List<Crossing> {
  proved require is_steady(forecast, period)

  claim every crossing in result { crossing.is_true_figure(forecast, limit) }
  claim lists_figures(result, forecast, period, limit)

  proof same_conditions_prevail(forecast, period)
  worst = forecast.worst_figures_at(period.start, limit.measure())
  causes_to_list(worst, limit)
    .map(cause => Crossing { period, breach: :beyond(worst[cause], limit), cause })
}

// Returns each cause whose figure is beyond the limit, and beyond that of every more certain cause.
// The most certain comes first.
fn causes_to_list(worst: Map<Cause, Figure>, limit: Figure) -> List<Cause> {
  claim every cause in result {
    worst.has(cause) and is_beyond(worst[cause], limit) and every other, figure in worst {
      doubt(other) >= doubt(cause) or is_beyond(worst[cause], figure)
    }
  }

  claim every cause, figure in worst {
    not is_beyond(figure, limit) or any listed in result {
      doubt(listed) <= doubt(cause) and not is_beyond(figure, worst[listed])
    }
  }

  causes = worst.keys().sorted_by(doubt)
  var found = List<Cause>(), to_exceed = limit
  for index, cause in causes {
    invariant every listed in found { worst.has(listed) }

    // The figure to exceed starts at the limit, and only gets worse.
    invariant not is_beyond(limit, to_exceed)
    invariant every earlier in causes[..index] { not is_beyond(worst[earlier], to_exceed) }
    invariant to_exceed == limit
      or any earlier in causes[..index] { found.has(earlier) and worst[earlier] == to_exceed }

    invariant every earlier in causes[..index] {
      not is_beyond(worst[earlier], limit) or any listed in found {
        doubt(listed) <= doubt(earlier) and not is_beyond(worst[earlier], worst[listed])
      }
    }

    if is_beyond(worst[cause], to_exceed) {
      found.push(cause)
      to_exceed = worst[cause]
    }
  }

  found
}

// Returns the crossings of winds and weather in a period in which nothing changes.
fn steady_hazards(forecast: Forecast, period: Period, limits: Limits) -> List<Crossing> {
  proved require is_steady(forecast, period)

  claim every crossing in result { crossing.is_true_hazard(forecast, limits) }
  claim lists_hazards(result, forecast, period, limits)

  // A wind can cross only where there are runways, and weather only where some is to be avoided.
  // With neither, this saves going through all of the changes for each piece.
  if limits.runways.is_empty() and limits.avoid.is_empty() { return [] }

  proof same_conditions_prevail(forecast, period)
  stated = forecast.hazards_in(period)
  var found = List<Crossing>()
  for hazard, cause in stated {
    // The prover can find this by itself, but only after a long search that doesn't always succeed.
    invariant every done, surest in stated {
      _rest.has(done)
        or limits.allows_hazard(done)
        or found.has(Crossing { period, breach: :forbidden(done), cause: surest })
    }

    if limits.forbids_hazard(hazard) {
      found.push(Crossing { period, breach: :forbidden(hazard), cause })
    }
  }

  found
}

// Returns all of the crossings in a period in which nothing changes, in the order of the list.
fn steady_crossings(forecast: Forecast, period: Period, limits: Limits) -> List<Crossing> {
  proved require is_steady(forecast, period)

  claim every crossing in result { crossing.is_true(forecast, limits) }
  claim every limit in limits.figures { lists_figures(result, forecast, period, limit) }
  claim lists_hazards(result, forecast, period, limits)

  limits.figures.flat_map(limit => steady_figures(forecast, period, limit))
    + steady_hazards(forecast, period, limits)
}

// Each crossing runs on while its breach and its cause last. Several may cross at once, so the one
// to extend isn't always the last.
fn crossings(forecast: Forecast, limits: Limits) -> List<Crossing> {
  claim every crossing in result { crossing.is_true(forecast, limits) }
  claim every limit in limits.figures { lists_figures(result, forecast, forecast.validity, limit) }
  claim lists_hazards(result, forecast, forecast.validity, limits)

  // `latest` has the position of each breach's last line, and needs no cause in its key, because a
  // piece lists a breach just once. A hazard comes under its most certain cause alone, and a figure
  // only if it's worse than those of more certain causes. So no earlier line can reach this piece.
  var found = List<Crossing>(), latest = Map<Breach, Size>()
  pieces = steady_periods(forecast)
  for done, period in pieces {
    invariant every breach, at in latest { at < found.size and found[at].breach == breach }
    invariant every piece in pieces[..done] { lists_hazards(found, forecast, piece, limits) }
    invariant every piece in pieces[..done] {
      every limit in limits.figures { lists_figures(found, forecast, piece, limit) }
    }

    here = steady_crossings(forecast, period, limits)
    spec before = found
    for index, crossing in here {
      invariant every listed in found { listed.is_true(forecast, limits) }
      invariant every breach, at in latest { at < found.size and found[at].breach == breach }
      invariant every earlier in before {
        any listed in found { listed.covers(earlier) }
      }

      invariant every earlier in here[..index] {
        any listed in found { listed.covers(earlier) }
      }

      if latest.get(crossing.breach) is some(at)
          and found[at].period.end == crossing.period.start
          and found[at].cause == crossing.cause {
        found[at].period = Period { start: found[at].period.start, end: crossing.period.end }
      } else {
        latest[crossing.breach] = found.size
        found.push(crossing)
      }
    }
  }

  found
}

spec fn Crossing.covers(self, other: Crossing) -> Bool {
  @breach == other.breach
    and @cause == other.cause
    and @period.start <= other.period.start
    and other.period.end <= @period.end
}
