// What a forecast states, and why. It states figures and hazards, each at a moment or in a period,
// and each by some cause. The spec functions say what that means, for the claims here and in
// assessment. Below them is the code that finds what's stated.
part of forecast

// Why a forecast states something: it prevails, or a change of this kind is under way.
pub type Cause = prevailing | change(Kind)

// Ranks the causes, from the most certain. An FM takes no time, so it's never the cause of a
// crossing. It has a rank because it can be the cause for a period that it splits, such as an hour.
pub table doubt(cause: Cause) -> Int {
  :prevailing            => 0
  :change(:immediate)    => 1
  :change(:gradual)      => 2
  :change(:temporary)    => 3
  :change(:chance_40)    => 4
  :change(:temporary_40) => 5
  :change(:chance_30)    => 6
  :change(:temporary_30) => 7
}

// Whether the figure prevails at this moment, or such a change is under way and would make it so.
pub spec fn Forecast.states_figure_at(self, figure: Figure, moment: Moment, cause: Cause) -> Bool {
  prevailing = in_force(@initial, @changes, moment)
  :change(kind) = cause else return prevailing.figure(figure.measure()) == figure
  any change in @changes {
    change.kind == kind
      and change.period.start <= moment < change.period.end
      and prevailing.changed_by(change.stated).figure(figure.measure()) == figure
  }
}

// Whether the figure prevails as the period begins, or such a change falls in the period and would
// make it so.
pub spec fn Forecast.states_figure_in(self, figure: Figure, period: Period, cause: Cause) -> Bool {
  prevailing = in_force(@initial, @changes, period.start)
  :change(kind) = cause else return prevailing.figure(figure.measure()) == figure
  any change in @changes {
    change.kind == kind
      and change.period.start < period.end
      and period.start < change.period.end
      and prevailing.changed_by(change.stated).figure(figure.measure()) == figure
  }
}

// Whether the hazard prevails at this moment, or such a change is under way and has it. So a
// gradual change's old and new hazards are both stated while it lasts.
pub spec fn Forecast.states_hazard_at(self, hazard: Hazard, moment: Moment, cause: Cause) -> Bool {
  prevailing = in_force(@initial, @changes, moment)
  :change(kind) = cause else return hazard.is_among(prevailing.wind, prevailing.weather)
  any change in @changes {
    change.kind == kind
      and change.period.start <= moment < change.period.end
      and change.has_hazard(hazard)
  }
}

// Whether the hazard prevails as the period begins, or such a change falls in the period and has
// it.
pub spec fn Forecast.states_hazard_in(self, hazard: Hazard, period: Period, cause: Cause) -> Bool {
  :change(kind) = cause else return @states_hazard_at(hazard, period.start, :prevailing)
  any change in @changes {
    change.kind == kind
      and change.period.start < period.end
      and period.start < change.period.end
      and change.has_hazard(hazard)
  }
}

pub spec fn Change.has_hazard(self, hazard: Hazard) -> Bool {
  match hazard {
    :wind(wind) => @stated.wind == wind
    :weather(group) => @stated.weather is some(groups) and groups.has(group)
  }
}

// Whether each figure of the measure that's stated for a moment is at most this severe. That's what
// prevails, and what each change under way would make of it: for a gradual change, the old and new.
pub spec fn Forecast.has_no_worse_figure_at(
  self,
  moment: Moment,
  measure: Measure,
  severity: Int,
) -> Bool {
  prevailing = in_force(@initial, @changes, moment)
  prevailing.severity(measure) <= severity and every change in @changes {
    if change.period.start <= moment < change.period.end {
      prevailing.changed_by(change.stated).severity(measure) <= severity
    }
  }
}

// Whether no figure that's stated for any moment of the period is worse than this one.
pub spec fn Forecast.has_no_worse_figure_in(self, period: Period, figure: Figure) -> Bool {
  every moment: Moment {
    if period.start <= moment < period.end {
      @has_no_worse_figure_at(moment, figure.measure(), figure.severity())
    }
  }
}

pub spec fn Forecast.is_worst_figure_in(self, figure: Figure, period: Period) -> Bool {
  @has_no_worse_figure_in(period, figure)
    and any cause: Cause { @states_figure_in(figure, period, cause) }
}

// Returns the worst figure of one measure that's stated for any part of the period. Of two that are
// equally bad, it returns the one that prevails.
pub fn Forecast.worst_figure_in(self, period: Period, measure: Measure) -> Figure {
  // **Nothing is missed, or made up,** and a temporary change that has ended doesn't count.
  claim result.measure() == measure and @is_worst_figure_in(result, period)

  prevailing = @prevailing(period.start)
  var worst = prevailing.figure(measure)
  spec var cause = Cause.prevailing
  for index, change in @changes {
    invariant worst.measure() == measure and @states_figure_in(worst, period, cause)

    // The worst so far is no better than what prevails.
    invariant worst.severity() >= prevailing.severity(measure)

    // Nor is it better than what any change so far would make of that.
    invariant every earlier in @changes[..index] {
      if earlier.period.overlaps(period) {
        prevailing.changed_by(earlier.stated).severity(measure) <= worst.severity()
      }
    }

    if not change.period.overlaps(period) { continue }

    figure = (copy prevailing).changed_by(change.stated).figure(measure)
    if figure.severity() > worst.severity() {
      worst = figure
      spec cause = :change(change.kind)
    }
  }

  prove every moment: Moment {
    if period.has(moment) { @has_no_worse_figure_at(moment, measure, worst.severity()) }
  } by {
    bound_holds_throughout(self, period, moment, measure, worst.severity())
  }

  worst
}

// **During a gradual change, the worse of the old and new conditions is tested.**
pub proof fn both_ends_of_a_gradual_change_count(
  forecast: Forecast,
  change: Change,
  period: Period,
  moment: Moment,
  measure: Measure,
) {
  require forecast.changes.has(change) and change.kind is :gradual
  require change.period.has(moment) and period.has(moment)

  claim forecast.worst_figure_in(period, measure).severity() >= max(
    forecast.prevailing(moment).severity(measure),
    forecast.prevailing(moment).changed_by(change.stated).severity(measure),
  )
}

// Returns the worst figure of one measure that each cause states for this moment. Of two that are
// equally bad, that's the earlier change's.
pub fn Forecast.worst_figures_at(self, moment: Moment, measure: Measure) -> Map<Cause, Figure> {
  // **Nothing is missed, or made up.**
  claim every figure: Figure {
    every cause: Cause {
      if figure.measure() == measure and @states_figure_at(figure, moment, cause) {
        result.has(cause) and figure.severity() <= result[cause].severity()
      }
    }
  }

  claim every cause, figure in result {
    figure.measure() == measure and @states_figure_at(figure, moment, cause)
  }

  prevailing = @prevailing(moment)
  var found = Map<Cause, Figure>()
  found[:prevailing] = prevailing.figure(measure)
  for index, change in @changes {
    invariant found.has(:prevailing) and found[:prevailing] == prevailing.figure(measure)
    invariant every earlier in @changes[..index] {
      if earlier.period.has(moment) {
        found.has(:change(earlier.kind))
          and prevailing.changed_by(earlier.stated).severity(measure)
            <= found[:change(earlier.kind)].severity()
      }
    }

    if not change.period.has(moment) { continue }

    figure = (copy prevailing).changed_by(change.stated).figure(measure)
    if found.get(:change(change.kind)) is some(worst) and worst.severity() >= figure.severity() {
      continue
    }

    found[:change(change.kind)] = figure
  }

  found
}

// Returns each wind and weather group that's stated for any part of the period, with its most
// certain cause.
pub fn Forecast.hazards_in(self, period: Period) -> Map<Hazard, Cause> {
  // **Nothing is missed, or made up.**
  claim every hazard: Hazard {
    every moment: Moment {
      every cause: Cause {
        if period.has(moment) and @states_hazard_at(hazard, moment, cause) { result.has(hazard) }
      }
    }
  }

  claim every hazard, cause in result { @states_hazard_in(hazard, period, cause) }
  claim every hazard: Hazard {
    every cause: Cause {
      if @states_hazard_in(hazard, period, cause) { has_as_certain(result, hazard, cause) }
    }
  }

  prevailing = @prevailing(period.start)
  var found = Map<Hazard, Cause>()
  add_hazards(edit found, conditions.hazards(prevailing.wind, prevailing.weather), :prevailing)
  for index, change in @changes {
    invariant every hazard: Hazard {
      if @states_hazard_at(hazard, period.start, :prevailing) {
        has_as_certain(found, hazard, :prevailing)
      }
    }

    invariant every earlier in @changes[..index] {
      every hazard: Hazard {
        if earlier.period.overlaps(period) and earlier.has_hazard(hazard) {
          has_as_certain(found, hazard, :change(earlier.kind))
        }
      }
    }

    if not change.period.overlaps(period) { continue }
    add_hazards(
      edit found,
      conditions.hazards(change.stated.wind, change.stated.weather else []),
      :change(change.kind),
    )
  }

  prove every hazard: Hazard {
    every moment: Moment {
      if period.has(moment) and @states_hazard_at(hazard, moment, :prevailing) { found.has(hazard) }
    }
  } by {
    prevails_only_by_a_change(@initial, @changes, period.start, moment, hazard)
  }

  found
}

// Whether it's there with this cause, or a more certain one.
pub spec fn has_as_certain(found: Map<Hazard, Cause>, hazard: Hazard, cause: Cause) -> Bool {
  found.has(hazard) and doubt(found[hazard]) <= doubt(cause)
}

fn add_hazards(edit found: Map<Hazard, Cause>, hazards: [Hazard], cause: Cause) {
  claim every hazard: Hazard {
    found.has(hazard) == ((old found).has(hazard) or hazards.has(hazard))
  }

  claim every hazard, known in found {
    if hazards.has(hazard) and not has_as_certain(old found, hazard, cause) {
      known == cause
    } else {
      known == (old found)[hazard]
    }
  }

  for hazard in hazards {
    if found.get(hazard) is some(known) and doubt(known) <= doubt(cause) { continue }
    found[hazard] = cause
  }
}

proof fn bound_holds_throughout(
  forecast: Forecast,
  period: Period,
  moment: Moment,
  measure: Measure,
  bound: Int,
) {
  require period.has(moment)
  require in_force(forecast.initial, forecast.changes, period.start).severity(measure) <= bound
  require every change in forecast.changes {
    if change.period.overlaps(period) {
      in_force(forecast.initial, forecast.changes, period.start)
          .changed_by(change.stated)
          .severity(measure)
        <= bound
    }
  }

  claim forecast.has_no_worse_figure_at(moment, measure, bound)

  at_start = in_force(forecast.initial, forecast.changes, period.start)
  differs_only_by_a_change(
    forecast.initial, forecast.changes, period.start, moment, measure, at_start,
  )
}

// If a figure differs between two moments, a change that ended between them stated the later one,
// and so gives that figure when it's applied to any `other` conditions.
proof fn differs_only_by_a_change(
  initial: Conditions,
  changes: [Change],
  start: Moment,
  end: Moment,
  measure: Measure,
  other: Conditions,
) {
  require start <= end

  claim in_force(initial, changes, end).severity(measure)
      == in_force(initial, changes, start).severity(measure)
    or any change in changes {
      start < change.period.end <= end
        and other.changed_by(change.stated).severity(measure)
          == in_force(initial, changes, end).severity(measure)
    }

  if changes.size > 0 {
    differs_only_by_a_change(initial, changes[..changes.size - 1], start, end, measure, other)
  }
}

// What prevails at the later of two moments did so at the earlier, or a change that ended between
// them stated it.
proof fn prevails_only_by_a_change(
  initial: Conditions,
  changes: [Change],
  start: Moment,
  end: Moment,
  hazard: Hazard,
) {
  claim if start <= end
      and hazard.is_among(
        in_force(initial, changes, end).wind,
        in_force(initial, changes, end).weather,
      ) {
    hazard.is_among(
      in_force(initial, changes, start).wind,
      in_force(initial, changes, start).weather,
    )
      or any change in changes {
        start < change.period.end <= end and change.has_hazard(hazard)
      }
  }

  if changes.size > 0 {
    prevails_only_by_a_change(initial, changes[..changes.size - 1], start, end, hazard)
  }
}
