// A forecast, and how its changes unfold over time. Nothing here assumes that the changes are in
// order or apart, since the editor draws a forecast while it still has mistakes.
part statements

import ./calendar { Period }
import ./conditions { Conditions, Figure, Hazard, Measure, Stated }

pub table Kind | code: Str      | title: Str                         | is_lasting: Bool {
  immediate    | "FM"           | "Immediate change"                 | true
  gradual      | "BECMG"        | "Gradual change"                   | true
  temporary    | "TEMPO"        | "Temporary change"                 | false
  chance_30    | "PROB30"       | "30% chance"                       | false
  chance_40    | "PROB40"       | "40% chance"                       | false
  temporary_30 | "PROB30 TEMPO" | "30% chance of a temporary change" | false
  temporary_40 | "PROB40 TEMPO" | "40% chance of a temporary change" | false
}

// A lasting change is complete at the end of its period. An immediate one has an empty period.
pub data Change { kind: Kind, period: Period, stated: Stated }

pub data Forecast { validity: Period, initial: Conditions, changes: List<Change> }

// Returns the conditions after every lasting change that is complete at this moment.
pub fn Forecast.prevailing(self, moment: Moment) -> Conditions {
  claim result == in_force(@initial, @changes, moment)

  var conditions = @initial
  for change in @changes {
    if change.kind.is_lasting and change.period.end <= moment {
      conditions = conditions.changed_by(change.stated)
    }
  }

  conditions
}

// The opening conditions, changed in turn by each immediate or gradual change that is complete.
pub spec fn in_force(initial: Conditions, changes: [Change], moment: Moment) -> Conditions {
  last = changes.last() else return initial
  earlier = in_force(initial, changes[..changes.size - 1], moment)
  is_complete = last.kind is :immediate | :gradual and last.period.end <= moment
  if is_complete { earlier.changed_by(last.stated) } else { earlier }
}

// **A temporary change never alters the conditions that follow it.** What prevails at any moment is
// what would prevail if only the immediate and gradual changes had been written.
pub proof fn only_lasting_changes_prevail(full: Forecast, lasting: Forecast, moment: Moment) {
  require lasting.initial == full.initial
  require lasting.changes == full.changes.filter(change => change.kind is :immediate | :gradual)

  claim full.prevailing(moment) == lasting.prevailing(moment)

  in_force_without_temporary(full.initial, full.changes, moment)
}

proof fn in_force_without_temporary(initial: Conditions, changes: [Change], moment: Moment) {
  claim in_force(initial, changes, moment)
    == in_force(initial, changes.filter(change => change.kind is :immediate | :gradual), moment)

  if changes.size > 0 {
    in_force_without_temporary(initial, changes[..changes.size - 1], moment)
  }
}

// Returns the worst figure of one measure that's stated for any part of the period. Of two that are
// equally bad, it returns the one that prevails.
pub fn Forecast.worst_figure_in(self, period: Period, measure: Measure) -> Figure {
  // **Nothing is missed, or made up,** and a temporary change that has ended doesn't count.
  claim result.measure() == measure and @is_worst_figure_in(result, period)

  prevailing = @prevailing(period.start)
  var worst = prevailing.figure(measure)
  spec var cause = Cause.prevailing
  for index, change in @changes {
    invariant worst.measure() == measure and @states_figure_in(worst, period, cause)

    // The worst so far is no better than what prevails.
    invariant worst.severity() >= prevailing.severity(measure)

    // Nor is it better than what any change so far would make of that.
    invariant every earlier in @changes[..index] {
      if earlier.period.overlaps(period) {
        prevailing.changed_by(earlier.stated).severity(measure) <= worst.severity()
      }
    }

    if not change.period.overlaps(period) { continue }

    figure = (copy prevailing).changed_by(change.stated).figure(measure)
    if figure.severity() > worst.severity() {
      worst = figure
      spec cause = :change(change.kind)
    }
  }

  prove every moment: Moment {
    if period.has(moment) { @has_no_worse_figure_at(moment, measure, worst.severity()) }
  } by {
    bound_holds_throughout(self, period, moment, measure, worst.severity())
  }

  worst
}

// Returns the worst figure of one measure that each cause states for this moment. Of two that are
// equally bad, that's the earlier change's.
pub fn Forecast.worst_figures_at(self, moment: Moment, measure: Measure) -> Map<Cause, Figure> {
  // **Nothing is missed, or made up.**
  claim every figure: Figure {
    every cause: Cause {
      if figure.measure() == measure and @states_figure_at(figure, moment, cause) {
        result.has(cause) and figure.severity() <= result[cause].severity()
      }
    }
  }

  claim every cause, figure in result {
    figure.measure() == measure and @states_figure_at(figure, moment, cause)
  }

  prevailing = @prevailing(moment)
  var found = Map<Cause, Figure>()
  found[:prevailing] = prevailing.figure(measure)
  for index, change in @changes {
    invariant found.has(:prevailing) and found[:prevailing] == prevailing.figure(measure)
    invariant every earlier in @changes[..index] {
      if earlier.period.has(moment) {
        found.has(:change(earlier.kind))
          and prevailing.changed_by(earlier.stated).severity(measure)
            <= found[:change(earlier.kind)].severity()
      }
    }

    if not change.period.has(moment) { continue }

    figure = (copy prevailing).changed_by(change.stated).figure(measure)
    if found.get(:change(change.kind)) is some(worst) and worst.severity() >= figure.severity() {
      continue
    }

    found[:change(change.kind)] = figure
  }

  found
}

// Returns each wind and weather group that's stated for any part of the period, with its most
// certain cause.
pub fn Forecast.hazards_in(self, period: Period) -> Map<Hazard, Cause> {
  // **Nothing is missed, or made up.**
  claim every hazard: Hazard {
    every moment: Moment {
      every cause: Cause {
        if period.has(moment) and @states_hazard_at(hazard, moment, cause) { result.has(hazard) }
      }
    }
  }

  claim every hazard, cause in result { @states_hazard_in(hazard, period, cause) }
  claim every hazard: Hazard {
    every cause: Cause {
      if @states_hazard_in(hazard, period, cause) { has_as_certain(result, hazard, cause) }
    }
  }

  prevailing = @prevailing(period.start)
  var found = Map<Hazard, Cause>()
  add_hazards(edit found, conditions.hazards(prevailing.wind, prevailing.weather), :prevailing)
  for index, change in @changes {
    invariant every hazard: Hazard {
      if @states_hazard_at(hazard, period.start, :prevailing) {
        has_as_certain(found, hazard, :prevailing)
      }
    }

    invariant every earlier in @changes[..index] {
      every hazard: Hazard {
        if earlier.period.overlaps(period) and earlier.has_hazard(hazard) {
          has_as_certain(found, hazard, :change(earlier.kind))
        }
      }
    }

    if not change.period.overlaps(period) { continue }
    add_hazards(
      edit found,
      conditions.hazards(change.stated.wind, change.stated.weather else []),
      :change(change.kind),
    )
  }

  prove every hazard: Hazard {
    every moment: Moment {
      if period.has(moment) and @states_hazard_at(hazard, moment, :prevailing) { found.has(hazard) }
    }
  } by {
    prevails_only_by_a_change(@initial, @changes, period.start, moment, hazard)
  }

  found
}

// Whether it's there with this cause, or a more certain one.
pub spec fn has_as_certain(found: Map<Hazard, Cause>, hazard: Hazard, cause: Cause) -> Bool {
  found.has(hazard) and doubt(found[hazard]) <= doubt(cause)
}

fn add_hazards(edit found: Map<Hazard, Cause>, hazards: [Hazard], cause: Cause) {
  claim every hazard: Hazard {
    found.has(hazard) == ((old found).has(hazard) or hazards.has(hazard))
  }

  claim every hazard, known in found {
    if hazards.has(hazard) and not has_as_certain(old found, hazard, cause) {
      known == cause
    } else {
      known == (old found)[hazard]
    }
  }

  for hazard in hazards {
    if found.get(hazard) is some(known) and doubt(known) <= doubt(cause) { continue }
    found[hazard] = cause
  }
}

// What prevails at the later of two moments did so at the earlier, or a change that ended between
// them stated it.
proof fn prevails_only_by_a_change(
  initial: Conditions,
  changes: [Change],
  start: Moment,
  end: Moment,
  hazard: Hazard,
) {
  claim if start <= end
      and hazard.is_among(
        in_force(initial, changes, end).wind,
        in_force(initial, changes, end).weather,
      ) {
    hazard.is_among(
      in_force(initial, changes, start).wind,
      in_force(initial, changes, start).weather,
    )
      or any change in changes {
        start < change.period.end <= end and change.has_hazard(hazard)
      }
  }

  if changes.size > 0 {
    prevails_only_by_a_change(initial, changes[..changes.size - 1], start, end, hazard)
  }
}

// **During a gradual change, the worse of the old and new conditions is tested.**
pub proof fn both_ends_of_a_gradual_change_count(
  forecast: Forecast,
  change: Change,
  period: Period,
  moment: Moment,
  measure: Measure,
) {
  require forecast.changes.has(change) and change.kind is :gradual
  require change.period.has(moment) and period.has(moment)

  claim forecast.worst_figure_in(period, measure).severity() >= max(
    forecast.prevailing(moment).severity(measure),
    forecast.prevailing(moment).changed_by(change.stated).severity(measure),
  )
}

proof fn bound_holds_throughout(
  forecast: Forecast,
  period: Period,
  moment: Moment,
  measure: Measure,
  bound: Int,
) {
  require period.has(moment)
  require in_force(forecast.initial, forecast.changes, period.start).severity(measure) <= bound
  require every change in forecast.changes {
    if change.period.overlaps(period) {
      in_force(forecast.initial, forecast.changes, period.start)
          .changed_by(change.stated)
          .severity(measure)
        <= bound
    }
  }

  claim forecast.has_no_worse_figure_at(moment, measure, bound)

  at_start = in_force(forecast.initial, forecast.changes, period.start)
  differs_only_by_a_change(
    forecast.initial, forecast.changes, period.start, moment, measure, at_start,
  )
}

// If a figure differs between two moments, a change that ended between them stated the later one,
// and so gives that figure when it's applied to any `other` conditions.
proof fn differs_only_by_a_change(
  initial: Conditions,
  changes: [Change],
  start: Moment,
  end: Moment,
  measure: Measure,
  other: Conditions,
) {
  require start <= end

  claim in_force(initial, changes, end).severity(measure)
      == in_force(initial, changes, start).severity(measure)
    or any change in changes {
      start < change.period.end <= end
        and other.changed_by(change.stated).severity(measure)
          == in_force(initial, changes, end).severity(measure)
    }

  if changes.size > 0 {
    differs_only_by_a_change(initial, changes[..changes.size - 1], start, end, measure, other)
  }
}
