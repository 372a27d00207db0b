// A forecast, and how its changes unfold over time. Nothing here assumes that the changes are in
// order or apart, since the editor draws a forecast while it still has mistakes.
part statements

import ./calendar { Period }
import ./conditions { Conditions, Figure, Hazard, Measure, Stated }

pub table Kind | code: Str      | title: Str                         | is_lasting: Bool {
  immediate    | "FM"           | "Immediate change"                 | true
  gradual      | "BECMG"        | "Gradual change"                   | true
  temporary    | "TEMPO"        | "Temporary change"                 | false
  chance_30    | "PROB30"       | "30% chance"                       | false
  chance_40    | "PROB40"       | "40% chance"                       | false
  temporary_30 | "PROB30 TEMPO" | "30% chance of a temporary change" | false
  temporary_40 | "PROB40 TEMPO" | "40% chance of a temporary change" | false
}

// A lasting change is complete at the end of its period. An immediate one has an empty period.
pub data Change { kind: Kind, period: Period, stated: Stated }

pub data Forecast { validity: Period, initial: Conditions, changes: List<Change> }

// Returns the conditions after every lasting change that is complete at this moment.
pub fn Forecast.prevailing(self, moment: Moment) -> Conditions {
  claim result == in_force(@initial, @changes, moment)

  var conditions = @initial
  for change in @changes {
    if change.kind.is_lasting and change.period.end <= moment {
      conditions = conditions.changed_by(change.stated)
    }
  }

  conditions
}

// The opening conditions, changed in turn by each immediate or gradual change that is complete.
pub spec fn in_force(initial: Conditions, changes: [Change], moment: Moment) -> Conditions {
  last = changes.last() else return initial
  earlier = in_force(initial, changes[..changes.size - 1], moment)
  is_complete = last.kind is :immediate | :gradual and last.period.end <= moment
  if is_complete { earlier.changed_by(last.stated) } else { earlier }
}

// **A temporary change never alters the conditions that follow it.** What prevails at any moment is
// what would prevail if only the immediate and gradual changes had been written.
pub proof fn only_lasting_changes_prevail(full: Forecast, lasting: Forecast, moment: Moment) {
  require lasting.initial == full.initial
  require lasting.changes == full.changes.filter(change => change.kind is :immediate | :gradual)

  claim full.prevailing(moment) == lasting.prevailing(moment)

  in_force_without_temporary(full.initial, full.changes, moment)
}

proof fn in_force_without_temporary(initial: Conditions, changes: [Change], moment: Moment) {
  claim in_force(initial, changes, moment)
    == in_force(initial, changes.filter(change => change.kind is :immediate | :gradual), moment)

  if changes.size > 0 {
    in_force_without_temporary(initial, changes[..changes.size - 1], moment)
  }
}
