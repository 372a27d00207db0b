// What a forecast states, and why. It states figures and hazards, each at a moment or in a period,
// and each by some cause. The claims about hours, crossings and verdicts are written in these
// terms.
part of forecast

// Why a forecast states something: it prevails, or a change of this kind is under way.
pub type Cause = prevailing | change(Kind)

// Ranks the causes, from the most certain. An FM takes no time, so it's never the cause of a
// crossing. It has a rank because it can be the cause for a period that it splits, such as an hour.
pub table doubt(cause: Cause) -> Int {
  :prevailing            => 0
  :change(:immediate)    => 1
  :change(:gradual)      => 2
  :change(:temporary)    => 3
  :change(:chance_40)    => 4
  :change(:temporary_40) => 5
  :change(:chance_30)    => 6
  :change(:temporary_30) => 7
}

// Whether the figure prevails at this moment, or such a change is under way and would make it so.
pub spec fn Forecast.states_figure_at(self, figure: Figure, moment: Moment, cause: Cause) -> Bool {
  prevailing = in_force(@initial, @changes, moment)
  :change(kind) = cause else return prevailing.figure(figure.measure()) == figure
  any change in @changes {
    change.kind == kind
      and change.period.start <= moment < change.period.end
      and prevailing.changed_by(change.stated).figure(figure.measure()) == figure
  }
}

// Whether the figure prevails as the period begins, or such a change falls in the period and would
// make it so.
pub spec fn Forecast.states_figure_in(self, figure: Figure, period: Period, cause: Cause) -> Bool {
  prevailing = in_force(@initial, @changes, period.start)
  :change(kind) = cause else return prevailing.figure(figure.measure()) == figure
  any change in @changes {
    change.kind == kind
      and change.period.start < period.end
      and period.start < change.period.end
      and prevailing.changed_by(change.stated).figure(figure.measure()) == figure
  }
}

// Whether the hazard prevails at this moment, or such a change is under way and has it. So a
// gradual change's old and new hazards are both stated while it lasts.
pub spec fn Forecast.states_hazard_at(self, hazard: Hazard, moment: Moment, cause: Cause) -> Bool {
  prevailing = in_force(@initial, @changes, moment)
  :change(kind) = cause else return hazard.is_among(prevailing.wind, prevailing.weather)
  any change in @changes {
    change.kind == kind
      and change.period.start <= moment < change.period.end
      and change.has_hazard(hazard)
  }
}

// Whether the hazard prevails as the period begins, or such a change falls in the period and has
// it.
pub spec fn Forecast.states_hazard_in(self, hazard: Hazard, period: Period, cause: Cause) -> Bool {
  :change(kind) = cause else return @states_hazard_at(hazard, period.start, :prevailing)
  any change in @changes {
    change.kind == kind
      and change.period.start < period.end
      and period.start < change.period.end
      and change.has_hazard(hazard)
  }
}

pub spec fn Change.has_hazard(self, hazard: Hazard) -> Bool {
  match hazard {
    :wind(wind) => @stated.wind == wind
    :weather(group) => @stated.weather is some(groups) and groups.has(group)
  }
}

// Whether each figure of the measure that's stated for a moment is at most this severe. That's what
// prevails, and what each change under way would make of it: for a gradual change, the old and new.
pub spec fn Forecast.has_no_worse_figure_at(
  self,
  moment: Moment,
  measure: Measure,
  severity: Int,
) -> Bool {
  prevailing = in_force(@initial, @changes, moment)
  prevailing.severity(measure) <= severity and every change in @changes {
    if change.period.start <= moment < change.period.end {
      prevailing.changed_by(change.stated).severity(measure) <= severity
    }
  }
}

// Whether no figure that's stated for any moment of the period is worse than this one.
pub spec fn Forecast.has_no_worse_figure_in(self, period: Period, figure: Figure) -> Bool {
  every moment: Moment {
    if period.start <= moment < period.end {
      @has_no_worse_figure_at(moment, figure.measure(), figure.severity())
    }
  }
}

pub spec fn Forecast.is_worst_figure_in(self, figure: Figure, period: Period) -> Bool {
  @has_no_worse_figure_in(period, figure)
    and any cause: Cause { @states_figure_in(figure, period, cause) }
}
