// The verdict in a few words, for the screen. The reading has its own, longer ones.
import extra/tui { Run }
import ./assessment { Assessment }
import ./styles

pub fn runs(assessed: Assessment) -> List<Run> {
  cautions = assessed.draft.problems.count(problem => problem.severity is :caution)
  mistakes = assessed.draft.problems.size - cautions
  var found = List<Run>()
  if cautions > 0 {
    found.push(Run {
      text: "{cautions.with_noun("caution", "cautions")}  ",
      style: styles.doubtful,
    })
  }

  found.push(match assessed.verdict {
    :has_mistakes => Run { text: mistakes.with_noun("mistake", "mistakes"), style: styles.bad }
    :absent(absence) => Run { text: absence.title, style: styles.doubtful }
    :unusable_desk_file => Run { text: "No limits", style: styles.bad }
    :no_limits => Run { text: "No limits for this airport", style: styles.doubtful }
    :no_runways => Run { text: "No runways for this airport", style: styles.doubtful }
    :crosses_limits => Run { text: "Crosses limits", style: styles.bad }
    :within_limits => Run { text: "Within limits", style: styles.good }
  })

  found
}
