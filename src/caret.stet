// The lines below the code, which explain the group at the caret.
import extra/term_ui as ui
import extra/tui { Run }
import ./app { App }
import ./explanation
import ./reading
import ./styles
import ./wording

// What's wrong with a group takes the place of when it applies.
pub fn show(app: App) {
  draft = app.assessed.draft
  token = explanation.token_at(draft, app.caret())
  if token is some(found) and found.group is not :invalid(_) {
    ui.styled_text([
      Run { text: "{found.code}  ", style: styles.strong },
      Run { text: explanation.meaning(draft, found) },
    ])
  }

  problems = explanation.problems_at(draft, app.caret())
  for problem in problems {
    ui.text(reading.problem_text(problem), style: styles.of_severity(problem.severity))
  }

  // A wind's runway shares its lines with when it applies, or the longest wouldn't have room.
  var details = List<Run>()
  if token?.group is some(:wind(wind)) and app.assessed.limits.landing(wind) is some(landing) {
    details.push(Run { text: "{wording.sentence(wording.landing(landing))} " })
  }

  if problems.is_empty()
      and token is some(found)
      and explanation.context(draft, found) is some(context) {
    details.push(Run { text: context, style: styles.muted })
  }

  if not details.is_empty() { ui.styled_text(details) }
}
