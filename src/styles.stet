// The colors mean the same thing everywhere on the screen.
import extra/tui { Style }
import ./conditions { Conditions, Figure }
import ./problems { Severity }

pub const plain = Style {}
pub const muted = Style { dim: true }
pub const strong = Style { bold: true }
pub const good = Style { color: :green }
pub const doubtful = Style { color: :yellow }
pub const bad = Style { color: :red, bold: true }
pub const beyond_limit = Style { color: :red, reverse: true }
pub const change = Style { color: :cyan }

pub table of_severity(severity: Severity) -> Style {
  :mistake => bad
  :caution => doubtful
}

// An hour's worst figure stands out only if it isn't the one that prevails.
pub fn of_worst(worst: Figure, prevailing: Conditions) -> Style {
  if worst != prevailing.figure(worst.measure()) { change } else { muted }
}
