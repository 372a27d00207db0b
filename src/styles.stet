// The colors mean the same thing everywhere on the screen.
import extra/tui { Style }
import ./problems { Severity }

pub const plain = Style {}
pub const muted = Style { dim: true }
pub const strong = Style { bold: true }
pub const good = Style { color: :green }
pub const doubtful = Style { color: :yellow }
pub const bad = Style { color: :red, bold: true }
pub const beyond_limit = Style { color: :red, reverse: true }
pub const change = Style { color: :cyan }

pub table of_severity(severity: Severity) -> Style {
  :mistake => bad
  :caution => doubtful
}
