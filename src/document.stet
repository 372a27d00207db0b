// The saved file has the code exactly as it was typed, then a divider, and then the reading. They
// share one file so that no crash can leave the code beside the reading of an older version.
import io
import time { Date }
import ./assessment { Assessment }
import ./reading

// The code has no month, so the divider records the date of issue.
const divider_start = "\n--- Plain-language reading (rewritten at each save)"
const before_date = ", issued "
const divider_end = " ---"
const byte_order_mark = "\u{feff}"

pub data Document { code: Text, issue_date: Date? = none }

pub fn contents(code: Str, assessed: Assessment) -> Text {
  date = if assessed.draft.issue_date is some(known) { "{before_date}{known}" } else { "" }

  // `parse` drops one mark, so code that begins with one needs another before it.
  mark = if code.starts_with(byte_order_mark) { byte_order_mark } else { "" }
  "{mark}{code}\n{divider_start}{date}{divider_end}\n\n{reading.lines(assessed).join("\n")}\n"
}

// A file with no divider is all code. The last divider counts, since the code may hold anything.
pub fn parse(file_text: Str) -> Document {
  text = file_text.trim_prefix(byte_order_mark).replace("\r\n", "\n").replace("\r", "\n")
  parts = text.split_text(divider_start).list()
  if parts.size == 1 { return Document { code: text.trim_end() } }

  below = parts[parts.size - 1]
  date = below.cut('\n').0.strip_prefix(before_date)?.strip_suffix(divider_end)
  Document {
    code: text[..text.size - below.size - divider_start.size].trim_suffix("\n"),
    issue_date: if date is some(digits) { Date.parse(digits) } else { none },
  }
}

// Returns none if there's no such file yet.
pub fn load(path: Path) -> Text? {
  io.read_text(path) catch io.Error { reason: :missing, .. } { return none }
}

pub type ChangedElsewhere {}

// Replaces the file, unless someone else has written to it since it held `last_seen`.
pub fn save(path: Path, text: Str, last_seen: Text?) {
  io.update(path, held => {
    if held is some(bytes)
        and bytes != text.bytes
        and not (last_seen is some(seen) and bytes == seen.bytes) {
      fail ChangedElsewhere {}
    }

    copy text.bytes
  })
}

pub fn overwrite(path: Path, text: Str) { io.update(path, _ => copy text.bytes) }
