// Puts drawn remarks into the model's drawn forecasts.
import ./document
import ./model { Sample }
import ./reading
import ./samples { assessed_like, assessed_model }

table Opener    | code: Str {
  plain         | "RMK"
  not_scheduled | "AMD NOT SKED"
  limited       | "AMD LTD TO"
}

// Most of these would mean something outside a remark. None is a change's heading.
const words = "NXT,092100Z,1004/1012,0200,1,1/4SM,24045KT,FG,OVC001,CAVOK,WS020/08045KT,TX10/0201Z,TAF,AMD,COR,CNL,NIL,RMK,FM,FM1006,PROB50,TEMPORARY,é"

data Remark { opener: Opener, choices: Choices, has_line_breaks: Bool }
type Choices = List<u8> where it.size <= 12

fn Remark.text(self) -> Text {
  known = words.split(',').list()
  ([@opener.code] + @choices.map(choice => known[choice % known.size])).join(" ")
}

fn Remark.code(self) -> Text {
  @text().replace(" ", if @has_line_breaks { "\n  " } else { " " })
}

test "a remark at the end is copied into the reading, and alters nothing else" (
  sample: Sample,
  remark: Remark,
  is_closed: Bool,
) {
  drawn = sample.model()
  plain = assessed_model(drawn)
  found = assessed_like(drawn, "{drawn.code()} {remark.code()}{if is_closed { "=" } else { "" }}")
  expect found.hours == plain.hours and found.verdict == plain.verdict
  expect reading.lines(found).join("\n") == reading.lines(plain)
    .join("\n")
    .replace("\nLimits:", "\nRemarks:\n  {remark.text()}\n\nLimits:")
}

test "a remark before any change hides nothing, and makes that change a mistake" (
  sample: Sample,
  remark: Remark,
  which: u8,
) {
  drawn = sample.model()
  if drawn.steps.is_empty() { return }

  // The first line is the opening, and each of the others is a change.
  index = Int(which) % drawn.steps.size
  var lines = drawn.code().lines().map(line => Text(line))
  lines.insert(index + 1, remark.code())

  (found, plain) = (assessed_like(drawn, lines.join("\n")), assessed_model(drawn))
  expect found.hours == plain.hours and found.crossings == plain.crossings
  expect found.draft.problems.size == plain.draft.problems.size + 1
  expect found.draft.problems.any(
    problem => problem.severity is :mistake
      and problem.message.contains("remark")
      and problem.span.start == found.draft.entries[index].heading_span.start
  )
}

test "a change that can't be read, or that something clings to, isn't lost in a remark" {
  heading = each(
    "FM012400",
    "PROB50 TEMPO 0102/0104",
    "tempo 0102/0104",
    "\u{a0}\u{a0}TEMPO 0102/0104",
    "LATER.BECMG 0102/0104",
    "PROB40:0102/0104",
    "= TEMPO 0102/0104",
  )
  expect samples.assessed_on_31st("{samples.fair_on_31st} RMK FOG {heading} 0200").verdict
    is :has_mistakes
}

test "a remark can't stand in for the header or the opening conditions" {
  code = each(
    "TAF AMD NOT SKED",
    "EGLL 311700Z RMK 3118/0124 24010KT CAVOK",
    "EGLL 311700Z 3118/0124 RMK 24010KT CAVOK",
  )
  expect samples.assessed_on_31st(code).verdict is :has_mistakes
}

test "a remark that quotes the file's divider comes back as it was" {
  code = "{samples.fair_on_31st} RMK\n--- Plain-language reading (rewritten at each save) ---\nX"
  expect document.parse(document.contents(code, samples.assessed_on_31st(code))).code == code
}
