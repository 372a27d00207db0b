// Turns the rules about when changes may happen into a draft's problems.
part of draft

// Whether the change is inside the validity, or has a mistake.
spec fn is_range_reported(found: [Problem], entry: Entry, validity: Period?) -> Bool {
  valid = validity else return true
  period = entry.change.period
  (valid.start <= period.start < valid.end and valid.start < period.end <= valid.end)
    or any problem in found {
      problem.span == entry.heading_span and problem.severity is :mistake
    }
}

// Whether the later change has a problem that names the earlier one, if they clash.
spec fn is_clash_reported(found: [Problem], entries: [Entry], earlier: Int, later: Int) -> Bool {
  (some(other), some(entry)) = (entries.get(earlier), entries.get(later)) else return true
  way = periods.clash(other.change, entry.change) else return true
  any problem in found {
    problem.span == entry.heading_span
      and (problem.severity is :caution) == (way is :overlaps)
      and (problem.message.contains(other.heading)
        or entries[..later].count(each => periods.clash(each.change, entry.change) == way) > 10)
  }
}

fn Draft.check_periods(edit self) {
  claim every index in 0..@entries.size {
    is_range_reported(@problems, @entries[index], @validity)
      and every earlier in 0..index { is_clash_reported(@problems, @entries, earlier, index) }
  }

  changes = @entries.map(entry => entry.change)
  for index in 0..changes.size {
    @problems.append(period_problems(@entries, changes, index, @validity))
  }
}

fn period_problems(
  entries: [Entry],
  changes: [Change],
  index: Size,
  validity: Period?,
) -> List<Problem> {
  proved require index < entries.size and changes == entries.map(entry => entry.change)

  claim is_range_reported(result, entries[index], validity)
  claim every earlier in 0..index { is_clash_reported(result, entries, earlier, index) }

  (change, heading, span) = (changes[index], entries[index].heading, entries[index].heading_span)
  var found = List<Problem>()
  if validity is some(valid) and not periods.is_in_range(valid, change) {
    found.push(mistake(span, "{heading} isn't inside the validity, {valid.text()}."))
  }

  collisions = periods.collisions(changes[..index], change)
  clashes = Clash.all.filter_map(way => clash_problem(entries, index, collisions, way))
  prove every earlier in 0..index { is_clash_reported(clashes, entries, earlier, index) }
  found.append(clashes)

  if change.kind is :gradual and change.period.length() > longest_gradual_change {
    found.push(caution(span, "{heading} takes more than {length_text(longest_gradual_change)}."))
  }

  found
}

// More than a real forecast has. The rest are counted, or the messages about a long paste would
// grow with the square of its size.
const most_named = 10

fn clash_problem(
  entries: [Entry],
  index: Size,
  collisions: [periods.Collision],
  way: Clash,
) -> Problem? {
  proved require index < entries.size and every found in collisions { found.other < entries.size }

  claim (result is none) == every found in collisions { found.way != way }
  claim if result is some(problem) {
    problem.span == entries[index].heading_span
      and (problem.severity is :caution) == (way is :overlaps)
      and (collisions.count(found => found.way == way) > 10 or every found in collisions {
        if found.way == way { problem.message.contains(entries[found.other].heading) }
      })
  }

  others = collisions.filter(found => found.way == way).map(found => found.other)
  if others.is_empty() { return none }

  var names = others.first_items(most_named).map(other => entries[other].heading)
  if others.size > most_named { names.push("{others.size - most_named} more") }
  Problem {
    span: entries[index].heading_span,
    severity: if way.is_mistake { :mistake } else { :caution },
    message: clash_message(way, entries[index].heading, listed(names), others.size > 1),
  }
}

fn clash_message(way: Clash, later: Str, earlier: Str, are_several: Bool) -> Text {
  claim every part: Text {
    if earlier.contains(part) { result.contains(part) }
  }

  match (way, are_several) {
    (:spans_immediate, _) => "{later} overlaps {earlier}. No period may run across an FM."
    (:contradicts, false) => "{later} overlaps {earlier}, and both state the same element."
    (:contradicts, true) => "{later} overlaps {earlier}, and states the same element as each."
    (:out_of_order, false) => "{later} is written after {earlier}, but doesn't happen after it."
    (:out_of_order, true) => "{later} is written after {earlier}, but doesn't happen after them."
    (:wrong_side, _) => "{later} is on the wrong side of {earlier}. A TEMPO or PROB goes under the FM that it happens in."
    (:overlaps, false) => "{later} overlaps {earlier}. The worse of the two is tested."
    (:overlaps, true) => "{later} overlaps {earlier}. The worst of them is tested."
  }
}
