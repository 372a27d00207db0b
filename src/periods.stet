// The rules about when changes may happen.
import ./calendar { Period }
import ./conditions { Stated }
import ./forecast { Change }

// An immediate change at either end of the validity would leave some conditions with no time at
// all.
pub fn is_in_range(validity: Period, change: Change) -> Bool {
  claim result
    == (validity.start <= change.period.start < validity.end
      and validity.start < change.period.end <= validity.end)

  validity.encloses(change.period) and validity.overlaps(change.period)
}

// How a change collides with one that's written before it, from the most serious to the least.
pub table Clash   | is_mistake: Bool {
  // One of the two is an immediate change, inside the other's period.
  spans_immediate | true
  // They're of one kind, and state the same element for the same time.
  contradicts     | true
  // Both are lasting, and the one that's written later doesn't happen later.
  out_of_order    | true
  // They share some time, but can both be true.
  overlaps        | false
}

fn clash(earlier: Change, later: Change) -> Clash? {
  if earlier.period.overlaps(later.period) {
    if earlier.kind is :immediate or later.kind is :immediate { return :spans_immediate }
    if earlier.kind == later.kind and share_an_element(earlier.stated, later.stated) {
      return :contradicts
    }

    return :overlaps
  }

  are_lasting = earlier.kind.is_lasting and later.kind.is_lasting
  if are_lasting and later.period.end <= earlier.period.start { :out_of_order } else { none }
}

fn share_an_element(first: Stated, second: Stated) -> Bool {
  (first.wind is not none and second.wind is not none)
    or (first.visibility is not none and second.visibility is not none)
    or (first.weather is not none and second.weather is not none)
    or (first.clouds is not none and second.clouds is not none)
}

// Returns the most serious clash of a change with those before it, and which of them that's with.
pub fn worst_clash(earlier: [Change], change: Change) -> (Clash, Size)? {
  // **No overlap goes unreported,** and changes that are apart and in order are left alone.
  claim (result is none) == every other in earlier {
    if other.kind is :immediate | :gradual and change.kind is :immediate | :gradual {
      other.period.end <= change.period.start and other.period.start < change.period.end
    } else {
      other.period.end <= change.period.start or change.period.end <= other.period.start
    }
  }

  // A caution about one change never hides a mistake about another.
  claim if result is some((found, _)) and not found.is_mistake {
    every other in earlier { clash(other, change) is none | some(:overlaps) }
  }

  var worst: (Clash, Size)? = none
  for index, other in earlier {
    found = clash(other, change) else continue
    if worst is some((known, _)) and Int(known) <= Int(found) { continue }
    worst = (found, index)
  }

  worst
}
