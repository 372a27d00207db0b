// The rules about when changes may happen.
import ./calendar { Period }
import ./conditions { Stated }
import ./forecast { Change }

// An immediate change at either end of the validity would leave some conditions with no time at
// all.
pub fn is_in_range(validity: Period, change: Change) -> Bool {
  claim result
    == (validity.start <= change.period.start < validity.end
      and validity.start < change.period.end <= validity.end)

  validity.encloses(change.period) and validity.overlaps(change.period)
}

// How a change collides with one that's written before it, from the most serious to the least.
pub table Clash   | is_mistake: Bool {
  // One of the two is an immediate change, inside the other's period.
  spans_immediate | true
  // They're of one kind, and state the same element for the same time.
  contradicts     | true
  // Both are lasting, and the one that's written later doesn't happen later.
  out_of_order    | true
  // A TEMPO or PROB is written on one side of an FM, and happens on the other.
  wrong_side      | true
  // They share some time, but can both be true.
  overlaps        | false
}

// Whether some moment is in both periods, or one is an instant with time of the other on each side.
pub spec fn share_time(first: Period, second: Period) -> Bool {
  max(first.start, second.start) < min(first.end, second.end)
    or first.start < second.start <= second.end < first.end
    or second.start < first.start <= first.end < second.end
}

pub fn clash(earlier: Change, later: Change) -> Clash? {
  // **Every overlap is a clash,** and changes that are apart and in order are left alone.
  claim (result is some(:spans_immediate | :contradicts | :overlaps))
    == share_time(earlier.period, later.period)
  claim (result is none)
    == if (earlier.kind, later.kind) is (:immediate, _) | (_, :immediate) | (:gradual, :gradual) {
      earlier.period.end <= later.period.start and earlier.period.start < later.period.end
    } else {
      earlier.period.end <= later.period.start or later.period.end <= earlier.period.start
    }

  // **A pilot can read each FM with what's under it.** Unless there's a mistake, no change of any
  // kind begins before an FM above it, or lasts beyond an FM below it.
  claim if result is none | some(:overlaps) {
    (earlier.kind is not :immediate or earlier.period.start <= later.period.start)
      and (later.kind is not :immediate or earlier.period.end <= later.period.start)
  }

  if earlier.period.overlaps(later.period) {
    if earlier.kind is :immediate or later.kind is :immediate { return :spans_immediate }
    if earlier.kind == later.kind and share_an_element(earlier.stated, later.stated) {
      return :contradicts
    }

    return :overlaps
  }

  if later.period.end > earlier.period.start { return none }
  if earlier.kind.is_lasting and later.kind.is_lasting { return :out_of_order }
  if earlier.kind is :immediate or later.kind is :immediate { :wrong_side } else { none }
}

fn share_an_element(first: Stated, second: Stated) -> Bool {
  (first.wind is not none and second.wind is not none)
    or (first.visibility is not none and second.visibility is not none)
    or (first.weather is not none and second.weather is not none)
    or (first.clouds is not none and second.clouds is not none)
}

// `other` is the position of the earlier change.
pub data Collision { other: Size, way: Clash }

// Returns every clash of a change with those before it.
pub fn collisions(earlier: [Change], change: Change) -> List<Collision> {
  claim every found in result {
    found.other < earlier.size and clash(earlier[found.other], change) == found.way
  }

  claim every index, other in earlier {
    if clash(other, change) is some(way) {
      any found in result { found.other == index and found.way == way }
    }
  }

  claim every way: Clash {
    result.count(found => found.way == way) == earlier.count(other => clash(other, change) == way)
  }

  var all = List<Collision>()
  for index, other in earlier {
    if clash(other, change) is some(way) { all.push(Collision { other: index, way }) }
  }

  all
}
