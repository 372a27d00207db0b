import ./samples { knots }

fn is_worse(first: Figure, second: Figure) -> Bool { first.severity() > second.severity() }

test "miles and meters are compared without rounding" {
  // Half a mile is 804.672 m.
  expect is_worse(:visibility(:meters(804)), :visibility(:miles(8)))
  expect is_worse(:visibility(:miles(8)), :visibility(:meters(805)))
  expect is_worse(:visibility(:miles(96)), :visibility(:over_six_miles))
  expect is_worse(:visibility(:meters(9999)), :visibility(:ten_kilometers_or_more))
}

test "knots and meters per second are compared without rounding" {
  // 18 m/s is 34.99 kt.
  metric = Speed { amount: 18, unit: :meters_per_second }
  expect is_worse(:wind(knots(35)), :wind(metric)) and is_worse(:wind(metric), :wind(knots(34)))
}

test "the ceiling is the lowest broken, overcast or obscured layer, in any order" {
  few = Layer { cover: :few, height: 200 }
  expect ceiling([]) is none and ceiling([few]) is none
  expect ceiling([
    few,
    Layer { cover: :overcast, height: 900 },
    Layer { cover: :broken, height: 500 },
  ]) == 500
  expect is_worse(:ceiling(99_900), :ceiling(none))
}

test "a steady wind counts as its own gust" {
  steady = Conditions { wind: Wind { direction: 270, speed: knots(45) }, visibility: :meters(5000) }
  expect steady.figure(:gust) == :gust(knots(45))
}

test "a change replaces only what it states" (before: Conditions, visibility: Visibility) {
  expect before.changed_by(Stated {}) == before
  expect before.changed_by(Stated { visibility }) == Conditions { ..before, visibility }
}
