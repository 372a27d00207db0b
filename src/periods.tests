import ./forecast { Kind }

fn hours(start: Int, end: Int) -> Period {
  Period { start: Moment.epoch() + 1h * start, end: Moment.epoch() + 1h * end }
}

fn fog(kind: Kind, start: Int, end: Int) -> Change {
  Change { kind, period: hours(start, end), stated: Stated { visibility: :meters(300) } }
}

fn clearing(kind: Kind, start: Int, end: Int) -> Change {
  Change { kind, period: hours(start, end), stated: Stated { clouds: some([]) } }
}

test "a period may reach either end of the validity, but an immediate change may not" {
  validity = hours(6, 12)
  expect is_in_range(validity, fog(:temporary, 6, 12))
    and is_in_range(validity, fog(:immediate, 7, 7))
  for (start, end) in [(5, 7), (11, 13), (12, 14), (0, 20)] {
    expect not is_in_range(validity, fog(:temporary, start, end))
  }

  for hour in [5, 6, 12, 13] {
    expect not is_in_range(validity, fog(:immediate, hour, hour))
  }
}

test "periods that only touch don't clash" {
  expect clash(fog(:temporary, 0, 2), fog(:temporary, 2, 4)) is none
  expect clash(fog(:gradual, 0, 2), fog(:immediate, 2, 2)) is none
  expect clash(fog(:immediate, 2, 2), fog(:gradual, 2, 4)) is none
  expect clash(fog(:temporary, 2, 4), fog(:temporary, 0, 2)) is none
}

test "an overlap is a mistake only if the changes can't both be true" {
  expect clash(fog(:temporary, 0, 3), fog(:temporary, 2, 4)) == :contradicts
  expect clash(fog(:gradual, 0, 3), fog(:gradual, 0, 3)) == :contradicts
  expect clash(fog(:temporary, 0, 3), fog(:immediate, 2, 2)) == :spans_immediate
  expect clash(fog(:immediate, 2, 2), clearing(:gradual, 1, 3)) == :spans_immediate
  expect clash(fog(:temporary, 0, 3), clearing(:temporary, 2, 4)) == :overlaps
  expect clash(fog(:temporary, 0, 3), fog(:temporary_30, 1, 2)) == :overlaps
}

test "lasting changes have to be written in order" {
  expect clash(fog(:gradual, 4, 6), clearing(:gradual, 0, 2)) == :out_of_order
  expect clash(fog(:immediate, 4, 4), fog(:immediate, 4, 4)) == :out_of_order
  expect clash(fog(:gradual, 4, 6), fog(:immediate, 4, 4)) == :out_of_order
}

test "a change's clashes with all of the earlier ones are found" {
  earlier = [fog(:gradual, 0, 2), fog(:temporary, 0, 2), fog(:chance_30, 0, 2)]
  expect collisions(earlier, fog(:temporary, 1, 3)).map(found => (found.other, found.way))
    == [(0, Clash.overlaps), (1, Clash.contradicts), (2, Clash.overlaps)]
}
