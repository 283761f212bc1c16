import ./criterion { Amount }

// Allots points to criteria with these weights and spans, which are both in millionths.
fn allotted(pairs: [(Int, Int)]) -> List<Int>? {
  allot(pairs.map(((weight, span)) => Criterion {
    name: "any",
    weight: Amount.units(weight),
    preference_gap: Amount.units(span),
  }))
}

test "points are the smallest whole proportions, times the spans' least common multiple" {
  expect allotted([(40, 0), (35, 0), (25, 0)]) == [8, 7, 5]
  expect allotted([(40, 4), (35, 0), (25, 6)]) == [96, 84, 60]
  expect allotted([(0, 5), (7, 2)]) == [0, 10]
}

test "the points have to add up to an Int" {
  most = Int.max_value()
  expect allotted([(most - 1, 0), (1, 1)]) == [most - 1, 1]
  expect allotted([(most, most)]) == [most]
  expect allotted([(1, most / 2), (1, 0)]) == [most / 2, most / 2]
  expect allotted([(1, most / 2 + 1), (1, 0)]) is none
  expect allotted([(1, most), (0, 2)]) is none
}
