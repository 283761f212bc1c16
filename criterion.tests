test "a shortfall agrees up to the margin, and vetoes from the gap on" {
  safety = Criterion { name: "safety", weight: 1, margin: 5, veto_gap: 20 }
  expect safety.stance(100, 70) == :agrees
  expect safety.stance(65, 70) == :agrees
  expect safety.stance(64.999999, 70) == :objects
  expect safety.stance(50.000001, 70) == :objects
  expect safety.stance(50, 70) == :vetoes
}

test "where lower is better, it's the high scores that fall short" {
  cost = Criterion { name: "cost", weight: 1, better: :lower, margin: 5, veto_gap: 20 }
  expect cost.stance(-30, 70) == :agrees
  expect cost.stance(75, 70) == :agrees
  expect cost.stance(76, 70) == :objects
  expect cost.stance(90, 70) == :vetoes
}

test "a decimal margin is exact" {
  expect Criterion { name: "yield", weight: 1, margin: 0.1 }.stance(0.7, 0.8) == :agrees
}

test "without a gap, even the widest shortfall only objects" {
  lowest = Amount.units(Int.min_value())
  highest = Amount.units(Int.max_value())
  size = Criterion { name: "size", weight: 1, margin: highest }
  expect size.stance(lowest, highest) == :objects
  expect size.stance(highest, lowest) == :agrees
}

test "between the margin and the preference gap, a criterion partly agrees" {
  cost = Criterion { name: "cost", weight: 1, better: :lower, margin: 5, preference_gap: 9 }
  expect cost.stance(75, 70) == :agrees
  expect cost.stance(75.000001, 70) == :partly_agrees(Share(3_999_999, 4_000_000))
  expect cost.stance(76, 70) == :partly_agrees(Share(3, 4))
  expect cost.stance(78.999999, 70) == :partly_agrees(Share(1, 4_000_000))
  expect cost.stance(79, 70) == :objects
}

test "where the two gaps are equal, partial agreement runs right up to the veto" {
  safety = Criterion { name: "safety", weight: 1, preference_gap: 20, veto_gap: 20 }
  expect safety.stance(50.000001, 70) == :partly_agrees(Share(1, 20_000_000))
  expect safety.stance(50, 70) == :vetoes
}
