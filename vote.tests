const criteria: List<Criterion> = [
  Criterion { name: "quality", weight: 0.7 },
  Criterion { name: "speed", weight: 0.1 },
  Criterion { name: "support", weight: 0.2 },
  Criterion { name: "safety", weight: 0, veto_gap: 3 },
]

const tenths: List<Int> = [7, 1, 2, 0]

test "a vote names the criteria on each side" {
  expect hold(criteria, tenths, [5, 4, 9, 1], [5, 5, 5, 5]) == Vote {
    agreement: Share.percent(90),
    in_favor: ["quality", "support"],
    against: ["speed", "safety"],
    vetoes: ["safety"],
  }
}

test "a vote passes when its agreement is exactly the level" {
  vote = hold(criteria, tenths, [5, 5, 4, 5], [5, 5, 5, 5])
  expect vote.passes(Share.percent(80))
  expect not vote.passes(Share(800_001, 1_000_000))
}

test "a veto beats all of the weight" {
  vote = hold(criteria, tenths, [99, 99, 99, 2], [5, 5, 5, 5])
  expect vote.agreement == Share.percent(100)
  expect not vote.passes(Share.percent(1))
}
