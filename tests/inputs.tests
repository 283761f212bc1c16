// What README.md and NOTES.md promise about a caller's input. The claims hold whatever the defaults
// and the public names are, so only these tests would notice a change to them.

import outranking {
  Amount, Boundary, Criterion, Direction, InvalidScheme, InvalidShare, Scheme, Share,
}

test "by default, higher is better, with no margin, no preference gap and no veto" {
  expect Criterion { name: "cost", weight: 1 } == Criterion {
    name: "cost",
    weight: 1,
    better: Direction.higher,
    margin: 0,
    preference_gap: none,
    veto_gap: none,
  }
}

test "by default, a boundary has no veto gaps of its own" {
  expect Boundary { category: "good", profile: [5] }.veto_gaps.is_empty()
}

test "an amount has six places, and goes up to about 9 trillion either way" {
  expect Amount.read("0.000001") == Amount.units(1)
  expect Amount.read("9223372036854.775807") == Amount.units(Int.max_value())
  expect Amount.read("-9223372036854.775807") == Amount.units(-Int.max_value())
  expect Amount.read(each("0.0000001", "9223372036855", "-9223372036855")) is none
}

test "names are compared exactly" {
  other = each("Cost", "cost ")
  criteria: List<Criterion> = [
    Criterion { name: "cost", weight: 1 },
    Criterion { name: other, weight: 1 },
  ]
  scheme = Scheme(criteria, "good", [Boundary { category: "Good", profile: [5, 5] }], Share(1, 2))
  vote = scheme.grade([5, 4]).comparisons[0].item
  expect vote.in_favor == ["cost"] and vote.against == [other]
}

test "a caller can name the types of the refusals" {
  expect Scheme([], "poor", [], Share(1, 2)) fails InvalidScheme.no_weight
  expect Share(3, 2) fails InvalidShare { part: 3, whole: 2 }
}

test "a caller can save a share by its part and whole" {
  share = Share.percent(each(0, 65, 100))
  expect Share(share.part, share.whole) == share
}
