// Worked examples of criteria that partly agree.

import outranking { Amount, Boundary, Criterion, PartialSupport, Scheme, Share, Vote }

import ./helpers { cost, graded, quality, safety, suppliers }

fn with_preference_gaps(level: Share = Share(2, 3), for_safety: Amount = 10) -> Scheme {
  criteria: List<Criterion> = [
    Criterion { ..cost, preference_gap: 10 },
    Criterion { ..quality, preference_gap: 2 },
    Criterion { ..safety, preference_gap: for_safety },
  ]

  suppliers(criteria, level: level)
}

fn with_one_profile(criteria: List<Criterion>, profile: List<Amount>, level: Share) -> Scheme {
  suppliers(criteria, [Boundary { category: "approved", profile }], level)
}

fn partly(name: Str, part: Int, whole: Int) -> PartialSupport {
  PartialSupport { name, fraction: Share(part, whole) }
}

test "a cost just past the margin loses just a little weight" {
  grade = graded(with_preference_gaps(), [122.01, 10, 100])
  expect grade.categories == "approved preferred"
  expect grade.comparisons[0].item == Vote {
    agreement: Share(1999, 2000),
    in_favor: ["quality", "safety"],
    partly_in_favor: [partly("cost", 799, 800)],
    against: [],
    vetoes: [],
  }

  expect grade.bands == [
    "0% to 60%: preferred preferred",
    "60% to 1999/2000: approved preferred",
    "1999/2000 to 100%: rejected preferred",
  ]
}

test "a criterion is in favor at the margin, and against at the preference gap" {
  expect graded(with_preference_gaps(), [122, 10, 100]).comparisons[0].item == Vote {
    agreement: Share.percent(100),
    in_favor: ["cost", "quality", "safety"],
    partly_in_favor: [],
    against: [],
    vetoes: [],
  }

  grade = with_preference_gaps().grade([130, 10, 100])
  expect grade.cautious.name == "rejected"
  expect grade.comparisons[0].item == Vote {
    agreement: Share.percent(60),
    in_favor: ["quality", "safety"],
    partly_in_favor: [],
    against: ["cost"],
    vetoes: [],
  }
}

test "criteria partly agree in the item's vote and in the profile's" {
  grade = graded(with_preference_gaps(), [106, 7, 90])
  expect grade.categories == "preferred preferred"
  expect grade.comparisons[1].item == Vote {
    agreement: Share(41, 60),
    in_favor: ["safety"],
    partly_in_favor: [partly("cost", 1, 2), partly("quality", 2, 3)],
    against: [],
    vetoes: [],
  }

  expect grade.comparisons[1].profile == Vote {
    agreement: Share(13, 14),
    in_favor: ["cost", "quality"],
    partly_in_favor: [partly("safety", 5, 7)],
    against: [],
    vetoes: [],
  }

  expect grade.bands == [
    "0% to 41/60: preferred preferred",
    "41/60 to 13/14: approved approved",
    "13/14 to 100%: approved preferred",
  ]
}

test "a preference gap can lower the generous category, since it helps the profile too" {
  scheme = with_preference_gaps()
  grade = graded(scheme, [117, 4, 60])
  approved = grade.comparisons[0]
  expect approved.item.agreement == Share.percent(40)
  expect approved.profile.partly_in_favor == [partly("cost", 7, 8)]
  expect approved.profile.agreement == Share.percent(95)
  expect approved.outcome(scheme.level) == :fell_short
  expect grade.categories == "rejected rejected"

  // README.md's scheme is the same, but for the preference gaps.
  expect graded(suppliers(), [117, 4, 60]).categories == "rejected approved"
}

test "a veto is still all or nothing" {
  scheme = with_preference_gaps(Share.percent(60))
  vote = Vote {
    agreement: Share.percent(65),
    in_favor: ["quality"],
    partly_in_favor: [partly("cost", 3, 4)],
    against: ["safety"],
    vetoes: [],
  }

  vetoed = graded(scheme, [124, 10, 40])
  expect vetoed.comparisons[0].item == Vote { ..vote, vetoes: ["safety"] }
  expect vetoed.categories == "rejected rejected"

  spared = graded(scheme, [124, 10, 40.000001])
  expect spared.comparisons[0].item == vote
  expect spared.categories == "approved approved"
}

test "thirds add up to an exact tie with the level" {
  criteria = ["a", "b", "c"].map(name => Criterion { name, weight: 1, preference_gap: 3 })
  scheme = with_one_profile(criteria, [10, 10, 10], Share(2, 3))

  tied = scheme.grade([10, 9, 8])
  expect tied.comparisons[0].item.agreement == Share(2, 3)
  expect tied.cautious.name == "approved"

  short = scheme.grade([10, 9, 7.999999])
  expect short.comparisons[0].item.agreement == Share(5_999_999, 9_000_000)
  expect short.cautious.name == "rejected"
}

test "a preference gap may equal the margin or the veto gap, but not pass either" {
  expect with_preference_gaps(for_safety: 2.999999) fails :preference_below_margin("safety")
  expect with_preference_gaps(for_safety: 30.000001) fails :preference_above_veto("safety")
  expect with_preference_gaps(for_safety: 30).criteria[2].preference_gap == 30

  sharp = with_preference_gaps(for_safety: 3)
  expect sharp.grade([120, 6, 67]).comparisons[0].item.in_favor == ["cost", "quality", "safety"]
  expect sharp.grade([120, 6, 66.999999]).comparisons[0].item.against == ["safety"]
}

test "ten unrelated gaps give an exact agreement, which can be the level" {
  gaps: List<Amount> = [8, 1.5, 3, 7, 0.35, 250, 12, 4.5, 11, 1300]
  criteria = gaps.map(gap => Criterion { name: "{gap}", weight: 10, preference_gap: gap })
  profile = List.filled(10, Amount(0))
  scores = List.filled(10, Amount.units(-1))

  grade = with_one_profile(criteria, profile, Share.percent(100)).grade(scores)
  agreement = grade.comparisons[0].item.agreement
  expect agreement == Share(12_869_994_174_737, 12_870_000_000_000)
  expect grade.cautious.name == "rejected"
  expect with_one_profile(criteria, profile, agreement).grade(scores).cautious.name == "approved"
}

test "a criterion that weighs 0 can be partly in favor" {
  criteria: List<Criterion> = [
    Criterion { name: "quality", weight: 1 },
    Criterion { name: "looks", weight: 0, preference_gap: 4 },
  ]

  vote = with_one_profile(criteria, [5, 5], Share(1, 2)).grade([4, 4]).comparisons[0].item
  expect vote.partly_in_favor == [partly("looks", 3, 4)] and vote.against == ["quality"]
  expect vote.agreement == Share.percent(0)
}

test "the largest weight with the widest gap is still graded exactly" {
  most = Int.max_value()
  size = Criterion { name: "size", weight: Amount.units(most), preference_gap: Amount.units(most) }
  scheme = with_one_profile([size], [0], Share.percent(100))
  (score, part) = each((0, most), (-1, most - 1), (1 - most, 1), (-most, 0), (Int.min_value(), 0))
  expect scheme.grade([Amount.units(score)]).comparisons[0].item.agreement == Share(part, most)
}

fn with_no_margins(for_quality: Amount, for_safety: Amount) -> Scheme {
  criteria: List<Criterion> = [
    Criterion { name: "cost", weight: 40, preference_gap: 8 },
    Criterion { name: "quality", weight: 35, preference_gap: for_quality },
    Criterion { name: "safety", weight: 25, preference_gap: for_safety },
  ]

  suppliers(criteria, boundaries: [])
}

test "preference gaps that are too fine are accepted once they're rounded" {
  expect with_no_margins(0.833333, 3.666667) fails :too_fine
  expect with_no_margins(0.833, 3.667).criteria.size == 3
}
