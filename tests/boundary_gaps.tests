// Worked examples of boundaries that have their own veto gaps.

import outranking { Amount, Boundary, Criterion, PartialSupport, Scheme, Share, VetoGap, Vote }

import ./helpers { approved, cost, graded, preferred, quality, safety, suppliers, veto }

// This and the next are README.md's scheme, with these veto gaps at one of its boundaries.
fn at_approved(veto_gaps: List<VetoGap>) -> Scheme {
  suppliers(boundaries: [approved(veto_gaps), preferred()])
}

fn at_preferred(veto_gaps: List<VetoGap>) -> Scheme {
  suppliers(boundaries: [approved(), preferred(veto_gaps)])
}

fn strict_at_the_top() -> Scheme { at_preferred([veto("safety", 10)]) }

test "a boundary's smaller gap vetoes there, and not at another boundary" {
  expect graded(suppliers(), [90, 9, 56]).categories == "preferred preferred"

  grade = graded(strict_at_the_top(), [90, 9, 56])
  vote = Vote {
    agreement: Share.percent(75),
    in_favor: ["cost", "quality"],
    against: ["safety"],
    vetoes: [],
  }

  expect grade.comparisons[0].item == vote
  expect grade.comparisons[1].item == Vote { ..vote, vetoes: ["safety"] }
  expect grade.outcomes == [:cleared, :vetoed]
  expect grade.categories == "approved approved"
  expect grade.bands == ["0% to 75%: approved approved", "75% to 100%: rejected approved"]
}

test "exactly a boundary's gap vetoes" {
  vetoed = graded(strict_at_the_top(), [90, 9, 75])
  expect vetoed.outcomes == [:cleared, :vetoed]
  expect vetoed.categories == "approved approved"
  expect vetoed.bands == ["0% to 100%: approved approved"]

  spared = graded(strict_at_the_top(), [90, 9, 75.000001])
  expect spared.comparisons[1].item.vetoes.is_empty()
  expect spared.categories == "preferred preferred"
}

test "the profile's vote keeps the criterion's gap" {
  grade = graded(strict_at_the_top(), [110, 7, 96])
  top = grade.comparisons[1]
  expect top.item.agreement == Share.percent(25)
  expect top.profile.agreement == Share.percent(75) and top.profile.vetoes.is_empty()
  expect grade.outcomes == [:cleared, :fell_short]
  expect grade.categories == "approved approved"

  lenient = at_preferred([veto("safety", 40)])
  expect lenient.grade([110, 7, 115]).comparisons[1].profile.vetoes == ["safety"]
}

test "a boundary can give a gap to a criterion that has none" {
  top = preferred([veto("cost", 15)])
  scheme = suppliers(boundaries: [approved(), top], level: Share.percent(60))
  grade = graded(scheme, [115, 9, 90])
  expect grade.comparisons[1].item.agreement == Share.percent(60)
  expect grade.comparisons[1].item.vetoes == ["cost"]
  expect grade.categories == "approved approved"
  expect graded(scheme, [114.999999, 9, 90]).categories == "preferred preferred"

  // The boundary gives no veto gap for safety, so the criterion's still applies there.
  expect scheme.grade([115, 9, 55]).comparisons[1].item.vetoes == ["cost", "safety"]
}

test "a boundary's gap can be larger than the criterion's" {
  scheme = at_approved([veto("safety", 40)])
  expect graded(scheme, [90, 9, 35]).outcomes == [:cleared, :vetoed]
  expect graded(scheme, [90, 9, 35]).categories == "approved approved"
  expect graded(scheme, [90, 9, 30]).outcomes == [:vetoed, :vetoed]
  expect graded(scheme, [90, 9, 30]).categories == "rejected rejected"
}

test "an item can land between equal profiles that have different gaps" {
  top = Boundary { ..preferred([veto("safety", 10)]), profile: approved().profile }
  scheme = suppliers(boundaries: [approved(), top])
  expect graded(scheme, [90, 9, 60]).categories == "approved approved"
  expect graded(scheme, [90, 9, 61]).categories == "preferred preferred"
}

test "a boundary's gaps can come in any order" {
  scheme = at_preferred([veto("safety", 10), veto("cost", 15)])
  expect scheme.grade([110, 9, 75]).comparisons[1].item.vetoes == ["safety"]
  expect scheme.grade([115, 9, 75]).comparisons[1].item.vetoes == ["cost", "safety"]
}

test "a veto holds an item down, even if it clears a higher boundary" {
  grade = graded(at_approved([veto("safety", 10)]), [90, 9, 58])
  expect grade.outcomes == [:vetoed, :cleared]
  expect grade.categories == "rejected rejected"
  expect grade.bands == ["0% to 100%: rejected rejected"]
}

test "a larger gap at a higher boundary doesn't lift an item past the criterion's veto below it" {
  grade = graded(at_preferred([veto("safety", 60)]), [90, 9, 35])
  expect grade.outcomes == [:vetoed, :cleared]
  expect grade.categories == "rejected rejected"
}

test "a boundary's gap has to exceed the criterion's margin" {
  too_small = veto("safety", each(3, 0, -1))
  expect at_preferred([too_small]) fails :boundary_veto_within_margin("preferred", "safety")
  expect at_approved([veto("cost", 2)]) fails :boundary_veto_within_margin("approved", "cost")

  least = veto("safety", 3.000001)
  expect at_preferred([least]).boundaries[1].veto_gaps == [least]
}

// Safety has a preference gap of 10, and this veto gap at "preferred".
fn with_gradual_safety(veto_gap: Amount) -> Scheme {
  criteria: List<Criterion> = [cost, quality, Criterion { ..safety, preference_gap: 10 }]
  suppliers(criteria, [approved(), preferred([veto("safety", veto_gap)])])
}

test "a boundary's gap can't be below the criterion's preference gap" {
  expect with_gradual_safety(9.999999) fails :boundary_veto_below_preference("preferred", "safety")
  expect with_gradual_safety(10).boundaries[1].veto_gaps == [veto("safety", 10)]
}

test "partial agreement can run right up to a boundary's own veto gap" {
  spared = graded(with_gradual_safety(10), [90, 9, 76])
  expect spared.comparisons[1].item == Vote {
    agreement: Share(11, 14),
    in_favor: ["cost", "quality"],
    partly_in_favor: [PartialSupport { name: "safety", fraction: Share(1, 7) }],
    against: [],
    vetoes: [],
  }

  expect spared.bands == ["0% to 11/14: preferred preferred", "11/14 to 100%: approved preferred"]

  vetoed = graded(with_gradual_safety(10), [90, 9, 75])
  expect vetoed.comparisons[1].item == Vote {
    agreement: Share.percent(75),
    in_favor: ["cost", "quality"],
    against: ["safety"],
    vetoes: ["safety"],
  }

  expect vetoed.categories == "approved approved"
  expect vetoed.bands == ["0% to 100%: approved approved"]
}

test "a boundary's gap has to name a criterion exactly" {
  expect at_preferred([veto("Safety", 10)]) fails :unknown_criterion("preferred", "Safety")
}

test "a boundary can't name a criterion twice, though two boundaries can name the same one" {
  once = veto("safety", 10)
  expect at_preferred([once, once]) fails :repeated_veto_gap("preferred", "safety")

  apart: List<VetoGap> = [once, veto("cost", 15), veto("safety", 20)]
  expect at_approved(apart) fails :repeated_veto_gap("approved", "safety")
  expect suppliers(boundaries: [approved([once]), preferred([once])]).boundaries.size == 2
}
