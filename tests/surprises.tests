// Results that follow from the rules, but may surprise a committee. The owner has chosen each one.

import outranking { Amount, Boundary, Criterion, Grade, Scheme, Share }

import ./helpers { approved, cost, graded, preferred, quality, safety, suppliers, veto }

// Grades against one profile, with a cost of 100 and a safety of 70.
fn against_heavy_safety(light_cost: Criterion, level: Share, scores: [Amount]) -> Grade {
  heavy_safety = Criterion { name: "safety", weight: 75, veto_gap: 30 }
  boundary = Boundary { category: "approved", profile: [100, 70] }
  suppliers([light_cost, heavy_safety], [boundary], level).grade(scores)
}

test "leading by a veto gap gets an item past generously, even with no weight in its favor" {
  weightless = Criterion { name: "cost", weight: 0, better: :lower, veto_gap: 50 }
  grade = against_heavy_safety(weightless, Share(2, 3), [50, 41])
  expect grade.comparisons[0].item.agreement == Share.percent(0)
  expect grade.cautious.name == "rejected" and grade.generous.name == "approved"

  without_veto = Criterion { ..weightless, veto_gap: none }
  expect against_heavy_safety(without_veto, Share(2, 3), [50, 41]).generous.name == "rejected"
}

test "at a low level, an item clears a boundary that most of the weight is against" {
  light_cost = Criterion { name: "cost", weight: 25, better: :lower }
  grade = against_heavy_safety(light_cost, Share.percent(25), [100, 41])
  expect grade.comparisons[0].item.against == ["safety"]
  expect grade.cautious.name == "approved"
}

test "a veto at the lowest boundary alone holds an item down at every level" {
  bottom = approved([veto("cost", 15)])
  scheme = suppliers(boundaries: [bottom, preferred()], level: Share.percent(60))
  grade = graded(scheme, [500, 9, 90])
  expect grade.comparisons.map(each => "{each.item.agreement}") == ["60%", "60%"]
  expect grade.comparisons[0].item.vetoes == ["cost"]
  expect grade.outcomes == [:vetoed, :cleared]
  expect grade.categories == "rejected rejected"
  expect grade.bands == ["0% to 100%: rejected rejected"]
}

test "a veto between two cleared boundaries leaves an item just below it" {
  excellent = Boundary { category: "excellent", profile: [90, 9, 90] }
  scheme = suppliers(boundaries: [approved(), preferred([veto("safety", 10)]), excellent])
  grade = graded(scheme, [80, 10, 70])
  expect grade.outcomes == [:cleared, :vetoed, :cleared]
  expect grade.categories == "approved approved"
  expect grade.bands == ["0% to 100%: approved approved"]
}

test "one small lead can make a poor item generously preferred" {
  grade = graded(suppliers(), [97, 0, 56])
  expect grade.comparisons.map(each => "{each.item.agreement}") == ["40%", "40%"]
  expect grade.comparisons.map(each => "{each.profile.agreement}") == ["60%", "60%"]
  expect grade.outcomes == [:undecided, :undecided]
  expect grade.categories == "rejected preferred"
  expect grade.bands == [
    "0% to 40%: preferred preferred",
    "40% to 60%: rejected rejected",
    "60% to 100%: rejected preferred",
  ]

  within_the_margin = graded(suppliers(), [98, 0, 56])
  expect within_the_margin.comparisons[1].profile.agreement == Share.percent(100)
  expect within_the_margin.outcomes == [:undecided, :fell_short]
  expect within_the_margin.categories == "rejected approved"
}

test "a veto gap can lift the generous category on a criterion, but not on the boundaries" {
  scores: List<Amount> = [500, 0, 100]
  grade = graded(suppliers(), scores)
  expect grade.comparisons[0].profile.vetoes == ["safety"]
  expect grade.comparisons[1].profile.vetoes.is_empty()
  expect grade.categories == "rejected approved"

  on_the_boundaries = suppliers(
    [cost, quality, Criterion { ..safety, veto_gap: none }],
    [approved([veto("safety", 30)]), preferred([veto("safety", 30)])],
  )
  expect graded(on_the_boundaries, scores).categories == "rejected rejected"

  tighter = suppliers([cost, quality, Criterion { ..safety, veto_gap: 15 }])
  expect graded(tighter, scores).categories == "rejected preferred"
}
