// Results that follow from the rules, but may surprise a committee. The owner has chosen each one.

import outranking { Amount, Boundary, Criterion, Grade, Scheme, Share }

// Grades against one profile, with a cost of 100 and a safety of 70.
fn graded(cost: Criterion, level: Share, scores: [Amount]) -> Grade {
  safety = Criterion { name: "safety", weight: 75, veto_gap: 30 }
  approved = Boundary { category: "approved", profile: [100, 70] }
  Scheme([cost, safety], "rejected", [approved], level).grade(scores)
}

test "leading by a veto gap gets an item past generously, even with no weight in its favor" {
  cost = Criterion { name: "cost", weight: 0, better: :lower, veto_gap: 50 }
  grade = graded(cost, Share(2, 3), [50, 41])
  expect grade.comparisons[0].item.agreement == Share.percent(0)
  expect grade.cautious.name == "rejected" and grade.generous.name == "approved"

  without_veto = Criterion { ..cost, veto_gap: none }
  expect graded(without_veto, Share(2, 3), [50, 41]).generous.name == "rejected"
}

test "at a low level, an item clears a boundary that most of the weight is against" {
  cost = Criterion { name: "cost", weight: 25, better: :lower }
  grade = graded(cost, Share.percent(25), [100, 41])
  expect grade.comparisons[0].item.against == ["safety"]
  expect grade.cautious.name == "approved"
}
