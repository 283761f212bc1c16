// A purchasing committee grades four suppliers, and prints the reasons for each grade.

import outranking { Amount, Boundary, Comparison, Criterion, Scheme, Share }

data Supplier { name: Text, scores: List<Amount> }

// The scores are for cost, quality, delivery and safety, like the criteria below.
const suppliers: List<Supplier> = [
  Supplier { name: "Alder", scores: [101, 8.5, 4, 90] },
  Supplier { name: "Birch", scores: [92, 7, 9, 88] },
  Supplier { name: "Cedar", scores: [55, 9.5, 2, 35] },
  Supplier { name: "Dogwood", scores: [118, 6.5, 8, 75] },
]

fn committee_scheme() -> Scheme {
  criteria: List<Criterion> = [
    Criterion { name: "cost", weight: 35, better: :lower, margin: 2, preference_gap: 8 },
    Criterion { name: "quality", weight: 25, margin: 0.5, preference_gap: 1.25, veto_gap: 4 },
    Criterion { name: "delivery", weight: 20, better: :lower, margin: 1 },
    Criterion { name: "safety", weight: 20, margin: 3, veto_gap: 30 },
  ]

  boundaries: List<Boundary> = [
    Boundary { category: "approved", profile: [120, 6, 10, 70] },
    Boundary { category: "preferred", profile: [100, 8, 5, 85] },
  ]

  Scheme(criteria, "rejected", boundaries, Share(2, 3))
}

fn explain(comparison: Comparison, level: Share) -> Text {
  vote = comparison.item
  verdict = match comparison.outcome(level) {
    :cleared => "cleared"
    :undecided => "undecided"
    :fell_short => "fell short"
    :vetoed => "vetoed by {vote.vetoes.join(" and ")}"
  }

  partly = vote.partly_in_favor.map(partial => "{partial.fraction} of {partial.name}")
  sides = side("partly", partly) + side("against", vote.against)
  "{comparison.category}: {verdict}, with {vote.agreement} in favor{sides}"
}

fn side(label: Str, members: [Text]) -> Text {
  if members.is_empty() { "" } else { " ({label}: {members.join(", ")})" }
}

fn main() {
  scheme = committee_scheme()
  for supplier in suppliers {
    grade = scheme.grade(supplier.scores)
    Console.print(
      "{supplier.name}: cautiously {grade.cautious.name}, generously {grade.generous.name}"
    )
    for comparison in grade.comparisons { Console.print("  {explain(comparison, scheme.level)}") }
    for band in grade.bands {
      levels = "above {band.above} and up to {band.up_to}"
      Console.print("  at levels {levels}: {band.cautious.name} / {band.generous.name}")
    }
  }
}
