// What the worked examples share: README.md's scheme, and a short way to write down a grade.

import outranking { Amount, Boundary, Comparison, Criterion, Outcome, Scheme, Share, VetoGap }

pub const cost = Criterion { name: "cost", weight: 40, better: :lower, margin: 2 }
pub const quality = Criterion { name: "quality", weight: 35, margin: 0.5 }
pub const safety = Criterion { name: "safety", weight: 25, margin: 3, veto_gap: 30 }

pub fn approved(veto_gaps: List<VetoGap> = []) -> Boundary {
  Boundary { category: "approved", profile: [120, 6, 70], veto_gaps }
}

pub fn preferred(veto_gaps: List<VetoGap> = []) -> Boundary {
  Boundary { category: "preferred", profile: [100, 8, 85], veto_gaps }
}

pub fn veto(criterion: Str, gap: Amount) -> VetoGap { VetoGap { criterion, gap } }

// README.md's scheme, apart from what's passed in.
pub fn suppliers(
  criteria: List<Criterion> = [cost, quality, safety],
  boundaries: List<Boundary> = [approved(), preferred()],
  level: Share = Share(2, 3),
) -> Scheme {
  Scheme(criteria, "rejected", boundaries, level)
}

// Each pair of categories has the cautious one first. The outcomes are at the scheme's level.
pub data Summary {
  categories: Text,
  outcomes: List<Outcome>,
  bands: List<Text>,
  comparisons: List<Comparison>,
}

pub fn graded(scheme: Scheme, scores: [Amount]) -> Summary {
  grade = scheme.grade(scores)
  Summary {
    categories: "{grade.cautious.name} {grade.generous.name}",
    outcomes: grade.comparisons.map(comparison => comparison.outcome(scheme.level)),
    bands: grade.bands.map(
      band => "{band.above} to {band.up_to}: {band.cautious.name} {band.generous.name}"
    ),
    comparisons: grade.comparisons,
  }
}
