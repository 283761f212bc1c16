// Worked examples of boundaries that have their own veto gaps.

import outranking { Amount, Boundary, Criterion, Grade, Outcome, Scheme, Share, VetoGap, Vote }

// README.md's scheme, with these gaps at its two boundaries.
fn suppliers(
  approved: List<VetoGap> = [],
  preferred: List<VetoGap> = [],
  level: Share = Share(2, 3),
  safety_preference: Amount? = none,
  top_profile: List<Amount> = [100, 8, 85],
) -> Scheme {
  criteria: List<Criterion> = [
    Criterion { name: "cost", weight: 40, better: :lower, margin: 2 },
    Criterion { name: "quality", weight: 35, margin: 0.5 },
    Criterion {
      name: "safety",
      weight: 25,
      margin: 3,
      preference_gap: safety_preference,
      veto_gap: 30,
    },
  ]

  boundaries: List<Boundary> = [
    Boundary { category: "approved", profile: [120, 6, 70], veto_gaps: approved },
    Boundary { category: "preferred", profile: top_profile, veto_gaps: preferred },
  ]

  Scheme(criteria, "rejected", boundaries, level)
}

fn gap(criterion: Str, size: Amount) -> VetoGap { VetoGap { criterion, gap: size } }

fn strict_at_the_top() -> Scheme { suppliers(preferred: [gap("safety", 10)]) }

fn categories(grade: Grade) -> Text { "{grade.cautious.name} {grade.generous.name}" }

fn outcomes(grade: Grade) -> List<Outcome> {
  grade.comparisons.map(comparison => comparison.outcome(Share(2, 3)))
}

fn bands(grade: Grade) -> List<Text> {
  grade.bands.map(band => "{band.cautious.name} {band.generous.name} to {band.up_to}")
}

test "a boundary's smaller gap vetoes there, and not at another boundary" {
  expect categories(suppliers().grade([90, 9, 56])) == "preferred preferred"

  grade = strict_at_the_top().grade([90, 9, 56])
  vote = Vote {
    agreement: Share.percent(75),
    in_favor: ["cost", "quality"],
    against: ["safety"],
    vetoes: [],
  }

  expect grade.comparisons[0].item == vote
  expect grade.comparisons[1].item == Vote { ..vote, vetoes: ["safety"] }
  expect outcomes(grade) == [:cleared, :vetoed]
  expect categories(grade) == "approved approved"
  expect bands(grade) == ["approved approved to 75%", "rejected approved to 100%"]
}

test "exactly a boundary's gap vetoes" {
  vetoed = strict_at_the_top().grade([90, 9, 75])
  expect outcomes(vetoed) == [:cleared, :vetoed]
  expect categories(vetoed) == "approved approved"
  expect bands(vetoed) == ["approved approved to 100%"]

  spared = strict_at_the_top().grade([90, 9, 75.000001])
  expect spared.comparisons[1].item.vetoes.is_empty()
  expect categories(spared) == "preferred preferred"
}

test "the profile's vote keeps the criterion's gap" {
  grade = strict_at_the_top().grade([110, 7, 96])
  top = grade.comparisons[1]
  expect top.item.agreement == Share.percent(25)
  expect top.profile.agreement == Share.percent(75) and top.profile.vetoes.is_empty()
  expect outcomes(grade) == [:cleared, :fell_short]
  expect categories(grade) == "approved approved"

  lenient = suppliers(preferred: [gap("safety", 40)])
  expect lenient.grade([110, 7, 115]).comparisons[1].profile.vetoes == ["safety"]
}

test "a boundary can give a gap to a criterion that has none" {
  scheme = suppliers(preferred: [gap("cost", 15)], level: Share.percent(60))
  grade = scheme.grade([115, 9, 90])
  expect grade.comparisons[1].item.agreement == Share.percent(60)
  expect grade.comparisons[1].item.vetoes == ["cost"]
  expect categories(grade) == "approved approved"
  expect categories(scheme.grade([114.999999, 9, 90])) == "preferred preferred"

  // Safety's own gap still applies there.
  expect scheme.grade([115, 9, 55]).comparisons[1].item.vetoes == ["cost", "safety"]
}

test "a boundary's gap can be larger than the criterion's" {
  scheme = suppliers(approved: [gap("safety", 40)])
  expect outcomes(scheme.grade([90, 9, 35])) == [:cleared, :vetoed]
  expect categories(scheme.grade([90, 9, 35])) == "approved approved"
  expect outcomes(scheme.grade([90, 9, 30])) == [:vetoed, :vetoed]
  expect categories(scheme.grade([90, 9, 30])) == "rejected rejected"
}

test "an item can land between equal profiles that have different gaps" {
  scheme = suppliers(preferred: [gap("safety", 10)], top_profile: [120, 6, 70])
  expect categories(scheme.grade([90, 9, 60])) == "approved approved"
  expect categories(scheme.grade([90, 9, 61])) == "preferred preferred"
}

test "a boundary's gaps can come in any order" {
  scheme = suppliers(preferred: [gap("safety", 10), gap("cost", 15)])
  expect scheme.grade([110, 9, 75]).comparisons[1].item.vetoes == ["safety"]
  expect scheme.grade([115, 9, 75]).comparisons[1].item.vetoes == ["cost", "safety"]
}

test "a veto holds an item down, even if it clears a higher boundary" {
  grade = suppliers(approved: [gap("safety", 10)]).grade([90, 9, 58])
  expect outcomes(grade) == [:vetoed, :cleared]
  expect categories(grade) == "rejected rejected"
  expect bands(grade) == ["rejected rejected to 100%"]
}

test "a larger gap at a higher boundary doesn't lift an item past the criterion's veto below it" {
  grade = suppliers(preferred: [gap("safety", 60)]).grade([90, 9, 35])
  expect outcomes(grade) == [:vetoed, :cleared]
  expect categories(grade) == "rejected rejected"
}

test "a boundary's gap has to exceed the criterion's margin" {
  expect suppliers(preferred: [gap("safety", each(3, 0, -1))]) fails :boundary_veto_within_margin(
    "preferred",
    "safety",
  )
  expect suppliers(approved: [gap("cost", 2)]) fails :boundary_veto_within_margin(
    "approved",
    "cost",
  )

  least = gap("safety", 3.000001)
  expect suppliers(preferred: [least]).boundaries[1].veto_gaps == [least]
}

test "a boundary's gap can't be below the criterion's preference gap" {
  expect suppliers(
    preferred: [gap("safety", 9.999999)],
    safety_preference: 10,
  ) fails :boundary_veto_below_preference("preferred", "safety")

  least = gap("safety", 10)
  expect suppliers(preferred: [least], safety_preference: 10).boundaries[1].veto_gaps == [least]
}

test "a boundary's gap has to name a criterion exactly" {
  expect suppliers(preferred: [gap("Safety", 10)]) fails :unknown_criterion("preferred", "Safety")
}

test "a boundary can't name a criterion twice, though two boundaries can name the same one" {
  safety = gap("safety", 10)
  expect suppliers(preferred: [safety, safety]) fails :repeated_veto_gap("preferred", "safety")
  expect suppliers(approved: [safety, gap("cost", 15), gap("safety", 20)]) fails :repeated_veto_gap(
    "approved",
    "safety",
  )
  expect suppliers(approved: [safety], preferred: [safety]).boundaries.size == 2
}
