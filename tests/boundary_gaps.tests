// Worked examples of boundaries that have their own veto gaps.

import outranking { Amount, Boundary, Criterion, Scheme, Share, VetoGap }

// README.md's scheme, with these gaps at its two boundaries.
fn suppliers(
  approved: List<VetoGap> = [],
  preferred: List<VetoGap> = [],
  level: Share = Share(2, 3),
  safety_preference: Amount? = none,
) -> Scheme {
  criteria: List<Criterion> = [
    Criterion { name: "cost", weight: 40, better: :lower, margin: 2 },
    Criterion { name: "quality", weight: 35, margin: 0.5 },
    Criterion {
      name: "safety",
      weight: 25,
      margin: 3,
      preference_gap: safety_preference,
      veto_gap: 30,
    },
  ]

  boundaries: List<Boundary> = [
    Boundary { category: "approved", profile: [120, 6, 70], veto_gaps: approved },
    Boundary { category: "preferred", profile: [100, 8, 85], veto_gaps: preferred },
  ]

  Scheme(criteria, "rejected", boundaries, level)
}

fn gap(criterion: Str, size: Amount) -> VetoGap { VetoGap { criterion, gap: size } }

test "a boundary's gap has to exceed the criterion's margin" {
  expect suppliers(preferred: [gap("safety", each(3, 0, -1))]) fails :boundary_veto_within_margin(
    "preferred",
    "safety",
  )
  expect suppliers(approved: [gap("cost", 2)]) fails :boundary_veto_within_margin(
    "approved",
    "cost",
  )

  least = gap("safety", 3.000001)
  expect suppliers(preferred: [least]).boundaries[1].veto_gaps == [least]
}

test "a boundary's gap can't be below the criterion's preference gap" {
  expect suppliers(
    preferred: [gap("safety", 9.999999)],
    safety_preference: 10,
  ) fails :boundary_veto_below_preference("preferred", "safety")

  least = gap("safety", 10)
  expect suppliers(preferred: [least], safety_preference: 10).boundaries[1].veto_gaps == [least]
}

test "a boundary's gap has to name a criterion exactly" {
  expect suppliers(preferred: [gap("Safety", 10)]) fails :unknown_criterion("preferred", "Safety")
}

test "a boundary can't name a criterion twice, though two boundaries can name the same one" {
  safety = gap("safety", 10)
  expect suppliers(preferred: [safety, safety]) fails :repeated_veto_gap("preferred", "safety")
  expect suppliers(approved: [safety, gap("cost", 15), gap("safety", 20)]) fails :repeated_veto_gap(
    "approved",
    "safety",
  )
  expect suppliers(approved: [safety], preferred: [safety]).boundaries.size == 2
}
