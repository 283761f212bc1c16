const cost = Criterion { name: "cost", weight: 1, better: :lower }
const safety = Criterion { name: "safety", weight: 1, margin: 2, veto_gap: 10 }

fn with_criteria(criteria: List<Criterion>) -> Scheme { Scheme(criteria, "poor", [], Share(2, 3)) }

fn with_profiles(fair: List<Amount>, good: List<Amount>) -> Scheme {
  Scheme(
    [cost, safety],
    "poor",
    [Boundary { category: "fair", profile: fair }, Boundary { category: "good", profile: good }],
    Share(2, 3),
  )
}

test "a criterion has to make sense" {
  expect with_criteria([Criterion { ..cost, weight: -1 }]) fails :negative_weight("cost")
  expect with_criteria([Criterion { ..cost, margin: -0.5 }]) fails :negative_margin("cost")
  expect with_criteria([Criterion { ..safety, veto_gap: 2 }]) fails :veto_within_margin("safety")
  expect with_criteria([cost, safety, cost]) fails :repeated_criterion("cost")
}

test "a preference gap is from the margin to the veto gap" {
  expect with_criteria([
    cost,
    Criterion { ..safety, preference_gap: each(-1, 0, 1.999999) },
  ]) fails :preference_below_margin("safety")
  expect with_criteria([
    cost,
    Criterion { ..safety, preference_gap: 10.000001 },
  ]) fails :preference_above_veto("safety")
  expect with_criteria([Criterion { ..safety, preference_gap: each(2, 10) }]).criteria.size == 1
}

test "the total weight has to be positive, and fit in an Amount" {
  weightless = Criterion { ..safety, weight: 0 }
  heaviest = Criterion { ..cost, weight: Amount.units(Int.max_value()) }
  expect with_criteria([]) fails :no_weight
  expect with_criteria([weightless]) fails :no_weight
  expect with_criteria([heaviest, safety]) fails :too_much_weight
  expect with_criteria([heaviest, weightless]).criteria.size == 2
}

test "weights whose total fits aren't refused as too much, even if the first few don't fit" {
  heaviest = Criterion { name: "size", weight: Amount.units(Int.max_value()) }
  negative = Criterion { ..cost, weight: -1 }
  expect with_criteria([heaviest, safety, negative]) fails :negative_weight("cost")
}

test "gaps are too fine once the weights times the spans pass the limit" {
  // The weights are 1 to 1, so the span can be half of the limit.
  widest = Criterion { ..cost, margin: 1, preference_gap: 4611686018428.387903 }
  expect with_criteria([widest, safety]).criteria.size == 2
  expect with_criteria([Criterion { ..widest, margin: 0.999999 }, safety]) fails :too_fine
}

test "a profile has a score for each criterion" {
  expect with_profiles([90], [80, 70]) fails :wrong_profile_size("fair")
  expect with_profiles([90, 50], [80, 70, 1]) fails :wrong_profile_size("good")
}

test "a profile may tie with the one before it, but not be worse, even within the margin" {
  expect with_profiles([90, 50], [80, 70]).boundaries.size == 2
  expect with_profiles([90, 50], [90, 50]).boundaries.size == 2
  expect with_profiles([90, 50], [91, 70]) fails :profile_out_of_order("good", "cost")
  expect with_profiles([90, 50], [80, 49]) fails :profile_out_of_order("good", "safety")
}

test "categories have different names" {
  boundary = Boundary { category: "fair", profile: [1] }
  expect Scheme([cost], "fair", [boundary], Share(1, 2)) fails :repeated_category("fair")
  expect Scheme([cost], "poor", [boundary, boundary], Share(1, 2)) fails :repeated_category("fair")
}

expect Scheme([cost], "poor", [], Share(0, 1)) fails :zero_level
