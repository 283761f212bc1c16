// What a committee can rely on, stated about `Scheme.grade` itself. This file is only here for its
// proofs, and the package's users can't import it.

part explanation_proofs

import ./boundary { VetoGap }
import ./comparison { Comparison }
import ./criterion { Amount, Criterion }
import ./grade
import ./ordering
import ./rules { Fraction }
import ./scheme { Scheme }
import ./share { Share }
import ./vote { PartialSupport, Vote }

// One score that's a veto gap short of a profile keeps the item below that boundary, whatever the
// weights, the level and the other scores are.
pub proof fn a_veto_blocks(scheme: Scheme, scores: [Amount], boundary: Size, at: Size) {
  require scores.size == scheme.criteria.size, boundary < scheme.boundaries.size

  spec edge = scheme.boundaries[boundary]

  require rules.vetoes(scheme.criteria, edge.veto_gaps, scores, edge.profile, at)

  claim scheme.grade(scores).cautious.rank <= boundary
  claim scheme.grade(scores).generous.rank <= boundary
}

pub proof fn improving_never_lowers(scheme: Scheme, before: [Amount], after: [Amount]) {
  require rules.dominates(scheme.criteria, after, before)
  claim scheme.grade(after).cautious.rank >= scheme.grade(before).cautious.rank
  claim scheme.grade(after).generous.rank >= scheme.grade(before).generous.rank

  prove every at, boundary in scheme.boundaries {
    (if rules.clears(scheme, before, scheme.level, at) {
      rules.clears(scheme, after, scheme.level, at)
    })
      and (if rules.stops(scheme, after, scheme.level, at) {
        rules.stops(scheme, before, scheme.level, at)
      })
  } by {
    (criteria, profile) = (scheme.criteria, boundary.profile)
    ordering.better_scores_help(criteria, before, after, profile)
    ordering.worse_reference_helps(criteria, profile, after, before)
  }
}

// Any number of preference gaps may be added or widened at once.
pub proof fn widening_never_lowers_cautious(scheme: Scheme, wider: Scheme, scores: [Amount]) {
  require scores.size == scheme.criteria.size, rules.widens(wider.criteria, scheme.criteria)
  require wider.boundaries == scheme.boundaries, wider.level == scheme.level
  claim wider.grade(scores).cautious.rank >= scheme.grade(scores).cautious.rank

  prove every at, boundary in scheme.boundaries {
    if rules.clears(scheme, scores, scheme.level, at) {
      rules.clears(wider, scores, wider.level, at)
    }
  } by {
    ordering.wider_preference_gaps_help(scheme.criteria, wider.criteria, scores, boundary.profile)
  }
}

// Any number of boundaries' veto gaps may be added or made smaller at once.
pub proof fn tightening_never_raises(scheme: Scheme, stricter: Scheme, scores: [Amount]) {
  require scores.size == scheme.criteria.size, stricter.criteria == scheme.criteria
  require stricter.boundaries.size == scheme.boundaries.size, stricter.level == scheme.level
  require every at, boundary in scheme.boundaries {
    stricter.boundaries[at].profile == boundary.profile
      and rules.tightens(scheme.criteria, stricter.boundaries[at].veto_gaps, boundary.veto_gaps)
  }

  claim stricter.grade(scores).cautious.rank <= scheme.grade(scores).cautious.rank
  claim stricter.grade(scores).generous.rank <= scheme.grade(scores).generous.rank

  prove every at in 0..scheme.boundaries.size {
    (if rules.clears(stricter, scores, scheme.level, at) {
      rules.clears(scheme, scores, scheme.level, at)
    })
      and (if rules.stops(scheme, scores, scheme.level, at) {
        rules.stops(stricter, scores, scheme.level, at)
      })
  }
}

pub proof fn generous_is_never_lower(scheme: Scheme, scores: [Amount]) {
  require scores.size == scheme.criteria.size
  claim scheme.grade(scores).generous.rank >= scheme.grade(scores).cautious.rank
}

// The code stops at the first boundary that isn't cleared. That skips a higher one that is only if
// a veto lies below it.
pub proof fn cautious_is_above_just_the_cleared(scheme: Scheme, scores: [Amount], boundary: Size) {
  require scores.size == scheme.criteria.size, boundary < scheme.boundaries.size
  claim (scheme.grade(scores).cautious.rank > boundary)
    == (rules.clears(scheme, scores, scheme.level, boundary)
      and every lower in 0..boundary { not rules.is_vetoed_at(scheme, scores, lower) })

  weight_reaches_down(scheme, scores, boundary)
}

// If no boundary is stricter than one above it, no cleared boundary is ever skipped. That includes
// every scheme whose boundaries have no veto gaps of their own.
pub proof fn cautious_is_the_highest_cleared(scheme: Scheme, scores: [Amount], boundary: Size) {
  require scores.size == scheme.criteria.size, boundary < scheme.boundaries.size

  spec edge = scheme.boundaries[boundary]

  require every lower in scheme.boundaries[..boundary] {
    rules.tightens(scheme.criteria, edge.veto_gaps, lower.veto_gaps)
  }

  claim (scheme.grade(scores).cautious.rank > boundary)
    == rules.clears(scheme, scores, scheme.level, boundary)

  weight_reaches_down(scheme, scores, boundary)
  prove every lower in 0..boundary {
    if rules.is_vetoed_at(scheme, scores, lower) { rules.is_vetoed_at(scheme, scores, boundary) }
  } by {
    ordering.profiles_rise(scheme.criteria, scheme.boundaries, lower, boundary)
  }
}

// Nobody who is as good as a profile on every criterion is denied its category.
pub proof fn meeting_a_profile_is_enough(scheme: Scheme, scores: [Amount], boundary: Size) {
  require boundary < scheme.boundaries.size
  require rules.dominates(scheme.criteria, scores, scheme.boundaries[boundary].profile)
  claim scheme.grade(scores).cautious.rank > boundary

  unanimous(scheme.criteria, scores, scheme.boundaries[boundary].profile, scheme.criteria.size)
  weight_reaches_down(scheme, scores, boundary)
  prove every lower in 0..=boundary { not rules.is_vetoed_at(scheme, scores, lower) } by {
    ordering.profiles_rise(scheme.criteria, scheme.boundaries, lower, boundary)
  }
}

// Nobody who has every criterion against them gets a profile's category, even generously.
pub proof fn failing_everywhere_is_never_enough(scheme: Scheme, scores: [Amount], boundary: Size) {
  require scores.size == scheme.criteria.size, boundary < scheme.boundaries.size
  require every at in 0..scores.size {
    rules.objects(scheme.criteria, scores, scheme.boundaries[boundary].profile, at)
  }

  claim scheme.grade(scores).generous.rank <= boundary

  profile = scheme.boundaries[boundary].profile
  nothing_is_given(scheme.criteria, scores, profile, scores.size)
  unanimous(scheme.criteria, profile, scores, scores.size)
  prove rules.stops(scheme, scores, scheme.level, boundary)
}

// Neighboring profiles may be equal. If the same veto gaps apply at both, nobody lands in the
// category between them.
pub proof fn nobody_lands_between_equal_profiles(scheme: Scheme, scores: [Amount], upper: Size) {
  require scores.size == scheme.criteria.size, 0 < upper < scheme.boundaries.size
  require scheme.boundaries[upper].profile == scheme.boundaries[upper - 1].profile
  require every criterion in scheme.criteria {
    rules.veto_gap(criterion, scheme.boundaries[upper].veto_gaps)
      == rules.veto_gap(criterion, scheme.boundaries[upper - 1].veto_gaps)
  }

  claim scheme.grade(scores).cautious.rank != upper
  claim scheme.grade(scores).generous.rank != upper
}

// With the true votes, which `Scheme.grade` claims to return, a boundary's outcome is true too.
pub proof fn outcomes_are_true(
  scheme: Scheme,
  scores: [Amount],
  comparisons: List<Comparison>,
  level: Share,
  at: Size,
) {
  require scheme.explains(comparisons, scores), at < comparisons.size
  claim (comparisons[at].outcome(level) == :cleared) == rules.clears(scheme, scores, level, at)
  claim (comparisons[at].outcome(level) == :vetoed) == rules.is_vetoed_at(scheme, scores, at)
  claim (comparisons[at].outcome(level) is :fell_short | :vetoed)
    == rules.stops(scheme, scores, level, at)
}

// This and the next are about any true vote, so they cover both the item's and the profile's.
pub proof fn each_criterion_is_on_one_side(
  scheme: Scheme,
  held: Vote,
  own: [VetoGap],
  a: [Amount],
  b: [Amount],
  at: Size,
) {
  require held.is_true_of(scheme.criteria, own, a, b), at < scheme.criteria.size

  spec name = scheme.criteria[at].name
  spec is_partly = held.partly_in_favor.any(partial => partial.name == name)
  claim Int(held.in_favor.has(name)) + Int(is_partly) + Int(held.against.has(name)) == 1

  finding_a_name(scheme.criteria, a, b, scheme.criteria.size, at)
  finding_a_fraction(held.partly_in_favor, scheme.criteria, a, b, scheme.criteria.size, at)
}

// Someone who has only a vote and the weights can work out its agreement exactly.
pub proof fn the_explanation_adds_up(
  scheme: Scheme,
  held: Vote,
  own: [VetoGap],
  a: [Amount],
  b: [Amount],
) {
  require held.is_true_of(scheme.criteria, own, a, b)

  spec stated = stated_weight(held, scheme.criteria, scheme.criteria.size)
  claim stated.part * held.agreement.whole
    == held.agreement.part * rules.total_weight(scheme.criteria) * stated.whole

  stated_weight_is_given(held, scheme.criteria, own, a, b, scheme.criteria.size)
}

// The weight that a vote says the first `count` criteria gave.
spec fn stated_weight(held: Vote, criteria: [Criterion], count: Int) -> Fraction {
  claim result.whole > 0

  if count <= 0 or count > criteria.size { return Fraction { part: 0, whole: 1 } }
  last = criteria[count - 1]
  before = stated_weight(held, criteria, count - 1)
  rules.add_weighted(before, last.weight.units, stated_support(held, last.name))
}

spec fn stated_support(held: Vote, name: Text) -> Fraction {
  if held.in_favor.has(name) { return Fraction { part: 1, whole: 1 } }
  partial = held.partly_in_favor.first_where(each => each.name == name)
    else return Fraction { part: 0, whole: 1 }
  Fraction { part: partial.fraction.part, whole: partial.fraction.whole }
}

// `Scheme.grade` claims that a band is right at each level that it has. That alone would let a
// level be in no band at all.
pub proof fn each_level_is_in_one_band(scheme: Scheme, scores: [Amount], level: Share) {
  require scores.size == scheme.criteria.size
  claim scheme.grade(scores).bands.count(band => band.has(level)) == Int(level.part > 0)

  grade.chained_bands_cover_once(scheme.grade(scores).bands, level)
}

// The limit on fineness never turns away a committee that has no use for partial agreement.
pub proof fn only_preference_gaps_are_too_fine(criteria: [Criterion]) {
  require rules.are_sound(criteria)
  require every each in criteria { (each.preference_gap else each.margin) == each.margin }
  claim not rules.are_too_fine(criteria)

  prove every count in 0..=criteria.size { rules.common_span(criteria[..count]) == 1 }
}

pub proof fn equal_fractions_are_equal_shares(a: Share, b: Share) {
  claim (a == b) == (a.part * b.whole == b.part * a.whole)

  if a.part * b.whole == b.part * a.whole { share.lowest_terms_are_unique(a, b) }
}

proof fn weight_reaches_down(scheme: Scheme, scores: [Amount], boundary: Size) {
  require scores.size == scheme.criteria.size, boundary < scheme.boundaries.size

  spec criteria = scheme.criteria
  spec high = scheme.boundaries[boundary].profile
  claim if rules.has_the_weight(criteria, scores, high, scheme.level) {
    every lower in 0..boundary {
      rules.has_the_weight(criteria, scores, scheme.boundaries[lower].profile, scheme.level)
    }
  }

  if boundary > 0 {
    low = scheme.boundaries[boundary - 1].profile
    ordering.worse_reference_helps(criteria, scores, high, low)
    weight_reaches_down(scheme, scores, boundary - 1)
  }
}

proof fn unanimous(criteria: [Criterion], a: [Amount], b: [Amount], count: Size) {
  require rules.are_sound(criteria), rules.dominates(criteria, a, b), count <= criteria.size

  spec given = rules.given_weight(criteria, a, b, count)
  claim given.part == rules.total_weight(criteria[..count]) * given.whole
}

proof fn nothing_is_given(criteria: [Criterion], a: [Amount], b: [Amount], count: Size) {
  require every at in 0..count { rules.objects(criteria, a, b, at) }
  claim rules.given_weight(criteria, a, b, count).part == 0

  // The prover can find this induction by itself, but only after a long search.
  if count > 0 { nothing_is_given(criteria, a, b, count - 1) }
}
