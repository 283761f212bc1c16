// The rules of grading in exact arithmetic, which the package's claims are stated in. Nothing here
// is built, and nothing here calls the code that it describes.

import ./boundary { Boundary, VetoGap }
import ./criterion { Amount, Criterion }
import ./refusals { InvalidScheme }
import ./scheme { Scheme }
import ./share { Share }

pub spec fn worse_by(criterion: Criterion, score: Amount, reference: Amount) -> Int {
  if criterion.better == :higher {
    reference.units - score.units
  } else {
    score.units - reference.units
  }
}

pub spec fn preference_gap(criterion: Criterion) -> Int {
  if criterion.preference_gap is some(gap) { gap.units } else { criterion.margin.units }
}

pub spec fn span(criterion: Criterion) -> Int { preference_gap(criterion) - criterion.margin.units }

// Whether there's a criterion at this position, with a score in both lists.
pub spec fn is_scored(criteria: [Criterion], a: [Amount], b: [Amount], at: Int) -> Bool {
  0 <= at < criteria.size and at < a.size and at < b.size
}

// Whether the criterion at this position finds `a` at least as good as `b`.
pub spec fn agrees(criteria: [Criterion], a: [Amount], b: [Amount], at: Int) -> Bool {
  is_scored(criteria, a, b, at)
    and worse_by(criteria[at], a[at], b[at]) <= criteria[at].margin.units
}

pub spec fn partly_agrees(criteria: [Criterion], a: [Amount], b: [Amount], at: Int) -> Bool {
  is_scored(criteria, a, b, at)
    and criteria[at].margin.units < worse_by(criteria[at], a[at], b[at])
    and worse_by(criteria[at], a[at], b[at]) < preference_gap(criteria[at])
}

pub spec fn objects(criteria: [Criterion], a: [Amount], b: [Amount], at: Int) -> Bool {
  not agrees(criteria, a, b, at) and not partly_agrees(criteria, a, b, at)
}

// The veto gap that a boundary gives for this name, if any.
pub spec fn own_veto_gap(own: [VetoGap], name: Text) -> Amount? {
  found = own.first_where(each => each.criterion == name) else return none
  found.gap
}

// What a profile's vote has in place of its boundary's own veto gaps. It uses the criteria's alone.
pub spec fn no_own_veto_gaps() -> [VetoGap] { [] }

// The veto gap that applies to a criterion. Here and below, `own` is the boundary's own veto gaps
// in an item's vote, and `no_own_veto_gaps()` in a profile's.
pub spec fn veto_gap(criterion: Criterion, own: [VetoGap]) -> Amount? {
  if own_veto_gap(own, criterion.name) is some(gap) { gap } else { criterion.veto_gap }
}

pub spec fn vetoes(
  criteria: [Criterion],
  own: [VetoGap],
  a: [Amount],
  b: [Amount],
  at: Int,
) -> Bool {
  is_scored(criteria, a, b, at)
    and veto_gap(criteria[at], own) is some(gap)
    and worse_by(criteria[at], a[at], b[at]) >= gap.units
}

pub spec fn is_vetoed(criteria: [Criterion], own: [VetoGap], a: [Amount], b: [Amount]) -> Bool {
  any at in 0..criteria.size { vetoes(criteria, own, a, b, at) }
}

// The largest whole that a share can have. It's a constant because a program that imports the
// package can't use a rule that calls ordinary code, even `Int.max_value()`, to show that nothing
// panics.
pub const max_whole = Int.max_value()

pub spec fn total_weight(criteria: [Criterion]) -> Int {
  criteria.sum(criterion => criterion.weight.units)
}

// Unlike a Share's, these numbers have no limit, and needn't be in lowest terms.
pub spec data Fraction { part: Int, whole: Int }

pub spec fn Fraction.is_at_most(self, other: Fraction) -> Bool {
  @part * other.whole <= other.part * @whole
}

// How much of its own weight the criterion at this position gives.
pub spec fn support(criteria: [Criterion], a: [Amount], b: [Amount], at: Int) -> Fraction {
  claim 0 <= result.part <= result.whole and result.whole > 0

  if agrees(criteria, a, b, at) { return Fraction { part: 1, whole: 1 } }
  if objects(criteria, a, b, at) { return Fraction { part: 0, whole: 1 } }
  Fraction {
    part: preference_gap(criteria[at]) - worse_by(criteria[at], a[at], b[at]),
    whole: span(criteria[at]),
  }
}

// Returns `sum + weight * fraction`.
pub spec fn add_weighted(sum: Fraction, weight: Int, fraction: Fraction) -> Fraction {
  Fraction {
    part: sum.part * fraction.whole + weight * fraction.part * sum.whole,
    whole: sum.whole * fraction.whole,
  }
}

// The weight that the first `count` criteria give.
pub spec fn given_weight(criteria: [Criterion], a: [Amount], b: [Amount], count: Int) -> Fraction {
  claim result.whole > 0

  if count <= 0 or count > criteria.size { return Fraction { part: 0, whole: 1 } }
  last = count - 1
  before = given_weight(criteria, a, b, last)
  add_weighted(before, criteria[last].weight.units, support(criteria, a, b, last))
}

// The weight given to "`a` is at least as good as `b`" reaches the level.
pub spec fn has_the_weight(criteria: [Criterion], a: [Amount], b: [Amount], level: Share) -> Bool {
  given = given_weight(criteria, a, b, criteria.size)
  given.part * level.whole >= level.part * total_weight(criteria) * given.whole
}

pub spec fn outranks(
  criteria: [Criterion],
  own: [VetoGap],
  a: [Amount],
  b: [Amount],
  level: Share,
) -> Bool {
  has_the_weight(criteria, a, b, level) and not is_vetoed(criteria, own, a, b)
}

// The names, in order, of the criteria whose positions match.
pub spec fn names(criteria: [Criterion], count: Int, matches: fn(Int) -> Bool) -> [Text] {
  if count <= 0 or count > criteria.size { return [] }
  names(criteria, count - 1, matches)
    + if matches(count - 1) { [criteria[count - 1].name] } else { [] }
}

pub spec fn is_sound(criterion: Criterion) -> Bool {
  criterion.weight >= 0
    and 0 <= criterion.margin.units <= preference_gap(criterion)
    and if criterion.veto_gap is some(gap) { allows_veto_gap(criterion, gap) }
}

pub spec fn allows_veto_gap(criterion: Criterion, gap: Amount) -> Bool {
  gap > criterion.margin and gap.units >= preference_gap(criterion)
}

// Each of a boundary's own veto gaps is for a different criterion, which allows it.
pub spec fn are_sound_veto_gaps(criteria: [Criterion], own: [VetoGap]) -> Bool {
  are_distinct(own.map(each => each.criterion)) and every each in own {
    any criterion in criteria {
      criterion.name == each.criterion and allows_veto_gap(criterion, each.gap)
    }
  }
}

pub spec fn are_sound(criteria: [Criterion]) -> Bool {
  0 < total_weight(criteria) <= max_whole and every criterion in criteria { is_sound(criterion) }
}

// Whether the sum of the weights as their smallest whole proportions, times the least common
// multiple of the spans, is more than a share's whole can be.
pub spec fn are_too_fine(criteria: [Criterion]) -> Bool {
  unit = weight_unit(criteria)
  unit > 0 and total_weight(criteria) / unit * common_span(criteria) > max_whole
}

// The greatest common divisor of the weights.
pub spec fn weight_unit(criteria: [Criterion]) -> Int {
  last = criteria.last() else return 0
  gcd(weight_unit(criteria[..criteria.size - 1]), last.weight.units)
}

// The least common multiple of the spans that aren't 0.
pub spec fn common_span(criteria: [Criterion]) -> Int {
  claim result > 0

  last = criteria.last() else return 1
  before = common_span(criteria[..criteria.size - 1])
  if span(last) > 0 { lcm(before, span(last)) } else { before }
}

pub spec fn lcm(a: Int, b: Int) -> Int {
  claim if a > 0 and b > 0 { result > 0 }

  if a > 0 and b > 0 { a * b / gcd(a, b) } else { 0 }
}

// Euclid's algorithm, for numbers that aren't negative.
pub spec fn gcd(a: Int, b: Int) -> Int {
  claim if a > 0 or b > 0 { result > 0 }
  claim if a >= 0 and b >= 0 { result <= max(a, b) }
  decreases max(b, 0)

  if b <= 0 { a } else { gcd(b, a % b) }
}

// Whether `a` is no worse than `b` on any criterion, without the help of margins.
pub spec fn dominates(criteria: [Criterion], a: [Amount], b: [Amount]) -> Bool {
  a.size == criteria.size
    and b.size == criteria.size
    and every at in 0..criteria.size { worse_by(criteria[at], a[at], b[at]) <= 0 }
}

// Whether two lists of criteria are the same, but for preference gaps that were added or widened.
pub spec fn widens(wider: [Criterion], criteria: [Criterion]) -> Bool {
  wider.size == criteria.size and every at, criterion in criteria {
    wider[at] == Criterion { ..criterion, preference_gap: wider[at].preference_gap }
      and preference_gap(wider[at]) >= preference_gap(criterion)
  }
}

// Whether each veto gap that applies under `own` is still there under `stricter`, and no larger.
pub spec fn tightens(criteria: [Criterion], stricter: [VetoGap], own: [VetoGap]) -> Bool {
  every criterion in criteria {
    if veto_gap(criterion, own) is some(gap) {
      veto_gap(criterion, stricter) is some(smaller) and smaller <= gap
    }
  }
}

pub spec fn have_rising_profiles(criteria: [Criterion], boundaries: [Boundary]) -> Bool {
  (every boundary in boundaries { boundary.profile.size == criteria.size })
    and every upper in 1..boundaries.size {
      dominates(criteria, boundaries[upper].profile, boundaries[upper - 1].profile)
    }
}

pub spec fn clears(scheme: Scheme, scores: [Amount], level: Share, boundary: Int) -> Bool {
  edge = scheme.boundaries.get(boundary) else return false
  outranks(scheme.criteria, edge.veto_gaps, scores, edge.profile, level)
}

pub spec fn is_vetoed_at(scheme: Scheme, scores: [Amount], boundary: Int) -> Bool {
  edge = scheme.boundaries.get(boundary) else return false
  is_vetoed(scheme.criteria, edge.veto_gaps, scores, edge.profile)
}

// A boundary stops the generous category if it vetoes the item, or if its profile outranks the item
// and not the other way around.
pub spec fn stops(scheme: Scheme, scores: [Amount], level: Share, boundary: Int) -> Bool {
  if not (0 <= boundary < scheme.boundaries.size) { return false }
  profile = scheme.boundaries[boundary].profile
  is_vetoed_at(scheme, scores, boundary)
    or (outranks(scheme.criteria, no_own_veto_gaps(), profile, scores, level)
      and not clears(scheme, scores, level, boundary))
}

pub spec fn is_cautious_rank(scheme: Scheme, scores: [Amount], level: Share, rank: Int) -> Bool {
  0 <= rank <= scheme.boundaries.size
    and not clears(scheme, scores, level, rank)
    and every boundary in 0..rank { clears(scheme, scores, level, boundary) }
}

pub spec fn is_generous_rank(scheme: Scheme, scores: [Amount], level: Share, rank: Int) -> Bool {
  (rank == scheme.boundaries.size or stops(scheme, scores, level, rank))
    and every boundary in 0..rank { not stops(scheme, scores, level, boundary) }
}

pub spec fn is_smaller(a: Share, b: Share) -> Bool { a.part * b.whole < b.part * a.whole }

pub spec fn is_in_lowest_terms(part: Int, whole: Int) -> Bool {
  every factor in 2..=whole { part % factor != 0 or whole % factor != 0 }
}

pub spec fn are_distinct(texts: [Text]) -> Bool {
  every later in 0..texts.size {
    every earlier in 0..later { texts[earlier] != texts[later] }
  }
}

pub spec fn is_repeated(texts: [Text], text: Text) -> Bool {
  any at in 0..texts.size { texts[at] == text and texts[..at].has(text) }
}

// Whether a scheme with these parts really has this fault, at the criterion or category it names.
pub spec fn has_fault(
  criteria: [Criterion],
  lowest: Text,
  boundaries: [Boundary],
  level: Share,
  fault: InvalidScheme,
) -> Bool {
  match fault {
    :negative_weight(_)
      | :negative_margin(_)
      | :veto_within_margin(_)
      | :preference_below_margin(_)
      | :preference_above_veto(_)
      | :no_weight
      | :too_much_weight => has_criteria_fault(criteria, fault)
    :too_fine => are_too_fine(criteria)
    :repeated_criterion(name) => is_repeated(criteria.map(criterion => criterion.name), name)
    :repeated_category(name) =>
      is_repeated([lowest] + boundaries.map(boundary => boundary.category), name)
    :wrong_profile_size(category) => any each in boundaries {
      each.category == category and each.profile.size != criteria.size
    }
    :profile_out_of_order(category, name) => any upper in 1..boundaries.size {
      boundaries[upper].category == category
        and is_worse_on(criteria, boundaries[upper].profile, boundaries[upper - 1].profile, name)
    }
    :boundary_veto_within_margin(_, _)
      | :boundary_veto_below_preference(_, _)
      | :unknown_criterion(_, _)
      | :repeated_veto_gap(_, _) => has_own_veto_gap_fault(criteria, boundaries, fault)
    :zero_level => level.part == 0
  }
}

// The same, for a fault that makes the criteria unsound.
pub spec fn has_criteria_fault(criteria: [Criterion], fault: InvalidScheme) -> Bool {
  match fault {
    :negative_weight(name) => any each in criteria { each.name == name and each.weight < 0 }
    :negative_margin(name) => any each in criteria { each.name == name and each.margin < 0 }
    :veto_within_margin(name) => any each in criteria {
      each.name == name and each.veto_gap is some(gap) and gap <= each.margin
    }
    :preference_below_margin(name) => any each in criteria {
      each.name == name and each.preference_gap is some(gap) and gap < each.margin
    }
    :preference_above_veto(name) => any each in criteria {
      each.name == name
        and each.preference_gap is some(preference)
        and each.veto_gap is some(veto)
        and preference > veto
    }
    :no_weight => total_weight(criteria) == 0
    :too_much_weight => total_weight(criteria) > max_whole
    else => false
  }
}

// The same, for a fault in a boundary's own veto gaps.
pub spec fn has_own_veto_gap_fault(
  criteria: [Criterion],
  boundaries: [Boundary],
  fault: InvalidScheme,
) -> Bool {
  match fault {
    :boundary_veto_within_margin(category, name) => any each in criteria {
      each.name == name and gives_a_veto_gap(boundaries, category, name, gap => gap <= each.margin)
    }
    :boundary_veto_below_preference(category, name) => any each in criteria {
      each.name == name
        and each.preference_gap is some(preference)
        and gives_a_veto_gap(boundaries, category, name, gap => gap < preference)
    }
    :unknown_criterion(category, name) => gives_a_veto_gap(boundaries, category, name, _ => true)
      and every each in criteria { each.name != name }
    :repeated_veto_gap(category, name) => any each in boundaries {
      each.category == category and is_repeated(each.veto_gaps.map(own => own.criterion), name)
    }
    else => false
  }
}

// Whether this category's boundary has a veto gap for this name, of a size that matches.
spec fn gives_a_veto_gap(
  boundaries: [Boundary],
  category: Text,
  name: Text,
  matches: fn(Amount) -> Bool,
) -> Bool {
  any each in boundaries {
    each.category == category
      and any own in each.veto_gaps { own.criterion == name and matches(own.gap) }
  }
}

spec fn is_worse_on(criteria: [Criterion], a: [Amount], b: [Amount], name: Text) -> Bool {
  any at, criterion in criteria {
    criterion.name == name
      and is_scored(criteria, a, b, at)
      and worse_by(criterion, a[at], b[at]) > 0
  }
}
