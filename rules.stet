// The rules of grading in exact arithmetic, which the package's claims are stated in. Nothing here
// is built, and nothing here calls the code that it describes.

import ./criterion { Amount, Criterion }
import ./share { Share }

pub spec fn worse_by(criterion: Criterion, score: Amount, reference: Amount) -> Int {
  if criterion.better == :higher {
    reference.units - score.units
  } else {
    score.units - reference.units
  }
}

// Whether there's a criterion at this position, with a score in both lists.
pub spec fn is_scored(criteria: [Criterion], a: [Amount], b: [Amount], at: Int) -> Bool {
  0 <= at < criteria.size and at < a.size and at < b.size
}

// Whether the criterion at this position finds `a` at least as good as `b`.
pub spec fn agrees(criteria: [Criterion], a: [Amount], b: [Amount], at: Int) -> Bool {
  is_scored(criteria, a, b, at)
    and worse_by(criteria[at], a[at], b[at]) <= criteria[at].margin.units
}

pub spec fn vetoes(criteria: [Criterion], a: [Amount], b: [Amount], at: Int) -> Bool {
  is_scored(criteria, a, b, at)
    and criteria[at].veto_gap is some(gap)
    and worse_by(criteria[at], a[at], b[at]) >= gap.units
}

pub spec fn is_vetoed(criteria: [Criterion], a: [Amount], b: [Amount]) -> Bool {
  any at in 0..criteria.size { vetoes(criteria, a, b, at) }
}

pub spec fn total_weight(criteria: [Criterion]) -> Int {
  criteria.sum(criterion => criterion.weight.units)
}

// The weight that agrees, among the first `count` criteria.
pub spec fn agreeing_weight(criteria: [Criterion], a: [Amount], b: [Amount], count: Int) -> Int {
  if count <= 0 { return 0 }
  last = count - 1
  agreeing_weight(criteria, a, b, last)
    + if agrees(criteria, a, b, last) { criteria[last].weight.units } else { 0 }
}

// Enough weight agrees that `a` is at least as good as `b`, and nothing vetoes.
pub spec fn outranks(criteria: [Criterion], a: [Amount], b: [Amount], level: Share) -> Bool {
  agreeing_weight(criteria, a, b, criteria.size) * level.whole
      >= level.part * total_weight(criteria)
    and not is_vetoed(criteria, a, b)
}

// The names, in order, of the criteria whose positions match.
pub spec fn names(criteria: [Criterion], count: Int, matches: fn(Int) -> Bool) -> [Text] {
  if count <= 0 or count > criteria.size { return [] }
  names(criteria, count - 1, matches)
    + if matches(count - 1) { [criteria[count - 1].name] } else { [] }
}

pub spec fn are_sound(criteria: [Criterion]) -> Bool {
  0 < total_weight(criteria) <= Int.max_value() and every criterion in criteria {
    criterion.weight >= 0
      and criterion.margin >= 0
      and (if criterion.veto_gap is some(gap) { gap > criterion.margin })
  }
}
