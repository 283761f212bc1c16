// Why smaller shortfalls and wider preference gaps can only help a vote. Nothing here is built.

import ./boundary { Boundary, VetoGap }
import ./criterion { Amount, Criterion }
import ./rules { Fraction }
import ./share { Share }

// This and the next two are about the vote on "`a` is at least as good as `b`".
pub proof fn better_scores_help(
  criteria: [Criterion],
  a: [Amount],
  better_a: [Amount],
  b: [Amount],
) {
  require rules.are_sound(criteria), rules.dominates(criteria, better_a, a), b.size == criteria.size

  spec before = Question { criteria, a, b }
  spec after = Question { ..before, a: better_a }
  claim after.fares_no_worse(before)

  easier_fares_no_worse(after, before)
}

pub proof fn worse_reference_helps(
  criteria: [Criterion],
  a: [Amount],
  b: [Amount],
  worse_b: [Amount],
) {
  require rules.are_sound(criteria), rules.dominates(criteria, b, worse_b), a.size == criteria.size

  spec before = Question { criteria, a, b }
  spec after = Question { ..before, b: worse_b }
  claim after.fares_no_worse(before)

  easier_fares_no_worse(after, before)
}

pub proof fn wider_preference_gaps_help(
  criteria: [Criterion],
  wider: [Criterion],
  a: [Amount],
  b: [Amount],
) {
  require rules.are_sound(criteria), rules.widens(wider, criteria)
  require a.size == criteria.size, b.size == criteria.size

  spec before = Question { criteria, a, b }
  spec after = Question { ..before, criteria: wider }
  claim after.fares_no_worse(before)

  easier_fares_no_worse(after, before)
}

// What the criteria vote on: whether `a` is at least as good as `b`.
spec data Question { criteria: List<Criterion>, a: List<Amount>, b: List<Amount> }

spec fn Question.given_weight(self, count: Int) -> Fraction {
  rules.given_weight(@criteria, @a, @b, count)
}

spec fn Question.reaches(self, level: Share) -> Bool {
  rules.has_the_weight(@criteria, @a, @b, level)
}

// Whether this question gets at least the other's weight, reaches each level that the other does,
// and is only vetoed if the other is.
spec fn Question.fares_no_worse(self, other: Question) -> Bool {
  other.given_weight(other.criteria.size).is_at_most(@given_weight(@criteria.size))
    and (every level: Share {
      if other.reaches(level) { @reaches(level) }
    })
    and every own: List<VetoGap> {
      if rules.is_vetoed(@criteria, own, @a, @b) {
        rules.is_vetoed(other.criteria, own, other.a, other.b)
      }
    }
}

// This allows all three changes at once, so that they can share one induction.
spec fn Question.is_as_easy_as(self, other: Question) -> Bool {
  rules.widens(@criteria, other.criteria)
    and rules.dominates(other.criteria, @a, other.a)
    and rules.dominates(other.criteria, other.b, @b)
}

proof fn easier_fares_no_worse(easy: Question, hard: Question) {
  require rules.are_sound(hard.criteria), easy.is_as_easy_as(hard)
  claim easy.fares_no_worse(hard)

  count = hard.criteria.size
  more_is_given(easy, hard, count)
  prove every level: Share {
    if hard.reaches(level) { easy.reaches(level) }
  } by {
    needed = Fraction { part: level.part * rules.total_weight(hard.criteria), whole: level.whole }
    order_is_transitive(needed, hard.given_weight(count), easy.given_weight(count))
  }
}

proof fn more_is_given(easy: Question, hard: Question, count: Int) {
  require rules.are_sound(hard.criteria), easy.is_as_easy_as(hard), 0 <= count <= hard.criteria.size
  claim hard.given_weight(count).is_at_most(easy.given_weight(count))
  claim rules.total_weight(easy.criteria[..count]) == rules.total_weight(hard.criteria[..count])

  if count > 0 {
    last = count - 1
    more_is_given(easy, hard, last)
    more_support(
      hard.criteria[last].margin.units,
      rules.preference_gap(hard.criteria[last]),
      rules.worse_by(hard.criteria[last], hard.a[last], hard.b[last]),
      rules.preference_gap(easy.criteria[last]),
      rules.worse_by(easy.criteria[last], easy.a[last], easy.b[last]),
    )
    adding_keeps_order(
      hard.given_weight(last),
      easy.given_weight(last),
      hard.criteria[last].weight.units,
      rules.support(hard.criteria, hard.a, hard.b, last),
      rules.support(easy.criteria, easy.a, easy.b, last),
    )
  }
}

// A smaller shortfall, or a wider preference gap, leaves a larger fraction of the weight.
proof fn more_support(margin: Int, preference: Int, shortfall: Int, wider: Int, smaller: Int) {
  claim if margin < smaller <= shortfall < preference <= wider {
    (preference - shortfall) * (wider - margin) <= (wider - smaller) * (preference - margin)
  }
}

pub proof fn adding_keeps_order(
  low_sum: Fraction,
  high_sum: Fraction,
  weight: Int,
  low: Fraction,
  high: Fraction,
) {
  require low_sum.whole > 0, high_sum.whole > 0, low.whole > 0, high.whole > 0, weight >= 0
  require low_sum.is_at_most(high_sum), low.is_at_most(high)

  spec low_total = rules.add_weighted(low_sum, weight, low)
  claim low_total.is_at_most(rules.add_weighted(high_sum, weight, high))
}

pub proof fn order_is_transitive(low: Fraction, middle: Fraction, high: Fraction) {
  require low.whole > 0, middle.whole > 0, high.whole > 0
  claim if low.is_at_most(middle) and middle.is_at_most(high) { low.is_at_most(high) }
}

// A scheme only compares each profile with the one before it.
pub proof fn profiles_rise(criteria: [Criterion], boundaries: [Boundary], lower: Int, upper: Int) {
  require rules.have_rising_profiles(criteria, boundaries), 0 <= lower <= upper < boundaries.size
  claim rules.dominates(criteria, boundaries[upper].profile, boundaries[lower].profile)

  if lower < upper { profiles_rise(criteria, boundaries, lower, upper - 1) }
}
