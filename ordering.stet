// Why smaller shortfalls and wider preference gaps can only help a vote. Nothing here is built.

import ./boundary { Boundary, VetoGap }
import ./criterion { Amount, Criterion }
import ./rules { Fraction }
import ./share { Share }

// Raising one side of a vote, lowering the other and widening the gaps can only help it pass.
pub proof fn wider_lead(
  criteria: [Criterion],
  a: [Amount],
  b: [Amount],
  wider: [Criterion],
  higher_a: [Amount],
  lower_b: [Amount],
  own: [VetoGap],
) {
  require rules.are_sound(criteria), rules.widens(wider, criteria)
  require rules.dominates(criteria, higher_a, a), rules.dominates(criteria, b, lower_b)

  spec less = rules.given_weight(criteria, a, b, criteria.size)
  spec more = rules.given_weight(wider, higher_a, lower_b, criteria.size)
  claim less.is_at_most(more)
  claim if rules.is_vetoed(wider, own, higher_a, lower_b) { rules.is_vetoed(criteria, own, a, b) }
  claim every level: Share {
    if rules.has_the_weight(criteria, a, b, level) {
      rules.has_the_weight(wider, higher_a, lower_b, level)
    }
  }

  more_is_given(criteria, a, b, wider, higher_a, lower_b, criteria.size)
}

proof fn more_is_given(
  criteria: [Criterion],
  a: [Amount],
  b: [Amount],
  wider: [Criterion],
  higher_a: [Amount],
  lower_b: [Amount],
  count: Int,
) {
  require rules.are_sound(criteria), rules.widens(wider, criteria), 0 <= count <= criteria.size
  require rules.dominates(criteria, higher_a, a), rules.dominates(criteria, b, lower_b)

  spec less = rules.given_weight(criteria, a, b, count)
  claim less.is_at_most(rules.given_weight(wider, higher_a, lower_b, count))
  claim rules.total_weight(wider[..count]) == rules.total_weight(criteria[..count])

  if count > 0 {
    last = count - 1
    more_is_given(criteria, a, b, wider, higher_a, lower_b, last)
    more_support(
      criteria[last].margin.units,
      rules.preference_gap(criteria[last]),
      rules.worse_by(criteria[last], a[last], b[last]),
      rules.preference_gap(wider[last]),
      rules.worse_by(wider[last], higher_a[last], lower_b[last]),
    )
    adding_keeps_order(
      rules.given_weight(criteria, a, b, last),
      rules.given_weight(wider, higher_a, lower_b, last),
      criteria[last].weight.units,
      rules.support(criteria, a, b, last),
      rules.support(wider, higher_a, lower_b, last),
    )
  }
}

// A smaller shortfall, or a wider gap, leaves a larger fraction of the weight.
proof fn more_support(margin: Int, gap: Int, shortfall: Int, wider_gap: Int, smaller: Int) {
  claim if margin < smaller <= shortfall < gap <= wider_gap {
    (gap - shortfall) * (wider_gap - margin) <= (wider_gap - smaller) * (gap - margin)
  }
}

pub proof fn adding_keeps_order(
  low_sum: Fraction,
  high_sum: Fraction,
  weight: Int,
  low: Fraction,
  high: Fraction,
) {
  require low_sum.whole > 0, high_sum.whole > 0, low.whole > 0, high.whole > 0, weight >= 0
  require low_sum.is_at_most(high_sum), low.is_at_most(high)

  spec low_total = rules.add_weighted(low_sum, weight, low)
  claim low_total.is_at_most(rules.add_weighted(high_sum, weight, high))
}

pub proof fn order_is_transitive(low: Fraction, middle: Fraction, high: Fraction) {
  require low.whole > 0, middle.whole > 0, high.whole > 0
  claim if low.is_at_most(middle) and middle.is_at_most(high) { low.is_at_most(high) }
}

// A scheme only compares each profile with the one before it.
pub proof fn profiles_rise(criteria: [Criterion], boundaries: [Boundary], lower: Int, upper: Int) {
  require rules.are_ordered(criteria, boundaries), 0 <= lower <= upper < boundaries.size
  claim rules.dominates(criteria, boundaries[upper].profile, boundaries[lower].profile)

  if lower < upper { profiles_rise(criteria, boundaries, lower, upper - 1) }
}
