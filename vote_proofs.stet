// Why counting in points gives the agreement that the rules do. Nothing here is built.

part of vote

// `some_points` is the same share of all the points as `weight` is of all the weight.
spec fn is_worth(some_points: Int, weight: Fraction, all_points: Int, all_weight: Int) -> Bool {
  some_points * all_weight * weight.whole == weight.part * all_points
}

// `given` is the points that the first `count` criteria give.
spec fn is_the_tally(
  given: Int,
  criteria: [Criterion],
  points: [Int],
  a: [Amount],
  b: [Amount],
  count: Int,
) -> Bool {
  weight = rules.given_weight(criteria, a, b, count)
  is_worth(given, weight, points.sum(), rules.total_weight(criteria))
}

proof fn tallying_one_more(
  before: Int,
  after: Int,
  criteria: [Criterion],
  points: [Int],
  a: [Amount],
  b: [Amount],
  at: Int,
) {
  require are_exact(points, criteria), 0 <= at < criteria.size
  require is_the_tally(before, criteria, points, a, b, at)
  require (after - before) * rules.support(criteria, a, b, at).whole
    == points[at] * rules.support(criteria, a, b, at).part
  claim is_the_tally(after, criteria, points, a, b, at + 1)

  adding_keeps_worth(
    before,
    after - before,
    points[at],
    rules.given_weight(criteria, a, b, at),
    criteria[at].weight.units,
    rules.support(criteria, a, b, at),
    points.sum(),
    rules.total_weight(criteria),
  )
}

proof fn adding_keeps_worth(
  before: Int,
  added: Int,
  own_points: Int,
  sum: Fraction,
  weight: Int,
  support: Fraction,
  all_points: Int,
  all_weight: Int,
) {
  require is_worth(before, sum, all_points, all_weight)
  require own_points * all_weight == weight * all_points
  require added * support.whole == own_points * support.part
  claim is_worth(before + added, rules.add_weighted(sum, weight, support), all_points, all_weight)
}

proof fn no_remainder(own_points: Int, fraction: Share, support: Fraction) {
  require own_points >= 0, support.whole > 0, own_points % support.whole == 0
  require fraction.part * support.whole == support.part * fraction.whole

  spec added = own_points * fraction.part / fraction.whole
  claim added * support.whole == own_points * support.part and 0 <= added <= own_points
}

proof fn reducing_keeps_worth(
  agreement: Share,
  given: Int,
  weight: Fraction,
  all_points: Int,
  all_weight: Int,
) {
  require is_worth(given, weight, all_points, all_weight), all_points > 0
  require agreement.part * all_points == given * agreement.whole
  claim agreement.part * all_weight * weight.whole == weight.part * agreement.whole
}

pub proof fn passes_by_the_rules(
  vote: Vote,
  criteria: [Criterion],
  own: [VetoGap],
  a: [Amount],
  b: [Amount],
  level: Share,
) {
  require rules.are_sound(criteria), vote.is_true_of(criteria, own, a, b)
  claim vote.passes(level) == rules.outranks(criteria, own, a, b, level)
}

// A vote that's given at least as much weight has at least as much agreement.
pub proof fn agreement_follows_weight(
  criteria: [Criterion],
  weak: Vote,
  less: Fraction,
  strong: Vote,
  more: Fraction,
) {
  require rules.are_sound(criteria), less.whole > 0, more.whole > 0, less.is_at_most(more)
  require weak.was_given(less, criteria), strong.was_given(more, criteria)
  claim not rules.is_smaller(strong.agreement, weak.agreement)

  ordering.order_is_transitive(as_weight(weak.agreement, criteria), less, more)
}

spec fn as_weight(fraction: Share, criteria: [Criterion]) -> Fraction {
  Fraction { part: fraction.part * rules.total_weight(criteria), whole: fraction.whole }
}
