// The criteria's vote on whether one list of scores is at least as good as another.

part vote_proofs

import ./boundary { VetoGap }
import ./criterion { Amount, Criterion }
import ./ordering
import ./placement { PlacedVetoGaps }
import ./points { are_exact }
import ./rules { Fraction }
import ./share { Share }

// Each criterion is named in just one of `in_favor`, `partly_in_favor` and `against`, in the order
// that they were given.
pub data Vote {
  // The share of the total weight that was given, in full or in part.
  agreement: Share,
  in_favor: List<Text>,
  partly_in_favor: List<PartialSupport> = [],
  against: List<Text>,
  // Those of `against` that veto.
  vetoes: List<Text>,
}

// A criterion whose shortfall is between its margin and its preference gap.
pub data PartialSupport {
  name: Text,
  // How much of its own weight it gave, which is above 0 and below 1.
  fraction: Share,
}

// Whether enough weight agrees and nothing vetoes.
pub fn Vote.passes(self, level: Share) -> Bool {
  claim result == (@vetoes.size == 0 and not rules.is_smaller(@agreement, level))

  @vetoes.is_empty() and @agreement.reaches(level)
}

// Returns the highest level at which this vote passes, or 0 if it's vetoed.
internal fn Vote.highest_level(self) -> Share {
  if @vetoes.is_empty() { @agreement } else { share.zero }
}

// Votes on "`scores` is at least as good as `reference`". Each of `own_veto_gaps` takes the place
// of its criterion's veto gap.
pub fn hold(
  criteria: [Criterion],
  points: [Int],
  scores: [Amount],
  reference: [Amount],
  own_veto_gaps: PlacedVetoGaps = PlacedVetoGaps { by_position: [] },
) -> Vote {
  require scores.size == criteria.size, reference.size == criteria.size
  proved require rules.are_sound(criteria), are_exact(points, criteria)
  claim every own: List<VetoGap> {
    if own_veto_gaps.stand_for(criteria, own) {
      result.is_true_of(criteria, own, scores, reference)
    }
  }

  // Whatever the rules say, no criterion is left out or counted twice, and a veto is a vote
  // against.
  claim result.in_favor.size + result.partly_in_favor.size + result.against.size == criteria.size
  claim every each in criteria {
    result.in_favor.has(each.name)
      or result.partly_in_favor.any(partial => partial.name == each.name)
      or result.against.has(each.name)
  }

  claim every name in result.vetoes { result.against.has(name) }

  var in_favor = List<Text>(), against = List<Text>(), vetoes = List<Text>()
  var partly_in_favor = List<PartialSupport>()
  var given = 0, total = 0
  for at, criterion in criteria {
    invariant total == points[..at].sum() and 0 <= given <= total

    // The points given so far are worth exactly the weight that the rules give.
    invariant is_the_tally(given, criteria, points, scores, reference, at)

    // The partial supports are right for the criteria so far.
    invariant are_the_partial_supports(partly_in_favor, criteria, scores, reference, at)

    // So are the names of those in favor.
    invariant in_favor
      == rules.names(criteria, at, i => rules.agrees(criteria, scores, reference, i))

    // So are the names of those against, which include any that veto.
    invariant against
      == rules.names(criteria, at, i => rules.objects(criteria, scores, reference, i))

    // Only the vetoes depend on a boundary's own veto gaps, which the rules have by name.
    invariant every own: List<VetoGap> {
      if own_veto_gaps.stand_for(criteria, own) {
        vetoes == rules.names(criteria, at, i => rules.vetoes(criteria, own, scores, reference, i))
      }
    }

    spec before = given
    total += points[at]
    match criterion.stance(scores[at], reference[at], own_veto_gaps.get(at)) {
      :agrees => {
        in_favor.push(criterion.name)
        given += points[at]
      }
      :partly_agrees(fraction) => {
        partly_in_favor.push(PartialSupport { name: criterion.name, fraction })

        // This leaves no remainder, since the points are a multiple of the span.
        proof no_remainder(points[at], fraction, rules.support(criteria, scores, reference, at))
        given += Int(i128(points[at]) * fraction.part / fraction.whole)
      }
      :objects => against.push(criterion.name)
      :vetoes => {
        against.push(criterion.name)
        vetoes.push(criterion.name)
      }
    }

    proof tallying_one_more(before, given, criteria, points, scores, reference, at)
  }

  agreement = share.reduced(given, total)
  spec weight = rules.given_weight(criteria, scores, reference, criteria.size)
  proof reducing_keeps_worth(agreement, given, weight, total, rules.total_weight(criteria))
  Vote { agreement, in_favor, partly_in_favor, against, vetoes }
}

// Whether this is the vote that the rules give on "`a` is at least as good as `b`".
pub spec fn Vote.is_true_of(
  self,
  criteria: [Criterion],
  own: [VetoGap],
  a: [Amount],
  b: [Amount],
) -> Bool {
  @was_given(rules.given_weight(criteria, a, b, criteria.size), criteria)
    and @in_favor == rules.names(criteria, criteria.size, i => rules.agrees(criteria, a, b, i))
    and are_the_partial_supports(@partly_in_favor, criteria, a, b, criteria.size)
    and @against == rules.names(criteria, criteria.size, i => rules.objects(criteria, a, b, i))
    and @vetoes == rules.names(criteria, criteria.size, i => rules.vetoes(criteria, own, a, b, i))
    and (@vetoes.size > 0) == rules.is_vetoed(criteria, own, a, b)
}

// Whether this vote's agreement is exactly this much of the criteria's total weight.
spec fn Vote.was_given(self, weight: Fraction, criteria: [Criterion]) -> Bool {
  @agreement.part * rules.total_weight(criteria) * weight.whole == weight.part * @agreement.whole
}

// Whether these are the criteria that partly agree, among the first `count`, with their fractions.
pub spec fn are_the_partial_supports(
  partials: [PartialSupport],
  criteria: [Criterion],
  a: [Amount],
  b: [Amount],
  count: Int,
) -> Bool {
  if count <= 0 { return partials.size == 0 }
  at = count - 1
  if not rules.partly_agrees(criteria, a, b, at) {
    return are_the_partial_supports(partials, criteria, a, b, at)
  }

  last = partials.last() else return false
  support = rules.support(criteria, a, b, at)
  last.name == criteria[at].name
    and last.fraction.part * support.whole == support.part * last.fraction.whole
    and are_the_partial_supports(partials[..partials.size - 1], criteria, a, b, at)
}

// Whether this vote has at least the other's agreement, and is only vetoed if the other is.
pub spec fn Vote.is_no_weaker(self, other: Vote) -> Bool {
  not rules.is_smaller(@agreement, other.agreement)
    and if @vetoes.size > 0 { other.vetoes.size > 0 }
}
