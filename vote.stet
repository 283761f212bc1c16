// The criteria's vote on whether one list of scores is at least as good as another.

import ./criterion { Amount, Criterion }
import ./rules
import ./share { Share }

// Each criterion is named in either `in_favor` or `against`, in the order that they were given.
pub data Vote {
  // The share of the total weight that's in favor.
  agreement: Share,
  in_favor: List<Text>,
  against: List<Text>,
  // Those of `against` that veto.
  vetoes: List<Text>,
}

// Whether enough weight agrees and nothing vetoes.
pub fn Vote.passes(self, level: Share) -> Bool {
  claim result == (@vetoes.size == 0 and not rules.is_below(@agreement, level))

  @vetoes.is_empty() and @agreement.reaches(level)
}

// Votes on "`scores` is at least as good as `reference`".
pub fn hold(criteria: [Criterion], scores: [Amount], reference: [Amount]) -> Vote {
  require scores.size == criteria.size, reference.size == criteria.size
  proved require rules.are_sound(criteria)
  claim result.is_true_of(criteria, scores, reference)

  // Whatever the rules say, no criterion is left out or counted twice, and a veto is a vote
  // against.
  claim result.in_favor.size + result.against.size == criteria.size
  claim every each in criteria {
    result.in_favor.has(each.name) or result.against.has(each.name)
  }

  claim every name in result.vetoes { result.against.has(name) }

  var in_favor = List<Text>(), against = List<Text>(), vetoes = List<Text>()
  var agreeing_weight = 0, total_weight = 0
  for at, criterion in criteria {
    invariant total_weight == rules.total_weight(criteria[..at])
    invariant agreeing_weight == rules.agreeing_weight(criteria, scores, reference, at)
    invariant in_favor
      == rules.names(criteria, at, i => rules.agrees(criteria, scores, reference, i))
    invariant against
      == rules.names(criteria, at, i => not rules.agrees(criteria, scores, reference, i))
    invariant vetoes == rules.names(criteria, at, i => rules.vetoes(criteria, scores, reference, i))

    total_weight += criterion.weight.units
    match criterion.stance(scores[at], reference[at]) {
      :agrees => {
        in_favor.push(criterion.name)
        agreeing_weight += criterion.weight.units
      }
      :objects => against.push(criterion.name)
      :vetoes => {
        against.push(criterion.name)
        vetoes.push(criterion.name)
      }
    }
  }

  Vote { agreement: share.reduced(agreeing_weight, total_weight), in_favor, against, vetoes }
}

// Whether this is the vote that the rules give on "`a` is at least as good as `b`".
pub spec fn Vote.is_true_of(self, criteria: [Criterion], a: [Amount], b: [Amount]) -> Bool {
  @agreement.part * rules.total_weight(criteria)
      == rules.agreeing_weight(criteria, a, b, criteria.size) * @agreement.whole
    and @in_favor == rules.names(criteria, criteria.size, i => rules.agrees(criteria, a, b, i))
    and @against == rules.names(criteria, criteria.size, i => not rules.agrees(criteria, a, b, i))
    and @vetoes == rules.names(criteria, criteria.size, i => rules.vetoes(criteria, a, b, i))
    and (@vetoes.size > 0) == rules.is_vetoed(criteria, a, b)
}
