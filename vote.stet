// The criteria's vote on whether one list of scores is at least as good as another.

import ./criterion { Amount, Criterion }
import ./share { Share }

// Each criterion is named in either `in_favor` or `against`, in the order that they were given.
pub data Vote {
  // The share of the total weight that's in favor.
  agreement: Share,
  in_favor: List<Text>,
  against: List<Text>,
  // Those of `against` that veto.
  vetoes: List<Text>,
}

// Whether enough weight agrees and nothing vetoes.
pub fn Vote.passes(self, level: Share) -> Bool { @vetoes.is_empty() and @agreement.reaches(level) }

// Votes on "`scores` is at least as good as `reference`". No weight may be negative, and their
// total has to be positive and fit in an Amount.
pub fn hold(criteria: [Criterion], scores: [Amount], reference: [Amount]) -> Vote {
  require scores.size == criteria.size, reference.size == criteria.size

  var in_favor = List<Text>(), against = List<Text>(), vetoes = List<Text>()
  var agreeing_weight = 0, total_weight = 0
  for at, criterion in criteria {
    total_weight += criterion.weight.units
    match criterion.stance(scores[at], reference[at]) {
      :agrees => {
        in_favor.push(criterion.name)
        agreeing_weight += criterion.weight.units
      }
      :objects => against.push(criterion.name)
      :vetoes => {
        against.push(criterion.name)
        vetoes.push(criterion.name)
      }
    }
  }

  Vote { agreement: share.reduced(agreeing_weight, total_weight), in_favor, against, vetoes }
}
