// A criterion, and where it stands when one score is held against another.

import ./rules
import ./share { Share }

// Scores, weights, margins and gaps are exact decimals. With floats, 0.8 - 0.7 would exceed a
// margin of 0.1.
pub type Amount = Decimal(6)

pub type Direction = higher | lower

pub data Criterion {
  name: Text,
  // Only the proportions of the weights matter. A criterion that weighs 0 can still veto.
  weight: Amount,
  better: Direction = :higher,
  // A score that's worse by no more than this counts as just as good.
  margin: Amount = 0,
  // A score that's worse by this much or more gets none of the weight, and one between the margin
  // and this gets part of it. It can't be below the margin or above the veto gap. Leaving it out is
  // like setting it to the margin.
  preference_gap: Amount? = none,
  // A score that's worse by this much or more vetoes. It has to be larger than the margin. A
  // boundary can give its own in place of this.
  veto_gap: Amount? = none,
}

// A criterion that partly agrees gives that share of its weight.
internal type Stance = agrees | partly_agrees(Share) | objects | vetoes

// Says what this criterion makes of the statement "`score` is at least as good as `reference`".
// `own_veto_gap` is a boundary's veto gap, which takes the place of the criterion's.
internal fn Criterion.stance(
  self,
  score: Amount,
  reference: Amount,
  own_veto_gap: Amount? = none,
) -> Stance {
  proved require rules.is_sound(self)

  shortfall = @shortfall(score, reference)
  if shortfall <= @margin.units { return :agrees }
  if @preference_gap is some(preference) and shortfall < preference.units {
    return :partly_agrees(share.reduced(Int(preference.units - shortfall), @span()))
  }

  if (own_veto_gap else @veto_gap) is some(veto) and shortfall >= veto.units { return :vetoes }
  :objects
}

// Returns how much worse `score` is than `reference`, in an Amount's units, or a negative number if
// it's better. Two Amounts can be further apart than an Amount holds.
internal fn Criterion.shortfall(self, score: Amount, reference: Amount) -> i128 {
  match @better {
    :higher => i128(reference.units) - score.units
    :lower => i128(score.units) - reference.units
  }
}

// Returns the distance from the margin to the preference gap, in an Amount's units.
internal fn Criterion.span(self) -> Int {
  proved require rules.is_sound(self)

  (@preference_gap else @margin).units - @margin.units
}
