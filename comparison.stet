// How an item stands against one boundary, and the categories that follow from all of them.

import ./boundary { Boundary }
import ./criterion { Amount, Criterion }
import ./placement { PlacedVetoGaps }
import ./points { are_exact }
import ./rules
import ./share { Share }
import ./vote { Vote }

pub data Comparison {
  // The category that lies just above this boundary.
  category: Text,
  // The vote on "the item is at least as good as the profile".
  item: Vote,
  // The vote on "the profile is at least as good as the item". Only the generous category uses it.
  profile: Vote,
}

// Holds both votes at one boundary.
pub fn compare(
  criteria: [Criterion],
  points: [Int],
  scores: [Amount],
  boundary: Boundary,
  own_veto_gaps: PlacedVetoGaps,
) -> Comparison {
  require scores.size == criteria.size, boundary.profile.size == criteria.size
  proved require rules.are_sound(criteria), are_exact(points, criteria)
  proved require own_veto_gaps.stand_for(criteria, boundary.veto_gaps)
  claim result.is_true_of(criteria, boundary, scores)

  // The profile's vote keeps the criteria's veto gaps. A smaller one would veto the profile sooner,
  // so a stricter boundary would help the item.
  Comparison {
    category: boundary.category,
    item: vote.hold(criteria, points, scores, boundary.profile, own_veto_gaps),
    profile: vote.hold(criteria, points, boundary.profile, scores),
  }
}

// A boundary is `undecided` when neither vote passes: the item is better in some ways and worse in
// others. That stops the cautious category, but not the generous one.
pub type Outcome = cleared | undecided | fell_short | vetoed

pub fn Comparison.outcome(self, level: Share) -> Outcome {
  // This comes first, so that a vetoed item never gets the benefit of the doubt. Otherwise its
  // strengths could defeat the profile's vote, and so offset the veto in its generous category.
  if not @item.vetoes.is_empty() { return :vetoed }
  if @item.passes(level) { return :cleared }
  if @profile.passes(level) { :fell_short } else { :undecided }
}

// Returns how many boundaries the item passes, from the lowest, before one that it doesn't clear.
pub fn cautious_rank(comparisons: [Comparison], level: Share) -> Size {
  comparisons.find_where(comparison => comparison.outcome(level) != :cleared) else comparisons.size
}

// The same, but an undecided boundary is passed too.
pub fn generous_rank(comparisons: [Comparison], level: Share) -> Size {
  comparisons.find_where(comparison => comparison.outcome(level) is :fell_short | :vetoed)
    else comparisons.size
}

// Whether these are the two votes that the rules give an item at this boundary.
internal spec fn Comparison.is_true_of(
  self,
  criteria: [Criterion],
  boundary: Boundary,
  scores: [Amount],
) -> Bool {
  @category == boundary.category
    and @item.is_true_of(criteria, boundary.veto_gaps, scores, boundary.profile)
    and @profile.is_true_of(criteria, rules.no_own_veto_gaps(), boundary.profile, scores)
}

// From each boundary to any higher one, the item's agreement can only fall, and the profile's vote
// can only strengthen. The item's vetoes are in no order, since each boundary can have its own
// veto gaps.
pub spec fn only_get_harder(comparisons: [Comparison]) -> Bool {
  every upper in 0..comparisons.size {
    every lower in 0..upper { is_no_harder(comparisons[lower], comparisons[upper]) }
  }
}

pub spec fn is_no_harder(lower: Comparison, upper: Comparison) -> Bool {
  not rules.is_smaller(lower.item.agreement, upper.item.agreement)
    and upper.profile.is_no_weaker(lower.profile)
}
