// The result of grading one item.

part band_proofs

import ./comparison { Comparison }
import ./rules
import ./share { Share }

pub data Category {
  // The lowest category is 0, and each one above it is one more.
  rank: Size,
  name: Text,
}

pub data Grade {
  // The highest category whose boundary the item clears.
  cautious: Category,
  // Where the item lands if it also gets past each undecided boundary.
  generous: Category,
  // One for each boundary, from the lowest to the highest.
  comparisons: List<Comparison>,
  // What the categories would be at any other agreement level. The bands run from 0 to 1 with no
  // gaps, and at least one of the categories changes from each to the next.
  bands: List<Band>,
}

// A range of agreement levels that all give an item the same categories.
pub data Band { above: Share, up_to: Share, cautious: Category, generous: Category }

// A band includes its upper end, but not its lower one.
pub fn Band.has(self, level: Share) -> Bool {
  claim result == (rules.is_below(@above, level) and not rules.is_below(@up_to, level))

  @up_to.reaches(level) and not @above.reaches(level)
}

pub fn from_comparisons(
  take comparisons: List<Comparison>,
  categories: [Category],
  level: Share,
) -> Grade {
  require categories.size == comparisons.size + 1

  Grade {
    cautious: categories[comparison.cautious_rank(comparisons, level)],
    generous: categories[comparison.generous_rank(comparisons, level)],
    bands: find_bands(comparisons, categories),
    comparisons,
  }
}

// A vote only changes its result where the level passes its agreement, so it's enough to grade the
// item at each agreement, and at 1.
fn find_bands(comparisons: [Comparison], categories: [Category]) -> List<Band> {
  require categories.size == comparisons.size + 1
  claim are_chained(result) and result.last() is some(last) and last.up_to.reaches(share.one)
  claim every band in result { band.is_right(comparisons, categories) }

  var bands = List<Band>(), above = share.zero
  while not above.reaches(share.one) {
    decreases steps_left(comparisons, above)

    // The bands so far cover the levels up to `above`, with no gaps.
    invariant are_chained(bands)
    invariant above == if bands.last() is some(last) { last.up_to } else { share.zero }

    // Each band is right at every level that it has, including one that has just been widened.
    invariant every band in bands { band.is_right(comparisons, categories) }

    up_to = next_agreement(comparisons, above)
    cautious = categories[comparison.cautious_rank(comparisons, up_to)]
    generous = categories[comparison.generous_rank(comparisons, up_to)]
    spec band = Band { above, up_to, cautious, generous }
    proof steady_between_agreements(band, comparisons, categories)
    proof if bands.last() is some(last) { joining(last, band, comparisons, categories) }

    if edit bands.last() is some(last) and last.cautious == cautious and last.generous == generous {
      last.up_to = up_to
    } else {
      bands.push(Band { above, up_to, cautious, generous })
    }

    proof fewer_steps_left(comparisons, above, up_to)
    above = up_to
  }

  bands
}

// Returns the smallest agreement of any vote that's more than `above`, or 1 if there's none.
fn next_agreement(comparisons: [Comparison], above: Share) -> Share {
  claim above.reaches(share.one) or not above.reaches(result)
  claim has_no_agreement_between(comparisons, above, result)
  claim result == share.one or is_an_agreement(comparisons, result)

  var next = share.one
  for each in comparisons {
    invariant next == share.one or is_an_agreement(comparisons, next)

    spec before = next
    for agreement in [each.item.agreement, each.profile.agreement] {
      if not above.reaches(agreement) and next.reaches(agreement) { next = agreement }
    }

    // The range only narrows, so the agreements that were outside it stay outside.
    prove before.reaches(next)
  }

  next
}
