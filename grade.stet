// The result of grading one item.

part band_proofs

import ./comparison { Comparison }
import ./rules
import ./share { Share }

pub data Category {
  // The lowest category is 0, and each one above it is one more.
  rank: Size,
  name: Text,
}

pub data Grade {
  // The highest category whose boundary the item clears, below any boundary that vetoes it.
  cautious: Category,
  // Where the item lands if it also gets past each undecided boundary.
  generous: Category,
  // One for each boundary, from the lowest to the highest.
  comparisons: List<Comparison>,
  // What the categories would be at any other agreement level. The bands run from 0 to 1 with no
  // gaps, and at least one of the categories changes from each to the next.
  bands: List<Band>,
}

// A range of agreement levels that all give an item the same categories.
pub data Band { above: Share, up_to: Share, cautious: Category, generous: Category }

// A band includes its upper end, but not its lower one.
pub fn Band.has(self, level: Share) -> Bool {
  claim result == (rules.is_smaller(@above, level) and not rules.is_smaller(@up_to, level))

  @up_to.reaches(level) and not @above.reaches(level)
}

pub fn from_comparisons(
  take comparisons: List<Comparison>,
  categories: [Category],
  level: Share,
) -> Grade {
  require categories.size == comparisons.size + 1
  proved require comparison.only_get_harder(comparisons)

  Grade {
    cautious: categories[comparison.cautious_rank(comparisons, level)],
    generous: categories[comparison.generous_rank(comparisons, level)],
    bands: find_bands(comparisons, categories),
    comparisons,
  }
}

// Raises the level from 0 to 1, ending a band wherever a vote is about to fail. The item's votes
// fail from the highest boundary down, and the profiles' from the lowest up, so one pass finds them
// all. That matters, since there can be as many bands as votes.
fn find_bands(comparisons: [Comparison], categories: [Category]) -> List<Band> {
  require categories.size == comparisons.size + 1
  proved require comparison.only_get_harder(comparisons)
  claim are_chained(result) and result.last() is some(last) and last.up_to.reaches(share.one)
  claim every band in result { band.is_right(comparisons, categories) }

  // No level gets the item past a veto, so only the boundaries below the first one count.
  open = comparisons.find_where(each => not each.item.vetoes.is_empty()) else comparisons.size

  // The item's vote still passes at the first `cleared` boundaries, and the profile's has already
  // failed at the first `unopposed`.
  var cleared = open, unopposed = 0
  var bands = List<Band>(), above = share.zero
  loop {
    decreases cleared + open - unopposed
    invariant 0 <= cleared <= open and 0 <= unopposed <= open

    // The item's votes that have been left behind fail at every level from here on.
    invariant every at in cleared..open { above.reaches(comparisons[at].item.agreement) }

    // So do the profiles'.
    invariant every at in 0..unopposed { above.reaches(comparisons[at].profile.highest_level()) }

    // The bands so far cover the levels up to `above`, with no gaps.
    invariant are_chained(bands)
    invariant above == if bands.last() is some(last) { last.up_to } else { share.zero }

    // Each band is right at every level that it has, including one that has just been widened.
    invariant every band in bands { band.is_right(comparisons, categories) }

    item_limit = if cleared > 0 { comparisons[cleared - 1].item.agreement } else { share.one }
    profile_limit = if unopposed < open {
      comparisons[unopposed].profile.highest_level()
    } else {
      share.one
    }

    item_fails_first = profile_limit.reaches(item_limit)
    up_to = if item_fails_first { item_limit } else { profile_limit }

    if not above.reaches(up_to) {
      generous = categories[max(cleared, unopposed)]
      band = Band { above, up_to, cautious: categories[cleared], generous }
      proof band_is_right(band, comparisons, categories, open, cleared, unopposed)
      proof if bands.last() is some(last) { joining(last, band, comparisons, categories) }
      add_band(edit bands, band)
      above = up_to
    }

    if up_to.reaches(share.one) { return bands }
    if item_fails_first { cleared -= 1 } else { unopposed += 1 }
  }
}

// Adds the next band, or widens the last one if it has the same categories.
fn add_band(edit bands: List<Band>, take band: Band) {
  if edit bands.last() is some(last)
      and last.cautious == band.cautious
      and last.generous == band.generous {
    last.up_to = band.up_to
  } else {
    bands.push(band)
  }
}
