// Why `find_bands` is right. Nothing here is built.

part of grade

// The bands start at 0, none is empty, and each starts where the one before it ends, with a change
// of category.
pub spec fn are_chained(bands: [Band]) -> Bool {
  (if bands.size > 0 { bands[0].above.part == 0 })
    and (every band in bands { not band.above.reaches(band.up_to) })
    and every at in 1..bands.size {
      bands[at].above == bands[at - 1].up_to
        and (bands[at].cautious != bands[at - 1].cautious
          or bands[at].generous != bands[at - 1].generous)
    }
}

// Each level above 0, up to where a chain ends, is in one of its bands. Any other level is in none.
pub proof fn chained_bands_cover_once(bands: [Band], level: Share) {
  require are_chained(bands)
  claim bands.count(band => band.has(level))
    == Int(level.part > 0 and bands.last() is some(last) and last.up_to.reaches(level))

  if bands.size > 0 { chained_bands_cover_once(bands[..bands.size - 1], level) }
}

spec fn Band.is_right_at(
  self,
  level: Share,
  comparisons: [Comparison],
  categories: [Category],
) -> Bool {
  categories.get(comparison.cautious_rank(comparisons, level)) == @cautious
    and categories.get(comparison.generous_rank(comparisons, level)) == @generous
}

spec fn Band.is_right(self, comparisons: [Comparison], categories: [Category]) -> Bool {
  every level: Share {
    if @has(level) { @is_right_at(level, comparisons, categories) }
  }
}

// A band is right throughout if the votes that have failed did so at or below its lower end, and
// the weakest of the others still pass at its upper end.
proof fn band_is_right(
  band: Band,
  comparisons: [Comparison],
  categories: [Category],
  open: Int,
  cleared: Int,
  unopposed: Int,
) {
  require comparison.only_get_harder(comparisons), is_first_veto(comparisons, open)
  require 0 <= cleared <= open, 0 <= unopposed <= open
  require every at in cleared..open { band.above.reaches(comparisons[at].item.agreement) }
  require every at in 0..unopposed { band.above.reaches(comparisons[at].profile.highest_level()) }
  require if cleared > 0 { comparisons[cleared - 1].item.agreement.reaches(band.up_to) }
  require if unopposed < open {
    comparisons[unopposed].profile.highest_level().reaches(band.up_to)
  }

  require categories.get(cleared) == band.cautious
  require categories.get(max(cleared, unopposed)) == band.generous
  claim band.is_right(comparisons, categories)

  prove every level: Share {
    if band.has(level) { band.is_right_at(level, comparisons, categories) }
  } by {
    if band.has(level) {
      // The votes are in order, so on each side the weakest that passes vouches for the rest.
      prove every at in 0..open { comparisons[at].item.passes(level) == (at < cleared) }
      prove every at in 0..open { comparisons[at].profile.passes(level) == (at >= unopposed) } by {
        limit = comparisons[at].profile.highest_level()
        if at >= unopposed {
          reaching_is_transitive(limit, comparisons[unopposed].profile.highest_level(), band.up_to)
        }
      }

      ranks_from_counts(comparisons, level, open, cleared, unopposed)
    }
  }
}

spec fn is_first_veto(comparisons: [Comparison], open: Int) -> Bool {
  0 <= open <= comparisons.size
    and (every at in 0..open { comparisons[at].item.vetoes.size == 0 })
    and if open < comparisons.size { comparisons[open].item.vetoes.size > 0 }
}

// At a level where the item's votes pass at just the first `cleared` boundaries, and the profiles'
// fail at just the first `unopposed`, those two counts give both ranks.
proof fn ranks_from_counts(
  comparisons: [Comparison],
  level: Share,
  open: Int,
  cleared: Int,
  unopposed: Int,
) {
  require is_first_veto(comparisons, open), 0 <= cleared <= open, 0 <= unopposed <= open
  require every at in 0..open {
    comparisons[at].item.passes(level) == (at < cleared)
      and comparisons[at].profile.passes(level) == (at >= unopposed)
  }

  claim comparison.cautious_rank(comparisons, level) == cleared
  claim comparison.generous_rank(comparisons, level) == max(cleared, unopposed)
}

proof fn reaching_is_transitive(high: Share, middle: Share, low: Share) {
  claim if high.reaches(middle) and middle.reaches(low) { high.reaches(low) }
}

// Neighbors that have the same categories can be merged.
proof fn joining(lower: Band, upper: Band, comparisons: [Comparison], categories: [Category]) {
  require lower.is_right(comparisons, categories), upper.is_right(comparisons, categories)
  require lower.up_to == upper.above
  require not lower.above.reaches(lower.up_to), not upper.above.reaches(upper.up_to)
  claim not lower.above.reaches(upper.up_to)
  claim if lower.cautious == upper.cautious and lower.generous == upper.generous {
    Band { ..lower, up_to: upper.up_to }.is_right(comparisons, categories)
  }
}
