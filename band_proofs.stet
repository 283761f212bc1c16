// Why `find_bands` is right, and why it ends. Nothing here is built.

part of grade

// The bands start at 0, none is empty, and each starts where the one before it ends, with a change
// of category.
pub spec fn are_chained(bands: [Band]) -> Bool {
  (if bands.size > 0 { bands[0].above.part == 0 })
    and (every band in bands { not band.above.reaches(band.up_to) })
    and every at in 1..bands.size {
      bands[at].above == bands[at - 1].up_to
        and (bands[at].cautious != bands[at - 1].cautious
          or bands[at].generous != bands[at - 1].generous)
    }
}

// Each level above 0, up to where a chain ends, is in one of its bands. Any other level is in none.
pub proof fn chained_bands_cover_once(bands: [Band], level: Share) {
  require are_chained(bands)
  claim bands.count(band => band.has(level))
    == Int(level.part > 0 and bands.last() is some(last) and last.up_to.reaches(level))

  if bands.size > 0 { chained_bands_cover_once(bands[..bands.size - 1], level) }
}

spec fn Band.is_right_at(
  self,
  level: Share,
  comparisons: [Comparison],
  categories: [Category],
) -> Bool {
  categories.get(comparison.cautious_rank(comparisons, level)) == @cautious
    and categories.get(comparison.generous_rank(comparisons, level)) == @generous
}

spec fn Band.is_right(self, comparisons: [Comparison], categories: [Category]) -> Bool {
  every level: Share {
    if @has(level) { @is_right_at(level, comparisons, categories) }
  }
}

spec fn has_no_agreement_between(comparisons: [Comparison], low: Share, high: Share) -> Bool {
  every each in comparisons {
    (low.reaches(each.item.agreement) or each.item.agreement.reaches(high))
      and (low.reaches(each.profile.agreement) or each.profile.agreement.reaches(high))
  }
}

// A band with no agreement inside it is right throughout, if it's right at its upper end.
proof fn steady_between_agreements(band: Band, comparisons: [Comparison], categories: [Category]) {
  require has_no_agreement_between(comparisons, band.above, band.up_to)
  require band.is_right_at(band.up_to, comparisons, categories)
  claim band.is_right(comparisons, categories)

  prove every level: Share {
    if band.has(level) { band.is_right_at(level, comparisons, categories) }
  } by {
    if band.has(level) {
      prove every each in comparisons { each.outcome(level) == each.outcome(band.up_to) } by {
        same_side(band, level, each.item.agreement)
        same_side(band, level, each.profile.agreement)
      }
    }
  }
}

proof fn same_side(band: Band, level: Share, agreement: Share) {
  require band.has(level), band.above.reaches(agreement) or agreement.reaches(band.up_to)
  claim agreement.reaches(level) == agreement.reaches(band.up_to)
}

// Neighbors that have the same categories can be merged.
proof fn joining(lower: Band, upper: Band, comparisons: [Comparison], categories: [Category]) {
  require lower.is_right(comparisons, categories), upper.is_right(comparisons, categories)
  require lower.up_to == upper.above
  require not lower.above.reaches(lower.up_to), not upper.above.reaches(upper.up_to)
  claim not lower.above.reaches(upper.up_to)
  claim if lower.cautious == upper.cautious and lower.generous == upper.generous {
    Band { ..lower, up_to: upper.up_to }.is_right(comparisons, categories)
  }
}

spec fn is_an_agreement(comparisons: [Comparison], level: Share) -> Bool {
  any each in comparisons {
    each.item.agreement == level or each.profile.agreement == level
  }
}

// Counts the agreements that are above a level, and 1 itself.
spec fn steps_left(comparisons: [Comparison], level: Share) -> Int {
  claim result >= 0

  last = comparisons.last() else return Int(not level.reaches(share.one))
  steps_left(comparisons[..comparisons.size - 1], level)
    + Int(not level.reaches(last.item.agreement))
    + Int(not level.reaches(last.profile.agreement))
}

proof fn fewer_steps_left(comparisons: [Comparison], low: Share, high: Share) {
  require not low.reaches(high)
  claim steps_left(comparisons, high) <= steps_left(comparisons, low)
  claim if high == share.one or is_an_agreement(comparisons, high) {
    steps_left(comparisons, high) < steps_left(comparisons, low)
  }

  if comparisons.size > 0 {
    fewer_steps_left(comparisons[..comparisons.size - 1], low, high)
  }
}
