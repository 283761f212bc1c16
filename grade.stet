// The result of grading one item.

import ./comparison { Comparison }
import ./share { Share }

pub data Category {
  // The lowest category is 0, and each one above it is one more.
  rank: Size,
  name: Text,
}

pub data Grade {
  // The highest category whose boundary the item clears.
  cautious: Category,
  // Where the item lands if it also gets past each undecided boundary.
  generous: Category,
  // One for each boundary, from the lowest to the highest.
  comparisons: List<Comparison>,
}

pub fn from_comparisons(
  take comparisons: List<Comparison>,
  categories: [Category],
  level: Share,
) -> Grade {
  require categories.size == comparisons.size + 1

  Grade {
    cautious: categories[comparison.cautious_rank(comparisons, level)],
    generous: categories[comparison.generous_rank(comparisons, level)],
    comparisons,
  }
}
