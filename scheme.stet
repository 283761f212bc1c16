// A committee's criteria, boundaries and agreement level, checked once before anything is graded.

part scheme_proofs

import ./boundary { Boundary }
import ./checks { check_criteria, check_profiles, first_repeat, index_criteria }
import ./comparison { Comparison, compare }
import ./criterion { Amount, Criterion }
import ./grade { Category, Grade }
import ./ordering
import ./placement { PlacedVetoGaps, place_all_veto_gaps }
import ./points { allot, are_exact }
import ./refusals { InvalidScheme, WrongScoreCount }
import ./rules
import ./share { Share }
import ./vote

pub type Scheme {
  pub readonly criteria: List<Criterion>,
  // Both go from the lowest to the highest. Boundary 0 lies between categories 0 and 1.
  pub readonly categories: List<Category>,
  pub readonly boundaries: List<Boundary>,
  // The share of the total weight that has to agree.
  pub readonly level: Share,
  // Each criterion's weight, in the points that votes are counted in.
  points: List<Int>,
  // One for each boundary.
  own_veto_gaps: List<PlacedVetoGaps>,
}
  claim rules.are_sound(@criteria) and rules.have_rising_profiles(@criteria, @boundaries)
  claim rules.are_distinct(@criteria.map(criterion => criterion.name))
  claim are_exact(@points, @criteria)
  claim @own_veto_gaps.size == @boundaries.size
  claim every at, boundary in @boundaries {
    @own_veto_gaps[at].stand_for(@criteria, boundary.veto_gaps)
  }
  claim @level.part > 0
  claim @categories.size == @boundaries.size + 1
  claim every rank, category in @categories { category.rank == rank }

pub Scheme is Equal

// Checks a scheme, and fails with the first fault that it finds. `lowest` names the category that's
// below every boundary. List the boundaries from the lowest to the highest.
pub fn Scheme.new(
  take criteria: List<Criterion>,
  take lowest: Text,
  take boundaries: List<Boundary>,
  level: Share,
) -> Scheme fails InvalidScheme {
  claim never panics
  claim terminates
  claim succeeds
    == (rules.are_sound(old criteria)
      and not rules.are_too_fine(old criteria)
      and rules.have_rising_profiles(old criteria, old boundaries)
      and rules.are_distinct((old criteria).map(criterion => criterion.name))
      and rules.are_distinct([old lowest] + (old boundaries).map(boundary => boundary.category))
      and (every each in old boundaries { rules.are_sound_veto_gaps(old criteria, each.veto_gaps) })
      and level.part > 0)
  claim if succeeds {
    result.criteria == old criteria
      and result.boundaries == old boundaries
      and result.level == level
      and result.categories[0].name == old lowest
      and every at, boundary in result.boundaries {
        result.categories[at + 1].name == boundary.category
      }
  }

  claim if fails fault {
    rules.has_fault(old criteria, old lowest, old boundaries, level, fault)
  }

  check_criteria(criteria)
  check_profiles(criteria, boundaries)

  // A grade refers to criteria and categories by name, so a repeated one would be ambiguous.
  positions = index_criteria(criteria)
  names = [lowest] + boundaries.map(boundary => boundary.category)
  if first_repeat(names) is some(name) { fail :repeated_category(name) }

  // At 0, an item would clear a boundary with nothing in its favor.
  if level.part == 0 { fail :zero_level }

  own_veto_gaps = place_all_veto_gaps(criteria, positions, boundaries)
  points = allot(criteria) else fail :too_fine
  categories = List.filled_by(names.size, rank => Category { rank, name: names[rank] })
  Scheme { criteria, categories, boundaries, level, points, own_veto_gaps }
}

// Grades one item, given its score on each criterion, in the order of the criteria.
pub fn Scheme.grade(self, scores: [Amount]) -> Grade fails WrongScoreCount uses nothing {
  claim never panics
  claim terminates
  claim succeeds == (scores.size == @criteria.size)
  claim if fails count {
    count.expected == @criteria.size and count.found == scores.size
  }

  claim if succeeds {
    @are_categories(scores, @level, result.cautious, result.generous)
  }

  claim if succeeds { @explains(result.comparisons, scores) }
  claim if succeeds {
    grade.are_chained(result.bands)
      and result.bands.last() is some(last)
      and last.up_to.part == last.up_to.whole
  }

  claim if succeeds {
    every band in result.bands {
      every level: Share {
        if band.has(level) { @are_categories(scores, level, band.cautious, band.generous) }
      }
    }
  }

  if scores.size != @criteria.size {
    fail WrongScoreCount { expected: @criteria.size, found: scores.size }
  }

  comparisons = List.filled_by(
    @boundaries.size,
    at => compare(@criteria, @points, scores, @boundaries[at], @own_veto_gaps[at]),
  )
  prove every level: Share {
    rules.is_cautious_rank(self, scores, level, comparison.cautious_rank(comparisons, level))
      and rules.is_generous_rank(self, scores, level, comparison.generous_rank(comparisons, level))
  } by {
    ranks_by_the_rules(self, scores, comparisons, level)
  }

  proof comparisons_only_get_harder(self, scores, comparisons)
  grade.from_comparisons(comparisons, @categories, @level)
}

// Whether the rules give an item these categories at this level.
pub spec fn Scheme.are_categories(
  self,
  scores: [Amount],
  level: Share,
  cautious: Category,
  generous: Category,
) -> Bool {
  rules.is_cautious_rank(self, scores, level, cautious.rank)
    and @categories.has(cautious)
    and rules.is_generous_rank(self, scores, level, generous.rank)
    and @categories.has(generous)
}

// Whether these are the true comparisons of an item with each boundary.
pub spec fn Scheme.explains(self, comparisons: [Comparison], scores: [Amount]) -> Bool {
  comparisons.size == @boundaries.size and every at, boundary in @boundaries {
    comparisons[at].is_true_of(@criteria, boundary, scores)
  }
}
