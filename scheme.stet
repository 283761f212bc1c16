// A committee's criteria, boundaries and agreement level, checked once before anything is graded.

import ./boundary { Boundary }
import ./comparison { Comparison }
import ./criterion { Amount, Criterion }
import ./grade { Category, Grade }
import ./ordering
import ./points { allot, are_exact }
import ./refusals { InvalidScheme, WrongScoreCount }
import ./rules
import ./share { Share }
import ./vote

pub type Scheme {
  pub readonly criteria: List<Criterion>,
  // Both go from the lowest to the highest. Boundary 0 lies between categories 0 and 1.
  pub readonly categories: List<Category>,
  pub readonly boundaries: List<Boundary>,
  // The share of the total weight that has to agree.
  pub readonly level: Share,
  // Each criterion's weight, in the points that votes are counted in.
  points: List<Int>,
  // Each boundary's own veto gaps, in the order of the criteria, so that grading looks up no names.
  // The list is empty for a boundary that has none.
  own_gaps: List<List<Amount?>>,
}
  claim rules.are_sound(@criteria) and rules.are_ordered(@criteria, @boundaries)
  claim rules.are_distinct(@criteria.map(criterion => criterion.name))
  claim are_exact(@points, @criteria)
  claim @own_gaps.size == @boundaries.size
  claim every at, boundary in @boundaries {
    vote.are_placed(@own_gaps[at], @criteria, boundary.veto_gaps)
  }
  claim @level.part > 0
  claim @categories.size == @boundaries.size + 1
  claim every rank, category in @categories { category.rank == rank }

pub Scheme is Equal

// Checks a scheme, and fails with the first fault that it finds. `lowest` names the category that's
// below every boundary. List the boundaries from the lowest to the highest.
pub fn Scheme.new(
  take criteria: List<Criterion>,
  take lowest: Text,
  take boundaries: List<Boundary>,
  level: Share,
) -> Scheme fails InvalidScheme {
  claim never panics
  claim terminates
  claim succeeds
    == (rules.are_sound(old criteria)
      and not rules.are_too_fine(old criteria)
      and rules.are_ordered(old criteria, old boundaries)
      and rules.are_distinct((old criteria).map(criterion => criterion.name))
      and rules.are_distinct([old lowest] + (old boundaries).map(boundary => boundary.category))
      and (every each in old boundaries { rules.are_sound_gaps(old criteria, each.veto_gaps) })
      and level.part > 0)
  claim if succeeds {
    result.criteria == old criteria
      and result.boundaries == old boundaries
      and result.level == level
      and result.categories[0].name == old lowest
      and every at, boundary in result.boundaries {
        result.categories[at + 1].name == boundary.category
      }
  }

  claim if fails fault {
    rules.has_fault(old criteria, old lowest, old boundaries, level, fault)
  }

  check_criteria(criteria)
  check_profiles(criteria, boundaries)

  // A grade refers to criteria and categories by name, so a repeated one would be ambiguous.
  if first_repeat(criteria.map(criterion => criterion.name)) is some(name) {
    fail :repeated_criterion(name)
  }

  names = [lowest] + boundaries.map(boundary => boundary.category)
  if first_repeat(names) is some(name) { fail :repeated_category(name) }

  // At 0, an item would clear a boundary with nothing in its favor.
  if level.part == 0 { fail :zero_level }

  own_gaps = place_all_gaps(criteria, boundaries)
  points = allot(criteria) else fail :too_fine
  categories = List.filled_by(names.size, rank => Category { rank, name: names[rank] })
  Scheme { criteria, categories, boundaries, level, points, own_gaps }
}

// Grades one item, given its score on each criterion, in the order of the criteria.
pub fn Scheme.grade(self, scores: [Amount]) -> Grade fails WrongScoreCount uses nothing {
  claim never panics
  claim terminates
  claim succeeds == (scores.size == @criteria.size)
  claim if fails count {
    count.expected == @criteria.size and count.found == scores.size
  }

  claim if succeeds {
    @are_categories(scores, @level, result.cautious, result.generous)
  }

  claim if succeeds { @explains(result.comparisons, scores) }
  claim if succeeds {
    grade.are_chained(result.bands)
      and result.bands.last() is some(last)
      and last.up_to.part == last.up_to.whole
  }

  claim if succeeds {
    every band in result.bands {
      every level: Share {
        if band.has(level) { @are_categories(scores, level, band.cautious, band.generous) }
      }
    }
  }

  if scores.size != @criteria.size {
    fail WrongScoreCount { expected: @criteria.size, found: scores.size }
  }

  comparisons = List.filled_by(
    @boundaries.size,
    at => compare(@criteria, @points, scores, @boundaries[at], @own_gaps[at]),
  )
  prove every level: Share {
    rules.is_cautious_rank(self, scores, level, comparison.cautious_rank(comparisons, level))
      and rules.is_generous_rank(self, scores, level, comparison.generous_rank(comparisons, level))
  } by {
    ranks_by_the_rules(self, scores, comparisons, level)
  }

  proof comparisons_are_in_order(self, scores, comparisons)
  grade.from_comparisons(comparisons, @categories, @level)
}

fn compare(
  criteria: [Criterion],
  points: [Int],
  scores: [Amount],
  boundary: Boundary,
  own_gaps: [Amount?],
) -> Comparison {
  require scores.size == criteria.size, boundary.profile.size == criteria.size
  proved require rules.are_sound(criteria), are_exact(points, criteria)
  proved require vote.are_placed(own_gaps, criteria, boundary.veto_gaps)
  claim result.category == boundary.category
  claim result.item.is_true_of(criteria, boundary.veto_gaps, scores, boundary.profile)
  claim result.profile.is_true_of(criteria, [], boundary.profile, scores)

  // The profile's vote keeps the criteria's gaps. A smaller one would veto the profile sooner, so a
  // stricter boundary would help the item.
  Comparison {
    category: boundary.category,
    item: vote.hold(
      criteria,
      points,
      scores,
      boundary.profile,
      own_gaps,
      proof_only(boundary.veto_gaps),
    ),
    profile: vote.hold(criteria, points, boundary.profile, scores),
  }
}

fn check_criteria(criteria: [Criterion]) fails InvalidScheme {
  claim succeeds == rules.are_sound(criteria)

  // The fault is in the criteria, so it's there even if the rest of the scheme is faultless.
  claim if fails fault { rules.has_fault(criteria, "", [], share.one, fault) }

  for criterion in criteria {
    if criterion.weight < 0 { fail :negative_weight(criterion.name) }
    if criterion.margin < 0 { fail :negative_margin(criterion.name) }
    if criterion.veto_gap is some(gap) and gap <= criterion.margin {
      fail :veto_within_margin(criterion.name)
    }

    if criterion.preference_gap is some(preference) {
      if preference < criterion.margin { fail :preference_below_margin(criterion.name) }
      if criterion.veto_gap is some(veto) and preference > veto {
        fail :preference_above_veto(criterion.name)
      }
    }
  }

  // Adding up comes last, or a total could be called too large before a negative weight lowers it.
  var total_weight: Amount = 0
  for criterion in criteria {
    total_weight = total_weight.checked_add(criterion.weight) else fail :too_much_weight
  }

  if total_weight == 0 { fail :no_weight }
}

// If profiles crossed, an item could clear one boundary while a lower one vetoes it.
fn check_profiles(criteria: [Criterion], boundaries: [Boundary]) fails InvalidScheme {
  claim succeeds == rules.are_ordered(criteria, boundaries)

  for boundary in boundaries {
    if boundary.profile.size != criteria.size { fail :wrong_profile_size(boundary.category) }
  }

  for upper in 1..boundaries.size {
    for at, criterion in criteria {
      if criterion.shortfall(boundaries[upper].profile[at], boundaries[upper - 1].profile[at]) > 0 {
        fail :profile_out_of_order(boundaries[upper].category, criterion.name)
      }
    }
  }
}

// Checks each boundary's own veto gaps, and puts them in the order of the criteria.
fn place_all_gaps(criteria: [Criterion], boundaries: [Boundary]) -> List<List<Amount?>>
    fails InvalidScheme {
  proved require rules.are_distinct(criteria.map(criterion => criterion.name))
  claim succeeds == every each in boundaries { rules.are_sound_gaps(criteria, each.veto_gaps) }
  claim if fails fault { rules.has_gap_fault(criteria, boundaries, fault) }
  claim if succeeds {
    result.size == boundaries.size
      and every at, each in boundaries { vote.are_placed(result[at], criteria, each.veto_gaps) }
  }

  // Most schemes have no use for an index of their criteria.
  if boundaries.all(each => each.veto_gaps.is_empty()) { return List.filled(boundaries.size, []) }

  var positions = Map<Text, Size>()
  for at, criterion in criteria { positions[criterion.name] = at }

  boundaries.map(boundary => place_gaps(criteria, positions, boundary))
}

fn place_gaps(
  criteria: [Criterion],
  positions: Map<Text, Size>,
  boundary: Boundary,
) -> List<Amount?> fails InvalidScheme {
  proved require every name, at in positions { at < criteria.size and criteria[at].name == name }
  proved require every at, criterion in criteria { positions.get(criterion.name) == at }
  claim succeeds == rules.are_sound_gaps(criteria, boundary.veto_gaps)
  claim if fails fault { rules.has_gap_fault(criteria, [boundary], fault) }
  claim if succeeds { vote.are_placed(result, criteria, boundary.veto_gaps) }

  if boundary.veto_gaps.is_empty() { return [] }

  category = boundary.category
  var placed: List<Amount?> = List.filled(criteria.size, none)
  for done, own in boundary.veto_gaps {
    invariant rules.are_sound_gaps(criteria, boundary.veto_gaps[..done])
    invariant every at, criterion in criteria {
      placed[at] == rules.own_gap(boundary.veto_gaps[..done], criterion.name)
    }

    name = own.criterion
    at = positions.get(name) else fail :unknown_criterion(category, name)
    if placed[at] is not none { fail :repeated_veto_gap(category, name) }
    if own.gap <= criteria[at].margin { fail :boundary_veto_within_margin(category, name) }
    if criteria[at].preference_gap is some(preference) and own.gap < preference {
      fail :boundary_veto_below_preference(category, name)
    }

    placed[at] = own.gap
  }

  placed
}

fn first_repeat(names: [Text]) -> Text? {
  claim (result is none) == rules.are_distinct(names)
  claim if result is some(name) { rules.is_repeated(names, name) }

  var seen = Set<Text>()
  for at, name in names {
    invariant every text: Text { seen.has(text) == names[..at].has(text) }

    if seen.has(name) { return name }
    seen.add(name)
  }

  none
}

// Whether the rules give an item these categories at this level.
pub spec fn Scheme.are_categories(
  self,
  scores: [Amount],
  level: Share,
  cautious: Category,
  generous: Category,
) -> Bool {
  rules.is_cautious_rank(self, scores, level, cautious.rank)
    and @categories.has(cautious)
    and rules.is_generous_rank(self, scores, level, generous.rank)
    and @categories.has(generous)
}

// Whether these are the true comparisons of an item with each boundary.
pub spec fn Scheme.explains(self, comparisons: [Comparison], scores: [Amount]) -> Bool {
  comparisons.size == @boundaries.size and every at, boundary in @boundaries {
    comparisons[at].category == boundary.category
      and comparisons[at].item.is_true_of(@criteria, boundary.veto_gaps, scores, boundary.profile)
      and comparisons[at].profile.is_true_of(@criteria, [], boundary.profile, scores)
  }
}

proof fn ranks_by_the_rules(
  scheme: Scheme,
  scores: [Amount],
  comparisons: List<Comparison>,
  level: Share,
) {
  require scheme.explains(comparisons, scores)
  claim rules.is_cautious_rank(scheme, scores, level, comparison.cautious_rank(comparisons, level))
  claim rules.is_generous_rank(scheme, scores, level, comparison.generous_rank(comparisons, level))

  prove every at, each in comparisons {
    (each.outcome(level) == :cleared) == rules.clears(scheme, scores, level, at)
      and (each.outcome(level) is :fell_short | :vetoed) == rules.stops(scheme, scores, level, at)
  } by {
    (profile, own) = (scheme.boundaries[at].profile, scheme.boundaries[at].veto_gaps)

    // Whether the item cleared the boundary depends on its own vote.
    vote.passes_by_the_rules(each.item, scheme.criteria, own, scores, profile, level)

    // Whether the item fell short depends on the profile's vote too.
    vote.passes_by_the_rules(each.profile, scheme.criteria, [], profile, scores, level)
  }
}

proof fn comparisons_are_in_order(scheme: Scheme, scores: [Amount], comparisons: List<Comparison>) {
  require scheme.explains(comparisons, scores), scores.size == scheme.criteria.size
  claim comparison.are_in_order(comparisons)

  criteria = scheme.criteria
  prove every upper in 0..comparisons.size {
    every lower in 0..upper { comparison.is_below(comparisons[lower], comparisons[upper]) }
  } by {
    (below, above) = (comparisons[lower], comparisons[upper])
    (low, high) = (scheme.boundaries[lower].profile, scheme.boundaries[upper].profile)
    (low_own, high_own) = (scheme.boundaries[lower].veto_gaps, scheme.boundaries[upper].veto_gaps)
    ordering.profiles_rise(criteria, scheme.boundaries, lower, upper)
    vote.wider_lead_is_no_weaker(
      criteria, above.item, high_own, scores, high, below.item, low_own, scores, low,
    )
    vote.wider_lead_is_no_weaker(
      criteria,
      below.profile,
      [],
      low,
      scores,
      above.profile,
      [],
      high,
      scores,
    )
  }
}
