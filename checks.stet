// The checks on a scheme's criteria, profiles and names.

import ./boundary { Boundary }
import ./criterion { Amount, Criterion }
import ./refusals { InvalidScheme }
import ./rules

pub fn check_criteria(criteria: [Criterion]) fails InvalidScheme {
  claim succeeds == rules.are_sound(criteria)
  claim if fails fault { rules.has_criteria_fault(criteria, fault) }

  for criterion in criteria {
    if criterion.weight < 0 { fail :negative_weight(criterion.name) }
    if criterion.margin < 0 { fail :negative_margin(criterion.name) }
    if criterion.veto_gap is some(gap) and gap <= criterion.margin {
      fail :veto_within_margin(criterion.name)
    }

    if criterion.preference_gap is some(preference) {
      if preference < criterion.margin { fail :preference_below_margin(criterion.name) }
      if criterion.veto_gap is some(veto) and preference > veto {
        fail :preference_above_veto(criterion.name)
      }
    }
  }

  // Adding up comes last, or a total could be called too large before a negative weight lowers it.
  var total_weight: Amount = 0
  for criterion in criteria {
    total_weight = total_weight.checked_add(criterion.weight) else fail :too_much_weight
  }

  if total_weight == 0 { fail :no_weight }
}

// If profiles crossed, an item could get more agreement at a higher boundary than at a lower one.
// The cautious category and the bands both rely on that never happening.
pub fn check_profiles(criteria: [Criterion], boundaries: [Boundary]) fails InvalidScheme {
  claim succeeds == rules.have_rising_profiles(criteria, boundaries)

  for boundary in boundaries {
    if boundary.profile.size != criteria.size { fail :wrong_profile_size(boundary.category) }
  }

  for upper in 1..boundaries.size {
    for at, criterion in criteria {
      if criterion.shortfall(boundaries[upper].profile[at], boundaries[upper - 1].profile[at]) > 0 {
        fail :profile_out_of_order(boundaries[upper].category, criterion.name)
      }
    }
  }
}

// Checks that the criteria have different names, and returns the position of each.
pub fn index_criteria(criteria: [Criterion]) -> Map<Text, Size> fails InvalidScheme {
  spec names = criteria.map(criterion => criterion.name)
  claim succeeds == rules.are_distinct(names)
  claim if fails fault {
    fault is :repeated_criterion(name) and rules.is_repeated(names, name)
  }

  claim if succeeds { is_index(result, criteria) }

  var positions = Map<Text, Size>()
  for at, criterion in criteria {
    invariant is_index(positions, criteria[..at])

    if positions.has(criterion.name) { fail :repeated_criterion(criterion.name) }
    positions[criterion.name] = at
  }

  positions
}

pub spec fn is_index(positions: Map<Text, Size>, criteria: [Criterion]) -> Bool {
  (every name, at in positions { at < criteria.size and criteria[at].name == name })
    and every at, criterion in criteria { positions.get(criterion.name) == at }
}

pub fn first_repeat(names: [Text]) -> Text? {
  claim (result is none) == rules.are_distinct(names)
  claim if result is some(name) { rules.is_repeated(names, name) }

  var seen = Set<Text>()
  for at, name in names {
    invariant every text: Text { seen.has(text) == names[..at].has(text) }

    is_new = seen.add(name)
    if not is_new { return name }
  }

  none
}
