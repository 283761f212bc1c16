// A committee gives a boundary's own veto gaps by name. They're checked and placed by position
// here, so that grading looks up no names.

import ./boundary { Boundary }
import ./criterion { Amount, Criterion }
import ./refusals { InvalidScheme }
import ./rules
import ./vote

// Checks each boundary's own veto gaps, and puts them in the order of the criteria.
pub fn place_all_gaps(criteria: [Criterion], boundaries: [Boundary]) -> List<List<Amount?>>
    fails InvalidScheme {
  proved require rules.are_distinct(criteria.map(criterion => criterion.name))
  claim succeeds == every each in boundaries { rules.are_sound_gaps(criteria, each.veto_gaps) }
  claim if fails fault { rules.has_gap_fault(criteria, boundaries, fault) }
  claim if succeeds {
    result.size == boundaries.size
      and every at, each in boundaries { vote.are_placed(result[at], criteria, each.veto_gaps) }
  }

  // Most schemes have no use for an index of their criteria.
  if boundaries.all(each => each.veto_gaps.is_empty()) { return List.filled(boundaries.size, []) }

  var positions = Map<Text, Size>()
  for at, criterion in criteria { positions[criterion.name] = at }

  boundaries.map(boundary => place_gaps(criteria, positions, boundary))
}

fn place_gaps(
  criteria: [Criterion],
  positions: Map<Text, Size>,
  boundary: Boundary,
) -> List<Amount?> fails InvalidScheme {
  proved require every name, at in positions { at < criteria.size and criteria[at].name == name }
  proved require every at, criterion in criteria { positions.get(criterion.name) == at }
  claim succeeds == rules.are_sound_gaps(criteria, boundary.veto_gaps)
  claim if fails fault { rules.has_gap_fault(criteria, [boundary], fault) }
  claim if succeeds { vote.are_placed(result, criteria, boundary.veto_gaps) }

  if boundary.veto_gaps.is_empty() { return [] }

  category = boundary.category
  var placed: List<Amount?> = List.filled(criteria.size, none)
  for done, own in boundary.veto_gaps {
    invariant rules.are_sound_gaps(criteria, boundary.veto_gaps[..done])
    invariant every at, criterion in criteria {
      placed[at] == rules.own_gap(boundary.veto_gaps[..done], criterion.name)
    }

    name = own.criterion
    at = positions.get(name) else fail :unknown_criterion(category, name)
    if placed[at] is not none { fail :repeated_veto_gap(category, name) }
    if own.gap <= criteria[at].margin { fail :boundary_veto_within_margin(category, name) }
    if criteria[at].preference_gap is some(preference) and own.gap < preference {
      fail :boundary_veto_below_preference(category, name)
    }

    placed[at] = own.gap
  }

  placed
}
