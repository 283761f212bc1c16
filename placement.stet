// A committee gives a boundary's own veto gaps by name. They're checked and placed by position
// here, so that grading looks up no names.

import ./boundary { Boundary, VetoGap }
import ./checks
import ./criterion { Amount, Criterion }
import ./refusals { InvalidScheme }
import ./rules

// A criterion whose position is past the end of the list has no veto gap here.
pub data PlacedVetoGaps { by_position: List<Amount?> }

pub fn PlacedVetoGaps.get(self, at: Int) -> Amount? { try @by_position.get(at) }

// Checks each boundary's own veto gaps, and puts them in the order of the criteria.
pub fn place_all_veto_gaps(
  criteria: [Criterion],
  positions: Map<Text, Size>,
  boundaries: [Boundary],
) -> List<PlacedVetoGaps> fails InvalidScheme {
  proved require checks.is_index(positions, criteria)
  claim succeeds == every each in boundaries { rules.are_sound_veto_gaps(criteria, each.veto_gaps) }
  claim if fails fault { rules.has_own_veto_gap_fault(criteria, boundaries, fault) }
  claim if succeeds {
    result.size == boundaries.size
      and every at, each in boundaries { result[at].stand_for(criteria, each.veto_gaps) }
  }

  boundaries.map(boundary => place_veto_gaps(criteria, positions, boundary))
}

fn place_veto_gaps(
  criteria: [Criterion],
  positions: Map<Text, Size>,
  boundary: Boundary,
) -> PlacedVetoGaps fails InvalidScheme {
  proved require checks.is_index(positions, criteria)
  claim succeeds == rules.are_sound_veto_gaps(criteria, boundary.veto_gaps)
  claim if fails fault { rules.has_own_veto_gap_fault(criteria, [boundary], fault) }
  claim if succeeds { result.stand_for(criteria, boundary.veto_gaps) }

  category = boundary.category
  var placed = PlacedVetoGaps { by_position: [] }
  for done, own in boundary.veto_gaps {
    invariant rules.are_sound_veto_gaps(criteria, boundary.veto_gaps[..done])
    invariant placed.stand_for(criteria, boundary.veto_gaps[..done])

    // This is inside the loop so that a boundary with no gaps allocates nothing.
    placed.by_position.grow_to(criteria.size, none)

    name = own.criterion
    at = positions.get(name) else fail :unknown_criterion(category, name)
    if placed.by_position[at] is not none { fail :repeated_veto_gap(category, name) }
    if own.gap <= criteria[at].margin { fail :boundary_veto_within_margin(category, name) }
    if criteria[at].preference_gap is some(preference) and own.gap < preference {
      fail :boundary_veto_below_preference(category, name)
    }

    placed.by_position[at] = own.gap
  }

  placed
}

// Whether these are the gaps that `own` gives by name, each at the position of a criterion that
// allows it.
pub spec fn PlacedVetoGaps.stand_for(self, criteria: [Criterion], own: [VetoGap]) -> Bool {
  every at, criterion in criteria {
    @veto_gap_at(at) == rules.own_veto_gap(own, criterion.name)
      and if @veto_gap_at(at) is some(gap) { rules.allows_veto_gap(criterion, gap) }
  }
}

// What `get` returns. A program that imports the package can't use a spec function that calls
// ordinary code to show that nothing panics.
spec fn PlacedVetoGaps.veto_gap_at(self, at: Int) -> Amount? {
  if 0 <= at < @by_position.size { @by_position[at] } else { none }
}
