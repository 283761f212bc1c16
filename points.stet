// Votes are counted in points: the weights, rescaled so that every part of its weight that a
// criterion can give is a whole number. That keeps each agreement exact.

import ./criterion { Criterion }
import ./rules

// Returns each criterion's weight in points, or none if their total wouldn't fit in a Share.
pub fn allot(criteria: [Criterion]) -> List<Int>? {
  proved require rules.are_sound(criteria)
  claim (result is none) == rules.are_too_fine(criteria)
  claim if result is some(points) { are_exact(points, criteria) }

  unit = weight_unit(criteria)
  multiple = try common_span(criteria)
  total_weight = criteria.sum(criterion => criterion.weight.units)
  if (total_weight / unit).checked_mul(multiple) is none { return none }
  criteria.map(criterion => criterion.weight.units / unit * multiple)
}

// Returns the greatest common divisor of the weights.
fn weight_unit(criteria: [Criterion]) -> Int {
  proved require rules.are_sound(criteria)
  claim result == rules.weight_unit(criteria)

  var unit = 0
  for criterion in criteria { unit = unit.gcd(criterion.weight.units) }
  unit
}

// Returns the least common multiple of the spans that aren't 0, or none if it doesn't fit.
fn common_span(criteria: [Criterion]) -> Int? {
  proved require rules.are_sound(criteria)

  var multiple = 1
  for criterion in criteria {
    span = criterion.span()
    if span > 0 {
      multiple = try multiple.checked_mul(span / multiple.gcd(span))
    }
  }

  multiple
}

// The points are in the proportions of the weights, and each criterion's divide evenly by its span.
pub spec fn are_exact(points: [Int], criteria: [Criterion]) -> Bool {
  points.size == criteria.size
    and 0 < points.sum() <= rules.max_whole
    and every at, criterion in criteria {
      points[at] >= 0
        and points[at] * rules.total_weight(criteria) == criterion.weight.units * points.sum()
        and (if rules.span(criterion) > 0 { points[at] % rules.span(criterion) == 0 })
    }
}
