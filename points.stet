// Votes are counted in points: the weights, rescaled so that every part of its weight that a
// criterion can give is a whole number. That keeps each agreement exact.

part point_proofs

import ./criterion { Criterion }
import ./divisors
import ./rules

// Returns each criterion's weight in points, or none if their total wouldn't fit in a Share.
pub fn allot(criteria: [Criterion]) -> List<Int>? {
  proved require rules.are_sound(criteria)
  claim (result is none) == rules.are_too_fine(criteria)
  claim if result is some(points) { are_exact(points, criteria) }

  unit = weight_unit(criteria)
  multiple = try common_span(criteria)
  var total_weight = 0
  for criterion in criteria { total_weight += criterion.weight.units }
  if (total_weight / unit).checked_mul(multiple) is none { return none }

  prove every each in criteria { 0 <= each.weight.units / unit * multiple <= rules.max_whole } by {
    rescaling(each.weight.units, total_weight, unit, multiple)
  }

  points = criteria.map(criterion => criterion.weight.units / unit * multiple)
  proof points_are_exact(points, criteria, unit, multiple)
  points
}

// Returns the greatest common divisor of the weights.
fn weight_unit(criteria: [Criterion]) -> Int {
  proved require rules.are_sound(criteria)
  claim result == rules.weight_unit(criteria) and divides_the_weights(result, criteria)

  var unit = 0
  for at, criterion in criteria {
    invariant unit == rules.weight_unit(criteria[..at]) and unit >= 0

    proof divisors.gcds_agree(unit, criterion.weight.units)
    unit = unit.gcd(criterion.weight.units)
  }

  proof unit_divides_weights(criteria)
  proof unit_divides_total(criteria, unit)
  unit
}

// Returns the least common multiple of the spans that aren't 0, or none if it doesn't fit.
fn common_span(criteria: [Criterion]) -> Int? {
  proved require rules.are_sound(criteria)
  claim (result is none) == (rules.common_span(criteria) > rules.max_whole)
  claim if result is some(found) { found == rules.common_span(criteria) }

  var multiple = 1
  for at, criterion in criteria {
    invariant multiple == rules.common_span(criteria[..at]) and multiple > 0

    span = criterion.span()
    if span == 0 { continue }

    proof divisors.gcds_agree(multiple, span)
    proof divisors.lcm_is_a_multiple(multiple, span)
    proof common_span_only_grows(criteria, at + 1)
    multiple = try multiple.checked_mul(span / multiple.gcd(span))
  }

  multiple
}

// The points are in the proportions of the weights, and each criterion's divide evenly by its span.
pub spec fn are_exact(points: [Int], criteria: [Criterion]) -> Bool {
  points.size == criteria.size
    and 0 < points.sum() <= rules.max_whole
    and every at, criterion in criteria {
      points[at] >= 0
        and points[at] * rules.total_weight(criteria) == criterion.weight.units * points.sum()
        and (if rules.span(criterion) > 0 { points[at] % rules.span(criterion) == 0 })
    }
}
