// Why the points are exact. Nothing here is built.

part of points

proof fn unit_divides_weights(criteria: [Criterion]) {
  require every criterion in criteria { criterion.weight >= 0 }

  spec unit = rules.weight_unit(criteria)
  claim unit >= 0
  claim if unit == 0 {
    rules.total_weight(criteria) == 0 and every criterion in criteria { criterion.weight == 0 }
  } else {
    every criterion in criteria { criterion.weight.units % unit == 0 }
  }

  if criteria.last() is some(last) {
    rest = criteria[..criteria.size - 1]
    before = rules.weight_unit(rest)
    unit_divides_weights(rest)
    if before > 0 or last.weight > 0 { divisors.gcd_divides(before, last.weight.units) }
  }
}

proof fn span_divides_common_span(criteria: [Criterion], at: Int) {
  require 0 <= at < criteria.size, rules.span(criteria[at]) > 0
  claim rules.common_span(criteria) % rules.span(criteria[at]) == 0

  rest = criteria[..criteria.size - 1]
  before = rules.common_span(rest)
  span = rules.span(criteria[rest.size])
  if span > 0 { divisors.lcm_is_a_multiple(before, span) }
  if at < rest.size { span_divides_common_span(rest, at) }
}

proof fn common_span_only_grows(criteria: [Criterion], count: Int) {
  require 0 <= count <= criteria.size
  claim rules.common_span(criteria[..count]) <= rules.common_span(criteria)

  if count < criteria.size {
    rest = criteria[..criteria.size - 1]
    span = rules.span(criteria[rest.size])
    common_span_only_grows(rest, count)
    if span > 0 { divisors.lcm_is_a_multiple(rules.common_span(rest), span) }
  }
}

proof fn total_of_points(points: [Int], criteria: [Criterion], unit: Int, multiple: Int) {
  require unit > 0, points.size == criteria.size
  require every at, criterion in criteria { points[at] * unit == criterion.weight.units * multiple }
  claim points.sum() * unit == rules.total_weight(criteria) * multiple

  if points.size > 0 {
    total_of_points(points[..points.size - 1], criteria[..points.size - 1], unit, multiple)
  }
}

proof fn unit_divides_total(criteria: [Criterion], unit: Int) {
  require unit > 0
  require every criterion in criteria {
    criterion.weight >= 0 and criterion.weight.units % unit == 0
  }

  claim rules.total_weight(criteria) % unit == 0

  if criteria.last() is some(last) {
    rest = criteria[..criteria.size - 1]
    unit_divides_total(rest, unit)
  }
}

// What becomes of one weight, when it and the total are rescaled alike.
proof fn rescaling(weight: Int, total: Int, unit: Int, multiple: Int) {
  require 0 <= weight <= total, unit > 0, multiple > 0, weight % unit == 0, total % unit == 0

  spec points = weight / unit * multiple
  claim 0 <= points <= total / unit * multiple and points % multiple == 0
  claim points * unit == weight * multiple
  claim points * total == weight * (total / unit * multiple)
}

proof fn points_are_exact(points: [Int], criteria: [Criterion], unit: Int, multiple: Int) {
  require rules.are_sound(criteria), divides_the_weights(unit, criteria)
  require multiple == rules.common_span(criteria)
  require rules.total_weight(criteria) / unit * multiple <= rules.max_whole
  require points.size == criteria.size
  require every at, criterion in criteria { points[at] == criterion.weight.units / unit * multiple }
  claim are_exact(points, criteria)

  total = rules.total_weight(criteria)

  total_of_points(points, criteria, unit, multiple)
  prove every at, criterion in criteria {
    points[at] >= 0
      and points[at] * total == criterion.weight.units * points.sum()
      and (if rules.span(criterion) > 0 { points[at] % rules.span(criterion) == 0 })
  } by {
    if rules.span(criterion) > 0 { span_divides_common_span(criteria, at) }
  }
}

spec fn divides_the_weights(unit: Int, criteria: [Criterion]) -> Bool {
  unit > 0
    and rules.total_weight(criteria) % unit == 0
    and every criterion in criteria { criterion.weight.units % unit == 0 }
}
