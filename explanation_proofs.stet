// Why a reader who looks a criterion up in a vote by its name finds what the rules give. Nothing
// here is built.

part of proved

spec fn have_distinct_names(criteria: [Criterion]) -> Bool {
  rules.are_distinct(criteria.map(criterion => criterion.name))
}

proof fn finding_a_name(criteria: [Criterion], a: [Amount], b: [Amount], count: Size, at: Size) {
  require have_distinct_names(criteria), count <= criteria.size, at < criteria.size

  spec name = criteria[at].name
  claim rules.names(criteria, count, i => rules.agrees(criteria, a, b, i)).has(name)
    == (at < count and rules.agrees(criteria, a, b, at))
  claim rules.names(criteria, count, i => rules.objects(criteria, a, b, i)).has(name)
    == (at < count and rules.objects(criteria, a, b, at))

  if count > 0 { finding_a_name(criteria, a, b, count - 1, at) }
}

proof fn finding_a_fraction(
  partials: [PartialSupport],
  criteria: [Criterion],
  a: [Amount],
  b: [Amount],
  count: Size,
  at: Size,
) {
  require have_distinct_names(criteria), count <= criteria.size, at < criteria.size
  require vote.are_the_partial_supports(partials, criteria, a, b, count)

  spec support = rules.support(criteria, a, b, at)
  claim partials.any(partial => partial.name == criteria[at].name)
    == (at < count and rules.partly_agrees(criteria, a, b, at))
  claim every partial in partials {
    if partial.name == criteria[at].name {
      partial.fraction.part * support.whole == support.part * partial.fraction.whole
    }
  }

  decreases count

  if count > 0 {
    before = partials.size - Int(rules.partly_agrees(criteria, a, b, count - 1))
    finding_a_fraction(partials[..before], criteria, a, b, count - 1, at)
  }
}

proof fn stated_weight_is_given(
  held: Vote,
  criteria: [Criterion],
  own: [VetoGap],
  a: [Amount],
  b: [Amount],
  count: Size,
) {
  require rules.are_sound(criteria), have_distinct_names(criteria)
  require held.is_true_of(criteria, own, a, b), count <= criteria.size

  spec stated = stated_weight(held, criteria, count)
  spec given = rules.given_weight(criteria, a, b, count)
  claim stated.is_at_most(given) and given.is_at_most(stated)

  if count > 0 {
    last = count - 1
    stated_weight_is_given(held, criteria, own, a, b, last)
    finding_a_name(criteria, a, b, criteria.size, last)
    finding_a_fraction(held.partly_in_favor, criteria, a, b, criteria.size, last)

    found = stated_support(held, criteria[last].name)
    support = rules.support(criteria, a, b, last)
    prove found.is_at_most(support) and support.is_at_most(found)

    weight = criteria[last].weight.units
    stated_before = stated_weight(held, criteria, last)
    given_before = rules.given_weight(criteria, a, b, last)
    ordering.adding_keeps_order(stated_before, given_before, weight, found, support)
  }
}
