// Why the true comparisons give the categories that the rules do, and are in the order that finding
// the bands relies on. Nothing here is built.

part of scheme

proof fn ranks_by_the_rules(
  scheme: Scheme,
  scores: [Amount],
  comparisons: List<Comparison>,
  level: Share,
) {
  require scheme.explains(comparisons, scores)
  claim rules.is_cautious_rank(scheme, scores, level, comparison.cautious_rank(comparisons, level))
  claim rules.is_generous_rank(scheme, scores, level, comparison.generous_rank(comparisons, level))

  criteria = scheme.criteria
  prove every at, each in comparisons {
    (each.outcome(level) == :cleared) == rules.clears(scheme, scores, level, at)
      and (each.outcome(level) is :fell_short | :vetoed) == rules.stops(scheme, scores, level, at)
  } by {
    (profile, own) = (scheme.boundaries[at].profile, scheme.boundaries[at].veto_gaps)

    // Whether the item cleared the boundary depends on its own vote.
    vote.passes_by_the_rules(each.item, criteria, own, scores, profile, level)

    // Whether the item fell short depends on the profile's vote too.
    vote.passes_by_the_rules(
      each.profile,
      criteria,
      rules.no_own_veto_gaps(),
      profile,
      scores,
      level,
    )
  }
}

proof fn comparisons_only_get_harder(
  scheme: Scheme,
  scores: [Amount],
  comparisons: List<Comparison>,
) {
  require scheme.explains(comparisons, scores), scores.size == scheme.criteria.size
  claim comparison.only_get_harder(comparisons)

  criteria = scheme.criteria
  prove every upper in 0..comparisons.size {
    every lower in 0..upper {
      comparison.is_no_harder(comparisons[lower], comparisons[upper])
    }
  } by {
    (below, above) = (comparisons[lower], comparisons[upper])
    (low, high) = (scheme.boundaries[lower].profile, scheme.boundaries[upper].profile)
    ordering.profiles_rise(criteria, scheme.boundaries, lower, upper)

    // The item gets at least as much weight against the lower profile.
    ordering.worse_reference_helps(criteria, scores, high, low)
    against_high = rules.given_weight(criteria, scores, high, criteria.size)
    against_low = rules.given_weight(criteria, scores, low, criteria.size)
    vote.agreement_follows_weight(criteria, above.item, against_high, below.item, against_low)

    // The higher profile gets at least as much against the item, and no more vetoes.
    ordering.better_scores_help(criteria, low, high, scores)
    for_low = rules.given_weight(criteria, low, scores, criteria.size)
    for_high = rules.given_weight(criteria, high, scores, criteria.size)
    vote.agreement_follows_weight(criteria, below.profile, for_low, above.profile, for_high)
  }
}
