fn message(fault: InvalidScheme) -> Text { "{fault}" }

// A refusal says what to mend.
test message {
  :negative_weight("cost")              => "the weight of cost is negative"
  :negative_margin("cost")              => "the margin of cost is negative"
  :veto_within_margin("cost")           => "the veto gap of cost has to be larger than its margin"
  :preference_below_margin("cost")      => "the preference gap of cost is below its margin"
  :preference_above_veto("cost")        => "the preference gap of cost is above its veto gap"
  :no_weight                            => "at least one criterion needs a weight above 0"
  :too_much_weight                      => "the weights add up to more than 9223372036854.775807"
  :too_fine                             => "the preference gaps are too fine to grade exactly: try rounder gaps, margins or weights"
  :repeated_criterion("cost")           => "two criteria are named cost"
  :repeated_category("good")            => "two categories are named good"
  :wrong_profile_size("good")           => "the profile of good needs one score for each criterion"
  :profile_out_of_order("good", "cost") => "the profile of good is worse on cost than the profile before it"
  :zero_level                           => "the agreement level has to be above 0"
}

// One for a boundary's own gap says where it is, too.
test message {
  :boundary_veto_within_margin("good", "cost")    => "the veto gap of cost at good has to be larger than its margin"
  :boundary_veto_below_preference("good", "cost") => "the veto gap of cost at good is below its preference gap"
  :unknown_criterion("good", "cost")              => "good has a veto gap for cost, but no criterion has that name"
  :repeated_veto_gap("good", "cost")              => "good has two veto gaps for cost"
}

expect "{WrongScoreCount { expected: 1, found: 0 }}" == "expected 1 score, but found 0"
