// The reasons for refusing a scheme or an item, and their messages.

import ./criterion { Amount }

pub type InvalidScheme =
  | negative_weight(Text)
  | negative_margin(Text)
  | veto_within_margin(Text)
  | preference_below_margin(Text)
  | preference_above_veto(Text)
  | no_weight
  | too_much_weight
  | too_fine
  | repeated_criterion(Text)
  | repeated_category(Text)
  | wrong_profile_size(Text)
  | profile_out_of_order(Text, Text)  // This and the next four hold a category, then a criterion.
  | boundary_veto_within_margin(Text, Text)
  | boundary_veto_below_preference(Text, Text)
  | unknown_criterion(Text, Text)
  | repeated_veto_gap(Text, Text)
  | zero_level

pub InvalidScheme is Shown {
  fn text(self) -> Text {
    match self {
      :negative_weight(name) => "the weight of {name} is negative"
      :negative_margin(name) => "the margin of {name} is negative"
      :veto_within_margin(name) => "the veto gap of {name} has to be larger than its margin"
      :preference_below_margin(name) => "the preference gap of {name} is below its margin"
      :preference_above_veto(name) => "the preference gap of {name} is above its veto gap"
      :no_weight => "at least one criterion needs a weight above 0"
      :too_much_weight => "the weights add up to more than {Amount.units(Int.max_value())}"
      :too_fine =>
        "the preference gaps are too fine to grade exactly: try rounder gaps, margins or weights"
      :repeated_criterion(name) => "two criteria are named {name}"
      :repeated_category(name) => "two categories are named {name}"
      :wrong_profile_size(category) =>
        "the profile of {category} needs one score for each criterion"
      :profile_out_of_order(category, name) =>
        "the profile of {category} is worse on {name} than the profile before it"
      :boundary_veto_within_margin(category, name) =>
        "the veto gap of {name} at {category} has to be larger than its margin"
      :boundary_veto_below_preference(category, name) =>
        "the veto gap of {name} at {category} is below its preference gap"
      :unknown_criterion(category, name) =>
        "{category} has a veto gap for {name}, but no criterion has that name"
      :repeated_veto_gap(category, name) => "{category} has two veto gaps for {name}"
      :zero_level => "the agreement level has to be above 0"
    }
  }
}

pub data WrongScoreCount { expected: Size, found: Size }

pub WrongScoreCount is Shown {
  fn text(self) -> Text {
    "expected {@expected.with_noun("score", "scores")}, but found {@found}"
  }
}
