// Why a call was refused.

import ./fraction { Fraction }

pub type Problem =
  | wrong_scheme(expected: Text, found: Text)
  | negative_weight(source: Text, target: Text)
  | repeated_link(source: Text, target: Text)
  | weights_above_one(source: Text, total: Fraction)
  | negative_blend_weight(weight: Fraction)
  | blend_weights_not_one(total: Fraction)
  | missing_base(source: Text)
  | negative_base(source: Text)
  | factor_below_one(factor: Fraction)
  | unknown_target(name: Text)
  | limit_out_of_range(limit: Fraction)

pub fn check_scheme(expected: Str, found: Str) {
  if found != expected { fail Problem.wrong_scheme(expected, found) }
}

pub Problem is Shown {
  fn text(self) -> Text {
    match self {
      :wrong_scheme(expected, found) => "expected the scheme {expected}, but found {found}"
      :negative_weight(source, target) => "the link from {source} to {target} has a negative weight"
      :repeated_link(source, target) => "the link from {source} to {target} is given twice"
      :weights_above_one(source, total) =>
        "the weights of {source} add up to {total}, which is above 1"
      :negative_blend_weight(weight) => "a blend can't have the negative weight {weight}"
      :blend_weights_not_one(total) => "the weights of a blend add up to {total}, and not to 1"
      :missing_base(source) =>
        "{source} was merged with another category, so it needs a base amount"
      :negative_base(source) => "the base amount of {source} is negative"
      :factor_below_one(factor) => "the factor {factor} is below 1"
      :unknown_target(name) => "{name} isn't one of the crosswalk's new categories"
      :limit_out_of_range(limit) => "the limit {limit} is below 0 or above 1/2"
    }
  }
}
