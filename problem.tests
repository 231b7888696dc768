fn message(problem: Problem) -> Text { "{problem}" }

test message {
  :wrong_scheme("v1", "v2")               => "expected the scheme v1, but found v2"
  :negative_weight("a", "x")              => "the link from a to x has a negative weight"
  :repeated_link("a", "x")                => "the link from a to x is given twice"
  :weights_above_one("a", Fraction(4, 3)) => "the weights of a add up to 4/3, which is above 1"
  :negative_blend_weight(Fraction(-1))    => "a blend can't have the negative weight -1"
  :blend_weights_not_one(Fraction(2))     => "the weights of a blend add up to 2, and not to 1"
  :missing_base("a")                      => "a was merged with another category, so it needs a base amount"
  :negative_base("a")                     => "the base amount of a is negative"
  :factor_below_one(Fraction(1, 2))       => "the factor 1/2 is below 1"
  :unknown_target("Nort")                 => "Nort isn't one of the crosswalk's new categories"
  :limit_out_of_range(Fraction(3, 5))     => "the limit 3/5 is below 0 or above 1/2"
}
