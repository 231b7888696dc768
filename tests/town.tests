// The small town that the examples of ranges and regions share.

import crosswalk { Crosswalk, Figures, Fraction, Link, Range }

pub fn wards() -> Crosswalk {
  Crosswalk("2010", "2020", [
    Link("Hill", "North"),
    Link("Mill", "North", Fraction(1, 3)),
    Link("Mill", "South", Fraction(2, 3)),
    Link("Dock", "Harbor"),
  ])
}

pub fn census() -> Figures {
  Figures.of("2010", [("Hill", 120), ("Mill", 100), ("Dock", 45), ("Isle", 7)])
}

pub fn with_hill_estimated() -> Figures {
  var people = Figures.of("2010", [("Mill", 100)])
  people.add("Hill", Fraction(120), is_estimated: true)
  people
}

pub fn between(low: Int, high: Int) -> Range { Range { low: Fraction(low), high: Fraction(high) } }
