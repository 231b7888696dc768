// The small town that the examples share. Each name here means the same in every test.

import crosswalk { Crosswalk, Figures, Fraction, Link, Range }

// Hill and a third of Mill became North, and the rest of Mill became South.
pub fn hill_and_mill() -> List<Link> {
  [
    Link("Hill", "North"),
    Link("Mill", "North", Fraction(1, 3)),
    Link("Mill", "South", Fraction(2, 3)),
  ]
}

// A quarter of Moor left the town.
fn moor() -> Link { Link("Moor", "West", Fraction(3, 4)) }

// The wards of README.md's example.
pub fn wards() -> Crosswalk {
  Crosswalk("2010", "2020", hill_and_mill() + [Link("Dock", "Harbor")])
}

pub fn wards_with_pier_and_moor() -> Crosswalk {
  Crosswalk(
    "2010",
    "2020",
    hill_and_mill() + [Link("Dock", "Harbor"), Link("Pier", "Harbor"), moor()],
  )
}

pub fn inland_wards() -> Crosswalk { Crosswalk("2010", "2020", hill_and_mill() + [moor()]) }

pub fn census() -> Figures {
  Figures.of("2010", [("Hill", 120), ("Mill", 100), ("Dock", 45), ("Isle", 7)])
}

pub fn with_hill_estimated() -> Figures {
  var people = Figures.of("2010", [("Mill", 100)])
  people.add("Hill", Fraction(120), is_estimated: true)
  people
}

pub fn between(low: Int, high: Int) -> Range { Range { low: Fraction(low), high: Fraction(high) } }
