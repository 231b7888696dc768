import crosswalk { Crosswalk, Figures, Fraction, Link, Problem }
import ./model { Code, Draw, Entry, Grid }
import ./town

fn back(base: [(Str, Int)]) -> Crosswalk {
  Crosswalk("2010", "2020", town.hill_and_mill()).reversed(Figures.of("2010", base))
}

test "a merge is undone in proportion to the base, and a split is undone exactly" {
  walk = back([("Hill", 300), ("Mill", 600)])
  expect walk.from == "2020" and walk.to == "2010"
  expect "{walk.shares("North")}" == "Hill: 3/5 (estimated)\nMill: 2/5 (estimated)"
  expect "{walk.shares("South")}" == "Mill: 1"
}

test "giving everything to one side of a merge is still an assumption" {
  walk = back([("Hill", 300), ("Mill", 0)])
  expect "{walk.shares("North")}" == "Hill: 1 (estimated)\nMill: 0 (estimated)"
  expect "{walk.shares("South")}" == "Mill: 1"
}

test "a share of 0 is still a link" {
  merge = Crosswalk("old", "new", [Link("a", "x"), Link("b", "x")])
  walk = merge.reversed(Figures.of("old", [("a", 5), ("b", 0)]))
  expect walk.groups().comparable.map(group => "{group}") == ["[x] -> [a, b]"]

  again = walk.reversed(Figures("new"))
  expect "{again.shares("b")}" == "x: 1"
  expect again.groups() == merge.groups()
}

test "the base of a category that wasn't merged is ignored" {
  walk = Crosswalk("old", "new", [Link("a", "x")])
  base = Figures.of("old", [("a", each(-1, 0, 7)), ("unknown", -1)])
  expect "{walk.reversed(base).shares("x")}" == "a: 1"
}

test "a partial base is used like any other" {
  merge = Crosswalk("old", "new", [Link("a", "x"), Link("b", "x")])
  var base = Figures.of("old", [("a", 1)])
  base.add("b", Fraction(3), is_partial: true)
  returned = merge.reversed(base).apply(Figures.of("new", [("x", 8)]))
  expect "{returned}" == "a: 2 (estimated)\nb: 6 (estimated)"
}

test "a merge with no base at all is unmapped" {
  expect "{back([("Hill", 0), ("Mill", 0)]).shares("North")}" == """
    Hill: 0 (estimated)
    Mill: 0 (estimated)
    unmapped from North in 2020: 1 (estimated)
    """
}

test "annexed ground goes back to the old category, unless each step is reversed by its own base" {
  first = Crosswalk("2000", "2010", [Link("Town", "Town")])
  next = Crosswalk("2010", "2020", [Link("Town", "City"), Link("Farm", "City")])
  earliest = Figures.of("2000", [("Town", 100)])
  midway = Figures.of("2010", [("Town", 100), ("Farm", 50)])
  latest = Figures.of("2020", [("City", 300)])
  expect "{first.chain(next).reversed(earliest).apply(latest)}" == """
    Town: 300 (estimated)
    unmapped from City in 2020: 0 (estimated)
    """

  expect "{next.reversed(midway).chain(first.reversed(earliest)).apply(latest)}" == """
    Town: 200 (estimated)
    unmapped from Farm in 2010: 100 (estimated)
    """
}

test "a share of 0 from a category with no figure still makes a result partial" {
  walk = back([("Hill", 300), ("Mill", 0)])
  expect "{walk.apply(Figures.of("2020", [("South", 50)]))}" == "Mill: 50 (partial)"
}

test "a merge with no base at all gives estimates, which aren't partial" {
  walk = back([("Hill", 0), ("Mill", 0)])
  expect "{walk.apply(Figures.of("2020", [("North", 90), ("South", 50)]))}" == """
    Hill: 0 (estimated)
    Mill: 50 (estimated)
    unmapped from North in 2020: 90 (estimated)
    """
}

test "a base that's missing, negative or from another scheme is refused" {
  expect back([("Hill", 300)]) fails Problem.missing_base("Mill")
  expect back([("Hill", 300), ("Mill", -1)]) fails Problem.negative_base("Mill")
  expect Crosswalk("old", "new", []).reversed(Figures("new")) fails Problem.wrong_scheme(
    "old",
    "new",
  )
}

test "the part of the base that was mapped comes back" (draws: List<Draw>, counts: [u8; 4]) {
  grid = Grid(draws)
  forward = grid.built("old", "new")
  base = model.base_of("old", counts)
  returned = forward.reversed(base).apply(forward.apply(base))
  for code in Code.all {
    mapped = Fraction(Int(counts[Int(code)]) * (6 - grid.rest(code)), 6)
    expect (returned.get(code.name)?.value else Fraction(0)) == mapped
  }
}

test "other figures go back only along links, and keep their total" (
  draws: List<Draw>,
  counts: [u8; 4],
  entries: List<Entry>,
) {
  grid = Grid(draws)
  walk = grid.built("old", "new").reversed(model.base_of("old", counts))
  for source in Code.all {
    for target in Code.all {
      share = walk.shares(target.name).get(source.name)
      expect (share is not none) == (grid.at(source, target) > 0)
      if share is some(figure) { expect not figure.value.is_negative() }
    }
  }

  returned = walk.apply(model.figures_of("new", entries))
  expect model.shown_total(returned) == Fraction(entries.sum(entry => Int(entry.value)))
}
