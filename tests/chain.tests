import crosswalk { Crosswalk, Figures, Fraction, Link, Problem }
import ./model { Draw, Entry, Grid }

fn halves() -> Crosswalk {
  Crosswalk("v1", "v2", [Link("a", "x", Fraction(1, 2)), Link("a", "y", Fraction(1, 2))])
}

test "a split is remembered when its pieces are joined again" {
  joined = Crosswalk("v2", "v3", [Link("x", "z"), Link("y", "z")])
  expect "{halves().chain(joined).shares("a")}" == "z: 1 (estimated)"
}

test "a chain can be chained with its own reverse" {
  half = Fraction(1, 2)
  first = Crosswalk("v1", "v2", [
    Link("Mill", "North", half),
    Link("Mill", "South", half),
    Link("Hill", "South"),
    Link("Dock", "Harbor"),
  ])

  next =
    Crosswalk("v2", "v3", [Link("North", "City"), Link("South", "City"), Link("Harbor", "Port")])
  there = first.chain(next)
  back = there.reversed(Figures.of("v1", [("Mill", 10), ("Hill", 30), ("Dock", 5)]))
  people = Figures.of("v1", [("Mill", 100), ("Hill", 20), ("Dock", 7)])
  expect "{there.chain(back).apply(people)}"
    == "Dock: 7\nHill: 90 (estimated)\nMill: 30 (estimated)"
}

test "what's lost midway is shown where it was left" {
  walk = halves().chain(Crosswalk("v2", "v3", [Link("x", "z")]))
  expect "{walk.apply(Figures.of("v1", [("a", 10), ("y", 1)]))}" == """
    z: 5 (estimated)
    unmapped from y in v1: 1
    unmapped from y in v2: 5 (estimated)
    """
}

test "unmapped amounts are listed by scheme, and then by category" {
  walk = halves().chain(Crosswalk("v2", "v3", []))
  left = walk.apply(Figures.of("v1", [("a", 10), ("z", 1), ("b", 1)])).unmapped()
  expect left.map(item => "{item.scheme} {item.category}") == ["v1 b", "v1 z", "v2 x", "v2 y"]
}

expect halves().chain(halves()) fails Problem.wrong_scheme("v2", "v1")

test "a chain equals its steps, however it's bracketed" (
  draws: [List<Draw>; 3],
  entries: List<Entry>,
) {
  grids = draws.map(each => Grid(each))
  first = grids[0].built("v1", "v2")
  second = grids[1].built("v2", "v3")
  third = grids[2].built("v3", "v4")
  before = model.figures_of("v1", entries)

  in_turn = third.apply(second.apply(first.apply(before)))
  expect first.chain(second).chain(third).apply(before) == in_turn
  expect first.chain(second.chain(third)).apply(before) == in_turn

  pieces = grids[2].cut("v3", grids[1].cut("v2", grids[0].cut("v1", model.pieces_of(entries))))
  model.expect_to_match(in_turn, pieces)
}

test "a long chain stays exact" {
  drift = Crosswalk("v", "v", [
    Link("a", "a", Fraction(1, 7)),
    Link("a", "b", Fraction(6, 7)),
    Link("b", "b"),
  ])

  var walk = copy drift, kept = Fraction(1, 7)
  for _ in 1..100 {
    walk = walk.chain(drift)
    kept = kept.mul(Fraction(1, 7))
  }

  expect walk.shares("a").get("a")?.value == kept
  expect model.shown_total(walk.shares("a")) == Fraction(1)
}
