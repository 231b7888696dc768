import crosswalk { Crosswalk, Figures, Fraction, Link, Problem }
import ./model { Draw, Entry, Grid }
import ./town { wards_with_pier_and_moor }

fn restated(counts: [(Str, Int)]) -> Text {
  "{wards_with_pier_and_moor().apply(Figures.of("2010", counts))}"
}

test "renaming and merging are exact" {
  expect restated([("Hill", 10), ("Dock", 5), ("Pier", 7)]) == "Harbor: 12\nNorth: 10 (partial)"
}

test "a result is estimated if any part of it was split" {
  expect restated([("Hill", 10), ("Mill", 1)]) == "North: 31/3 (estimated)\nSouth: 2/3 (estimated)"
  expect restated([("Hill", 10), ("Mill", 0)]) == "North: 10 (estimated)\nSouth: 0 (estimated)"
}

test "what has nowhere to go is shown separately" {
  expect restated([("Isle", 9)]) == "unmapped from Isle in 2010: 9"
  expect restated([("Moor", 8)]) == "West: 6 (estimated)\nunmapped from Moor in 2010: 2 (estimated)"
}

test "a link of weight 0 isn't a split" {
  walk = Crosswalk("old", "new", [
    Link("a", "x"),
    Link("a", "y", Fraction(0)),
    Link("b", "x", Fraction(0)),
  ])
  expect walk.sources() == ["a", "b"]
  expect "{walk.shares("a")}" == "x: 1"
  expect "{walk.shares("b")}" == "unmapped from b in old: 1"
}

test "a link of weight 0 from a category with no figure doesn't make a result partial" {
  walk = Crosswalk("old", "new", [Link("a", "x"), Link("b", "x", Fraction(0))])
  expect "{walk.apply(Figures.of("old", [("a", 5)]))}" == "x: 5"
}

test "weights can be scaled to add up to 1" {
  walk = Crosswalk.normalized("old", "new", [
    Link("a", "x", Fraction(5001, 10_000)),
    Link("a", "y", Fraction(5001, 10_000)),
    Link("b", "x", Fraction(740)),
    Link("c", "x", Fraction(0)),
  ])

  expect "{walk.shares("a")}" == "x: 1/2 (estimated)\ny: 1/2 (estimated)"
  expect "{walk.shares("b")}" == "x: 1"
  expect "{walk.shares("c")}" == "unmapped from c in old: 1"
}

expect wards_with_pier_and_moor().shares(each("Mill", "Isle")).scheme == "2020"

test "figures from another scheme are refused" {
  expect wards_with_pier_and_moor().apply(Figures("2020")) fails Problem.wrong_scheme(
    "2010",
    "2020",
  )
}

test "links that would invent an amount are refused" {
  third = Link("a", "x", Fraction(1, 3))
  expect Crosswalk("old", "new", [third, Link("a", "y")]) fails Problem.weights_above_one("a", _)
  expect Crosswalk("old", "new", [third, third]) fails Problem.repeated_link("a", "x")
  expect Crosswalk("old", "new", [Link("a", "x", Fraction(-1, 2))]) fails Problem.negative_weight(
    "a",
    "x",
  )
}

test "scaling doesn't excuse a negative or repeated link" {
  (whole, negative) = (Link("a", "x"), Link("a", "y", Fraction(-1, 2)))
  expect Crosswalk.normalized("old", "new", [whole, whole]) fails Problem.repeated_link("a", "x")
  expect Crosswalk.normalized("old", "new", [whole, negative]) fails Problem.negative_weight("a", _)
}

test "a link of weight 0 may repeat another" {
  empty = Link("a", "x", Fraction(0))
  expect "{Crosswalk("old", "new", [empty, Link("a", "x"), empty]).shares("a")}" == "x: 1"
}

test "names are compared exactly" {
  name = each("hill", "Hill ", " Hill")
  expect restated([(name, 1)]) == "unmapped from {name} in 2010: 1"
  expect wards_with_pier_and_moor()
    .apply(Figures(each("02010", "2010 "))) fails Problem.wrong_scheme("2010", _)
}

test "applying agrees with the model, and keeps the total" (
  draws: List<Draw>,
  entries: List<Entry>,
) {
  grid = Grid(draws)
  after = grid.built("old", "new").apply(model.figures_of("old", entries))
  expect after.scheme == "new"
  model.expect_to_match(after, grid.cut("old", model.pieces_of(entries)))
  expect model.shown_total(after) == Fraction(entries.sum(entry => Int(entry.value)))
  expect after.total() == model.shown_total(after)
}
