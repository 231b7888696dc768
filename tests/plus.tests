import crosswalk { Crosswalk, Figures, Fraction, Link, Problem }
import ./model { Draw, Entry, Grid }

test "a sum has both tables' figures, unmapped amounts and rounding differences" {
  walk = Crosswalk("2000", "2010", [Link("Dock", "Harbor"), Link("Pier", "Harbor")])
  first = walk.apply(Figures.of("2000", [("Dock", 450), ("Isle", 7)]))
  second = walk.apply(Figures.of("2000", [("Dock", 5), ("Pier", 9), ("Isle", 10)]))
  sum = first.plus(second.rounded(Fraction(10)))
  expect "{sum}" == """
    Harbor: 460 (partial)
    unmapped from Isle in 2000: 17
    rounding difference: 4
    """

  expect sum.scheme == "2010" and sum.total() == Fraction(481)
}

expect Figures("2010").plus(Figures("2000")) fails Problem.wrong_scheme("2010", "2000")

test "rounding differences that cancel leave none, but figures that cancel leave a 0" {
  first = Figures.of("2010", [("a", 13), ("b", 10)]).rounded(Fraction(10))
  second = Figures.of("2010", [("a", 17), ("b", -10)]).rounded(Fraction(10))
  expect first.plus(second) == Figures.of("2010", [("a", 30), ("b", 0)])
}

test "tables that came through different crosswalks add up as their pieces do" (
  draws: [List<Draw>; 3],
  entries: [List<Entry>; 2],
) {
  (direct, first, second) = (Grid(draws[0]), Grid(draws[1]), Grid(draws[2]))
  one = direct.built("v1", "v3").apply(model.figures_of("v1", entries[0]))
  walk = first.built("v1", "v2").chain(second.built("v2", "v3"))
  other = walk.apply(model.figures_of("v1", entries[1]))

  pieces = shown(direct.cut("v1", model.pieces_of(entries[0])))
    + shown(second.cut("v2", first.cut("v1", model.pieces_of(entries[1]))))
  model.expect_to_match(one.plus(other), pieces)
}

// A table says nothing of a category that it has no figure for, so those gaps aren't added.
fn shown(pieces: [model.Piece]) -> List<model.Piece> {
  pieces.filter(piece => pieces.any(known => {
    not known.is_gap and known.code == piece.code and known.left_in == piece.left_in
  }))
}

type Unit = Int where 1 <= it <= 4

test "rounded tables add up to their totals, in any order" (
  draws: List<Draw>,
  entries: [List<Entry>; 3],
  unit: Unit,
) {
  walk = Grid(draws).built("old", "new")
  tables = entries.map(given => walk.apply(model.figures_of("old", given)).rounded(Fraction(unit)))
  sum = tables[0].plus(tables[1]).plus(tables[2])
  expect sum == tables[2].plus(tables[1]).plus(tables[0])
  expect sum.plus(Figures("new")) == sum

  total = Fraction(entries.sum(given => given.sum(entry => Int(entry.value))))
  expect sum.total() == total and model.shown_total(sum) == total
}
