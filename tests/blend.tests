import crosswalk { Crosswalk, Figures, Fraction, Link, Problem }
import ./model { Draw, Entry, Grid, Piece, Sixths }

fn blend_of(first: [Link], second: [Link]) -> Crosswalk {
  Crosswalk.blend([
    (Crosswalk("old", "new", first), Fraction(3, 4)),
    (Crosswalk("old", "new", second), Fraction(1, 4)),
  ])
}

test "a blend is exact only where its crosswalks agree" {
  walk = blend_of([Link("a", "x"), Link("b", "y")], [Link("a", "x"), Link("b", "z")])
  expect "{walk.shares("a")}" == "x: 1"
  expect "{walk.shares("b")}" == "y: 3/4 (estimated)\nz: 1/4 (estimated)"
}

test "a category that one crosswalk lacks is partly unmapped" {
  shares = blend_of([], [Link("a", "x")]).shares("a")
  expect "{shares}" == "x: 1/4 (estimated)\nunmapped from a in old: 3/4 (estimated)"
}

test "a crosswalk of weight 0 adds no category, and spoils no group" {
  walk = Crosswalk("old", "new", [Link("a", "x")])
  annexing = Crosswalk("mid", "new", [Link("b", "y"), Link("annexed", "x")])
  ignored = Crosswalk("old", "mid", [Link("b", "b")]).chain(annexing)
  blended = Crosswalk.blend([(ignored, Fraction(0)), (walk, Fraction(1))])
  expect blended.sources() == ["a"] and blended.targets() == ["x"]
  expect blended.groups() == walk.groups()
}

test "a blend needs the same schemes, and weights that add up to 1" {
  walk = Crosswalk("old", "new", [Link("a", "x")])
  half = Fraction(1, 2)
  expect Crosswalk.blend([]) fails Problem.blend_weights_not_one(_)
  expect Crosswalk.blend([(walk, half)]) fails Problem.blend_weights_not_one(_)
  expect Crosswalk.blend([
    (walk, Fraction(2)),
    (walk, Fraction(-1)),
  ]) fails Problem.negative_blend_weight(_)

  other = each(Crosswalk("other", "new", []), Crosswalk("old", "other", []))
  expect Crosswalk.blend([(walk, half), (other, half)]) fails Problem.wrong_scheme(_, "other")

  unused = [(copy walk, Fraction(1)), (other, Fraction(0))]
  expect Crosswalk.blend(unused) fails Problem.wrong_scheme(_, "other")
}

test "a blend gives the weighted average" (
  draws: [List<Draw>; 2],
  sixths: Sixths,
  entries: List<Entry>,
) {
  parts = [(Grid(draws[0]), Int(sixths)), (Grid(draws[1]), 6 - sixths)]
  walk =
    Crosswalk.blend(parts.map(((grid, weight)) => (grid.built("old", "new"), Fraction(weight, 6))))
  pieces = model.pieces_of(entries).flat_map(piece => averaged(parts, piece))
  model.expect_to_match(walk.apply(model.figures_of("old", entries)), pieces)
}

fn averaged(parts: [(Grid, Int)], piece: Piece) -> List<Piece> {
  var cuts = List<Piece>()
  for (grid, sixths) in parts {
    if sixths > 0 {
      cuts += grid.cut_one("old", Piece { ..piece, grains: piece.grains * sixths / 6 })
    }
  }

  is_scattered = cuts.any(cut => cut.code != cuts[0].code or cut.left_in != cuts[0].left_in)
  cuts.map(cut => Piece { ..cut, is_estimated: cut.is_estimated or is_scattered })
}
