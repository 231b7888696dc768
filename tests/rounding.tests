import crosswalk { Crosswalk, Figures, Fraction, Link }
import ./model { Draw, Entry, Grid }

fn hundred_in_thirds(names: [Str]) -> Figures {
  walk = Crosswalk("old", "new", names.map(name => Link("all", name, Fraction(1, 3))))
  walk.apply(Figures.of("old", [("all", 100)]))
}

test "a tie goes to the first name, whatever the order of the links" {
  figures = hundred_in_thirds(each(["x", "y", "z"], ["z", "y", "x"]))
  expect "{figures.rounded()}" == "x: 34 (estimated)\ny: 33 (estimated)\nz: 33 (estimated)"
}

test "a tie goes to what's mapped, and then by scheme before category" {
  quarter = Fraction(1, 4)
  first = Crosswalk("v1", "v2", ["b", "a", "c"].map(name => Link("y", name, quarter)))
  walk = first.chain(Crosswalk("v2", "v3", [Link("c", "z")]))
  count = each(1..=3)
  expect "{walk.apply(Figures.of("v1", [("y", count)])).rounded()}" == """
    z: 1 (estimated)
    unmapped from y in v1: {if count >= 2 { 1 } else { 0 }} (estimated)
    unmapped from a in v2: {if count >= 3 { 1 } else { 0 }} (estimated)
    unmapped from b in v2: 0 (estimated)
    """
}

test "money is rounded to the cent, along with what's unmapped" {
  figures = hundred_in_thirds(["x", "y"]).rounded(Fraction(1, 100))
  expect figures.mapped().map(figure => figure.value.to_fixed(2)) == ["33.34", "33.33"]
  expect figures.unmapped()[0].value == Fraction(3333, 100)
}

test "a total that isn't round leaves a difference, which is carried on" {
  figures = Figures.of("old", [("a", 1400), ("b", 1300), ("c", -400)]).rounded(Fraction(1000))
  expect "{figures}" == "a: 1000\nb: 1000\nc: 0\nrounding difference: 300"
  expect figures.rounded() == figures

  restated = Crosswalk("old", "new", [Link("a", "x")]).apply(figures)
  expect restated.rounding_difference() == Fraction(300)
  expect model.shown_total(restated) == Fraction(2300)
}

test "if the remainders come to half a unit over, one more of them goes up" {
  count = each(-25, -15, 15, 25)
  rounded = Figures.of("old", [("a", count)]).rounded(Fraction(10))
  expect "{rounded}" == "a: {count + 5}\nrounding difference: -5"

  figures = Figures.of("old", [("a", 5), ("b", 5), ("c", 5)]).rounded(Fraction(10))
  expect "{figures}" == "a: 10\nb: 10\nc: 0\nrounding difference: -5"
}

test "an exact figure is rounded alike however another one is split" {
  part = each(1..14)
  walk = Crosswalk("old", "new", [
    Link("a", "x"),
    Link("b", "y", Fraction(part, 14)),
    Link("b", "z", Fraction(14 - part, 14)),
  ])

  rounded = walk.apply(Figures.of("old", [("a", 44), ("b", 14)])).rounded(Fraction(10))
  expect "{rounded.mapped()[0]}" == "x: 40"
}

test "a total that's halfway is rounded alike however it's split" {
  walk = Crosswalk("old", "new", [Link("a", "x", Fraction(each(1..=15), 15))])
  rounded = walk.apply(Figures.of("old", [("a", 15)])).rounded(Fraction(10))
  expect "{rounded.rounding_difference()}" == "-5"
}

test "rounding again adds to the difference, and doesn't hand it out" {
  figures = Figures.of("old", [("a", 14)]).rounded(Fraction(10)).rounded(Fraction(3))
  expect "{figures}" == "a: 9\nrounding difference: 5"
}

test "a partial figure stays so, and competes with the whole ones" {
  var figures = Figures.of("old", [("B", 14)])
  figures.add("A", Fraction(13), is_partial: true)
  expect "{figures.rounded(Fraction(10))}" == "A: 10 (partial)\nB: 20\nrounding difference: -3"
}

test "the larger remainder goes up, however little larger it is" {
  gap = Fraction.parse(each("0", "1e-20", "1e-200", "1e-4000")) else panic("it's a number")
  var figures = Figures("old")
  figures.add("A", Fraction(1, 2).sub(gap), is_estimated: true)
  figures.add("B", Fraction(1, 2).add(gap), is_estimated: true)
  expect figures.rounded().mapped().map(figure => "{figure.value}")
    == if gap.is_zero() { ["1", "0"] } else { ["0", "1"] }
}

expect Figures("old").rounded() == Figures("old")

type Quarters = Int where 1 <= it <= 12

test "rounding keeps the total and the marks, and moves nothing by a whole unit" (
  draws: List<Draw>,
  entries: List<Entry>,
  quarters: Quarters,
) {
  exact = Grid(draws).built("old", "new").apply(model.figures_of("old", entries))
  unit = Fraction(quarters, 4)
  rounded = exact.rounded(unit)
  expect model.shown_total(rounded) == model.shown_total(exact)
  expect rounded.rounded(unit) == rounded

  step = twelfths(unit)
  expect 2 * twelfths(rounded.rounding_difference()).abs() <= step

  (before, after) = (rows(exact), rows(rounded))
  expect after.map(row => row.label) == before.map(row => row.label)
  expect after.all(row => row.twelfths % step == 0)

  errors = List.filled_by(before.size, at => after[at].twelfths - before[at].twelfths)
  expect errors.all(error => error.abs() < step)

  // If two errors were more than a unit apart, moving one unit between them would be closer.
  for i, one in before {
    for j, other in before {
      if one.is_estimated() == other.is_estimated() { expect errors[i] - errors[j] <= step }
    }
  }
}

test "the largest remainders of each kind go up, and equal ones in the order that they're listed" (
  draws: [List<Draw>; 2],
  entries: List<Entry>,
  quarters: Quarters,
) {
  // Whole figures are added midway, so that both schemes leave amounts that often tie.
  var midway = Grid(draws[0]).built("v1", "v2").apply(model.figures_of("v1", entries)).rounded()
  for entry in entries {
    midway.add(entry.code.name, Fraction(entry.value), is_partial: entry.is_partial)
  }

  exact = Grid(draws[1]).built("v2", "v3").apply(midway)

  unit = Fraction(quarters, 4)
  (before, after, step) = (rows(exact), rows(exact.rounded(unit)), twelfths(unit))
  remainders = before.map(row => row.twelfths.floor_mod(step))
  queue = List.filled_by(before.size, at => at).sorted_by(at => -remainders[at])
  unmarked = queue.filter(at => not before[at].is_estimated())
  marked = queue.filter(at => before[at].is_estimated())
  all_units = (2 * remainders.sum() + step) / (2 * step)
  unmarked_units = (2 * unmarked.sum(at => remainders[at]) + step) / (2 * step)
  raised = unmarked[..unmarked_units] + marked[..all_units - unmarked_units]
  for at, row in before {
    floor = row.twelfths - remainders[at]
    expect after[at].twelfths == if raised.has(at) { floor + step } else { floor }
  }
}

data Row { label: (Text, Text, Bool, Bool), twelfths: Int }

fn Row.is_estimated(self) -> Bool { @label.2 }

fn rows(figures: Figures) -> List<Row> {
  mapped = figures.mapped().map(figure => Row {
    label: (figures.scheme, figure.category, figure.is_estimated, figure.is_partial),
    twelfths: twelfths(figure.value),
  })

  mapped + figures.unmapped().map(left => Row {
    label: (left.scheme, left.category, left.is_estimated, false),
    twelfths: twelfths(left.value),
  })
}

fn twelfths(value: Fraction) -> Int {
  value.mul(Fraction(12)).to_int() else panic("sixths and quarters are whole twelfths")
}
