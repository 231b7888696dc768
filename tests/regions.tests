import crosswalk { Crosswalk, Figures, Fraction, Link, Problem, Range, Region, RegionPart }
import ./town { between, census, wards }

fn whole(source: Str, count: Int) -> RegionPart {
  RegionPart { source, share: Fraction(1), amount: Fraction(count), range: between(count, count) }
}

fn missing(source: Str) -> RegionPart {
  RegionPart { source, share: Fraction(1), amount: none, range: none }
}

fn third_of_mill(range: Range) -> RegionPart {
  RegionPart { source: "Mill", share: Fraction(1, 3), amount: Fraction(100, 3), range }
}

test "a split inside a region adds no doubt, and a repeated name counts once" {
  expect wards().region(census(), ["North", "South", "North"]) == Region {
    value: Fraction(220),
    is_estimated: true,
    is_partial: false,
    range: between(220, 220),
    parts: [whole("Hill", 120), whole("Mill", 100)],
  }
}

test "the part with the widest range comes first, and ties go by name" {
  expect wards().region(census(), ["North", "Harbor"], Fraction(2)) == Region {
    value: Fraction(595, 3),
    is_estimated: true,
    is_partial: false,
    range: between(185, 215),
    parts: [third_of_mill(between(20, 50)), whole("Dock", 45), whole("Hill", 120)],
  }
}

test "a part with no figure has only its share, and makes the region partial" {
  expect wards().region(Figures.of("2010", [("Mill", 100)]), ["North", "Harbor"]) == Region {
    value: Fraction(100, 3),
    is_estimated: true,
    is_partial: true,
    range: between(0, 100),
    parts: [missing("Dock"), missing("Hill"), third_of_mill(between(0, 100))],
  }
}

test "a given estimate leaves its part and the region with no range" {
  expect wards().region(town.with_hill_estimated(), ["North"]) == Region {
    value: Fraction(460, 3),
    is_estimated: true,
    is_partial: false,
    range: none,
    parts: [RegionPart { ..whole("Hill", 120), range: none }, third_of_mill(between(0, 100))],
  }
}

fn nothing(is_partial: Bool) -> Region {
  Region { value: Fraction(0), is_estimated: false, is_partial, range: between(0, 0), parts: [] }
}

expect wards().region(census(), []) == nothing(is_partial: false)

test "a category that's wholly new is a partial region with no parts" {
  next = Crosswalk("2020", "2030", [Link("North", "North"), Link("Farm", "Fields")])
  expect wards().chain(next).region(census(), ["Fields"]) == nothing(is_partial: true)
}

test "a name that isn't a new category is refused, as are a wrong scheme and a factor below 1" {
  name = each("Nort", "Hill", "Isle")
  expect wards().region(census(), ["South", name, "Sud"]) fails Problem.unknown_target(name)
  expect wards().region(Figures("2020"), []) fails Problem.wrong_scheme("2010", "2020")
  expect wards().region(census(), [], Fraction(1, 2)) fails Problem.factor_below_one(Fraction(1, 2))
}

test "a share of 1 isn't certain if a share of 0 lies outside the region" {
  walk = Crosswalk("2010", "2020", [Link("Hill", "North"), Link("Park", "North")])
  back = walk.reversed(Figures.of("2010", [("Hill", 120), ("Park", 0)]))
  people = Figures.of("2020", [("North", 90)])
  expect back.region(people, [each("Hill", "Park")], Fraction(2)).range == between(0, 90)
  expect back.region(people, ["Hill", "Park"], Fraction(2)).range == between(90, 90)
}

test "a sum of rounded results can fall outside the region's rounded range" {
  half = Fraction(1, 2)
  walk = Crosswalk("old", "new", [
    Link("a", "w", half),
    Link("a", "x", half),
    Link("b", "y", half),
    Link("b", "z", half),
  ])

  given = Figures.of("old", [("a", 1), ("b", 1)])
  region = walk.region(given, ["w", "x"])
  expect region.value == Fraction(1) and region.range?.rounded() == between(1, 1)
  expect walk.apply(given).rounded().mapped().map(figure => "{figure.value}")
    == ["1", "1", "0", "0"]
}
