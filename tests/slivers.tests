import crosswalk { Crosswalk, Figures, Fraction, Link, Problem }
import ./town { between }

fn overlaid() -> Crosswalk {
  Crosswalk("2010", "2020", [
    Link("Hill", "North", Fraction(199, 200)),
    Link("Hill", "Harbor", Fraction(1, 200)),
    Link("Mill", "North", Fraction(33, 100)),
    Link("Mill", "South", Fraction(66, 100)),
    Link("Mill", "Harbor", Fraction(1, 100)),
    Link("Dock", "Harbor"),
  ])
}

fn cleaned() -> Crosswalk { overlaid().without_slivers(Fraction(1, 50)) }

fn overlaid_census() -> Figures {
  Figures.of("2010", [("Hill", 200), ("Mill", 100), ("Dock", 45), ("Isle", 7)])
}

fn to_city() -> Crosswalk {
  Crosswalk("2020", "2030", [Link("North", "City"), Link("South", "City"), Link("Harbor", "Port")])
}

fn mapped_lines(figures: Figures) -> List<Text> { figures.mapped().map(figure => "{figure}") }

test "a sliver's share goes to the remaining links, and it no longer splits or joins" {
  uncleaned = overlaid()
  walk = uncleaned.without_slivers(Fraction(1, 50))
  expect walk.from == "2010" and walk.to == "2020"
  expect mapped_lines(walk.shares("Hill")) == ["North: 1"]
  expect mapped_lines(walk.shares("Mill")) == ["North: 1/3 (estimated)", "South: 2/3 (estimated)"]
  expect "{walk.apply(overlaid_census())}" == """
    Harbor: 45
    North: 700/3 (estimated)
    South: 200/3 (estimated)
    unmapped from Isle in 2010: 7
    """

  expect walk.groups().comparable.map(group => "{group}")
    == ["[Dock] -> [Harbor]", "[Hill, Mill] -> [North, South]"]

  expect uncleaned.groups().comparable.size == 1
  expect mapped_lines(uncleaned.apply(overlaid_census()))[0] == "Harbor: 47 (estimated)"
}

test "a link that's exactly at the limit stays" {
  expect mapped_lines(overlaid().without_slivers(Fraction(1, 100)).apply(overlaid_census()))
    == ["Harbor: 46 (estimated)", "North: 233 (estimated)", "South: 66 (estimated)"]

  limit = each(Fraction(1, 200), Fraction(0))
  expect overlaid().without_slivers(limit).apply(overlaid_census())
    == overlaid().apply(overlaid_census())
}

test "the limit can be up to 1/2" {
  expect mapped_lines(overlaid().without_slivers(Fraction(1, 2)).apply(overlaid_census()))
    == ["Harbor: 45", "North: 200", "South: 100"]

  limit = each(Fraction(-1, 100), Fraction(3, 5), Fraction(501, 1000))
  expect overlaid().without_slivers(limit) fails Problem.limit_out_of_range(limit)
}

test "a sliver no longer widens a range" {
  expect "{cleaned().ranges(overlaid_census()).mapped()[0]}" == "Harbor: 45, from 45 to 45"
  expect overlaid().ranges(overlaid_census()).get("Harbor")?.range == between(45, 345)
}

test "a sliver no longer makes a result partial" {
  dock = Figures.of("2010", [("Dock", 45)])
  expect "{cleaned().apply(dock)}" == "Harbor: 45"
  expect "{overlaid().apply(dock)}" == "Harbor: 45 (partial)"
}

test "a split that isn't a sliver is remembered, whether the chain comes after or before" {
  walk =
    each(cleaned().chain(to_city()), overlaid().chain(to_city()).without_slivers(Fraction(1, 50)))
  expect mapped_lines(walk.apply(overlaid_census())) == ["City: 300 (estimated)", "Port: 45"]
  expect mapped_lines(walk.shares("Mill")) == ["City: 1 (estimated)"]
  expect mapped_lines(walk.shares("Hill")) == ["City: 1"]
}

test "a longer chain remembers a split that isn't a sliver, wherever it was joined again" {
  middle = overlaid().chain(to_city())
  before = Crosswalk("2000", "2010", middle.sources().map(name => Link(name, name)))
  after = Crosswalk("2030", "2040", middle.targets().map(name => Link(name, name)))
  walk = each(before.chain(middle), middle.chain(after)).without_slivers(Fraction(1, 50))
  expect mapped_lines(walk.shares("Mill")) == ["City: 1 (estimated)"]
  expect mapped_lines(walk.shares("Hill")) == ["City: 1"]
}

test "an unmapped part takes none of a sliver's share, and isn't a sliver" {
  walk = Crosswalk("2000", "2010", [
    Link("Moor", "West", Fraction(3, 4)),
    Link("Moor", "East", Fraction(1, 200)),
    Link("Fen", "East"),
    Link("Heath", "Down", Fraction(199, 200)),
  ])

  given = Figures.of("2000", [("Moor", 200), ("Fen", 30), ("Heath", 400)])
  expect "{walk.without_slivers(Fraction(1, 100)).apply(given)}" == """
    Down: 398 (estimated)
    East: 30
    West: 151 (estimated)
    unmapped from Heath in 2000: 2 (estimated)
    unmapped from Moor in 2000: 49 (estimated)
    """
}

test "a village that was cut from a large district stays" {
  overlaps = Crosswalk.normalized("old", "new", [
    Link("County", "Rest", Fraction(1980)),
    Link("County", "Village", Fraction(10)),
    Link("County", "City", Fraction(10)),
    Link("Town", "City", Fraction(5)),
  ])

  walk = overlaps.without_slivers(Fraction(1, 100))
  expect mapped_lines(walk.shares("County"))
    == ["Rest: 198/199 (estimated)", "Village: 1/199 (estimated)"]
  expect mapped_lines(walk.apply(Figures.of("old", [("County", 1990), ("Town", 500)])))
    == ["City: 500", "Rest: 1980 (estimated)", "Village: 10 (estimated)"]
}

test "a blend is judged by its own shares" {
  (half, dock) = (Fraction(1, 2), Link("Dock", "Harbor"))
  halved = Crosswalk("old", "new", [Link("Mill", "North", half), Link("Mill", "South", half), dock])
  moved = Crosswalk("old", "new", [Link("Mill", "Harbor"), dock])
  blended = Crosswalk.blend([(halved, Fraction(199, 200)), (moved, Fraction(1, 200))])
  given = Figures.of("old", [("Mill", 100), ("Dock", 45)])
  expect mapped_lines(blended.without_slivers(Fraction(1, 100)).apply(given))
    == ["Harbor: 45", "North: 50 (estimated)", "South: 50 (estimated)"]
}

test "a blend remembers a split that isn't a sliver" {
  walk = overlaid().chain(to_city())
  blended = Crosswalk.blend([(walk, Fraction(1, 2)), (walk, Fraction(1, 2))])
  expect mapped_lines(blended.without_slivers(Fraction(1, 50)).shares("Mill"))
    == ["City: 1 (estimated)"]
  expect mapped_lines(blended.without_slivers(Fraction(1, 50)).shares("Hill")) == ["City: 1"]
}

test "a category is left as it is if its slivers have no link to go to" {
  third = Fraction(1, 3)
  targets = each(1..=3)
  walk = Crosswalk(
    "old",
    "new",
    ["x", "y", "z"].map(name => Link(name, name))
      + ["x", "y", "z"][..targets].map(name => Link("a", name, third)),
  )

  expect walk.without_slivers(Fraction(1, 2)).shares("a") == walk.shares("a")
}

test "a village doesn't take the whole of a district that was cut into many pieces" {
  var links: List<Link> = [Link("District", "Village", Fraction(1, 60))]
  for piece in 1..60 {
    links.push(Link("District", "Town {piece}", Fraction(1, 60)))
    links.push(Link("Neighbor {piece}", "Town {piece}"))
  }

  walk = Crosswalk("old", "new", links).without_slivers(Fraction(1, 50))
  village = walk.ranges(Figures.of("old", [("District", 6000)])).get("Village")
  expect village is some(found) and "{found}" == "Village: 100 (estimated), from 0 to 6000"
}

// District gives `part` to North and to South, and the rest to `rest`.
fn district(part: Fraction, rest: Str) -> Crosswalk {
  Crosswalk("old", "new", [
    Link("District", "North", part),
    Link("District", "South", part),
    Link("District", rest, Fraction(1).sub(part).sub(part)),
    Link("Hill", "North"),
    Link("Mill", "South"),
  ])
}

fn district_census() -> Figures {
  Figures.of("old", [("District", 900), ("Hill", 10), ("Mill", 20)])
}

test "slivers that come to more than the remaining links stay, and count like any other link" {
  walk = district(Fraction(1, 3), "Village").without_slivers(Fraction(1, 2))
  expect mapped_lines(walk.apply(district_census()))
    == ["North: 310 (estimated)", "South: 320 (estimated)", "Village: 300 (estimated)"]
  expect walk.groups().comparable.size == 1
}

test "slivers that come to the same as the remaining links are dropped" {
  walk = district(Fraction(1, 4), "Rest").without_slivers(Fraction(1, 3))
  expect mapped_lines(walk.apply(district_census())) == ["North: 10", "Rest: 900", "South: 20"]
}

test "an unmapped part doesn't count as a remaining link" {
  walk = Crosswalk("2000", "2010", [
    Link("Moor", "East", Fraction(9, 1000)),
    Link("Moor", "Village", Fraction(1, 1000)),
    Link("Fen", "East"),
    Link("Hill", "North", Fraction(199, 200)),
    Link("Hill", "East", Fraction(1, 200)),
  ]).without_slivers(Fraction(1, 100))

  expect "{walk.apply(Figures.of("2000", [("Moor", 10_000), ("Fen", 30), ("Hill", 200)]))}" == """
    East: 120 (estimated)
    North: 200
    Village: 10 (estimated)
    unmapped from Moor in 2000: 9900 (estimated)
    """

  expect walk.groups().comparable.map(group => "{group}") == ["[Hill] -> [North]"]
  expect walk.groups().incomplete.map(group => "{group}") == ["[Fen, Moor] -> [East, Village]"]
}

test "an unmapped part doesn't count as a sliver" {
  walk = Crosswalk("old", "new", [
    Link("Moor", "East", Fraction(1, 1000)),
    Link("Moor", "Village", Fraction(1, 1000)),
    Link("Fen", "East"),
  ])

  expect mapped_lines(walk.without_slivers(Fraction(1, 100)).shares("Moor"))
    == ["Village: 1/500 (estimated)"]
}

test "a share of 0 is a sliver, unless the limit is 0 or it may be a village" {
  back = town.wards().reversed(Figures.of("2010", [("Hill", 120), ("Mill", 0)]))
  expect mapped_lines(back.without_slivers(Fraction(1, 100)).shares("North")) == ["Hill: 1"]
  expect back.without_slivers(Fraction(0)).shares("North") == back.shares("North")

  empty = town.wards().reversed(Figures.of("2010", [("Hill", 0), ("Mill", 0)]))
  expect "{empty.without_slivers(Fraction(1, 100)).shares("North")}" == """
    Hill: 0 (estimated)
    unmapped from North in 2020: 1 (estimated)
    """
}

test "annexed ground still makes a result partial" {
  next =
    Crosswalk("2020", "2030", [Link("North", "City"), Link("Farm", "City"), Link("Sea", "Bay")])
  walk = town.wards().chain(next).without_slivers(Fraction(1, 50))
  expect walk.targets() == ["Bay", "City"]
  expect mapped_lines(walk.apply(overlaid_census())) == ["City: 700/3 (estimated, partial)"]
}
