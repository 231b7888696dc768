import crosswalk { Crosswalk, Figures, Fraction, Group, Link }
import ./model { Code, Draw, Grid, names }

test "groups take in both splits and merges" {
  walk = Crosswalk("2010", "2020", [
    Link("Mill", "South", Fraction(2, 3)),
    Link("Mill", "North", Fraction(1, 3)),
    Link("Hill", "North"),
    Link("Dock", "Harbor"),
    Link("Moor", "West", Fraction(3, 4)),
    Link("Isle", "West", Fraction(0)),
  ])

  groups = walk.groups()
  expect group_lines(groups.comparable) == ["[Dock] -> [Harbor]", "[Hill, Mill] -> [North, South]"]
  expect group_lines(groups.incomplete) == ["[Isle] -> []", "[Moor] -> [West]"]
}

test "a code that's reused doesn't join two groups" {
  swapped = Crosswalk("old", "new", [Link("a", "b"), Link("b", "a")])
  expect group_lines(swapped.groups().comparable) == ["[a] -> [b]", "[b] -> [a]"]
}

// Farm is annexed in v2, and joins Town in v3.
fn with_annexed_farm() -> Crosswalk {
  first = Crosswalk("v1", "v2", [Link("Town", "Town"), Link("Port", "Port")])
  first.chain(Crosswalk("v2", "v3", [
    Link("Town", "City"),
    Link("Farm", "City"),
    Link("Port", "Port"),
  ]))
}

test "a group that gained land midway isn't comparable, whatever is done next" {
  unchanged = [Link("Town", "Town"), Link("City", "City"), Link("Port", "Port")]
  direct = Crosswalk("v1", "v3", [Link("Town", "City"), Link("Port", "Port")])
  walk = each(
    with_annexed_farm(),
    with_annexed_farm().chain(Crosswalk("v3", "v4", unchanged)),
    Crosswalk("v0", "v1", unchanged).chain(with_annexed_farm()),
    Crosswalk.blend([(direct, Fraction(1, 2)), (with_annexed_farm(), Fraction(1, 2))]),
    with_annexed_farm().reversed(Figures("v1")).reversed(Figures("v3")),
  )

  expect group_lines(walk.groups().comparable) == ["[Port] -> [Port]"]
  expect group_lines(walk.groups().incomplete).has("[Town] -> [City]")
}

test "going back from a category that gained land is an estimate" {
  shares = with_annexed_farm().reversed(Figures("v1")).shares("City")
  expect "{shares}" == "Town: 1 (estimated)\nunmapped from City in v3: 0 (estimated)"
}

test "a category that's wholly new has a group of its own, in both directions" {
  walk = Crosswalk("v1", "v2", []).chain(Crosswalk("v2", "v3", [Link("Farm", "Farm")]))
  expect group_lines(walk.groups().incomplete) == ["[] -> [Farm]"]

  back = walk.reversed(Figures("v1"))
  expect group_lines(back.groups().incomplete) == ["[Farm] -> []"]
  expect "{back.shares("Farm")}" == "unmapped from Farm in v3: 1"
  expect back.reversed(Figures("v3")).groups() == walk.groups()
}

test "reversing doesn't change which groups are comparable" (draws: [List<Draw>; 2]) {
  walk = Grid(draws[0]).built("v1", "v2").chain(Grid(draws[1]).built("v2", "v3"))
  backward = walk.reversed(model.base_of("v1", [1, 2, 3, 4])).groups().comparable
  turned = backward.map(group => Group { sources: group.targets, targets: group.sources })
  expect group_lines(turned).sorted() == group_lines(walk.groups().comparable).sorted()
}

test "the groups are the smallest that a search of every set finds" (draws: List<Draw>) {
  grid = Grid(draws)
  var matching = List<(List<Code>, List<Code>)>()
  for sources in subsets() {
    targets = Code.all.filter(target => sources.any(source => grid.at(source, target) > 0))
    if always_match(grid, sources, targets) { matching.push((sources, targets)) }
  }

  var expected = List<Group>()
  for (sources, targets) in matching {
    inside = matching.count(((others, _)) => others.all(other => sources.has(other)))
    if inside == 1 {
      expected.push(Group { sources: names(sources), targets: names(targets) })
    }
  }

  walk = grid.built("old", "new")
  groups = walk.groups()
  expect groups.comparable == expected.sorted_by(group => group.sources[0][..])

  both = groups.comparable + groups.incomplete
  expect both.flat_map(group => group.sources).sorted() == walk.sources()
  expect both.flat_map(group => group.targets).sorted() == walk.targets()
}

// The targets get all of each of these sources, and nothing of any other.
fn always_match(grid: Grid, sources: [Code], targets: [Code]) -> Bool {
  Code.all.all(source => {
    targets.sum(target => grid.at(source, target)) == if sources.has(source) { 6 } else { 0 }
  })
}

fn subsets() -> List<List<Code>> {
  List.filled_by(15, at => Code.all.filter(code => ((at + 1) >> Int(code)) % 2 == 1))
}

fn group_lines(groups: [Group]) -> List<Text> { groups.map(group => "{group}") }
