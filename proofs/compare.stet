// Why a comparison adds up, and why restating doesn't change a comparable group's total.

part of crosswalk

proof fn sides_add_up(
  walk: Crosswalk,
  all: Groups,
  before: Figures,
  after: Figures,
  comparison: Comparison,
) {
  require walk.has_groups(all), comparison.is_by(all.comparable, before, after)
  claim comparison.adds_up_to(before, after)

  groups = all.comparable
  side_adds_up(groups, group => group.sources, before, comparison.left_out_before)
  sums.paired(
    comparison.groups,
    groups,
    totals => totals.before.exact(),
    group => before.total_in(group.sources),
  )
  side_adds_up(groups, group => group.targets, after, comparison.left_out_after)
  sums.paired(
    comparison.groups,
    groups,
    totals => totals.after.exact(),
    group => after.total_in(group.targets),
  )
}

proof fn side_adds_up(
  groups: [Group],
  side: fn(Group) -> List<Text>,
  whole: Figures,
  rest: Figures,
) {
  require are_disjoint(groups, side), rest.is_rest_of(whole, groups.flat_map(side))
  claim sum_over(groups, group => whole.total_in(side(group))).add(rest.tally.sum())
    == whole.tally.sum()

  flattened(groups, side, whole)
  rest_adds_up(groups.flat_map(side), whole, rest)
}

spec fn are_disjoint(groups: [Group], side: fn(Group) -> List<Text>) -> Bool {
  every i, group in groups {
    sums.is_distinct(side(group)) and every j in 0..i {
      every name in side(group) { not side(groups[j]).has(name) }
    }
  }
}

proof fn flattened(groups: [Group], side: fn(Group) -> List<Text>, whole: Figures) {
  require are_disjoint(groups, side)
  claim sums.is_distinct(groups.flat_map(side))
  claim whole.total_in(groups.flat_map(side))
    == sum_over(groups, group => whole.total_in(side(group)))

  if groups.size > 0 {
    (earlier, last) = (groups[..groups.size - 1], groups[groups.size - 1])
    flattened(earlier, side, whole)
    prove every name in side(last) { not earlier.flat_map(side).has(name) }
    sums.joined(earlier.flat_map(side), side(last), name => whole.tally.at(:category(name)))
  }
}

proof fn rest_adds_up(names: [Text], whole: Figures, rest: Figures) {
  require sums.is_distinct(names), rest.is_rest_of(whole, names)
  claim whole.total_in(names).add(rest.tally.sum()) == whole.tally.sum()

  (taken, left) = (places_of(names), rest.tally.amounts.keys())
  sums.paired(names, taken, name => whole.tally.at(:category(name)), place => whole.tally.at(place))
  prove every place in left {
    not taken.has(place) and rest.tally.at(place) == whole.tally.at(place)
  }

  sums.same_terms(left, place => rest.tally.at(place), place => whole.tally.at(place))
  sums.joined(taken, left, place => whole.tally.at(place))
  prove every place in whole.tally.amounts.keys() { taken.has(place) or left.has(place) }
  sums.same_items(whole.tally.amounts.keys(), taken + left, place => whole.tally.at(place))
}

proof fn closed_group_keeps_total(walk: Crosswalk, group: Group, given: Figures, carried: Figures) {
  require walk.knows_all(group), walk.is_closed(group), walk.covers_same_ground(group)
  require every end: Place { carried.tally.at(end) == walk.restated(given.tally, end) }
  claim carried.total_in(group.targets) == given.total_in(group.sources)

  prove every source in group.sources {
    given.tally.at(:category(source))
      == sum_over(group.targets, target => walk.moved(given.tally, source, target))
  } by {
    goes_to(walk, group.targets, given.tally, source)
  }

  prove every target in group.targets {
    carried.tally.at(:category(target))
      == sum_over(group.sources, source => walk.moved(given.tally, source, target))
  } by {
    comes_from(walk, group.sources, given.tally, target)
  }

  sums.by_rows_or_columns(
    group.sources,
    group.targets,
    (source, target) => walk.moved(given.tally, source, target),
    source => given.tally.at(:category(source)),
    target => carried.tally.at(:category(target)),
  )
}

proof fn goes_to(walk: Crosswalk, targets: [Text], given: Tally, source: Text) {
  require sums.is_distinct(targets), not walk.loses(source)
  require every target: Text {
    if walk.is_linked(source, target) { targets.has(target) }
  }

  claim given.at(:category(source))
    == sum_over(targets, target => walk.moved(given, source, target))

  (row, ends) = (walk.rows[source], places_of(targets))
  prove every end in row.shares.keys() {
    end is :category(target) and walk.is_linked(source, target) and ends.has(end)
  }

  sums.same_items(row.shares.keys(), ends, end => row.at(end))
  sums.paired(targets, ends, target => row.at(:category(target)), end => row.at(end))
  sums.scaled(
    targets,
    given.at(:category(source)),
    target => row.at(:category(target)),
    target => walk.moved(given, source, target),
  )
  rational.identities(given.at(:category(source)))
}

proof fn comes_from(walk: Crosswalk, sources: [Text], given: Tally, target: Text) {
  end = Place.category(target)

  require sums.is_distinct(sources)
  require every source: Text {
    if walk.is_linked(source, target) { sources.has(source) }
  }

  claim walk.restated(given, end) == sum_over(sources, source => walk.moved(given, source, target))

  starts = places_of(sources)
  restated_from(walk, starts, given, end)
  sums.paired(
    sources,
    starts,
    source => walk.moved(given, source, target),
    start => given.at(start).mul(walk.weight(start, end)),
  )
}

// A result can be added up over any places that include all those which lead to it.
proof fn restated_from(walk: Crosswalk, starts: [Place], given: Tally, end: Place) {
  require sums.is_distinct(starts),
    every start: Place {
      if walk.leads(start, end) { starts.has(start) }
    }

  claim walk.restated(given, end)
    == sum_over(starts, start => given.at(start).mul(walk.weight(start, end)))

  prove every start: Place {
    (given.has(start) and walk.leads(start, end))
      or given.at(start).mul(walk.weight(start, end)) == zero()
  } by {
    rational.identities(given.at(start))
    rational.identities(walk.weight(start, end))
  }

  sums.same_items(
    given.amounts.keys(),
    starts,
    start => given.at(start).mul(walk.weight(start, end)),
  )
}
