// Why a region's parts account for all that the given figures bring to it.

part of crosswalk

spec fn is_found(linked: Map<Text, Set<Text>>, source: Text, target: Text) -> Bool {
  linked.get(source) is some(found) and found.has(target)
}

proof fn shares_add_up(walk: Crosswalk, source: Text, targets: [Text], shares: [Fraction]) {
  (start, inside) = (Place.category(source), places_of(targets))

  require sums.is_distinct(targets), shares.size == targets.size
  require every at, share in shares { share.exact() == walk.weight(start, :category(targets[at])) }

  claim sum_over(shares, share => share.exact()) == walk.share_in(start, inside)
  claim is_share(walk.share_in(start, inside))

  sums.paired(shares, inside, share => share.exact(), end => walk.weight(start, end))
  share_by_places(walk, start, inside)
  share_and_rest(walk, start, inside)
}

proof fn share_by_places(walk: Crosswalk, start: Place, inside: [Place]) {
  require sums.is_distinct(inside)
  claim walk.share_in(start, inside) == sum_over(inside, end => walk.weight(start, end))

  sums.same_items(walk.ends(start), inside, end => if inside.has(end) {
    walk.weight(start, end)
  } else {
    zero()
  })

  sums.same_terms(
    inside,
    end => walk.weight(start, end),
    end => if inside.has(end) { walk.weight(start, end) } else { zero() },
  )
}

// The categories that a source doesn't lead to have no bearing on its part.
proof fn only_links_matter(
  walk: Crosswalk,
  source: Text,
  targets: [Text],
  names: [Text],
  factor: Fraction?,
) {
  (start, some_of, all) = (Place.category(source), places_of(targets), places_of(names))

  require targets.size > 0
  require every name: Text {
    targets.has(name) == (names.has(name) and walk.is_linked(source, name))
  }

  claim walk.leads_into(start, some_of) and walk.leads_into(start, all)
  claim walk.share_in(start, some_of) == walk.share_in(start, all)
  claim every side: Side {
    walk.share_bound(start, some_of, factor, side) == walk.share_bound(start, all, factor, side)
  }

  prove walk.is_linked(source, targets[0])
    and some_of.has(:category(targets[0]))
    and all.has(:category(targets[0]))
  prove every end in walk.ends(start) { some_of.has(end) == all.has(end) }
  prove walk.stays_in(start, some_of) == walk.stays_in(start, all)
  sums.same_terms(
    walk.ends(start),
    end => if some_of.has(end) { walk.weight(start, end) } else { zero() },
    end => if all.has(end) { walk.weight(start, end) } else { zero() },
  )
}

spec fn starts_of(parts: [RegionPart]) -> [Place] { parts.map(part => Place.category(part.source)) }

proof fn parts_are_starts(
  walk: Crosswalk,
  parts: [RegionPart],
  given: Tally,
  inside: [Place],
  factor: Fraction?,
) {
  require walk.are_parts(parts, given, inside, factor), every end in inside { end is :category(_) }
  claim sums.is_distinct(starts_of(parts))
  claim every start: Place {
    starts_of(parts).has(start) == walk.leads_into(start, inside)
  }
}

proof fn parts_add_up(
  walk: Crosswalk,
  parts: [RegionPart],
  given: Tally,
  inside: [Place],
  factor: Fraction?,
) {
  keys = given.amounts.keys()

  require walk.are_parts(parts, given, inside, factor), every end in inside { end is :category(_) }

  claim sum_over(parts, part => part.brings()) == walk.brought_into(given, inside)
  claim walk.takes_estimate(given, keys, inside)
    == any part in parts { part.amount is not none and part.range is none }
  claim every side: Side {
    if not walk.takes_estimate(given, keys, inside) {
      sum_over(parts, part => end_of(part.range, side))
        == walk.bound(given, keys, inside, factor, side)
    }
  } by {
    ends_add_up(walk, parts, given, inside, factor, side)
  }

  amounts_add_up(walk, parts, given, inside, factor)
}

proof fn amounts_add_up(
  walk: Crosswalk,
  parts: [RegionPart],
  given: Tally,
  inside: [Place],
  factor: Fraction?,
) {
  require walk.are_parts(parts, given, inside, factor), every end in inside { end is :category(_) }
  claim sum_over(parts, part => part.brings()) == walk.brought_into(given, inside)

  parts_are_starts(walk, parts, given, inside, factor)
  prove every start: Place {
    (given.has(start) and walk.leads_into(start, inside))
      or given.at(start).mul(walk.share_in(start, inside)) == zero()
  } by {
    rational.identities(given.at(start))
    rational.identities(walk.share_in(start, inside))
    if not walk.leads_into(start, inside) {
      sums.all_zero(walk.ends(start), end => if inside.has(end) {
        walk.weight(start, end)
      } else {
        zero()
      })
    }
  }

  sums.paired(
    parts,
    starts_of(parts),
    part => part.brings(),
    start => given.at(start).mul(walk.share_in(start, inside)),
  )
  sums.same_items(
    given.amounts.keys(),
    starts_of(parts),
    start => given.at(start).mul(walk.share_in(start, inside)),
  )
}

proof fn ends_add_up(
  walk: Crosswalk,
  parts: [RegionPart],
  given: Tally,
  inside: [Place],
  factor: Fraction?,
  side: Side,
) {
  keys = given.amounts.keys()

  require walk.are_parts(parts, given, inside, factor), every end in inside { end is :category(_) }
  require not walk.takes_estimate(given, keys, inside)

  claim sum_over(parts, part => end_of(part.range, side))
    == walk.bound(given, keys, inside, factor, side)

  parts_are_starts(walk, parts, given, inside, factor)
  prove every start: Place {
    (given.has(start) and walk.leads_into(start, inside))
      or walk.amount_bound(given.at(start), start, inside, factor, side) == zero()
  } by {
    rational.identities(given.at(start))
    rational.identities(walk.share_bound(start, inside, factor, side.for_share_of(given.at(start))))
  }

  sums.paired(
    parts,
    starts_of(parts),
    part => end_of(part.range, side),
    start => walk.amount_bound(given.at(start), start, inside, factor, side),
  )
  sums.same_items(
    keys,
    starts_of(parts),
    start => walk.amount_bound(given.at(start), start, inside, factor, side),
  )
}

proof fn parts_have_marks(
  walk: Crosswalk,
  parts: [RegionPart],
  given: Figures,
  names: [Text],
  factor: Fraction?,
) {
  inside = places_of(names)

  require walk.are_parts(parts, given.tally, inside, factor)

  claim (any part in parts { walk.is_estimate_from(:category(part.source), given.tally) })
    == any start in given.tally.amounts.keys() {
      walk.leads_into(start, inside) and walk.is_estimate_from(start, given.tally)
    }

  claim (any name in names { walk.lacks_part_of(name, given) })
    == ((any name in names { walk.gained_ground.has(name) })
      or any part in parts { not given.is_whole(part.source) })

  parts_are_starts(walk, parts, given.tally, inside, factor)
  prove every name in names {
    every source, row in walk.rows {
      if row.has(:category(name)) { walk.leads_into(:category(source), inside) }
    }
  } by {
    prove inside.has(:category(name))
  }
}

proof fn results_add_up(
  walk: Crosswalk,
  given: Tally,
  carried: Figures,
  names: [Text],
  distinct: [Text],
) {
  (starts, inside, ends) = (given.amounts.keys(), places_of(names), places_of(distinct))

  require sums.is_distinct(distinct), every name: Text { distinct.has(name) == names.has(name) }
  require every end: Place { carried.tally.at(end) == walk.restated(given, end) }

  claim walk.brought_into(given, inside) == carried.total_in(distinct)

  prove every start in starts {
    given.at(start).mul(walk.share_in(start, inside))
      == sum_over(ends, end => given.at(start).mul(walk.weight(start, end)))
  } by {
    sums.same_terms(
      walk.ends(start),
      end => if inside.has(end) { walk.weight(start, end) } else { zero() },
      end => if ends.has(end) { walk.weight(start, end) } else { zero() },
    )
    share_by_places(walk, start, ends)
    sums.scaled(
      ends,
      given.at(start),
      end => walk.weight(start, end),
      end => given.at(start).mul(walk.weight(start, end)),
    )
  }

  sums.by_rows_or_columns(
    starts,
    ends,
    (start, end) => given.at(start).mul(walk.weight(start, end)),
    start => given.at(start).mul(walk.share_in(start, inside)),
    end => carried.tally.at(end),
  )
  sums.paired(
    distinct,
    ends,
    name => carried.tally.at(:category(name)),
    end => carried.tally.at(end),
  )
}

proof fn results_have_marks(walk: Crosswalk, given: Figures, carried: Figures, names: [Text]) {
  inside = places_of(names)

  require walk.restates(given.tally, carried.tally), walk.marks_partial(given, carried)
  require every name in names { walk.has_target(name) }

  claim carried.has_estimate_in(names) == any start in given.tally.amounts.keys() {
    walk.leads_into(start, inside) and walk.is_estimate_from(start, given.tally)
  }

  claim carried.is_whole_in(names) == not any name in names { walk.lacks_part_of(name, given) }

  prove every name in names {
    inside.has(:category(name)) and carried.is_whole(name) == not walk.lacks_part_of(name, given)
  } by {
    when_whole(walk, given, carried, name)
  }

  prove every start in given.tally.amounts.keys() {
    if walk.leads_into(start, inside) and walk.is_estimate_from(start, given.tally) {
      carried.has_estimate_in(names)
    }
  }
}

proof fn closed_group_has_no_doubt(walk: Crosswalk, group: Group, given: Tally, factor: Fraction?) {
  (starts, inside) = (given.amounts.keys(), places_of(group.targets))

  require walk.is_closed(group), walk.covers_same_ground(group)

  claim walk.bound(given, starts, inside, factor, :low)
    == walk.bound(given, starts, inside, factor, :high)

  prove every start in starts {
    if walk.leads_into(start, inside) { walk.stays_in(start, inside) }
  } by {
    if start is :category(source) { prove group.sources.has(source) }
  }

  sums.same_terms(
    starts,
    start => walk.amount_bound(given.at(start), start, inside, factor, :low),
    start => walk.amount_bound(given.at(start), start, inside, factor, :high),
  )
}
