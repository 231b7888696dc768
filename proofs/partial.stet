// Why a chain marks the same results as partial that its steps do, and what a whole result means.

part of crosswalk

proof fn listed_targets_are_reached(walk: Crosswalk) {
  claim every name: Text { walk.sources_by_target.has(name) == walk.reaches(name) }

  prove every name, listed in walk.sources_by_target { walk.reaches(name) } by {
    prove is_listed(walk.sources_by_target, listed[0], name)
  }
}

// A result is there and whole just if some link reaches it, and no part of it is lacking.
proof fn when_whole(walk: Crosswalk, given: Figures, carried: Figures, target: Text) {
  require walk.restates(given.tally, carried.tally), walk.marks_partial(given, carried)
  claim carried.is_whole(target) == (walk.reaches(target) and not walk.lacks_part_of(target, given))

  if not carried.tally.has(:category(target)) {
    prove every source, row in walk.rows {
      if row.has(:category(target)) { not given.tally.has(:category(source)) }
    } by {
      if given.tally.has(:category(source)) {
        reaches_its_ends(walk, given.tally, carried.tally, :category(source))
      }
    }
  }
}

proof fn chained_link(
  first: Crosswalk,
  next: Crosswalk,
  chained: Crosswalk,
  source: Text,
  target: Text,
) {
  require chained.is_chain_of(first, next)
  claim chained.is_linked(source, target) == any middle, row in next.rows {
    row.has(:category(target)) and first.is_linked(source, middle)
  }

  chained_paths(first, next, chained, :category(source), :category(target))
  prove every middle, row in next.rows {
    if row.has(:category(target)) and first.is_linked(source, middle) {
      chained.is_linked(source, target)
    }
  } by {
    prove next.leads(:category(middle), :category(target))
  }
}

proof fn gaps_agree(
  first: Crosswalk,
  next: Crosswalk,
  chained: Crosswalk,
  given: Figures,
  midway: Figures,
  target: Text,
) {
  require chained.is_chain_of(first, next),
    chained.gained_ground.has(target) == gains_ground(first, next, target)
  require first.restates(given.tally, midway.tally), first.marks_partial(given, midway)
  claim chained.lacks_part_of(target, given) == next.lacks_part_of(target, midway)

  if chained.lacks_part_of(target, given) {
    prove every middle, row in next.rows {
      if row.has(:category(target)) and not next.lacks_part_of(target, midway) {
        first.reaches(middle) and not first.lacks_part_of(middle, given)
      }
    } by {
      when_whole(first, given, midway, middle)
    }

    prove every source, row in chained.rows {
      if row.has(:category(target)) and not next.lacks_part_of(target, midway) {
        given.is_whole(source)
      }
    } by {
      chained_link(first, next, chained, source, target)
    }
  } else {
    prove every middle, row in next.rows {
      if row.has(:category(target)) { midway.is_whole(middle) }
    } by {
      prove every source, earlier in first.rows {
        if earlier.has(:category(middle)) { given.is_whole(source) }
      } by {
        chained_link(first, next, chained, source, target)
      }

      // Nor did it gain ground, or the chain would have.
      when_whole(first, given, midway, middle)
    }
  }
}

proof fn whole_result_lost_nothing(
  walk: Crosswalk,
  back: Crosswalk,
  base: Tally,
  carried: Figures,
  returned: Figures,
  source: Text,
) {
  require back.is_reverse_of(walk, base), returned.is_whole(source)
  require back.restates(carried.tally, returned.tally), back.marks_partial(carried, returned)
  claim not walk.loses(source)

  when_whole(back, carried, returned, source)
  prove every target, row in back.rows {
    if row.has(:category(source)) { walk.is_linked(source, target) }
  }
}

proof fn same_figures_same_result(
  walk: Crosswalk,
  given: Figures,
  completed: Figures,
  target: Text,
) {
  require not walk.lacks_part_of(target, given), completes(completed, given)
  claim walk.restated(completed.tally, :category(target))
    == walk.restated(given.tally, :category(target))

  sources = walk.rows.keys()
  prove every source in sources {
    walk.moved(completed.tally, source, target) == walk.moved(given.tally, source, target)
  } by {
    rational.identities(completed.tally.at(:category(source)))
    rational.identities(given.tally.at(:category(source)))
  }

  comes_from(walk, sources, given.tally, target)
  comes_from(walk, sources, completed.tally, target)
  sums.same_terms(
    sources,
    source => walk.moved(completed.tally, source, target),
    source => walk.moved(given.tally, source, target),
  )
}
