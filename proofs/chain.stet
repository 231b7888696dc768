// Why a chain equals its steps. Both add up figure times weight times weight over every path, one
// by where the path starts, and the other by where it is midway.

part of crosswalk

// The same figures, taken through a chain and through its steps.
spec data Routes {
  first: Crosswalk,
  next: Crosswalk,
  chained: Crosswalk,
  given: Tally,
  midway: Tally,
  stepped: Tally,
  direct: Tally,
}

spec fn Routes.are_followed(self) -> Bool {
  @chained.is_chain_of(@first, @next)
    and @chained.restates(@given, @direct)
    and @first.restates(@given, @midway)
    and @next.restates(@midway, @stepped)
}

spec fn Routes.flow(self, start: Place, middle: Place, end: Place) -> Rational {
  @given.at(start).mul(@first.weight(start, middle).mul(@next.weight(middle, end)))
}

proof fn routes_agree(routes: Routes) {
  require routes.are_followed()
  claim are_alike(routes.direct, routes.stepped)

  Routes { direct, stepped, .. } = routes
  prove every end: Place { direct.at(end) == stepped.at(end) } by { values_agree(routes, end) }
  prove every end: Place {
    direct.has(end) == stepped.has(end) and direct.is_marked(end) == stepped.is_marked(end)
  } by {
    marks_agree(routes, end)
  }
}

proof fn values_agree(routes: Routes, end: Place) {
  require routes.are_followed()
  claim routes.direct.at(end) == routes.stepped.at(end)

  Routes { next, chained, given, midway, .. } = routes
  (starts, middles) = (given.amounts.keys(), midway.amounts.keys())
  prove every start in starts {
    given.at(start).mul(chained.weight(start, end))
      == sum_over(middles, middle => routes.flow(start, middle, end))
  } by {
    flow_from(routes, start, end)
  }

  prove every middle in middles {
    midway.at(middle).mul(next.weight(middle, end))
      == sum_over(starts, start => routes.flow(start, middle, end))
  } by {
    flow_through(routes, middle, end)
  }

  sums.by_rows_or_columns(
    starts,
    middles,
    (start, middle) => routes.flow(start, middle, end),
    start => given.at(start).mul(chained.weight(start, end)),
    middle => midway.at(middle).mul(next.weight(middle, end)),
  )
}

proof fn flow_from(routes: Routes, start: Place, end: Place) {
  (first, next, middles) = (routes.first, routes.next, routes.midway.amounts.keys())

  require routes.are_followed(), routes.given.has(start)

  claim routes.given.at(start).mul(routes.chained.weight(start, end))
    == sum_over(middles, middle => routes.flow(start, middle, end))

  reaches_its_ends(first, routes.given, routes.midway, start)
  chained_weight(first, next, routes.chained, start, end)
  sums.same_items(
    first.ends(start),
    middles,
    middle => first.weight(start, middle).mul(next.weight(middle, end)),
  )
  sums.scaled(
    middles,
    routes.given.at(start),
    middle => first.weight(start, middle).mul(next.weight(middle, end)),
    middle => routes.flow(start, middle, end),
  )
}

proof fn flow_through(routes: Routes, middle: Place, end: Place) {
  (starts, onward) = (routes.given.amounts.keys(), routes.next.weight(middle, end))

  require routes.first.restates(routes.given, routes.midway)

  claim routes.midway.at(middle).mul(onward)
    == sum_over(starts, start => routes.flow(start, middle, end))

  Routes { first, given, midway, .. } = routes
  prove every start in starts {
    routes.flow(start, middle, end) == onward.mul(given.at(start).mul(first.weight(start, middle)))
  } by {
    rational.mul_is_associative(given.at(start), first.weight(start, middle), onward)
  }

  sums.scaled(
    starts,
    onward,
    start => given.at(start).mul(first.weight(start, middle)),
    start => routes.flow(start, middle, end),
  )
}

proof fn chained_weight(
  first: Crosswalk,
  next: Crosswalk,
  chained: Crosswalk,
  start: Place,
  end: Place,
) {
  require chained.is_chain_of(first, next)
  claim chained.weight(start, end) == sum_over(
    first.ends(start),
    middle => first.weight(start, middle).mul(next.weight(middle, end)),
  )

  rational.identities(chained.weight(start, end))
}

proof fn marks_agree(routes: Routes, end: Place) {
  require routes.are_followed()
  claim routes.direct.has(end) == routes.stepped.has(end)
  claim routes.direct.is_marked(end) == routes.stepped.is_marked(end)

  Routes { first, next, chained, given, midway, stepped, direct } = routes
  if direct.has(end) {
    start = cause_of(chained, given, direct, end)
    chained_paths(first, next, chained, start, end)
    prove every middle in first.ends(start) {
      if next.leads(middle, end) {
        stepped.has(end)
          and (stepped.is_marked(end)
            or not (first.splits(start) or given.is_marked(start) or next.splits(middle)))
      }
    } by {
      reaches_its_ends(next, midway, stepped, middle)
    }
  }

  if stepped.has(end) {
    middle = cause_of(next, midway, stepped, end)
    start = cause_of(first, given, midway, middle)
    chained_paths(first, next, chained, start, end)
    prove first.ends(start).has(middle)

    // So the chain has this path too, with any mark that it picks up.
    reaches_its_ends(chained, given, direct, start)
  }
}

// A figure that leads to this result, and accounts for its mark if it has one.
spec fn cause_of(walk: Crosswalk, given: Tally, carried: Tally, end: Place) -> Place {
  opaque

  require walk.restates(given, carried), carried.has(end)
  claim given.has(result) and walk.leads(result, end)
  claim if carried.is_marked(end) { given.is_marked(result) or walk.splits(result) }

  starts = given.amounts.keys()
  at = starts.find_where(start => {
    walk.leads(start, end)
      and (given.is_marked(start) or walk.splits(start) or not carried.is_marked(end))
  })

  starts[at else never]
}

proof fn reaches_its_ends(walk: Crosswalk, given: Tally, carried: Tally, start: Place) {
  require walk.restates(given, carried), given.has(start)
  claim every end: Place {
    if walk.leads(start, end) { carried.has(end) }
  }

  claim every end: Place {
    if walk.leads(start, end) and (given.is_marked(start) or walk.splits(start)) {
      carried.is_marked(end)
    }
  }
}

spec fn follows_paths(
  first: Crosswalk,
  next: Crosswalk,
  chained: Crosswalk,
  start: Place,
  end: Place,
) -> Bool {
  middles = first.ends(start)
  chained.leads(start, end) == (any middle in middles { next.leads(middle, end) })
    and (chained.leads(start, end) and chained.splits(start)) == any middle in middles {
      next.leads(middle, end) and (first.splits(start) or next.splits(middle))
    }
}

proof fn chained_paths(
  first: Crosswalk,
  next: Crosswalk,
  chained: Crosswalk,
  start: Place,
  end: Place,
) {
  require chained.is_chain_of(first, next)
  claim follows_paths(first, next, chained, start, end)

  if chained.row_at(start) is some(row) and row.has(end) {
    if chained.splits(start) {
      split_row_had_a_split(first, next, start, row, end)
    } else {
      whole_row_had_no_split(first, next, start, row, end)
    }
  }
}

proof fn split_row_had_a_split(
  first: Crosswalk,
  next: Crosswalk,
  start: Place,
  row: Row,
  end: Place,
) {
  require is_chained_row(first, next, start, row), row.has(end), row.is_split()
  claim any middle in first.ends(start) {
    next.leads(middle, end) and (first.splits(start) or next.splits(middle))
  }

  middle = first.ends(start)[0]
  if not first.splits(start) and not next.splits(middle) {
    prove first.ends(start) == [middle] and not first.rejoins(start, middle)
    prove next.ends(middle) == [end] and not next.rejoins(middle, end)
    prove not row.is_rejoined(end)
    prove every place, _ in row.shares { place == end }
  }
}

// Every path ends in the row's one place, so the pieces of any split would be joined again there.
proof fn whole_row_had_no_split(
  first: Crosswalk,
  next: Crosswalk,
  start: Place,
  row: Row,
  end: Place,
) {
  require is_chained_row(first, next, start, row), row.has(end), not row.is_split()
  claim not first.splits(start) and every middle in first.ends(start) { not next.splits(middle) }

  prove not row.is_rejoined(end) and every place: Place { row.has(place) == (place == end) }
  prove every middle in first.ends(start) {
    next.leads(middle, end) and not next.splits(middle)
  } by {
    has_one_end(next, middle, end)
  }

  middle = first.ends(start)[0]
  prove every other in first.ends(start) { other == middle }
}

proof fn has_one_end(walk: Crosswalk, start: Place, end: Place) {
  require every place in walk.ends(start) { place == end }
  claim walk.leads(start, end) and walk.splits(start) == walk.rejoins(start, end)

  prove walk.ends(start).size == 1
}

// Whether pieces of `own` that were at `middles` meet at `end`, or had met on the way.
spec fn Crosswalk.joins_again(self, own: Row, middles: [Place], end: Place) -> Bool {
  any middle in middles {
    @leads(middle, end)
      and (own.is_rejoined(middle)
        or @rejoins(middle, end)
        or any other in middles { other != middle and @leads(other, end) })
  }
}

spec fn piled_share(piles: Piles<Share>, end: Place) -> Rational {
  sum_over(piles.at(end), piece => piece.value.exact())
}

spec fn has_rejoined(piles: Piles<Share>, end: Place) -> Bool {
  piles.at(end).size > 1 or any piece in piles.at(end) { piece.is_rejoined }
}

// `is_chained_row`, for the shares at `middles`, before their pieces have been added up.
spec fn Crosswalk.piles_up_shares(self, own: Row, middles: [Place], piles: Piles<Share>) -> Bool {
  every end: Place {
    piled_share(piles, end) == sum_over(middles, middle => own.at(middle).mul(@weight(middle, end)))
      and piles.has(end) == (any middle in middles { @leads(middle, end) })
      and has_rejoined(piles, end) == @joins_again(own, middles, end)
  }
}

// What one more piece does to the pile at `end`, apart from its value.
spec fn follows(
  before: Piles<Share>,
  after: Piles<Share>,
  end: Place,
  arrives: Bool,
  is_rejoined: Bool,
) -> Bool {
  after.has(end) == (before.has(end) or arrives)
    and has_rejoined(after, end)
      == (has_rejoined(before, end) or (arrives and (is_rejoined or before.has(end))))
}

proof fn one_more_piece(walk: Crosswalk, own: Row, at: Int) {
  middles = own.shares.keys()

  require 0 <= at < middles.size

  claim every end: Place {
    is_reached = any each in middles[..at] { walk.leads(each, end) }
    is_rejoined = own.is_rejoined(middles[at]) or walk.rejoins(middles[at], end)
    walk.joins_again(own, middles[..at + 1], end)
      == (walk.joins_again(own, middles[..at], end)
        or (walk.leads(middles[at], end) and (is_rejoined or is_reached)))
  }
}

proof fn carried_shares_are_chained(
  first: Crosswalk,
  next: Crosswalk,
  source: Text,
  piles: Piles<Share>,
  row: Row,
) {
  start = Place.category(source)

  require first.rows.has(source)
  require next.piles_up_shares(first.rows[source], first.rows[source].shares.keys(), piles)
  require every end: Place {
    row.at(end) == piled_share(piles, end)
      and row.has(end) == piles.has(end)
      and row.is_rejoined(end) == has_rejoined(piles, end)
  }

  claim is_chained_row(first, next, start, row)

  own = first.rows[source]
  prove first.ends(start) == own.shares.keys()
  prove every end: Place {
    row.at(end) == sum_over(
      first.ends(start),
      middle => first.weight(start, middle).mul(next.weight(middle, end)),
    )
  } by {
    sums.same_terms(
      first.ends(start),
      middle => own.at(middle).mul(next.weight(middle, end)),
      middle => first.weight(start, middle).mul(next.weight(middle, end)),
    )
  }
}

proof fn chained_row_is_whole(first: Crosswalk, next: Crosswalk, start: Place, row: Row) {
  middles = first.ends(start)

  require is_chained_row(first, next, start, row)

  claim row.sum() == one() by {
    weights_are_split(first, start)
    prove every middle in middles {
      every end: Place {
        if next.leads(middle, end) { row.has(end) }
      }
    }

    carrying_keeps_total(
      next,
      middles,
      middle => first.weight(start, middle),
      row.shares.keys(),
      end => row.at(end),
    )
  }

  claim every end: Place { not row.at(end).is_negative() } by {
    weights_are_split(first, start)
    carrying_keeps_signs(next, middles, middle => first.weight(start, middle), end)
  }
}
