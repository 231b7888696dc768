// What follows from the claims of single calls. This file is only here for its proofs.

part of crosswalk

// A chained crosswalk gives the same values, marks and unmapped amounts as its steps in turn.
internal fn chained_and_in_turn(
  first: Crosswalk,
  next: Crosswalk,
  given: Figures,
) -> (Figures, Figures) {
  claim succeeds == (given.scheme == first.from and first.to == next.from)
  claim if succeeds {
    result.0.scheme == result.1.scheme and are_alike(result.0.tally, result.1.tally)
  }

  claim if succeeds {
    every name: Text { result.0.partial.has(name) == result.1.partial.has(name) }
  }

  chained = first.chain(next)
  direct = chained.apply(given)
  midway = first.apply(given)
  stepped = next.apply(midway)
  proof routes_agree(Routes {
    first,
    next,
    chained,
    given: given.tally,
    midway: midway.tally,
    stepped: stepped.tally,
    direct: direct.tally,
  })

  prove every name: Text { direct.partial.has(name) == stepped.partial.has(name) } by {
    gaps_agree(first, next, chained, given, midway, name)
  }

  (direct, stepped)
}

spec fn are_alike(a: Tally, b: Tally) -> Bool {
  every place: Place {
    a.has(place) == b.has(place)
      and a.at(place) == b.at(place)
      and a.is_marked(place) == b.is_marked(place)
  }
}

// A blend gives the weighted average of what its crosswalks give.
internal fn through_blend(parts: [(Crosswalk, Fraction)], given: Figures) -> Figures {
  claim succeeds == (can_blend(parts) and every (walk, _) in parts { walk.from == given.scheme })
  claim if succeeds {
    every end: Place {
      result.tally.at(end)
        == sum_over(parts, ((walk, weight)) => weight.exact().mul(walk.restated(given.tally, end)))
    }
  }

  blended = Crosswalk.blend(parts)
  prove every end: Place {
    blended.restated(given.tally, end)
      == sum_over(parts, ((walk, weight)) => weight.exact().mul(walk.restated(given.tally, end)))
  } by {
    blend_averages(blended, parts, given.tally, end)
  }

  blended.apply(given)
}

// A blend splits a category exactly if one of its crosswalks does, or they send it to different
// places.
internal proof fn blend_is_split(blended: Crosswalk, parts: [(Crosswalk, Fraction)], source: Text) {
  start = Place.category(source)

  require blended.is_blend_of(parts), blended.rows.has(source)

  claim blended.splits(start)
    == (blended.ends(start).size > 1
      or any (walk, weight) in parts { weight.exact() != zero() and walk.splits(start) })

  if blended.ends(start).size == 1 {
    end = blended.ends(start)[0]
    has_one_end(blended, start, end)
    prove every part in parts {
      if part.1.exact() != zero() { part.0.splits(start) == part.0.rejoins(start, end) }
    } by {
      if part.1.exact() != zero() {
        prove every place in part.0.ends(start) { place == end } by {
          prove blended.rows[source].has(place) and blended.ends(start).has(place)
        }
      }
    }
  }
}

// A reversed crosswalk takes the restated base back to each category that lost nothing on the way.
internal fn there_and_back(walk: Crosswalk, base: Figures) -> Figures {
  claim succeeds
    == (base.scheme == walk.from and every target: Text { walk.can_divide(target, base.tally) })
  claim if succeeds {
    every source: Text {
      walk.loses(source) or result.tally.at(:category(source)) == base.tally.at(:category(source))
    }
  }

  // So whatever comes back short says so.
  claim if succeeds {
    every source: Text {
      if result.is_whole(source) {
        result.tally.at(:category(source)) == base.tally.at(:category(source))
      }
    }
  }

  (back, carried) = (walk.reversed(base), walk.apply(base))
  prove every source: Text {
    if not walk.loses(source) {
      back.restated(carried.tally, :category(source)) == base.tally.at(:category(source))
    }
  } by {
    base_comes_back(walk, back, base.tally, carried.tally, source)
  }

  returned = back.apply(carried)
  prove every source: Text {
    if returned.is_whole(source) { not walk.loses(source) }
  } by {
    whole_result_lost_nothing(walk, back, base.tally, carried, returned, source)
  }

  returned
}

// A comparable group has the same total in both schemes, whatever the weights are.
internal fn grouped_and_restated(walk: Crosswalk, given: Figures) -> (Groups, Figures) {
  claim succeeds == (given.scheme == walk.from)
  claim if succeeds {
    every group in result.0.comparable {
      result.1.total_in(group.targets) == given.total_in(group.sources)
    }
  }

  (groups, carried) = (walk.groups(), walk.apply(given))
  prove every group in groups.comparable {
    carried.total_in(group.targets) == given.total_in(group.sources)
  } by {
    closed_group_keeps_total(walk, group, given, carried)
  }

  (groups, carried)
}

// A result that isn't partial is final: it stays the same when the missing figures are filled in,
// and the partial ones are corrected.
internal fn given_and_completed(
  walk: Crosswalk,
  given: Figures,
  completed: Figures,
) -> (Figures, Figures) {
  proved require completes(completed, given)
  claim succeeds == (given.scheme == walk.from and completed.scheme == walk.from)
  claim if succeeds { completes(result.1, result.0) }

  (early, final) = (walk.apply(given), walk.apply(completed))
  prove every target: Text {
    if early.is_whole(target) {
      final.tally.at(:category(target)) == early.tally.at(:category(target))
    }
  } by {
    same_figures_same_result(walk, given, completed, target)
  }

  (early, final)
}

// The completed table may differ in anything but the values of the whole figures.
spec fn completes(completed: Figures, given: Figures) -> Bool {
  every name: Text {
    if given.is_whole(name) {
      completed.tally.at(:category(name)) == given.tally.at(:category(name))
    }
  }
}

// A result that isn't estimated owes nothing to an assumed weight: each figure that reaches it
// arrives whole.
pub proof fn unmarked_results_arrive_whole(
  walk: Crosswalk,
  given: Figures,
  source: Text,
  target: Text,
) {
  (start, end) = (Place.category(source), Place.category(target))

  require given.scheme == walk.from, given.tally.has(start)
  require not walk.apply(given).tally.is_marked(end)

  claim walk.weight(start, end) == zero() or walk.weight(start, end) == one()

  if walk.row_at(start) is some(row) and row.has(end) { only_share_is_sum(row, end) }
}

proof fn only_share_is_sum(row: Row, place: Place) {
  require row.has(place), row.shares.size == 1
  claim row.at(place) == row.sum()

  rational.identities(row.at(place))
}

// Under every allowed split, a result or a region lies within its range.
internal proof fn every_split_is_in_range(
  walk: Crosswalk,
  range: Range,
  given: Tally,
  inside: [Place],
  factor: Fraction?,
  split: fn(Place, Place) -> Rational,
) {
  starts = given.amounts.keys()

  require is_factor(factor), walk.is_range_of(range, given, inside, factor)
  require every start in starts { walk.allows(split, start, factor) }

  claim range.holds(walk.outcome(split, given, inside))

  prove every start in starts {
    amount = given.at(start).mul(walk.share_under(split, start, inside))
    walk.amount_bound(given.at(start), start, inside, factor, :low).is_at_most(amount)
      and amount.is_at_most(walk.amount_bound(given.at(start), start, inside, factor, :high))
  } by {
    amount_is_bounded(walk, split, given.at(start), start, inside, factor)
  }

  sums.in_order(
    starts,
    start => walk.amount_bound(given.at(start), start, inside, factor, :low),
    start => given.at(start).mul(walk.share_under(split, start, inside)),
  )
  sums.in_order(
    starts,
    start => given.at(start).mul(walk.share_under(split, start, inside)),
    start => walk.amount_bound(given.at(start), start, inside, factor, :high),
  )
  prove end_of(range, :low) == walk.bound(given, starts, inside, factor, :low)
  prove end_of(range, :high) == walk.bound(given, starts, inside, factor, :high)
}

// So if the truth is another crosswalk, which divides each figure in an allowed way, what that one
// restates is within these ranges.
internal fn ranged_and_true(
  walk: Crosswalk,
  truth: Crosswalk,
  given: Figures,
  factor: Fraction?,
) -> (Ranges, Figures) {
  proved require every start: Place {
    walk.allows((from, to) => truth.weight(from, to), start, factor)
      and every end: Place { walk.leads(start, end) or truth.weight(start, end) == zero() }
  }

  claim succeeds == (given.scheme == walk.from and given.scheme == truth.from and is_factor(factor))
  claim if succeeds {
    every end: Place {
      if result.0.at(end) is some(range) { range.holds(result.1.tally.at(end)) }
    }
  }

  (ranges, carried) = (walk.ranges(given, factor), truth.apply(given))
  prove every end: Place {
    if ranges.at(end) is some(range) { range.holds(truth.restated(given.tally, end)) }
  } by {
    if ranges.at(end) is some(range) {
      every_split_is_in_range(
        walk,
        range,
        given.tally,
        [end],
        factor,
        (from, to) => truth.weight(from, to),
      )
      outcome_is_restated(walk, truth, given.tally, end)
    }
  }

  (ranges, carried)
}

// Each end of a range is reached by some allowed split, which is the one that `extreme` gives.
internal proof fn each_end_is_reached(
  walk: Crosswalk,
  range: Range,
  given: Tally,
  inside: [Place],
  factor: Fraction?,
  side: Side,
) {
  starts = given.amounts.keys()

  require is_factor(factor), walk.is_range_of(range, given, inside, factor)

  claim every each in starts {
    walk.allows((start, end) => walk.extreme(given, inside, factor, side, start, end), each, factor)
  } by {
    extreme_is_allowed(
      walk,
      (start, end) => walk.extreme(given, inside, factor, side, start, end),
      each,
      inside,
      factor,
      side.for_share_of(given.at(each)),
    )
  }

  claim end_of(range, side) == walk.outcome(
    (start, end) => walk.extreme(given, inside, factor, side, start, end),
    given,
    inside,
  ) by {
    extreme_outcome(
      walk,
      (start, end) => walk.extreme(given, inside, factor, side, start, end),
      given,
      inside,
      factor,
      side,
    )
  }
}

// A region has the total of the results that restating gives, each counted once, and their marks.
internal fn region_and_restated(
  walk: Crosswalk,
  given: Figures,
  names: [Text],
  distinct: [Text],
  factor: Fraction?,
) -> (Region, Figures) {
  proved require sums.is_distinct(distinct),
    every name: Text { distinct.has(name) == names.has(name) }
  claim succeeds == walk.has_region(given, names, factor)
  claim if succeeds {
    (region, carried) = result
    region.value.exact() == carried.total_in(distinct)
      and region.is_estimated == carried.has_estimate_in(names)
      and region.is_partial == not carried.is_whole_in(names)
  }

  (region, carried) = (walk.region(given, names, factor), walk.apply(given))
  proof results_add_up(walk, given.tally, carried, names, distinct)
  proof results_have_marks(walk, given, carried, names)
  (region, carried)
}

// A comparable group's range, if it has one, is a single value.
internal fn region_of_group(
  walk: Crosswalk,
  given: Figures,
  at: Size,
  factor: Fraction?,
) -> Region {
  require at < walk.groups().comparable.size
  claim succeeds == (given.scheme == walk.from and is_factor(factor))
  claim if succeeds { end_of(result.range, :low) == end_of(result.range, :high) }

  groups = walk.groups()
  group = groups.comparable[at]
  proof closed_group_has_no_doubt(walk, group, given.tally, factor)
  walk.region(given, group.targets, factor)
}

// Whatever is dropped as a sliver, no category is lost and no link is made. Nothing more is
// unmapped, no link that stays gets a smaller share or more than twice its share, and an old
// category with no sliver keeps its own.
internal fn with_slivers_dropped(walk: Crosswalk, limit: Fraction) -> Crosswalk {
  claim succeeds == is_sliver_limit(limit.exact())
  claim if succeeds {
    every name: Text {
      result.rows.has(name) == walk.rows.has(name)
        and result.has_target(name) == walk.has_target(name)
    }
  }

  claim if succeeds {
    every source, row in walk.rows { takes_nothing_from(row, result.rows[source]) }
  }

  claim if succeeds {
    every source, row in walk.rows { is_at_most_double(result.rows[source], row) }
  }

  claim if succeeds {
    every source, row in walk.rows {
      if limit.exact() == zero() or not walk.has_sliver(row, limit.exact()) {
        result.rows[source].is_like(row)
      }
    }
  }

  trimmed = walk.without_slivers(limit)
  prove every source, row in walk.rows {
    takes_nothing_from(row, trimmed.rows[source])
      and is_at_most_double(trimmed.rows[source], row)
      and if limit.exact() == zero() or not walk.has_sliver(row, limit.exact()) {
        trimmed.rows[source].is_like(row)
      }
  } by {
    trimming_does_no_harm(walk, row, limit.exact(), trimmed.rows[source])
  }

  prove every name: Text { trimmed.reaches(name) == walk.reaches(name) } by {
    target_stays(walk, trimmed, limit.exact(), name)
  }

  trimmed
}

spec fn takes_nothing_from(row: Row, trimmed: Row) -> Bool {
  every end: Place {
    if end is :category(_) {
      not trimmed.has(end) or (row.has(end) and row.at(end).is_at_most(trimmed.at(end)))
    } else {
      trimmed.agrees_at(end, row)
    }
  }
}

spec fn is_at_most_double(trimmed: Row, row: Row) -> Bool {
  every end: Place { trimmed.at(end).is_at_most(row.at(end).add(row.at(end))) }
}
