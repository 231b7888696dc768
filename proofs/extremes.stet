// The split that takes a range to one of its ends, and why it's allowed.

part of crosswalk

spec fn Crosswalk.extreme(
  self,
  given: Tally,
  inside: [Place],
  factor: Fraction?,
  side: Side,
  start: Place,
  end: Place,
) -> Rational {
  @extreme_share(start, end, inside, factor, side.for_share_of(given.at(start)))
}

// For the most, it favors the places inside, and for the least it favors the others. Under a limit
// it multiplies their shares by that, and with none it gives everything to one of them.
spec fn Crosswalk.extreme_share(
  self,
  start: Place,
  end: Place,
  inside: [Place],
  factor: Fraction?,
  side: Side,
) -> Rational {
  opaque
  limit = @limit_on(start, factor)
    else return if end == @favorite(start, inside, side) { one() } else { zero() }
  scale = crowded_total(@share_in(start, inside), limit, side).inverse()
  multiplier(inside.has(end), limit, side).mul(scale.mul(@weight(start, end)))
}

spec fn Crosswalk.favorite(self, start: Place, inside: [Place], side: Side) -> Place? {
  @ends(start).first_where(end => inside.has(end) == (side is :high)) else @ends(start).first()
}

spec fn multiplier(is_inside: Bool, limit: Rational, side: Side) -> Rational {
  if is_inside == (side is :high) { limit } else { one() }
}

spec fn crowded_total(share: Rational, limit: Rational, side: Side) -> Rational {
  share.mul(multiplier(true, limit, side)).add(share.rest().mul(multiplier(false, limit, side)))
}

proof fn extreme_outcome(
  walk: Crosswalk,
  split: fn(Place, Place) -> Rational,
  given: Tally,
  inside: [Place],
  factor: Fraction?,
  side: Side,
) {
  starts = given.amounts.keys()

  require is_factor(factor)
  require every start: Place {
    every end: Place {
      split(start, end) == walk.extreme(given, inside, factor, side, start, end)
    }
  }

  claim walk.outcome(split, given, inside) == walk.bound(given, starts, inside, factor, side)

  prove every start in starts {
    walk.share_under(split, start, inside)
      == walk.share_bound(start, inside, factor, side.for_share_of(given.at(start)))
  } by {
    extreme_is_allowed(walk, split, start, inside, factor, side.for_share_of(given.at(start)))
  }

  sums.same_terms(
    starts,
    start => given.at(start).mul(walk.share_under(split, start, inside)),
    start => walk.amount_bound(given.at(start), start, inside, factor, side),
  )
}

proof fn extreme_is_allowed(
  walk: Crosswalk,
  split: fn(Place, Place) -> Rational,
  start: Place,
  inside: [Place],
  factor: Fraction?,
  side: Side,
) {
  require is_factor(factor)
  require every end: Place {
    split(start, end) == walk.extreme_share(start, end, inside, factor, side)
  }

  claim walk.allows(split, start, factor)
  claim walk.share_under(split, start, inside) == walk.share_bound(start, inside, factor, side)

  if walk.limit_on(start, factor) is some(limit) {
    scale = crowded_total(walk.share_in(start, inside), limit, side).inverse()
    prove every end: Place {
      split(start, end)
        == multiplier(inside.has(end), limit, side).mul(scale.mul(walk.weight(start, end)))
    }

    crowded_adds_up(walk, split, start, inside, limit, side)
    prove every end in walk.ends(start) {
      not split(start, end).is_negative()
        and is_within(split(start, end), scale.mul(walk.weight(start, end)), limit)
    } by {
      rational.signs(scale, walk.weight(start, end))
      multiples_are_within(scale.mul(walk.weight(start, end)), limit)
    }
  } else {
    favorite_takes_all(walk, split, start, inside, side)
  }

  when_certain(walk, split, start, inside)
}

proof fn favorite_takes_all(
  walk: Crosswalk,
  split: fn(Place, Place) -> Rational,
  start: Place,
  inside: [Place],
  side: Side,
) {
  ends = walk.ends(start)

  require every end: Place {
    split(start, end) == if end == walk.favorite(start, inside, side) { one() } else { zero() }
  }

  claim sum_over(ends, end => split(start, end)) == one()
  claim if walk.leads_into(start, inside) and not walk.stays_in(start, inside) {
    walk.share_under(split, start, inside) == if side is :high { one() } else { zero() }
  }

  weights_are_split(walk, start)
  prove ends.size > 0
  if walk.favorite(start, inside, side) is some(favorite) {
    sums.picked_out(ends, favorite, end => split(start, end))
    sums.picked_out(ends, favorite, end => if inside.has(end) { split(start, end) } else { zero() })
  }
}

proof fn multiples_are_within(least: Rational, limit: Rational) {
  require not least.is_negative(), not limit.is_below(one())
  claim is_within(one().mul(least), least, limit) and is_within(limit.mul(least), least, limit)
  claim not one().mul(least).is_negative() and not limit.mul(least).is_negative()

  rational.identities(least)
  rational.scaling_keeps_order(one(), limit, least)
}

proof fn crowded_adds_up(
  walk: Crosswalk,
  split: fn(Place, Place) -> Rational,
  start: Place,
  inside: [Place],
  limit: Rational,
  side: Side,
) {
  (ends, own) = (walk.ends(start), walk.share_in(start, inside))
  scale = crowded_total(own, limit, side).inverse()

  require not limit.is_below(one())
  require every end: Place {
    split(start, end)
      == multiplier(inside.has(end), limit, side).mul(scale.mul(walk.weight(start, end)))
  }

  claim scale.is_positive() and sum_over(ends, end => split(start, end)) == one()
  claim walk.share_under(split, start, inside) == limited_bound(own, limit, side)

  (within, without) = (multiplier(true, limit, side), multiplier(false, limit, side))
  share_and_rest(walk, start, inside)
  crowded_is_positive(own, limit)
  rational.identities(own)
  rational.identities(own.rest())
  rational.inverts(crowded_total(own, limit, side))
  rational.identities(scale)
  rational.identities(within)
  rational.identities(without)
  twice_scaled(
    ends,
    end => if inside.has(end) { split(start, end) } else { zero() },
    end => if inside.has(end) { walk.weight(start, end) } else { zero() },
    within,
    scale,
  )
  twice_scaled(
    ends,
    end => if inside.has(end) { zero() } else { split(start, end) },
    end => if inside.has(end) { zero() } else { walk.weight(start, end) },
    without,
    scale,
  )
  in_plus_out(ends, inside, end => split(start, end))
  rational.distributive(scale, own.mul(within), own.rest().mul(without))
  rational.commutative(scale, own.mul(within))
}

proof fn twice_scaled(
  ends: [Place],
  share: fn(Place) -> Rational,
  own: fn(Place) -> Rational,
  times: Rational,
  scale: Rational,
) {
  require every end in ends { share(end) == times.mul(scale.mul(own(end))) }
  claim sum_over(ends, share) == scale.mul(sum_over(ends, own).mul(times))

  sums.scaled(ends, scale, own, end => scale.mul(own(end)))
  sums.scaled(ends, times, end => scale.mul(own(end)), share)
  rational.swap_factors(times, scale, sum_over(ends, own))
}
