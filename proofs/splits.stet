// Why no allowed split takes an old category's share beyond its bounds.

part of crosswalk

proof fn amount_is_bounded(
  walk: Crosswalk,
  split: fn(Place, Place) -> Rational,
  amount: Rational,
  start: Place,
  inside: [Place],
  factor: Fraction?,
) {
  share = walk.share_under(split, start, inside)

  require is_factor(factor), walk.allows(split, start, factor)

  claim walk.amount_bound(amount, start, inside, factor, :low).is_at_most(amount.mul(share))
  claim amount.mul(share).is_at_most(walk.amount_bound(amount, start, inside, factor, :high))

  share_is_bounded(walk, split, start, inside, factor)
  rational.scaling_keeps_order(walk.share_bound(start, inside, factor, :low), share, amount)
  rational.scaling_keeps_order(share, walk.share_bound(start, inside, factor, :high), amount)
}

proof fn share_is_bounded(
  walk: Crosswalk,
  split: fn(Place, Place) -> Rational,
  start: Place,
  inside: [Place],
  factor: Fraction?,
) {
  share = walk.share_under(split, start, inside)

  require is_factor(factor), walk.allows(split, start, factor)

  claim walk.share_bound(start, inside, factor, :low).is_at_most(share)
  claim share.is_at_most(walk.share_bound(start, inside, factor, :high))

  rational.order_is_total(share, share)
  when_certain(walk, split, start, inside)
  in_and_out(walk.ends(start), inside, end => split(start, end))
  share_is_at_most_one(share)
  if walk.limit_on(start, factor) is some(limit) {
    prove every scale: Rational {
      if every end in walk.ends(start) {
        is_within(split(start, end), scale.mul(walk.weight(start, end)), limit)
      } {
        is_limited(share, walk.share_in(start, inside), limit)
      }
    } by {
      scaled_share_is_limited(walk, split, start, inside, scale, limit)
    }

    prove is_limited(share, walk.share_in(start, inside), limit)
  }
}

proof fn share_is_at_most_one(share: Rational) {
  require is_share(share)
  claim zero().is_at_most(share) and share.is_at_most(one())

  rational.only_rest(share, share.rest())
  rational.rest_of_one(share, share.rest())
}

proof fn when_certain(
  walk: Crosswalk,
  split: fn(Place, Place) -> Rational,
  start: Place,
  inside: [Place],
) {
  ends = walk.ends(start)

  require sum_over(ends, end => split(start, end)) == one()

  claim if not walk.leads_into(start, inside) {
    walk.share_under(split, start, inside) == zero()
  } by {
    sums.all_zero(ends, end => if inside.has(end) { split(start, end) } else { zero() })
  }

  claim if walk.stays_in(start, inside) { walk.share_under(split, start, inside) == one() } by {
    sums.same_terms(
      ends,
      end => split(start, end),
      end => if inside.has(end) { split(start, end) } else { zero() },
    )
  }
}

spec fn is_limited(share: Rational, own: Rational, limit: Rational) -> Bool {
  limited_bound(own, limit, :low).is_at_most(share)
    and share.is_at_most(limited_bound(own, limit, :high))
}

proof fn scaled_share_is_limited(
  walk: Crosswalk,
  split: fn(Place, Place) -> Rational,
  start: Place,
  inside: [Place],
  scale: Rational,
  limit: Rational,
) {
  ends = walk.ends(start)
  (share, own) = (walk.share_under(split, start, inside), walk.share_in(start, inside))

  require not limit.is_below(one()), sum_over(ends, end => split(start, end)) == one()
  require every end in ends { not split(start, end).is_negative() }
  require every end in ends {
    is_within(split(start, end), scale.mul(walk.weight(start, end)), limit)
  }

  claim is_limited(share, own, limit)

  in_and_out(ends, inside, end => split(start, end))
  share_and_rest(walk, start, inside)
  rational.identities(scale)
  rational.identities(limit)
  sum_is_within(
    ends,
    end => if inside.has(end) { split(start, end) } else { zero() },
    end => if inside.has(end) { walk.weight(start, end) } else { zero() },
    scale,
    limit,
  )
  sum_is_within(
    ends,
    end => if inside.has(end) { zero() } else { split(start, end) },
    end => if inside.has(end) { zero() } else { walk.weight(start, end) },
    scale,
    limit,
  )
  within_is_limited(share, own, scale, limit)
}

proof fn sum_is_within(
  ends: [Place],
  share: fn(Place) -> Rational,
  own: fn(Place) -> Rational,
  scale: Rational,
  limit: Rational,
) {
  require every end in ends { is_within(share(end), scale.mul(own(end)), limit) }
  claim is_within(sum_over(ends, share), scale.mul(sum_over(ends, own)), limit)

  sums.scaled(ends, scale, own, end => scale.mul(own(end)))
  sums.scaled(ends, limit, end => scale.mul(own(end)), end => limit.mul(scale.mul(own(end))))
  sums.in_order(ends, end => scale.mul(own(end)), share)
  sums.in_order(ends, share, end => limit.mul(scale.mul(own(end))))
}

proof fn within_is_limited(share: Rational, own: Rational, scale: Rational, limit: Rational) {
  require is_share(own), not limit.is_below(one())
  require is_within(share, scale.mul(own), limit),
    is_within(share.rest(), scale.mul(own.rest()), limit)
  claim is_limited(share, own, limit)

  crowded_is_positive(own, limit)
  odds_are_limited(share, share.rest(), own, own.rest(), scale, limit)
  odds_are_limited(share.rest(), share, own.rest(), own, scale, limit)
  part_by_odds(own.mul(limit), own.rest(), share)
  part_by_odds(own, own.rest().mul(limit), share)
}

// The odds of one piece against another grow by no more than the limit.
proof fn odds_are_limited(
  piece: Rational,
  other: Rational,
  own: Rational,
  own_other: Rational,
  scale: Rational,
  limit: Rational,
) {
  require not own.is_negative(), not own_other.is_negative(), not limit.is_negative()
  require piece.is_at_most(limit.mul(scale.mul(own))), scale.mul(own_other).is_at_most(other)
  claim own_other.mul(piece).is_at_most(own.mul(limit).mul(other))

  middle = own_other.mul(limit.mul(scale.mul(own)))
  prove middle == own.mul(limit).mul(scale.mul(own_other)) by {
    rational.swap_factors(own_other, limit, scale.mul(own))
    rational.commutative(own_other, own)
    rational.swap_factors(limit, own, scale.mul(own_other))
    rational.mul_is_associative(own, limit, scale.mul(own_other))
  }

  rational.signs(own, limit)
  rational.scaling_keeps_order(piece, limit.mul(scale.mul(own)), own_other)
  rational.scaling_keeps_order(scale.mul(own_other), other, own.mul(limit))
  rational.order_is_transitive(own_other.mul(piece), middle, own.mul(limit).mul(other))
}

proof fn part_by_odds(piece: Rational, other: Rational, share: Rational) {
  (whole, part) = (piece.add(other), piece.part_beside(other))

  require whole.is_positive()

  claim share.is_at_most(part) == other.mul(share).is_at_most(piece.mul(share.rest()))
  claim part.is_at_most(share) == piece.mul(share.rest()).is_at_most(other.mul(share))

  prove whole.mul(part) == piece.mul(share).add(piece.mul(share.rest())) by {
    rational.only_part(piece, other, part)
    rational.only_rest(share, share.rest())
    rational.distributive(piece, share, share.rest())
    rational.identities(piece)
  }

  prove whole.mul(share) == piece.mul(share).add(other.mul(share)) by {
    rational.distributive(share, piece, other)
  }

  rational.scaling_keeps_order(share, part, whole)
  rational.scaling_keeps_order(part, share, whole)
  rational.adding_keeps_order(other.mul(share), piece.mul(share.rest()), piece.mul(share))
  rational.adding_keeps_order(piece.mul(share.rest()), other.mul(share), piece.mul(share))
}

proof fn outcome_is_restated(walk: Crosswalk, truth: Crosswalk, given: Tally, end: Place) {
  require every start: Place { walk.leads(start, end) or truth.weight(start, end) == zero() }
  claim walk.outcome((from, to) => truth.weight(from, to), given, [end])
    == truth.restated(given, end)

  prove every start: Place {
    walk.share_under((from, to) => truth.weight(from, to), start, [end]) == truth.weight(start, end)
  } by {
    sums.picked_out(walk.ends(start), end, each => if [end].has(each) {
      truth.weight(start, each)
    } else {
      zero()
    })
  }

  sums.same_terms(
    given.amounts.keys(),
    start => given.at(start)
      .mul(walk.share_under((from, to) => truth.weight(from, to), start, [end])),
    start => given.at(start).mul(truth.weight(start, end)),
  )
}
