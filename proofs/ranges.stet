// Why the pieces that come to a place add up to its range.

part of crosswalk

spec fn lacks_range(pieces: Piles<RangePiece>, end: Place) -> Bool {
  any piece in pieces.at(end) { piece.range is none }
}

spec fn piece_total(pieces: Piles<RangePiece>, end: Place, side: Side) -> Rational {
  sum_over(pieces.at(end), piece => end_of(piece.range, side))
}

spec fn is_range_at(pieces: Piles<RangePiece>, end: Place, range: Range?) -> Bool {
  (range is none) == lacks_range(pieces, end) and every side: Side {
    range is none or end_of(range, side) == piece_total(pieces, end, side)
  }
}

proof fn pile_adds_up(pieces: Piles<RangePiece>, end: Place, total: RangePiece) {
  require pieces.has_total(end, total)
  claim is_range_at(pieces, end, total.range)

  pile = pieces.at(end)
  prove every side: Side {
    total.range is none or end_of(total.range, side) == piece_total(pieces, end, side)
  } by {
    sums.first_and_later(pile, piece => end_of(piece.range, side))
  }
}

spec fn keeps_pieces(before: Piles<RangePiece>, after: Piles<RangePiece>, end: Place) -> Bool {
  identical(after.at(end), before.at(end))
}

spec fn Crosswalk.adds_piece(
  self,
  before: Piles<RangePiece>,
  after: Piles<RangePiece>,
  start: Place,
  amount: Amount,
  end: Place,
  factor: Fraction?,
) -> Bool {
  after.has(end)
    and lacks_range(after, end) == (lacks_range(before, end) or amount.is_estimated)
    and every side: Side {
      extra = @amount_bound(amount.value.exact(), start, [end], factor, side)
      amount.is_estimated
        or piece_total(after, end, side) == piece_total(before, end, side).add(extra)
    }
}

spec fn Crosswalk.are_pieces(
  self,
  pieces: Piles<RangePiece>,
  given: Tally,
  starts: [Place],
  factor: Fraction?,
) -> Bool {
  every end: Place { @are_pieces_at(pieces, given, starts, end, factor) }
}

spec fn Crosswalk.are_pieces_at(
  self,
  pieces: Piles<RangePiece>,
  given: Tally,
  starts: [Place],
  end: Place,
  factor: Fraction?,
) -> Bool {
  pieces.has(end) == (any start in starts { @leads(start, end) })
    and lacks_range(pieces, end) == @takes_estimate(given, starts, [end])
    and every side: Side {
      lacks_range(pieces, end)
        or piece_total(pieces, end, side) == @bound(given, starts, [end], factor, side)
    }
}

proof fn one_more_start(
  walk: Crosswalk,
  before: Piles<RangePiece>,
  after: Piles<RangePiece>,
  given: Tally,
  starts: [Place],
  at: Int,
  factor: Fraction?,
) {
  require 0 <= at < starts.size, given.has(starts[at])
  require walk.are_pieces(before, given, starts[..at], factor)
  require every end: Place {
    if walk.leads(starts[at], end) {
      walk.adds_piece(before, after, starts[at], given.amounts[starts[at]], end, factor)
    } else {
      keeps_pieces(before, after, end)
    }
  }

  claim every end: Place {
    walk.are_pieces_at(after, given, starts[..at + 1], end, factor)
  } by {
    start = starts[at]
    prove walk.are_pieces_at(before, given, starts[..at], end, factor)
    prove walk.leads_into(start, [end]) == walk.leads(start, end)
    prove every side: Side {
      walk.bound(given, starts[..at + 1], [end], factor, side)
        == walk.bound(given, starts[..at], [end], factor, side)
          .add(walk.amount_bound(given.at(start), start, [end], factor, side))
    }

    rational.identities(given.at(start))
    rational.identities(piece_total(before, end, :low))
    rational.identities(piece_total(before, end, :high))
  }
}

proof fn goes_whole(walk: Crosswalk, start: Place, factor: Fraction?) {
  require walk.row_at(start) is none
  claim every side: Side {
    walk.share_bound(start, [walk.left_at(start)], factor, side) == one()
  }
}

proof fn one_place_inside(walk: Crosswalk, source: Text, end: Place) {
  start = Place.category(source)

  require walk.rows.has(source), walk.leads(start, end)

  claim walk.leads_into(start, [end])
  claim walk.stays_in(start, [end]) == (walk.rows[source].shares.size == 1)
  claim walk.share_in(start, [end]) == walk.weight(start, end)
  claim is_share(walk.weight(start, end))

  ends = walk.ends(start)
  prove if ends.size > 1 { ends[0] != end or ends[1] != end }
  sums.picked_out(ends, end, each => if [end].has(each) {
    walk.weight(start, each)
  } else {
    zero()
  })

  share_and_rest(walk, start, [end])
}

// It's from 0 to 1.
spec fn is_share(share: Rational) -> Bool {
  not share.is_negative() and not share.rest().is_negative()
}

proof fn share_and_rest(walk: Crosswalk, start: Place, inside: [Place]) {
  claim is_share(walk.share_in(start, inside))
  claim walk.share_in(start, inside).rest()
    == sum_over(walk.ends(start), end => if inside.has(end) {
      zero()
    } else {
      walk.weight(start, end)
    })

  weights_are_split(walk, start)
  in_and_out(walk.ends(start), inside, end => walk.weight(start, end))
}

proof fn weights_are_split(walk: Crosswalk, start: Place) {
  claim sum_over(walk.ends(start), end => walk.weight(start, end)) == one()
  claim every end in walk.ends(start) { not walk.weight(start, end).is_negative() }

  rational.identities(one())
  if walk.row_at(start) is some(row) {
    sums.same_terms(walk.ends(start), end => walk.weight(start, end), end => row.at(end))
  }
}

proof fn in_and_out(ends: [Place], inside: [Place], share: fn(Place) -> Rational) {
  within = sum_over(ends, end => if inside.has(end) { share(end) } else { zero() })
  without = sum_over(ends, end => if inside.has(end) { zero() } else { share(end) })

  require sum_over(ends, share) == one(), every end in ends { not share(end).is_negative() }

  claim is_share(within) and without == within.rest()

  in_plus_out(ends, inside, share)
  sums.none_negative(ends, end => if inside.has(end) { share(end) } else { zero() })
  sums.none_negative(ends, end => if inside.has(end) { zero() } else { share(end) })
  rational.only_rest(within, without)
}

proof fn in_plus_out(ends: [Place], inside: [Place], share: fn(Place) -> Rational) {
  within = sum_over(ends, end => if inside.has(end) { share(end) } else { zero() })
  without = sum_over(ends, end => if inside.has(end) { zero() } else { share(end) })

  claim within.add(without) == sum_over(ends, share)

  sums.added(
    ends,
    end => if inside.has(end) { share(end) } else { zero() },
    end => if inside.has(end) { zero() } else { share(end) },
    share,
  )
}

proof fn crowded_is_positive(share: Rational, limit: Rational) {
  require is_share(share), not limit.is_below(one())
  claim share.add(share.rest().mul(limit)).is_positive()
  claim share.mul(limit).add(share.rest()).is_positive()

  prove limit.is_positive()

  rational.positives(share, limit)
  rational.positives(share.rest(), limit)
  rational.positives(share, share.rest().mul(limit))
  rational.positives(share.mul(limit), share.rest())
}

proof fn no_share_stays_none(limit: Rational) {
  claim every side: Side { limited_bound(zero(), limit, side) == zero() }

  rational.identities(limit)
  rational.identities(zero().add(zero().rest().mul(limit)).inverse())
}

// `whole` is 1, and `rest` is what the share leaves of it, both divided by the share.
proof fn in_units_of_share(share: Rational, whole: Rational, rest: Rational, limit: Rational) {
  require is_share(share), not limit.is_below(one())
  require whole.mul(share) == one(), one().add(rest) == whole
  claim one().add(rest.mul(limit)).is_positive() and limit.add(rest).is_positive()
  claim one().part_beside(rest.mul(limit)) == limited_bound(share, limit, :low)
  claim limit.part_beside(rest) == limited_bound(share, limit, :high)

  rational.identities(share)
  rational.distributive(share, one(), rest)
  rational.only_rest(share, share.mul(rest))
  rational.mul_is_associative(share, rest, limit)
  crowded_is_positive(share, limit)
  rational.scaled_parts(one(), rest.mul(limit), share)
  rational.scaled_parts(limit, rest, share)
}
