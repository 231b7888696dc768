// Why carrying keeps the total, and makes nothing negative.

part of crosswalk

spec fn piled_amount(piles: Piles<Amount>, end: Place) -> Rational {
  sum_over(piles.at(end), piece => piece.value.exact())
}

spec fn has_estimate(piles: Piles<Amount>, end: Place) -> Bool {
  any piece in piles.at(end) { piece.is_estimated }
}

// `restates`, for the amounts at `starts`, before their pieces have been added up.
spec fn Crosswalk.piles_up(self, given: Tally, starts: [Place], piles: Piles<Amount>) -> Bool {
  every end: Place {
    piled_amount(piles, end) == sum_over(starts, start => given.at(start).mul(@weight(start, end)))
      and piles.has(end) == (any start in starts { @leads(start, end) })
      and has_estimate(piles, end) == any start in starts {
        @leads(start, end) and (given.is_marked(start) or @splits(start))
      }
  }
}

proof fn restating_keeps_total(walk: Crosswalk, given: Tally, carried: Tally) {
  require walk.restates(given, carried)
  claim carried.sum() == given.sum()

  (starts, ends) = (given.amounts.keys(), carried.amounts.keys())
  carrying_keeps_total(walk, starts, start => given.at(start), ends, end => carried.at(end))
}

// This holds for the amounts of a table, and for the shares of a row.
proof fn carrying_keeps_total(
  walk: Crosswalk,
  starts: [Place],
  given: fn(Place) -> Rational,
  ends: [Place],
  carried: fn(Place) -> Rational,
) {
  require sums.is_distinct(ends)
  require every start in starts { walk.ends_among(start, ends) }
  require every end in ends {
    carried(end) == sum_over(starts, start => given(start).mul(walk.weight(start, end)))
  }

  claim sum_over(ends, carried) == sum_over(starts, given)

  prove every start in starts {
    given(start) == sum_over(ends, end => given(start).mul(walk.weight(start, end)))
  } by {
    all_of_it_arrives(walk, given(start), start, ends)
  }

  sums.by_rows_or_columns(
    starts,
    ends,
    (start, end) => given(start).mul(walk.weight(start, end)),
    given,
    carried,
  )
}

spec fn Crosswalk.ends_among(self, start: Place, ends: [Place]) -> Bool {
  every end: Place {
    if @leads(start, end) { ends.has(end) }
  }
}

proof fn all_of_it_arrives(walk: Crosswalk, amount: Rational, start: Place, ends: [Place]) {
  require sums.is_distinct(ends), walk.ends_among(start, ends)
  claim amount == sum_over(ends, end => amount.mul(walk.weight(start, end)))

  rational.identities(amount)
  weights_are_split(walk, start)
  sums.same_items(walk.ends(start), ends, end => walk.weight(start, end))
  sums.scaled(
    ends,
    amount,
    end => walk.weight(start, end),
    end => amount.mul(walk.weight(start, end)),
  )
}

proof fn restating_keeps_signs(walk: Crosswalk, given: Tally, carried: Tally) {
  require walk.restates(given, carried), given.has_no_negative()
  claim every end: Place { not carried.at(end).is_negative() } by {
    carrying_keeps_signs(walk, given.amounts.keys(), start => given.at(start), end)
  }
}

proof fn carrying_keeps_signs(
  walk: Crosswalk,
  starts: [Place],
  given: fn(Place) -> Rational,
  end: Place,
) {
  require every start in starts { not given(start).is_negative() }
  claim not sum_over(starts, start => given(start).mul(walk.weight(start, end))).is_negative()

  prove every start in starts { not given(start).mul(walk.weight(start, end)).is_negative() } by {
    rational.signs(given(start), walk.weight(start, end))
  }

  sums.none_negative(starts, start => given(start).mul(walk.weight(start, end)))
}

proof fn shares_make_one(walk: Crosswalk, start: Place, shares: Tally) {
  require walk.has_shares(start, shares)
  claim shares.sum() == one() and shares.has_no_negative()

  weights_are_split(walk, start)
  sums.same_items(walk.ends(start), shares.amounts.keys(), end => walk.weight(start, end))
  sums.same_terms(shares.amounts.keys(), end => walk.weight(start, end), end => shares.at(end))
}
