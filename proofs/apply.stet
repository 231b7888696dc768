// Why carrying keeps the total, and makes nothing negative.

part of crosswalk

spec fn piled_amount(piles: Piles<Amount>, end: Place) -> Rational {
  sum_over(piles.at(end), piece => piece.value.exact())
}

spec fn has_estimate(piles: Piles<Amount>, end: Place) -> Bool {
  any piece in piles.at(end) { piece.is_estimated }
}

// `restates`, for the amounts at `starts`, before their pieces have been added up.
spec fn Crosswalk.piles_up(self, given: Tally, starts: [Place], piles: Piles<Amount>) -> Bool {
  every end: Place {
    piled_amount(piles, end) == sum_over(starts, start => given.at(start).mul(@weight(start, end)))
      and piles.has(end) == (any start in starts { @leads(start, end) })
      and has_estimate(piles, end) == any start in starts {
        @leads(start, end) and (given.is_marked(start) or @splits(start))
      }
  }
}

proof fn restating_keeps_total(walk: Crosswalk, given: Tally, carried: Tally) {
  require walk.restates(given, carried)
  claim carried.sum() == given.sum()

  (starts, ends) = (given.amounts.keys(), carried.amounts.keys())
  prove every start in starts {
    given.at(start) == sum_over(ends, end => given.at(start).mul(walk.weight(start, end)))
  } by {
    all_of_it_arrives(walk, given.at(start), start, carried)
  }

  sums.by_rows_or_columns(
    starts,
    ends,
    (start, end) => given.at(start).mul(walk.weight(start, end)),
    start => given.at(start),
    end => carried.at(end),
  )
}

proof fn all_of_it_arrives(walk: Crosswalk, amount: Rational, start: Place, carried: Tally) {
  ends = carried.amounts.keys()

  require every end: Place {
    if walk.leads(start, end) { carried.has(end) }
  }

  claim amount == sum_over(ends, end => amount.mul(walk.weight(start, end)))

  rational.identities(amount)
  weights_are_split(walk, start)
  sums.same_items(walk.ends(start), ends, end => walk.weight(start, end))
  sums.scaled(
    ends,
    amount,
    end => walk.weight(start, end),
    end => amount.mul(walk.weight(start, end)),
  )
}

proof fn restating_keeps_signs(walk: Crosswalk, given: Tally, carried: Tally) {
  require walk.restates(given, carried), given.has_no_negative()
  claim every end: Place { not carried.at(end).is_negative() } by {
    prove every start in given.amounts.keys() {
      not given.at(start).mul(walk.weight(start, end)).is_negative()
    } by {
      rational.signs(given.at(start), walk.weight(start, end))
    }

    sums.none_negative(given.amounts.keys(), start => given.at(start).mul(walk.weight(start, end)))
  }
}

proof fn shares_make_one(walk: Crosswalk, start: Place, shares: Tally) {
  require walk.has_shares(start, shares)
  claim shares.sum() == one() and shares.has_no_negative()

  weights_are_split(walk, start)
  sums.same_items(walk.ends(start), shares.amounts.keys(), end => walk.weight(start, end))
  sums.same_terms(shares.amounts.keys(), end => walk.weight(start, end), end => shares.at(end))
}
