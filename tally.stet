// Amounts by where they ended up. A table of figures is a tally, and so is each row of a crosswalk,
// which says where one unit of an old category ends up. In a row, a share is marked as estimated
// only if a chain joined pieces of a split again there. Having several places shows any other
// split.

import ./fraction { Fraction }
import ./piles { Piece }
import ./place { Place }
import ./proofs/rational { Rational, one, zero }
import ./proofs/sums { sum_over }

pub data Amount { value: Fraction, is_estimated: Bool = false }

pub fn Amount.plus(self, other: Amount) -> Amount {
  Amount { value: @value.add(other.value), is_estimated: @is_estimated or other.is_estimated }
}

pub Amount is Piece {
  fn plus_all(self, others: [Amount]) -> Amount {
    claim result.is_sum_of(self, others)

    proof sums.first_and_later(others, other => other.value.exact())
    if others is [only] { return @plus(only) }
    values = others.map(other => other.value)
    proof sums.paired(values, others, value => value.exact(), other => other.value.exact())
    is_estimated = others.any(other => other.is_estimated)
    @plus(Amount { value: Fraction.sum(values), is_estimated })
  }

  spec fn is_sum_of(self, first: Amount, others: [Amount]) -> Bool {
    @value.exact() == first.value.exact().add(sum_over(others, other => other.value.exact()))
      and @is_estimated == (first.is_estimated or any other in others { other.is_estimated })
  }
}

// An amount of 0 keeps its entry, since it may still be an estimate.
pub type Tally { pub readonly amounts: Map<Place, Amount> }

pub spec fn Tally.at(self, place: Place) -> Rational {
  if @amounts.get(place) is some(amount) { amount.value.exact() } else { zero() }
}

pub spec fn Tally.has(self, place: Place) -> Bool { @amounts.has(place) }

pub spec fn Tally.is_marked(self, place: Place) -> Bool {
  @amounts.get(place) is some(amount) and amount.is_estimated
}

pub spec fn Tally.holds(self, place: Place, value: Fraction, is_estimated: Bool) -> Bool {
  @has(place) and @at(place) == value.exact() and @is_marked(place) == is_estimated
}

pub spec fn Tally.agrees_at(self, place: Place, other: Tally) -> Bool {
  @has(place) == other.has(place)
    and @at(place) == other.at(place)
    and @is_marked(place) == other.is_marked(place)
}

pub spec fn Tally.has_no_negative(self) -> Bool {
  every place: Place { not @at(place).is_negative() }
}

pub spec fn Tally.sum(self) -> Rational { sum_over(@amounts.keys(), place => @at(place)) }

pub spec fn Tally.has_proportions_of(self, whole: Tally) -> Bool {
  every place: Place {
    @at(place).mul(whole.sum()) == whole.at(place)
      and @has(place) == whole.has(place)
      and @is_marked(place) == whole.is_marked(place)
  }
}

pub fn Tally.new() -> Tally {
  claim result.amounts.size == 0 and result.sum() == zero()

  Tally { amounts: Map() }
}

pub fn Tally.of(take amounts: Map<Place, Amount>) -> Tally { Tally { amounts } }

pub fn Tally.add(edit self, place: Place, take amount: Amount) {
  spec extra = (old amount).value.exact()
  claim @sum() == (old self).sum().add(extra) by { sum_grows(old self, self, place, extra) }
  claim every each: Place {
    @at(each) == if each == place { (old self).at(each).add(extra) } else { (old self).at(each) }
  }

  claim every each: Place { @has(each) == ((old self).has(each) or each == place) }
  claim every each: Place {
    @is_marked(each)
      == ((old self).is_marked(each) or (each == place and (old amount).is_estimated))
  }

  claim if (old self).has_no_negative() and not extra.is_negative() { @has_no_negative() } by {
    rational.signs((old self).at(place), extra)
  }

  proof rational.identities(extra)
  @amounts[place] = if @amounts.get(place) is some(held) { held.plus(amount) } else { amount }
}

pub fn Tally.add_all(edit self, other: Tally) {
  claim @sum() == (old self).sum().add(other.sum())
  claim every each: Place { @at(each) == (old self).at(each).add(other.at(each)) } by {
    rational.identities((old self).at(each))
  }

  claim every each: Place { @has(each) == ((old self).has(each) or other.has(each)) }
  claim every each: Place {
    @is_marked(each) == ((old self).is_marked(each) or other.is_marked(each))
  }

  claim if (old self).has_no_negative() and other.has_no_negative() { @has_no_negative() }

  proof rational.identities(@sum())
  spec var done = 0
  for place, amount in other.amounts {
    spec added = sum_over(other.amounts.keys()[..done], each => other.at(each))

    invariant 0 <= done and done + _rest.size() == other.amounts.size
    invariant @sum() == (old self).sum().add(added)
    invariant if (old self).has_no_negative() and other.has_no_negative() { @has_no_negative() }
    invariant every each: Place {
      is_done = other.has(each) and not _rest.has(each)
      held = (old self).at(each)
      @at(each) == (if is_done { held.add(other.at(each)) } else { held })
        and @has(each) == ((old self).has(each) or is_done)
        and @is_marked(each) == ((old self).is_marked(each) or (is_done and other.is_marked(each)))
    }

    proof rational.add_is_associative((old self).sum(), added, amount.value.exact())
    @add(place, amount)
    spec done += 1
  }
}

pub fn Tally.remove_if_zero(edit self, place: Place) {
  claim @sum() == (old self).sum() by {
    sums.same_terms(@amounts.keys(), each => @at(each), each => (old self).at(each))
    sums.same_items(@amounts.keys(), (old @amounts).keys(), each => (old self).at(each))
  }

  claim @at(place) == (old self).at(place) and @has(place) == (@at(place) != zero())
  claim every each: Place { each == place or @agrees_at(each, old self) }

  if @value_at(place).is_zero() { @amounts.swap_remove(place) }
}

// Marks the amounts at `places`, and clears the marks of the rest.
pub fn Tally.mark_only(edit self, places: Set<Place>) {
  claim @sum() == (old self).sum()
  claim every each: Place {
    @at(each) == (old self).at(each)
      and @has(each) == (old self).has(each)
      and @is_marked(each) == (@has(each) and places.has(each))
  }

  for place, edit amount in @amounts { amount.is_estimated = places.has(place) }
}

pub fn Tally.value_at(self, place: Place) -> Fraction {
  @amounts.get(place)?.value else Fraction(0)
}

pub fn Tally.categories(self) -> List<Text> {
  claim every name: Text { result.has(name) == @has(:category(name)) }

  @amounts.filter_map((place, _) => if place is :category(name) { some(name) } else { none })
}

pub fn Tally.total(self) -> Fraction {
  claim result.exact() == @sum()

  values = @amounts.map((_, amount) => amount.value)
  proof sums.paired(values, @amounts.keys(), value => value.exact(), place => @at(place))
  Fraction.sum(values)
}

// Divides `value` among the places of `row`, by the share that each has there. A piece is marked if
// its share is.
pub fn Tally.spread(edit self, value: Fraction, row: Tally) {
  spec whole = value.exact()
  claim @sum() == (old self).sum().add(whole.mul(row.sum()))
  claim every each: Place {
    @at(each) == (old self).at(each).add(whole.mul(row.at(each)))
  } by {
    rational.identities((old self).at(each))
  }

  claim every each: Place { @has(each) == ((old self).has(each) or row.has(each)) }
  claim every each: Place {
    @is_marked(each) == ((old self).is_marked(each) or row.is_marked(each))
  }

  claim every each: Place {
    if (old self).has_no_negative() and row.has_no_negative() and not whole.is_negative() {
      not @at(each).is_negative()
    }
  } by {
    rational.signs(whole, row.at(each))
    rational.signs((old self).at(each), whole.mul(row.at(each)))
  }

  proof {
    rational.identities(whole)
    rational.identities(@sum())
  }

  spec var done = 0
  for place, share in row.amounts {
    spec shared = sum_over(row.amounts.keys()[..done], each => row.at(each))

    invariant 0 <= done and done + _rest.size() == row.amounts.size
    invariant @sum() == (old self).sum().add(whole.mul(shared))
    invariant every each: Place {
      is_done = row.has(each) and not _rest.has(each)
      held = (old self).at(each)
      @at(each) == (if is_done { held.add(whole.mul(row.at(each))) } else { held })
        and @has(each) == ((old self).has(each) or is_done)
        and @is_marked(each) == ((old self).is_marked(each) or (is_done and row.is_marked(each)))
    }

    proof rational.one_more_part((old self).sum(), whole, shared, share.value.exact())
    @add(place, Amount { value: value.mul(share.value), is_estimated: share.is_estimated })
    spec done += 1
  }
}

// Whether a row rests on a split: it has several places, or it had them earlier in a chain.
pub fn Tally.is_split(self) -> Bool {
  @amounts.size > 1 or @amounts.any((_, share) => share.is_estimated)
}

// Scales the amounts so that they add up to 1. Returns none if they add up to 0.
pub fn Tally.proportions(self) -> Tally? {
  claim if result is some(scaled) { scaled.sum() == one() } by { rational.identities(one()) }
  claim (result is none) == (@sum() == zero())
  claim if result is some(scaled) { scaled.has_proportions_of(self) }
  claim if result is some(scaled) and @has_no_negative() { scaled.has_no_negative() }

  scale = try @total().reciprocal()
  spec factor = scale.exact()
  var shares = Tally()
  shares.spread(scale, self)
  prove every place: Place { shares.at(place) == factor.mul(@at(place)) } by {
    rational.identities(factor.mul(@at(place)))
  }

  proof divided_by_sum(self, factor, shares)
  shares
}

proof fn sum_grows(before: Tally, after: Tally, place: Place, extra: Rational) {
  places = before.amounts.keys()

  require after.amounts.keys() == if before.amounts.has(place) { places } else { places + [place] }
  require after.at(place) == before.at(place).add(extra)
  require every other in places { other == place or after.at(other) == before.at(other) }

  claim after.sum() == before.sum().add(extra)

  if before.amounts.position(place) is some(at) {
    sums.one_term_grows(places, at, extra, each => before.at(each), each => after.at(each))
  } else {
    sums.same_terms(places, each => before.at(each), each => after.at(each))
    rational.identities(extra)
  }
}

proof fn divided_by_sum(whole: Tally, scale: Rational, shares: Tally) {
  require scale.mul(whole.sum()) == one(), scale.is_negative() == whole.sum().is_negative()
  require every place: Place { shares.at(place) == scale.mul(whole.at(place)) }
  claim every place: Place { shares.at(place).mul(whole.sum()) == whole.at(place) } by {
    rational.commutative(scale, whole.at(place))
    rational.mul_is_associative(whole.at(place), scale, whole.sum())
    rational.identities(whole.at(place))
  }

  claim if whole.has_no_negative() { shares.has_no_negative() }

  if whole.has_no_negative() {
    sums.none_negative(whole.amounts.keys(), place => whole.at(place))
    prove every place: Place { not shares.at(place).is_negative() } by {
      rational.signs(scale, whole.at(place))
    }
  }
}

pub proof fn sum_is_zero(part: Tally) {
  require part.has_no_negative()
  claim not part.sum().is_negative()
  claim (part.sum() == zero()) == every end: Place { part.at(end) == zero() }

  sums.none_negative(part.amounts.keys(), end => part.at(end))
  if every end: Place { part.at(end) == zero() } {
    sums.all_zero(part.amounts.keys(), end => part.at(end))
  }
}
