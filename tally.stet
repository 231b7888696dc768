// The amounts in a table of figures, by where they ended up.

import ./fraction { Fraction }
import ./piles { Piece }
import ./place { Place }
import ./proofs/rational { Rational, zero }
import ./proofs/sums { sum_over }

pub data Amount { value: Fraction, is_estimated: Bool = false }

pub fn Amount.plus(self, other: Amount) -> Amount {
  Amount { value: @value.add(other.value), is_estimated: @is_estimated or other.is_estimated }
}

pub Amount is Piece {
  fn plus_all(self, others: [Amount]) -> Amount {
    claim result.is_sum_of(self, others)

    proof sums.first_and_later(others, other => other.value.exact())
    if others is [only] { return @plus(only) }
    values = others.map(other => other.value)
    proof sums.paired(values, others, value => value.exact(), other => other.value.exact())
    is_estimated = others.any(other => other.is_estimated)
    @plus(Amount { value: Fraction.sum(values), is_estimated })
  }

  spec fn is_sum_of(self, first: Amount, others: [Amount]) -> Bool {
    @value.exact() == first.value.exact().add(sum_over(others, other => other.value.exact()))
      and @is_estimated == (first.is_estimated or any other in others { other.is_estimated })
  }
}

// An amount of 0 keeps its entry, since it may still be an estimate.
pub type Tally { pub readonly amounts: Map<Place, Amount> }

pub spec fn Tally.at(self, place: Place) -> Rational {
  if @amounts.get(place) is some(amount) { amount.value.exact() } else { zero() }
}

pub spec fn Tally.has(self, place: Place) -> Bool { @amounts.has(place) }

pub spec fn Tally.is_marked(self, place: Place) -> Bool {
  @amounts.get(place) is some(amount) and amount.is_estimated
}

pub spec fn Tally.holds(self, place: Place, value: Fraction, is_estimated: Bool) -> Bool {
  @has(place) and @at(place) == value.exact() and @is_marked(place) == is_estimated
}

pub spec fn Tally.agrees_at(self, place: Place, other: Tally) -> Bool {
  @has(place) == other.has(place)
    and @at(place) == other.at(place)
    and @is_marked(place) == other.is_marked(place)
}

pub spec fn Tally.has_no_negative(self) -> Bool {
  every place: Place { not @at(place).is_negative() }
}

pub spec fn Tally.sum(self) -> Rational { sum_over(@amounts.keys(), place => @at(place)) }

pub fn Tally.new() -> Tally {
  claim result.amounts.size == 0 and result.sum() == zero()

  Tally { amounts: Map() }
}

pub fn Tally.of(take amounts: Map<Place, Amount>) -> Tally { Tally { amounts } }

pub fn Tally.add(edit self, place: Place, take amount: Amount) {
  spec extra = (old amount).value.exact()
  claim @sum() == (old self).sum().add(extra) by {
    (keys, new_keys) = ((old @amounts).keys(), @amounts.keys())
    sums.one_entry_grows(
      keys,
      new_keys,
      place,
      extra,
      each => (old self).at(each),
      each => @at(each),
    )
  }

  claim every each: Place {
    @at(each) == if each == place { (old self).at(each).add(extra) } else { (old self).at(each) }
  }

  claim every each: Place { @has(each) == ((old self).has(each) or each == place) }
  claim every each: Place {
    @is_marked(each)
      == ((old self).is_marked(each) or (each == place and (old amount).is_estimated))
  }

  claim if (old self).has_no_negative() and not extra.is_negative() { @has_no_negative() } by {
    rational.signs((old self).at(place), extra)
  }

  proof rational.identities(extra)
  @amounts[place] = if @amounts.get(place) is some(held) { held.plus(amount) } else { amount }
}

pub fn Tally.add_all(edit self, other: Tally) {
  claim @sum() == (old self).sum().add(other.sum())
  claim every each: Place { @at(each) == (old self).at(each).add(other.at(each)) } by {
    rational.identities((old self).at(each))
  }

  claim every each: Place { @has(each) == ((old self).has(each) or other.has(each)) }
  claim every each: Place {
    @is_marked(each) == ((old self).is_marked(each) or other.is_marked(each))
  }

  claim if (old self).has_no_negative() and other.has_no_negative() { @has_no_negative() }

  proof rational.identities(@sum())
  spec var done = 0
  for place, amount in other.amounts {
    spec added = sum_over(other.amounts.keys()[..done], each => other.at(each))

    invariant 0 <= done and done + _rest.size() == other.amounts.size
    invariant @sum() == (old self).sum().add(added)
    invariant if (old self).has_no_negative() and other.has_no_negative() { @has_no_negative() }
    invariant every each: Place {
      is_done = other.has(each) and not _rest.has(each)
      held = (old self).at(each)
      @at(each) == (if is_done { held.add(other.at(each)) } else { held })
        and @has(each) == ((old self).has(each) or is_done)
        and @is_marked(each) == ((old self).is_marked(each) or (is_done and other.is_marked(each)))
    }

    proof rational.add_is_associative((old self).sum(), added, amount.value.exact())
    @add(place, amount)
    spec done += 1
  }
}

pub fn Tally.remove_if_zero(edit self, place: Place) {
  claim @sum() == (old self).sum() by {
    sums.same_terms(@amounts.keys(), each => @at(each), each => (old self).at(each))
    sums.same_items(@amounts.keys(), (old @amounts).keys(), each => (old self).at(each))
  }

  claim @at(place) == (old self).at(place) and @has(place) == (@at(place) != zero())
  claim every each: Place { each == place or @agrees_at(each, old self) }

  if @value_at(place).is_zero() { @amounts.swap_remove(place) }
}

pub fn Tally.value_at(self, place: Place) -> Fraction {
  @amounts.get(place)?.value else Fraction(0)
}

pub fn Tally.total(self) -> Fraction {
  claim result.exact() == @sum()

  values = @amounts.map((_, amount) => amount.value)
  proof sums.paired(values, @amounts.keys(), value => value.exact(), place => @at(place))
  Fraction.sum(values)
}
