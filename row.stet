// Where one unit of an old category ends up. A crosswalk has a row for each category that it knows.

import ./fraction { Fraction }
import ./piles { Piece }
import ./place { Place }
import ./proofs/rational { Rational, one, zero }
import ./proofs/sums { sum_over }

// A share is rejoined if a chain brought pieces of a split together again in it. That split still
// counts, even if this is the row's only place, or the others turn out to be slivers.
pub data Share { value: Fraction, is_rejoined: Bool = false }

// Shares wait in piles only along a chain, so any that meet there are pieces of one split.
pub Share is Piece {
  fn plus_all(self, others: [Share]) -> Share {
    claim result.is_sum_of(self, others)

    proof sums.first_and_later(others, other => other.value.exact())
    if others is [only] {
      return Share { value: @value.add(only.value), is_rejoined: true }
    }

    values = others.map(other => other.value)
    proof sums.paired(values, others, value => value.exact(), other => other.value.exact())
    Share { value: @value.add(Fraction.sum(values)), is_rejoined: true }
  }

  spec fn is_sum_of(self, first: Share, others: [Share]) -> Bool {
    @is_rejoined
      and @value.exact() == first.value.exact().add(sum_over(others, other => other.value.exact()))
  }
}

// A share of 0 keeps its entry, since it still leads to its place. The shares add up to 1 once the
// row is in a crosswalk.
pub type Row { pub readonly shares: Map<Place, Share> }

pub spec fn Row.at(self, place: Place) -> Rational {
  if @shares.get(place) is some(share) { share.value.exact() } else { zero() }
}

pub spec fn Row.has(self, place: Place) -> Bool { @shares.has(place) }

pub spec fn Row.is_rejoined(self, place: Place) -> Bool {
  @shares.get(place) is some(share) and share.is_rejoined
}

pub spec fn Row.agrees_at(self, place: Place, other: Row) -> Bool {
  @has(place) == other.has(place)
    and @at(place) == other.at(place)
    and @is_rejoined(place) == other.is_rejoined(place)
}

pub spec fn Row.is_like(self, other: Row) -> Bool {
  every place: Place { @agrees_at(place, other) }
}

pub spec fn Row.has_no_negative(self) -> Bool {
  every place: Place { not @at(place).is_negative() }
}

pub spec fn Row.sum(self) -> Rational { sum_over(@shares.keys(), place => @at(place)) }

pub spec fn Row.has_proportions_of(self, whole: Row) -> Bool {
  every place: Place {
    @at(place).mul(whole.sum()) == whole.at(place)
      and @has(place) == whole.has(place)
      and @is_rejoined(place) == whole.is_rejoined(place)
  }
}

pub fn Row.new() -> Row {
  claim result.shares.size == 0 and result.sum() == zero()

  Row { shares: Map() }
}

pub fn Row.of(take shares: Map<Place, Share>) -> Row { Row { shares } }

// Adding to a place doesn't make it rejoined, since a blend's crosswalks may simply agree on it.
pub fn Row.add(edit self, place: Place, take share: Share) {
  spec extra = (old share).value.exact()
  claim @sum() == (old self).sum().add(extra) by {
    (keys, new_keys) = ((old @shares).keys(), @shares.keys())
    sums.one_entry_grows(
      keys,
      new_keys,
      place,
      extra,
      each => (old self).at(each),
      each => @at(each),
    )
  }

  claim every each: Place {
    @at(each) == if each == place { (old self).at(each).add(extra) } else { (old self).at(each) }
  }

  claim every each: Place { @has(each) == ((old self).has(each) or each == place) }
  claim every each: Place {
    @is_rejoined(each)
      == ((old self).is_rejoined(each) or (each == place and (old share).is_rejoined))
  }

  claim if (old self).has_no_negative() and not extra.is_negative() { @has_no_negative() } by {
    rational.signs((old self).at(place), extra)
  }

  proof rational.identities(extra)
  if edit @shares.get(place) is some(held) {
    held.value = held.value.add(share.value)
    if share.is_rejoined { held.is_rejoined = true }
  } else {
    @shares[place] = share
  }
}

pub fn Row.value_at(self, place: Place) -> Fraction { @shares.get(place)?.value else Fraction(0) }

pub fn Row.total(self) -> Fraction {
  claim result.exact() == @sum()

  values = @shares.map((_, share) => share.value)
  proof sums.paired(values, @shares.keys(), value => value.exact(), place => @at(place))
  Fraction.sum(values)
}

pub fn Row.categories(self) -> List<Text> {
  claim every name: Text { result.has(name) == @has(:category(name)) }

  @shares.filter_map((place, _) => if place is :category(name) { some(name) } else { none })
}

// Adds each share of `row`, multiplied by `value`.
pub fn Row.spread(edit self, value: Fraction, row: Row) {
  spec whole = value.exact()
  claim @sum() == (old self).sum().add(whole.mul(row.sum()))
  claim every each: Place {
    @at(each) == (old self).at(each).add(whole.mul(row.at(each)))
  } by {
    rational.identities((old self).at(each))
  }

  claim every each: Place { @has(each) == ((old self).has(each) or row.has(each)) }
  claim every each: Place {
    @is_rejoined(each) == ((old self).is_rejoined(each) or row.is_rejoined(each))
  }

  claim every each: Place {
    if (old self).has_no_negative() and row.has_no_negative() and not whole.is_negative() {
      not @at(each).is_negative()
    }
  } by {
    rational.signs(whole, row.at(each))
    rational.signs((old self).at(each), whole.mul(row.at(each)))
  }

  proof {
    rational.identities(whole)
    rational.identities(@sum())
  }

  spec var done = 0
  for place, share in row.shares {
    spec shared = sum_over(row.shares.keys()[..done], each => row.at(each))

    invariant 0 <= done and done + _rest.size() == row.shares.size
    invariant @sum() == (old self).sum().add(whole.mul(shared))
    invariant every each: Place {
      is_done = row.has(each) and not _rest.has(each)
      held = (old self).at(each)
      @at(each) == (if is_done { held.add(whole.mul(row.at(each))) } else { held })
        and @has(each) == ((old self).has(each) or is_done)
        and @is_rejoined(each)
          == ((old self).is_rejoined(each) or (is_done and row.is_rejoined(each)))
    }

    proof rational.one_more_part((old self).sum(), whole, shared, share.value.exact())
    @add(place, Share { value: value.mul(share.value), is_rejoined: share.is_rejoined })
    spec done += 1
  }
}

// Whether a row rests on a split: it has several places, or it had them earlier in a chain.
pub fn Row.is_split(self) -> Bool {
  @shares.size > 1 or @shares.any((_, share) => share.is_rejoined)
}

// Scales the shares so that they add up to 1. Returns none if they add up to 0.
pub fn Row.proportions(self) -> Row? {
  claim if result is some(scaled) { scaled.sum() == one() } by { rational.identities(one()) }
  claim (result is none) == (@sum() == zero())
  claim if result is some(scaled) { scaled.has_proportions_of(self) }
  claim if result is some(scaled) and @has_no_negative() { scaled.has_no_negative() }

  scale = try @total().reciprocal()
  spec factor = scale.exact()
  var scaled = Row()
  scaled.spread(scale, self)
  prove every place: Place { scaled.at(place) == factor.mul(@at(place)) } by {
    rational.identities(factor.mul(@at(place)))
  }

  proof divided_by_sum(self, factor, scaled)
  scaled
}

proof fn divided_by_sum(whole: Row, scale: Rational, scaled: Row) {
  require scale.mul(whole.sum()) == one(), scale.is_negative() == whole.sum().is_negative()
  require every place: Place { scaled.at(place) == scale.mul(whole.at(place)) }
  claim every place: Place { scaled.at(place).mul(whole.sum()) == whole.at(place) } by {
    rational.commutative(scale, whole.at(place))
    rational.mul_is_associative(whole.at(place), scale, whole.sum())
    rational.identities(whole.at(place))
  }

  claim if whole.has_no_negative() { scaled.has_no_negative() }

  if whole.has_no_negative() {
    sums.none_negative(whole.shares.keys(), place => whole.at(place))
    prove every place: Place { not scaled.at(place).is_negative() } by {
      rational.signs(scale, whole.at(place))
    }
  }
}

pub proof fn sum_is_zero(part: Row) {
  require part.has_no_negative()
  claim not part.sum().is_negative()
  claim (part.sum() == zero()) == every end: Place { part.at(end) == zero() }

  sums.none_negative(part.shares.keys(), end => part.at(end))
  if every end: Place { part.at(end) == zero() } {
    sums.all_zero(part.shares.keys(), end => part.at(end))
  }
}
