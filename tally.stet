// Amounts by where they ended up. A table of figures is a tally, and so is each row of a crosswalk,
// which says where one unit of an old category ends up.

import ./fraction { Fraction }

pub type Place =
  | category(Text)                          // A category of the current scheme.
  | unmapped(scheme: Text, category: Text)  // Left behind in an earlier scheme.
  | rounding                                // What a rounded total differs by from the exact one.

pub data Amount { value: Fraction, is_estimated: Bool = false }

pub fn Amount.plus(self, other: Amount) -> Amount {
  Amount { value: @value.add(other.value), is_estimated: @is_estimated or other.is_estimated }
}

// An amount of 0 keeps its entry, since it may still be an estimate.
pub type Tally { pub readonly amounts: Map<Place, Amount> }

pub fn Tally.new() -> Tally { Tally { amounts: Map() } }

pub fn Tally.add(edit self, place: Place, take amount: Amount) {
  @amounts[place] = if @amounts.get(place) is some(held) { held.plus(amount) } else { amount }
}

pub fn Tally.value_at(self, place: Place) -> Fraction {
  @amounts.get(place)?.value else Fraction(0)
}

pub fn Tally.categories(self) -> List<Text> {
  @amounts.filter_map((place, _) => if place is :category(name) { some(name) } else { none })
}

pub fn Tally.total(self) -> Fraction {
  var total = Fraction(0)
  for _, amount in @amounts { total = total.add(amount.value) }
  total
}

// Divides `amount` among the places of `row`, by the share that each has there.
pub fn Tally.spread(edit self, amount: Amount, row: Tally) {
  is_estimated = amount.is_estimated or row.is_split()
  for place, share in row.amounts {
    @add(place, Amount { value: amount.value.mul(share.value), is_estimated })
  }
}

// Whether a row rests on a split: it has several places, or it had them earlier in a chain.
pub fn Tally.is_split(self) -> Bool {
  @amounts.size > 1 or @amounts.any((_, share) => share.is_estimated)
}

// Scales the amounts so that they add up to 1. Returns none if they add up to 0.
pub fn Tally.proportions(self) -> Tally? {
  scale = try Fraction(1).div(@total())
  var shares = Tally()
  shares.spread(Amount { value: scale }, self)
  shares
}
