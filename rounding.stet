// Rounding by largest remainders, which keeps the total.

import ./fraction { Fraction }
import ./rational
import ./tally { Amount, Place, Tally }

// What rounding down took off the amount at a place.
data Remainder { place: Place, value: Fraction }

pub fn to_multiples(exact: Tally, total: Fraction, unit: Fraction) -> Tally {
  claim result.sum() == total.exact()

  var rounded = Tally(), remainders = List<Remainder>()
  for place, amount in exact.amounts {
    if place is :rounding { continue }
    floor = count_units(amount.value, unit, :floor).mul(unit)
    rounded.add(place, Amount { ..amount, value: floor })
    remainders.push(Remainder { place, value: amount.value.sub(floor) })
  }

  // Each remainder is less than a unit, so there are never more units to give back than remainders
  // above 0. An amount that was round already therefore stays as it is.
  taken = total.sub(exact.value_at(:rounding)).sub(rounded.total())
  spare_units =
    count_units(taken, unit, :half_even).to_int() else panic("each amount lost under a unit")
  remainders.sort_with(is_served_first)
  for remainder in remainders[..spare_units] {
    rounded.add(remainder.place, Amount { value: unit })
  }

  difference = total.sub(rounded.total())
  proof rational.identities(rounded.sum())
  if not difference.is_zero() { rounded.add(:rounding, Amount { value: difference }) }
  rounded
}

// Ties go by name, so that equal figures round alike whatever order they were put together in.
fn is_served_first(a: Remainder, b: Remainder) -> Bool {
  if a.value == b.value {
    sort_key(a.place) < sort_key(b.place)
  } else {
    a.value.compare(b.value) > 0
  }
}

fn sort_key(place: Place) -> (Int, Str, Str) {
  match place {
    :category(category) => (0, "", category)
    :unmapped(scheme, category) => (1, scheme, category)
    :rounding => (2, "", "")
  }
}

fn count_units(value: Fraction, unit: Fraction, rounding: Round) -> Fraction {
  units = value.div(unit) else panic("a unit is above 0")
  units.round(rounding)
}
