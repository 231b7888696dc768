// Rounding by largest remainders, which keeps the total.

import ./fraction { Fraction }
import ./place { Place }
import ./proofs/rational { Rational }
import ./tally { Amount, Tally }

// What rounding down took off the amount at a place.
data Remainder { place: Place, value: Fraction }

pub fn to_multiples(exact: Tally, total: Fraction, unit: Fraction) -> Tally {
  proved require not unit.exact().is_negative()
  claim result.sum() == total.exact()
  claim is_rounding_of(result, exact, unit.exact())

  var rounded = Tally(), unmarked = List<Remainder>(), marked = List<Remainder>()
  for place, amount in exact.amounts {
    invariant every each: Place {
      rounded.has(each) == (exact.has(each) and not _rest.has(each) and each is not :rounding)
    }

    invariant every each: Place {
      if rounded.has(each) {
        rounded.at(each) == exact.at(each).rounded_down(unit.exact())
          and rounded.is_marked(each) == exact.is_marked(each)
      }
    }

    invariant unmarked.all_distinct(each => each.place)
      and every each in unmarked { rounded.has(each.place) and not exact.is_marked(each.place) }

    invariant marked.all_distinct(each => each.place)
      and every each in marked { rounded.has(each.place) and exact.is_marked(each.place) }

    if place is :rounding { continue }
    floor = rounded_down(amount.value, unit)
    proof rational.identities(floor.exact())
    rounded.add(place, Amount { ..amount, value: floor })
    remainder = Remainder { place, value: amount.value.sub(floor) }
    if amount.is_estimated { marked.push(remainder) } else { unmarked.push(remainder) }
  }

  // Amounts that aren't estimated share only the units that they lost themselves. If they competed
  // with estimates, an assumed split would decide which way they go.
  unmarked_units = nearest_units(Fraction.sum(unmarked.map(each => each.value)), unit)
  all_units = nearest_units(total.sub(exact.value_at(:rounding)).sub(rounded.total()), unit)
  give_back(edit rounded, unmarked, unmarked_units, unit)
  give_back(edit rounded, marked, all_units - unmarked_units, unit)

  difference = total.sub(rounded.total())
  proof rational.identities(rounded.sum())
  if not difference.is_zero() { rounded.add(:rounding, Amount { value: difference }) }
  rounded
}

// Half a unit always goes up. If it went to an even count, a split could change the rounded total.
fn nearest_units(taken: Fraction, unit: Fraction) -> Int {
  in_units(taken, unit).round(:half_up).to_int() else panic("each amount lost under a unit")
}

// Adds a unit to the `count` amounts with the largest remainders. Each remainder is less than a
// unit, so there are never more units than remainders above 0, and a round amount stays as it is.
fn give_back(edit rounded: Tally, take remainders: List<Remainder>, count: Int, unit: Fraction) {
  proved require remainders.all_distinct(each => each.place)
  proved require every each in remainders { rounded.has(each.place) }
  claim every each: Place {
    (floors, is_listed) = (old rounded, any listed in old remainders { listed.place == each })
    rounded.has(each) == floors.has(each)
      and rounded.is_marked(each) == floors.is_marked(each)
      and (rounded.at(each) == floors.at(each)
        or (is_listed and rounded.at(each) == floors.at(each).add(unit.exact())))
  }

  remainders.sort_with(is_served_first)
  spec floors = rounded
  prove remainders.all_distinct(each => each.place)
    and every each in remainders { rounded.has(each.place) }
  for at, remainder in remainders[..count] {
    invariant every each: Place {
      is_served = any earlier in remainders[..at] { earlier.place == each }
      rounded.at(each)
          == (if is_served { floors.at(each).add(unit.exact()) } else { floors.at(each) })
        and rounded.has(each) == floors.has(each)
        and rounded.is_marked(each) == floors.is_marked(each)
    }

    rounded.add(remainder.place, Amount { value: unit })
  }
}

// Ties go by name, so that equal figures round alike whatever order they were put together in.
fn is_served_first(a: Remainder, b: Remainder) -> Bool {
  if a.value == b.value {
    sort_key(a.place) < sort_key(b.place)
  } else {
    a.value.compare(b.value) > 0
  }
}

fn sort_key(place: Place) -> (Int, Str, Str) {
  match place {
    :category(category) => (0, "", category)
    :unmapped(scheme, category) => (1, scheme, category)
    :rounding => (2, "", "")
  }
}

pub fn rounded_down(value: Fraction, unit: Fraction) -> Fraction {
  proved require not unit.exact().is_negative()
  claim result.exact() == value.exact().rounded_down(unit.exact())

  units = in_units(value, unit)
  proof rational.whole_units(units.exact(), unit.exact())
  units.round(:floor).mul(unit)
}

pub fn rounded_up(value: Fraction, unit: Fraction) -> Fraction {
  proved require not unit.exact().is_negative()
  claim result.exact() == value.exact().rounded_up(unit.exact())

  floor = rounded_down(value, unit)
  if floor.compare(value) == 0 { floor } else { floor.add(unit) }
}

fn in_units(value: Fraction, unit: Fraction) -> Fraction {
  value.div(unit) else panic("a unit is above 0")
}

// Each amount keeps its place and its mark, and is the multiple at or below it, or the next one.
pub spec fn is_rounding_of(rounded: Tally, exact: Tally, unit: Rational) -> Bool {
  every place: Place {
    floor = exact.at(place).rounded_down(unit)
    if place is not :rounding {
      rounded.has(place) == exact.has(place)
        and rounded.is_marked(place) == exact.is_marked(place)
        and (not exact.has(place)
          or rounded.at(place) == floor
          or rounded.at(place) == floor.add(unit))
    }
  }
}
