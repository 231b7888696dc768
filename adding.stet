// Adding up many fractions. The slow step is canceling, which has to find what two long numbers
// have in common, so this takes it as seldom as it can. The constants here only affect the speed,
// and are rough. test/adding_up.stet and the scripts on going back time what they're for.

part of fraction

// Canceling is quick while a denominator fits in two machine words, as an ordinary figure's does.
// Grouping such values or putting off canceling only adds work, up to half as much again.
const quick_to_cancel_bits = 128

// Grouping hashes and copies every value, which only pays if denominators repeat. They do among the
// many tracts of a few districts, but may not among a few pieces.
const max_ungrouped = 64

// Halving ends with two subtotals of like length, whose common factor is the slowest kind to find.
// Up to this many values are added one by one instead, so that one side is always a single value.
const max_one_by_one = 64

// A subtotal waits to be canceled if its denominator is at most this many times as long as the
// factor that its two parts shared. Never waiting is much slower, and always waiting can be too,
// but anything from 2 to 16 does about as well as this.
const max_length_ratio = 4

// The three ways give the same answer. Each later one takes more work to set up, and saves more
// canceling.
internal fn Fraction.sum(values: [Fraction]) -> Fraction {
  claim result.exact() == sum_over(values, value => value.exact())

  // Two values need only one addition, so there's no canceling to put off.
  if values.size <= 2 or values.all(value => value.is_quick_to_cancel()) {
    sum_canceling_at_once(values)
  } else if values.size <= max_ungrouped {
    sum_canceling_late(values)
  } else {
    sum_by_denominator(values)
  }
}

fn Fraction.is_quick_to_cancel(self) -> Bool {
  @denominator.magnitude.bit_length() <= quick_to_cancel_bits
}

// Adds up each half first. A running total's denominator would grow with each unrelated fraction,
// so that nearly every addition would be a long one.
fn sum_canceling_at_once(values: [Fraction]) -> Fraction {
  claim result.exact() == total_of(values)
  decreases values.size

  if values.is_empty() { return Fraction(0) }
  proof rational.identities(values[0].exact())
  if values.size == 1 { return values[0] }
  middle = values.size / 2
  proof sums.joined(values[..middle], values[middle..], value => value.exact())
  sum_canceling_at_once(values[..middle]).add(sum_canceling_at_once(values[middle..]))
}

// Each subtotal is left as it is for as long as that pays, and the total is canceled at the end.
fn sum_canceling_late(values: [Fraction]) -> Fraction {
  claim result.exact() == total_of(values)

  Subtotal.sum(values).reduced()
}

// Values with the same denominator are added first, or every subtotal would soon have all the
// denominators. Otherwise they keep their order, since neighbors often cancel.
fn sum_by_denominator(values: [Fraction]) -> Fraction {
  claim result.exact() == total_of(values)

  alike = values.group_by(value => value.denominator)
  totals = alike.map((_, group) => sum_canceling_late(group))
  proof groups_add_up(values, alike, totals)
  sum_canceling_late(totals)
}

// A fraction that may not be in lowest terms yet. Any prime that could cancel is in `shared`, as
// many times as it's in the denominator.
type Subtotal { numerator: Integer, denominator: Integer, shared: Integer }
  claim @denominator.value() > 0 and @shared.value() > 0

spec fn Subtotal.exact(self) -> Rational { ratio(@numerator.value(), @denominator.value()) }

fn Subtotal.of(take value: Fraction) -> Subtotal {
  claim result.exact() == (old value).exact()

  Fraction { numerator, denominator } = take value
  Subtotal { numerator, denominator, shared: Integer.from_int(1) }
}

// It goes by halves too, until few enough values are left to add one by one.
fn Subtotal.sum(values: [Fraction]) -> Subtotal {
  claim result.exact() == total_of(values)
  decreases values.size

  if values.size > max_one_by_one {
    (front, back) = (values[..values.size / 2], values[values.size / 2..])
    proof sums.joined(front, back, value => value.exact())
    return Subtotal.sum(front).add(Subtotal.sum(back))
  }

  if values.is_empty() { return Subtotal.of(Fraction(0)) }
  proof rational.identities(values[0].exact())
  var total = Subtotal.of(values[0])
  for at in 1..values.size {
    invariant total.exact() == total_of(values[..at])

    total = total.add(Subtotal.of(values[at]))
  }

  total
}

// Where the denominators have much in common, canceling is slow and can wait. Otherwise it's done
// at once, or factors that could have been canceled would pile up.
fn Subtotal.add(self, other: Subtotal) -> Subtotal {
  claim result.exact() == @exact().add(other.exact())

  below = factor(@denominator, other.denominator)
  sum = Subtotal {
    numerator: @numerator.mul(below.right).add(other.numerator.mul(below.left)),
    denominator: @denominator.mul(below.right),
    shared: least_multiple(least_multiple(@shared, other.shared), below.common),
  }

  proof is_sum_of_subtotals(sum, self, other, below)
  can_wait =
    max_length_ratio * below.common.magnitude.bit_length() >= sum.denominator.magnitude.bit_length()
  if can_wait { sum } else { Subtotal.of(sum.reduced()) }
}

fn Subtotal.reduced(self) -> Fraction {
  claim result.exact() == @exact() by { is_ratio(result, @numerator.value(), @denominator.value()) }

  above = factor(@numerator, @shared)
  Fraction { numerator: above.left, denominator: divide_exactly(@denominator, above.common) }
}

fn least_multiple(a: Integer, b: Integer) -> Integer {
  proved require a.value() > 0, b.value() > 0
  claim result.value() > 0

  if is_one(a) { b } else { a.mul(factor(a, b).right) }
}
