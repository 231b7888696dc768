// Adding up many fractions. The slow step is finding what two long numbers have in common, so
// this takes it as seldom as it can.

part of fraction

// These only affect the speed.
const batch_size = 64
const short_bits = 128

// Long ones with the same denominator are added first, or every subtotal would soon have all the
// denominators. Otherwise they keep their order, since neighbors often cancel.
internal fn Fraction.sum(values: [Fraction]) -> Fraction {
  claim result.exact() == sum_over(values, value => value.exact())

  is_short = values.all(value => value.denominator.magnitude.bit_length() <= short_bits)
  if is_short or values.size <= 2 { return sum_by_halves(values) }
  if values.size <= batch_size { return Subtotal.sum(values).reduced() }

  alike = values.group_by(value => value.denominator)
  totals = alike.map((_, group) => Subtotal.sum(group).reduced())
  proof groups_add_up(values, alike, totals)
  Subtotal.sum(totals).reduced()
}

// Adds up each half first. A running total's denominator would grow with each unrelated fraction,
// so that nearly every addition would be a long one.
fn sum_by_halves(values: [Fraction]) -> Fraction {
  claim result.exact() == total_of(values)
  decreases values.size

  if values.is_empty() { return Fraction(0) }
  proof rational.identities(values[0].exact())
  if values.size == 1 { return values[0] }
  middle = values.size / 2
  proof sums.joined(values[..middle], values[middle..], value => value.exact())
  sum_by_halves(values[..middle]).add(sum_by_halves(values[middle..]))
}

// A fraction that may not be in lowest terms yet. Any prime that could cancel is in `shared`, as
// many times as it's in the denominator.
type Subtotal { numerator: Integer, denominator: Integer, shared: Integer }
  claim @denominator.value() > 0 and @shared.value() > 0

spec fn Subtotal.exact(self) -> Rational { ratio(@numerator.value(), @denominator.value()) }

fn Subtotal.of(take value: Fraction) -> Subtotal {
  claim result.exact() == (old value).exact()

  Fraction { numerator, denominator } = take value
  Subtotal { numerator, denominator, shared: Integer.from_int(1) }
}

// It goes by halves too, but adds each batch one by one. For fractions this long, that's faster
// than finding what two still longer subtotals have in common.
fn Subtotal.sum(values: [Fraction]) -> Subtotal {
  claim result.exact() == total_of(values)
  decreases values.size

  if values.size > batch_size {
    (front, back) = (values[..values.size / 2], values[values.size / 2..])
    proof sums.joined(front, back, value => value.exact())
    return Subtotal.sum(front).add(Subtotal.sum(back))
  }

  if values.is_empty() { return Subtotal.of(Fraction(0)) }
  proof rational.identities(values[0].exact())
  var total = Subtotal.of(values[0])
  for at in 1..values.size {
    invariant total.exact() == total_of(values[..at])

    total = total.add(Subtotal.of(values[at]))
  }

  total
}

// Where the denominators have much in common, canceling is slow and can wait. Otherwise it's done
// at once, or factors that could have been canceled would pile up.
fn Subtotal.add(self, other: Subtotal) -> Subtotal {
  claim result.exact() == @exact().add(other.exact())

  below = factor(@denominator, other.denominator)
  sum = Subtotal {
    numerator: @numerator.mul(below.right).add(other.numerator.mul(below.left)),
    denominator: @denominator.mul(below.right),
    shared: least_multiple(least_multiple(@shared, other.shared), below.common),
  }

  proof is_sum_of_subtotals(sum, self, other, below)
  can_wait = 4 * below.common.magnitude.bit_length() >= sum.denominator.magnitude.bit_length()
  if can_wait { sum } else { Subtotal.of(sum.reduced()) }
}

fn Subtotal.reduced(self) -> Fraction {
  claim result.exact() == @exact() by { is_ratio(result, @numerator.value(), @denominator.value()) }

  above = factor(@numerator, @shared)
  Fraction { numerator: above.left, denominator: divide_exactly(@denominator, above.common) }
}

fn least_multiple(a: Integer, b: Integer) -> Integer {
  proved require a.value() > 0, b.value() > 0
  claim result.value() > 0

  if is_one(a) { b } else { a.mul(factor(a, b).right) }
}
