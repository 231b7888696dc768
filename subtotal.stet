// Adding up many fractions. The slow step is finding what two long numbers have in common, so
// this takes it as seldom as it can.

part of fraction

// Up to this many are added one by one. It only affects the speed.
const batch_size = 64

// Those with the same denominator are added first, or every subtotal would soon have all the
// denominators. Otherwise they keep their order, since neighbors often cancel.
internal fn Fraction.sum(values: [Fraction]) -> Fraction {
  claim result.exact() == sum_over(values, value => value.exact())

  if values.size <= batch_size { return sum_in_order(values) }
  alike = values.group_by(value => value.denominator)
  totals = alike.map((_, group) => sum_in_order(group))
  proof groups_add_up(values, alike, totals)
  sum_in_order(totals)
}

fn sum_in_order(values: [Fraction]) -> Fraction {
  claim result.exact() == total_of(values)

  proof if values.size > 0 { rational.identities(values[0].exact()) }
  match values {
    [only] => only
    [first, second] => first.add(second)
    else => Subtotal.sum(values).reduced()
  }
}

// A fraction that may not be in lowest terms yet. Any prime that could cancel is in `shared`, as
// many times as it's in the denominator.
type Subtotal { numerator: Integer, denominator: Integer, shared: Integer }
  claim @denominator.value() > 0 and @shared.value() > 0

spec fn Subtotal.exact(self) -> Rational { ratio(@numerator.value(), @denominator.value()) }

fn Subtotal.of(take value: Fraction) -> Subtotal {
  claim result.exact() == (old value).exact()

  Fraction { numerator, denominator } = take value
  Subtotal { numerator, denominator, shared: Integer.from_int(1) }
}

// Adds up each half first. A running total's denominator would grow with each unrelated fraction,
// so that nearly every addition would be a long one.
fn Subtotal.sum(values: [Fraction]) -> Subtotal {
  claim result.exact() == total_of(values)
  decreases values.size

  if values.size > batch_size {
    (front, back) = (values[..values.size / 2], values[values.size / 2..])
    proof sums.joined(front, back, value => value.exact())
    return Subtotal.sum(front).add(Subtotal.sum(back))
  }

  var total = Subtotal.of(Fraction(0))
  for at, value in values {
    invariant total.exact() == total_of(values[..at])

    total = total.add(Subtotal.of(value))
  }

  total
}

// Where the denominators have much in common, canceling is slow and can wait. Otherwise it's done
// at once, or factors that could have been canceled would pile up.
fn Subtotal.add(self, other: Subtotal) -> Subtotal {
  claim result.exact() == @exact().add(other.exact())

  below = factor(@denominator, other.denominator)
  sum = Subtotal {
    numerator: @numerator.mul(below.right).add(other.numerator.mul(below.left)),
    denominator: @denominator.mul(below.right),
    shared: least_multiple(least_multiple(@shared, other.shared), below.common),
  }

  proof is_sum_of_subtotals(sum, self, other, below)
  can_wait = 4 * below.common.magnitude.bit_length() >= sum.denominator.magnitude.bit_length()
  if can_wait { sum } else { Subtotal.of(sum.reduced()) }
}

fn Subtotal.reduced(self) -> Fraction {
  claim result.exact() == @exact() by { is_ratio(result, @numerator.value(), @denominator.value()) }

  above = factor(@numerator, @shared)
  Fraction { numerator: above.left, denominator: divide_exactly(@denominator, above.common) }
}

fn least_multiple(a: Integer, b: Integer) -> Integer {
  proved require a.value() > 0, b.value() > 0
  claim result.value() > 0

  if is_one(a) { b } else { a.mul(factor(a, b).right) }
}
