// Why putting off canceling, and adding like denominators first, don't change a sum.

part of fraction

spec fn total_of(values: [Fraction]) -> Rational { sum_over(values, value => value.exact()) }

proof fn is_sum_of_subtotals(sum: Subtotal, x: Subtotal, y: Subtotal, below: Factors) {
  (a, b) = (x.numerator.value(), x.denominator.value())
  (c, d) = (y.numerator.value(), y.denominator.value())
  (left, right, common) = (below.left.value(), below.right.value(), below.common.value())

  require left * common == b, right * common == d
  require sum.numerator.value() == a * right + c * left, sum.denominator.value() == b * right

  claim sum.exact() == x.exact().add(y.exact())

  rational.sum_of_ratios(a, b, c, d)
  rational.equal_ratios(a * right + c * left, b * right, a * d + c * b, b * d)
}

proof fn groups_add_up(
  values: [Fraction],
  alike: Map<Integer, List<Fraction>>,
  totals: [Fraction],
) {
  keys = alike.keys()

  require every value in values { alike.has(value.denominator) }
  require every key, group in alike {
    identical(group, values.filter(value => value.denominator == key))
  }

  require totals.size == keys.size,
    every at, key in keys { totals[at].exact() == group_total(alike, key) }

  claim total_of(totals) == total_of(values)

  prove every value in values {
    value.exact() == sum_over(keys, key => value.counted_under(key))
  } by {
    sums.picked_out(keys, value.denominator, key => value.counted_under(key))
  }

  prove every key in keys {
    group_total(alike, key) == sum_over(values, value => value.counted_under(key))
  } by {
    group_adds_up(values, key)
  }

  sums.by_rows_or_columns(
    values,
    keys,
    (value, key) => value.counted_under(key),
    value => value.exact(),
    key => group_total(alike, key),
  )
  sums.paired(totals, keys, total => total.exact(), key => group_total(alike, key))
}

spec fn group_total(alike: Map<Integer, List<Fraction>>, key: Integer) -> Rational {
  if alike.get(key) is some(group) { total_of(group) } else { rational.zero() }
}

spec fn Fraction.counted_under(self, key: Integer) -> Rational {
  if @denominator == key { @exact() } else { rational.zero() }
}

proof fn group_adds_up(values: [Fraction], key: Integer) {
  claim total_of(values.filter(value => value.denominator == key))
    == sum_over(values, value => value.counted_under(key))

  if values.size > 0 {
    earlier = values[..values.size - 1]
    group_adds_up(earlier, key)
    rational.identities(sum_over(earlier, value => value.counted_under(key)))
  }
}
