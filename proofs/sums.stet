// Sums of rational numbers, for claims to use. None of this is compiled.

import ./rational { Rational, zero }

pub spec fn sum_over<T: Exact>(items: [T], term: fn(T) -> Rational) -> Rational {
  if items.size == 0 { return zero() }
  sum_over(items[..items.size - 1], term).add(term(items[items.size - 1]))
}

pub proof fn same_terms<T: Exact>(items: [T], f: fn(T) -> Rational, g: fn(T) -> Rational) {
  require every item in items { f(item) == g(item) }
  claim sum_over(items, f) == sum_over(items, g)

  if items.size > 0 { same_terms(items[..items.size - 1], f, g) }
}

pub proof fn paired<T: Exact, U: Exact>(
  xs: [T],
  ys: [U],
  f: fn(T) -> Rational,
  g: fn(U) -> Rational,
) {
  require xs.size == ys.size, every at, x in xs { f(x) == g(ys[at]) }
  claim sum_over(xs, f) == sum_over(ys, g)

  if xs.size > 0 { paired(xs[..xs.size - 1], ys[..ys.size - 1], f, g) }
}

pub proof fn joined<T: Exact>(xs: [T], ys: [T], term: fn(T) -> Rational) {
  claim sum_over(xs + ys, term) == sum_over(xs, term).add(sum_over(ys, term))

  rational.identities(sum_over(xs, term))
  if ys.size > 0 {
    earlier = ys[..ys.size - 1]
    joined(xs, earlier, term)
    rational.add_is_associative(sum_over(xs, term), sum_over(earlier, term), term(ys[ys.size - 1]))
  }
}

pub proof fn first_and_later<T: Exact>(items: [T], term: fn(T) -> Rational) {
  claim if items.size == 1 { sum_over(items, term) == term(items[0]) }
  claim if items.size > 0 {
    sum_over(items, term) == term(items[0]).add(sum_over(items[1..], term))
  }

  if items.size > 0 {
    joined(items[..1], items[1..], term)
    rational.identities(term(items[0]))
  }
}

pub proof fn one_term_grows<T: Exact>(
  items: [T],
  at: Int,
  extra: Rational,
  before: fn(T) -> Rational,
  after: fn(T) -> Rational,
) {
  require 0 <= at < items.size, after(items[at]) == before(items[at]).add(extra)
  require every i, item in items { i == at or after(item) == before(item) }
  claim sum_over(items, after) == sum_over(items, before).add(extra)

  earlier = items[..items.size - 1]
  last = before(items[items.size - 1])
  rational.add_is_associative(sum_over(earlier, before), last, extra)
  if at < items.size - 1 {
    one_term_grows(earlier, at, extra, before, after)
    rational.add_is_associative(sum_over(earlier, before), extra, last)
  }
}

// The same for a map's entries, where `key` is added at the end if it's new.
pub proof fn one_entry_grows<T: Exact + Equal>(
  keys: [T],
  new_keys: [T],
  key: T,
  extra: Rational,
  before: fn(T) -> Rational,
  after: fn(T) -> Rational,
) {
  require is_distinct(keys), after(key) == before(key).add(extra)
  require if keys.has(key) {
    new_keys == keys
  } else {
    new_keys == keys + [key] and before(key) == zero()
  }

  require every other in keys { other == key or after(other) == before(other) }
  claim sum_over(new_keys, after) == sum_over(keys, before).add(extra)

  if keys.find(key) is some(at) {
    one_term_grows(keys, at, extra, before, after)
  } else {
    same_terms(keys, before, after)
    rational.identities(extra)
  }
}

pub proof fn all_zero<T: Exact>(items: [T], term: fn(T) -> Rational) {
  require every item in items { term(item) == zero() }
  claim sum_over(items, term) == zero()

  if items.size > 0 { all_zero(items[..items.size - 1], term) }
}

pub proof fn none_negative<T: Exact>(items: [T], term: fn(T) -> Rational) {
  require every item in items { not term(item).is_negative() }
  claim not sum_over(items, term).is_negative()
  claim if sum_over(items, term) == zero() {
    every item in items { term(item) == zero() }
  }

  if items.size > 0 {
    earlier = items[..items.size - 1]
    none_negative(earlier, term)
    rational.signs(sum_over(earlier, term), term(items[items.size - 1]))
  }
}

pub proof fn in_order<T: Exact>(items: [T], lesser: fn(T) -> Rational, greater: fn(T) -> Rational) {
  require every item in items { lesser(item).is_at_most(greater(item)) }
  claim sum_over(items, lesser).is_at_most(sum_over(items, greater))

  if items.size > 0 {
    (earlier, last) = (items[..items.size - 1], items[items.size - 1])
    (less, more) = (sum_over(earlier, lesser), sum_over(earlier, greater))
    in_order(earlier, lesser, greater)
    rational.adding_keeps_order(less, more, greater(last))
    rational.commutative(less, greater(last))
    rational.order_is_transitive(
      less.add(lesser(last)),
      less.add(greater(last)),
      more.add(greater(last)),
    )
  }
}

pub proof fn scaled<T: Exact>(
  items: [T],
  factor: Rational,
  term: fn(T) -> Rational,
  product: fn(T) -> Rational,
) {
  require every item in items { product(item) == factor.mul(term(item)) }
  claim sum_over(items, product) == factor.mul(sum_over(items, term))

  rational.identities(factor)
  if items.size > 0 {
    earlier = items[..items.size - 1]
    scaled(earlier, factor, term, product)
    rational.distributive(factor, sum_over(earlier, term), term(items[items.size - 1]))
  }
}

pub proof fn added<T: Exact>(
  items: [T],
  f: fn(T) -> Rational,
  g: fn(T) -> Rational,
  both: fn(T) -> Rational,
) {
  require every item in items { both(item) == f(item).add(g(item)) }
  claim sum_over(items, both) == sum_over(items, f).add(sum_over(items, g))

  if items.size > 0 {
    (earlier, last) = (items[..items.size - 1], items[items.size - 1])
    added(earlier, f, g, both)
    rational.swap_middle(sum_over(earlier, f), sum_over(earlier, g), f(last), g(last))
  }
}

pub proof fn by_rows_or_columns<T: Exact, U: Exact>(
  rows: [T],
  columns: [U],
  cell: fn(T, U) -> Rational,
  row_sum: fn(T) -> Rational,
  column_sum: fn(U) -> Rational,
) {
  require every row in rows {
    row_sum(row) == sum_over(columns, column => cell(row, column))
  }

  require every column in columns {
    column_sum(column) == sum_over(rows, row => cell(row, column))
  }

  claim sum_over(rows, row_sum) == sum_over(columns, column_sum)

  swapped(rows, columns, cell)
  same_terms(rows, row_sum, row => sum_over(columns, column => cell(row, column)))
  same_terms(columns, column_sum, column => sum_over(rows, row => cell(row, column)))
}

proof fn swapped<T: Exact, U: Exact>(rows: [T], columns: [U], cell: fn(T, U) -> Rational) {
  claim sum_over(rows, row => sum_over(columns, column => cell(row, column)))
    == sum_over(columns, column => sum_over(rows, row => cell(row, column)))

  if rows.size == 0 {
    all_zero(columns, column => sum_over(rows, row => cell(row, column)))
  } else {
    (earlier, last) = (rows[..rows.size - 1], rows[rows.size - 1])
    swapped(earlier, columns, cell)
    added(
      columns,
      column => sum_over(earlier, row => cell(row, column)),
      column => cell(last, column),
      column => sum_over(rows, row => cell(row, column)),
    )
  }
}

pub spec fn is_distinct<T: Exact>(items: [T]) -> Bool {
  every i in 0..items.size {
    every j in 0..i { not identical(items[i], items[j]) }
  }
}

// Neither the order of the items matters, nor those whose term is 0.
pub proof fn same_items<T: Exact + Equal>(xs: [T], ys: [T], term: fn(T) -> Rational) {
  require is_distinct(xs), is_distinct(ys)
  require every x in xs { ys.has(x) or term(x) == zero() }
  require every y in ys { xs.has(y) or term(y) == zero() }
  claim sum_over(xs, term) == sum_over(ys, term)

  prove every x in xs {
    term(x) == sum_over(ys, y => if x == y { term(x) } else { zero() })
  } by {
    picked_out(ys, x, y => if x == y { term(x) } else { zero() })
  }

  prove every y in ys {
    term(y) == sum_over(xs, x => if x == y { term(x) } else { zero() })
  } by {
    picked_out(xs, y, x => if x == y { term(x) } else { zero() })
  }

  by_rows_or_columns(xs, ys, (x, y) => if x == y { term(x) } else { zero() }, term, term)
}

pub proof fn picked_out<T: Exact + Equal>(items: [T], picked: T, term: fn(T) -> Rational) {
  require is_distinct(items), every item in items { item == picked or term(item) == zero() }
  claim sum_over(items, term) == if items.has(picked) { term(picked) } else { zero() }

  rational.identities(term(picked))
  rational.identities(zero())
  if items.size > 0 { picked_out(items[..items.size - 1], picked, term) }
}
