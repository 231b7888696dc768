// Sums of rational numbers, for claims to use. None of this is compiled.

import ./rational { Rational, zero }

pub spec fn sum_over<T: Exact>(items: [T], term: fn(T) -> Rational) -> Rational {
  if items.size == 0 { return zero() }
  sum_over(items[..items.size - 1], term).add(term(items[items.size - 1]))
}

pub proof fn one_more<T: Exact>(items: [T], done: Int, term: fn(T) -> Rational) {
  require 0 <= done < items.size
  claim sum_over(items[..done + 1], term) == sum_over(items[..done], term).add(term(items[done]))
}

pub proof fn same_terms<T: Exact>(items: [T], f: fn(T) -> Rational, g: fn(T) -> Rational) {
  require every item in items { f(item) == g(item) }
  claim sum_over(items, f) == sum_over(items, g)

  if items.size > 0 { same_terms(items[..items.size - 1], f, g) }
}

pub proof fn one_term_grows<T: Exact>(
  items: [T],
  at: Int,
  extra: Rational,
  before: fn(T) -> Rational,
  after: fn(T) -> Rational,
) {
  require 0 <= at < items.size, after(items[at]) == before(items[at]).add(extra)
  require every i, item in items { i == at or after(item) == before(item) }
  claim sum_over(items, after) == sum_over(items, before).add(extra)

  earlier = items[..items.size - 1]
  last = before(items[items.size - 1])
  rational.add_is_associative(sum_over(earlier, before), last, extra)
  if at == items.size - 1 {
    same_terms(earlier, before, after)
  } else {
    one_term_grows(earlier, at, extra, before, after)
    rational.add_is_associative(sum_over(earlier, before), extra, last)
    rational.commutative(last, extra)
  }
}
