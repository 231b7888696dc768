// Restating figures in the new scheme.

part of crosswalk

// Restates figures in the new scheme. What was unmapped already stays so, and a category that the
// crosswalk doesn't know joins it. A result is partial if its category covers ground that the old
// scheme doesn't, or if one that leads to it has no figure or a partial one. So where a missing
// figure means none, give a 0.
pub fn Crosswalk.apply(self, given: Figures) -> Figures fails Problem {
  claim fails == (given.scheme != @from)
  claim if succeeds { result.scheme == @to and result.total() == given.total() }
  claim if succeeds {
    @restates(given.tally, result.tally) and @marks_partial(given, result)
  }

  claim if succeeds {
    every end: Place { result.tally.at(end) == @restated(given.tally, end) }
  }

  claim if succeeds and given.tally.has_no_negative() { result.tally.has_no_negative() }

  check_scheme(@from, given.scheme)
  carried = @carry(given.tally)
  partial = @partial_results(given, carried)
  Figures.of_tally(@to, carried, partial, given.total())
}

// The fraction of an old category that goes to each new one, and the fraction that's unmapped.
pub fn Crosswalk.shares(self, source: Str) -> Figures {
  claim result.scheme == @to and result.partial.size == 0
  claim @has_shares(:category(source), result.tally) and result.tally.has_no_negative()

  var shares = Tally()
  match @route_of(source) {
    :whole_to(end) => shares.add(end, Amount { value: Fraction(1) })
    :by_row(_, row) => shares = as_amounts(row)
  }

  proof shares_make_one(self, :category(source), shares)
  Figures.of_tally(@to, shares, Set(), Fraction(1))
}

// A row's shares as a table shows them, where any split makes them all estimates.
fn as_amounts(row: Row) -> Tally {
  claim every end: Place {
    result.at(end) == row.at(end)
      and result.has(end) == row.has(end)
      and result.is_marked(end) == (row.has(end) and row.is_split())
  }

  is_estimated = row.is_split()
  var amounts = Map<Place, Amount>()
  for end, share in row.shares {
    invariant every each: Place { amounts.has(each) == (row.has(each) and not _rest.has(each)) }
    invariant every each, amount in amounts {
      amount.value.exact() == row.at(each) and amount.is_estimated == is_estimated
    }

    amounts[end] = Amount { value: share.value, is_estimated }
  }

  Tally.of(amounts)
}

fn Crosswalk.carry(self, given: Tally) -> Tally {
  claim result.sum() == given.sum()
  claim @restates(given, result)
  claim if given.has_no_negative() { result.has_no_negative() }

  var arrived = Piles<Amount>()
  spec var done = 0
  for start, amount in given.amounts {
    invariant 0 <= done and done + _rest.size() == given.amounts.size
    invariant @piles_up(given, given.amounts.keys()[..done], arrived)

    @send(start, amount, edit arrived)
    spec done += 1
  }

  carried = added_up(arrived)
  proof restating_keeps_total(self, given, carried)
  proof if given.has_no_negative() { restating_keeps_signs(self, given, carried) }
  carried
}

// Carries one amount across, and adds its pieces to those that have arrived.
fn Crosswalk.send(self, start: Place, amount: Amount, edit arrived: Piles<Amount>) {
  claim every end: Place {
    piled_amount(arrived, end)
      == piled_amount(old arrived, end).add(amount.value.exact().mul(@weight(start, end)))
  } by {
    rational.identities(piled_amount(old arrived, end))
  }

  claim every end: Place {
    arrived.has(end) == ((old arrived).has(end) or @leads(start, end))
  }

  claim every end: Place {
    is_marking = @leads(start, end) and (amount.is_estimated or @splits(start))
    has_estimate(arrived, end) == (has_estimate(old arrived, end) or is_marking)
  }

  proof rational.identities(amount.value.exact())
  row = match @route(start) {
    :whole_to(end) => return arrived.add(end, amount)
    :by_row(_, own) => own
  }

  is_estimated = amount.is_estimated or row.is_split()
  for end, share in row.shares {
    invariant every each: Place {
      is_done = row.has(each) and not _rest.has(each)
      held = piled_amount(old arrived, each)
      piled_amount(arrived, each)
          == (if is_done { held.add(amount.value.exact().mul(row.at(each))) } else { held })
        and arrived.has(each) == ((old arrived).has(each) or is_done)
        and has_estimate(arrived, each)
          == (has_estimate(old arrived, each) or (is_done and is_estimated))
    }

    arrived.add(end, Amount { value: amount.value.mul(share.value), is_estimated })
  }
}

fn added_up(take arrived: Piles<Amount>) -> Tally {
  claim every end: Place {
    result.at(end) == piled_amount(old arrived, end)
      and result.has(end) == (old arrived).has(end)
      and result.is_marked(end) == has_estimate(old arrived, end)
  } by {
    sums.first_and_later((old arrived).at(end), piece => piece.value.exact())
  }

  Tally.of(arrived.into_totals())
}

fn Crosswalk.partial_results(self, given: Figures, carried: Tally) -> Set<Text> {
  proved require every name: Text {
    if carried.has(:category(name)) { @reaches(name) }
  }

  claim every name: Text {
    result.has(name) == (carried.has(:category(name)) and @lacks_part_of(name, given))
  }

  var partial = Set<Text>()
  for place, _ in carried.amounts {
    invariant every name: Text {
      is_done = carried.has(:category(name)) and not _rest.has(:category(name))
      partial.has(name) == (is_done and @lacks_part_of(name, given))
    }

    if place is :category(target) and not @is_covered(target, given) { partial.add(target) }
  }

  partial
}

// Whether the given figures account for all of a new category that one of them reaches.
fn Crosswalk.is_covered(self, target: Text, given: Figures) -> Bool {
  proved require @reaches(target)
  claim result == not @lacks_part_of(target, given)

  not @gained_ground.has(target)
    and @sources_by_target[target].all(source => given.has_whole_figure(source))
}
