// Restating figures in the new scheme.

part of crosswalk

// Restates figures in the new scheme. What was unmapped already stays so, and a category that the
// crosswalk doesn't know joins it. A result is partial if its category covers ground that the old
// scheme doesn't, or if one that leads to it has no figure or a partial one. So where a missing
// figure means none, give a 0.
pub fn Crosswalk.apply(self, given: Figures) -> Figures fails Problem {
  claim fails == (given.scheme != @from)
  claim if succeeds { result.scheme == @to and result.total() == given.total() }
  claim if succeeds {
    @restates(given.tally, result.tally) and @marks_partial(given, result)
  }

  claim if succeeds {
    every end: Place { result.tally.at(end) == @restated(given.tally, end) }
  }

  claim if succeeds and given.tally.has_no_negative() { result.tally.has_no_negative() }

  check_scheme(@from, given.scheme)
  carried = @carry(given.tally)
  partial = @partial_results(given, carried)
  Figures.of_tally(@to, carried, partial, given.total())
}

// The fraction of an old category that goes to each new one, and the fraction that's unmapped.
pub fn Crosswalk.shares(self, source: Str) -> Figures {
  claim result.scheme == @to and result.partial.size == 0
  claim @has_shares(:category(source), result.tally) and result.tally.has_no_negative()

  var arrived = Piles()
  @send(:category(source), Amount { value: Fraction(1) }, edit arrived)
  shares = arrived.into_tally()
  prove every end: Place {
    weight = @weight(:category(source), end)
    zero().add(one().mul(weight)) == weight
  } by {
    rational.identities(@weight(:category(source), end))
  }

  proof shares_make_one(self, :category(source), shares)
  Figures.of_tally(@to, shares, Set(), Fraction(1))
}

fn Crosswalk.carry(self, given: Tally) -> Tally {
  claim result.sum() == given.sum()
  claim @restates(given, result)
  claim if given.has_no_negative() { result.has_no_negative() }

  var arrived = Piles()
  starts = given.amounts.keys()
  for at, start in starts {
    invariant @piles_up(given, starts[..at], arrived)

    @send(start, given.amounts[start], edit arrived)
  }

  carried = arrived.into_tally()
  proof restating_keeps_total(self, given, carried)
  proof if given.has_no_negative() { restating_keeps_signs(self, given, carried) }
  carried
}

// Carries one amount across, and adds its pieces to `carried`.
fn Crosswalk.send(self, place: Place, amount: Amount, edit carried: Piles) {
  claim every end: Place {
    carried.at(end) == (old carried).at(end).add(amount.value.exact().mul(@weight(place, end)))
  } by {
    rational.identities((old carried).at(end))
  }

  claim every end: Place {
    carried.has(end) == ((old carried).has(end) or @leads(place, end))
  }

  claim every end: Place {
    is_marking = @leads(place, end) and (amount.is_estimated or @splits(place))
    carried.is_marked(end) == ((old carried).is_marked(end) or is_marking)
  }

  proof rational.identities(amount.value.exact())
  row = match @route(place) {
    :whole_to(end) => return carried.add(end, amount)
    :by_row(_, own) => own
  }

  is_estimated = amount.is_estimated or row.is_split()
  for end, share in row.amounts {
    invariant every each: Place {
      is_done = row.has(each) and not _rest.has(each)
      held = (old carried).at(each)
      carried.at(each)
          == (if is_done { held.add(amount.value.exact().mul(row.at(each))) } else { held })
        and carried.has(each) == ((old carried).has(each) or is_done)
        and carried.is_marked(each) == ((old carried).is_marked(each) or (is_done and is_estimated))
    }

    carried.add(end, Amount { value: amount.value.mul(share.value), is_estimated })
  }
}

fn Crosswalk.partial_results(self, given: Figures, carried: Tally) -> Set<Text> {
  proved require every name: Text {
    if carried.has(:category(name)) { @reaches(name) }
  }

  claim every name: Text {
    result.has(name) == (carried.has(:category(name)) and @lacks_part_of(name, given))
  }

  var partial = Set<Text>()
  for place, _ in carried.amounts {
    invariant every name: Text {
      is_done = carried.has(:category(name)) and not _rest.has(:category(name))
      partial.has(name) == (is_done and @lacks_part_of(name, given))
    }

    if place is :category(target) and not @is_covered(target, given) { partial.add(target) }
  }

  partial
}

// Whether the given figures account for all of a new category that one of them reaches.
fn Crosswalk.is_covered(self, target: Text, given: Figures) -> Bool {
  proved require @reaches(target)
  claim result == not @lacks_part_of(target, given)

  not @gained_ground.has(target)
    and @sources_by_target[target].all(source => given.has_whole_figure(source))
}
