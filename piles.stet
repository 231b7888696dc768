// Amounts on their way into a tally. Many may come to one place, and adding each as it arrives
// would be slow, so all but the first wait there for `Fraction.sum`.

import ./fraction { Fraction }
import ./proofs/rational { Rational, zero }
import ./proofs/sums { sum_over }
import ./tally { Amount, Place, Tally }

pub type Piles { first: Tally, later: Map<Place, Pile> }

data Pile { values: List<Fraction> = [], is_estimated: Bool = false }

pub spec fn Piles.at(self, place: Place) -> Rational {
  @first.at(place).add(waiting_at(@later, place))
}

pub spec fn Piles.has(self, place: Place) -> Bool { @first.has(place) or @later.has(place) }

pub spec fn Piles.is_marked(self, place: Place) -> Bool {
  @first.is_marked(place) or is_marked_in(@later, place)
}

spec fn waiting_at(later: Map<Place, Pile>, place: Place) -> Rational {
  pile = later.get(place) else return zero()
  sum_over(pile.values, value => value.exact())
}

spec fn is_marked_in(later: Map<Place, Pile>, place: Place) -> Bool {
  later.get(place) is some(pile) and pile.is_estimated
}

pub fn Piles.new() -> Piles {
  claim every each: Place {
    result.at(each) == zero() and not result.has(each) and not result.is_marked(each)
  }

  Piles { first: Tally(), later: Map() }
}

pub fn Piles.add(edit self, place: Place, take amount: Amount) {
  spec extra = (old amount).value.exact()
  claim every each: Place {
    @at(each) == if each == place { (old self).at(each).add(extra) } else { (old self).at(each) }
  }

  claim every each: Place { @has(each) == ((old self).has(each) or each == place) }
  claim every each: Place {
    @is_marked(each)
      == ((old self).is_marked(each) or (each == place and (old amount).is_estimated))
  }

  proof {
    (held, waiting) = (@first.at(place), waiting_at(@later, place))
    rational.add_is_associative(held, waiting, extra)
    rational.add_is_associative(held, extra, waiting)
  }

  if not @first.amounts.has(place) { return @first.add(place, amount) }
  edit pile = @later.get_or_insert(place, Pile {})
  if amount.is_estimated { pile.is_estimated = true }
  pile.values.push(amount.value)
}

pub fn Piles.into_tally(take self) -> Tally {
  claim every each: Place {
    result.at(each) == (old self).at(each)
      and result.has(each) == (old self).has(each)
      and result.is_marked(each) == (old self).is_marked(each)
  } by {
    rational.identities((old @first).at(each))
  }

  for place, pile in @later {
    invariant every each: Place {
      if @later.has(each) and not _rest.has(each) {
        @first.at(each) == (old self).at(each)
          and @first.has(each)
          and @first.is_marked(each) == (old self).is_marked(each)
      } else {
        @first.agrees_at(each, old @first)
      }
    }

    @first.add(place, Amount { value: Fraction.sum(pile.values), is_estimated: pile.is_estimated })
  }

  @first
}
