// What has come to each place, and waits to be added up there. Many pieces may come to one place,
// and adding each as it arrives would be slow.

import ./place { Place }

// What can wait in a pile.
pub trait Piece {
  plus_all(self, others: [Self]) -> Self

  // What `plus_all` claims of its result.
  spec is_sum_of(self, first: Self, others: [Self]) -> Bool
}

// Most places get only one piece, which then needs no list.
pub type Piles<T: Piece + Owned> { first: Map<Place, T>, later: Map<Place, List<T>> }
  claim every place, pieces in @later { @first.has(place) and pieces.size > 0 }

// The pieces at a place, in the order that they came.
pub spec fn Piles.at(self, place: Place) -> [T] {
  first = @first.get(place) else return []
  if @later.get(place) is some(later) { [first] + later } else { [first] }
}

pub spec fn Piles.has(self, place: Place) -> Bool { @at(place).size > 0 }

pub fn Piles.new() -> Piles<T> {
  claim every place: Place { not result.has(place) }

  Piles { first: Map(), later: Map() }
}

pub fn Piles.add(edit self, place: Place, take piece: T) {
  claim identical(@at(place), (old self).at(place) + [old piece])
  claim every other: Place {
    other == place or identical(@at(other), (old self).at(other))
  }

  if @first.has(place) {
    @later.get_or_insert(place, []).push(piece)
  } else {
    @first[place] = piece
  }
}

// The total at each place, in the order that the places were reached.
pub fn Piles.into_totals(take self) -> Map<Place, T> {
  claim every place: Place { result.has(place) == (old self).has(place) }
  claim every place, total in result { (old self).has_total(place, total) }

  for place, later in @later {
    invariant every each: Place { @first.has(each) == (old @first).has(each) }
    invariant every each, total in @first {
      if _rest.has(each) {
        identical(total, (old @first)[each])
      } else {
        (old self).has_total(each, total)
      }
    }

    edit held = @first[place]
    held = held.plus_all(later)
  }

  @first
}

pub spec fn Piles.has_total(self, place: Place, total: T) -> Bool {
  first = @first.get(place) else return false
  if @later.get(place) is some(later) {
    total.is_sum_of(first, later)
  } else {
    identical(total, first)
  }
}
