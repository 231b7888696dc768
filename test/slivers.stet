// Dropping slivers from 100,000 categories: the answers, and the time beside making the crosswalk.

import crosswalk { Crosswalk, Figures, Fraction, Link }
import random
import ./helpers/checks { check, in_time, retried, timed }
import ./helpers/overlaps { ring }

const size = 100_000

// As `stet test` builds this, it takes about as long as making the crosswalk.
const max_ratio = 3
const max_tries = 3

// Makes a crosswalk, and then drops its slivers in time. Each try times both afresh.
fn trimmed(
  what: Str,
  limit: Fraction,
  make: fn() -> Crosswalk fails crosswalk.Problem,
) -> Crosswalk {
  retried(max_tries, () => {
    (walk, making) = timed(make)
    in_time(what, making * max_ratio, tries: 1, () => walk.without_slivers(limit))
  })
}

// Each category loses a sliver to the next.
fn check_ring(edit rng: random.Rng) {
  var overlaps = List<Link>(), before = Figures("old"), after = Figures("new")
  for code in 0..size {
    overlaps.push(Link("{code}", "{code}", Fraction(2000 + rng.below(4001))))
    overlaps.push(Link("{code}", "{(code + 1) % size}", Fraction(1 + rng.below(15))))
    count = Fraction(rng.below(8001))
    before.add("{code}", count)
    after.add("{code}", count)
  }

  given = Crosswalk.normalized("old", "new", overlaps)
  check("the slivers join everything", given.groups().comparable.size == 1)
  walk = trimmed("a ring", Fraction(1, 100), () => Crosswalk.normalized("old", "new", overlaps))
  check("each category is a group", walk.groups().comparable.size == size)
  check("the counts come through unchanged and unmarked", walk.apply(before) == after)
}

// One old category leads everywhere. Half of its links are slivers, and the rest may be villages.
// The slivers come to `excess` more than those do.
fn check_long_row(excess: Int, edit rng: random.Rng) {
  areas = List.filled_by(size / 2, _ => 1 + rng.below(100_000_000))
  var overlaps = List<Link>()
  for at, area in areas {
    (sliver, village) = ("{2 * at}", "{2 * at + 1}")
    overlaps.push(Link("all", sliver, Fraction(if at == 0 { area + excess } else { area })))
    overlaps.push(Link("all", village, Fraction(areas[areas.size - 1 - at])))
    overlaps.push(Link(sliver, sliver))
  }

  shares = trimmed(
    "a long row",
    Fraction(1, 100),
    () => Crosswalk.normalized("old", "new", overlaps),
  ).shares("all")
  if excess > 0 {
    check(
      "it's left as it is",
      shares == Crosswalk.normalized("old", "new", overlaps).shares("all"),
    )
  } else {
    check(
      "the villages get it all",
      shares.mapped().size == size / 2 and shares.unmapped().is_empty(),
    )
  }
}

// A chain gives each share of a long row its own denominator, so adding them all up would be slow.
// Just one of them is a sliver.
fn check_long_chained_row(edit rng: random.Rng) {
  first = [Link("port", "port")] + List.filled_by(size, code => Link("all", "{code}"))
  next = [Link("port", "0")] + ring(size, edit rng)
  walk = trimmed("a long chained row", Fraction(1, 100), () => {
    Crosswalk.normalized("old", "mid", first).chain(Crosswalk.normalized("mid", "new", next))
  })

  check("one link is dropped", walk.shares("all").mapped().size == size - 1)
}

fn main() {
  var rng = random.new(1)
  check_ring(edit rng)
  check_long_row(0, edit rng)
  check_long_row(1, edit rng)
  check_long_chained_row(edit rng)
}
