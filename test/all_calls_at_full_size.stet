// Runs every operation on schemes with as many categories as a large country has census tracts.
// An argument sets another number.

import crosswalk { Crosswalk, Figures, Fraction, Link }
import random
import ./helpers/checks { Mismatch, check }

// A third of the categories give a part to another one, with unrelated denominators.
fn revision(from: Str, to: Str, size: Int, edit rng: random.Rng) -> Crosswalk {
  var links = List<Link>()
  for code in 0..size {
    links.push(Link("{code}", "{code}", Fraction(1 + rng.below(5000))))
    if rng.below(3) > 0 { continue }
    other = (code + 1 + rng.below(size - 1)) % size
    links.push(Link("{code}", "{other}", Fraction(1 + rng.below(5000))))
  }

  Crosswalk.normalized(from, to, links)
}

fn census(scheme: Str, size: Int, edit rng: random.Rng) -> Figures {
  var people = Figures(scheme)
  for code in 0..size { people.add("{code}", Fraction(rng.below(8000))) }
  people
}

fn rounded_sum(figures: Figures) -> Fraction {
  rounded = figures.rounded()
  var sum = Fraction(0)
  for figure in rounded.mapped() { sum = sum.add(figure.value) }
  for left in rounded.unmapped() { sum = sum.add(left.value) }
  sum
}

fn values(figures: Figures) -> List<Fraction> { figures.mapped().map(figure => figure.value) }

fn main() {
  size = match Env.args() {
    [given] => given.to_int() else fail Mismatch { what: "the argument is a number" }
    else => 100_000
  }

  var rng = random.new(1)
  first = revision("v1", "v2", size, edit rng)
  second = revision("v2", "v3", size, edit rng)
  direct = revision("v1", "v3", size, edit rng)
  before = census("v1", size, edit rng)
  after = census("v3", size, edit rng)

  chained = first.chain(second)
  restated = chained.apply(before)
  check("a chain equals its steps", restated == second.apply(first.apply(before)))
  check("a chain keeps the total", rounded_sum(restated) == before.total())
  check(
    "a full table has no partial result",
    not restated.mapped().any(figure => figure.is_partial),
  )

  half = census("v1", size / 2, edit rng)
  with_gaps = chained.apply(half)
  check("a chain marks what its steps do", with_gaps == second.apply(first.apply(half)))
  pooled = with_gaps.plus(direct.apply(before))
  check("a sum keeps both totals", rounded_sum(pooled) == half.total().add(before.total()))

  blended = Crosswalk.blend([(chained, Fraction(2, 3)), (direct, Fraction(1, 3))])
  check("a blend keeps the total", rounded_sum(blended.apply(before)) == before.total())

  back = chained.reversed(before)
  check("the base comes back", values(back.apply(restated)) == values(before))
  check("going back keeps the total", rounded_sum(back.apply(after)) == after.total())

  groups = chained.compare(before, restated).groups
  check("every category is compared", groups.sum(totals => totals.group.sources.size) == size)
  check("each group keeps its total", groups.all(totals => totals.before == totals.after))
}
