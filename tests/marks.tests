// What the estimated mark is for: a result without it is the same whatever weights were assumed.

import crosswalk { Crosswalk, Figures, Fraction }
import ./model { Code, Entry }
import ./revisions { Revision, SomeSixths, grid_of }

type Guesses = [SomeSixths; 2]  // What each of two people assumes.

// They agree on where each category went, and each has their own guess at the sizes.
data Guessed { revision: Revision, sizes: [[SomeSixths; 4]; 2] }

type Route = direct | chained(Guessed) | blended(Guessed, Guesses) | reversed(bases: [Guesses; 4])
type Unit = Int where 1 <= it <= 10

test "nothing that's shown as exact depends on a weight or a base" (
  first: Guessed,
  route: Route,
  entries: List<Entry>,
  units: List<Unit>,
) {
  var results = [0, 1].map(person => {
    walk = along(route, first, person)
    walk.apply(model.figures_of(walk.from, entries))
  })

  expect unmarked_lines(results[0]) == unmarked_lines(results[1])
  for unit in units {
    results = results.map(figures => figures.rounded(Fraction(unit)))
    expect unmarked_lines(results[0]) == unmarked_lines(results[1])
  }
}

fn unmarked_lines(figures: Figures) -> Text {
  "{figures}".lines().filter(line => not line.contains("(estimated")).join("\n")
}

fn along(route: Route, first: Guessed, person: Int) -> Crosswalk {
  walk = assumed(first, "v1", "v2", person)
  match route {
    :direct => walk
    :chained(next) => walk.chain(assumed(next, "v2", "v3", person))
    :blended(other, guesses) => Crosswalk.blend([
      (walk, Fraction(guesses[person], 6)),
      (assumed(other, "v1", "v2", person), Fraction(6 - guesses[person], 6)),
    ])
    :reversed(bases) => {
      counts = Code.all.map(code => (code.name, Int(bases[Int(code)][person])))
      walk.reversed(Figures.of("v1", counts))
    }
  }
}

fn assumed(guessed: Guessed, from: Str, to: Str, person: Int) -> Crosswalk {
  grid_of(guessed.revision, guessed.sizes[person]).built(from, to)
}
