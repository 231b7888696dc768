// What the estimated mark is for: a result without it is the same whatever weights were assumed.

import crosswalk { Crosswalk, Figures, Fraction }
import ./model { Code, Entry, Grid }

type Sixths = Int where 1 <= it <= 5
type Guesses = [Sixths; 2]  // What each of two people assumes.
type Fate = unknown | kept | moved(Code) | split(Code, Code, Guesses) | shrunk(Code, Guesses)
type Revision = [Fate; 4]
type Route = direct | chained(Revision) | blended(Revision, Guesses) | reversed(bases: [Guesses; 4])
type Unit = Int where 1 <= it <= 10

test "nothing that's shown as exact depends on a weight or a base" (
  revision: Revision,
  route: Route,
  entries: List<Entry>,
  units: List<Unit>,
) {
  var results = [0, 1].map(person => {
    walk = along(route, revision, person)
    walk.apply(model.figures_of(walk.from, entries))
  })

  expect unmarked_lines(results[0]) == unmarked_lines(results[1])
  for unit in units {
    results = results.map(figures => figures.rounded(Fraction(unit)))
    expect unmarked_lines(results[0]) == unmarked_lines(results[1])
  }
}

fn unmarked_lines(figures: Figures) -> Text {
  "{figures}".lines().filter(line => not line.contains("(estimated")).join("\n")
}

fn along(route: Route, first: Revision, person: Int) -> Crosswalk {
  walk = assumed(first, "v1", "v2", person)
  match route {
    :direct => walk
    :chained(next) => walk.chain(assumed(next, "v2", "v3", person))
    :blended(other, guesses) => Crosswalk.blend([
      (walk, Fraction(guesses[person], 6)),
      (assumed(other, "v1", "v2", person), Fraction(6 - guesses[person], 6)),
    ])
    :reversed(bases) => {
      counts = Code.all.map(code => (code.name, Int(bases[Int(code)][person])))
      walk.reversed(Figures.of("v1", counts))
    }
  }
}

fn assumed(revision: Revision, from: Str, to: Str, person: Int) -> Crosswalk {
  var grid = Grid([])
  for source, fate in revision {
    edit row = grid.sixths[source]
    match fate {
      :unknown => {}
      :kept => row[source] = 6
      :moved(target) => row[Int(target)] = 6
      :split(one, other, guesses) => {
        row[Int(one)] += guesses[person]
        row[Int(other)] += 6 - guesses[person]
      }
      :shrunk(target, guesses) => row[Int(target)] = guesses[person]
    }
  }

  grid.built(from, to)
}
