// Generated revisions in which most categories go whole or nowhere, so that groups stay small.

import ./model { Code, Grid }

// What a revision does with one category. It doesn't say how large the pieces are.
pub type Fate = unknown | kept | moved(Code) | split(Code, Code) | shrunk(Code)
pub type Revision = [Fate; 4]

// Some of a category, but not all of it.
pub type SomeSixths = Int where 1 <= it <= 5

// `sizes` says how much of each category is in the first piece, if it's split or shrunk.
pub fn grid_of(revision: Revision, sizes: [SomeSixths; 4]) -> Grid {
  var grid = Grid([])
  for source, fate in revision {
    edit row = grid.sixths[source]
    match fate {
      :unknown => {}
      :kept => row[source] = 6
      :moved(target) => row[Int(target)] = 6
      :split(one, other) => {
        row[Int(one)] += sizes[source]
        row[Int(other)] += 6 - sizes[source]
      }
      :shrunk(target) => row[Int(target)] = sizes[source]
    }
  }

  grid
}
