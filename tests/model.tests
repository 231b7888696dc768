// Small generated schemes, and a plain model of SPEC.md. The model follows every piece of every
// figure separately, in whole numbers, and uses the package only to compare answers.

import crosswalk { Crosswalk, Figures, Fraction, Link }

// Every scheme uses the same few codes, as real revisions do.
pub type Code = a | b | c | d
pub type Sixths = Int where 0 <= it <= 6
pub data Draw { source: Code, target: Code, sixths: Sixths, takes_rest: Bool }
pub data Entry { code: Code, value: i8, is_estimated: Bool, is_partial: Bool }

pub fn names(codes: [Code]) -> List<Text> { codes.map(code => "{code.name}") }

// How many sixths of each old category go to each new one.
pub data Grid { sixths: [[Int; 4]; 4] }

pub fn Grid.new(draws: [Draw]) -> Grid {
  var sixths = [[0; 4]; 4]
  for draw in draws {
    edit row = sixths[Int(draw.source)]
    rest = 6 - row.sum()
    row[Int(draw.target)] += if draw.takes_rest { rest } else { min(draw.sixths, rest) }
  }

  Grid { sixths }
}

pub fn Grid.at(self, source: Code, target: Code) -> Int { @sixths[Int(source)][Int(target)] }

pub fn Grid.rest(self, source: Code) -> Int { 6 - @sixths[Int(source)].sum() }

pub fn Grid.built(self, from: Str, to: Str) -> Crosswalk {
  var links = List<Link>()
  for source in Code.all {
    for target in Code.all.filter(target => @at(source, target) > 0) {
      links.push(Link(source.name, target.name, Fraction(@at(source, target), 6)))
    }
  }

  Crosswalk(from, to, links)
}

pub fn figures_of(scheme: Str, entries: [Entry]) -> Figures {
  var figures = Figures(scheme)
  for entry in entries {
    figures.add(entry.code.name, Fraction(entry.value), entry.is_estimated, entry.is_partial)
  }

  figures
}

pub fn base_of(scheme: Str, counts: [u8; 4]) -> Figures {
  Figures.of(scheme, Code.all.map(code => (code.name, Int(counts[Int(code)]))))
}

// Small enough that a figure can be cut into sixths three times.
const grains_per_unit = 216

// A gap stands for what's missing from a category, and travels just as a piece of a figure does.
pub data Piece {
  code: Code,
  grains: Int,
  is_estimated: Bool,
  left_in: Text? = none,
  is_gap: Bool = false,
}

fn gap(code: Code) -> Piece { Piece { code, grains: 0, is_estimated: false, is_gap: true } }

pub fn pieces_of(entries: [Entry]) -> List<Piece> {
  pieces = entries.map(entry => Piece {
    code: entry.code,
    grains: Int(entry.value) * grains_per_unit,
    is_estimated: entry.is_estimated,
  })

  with_gaps(pieces + entries.filter(entry => entry.is_partial).map(entry => gap(entry.code)))
}

fn with_gaps(pieces: [Piece]) -> List<Piece> {
  empty =
    Code.all.filter(code => not pieces.any(piece => piece.code == code and piece.left_in is none))
  pieces + empty.map(code => gap(code))
}

pub fn Grid.cut(self, scheme: Str, pieces: [Piece]) -> List<Piece> {
  with_gaps(pieces).flat_map(piece => @cut_one(scheme, piece))
}

pub fn Grid.cut_one(self, scheme: Str, piece: Piece) -> List<Piece> {
  if piece.left_in is not none { return [piece] }
  var parts = List<Piece>()
  for target in Code.all {
    sixths = @at(piece.code, target)
    if sixths > 0 { parts.push(Piece { ..portion(piece, sixths), code: target }) }
  }

  rest = @rest(piece.code)
  if rest > 0 {
    parts.push(Piece { ..portion(piece, rest), left_in: scheme })
  }

  parts
}

fn portion(piece: Piece, sixths: Int) -> Piece {
  Piece {
    ..piece,
    grains: piece.grains * sixths / 6,
    is_estimated: piece.is_estimated or sixths < 6,
  }
}

pub fn expect_to_match(figures: Figures, pieces: [Piece]) {
  var found = Map<(Text?, Text), (Fraction, Bool, Bool)>(), expected = copy found
  for figure in figures.mapped() {
    found[(none, figure.category)] = (figure.value, figure.is_estimated, figure.is_partial)
  }

  for left in figures.unmapped() {
    found[(some(left.scheme), left.category)] = (left.value, left.is_estimated, false)
  }

  for (left_in, code), heap in pieces.group_by(piece => (piece.left_in, piece.code)) {
    known = heap.filter(piece => not piece.is_gap)
    if known.is_empty() { continue }
    value = Fraction(known.sum(piece => piece.grains), grains_per_unit)
    is_partial = left_in is none and known.size < heap.size
    expected[(left_in, code.name)] = (value, known.any(piece => piece.is_estimated), is_partial)
  }

  expect found == expected
  expect_readers_to_agree(figures)
}

// The lists are in order with no repeats, and a lookup gives just what's listed.
fn expect_readers_to_agree(figures: Figures) {
  (mapped, unmapped) = (figures.mapped(), figures.unmapped())
  for at in 1..mapped.size { expect mapped[at - 1].category < mapped[at].category }
  for at in 1..unmapped.size {
    (earlier, later) = (unmapped[at - 1], unmapped[at])
    expect (earlier.scheme, earlier.category) < (later.scheme, later.category)
  }

  for code in Code.all {
    expect figures.get(code.name) == mapped.first_where(figure => figure.category == code.name)
  }
}

// Adds up what a user is shown.
pub fn shown_total(figures: Figures) -> Fraction {
  var total = figures.rounding_difference()
  for figure in figures.mapped() { total = total.add(figure.value) }
  for left in figures.unmapped() { total = total.add(left.value) }
  total
}
