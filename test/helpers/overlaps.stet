// Drawn overlaps, with areas as their weights. Nearly every category then gets a denominator of its
// own.

import crosswalk { Fraction, Link }
import random

const stride = 38_197  // It shares no factor with the 100,000 categories that the scripts use.

pub fn area(edit rng: random.Rng) -> Fraction { Fraction(1 + rng.below(100_000_000)) }

// Each category keeps a part, and gives the rest to one whose code is far away. They're all in one
// group.
pub fn ring(size: Int, edit rng: random.Rng) -> List<Link> {
  var links = List<Link>()
  for code in 0..size {
    for target in [code, (code + stride) % size] {
      links.push(Link("{code}", "{target}", area(edit rng)))
    }
  }

  links
}

// The other category of the ring that gives a part to `code`.
pub fn giver_to(code: Int, size: Int) -> Int { (code - stride).floor_mod(size) }
