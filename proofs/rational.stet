// The rational numbers and their laws, for claims to use. None of this is compiled.

// It's in lowest terms, so `==` compares values.
pub spec type Rational { pub readonly above: Int, pub readonly below: Int }
  claim @below > 0 and reduced(@above, @below) == (@above, @below)

pub spec fn ratio(above: Int, below: Int) -> Rational {
  opaque

  require below > 0
  claim result.above * below == above * result.below

  (top, bottom) = reduced(above, below)
  proof reduce_alike(top, bottom, above, below)
  Rational { above: top, below: bottom }
}

pub spec fn zero() -> Rational { ratio(0, 1) }

pub spec fn one() -> Rational { ratio(1, 1) }

pub spec fn Rational.add(self, other: Rational) -> Rational {
  opaque
  ratio(@above * other.below + other.above * @below, @below * other.below)
}

pub spec fn Rational.mul(self, other: Rational) -> Rational {
  opaque
  ratio(@above * other.above, @below * other.below)
}

pub spec fn Rational.is_negative(self) -> Bool { @above < 0 }

pub spec fn Rational.is_above_one(self) -> Bool { @above > @below }

pub spec fn Rational.is_below(self, other: Rational) -> Bool {
  @above * other.below < other.above * @below
}

pub spec fn Rational.is_at_most(self, other: Rational) -> Bool {
  opaque
  not other.is_below(self)
}

// What this leaves of 1.
pub spec fn Rational.rest(self) -> Rational {
  opaque
  ratio(@below - @above, @below)
}

// 1 divided by this, which has to be above 0.
pub spec fn Rational.inverse(self) -> Rational {
  opaque
  if @is_positive() { ratio(@below, @above) } else { zero() }
}

// This as a part of itself and `other` together, which have to come to more than 0.
pub spec fn Rational.part_beside(self, other: Rational) -> Rational { @mul(@add(other).inverse()) }

pub spec fn Rational.is_positive(self) -> Bool { @above > 0 }

pub spec fn Rational.floor(self) -> Int { @above.floor_div(@below) }

// The greatest multiple of `unit` that isn't above this. The unit has to be above 0.
pub spec fn Rational.rounded_down(self, unit: Rational) -> Rational {
  opaque
  if unit.above <= 0 { return self }
  ratio((@above * unit.below).floor_div(@below * unit.above), 1).mul(unit)
}

// The least multiple of `unit` that isn't below this.
pub spec fn Rational.rounded_up(self, unit: Rational) -> Rational {
  if @rounded_down(unit) == self { self } else { @rounded_down(unit).add(unit) }
}

pub proof fn equal_ratios(a: Int, b: Int, c: Int, d: Int) {
  require b > 0, d > 0, a * d == c * b
  claim ratio(a, b) == ratio(c, d)

  reduce_alike(a, b, c, d)
}

pub proof fn sum_of_ratios(a: Int, b: Int, c: Int, d: Int) {
  require b > 0, d > 0
  claim ratio(a, b).add(ratio(c, d)) == ratio(a * d + c * b, b * d)

  (x, y) = (ratio(a, b), ratio(c, d))
  equal_ratios(x.above * y.below + y.above * x.below, x.below * y.below, a * d + c * b, b * d)
}

pub proof fn product_of_ratios(a: Int, b: Int, c: Int, d: Int) {
  require b > 0, d > 0
  claim ratio(a, b).mul(ratio(c, d)) == ratio(a * c, b * d)

  (x, y) = (ratio(a, b), ratio(c, d))
  equal_ratios(x.above * y.above, x.below * y.below, a * c, b * d)
}

pub proof fn order_of_ratios(a: Int, b: Int, c: Int, d: Int) {
  require b > 0, d > 0
  claim ratio(a, b).is_below(ratio(c, d)) == (a * d < c * b)
  claim ratio(c, d).is_below(ratio(a, b)) == (c * b < a * d)
  claim (ratio(a, b) == ratio(c, d)) == (a * d == c * b)

  if a * d == c * b { equal_ratios(a, b, c, d) }
}

proof fn same_sign(a: Int, b: Int, c: Int, d: Int) {
  require b > 0, d > 0, a * b == c * d
  claim (a < 0) == (c < 0) and (a > 0) == (c > 0)
}

pub proof fn opposites(above: Int, below: Int) {
  require below > 0
  claim ratio(above, below).add(ratio(-above, below)) == zero()

  sum_of_ratios(above, below, -above, below)
}

pub proof fn identities(x: Rational) {
  claim x.add(zero()) == x and zero().add(x) == x
  claim x.mul(one()) == x and one().mul(x) == x
  claim x.mul(zero()) == zero() and zero().mul(x) == zero()

  is_own_ratio(x)
  sum_of_ratios(x.above, x.below, 0, 1)
  product_of_ratios(x.above, x.below, 1, 1)
  product_of_ratios(x.above, x.below, 0, 1)
  equal_ratios(0, x.below, 0, 1)
}

pub proof fn commutative(x: Rational, y: Rational) {
  claim x.add(y) == y.add(x) and x.mul(y) == y.mul(x)
}

pub proof fn add_is_associative(x: Rational, y: Rational, z: Rational) {
  claim x.add(y).add(z) == x.add(y.add(z))

  (a, b, c, d, e, f) = (x.above, x.below, y.above, y.below, z.above, z.below)
  is_own_ratio(x)
  sum_of_ratios(a * d + c * b, b * d, e, f)
  sum_of_ratios(a, b, c * f + e * d, d * f)
}

pub proof fn mul_is_associative(x: Rational, y: Rational, z: Rational) {
  claim x.mul(y).mul(z) == x.mul(y.mul(z))

  (a, b, c, d, e, f) = (x.above, x.below, y.above, y.below, z.above, z.below)
  is_own_ratio(x)
  product_of_ratios(a * c, b * d, e, f)
  product_of_ratios(a, b, c * e, d * f)
}

pub proof fn distributive(x: Rational, y: Rational, z: Rational) {
  claim x.mul(y.add(z)) == x.mul(y).add(x.mul(z))

  (a, b, c, d, e, f) = (x.above, x.below, y.above, y.below, z.above, z.below)
  is_own_ratio(x)
  product_of_ratios(a, b, c * f + e * d, d * f)
  sum_of_ratios(a * c, b * d, a * e, b * f)
  equal_ratios(a * (c * f + e * d), b * d * f, a * c * b * f + a * e * b * d, b * d * b * f)
}

pub proof fn one_more_part(start: Rational, whole: Rational, earlier: Rational, part: Rational) {
  claim start.add(whole.mul(earlier)).add(whole.mul(part))
    == start.add(whole.mul(earlier.add(part)))

  add_is_associative(start, whole.mul(earlier), whole.mul(part))
  distributive(whole, earlier, part)
}

pub proof fn swap_middle(a: Rational, b: Rational, c: Rational, d: Rational) {
  claim a.add(b).add(c.add(d)) == a.add(c).add(b.add(d))

  add_is_associative(b, c, d)
  add_is_associative(c, b, d)
}

pub proof fn swap_factors(x: Rational, y: Rational, z: Rational) {
  claim x.mul(y.mul(z)) == y.mul(x.mul(z))

  mul_is_associative(x, y, z)
  mul_is_associative(y, x, z)
}

pub proof fn signs(x: Rational, y: Rational) {
  require not x.is_negative(), not y.is_negative()
  claim not x.add(y).is_negative() and not x.mul(y).is_negative()
  claim (x.add(y) == zero()) == (x == zero() and y == zero())
}

pub proof fn positives(x: Rational, y: Rational) {
  require not x.is_negative(), not y.is_negative()
  claim not x.add(y).is_negative() and not x.mul(y).is_negative()
  claim x.add(y).is_positive() == (x.is_positive() or y.is_positive())
  claim x.mul(y).is_positive() == (x.is_positive() and y.is_positive())
}

pub proof fn rest_of_one(x: Rational, rest: Rational) {
  require x.add(rest) == one()
  claim rest.is_negative() == x.is_above_one()
  claim (rest == zero()) == (x == one())

  is_own_ratio(x)
  is_own_ratio(rest)
  identities(x)
  sum_of_ratios(x.above, x.below, rest.above, rest.below)
  prove x.above * rest.below + rest.above * x.below == x.below * rest.below
  if rest.above == 0 { equal_ratios(0, rest.below, 0, 1) }
}

pub proof fn only_rest(x: Rational, rest: Rational) {
  claim (x.add(rest) == one()) == (rest == x.rest())

  order_of_ratios(x.above * rest.below + rest.above * x.below, x.below * rest.below, 1, 1)
  order_of_ratios(rest.above, rest.below, x.below - x.above, x.below)
}

pub proof fn inverts(x: Rational) {
  require x.is_positive()
  claim x.inverse().mul(x) == one() and x.mul(x.inverse()) == one() and x.inverse().is_positive()

  is_own_ratio(x)
  product_of_ratios(x.below, x.above, x.above, x.below)
  equal_ratios(x.below * x.above, x.above * x.below, 1, 1)
}

pub proof fn only_part(x: Rational, other: Rational, part: Rational) {
  (whole, inverse) = (x.add(other), x.add(other).inverse())

  require whole.is_positive()

  claim (part.mul(whole) == x) == (part == x.part_beside(other))

  inverts(whole)
  mul_is_associative(x, inverse, whole)
  mul_is_associative(part, whole, inverse)
  identities(x)
  identities(part)
}

pub proof fn scaled_parts(x: Rational, other: Rational, scale: Rational) {
  require not scale.is_negative(), scale.mul(x).add(scale.mul(other)).is_positive()
  claim x.add(other).is_positive()
  claim scale.mul(x).part_beside(scale.mul(other)) == x.part_beside(other)

  (whole, part) = (x.add(other), x.part_beside(other))
  distributive(scale, x, other)
  identities(scale)
  scaling_keeps_order(whole, zero(), scale)
  swap_factors(part, scale, whole)
  only_part(scale.mul(x), scale.mul(other), part)
}

pub proof fn order_is_total(x: Rational, y: Rational) {
  claim x.is_at_most(y) or y.is_at_most(x)
  claim (x.is_at_most(y) and y.is_at_most(x)) == (x == y)

  order_of_ratios(x.above, x.below, y.above, y.below)
}

pub proof fn order_is_transitive(x: Rational, y: Rational, z: Rational) {
  require x.is_at_most(y), y.is_at_most(z)
  claim x.is_at_most(z)
}

pub proof fn adding_keeps_order(x: Rational, y: Rational, extra: Rational) {
  claim extra.add(x).is_at_most(extra.add(y)) == x.is_at_most(y)

  (a, b, c, d, e, f) = (x.above, x.below, y.above, y.below, extra.above, extra.below)
  order_of_ratios(e * b + a * f, f * b, e * d + c * f, f * d)
  same_sign((e * b + a * f) * (f * d) - (e * d + c * f) * (f * b), 1, a * d - c * b, f * f)
}

pub proof fn scaling_keeps_order(x: Rational, y: Rational, scale: Rational) {
  claim if scale.is_positive() { scale.mul(x).is_at_most(scale.mul(y)) == x.is_at_most(y) }
  claim if x.is_at_most(y) and not scale.is_negative() { scale.mul(x).is_at_most(scale.mul(y)) }
  claim if x.is_at_most(y) and scale.is_negative() { scale.mul(y).is_at_most(scale.mul(x)) }

  (a, b, c, d, e, f) = (x.above, x.below, y.above, y.below, scale.above, scale.below)
  order_of_ratios(e * a, f * b, e * c, f * d)
  gap = (e * a) * (f * d) - (e * c) * (f * b)
  if e > 0 { same_sign(gap, 1, a * d - c * b, e * f) }
}

pub proof fn same_floor(a: Int, b: Int, c: Int, d: Int) {
  require b > 0, d > 0, a * d == c * b
  claim a.floor_div(b) == c.floor_div(d)

  whole = a.floor_div(b)
  same_sign(a - whole * b, d, c - whole * d, b)
  same_sign(a - (whole + 1) * b, d, c - (whole + 1) * d, b)
}

pub proof fn whole_units(units: Rational, unit: Rational) {
  require not unit.is_negative(), unit != zero()
  claim units.mul(unit).rounded_down(unit) == ratio(units.floor(), 1).mul(unit)

  x = units.mul(unit)
  same_floor(x.above * unit.below, x.below * unit.above, units.above, units.below)
}

pub proof fn between_multiples(x: Rational, unit: Rational) {
  floor = x.rounded_down(unit)

  require not unit.is_negative(), unit != zero()

  claim floor.is_at_most(x) and x.is_at_most(floor.add(unit))

  (a, b, c, d) = (x.above, x.below, unit.above, unit.below)
  is_own_ratio(unit)
  count = (a * d).floor_div(b * c)
  product_of_ratios(count, 1, c, d)
  order_of_ratios(count * c, d, a, b)
  sum_of_ratios(count * c, d, c, d)
  order_of_ratios(count * c * d + c * d, d * d, a, b)
}

proof fn is_own_ratio(x: Rational) { claim x == ratio(x.above, x.below) }

// Lowest terms, by way of the continued fraction, which needs no facts about common divisors.
spec fn reduced(above: Int, below: Int) -> (Int, Int) {
  opaque

  require below > 0
  claim result.1 > 0 and result.0 * below == above * result.1
  decreases below

  whole = above.floor_div(below)
  rest = above.floor_mod(below)
  if rest == 0 { return (whole, 1) }
  (top, bottom) = reduced(below, rest)
  (whole * top + bottom, top)
}

proof fn reduce_alike(a: Int, b: Int, c: Int, d: Int) {
  require b > 0, d > 0, a * d == c * b
  claim reduced(a, b) == reduced(c, d)
  decreases b

  prove a.floor_mod(b) * d == c.floor_mod(d) * b

  if a.floor_mod(b) != 0 { reduce_alike(b, a.floor_mod(b), d, c.floor_mod(d)) }
}
