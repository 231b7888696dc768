// Exact fractions of any size. Denominators multiply along a chain of crosswalks, so a few
// revisions would overflow a fixed width.

part adding, leading
part proofs/adding

import big { Integer }
import decimal
import ./proofs/rational { Rational, ratio }
import ./proofs/sums { sum_over }

// It's kept in lowest terms, so `==` compares values.
pub type Fraction { pub readonly numerator: Integer, pub readonly denominator: Integer }
  where not denominator.negative and not denominator.is_zero()

pub Fraction is Equal

pub spec fn Fraction.exact(self) -> Rational { ratio(@numerator.value(), @denominator.value()) }

// `Fraction(2, 3)` is two thirds, and `Fraction(5)` is five.
pub fn Fraction.new(numerator: Int, denominator: Int = 1) -> Fraction {
  require denominator != 0
  claim if denominator > 0 { result.exact() == ratio(numerator, denominator) }

  claim if denominator < 0 { result.exact() == ratio(-numerator, -denominator) } by {
    is_ratio(result, -numerator, -denominator)
  }

  in_lowest_terms(Integer.from_int(numerator), Integer.from_int(denominator))
}

pub fn Fraction.from_integer(take whole: Integer) -> Fraction {
  Fraction { numerator: whole, denominator: Integer.from_int(1) }
}

pub fn Fraction.is_zero(self) -> Bool {
  claim result == (@exact() == rational.zero())

  @numerator.is_zero()
}

pub fn Fraction.is_negative(self) -> Bool {
  claim result == @exact().is_negative()

  prove not (@numerator.negative and @numerator.is_zero())
  prove @numerator.negative == (@numerator.value() < 0)
  @numerator.negative
}

// Returns -1, 0 or 1, as this is less than, equal to or greater than `other`.
pub fn Fraction.compare(self, other: Fraction) -> Int {
  claim (result < 0) == @exact().is_below(other.exact())
  claim (result > 0) == other.exact().is_below(@exact())
  claim (result == 0) == (@exact() == other.exact())

  proof rational.order_of_ratios(
    @numerator.value(),
    @denominator.value(),
    other.numerator.value(),
    other.denominator.value(),
  )

  // Multiplying long numbers is slow, and their leading bits nearly always settle it.
  if @suits_leading_bits() and other.suits_leading_bits() {
    (own, others) = (@leading_bits(), other.leading_bits())
    proof leading_bits_keep_order(self, other, own, others)
    proof leading_bits_keep_order(other, self, others, own)
    if own.is_surely_below(others) { return -1 }
    if others.is_surely_below(own) { return 1 }
  }

  @numerator.mul(other.denominator).compare(other.numerator.mul(@denominator))
}

pub fn Fraction.add(self, other: Fraction) -> Fraction {
  claim result.exact() == @exact().add(other.exact()) by { is_sum(result, self, other) }

  // Only a factor that the denominators share can cancel in the sum. Looking just there keeps it
  // cheap to add a short fraction to a long running total.
  below = factor(@denominator, other.denominator)
  sum = @numerator.mul(below.right).add(other.numerator.mul(below.left))
  above = factor(sum, below.common)
  Fraction { numerator: above.left, denominator: below.left.mul(below.right).mul(above.right) }
}

pub fn Fraction.neg(self) -> Fraction {
  claim @exact().add(result.exact()) == rational.zero() by {
    rational.opposites(@numerator.value(), @denominator.value())
  }

  Fraction { numerator: @numerator.neg(), denominator: @denominator }
}

pub fn Fraction.sub(self, other: Fraction) -> Fraction {
  claim other.exact().add(result.exact()) == @exact()

  opposite = other.neg()
  proof {
    rational.add_is_associative(other.exact(), opposite.exact(), @exact())
    rational.identities(@exact())
  }

  @add(opposite)
}

pub fn Fraction.mul(self, other: Fraction) -> Fraction {
  claim result.exact() == @exact().mul(other.exact()) by { is_product(result, self, other) }

  first = factor(@numerator, other.denominator)
  second = factor(other.numerator, @denominator)
  Fraction { numerator: first.left.mul(second.left), denominator: first.right.mul(second.right) }
}

// Returns none if `divisor` is 0.
pub fn Fraction.div(self, divisor: Fraction) -> Fraction? {
  claim (result is none) == (divisor.exact() == rational.zero())
  claim if result is some(quotient) { quotient.exact().mul(divisor.exact()) == @exact() }

  inverse = try divisor.reciprocal()
  proof {
    rational.mul_is_associative(@exact(), inverse.exact(), divisor.exact())
    rational.identities(@exact())
  }

  @mul(inverse)
}

// Returns none for 0.
pub fn Fraction.reciprocal(self) -> Fraction? {
  claim (result is none) == @is_zero()
  claim if result is some(inverse) { inverse.exact().mul(@exact()) == rational.one() }
  claim if result is some(inverse) { inverse.exact().is_negative() == @exact().is_negative() }

  if @is_zero() { return none }

  // It's in lowest terms already.
  inverse = Fraction {
    numerator: if @numerator.negative { @denominator.neg() } else { @denominator },
    denominator: @numerator.abs(),
  }

  proof is_product(Fraction(1), inverse, self)
  inverse
}

// Rounds to a whole number.
pub fn Fraction.round(self, rounding: Round) -> Fraction {
  claim if rounding is :floor { result.exact() == ratio(@exact().floor(), 1) }

  whole = @numerator.div_rounded(@denominator, rounding) else panic("a denominator isn't 0")
  proof rational.same_floor(
    @exact().above,
    @exact().below,
    @numerator.value(),
    @denominator.value(),
  )
  prove if rounding is :floor {
    whole.value() == @numerator.value().floor_div(@denominator.value())
  }

  Fraction.from_integer(whole)
}

// Returns none unless it's a whole number that fits.
pub fn Fraction.to_int(self) -> Int? {
  if @is_whole() { @numerator.to_int() } else { none }
}

// Returns the nearest float, or none if that would be infinite.
pub fn Fraction.to_float(self) -> F64? { @numerator.divide_to_float(@denominator) }

// Writes it as a decimal with this many places. A tie goes to the even digit.
pub fn Fraction.to_fixed(self, places: Size) -> Text {
  units = @mul(Fraction.from_integer(power_of_ten(places))).round(:half_even).numerator
  sign = if units.negative { "-" } else { "" }
  digits = units.magnitude.decimal().pad_start(places + 1, '0')
  point = digits.size - places
  if places == 0 { "{sign}{digits}" } else { "{sign}{digits[..point]}.{digits[point..]}" }
}

// Reads "12", "-2/3", "0.375" or "1e-5" exactly. Returns none for anything else, or if a number's
// length or exponent is above `max_digits`, since a text as short as "1e999999999" could fill
// memory.
pub fn Fraction.parse(text: Str, max_digits: Size = big.max_decimal_digits) -> Fraction? {
  (above, rest) = text.cut('/')
  below = rest else return parse_decimal(text, max_digits)
  numerator = try Integer.parse_decimal(above, max_digits)
  denominator = try Integer.parse_decimal(below, max_digits)
  if denominator.is_zero() { none } else { in_lowest_terms(numerator, denominator) }
}

pub Fraction is Shown, FromText {
  is_number = true
  misfit = "must be a number, such as 12, 0.375 or 2/3"

  fn text(self) -> Text {
    if @is_whole() { "{@numerator}" } else { "{@numerator}/{@denominator}" }
  }

  fn read(text: Str) -> Fraction? { Fraction.parse(text) }

  // What's saved may be of any length, but it has no exponent, so that's still limited.
  fn read_saved(text: Str) -> Fraction? {
    Fraction.parse(text, max(text.size, big.max_decimal_digits))
  }
}

fn Fraction.is_whole(self) -> Bool { is_one(@denominator) }

fn is_one(number: Integer) -> Bool { number.to_int() == 1 }

fn parse_decimal(text: Str, max_digits: Size) -> Fraction? {
  written = try decimal.split(text)
  if written.exponent.abs() > max_digits { return none }
  magnitude = try big.Nat.parse_decimal(written.digits(), max_digits)
  digits = Integer.from_sign_and_magnitude(written.is_negative, magnitude)
  places = written.fraction.size - written.exponent
  if places < 0 {
    return Fraction.from_integer(digits.mul(power_of_ten(-places)))
  }

  in_lowest_terms(digits, power_of_ten(places))
}

fn power_of_ten(exponent: Size) -> Integer { Integer.from_int(10).pow(exponent) }

fn in_lowest_terms(numerator: Integer, denominator: Integer) -> Fraction {
  require not denominator.is_zero()
  claim result.has_ratio(numerator.value(), denominator.value())

  Factors { left, right, .. } = factor(numerator, denominator.abs())
  Fraction { numerator: if denominator.negative { left.neg() } else { left }, denominator: right }
}

// Two numbers, written as `left * common` and `right * common`.
data Factors { left: Integer, right: Integer, common: Integer }

// Takes the greatest common factor out of two numbers, of which the second is positive.
fn factor(left: Integer, right: Integer) -> Factors {
  proved require right.value() > 0
  claim result.left.value() * result.common.value() == left.value()
  claim result.right.value() * result.common.value() == right.value()
  claim result.common.value() > 0 and result.right.value() > 0

  // Whole numbers are common, and `gcd` would still divide a long number by their 1.
  common = if is_one(left) or is_one(right) {
    Integer.from_int(1)
  } else {
    left.magnitude.gcd(right.magnitude).to_integer()
  }

  if is_one(common) {
    return Factors { left: copy left, right: copy right, common }
  }

  Factors { left: divide_exactly(left, common), right: divide_exactly(right, common), common }
}

// The remainder is checked because `gcd` comes with no proof.
fn divide_exactly(multiple: Integer, divisor: Integer) -> Integer {
  division = multiple.div_rem_floor(divisor) else panic("a common factor isn't 0")
  if not division.remainder.is_zero() { panic("a common factor leaves no remainder") }
  division.quotient
}

spec fn Fraction.has_ratio(self, above: Int, below: Int) -> Bool {
  @numerator.value() * below == above * @denominator.value()
}

proof fn is_ratio(x: Fraction, above: Int, below: Int) {
  require below > 0, x.has_ratio(above, below)
  claim x.exact() == ratio(above, below)

  rational.equal_ratios(x.numerator.value(), x.denominator.value(), above, below)
}

proof fn is_sum(sum: Fraction, x: Fraction, y: Fraction) {
  (a, b) = (x.numerator.value(), x.denominator.value())
  (c, d) = (y.numerator.value(), y.denominator.value())

  require sum.has_ratio(a * d + c * b, b * d)

  claim sum.exact() == x.exact().add(y.exact())

  rational.sum_of_ratios(a, b, c, d)
  is_ratio(sum, a * d + c * b, b * d)
}

proof fn is_product(product: Fraction, x: Fraction, y: Fraction) {
  (a, b) = (x.numerator.value(), x.denominator.value())
  (c, d) = (y.numerator.value(), y.denominator.value())

  require product.has_ratio(a * c, b * d)

  claim product.exact() == x.exact().mul(y.exact())

  rational.product_of_ratios(a, b, c, d)
  is_ratio(product, a * c, b * d)
}
