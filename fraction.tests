import bytes

type Divisor = i16 where it != 0

test "a fraction is kept in lowest terms" (above: i16, below: Divisor) {
  common = Int(above).gcd(below) * Int(below).sign()
  fraction = Fraction(above, below)
  expect fraction.numerator.to_int() == above / common
  expect fraction.denominator.to_int() == below / common
}

test "arithmetic follows the school rules" (p: i16, q: Divisor, r: i16, s: Divisor) {
  (a, b, c, d) = (Int(p), Int(q), Int(r), Int(s))
  (x, y) = (Fraction(a, b), Fraction(c, d))
  expect x.add(y) == Fraction(a * d + c * b, b * d)
  expect x.sub(y) == Fraction(a * d - c * b, b * d)
  expect x.mul(y) == Fraction(a * c, b * d)
  expect x.compare(y) == (a * d - c * b).sign() * (b * d).sign()
  if c == 0 { expect x.div(y) is none } else { expect x.div(y) == Fraction(a * d, b * c) }
}

// With a base of 7, it has up to about 5,000 bits.
fn long_number(base: Int, length: u8, offset: Int) -> Integer {
  Integer.from_int(base).pow(Int(length) * 7).add_int(offset)
}

test "long fractions compare exactly, however close they are" (
  lengths: [u8; 3],
  offsets: [u8; 2],
  step: i8,
  is_negative: Bool,
) {
  above = long_number(3, lengths[0], offsets[0])
  below = long_number(7, lengths[1], offsets[1])
  x = in_lowest_terms(if is_negative { above.neg() } else { above }, below)
  y = x.add(in_lowest_terms(Integer.from_int(step), long_number(5, lengths[2], 0)))
  expect y.compare(x) == Int(step).sign() and x.compare(y) == -Int(step).sign()
}

type Power = Int where 0 <= it <= 2

// Its denominator is a product of powers of 2, 3 and two long numbers, so terms often share one.
data Term { above: i8, powers: [Power; 4] }

fn Term.value(self) -> Fraction {
  factors = [Integer.from_int(2), Integer.from_int(3), long_number(7, 3, 2), long_number(5, 20, 2)]
  var below = Integer.from_int(1)
  for at, base in factors { below = below.mul(base.pow(@powers[at])) }
  in_lowest_terms(Integer.from_int(@above), below)
}

test "a sum is what adding one at a time gives, in lowest terms, however much cancels" (
  kept: List<Term>,
  canceled: List<Term>,
  extras: u8,
) {
  passing = canceled.map(term => term.value()) + List.filled_by(extras, at => Fraction(1, at + 1))
  values = passing + kept.map(term => term.value()) + passing.map(value => value.neg())
  var running = Fraction(0)
  for at, value in values {
    if at < 8 or at % 50 == 0 { expect Fraction.sum(values[..at]) == running }
    running = running.add(value)
  }

  expect Fraction.sum(values) == running
}

test "each way of rounding agrees with Int's" (above: i16, below: Divisor, rounding: Round) {
  expect Fraction(above, below).round(rounding).to_int() == Int(above).mul_div(1, below, rounding)
}

test "a decimal or a float is the nearest one" (above: i16, below: Divisor) {
  places = each(0..=5)
  scale = 10.pow(places)
  units = Int(above).mul_div(scale, below, :half_even) else panic("the numbers are small")
  fraction = Fraction(above, below)
  expect Fraction.parse(fraction.to_fixed(places)) == Fraction(units, scale)
  expect fraction.to_float() == F64(above) / F64(below)
}

test "numbers can outgrow an Int" {
  large = Fraction(Int.min_value(), -1)
  expect "{large.mul(large)}" == "85070591730234615865843651857942052864"
  expect large.to_int() is none
  expect large.sub(Fraction(1)).to_int() == Int.max_value()
}

test "what's printed reads back" (above: Int, below: Divisor) {
  fraction = Fraction(above, below)
  expect Fraction.read("{fraction}") == fraction
}

test "decimals are read exactly" {
  expect Fraction.parse("0.1") == Fraction(1, 10)
  expect Fraction.parse("-12.50") == Fraction(-25, 2)
  expect Fraction.parse(".5") == Fraction(1, 2)
  expect Fraction.parse("-0.0") == Fraction(0)
  expect Fraction.parse("2.5E-4") == Fraction(1, 4000)
  expect Fraction.parse("1.5e3") == Fraction(1500)
}

test "other text is refused" {
  text = each("", ".", "-", "1/0", "1/", "/2", "1/2/3", "0.5/2", "1,5", " 1", "NaN", "1e999999999")
  expect Fraction.parse(text) is none
}

test "the limit on digits can be raised" {
  long = "7".repeat(5001)
  expect Fraction.parse(long) is none
  expect Fraction.parse(long, max_digits: 5001) is some(number) and "{number}" == long
}

test "the limit on digits is 5,000 for each part of a number, unless they were saved" {
  digits = each(5000, 5001)
  long = "7".repeat(digits)
  text = each("{long}", "{long}/2", "2/{long}", ".{long}", "1e{digits}", "1e-{digits}")
  expect (Fraction.parse(text) is none) == (digits > 5000)
  expect Fraction.read(text) == Fraction.parse(text)
  expect (Fraction.read_saved(text) is none) == (digits > 5000 and text.contains("e"))
}

test "no reader makes a number far longer than its text" (whole: Int, places: u8?, exponent: i16) {
  text = if places is some(digits) { "{whole}.{digits}e{exponent}" } else { "{whole}e{exponent}" }
  for answer in [Fraction.parse(text), Fraction.read(text), Fraction.read_saved(text)] {
    if answer is some(number) {
      expect max("{number.numerator}".size, "{number.denominator}".size) <= text.size + 5000
    } else {
      expect Int(exponent).abs() > 5000
    }
  }
}

test "what's saved reads back, however long it is" (above: Int, below: Divisor, zeros: [u8; 2]) {
  scales = zeros.map(hundreds => power_of_ten(Int(hundreds) * 100))
  number = in_lowest_terms(scales[0].mul_int(above), scales[1].mul_int(below))
  expect bytes.try_decode<Fraction>(bytes.encode(number)) == number
}

test "a saved number with a digit damaged into an exponent is refused" {
  saved = bytes.encode(Fraction(12_999_999_999))
  expect bytes.try_decode<Fraction>(saved.replace("2", "e")) is none
}

expect Fraction.read_saved("1.5e-99999999999999999999") is none
expect Fraction.parse("1e{Int.min_value()}") is none
expect Fraction.parse("2/-4") == Fraction(-1, 2)
expect Fraction(2, 3).to_fixed(2) == "0.67"
expect Fraction(-1, 8).to_fixed(2) == "-0.12"
expect Fraction(-1, 1000).to_fixed(2) == "0.00"
expect Fraction(35, 2).to_fixed(0) == "18"
expect Fraction(1, 2).to_int() is none
expect Fraction(-3, 4).to_float() == -0.75
