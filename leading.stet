// Comparing fractions by their leading bits, where multiplying them out would be slow. The
// constants here only affect the speed.

part of fraction

// Multiplying is far cheaper than canceling, so this is well above `quick_to_cancel_bits` in
// adding.stet. With shorter numbers, cutting off their bits would save little or nothing.
const slow_to_multiply_bits = 1024

// Fractions that agree in this many bits are multiplied out after all.
const kept_bits = 128

// A numerator and a denominator with the same number of low bits cut off. So the fraction is at
// least `above / (below + 1)`, and less than `(above + 1) / below`.
data LeadingBits { above: Integer, below: Integer }

fn Fraction.is_slow_to_multiply(self) -> Bool { @shorter_length() > slow_to_multiply_bits }

// The bounds of `LeadingBits` don't hold for a negative fraction. Nothing is lost by leaving those
// out, since only remainders and widths are ever sorted.
fn Fraction.suits_leading_bits(self) -> Bool { not @is_negative() and @is_slow_to_multiply() }

fn Fraction.shorter_length(self) -> Int {
  min(@numerator.magnitude.bit_length(), @denominator.magnitude.bit_length())
}

fn Fraction.leading_bits(self) -> LeadingBits {
  proved require @suits_leading_bits()
  claim result.encloses(self)

  cut = @shorter_length() - kept_bits
  bits = LeadingBits { above: @numerator.shr(cut), below: @denominator.shr(cut) }
  proof cut_alike(
    @numerator.value(),
    @denominator.value(),
    bits.above.value(),
    bits.below.value(),
    big.power(2, cut),
  )
  bits
}

fn LeadingBits.is_surely_below(self, other: LeadingBits) -> Bool {
  claim result == @ends_before(other)

  @above.add_int(1).mul(other.below.add_int(1)).compare(other.above.mul(@below)) <= 0
}

spec fn LeadingBits.ends_before(self, other: LeadingBits) -> Bool {
  (@above.value() + 1) * (other.below.value() + 1) <= other.above.value() * @below.value()
}

spec fn LeadingBits.encloses(self, x: Fraction) -> Bool {
  are_bounds(@above.value(), @below.value(), x.numerator.value(), x.denominator.value())
}

spec fn are_bounds(above: Int, below: Int, a: Int, b: Int) -> Bool {
  above >= 0 and below >= 0 and above * b <= a * (below + 1) and a * below < (above + 1) * b
}

proof fn cut_alike(a: Int, b: Int, above: Int, below: Int, unit: Int) {
  require a >= 0, b > 0
  require above * unit <= a < (above + 1) * unit, below * unit <= b < (below + 1) * unit
  claim are_bounds(above, below, a, b)
}

proof fn leading_bits_keep_order(x: Fraction, y: Fraction, own: LeadingBits, others: LeadingBits) {
  (a, b) = (x.numerator.value(), x.denominator.value())
  (c, d) = (y.numerator.value(), y.denominator.value())

  require own.encloses(x), others.encloses(y)

  claim if own.ends_before(others) { a * d < c * b }
}
