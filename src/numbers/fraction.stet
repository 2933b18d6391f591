// Exact fractions of any size, in which all odds and payoffs are reported.

import big { Integer }
import ./divisors { gcd }

// A fraction in lowest terms, so `==` compares values.
pub type Fraction { pub readonly numerator: Integer, pub readonly denominator: Integer }
  claim @denominator.value() > 0
  claim is_in_lowest_terms(@numerator.value(), @denominator.value())

Fraction is Equal

// Prints as "2/3", or as "2" if it's whole.
Fraction is Shown {
  fn text(self) -> Text {
    if @is_whole() { "{@numerator}" } else { "{@numerator}/{@denominator}" }
  }
}

pub fn Fraction.new(numerator: Int, denominator: Int = 1) -> Fraction {
  require denominator > 0
  claim result.is_ratio(numerator, denominator)

  reduced(Integer.from_int(numerator), Integer.from_int(denominator))
}

// Returns numerator / denominator, in lowest terms.
pub fn reduced(numerator: Integer, denominator: Integer) -> Fraction {
  proved require denominator.value() > 0
  claim result.is_ratio(numerator.value(), denominator.value())

  common = divisors.greatest_common(numerator, denominator)
  (top, bottom) = (exact_quotient(numerator, common), exact_quotient(denominator, common))
  proof quotients_are_in_lowest_terms(top.value(), bottom.value(), common.value())
  Fraction { numerator: top, denominator: bottom }
}

// Divides a number by one of its factors.
pub fn exact_quotient(number: Integer, factor: Integer) -> Integer {
  claim result.value() * factor.value() == number.value()

  division = number.div_rem_truncated(factor) else panic("a factor isn't zero")
  if not division.remainder.is_zero() { panic("a factor leaves no remainder") }
  division.quotient
}

// Returns -1, 0 or 1, as this fraction is less than, equal to or greater than the other.
pub fn Fraction.compare(self, other: Fraction) -> Int {
  claim (result <= 0) == @is_at_most(other)
  claim (result >= 0) == other.is_at_most(self)

  @numerator.mul(other.denominator).compare(other.numerator.mul(@denominator))
}

pub fn Fraction.add(self, other: Fraction) -> Fraction {
  claim result.is_ratio(
    @numerator.value() * other.denominator.value() + other.numerator.value() * @denominator.value(),
    @denominator.value() * other.denominator.value(),
  )

  reduced(
    @numerator.mul(other.denominator).add(other.numerator.mul(@denominator)),
    @denominator.mul(other.denominator),
  )
}

pub fn Fraction.sub(self, other: Fraction) -> Fraction {
  claim result.is_difference(self, other)

  reduced(
    @numerator.mul(other.denominator).sub(other.numerator.mul(@denominator)),
    @denominator.mul(other.denominator),
  )
}

pub fn Fraction.is_whole(self) -> Bool { @denominator == Integer.from_int(1) }

// Returns the nearest F64, or none if the fraction is too large for one.
pub fn Fraction.to_float(self) -> F64? { @numerator.divide_to_float(@denominator) }

// Returns the position of the highest fraction, or of the first if several are equal.
pub fn find_highest(fractions: [Fraction]) -> Size {
  require fractions.size > 0
  claim result < fractions.size
  claim every each in fractions { each.is_at_most(fractions[result]) }
  claim every earlier in fractions[..result] { not fractions[result].is_at_most(earlier) }

  var highest = 0
  for at, candidate in fractions {
    if candidate.compare(fractions[highest]) > 0 { highest = at }
  }

  highest
}

spec fn is_in_lowest_terms(top: Int, bottom: Int) -> Bool { gcd(top.abs(), bottom) == 1 }

// Whether this fraction equals top / bottom, where bottom is positive.
pub spec fn Fraction.is_ratio(self, top: Int, bottom: Int) -> Bool {
  @numerator.value() * bottom == top * @denominator.value()
}

pub spec fn Fraction.is_at_most(self, other: Fraction) -> Bool {
  @numerator.value() * other.denominator.value() <= other.numerator.value() * @denominator.value()
}

pub spec fn Fraction.is_equal_to(self, other: Fraction) -> Bool {
  @is_ratio(other.numerator.value(), other.denominator.value())
}

// Whether this fraction is at least top / bottom, where bottom is positive.
pub spec fn Fraction.is_at_least(self, top: Int, bottom: Int) -> Bool {
  top * @denominator.value() <= @numerator.value() * bottom
}

// Whether this fraction equals a - b.
pub spec fn Fraction.is_difference(self, a: Fraction, b: Fraction) -> Bool {
  @is_ratio(
    a.numerator.value() * b.denominator.value() - b.numerator.value() * a.denominator.value(),
    a.denominator.value() * b.denominator.value(),
  )
}

// If a/b <= c/d <= e/f, then a/b <= e/f.
pub proof fn ratios_are_ordered(a: Int, b: Int, c: Int, d: Int, e: Int, f: Int) {
  require b > 0, d > 0, f > 0
  require a * d <= c * b, c * f <= e * d
  claim a * f <= e * b
}

pub proof fn equal_ratios_have_one_sign(a: Int, b: Int, c: Int, d: Int) {
  require b > 0, d > 0, a * d == c * b
  claim a.sign() == c.sign()
}

pub proof fn scaled_ratio_is_equal(
  scaled: Fraction,
  plain: Fraction,
  top: Int,
  bottom: Int,
  scale: Int,
) {
  require bottom > 0, scale > 0
  require scaled.is_ratio(top * scale, bottom * scale), plain.is_ratio(top, bottom)
  claim scaled.is_equal_to(plain)
}

proof fn quotients_are_in_lowest_terms(top: Int, bottom: Int, common: Int) {
  require bottom > 0, common > 0, gcd((top * common).abs(), bottom * common) == common
  claim is_in_lowest_terms(top, bottom)

  divisors.gcd_scales(top.abs(), bottom, common)
}

// A value has only one form in lowest terms.
pub proof fn equals_by_value(a: Fraction, b: Fraction) {
  claim (a == b) == a.is_equal_to(b)

  // Put over one denominator, each fraction's terms have the other's denominator as their gcd.
  divisors.gcd_scales(a.numerator.value().abs(), a.denominator.value(), b.denominator.value())
  divisors.gcd_scales(b.numerator.value().abs(), b.denominator.value(), a.denominator.value())
  a.numerator.equals_by_value(b.numerator)
  a.denominator.equals_by_value(b.denominator)
}
