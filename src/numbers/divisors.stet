// The greatest common divisor, for putting fractions and odds in lowest terms. The one in `big`
// isn't proved.

import big { Integer, Nat }
import ./vectors { values }

// Returns the greatest common divisor of two numbers. It's only zero if both are.
pub fn greatest_common(a: Integer, b: Integer) -> Integer {
  claim result.value() == gcd(a.value().abs(), b.value().abs())

  var kept = copy a.magnitude, rest = copy b.magnitude
  loop {
    decreases rest.value()
    invariant gcd(kept.value(), rest.value()) == gcd(a.value().abs(), b.value().abs())

    // Most of the steps are on numbers that fit a word, which is far quicker.
    if kept.to_u64() is some(x) and rest.to_u64() is some(y) {
      return Nat.from_u64(greatest_common_of_words(x, y)).to_integer()
    }

    division = kept.div_rem(rest) else return kept.to_integer()
    kept = rest
    rest = take division.remainder
  }
}

fn greatest_common_of_words(a: u64, b: u64) -> u64 {
  claim result == gcd(a, b)

  var kept = a, rest = b
  while rest > 0 {
    decreases rest

    (kept, rest) = (rest, kept % rest)
  }

  kept
}

// The same as `greatest_common`, for a list of numbers.
pub fn greatest_of_all(numbers: [Integer]) -> Integer {
  claim result.value() == gcd_of_all(values(numbers), numbers.size)

  var common = Integer.from_int(0)
  for number in numbers { common = greatest_common(number, common) }

  common
}

// Euclid's definition, for numbers that aren't negative.
pub spec fn gcd(a: Int, b: Int) -> Int {
  decreases max(b, 0)
  claim if a >= 0 and b >= 0 { result >= 0 and (result == 0) == (a == 0 and b == 0) }

  if b <= 0 { a } else { gcd(b, a % b) }
}

// The greatest common divisor of the numbers before `end`.
pub spec fn gcd_of_all(numbers: [Int], end: Int) -> Int {
  claim result >= 0
  claim every at, number in numbers {
    if at < end <= numbers.size and number != 0 { result > 0 }
  }

  if not 0 < end <= numbers.size { return 0 }
  gcd(numbers[end - 1].abs(), gcd_of_all(numbers, end - 1))
}

pub proof fn gcd_scales(a: Int, b: Int, scale: Int) {
  require a >= 0, b >= 0, scale > 0
  decreases b
  claim gcd(a * scale, b * scale) == gcd(a, b) * scale

  if b > 0 { gcd_scales(b, a % b, scale) }
}

proof fn gcd_of_all_scales(scaled: [Int], plain: [Int], scale: Int, end: Int) {
  require scale > 0, 0 <= end <= scaled.size == plain.size
  require every at, number in scaled { number == plain[at] * scale }
  decreases end
  claim gcd_of_all(scaled, end) == gcd_of_all(plain, end) * scale

  if end > 0 {
    gcd_of_all_scales(scaled, plain, scale, end - 1)
    gcd_scales(plain[end - 1].abs(), gcd_of_all(plain, end - 1), scale)
  }
}

// The quotients' greatest common divisor is 1, and any factor of them all would divide that.
pub proof fn quotients_have_no_common_factor(quotients: [Int], numbers: [Int], common: Int) {
  require common == gcd_of_all(numbers, numbers.size), common > 0, quotients.size == numbers.size
  require every at, number in numbers { number == quotients[at] * common }
  claim every factor: Int {
    if factor > 1 {
      any quotient in quotients { quotient % factor != 0 }
    }
  } by {
    gcd_of_all_scales(numbers, quotients, common, numbers.size)
    if quotients.all(each => each % factor == 0) {
      gcd_of_all_scales(quotients, quotients.map(each => each / factor), factor, numbers.size)
    }
  }
}
