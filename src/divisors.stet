// The greatest common divisor, which puts fractions in lowest terms. The one in `big` isn't proved.

import big { Integer, Nat }

// Returns the greatest common divisor of two numbers. It's only zero if both are.
pub fn greatest_common(a: Integer, b: Integer) -> Integer {
  claim result.value() == gcd(a.value().abs(), b.value().abs())

  var kept = copy a.magnitude, rest = copy b.magnitude
  loop {
    decreases rest.value()
    invariant gcd(kept.value(), rest.value()) == gcd(a.value().abs(), b.value().abs())

    // Most of the steps are on numbers that fit a word, which is far quicker.
    if kept.to_u64() is some(x) and rest.to_u64() is some(y) {
      return Nat.from_u64(greatest_common_of_words(x, y)).to_integer()
    }

    division = kept.div_rem(rest) else return kept.to_integer()
    kept = rest
    rest = take division.remainder
  }
}

fn greatest_common_of_words(a: u64, b: u64) -> u64 {
  claim result == gcd(a, b)

  var kept = a, rest = b
  while rest > 0 {
    decreases rest
    invariant gcd(kept, rest) == gcd(a, b)

    (kept, rest) = (rest, kept % rest)
  }

  kept
}

// Euclid's definition, for numbers that aren't negative.
pub spec fn gcd(a: Int, b: Int) -> Int {
  decreases max(b, 0)
  claim if a >= 0 and b >= 0 { result >= 0 and (result == 0) == (a == 0 and b == 0) }

  if b <= 0 { a } else { gcd(b, a % b) }
}

pub proof fn gcd_scales(a: Int, b: Int, scale: Int) {
  require a >= 0, b >= 0, scale > 0
  decreases b
  claim gcd(a * scale, b * scale) == gcd(a, b) * scale

  if b > 0 {
    prove a * scale == (a / b) * (b * scale) + (a % b) * scale
    prove (a * scale) % (b * scale) == (a % b) * scale
    gcd_scales(b, a % b, scale)
  }
}
