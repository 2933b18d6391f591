// The little linear algebra that the claims and their proofs need. None of it runs.

import big { Integer }

pub spec fn values(numbers: [Integer]) -> [Int] { numbers.map(number => number.value()) }

// The sum of the products of two lists' items, position by position.
pub spec fn dot(a: [Int], b: [Int]) -> Int { dot_below(b.size, a, b) }

// The same, over the positions below `end`.
pub spec fn dot_below(end: Int, a: [Int], b: [Int]) -> Int {
  if not 0 < end <= min(a.size, b.size) { return 0 }
  dot_below(end - 1, a, b) + a[end - 1] * b[end - 1]
}

// If p * a is at most q * b + r * c in each position, it's so with any weights that aren't
// negative.
pub proof fn dot_at_most(p: Int, a: [Int], q: Int, b: [Int], r: Int, c: [Int], weights: [Int]) {
  require a.size == b.size == c.size == weights.size
  require every at, weight in weights { weight >= 0 and p * a[at] <= q * b[at] + r * c[at] }
  claim p * dot(a, weights) <= q * dot(b, weights) + r * dot(c, weights)

  prove every end in 0..=weights.size {
    p * dot_below(end, a, weights)
      <= q * dot_below(end, b, weights) + r * dot_below(end, c, weights)
  } by {
    if end > 0 {
      mul_monotonic(p * a[end - 1], q * b[end - 1] + r * c[end - 1], weights[end - 1])
    }
  }
}

// If p * a equals q * b + r * c in each position, it does with any weights.
pub proof fn dot_equals(p: Int, a: [Int], q: Int, b: [Int], r: Int, c: [Int], weights: [Int]) {
  require a.size == b.size == c.size == weights.size
  require every at in 0..weights.size { p * a[at] == q * b[at] + r * c[at] }
  claim p * dot(a, weights) == q * dot(b, weights) + r * dot(c, weights)

  prove every end in 0..=weights.size {
    p * dot_below(end, a, weights)
      == q * dot_below(end, b, weights) + r * dot_below(end, c, weights)
  }
}
