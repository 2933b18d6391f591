// The little linear algebra that the claims and their proofs need. None of it runs.

import big { Integer }

pub spec fn values(numbers: [Integer]) -> [Int] { numbers.map(number => number.value()) }

// The sum of the products of two lists' items, position by position.
pub spec fn dot(a: [Int], b: [Int]) -> Int { dot_below(b.size, a, b) }

// The same, over the positions below `end`.
pub spec fn dot_below(end: Int, a: [Int], b: [Int]) -> Int {
  if not 0 < end <= min(a.size, b.size) { return 0 }
  dot_below(end - 1, a, b) + a[end - 1] * b[end - 1]
}

// Whether each item of `a` is at least `margin` above that of `b`.
pub spec fn is_above_by(a: [Int], b: [Int], margin: Int) -> Bool {
  a.size == b.size and every option, payoff in a { payoff >= b[option] + margin }
}

// If p * a is at most q * b + r * c in each position, it's so with any weights that aren't
// negative.
pub proof fn dot_at_most(p: Int, a: [Int], q: Int, b: [Int], r: Int, c: [Int], weights: [Int]) {
  require a.size == b.size == c.size == weights.size
  require every at, weight in weights { weight >= 0 and p * a[at] <= q * b[at] + r * c[at] }
  claim p * dot(a, weights) <= q * dot(b, weights) + r * dot(c, weights)

  prove every end in 0..=weights.size {
    p * dot_below(end, a, weights)
      <= q * dot_below(end, b, weights) + r * dot_below(end, c, weights)
  } by {
    if end > 0 {
      mul_monotonic(p * a[end - 1], q * b[end - 1] + r * c[end - 1], weights[end - 1])
    }
  }
}

// If p * a equals q * b + r * c in each position, it does with any weights.
pub proof fn dot_equals(p: Int, a: [Int], q: Int, b: [Int], r: Int, c: [Int], weights: [Int]) {
  require a.size == b.size == c.size == weights.size
  require every at in 0..weights.size { p * a[at] == q * b[at] + r * c[at] }
  claim p * dot(a, weights) == q * dot(b, weights) + r * dot(c, weights)

  prove every end in 0..=weights.size {
    p * dot_below(end, a, weights)
      == q * dot_below(end, b, weights) + r * dot_below(end, c, weights)
  }
}

// The same, for plain sums.
pub proof fn sum_equals(p: Int, a: [Int], q: Int, b: [Int], r: Int, c: [Int]) {
  require a.size == b.size == c.size
  require every at in 0..a.size { p * a[at] == q * b[at] + r * c[at] }
  claim p * a.sum() == q * b.sum() + r * c.sum()
}

pub proof fn dot_of_one_item(a: [Int], b: [Int], only: Int) {
  require 0 <= only < a.size == b.size
  require every at, item in a { at == only or item == 0 }
  claim dot(a, b) == a[only] * b[only]
}

// Adding up a matrix's rows by some weights, and then taking a dot product, is the same as adding
// up each row's dot product by those weights.
pub proof fn dot_of_combination(
  combined: [Int],
  weights: [Int],
  rows: [[Int]],
  columns: [[Int]],
  b: [Int],
  dots: [Int],
) {
  require combined.size == columns.size == b.size, weights.size == rows.size == dots.size
  require every row in rows { row.size == columns.size }
  require every column in columns { column.size == rows.size }
  require every i, row in rows {
    every j, column in columns { row[j] == column[i] }
  }

  require every j, column in columns { combined[j] == dot(weights, column) }
  require every i, row in rows { dots[i] == dot(row, b) }
  claim dot(combined, b) == dot(weights, dots)

  prove every end in 0..=rows.size {
    dot(columns.map(column => dot_below(end, weights, column)), b) == dot_below(end, weights, dots)
  } by {
    now = columns.map(column => dot_below(end, weights, column))
    if end == 0 {
      dot_equals(1, now, 0, b, 0, b, b)
    } else {
      before = columns.map(column => dot_below(end - 1, weights, column))
      dot_equals(1, now, 1, before, weights[end - 1], rows[end - 1], b)
    }
  }

  prove combined == columns.map(column => dot_below(rows.size, weights, column))
}

pub proof fn dot_commutes(a: [Int], b: [Int]) {
  require a.size == b.size
  claim dot(a, b) == dot(b, a)
}
