// Why a tableau's columns fix its current point, as the proof that the method ends needs.

part of simplex

// How the point moves as a column's variable rises. After the last column, it's the point itself.
spec fn Tableau.direction(self, at: Int) -> Point {
  require 0 <= at <= @columns.size

  Point { shares: @down(at), goal: @objective.numbers()[at] }
}

// The numbers of any variable's row.
spec fn Tableau.numbers_of(self, variable: Variable, constraints: [Linear]) -> [Int] {
  opaque

  claim result.size == @columns.size + 1
  claim every at, number in result {
    number == level(variable, @direction(at), constraints, @caps)
  }

  range_list(0, @columns.size + 1).map(at => level(variable, @direction(at), constraints, @caps))
}

// Whether each column's variable is zero at the current point, and only moves in its own direction.
spec fn Tableau.is_at_corner(self, constraints: [Linear]) -> Bool {
  opaque
  every at, column in @columns {
    is_alone(@numbers_of(column, constraints), at, @denominator.value())
  }
}

// Whether the numbers are all zero, but for this one.
spec fn is_alone(numbers: [Int], own: Int, value: Int) -> Bool {
  every at, number in numbers {
    number == if at == own { value } else { 0 }
  }
}

proof fn start_is_at_corner(tableau: Tableau, best: Int, constraints: [Linear]) {
  require tableau.is_start(best)
  claim tableau.is_at_corner(constraints)

  size = tableau.columns.size
  cap = values(tableau.caps[0])
  prove every at in 0..=size {
    dot(cap, tableau.down(at)) == tableau.objective.numbers()[at] + Int(at == 0)
  } by {
    column = tableau.down(at)
    held = starting_option(at, best)
    prove every end in 0..=size {
      dot_below(end, cap, column)
        == (if best < end { cap[best] * column[best] } else { 0 })
          + if 0 < at < size and held < end { cap[held] } else { 0 }
    }
  }
}

proof fn pivot_keeps_it_at_corner(
  after: Tableau,
  before: Tableau,
  variable: Variable,
  row: Row,
  column: Int,
  constraints: [Linear],
) {
  require before.fits(constraints), before.is_at_corner(constraints)
  require before.is_row_of(row, variable, constraints),
    after.is_pivot_of(before, variable, row, column)
  claim after.is_at_corner(constraints)

  prove before.numbers_of(variable, constraints) == row.numbers()
  prove every at, each in after.columns {
    is_alone(after.numbers_of(each, constraints), at, after.denominator.value())
  } by {
    pivot_substitutes(after, before, variable, row, column, each, constraints)
    substitution_leaves_it_alone(
      after.numbers_of(each, constraints),
      before.numbers_of(each, constraints),
      row.numbers(),
      column,
      before.denominator.value(),
      at,
    )
  }
}

proof fn substitution_leaves_it_alone(
  after: [Int],
  before: [Int],
  pivot_row: [Int],
  column: Int,
  divisor: Int,
  own: Int,
) {
  require is_substitution(after, before, pivot_row, column, divisor), divisor > 0
  require if own == column { before == pivot_row } else { is_alone(before, own, divisor) }
  claim is_alone(after, own, pivot_row[column])
}

// A pivot treats any variable's numbers as it does an option's.
proof fn pivot_substitutes(
  after: Tableau,
  before: Tableau,
  variable: Variable,
  row: Row,
  column: Int,
  other: Variable,
  constraints: [Linear],
) {
  require before.fits(constraints), after.is_pivot_of(before, variable, row, column)

  now = after.numbers_of(other, constraints)
  was = before.numbers_of(other, constraints)
  divisor = before.denominator.value()
  claim is_substitution(now, was, row.numbers(), column, divisor)

  pivot = row.numbers()[column]
  prove after.down(column) == before.down(column)

  prove every at in 0..now.size {
    if at != column {
      now[at] * divisor == was[at] * pivot - was[column] * row.numbers()[at]
    }
  } by {
    pivot_blends_directions(after, before, variable, row, column, at)
    level_of_blend(
      other,
      divisor,
      after.direction(at),
      pivot,
      before.direction(at),
      row.numbers()[at],
      before.direction(column),
      constraints,
      before.caps,
    )
  }
}

// Whether p * a equals q * b - r * c.
spec fn is_blend(p: Int, a: Point, q: Int, b: Point, r: Int, c: Point) -> Bool {
  opaque
  a.shares.size == b.shares.size == c.shares.size
    and p * a.goal == q * b.goal - r * c.goal
    and every at, share in a.shares { p * share == q * b.shares[at] - r * c.shares[at] }
}

proof fn pivot_blends_directions(
  after: Tableau,
  before: Tableau,
  variable: Variable,
  row: Row,
  column: Int,
  at: Int,
) {
  require after.is_pivot_of(before, variable, row, column),
    0 <= at <= after.columns.size,
    at != column
  claim is_blend(
    before.denominator.value(),
    after.direction(at),
    row.numbers()[column],
    before.direction(at),
    row.numbers()[at],
    before.direction(column),
  )

  prove every option in 0..after.options.size {
    after.down(at)[option] == after.across(option)[at]
      and before.down(at)[option] == before.across(option)[at]
      and before.down(column)[option] == before.across(option)[column]
  }
}

proof fn level_of_blend(
  variable: Variable,
  p: Int,
  a: Point,
  q: Int,
  b: Point,
  r: Int,
  c: Point,
  constraints: [Linear],
  caps: [Linear],
) {
  require is_blend(p, a, q, b, r, c)
  require every constraint in constraints { constraint.size == a.shares.size }
  require every cap in caps { cap.size == a.shares.size }
  claim p * level(variable, a, constraints, caps)
    == q * level(variable, b, constraints, caps) - r * level(variable, c, constraints, caps)

  if variable is :constraint(at) and at < constraints.size {
    dot_of_blend(values(constraints[at]), p, a, q, b, r, c)
  }

  if variable is :cap(at) and at < caps.size { dot_of_blend(values(caps[at]), p, a, q, b, r, c) }
}

proof fn dot_of_blend(function: [Int], p: Int, a: Point, q: Int, b: Point, r: Int, c: Point) {
  require is_blend(p, a, q, b, r, c), function.size == a.shares.size
  claim p * dot(function, a.shares) == q * dot(function, b.shares) - r * dot(function, c.shares)

  vectors.dot_equals(p, a.shares, q, b.shares, -r, c.shares, function)
  vectors.dot_commutes(function, a.shares)
}
