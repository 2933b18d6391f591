// Why the simplex method ends.
//
// There are only so many caps, and none is added twice. There are only so many choices of columns
// too. Each fixes a value of the objective, which only falls, so a pivot that lowers it reaches a
// choice that was out of reach before. After enough pivots that leave it level, Bland's rule
// takes over.

part of simplex

// Every sum of one piece from each of the terms before `end`.
spec fn all_caps(terms: [read Term], end: Int) -> [[Int]] {
  opaque

  if not 0 < end <= terms.size { return [range_list(0, width(terms)).map(_ => 0)] }
  all_caps(terms, end - 1).flat_map(sum => terms[end - 1].map(piece => plus(sum, values(piece))))
}

spec fn plus(a: [Int], b: [Int]) -> [Int] {
  range_list(0, min(a.size, b.size)).map(at => a[at] + b[at])
}

proof fn sum_is_among_caps(
  sum: [Integer],
  before: [Integer],
  terms: [read Term],
  at: Int,
  pick: Int,
) {
  require 0 <= at < terms.size, 0 <= pick < terms[at].size, all_caps(terms, at).has(values(before))

  piece = terms[at][pick]

  require sum.size == before.size == piece.size
  require every option, number in sum {
    number.value() == before[option].value() + piece[option].value()
  }

  claim all_caps(terms, at + 1).has(values(sum))

  prove values(sum) == terms[at].map(each => plus(values(before), values(each)))[pick]
}

spec fn is_listed(cap: [Int], caps: [Linear]) -> Bool { caps.any(each => values(each) == cap) }

spec fn caps_to_come(caps: [Linear], terms: [read Term]) -> Int {
  opaque

  claim result >= 0

  all_caps(terms, terms.size).count(cap => not is_listed(cap, caps))
}

// Every list of that many variables.
spec fn choices(all: [Variable], size: Int) -> [[Variable]] {
  opaque

  if size <= 0 { return [[]] }
  choices(all, size - 1).flat_map(choice => all.map(variable => choice + [variable]))
}

proof fn is_a_choice(columns: [Variable], all: [Variable]) {
  require every column in columns { all.has(column) }
  claim choices(all, columns.size).has(columns)

  if columns.size > 0 {
    last = columns.size - 1
    is_a_choice(columns[..last], all)
    prove all.map(variable => columns[..last] + [variable]).has(columns) by {
      prove columns[..last] + [columns[last]] == columns
    }
  }
}

// Whether the objective can be as high as it is now, with these variables at zero.
spec fn Tableau.has_reached(self, choice: [Variable], constraints: [Linear]) -> Bool {
  opaque
  any point: Point { @reaches_at(point, choice, constraints) }
}

spec fn Tableau.reaches_at(self, point: Point, choice: [Variable], constraints: [Linear]) -> Bool {
  point.shares.size == @options.size
    and point.shares.sum() > 0
    and (every variable in choice { level(variable, point, constraints, @caps) == 0 })
    and @objective.value.value() * point.shares.sum() <= point.goal * @denominator.value()
}

spec fn Tableau.choices_to_come(self, constraints: [Linear]) -> Int {
  opaque

  claim result >= 0

  all = variables(@options.size, constraints.size, @caps.size)
  choices(all, @options.size).count(choice => not @has_reached(choice, constraints))
}

proof fn pivot_counts_down(
  after: Tableau,
  before: Tableau,
  broken: Variable,
  row: Row,
  column: Int,
  terms: [read Term],
  constraints: [Linear],
) {
  require before.is_broken(broken, constraints), before.is_row_of(row, broken, constraints)
  require after.is_pivot_of(before, broken, row, column), after.is_sound(terms, constraints)

  falls = before.objective.slopes[column].value() != 0
  claim after.choices_to_come(constraints) + Int(falls) <= before.choices_to_come(constraints)

  objective_only_falls(after, before, broken, row, column, constraints)
  variables_now = variables(before.options.size, constraints.size, before.caps.size)
  all = choices(variables_now, before.options.size)

  // What was high enough before still is, since the objective hasn't risen.
  prove every choice in all {
    if before.has_reached(choice, constraints) { after.has_reached(choice, constraints) }
  }

  if falls { columns_are_newly_reached(after, before, terms, constraints) }
  columns_are_a_choice(after, constraints)
}

proof fn columns_are_a_choice(tableau: Tableau, constraints: [Linear]) {
  require tableau.is_at_corner(constraints)

  all = variables(tableau.options.size, constraints.size, tableau.caps.size)
  claim choices(all, tableau.options.size).has(tableau.columns)

  prove every column in tableau.columns { all[tableau.position(column, constraints)] == column }
  is_a_choice(tableau.columns, all)
}

// How far the objective fell, times both denominators.
spec fn fall(after: Tableau, before: Tableau) -> Int {
  before.objective.value.value() * after.denominator.value()
    - after.objective.value.value() * before.denominator.value()
}

proof fn objective_only_falls(
  after: Tableau,
  before: Tableau,
  broken: Variable,
  row: Row,
  column: Int,
  constraints: [Linear],
) {
  require before.is_broken(broken, constraints), before.is_row_of(row, broken, constraints)
  require after.is_pivot_of(before, broken, row, column)
  claim fall(after, before) >= Int(before.objective.slopes[column].value() != 0)

  size = before.columns.size
  prove fall(after, before) == before.objective.slopes[column].value() * row.numbers()[size]
}

// Wherever the new columns are zero, the objective has its new value, which is below the old one.
proof fn columns_are_newly_reached(
  after: Tableau,
  before: Tableau,
  terms: [read Term],
  constraints: [Linear],
) {
  require after.options.size == before.options.size,
    after.caps == before.caps,
    fall(after, before) > 0
  require after.is_sound(terms, constraints)
  claim after.has_reached(after.columns, constraints)
  claim not before.has_reached(after.columns, constraints)

  columns_are_zero(after, constraints)
  prove after.reaches_at(after.corner(), after.columns, constraints)
  prove every point: Point { not before.reaches_at(point, after.columns, constraints) } by {
    levels = after.levels(point, constraints)
    prove after.holds_at(point, constraints)
    prove every end in 0..=after.columns.size {
      dot_below(end, after.objective.numbers(), levels) == 0
    }

    prove after.denominator.value() * point.goal
      == after.objective.value.value() * point.shares.sum()
  }
}
