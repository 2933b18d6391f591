// Why Bland's rule can't go round in circles while the objective stays level.
//
// A pivot swaps two variables, and one of them has the higher rank. The rule only makes that one a
// column if it *can break first*: at some point, it's negative while those of lower rank aren't.
// And it only frees that one if there's no such point. Whether there is depends on the columns of
// higher rank alone. So call a variable *settled* if it's a column just when it can break first.
// Each pivot settles its higher variable, and leaves all those above it as they were. Read as a
// binary number, the unsettled variables count down.

part of simplex

// The current point.
spec fn Tableau.corner(self) -> Point { @direction(@columns.size) }

spec fn Tableau.has_variable(self, variable: Variable, constraints: [Linear]) -> Bool {
  match variable {
    :option(at) => at < @options.size
    :constraint(at) => at < constraints.size
    :cap(at) => at < @caps.size
  }
}

// Where a variable is among them all.
spec fn Tableau.position(self, variable: Variable, constraints: [Linear]) -> Int {
  match variable {
    :option(at) => at
    :constraint(at) => @options.size + at
    :cap(at) => @options.size + constraints.size + at
  }
}

// All the variables, in order of rank.
spec fn variables(options: Size, constraints: Size, caps: Size) -> [Variable] {
  opaque

  claim result.size == options + constraints + caps
  claim every at, variable in result {
    match variable {
      :option(option) => at == option < options
      :constraint(constraint) => at == options + constraint and constraint < constraints
      :cap(cap) => at == options + constraints + cap
    }
  }

  range_list(0, options).map(at => Variable.option(at))
    + range_list(0, constraints).map(at => Variable.constraint(at))
    + range_list(0, caps).map(at => Variable.cap(at))
}

spec fn Tableau.can_break_first(self, variable: Variable, constraints: [Linear]) -> Bool {
  opaque
  any point: Point { @breaks_first_at(point, variable, constraints) }
}

// The columns of higher rank have to be zero at the point, and so do those that have a cost.
spec fn Tableau.breaks_first_at(
  self,
  point: Point,
  variable: Variable,
  constraints: [Linear],
) -> Bool {
  point.shares.size == @options.size
    and point.shares.sum() > 0
    and level(variable, point, constraints, @caps) < 0
    and (every other: Variable {
      if other.rank() < variable.rank() { level(other, point, constraints, @caps) >= 0 }
    })
    and every at, column in @columns {
      if variable.rank() < column.rank() or @objective.slopes[at].value() != 0 {
        level(column, point, constraints, @caps) == 0
      }
    }
}

spec fn Tableau.is_settled(self, variable: Variable, constraints: [Linear]) -> Bool {
  @columns.has(variable) == @can_break_first(variable, constraints)
}

spec fn Tableau.unsettled(self, constraints: [Linear]) -> Int {
  opaque

  claim result >= 0

  binary(
    variables(@options.size, constraints.size, @caps.size)
      .map(variable => not @is_settled(variable, constraints))
  )
}

// The number with these bits, the lowest first.
spec fn binary(bits: [Bool]) -> Int {
  claim result >= 0

  if bits.size == 0 { 0 } else { Int(bits[0]) + 2 * binary(bits[1..]) }
}

proof fn highest_change_decides(after: [Bool], before: [Bool], at: Int) {
  require 0 <= at < after.size == before.size, before[at], not after[at]
  require every higher in at + 1..after.size { after[higher] == before[higher] }
  claim binary(after) < binary(before)

  if at > 0 { highest_change_decides(after[1..], before[1..], at - 1) }
}

// Whether Bland's rule chooses this variable and column, and the objective stays level.
spec fn Tableau.is_bland_stall(
  self,
  broken: Variable,
  row: Row,
  column: Int,
  constraints: [Linear],
) -> Bool {
  @is_first_break(broken, constraints)
    and @is_row_of(row, broken, constraints)
    and @is_cheapest(row, column, row.slopes.size)
    and @objective.slopes[column].value() == 0
    and @is_first_free(row, column, row.slopes.size)
}

proof fn bland_counts_down(
  after: Tableau,
  before: Tableau,
  broken: Variable,
  row: Row,
  column: Int,
  terms: [read Term],
  constraints: [Linear],
) {
  require before.is_sound(terms, constraints),
    before.is_bland_stall(broken, row, column, constraints)
  require after.is_pivot_of(before, broken, row, column)
  claim after.unsettled(constraints) < before.unsettled(constraints)

  freed = before.columns[column]
  higher = if freed.rank() < broken.rank() { broken } else { freed }
  columns_are_zero(before, constraints)
  first_break_can_break_first(before, broken, constraints)
  if broken.rank() < freed.rank() {
    freed_cannot_break_first(before, broken, row, column, terms, constraints)
  }

  prove every variable: Variable {
    if not variable.rank() < higher.rank() {
      after.can_break_first(variable, constraints) == before.can_break_first(variable, constraints)
    }
  } by {
    stall_keeps_higher_breaks(after, before, broken, row, column, variable, constraints)
  }

  prove after.columns[column] == broken
    and not before.columns.has(broken)
    and not after.columns.has(freed)

  settling_counts_down(after, before, higher, constraints)
}

proof fn settling_counts_down(
  after: Tableau,
  before: Tableau,
  settled: Variable,
  constraints: [Linear],
) {
  require after.options.size == before.options.size, after.caps == before.caps
  require before.has_variable(settled, constraints)
  require after.is_settled(settled, constraints), not before.is_settled(settled, constraints)
  require every variable: Variable {
    if settled.rank() < variable.rank() {
      after.is_settled(variable, constraints) == before.is_settled(variable, constraints)
    }
  }

  claim after.unsettled(constraints) < before.unsettled(constraints)

  all = variables(before.options.size, constraints.size, before.caps.size)
  at = before.position(settled, constraints)
  highest_change_decides(
    all.map(variable => not after.is_settled(variable, constraints)),
    all.map(variable => not before.is_settled(variable, constraints)),
    at,
  )
}

proof fn columns_are_zero(tableau: Tableau, constraints: [Linear]) {
  require tableau.is_at_corner(constraints)
  claim every column in tableau.columns {
    tableau.has_variable(column, constraints)
      and level(column, tableau.corner(), constraints, tableau.caps) == 0
  }

  claim every at, column in tableau.columns {
    every other, each in tableau.columns {
      if other != at { each != column }
    }
  }
}

proof fn first_break_can_break_first(tableau: Tableau, broken: Variable, constraints: [Linear]) {
  require tableau.adds_up(),
    tableau.is_at_corner(constraints),
    tableau.is_first_break(broken, constraints)
  claim tableau.can_break_first(broken, constraints)

  prove tableau.breaks_first_at(tableau.corner(), broken, constraints)
}

// At such a point, the broken variable's row would make it negative, though its rank is lower.
proof fn freed_cannot_break_first(
  tableau: Tableau,
  broken: Variable,
  row: Row,
  column: Int,
  terms: [read Term],
  constraints: [Linear],
) {
  require tableau.is_sound(terms, constraints),
    tableau.is_bland_stall(broken, row, column, constraints)

  freed = tableau.columns[column]

  require broken.rank() < freed.rank()

  claim not tableau.can_break_first(freed, constraints)

  size = tableau.columns.size
  columns_are_zero(tableau, constraints)
  prove row.numbers()[size] < 0
  prove every point: Point { not tableau.breaks_first_at(point, freed, constraints) } by {
    levels = tableau.levels(point, constraints)
    row_holds(tableau, broken, row, point, constraints)
    prove every at in 0..size { row.numbers()[at] * levels[at] <= 0 }
    prove every end in 0..=size { dot_below(end, row.numbers(), levels) <= 0 }
    prove dot(row.numbers(), levels) < 0  // That's the broken variable, times the denominator.
  }
}

proof fn stall_keeps_higher_breaks(
  after: Tableau,
  before: Tableau,
  broken: Variable,
  row: Row,
  column: Int,
  variable: Variable,
  constraints: [Linear],
) {
  require after.is_pivot_of(before, broken, row, column),
    before.objective.slopes[column].value() == 0
  require not variable.rank() < broken.rank(), not variable.rank() < before.columns[column].rank()
  claim after.can_break_first(variable, constraints)
    == before.can_break_first(variable, constraints)

  prove every at in 0..after.columns.size {
    (after.objective.slopes[at].value() == 0) == (before.objective.slopes[at].value() == 0)
  } by {
    prove (after.objective.numbers()[at] == 0) == (before.objective.numbers()[at] == 0)
  }

  prove every point: Point {
    after.breaks_first_at(point, variable, constraints)
      == before.breaks_first_at(point, variable, constraints)
  }
}
