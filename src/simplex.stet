// An exact solver for linear programs whose unknowns are the odds of the leader's options.
//
// It's the dual simplex method. It starts from the single option that's best for the objective, and
// each pivot mends one broken constraint, at as little cost as it can. So the objective only falls,
// and the work can stop as soon as it's too low to matter. All numbers are kept as whole multiples
// of one denominator, which each pivot divides out exactly, as in Bareiss's elimination.

import big { Integer }
import ./fraction { Fraction, exact_quotient }
import ./odds { Odds }

// A linear function of the odds, given by its value for each option.
pub type Linear = List<Integer>

pub data Optimum { odds: Odds, value: Fraction }

// Finds the odds with the highest objective, among those for which no constraint is negative.
// Returns none if there are no such odds, or if their objective isn't above `floor`.
pub fn maximize(objective: Linear, constraints: [Linear], floor: Fraction? = none) -> Optimum? {
  require objective.size > 0
  require every constraint in constraints { constraint.size == objective.size }

  var tableau = Tableau(objective), is_stalled = false
  while tableau.is_above(floor) {
    breaks = tableau.breaks(constraints)
    if breaks.is_empty() { return tableau.optimum() }

    // Mending the worst break is quicker, but could go round in circles while the objective stays
    // level. Taking the first one, by Bland's rule, can't.
    broken = breaks[if is_stalled { 0 } else { find_worst(breaks) }].variable
    row = tableau.row_of(broken, constraints)
    column = try tableau.cheapest_column(row)
    is_stalled = tableau.objective.slopes[column].is_zero()
    tableau.pivot(broken, row, column)
  }

  none
}

// Something that mustn't be negative: an option's chance, or a constraint's value.
type Variable = option(Size) | constraint(Size)

// Bland's rule needs one fixed order of all the variables.
fn Variable.rank(self) -> (Int, Int) {
  match self {
    :option(at) => (0, at)
    :constraint(at) => (1, at)
  }
}

// A quantity's value at the current odds, and how it changes as each column's variable rises from
// zero. Both are multiplied by the tableau's denominator.
type Row { value: Integer, slopes: List<Integer> }

// Only the options in use have rows. A constraint's row is worked out from theirs when it's needed,
// so a pivot costs the same however many constraints there are.
type Tableau {
  // The variables that are held at zero, which together fix the current odds.
  columns: List<Variable>,
  // The row of each option that isn't a column, and none for the others.
  options: List<Row?>,
  // None of its slopes is positive.
  objective: Row,
  // This is always positive.
  denominator: Integer,
}

fn Tableau.new(objective: Linear) -> Tableau {
  var best = 0
  for option, value in objective {
    if value.compare(objective[best]) > 0 { best = option }
  }

  var columns = List<Variable>(), slopes = List<Integer>()
  for option, value in objective {
    if option == best { continue }
    columns.push(:option(option))
    slopes.push(value.sub(objective[best]))
  }

  one = Integer.from_int(1)
  var options = List<Row?>.filled(objective.size, none)
  options[best] = Row { value: one, slopes: List.filled(columns.size, one.neg()) }
  Tableau { columns, options, objective: Row { value: objective[best], slopes }, denominator: one }
}

fn Tableau.is_above(self, floor: Fraction?) -> Bool {
  limit = floor else return true
  @objective.value.mul(limit.denominator).compare(limit.numerator.mul(@denominator)) > 0
}

type Break { variable: Variable, value: Integer }

// Returns the variables that are negative at the current odds, in order of rank.
fn Tableau.breaks(self, constraints: [Linear]) -> List<Break> {
  var breaks = List<Break>()
  for option, row in @options {
    if row is some(used) and used.value.sign() < 0 {
      breaks.push(Break { variable: :option(option), value: used.value })
    }
  }

  for at, constraint in constraints {
    value = @value_of(constraint)
    if value.sign() < 0 { breaks.push(Break { variable: :constraint(at), value }) }
  }

  breaks
}

fn find_worst(breaks: [Break]) -> Size {
  var lowest = 0
  for at, each in breaks {
    if each.value.compare(breaks[lowest].value) < 0 { lowest = at }
  }

  lowest
}

fn Tableau.value_of(self, function: Linear) -> Integer {
  var value = Integer.from_int(0)
  for option, row in @options {
    if row is some(used) { value = value.add(function[option].mul(used.value)) }
  }

  value
}

fn Tableau.row_of(self, variable: Variable, constraints: [Linear]) -> Row {
  match variable {
    :option(at) => @options[at] else panic("a column is zero, so it's never broken")
    :constraint(at) => @express(constraints[at])
  }
}

fn Tableau.express(self, function: Linear) -> Row {
  var slopes = @columns.map(column => match column {
    :option(option) => function[option].mul(@denominator)
    :constraint(_) => Integer.from_int(0)
  })

  for option, row in @options {
    used = row else continue
    for column, slope in used.slopes {
      slopes[column] = slopes[column].add(function[option].mul(slope))
    }
  }

  Row { value: @value_of(function), slopes }
}

// Returns the column that raises the row at the least cost to the objective, or none if nothing
// raises it, in which case the constraints can't all be met.
fn Tableau.cheapest_column(self, row: Row) -> Size? {
  var cheapest: Size? = none
  for column, slope in row.slopes {
    if slope.sign() <= 0 { continue }
    if cheapest is some(other) {
      costs = @objective.slopes
      order = costs[column].mul(row.slopes[other]).compare(costs[other].mul(slope))
      if order < 0 or (order == 0 and @columns[other].rank() < @columns[column].rank()) { continue }
    }

    cheapest = column
  }

  cheapest
}

// Frees a column's variable, and raises it until `variable`, whose row is given, reaches zero and
// takes its place.
fn Tableau.pivot(edit self, variable: Variable, row: Row, column: Size) {
  if variable is :option(option) { @options[option] = none }
  if @columns[column] is :option(option) {
    var slopes = List.filled(@columns.size, Integer.from_int(0))
    slopes[column] = @denominator
    @options[option] = Row { value: Integer.from_int(0), slopes }
  }

  for edit each in @options {
    if edit each is some(used) { used.substitute(row, column, @denominator) }
  }

  @objective.substitute(row, column, @denominator)
  @columns[column] = variable
  @denominator = row.slopes[column]
}

// Rewrites this row in terms of the pivot row's variable, in place of the column's.
fn Row.substitute(edit self, pivot_row: Row, column: Size, denominator: Integer) {
  pivot = pivot_row.slopes[column]
  factor = @slopes[column]
  @value = eliminate(@value, pivot, factor, pivot_row.value, denominator)
  for at, edit slope in @slopes {
    if at != column {
      slope = eliminate(slope, pivot, factor, pivot_row.slopes[at], denominator)
    }
  }
}

// Returns (a * b - c * d) / divisor, which is known to be whole.
fn eliminate(a: Integer, b: Integer, c: Integer, d: Integer, divisor: Integer) -> Integer {
  exact_quotient(a.mul(b).sub(c.mul(d)), divisor)
}

fn Tableau.optimum(self) -> Optimum {
  shares = @options.map(row => row?.value else Integer.from_int(0))
  odds = Odds.of_integers(shares) catch _ { panic("with nothing broken, the chances are odds") }
  if @denominator.sign() <= 0 { panic("each pivot is positive") }
  Optimum { odds, value: fraction.reduced(@objective.value, @denominator) }
}
