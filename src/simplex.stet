// An exact solver for linear programs whose unknowns are the odds of the leader's options.
//
// It's the dual simplex method. It starts from the single option that's best for the objective, and
// each pivot mends one broken constraint, at as little cost as it can. So the objective only falls,
// and the work can stop as soon as it's too low to matter. All numbers are kept as whole multiples
// of one denominator, which each pivot divides out exactly, as in Bareiss's elimination.
//
// The objective is a sum of terms, each the lowest of several linear pieces. Any choice of one
// piece from each term adds up to a *cap*, which the objective can't exceed. There are too many
// caps to list, so each is only added once the objective is found to be above it.

import big { Integer }
import ./fraction { Fraction, exact_quotient }
import ./integers { find_highest, find_lowest }
import ./odds { Odds }
import ./vectors { values }

// A linear function of the odds, given by its value for each option.
pub type Linear = List<Integer>

// One part of an objective. Its value at some odds is the lowest of its pieces' values there.
pub type Term = List<Linear>

// Whether a term has a piece, and each piece has a value for each of that many options.
pub spec fn is_term(term: [Linear], option_count: Int) -> Bool {
  term.size > 0 and every piece in term { piece.size == option_count }
}

// A term's value at some odds, times their total.
pub spec fn term_value(term: [Linear], odds: Odds) -> Int {
  claim every piece in term { result <= odds.weighed(values(piece)) }
  claim term.size == 0 or any piece in term { result == odds.weighed(values(piece)) }

  if term.size == 0 { return 0 }
  last = odds.weighed(values(term[term.size - 1]))
  if term.size == 1 { last } else { min(term_value(term[..term.size - 1], odds), last) }
}

pub data Optimum { odds: Odds, value: Fraction }

// Finds the odds with the highest sum of terms, among those for which no constraint is negative.
// Returns none if there are no such odds, or if their sum isn't above `floor`. There has to be a
// term, each term needs a piece, and all the linear functions have to be of one size.
pub fn maximize(terms: [read Term], constraints: [Linear], floor: Fraction? = none) -> Optimum? {
  var tableau = Tableau(sum_of_pieces(terms, _ => 0)), is_stalled = false
  while tableau.is_above(floor) {
    // Mending the worst break is quicker, but could go round in circles while the objective stays
    // level. Taking the first one, by Bland's rule, can't.
    breaks = tableau.breaks(constraints)
    broken = if breaks.is_empty() {
      tableau.add_broken_cap(terms) else return tableau.optimum()
    } else if is_stalled {
      breaks[0].variable
    } else {
      breaks[find_lowest(breaks.map(each => each.value))].variable
    }

    row = tableau.row_of(broken, constraints)
    column = try tableau.cheapest_column(row)
    is_stalled = tableau.objective.slopes[column].is_zero()
    tableau.pivot(broken, row, column)
  }

  none
}

// Adds up one piece of each term, whose position `pick` gives.
fn sum_of_pieces(terms: [read Term], pick: fn(Term) -> Size) -> Linear {
  var sum = List.filled(terms[0][0].size, Integer.from_int(0))
  for term in terms {
    piece = term[pick(term)]
    for option, edit value in sum { value = value.add(piece[option]) }
  }

  sum
}

// Something that mustn't be negative: an option's chance, a constraint's value, or how far a cap is
// above the objective.
type Variable = option(Size) | constraint(Size) | cap(Size)

// Bland's rule needs one fixed order of all the variables.
fn Variable.rank(self) -> (Int, Int) {
  match self {
    :option(at) => (0, at)
    :constraint(at) => (1, at)
    :cap(at) => (2, at)
  }
}

// A quantity's value at the current odds, and how it changes as each column's variable rises from
// zero. Both are multiplied by the tableau's denominator.
type Row { value: Integer, slopes: List<Integer> }

fn Row.sub(self, other: Row) -> Row {
  Row {
    value: @value.sub(other.value),
    slopes: List.filled_by(@slopes.size, column => @slopes[column].sub(other.slopes[column])),
  }
}

// Only the options in use have rows. A constraint's row is worked out from theirs when it's needed,
// so a pivot costs the same however many constraints there are.
type Tableau {
  // The variables that are held at zero, which together fix the current odds.
  columns: List<Variable>,
  // The row of each option that isn't a column, and none for the others.
  options: List<Row?>,
  // None of its slopes is positive.
  objective: Row,
  // This is always positive.
  denominator: Integer,
  caps: List<Linear>,
}

// Starts with the objective at the highest point of its first cap.
fn Tableau.new(cap: Linear) -> Tableau {
  best = find_highest(cap)
  one = Integer.from_int(1)
  var columns: List<Variable> = [:cap(0)]
  var objective = Row { value: cap[best], slopes: [one.neg()] }
  var chance = Row { value: one, slopes: [Integer.from_int(0)] }
  for option, value in cap {
    if option == best { continue }
    columns.push(:option(option))
    objective.slopes.push(value.sub(cap[best]))
    chance.slopes.push(one.neg())
  }

  var options = List<Row?>.filled(cap.size, none)
  options[best] = chance
  Tableau { columns, options, objective, denominator: one, caps: [cap] }
}

fn Tableau.is_above(self, floor: Fraction?) -> Bool {
  limit = floor else return true
  @objective.value.mul(limit.denominator).compare(limit.numerator.mul(@denominator)) > 0
}

type Break { variable: Variable, value: Integer }

// Returns the variables that are negative at the current odds, in order of rank.
fn Tableau.breaks(self, constraints: [Linear]) -> List<Break> {
  var breaks = List<Break>()
  for option, row in @options {
    if row is some(used) and used.value.sign() < 0 {
      breaks.push(Break { variable: :option(option), value: used.value })
    }
  }

  for at, constraint in constraints {
    value = @value_of(constraint)
    if value.sign() < 0 { breaks.push(Break { variable: :constraint(at), value }) }
  }

  for at, cap in @caps {
    value = @room_under(cap)
    if value.sign() < 0 { breaks.push(Break { variable: :cap(at), value }) }
  }

  breaks
}

// Adds the cap that's lowest at the current odds, if the objective is above it.
fn Tableau.add_broken_cap(edit self, terms: [read Term]) -> Variable? {
  cap = sum_of_pieces(terms, term => find_lowest(term.map(piece => @value_of(piece))))
  if @room_under(cap).sign() >= 0 { return none }
  @caps.push(cap)
  :cap(@caps.size - 1)
}

fn Tableau.room_under(self, cap: Linear) -> Integer { @value_of(cap).sub(@objective.value) }

fn Tableau.value_of(self, function: Linear) -> Integer {
  var value = Integer.from_int(0)
  for option, row in @options {
    if row is some(used) { value = value.add(function[option].mul(used.value)) }
  }

  value
}

fn Tableau.row_of(self, variable: Variable, constraints: [Linear]) -> Row {
  match variable {
    :option(at) => @options[at] else panic("a column is zero, so it's never broken")
    :constraint(at) => @express(constraints[at])
    :cap(at) => @express(@caps[at]).sub(@objective)
  }
}

fn Tableau.express(self, function: Linear) -> Row {
  var slopes = @columns.map(column => match column {
    :option(option) => function[option].mul(@denominator)
    :constraint(_) | :cap(_) => Integer.from_int(0)
  })

  for option, row in @options {
    used = row else continue
    for column, slope in used.slopes {
      slopes[column] = slopes[column].add(function[option].mul(slope))
    }
  }

  Row { value: @value_of(function), slopes }
}

// Returns the column that raises the row at the least cost to the objective, or none if nothing
// raises it, in which case the constraints can't all be met.
fn Tableau.cheapest_column(self, row: Row) -> Size? {
  var cheapest: Size? = none
  for column, slope in row.slopes {
    if slope.sign() <= 0 { continue }
    if cheapest is some(other) {
      costs = @objective.slopes
      order = costs[column].mul(row.slopes[other]).compare(costs[other].mul(slope))
      if order < 0 or (order == 0 and @columns[other].rank() < @columns[column].rank()) { continue }
    }

    cheapest = column
  }

  cheapest
}

// Frees a column's variable, and raises it until `variable`, whose row is given, reaches zero and
// takes its place.
fn Tableau.pivot(edit self, variable: Variable, row: Row, column: Size) {
  if variable is :option(option) { @options[option] = none }
  if @columns[column] is :option(option) {
    var slopes = List.filled(@columns.size, Integer.from_int(0))
    slopes[column] = @denominator
    @options[option] = Row { value: Integer.from_int(0), slopes }
  }

  for edit each in @options {
    if edit each is some(used) { used.substitute(row, column, @denominator) }
  }

  @objective.substitute(row, column, @denominator)
  @columns[column] = variable
  @denominator = row.slopes[column]
}

// Rewrites this row in terms of the pivot row's variable, in place of the column's.
fn Row.substitute(edit self, pivot_row: Row, column: Size, denominator: Integer) {
  pivot = pivot_row.slopes[column]
  factor = @slopes[column]
  @value = eliminate(@value, pivot, factor, pivot_row.value, denominator)
  for at, edit slope in @slopes {
    if at != column {
      slope = eliminate(slope, pivot, factor, pivot_row.slopes[at], denominator)
    }
  }
}

// Returns (a * b - c * d) / divisor, which is known to be whole.
fn eliminate(a: Integer, b: Integer, c: Integer, d: Integer, divisor: Integer) -> Integer {
  exact_quotient(a.mul(b).sub(c.mul(d)), divisor)
}

fn Tableau.optimum(self) -> Optimum {
  shares = @options.map(row => row?.value else Integer.from_int(0))
  odds = Odds.of_integers(shares) catch _ { panic("with nothing broken, the chances are odds") }
  if @denominator.sign() <= 0 { panic("each pivot is positive") }
  Optimum { odds, value: fraction.reduced(@objective.value, @denominator) }
}
