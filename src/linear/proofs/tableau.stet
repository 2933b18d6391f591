// What each step of the simplex method does to a tableau's numbers.
//
// A row's *numbers* are its slopes and then its value. An option that's a column has no Row, but it
// has numbers too: the denominator in its own column, and zero elsewhere. With those filled in, the
// options' rows make a matrix, and a pivot treats every row of it in the same way.

part of simplex

spec fn Row.numbers(self) -> [Int] { values(@slopes) + [@value.value()] }

spec fn Tableau.entry(self, option: Int, at: Int) -> Int {
  require 0 <= option < @options.size, 0 <= at <= @columns.size

  if @options[option] is some(row) { return row.numbers()[at] }
  is_own_column = at < @columns.size and @columns[at] is :option(held) and held == option
  if is_own_column { @denominator.value() } else { 0 }
}

// A row of the matrix.
spec fn Tableau.across(self, option: Int) -> [Int] {
  opaque

  require 0 <= option < @options.size
  claim result.size == @columns.size + 1
  claim every at, number in result { number == @entry(option, at) }

  range_list(0, @columns.size + 1).map(at => @entry(option, at))
}

// A column of the matrix.
spec fn Tableau.down(self, at: Int) -> [Int] {
  opaque

  require 0 <= at <= @columns.size
  claim result.size == @options.size
  claim every option, number in result { number == @entry(option, at) }

  range_list(0, @options.size).map(option => @entry(option, at))
}

// The current odds, times the denominator. Until the last pivot, some may be negative.
spec fn Tableau.shares(self) -> [Int] { @down(@columns.size) }

spec fn Tableau.fits(self, constraints: [Linear]) -> Bool {
  every constraint in constraints { constraint.size == @options.size }
}

// The first tableau's columns are its cap, and then each option but the best.
spec fn starting_option(at: Int, best: Int) -> Int {
  if at <= best { at - 1 } else { at }
}

spec fn Tableau.is_start(self, best: Int) -> Bool {
  0 <= best < @options.size
    and @caps.size == 1
    and @denominator.value() == 1
    and @columns[0] is :cap(0)
    and @objective.value == @caps[0][best]
    and @objective.slopes[0].value() == -1
    and (every option, row in @options { (row is none) == (option != best) })
    and @entry(best, 0) == 0
    and @entry(best, @columns.size) == 1
    and every at in 1..@columns.size {
      @columns[at] is :option(held)
        and held == starting_option(at, best)
        and @objective.slopes[at].value() == @caps[0][held].value() - @caps[0][best].value()
        and @entry(best, at) == -1
    }
}

// Whether a variable is negative at the current odds.
spec fn Tableau.is_broken(self, variable: Variable, constraints: [Linear]) -> Bool {
  match variable {
    :option(at) => at < @options.size and @shares()[at] < 0
    :constraint(at) => at < constraints.size and dot(values(constraints[at]), @shares()) < 0
    :cap(at) => at < @caps.size and dot(values(@caps[at]), @shares()) < @objective.value.value()
  }
}

spec fn Tableau.is_first_break(self, variable: Variable, constraints: [Linear]) -> Bool {
  @is_broken(variable, constraints) and @is_whole_below(variable, constraints)
}

// Whether no variable of lower rank is broken.
spec fn Tableau.is_whole_below(self, variable: Variable, constraints: [Linear]) -> Bool {
  every other: Variable {
    if other.rank() < variable.rank() { not @is_broken(other, constraints) }
  }
}

// What `breaks` keeps true, when `next` is the variable that it's about to look at.
spec fn Tableau.misses_no_first_break(
  self,
  breaks: [Break],
  next: Variable,
  constraints: [Linear],
) -> Bool {
  @is_whole_below(if breaks.size > 0 { breaks[0].variable } else { next }, constraints)
}

// Whether a row is the sum of the options' rows, each times the function's value for that option.
spec fn Tableau.is_combination(self, row: Row, function: [Int]) -> Bool {
  row.slopes.size == @columns.size
    and every at in 0..=@columns.size { row.numbers()[at] == dot(function, @down(at)) }
}

// A slope in `express`, once it has added the rows before `end`. It starts with the option that's
// the column, wherever that is.
spec fn Tableau.partial_slope(self, function: [Int], at: Int, end: Int) -> Int {
  require function.size == @options.size, 0 <= at < @columns.size

  dot_below(end, function, @down(at))
    + if @columns[at] is :option(held) and held >= end {
      function[held] * @denominator.value()
    } else {
      0
    }
}

// Whether a column raises the row, and at no more cost than any before `end` that does.
spec fn Tableau.is_cheapest(self, row: Row, column: Int, end: Int) -> Bool {
  costs = @objective.slopes
  0 <= column < end <= row.slopes.size == costs.size
    and row.slopes[column].value() > 0
    and every other in 0..end {
      if row.slopes[other].value() > 0 {
        costs[other].value() * row.slopes[column].value()
          <= costs[column].value() * row.slopes[other].value()
      }
    }
}

// Whether no column before `end` that raises the row for free has a lower rank than this one.
spec fn Tableau.is_first_free(self, row: Row, column: Int, end: Int) -> Bool {
  0 <= column < end <= row.slopes.size == @columns.size and every other in 0..end {
    if row.slopes[other].value() > 0 and @objective.slopes[other].value() == 0 {
      not @columns[other].rank() < @columns[column].rank()
    }
  }
}

spec fn Tableau.can_pivot(self, variable: Variable, row: Row, column: Int) -> Bool {
  @is_cheapest(row, column, row.slopes.size) and match variable {
    :option(at) => at < @options.size and @options[at] is some(own) and own == row
    :constraint(_) => true
    :cap(at) => at < @caps.size
  }
}

// Whether `after` is `before`, rewritten in terms of the pivot row's variable.
spec fn is_substitution(
  after: [Int],
  before: [Int],
  pivot_row: [Int],
  column: Int,
  denominator: Int,
) -> Bool {
  0 <= column < after.size
    and after.size == before.size == pivot_row.size
    and after[column] == before[column]
    and every at in 0..after.size {
      if at != column {
        after[at] * denominator == before[at] * pivot_row[column] - before[column] * pivot_row[at]
      }
    }
}

spec fn Tableau.is_pivot_of(
  self,
  before: Tableau,
  variable: Variable,
  row: Row,
  column: Int,
) -> Bool {
  divisor = before.denominator.value()
  0 <= column < before.columns.size == row.slopes.size
    and @columns == before.columns.with_item_at(column, variable)
    and @caps == before.caps
    and @denominator == row.slopes[column]
    and is_substitution(
      @objective.numbers(),
      before.objective.numbers(),
      row.numbers(),
      column,
      divisor,
    )
    and every option in 0..@options.size {
      is_substitution(@across(option), before.across(option), row.numbers(), column, divisor)
    }
}

spec fn is_row_substituted(
  after: Row?,
  before: Row?,
  pivot_row: Row,
  column: Int,
  denominator: Integer,
) -> Bool {
  was = before else return after is none
  after is some(now)
    and is_substitution(
      now.numbers(),
      was.numbers(),
      pivot_row.numbers(),
      column,
      denominator.value(),
    )
}

spec fn Tableau.is_row_of(self, row: Row, variable: Variable, constraints: [Linear]) -> Bool {
  row.slopes.size == @columns.size and match variable {
    :option(at) => at < @options.size and @options[at] is some(own) and own == row
    :constraint(at) => at < constraints.size and @is_combination(row, values(constraints[at]))
    :cap(at) => at < @caps.size and every column in 0..=@columns.size {
      row.numbers()[column] == dot(values(@caps[at]), @down(column)) - @objective.numbers()[column]
    }
  }
}

// Whether two tableaus differ only in their caps.
spec fn Tableau.has_the_rows_of(self, other: Tableau) -> Bool {
  @columns == other.columns
    and @options == other.options
    and @objective == other.objective
    and @denominator == other.denominator
}

// Whether this is a term's lowest piece at the current odds.
spec fn Tableau.is_lowest(self, term: [Linear], pick: Int) -> Bool {
  0 <= pick < term.size and every piece in term {
    dot(values(term[pick]), @shares()) <= dot(values(piece), @shares())
  }
}
