// An exact solver for linear programs whose unknowns are the odds of the leader's options.
//
// It's the dual simplex method. It starts from the single option that's best for the objective, and
// each pivot mends one broken constraint, at as little cost as it can. So the objective only falls,
// and the work can stop as soon as it's too low to matter. All numbers are kept as whole multiples
// of one denominator, which each pivot divides out exactly, as in Bareiss's elimination.
//
// The objective is a sum of terms, each the lowest of several linear pieces. Any choice of one
// piece from each term adds up to a *cap*, which the objective can't exceed. There are too many
// caps to list, so each is only added once the objective is found to be above it.

part proofs/tableau, proofs/simplex, proofs/corner, proofs/bland, proofs/ending

import big { Integer }
import ../numbers/fraction { Fraction, exact_quotient }
import ../numbers/integers { find_highest, find_lowest, sign }
import ../numbers/vectors { dot, dot_below, values }
import ../odds { Odds }

// A linear function of the odds, given by its value for each option.
pub type Linear = List<Integer>

// One part of an objective. Its value at some odds is the lowest of its pieces' values there.
pub type Term = List<Linear>

// Whether a term has a piece, and each piece has a value for each of that many options.
pub spec fn is_term(term: [Linear], option_count: Int) -> Bool {
  term.size > 0 and every piece in term { piece.size == option_count }
}

// A term's value at some odds, times their total.
pub spec fn term_value(term: [Linear], odds: Odds) -> Int {
  claim every piece in term { result <= odds.weighed(values(piece)) }
  claim term.size == 0 or any piece in term { result == odds.weighed(values(piece)) }

  if term.size == 0 { return 0 }
  last = odds.weighed(values(term[term.size - 1]))
  if term.size == 1 { last } else { min(term_value(term[..term.size - 1], odds), last) }
}

// The sum of the terms' values at some odds, times their total.
pub spec fn objective_value(terms: [read Term], odds: Odds) -> Int {
  terms.sum(term => term_value(term, odds))
}

// Whether there's an option and a term, each term has a piece, and all the linear functions are of
// one size.
pub spec fn is_program(terms: [read Term], constraints: [Linear]) -> Bool {
  width(terms) > 0
    and (every term in terms { is_term(term, width(terms)) })
    and every constraint in constraints { constraint.size == width(terms) }
}

// How many options a program has.
pub spec fn width(terms: [read Term]) -> Int {
  if terms.size > 0 and terms[0].size > 0 { terms[0][0].size } else { 0 }
}

// Whether no constraint is negative at these odds.
pub spec fn meets(odds: Odds, constraints: [Linear]) -> Bool {
  every constraint in constraints { odds.weighed(values(constraint)) >= 0 }
}

// Whether no odds that meet the constraints take the objective above `limit`. If that's none, it's
// whether no odds meet them at all.
pub spec fn is_limit(limit: Fraction?, terms: [read Term], constraints: [Linear]) -> Bool {
  every odds: Odds {
    if odds.shares.size == width(terms) and meets(odds, constraints) {
      limit is some(most) and most.is_at_least(objective_value(terms, odds), odds.total.value())
    }
  }
}

pub data Optimum { odds: Odds, value: Fraction }

// How much has been done so far, and the most programs that may be solved, if there's a limit.
pub type Work {
  pub readonly programs: Int = 0,
  pub readonly pivots: Int = 0,
  pub readonly limit: Int?,
}
  claim if @limit is some(most) { @programs <= most }

pub fn Work.new(limit: Int? = none) -> Work {
  proved require if limit is some(most) { most >= 1 }
  claim result.limit == limit and not result.is_spent()

  Work { limit }
}

pub fn Work.is_spent(self) -> Bool { @limit == @programs }

// Counts a branch that was settled without its program as one, so that a limit still bounds the
// work.
pub fn Work.count_settled_branch(edit self) {
  proved require not @is_spent()
  claim @programs == old @programs + 1 and @limit == old @limit

  @programs += 1
}

// Returns some terms in the form that `maximize` takes, without copying them.
pub fn borrowed(terms: [Term]) -> List<read Term> {
  claim result.size == terms.size and every at, term in terms { result[at] == term }

  var all = List<read Term>()
  for term in terms { all.push(term) }

  all
}

// Finds the odds with the highest sum of terms, among those for which no constraint is negative.
// Returns none if there are no such odds, or if their sum isn't above `floor`.
//
// `patience` is how many pivots in a row may leave the objective level, for each option and each
// constraint, before it turns to Bland's rule. That's slow, so it's a last resort.
pub fn maximize(
  terms: [read Term],
  constraints: [Linear],
  floor: Fraction?,
  edit work: Work,
  patience: u8 = 20,
) -> Optimum? {
  proved require is_program(terms, constraints) and not work.is_spent()
  claim terminates
  claim work.programs == old work.programs + 1 and work.limit == old work.limit
  claim if result is none { is_limit(floor, terms, constraints) }
  claim if result is some(best) {
    best.odds.shares.size == width(terms)
      and meets(best.odds, constraints)
      and best.value.is_ratio(objective_value(terms, best.odds), best.odds.total.value())
      and is_limit(best.value, terms, constraints)
  }

  work.programs += 1
  picks = List<Size>.filled(terms.size, 0)
  cap = sum_of_pieces(terms, picks)
  proof any_pieces_make_a_cap(cap, terms, picks)
  level_limit = Int(patience) * (cap.size + constraints.size)
  var tableau = Tableau(cap), tie_costs = uneven_costs(cap.size), level_pivots = 0
  proof start_is_sound(tableau, find_highest(cap), terms, constraints)
  while tableau.is_above(floor) {
    // Each pass adds a cap, or lowers the objective, or nears Bland's rule, or follows it.
    decreases (
      caps_to_come(tableau.caps, terms),
      tableau.choices_to_come(constraints),
      level_limit - level_pivots,
      tableau.unsettled(constraints),
    )
    invariant tableau.is_sound(terms, constraints)
    invariant 0 <= level_pivots <= level_limit and tie_costs.slopes.size == tableau.columns.size

    // Mending the worst break is quicker, but could go round in circles while the objective stays
    // level. Taking the first one, by Bland's rule, can't.
    is_stalled = level_pivots == level_limit
    breaks = tableau.breaks(constraints)
    broken = if breaks.is_empty() {
      spec before = tableau
      added = tableau.add_broken_cap(terms)
      proof new_cap_keeps_it_sound(tableau, before, terms, constraints)
      added else {
        best = tableau.optimum()
        proof unbroken_is_optimal(tableau, best, terms, constraints)
        return best
      }
    } else if is_stalled {
      breaks[0].variable
    } else {
      breaks[find_lowest(breaks.map(each => each.value))].variable
    }

    row = tableau.row_of(broken, constraints)
    column = tableau.cheapest_column(row, tie_costs, by_rank: is_stalled) else {
      proof unmendable_is_infeasible(tableau, broken, row, terms, constraints)
      return none
    }

    is_level = tableau.objective.slopes[column].is_zero()
    level_pivots = if is_level { min(level_pivots + 1, level_limit) } else { 0 }
    tie_costs.substitute(row, column, tableau.denominator)
    spec before = tableau
    tableau.pivot(broken, row, column)
    work.pivots += 1
    proof pivot_keeps_it_sound(tableau, before, broken, row, column, terms, constraints)
    proof pivot_counts_down(tableau, before, broken, row, column, terms, constraints)
    proof if is_stalled and is_level and not breaks.is_empty() {
      bland_counts_down(tableau, before, broken, row, column, terms, constraints)
    }
  }

  proof if floor is some(limit) { objective_is_a_limit(tableau, limit, terms, constraints) }
  none
}

// A second objective, which only chooses among columns that are equally cheap for the real one.
// Without it, nothing would lead the pivots anywhere while the real one stays level. Any negative
// slopes will do, but ones with a pattern tend to tie as well, so these are scrambled by cubing.
fn uneven_costs(columns: Size) -> Row {
  claim result.slopes.size == columns

  prime = 1013
  Row {
    value: Integer.from_int(0),
    slopes: List.filled_by(columns, at => Integer.from_int(-1 - (at % prime).pow(3) % prime)),
  }
}

// Adds up one piece of each term, whose position `picks` gives.
fn sum_of_pieces(terms: [read Term], picks: [Size]) -> Linear {
  proved require is_program(terms, []) and picks.size == terms.size
  proved require every at, pick in picks { pick < terms[at].size }
  claim is_sum_of_pieces(result, terms, picks, terms.size)
  claim all_caps(terms, terms.size).has(values(result))

  var sum = List.filled(terms[0][0].size, Integer.from_int(0))
  proof no_pieces_add_up_to_zero(sum, terms, picks)
  for at, term in terms {
    // The sum has a piece of each term so far.
    invariant is_sum_of_pieces(sum, terms, picks, at) and all_caps(terms, at).has(values(sum))

    piece = term[picks[at]]
    spec before = sum
    for option, edit value in sum { value = value.add(piece[option]) }

    proof one_more_piece(sum, before, terms, picks, at)
    proof sum_is_among_caps(sum, before, terms, at, picks[at])
  }

  sum
}

// Something that mustn't be negative: an option's chance, a constraint's value, or how far a cap is
// above the objective.
type Variable = option(Size) | constraint(Size) | cap(Size)

// Bland's rule needs one fixed order of all the variables.
fn Variable.rank(self) -> (Int, Int) {
  match self {
    :option(at) => (0, at)
    :constraint(at) => (1, at)
    :cap(at) => (2, at)
  }
}

// A quantity's value at the current odds, and how it changes as each column's variable rises from
// zero. Both are multiplied by the tableau's denominator.
type Row { value: Integer, slopes: List<Integer> }

fn Row.sub(self, other: Row) -> Row {
  proved require @slopes.size == other.slopes.size
  claim result.slopes.size == @slopes.size
  claim every at, number in result.numbers() { number == @numbers()[at] - other.numbers()[at] }

  Row {
    value: @value.sub(other.value),
    slopes: List.filled_by(@slopes.size, column => @slopes[column].sub(other.slopes[column])),
  }
}

// Only the options in use have rows. A constraint's row is worked out from theirs when it's needed,
// so a pivot costs the same however many constraints there are.
type Tableau {
  // The variables that are held at zero, which together fix the current odds.
  columns: List<Variable>,
  // The row of each option that isn't a column, and none for the others.
  options: List<Row?>,
  objective: Row,
  denominator: Integer,
  caps: List<Linear>,
}
  claim @denominator.value() > 0
  claim @columns.size == @options.size == @objective.slopes.size
  claim every row in @options {
    if row is some(used) { used.slopes.size == @columns.size }
  }
  claim every cap in @caps { cap.size == @options.size }
  claim every column in @columns {
    match column {
      :option(option) => option < @options.size and @options[option] is none
      :constraint(_) => true
      :cap(cap) => cap < @caps.size
    }
  }
  claim every at, column in @columns {
    if column is :option(_) {
      every earlier in 0..at { @columns[earlier] != column }
    }
  }
  // Raising a column's variable never raises the objective.
  claim every slope in @objective.slopes { slope.value() <= 0 }

// Starts with the objective at the highest point of its first cap.
fn Tableau.new(cap: Linear) -> Tableau {
  proved require cap.size > 0
  claim result.caps == [cap] and result.options.size == cap.size
  claim result.is_start(find_highest(cap))

  best = find_highest(cap)
  one = Integer.from_int(1)
  var columns: List<Variable> = [:cap(0)]
  var objective = Row { value: cap[best], slopes: [one.neg()] }
  var chance = Row { value: one, slopes: [Integer.from_int(0)] }
  for option, value in cap {
    invariant columns.size
      == objective.slopes.size
      == chance.slopes.size
      == option + Int(option <= best)
    invariant columns[0] is :cap(0)
      and objective.slopes[0].value() == -1
      and chance.slopes[0].value() == 0
    invariant every at in 1..columns.size {
      columns[at] is :option(held)
        and held == starting_option(at, best)
        and objective.slopes[at].value() == cap[held].value() - cap[best].value()
        and chance.slopes[at].value() == -1
    }

    if option == best { continue }
    columns.push(:option(option))
    objective.slopes.push(value.sub(cap[best]))
    chance.slopes.push(one.neg())
  }

  var options = List<Row?>.filled(cap.size, none)
  options[best] = chance
  Tableau { columns, options, objective, denominator: one, caps: [cap] }
}

fn Tableau.is_above(self, floor: Fraction?) -> Bool {
  claim result
    == not (floor is some(limit)
      and limit.is_at_least(@objective.value.value(), @denominator.value()))

  limit = floor else return true
  @objective.value.mul(limit.denominator).compare(limit.numerator.mul(@denominator)) > 0
}

type Break { variable: Variable, value: Integer }

// Returns the variables that are negative at the current odds, in order of rank.
fn Tableau.breaks(self, constraints: [Linear]) -> List<Break> {
  proved require @fits(constraints)
  claim every each in result { @is_broken(each.variable, constraints) }
  claim if result.size > 0 { @is_first_break(result[0].variable, constraints) }
  claim if result.size == 0 {
    every variable: Variable { not @is_broken(variable, constraints) }
  }

  claim if result.size == 0 {
    (every share in @shares() { share >= 0 })
      and every constraint in constraints { dot(values(constraint), @shares()) >= 0 }
  }

  var breaks = List<Break>()
  for option, row in @options {
    invariant @misses_no_first_break(breaks, :option(option), constraints)

    if row is some(used) and sign(used.value) < 0 {
      breaks.push(Break { variable: :option(option), value: used.value })
    }
  }

  for at, constraint in constraints {
    invariant @misses_no_first_break(breaks, :constraint(at), constraints)

    value = @value_of(constraint)
    if sign(value) < 0 { breaks.push(Break { variable: :constraint(at), value }) }
  }

  for at, cap in @caps {
    invariant @misses_no_first_break(breaks, :cap(at), constraints)

    value = @room_under(cap)
    if sign(value) < 0 { breaks.push(Break { variable: :cap(at), value }) }
  }

  breaks
}

// Adds the cap that's lowest at the current odds, if the objective is above it.
fn Tableau.add_broken_cap(edit self, terms: [read Term]) -> Variable? {
  proved require is_program(terms, []) and width(terms) == @options.size
  proved require every variable: Variable { not @is_broken(variable, []) }
  claim @has_the_rows_of(old self)
  claim if result is not none { caps_to_come(@caps, terms) < caps_to_come(old @caps, terms) }
  claim if result is some(added) {
    is_cap(@caps[@caps.size - 1], terms)
      and @caps == old @caps + [@caps[@caps.size - 1]]
      and added is :cap(_)
      and @is_broken(added, [])
  }

  claim if result is none { @caps == old @caps and @reaches_its_objective(terms) }

  picks = terms.map(term => @lowest_piece(term))
  cap = sum_of_pieces(terms, picks)
  proof lowest_cap_is_the_objective(self, cap, terms, picks)
  if sign(@room_under(cap)) >= 0 { return none }

  // This cap is broken and none of the others is, so it's a new one.
  prove every at in 0..@caps.size { not @is_broken(:cap(at), []) }
  @caps.push(cap)
  :cap(@caps.size - 1)
}

fn Tableau.lowest_piece(self, term: Term) -> Size {
  proved require is_term(term, @options.size)
  claim @is_lowest(term, result)

  find_lowest(term.map(piece => @value_of(piece)))
}

fn Tableau.room_under(self, cap: Linear) -> Integer {
  proved require cap.size == @options.size
  claim result.value() == dot(values(cap), @shares()) - @objective.value.value()

  @value_of(cap).sub(@objective.value)
}

fn Tableau.value_of(self, function: Linear) -> Integer {
  proved require function.size == @options.size
  claim result.value() == dot(values(function), @shares())

  var value = Integer.from_int(0)
  for option, row in @options {
    invariant value.value() == dot_below(option, values(function), @shares())

    if row is some(used) { value = value.add(function[option].mul(used.value)) }
  }

  value
}

fn Tableau.row_of(self, variable: Variable, constraints: [Linear]) -> Row {
  proved require @fits(constraints) and @is_broken(variable, constraints)
  claim @is_row_of(result, variable, constraints)

  match variable {
    :option(at) => @options[at] else never  // A column is zero, so it isn't broken.
    :constraint(at) => @express(constraints[at])
    :cap(at) => @express(@caps[at]).sub(@objective)
  }
}

fn Tableau.express(self, function: Linear) -> Row {
  proved require function.size == @options.size
  claim @is_combination(result, values(function))

  var slopes = @columns.map(column => match column {
    :option(option) => function[option].mul(@denominator)
    :constraint(_) | :cap(_) => Integer.from_int(0)
  })

  for option, row in @options {
    invariant every at, slope in slopes {
      slope.value() == @partial_slope(values(function), at, option)
    }

    used = row else continue
    for column, slope in used.slopes {
      invariant every at, each in slopes {
        each.value()
          == @partial_slope(values(function), at, if at < column { option + 1 } else { option })
      }

      slopes[column] = slopes[column].add(function[option].mul(slope))
    }
  }

  Row { value: @value_of(function), slopes }
}

// Returns the column that raises the row at the least cost to the objective, or none if nothing
// raises it, in which case the constraints can't all be met. Equally cheap columns are compared by
// `tie_costs`, or for Bland's rule, by rank.
fn Tableau.cheapest_column(self, row: Row, tie_costs: Row, by_rank: Bool) -> Size? {
  proved require row.slopes.size == tie_costs.slopes.size == @columns.size
  claim if result is some(column) {
    @is_cheapest(row, column, row.slopes.size)
      and (not by_rank or @is_first_free(row, column, row.slopes.size))
  }

  claim if result is none {
    every slope in row.slopes { slope.value() <= 0 }
  }

  var cheapest: Size? = none
  for column, slope in row.slopes {
    invariant if cheapest is some(other) {
      @is_cheapest(row, other, column) and (not by_rank or @is_first_free(row, other, column))
    }

    invariant if cheapest is none {
      every earlier in row.slopes[..column] { earlier.value() <= 0 }
    }

    if sign(slope) <= 0 { continue }
    if cheapest is some(other) {
      if is_dearer(column, other, @objective, row) { continue }
      if not is_dearer(other, column, @objective, row) {
        loses_tie = if by_rank {
          @columns[other].rank() < @columns[column].rank()
        } else {
          is_dearer(column, other, tie_costs, row)
        }

        if loses_tie { continue }
      }
    }

    cheapest = column
  }

  cheapest
}

// Whether raising the row by this column lowers `costs` more than raising it by the other.
fn is_dearer(column: Size, other: Size, costs: Row, row: Row) -> Bool {
  proved require max(column, other) < costs.slopes.size == row.slopes.size

  cost = costs.slopes[column].mul(row.slopes[other])
  cost.compare(costs.slopes[other].mul(row.slopes[column])) < 0
}

// Frees a column's variable, and raises it until `variable`, whose row is given, reaches zero and
// takes its place.
fn Tableau.pivot(edit self, variable: Variable, row: Row, column: Size) {
  spec before = old self
  proved require before.can_pivot(variable, row, column)
  claim @is_pivot_of(before, variable, row, column)

  if variable is :option(option) { @options[option] = none }
  if @columns[column] is :option(option) {
    var slopes = List.filled(@columns.size, Integer.from_int(0))
    slopes[column] = @denominator
    @options[option] = Row { value: Integer.from_int(0), slopes }
  }

  spec ready = @options
  for option, edit each in @options {
    invariant every later in option..ready.size { @options[later] == ready[later] }
    invariant every done in 0..option {
      is_row_substituted(@options[done], ready[done], row, column, @denominator)
    }

    if edit each is some(used) { used.substitute(row, column, @denominator) }
  }

  @objective.substitute(row, column, @denominator)
  @columns[column] = variable
  @denominator = row.slopes[column]
}

// Rewrites this row in terms of the pivot row's variable, in place of the column's.
fn Row.substitute(edit self, pivot_row: Row, column: Size, denominator: Integer) {
  proved require column < @slopes.size == pivot_row.slopes.size
  claim is_substitution(
    @numbers(),
    (old self).numbers(),
    pivot_row.numbers(),
    column,
    denominator.value(),
  )

  pivot = pivot_row.slopes[column]
  factor = @slopes[column]
  @value = eliminate(@value, pivot, factor, pivot_row.value, denominator)
  spec before = old @slopes
  for at, edit slope in @slopes {
    invariant every other, each in @slopes {
      if other >= at or other == column {
        each.value() == before[other].value()
      } else {
        each.value() * denominator.value()
          == before[other].value() * pivot.value()
            - factor.value() * pivot_row.slopes[other].value()
      }
    }

    if at != column {
      slope = eliminate(slope, pivot, factor, pivot_row.slopes[at], denominator)
    }
  }
}

// Returns (a * b - c * d) / divisor, which is known to be whole.
fn eliminate(a: Integer, b: Integer, c: Integer, d: Integer, divisor: Integer) -> Integer {
  claim result.value() * divisor.value() == a.value() * b.value() - c.value() * d.value()

  exact_quotient(a.mul(b).sub(c.mul(d)), divisor)
}

fn Tableau.optimum(self) -> Optimum {
  proved require @adds_up() and every share in @shares() { share >= 0 }
  claim values(result.odds.shares) == @shares()
  claim result.value.is_ratio(@objective.value.value(), @denominator.value())

  shares = @options.map(row => row?.value else Integer.from_int(0))
  odds = Odds.of_integers(shares) catch _ { never }
  Optimum { odds, value: fraction.reduced(@objective.value, @denominator) }
}
