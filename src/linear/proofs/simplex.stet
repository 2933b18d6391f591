// Why the simplex method's answer is the optimum.
//
// Each row is an equation, which holds at *any* point, and not only the current one: the row's
// quantity, times the denominator, is its value plus each slope times that column's variable. A
// pivot only rearranges those equations. At odds that meet the constraints no variable is negative,
// so a row with no positive slope can't be above its value. The objective's row is always like
// that, so its value is a limit. If a broken variable's row is like that, no odds can mend it.

part of simplex

// A value for each unknown: the options' shares and the objective, both times the shares' sum. They
// needn't be odds, since a share may be negative.
spec data Point { shares: List<Int>, goal: Int }

spec fn point_of(odds: Odds, terms: [read Term]) -> Point {
  Point { shares: values(odds.shares), goal: objective_value(terms, odds) }
}

// What `maximize` keeps true of its tableau.
spec fn Tableau.is_sound(self, terms: [read Term], constraints: [Linear]) -> Bool {
  is_program(terms, constraints)
    and @options.size == width(terms)
    and @adds_up()
    and @is_at_corner(constraints)
    and (every cap in @caps { is_cap(cap, terms) })
    and every point: Point {
      if point.shares.size == @options.size { @holds_at(point, constraints) }
    }
}

// Whether the options' chances add up to one, however the columns' variables change.
spec fn Tableau.adds_up(self) -> Bool {
  every at in 0..=@columns.size {
    @down(at).sum() == if at == @columns.size { @denominator.value() } else { 0 }
  }
}

// Whether the objective is never above this function.
spec fn is_cap(cap: [Integer], terms: [read Term]) -> Bool {
  cap.size == width(terms) and every odds: Odds {
    if odds.shares.size == cap.size { objective_value(terms, odds) <= odds.weighed(values(cap)) }
  }
}

// Whether each row's equation holds at a point.
spec fn Tableau.holds_at(self, point: Point, constraints: [Linear]) -> Bool {
  opaque
  levels = @levels(point, constraints)
  point.shares.size == @options.size
    and dot(@objective.numbers(), levels) == @denominator.value() * point.goal
    and every option, share in point.shares {
      dot(@across(option), levels) == @denominator.value() * share
    }
}

// What a row's numbers are multiplied by: each column's variable, and then the shares' sum.
spec fn Tableau.levels(self, point: Point, constraints: [Linear]) -> [Int] {
  opaque

  claim result.size == @columns.size + 1 and result[@columns.size] == point.shares.sum()
  claim every at, column in @columns { result[at] == level(column, point, constraints, @caps) }

  @columns.map(column => level(column, point, constraints, @caps)) + [point.shares.sum()]
}

// A variable's value at a point, times the shares' sum.
spec fn level(variable: Variable, point: Point, constraints: [Linear], caps: [Linear]) -> Int {
  match variable {
    :option(at) => if at < point.shares.size { point.shares[at] } else { 0 }
    :constraint(at) => if at < constraints.size {
      dot(values(constraints[at]), point.shares)
    } else {
      0
    }
    :cap(at) => if at < caps.size { dot(values(caps[at]), point.shares) - point.goal } else { 0 }
  }
}

// Whether the terms really add up to the objective's value at the current odds.
spec fn Tableau.reaches_its_objective(self, terms: [read Term]) -> Bool {
  every odds: Odds {
    if values(odds.shares) == @shares() { @objective.value.value() <= objective_value(terms, odds) }
  }
}

// Whether, at any odds, `sum` adds up the picked pieces of the terms before `end`.
spec fn is_sum_of_pieces(sum: [Integer], terms: [read Term], picks: [Size], end: Int) -> Bool {
  sum.size == width(terms)
    and 0 <= end <= terms.size == picks.size
    and (every at in 0..end { picks[at] < terms[at].size })
    and every odds: Odds {
      if odds.shares.size == sum.size {
        odds.weighed(values(sum)) == picked_value(terms, picks, end, odds)
      }
    }
}

spec fn picked_value(terms: [read Term], picks: [Size], end: Int, odds: Odds) -> Int {
  if not 0 < end <= min(terms.size, picks.size) or picks[end - 1] >= terms[end - 1].size {
    return 0
  }

  picked_value(terms, picks, end - 1, odds) + odds.weighed(values(terms[end - 1][picks[end - 1]]))
}

proof fn no_pieces_add_up_to_zero(sum: [Integer], terms: [read Term], picks: [Size]) {
  require sum.size == width(terms), picks.size == terms.size
  require every number in sum { number.value() == 0 }
  claim is_sum_of_pieces(sum, terms, picks, 0)

  prove every odds: Odds {
    if odds.shares.size == sum.size { odds.weighed(values(sum)) == 0 }
  }
}

proof fn one_more_piece(
  sum: [Integer],
  before: [Integer],
  terms: [read Term],
  picks: [Size],
  at: Int,
) {
  require is_sum_of_pieces(before, terms, picks, at), at < terms.size, picks[at] < terms[at].size

  piece = terms[at][picks[at]]

  require sum.size == before.size == piece.size
  require every option, number in sum {
    number.value() == before[option].value() + piece[option].value()
  }

  claim is_sum_of_pieces(sum, terms, picks, at + 1)

  prove every odds: Odds {
    if odds.shares.size == sum.size {
      odds.weighed(values(sum)) == picked_value(terms, picks, at + 1, odds)
    }
  } by {
    vectors.dot_equals(1, values(sum), 1, values(before), 1, values(piece), values(odds.shares))
  }
}

proof fn any_pieces_make_a_cap(cap: [Integer], terms: [read Term], picks: [Size]) {
  require is_sum_of_pieces(cap, terms, picks, terms.size)
  claim is_cap(cap, terms)

  prove every odds: Odds {
    objective_value(terms, odds) <= picked_value(terms, picks, terms.size, odds)
  } by {
    prove every end in 0..=terms.size {
      terms[..end].sum(term => term_value(term, odds)) <= picked_value(terms, picks, end, odds)
    }
  }
}

proof fn lowest_cap_is_the_objective(
  tableau: Tableau,
  cap: [Integer],
  terms: [read Term],
  picks: [Size],
) {
  require is_sum_of_pieces(cap, terms, picks, terms.size), cap.size == tableau.options.size
  require every at, term in terms { tableau.is_lowest(term, picks[at]) }
  claim is_cap(cap, terms)
  claim every odds: Odds {
    if values(odds.shares) == tableau.shares() {
      objective_value(terms, odds) == dot(values(cap), tableau.shares())
    }
  }

  any_pieces_make_a_cap(cap, terms, picks)
  prove every odds: Odds {
    if values(odds.shares) == tableau.shares() {
      objective_value(terms, odds) == picked_value(terms, picks, terms.size, odds)
    }
  } by {
    prove every end in 0..=terms.size {
      terms[..end].sum(term => term_value(term, odds)) == picked_value(terms, picks, end, odds)
    }
  }
}

proof fn start_is_sound(tableau: Tableau, best: Int, terms: [read Term], constraints: [Linear]) {
  require is_program(terms, constraints), tableau.is_start(best), is_cap(tableau.caps[0], terms)
  claim tableau.is_sound(terms, constraints)

  start_adds_up(tableau, best)
  start_is_at_corner(tableau, best, constraints)
  prove every point: Point {
    if point.shares.size == tableau.options.size { tableau.holds_at(point, constraints) }
  } by {
    start_holds(tableau, best, point, constraints)
  }
}

proof fn start_adds_up(tableau: Tableau, best: Int) {
  require tableau.is_start(best)
  claim tableau.adds_up()

  size = tableau.columns.size
  prove every at in 0..=size {
    tableau.down(at).sum() == if at == size { 1 } else { 0 }
  }
}

proof fn start_holds(tableau: Tableau, best: Int, point: Point, constraints: [Linear]) {
  require tableau.is_start(best), point.shares.size == tableau.options.size
  claim tableau.holds_at(point, constraints)

  size = tableau.columns.size
  levels = tableau.levels(point, constraints)
  shares = point.shares
  cap = values(tableau.caps[0])
  prove every at in 1..size { levels[at] == shares[starting_option(at, best)] }
  prove every option in 0..size {
    if option != best { dot(tableau.across(option), levels) == shares[option] }
  } by {
    vectors.dot_of_one_item(
      tableau.across(option),
      levels,
      if option < best { option + 1 } else { option },
    )
  }

  prove every end in 1..=size {
    dot_below(end, tableau.across(best), levels)
      == (if best < end { shares[best] } else { 0 }) - shares[..starting_option(end, best)].sum()
  }

  costs = tableau.objective.numbers()
  starting_costs_add_up(costs, levels, cap, shares, best, size)
}

// Each option but the best costs its shortfall from the best, times its share.
proof fn starting_costs_add_up(
  costs: [Int],
  levels: [Int],
  cap: [Int],
  shares: [Int],
  best: Int,
  end: Int,
) {
  require 0 <= best < cap.size == shares.size,
    1 <= end <= cap.size,
    costs.size == levels.size == cap.size + 1
  require every at in 1..cap.size {
    costs[at] == cap[starting_option(at, best)] - cap[best]
      and levels[at] == shares[starting_option(at, best)]
  }

  done = starting_option(end, best)
  claim dot_below(end, costs, levels)
    == costs[0] * levels[0] + dot_below(done, cap, shares) - cap[best] * shares[..done].sum()

  if end > 1 {
    starting_costs_add_up(costs, levels, cap, shares, best, end - 1)
    last = starting_option(end - 1, best)
    prove dot_below(last + 1, cap, shares)
      == dot_below(last, cap, shares) + cap[last] * shares[last]
  }
}

proof fn new_cap_keeps_it_sound(
  after: Tableau,
  before: Tableau,
  terms: [read Term],
  constraints: [Linear],
) {
  require before.is_sound(terms, constraints), after.has_the_rows_of(before)
  require before.caps.is_prefix_of(after.caps)
  require every at in before.caps.size..after.caps.size { is_cap(after.caps[at], terms) }
  claim after.is_sound(terms, constraints)

  prove every at in 0..=after.columns.size { after.down(at) == before.down(at) }
  prove every point: Point {
    if point.shares.size == after.options.size { after.holds_at(point, constraints) }
  } by {
    prove after.levels(point, constraints) == before.levels(point, constraints)
  }
}

// The row that `row_of` gives is an equation for its variable.
proof fn row_holds(
  tableau: Tableau,
  variable: Variable,
  row: Row,
  point: Point,
  constraints: [Linear],
) {
  require tableau.fits(constraints),
    tableau.is_row_of(row, variable, constraints),
    tableau.holds_at(point, constraints)

  levels = tableau.levels(point, constraints)
  claim dot(row.numbers(), levels)
    == tableau.denominator.value() * level(variable, point, constraints, tableau.caps)

  if variable is :option(at) { prove row.numbers() == tableau.across(at) }
  if variable is :constraint(at) {
    combination_holds(tableau, row.numbers(), values(constraints[at]), point, constraints)
  }

  if variable is :cap(at) {
    cap = values(tableau.caps[at])
    combined = range_list(0, levels.size).map(column => dot(cap, tableau.down(column)))
    combination_holds(tableau, combined, cap, point, constraints)
    vectors.dot_equals(1, row.numbers(), 1, combined, -1, tableau.objective.numbers(), levels)
  }
}

proof fn combination_holds(
  tableau: Tableau,
  combined: [Int],
  function: [Int],
  point: Point,
  constraints: [Linear],
) {
  require tableau.holds_at(point, constraints)
  require function.size == tableau.options.size, combined.size == tableau.columns.size + 1
  require every at, number in combined { number == dot(function, tableau.down(at)) }

  levels = tableau.levels(point, constraints)
  claim dot(combined, levels) == tableau.denominator.value() * dot(function, point.shares)

  shares = point.shares
  rows = range_list(0, function.size).map(option => tableau.across(option))
  columns = range_list(0, combined.size).map(at => tableau.down(at))
  dots = shares.map(share => tableau.denominator.value() * share)
  vectors.dot_of_combination(combined, function, rows, columns, levels, dots)
  vectors.dot_commutes(function, dots)
  vectors.dot_equals(1, dots, tableau.denominator.value(), shares, 0, shares, function)
}

proof fn pivot_keeps_it_sound(
  after: Tableau,
  before: Tableau,
  variable: Variable,
  row: Row,
  column: Int,
  terms: [read Term],
  constraints: [Linear],
) {
  require before.is_sound(terms, constraints), before.is_row_of(row, variable, constraints)
  require after.is_pivot_of(before, variable, row, column)
  claim after.is_sound(terms, constraints)

  pivot_adds_up(after, before, variable, row, column)
  pivot_keeps_it_at_corner(after, before, variable, row, column, constraints)
  prove every point: Point {
    if point.shares.size == after.options.size { after.holds_at(point, constraints) }
  } by {
    pivot_holds(after, before, variable, row, column, point, constraints)
  }
}

proof fn pivot_adds_up(after: Tableau, before: Tableau, variable: Variable, row: Row, column: Int) {
  require before.adds_up(), after.is_pivot_of(before, variable, row, column)
  claim after.adds_up()

  size = after.columns.size
  prove every at in 0..=size {
    after.down(at).sum() == if at == size { after.denominator.value() } else { 0 }
  } by {
    prove every option in 0..size {
      after.down(at)[option] == after.across(option)[at]
        and before.down(at)[option] == before.across(option)[at]
        and before.down(column)[option] == before.across(option)[column]
    }

    if at == column {
      prove after.down(at) == before.down(at)
    } else {
      vectors.sum_equals(
        before.denominator.value(),
        after.down(at),
        after.denominator.value(),
        before.down(at),
        -row.numbers()[at],
        before.down(column),
      )
    }
  }
}

proof fn pivot_holds(
  after: Tableau,
  before: Tableau,
  variable: Variable,
  row: Row,
  column: Int,
  point: Point,
  constraints: [Linear],
) {
  require before.fits(constraints),
    before.is_row_of(row, variable, constraints),
    before.holds_at(point, constraints)
  require after.is_pivot_of(before, variable, row, column)
  claim after.holds_at(point, constraints)

  divisor = before.denominator.value()
  levels = before.levels(point, constraints)
  entering = level(variable, point, constraints, before.caps)
  row_holds(before, variable, row, point, constraints)
  prove after.levels(point, constraints) == levels.with_item_at(column, entering)
  substitution_holds(
    after.objective.numbers(),
    before.objective.numbers(),
    row.numbers(),
    column,
    divisor,
    levels,
    entering,
    point.goal,
  )
  prove every option, share in point.shares {
    dot(after.across(option), levels.with_item_at(column, entering))
      == after.denominator.value() * share
  } by {
    substitution_holds(
      after.across(option),
      before.across(option),
      row.numbers(),
      column,
      divisor,
      levels,
      entering,
      share,
    )
  }
}

// A row that was an equation for some quantity still is after a substitution.
proof fn substitution_holds(
  after: [Int],
  before: [Int],
  pivot_row: [Int],
  column: Int,
  divisor: Int,
  levels: [Int],
  entering: Int,
  quantity: Int,
) {
  require is_substitution(after, before, pivot_row, column, divisor),
    levels.size == after.size,
    divisor > 0
  require dot(before, levels) == divisor * quantity, dot(pivot_row, levels) == divisor * entering

  new_levels = levels.with_item_at(column, entering)
  claim dot(after, new_levels) == pivot_row[column] * quantity

  others = after.with_item_at(column, 0)
  vectors.dot_equals(divisor, others, pivot_row[column], before, -before[column], pivot_row, levels)
  prove every end in 0..=levels.size {
    dot_below(end, after, new_levels)
      == dot_below(end, others, levels) + if column < end { before[column] * entering } else { 0 }
  }
}

// At odds that meet the constraints, a row with no positive slope isn't above its value.
proof fn row_is_at_most_its_value(
  tableau: Tableau,
  row: Row,
  odds: Odds,
  terms: [read Term],
  constraints: [Linear],
) {
  require every cap in tableau.caps { is_cap(cap, terms) }
  require odds.shares.size == width(terms), meets(odds, constraints)
  require row.slopes.size == tableau.columns.size, every slope in row.slopes { slope.value() <= 0 }

  levels = tableau.levels(point_of(odds, terms), constraints)
  claim dot(row.numbers(), levels) <= row.value.value() * odds.total.value()

  prove every at in 0..row.slopes.size { levels[at] >= 0 and row.numbers()[at] <= 0 }
  prove every end in 0..=row.slopes.size { dot_below(end, row.numbers(), levels) <= 0 }
}

proof fn objective_is_a_limit(
  tableau: Tableau,
  limit: Fraction,
  terms: [read Term],
  constraints: [Linear],
) {
  require tableau.is_sound(terms, constraints)
  require limit.is_at_least(tableau.objective.value.value(), tableau.denominator.value())
  claim is_limit(limit, terms, constraints)

  prove every odds: Odds {
    if odds.shares.size == width(terms) and meets(odds, constraints) {
      limit.is_at_least(objective_value(terms, odds), odds.total.value())
    }
  } by {
    row_is_at_most_its_value(tableau, tableau.objective, odds, terms, constraints)
  }
}

proof fn unmendable_is_infeasible(
  tableau: Tableau,
  broken: Variable,
  row: Row,
  terms: [read Term],
  constraints: [Linear],
) {
  require tableau.is_sound(terms, constraints), tableau.is_broken(broken, constraints)
  require tableau.is_row_of(row, broken, constraints),
    every slope in row.slopes { slope.value() <= 0 }
  claim every odds: Odds {
    if odds.shares.size == width(terms) { not meets(odds, constraints) }
  }

  prove row.numbers()[tableau.columns.size] < 0
  prove every odds: Odds {
    if odds.shares.size == width(terms) { not meets(odds, constraints) }
  } by {
    if meets(odds, constraints) {
      point = point_of(odds, terms)
      row_holds(tableau, broken, row, point, constraints)
      row_is_at_most_its_value(tableau, row, odds, terms, constraints)
    }
  }
}

proof fn unbroken_is_optimal(
  tableau: Tableau,
  best: Optimum,
  terms: [read Term],
  constraints: [Linear],
) {
  require tableau.is_sound(terms, constraints), tableau.reaches_its_objective(terms)
  require values(best.odds.shares) == tableau.shares(), meets(best.odds, constraints)
  require best.value.is_ratio(tableau.objective.value.value(), tableau.denominator.value())
  claim best.value.is_ratio(objective_value(terms, best.odds), best.odds.total.value())
  claim is_limit(best.value, terms, constraints)

  // The terms reach the objective's value, and its row keeps them from being above it.
  row_is_at_most_its_value(tableau, tableau.objective, best.odds, terms, constraints)
  objective_is_a_limit(tableau, best.value, terms, constraints)
}
