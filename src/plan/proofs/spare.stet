// Why a limit for the rewritten program is one for the counts that meet the minimums.
//
// Take the minimums away from such counts, and what's left are odds whose total is the spare steps.
// Each shifted function has the value at those odds that the original has at the counts.

part of spare

// Whether the objective times `scale`, rounded down, is at most `most` wherever the constraints are
// met.
spec fn stays_within(most: Int, scale: Int, terms: [read Term], constraints: [Linear]) -> Bool {
  every odds: Odds {
    if odds.shares.size == width(terms) and meets(odds, constraints) {
      objective_value(terms, odds) * scale < (most + 1) * odds.total.value()
    }
  }
}

spec fn is_shifted(moved: [Integer], function: [Integer], allotment: Allotment) -> Bool {
  moved.size == function.size == allotment.minimums.size and every option, value in moved {
    value.value()
      == allotment.spare * function[option].value() + dot(values(function), allotment.minimums)
  }
}

spec fn are_shifted(moved: [Linear], functions: [Linear], allotment: Allotment) -> Bool {
  moved.size == functions.size
    and every at, each in moved { is_shifted(each, functions[at], allotment) }
}

spec fn is_rest_of(rest: Odds, whole: Odds, allotment: Allotment) -> Bool {
  rest.total.value() == allotment.spare
    and rest.shares.size == whole.shares.size == allotment.minimums.size
    and every option, minimum in allotment.minimums {
      whole.shares[option].value() == minimum + rest.shares[option].value()
    }
}

spec fn rest_of(whole: Odds, request: Request) -> Odds {
  opaque

  require request.allows(whole) and request.allotment.spare > 0
  claim is_rest_of(result, whole, request.allotment)

  minimums = request.allotment.minimums
  shares =
    range_list(0, minimums.size).map(option => whole.shares[option].value() - minimums[option])
  prove every share in shares { 0 <= share }
  proof vectors.sum_equals(1, values(whole.shares), 1, minimums, 1, shares)
  Odds.with_shares(shares)
}

proof fn shifted_weighs_alike(
  moved: [Integer],
  function: [Integer],
  rest: Odds,
  whole: Odds,
  allotment: Allotment,
) {
  require is_shifted(moved, function, allotment), is_rest_of(rest, whole, allotment)
  claim rest.weighed(values(moved)) == allotment.spare * whole.weighed(values(function))

  (payoffs, shares) = (values(function), values(rest.shares))
  counts.line_is_weighed(
    rest,
    values(moved),
    allotment.spare,
    payoffs,
    dot(payoffs, allotment.minimums),
  )
  prove every end in 0..=payoffs.size {
    dot_below(end, payoffs, values(whole.shares))
      == dot_below(end, payoffs, allotment.minimums) + dot_below(end, payoffs, shares)
  }
}

proof fn shifted_term_is_as_high(
  moved: [Linear],
  term: [Linear],
  rest: Odds,
  whole: Odds,
  allotment: Allotment,
) {
  require are_shifted(moved, term, allotment), is_rest_of(rest, whole, allotment)
  claim allotment.spare * term_value(term, whole) <= term_value(moved, rest)

  prove every at, piece in moved {
    allotment.spare * term_value(term, whole) <= rest.weighed(values(piece))
  } by {
    shifted_weighs_alike(piece, term[at], rest, whole, allotment)
  }
}

proof fn shifted_limit_holds(
  most: Int,
  terms: [read Term],
  constraints: [Linear],
  spare_terms: [read Term],
  spare_constraints: [Linear],
  request: Request,
) {
  allotment = request.allotment

  require allotment.spare > 0,
    width(spare_terms) == allotment.minimums.size,
    spare_terms.size == terms.size
  require every at, term in spare_terms { are_shifted(term, terms[at], allotment) }
  require are_shifted(spare_constraints, constraints, allotment)
  require stays_within(most, 1, spare_terms, spare_constraints)

  claim is_most(most, terms, constraints, request)

  prove every whole: Odds {
    if request.allows(whole) and meets(whole, constraints) { objective_value(terms, whole) <= most }
  } by {
    rest = rest_of(whole, request)
    prove every at, constraint in spare_constraints { rest.weighed(values(constraint)) >= 0 } by {
      shifted_weighs_alike(constraint, constraints[at], rest, whole, allotment)
    }

    prove every at, term in spare_terms {
      allotment.spare * term_value(terms[at], whole) <= term_value(term, rest)
    } by {
      shifted_term_is_as_high(term, terms[at], rest, whole, allotment)
    }

    prove every end in 0..=terms.size {
      allotment.spare * objective_value(terms[..end], whole)
        <= objective_value(spare_terms[..end], rest)
    }

    prove objective_value(spare_terms, rest) < (most + 1) * allotment.spare
  }
}
