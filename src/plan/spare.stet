// Solves a linear program over just the counts that meet a request's minimums.
//
// Such counts are the minimums plus a share of the spare steps for each option. So the program is
// rewritten in terms of those shares, and stays the same size. A constraint for each minimum would
// make it grow with the square of the options.

part proofs/spare

import big { Integer }
import ../linear/simplex {
  Linear, Term, Work, is_program, meets, objective_value, term_value, width,
}
import ../numbers/fraction
import ../numbers/vectors { dot, dot_below, values }
import ../odds { Odds }
import ./allotment { Allotment }
import ./counts
import ./request { Request }

// A program's best odds, which may not be whole, and an objective that none of its counts beat.
pub data Peak { odds: Odds, most: Integer }

// The same as `simplex.maximize`, but `floor` and `most` are for counts, so they're times the
// steps.
pub fn maximize(
  terms: [read Term],
  constraints: [Linear],
  floor: Integer,
  request: Request,
  edit work: Work,
) -> Peak? {
  proved require is_program(terms, constraints) and width(terms) == request.game.options.size
  proved require request.allotment.spare > 0 and not work.is_spent()
  claim work.programs == old work.programs + 1 and work.limit == old work.limit
  claim if result is none { is_most(floor.value(), terms, constraints, request) }
  claim if result is some(peak) {
    request.allotment.is_met_by_chances(peak.odds, request.steps)
      and is_most(peak.most.value(), terms, constraints, request)
  }

  Request { steps, allotment, .. } = request
  if allotment.spare == steps { return peak_of(terms, constraints, floor, steps, edit work) }

  moved = terms.map(term => all_shifted(term, allotment))
  (spare_terms, spare_constraints) = (simplex.borrowed(moved), all_shifted(constraints, allotment))
  peak = peak_of(spare_terms, spare_constraints, floor, 1, edit work) else {
    proof shifted_limit_holds(
      floor.value(),
      terms,
      constraints,
      spare_terms,
      spare_constraints,
      request,
    )
    return none
  }

  proof shifted_limit_holds(
    peak.most.value(),
    terms,
    constraints,
    spare_terms,
    spare_constraints,
    request,
  )
  Peak { odds: with_minimums(peak.odds, allotment), most: peak.most }
}

// Here `floor` and `most` are the objective times `scale`.
fn peak_of(
  terms: [read Term],
  constraints: [Linear],
  floor: Integer,
  scale: Int,
  edit work: Work,
) -> Peak? {
  proved require is_program(terms, constraints) and scale >= 1 and not work.is_spent()
  claim work.programs == old work.programs + 1 and work.limit == old work.limit
  claim if result is none { stays_within(floor.value(), scale, terms, constraints) }
  claim if result is some(peak) {
    peak.odds.shares.size == width(terms)
      and stays_within(peak.most.value(), scale, terms, constraints)
  }

  lowest = fraction.reduced(floor, Integer.from_int(scale))
  best = try simplex.maximize(terms, constraints, lowest, edit work)
  most = best.value.numerator.mul_int(scale).div_rem_floor(best.value.denominator) else never
  Peak { odds: best.odds, most: most.quotient }
}

fn all_shifted(functions: [Linear], allotment: Allotment) -> List<Linear> {
  proved require every function in functions { function.size == allotment.minimums.size }
  claim are_shifted(result, functions, allotment)

  functions.map(function => shifted(function, allotment))
}

// Returns, for each option, the function's value at the counts that give it all the spare steps.
fn shifted(function: Linear, allotment: Allotment) -> Linear {
  proved require function.size == allotment.minimums.size
  claim is_shifted(result, function, allotment)

  var base = Integer.from_int(0)
  for option, minimum in allotment.minimums {
    invariant base.value() == dot_below(option, values(function), allotment.minimums)

    base = base.add(function[option].mul_int(minimum))
  }

  function.map(value => value.mul_int(allotment.spare).add(base))
}

// Returns the odds that come of sharing the spare steps by these ones.
fn with_minimums(odds: Odds, allotment: Allotment) -> Odds {
  proved require odds.shares.size == allotment.minimums.size and allotment.spare > 0
  claim allotment.is_met_by_chances(result, allotment.minimums.sum() + allotment.spare)

  shares = List.filled_by(
    odds.shares.size,
    option => odds.total.mul_int(allotment.minimums[option])
      .add(odds.shares[option].mul_int(allotment.spare)),
  )
  proof vectors.sum_equals(
    1,
    values(shares),
    odds.total.value(),
    allotment.minimums,
    allotment.spare,
    values(odds.shares),
  )
  spec steps = allotment.minimums.sum() + allotment.spare
  prove shares.sum(share => share.value()) == odds.total.value() * steps
  prove every option, minimum in allotment.minimums {
    shares[option].value() * steps >= minimum * (odds.total.value() * steps)
  }

  Odds.of_integers(shares) catch _ { never }
}

// Whether no counts that meet the minimums and the constraints take the objective above `most`.
pub spec fn is_most(
  most: Int,
  terms: [read Term],
  constraints: [Linear],
  request: Request,
) -> Bool {
  every odds: Odds {
    if request.allows(odds) and meets(odds, constraints) { objective_value(terms, odds) <= most }
  }
}
