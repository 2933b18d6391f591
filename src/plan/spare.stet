// Solves a linear program over just the counts that meet a request's minimums.
//
// Such counts are the minimums plus a share of the spare steps for each option. So the program is
// rewritten in terms of those shares, and stays the same size. A constraint for each minimum would
// make it grow with the square of the options.

part proofs/spare

import big { Integer }
import ../linear/simplex {
  Linear, Term, Work, is_program, meets, objective_value, term_value, width,
}
import ../numbers/fraction
import ../numbers/vectors { dot, dot_below, values }
import ../odds { Odds }
import ./counts
import ./minimums { Minimums }
import ./request { Request }

// A program's best odds, which may not be whole, and an objective that none of its counts beat.
pub data Peak { odds: Odds, most: Integer }

// The same as `simplex.maximize`, but `floor` and `most` are for counts, so they're times the
// steps.
pub fn maximize(
  terms: [read Term],
  constraints: [Linear],
  floor: Integer,
  request: Request,
  edit work: Work,
) -> Peak? {
  proved require is_program(terms, constraints) and width(terms) == request.game.options.size
  proved require request.minimums.spare > 0 and not work.is_spent()
  claim work.programs == old work.programs + 1 and work.limit == old work.limit
  claim if result is none { is_most(floor.value(), terms, constraints, request) }
  claim if result is some(peak) {
    request.minimums.are_met(peak.odds, request.steps)
      and is_most(peak.most.value(), terms, constraints, request)
  }

  Request { steps, minimums: least, .. } = request
  if least.spare == steps { return peak_of(terms, constraints, floor, steps, edit work) }

  moved = terms.map(term => all_shifted(term, least))
  (spare_terms, spare_constraints) = (simplex.borrowed(moved), all_shifted(constraints, least))
  peak = peak_of(spare_terms, spare_constraints, floor, 1, edit work) else {
    proof shifted_limit_holds(
      floor.value(),
      terms,
      constraints,
      spare_terms,
      spare_constraints,
      request,
    )
    return none
  }

  proof shifted_limit_holds(
    peak.most.value(),
    terms,
    constraints,
    spare_terms,
    spare_constraints,
    request,
  )
  Peak { odds: with_minimums(peak.odds, least), most: peak.most }
}

// Here `floor` and `most` are the objective times `scale`.
fn peak_of(
  terms: [read Term],
  constraints: [Linear],
  floor: Integer,
  scale: Int,
  edit work: Work,
) -> Peak? {
  proved require is_program(terms, constraints) and scale >= 1 and not work.is_spent()
  claim work.programs == old work.programs + 1 and work.limit == old work.limit
  claim if result is none { stays_within(floor.value(), scale, terms, constraints) }
  claim if result is some(peak) {
    peak.odds.shares.size == width(terms)
      and stays_within(peak.most.value(), scale, terms, constraints)
  }

  lowest = fraction.reduced(floor, Integer.from_int(scale))
  best = try simplex.maximize(terms, constraints, lowest, edit work)
  most = best.value.numerator.mul_int(scale).div_rem_floor(best.value.denominator) else never
  Peak { odds: best.odds, most: most.quotient }
}

fn all_shifted(functions: [Linear], least: Minimums) -> List<Linear> {
  proved require every function in functions { function.size == least.counts.size }
  claim are_shifted(result, functions, least)

  functions.map(function => shifted(function, least))
}

// Returns, for each option, the function's value at the counts that give it all the spare steps.
fn shifted(function: Linear, least: Minimums) -> Linear {
  proved require function.size == least.counts.size
  claim is_shifted(result, function, least)

  var base = Integer.from_int(0)
  for option, count in least.counts {
    invariant base.value() == dot_below(option, values(function), least.counts)

    base = base.add(function[option].mul_int(count))
  }

  function.map(value => value.mul_int(least.spare).add(base))
}

// Returns the odds that come of sharing the spare steps by these ones.
fn with_minimums(odds: Odds, least: Minimums) -> Odds {
  proved require odds.shares.size == least.counts.size and least.spare > 0
  claim least.are_met(result, least.counts.sum() + least.spare)

  shares = List.filled_by(
    odds.shares.size,
    option => odds.total.mul_int(least.counts[option])
      .add(odds.shares[option].mul_int(least.spare)),
  )
  proof vectors.sum_equals(
    1,
    values(shares),
    odds.total.value(),
    least.counts,
    least.spare,
    values(odds.shares),
  )
  spec steps = least.counts.sum() + least.spare
  prove shares.sum(share => share.value()) == odds.total.value() * steps
  prove every option, count in least.counts {
    shares[option].value() * steps >= count * (odds.total.value() * steps)
  }

  Odds.of_integers(shares) catch _ { never }
}

// Whether no counts that meet the minimums and the constraints take the objective above `most`.
pub spec fn is_most(
  most: Int,
  terms: [read Term],
  constraints: [Linear],
  request: Request,
) -> Bool {
  every odds: Odds {
    if request.allows(odds) and meets(odds, constraints) { objective_value(terms, odds) <= most }
  }
}
