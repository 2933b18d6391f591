// How the search for a plan divides a branch, so that its program's optimum is ruled out.

part proofs/split

import big { Integer }
import ../linear/terms
import ../numbers/vectors
import ../odds { Odds }
import ../reply { favored_among, is_predicted }
import ./counts
import ./heuristics/choice
import ./heuristics/sums { Sum }
import ./program { Fact, Program, all_hold }
import ./request { Request }
import ./risk

// Returns a fact for each child of a branch, whose program is highest at these odds.
pub fn cases(program: Program, facts: [Fact], odds: Odds, request: Request) -> List<Fact> {
  proved require program.fits(request) and odds.shares.size == request.game.options.size
  proved require every fact in facts { fact.fits(request) }
  claim leave_nothing_out(result, facts, request) and result.size <= widest(request)
  claim every case in result {
    keys_left(facts + [case], request) < keys_left(facts, request)
  }

  chosen = choose(program, facts, odds, request)
  if chosen.any(case => facts.has(case)) { panic("a split adds something to what a branch knows") }
  prove every case in chosen {
    keys_left(facts + [case], request) < keys_left(facts, request)
  } by {
    new_fact_uses_a_key(case, facts, request)
  }

  chosen
}

// Either the program overrates a responder at its best odds, or they aren't whole. Otherwise they
// would have settled the branch.
fn choose(program: Program, facts: [Fact], odds: Odds, request: Request) -> List<Fact> {
  proved require program.fits(request) and odds.shares.size == request.game.options.size
  proved require every fact in facts { fact.fits(request) }
  claim leave_nothing_out(result, facts, request) and are_few_and_small(result, request)

  // A reply may hold only between whole counts. Fixing it shows that at once, where splitting the
  // counts could take a program for each step.
  overrated = most_overrated(program, facts, odds, request)
    else most_overrated(program, facts, counts.nearest(odds, request.steps), request)
  if overrated is some((at, counted)) { return by_response(at, counted, facts, request) }

  weights = choice.choose(program, odds, request, used: facts.filter_map(sum_in))
    else panic("whole counts that reach a bound settle it")
  sum = (odds.weigh(weights).mul_int(request.steps).div_rem_floor(odds.total) else never).quotient
  proof sum_is_small(odds, weights, sum.value(), request.steps)
  [:at_most(weights, sum), :more_than(weights, sum)]
}

// Whether one of the cases is true of any counts that the facts are true of.
pub spec fn leave_nothing_out(cases: [Fact], facts: [Fact], request: Request) -> Bool {
  (every case in cases { case.fits(request) }) and every odds: Odds {
    if all_hold(facts, odds, request) {
      any case in cases { case.holds(odds, request) }
    }
  }
}

// Returns the responder whose term is furthest above what it really brings, and its counted
// response.
fn most_overrated(program: Program, facts: [Fact], odds: Odds, request: Request) -> (Size, Size)? {
  proved require program.fits(request) and odds.shares.size == request.game.options.size
  claim if result is some((at, counted)) { Fact.predicted(at, counted).fits(request) }

  var found: (Size, Size)? = none, largest = Integer.from_int(0)
  for at, responder in request.game.responders {
    predicted = reply.predict(responder, odds).response
    counted = risk.assess(responder, odds, request.margins[at], predicted).counted

    // Rounding can leave the branch, and lead to a response that it has already ruled out.
    if facts.any(fact => fact is :not_close(kind, _, other) and kind == at and other == counted) {
      continue
    }

    earned = terms.weigh(terms.earnings(responder, responder.responses[counted]), odds)
    gap = terms.weigh(program.terms[at], odds).sub(earned)
    if gap.compare(largest) > 0 { (found, largest) = ((at, counted), gap) }
  }

  found
}

// First a responder's prediction is fixed, and then, one response at a time, what's close to it.
fn by_response(at: Size, counted: Size, facts: [Fact], request: Request) -> List<Fact> {
  proved require Fact.predicted(at, counted).fits(request)
  proved require every fact in facts { fact.fits(request) }
  claim leave_nothing_out(result, facts, request) and are_few_and_small(result, request)

  for fact in facts {
    if fact is :predicted(kind, predicted) and kind == at {
      return [:close(at, predicted, counted), :not_close(at, predicted, counted)]
    }
  }

  responder = request.game.responders[at]
  predictions = List.filled_by(responder.responses.size, response => Fact.predicted(at, response))
  prove every odds: Odds {
    any case in predictions { case.holds(odds, request) }
  } by {
    predicted = favored_among(responder, odds, responder.responses.size)
    prove is_predicted(responder, odds, predicted) and predictions[predicted].holds(odds, request)
  }

  predictions
}

fn sum_in(fact: Fact) -> Sum? {
  match fact {
    :at_most(weights, _) | :more_than(weights, _) => weights
    :predicted(_, _) | :close(_, _, _) | :not_close(_, _, _) => none
  }
}
