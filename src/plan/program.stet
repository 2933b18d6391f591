// The linear program for one branch of the search for a plan. A branch is a list of facts about the
// counts, and its program bounds the safe payoff of all the counts of which they're true.

part proofs/program

import big { Integer }
import ../game { Responder }
import ../linear/leads { difference }
import ../linear/simplex { Linear, Term, Work, is_term, meets, objective_value, term_value }
import ../linear/terms { precision, weight_of }
import ../linear/ties { Tie }
import ../numbers/integers { sign }
import ../numbers/vectors { values }
import ../odds { Odds }
import ../reply { is_predicted }
import ./counts
import ./grain
import ./request { Request }
import ./risk { at_worst, is_within_margin, may_take }
import ./safety
import ./spare

// Responders and responses are given by their positions.
pub type Fact =
  | predicted(responder: Size, response: Size)
  | close(responder: Size, predicted: Size, other: Size)
  | not_close(responder: Size, predicted: Size, other: Size)
  // These compare a sum of the counts, with a weight for each option.
  | at_most(weights: List<Int>, sum: Integer)
  | more_than(weights: List<Int>, sum: Integer)

// There's a term for each responder.
pub type Program { pub readonly terms: List<Term>, pub readonly constraints: List<Linear> }

// Returns the program for all counts. No safe payoff is above the ordinary one, so the ordinary
// ceilings will do.
pub fn Program.new(request: Request) -> Program {
  claim result.is_for([], request)

  program = Program {
    terms: request.game.responders.map(each => terms.ceiling(each)),
    constraints: [],
  }

  proof ceilings_cover_all_counts(program, request)
  program
}

// Narrows the program to the counts of which this fact is true too.
pub fn Program.add(edit self, fact: Fact, request: Request) {
  proved require @fits(request) and fact.fits(request)
  claim @fits(request)
  claim every odds: Odds {
    if (old self).covers(odds, request) and fact.holds(odds, request) { @covers(odds, request) }
  }

  spec before = old self
  for constraint in take constraints_for(fact, request) {
    invariant every odds: Odds {
      if request.allows(odds) and meets(odds, before.constraints) and fact.holds(odds, request) {
        meets(odds, @constraints)
      }
    }

    if constraint.any(value => sign(value) < 0) { @constraints.push(constraint) }
  }

  responders = request.game.responders
  match fact {
    :predicted(at, response) => @terms[at] = earnings(responders[at], response)
    :close(at, _, other) => @terms[at].append(earnings(responders[at], other))
    :not_close(_, _, _) | :at_most(_, _) | :more_than(_, _) => {}
  }
}

// A responder brings the leader no more than any response that it may take.
fn earnings(responder: Responder, response: Size) -> Term {
  proved require response < responder.responses.size
    and responder.fits(terms.option_count(responder))
  claim is_term(result, terms.option_count(responder))
  claim caps_safe_payoff(result, responder, response)

  term = terms.earnings(responder, responder.responses[response])
  term
}

fn constraints_for(fact: Fact, request: Request) -> List<Linear> {
  proved require fact.fits(request)
  claim every constraint in result { constraint.size == request.game.options.size }
  claim every odds: Odds {
    if request.allows(odds) and fact.holds(odds, request) { meets(odds, result) }
  }

  Request { game, steps, margins, .. } = request
  match fact {
    :predicted(at, response) => prediction_constraints(game.responders[at], response, steps)
    :close(at, predicted, other) => {
      lead = Integer.from_int(1).sub(Integer.from_int(margins[at]).mul_int(steps))
      [lead_constraint(game.responders[at], other, predicted, lead, steps)]
    }
    :not_close(at, predicted, other) => {
      lead = Integer.from_int(margins[at]).mul_int(steps)
      [lead_constraint(game.responders[at], predicted, other, lead, steps)]
    }
    :at_most(weights, sum) => [outweighing(List.filled(weights.size, 0), weights, sum.neg(), steps)]
    :more_than(weights, sum) => [
      outweighing(weights, List.filled(weights.size, 0), sum.add_int(1), steps),
    ]
  }
}

fn prediction_constraints(responder: Responder, response: Size, steps: Int) -> List<Linear> {
  spec option_count = terms.option_count(responder)
  proved require option_count > 0 and responder.fits(option_count)
  proved require response < responder.responses.size and steps >= 1
  claim follow_from_prediction(result, responder, response, steps)

  var constraints = List<Linear>()
  for rival in 0..responder.responses.size {
    added = counts.winning(Tie(responder, response, rival), steps)
    constraints.append(added)
  }

  constraints
}

// The constraint that a response brings the responder at least `lead` more than its rival does.
fn lead_constraint(
  responder: Responder,
  response: Size,
  rival: Size,
  lead: Integer,
  steps: Int,
) -> Linear {
  proved require terms.option_count(responder) > 0 and responder.fits(terms.option_count(responder))
  proved require max(response, rival) < responder.responses.size and steps >= 1

  responses = responder.responses
  outweighing(
    responses[response].responder_payoffs,
    responses[rival].responder_payoffs,
    lead,
    steps,
  )
}

// The constraint that the counts come to at least `lead` more by one list of weights than by
// another.
fn outweighing(weights: [Int], rival: [Int], lead: Integer, steps: Int) -> Linear {
  proved require 0 < weights.size == rival.size and steps >= 1
  claim result.size == weights.size
  claim every odds: Odds {
    if counts.are_counts(odds, weights.size, steps)
        and odds.weighed(weights) - odds.weighed(rival) >= lead.value() {
      odds.weighed(values(result)) >= 0
    }
  }

  counts.at_least(lead, difference(weights, rival), steps)
}

// A program's best odds, which may not be whole, and a safe worth that none of its counts beat.
pub data Solution { odds: Odds, bound: Integer }

// Returns none if none of the program's counts can be worth more than `best`.
pub fn Program.solve(self, best: Integer, request: Request, edit work: Work) -> Solution? {
  proved require @fits(request) and request.allotment.spare > 0 and not work.is_spent()
  claim work.programs == old work.programs + 1 and work.limit == old work.limit
  claim if result is none { @stays_within(best.value(), request) }
  claim if result is some(found) {
    request.allotment.is_met_by_chances(found.odds, request.steps)
      and @stays_within(found.bound.value(), request)
  }

  // A program has to reach the next whole grain to matter.
  objective = simplex.borrowed(@terms)
  grain_value = request.grain.mul_int(precision)
  reached = (best.div_rem_floor(request.grain) else never).quotient
  floor = reached.add_int(1).mul(grain_value).sub_int(1)
  peak = spare.maximize(objective, @constraints, floor, request, edit work) else {
    proof limit_holds_for_counts(self, objective, floor.value(), reached.value(), request)
    return none
  }

  grains = (peak.most.div_rem_floor(grain_value) else never).quotient
  proof limit_holds_for_counts(self, objective, peak.most.value(), grains.value(), request)
  Solution { odds: peak.odds, bound: grains.mul(request.grain) }
}

pub spec fn Fact.fits(self, request: Request) -> Bool {
  responders = request.game.responders
  match self {
    :predicted(at, response) => at < responders.size and response < responders[at].responses.size
    :close(at, predicted, other) | :not_close(at, predicted, other) =>
      at < responders.size and max(predicted, other) < responders[at].responses.size
    :at_most(weights, _) | :more_than(weights, _) => weights.size == request.game.options.size
  }
}

pub spec fn Fact.holds(self, odds: Odds, request: Request) -> Bool {
  (responders, margins) = (request.game.responders, request.margins)
  @fits(request) and match self {
    :predicted(at, response) => is_predicted(responders[at], odds, response)
    :close(at, predicted, other) => is_predicted(responders[at], odds, predicted)
      and is_within_margin(responders[at], odds, margins[at], other, predicted)
    :not_close(at, predicted, other) =>
      not is_within_margin(responders[at], odds, margins[at], other, predicted)
    :at_most(weights, sum) => odds.weighed(weights) <= sum.value()
    :more_than(weights, sum) => odds.weighed(weights) > sum.value()
  }
}

pub spec fn all_hold(facts: [Fact], odds: Odds, request: Request) -> Bool {
  request.allows(odds) and every fact in facts { fact.holds(odds, request) }
}

pub spec fn Program.fits(self, request: Request) -> Bool {
  @terms.size == request.game.responders.size
    and (every term in @terms { is_term(term, request.game.options.size) })
    and every constraint in @constraints { constraint.size == request.game.options.size }
}

// Whether these counts meet the constraints, and no term is below what its responder brings at
// worst.
pub spec fn Program.covers(self, odds: Odds, request: Request) -> Bool {
  request.allows(odds)
    and meets(odds, @constraints)
    and @terms.size == request.game.responders.size
    and every at, responder in request.game.responders {
      is_high_enough(@terms[at], responder, odds, request.margins[at])
    }
}

// Whether it covers all the counts of which these facts are true.
pub spec fn Program.is_for(self, facts: [Fact], request: Request) -> Bool {
  @fits(request) and every odds: Odds {
    if all_hold(facts, odds, request) { @covers(odds, request) }
  }
}

pub spec fn Program.stays_within(self, most: Int, request: Request) -> Bool {
  every odds: Odds {
    if @covers(odds, request) { request.safe_worth(odds) <= most }
  }
}
