// Why no odds beat the ones that the search returns.
//
// A branch *allows* the odds at which each response that it fixes is the real reply. At those odds
// its constraints are met and its terms are no lower than the real payoffs, so its program bounds
// them. All along, any odds are either no better than the best so far, or allowed by a branch
// that's still pending. So no odds beat the highest of the best so far and the pending branches'
// bounds, and when none is pending, the best so far are the best.

part of search

spec fn are_in_range(responses: [Size?], game: Game) -> Bool {
  responses.size == game.responders.size and every at, fixed in responses {
    if fixed is some(response) { response < game.responders[at].responses.size }
  }
}

spec fn allows(responses: [Size?], odds: Odds, game: Game) -> Bool {
  odds.shares.size == game.options.size
    and responses.size == game.responders.size
    and every at, fixed in responses {
      if fixed is some(response) { is_predicted(game.responders[at], odds, response) }
    }
}

// Whether these odds bring no more than a limit, which is on the scale of a program's value.
spec fn is_within(limit: Fraction?, odds: Odds, game: Game) -> Bool {
  limit is some(most)
    and most.is_at_least(
      terms.precision * ordinary_worth(game.responders, odds),
      odds.total.value(),
    )
}

spec fn stays_within(limit: Fraction?, responses: [Size?], game: Game) -> Bool {
  every odds: Odds {
    if allows(responses, odds, game) { is_within(limit, odds, game) }
  }
}

spec fn is_accounted_for(odds: Odds, game: Game, best: Fraction?, pending: [Branch]) -> Bool {
  odds.shares.size != game.options.size
    or is_within(best, odds, game)
    or any branch in pending { allows(branch.responses, odds, game) }
}

spec fn is_no_lower(now: Fraction?, before: Fraction?) -> Bool {
  was = before else return true
  now is some(value) and was.is_at_most(value)
}

// Whether the value is exactly what the odds bring.
spec fn is_earned(best: Optimum, game: Game) -> Bool {
  best.odds.shares.size == game.options.size
    and best.value.is_ratio(
      terms.precision * ordinary_worth(game.responders, best.odds),
      best.odds.total.value(),
    )
}

// Whether these are what each responder really brings.
spec fn are_earned(earned: [Integer], odds: Odds, game: Game) -> Bool {
  earned.size == game.responders.size and every at, responder in game.responders {
    earned[at].value() == terms.weight_of(responder) * from_reply(responder, odds)
  }
}

// Whether the bound holds for all the odds that the branch allows, and its own odds would reach it
// if each open responder brought its ceiling.
spec fn Branch.is_bounded(self, game: Game, kinds: [Kind]) -> Bool {
  are_in_range(@responses, game)
    and kinds.size == game.responders.size
    and @bound.odds.shares.size == game.options.size
    and stays_within(@bound.value, @responses, game)
    and @bound.value.numerator.value() * @bound.odds.total.value()
      <= hoped_for(@responses, @bound.odds, game, kinds, kinds.size)
        * @bound.value.denominator.value()
}

// What the responders before `end` would bring, if each open one brought its ceiling.
spec fn hoped_for(responses: [Size?], odds: Odds, game: Game, kinds: [Kind], end: Int) -> Int {
  if not 0 < end <= min(responses.size, min(game.responders.size, kinds.size)) { return 0 }
  last = game.responders[end - 1]
  hoped_for(responses, odds, game, kinds, end - 1)
    + if responses[end - 1] is none {
      term_value(kinds[end - 1].ceiling, odds)
    } else {
      terms.weight_of(last) * from_reply(last, odds)
    }
}

spec fn is_overrated(kind: Kind, branch: Branch, at: Int, earned: [Integer]) -> Bool {
  0 <= at < min(branch.responses.size, earned.size)
    and branch.responses[at] is none
    and term_value(kind.ceiling, branch.bound.odds) > earned[at].value()
}

spec fn is_term_for(term: [Linear], kind: Kind, fixed: Size?) -> Bool {
  response = fixed else return term == kind.ceiling
  response < kind.earnings.size and term == kind.earnings[response]
}

spec fn is_best_reply(responder: Responder, odds: Odds, response: Int) -> Bool {
  0 <= response < responder.responses.size and every other in 0..responder.responses.size {
    for_responder(responder, odds, other) <= for_responder(responder, odds, response)
  }
}

// Whether odds meet these constraints just when the response is a best reply to them.
spec fn keep_best_reply(constraints: [Linear], responder: Responder, response: Int) -> Bool {
  every odds: Odds {
    if odds.shares.size == terms.option_count(responder) {
      meets(odds, constraints) == is_best_reply(responder, odds, response)
    }
  }
}

// The same, for each response that's fixed.
spec fn keep_best_replies(constraints: [Linear], responses: [Size?], game: Game) -> Bool {
  every odds: Odds {
    if odds.shares.size == game.options.size {
      meets(odds, constraints) == are_best_replies(responses, odds, game)
    }
  }
}

spec fn are_best_replies(responses: [Size?], odds: Odds, game: Game) -> Bool {
  responses.size <= game.responders.size and every at, fixed in responses {
    if fixed is some(response) { is_best_reply(game.responders[at], odds, response) }
  }
}

// Whether this is the program of the branch that fixes these responses.
spec fn is_program_for(
  objective: [read Term],
  constraints: [Linear],
  responses: [Size?],
  game: Game,
  kinds: [Kind],
) -> Bool {
  objective.size == responses.size == kinds.size == game.responders.size
    and simplex.width(objective) == game.options.size
    and (every at, kind in kinds {
      kind.is_for(game.responders[at]) and is_term_for(objective[at], kind, responses[at])
    })
    and keep_best_replies(constraints, responses, game)
}

// Whether the child that fixes `response` for the responder at `split` has been dealt with.
spec fn is_settled_or_kept(
  responses: [Size?],
  split: Int,
  response: Int,
  game: Game,
  best: Fraction?,
  children: [Branch],
) -> Bool {
  0 <= split < responses.size == game.responders.size and every odds: Odds {
    if allows(responses, odds, game) and is_predicted(game.responders[split], odds, response) {
      is_accounted_for(odds, game, best, children)
    }
  }
}

proof fn advantages_keep_best_reply(constraints: [Linear], responder: Responder, response: Int) {
  require responder.fits(terms.option_count(responder)), 0 <= response < responder.responses.size

  payoffs = responder.responses[response].responder_payoffs

  require every constraint in constraints {
    any rival in responder.responses { is_difference(constraint, payoffs, rival.responder_payoffs) }
  }

  require every rival in responder.responses {
    is_above_by(payoffs, rival.responder_payoffs, 0) or any constraint in constraints {
      is_difference(constraint, payoffs, rival.responder_payoffs)
    }
  }

  claim keep_best_reply(constraints, responder, response)

  prove every odds: Odds {
    if odds.shares.size == payoffs.size {
      meets(odds, constraints) == is_best_reply(responder, odds, response)
    }
  } by {
    if meets(odds, constraints) {
      prove every other, rival in responder.responses {
        for_responder(responder, odds, other) <= odds.weighed(payoffs)
      } by {
        if constraints.first_where(each => is_difference(each, payoffs, rival.responder_payoffs))
            is some(constraint) {
          difference_is_weighed(odds, constraint, payoffs, rival.responder_payoffs)
        }
      }
    }
  }
}

// Whether a tie is won at any odds that the branch allows.
spec fn is_won_in(tie: Tie, responses: [Size?], game: Game) -> Bool {
  tie.fits(game.options.size) and every odds: Odds {
    if allows(responses, odds, game) { tie.is_won(odds) }
  }
}

// At odds that a branch allows, its objective is at least what they bring.
proof fn objective_is_high_enough(
  odds: Odds,
  objective: [read Term],
  constraints: [Linear],
  responses: [Size?],
  game: Game,
  kinds: [Kind],
) {
  require is_program_for(objective, constraints, responses, game, kinds),
    allows(responses, odds, game)
  claim terms.precision * ordinary_worth(game.responders, odds) <= objective_value(objective, odds)

  prove every at, responder in game.responders {
    terms.weight_of(responder) * from_reply(responder, odds) <= term_value(objective[at], odds)
  } by {
    term_is_high_enough(odds, objective[at], kinds[at], responder, responses[at])
  }
}

proof fn term_is_high_enough(
  odds: Odds,
  term: [Linear],
  kind: Kind,
  responder: Responder,
  fixed: Size?,
) {
  require responder.fits(odds.shares.size), kind.is_for(responder), is_term_for(term, kind, fixed)
  require if fixed is some(response) { is_favored(responder, odds, response) }
  claim terms.weight_of(responder) * from_reply(responder, odds) <= term_value(term, odds)
}

proof fn program_limits_branch(
  limit: Fraction?,
  objective: [read Term],
  constraints: [Linear],
  responses: [Size?],
  game: Game,
  kinds: [Kind],
) {
  require is_program_for(objective, constraints, responses, game, kinds),
    is_limit(limit, objective, constraints)
  claim stays_within(limit, responses, game)

  prove every odds: Odds {
    if allows(responses, odds, game) { is_within(limit, odds, game) }
  } by {
    objective_is_high_enough(odds, objective, constraints, responses, game, kinds)
  }
}

proof fn optimum_bounds_branch(
  bound: Optimum,
  objective: [read Term],
  constraints: [Linear],
  responses: List<Size?>,
  game: Game,
  kinds: [Kind],
) {
  odds = bound.odds

  require is_program_for(objective, constraints, responses, game, kinds),
    is_limit(bound.value, objective, constraints)
  require odds.shares.size == game.options.size, meets(odds, constraints)
  require bound.value.is_ratio(objective_value(objective, odds), odds.total.value())

  claim Branch { responses, bound }.is_bounded(game, kinds)

  program_limits_branch(bound.value, objective, constraints, responses, game, kinds)
  prove every at, responder in game.responders {
    if responses[at] is not none {
      term_value(objective[at], odds) <= terms.weight_of(responder) * from_reply(responder, odds)
    }
  } by {
    if responses[at] is some(response) {
      best_reply_earns_no_more(odds, kinds[at], responder, response)
    }
  }

  prove every end in 0..=objective.size {
    objective_value(objective[..end], odds) <= hoped_for(responses, odds, game, kinds, end)
  }
}

// The real reply is the best reply that's best for the leader.
proof fn best_reply_earns_no_more(odds: Odds, kind: Kind, responder: Responder, response: Int) {
  require responder.fits(odds.shares.size),
    kind.is_for(responder),
    is_best_reply(responder, odds, response)
  claim term_value(kind.earnings[response], odds)
    <= terms.weight_of(responder) * from_reply(responder, odds)
}

proof fn higher_limit_holds(higher: Fraction?, limit: Fraction, responses: [Size?], game: Game) {
  require is_no_lower(higher, limit), stays_within(limit, responses, game)
  claim stays_within(higher, responses, game)
}

// If no open responder is overrated, the branch's own odds bring its bound.
proof fn reached_bound_is_within_best(
  best: Fraction?,
  value: Fraction,
  branch: Branch,
  earned: [Integer],
  game: Game,
  kinds: [Kind],
) {
  odds = branch.bound.odds
  real = terms.precision * ordinary_worth(game.responders, odds)

  require branch.is_bounded(game, kinds), are_earned(earned, odds, game)
  require every at, kind in kinds { not is_overrated(kind, branch, at, earned) }
  require value.is_ratio(real, odds.total.value()), is_no_lower(best, value)

  claim stays_within(best, branch.responses, game)

  bound = branch.bound.value
  prove every end in 0..=kinds.size {
    hoped_for(branch.responses, odds, game, kinds, end)
      <= terms.precision * ordinary_worth(game.responders[..end], odds)
  }

  mul_monotonic(
    hoped_for(branch.responses, odds, game, kinds, kinds.size),
    real,
    bound.denominator.value(),
  )
  fraction.ratios_are_ordered(
    bound.numerator.value(),
    bound.denominator.value(),
    real,
    odds.total.value(),
    value.numerator.value(),
    value.denominator.value(),
  )
  higher_limit_holds(value, bound, branch.responses, game)
  higher_limit_holds(best, value, branch.responses, game)
}

// Whatever the odds, the responder at `split` makes one of its responses.
proof fn children_cover_branch(
  responses: [Size?],
  split: Int,
  game: Game,
  best: Fraction?,
  children: [Branch],
) {
  require 0 <= split < game.responders.size

  responder = game.responders[split]

  require every response in 0..responder.responses.size {
    is_settled_or_kept(responses, split, response, game, best, children)
  }

  claim every odds: Odds {
    if allows(responses, odds, game) { is_accounted_for(odds, game, best, children) }
  } by {
    reply = favored_among(responder, odds, responder.responses.size)
    prove is_predicted(responder, odds, reply)
      and is_settled_or_kept(responses, split, reply, game, best, children)
  }
}

proof fn highest_is_a_limit(
  highest: Fraction,
  best: Fraction,
  explored: Fraction,
  pending: [Branch],
  game: Game,
) {
  require every odds: Odds { is_accounted_for(odds, game, explored, pending) }
  require explored.is_at_most(best), best.is_at_most(highest)
  require every branch in pending {
    branch.bound.value.is_at_most(highest)
      and stays_within(branch.bound.value, branch.responses, game)
  }

  claim every odds: Odds {
    if odds.shares.size == game.options.size { is_within(highest, odds, game) }
  } by {
    if pending.first_where(each => allows(each.responses, odds, game)) is some(branch) {
      higher_limit_holds(highest, branch.bound.value, branch.responses, game)
    }
  }
}

// Whether a program's value stands for this payoff.
spec fn is_value_of(value: Fraction, payoff: Fraction, game: Game) -> Bool {
  payoff.is_ratio(
    value.numerator.value(),
    value.denominator.value() * terms.precision * total_likelihood(game),
  )
}

// A value and its payoff are on the same side of what any odds bring.
proof fn value_compares_as_payoff(value: Fraction, payoff: Fraction, odds: Odds, game: Game) {
  require is_value_of(value, payoff, game)

  (brought, total) = (ordinary_worth(game.responders, odds), odds.total.value())

  claim if is_within(value, odds, game) {
    payoff.is_at_least(brought, total_likelihood(game) * total)
  }

  claim if value.is_ratio(terms.precision * brought, total) {
    outcome.is_payoff_of(payoff, odds, game)
  }
}

proof fn limit_gives_a_bound(limit: Fraction, bound: Fraction, narrowed: Game, game: Game) {
  require is_value_of(limit, bound, game)
  require every odds: Odds {
    if odds.shares.size == game.options.size {
      is_within(limit, odds, narrowed)
        and ordinary_worth(narrowed.responders, odds) == ordinary_worth(game.responders, odds)
    }
  }

  claim outcome.is_bound(bound, game)

  prove every odds: Odds {
    if odds.shares.size == game.options.size {
      bound.is_at_least(
        ordinary_worth(game.responders, odds),
        total_likelihood(game) * odds.total.value(),
      )
    }
  } by {
    value_compares_as_payoff(limit, bound, odds, game)
  }
}
