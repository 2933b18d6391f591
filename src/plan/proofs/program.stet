// Why a program bounds the safe payoff of its counts.
//
// Each piece of a responder's term is a ceiling on what its predicted response brings the leader,
// or what a predicted or close response brings. The counted response brings no more than any of
// those.

part of program

spec fn is_high_enough(term: [Linear], responder: Responder, odds: Odds, margin: Int) -> Bool {
  every piece in term {
    weight_of(responder) * at_worst(responder, odds, margin) <= odds.weighed(values(piece))
  }
}

// Whether a term is high enough wherever the responder may take this response.
spec fn caps_safe_payoff(term: [Linear], responder: Responder, response: Int) -> Bool {
  every odds: Odds {
    every margin: Int {
      every predicted in 0..responder.responses.size {
        if odds.shares.size == terms.option_count(responder)
            and is_predicted(responder, odds, predicted)
            and may_take(responder, odds, margin, response, predicted) {
          is_high_enough(term, responder, odds, margin)
        }
      }
    }
  }
}

spec fn follow_from_prediction(
  constraints: [Linear],
  responder: Responder,
  response: Int,
  steps: Int,
) -> Bool {
  option_count = terms.option_count(responder)
  (every constraint in constraints { constraint.size == option_count }) and every odds: Odds {
    if counts.are_counts(odds, option_count, steps) and is_predicted(responder, odds, response) {
      meets(odds, constraints)
    }
  }
}

proof fn ceilings_cover_all_counts(program: Program, request: Request) {
  responders = request.game.responders

  require program.terms.size == responders.size, program.constraints.size == 0
  require every at, responder in responders { terms.is_ceiling(program.terms[at], responder) }

  claim every odds: Odds {
    if request.allows(odds) { program.covers(odds, request) }
  }
}

// If the objective stays below one more grain than this, no counts are worth more than these
// grains.
proof fn limit_holds_for_counts(
  program: Program,
  objective: [read Term],
  limit: Int,
  grains: Int,
  request: Request,
) {
  size = request.grain.value()
  most = grains * size

  require program.fits(request), objective.size == program.terms.size
  require every at, term in program.terms { objective[at] == term }
  require spare.is_most(limit, objective, program.constraints, request)
  require limit < (most + size) * precision

  claim program.stays_within(most, request)

  prove every odds: Odds {
    if program.covers(odds, request) { request.safe_worth(odds) <= most }
  } by {
    prove every at, responder in request.game.responders {
      weight_of(responder) * at_worst(responder, odds, request.margins[at])
        <= term_value(objective[at], odds)
    }

    prove every end in 0..=objective.size {
      precision * safety.safe_worth_below(end, request.game, request.margins, odds)
        <= objective_value(objective[..end], odds)
    }

    grain.divides_safe_worth(size, request.game, request.margins, odds)
  }
}
