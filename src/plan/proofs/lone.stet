// Why a target is out of reach if its demands can't be met.
//
// With one responder, counts are worth no more than any response that it may take brings. So counts
// that reach the target meet every demand, and each minimum is only raised as far as all such
// counts go.

part of lone

// What a response adds to the counts' worth, if it's counted.
spec fn brings(odds: Odds, at: Size, response: Size, request: Request) -> Int {
  responder = request.game.responders.get(at) else return 0
  responder.likelihood * for_leader(responder, odds, response)
}

spec fn reaches(odds: Odds, target: Integer, at: Size, predicted: Size, request: Request) -> Bool {
  Fact.predicted(at, predicted).holds(odds, request) and request.safe_worth(odds) >= target.value()
}

// Whether none of a program's counts that lead to this prediction have a safe worth above `low` and
// at most `high`. If so, and `high` bounds some of them, so does `low`.
pub spec fn has_none_between(
  low: Int,
  high: Int,
  program: Program,
  at: Size,
  predicted: Size,
  request: Request,
) -> Bool {
  every odds: Odds {
    if program.covers(odds, request) and Fact.predicted(at, predicted).holds(odds, request) {
      not low < request.safe_worth(odds) <= high
    }
  }
}

spec fn Demand.fits(self, option_count: Int) -> Bool {
  @need.fits(option_count) and if @otherwise is some(need) { need.fits(option_count) }
}

spec fn Demand.is_met(self, odds: Odds, target: Integer) -> Bool {
  @need.is_met(odds, target) or (@otherwise is some(need) and need.is_met(odds, target))
}

spec fn all_fit(all: [Demand], request: Request) -> Bool {
  every demand in all { demand.fits(request.game.options.size) }
}

spec fn are_met(all: [Demand], odds: Odds, target: Integer) -> Bool {
  every demand in all { demand.is_met(odds, target) }
}

spec fn follow(
  all: [Demand],
  program: Program,
  at: Size,
  predicted: Size,
  request: Request,
) -> Bool {
  every odds: Odds {
    every target: Integer {
      if program.covers(odds, request) and reaches(odds, target, at, predicted, request) {
        are_met(all, odds, target)
      }
    }
  }
}

// Whether its minimums are no lower than the request's, and all counts that meet the demands fill
// it.
spec fn are_needed(allotment: Allotment, all: [Demand], target: Integer, request: Request) -> Bool {
  allotment.fits(request.game.options.size, request.steps)
    and (every option, minimum in request.allotment.minimums {
      minimum <= allotment.minimums[option]
    })
    and every odds: Odds {
      if request.allows(odds) and are_met(all, odds, target) { allotment.is_filled_by_counts(odds) }
    }
}

proof fn worth_is_capped(at: Size, predicted: Size, request: Request) {
  require Fact.predicted(at, predicted).fits(request), is_lone(at, request.game)
  claim every odds: Odds {
    if request.allows(odds) and Fact.predicted(at, predicted).holds(odds, request) {
      every response in 0..request.game.responders[at].responses.size {
        if response == predicted
            or not Fact.not_close(at, predicted, response).holds(odds, request) {
          request.safe_worth(odds) <= brings(odds, at, response, request)
        }
      }
    }
  } by {
    responder = request.game.responders[at]
    worth = responder.likelihood * at_worst(responder, odds, request.margins[at])
    prove every end in 0..=request.margins.size {
      safety.safe_worth_below(end, request.game, request.margins, odds)
        == if at < end { worth } else { 0 }
    }
  }
}
