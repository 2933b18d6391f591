// Why no counts beat the ones that the search returns.
//
// All along, any counts are either no better than the best so far, or all the facts of a pending
// branch are true of them. So none beat the highest of the best so far and the pending branches'
// bounds, and when none is pending, the best so far are the best.

part of planner

spec fn stay_within(facts: [Fact], most: Int, request: Request) -> Bool {
  every odds: Odds {
    if all_hold(facts, odds, request) { request.safe_worth(odds) <= most }
  }
}

spec fn Branch.is_bounded(self, request: Request) -> Bool {
  (every fact in @facts { fact.fits(request) })
    and @solution.odds.shares.size == request.game.options.size
    and stay_within(@facts, @solution.bound.value(), request)
}

spec fn is_accounted_for(odds: Odds, request: Request, best: Int, pending: [Branch]) -> Bool {
  request.safe_worth(odds) <= best
    or any branch in pending { all_hold(branch.facts, odds, request) }
}

// Whether the child for this case has been dealt with.
spec fn is_settled_or_kept(
  facts: [Fact],
  case: Fact,
  request: Request,
  best: Int,
  children: [Branch],
) -> Bool {
  every odds: Odds {
    if all_hold(facts, odds, request) and case.holds(odds, request) {
      is_accounted_for(odds, request, best, children)
    }
  }
}

spec fn Search.follows(self, earlier: Search) -> Bool {
  identical(@request, earlier.request)
    and @work.limit == earlier.work.limit
    and @best.keeps_or_beats(earlier.best)
}

proof fn only_counts_are_best(only: Odds, request: Request) {
  require request.allotment.spare == 0, request.allows(only)
  claim request.is_bound(request.safe_worth(only))

  prove every odds: Odds {
    if request.allows(odds) { request.safe_worth(odds) <= request.safe_worth(only) }
  } by {
    allotment.no_spare_leaves_one_choice(request.allotment, odds, request.steps)
    prove every option, share in odds.shares { share == only.shares[option] } by {
      share.equals_by_value(only.shares[option])
    }

    odds.total.equals_by_value(only.total)
  }
}
