// Why leaving out responses and responders changes nothing for the leader.

part of narrowing

spec fn are_of_one_size(responses: [Response]) -> Bool {
  every response in responses {
    response.leader_payoffs.size
      == response.responder_payoffs.size
      == responses[0].leader_payoffs.size
  }
}

spec fn outranks(a: Response, b: Response) -> Bool {
  is_above_by(a.responder_payoffs, b.responder_payoffs, 1)
    or (is_above_by(a.responder_payoffs, b.responder_payoffs, 0)
      and is_above_by(a.leader_payoffs, b.leader_payoffs, 0))
}

// Whether `kept` are some of the responses, and one of them outranks each response.
spec fn stand_in_for(kept: [Response], responses: [Response]) -> Bool {
  (every each in kept { responses.has(each) }) and every response in responses {
    any each in kept { outranks(each, response) }
  }
}

// Whatever a dropped response outranked, the one that displaced it outranks too.
proof fn newcomer_stands_in(kept: [Response], before: [Response], responses: [Response], at: Int) {
  require 0 <= at < responses.size, stand_in_for(before, responses[..at])

  newcomer = responses[at]

  require kept == before.filter(rival => not outranks(newcomer, rival)) + [newcomer]

  claim stand_in_for(kept, responses[..at + 1])
}

// At any odds, the responder likes `a` better, or both sides like it at least as much.
proof fn outranking_holds_at(odds: Odds, a: Response, b: Response) {
  require outranks(a, b), are_of_one_size([a, b]), odds.shares.size == a.leader_payoffs.size

  margin = odds.weighed(a.responder_payoffs) - odds.weighed(b.responder_payoffs)
  claim margin > 0
    or (margin == 0 and odds.weighed(a.leader_payoffs) >= odds.weighed(b.leader_payoffs))

  if is_above_by(a.responder_payoffs, b.responder_payoffs, 1) {
    margin_is_weighed(odds, a.responder_payoffs, b.responder_payoffs, 1)
  } else {
    // It's no worse for the responder.
    margin_is_weighed(odds, a.responder_payoffs, b.responder_payoffs, 0)

    // Nor is it for the leader.
    margin_is_weighed(odds, a.leader_payoffs, b.leader_payoffs, 0)
  }
}

proof fn margin_is_weighed(odds: Odds, a: [Int], b: [Int], margin: Int) {
  require is_above_by(a, b, margin), odds.shares.size == a.size
  claim odds.weighed(a) >= odds.weighed(b) + margin * odds.total.value()

  shares = values(odds.shares)
  prove every end in 0..=a.size {
    vectors.dot_below(end, a, shares)
      >= vectors.dot_below(end, b, shares) + margin * shares[..end].sum()
  }
}

proof fn narrowing_keeps_reply(odds: Odds, narrowed: Responder, whole: Responder) {
  require whole.fits(odds.shares.size), stand_in_for(narrowed.responses, whole.responses)
  claim from_reply(narrowed, odds) == from_reply(whole, odds)

  best = favored_among(whole, odds, whole.responses.size)
  if narrowed.responses.find_where(each => outranks(each, whole.responses[best])) is some(kept) {
    outranking_holds_at(odds, narrowed.responses[kept], whole.responses[best])
    prove every other, response in narrowed.responses {
      gives_way(narrowed, odds, other, kept)
    } by {
      if whole.responses.find(response) is some(at) { prove gives_way(whole, odds, at, best) }
    }

    if whole.responses.find(narrowed.responses[kept]) is some(at) {
      prove gives_way(whole, odds, at, best)
    }
  }
}

proof fn narrowing_keeps_worth(game: Game, likely: [Responder], narrowed: [Responder]) {
  require likely == game.responders.filter(responder => responder.likelihood > 0)
  require narrowed.size == likely.size
  require every at, whole in likely {
    narrowed[at].likelihood == whole.likelihood
      and stand_in_for(narrowed[at].responses, whole.responses)
  }

  claim every odds: Odds {
    if odds.shares.size == game.options.size {
      ordinary_worth(narrowed, odds) == ordinary_worth(game.responders, odds)
    }
  } by {
    prove every at, whole in likely {
      from_reply(narrowed[at], odds) == from_reply(whole, odds)
    } by {
      narrowing_keeps_reply(odds, narrowed[at], whole)
    }

    prove ordinary_worth(likely, odds) == ordinary_worth(game.responders, odds)
  }
}
