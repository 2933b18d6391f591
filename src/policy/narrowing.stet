// Leaves out the responders and responses that can't affect the leader's payoff, before the search
// for a policy. They would loosen the ceilings, and each repeat of a response would have its whole
// branch searched again. A plan can't leave out a response, since any of them may be close.

part proofs/narrowing

import ../game { Game, Responder, Response }
import ../numbers/vectors { is_above_by, values }
import ../odds { Odds }
import ../outcome { ordinary_worth }
import ../reply { favored_among, from_reply, gives_way }

pub fn narrow(game: Game) -> Game {
  claim result.options == game.options
  claim every odds: Odds {
    if odds.shares.size == game.options.size {
      ordinary_worth(result.responders, odds) == ordinary_worth(game.responders, odds)
    }
  }

  likely = game.responders.filter(responder => responder.likelihood > 0)
  responders =
    likely.map(responder => Responder { ..responder, responses: contenders(responder.responses) })
  proof narrowing_keeps_worth(game, likely, responders)

  // A likely responder is kept, and so is a response of each.
  prove every responder in responders { responder.fits(game.options.size) }
  Game(game.options, responders) catch _ { never }
}

fn contenders(responses: [Response]) -> List<Response> {
  proved require are_of_one_size(responses)
  claim stand_in_for(result, responses)

  var kept = List<Response>()
  for at, response in responses {
    // Each response so far is outranked by one that's kept, which may be itself.
    invariant stand_in_for(kept, responses[..at])

    if is_displaced(response, kept) { continue }
    spec before = kept
    kept.retain(rival => not displaces(response, rival))

    // The newcomer only drops the rivals that it outranks.
    prove kept == before.filter(rival => not outranks(response, rival))
    kept.push(response)
    proof newcomer_stands_in(kept, before, responses, at)
  }

  kept
}

fn is_displaced(response: Response, rivals: [Response]) -> Bool {
  proved require every rival in rivals {
    rival.leader_payoffs.size == response.leader_payoffs.size
      and rival.responder_payoffs.size == response.responder_payoffs.size
  }

  claim if result {
    any rival in rivals { outranks(rival, response) }
  }

  for rival in rivals {
    if displaces(rival, response) { return true }
  }

  false
}

// Whether, under every option, `a` is better than `b` for the responder, or whether, under every
// option, it's at least as good for both sides.
fn displaces(a: Response, b: Response) -> Bool {
  proved require a.leader_payoffs.size == b.leader_payoffs.size
  proved require a.responder_payoffs.size == b.responder_payoffs.size
  claim result == outranks(a, b)

  all_pairs(a.responder_payoffs, b.responder_payoffs, (x, y) => x > y)
    or (all_pairs(a.responder_payoffs, b.responder_payoffs, (x, y) => x >= y)
      and all_pairs(a.leader_payoffs, b.leader_payoffs, (x, y) => x >= y))
}

fn all_pairs(a: [Int], b: [Int], holds: fn(Int, Int) -> Bool) -> Bool {
  proved require a.size == b.size

  for option, payoff in a {
    if not holds(payoff, b[option]) { return false }
  }

  true
}
