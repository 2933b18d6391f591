// How one responder replies to announced odds.

import ./game { Responder }
import ./odds { Odds, certain_odds_weigh_one_payoff, equal_odds_weigh_alike }

// Responses are given by their positions in the responder's list.
pub data Reply {
  response: Size,
  // The other responses that are exactly as good for the responder, each once and in the order
  // that they're listed. None is better for the leader.
  tied_with: List<Size>,
}

// Whether the prediction counts on the responder's goodwill, since it has another reply as good.
pub fn Reply.is_tied(self) -> Bool {
  claim result == (@tied_with.size > 0)

  not @tied_with.is_empty()
}

// Returns the responder's best reply. A tie goes to the response that's best for the leader, and
// then to the first one listed.
pub fn predict(responder: Responder, odds: Odds) -> Reply {
  proved require responder.fits(odds.shares.size)
  claim result.is_right(responder, odds)

  own = responder.responses.map(response => odds.weigh(response.responder_payoffs))
  var best = 0
  for other in 1..own.size {
    // None of the responses so far would be chosen over `best`.
    invariant every earlier in 0..other { gives_way(responder, odds, earlier, best) }
    invariant every earlier in 0..best { not gives_way(responder, odds, best, earlier) }

    order = own[other].compare(own[best])
    if order > 0 or (order == 0 and is_better_for_leader(responder, odds, other, best)) {
      best = other
    }
  }

  var tied_with = List<Size>()
  for other in 0..own.size {
    if other != best and own[other].compare(own[best]) == 0 { tied_with.push(other) }
  }

  Reply { response: best, tied_with }
}

pub fn is_better_for_leader(responder: Responder, odds: Odds, response: Size, other: Size) -> Bool {
  proved require responder.fits(odds.shares.size)
  proved require response < responder.responses.size and other < responder.responses.size

  payoff = odds.weigh(responder.responses[response].leader_payoffs)
  payoff.compare(odds.weigh(responder.responses[other].leader_payoffs)) > 0
}

// Returns what the responder's reply brings the leader, if the leader always takes this option.
pub fn leader_payoff_under(responder: Responder, option: Size, option_count: Size) -> Int {
  proved require responder.fits(option_count) and option < option_count
  claim every odds: Odds {
    if odds.shares.size == option_count and odds.is_certain(option) {
      from_reply(responder, odds) == result * odds.total.value()
    }
  }

  payoffs = responder.responses[favored_under(responder, option, option_count)].leader_payoffs
  prove every odds: Odds {
    if odds.shares.size == option_count and odds.is_certain(option) {
      odds.weighed(payoffs) == payoffs[option] * odds.total.value()
    }
  } by {
    certain_odds_weigh_one_payoff(odds, option, payoffs)
  }

  payoffs[option]
}

// Returns the best reply that's best for the leader, if the leader always takes this option.
pub fn favored_under(responder: Responder, option: Size, option_count: Size) -> Size {
  proved require responder.fits(option_count) and option < option_count
  claim result < responder.responses.size
  claim every odds: Odds {
    if odds.shares.size == option_count and odds.is_certain(option) {
      is_favored(responder, odds, result)
    }
  }

  responses = responder.responses
  best = responses.find_max_by(
    each => (each.responder_payoffs[option], each.leader_payoffs[option])
  ) else never
  prove every odds: Odds {
    if odds.shares.size == option_count and odds.is_certain(option) {
      is_favored(responder, odds, best)
    }
  } by {
    // Each rival is weighed at that one option, which is where the loop compared them.
    prove every other, response in responses { gives_way(responder, odds, other, best) } by {
      certain_odds_weigh_one_payoff(odds, option, response.leader_payoffs)
    }
  }

  best
}

// Whether this is a best reply, with ties settled in the leader's favor and then by the order of
// the responses, and with each of them flagged once.
pub spec fn Reply.is_right(self, responder: Responder, odds: Odds) -> Bool {
  count = responder.responses.size
  is_predicted(responder, odds, @response)
    and (every other in @tied_with { other < count })
    and (every at in 1..@tied_with.size { @tied_with[at - 1] < @tied_with[at] })
    and every other in 0..count {
      @tied_with.has(other)
        == (other != @response
          and for_responder(responder, odds, other) == for_responder(responder, odds, @response))
    }
}

// Whether a response is favored, and none that's listed before it is.
pub spec fn is_predicted(responder: Responder, odds: Odds, response: Int) -> Bool {
  is_favored(responder, odds, response)
    and every earlier in 0..response { not gives_way(responder, odds, response, earlier) }
}

// Whether a response is a best reply, and no other best reply is better for the leader.
pub spec fn is_favored(responder: Responder, odds: Odds, response: Int) -> Bool {
  0 <= response < responder.responses.size
    and every other in 0..responder.responses.size { gives_way(responder, odds, other, response) }
}

// Whether `other` is worse than `chosen` for the responder, or equal and no better for the leader.
pub spec fn gives_way(responder: Responder, odds: Odds, other: Int, chosen: Int) -> Bool {
  margin = for_responder(responder, odds, chosen) - for_responder(responder, odds, other)
  margin > 0
    or (margin == 0 and for_leader(responder, odds, other) <= for_leader(responder, odds, chosen))
}

// What a response is expected to bring the responder, times the odds' total.
pub spec fn for_responder(responder: Responder, odds: Odds, response: Int) -> Int {
  if responder.responses.get(response) is some(it) { odds.weighed(it.responder_payoffs) } else { 0 }
}

// What a response is expected to bring the leader, times the odds' total.
pub spec fn for_leader(responder: Responder, odds: Odds, response: Int) -> Int {
  if responder.responses.get(response) is some(it) { odds.weighed(it.leader_payoffs) } else { 0 }
}

// What the responder's reply is expected to bring the leader, times the odds' total.
pub spec fn from_reply(responder: Responder, odds: Odds) -> Int {
  opaque

  claim every response in 0..responder.responses.size {
    if is_favored(responder, odds, response) { result == for_leader(responder, odds, response) }
  }

  for_leader(responder, odds, favored_among(responder, odds, responder.responses.size))
}

// The reply that the responder would make if it only had its first `count` responses.
pub spec fn favored_among(responder: Responder, odds: Odds, count: Int) -> Int {
  claim count <= 0 or 0 <= result < count
  claim every other in 0..count { gives_way(responder, odds, other, result) }
  claim every earlier in 0..result { not gives_way(responder, odds, result, earlier) }

  if count <= 1 { return 0 }
  best = favored_among(responder, odds, count - 1)
  if gives_way(responder, odds, count - 1, best) { best } else { count - 1 }
}

// A response that's favored at some odds is favored at any with the same chances.
pub proof fn equal_odds_get_one_reply(responder: Responder, a: Odds, b: Odds) {
  require a.has_chances_of(b), responder.fits(a.shares.size)
  claim from_reply(responder, a) * b.total.value() == from_reply(responder, b) * a.total.value()

  best = favored_among(responder, a, responder.responses.size)
  equal_odds_weigh_alike(a, b, responder.responses[best].responder_payoffs)
  equal_odds_weigh_alike(a, b, responder.responses[best].leader_payoffs)
  prove every other, response in responder.responses { gives_way(responder, b, other, best) } by {
    equal_odds_weigh_alike(a, b, response.responder_payoffs)
    equal_odds_weigh_alike(a, b, response.leader_payoffs)
    prove gives_way(responder, a, other, best)
  }
}
