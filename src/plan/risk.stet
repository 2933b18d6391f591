// What one responder might do in place of its predicted response, if its payoffs are only known to
// within a margin.

part proofs/risk

import ../game { Responder }
import ../numbers/fraction
import ../odds { Odds, certain_odds_weigh_one_payoff, equal_odds_weigh_alike }
import ../reply { favored_among, for_leader, for_responder, gives_way, is_favored }

// Responses are given by their positions in the responder's list.
pub data Risk {
  // The other responses that trail the predicted one by less than the margin, in the order that
  // they're listed.
  close: List<Size>,
  // Whichever of those and the predicted one is worst for the leader.
  counted: Size,
}

// Returns the responses that are close to the predicted one. Among those that are equally bad for
// the leader, the predicted one is counted, and else the first listed.
pub fn assess(responder: Responder, odds: Odds, margin: Int, predicted: Size) -> Risk {
  proved require responder.fits(odds.shares.size) and predicted < responder.responses.size
  claim result.is_right(responder, odds, margin, predicted)

  cutoff =
    odds.weigh(responder.responses[predicted].responder_payoffs).sub(odds.total.mul_int(margin))
  var close = List<Size>()
  for other, response in responder.responses {
    invariant are_close(close, responder, odds, margin, predicted, other)

    if other != predicted and odds.weigh(response.responder_payoffs).compare(cutoff) > 0 {
      close.push(other)
    }
  }

  var counted = predicted
  for at, other in close {
    invariant counted < responder.responses.size
    invariant is_worst(responder, odds, counted, predicted, close[..at])

    if reply.is_better_for_leader(responder, odds, counted, other) { counted = other }
  }

  Risk { close, counted }
}

// Returns what the counted response brings the leader, if the leader always takes this option.
pub fn safe_payoff_under(
  responder: Responder,
  margin: Int,
  option: Size,
  option_count: Size,
) -> Int {
  proved require responder.fits(option_count) and option < option_count
  claim every odds: Odds {
    if odds.shares.size == option_count and odds.is_certain(option) {
      at_worst(responder, odds, margin) == result * odds.total.value()
    }
  }

  responses = responder.responses
  predicted = reply.favored_under(responder, option, option_count)
  cutoff = i128(responses[predicted].responder_payoffs[option]) - margin
  var counted = predicted
  for other, response in responses {
    if response.responder_payoffs[option] > cutoff
        and response.leader_payoffs[option] < responses[counted].leader_payoffs[option] {
      counted = other
    }
  }

  proof worst_under_option_is_counted(responder, margin, option, option_count, counted, predicted)
  responses[counted].leader_payoffs[option]
}

// Whether this names just the close responses, each once and in order, and counts the right one.
pub spec fn Risk.is_right(
  self,
  responder: Responder,
  odds: Odds,
  margin: Int,
  predicted: Int,
) -> Bool {
  count = responder.responses.size
  @counted < count
    and are_close(@close, responder, odds, margin, predicted, count)
    and is_worst(responder, odds, @counted, predicted, @close)
}

// Whether these are just the close responses before `end`, in order.
spec fn are_close(
  close: [Size],
  responder: Responder,
  odds: Odds,
  margin: Int,
  predicted: Int,
  end: Int,
) -> Bool {
  (every other in close { other < end })
    and (every at, other in close {
      every earlier in 0..at { close[earlier] < other }
    })
    and every other in 0..end {
      close.has(other)
        == (other != predicted and is_within_margin(responder, odds, margin, other, predicted))
    }
}

// Whether none of these is worse for the leader than `counted`, and it comes first among its
// equals.
spec fn is_worst(
  responder: Responder,
  odds: Odds,
  counted: Int,
  predicted: Int,
  close: [Size],
) -> Bool {
  least = for_leader(responder, odds, counted)
  (every other in close { least <= for_leader(responder, odds, other) })
    and (counted == predicted
      or ((any other in close { other == counted })
        and least < for_leader(responder, odds, predicted)
        and every other in close {
          if other < counted { least < for_leader(responder, odds, other) }
        }))
}

// Whether `other` trails `predicted`, for the responder, by less than the margin.
pub spec fn is_within_margin(
  responder: Responder,
  odds: Odds,
  margin: Int,
  other: Int,
  predicted: Int,
) -> Bool {
  for_responder(responder, odds, predicted) - for_responder(responder, odds, other)
    < margin * odds.total.value()
}

// Whether a response is the predicted one or a close one.
pub spec fn may_take(
  responder: Responder,
  odds: Odds,
  margin: Int,
  response: Int,
  predicted: Int,
) -> Bool {
  0 <= response < responder.responses.size
    and (response == predicted or is_within_margin(responder, odds, margin, response, predicted))
}

// Whether this is the least that the predicted response or a close one brings the leader.
pub spec fn is_least(
  least: Int,
  responder: Responder,
  odds: Odds,
  margin: Int,
  predicted: Int,
) -> Bool {
  (every response in 0..responder.responses.size {
    if may_take(responder, odds, margin, response, predicted) {
      least <= for_leader(responder, odds, response)
    }
  })
    and any response in 0..responder.responses.size {
      may_take(responder, odds, margin, response, predicted)
        and least == for_leader(responder, odds, response)
    }
}

// What the counted response is expected to bring the leader, times the odds' total.
pub spec fn at_worst(responder: Responder, odds: Odds, margin: Int) -> Int {
  opaque

  claim every predicted in 0..responder.responses.size {
    if is_favored(responder, odds, predicted) {
      is_least(result, responder, odds, margin, predicted)
    }
  }

  count = responder.responses.size
  predicted = favored_among(responder, odds, count)
  for_leader(responder, odds, worst_among(responder, odds, margin, predicted, count))
}
