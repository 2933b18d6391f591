// Why a responder's worst case depends only on the chances, and on one payoff of each response if
// an option is certain.

part of risk

// The response that would be counted if only the first `count` could be close.
spec fn worst_among(
  responder: Responder,
  odds: Odds,
  margin: Int,
  predicted: Int,
  count: Int,
) -> Int {
  claim result == predicted
    or (0 <= result < count and is_within_margin(responder, odds, margin, result, predicted))
  claim for_leader(responder, odds, result) <= for_leader(responder, odds, predicted)
  claim every other in 0..count {
    if is_within_margin(responder, odds, margin, other, predicted) {
      for_leader(responder, odds, result) <= for_leader(responder, odds, other)
    }
  }

  if count <= 0 { return predicted }
  worst = worst_among(responder, odds, margin, predicted, count - 1)
  is_worse = for_leader(responder, odds, count - 1) < for_leader(responder, odds, worst)
  if is_worse and is_within_margin(responder, odds, margin, count - 1, predicted) {
    count - 1
  } else {
    worst
  }
}

// Whether, under one option, `counted` is the worst for the leader of the predicted response and
// those before `end` that bring the responder more than the cutoff.
spec fn is_worst_under(
  responder: Responder,
  option: Int,
  cutoff: Int,
  counted: Int,
  predicted: Int,
  end: Int,
) -> Bool {
  least = leaders_under(responder, option, counted)
  0 <= counted < responder.responses.size
    and (counted == predicted or own_under(responder, option, counted) > cutoff)
    and least <= leaders_under(responder, option, predicted)
    and every other in 0..end {
      if own_under(responder, option, other) > cutoff {
        least <= leaders_under(responder, option, other)
      }
    }
}

spec fn own_under(responder: Responder, option: Int, response: Int) -> Int {
  if responder.responses.get(response) is some(it) {
    it.responder_payoffs.get(option) else 0
  } else {
    0
  }
}

spec fn leaders_under(responder: Responder, option: Int, response: Int) -> Int {
  if responder.responses.get(response) is some(it) {
    it.leader_payoffs.get(option) else 0
  } else {
    0
  }
}

proof fn worst_under_option_is_counted(
  responder: Responder,
  margin: Int,
  option: Int,
  option_count: Int,
  counted: Int,
  predicted: Int,
) {
  count = responder.responses.size
  cutoff = own_under(responder, option, predicted) - margin

  require responder.fits(option_count)
  require is_worst_under(responder, option, cutoff, counted, predicted, count)

  claim every odds: Odds {
    if odds.shares.size == option_count
        and odds.is_certain(option)
        and is_favored(responder, odds, predicted) {
      at_worst(responder, odds, margin)
        == leaders_under(responder, option, counted) * odds.total.value()
    }
  } by {
    total = odds.total.value()
    prove every other in 0..count {
      for_responder(responder, odds, other) == own_under(responder, option, other) * total
        and for_leader(responder, odds, other) == leaders_under(responder, option, other) * total
    } by {
      certain_odds_weigh_one_payoff(odds, option, responder.responses[other].responder_payoffs)
    }

    prove is_least(for_leader(responder, odds, counted), responder, odds, margin, predicted)
  }
}

pub proof fn equal_odds_run_one_risk(responder: Responder, a: Odds, b: Odds, margin: Int) {
  require a.has_chances_of(b), responder.fits(a.shares.size)
  claim at_worst(responder, a, margin) * b.total.value()
    == at_worst(responder, b, margin) * a.total.value()

  count = responder.responses.size
  best = favored_among(responder, a, count)
  prove every other in 0..count {
    gives_way(responder, b, other, best)
      and may_take(responder, a, margin, other, best) == may_take(responder, b, margin, other, best)
  } by {
    equal_odds_rank_alike(responder, a, b, margin, other, best)
  }

  worst = worst_among(responder, a, margin, best, count)
  prove every other in 0..count {
    if may_take(responder, b, margin, other, best) {
      for_leader(responder, b, worst) <= for_leader(responder, b, other)
    }
  } by {
    equal_odds_rank_alike(responder, a, b, margin, worst, other)
  }

  prove at_worst(responder, b, margin) == for_leader(responder, b, worst)
  equal_odds_weigh_alike(a, b, responder.responses[worst].leader_payoffs)
}

proof fn equal_odds_rank_alike(
  responder: Responder,
  a: Odds,
  b: Odds,
  margin: Int,
  x: Int,
  y: Int,
) {
  require a.has_chances_of(b), responder.fits(a.shares.size)
  require 0 <= x < responder.responses.size, 0 <= y < responder.responses.size
  claim (for_leader(responder, a, x) <= for_leader(responder, a, y))
    == (for_leader(responder, b, x) <= for_leader(responder, b, y))
  claim gives_way(responder, a, x, y) == gives_way(responder, b, x, y)
  claim is_within_margin(responder, a, margin, x, y) == is_within_margin(responder, b, margin, x, y)

  equal_odds_weigh_alike(a, b, responder.responses[x].responder_payoffs)
  (ours, theirs) = (a.total.value(), b.total.value())
  our_lead = for_responder(responder, a, y) - for_responder(responder, a, x)
  their_lead = for_responder(responder, b, y) - for_responder(responder, b, x)
  fraction.equal_ratios_have_one_sign(our_lead, ours, their_lead, theirs)
  fraction.equal_ratios_have_one_sign(
    our_lead - margin * ours,
    ours,
    their_lead - margin * theirs,
    theirs,
  )
  fraction.equal_ratios_have_one_sign(
    for_leader(responder, a, y) - for_leader(responder, a, x),
    ours,
    for_leader(responder, b, y) - for_leader(responder, b, x),
    theirs,
  )
}

pub proof fn counted_is_worst(
  risk: Risk,
  responder: Responder,
  odds: Odds,
  margin: Int,
  predicted: Int,
) {
  require is_favored(responder, odds, predicted), risk.is_right(responder, odds, margin, predicted)
  claim for_leader(responder, odds, risk.counted) == at_worst(responder, odds, margin)
}
