// Why what the search shows of worths is true of safe payoffs. All counts have the same total, so
// their worths are their safe payoffs times one positive number.

part of plan

spec fn stands_for(worth: Int, payoff: Fraction, request: Request) -> Bool {
  payoff.is_ratio(worth, total_likelihood(request.game) * request.steps)
}

proof fn worths_compare_as_payoffs(
  worth: Int,
  payoff: Fraction,
  other_worth: Int,
  other: Fraction,
  request: Request,
) {
  require stands_for(worth, payoff, request), stands_for(other_worth, other, request)
  claim payoff.is_at_most(other) == (worth <= other_worth)
  claim other.is_at_most(payoff) == (other_worth <= worth)

  scale = total_likelihood(request.game) * request.steps
  (bottom, other_bottom) = (payoff.denominator.value(), other.denominator.value())
  lead = payoff.numerator.value() * other_bottom - other.numerator.value() * bottom
  fraction.equal_ratios_have_one_sign(lead, bottom * other_bottom, worth - other_worth, scale)
}

proof fn no_counts_beat_bound(bound: Fraction, most: Int, request: Request) {
  require request.is_bound(most), stands_for(most, bound, request)
  claim every other: SafeOutcome {
    if other.is_right(request.game, request.margins)
        and other.odds.total.value() == request.steps
        and counts_meet(other.odds, request.allotment.minimums) {
      other.safe_payoff.is_at_most(bound)
    }
  } by {
    safety.safe_payoff_is_safe_worth(other, request.game, request.margins)
    prove request.allows(other.odds)
    worths_compare_as_payoffs(
      request.safe_worth(other.odds),
      other.safe_payoff,
      most,
      bound,
      request,
    )
  }
}

proof fn equal_odds_are_as_safe(assessed: SafeOutcome, whole: Odds, request: Request) {
  (game, margins, odds) = (request.game, request.margins, assessed.odds)

  require assessed.is_right(game, margins), odds.has_chances_of(whole), request.allows(whole)

  claim stands_for(request.safe_worth(whole), assessed.safe_payoff, request)

  safety.safe_payoff_is_safe_worth(assessed, game, margins)
  prove every end in 0..=margins.size {
    safety.safe_worth_below(end, game, margins, odds) * whole.total.value()
      == safety.safe_worth_below(end, game, margins, whole) * odds.total.value()
  } by {
    if end > 0 {
      risk.equal_odds_run_one_risk(game.responders[end - 1], odds, whole, margins[end - 1])
    }
  }

  prove request.safe_worth(odds) * request.steps == request.safe_worth(whole) * odds.total.value()
}
