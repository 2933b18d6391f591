// What announcing some odds leads to, if each responder may take any response that's close to its
// predicted one.

import big { Integer }
import ../game { Game }
import ../numbers/fraction { Fraction }
import ../odds { Odds }
import ../outcome { Outcome }
import ../reply { Reply, for_leader }
import ../worth { as_payoff, total_likelihood }
import ./risk { Risk, at_worst }

pub data SafeOutcome {
  odds: Odds,
  // One for each of the game's responders, in the same order.
  replies: List<Reply>,
  // What the leader can expect if each responder takes its predicted response.
  payoff: Fraction,
  // One for each responder.
  risks: List<Risk>,
  // What the leader can expect if each responder takes its counted response.
  safe_payoff: Fraction,
}

pub fn assess(game: Game, odds: Odds, margins: [Int]) -> SafeOutcome {
  proved require odds.shares.size == game.options.size and margins.size == game.responders.size
  claim identical(result.odds, odds) and result.is_right(game, margins)

  Outcome { replies, payoff, .. } = outcome.assess(game, odds)
  risks = List.filled_by(
    margins.size,
    kind => risk.assess(game.responders[kind], odds, margins[kind], replies[kind].response),
  )

  var sum = Integer.from_int(0)
  for kind, responder in game.responders {
    invariant sum.value() == brought_by(risks.map(each => each.counted), game, odds, kind)

    counted = responder.responses[risks[kind].counted]
    sum = sum.add(odds.weigh(counted.leader_payoffs).mul_int(responder.likelihood))
  }

  SafeOutcome { odds, replies, payoff, risks, safe_payoff: as_payoff(sum, odds.total, game) }
}

// Returns the safe payoff of always taking one option. That's the one that `assess` would give, but
// without weighing all the other options.
pub fn fixed_safe_payoff(game: Game, margins: [Int], option: Size) -> Fraction {
  proved require option < game.options.size and margins.size == game.responders.size
  claim is_fixed_safe_payoff(result, game, margins, option)
  claim every odds: Odds {
    if odds.shares.size == game.options.size and odds.is_certain(option) {
      result.is_ratio(safe_worth(game, margins, odds), total_likelihood(game) * odds.total.value())
    }
  }

  var sum = Integer.from_int(0)
  for kind, responder in game.responders {
    invariant every odds: Odds {
      if odds.shares.size == game.options.size and odds.is_certain(option) {
        safe_worth_below(kind, game, margins, odds) == sum.value() * odds.total.value()
      }
    }

    payoff = risk.safe_payoff_under(responder, margins[kind], option, game.options.size)
    sum = sum.add(Integer.from_int(payoff).mul_int(responder.likelihood))
  }

  fixed = as_payoff(sum, Integer.from_int(1), game)
  prove every always: SafeOutcome {
    if always.is_right(game, margins) and always.odds.is_certain(option) {
      always.safe_payoff == fixed
    }
  } by {
    safe_payoff_is_safe_worth(always, game, margins)
    total = always.odds.total.value()
    fraction.scaled_ratio_is_equal(
      always.safe_payoff,
      fixed,
      sum.value(),
      total_likelihood(game),
      total,
    )
    fraction.equals_by_value(always.safe_payoff, fixed)
  }

  fixed
}

// Whether the replies and risks are right for the odds, and each payoff is exactly what its
// responses bring.
pub spec fn SafeOutcome.is_right(self, game: Game, margins: [Int]) -> Bool {
  Outcome { odds: @odds, replies: @replies, payoff: @payoff }.is_right(game)
    and @risks.size == @replies.size == margins.size == game.responders.size
    and (every kind, responder in game.responders {
      @risks[kind].is_right(responder, @odds, margins[kind], @replies[kind].response)
    })
    and @safe_payoff.is_ratio(
      brought_by(@risks.map(each => each.counted), game, @odds, margins.size),
      total_likelihood(game) * @odds.total.value(),
    )
}

// Whether the leader gets at least the safe payoff, whichever of its predicted and close responses
// each responder takes.
pub spec fn SafeOutcome.is_safe(self, game: Game) -> Bool {
  every taken: List<Size> {
    if @allows(taken) {
      @safe_payoff.numerator.value() * (total_likelihood(game) * @odds.total.value())
        <= brought_by(taken, game, @odds, taken.size) * @safe_payoff.denominator.value()
    }
  }
}

pub spec fn SafeOutcome.is_right_and_safe(self, game: Game, margins: [Int]) -> Bool {
  @is_right(game, margins) and @is_safe(game)
}

spec fn SafeOutcome.allows(self, taken: [Size]) -> Bool {
  taken.size == @replies.size == @risks.size and every kind, response in taken {
    response == @replies[kind].response or @risks[kind].close.has(response)
  }
}

// What the responders before `end` bring the leader if they take these responses, as a worth.
spec fn brought_by(taken: [Size], game: Game, odds: Odds, end: Int) -> Int {
  if not 0 < end <= min(game.responders.size, taken.size) { return 0 }
  last = game.responders[end - 1]
  brought_by(taken, game, odds, end - 1) + last.likelihood * for_leader(last, odds, taken[end - 1])
}

// The safe payoff of some odds, as a worth.
pub spec fn safe_worth(game: Game, margins: [Int], odds: Odds) -> Int {
  safe_worth_below(margins.size, game, margins, odds)
}

// The same, over the responders before `end`.
pub spec fn safe_worth_below(end: Int, game: Game, margins: [Int], odds: Odds) -> Int {
  if not 0 < end <= min(game.responders.size, margins.size) { return 0 }
  last = game.responders[end - 1]
  safe_worth_below(end - 1, game, margins, odds)
    + last.likelihood * at_worst(last, odds, margins[end - 1])
}

// Whether this is `==` to the safe payoff of any odds that make the option certain.
pub spec fn is_fixed_safe_payoff(fixed: Fraction, game: Game, margins: [Int], option: Int) -> Bool {
  every always: SafeOutcome {
    if always.is_right(game, margins) and always.odds.is_certain(option) {
      always.safe_payoff == fixed
    }
  }
}

pub proof fn safe_payoff_is_safe_worth(found: SafeOutcome, game: Game, margins: [Int]) {
  require found.is_right(game, margins)
  claim found.safe_payoff.is_ratio(
    safe_worth(game, margins, found.odds),
    total_likelihood(game) * found.odds.total.value(),
  )

  counted = found.risks.map(each => each.counted)
  prove every kind, responder in game.responders {
    for_leader(responder, found.odds, counted[kind])
      == at_worst(responder, found.odds, margins[kind])
  } by {
    predicted = found.replies[kind].response
    risk.counted_is_worst(found.risks[kind], responder, found.odds, margins[kind], predicted)
  }

  prove every end in 0..=margins.size {
    brought_by(counted, game, found.odds, end) == safe_worth_below(end, game, margins, found.odds)
  }
}

pub proof fn right_outcome_is_safe(found: SafeOutcome, game: Game, margins: [Int]) {
  require found.is_right(game, margins)
  claim found.is_safe(game)

  safe_payoff_is_safe_worth(found, game, margins)
  (odds, scale) = (found.odds, found.safe_payoff.denominator.value())
  prove every taken: List<Size> {
    if found.allows(taken) {
      safe_worth(game, margins, odds) * scale <= brought_by(taken, game, odds, taken.size) * scale
    }
  } by {
    prove every kind, responder in game.responders {
      responder.likelihood * at_worst(responder, odds, margins[kind])
        <= responder.likelihood * for_leader(responder, odds, taken[kind])
    } by {
      predicted = found.replies[kind].response
      risk.counted_is_worst(found.risks[kind], responder, odds, margins[kind], predicted)
      prove at_worst(responder, odds, margins[kind]) <= for_leader(responder, odds, taken[kind])
    }
  }
}
