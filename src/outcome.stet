// What announcing some odds leads to.

import big { Integer }
import ./game { Game, Responder }
import ./numbers/fraction { Fraction }
import ./odds { Odds }
import ./reply { Reply }
import ./worth { as_payoff, total_likelihood }

pub data Outcome {
  odds: Odds,
  // One for each of the game's responders, in the same order.
  replies: List<Reply>,
  // What the leader can expect, over its own odds and the responders' likelihoods.
  payoff: Fraction,
}

// Returns what happens if the leader announces these odds, which needn't be the best ones.
pub fn assess(game: Game, odds: Odds) -> Outcome {
  require odds.shares.size == game.options.size
  claim identical(result.odds, odds) and result.is_right(game)

  replies = game.responders.map(responder => reply.predict(responder, odds))
  var sum = Integer.from_int(0)
  for kind, responder in game.responders {
    invariant sum.value() == weighed_payoff(game, odds, replies, kind)

    response = responder.responses[replies[kind].response]
    sum = sum.add(odds.weigh(response.leader_payoffs).mul_int(responder.likelihood))
  }

  Outcome { odds, replies, payoff: as_payoff(sum, odds.total, game) }
}

// Returns what always taking one option brings. That's the payoff that `assess` would give, but
// without weighing all the other options.
pub fn fixed_payoff(game: Game, option: Size) -> Fraction {
  proved require option < game.options.size
  claim is_fixed_payoff(result, game, option)

  var sum = Integer.from_int(0)
  for kind, responder in game.responders {
    invariant every odds: Odds {
      if odds.shares.size == game.options.size and odds.is_certain(option) {
        ordinary_worth(game.responders[..kind], odds) == sum.value() * odds.total.value()
      }
    }

    payoff = reply.leader_payoff_under(responder, option, game.options.size)
    sum = sum.add(Integer.from_int(payoff).mul_int(responder.likelihood))
  }

  fixed = as_payoff(sum, Integer.from_int(1), game)
  prove every outcome: Outcome {
    if outcome.is_right(game) and outcome.odds.is_certain(option) { outcome.payoff == fixed }
  } by {
    payoff_is_worth(outcome, game)
    fraction.scaled_ratio_is_equal(
      outcome.payoff,
      fixed,
      sum.value(),
      total_likelihood(game),
      outcome.odds.total.value(),
    )
    fraction.equals_by_value(outcome.payoff, fixed)
  }

  fixed
}

// Whether this is `==` to the payoff of any odds that make the option certain.
pub spec fn is_fixed_payoff(fixed: Fraction, game: Game, option: Int) -> Bool {
  every outcome: Outcome {
    if outcome.is_right(game) and outcome.odds.is_certain(option) { outcome.payoff == fixed }
  }
}

// Whether each reply is right for the odds, and the payoff is exactly what those replies bring.
pub spec fn Outcome.is_right(self, game: Game) -> Bool {
  @odds.shares.size == game.options.size
    and @replies.size == game.responders.size
    and (every kind, responder in game.responders { @replies[kind].is_right(responder, @odds) })
    and @payoff.is_ratio(
      weighed_payoff(game, @odds, @replies, @replies.size),
      total_likelihood(game) * @odds.total.value(),
    )
}

// What the first `count` responders bring the leader with these replies, as a worth.
spec fn weighed_payoff(game: Game, odds: Odds, replies: [Reply], count: Int) -> Int {
  if not 0 < count <= min(game.responders.size, replies.size) { return 0 }
  last = game.responders[count - 1]
  weighed_payoff(game, odds, replies, count - 1)
    + last.likelihood * reply.for_leader(last, odds, replies[count - 1].response)
}

// The payoff of some odds, as a worth.
pub spec fn ordinary_worth(responders: [Responder], odds: Odds) -> Int {
  responders.sum(responder => responder.likelihood * reply.from_reply(responder, odds))
}

// Whether this is exactly what the odds bring the leader.
pub spec fn is_payoff_of(payoff: Fraction, odds: Odds, game: Game) -> Bool {
  payoff.is_ratio(
    ordinary_worth(game.responders, odds),
    total_likelihood(game) * odds.total.value(),
  )
}

// Whether no odds bring the leader more than this.
pub spec fn is_bound(bound: Fraction, game: Game) -> Bool {
  every odds: Odds {
    if odds.shares.size == game.options.size {
      bound.is_at_least(
        ordinary_worth(game.responders, odds),
        total_likelihood(game) * odds.total.value(),
      )
    }
  }
}

pub proof fn no_outcome_beats_bound(bound: Fraction, game: Game) {
  require is_bound(bound, game)
  claim every other: Outcome {
    if other.is_right(game) { other.payoff.is_at_most(bound) }
  } by {
    payoff_is_worth(other, game)
    fraction.ratios_are_ordered(
      other.payoff.numerator.value(),
      other.payoff.denominator.value(),
      ordinary_worth(game.responders, other.odds),
      total_likelihood(game) * other.odds.total.value(),
      bound.numerator.value(),
      bound.denominator.value(),
    )
  }
}

pub proof fn odds_have_one_payoff(payoff: Fraction, outcome: Outcome, game: Game) {
  require outcome.is_right(game), is_payoff_of(payoff, outcome.odds, game)
  claim payoff == outcome.payoff

  payoff_is_worth(outcome, game)
  (top, bottom) = (
    ordinary_worth(game.responders, outcome.odds),
    total_likelihood(game) * outcome.odds.total.value(),
  )
  fraction.scaled_ratio_is_equal(payoff, outcome.payoff, top, bottom, 1)
  fraction.equals_by_value(payoff, outcome.payoff)
}

pub proof fn equal_odds_are_worth_the_same(a: Odds, b: Odds, game: Game) {
  require a.has_chances_of(b), a.shares.size == game.options.size
  claim ordinary_worth(game.responders, a) * b.total.value()
    == ordinary_worth(game.responders, b) * a.total.value()

  prove every end in 0..=game.responders.size {
    ordinary_worth(game.responders[..end], a) * b.total.value()
      == ordinary_worth(game.responders[..end], b) * a.total.value()
  } by {
    if end > 0 {
      reply.equal_odds_get_one_reply(game.responders[end - 1], a, b)
    }
  }
}

proof fn payoff_is_worth(outcome: Outcome, game: Game) {
  require outcome.is_right(game)
  claim weighed_payoff(game, outcome.odds, outcome.replies, outcome.replies.size)
    == ordinary_worth(game.responders, outcome.odds)

  prove every end in 0..=game.responders.size {
    weighed_payoff(game, outcome.odds, outcome.replies, end)
      == ordinary_worth(game.responders[..end], outcome.odds)
  }
}
