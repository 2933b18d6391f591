// A game's *grain* is a number that divides the safe worth of any counts. Bounds are rounded down
// to a multiple of it, so that counting in cents takes no longer than counting in dollars.

import big { Integer }
import ../game { Game, Responder }
import ../numbers/divisors
import ../numbers/fraction { exact_quotient }
import ../numbers/vectors { values }
import ../odds { Odds }
import ./risk { at_worst }
import ./safety { safe_worth, safe_worth_below }

pub fn of(game: Game) -> Integer {
  claim is_grain(result.value(), game)

  var common = Integer.from_int(0)
  for responder in game.responders {
    for response in responder.responses {
      common =
        divisors.greatest_of_all(weighted(responder.likelihood, response.leader_payoffs) + [common])
    }
  }

  grain = if common.is_zero() { Integer.from_int(1) } else { common }
  for responder in game.responders {
    for done, response in responder.responses {
      invariant every earlier in responder.responses[..done] {
        divides_worth(grain.value(), responder.likelihood, earlier.leader_payoffs)
      }

      check_divides(grain, responder.likelihood, response.leader_payoffs)
    }
  }

  grain
}

fn weighted(likelihood: Int, payoffs: [Int]) -> List<Integer> {
  payoffs.map(payoff => Integer.from_int(likelihood).mul_int(payoff))
}

fn check_divides(grain: Integer, likelihood: Int, payoffs: [Int]) {
  proved require grain.value() > 0
  claim divides_worth(grain.value(), likelihood, payoffs)

  grains = weighted(likelihood, payoffs).map(each => exact_quotient(each, grain))
  prove every odds: Odds {
    if odds.shares.size == payoffs.size {
      (likelihood * odds.weighed(payoffs)) % grain.value() == 0
    }
  } by {
    vectors.dot_equals(
      likelihood,
      payoffs,
      grain.value(),
      values(grains),
      0,
      payoffs,
      values(odds.shares),
    )
  }
}

pub spec fn is_grain(grain: Int, game: Game) -> Bool {
  grain > 0 and every responder in game.responders { is_grain_of(grain, responder) }
}

spec fn is_grain_of(grain: Int, responder: Responder) -> Bool {
  every response in responder.responses {
    divides_worth(grain, responder.likelihood, response.leader_payoffs)
  }
}

spec fn divides_worth(grain: Int, likelihood: Int, payoffs: [Int]) -> Bool {
  grain > 0 and every odds: Odds {
    if odds.shares.size == payoffs.size { (likelihood * odds.weighed(payoffs)) % grain == 0 }
  }
}

pub proof fn divides_safe_worth(grain: Int, game: Game, margins: [Int], odds: Odds) {
  require is_grain(grain, game),
    margins.size == game.responders.size,
    odds.shares.size == game.options.size
  claim safe_worth(game, margins, odds) % grain == 0

  prove every at, responder in game.responders {
    (responder.likelihood * at_worst(responder, odds, margins[at])) % grain == 0
  }

  prove every end in 0..=margins.size { safe_worth_below(end, game, margins, odds) % grain == 0 }
}
