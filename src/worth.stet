// A *worth* is a payoff times the odds' total and the sum of the likelihoods, which makes it whole.
// Payoffs are added up and compared as worths, and only made fractions for the caller.
//
// An *ordinary* worth (`outcome.ordinary_worth`) counts each responder's predicted response, and a
// policy has the highest. A *safe* worth (`safety.safe_worth`) counts the worst of that and the
// close ones, and a plan has the highest. The linear programs scale either one by `terms.precision`
// as well.

import big { Integer }
import ./game { Game }
import ./numbers/fraction { Fraction }

// Returns the payoff that a worth stands for, at odds with this total.
pub fn as_payoff(worth: Integer, total: Integer, game: Game) -> Fraction {
  proved require total.value() > 0
  claim result.is_ratio(worth.value(), total_likelihood(game) * total.value())

  var sum = Integer.from_int(0)
  for kind, responder in game.responders {
    invariant sum.value() == game.responders[..kind].sum(each => each.likelihood)

    sum = sum.add_int(responder.likelihood)
  }

  fraction.reduced(worth, sum.mul(total))
}

pub spec fn total_likelihood(game: Game) -> Int {
  claim result > 0

  game.responders.sum(responder => responder.likelihood)
}
