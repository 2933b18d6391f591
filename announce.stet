// Finds the best random policy to commit to in public, when others will see the odds and respond in
// their own interest. In game theory, that's the strong Stackelberg equilibrium of a Bayesian game.
//
// Describe the game with `Game.new`, and pass it to `solve`, or to `solve_within` to limit the
// search. `plan` and `plan_within` find odds that can be published, in whole steps and with a
// safety margin. All arithmetic is exact.

pub module

// Every index, `require` and `never` in the package has to be proved. So it can only panic where it
// says `panic`.
must only panic explicitly

import ./src/game as games
import ./src/numbers/fraction
import ./src/odds as chances
import ./src/outcome
import ./src/plan/allotment { counts_meet }
import ./src/plan/plan as plans
import ./src/plan/refusal
import ./src/plan/request { Request }
import ./src/plan/risk
import ./src/plan/safety
import ./src/policy/policy
import ./src/reply

pub type Game = games.Game
pub type InvalidGame = games.InvalidGame
pub type Responder = games.Responder
pub type Response = games.Response

pub type Policy = policy.Policy
pub type Outcome = outcome.Outcome
pub type Reply = reply.Reply
pub type Odds = chances.Odds
pub type InvalidOdds = chances.InvalidOdds
pub type Fraction = fraction.Fraction

pub type Plan = plans.Plan
pub type SafeOutcome = safety.SafeOutcome
pub type Risk = risk.Risk
pub type InvalidPlan = refusal.InvalidPlan

// Returns the odds that bring the leader the most, each responder's reply to them, and what each
// fixed choice would bring. The time can grow exponentially with the number of responders.
pub fn solve(game: Game) -> Policy {
  claim terminates
  claim result.game == game and result.is_known_best()
  claim every odds: Odds {
    if odds.shares.size == game.options.size and assess(game, odds) returns other {
      other.payoff.is_at_most(result.payoff)
    }
  }

  claim every option, fixed in result.fixed_payoffs {
    every odds: Odds {
      if odds.shares.size == game.options.size
          and odds.is_certain(option)
          and assess(game, odds) returns always {
        always.payoff == fixed
      }
    }
  }

  policy.solve(game, limit: none)
}

// The same as `solve`, but it solves at most `limit` linear programs, and returns the best odds
// that it has found by then. Unless `is_known_best()`, others may bring as much as `bound`.
pub fn solve_within(game: Game, limit: Int) -> Policy {
  require limit >= 1
  claim terminates
  claim result.game == game and result.programs_solved <= limit
  claim result.is_known_best() or result.programs_solved == limit
  claim every odds: Odds {
    if odds.shares.size == game.options.size and assess(game, odds) returns other {
      other.payoff.is_at_most(result.bound)
    }
  }

  policy.solve(game, limit)
}

// Returns what happens if the leader announces odds of its own, such as today's, or the best ones
// rounded. They need a share for each of the game's options.
pub fn assess(game: Game, odds: Odds) -> Outcome {
  require odds.shares.size == game.options.size
  claim terminates
  claim identical(result.odds, odds) and result.is_right(game)

  outcome.assess(game, odds)
}

// Returns the whole counts, adding up to `steps`, that have the highest safe payoff. That's what
// the leader can expect if each responder does its worst among the responses within its margin of
// its best reply. There has to be a margin for each responder, in its own unit.
//
// With `minimums`, one for each option, it only looks among the counts that give every option at
// least its own. They're refused if all such counts are less safe than some single option.
pub fn plan(game: Game, steps: Int, margins: [Int], minimums: [Int]? = none) -> Plan
    fails InvalidPlan {
  spec minimums_or_zeros = request.or_zeros(minimums, game)
  spec makes_sense = request.is_request(game, steps, margins, minimums_or_zeros)

  claim terminates
  claim if not makes_sense {
    fails reason and request.is_reason_to_refuse(reason, game, steps, margins, minimums_or_zeros)
  }

  claim if makes_sense and fails reason {
    (any minimum in minimums_or_zeros { minimum > 0 })
      and plans.is_cost_of_minimums(reason, game, steps, margins, minimums_or_zeros)
  }

  claim if succeeds {
    result.is_for(game, steps, margins, minimums_or_zeros) and result.is_known_best()
  }

  claim if succeeds {
    every odds: Odds {
      if odds.shares.size == game.options.size
          and odds.total.value() == steps
          and counts_meet(odds, minimums_or_zeros)
          and assess_with_margins(game, odds, margins) returns other {
        other.safe_payoff.is_at_most(result.safe_payoff)
      }
    }
  }

  plans.best(Request(game, steps, margins, minimums), limit: none)
}

// The same as `plan`, but it solves at most `limit` linear programs, and returns the best counts
// that it has found by then. Unless `is_known_best()`, others may have a safe payoff as high as
// `bound`. With minimums, it fails if those that it has found are less safe than some single
// option. A branch that's settled without its program counts toward the limit as one.
pub fn plan_within(
  game: Game,
  steps: Int,
  margins: [Int],
  limit: Int,
  minimums: [Int]? = none,
) -> Plan fails InvalidPlan {
  spec minimums_or_zeros = request.or_zeros(minimums, game)
  spec makes_sense = request.is_request(game, steps, margins, minimums_or_zeros)

  require limit >= 1
  claim terminates
  claim if not makes_sense {
    fails reason and request.is_reason_to_refuse(reason, game, steps, margins, minimums_or_zeros)
  }

  claim if makes_sense and fails reason {
    (any minimum in minimums_or_zeros { minimum > 0 })
      and (reason is :limit_too_low
        or plans.is_cost_of_minimums(reason, game, steps, margins, minimums_or_zeros))
  }

  claim if succeeds {
    result.is_for(game, steps, margins, minimums_or_zeros) and result.programs_solved <= limit
  }

  claim if succeeds { result.is_known_best() or result.programs_solved == limit }
  claim if succeeds {
    every odds: Odds {
      if odds.shares.size == game.options.size
          and odds.total.value() == steps
          and counts_meet(odds, minimums_or_zeros)
          and assess_with_margins(game, odds, margins) returns other {
        other.safe_payoff.is_at_most(result.bound)
      }
    }
  }

  plans.best(Request(game, steps, margins, minimums), limit)
}

// The same as `assess`, but with a margin for each responder. It adds the responses that are close
// to each prediction, the one that's counted, and the safe payoff.
pub fn assess_with_margins(game: Game, odds: Odds, margins: [Int]) -> SafeOutcome
    fails InvalidPlan {
  require odds.shares.size == game.options.size
  claim terminates
  claim succeeds == refusal.are_margins(margins, game)
  claim if fails reason { reason.is_fault_of(margins, game) }
  claim if succeeds {
    identical(result.odds, odds) and result.is_right_and_safe(game, margins)
  }

  refusal.check_margins(game, margins)
  found = safety.assess(game, odds, margins)
  proof safety.right_outcome_is_safe(found, game, margins)
  found
}
