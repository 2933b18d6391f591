// The best odds to announce, set beside what each fixed choice would bring.

import ../game { Game }
import ../numbers/fraction { Fraction }
import ../odds { Odds }
import ../outcome { Outcome, assess }
import ../reply { Reply }
import ../report
import ./search

pub type Policy {
  pub readonly game: Game,
  pub readonly odds: Odds,
  // One for each of the game's responders, in the same order.
  pub readonly replies: List<Reply>,
  // What the leader can expect, over its own odds and the responders' likelihoods.
  pub readonly payoff: Fraction,
  // A payoff that no odds can beat. It's above `payoff` only if the search stopped at its limit.
  pub readonly bound: Fraction,
  // What committing to each single option would bring, in the order of the game's options.
  pub readonly fixed_payoffs: List<Fraction>,
  // The position of the first option with the highest of those.
  pub readonly best_fixed: Size,
  // How many linear programs the search took.
  pub readonly programs_solved: Int,
}
  // The replies are best replies, with ties settled and flagged, and the payoff is what they bring.
  claim Outcome { odds: @odds, replies: @replies, payoff: @payoff }.is_right(@game)
  claim @odds.has_no_common_factor()
  // No odds bring more than the bound.
  claim every other: Outcome {
    if other.is_right(@game) { other.payoff.is_at_most(@bound) }
  }
  claim @payoff.is_at_most(@bound)
  // No single option brings more.
  claim @best_fixed < @fixed_payoffs.size == @game.options.size
  claim every option, fixed in @fixed_payoffs { outcome.is_fixed_payoff(fixed, @game, option) }
  claim every fixed in @fixed_payoffs { fixed.is_at_most(@fixed_payoffs[@best_fixed]) }
  claim every fixed in @fixed_payoffs { fixed.is_at_most(@payoff) }
  // The best fixed choice is the first of its equals, and it's announced unless these odds bring
  // more.
  claim every earlier in @fixed_payoffs[..@best_fixed] {
    not @fixed_payoffs[@best_fixed].is_at_most(earlier)
  }
  claim if @payoff.is_at_most(@fixed_payoffs[@best_fixed]) {
    @odds.shares[@best_fixed].value() == @odds.total.value()
  }

// Prints as a report of several lines.
Policy is Shown {
  fn text(self) -> Text { report.policy_text(self) }
}

// Returns the best policy that's found in at most `limit` linear programs. It's a single option
// unless some mix that was found is strictly better.
pub fn solve(game: Game, limit: Int?) -> Policy {
  proved require if limit is some(most) { most >= 1 }
  claim result.game == game
  claim if limit is some(most) { result.programs_solved <= most }
  claim result.bound == result.payoff or limit == result.programs_solved

  fixed_payoffs = List.filled_by(game.options.size, option => outcome.fixed_payoff(game, option))
  best_fixed = fraction.find_highest(fixed_payoffs)
  found = search.best_odds(game, limit)
  mixed = assess(game, found.odds)
  proof outcome.no_outcome_beats_bound(found.bound, game)
  proof if not found.work.is_spent() { outcome.odds_have_one_payoff(found.bound, mixed, game) }
  is_gain = mixed.payoff.compare(fixed_payoffs[best_fixed]) > 0
  Outcome { odds, replies, payoff } = if is_gain {
    mixed
  } else {
    assess(game, Odds.certain(best_fixed, game.options.size))
  }

  proof fraction.equals_by_value(found.bound, payoff)
  Policy {
    game,
    odds,
    replies,
    payoff,
    bound: found.bound,
    fixed_payoffs,
    best_fixed,
    programs_solved: found.work.programs,
  }
}

// Whether the search has shown that no other odds bring more.
pub fn Policy.is_known_best(self) -> Bool {
  claim result == @bound.is_equal_to(@payoff)
  claim if result {
    every other: Outcome {
      if other.is_right(@game) { other.payoff.is_at_most(@payoff) }
    }
  }

  proof fraction.equals_by_value(@bound, @payoff)
  @bound == @payoff
}

// Returns how much more the policy brings than the best fixed choice.
pub fn Policy.gain(self) -> Fraction {
  claim result.is_difference(@payoff, @fixed_payoffs[@best_fixed])
  claim result.numerator.value() >= 0

  @gain_over(@best_fixed)
}

// Returns how much more the policy brings than always taking this option.
pub fn Policy.gain_over(self, option: Size) -> Fraction {
  require option < @fixed_payoffs.size
  claim result.is_difference(@payoff, @fixed_payoffs[option])
  claim result.numerator.value() >= 0

  @payoff.sub(@fixed_payoffs[option])
}
