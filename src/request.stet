// What a plan is asked for, which is checked once, as it's made.

import big { Integer }
import ./counts { are_counts }
import ./game { Game }
import ./grain
import ./odds { Odds }
import ./safety { InvalidPlan, are_margins }

pub type Request {
  pub readonly game: Game,
  pub readonly steps: Int,
  pub readonly margins: List<Int>,
  pub readonly grain: Integer,
}
  claim @steps >= 1 and are_margins(@margins, @game)
  claim grain.is_grain(@grain.value(), @game)

pub fn Request.new(game: Game, steps: Int, margins: [Int]) -> Request fails InvalidPlan {
  claim succeeds == (steps >= 1 and are_margins(margins, game))
  claim if succeeds {
    result.game == game and result.steps == steps and result.margins == margins
  }

  claim if fails reason { is_reason_to_refuse(reason, game, steps, margins) }

  if steps < 1 { fail :too_few_steps }
  safety.check_margins(game, margins)
  Request { game, steps, margins, grain: grain.of(game) }
}

pub spec fn is_reason_to_refuse(
  reason: InvalidPlan,
  game: Game,
  steps: Int,
  margins: [Int],
) -> Bool {
  if steps < 1 { reason is :too_few_steps } else { reason.is_fault_of(margins, game) }
}

// Whether these shares could be the plan's counts.
pub spec fn Request.allows(self, odds: Odds) -> Bool {
  are_counts(odds, @game.options.size, @steps)
}

pub spec fn Request.worth(self, odds: Odds) -> Int { safety.safe_worth(@game, @margins, odds) }

// Whether no counts are worth more than this.
pub spec fn Request.is_bound(self, most: Int) -> Bool {
  every odds: Odds {
    if @allows(odds) { @worth(odds) <= most }
  }
}
