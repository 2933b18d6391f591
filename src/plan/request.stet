// What a plan is asked for, which is checked once, as it's made.

import big { Integer }
import ../game { Game }
import ../odds { Odds }
import ./allotment { Allotment }
import ./counts { are_counts }
import ./grain
import ./refusal { InvalidPlan, are_margins, are_minimums }
import ./safety

pub type Request {
  pub readonly game: Game,
  pub readonly steps: Int,
  pub readonly margins: List<Int>,
  pub readonly allotment: Allotment,
  pub readonly grain: Integer,
}
  claim @steps >= 1 and are_margins(@margins, @game)
  claim @allotment.fits(@game.options.size, @steps)
  claim grain.is_grain(@grain.value(), @game)

pub fn Request.new(game: Game, steps: Int, margins: [Int], minimums: [Int]? = none) -> Request
    fails InvalidPlan {
  claim succeeds == is_request(game, steps, margins, or_zeros(minimums, game))
  claim if succeeds {
    result.game == game
      and result.steps == steps
      and result.margins == margins
      and result.allotment.minimums == or_zeros(minimums, game)
  }

  claim if fails reason {
    is_reason_to_refuse(reason, game, steps, margins, or_zeros(minimums, game))
  }

  if steps < 1 { fail :too_few_steps }
  refusal.check_margins(game, margins)
  minimums_or_zeros = copy minimums else List.filled(game.options.size, 0)
  refusal.check_minimums(game, steps, minimums_or_zeros)
  Request {
    game,
    steps,
    margins,
    allotment: Allotment(minimums_or_zeros, steps),
    grain: grain.of(game),
  }
}

// Giving no minimums is the same as giving a zero for each option.
pub spec fn or_zeros(minimums: [Int]?, game: Game) -> [Int] {
  minimums else game.options.map(_ => 0)
}

pub spec fn is_request(game: Game, steps: Int, margins: [Int], minimums: [Int]) -> Bool {
  steps >= 1 and are_margins(margins, game) and are_minimums(minimums, game, steps)
}

pub spec fn is_reason_to_refuse(
  reason: InvalidPlan,
  game: Game,
  steps: Int,
  margins: [Int],
  minimums: [Int],
) -> Bool {
  if steps < 1 { return reason is :too_few_steps }
  if not are_margins(margins, game) { return reason.is_fault_of(margins, game) }
  refusal.is_first_fault(reason, minimums, game, steps)
}

// Whether these shares could be the plan's counts.
pub spec fn Request.allows(self, odds: Odds) -> Bool {
  are_counts(odds, @game.options.size, @steps) and @allotment.is_met_by_chances(odds, @steps)
}

pub spec fn Request.safe_worth(self, odds: Odds) -> Int { safety.safe_worth(@game, @margins, odds) }

// Whether no counts have a higher safe worth than this.
pub spec fn Request.is_bound(self, most: Int) -> Bool {
  every odds: Odds {
    if @allows(odds) { @safe_worth(odds) <= most }
  }
}
