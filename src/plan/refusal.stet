// The reasons to refuse a plan, and the checks of its margins and minimums.

import ../game { Game }
import ../numbers/fraction { Fraction }

// Why some steps, margins or minimums were refused.
pub type InvalidPlan =
  | too_few_steps
  | wrong_margin_count
  | negative_margin(responder: Text)
  | wrong_minimum_count
  | negative_minimum(option: Text)
  | minimums_above_steps
  // Always taking this option has the safe payoff `fixed`, and no counts that meet the minimums
  // have one above `bound`, which is lower.
  | minimums_less_safe(option: Text, fixed: Fraction, bound: Fraction)
  // Counts that meet the minimums may be as safe as every single option, but none were found.
  | limit_too_low

InvalidPlan is Shown {
  fn text(self) -> Text {
    match self {
      :too_few_steps => "a plan needs at least one step"
      :wrong_margin_count => "there has to be one margin for each responder"
      :negative_margin(responder) => "responder \"{responder}\" has a negative margin"
      :wrong_minimum_count => "there has to be one minimum for each option"
      :negative_minimum(option) => "option \"{option}\" has a negative minimum"
      :minimums_above_steps => "the minimums add up to more than the steps"
      :minimums_less_safe(option, fixed, bound) =>
        "counts that meet the minimums have a safe payoff of at most {bound}, "
          + "but always taking option \"{option}\" has {fixed}"
      :limit_too_low =>
        "the search stopped at its limit before it found counts that meet the minimums "
          + "and are as safe as the best single option"
    }
  }
}

pub fn check_margins(game: Game, margins: [Int]) fails InvalidPlan {
  claim succeeds == are_margins(margins, game)
  claim if fails reason { reason.is_fault_of(margins, game) }

  if margins.size != game.responders.size { fail :wrong_margin_count }
  for kind, margin in margins {
    if margin < 0 { fail :negative_margin(game.responders[kind].name) }
  }
}

pub fn check_minimums(game: Game, steps: Int, minimums: [Int]) fails InvalidPlan {
  proved require steps >= 1
  claim succeeds == are_minimums(minimums, game, steps)
  claim if fails reason { is_first_fault(reason, minimums, game, steps) }

  if minimums.size != game.options.size { fail :wrong_minimum_count }
  if minimums.find_where(minimum => minimum < 0) is some(option) {
    fail :negative_minimum(game.options[option])
  }

  // Their sum may not fit in an Int.
  var spare = steps
  for minimum in minimums {
    if minimum > spare { fail :minimums_above_steps }
    spare -= minimum
  }
}

pub spec fn are_margins(margins: [Int], game: Game) -> Bool {
  margins.size == game.responders.size and every margin in margins { margin >= 0 }
}

// Whether the margins really have this fault, for a responder with the name that it gives.
pub spec fn InvalidPlan.is_fault_of(self, margins: [Int], game: Game) -> Bool {
  match self {
    :wrong_margin_count => margins.size != game.responders.size
    :negative_margin(name) => margins.size == game.responders.size
      and any kind, margin in margins { margin < 0 and name == game.responders[kind].name }
    else => false
  }
}

pub spec fn are_minimums(minimums: [Int], game: Game, steps: Int) -> Bool {
  minimums.size == game.options.size
    and (every minimum in minimums { minimum >= 0 })
    and minimums.sum() <= steps
}

// Whether the minimums really have this fault, for an option with the name that it gives, and none
// that's checked before it.
pub spec fn is_first_fault(reason: InvalidPlan, minimums: [Int], game: Game, steps: Int) -> Bool {
  if minimums.size != game.options.size { return reason is :wrong_minimum_count }
  if any minimum in minimums { minimum < 0 } {
    return reason is :negative_minimum(name)
      and any option, minimum in minimums { minimum < 0 and name == game.options[option] }
  }

  reason is :minimums_above_steps and minimums.sum() > steps
}
