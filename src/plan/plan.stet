// The best whole counts to publish, set beside what each fixed choice would safely bring.

part proofs/plan

import big { Integer }
import ../game { Game }
import ../numbers/fraction { Fraction }
import ../numbers/vectors { values }
import ../odds { Odds, in_lowest_terms }
import ../reply { Reply }
import ../report
import ../worth { as_payoff, total_likelihood }
import ./allotment { allow_always, counts_meet }
import ./planner
import ./refusal { InvalidPlan }
import ./request { Request }
import ./risk { Risk }
import ./safety { SafeOutcome }

pub type Plan {
  pub readonly game: Game,
  pub readonly steps: Int,
  pub readonly margins: List<Int>,
  // The least count that each option had to get, which is zero if none was given.
  pub readonly minimums: List<Int>,
  // How many of the steps each option gets, in the order of the game's options.
  pub readonly counts: List<Int>,
  pub readonly odds: Odds,
  // One for each of the game's responders, in the same order.
  pub readonly replies: List<Reply>,
  // What the leader can expect if each responder takes its predicted response.
  pub readonly payoff: Fraction,
  // One for each responder.
  pub readonly risks: List<Risk>,
  // What the leader can expect if each responder takes its counted response.
  pub readonly safe_payoff: Fraction,
  // A safe payoff that no counts can beat while they meet the minimums. It's above `safe_payoff`
  // only if the search stopped at its limit.
  pub readonly bound: Fraction,
  // The safe payoff of each single option, with the same margins, whether or not it meets the
  // minimums.
  pub readonly fixed_safe_payoffs: List<Fraction>,
  // The position of the first option with the highest of those.
  pub readonly best_fixed: Size,
  // How many linear programs the search took, counting one for each branch that was settled without
  // its program. This is what a limit bounds.
  pub readonly programs_solved: Int,
}
  // The counts add up to the steps, and each chance is its count over the steps.
  claim @counts.sum() == @steps >= 1 and every count in @counts { count >= 0 }
  claim @counts.size == @odds.shares.size and every option, count in @counts {
    @odds.shares[option].value() * @steps == count * @odds.total.value()
  }
  claim @odds.has_no_common_factor()
  // Each option gets at least its minimum.
  claim @minimums.size == @counts.size
    and every option, count in @counts { count >= @minimums[option] }
  // The replies and risks are right for those odds, and the payoffs are what they bring.
  claim SafeOutcome {
    odds: @odds,
    replies: @replies,
    payoff: @payoff,
    risks: @risks,
    safe_payoff: @safe_payoff,
  }.is_right_and_safe(@game, @margins)
  // No counts that meet the minimums have a higher safe payoff than the bound.
  claim is_bound(@bound, @game, @steps, @margins, @minimums)
  claim @safe_payoff.is_at_most(@bound)
  // No single option has a higher one than the plan.
  claim @best_fixed < @fixed_safe_payoffs.size == @game.options.size
  claim every option, fixed in @fixed_safe_payoffs {
    safety.is_fixed_safe_payoff(fixed, @game, @margins, option)
  }
  claim every fixed in @fixed_safe_payoffs { fixed.is_at_most(@fixed_safe_payoffs[@best_fixed]) }
  claim every fixed in @fixed_safe_payoffs { fixed.is_at_most(@safe_payoff) }
  // The best fixed choice is the first of its equals, and it's announced unless these counts are
  // safer, or the minimums rule it out.
  claim every earlier in @fixed_safe_payoffs[..@best_fixed] {
    not @fixed_safe_payoffs[@best_fixed].is_at_most(earlier)
  }
  claim if @safe_payoff.is_at_most(@fixed_safe_payoffs[@best_fixed])
      and allow_always(@minimums, @best_fixed) {
        @counts[@best_fixed] == @steps
      }

// Prints as a report of several lines.
Plan is Shown {
  fn text(self) -> Text { report.plan_text(self) }
}

// Returns the best plan that's found in at most `limit` linear programs. It's a single option
// unless some mix that was found is strictly better, or the minimums rule out the best ones. A plan
// is never less safe than a single option, so it fails if the minimums leave it with one that is.
pub fn best(request: Request, limit: Int?) -> Plan fails InvalidPlan {
  spec minimums = request.allotment.minimums

  proved require if limit is some(most) { most >= 1 }
  claim if succeeds {
    result.is_for(request.game, request.steps, request.margins, minimums)
  }

  claim if succeeds and limit is some(most) { result.programs_solved <= most }
  claim if succeeds {
    result.bound.is_equal_to(result.safe_payoff) or limit == result.programs_solved
  }

  claim if fails reason {
    is_cost_of_minimums(reason, request.game, request.steps, request.margins, minimums)
      or (reason is :limit_too_low and limit is not none)
  }

  claim if fails {
    any minimum in minimums { minimum > 0 }
  }

  Request { game, steps, margins, .. } = request
  fixed_safe_payoffs =
    List.filled_by(game.options.size, option => safety.fixed_safe_payoff(game, margins, option))
  best_fixed = fraction.find_highest(fixed_safe_payoffs)
  fixed = fixed_safe_payoffs[best_fixed]
  start = starting_counts(request, fixed_safe_payoffs, best_fixed)
  found = planner.best_counts(request, start, limit)
  assessed = assess(found.counts, request)
  bound = as_payoff(found.bound, Integer.from_int(steps), game)
  proof no_counts_beat_bound(bound, found.bound.value(), request)
  spec reached = request.safe_worth(found.counts)
  proof worths_compare_as_payoffs(
    reached,
    assessed.safe_payoff,
    found.bound.value(),
    bound,
    request,
  )
  prove if allow_always(minimums, best_fixed) {
    fixed.is_at_most(assessed.safe_payoff)
      and fixed.is_at_most(bound)
      and (not assessed.safe_payoff.is_at_most(fixed) or found.counts.is_certain(best_fixed))
  } by {
    prove stands_for(request.safe_worth(start), fixed, request)
    worths_compare_as_payoffs(
      reached,
      assessed.safe_payoff,
      request.safe_worth(start),
      fixed,
      request,
    )
    worths_compare_as_payoffs(found.bound.value(), bound, request.safe_worth(start), fixed, request)
  }

  if bound.compare(fixed) < 0 {
    fail :minimums_less_safe(game.options[best_fixed], fixed, bound)
  }

  if assessed.safe_payoff.compare(fixed) < 0 {
    prove not bound.is_at_most(assessed.safe_payoff)
    fail :limit_too_low
  }

  SafeOutcome { odds, replies, payoff, risks, safe_payoff } = take assessed
  Plan {
    game,
    steps,
    margins,
    minimums: request.allotment.minimums,
    counts: as_ints(found.counts, steps),
    odds,
    replies,
    payoff,
    risks,
    safe_payoff,
    bound,
    fixed_safe_payoffs,
    best_fixed,
    programs_solved: found.work.programs,
  }
}

// Returns the counts to beat, which give the spare steps to one of the best single options. That's
// the first with the highest minimum, since no other could have every step.
fn starting_counts(request: Request, fixed: [Fraction], best_fixed: Size) -> Odds {
  proved require best_fixed < fixed.size == request.game.options.size
  claim request.allows(result)
  claim if allow_always(request.allotment.minimums, best_fixed) { result.is_certain(best_fixed) }

  minimums = request.allotment.minimums
  var chosen = best_fixed
  for option, payoff in fixed {
    invariant chosen < fixed.size
      and (chosen == best_fixed or minimums[chosen] > minimums[best_fixed])

    if minimums[option] > minimums[chosen] and payoff == fixed[best_fixed] { chosen = option }
  }

  request.allotment.topped_up(chosen)
}

fn assess(whole: Odds, request: Request) -> SafeOutcome {
  proved require request.allows(whole)
  claim result.odds.has_chances_of(whole) and result.odds.has_no_common_factor()
  claim result.is_right_and_safe(request.game, request.margins)
  claim stands_for(request.safe_worth(whole), result.safe_payoff, request)

  assessed = safety.assess(request.game, in_lowest_terms(whole), request.margins)
  proof safety.right_outcome_is_safe(assessed, request.game, request.margins)
  proof equal_odds_are_as_safe(assessed, whole, request)
  assessed
}

fn as_ints(whole: Odds, steps: Int) -> List<Int> {
  proved require whole.total.value() == steps
  claim result == values(whole.shares) and result.sum() == steps

  whole.shares.map(count => count.to_int() else never)
}

// Callers can use this in their own claims, so the minimums keep their public label, `least`.
pub spec fn Plan.is_for(self, game: Game, steps: Int, margins: [Int], least: [Int]) -> Bool {
  @game == game and @steps == steps and @margins == margins and @minimums == least
}

// Whether no counts that meet the minimums have a higher safe payoff than this.
spec fn is_bound(bound: Fraction, game: Game, steps: Int, margins: [Int], minimums: [Int]) -> Bool {
  every other: SafeOutcome {
    if other.is_right(game, margins)
        and other.odds.total.value() == steps
        and counts_meet(other.odds, minimums) {
      other.safe_payoff.is_at_most(bound)
    }
  }
}

// Whether the reason is that an option is safer than all the counts that meet the minimums, and its
// name and numbers are true.
pub spec fn is_cost_of_minimums(
  reason: InvalidPlan,
  game: Game,
  steps: Int,
  margins: [Int],
  minimums: [Int],
) -> Bool {
  reason is :minimums_less_safe(name, fixed, bound)
    and not fixed.is_at_most(bound)
    and is_bound(bound, game, steps, margins, minimums)
    and any option, each in game.options {
      each == name and safety.is_fixed_safe_payoff(fixed, game, margins, option)
    }
}

// Whether the search has shown that no other counts that meet the minimums have a higher safe
// payoff.
pub fn Plan.is_known_best(self) -> Bool {
  claim result == @bound.is_equal_to(@safe_payoff) and result == (@bound == @safe_payoff)

  proof fraction.equals_by_value(@bound, @safe_payoff)
  @bound == @safe_payoff
}

// Returns how much higher the plan's safe payoff is than the best fixed choice's.
pub fn Plan.gain(self) -> Fraction {
  claim result.is_difference(@safe_payoff, @fixed_safe_payoffs[@best_fixed])
  claim result.numerator.value() >= 0

  @safe_payoff.sub(@fixed_safe_payoffs[@best_fixed])
}
