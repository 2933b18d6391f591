// What `plan`, `plan_within` and `assess_with_margins` give a caller. What's only true of minimums
// is in minimums.tests.

import announce {
  Fraction, Game, Odds, Plan, Reply, Responder, Risk, assess_with_margins, plan, plan_within,
}
import random
import sim
import tasks
import /demo/main { office }
import ./support/model
import ./support/samples { game_of, readme_example, responder }

test "odds of my own keep their shares, and have a close response counted" {
  found = assess_with_margins(readme_example(), Odds([26, 74]), margins: [1])
  expect "{found.odds.shares}" == "[26, 74]"
  expect found.replies == [Reply { response: 0, tied_with: [] }]
    and found.payoff == Fraction(-26, 25)
  expect found.risks == [Risk { close: [1], counted: 1 }]
    and found.safe_payoff == Fraction(-396, 25)
}

test "the best exact odds rest on ties, so their safe payoff is far lower" {
  found = assess_with_margins(office(), Odds([9, 11, 13]), margins: [1, 1, 1])
  expect found.payoff == Fraction(-24, 11) and found.safe_payoff == Fraction(-244, 11)
}

test "the best exact odds lose most of their gain when they're rounded to percents" {
  found = assess_with_margins(office(), Odds([27, 33, 40]), margins: [1, 1, 1])
  expect found.payoff == Fraction(-813, 50) and found.safe_payoff == Fraction(-2217, 100)
  expect found.replies[1] == Reply { response: 2, tied_with: [] }
  expect found.risks[1] == Risk { close: [0], counted: 2 }
  expect found.replies[2] == Reply { response: 1, tied_with: [] }
  expect found.risks[2] == Risk { close: [3], counted: 3 }
}

test "with no margin, a plan may rest on a tie" {
  best = plan(readme_example(), steps: 100, margins: [0])
  expect best.counts == [25, 75] and "{best.odds.shares}" == "[1, 3]"
  expect best.replies == [Reply { response: 0, tied_with: [1] }]
  expect best.risks == [Risk { close: [], counted: 0 }]
  expect best.payoff == Fraction(-1) and best.safe_payoff == Fraction(-1)
}

test "a plan in ten steps gives up a little to stay whole" {
  best = plan(readme_example(), steps: 10, margins: [0])
  expect best.counts == [3, 7] and not best.replies[0].is_tied()
  expect best.payoff == Fraction(-6, 5) and best.safe_payoff == Fraction(-6, 5)
  expect best.gain() == Fraction(14, 5)
}

test "a plan keeps a harmful response exactly its margin away" {
  best = plan(readme_example(), steps: 100, margins: [1])
  expect best.counts == [50, 50] and best.risks == [Risk { close: [], counted: 0 }]
  expect best.payoff == Fraction(-2) and best.safe_payoff == Fraction(-2)
  expect best.gain() == Fraction(2)
}

test "a margin that no odds can keep leads to the safest single option" {
  best = plan(readme_example(), steps: 100, margins: [4])
  expect best.counts == [100, 0] and best.risks == [Risk { close: [1], counted: 0 }]
  expect best.safe_payoff == Fraction(-4) and best.gain() == Fraction(0)
}

test "each margin costs what the README's table says" {
  (margin, inspected, safe) =
    each((0, 25, -1), (1, 50, -2), (2, 75, -3), (3, 100, -4), (99, 100, -4))
  best = plan(readme_example(), steps: 100, margins: [margin])
  expect best.counts[0] == inspected and best.safe_payoff == Fraction(safe)
  expect best.gain() == Fraction(safe + 4)
}

test "a response that's never a best reply can still be close" {
  game = game_of([responder(1, [([10, 6], [1, 5]), ([-50, 0], [0, 0])])])
  narrow = plan(game, steps: 4, margins: [1])
  expect narrow.counts == [4, 0] and narrow.safe_payoff == Fraction(10)

  wide = plan(game, steps: 4, margins: [2])
  expect wide.fixed_safe_payoffs == [Fraction(-50), Fraction(6)] and wide.counts == [3, 1]
  expect wide.payoff == Fraction(9)
    and wide.safe_payoff == Fraction(9)
    and wide.gain() == Fraction(3)
}

test "other steps and margins give other plans" {
  expect plan(office(), 20, [1, 1, 1]).counts == [5, 7, 8]
  expect plan(office(), 1, [1, 1, 1]).counts == [0, 0, 1]
  expect plan(office(), 1_000_000, [1, 1, 1]).safe_payoff == Fraction(-29697, 4000)

  exact = plan(office(), 100, [0, 0, 0])
  expect exact.payoff == Fraction(-111, 50) and exact.safe_payoff == Fraction(-111, 50)
}

test "names that are all empty change no plan" {
  expect plan(samples.readme_without_names(), steps: 100, margins: [1]).counts == [50, 50]
}

test "the largest steps, margins, payoffs and likelihoods stay exact" {
  (low, high) = (Int.min_value(), Int.max_value())
  expect plan(readme_example(), high, [0]).counts == [high / 4 + 1, high - high / 4 - 1]

  // The first response leads by the margin from a chance of about 3/4 for the first option.
  extreme = responder(high, [([0, high], [high, low]), ([low, low], [low, high])])
  best = plan(game_of([extreme, extreme]), steps: high, margins: [high, high])
  expect best.counts == [high - high / 4, high / 4] and best.safe_payoff == Fraction(high / 4)
}

test "a responder with no likelihood changes no counts, even among equally good ones" (seed: u32) {
  var rng = random.new(seed)
  game =
    each(samples.small_game(seed), samples.inspection(edit rng, kinds: 4, checked: 2, suppliers: 2))
  has_minimums = each(false, true)
  for _ in 0..3 {
    (steps, margins) = (rng.between(1, 30), samples.margins(edit rng, game))
    minimums = if has_minimums { samples.minimums(edit rng, game, steps) } else { none }
    absent = samples.random_game(edit rng, game.options.size, 1, max_responses: 4).responders[0]
    padded = game_of([Responder { ..absent, likelihood: 0 }] + game.responders)
    alone = plan(game, steps, margins, minimums) catch reason {
      expect has_minimums
      expect plan(padded, steps, [3] + margins, minimums) fails same and same == reason
      continue
    }

    expect plan(padded, steps, [3] + margins, minimums).counts == alone.counts
  }
}

test "at every limit, a plan keeps the rules and is no worse than before, or is rightly refused" (
  seed: u32,
) {
  set_time_limit(60s)
  var rng = random.new(seed)
  game =
    each(samples.small_game(seed), samples.inspection(edit rng, kinds: 3, checked: 1, suppliers: 2))
  (steps, margins) = (rng.between(1, 12), samples.margins(edit rng, game))
  minimums: List<Int>? = each(none, samples.minimums(edit rng, game, steps))
  best = model.best_safe_payoff(game, steps, margins, minimums else [])
  best_fixed = model.best_safe_payoff(game, 1, margins)
  if best.compare(best_fixed) < 0 {
    expect plan(game, steps, margins, minimums) fails :minimums_less_safe(_, fixed, bound)
      and fixed == best_fixed
      and bound == best
    expect plan_within(game, steps, margins, 1000, minimums) fails :minimums_less_safe(_, _, _)
    for limit in 1..=20 {
      expect plan_unless_less_safe(game, steps, margins, limit, minimums, best) is none
    }

    return
  }

  whole = plan(game, steps, margins, minimums)
  expect whole.safe_payoff == best and whole.is_known_best()

  var before: Plan? = none
  for limit in 1..=max(1, whole.programs_solved) {
    found = plan_unless_less_safe(game, steps, margins, limit, minimums, best) else {
      expect before is none
      continue
    }

    expect found.programs_solved == min(limit, whole.programs_solved)
    expect found.gain() == found.safe_payoff.sub(best_fixed)
    expect_the_rules_of_any_plan(found, game, steps, margins, minimums else [])
    if before is some(earlier) {
      expect found.safe_payoff.compare(earlier.safe_payoff) >= 0
        and found.bound.compare(earlier.bound) <= 0
    }

    before = found
  }

  expect before == whole and plan_within(game, steps, margins, Int.max_value(), minimums) == whole
}

fn expect_the_rules_of_any_plan(
  found: Plan,
  game: Game,
  steps: Int,
  margins: [Int],
  minimums: [Int],
) {
  expect found.counts.sum() == steps and found.odds == Odds(found.counts)
  expect model.meets(found.counts, minimums)
  expect found.payoff == model.payoff(game, found.counts)
  expect found.safe_payoff == model.safe_payoff(game, found.counts, margins)
  expect found.gain().compare(Fraction(0)) >= 0
  expect "{found}".contains("stopped at its limit") == (found.bound != found.safe_payoff)

  always = List.filled_by(game.options.size, at => if at == found.best_fixed { steps } else { 0 })
  if model.meets(always, minimums) {
    expect (found.gain() == Fraction(0)) == (found.counts == always)
  }
}

// Returns the plan, unless it's refused for a reason that's true of `best`, the highest safe payoff
// of any counts that meet the minimums.
fn plan_unless_less_safe(
  game: Game,
  steps: Int,
  margins: [Int],
  limit: Int,
  minimums: [Int]?,
  best: Fraction,
) -> Plan? {
  plan_within(game, steps, margins, limit, minimums) catch reason {
    expect minimums is not none
    if reason is :limit_too_low { return none }
    :minimums_less_safe(name, fixed, bound) = reason else panic("{reason}")
    expect fixed == model.safe_payoff(game, game.options.map(each => Int(each == name)), margins)
    expect best.compare(bound) <= 0 and bound.compare(fixed) < 0
    return none
  }
}

test "counting the leader's payoffs in cents doesn't weaken a limited plan's bound" {
  cents = game_of([responder(1, [([-400, 0], [0, 0]), ([-400, -2000], [-3, 1])])])
  found = plan_within(cents, steps: 10, margins: [0], limit: 1)
  expect found.bound == Fraction(-120)
}

test "a plan's limit below 1 panics" {
  sim.allow_panics(1)
  (game, limit) = (readme_example(), each(0, -1))
  expect tasks.isolated(() => plan_within(game, 100, [1], limit)) fails tasks.StopReport { .. }
}

test "a plan's report has no list of close responses if there are none" {
  expect "{plan(readme_example(), steps: 100, margins: [1])}" == """
    Counts to publish:
      inspect       50 of 100
      wave through  50 of 100

    Predicted responses:
      supplier  comply

    Ordinary payoff, if each responder does as predicted:
      this plan  -2

    Safe payoff, allowing for close responses, against the best fixed choice:
      this plan       -2
      always inspect  -4
      gain            2
    """
}

test "a plan's report names a close response that isn't counted" {
  report = "{plan(readme_example(), steps: 100, margins: [4])}"
  expect report.contains("Close responses:\n  supplier  cheat\n\n")
}

test "a plan's report names all of a responder's close responses on one line" {
  best = plan(samples.readme_with_skimping(), steps: 100, margins: [4])
  expect best.counts == [100, 0] and best.safe_payoff == Fraction(-4)
  expect "{best}".contains("Close responses:\n  supplier  cheat, skimp\n\n")
}

test "a plan's report names what's close for a responder with no likelihood" {
  best = plan(samples.readme_with_importer(), steps: 100, margins: [1, 4])
  expect best.counts == [50, 50] and best.safe_payoff == Fraction(-2)
  expect "{best}".contains(
    "Close responses:\n  importer  cheat  (cheat is counted in place of comply)\n\n"
  )
}

test "the best plan in percents counts a tied response in its prediction's place" {
  best = plan(office(), steps: 100, margins: [1, 1, 1])
  expect best.fixed_safe_payoffs == [Fraction(-90), Fraction(-90), Fraction(-54)]
  expect "{best}" == """
    Counts to publish:
      check fruit  25 of 100
      check fish   35 of 100
      check toys   40 of 100

    Predicted responses:
      household name  comply
      wholesaler      comply          tied with cheat on fruit
      fly-by-night    cheat on fruit

    Close responses:
      wholesaler  cheat on fruit  (cheat on fruit is counted in place of comply)

    Ordinary payoff, if each responder does as predicted:
      this plan  -9/4 (about -2.250)

    Safe payoff, allowing for close responses, against the best fixed choice:
      this plan          -15/2 (about -7.500)
      always check toys  -54
      gain               93/2 (about 46.500)
    """
}

test "a plan is refused for too few steps, a negative margin or the wrong number of margins" {
  game = readme_example()
  expect plan(game, steps: each(0, Int.min_value()), margins: [1]) fails :too_few_steps
  expect plan(game, steps: 100, margins: [-1]) fails :negative_margin("supplier")
  expect plan(game, steps: 100, margins: [1, 1]) fails :wrong_margin_count
  expect plan_within(game, steps: 100, margins: [], limit: 1) fails :wrong_margin_count
}

test "a plan with several faults is refused for the first" {
  game = samples.readme_with_importer()
  expect plan(game, steps: 0, margins: [-1]) fails :too_few_steps
  expect plan(game, steps: 100, margins: [each(1, -1)]) fails :wrong_margin_count
  expect plan(game, steps: 100, margins: [1, -1]) fails :negative_margin("importer")
  expect plan(game, steps: 100, margins: [-1, -1]) fails :negative_margin("supplier")
}

test "odds aren't assessed with a negative margin, or the wrong number of margins" {
  (game, odds) = (readme_example(), Odds([1, 3]))
  expect assess_with_margins(game, odds, [-1]) fails :negative_margin("supplier")
  expect assess_with_margins(game, odds, []) fails :wrong_margin_count
  expect assess_with_margins(game, odds, [1, 1]) fails :wrong_margin_count
}

test "assessing odds for the wrong number of options panics, even with margins" {
  sim.allow_panics(1)
  (game, odds) = (readme_example(), Odds([1, 1, 1]))
  expect tasks.isolated(() => assess_with_margins(game, odds, [1])) fails tasks.StopReport { .. }
}
