// What a minimum for each option does to a plan, to its refusals and to its report.

import announce { Fraction, InvalidPlan, Reply, Risk, plan, plan_within }
import random
import /demo/main { office }
import ./support/model
import ./support/samples { game_of, readme_example, responder }

test "a plan gives each option its minimum, and gives the minimums back" {
  best = plan(readme_example(), steps: 100, margins: [1], minimums: [60, 10])
  expect best.counts == [60, 40] and best.minimums == [60, 10]
  expect best.replies == [Reply { response: 0, tied_with: [] }]
  expect best.risks == [Risk { close: [], counted: 0 }]
  expect best.payoff == Fraction(-12, 5) and best.safe_payoff == Fraction(-12, 5)
  expect best.gain() == Fraction(8, 5)
  expect "{best}" == """
    Counts to publish:
      inspect       60 of 100  at least 60
      wave through  40 of 100  at least 10

    Predicted responses:
      supplier  comply

    Ordinary payoff, if each responder does as predicted:
      this plan  -12/5 (about -2.400)

    Safe payoff, allowing for close responses, against the best fixed choice:
      this plan       -12/5 (about -2.400)
      always inspect  -4
      gain            8/5 (about 1.600)
    """
}

test "a minimum takes steps from the other options, and changes what the suppliers do" {
  best = plan(office(), steps: 100, margins: [1, 1, 1], minimums: [30, 0, 0])
  expect best.counts == [30, 35, 35] and best.replies.map(reply => reply.response) == [0, 0, 3]
  expect not best.replies.any(reply => reply.is_tied())
    and best.risks.all(risk => risk.close.is_empty())
  expect [best.payoff, best.safe_payoff, best.bound].all(each => each == Fraction(-351, 40))
  expect best.gain() == Fraction(1809, 40)
  expect plan(office(), 20, [1, 1, 1], minimums: [6, 0, 0]).counts == [6, 7, 7]

  toys = plan(office(), 100, [1, 1, 1], minimums: [0, 0, 50])
  expect toys.counts == [20, 30, 50]
    and toys.replies[1].response == 1
    and toys.replies[2].response == 1
  expect toys.payoff == Fraction(-8)
    and toys.safe_payoff == Fraction(-8)
    and toys.gain() == Fraction(46)
}

test "minimums that the best plan already meets cost nothing" {
  best = plan(office(), 100, [1, 1, 1], minimums: [10, 10, 10])
  expect best.counts == [25, 35, 40] and best.safe_payoff == Fraction(-15, 2)
}

test "minimums that use up the steps are the counts, and are known to be the best" {
  best = plan(office(), 100, [1, 1, 1], minimums: [27, 33, 40])
  expect best.counts == [27, 33, 40] and best.payoff == Fraction(-813, 50)
  expect best.safe_payoff == Fraction(-2217, 100) and best.bound == Fraction(-2217, 100)
  expect best.is_known_best()
  expect plan_within(office(), 100, [1, 1, 1], limit: 1, minimums: [27, 33, 40]) == best
}

test "minimums that are all zero are the same as none" (seed: u32) {
  var rng = random.new(seed)
  game = samples.small_game(seed)
  (steps, margins) = (rng.between(1, 30), samples.margins(edit rng, game))
  zeros = List.filled(game.options.size, 0)
  expect plan(game, steps, margins, zeros) == plan(game, steps, margins)
  expect plan_within(game, steps, margins, 2, zeros) == plan_within(game, steps, margins, 2)
}

test "counts that meet the minimums and are just as safe as the best single option are a plan" {
  game = game_of([responder(1, [([5, 5, 0], [0, 0, 0])])])
  mixed = plan(game, steps: 10, margins: [1], minimums: [1, 2, 0])
  expect model.meets(mixed.counts, [1, 2, 0]) and mixed.gain() == Fraction(0)

  single = plan_within(game, steps: 10, margins: [1], limit: 1, minimums: [0, 2, 0])
  expect single.counts == [0, 10, 0] and single.best_fixed == 0
}

test "the largest steps and minimums stay exact" {
  (game, high) = (readme_example(), Int.max_value())
  expect plan(game, high, [0], minimums: [high / 2, 1]).counts == [high / 2, high - high / 2]
  expect plan(game, high, [0], minimums: [high - 1, 0]).counts == [high - 1, 1]
  expect plan(game, high, [0], minimums: [high, 0]).counts == [high, 0]
}

test "a plan meets its minimums after a single program" {
  (margins, minimums) = ([1, 1, 1], [30, 30, 30])
  found = plan_within(office(), 100, margins, limit: 1, minimums)
  expect found.counts.all(count => count >= 30) and found.counts.sum() == 100
  expect found.safe_payoff.compare(Fraction(-63, 2)) >= 0
  expect found.bound.compare(Fraction(-351, 40)) >= 0
  expect plan(office(), 100, margins, minimums).counts == [30, 35, 35]
}

test "minimums that make no sense are refused, after the steps and margins" {
  (game, margins) = (office(), [1, 1, 1])
  expect plan(game, 100, margins, [10, 10]) fails :wrong_minimum_count
  expect plan(game, 100, margins, []) fails :wrong_minimum_count
  expect plan(game, 100, margins, [10, -1, 10]) fails :negative_minimum("check fish")
  expect plan(game, 100, margins, [34, 34, 33]) fails :minimums_above_steps
  expect plan(game, 100, margins, [Int.max_value(); 3]) fails :minimums_above_steps
  expect plan(game, 0, margins, [10, 10]) fails :too_few_steps
  expect plan(game, 100, [1, 1], [10, 10]) fails :wrong_margin_count
  expect plan_within(game, 100, [1, -1, 1], 1, [10, 10]) fails :negative_margin("wholesaler")
}

test "minimums that make every plan less safe than a single option are refused" {
  (game, minimums) = (readme_example(), [0, 10])
  reason = InvalidPlan.minimums_less_safe("inspect", Fraction(-4), Fraction(-28, 5))
  expect plan(game, steps: 100, margins: [3], minimums) fails e and e == reason
  expect "{reason}"
    == "counts that meet the minimums have a safe payoff of at most -28/5, "
      + "but always taking option \"inspect\" has -4"
}

test "even a minimum of 1 is refused if it makes every plan less safe than a single option" {
  expect plan(readme_example(), steps: 100, margins: [3], minimums: [0, 1]) fails e
    and e == InvalidPlan.minimums_less_safe("inspect", Fraction(-4), Fraction(-104, 25))
}

test "a limit is refused if it comes before any counts that are as safe as a single option" {
  (margins, minimums) = ([1, 1, 1], [60, 0, 0])
  expect plan(office(), 100, margins, minimums).counts == [60, 19, 21]
  expect plan_within(office(), 100, margins, limit: 1, minimums) fails :limit_too_low
  expect "{InvalidPlan.limit_too_low}"
    == "the search stopped at its limit before it found counts that meet the minimums "
      + "and are as safe as the best single option"
}

test "a report gives each minimum that's above zero beside its count" {
  report = "{plan(office(), 100, [1, 1, 1], minimums: [30, 0, 0])}"
  expect report.cut_text("\n\n").0 == """
    Counts to publish:
      check fruit  30 of 100  at least 30
      check fish   35 of 100
      check toys   35 of 100
    """
}

test "a report says that its bound is for counts that meet the minimums" {
  found = plan_within(office(), 100, [1, 1, 1], limit: 1, minimums: [30, 30, 30])
  expect "{found}".contains("check toys   {found.counts[2]} of 100  at least 30\n")
  expect "{found}".contains(
    "\nNo counts that meet the minimums can have a safe payoff above {found.bound}"
  )
}

test "minimums that are all zero leave the report as it is without them" {
  (margins, limit) = ([1, 1, 1], each(1, 1000))
  report = "{plan_within(office(), 100, margins, limit, minimums: [0, 0, 0])}"
  expect report == "{plan_within(office(), 100, margins, limit)}"
  expect not report.contains("minimum") and not report.contains("at least")
}
