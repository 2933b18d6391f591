import random
import sim
import tasks
import ./tests/support/corners { dot }
import ./tests/support/model
import ./tests/support/samples { Amount, game_of, readme_example, responder }

// This is the example in Conitzer and Sandholm's "Computing the Optimal Strategy to Commit to".
test "committing to a mix beats committing to either option" {
  best = solve(game_of([responder(1, [([2, 1], [1, 0]), ([4, 3], [0, 1])])]))
  expect best.odds.chances() == [Fraction(1, 2), Fraction(1, 2)]
  expect best.replies == [Reply { response: 1, tied_with: [0] }]
  expect best.payoff == Fraction(7, 2)
  expect best.fixed_payoffs == [Fraction(2), Fraction(3)] and best.best_fixed == 1
  expect best.gain() == Fraction(1, 2) and best.gain_over(0) == Fraction(3, 2)
}

test "the best odds equal published ones with the same chances" {
  odds = solve(readme_example()).odds
  expect odds == Odds([1, 3]) and odds == Odds([25, 75])
}

test "the best odds of 1/4 and 3/4 have shares of 1 and 3" {
  odds = solve(readme_example()).odds
  expect "{odds.shares} of {odds.total}" == "[1, 3] of 4"
}

test "a mix that's no better gives way to the first best single option" {
  // The first response holds at the odds 1/2, 0, 1/2, which bring 5, just as the second option
  // does.
  best =
    solve(game_of([responder(1, [([10, 5, 0, 5], [-1, 0, 1, 0]), ([0, 0, 0, 0], [0, 0, 0, 0])])]))
  expect best.odds.chances() == [Fraction(0), Fraction(1), Fraction(0), Fraction(0)]
  expect best.best_fixed == 1 and best.gain() == Fraction(0)
}

test "a game with one option and one response has an answer" {
  best = solve(game_of([responder(3, [([-7], [2])])]))
  expect best.odds.chances() == [Fraction(1)] and best.payoff == Fraction(-7)
  expect best.replies == [Reply { response: 0, tied_with: [] }]
}

test "a response that's a best reply at a single point is found" {
  narrow = responder(1, [([0, 0], [2, -1]), ([9, 9], [0, 0]), ([0, 0], [-2, 1])])
  best = solve(game_of([narrow]))
  expect best.odds.chances() == [Fraction(1, 3), Fraction(2, 3)] and best.gain() == Fraction(9)
  expect best.replies == [Reply { response: 1, tied_with: [0, 2] }]
}

test "the largest payoffs and likelihoods stay exact" {
  (low, high) = (Int.min_value(), Int.max_value())
  extreme = responder(high, [([high, low], [low, high]), ([low, high], [high, low + 1])])
  best = solve(game_of([extreme, extreme]))
  expect "{best.odds.chances()[0]}" == "18446744073709551614/36893488147419103229"
  expect "{best.payoff}" == "-9223372036854775807/36893488147419103229"
}

test "the policy keeps every rule" (seed: u32) {
  game = samples.small_game(seed)
  best = solve(game)
  expect_the_rules_of_any_answer(game, best)
  expect best.payoff == model.best_payoff(game) and best.is_known_best()
}

fn expect_the_rules_of_any_answer(game: Game, best: Policy) {
  var sum = Fraction(0)
  for chance in best.odds.chances() {
    expect chance.compare(Fraction(0)) >= 0
    sum = sum.add(chance)
  }

  expect sum == Fraction(1)

  shares = best.odds.shares.map(share => share.to_int() else panic("the game is small"))
  var common = 0
  for share in shares { common = common.gcd(share) }
  expect common == 1

  for kind, each in game.responders {
    predicted = best.replies[kind]
    chosen = each.responses[predicted.response]
    for at, other in each.responses {
      margin = dot(chosen.responder_payoffs, shares) - dot(other.responder_payoffs, shares)
      expect margin >= 0
      expect predicted.tied_with.has(at) == (margin == 0 and at != predicted.response)
      expect margin > 0 or dot(chosen.leader_payoffs, shares) >= dot(other.leader_payoffs, shares)
    }
  }

  expect best.payoff == model.payoff(game, shares)
  expect assess(game, best.odds).payoff == best.payoff
  for option in 0..game.options.size {
    fixed = model.payoff(game, List.filled_by(game.options.size, at => Int(at == option)))
    expect best.fixed_payoffs[option] == fixed
    expect fixed.add(best.gain_over(option)) == best.payoff
    expect best.gain().compare(best.gain_over(option)) <= 0
  }

  expect best.gain().compare(Fraction(0)) >= 0
  expect (best.gain() == Fraction(0)) == (best.odds.chances()[best.best_fixed] == Fraction(1))
}

test "at every limit, the answer keeps the rules, and is no worse than before" (seed: u32) {
  var rng = random.new(seed)
  game = each(
    samples.small_game(seed),
    samples.random_game(edit rng, option_count: 3, responder_count: 6, max_responses: 4),
  )
  whole = solve(game)
  var before = whole.fixed_payoffs[whole.best_fixed]
  for limit in 1..=whole.programs_solved {
    found = solve_within(game, limit)
    expect_the_rules_of_any_answer(game, found)
    expect found.programs_solved <= limit
    expect found.payoff.compare(before) >= 0 and found.bound.compare(whole.payoff) >= 0
    expect found.is_known_best() == (found.bound == found.payoff)
    expect "{found}".contains("stopped at its limit") == not found.is_known_best()
    before = found.payoff
  }

  for limit in [whole.programs_solved, whole.programs_solved + 1, Int.max_value()] {
    expect solve_within(game, limit) == whole
  }
}

test "a limit that isn't reached changes nothing in the report" {
  best = solve_within(readme_example(), limit: 100)
  expect best.odds.chances() == [Fraction(1, 4), Fraction(3, 4)]
  expect best.payoff == Fraction(-1) and best.bound == Fraction(-1) and best.is_known_best()
  expect "{best}" == """
    Odds to announce:
      inspect       1/4 (about 0.250)
      wave through  3/4 (about 0.750)

    Predicted responses:
      supplier  comply  tied with cheat

    Expected payoff, against the best fixed choice:
      these odds      -1
      always inspect  -4
      gain            3
    """
}

test "a limit below 1 panics" {
  sim.allow_panics(1)
  (game, limit) = (readme_example(), each(0, -1, Int.min_value()))
  expect tasks.isolated(() => solve_within(game, limit)) fails tasks.StopReport { .. }
}

// Supplier number s is fined s times `fine`.
fn ten_shipments(suppliers: Size, harms: [Int], fine: Int) -> Game {
  game_of(List.filled_by(suppliers, at => {
    s = at + 1
    savings = List.filled_by(10, bad => 5 + (s * (bad + 1) + (bad + 1) * (bad + 1)) % 53)
    samples.supplier(samples.checks(kinds: 10, count: 1), harms, savings, fine: fine * s)
  }))
}

// Without a limit, this takes 435,136 programs.
test "ten suppliers and ten equally harmful shipments get good odds from 2,000 programs" {
  set_time_limit(60s)
  game = ten_shipments(suppliers: 10, harms: [50; 10], fine: 20)
  found = solve_within(game, limit: 2000)
  expect found.programs_solved <= 2000 and found.fixed_payoffs == List.filled(10, Fraction(-50))
  expect assess(game, Odds([1; 10])).payoff == Fraction(-45)
  expect found.payoff.compare(Fraction(-45)) > 0

  assessed = assess(game, found.odds)
  expect assessed.payoff == found.payoff and assessed.replies == found.replies
  expect found.bound.compare(Fraction(-33_911_245_879_528, 783_983_132_259)) >= 0
  expect not found.is_known_best() and "{found}".contains("The search stopped at its limit")
  expect "{found}".contains("No odds can bring more than {found.bound} (about ")
}

test "a responder with no likelihood changes no odds, even among equally good ones" (seed: u32) {
  game = samples.small_game(seed)
  var rng = random.new(seed)
  absent = samples.random_game(edit rng, game.options.size, 1, max_responses: 4).responders[0]
  var responders = copy game.responders
  responders.insert(rng.between(0, responders.size), Responder { ..absent, likelihood: 0 })

  best = solve(game_of(responders))
  expect best.odds.chances() == solve(game).odds.chances()
  expect best.replies.size == game.responders.size + 1
}

// The first response's linear program is the first one in simplex.tests that can cycle.
test "a game that could make the simplex method cycle gets an answer" {
  game = game_of([
    responder(1, [
      ([1, 1, 1, 1, 0], [0, 0, 0, 0, 0]),
      ([-1, -1, -1, -1, -1], [26, 6, 4, 6, -21]),
      ([-2, -2, -2, -2, -2], [26, -24, -17, 2, 17]),
      ([-3, -3, -3, -3, -3], [26, 14, 12, 17, -10]),
    ]),
  ])

  expect solve(game).payoff == model.best_payoff(game)
}

// Many of the 715 options are equally good against each response.
test "an office that checks four of thirteen kinds of shipment gets its answer in good time" {
  set_time_limit(60s)
  var rng = random.new(1)
  checks = samples.checks(kinds: 13, count: 4)
  harms = List.filled_by(13, _ => rng.between(20, 99))
  game = game_of(List.filled_by(2, _ => {
    savings = List.filled_by(13, _ => rng.between(10, 60))
    samples.supplier(checks, harms, savings, fine: rng.between(20, 60))
  }))

  expect "{solve(game).payoff}" == "-54309776771250/2357948735687"
}

test "a game with 50,000 options gets its answer in good time" {
  rising = List.filled_by(50_000, option => option)
  falling = rising.reversed()
  best = solve(game_of([responder(1, [(rising, rising), (falling, falling)])]))
  expect best.payoff == Fraction(49_999) and best.best_fixed == 0
}

// No response makes any difference to the leader.
fn easy_game(options: Size, responders: Size) -> Game {
  var rng = random.new(1)
  game_of(List.filled_by(responders, _ => {
    leaders = List.filled_by(options, _ => rng.between(-99, 99))
    own = List.filled_by(2, _ => List.filled_by(options, _ => rng.between(-99, 99)))
    responder(rng.between(1, 9), own.map(payoffs => (leaders, payoffs)))
  }))
}

// One program settles these games, so what's timed is everything around the search. Work that grows
// with the square of either count shows as this test running out of time.
test "every call keeps up with many options, or many responders" {
  (options, responders) = each((40_000, 2), (2, 40_000))
  game = easy_game(options, responders)
  best = solve(game)
  expect best.programs_solved == 1 and assess(game, best.odds).payoff == best.payoff
  expect "{best}".lines().size > options + responders

  likelihoods = game.responders.sum(kind => kind.likelihood)
  for option in 0..options {
    sum = game.responders.sum(kind => kind.likelihood * kind.responses[0].leader_payoffs[option])
    expect Fraction(sum, likelihoods).add(best.gain_over(option)) == best.payoff
  }
}

test "odds aren't assessed with a negative margin, or the wrong number of margins" {
  (game, odds) = (readme_example(), Odds([1, 3]))
  expect assess_with_margins(game, odds, [-1]) fails :negative_margin("supplier")
  expect assess_with_margins(game, odds, []) fails :wrong_margin_count
  expect assess_with_margins(game, odds, [1, 1]) fails :wrong_margin_count
}

test "with no margin, a plan may rest on a tie" {
  best = plan(readme_example(), steps: 100, margins: [0])
  expect best.counts == [25, 75] and "{best.odds.shares}" == "[1, 3]"
  expect best.replies == [Reply { response: 0, tied_with: [1] }]
  expect best.risks == [Risk { close: [], counted: 0 }]
  expect best.payoff == Fraction(-1) and best.safe_payoff == Fraction(-1)
}

test "a plan in ten steps gives up a little to stay whole" {
  best = plan(readme_example(), steps: 10, margins: [0])
  expect best.counts == [3, 7] and not best.replies[0].is_tied()
  expect best.payoff == Fraction(-6, 5) and best.safe_payoff == Fraction(-6, 5)
  expect best.gain() == Fraction(14, 5)
}

test "a plan keeps a harmful response exactly its margin away" {
  best = plan(readme_example(), steps: 100, margins: [1])
  expect best.counts == [50, 50] and best.risks == [Risk { close: [], counted: 0 }]
  expect best.payoff == Fraction(-2) and best.safe_payoff == Fraction(-2)
  expect best.gain() == Fraction(2)
}

test "a margin that no odds can keep leads to the safest single option" {
  best = plan(readme_example(), steps: 100, margins: [4])
  expect best.counts == [100, 0] and best.risks == [Risk { close: [1], counted: 0 }]
  expect best.safe_payoff == Fraction(-4) and best.gain() == Fraction(0)
}

test "a plan is refused for too few steps, a negative margin or the wrong number of margins" {
  game = readme_example()
  expect plan(game, steps: each(0, Int.min_value()), margins: [1]) fails :too_few_steps
  expect plan(game, steps: 100, margins: [-1]) fails :negative_margin("supplier")
  expect plan(game, steps: 100, margins: [1, 1]) fails :wrong_margin_count
  expect plan_within(game, steps: 100, margins: [], limit: 1) fails :wrong_margin_count
}

test "each refusal of a plan says why" {
  expect "{InvalidPlan.too_few_steps}" == "a plan needs at least one step"
  expect "{InvalidPlan.wrong_margin_count}" == "there has to be one margin for each responder"
  expect "{InvalidPlan.negative_margin("a")}" == "responder \"a\" has a negative margin"
}

test "a response that's never a best reply can still be close" {
  game = game_of([responder(1, [([10, 6], [1, 5]), ([-50, 0], [0, 0])])])
  narrow = plan(game, steps: 4, margins: [1])
  expect narrow.counts == [4, 0] and narrow.safe_payoff == Fraction(10)

  wide = plan(game, steps: 4, margins: [2])
  expect wide.fixed_safe_payoffs == [Fraction(-50), Fraction(6)] and wide.counts == [3, 1]
  expect wide.payoff == Fraction(9)
    and wide.safe_payoff == Fraction(9)
    and wide.gain() == Fraction(3)
}

test "five suppliers and ten shipments get the best plan in percents" {
  set_time_limit(60s)
  game = ten_shipments(suppliers: 5, harms: List.filled_by(10, at => 10 * (at + 1)), fine: 60)
  best = plan(game, steps: 100, margins: [2; 5])
  expect best.safe_payoff == Fraction(-138, 5) and best.bound == Fraction(-138, 5)
  expect best.gain() == Fraction(132, 5)

  given = Odds([0, 5, 8, 13, 17, 10, 9, 15, 11, 12])
  expect assess_with_margins(game, given, [2; 5]).safe_payoff == best.safe_payoff
}

test "ten suppliers and ten equally harmful shipments get a whole plan from a limited search" {
  set_time_limit(60s)
  (limit, least) = each((2000, -45), (1, -50))
  game = ten_shipments(suppliers: 10, harms: [50; 10], fine: 20)
  found = plan_within(game, steps: 100, margins: [1; 10], limit)
  expect found.programs_solved <= limit and found.counts.sum() == 100
  expect found.safe_payoff.compare(Fraction(least)) >= 0
  expect assess_with_margins(game, found.odds, [1; 10]).safe_payoff == found.safe_payoff
  expect not found.is_known_best() and "{found}".contains("The search stopped at its limit")
  expect "{found}".contains("No counts can have a safe payoff above {found.bound} (about ")
}

test "at every limit, a plan keeps the rules, and is no worse than before" (seed: u32) {
  set_time_limit(60s)
  var rng = random.new(seed)
  game =
    each(samples.small_game(seed), samples.inspection(edit rng, kinds: 3, checked: 1, suppliers: 2))
  (steps, margins) = (rng.between(1, 12), samples.margins(edit rng, game))
  whole = plan(game, steps, margins)
  expect whole.safe_payoff == model.best_safe_payoff(game, steps, margins) and whole.is_known_best()

  var before = plan_within(game, steps, margins, limit: 1)
  for limit in 1..=whole.programs_solved {
    found = plan_within(game, steps, margins, limit)
    expect found.programs_solved == limit
    expect found.counts.sum() == steps and found.odds == Odds(found.counts)
    expect found.payoff == model.payoff(game, found.counts)
    expect found.safe_payoff == model.safe_payoff(game, found.counts, margins)
    expect (found.gain() == Fraction(0)) == (found.counts[found.best_fixed] == steps)
    expect found.safe_payoff.compare(before.safe_payoff) >= 0
      and found.bound.compare(before.bound) <= 0
    expect "{found}".contains("stopped at its limit") == (found.bound != found.safe_payoff)
    before = found
  }

  expect before == whole and plan_within(game, steps, margins, Int.max_value()) == whole
}

test "a responder with no likelihood changes no counts, even among equally good ones" (seed: u32) {
  var rng = random.new(seed)
  game =
    each(samples.small_game(seed), samples.inspection(edit rng, kinds: 4, checked: 2, suppliers: 2))
  (steps, margins) = (rng.between(1, 30), samples.margins(edit rng, game))
  absent = samples.random_game(edit rng, game.options.size, 1, max_responses: 4).responders[0]
  padded = game_of([Responder { ..absent, likelihood: 0 }] + game.responders)
  expect plan(padded, steps, [3] + margins).counts == plan(game, steps, margins).counts
}

test "the largest steps, margins, payoffs and likelihoods stay exact" {
  (low, high) = (Int.min_value(), Int.max_value())
  expect plan(readme_example(), high, [0]).counts == [high / 4 + 1, high - high / 4 - 1]

  // The first response leads by the margin from a chance of about 3/4 for the first option.
  extreme = responder(high, [([0, high], [high, low]), ([low, low], [low, high])])
  best = plan(game_of([extreme, extreme]), steps: high, margins: [high, high])
  expect best.counts == [high - high / 4, high / 4] and best.safe_payoff == Fraction(high / 4)
}

test "a plan's report has no list of close responses if there are none" {
  expect "{plan(readme_example(), steps: 100, margins: [1])}" == """
    Counts to publish:
      inspect       50 of 100
      wave through  50 of 100

    Predicted responses:
      supplier  comply

    Ordinary payoff, if each responder does as predicted:
      this plan  -2

    Safe payoff, allowing for close responses, against the best fixed choice:
      this plan       -2
      always inspect  -4
      gain            2
    """
}

test "a plan's report names a close response that isn't counted" {
  report = "{plan(readme_example(), steps: 100, margins: [4])}"
  expect report.contains("Close responses:\n  supplier  cheat\n\n")
}

test "counting the leader's payoffs in cents doesn't weaken a limited plan's bound" {
  cents = game_of([responder(1, [([-400, 0], [0, 0]), ([-400, -2000], [-3, 1])])])
  found = plan_within(cents, steps: 10, margins: [0], limit: 1)
  expect found.bound == Fraction(-120)
}

test "a plan's limit below 1 panics" {
  sim.allow_panics(1)
  (game, limit) = (readme_example(), each(0, -1))
  expect tasks.isolated(() => plan_within(game, 100, [1], limit)) fails tasks.StopReport { .. }
}

test "a plan keeps up with many options, or many responders" {
  set_time_limit(30s)
  (options, responders) = each((40_000, 2), (2, 40_000))
  best = plan(easy_game(options, responders), steps: 100, margins: List.filled(responders, 5))
  expect best.programs_solved == 1 and best.gain() == Fraction(0)
  expect "{best}".lines().size > options + responders
}

test "each margin costs what the README's table says" {
  (margin, inspected, safe) =
    each((0, 25, -1), (1, 50, -2), (2, 75, -3), (3, 100, -4), (99, 100, -4))
  best = plan(readme_example(), steps: 100, margins: [margin])
  expect best.counts[0] == inspected and best.safe_payoff == Fraction(safe)
  expect best.gain() == Fraction(safe + 4)
}

test "a plan gives each option its minimum, and gives the minimums back" {
  best = plan(readme_example(), steps: 100, margins: [1], minimums: [60, 10])
  expect best.counts == [60, 40] and best.minimums == [60, 10]
  expect best.replies == [Reply { response: 0, tied_with: [] }]
  expect best.risks == [Risk { close: [], counted: 0 }]
  expect best.payoff == Fraction(-12, 5) and best.safe_payoff == Fraction(-12, 5)
  expect best.gain() == Fraction(8, 5)
  expect "{best}" == """
    Counts to publish:
      inspect       60 of 100  at least 60
      wave through  40 of 100  at least 10

    Predicted responses:
      supplier  comply

    Ordinary payoff, if each responder does as predicted:
      this plan  -12/5 (about -2.400)

    Safe payoff, allowing for close responses, against the best fixed choice:
      this plan       -12/5 (about -2.400)
      always inspect  -4
      gain            8/5 (about 1.600)
    """
}

test "minimums that are all zero are the same as none" (seed: u32) {
  var rng = random.new(seed)
  game = samples.small_game(seed)
  (steps, margins) = (rng.between(1, 30), samples.margins(edit rng, game))
  zeros = List.filled(game.options.size, 0)
  expect plan(game, steps, margins, zeros) == plan(game, steps, margins)
  expect plan_within(game, steps, margins, 2, zeros) == plan_within(game, steps, margins, 2)
}

test "minimums that make every plan less safe than a single option are refused" {
  (game, minimums) = (readme_example(), [0, 10])
  reason = InvalidPlan.minimums_less_safe("inspect", Fraction(-4), Fraction(-28, 5))
  expect plan(game, steps: 100, margins: [3], minimums) fails e and e == reason
  expect "{reason}"
    == "counts that meet the minimums have a safe payoff of at most -28/5, "
      + "but always taking option \"inspect\" has -4"
}

test "even a minimum of 1 is refused if it makes every plan less safe than a single option" {
  expect plan(readme_example(), steps: 100, margins: [3], minimums: [0, 1]) fails e
    and e == InvalidPlan.minimums_less_safe("inspect", Fraction(-4), Fraction(-104, 25))
}

test "counts that meet the minimums and are just as safe as the best single option are a plan" {
  game = game_of([responder(1, [([5, 5, 0], [0, 0, 0])])])
  mixed = plan(game, steps: 10, margins: [1], minimums: [1, 2, 0])
  expect model.meets(mixed.counts, [1, 2, 0]) and mixed.gain() == Fraction(0)

  single = plan_within(game, steps: 10, margins: [1], limit: 1, minimums: [0, 2, 0])
  expect single.counts == [0, 10, 0] and single.best_fixed == 0
}

// Returns the plan, unless it's refused for a reason that's true of `best`, the highest safe payoff
// of any counts that meet the minimums.
fn plan_unless_less_safe(
  game: Game,
  steps: Int,
  margins: [Int],
  limit: Int,
  minimums: [Int],
  best: Fraction,
) -> Plan? {
  plan_within(game, steps, margins, limit, minimums) catch reason {
    if reason is :limit_too_low { return none }
    :minimums_less_safe(name, fixed, bound) = reason else panic("{reason}")
    expect fixed == model.safe_payoff(game, game.options.map(each => Int(each == name)), margins)
    expect best.compare(bound) <= 0 and bound.compare(fixed) < 0
    return none
  }
}

test "at every limit, a plan meets its minimums and the other rules, or is rightly refused" (
  seed: u32,
) {
  set_time_limit(60s)
  var rng = random.new(seed)
  game =
    each(samples.small_game(seed), samples.inspection(edit rng, kinds: 3, checked: 1, suppliers: 2))
  (steps, margins) = (rng.between(1, 12), samples.margins(edit rng, game))
  minimums = samples.minimums(edit rng, game, steps)
  best = model.best_safe_payoff(game, steps, margins, minimums)
  best_fixed = model.best_safe_payoff(game, 1, margins)
  if best.compare(best_fixed) < 0 {
    expect plan(game, steps, margins, minimums) fails :minimums_less_safe(_, fixed, bound)
      and fixed == best_fixed
      and bound == best
    expect plan_within(game, steps, margins, 1000, minimums) fails :minimums_less_safe(_, _, _)
    for limit in 1..=20 {
      expect plan_unless_less_safe(game, steps, margins, limit, minimums, best) is none
    }

    return
  }

  whole = plan(game, steps, margins, minimums)
  expect whole.safe_payoff == best and whole.is_known_best()

  var before: Plan? = none
  for limit in 1..=max(1, whole.programs_solved) {
    found = plan_unless_less_safe(game, steps, margins, limit, minimums, best) else {
      expect before is none
      continue
    }

    expect found.programs_solved == min(limit, whole.programs_solved)
    expect found.counts.sum() == steps and model.meets(found.counts, minimums)
    expect found.safe_payoff == model.safe_payoff(game, found.counts, margins)
    expect found.gain() == found.safe_payoff.sub(best_fixed)
      and found.gain().compare(Fraction(0)) >= 0
    if before is some(earlier) {
      expect found.safe_payoff.compare(earlier.safe_payoff) >= 0
        and found.bound.compare(earlier.bound) <= 0
    }

    before = found
  }

  expect before == whole
}

test "five suppliers and ten shipments get the best plan that checks each one 5 times" {
  set_time_limit(60s)
  game = ten_shipments(suppliers: 5, harms: List.filled_by(10, at => 10 * (at + 1)), fine: 60)
  best = plan(game, steps: 100, margins: [2; 5], minimums: [5; 10])
  expect best.safe_payoff == Fraction(-1923, 50) and best.bound == Fraction(-1923, 50)
  expect best.gain() == Fraction(777, 50) and best.counts.all(count => count >= 5)

  given = Odds([5, 5, 5, 11, 16, 11, 8, 14, 12, 13])
  expect assess_with_margins(game, given, [2; 5]).safe_payoff == best.safe_payoff
}

test "the largest steps and minimums stay exact" {
  (game, high) = (readme_example(), Int.max_value())
  expect plan(game, high, [0], minimums: [high / 2, 1]).counts == [high / 2, high - high / 2]
  expect plan(game, high, [0], minimums: [high - 1, 0]).counts == [high - 1, 1]
  expect plan(game, high, [0], minimums: [high, 0]).counts == [high, 0]
}

// A constraint for each minimum would take 40,000 times 40,000 numbers.
test "minimums for every option keep up with many options, or many responders" {
  set_time_limit(30s)
  (options, responders) = each((40_000, 2), (2, 40_000))
  nothing = List.filled(options, 0)
  game = game_of(List.filled(responders, responder(1, [(nothing, nothing)])))
  best = plan(
    game,
    steps: 100_000,
    margins: List.filled(responders, 5),
    minimums: List.filled(options, 2),
  )
  expect best.programs_solved == 1 and best.counts.all(count => count >= 2)
  expect "{best}".count("at least 2") == options
}

test "a responder with no likelihood changes no counts that meet minimums" (seed: u32) {
  var rng = random.new(seed)
  game = samples.inspection(edit rng, kinds: 4, checked: 2, suppliers: 2)
  (steps, margins) = (rng.between(1, 30), samples.margins(edit rng, game))
  minimums = samples.minimums(edit rng, game, steps)
  absent = samples.random_game(edit rng, game.options.size, 1, max_responses: 4).responders[0]
  padded = game_of([Responder { ..absent, likelihood: 0 }] + game.responders)
  alone = plan(game, steps, margins, minimums) catch reason {
    expect plan(padded, steps, [3] + margins, minimums) fails same and same == reason
    return
  }

  expect plan(padded, steps, [3] + margins, minimums).counts == alone.counts
}

// Returns the plan with no limit, which mustn't take more than this many programs.
fn quick_plan(
  programs: Int,
  game: Game,
  steps: Int,
  margins: [Int],
  minimums: [Int]? = none,
) -> Plan {
  limited = plan_within(game, steps, margins, programs, minimums)
  expect limited.is_known_best()
  best = plan(game, steps, margins, minimums)
  expect best == limited
  best
}

fn two_checks_of_seven() -> Game {
  samples.costly_checks(
    checked: 2,
    costs: [0, 3, 0, 0, 1, 0, 3],
    harms: [10, 50, 10, 10, 10, 20, 10],
    savings: [25, 10, 5, 5, 20, 20, 5],
    fine: 20,
  )
}

test "two costly checks of seven kinds get the best plan quickly" {
  best = quick_plan(200, two_checks_of_seven(), steps: 100, margins: [1])
  expect best.safe_payoff == Fraction(-669, 100) and best.gain() == Fraction(331, 100)
}

test "two costly checks of seven kinds get a whole plan from a single program" {
  found = plan_within(two_checks_of_seven(), steps: 100, margins: [1], limit: 1)
  expect found.counts.sum() == 100 and found.safe_payoff.compare(Fraction(-10)) >= 0
  expect found.bound.compare(Fraction(-669, 100)) >= 0
}

test "two costly checks of six kinds get the best plan quickly" {
  game = samples.costly_checks(
    checked: 2,
    costs: [3, 0, 1, 2, 3, 0],
    harms: [10, 10, 10, 50, 10, 50],
    savings: [30, 5, 30, 25, 25, 15],
    fine: 30,
  )
  best = quick_plan(200, game, steps: 100, margins: [1])
  expect best.safe_payoff == Fraction(-471, 50) and best.gain() == Fraction(29, 50)
}

test "two costly checks of eight kinds get the best plan quickly" {
  game = samples.costly_checks(
    checked: 2,
    costs: [2, 2, 0, 3, 1, 0, 1, 0],
    harms: [10, 50, 10, 10, 10, 20, 10, 10],
    savings: [30, 15, 25, 5, 20, 15, 5, 30],
    fine: 20,
  )
  best = quick_plan(200, game, steps: 100, margins: [1])
  expect best.safe_payoff == Fraction(-367, 50) and best.gain() == Fraction(133, 50)
}

test "up to two inspectors and three tests get the best plan quickly" {
  (saving, safe) =
    each((30, Fraction(-566, 73)), (20, Fraction(-1918, 365)), (40, Fraction(-3743, 365)))
  inspectors = Amount { most: 2, cost: 3, fine: 11 }
  game = samples.amounts(inspectors, tests: Amount { most: 3, cost: 5, fine: 20 }, saving)
  best = quick_plan(200, game, steps: 365, margins: [1])
  expect best.safe_payoff == safe
  if saving == 30 { expect best.gain() == Fraction(18, 73) }
}

test "up to three inspectors and three tests get the best plan quickly" {
  inspectors = Amount { most: 3, cost: 10, fine: 14 }
  game = samples.amounts(inspectors, tests: Amount { most: 3, cost: 8, fine: 20 }, saving: 32)
  best = quick_plan(200, game, steps: 365, margins: [1])
  expect best.safe_payoff == Fraction(-4824, 365) and best.gain() == Fraction(1016, 365)
}

test "a line of best odds in very many steps gets the best plan quickly" {
  (steps, safe) = each((10_000, Fraction(-639, 1250)), (1_000_000, Fraction(-63889, 125000)))
  expect quick_plan(200, samples.line_between_counts(), steps, margins: [1, 1]).safe_payoff == safe
}

test "a line of best odds that comes of minimums of 1 gets the best plan quickly" {
  best = quick_plan(
    200,
    samples.line_between_counts_at_minimums(),
    10_000,
    margins: [0, 1],
    minimums: [1; 5],
  )
  expect best.safe_payoff == Fraction(-10011, 50000)
}

fn sixty_kinds(harms: [Int], savings: [Int]) -> Game {
  game_of([samples.supplier(samples.checks(kinds: 60, count: 1), harms, savings, fine: 60)])
}

test "sixty kinds in twenty days have the twenty most harmful checked once each" {
  set_time_limit(10s)
  game = sixty_kinds(harms: List.filled_by(60, at => 10 + at), savings: [5; 60])
  best = quick_plan(100, game, steps: 20, margins: [1])
  expect best.safe_payoff == Fraction(-49) and best.gain() == Fraction(19)
  expect best.counts == List.filled_by(60, at => Int(at >= 40))
}

test "sixty equally harmful kinds with a wide margin get the best plan quickly" {
  set_time_limit(10s)
  savings = List.filled_by(60, at => [5, 12, 9, 6, 13, 10, 7, 14, 11, 8][at % 10])
  best = quick_plan(100, sixty_kinds(harms: [50; 60], savings), steps: 100, margins: [5])
  expect best.safe_payoff == Fraction(-49) and best.gain() == Fraction(1)
}
