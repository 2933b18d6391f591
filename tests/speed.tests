// Games that are large, or that a plain search stalls on. Each has to get the right answer in few
// programs, or within its test's time.

import announce {
  Fraction, Game, Odds, Plan, assess, assess_with_margins, plan, plan_within, solve, solve_within,
}
import random
import ./support/samples { Amount, game_of, responder }

// Many of the 715 options are equally good against each response.
test "an office that checks four of thirteen kinds of shipment gets its answer in good time" {
  set_time_limit(60s)
  var rng = random.new(1)
  checks = samples.checks(kinds: 13, count: 4)
  harms = List.filled_by(13, _ => rng.between(20, 99))
  game = game_of(List.filled_by(2, _ => {
    savings = List.filled_by(13, _ => rng.between(10, 60))
    samples.supplier(checks, harms, savings, fine: rng.between(20, 60))
  }))

  expect "{solve(game).payoff}" == "-54309776771250/2357948735687"
}

// Supplier number s is fined s times `fine`.
fn ten_shipments(suppliers: Size, harms: [Int], fine: Int) -> Game {
  game_of(List.filled_by(suppliers, at => {
    s = at + 1
    savings = List.filled_by(10, bad => 5 + (s * (bad + 1) + (bad + 1) * (bad + 1)) % 53)
    samples.supplier(samples.checks(kinds: 10, count: 1), harms, savings, fine: fine * s)
  }))
}

// Without a limit, this takes 435,136 programs.
test "ten suppliers and ten equally harmful shipments get good odds from 2,000 programs" {
  set_time_limit(60s)
  game = ten_shipments(suppliers: 10, harms: [50; 10], fine: 20)
  found = solve_within(game, limit: 2000)
  expect found.programs_solved <= 2000 and found.fixed_payoffs == List.filled(10, Fraction(-50))
  expect assess(game, Odds([1; 10])).payoff == Fraction(-45)
  expect found.payoff.compare(Fraction(-45)) > 0

  assessed = assess(game, found.odds)
  expect assessed.payoff == found.payoff and assessed.replies == found.replies
  expect found.bound.compare(Fraction(-33_911_245_879_528, 783_983_132_259)) >= 0
  expect not found.is_known_best() and "{found}".contains("The search stopped at its limit")
  expect "{found}".contains("No odds can bring more than {found.bound} (about ")
}

test "a game with 50,000 options gets its answer in good time" {
  rising = List.filled_by(50_000, option => option)
  falling = rising.reversed()
  best = solve(game_of([responder(1, [(rising, rising), (falling, falling)])]))
  expect best.payoff == Fraction(49_999) and best.best_fixed == 0
}

// No response makes any difference to the leader.
fn easy_game(options: Size, responders: Size) -> Game {
  var rng = random.new(1)
  game_of(List.filled_by(responders, _ => {
    leaders = List.filled_by(options, _ => rng.between(-99, 99))
    own = List.filled_by(2, _ => List.filled_by(options, _ => rng.between(-99, 99)))
    responder(rng.between(1, 9), own.map(payoffs => (leaders, payoffs)))
  }))
}

// One program settles these games, so what's timed is everything around the search. Work that grows
// with the square of either count shows as this test running out of time.
test "every call keeps up with many options, or many responders" {
  (options, responders) = each((40_000, 2), (2, 40_000))
  game = easy_game(options, responders)
  best = solve(game)
  expect best.programs_solved == 1 and assess(game, best.odds).payoff == best.payoff
  expect "{best}".lines().size > options + responders

  likelihoods = game.responders.sum(kind => kind.likelihood)
  for option in 0..options {
    sum = game.responders.sum(kind => kind.likelihood * kind.responses[0].leader_payoffs[option])
    expect Fraction(sum, likelihoods).add(best.gain_over(option)) == best.payoff
  }
}

test "a plan keeps up with many options, or many responders" {
  set_time_limit(30s)
  (options, responders) = each((40_000, 2), (2, 40_000))
  best = plan(easy_game(options, responders), steps: 100, margins: List.filled(responders, 5))
  expect best.programs_solved == 1 and best.gain() == Fraction(0)
  expect "{best}".lines().size > options + responders
}

// A constraint for each minimum would take 40,000 times 40,000 numbers.
test "minimums for every option keep up with many options, or many responders" {
  set_time_limit(30s)
  (options, responders) = each((40_000, 2), (2, 40_000))
  nothing = List.filled(options, 0)
  game = game_of(List.filled(responders, responder(1, [(nothing, nothing)])))
  best = plan(
    game,
    steps: 100_000,
    margins: List.filled(responders, 5),
    minimums: List.filled(options, 2),
  )
  expect best.programs_solved == 1 and best.counts.all(count => count >= 2)
  expect "{best}".count("at least 2") == options
}

test "five suppliers and ten shipments get the best plan in percents" {
  set_time_limit(60s)
  game = ten_shipments(suppliers: 5, harms: List.filled_by(10, at => 10 * (at + 1)), fine: 60)
  best = plan(game, steps: 100, margins: [2; 5])
  expect best.safe_payoff == Fraction(-138, 5) and best.bound == Fraction(-138, 5)
  expect best.gain() == Fraction(132, 5)

  given = Odds([0, 5, 8, 13, 17, 10, 9, 15, 11, 12])
  expect assess_with_margins(game, given, [2; 5]).safe_payoff == best.safe_payoff
}

test "five suppliers and ten shipments get the best plan that checks each one 5 times" {
  set_time_limit(60s)
  game = ten_shipments(suppliers: 5, harms: List.filled_by(10, at => 10 * (at + 1)), fine: 60)
  best = plan(game, steps: 100, margins: [2; 5], minimums: [5; 10])
  expect best.safe_payoff == Fraction(-1923, 50) and best.bound == Fraction(-1923, 50)
  expect best.gain() == Fraction(777, 50) and best.counts.all(count => count >= 5)

  given = Odds([5, 5, 5, 11, 16, 11, 8, 14, 12, 13])
  expect assess_with_margins(game, given, [2; 5]).safe_payoff == best.safe_payoff
}

test "ten suppliers and ten equally harmful shipments get a whole plan from a limited search" {
  set_time_limit(60s)
  (limit, least) = each((2000, -45), (1, -50))
  game = ten_shipments(suppliers: 10, harms: [50; 10], fine: 20)
  found = plan_within(game, steps: 100, margins: [1; 10], limit)
  expect found.programs_solved <= limit and found.counts.sum() == 100
  expect found.safe_payoff.compare(Fraction(least)) >= 0
  expect assess_with_margins(game, found.odds, [1; 10]).safe_payoff == found.safe_payoff
  expect not found.is_known_best() and "{found}".contains("The search stopped at its limit")
  expect "{found}".contains("No counts can have a safe payoff above {found.bound} (about ")
}

// Returns the plan with no limit, which mustn't take more than this many programs.
fn quick_plan(
  programs: Int,
  game: Game,
  steps: Int,
  margins: [Int],
  minimums: [Int]? = none,
) -> Plan {
  limited = plan_within(game, steps, margins, programs, minimums)
  expect limited.is_known_best()
  best = plan(game, steps, margins, minimums)
  expect best == limited
  best
}

fn two_checks_of_seven() -> Game {
  samples.costly_checks(
    checked: 2,
    costs: [0, 3, 0, 0, 1, 0, 3],
    harms: [10, 50, 10, 10, 10, 20, 10],
    savings: [25, 10, 5, 5, 20, 20, 5],
    fine: 20,
  )
}

test "two costly checks of seven kinds get the best plan quickly" {
  best = quick_plan(200, two_checks_of_seven(), steps: 100, margins: [1])
  expect best.safe_payoff == Fraction(-669, 100) and best.gain() == Fraction(331, 100)
}

test "two costly checks of seven kinds get a whole plan from a single program" {
  found = plan_within(two_checks_of_seven(), steps: 100, margins: [1], limit: 1)
  expect found.counts.sum() == 100 and found.safe_payoff.compare(Fraction(-10)) >= 0
  expect found.bound.compare(Fraction(-669, 100)) >= 0
}

test "two costly checks of six kinds get the best plan quickly" {
  game = samples.costly_checks(
    checked: 2,
    costs: [3, 0, 1, 2, 3, 0],
    harms: [10, 10, 10, 50, 10, 50],
    savings: [30, 5, 30, 25, 25, 15],
    fine: 30,
  )
  best = quick_plan(200, game, steps: 100, margins: [1])
  expect best.safe_payoff == Fraction(-471, 50) and best.gain() == Fraction(29, 50)
}

test "two costly checks of eight kinds get the best plan quickly" {
  game = samples.costly_checks(
    checked: 2,
    costs: [2, 2, 0, 3, 1, 0, 1, 0],
    harms: [10, 50, 10, 10, 10, 20, 10, 10],
    savings: [30, 15, 25, 5, 20, 15, 5, 30],
    fine: 20,
  )
  best = quick_plan(200, game, steps: 100, margins: [1])
  expect best.safe_payoff == Fraction(-367, 50) and best.gain() == Fraction(133, 50)
}

test "up to two inspectors and three tests get the best plan quickly" {
  (saving, safe) =
    each((30, Fraction(-566, 73)), (20, Fraction(-1918, 365)), (40, Fraction(-3743, 365)))
  inspectors = Amount { most: 2, cost: 3, fine: 11 }
  game = samples.amounts(inspectors, tests: Amount { most: 3, cost: 5, fine: 20 }, saving)
  best = quick_plan(200, game, steps: 365, margins: [1])
  expect best.safe_payoff == safe
  if saving == 30 { expect best.gain() == Fraction(18, 73) }
}

test "up to three inspectors and three tests get the best plan quickly" {
  inspectors = Amount { most: 3, cost: 10, fine: 14 }
  game = samples.amounts(inspectors, tests: Amount { most: 3, cost: 8, fine: 20 }, saving: 32)
  best = quick_plan(200, game, steps: 365, margins: [1])
  expect best.safe_payoff == Fraction(-4824, 365) and best.gain() == Fraction(1016, 365)
}

test "a line of best odds in very many steps gets the best plan quickly" {
  (steps, safe) = each((10_000, Fraction(-639, 1250)), (1_000_000, Fraction(-63889, 125000)))
  expect quick_plan(200, samples.line_between_counts(), steps, margins: [1, 1]).safe_payoff == safe
}

test "a line of best odds that comes of minimums of 1 gets the best plan quickly" {
  best = quick_plan(
    200,
    samples.line_between_counts_at_minimums(),
    10_000,
    margins: [0, 1],
    minimums: [1; 5],
  )
  expect best.safe_payoff == Fraction(-10011, 50000)
}

fn sixty_kinds(harms: [Int], savings: [Int]) -> Game {
  game_of([samples.supplier(samples.checks(kinds: 60, count: 1), harms, savings, fine: 60)])
}

test "sixty kinds in twenty days have the twenty most harmful checked once each" {
  set_time_limit(10s)
  game = sixty_kinds(harms: List.filled_by(60, at => 10 + at), savings: [5; 60])
  best = quick_plan(100, game, steps: 20, margins: [1])
  expect best.safe_payoff == Fraction(-49) and best.gain() == Fraction(19)
  expect best.counts == List.filled_by(60, at => Int(at >= 40))
}

test "sixty kinds in twenty days give a day to a minimum on the least harmful" {
  set_time_limit(10s)
  game = sixty_kinds(harms: List.filled_by(60, at => 10 + at), savings: [5; 60])
  minimums = List.filled_by(60, at => Int(at == 0))
  best = quick_plan(100, game, steps: 20, margins: [1], minimums)
  expect best.safe_payoff == Fraction(-50) and best.gain() == Fraction(18)
  expect best.counts == List.filled_by(60, at => Int(at == 0 or at >= 41))
}

test "sixty equally harmful kinds with a wide margin get the best plan quickly" {
  set_time_limit(10s)
  savings = List.filled_by(60, at => [5, 12, 9, 6, 13, 10, 7, 14, 11, 8][at % 10])
  best = quick_plan(100, sixty_kinds(harms: [50; 60], savings), steps: 100, margins: [5])
  expect best.safe_payoff == Fraction(-49) and best.gain() == Fraction(1)
}
