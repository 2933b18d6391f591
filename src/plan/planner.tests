import random
import /tests/support/model
import /tests/support/samples { Amount }
import ../game { Game }
import ../numbers/fraction { Fraction }
import ./safety

// Returns the best safe payoff, which the search has to show is the best within the limit.
fn best_within(
  limit: Int,
  game: Game,
  steps: Int,
  margins: [Int],
  minimums: [Int]? = none,
) -> Fraction {
  request = Request(game, steps, margins, minimums) catch e { panic("{e}") }
  found = best_counts(request, request.allotment.topped_up(0), limit)
  expect found.bound == Best(found.counts, request).safe_worth
  expect model.meets(
    found.counts.shares.map(count => count.to_int() else panic("it's within the steps")),
    request.allotment.minimums,
  )
  safety.assess(game, found.counts, margins).safe_payoff
}

type Sample = small | inspection | costly_checks | single_checks

// Returns a game, steps and margins for which the model can try all the counts.
fn drawn_for_model(edit rng: random.Rng, sample: Sample) -> (Game, Int, List<Int>) {
  (game, most_steps) = match sample {
    :small => (samples.small_game(u32(rng.below(1 << 32))), 14)
    :inspection => (samples.inspection(edit rng, kinds: 3, checked: 1, suppliers: 3), 14)
    :costly_checks => (drawn_costly_checks(edit rng, kinds: 4), 9)
    :single_checks => (drawn_single_checks(edit rng, kinds: 5), 10)
  }

  margins: List<Int> = if sample is :single_checks {
    [rng.between(0, 12)]
  } else {
    samples.margins(edit rng, game)
  }

  (game, rng.between(1, most_steps), margins)
}

// A thorough run only has a few hundred seeds for each choice, so each seed draws several games.
test "no counts beat the ones that it finds, with minimums or without" (seed: u32) {
  (sample, has_minimums) = (each(Sample.all), each(false, true))
  var rng = random.new(seed)
  for _ in 0..8 {
    (game, steps, margins) = drawn_for_model(edit rng, sample)
    minimums = if has_minimums { samples.minimums(edit rng, game, steps) } else { none }
    expect best_within(1000, game, steps, margins, minimums)
      == model.best_safe_payoff(game, steps, margins, minimums else [])
  }
}

// The best response needs as many steps on the last option as on the others together.
test "a best reply that no counts lead to isn't looked for one step at a time" {
  game = samples.game_of([
    samples.responder(1, [
      ([9, 9, 9], [0, 0, 0]),
      ([0, 0, 0], [1, 1, -1]),
      ([0, 0, 0], [-1, -1, 1]),
    ]),
  ])

  expect best_within(10, game, steps: 1_000_000, margins: [0]) == Fraction(9)
  expect best_within(10, game, steps: 1_000_001, margins: [0]) == Fraction(0)
}

test "ten suppliers and five equal shipments don't have each combination of ties searched" {
  game = samples.ten_torn_suppliers()
  expect best_within(1000, game, 100, List.filled(10, each(0, 1))) == Fraction(-40)
}

// Very many counts check each kind equally often, and it's only how often that matters.
test "an office that checks two of six kinds doesn't have each way to pair them searched" {
  var rng = random.new(each(1, 2, 3))
  game = samples.inspection(edit rng, kinds: 6, checked: 2, suppliers: 2)
  _ = best_within(500, game, steps: 100, margins: [1, 1])
}

// Odds can shift between the first two shipments at no cost, and their total is never whole.
test "odds that shift among equal shipments aren't followed one step at a time" {
  set_time_limit(60s)

  // With 500 more options, which check nothing, a branch's shape isn't used.
  idle = List.filled(each(0, 500), List<Int>())
  (checks, harms) = (samples.checks(kinds: 4, count: 1) + idle, [70, 50, 70, 50])
  game = samples.game_of([
    samples.supplier(checks, harms, savings: [50, 20, 50, 50], fine: 120),
    samples.supplier(checks, harms, savings: [10, 20, 20, 10], fine: 40),
  ])

  _ = best_within(500, game, steps: 1_000_000, margins: [1, 2])
}

// However many steps there are, a small game has to be settled in few programs.
fn some_steps(edit rng: random.Rng) -> Int {
  [100, 365, 10_000, 1_000_000_000][rng.below(4)] + rng.below(2)
}

fn drawn_costly_checks(edit rng: random.Rng, kinds: Size) -> Game {
  samples.costly_checks(
    checked: 2,
    costs: List.filled_by(kinds, _ => rng.between(0, 3)),
    harms: List.filled_by(kinds, _ => [10, 10, 20, 50][rng.below(4)]),
    savings: List.filled_by(kinds, _ => 5 * rng.between(1, 6)),
    fine: 10 * rng.between(2, 6),
  )
}

test "any two costly checks a day are settled in few programs" (seed: u32) {
  set_time_limit(120s)
  var rng = random.new(seed)
  kinds = rng.between(5, 8)
  game = drawn_costly_checks(edit rng, kinds)
  minimums = List.filled(game.options.size, rng.below(4) / 3)
  _ = best_within(1000, game, some_steps(edit rng), [rng.between(0, 2)], minimums)
}

fn drawn_amount(edit rng: random.Rng) -> Amount {
  Amount { most: rng.between(1, 4), cost: rng.between(1, 10), fine: rng.between(5, 25) }
}

// Only the totals matter. The office does nothing, or pays the least that keeps cheating 1 behind.
fn best_for_amounts(inspectors: Amount, tests: Amount, saving: Int, steps: Int) -> Fraction {
  var loss = 100 * steps
  for sent in 0..=inspectors.most * steps {
    run = max(0, ((saving + 1) * steps - sent * inspectors.fine).ceil_div(tests.fine))
    if run <= tests.most * steps { loss = min(loss, sent * inspectors.cost + run * tests.cost) }
  }

  Fraction(-loss, steps)
}

test "any two amounts get their best totals in few programs" (seed: u32) {
  var rng = random.new(seed)
  (inspectors, tests, saving) =
    (drawn_amount(edit rng), drawn_amount(edit rng), rng.between(10, 45))
  steps = each(100, 365, 10_000)
  expect best_within(1000, samples.amounts(inspectors, tests, saving), steps, margins: [1])
    == best_for_amounts(inspectors, tests, saving, steps)
}

test "a line of best odds is settled in few programs, whatever the steps and minimums" (seed: u32) {
  var rng = random.new(seed)
  (game, margins) = each(
    (samples.line_between_counts(), [1, 1]),
    (samples.line_between_counts_at_minimums(), [0, 1]),
  )
  minimums = game.options.map(_ => rng.between(0, 2))
  _ = best_within(200, game, rng.between(1000, Int.max_value()), margins, minimums)
}

// A fraction of a step can go to any of many pairs that are otherwise unused.
test "a fraction that any of many options can hold isn't chased through each of them" {
  game = samples.costly_checks(
    checked: 2,
    costs: [2, 2, 3, 3, 1, 3, 1, 1, 0],
    harms: [50, 10, 50, 20, 50, 50, 10, 50, 20],
    savings: [25, 20, 25, 20, 15, 25, 20, 20, 20],
    fine: 60,
  )
  expect best_within(300, game, steps: 365, margins: [0]) == Fraction(-4033, 365)
}

// One supplier, and one check a day, which may have a cost.
fn drawn_single_checks(edit rng: random.Rng, kinds: Size) -> Game {
  (dearest, harm_range, saving_range) = (3 * rng.below(2), 90 * rng.below(2), 25 * rng.below(2))
  samples.costly_checks(
    checked: 1,
    costs: List.filled_by(kinds, _ => rng.between(0, dearest)),
    harms: List.filled_by(kinds, _ => 10 + rng.between(0, harm_range)),
    savings: List.filled_by(kinds, _ => 5 + rng.between(0, saving_range)),
    fine: 20 * rng.between(1, 5),
  )
}

test "one supplier and many kinds take about a program for each kind" (seed: u32) {
  set_time_limit(120s)
  var rng = random.new(seed)
  kinds = rng.between(15, 25)
  game = drawn_single_checks(edit rng, kinds)
  (steps, margins) =
    ([10, 20, 100, 365, 10_000, Int.max_value()][rng.below(6)], [rng.between(0, 5)])
  _ = best_within(5 * kinds, game, steps, margins, samples.minimums(edit rng, game, steps / 2))
}

test "with fewer days than kinds, the most harmful kind that goes unchecked is counted" (
  seed: u32,
) {
  set_time_limit(120s)
  var rng = random.new(seed)
  (kinds, steps) = (rng.between(15, 25), rng.between(1, 14))
  harms = List.filled_by(kinds, _ => rng.between(1, 99))
  supplier = samples.supplier(samples.checks(kinds, count: 1), harms, List.filled(kinds, 5), 60)
  expect best_within(2 * kinds, samples.game_of([supplier]), steps, margins: [1])
    == Fraction(-harms.sorted().reversed()[steps])
}

test "amounts that make 144 options get their best totals in few programs" {
  set_time_limit(60s)
  (inspectors, tests) =
    (Amount { most: 11, cost: 3, fine: 11 }, Amount { most: 11, cost: 5, fine: 20 })
  saving = each(30, 40)
  expect best_within(200, samples.amounts(inspectors, tests, saving), steps: 365, margins: [1])
    == best_for_amounts(inspectors, tests, saving, steps: 365)
}

test "costly checks in the most steps that an Int holds take a program for each kind" {
  set_time_limit(60s)
  costs = [1, 1, 3, 0, 0, 3, 2, 3, 2, 0, 1, 1, 1, 3, 3, 0, 0, 0, 2, 3]
  savings = List.filled_by(20, at => 5 + 7 * at % 25)
  game = samples.costly_checks(checked: 1, costs, harms: [10; 20], savings, fine: 100)
  _ = best_within(22, game, steps: Int.max_value(), margins: [0])
}
