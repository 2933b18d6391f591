import random
import /tests/support/model
import /tests/support/samples
import ../outcome

test "the likelihoods decide whether the bold supplier is worth deterring" {
  expect best_odds(samples.two_suppliers(timid: 1, bold: 1)).odds.chances()[0] == Fraction(3, 4)
  expect best_odds(samples.two_suppliers(timid: 9, bold: 1)).odds.chances()[0] == Fraction(1, 4)
}

test "no odds beat the ones that it finds" (seed: u32) {
  game = samples.small_game(seed)
  expect outcome.assess(game, best_odds(game).odds).payoff == model.best_payoff(game)
}

test "at any limit, the bound is at least the best payoff, and no higher than before" (seed: u32) {
  game = samples.small_game(seed)
  whole = best_odds(game)
  best = model.best_payoff(game)
  var before = best_odds(game, limit: 1).bound
  for limit in 1..=whole.work.programs {
    found = best_odds(game, limit)
    expect found.work.programs == limit
    expect found.bound.compare(best) >= 0 and found.bound.compare(before) <= 0
    before = found.bound
  }

  expect before == best and whole.bound == best
}

test "a zero-sum game takes one program, though it has a million combinations" {
  var rng = random.new(1)
  game = samples.game_of(List.filled_by(10, _ => {
    own = List.filled_by(4, _ => List.filled_by(5, _ => rng.between(-99, 99)))
    samples.responder(rng.between(1, 9), own.map(row => (row.map(payoff => -payoff), row)))
  }))

  expect best_odds(game).work.programs == 1
}

test "repeated responses, and ones that no responder would make, cost no more programs" {
  game = samples.two_suppliers(timid: 9, bold: 1)
  confess = Response { name: "confess", leader_payoffs: [99, 99], responder_payoffs: [-1, -1] }
  padded = samples.game_of(game.responders.map(responder => Responder {
    ..responder,
    responses: [confess] + responder.responses + responder.responses,
  }))

  expect best_odds(padded) == best_odds(game)
}

test "a response that can only tie is kept if the leader prefers it" {
  game = samples.game_of([samples.responder(1, [([1, 0], [1, 0]), ([0, 5], [0, 0])])])
  expect best_odds(game).odds.chances() == [Fraction(0), Fraction(1)]
}

test "no odds beat the ones that it finds among many responders" (seed: u32) {
  var rng = random.new(seed)
  game = samples.random_game(edit rng, option_count: 3, responder_count: 12, max_responses: 3)
  expect outcome.assess(game, best_odds(game).odds).payoff == model.best_payoff(game)
}

// The model can't take large numbers, so it answers for the game before it's rescaled.
test "huge units, and a bonus that a responder gets whatever it does, change no odds" (seed: u32) {
  game = samples.small_game(seed)
  unit = (1 << 55) + 1
  rescaled = samples.game_of(game.responders.map(responder => {
    payoffs = responder.responses.map(
      response => (
        response.leader_payoffs.map(payoff => payoff * unit),
        List.filled_by(
          game.options.size,
          option => response.responder_payoffs[option] * (unit + 2) + option,
        ),
      )
    )

    samples.responder(responder.likelihood * unit, payoffs)
  }))

  expect outcome.assess(game, best_odds(rescaled).odds).payoff == model.best_payoff(game)
}

test "pruning gets through 244 million combinations in under a thousand programs" {
  var rng = random.new(1)
  game = samples.game_of(List.filled_by(12, _ => {
    own = List.filled_by(5, _ => List.filled_by(6, _ => rng.between(-99, 99)))
    samples.responder(rng.between(1, 9), own.map(row => (row.map(_ => rng.between(-99, 99)), row)))
  }))

  expect best_odds(game).work.programs < 1000
}

test "ten suppliers and five equal shipments don't have each combination of ties searched" {
  game = samples.ten_torn_suppliers()
  found = best_odds(game)
  expect found.odds.chances() == List.filled(5, Fraction(1, 5))
  expect found.work.programs < 10_000
}

// Responders that differ only in size always make the same reply. So however many there are, and
// whatever ties they share, only one combination for each response can really happen.
test "combinations that can't be the real replies aren't searched" (seed: u32) {
  (options, responders, responses) = (3, 20, 3)
  var rng = random.new(seed)
  payoffs = List.filled_by(responses, _ => {
    own = List.filled_by(options, _ => rng.between(-9, 9))
    (own.map(payoff => rng.between(-9, 9) - payoff), own)
  })

  game = samples.game_of(List.filled_by(responders, _ => {
    size = rng.between(1, 9)
    scaled = payoffs.map(((leaders, own)) => (times(size, leaders), times(size, own)))
    samples.responder(rng.between(1, 9), scaled)
  }))

  // A real combination is split once for each responder. Each branch that this makes takes a
  // program, and at most two more for each tie.
  branches = (1 + responses * responders) * responses
  found = best_odds(game)
  expect found.work.programs <= branches * (1 + 2 * responders * (responses - 1))

  alone = samples.game_of([samples.responder(1, payoffs)])
  expect outcome.assess(alone, found.odds).payoff == model.best_payoff(alone)
}

fn times(factor: Int, payoffs: [Int]) -> List<Int> { payoffs.map(payoff => factor * payoff) }

// The first program counts the responder at its ceiling, and each of the next four fixes one of its
// responses. The first of those gives the best odds, well before its branch can be explored.
test "odds count as found as soon as their program is solved" {
  game = samples.game_of([
    samples.responder(1, [
      ([9, 9], [0, 0]),
      ([0, 0], [2, -1]),
      ([0, 0], [-2, 1]),
      ([10, 0], [-9, 2]),
    ]),
  ])

  expect best_odds(game).work.programs == 5
  expect best_odds(game, limit: 1).odds != Odds([1, 2])
  expect best_odds(game, limit: each(2..=5)).odds == Odds([1, 2])
}
