// What `solve`, `solve_within` and `assess` give a caller.

import announce { Fraction, Game, Odds, Policy, Reply, Responder, assess, solve, solve_within }
import random
import sim
import tasks
import /demo/main { office }
import ./support/corners { dot }
import ./support/model
import ./support/samples { game_of, readme_example, responder }

// This is the example in Conitzer and Sandholm's "Computing the Optimal Strategy to Commit to".
test "committing to a mix beats committing to either option" {
  best = solve(game_of([responder(1, [([2, 1], [1, 0]), ([4, 3], [0, 1])])]))
  expect best.odds.chances() == [Fraction(1, 2), Fraction(1, 2)]
  expect best.replies == [Reply { response: 1, tied_with: [0] }]
  expect best.payoff == Fraction(7, 2)
  expect best.fixed_payoffs == [Fraction(2), Fraction(3)] and best.best_fixed == 1
  expect best.gain() == Fraction(1, 2) and best.gain_over(0) == Fraction(3, 2)
}

test "the best odds equal published ones with the same chances" {
  odds = solve(readme_example()).odds
  expect odds == Odds([1, 3]) and odds == Odds([25, 75])
}

test "the best odds of 1/4 and 3/4 have shares of 1 and 3" {
  odds = solve(readme_example()).odds
  expect "{odds.shares} of {odds.total}" == "[1, 3] of 4"
}

test "a mix that's no better gives way to the first best single option" {
  // The first response holds at the odds 1/2, 0, 1/2, which bring 5, just as the second option
  // does.
  best =
    solve(game_of([responder(1, [([10, 5, 0, 5], [-1, 0, 1, 0]), ([0, 0, 0, 0], [0, 0, 0, 0])])]))
  expect best.odds.chances() == [Fraction(0), Fraction(1), Fraction(0), Fraction(0)]
  expect best.best_fixed == 1 and best.gain() == Fraction(0)
}

test "a game with one option and one response has an answer" {
  best = solve(game_of([responder(3, [([-7], [2])])]))
  expect best.odds.chances() == [Fraction(1)] and best.payoff == Fraction(-7)
  expect best.replies == [Reply { response: 0, tied_with: [] }]
}

test "names that are all empty change no policy" {
  best = solve(samples.readme_without_names())
  expect best.odds.chances() == [Fraction(1, 4), Fraction(3, 4)] and best.payoff == Fraction(-1)
  expect best.replies == [Reply { response: 0, tied_with: [1] }]
}

test "a response that's a best reply at a single point is found" {
  narrow = responder(1, [([0, 0], [2, -1]), ([9, 9], [0, 0]), ([0, 0], [-2, 1])])
  best = solve(game_of([narrow]))
  expect best.odds.chances() == [Fraction(1, 3), Fraction(2, 3)] and best.gain() == Fraction(9)
  expect best.replies == [Reply { response: 1, tied_with: [0, 2] }]
}

test "the largest payoffs and likelihoods stay exact" {
  (low, high) = (Int.min_value(), Int.max_value())
  extreme = responder(high, [([high, low], [low, high]), ([low, high], [high, low + 1])])
  best = solve(game_of([extreme, extreme]))
  expect "{best.odds.chances()[0]}" == "18446744073709551614/36893488147419103229"
  expect "{best.payoff}" == "-9223372036854775807/36893488147419103229"
}

test "each fixed payoff is == to the one that assess gives for always taking that option" {
  fixed = solve(office()).fixed_payoffs
  expect fixed == [Fraction(-159, 2), Fraction(-90), Fraction(-54)]
  expect fixed[0] == assess(office(), Odds([1, 0, 0])).payoff
  expect fixed[1] == assess(office(), Odds([0, 1, 0])).payoff
  expect fixed[2] == assess(office(), Odds([0, 0, 1])).payoff
}

// The first response's linear program is the first one in simplex.tests that can cycle.
test "a game that could make the simplex method cycle gets an answer" {
  game = game_of([
    responder(1, [
      ([1, 1, 1, 1, 0], [0, 0, 0, 0, 0]),
      ([-1, -1, -1, -1, -1], [26, 6, 4, 6, -21]),
      ([-2, -2, -2, -2, -2], [26, -24, -17, 2, 17]),
      ([-3, -3, -3, -3, -3], [26, 14, 12, 17, -10]),
    ]),
  ])

  expect solve(game).payoff == model.best_payoff(game)
}

test "a responder with no likelihood changes no odds, even among equally good ones" (seed: u32) {
  game = samples.small_game(seed)
  var rng = random.new(seed)
  absent = samples.random_game(edit rng, game.options.size, 1, max_responses: 4).responders[0]
  var responders = copy game.responders
  responders.insert(rng.between(0, responders.size), Responder { ..absent, likelihood: 0 })

  best = solve(game_of(responders))
  expect best.odds.chances() == solve(game).odds.chances()
  expect best.replies.size == game.responders.size + 1
}

test "the policy keeps every rule" (seed: u32) {
  game = samples.small_game(seed)
  best = solve(game)
  expect_the_rules_of_any_answer(game, best)
  expect best.payoff == model.best_payoff(game) and best.is_known_best()
}

fn expect_the_rules_of_any_answer(game: Game, best: Policy) {
  var sum = Fraction(0)
  for chance in best.odds.chances() {
    expect chance.compare(Fraction(0)) >= 0
    sum = sum.add(chance)
  }

  expect sum == Fraction(1)

  shares = best.odds.shares.map(share => share.to_int() else panic("the game is small"))
  var common = 0
  for share in shares { common = common.gcd(share) }
  expect common == 1

  for kind, each in game.responders {
    predicted = best.replies[kind]
    chosen = each.responses[predicted.response]
    for at, other in each.responses {
      margin = dot(chosen.responder_payoffs, shares) - dot(other.responder_payoffs, shares)
      expect margin >= 0
      expect predicted.tied_with.has(at) == (margin == 0 and at != predicted.response)
      expect margin > 0 or dot(chosen.leader_payoffs, shares) >= dot(other.leader_payoffs, shares)
    }
  }

  expect best.payoff == model.payoff(game, shares)
  expect assess(game, best.odds).payoff == best.payoff
  for option in 0..game.options.size {
    fixed = model.payoff(game, List.filled_by(game.options.size, at => Int(at == option)))
    expect best.fixed_payoffs[option] == fixed
    expect fixed.add(best.gain_over(option)) == best.payoff
    expect best.gain().compare(best.gain_over(option)) <= 0
  }

  expect best.gain().compare(Fraction(0)) >= 0
  expect (best.gain() == Fraction(0)) == (best.odds.chances()[best.best_fixed] == Fraction(1))
}

test "at every limit, the answer keeps the rules, and is no worse than before" (seed: u32) {
  var rng = random.new(seed)
  game = each(
    samples.small_game(seed),
    samples.random_game(edit rng, option_count: 3, responder_count: 6, max_responses: 4),
  )
  whole = solve(game)
  var before = whole.fixed_payoffs[whole.best_fixed]
  for limit in 1..=whole.programs_solved {
    found = solve_within(game, limit)
    expect_the_rules_of_any_answer(game, found)
    expect found.programs_solved <= limit
    expect found.payoff.compare(before) >= 0 and found.bound.compare(whole.payoff) >= 0
    expect found.is_known_best() == (found.bound == found.payoff)
    expect "{found}".contains("stopped at its limit") == not found.is_known_best()
    before = found.payoff
  }

  for limit in [whole.programs_solved, whole.programs_solved + 1, Int.max_value()] {
    expect solve_within(game, limit) == whole
  }
}

test "each higher limit brings as much or more, up to the answer without one" {
  whole = solve(office())
  expect whole.odds.chances() == [Fraction(3, 11), Fraction(1, 3), Fraction(13, 33)]
  expect whole.payoff == Fraction(-24, 11)
    and whole.fixed_payoffs[whole.best_fixed] == Fraction(-54)

  var before = Fraction(-54)
  for limit in 1..=whole.programs_solved {
    found = solve_within(office(), limit)
    expect found.programs_solved <= limit
    expect found.payoff.compare(before) >= 0 and found.payoff.compare(whole.payoff) <= 0
    expect found.bound.compare(whole.payoff) >= 0
    before = found.payoff
  }

  last = solve_within(office(), whole.programs_solved)
  expect last == whole and last.is_known_best()
}

test "a limit that isn't reached changes nothing in the report" {
  best = solve_within(readme_example(), limit: 100)
  expect best.odds.chances() == [Fraction(1, 4), Fraction(3, 4)]
  expect best.payoff == Fraction(-1) and best.bound == Fraction(-1) and best.is_known_best()
  expect "{best}" == """
    Odds to announce:
      inspect       1/4 (about 0.250)
      wave through  3/4 (about 0.750)

    Predicted responses:
      supplier  comply  tied with cheat

    Expected payoff, against the best fixed choice:
      these odds      -1
      always inspect  -4
      gain            3
    """
}

test "a report names each response that ties with the prediction" {
  best = solve(samples.readme_with_skimping())
  expect best.odds.chances() == [Fraction(1, 4), Fraction(3, 4)]
  expect "{best}".lines().has("  supplier  comply  tied with cheat, skimp")
}

test "a report says if the search stopped at its limit, and gives the bound" {
  expect "{solve_within(office(), limit: 1)}" == """
    Odds to announce:
      check fruit  11657735429/42744934400 (about 0.273)
      check fish   238933/716800 (about 0.333)
      check toys   8419453691/21372467200 (about 0.394)

    Predicted responses:
      household name  comply
      wholesaler      cheat on fish
      fly-by-night    cheat on toys

    Expected payoff, against the best fixed choice:
      these odds         -474080431887/21372467200 (about -22.182)
      always check toys  -54
      gain               680032796913/21372467200 (about 31.818)

    The search stopped at its limit, so other odds may bring more.
    No odds can bring more than -140439821852363/136783790080000 (about -1.027).
    """
}

test "a limit below 1 panics" {
  sim.allow_panics(1)
  (game, limit) = (readme_example(), each(0, -1, Int.min_value()))
  expect tasks.isolated(() => solve_within(game, limit)) fails tasks.StopReport { .. }
}

test "assessing odds for the wrong number of options panics" {
  sim.allow_panics(1)
  (game, odds) = (readme_example(), Odds([1, 1, 1]))
  expect tasks.isolated(() => assess(game, odds)) fails tasks.StopReport { .. }
}

test "asking for the gain over an option that isn't there panics" {
  sim.allow_panics(1)
  best = solve(readme_example())
  expect tasks.isolated(() => best.gain_over(2)) fails tasks.StopReport { .. }
}
