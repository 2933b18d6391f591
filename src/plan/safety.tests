import random
import /tests/support/model
import /tests/support/samples

test "the safe payoff is the model's, and margins change nothing else" (seed: u32) {
  var rng = random.new(seed)
  game = samples.small_game(seed)
  margins = samples.margins(edit rng, game)
  var shares = game.options.map(_ => rng.below(4))
  shares[rng.below(shares.size)] += 1

  found = assess(game, Odds(shares), margins)
  expect found.safe_payoff == model.safe_payoff(game, shares, margins)
  expect Outcome { odds: found.odds, replies: found.replies, payoff: found.payoff }
    == outcome.assess(game, Odds(shares))
  expect assess(game, Odds(shares), margins.map(_ => 0)).safe_payoff == found.payoff
}

test "each single option's safe payoff is the model's" (seed: u32) {
  var rng = random.new(seed)
  game = samples.small_game(seed)
  margins = samples.margins(edit rng, game)
  for option in 0..game.options.size {
    shares = List.filled_by(game.options.size, at => Int(at == option))
    expect fixed_safe_payoff(game, margins, option) == model.safe_payoff(game, shares, margins)
  }
}
