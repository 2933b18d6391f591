import random
import ./model
import ./outcome
import ./samples

test "the likelihoods decide whether the bold supplier is worth deterring" {
  expect best_odds(samples.two_suppliers(timid: 1, bold: 1)).odds.chances()[0] == Fraction(3, 4)
  expect best_odds(samples.two_suppliers(timid: 9, bold: 1)).odds.chances()[0] == Fraction(1, 4)
}

test "no odds beat the ones that it finds" (seed: u32) {
  game = samples.small_game(seed)
  expect outcome.assess(game, best_odds(game).odds).payoff == model.best_payoff(game)
}

test "a zero-sum game takes one program, though it has a million combinations" {
  var rng = random.new(1)
  game = samples.game_of(List.filled_by(10, _ => {
    own = List.filled_by(4, _ => List.filled_by(5, _ => rng.between(-99, 99)))
    samples.responder(rng.between(1, 9), own.map(row => (row.map(payoff => -payoff), row)))
  }))

  expect best_odds(game).programs_solved == 1
}
