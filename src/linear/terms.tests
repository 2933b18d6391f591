import /tests/support/samples
import ../outcome

type Share = Int where 0 <= it <= 9

// Returns how far the ceiling is above what the responder's best reply really brings.
fn slack(responder: Responder, shares: [Int]) -> Integer {
  odds = Odds(shares) catch e { panic("{e}") }
  reply = outcome.assess(samples.game_of([responder]), odds).replies[0]
  earned = earnings(responder, responder.responses[reply.response])
  weigh(ceiling(responder), odds).sub(weigh(earned, odds))
}

test "a ceiling is never below what the best reply brings" (seed: u32, shares: [Share; 4]) {
  game = samples.small_game(seed)
  used = shares[..game.options.size].map(share => Int(share))
  if used.sum() > 0 { expect slack(game.responders[0], used).sign() >= 0 }
}

test "a ceiling is rounded up" {
  // The rate is 1/3, and at even odds the leader's real payoff touches the ceiling.
  responder = samples.responder(1, [([0, 0], [1, -1]), ([1, 1], [-1, 1]), ([0, 0], [-2, -2])])
  expect slack(responder, [1, 1]).sign() >= 0
}

test "a ceiling is exact in a zero-sum game, whatever units the two sides count in" (
  a: Share,
  b: Share,
) {
  responder = samples.responder(5, [([3, -6, 0], [-7, 14, 0]), ([-9, 3, 6], [21, -7, -14])])
  expect slack(responder, [a, b, 1]).is_zero()
}
