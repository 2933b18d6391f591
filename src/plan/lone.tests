import random
import /tests/support/model
import /tests/support/samples

fn guess(game: Game, steps: Int, margin: Int, predicted: Size, target: Int) -> List<Int>? {
  request = Request(game, steps, [margin]) catch e { panic("{e}") }
  var program = Program(request)
  program.add(:predicted(0, predicted), request)
  found = try counts_for(Integer.from_int(target), demands(program, 0, predicted, request), request)
  found.shares.map(count => count.to_int() else panic("it's within the steps"))
}

test "each kind that's more harmful than the target has to be checked, until the days run out" {
  harms = [10, 20, 30, 40, 50]
  game = samples.game_of([samples.supplier(samples.checks(5, 1), harms, [5; 5], fine: 60)])
  expect guess(game, steps: 3, margin: 1, predicted: 1, target: -60) == [0, 0, 1, 1, 1]
  expect guess(game, steps: 3, margin: 1, predicted: 1, target: -59) is none
}

test "a worth that some counts have is never said to be out of reach" (seed: u32) {
  var rng = random.new(seed)
  drawn = each(
    samples.random_game(edit rng, 3, responder_count: 1, max_responses: 5),
    samples.inspection(edit rng, kinds: 3, checked: 1, suppliers: 1),
  )
  (responder, steps, margin) = (drawn.responders[0], rng.between(1, 5), rng.between(0, 20))
  for shares in model.all_counts(3, steps) {
    odds = Odds(shares)
    predicted = reply.predict(responder, odds).response
    counted = responder.responses[risk.assess(responder, odds, margin, predicted).counted]
    worth = odds.weigh(counted.leader_payoffs).mul_int(responder.likelihood).to_int()
    expect guess(drawn, steps, margin, predicted, worth else panic("it's small")) is not none
  }
}
