import /tests/support/samples

// Each pair is what a response brings the leader and the responder, under the only option.
fn risk_of(payoffs: [(Int, Int)], margin: Int) -> Risk {
  responder = samples.responder(1, payoffs.map(((leaders, own)) => ([leaders], [own])))
  odds = Odds([7]) catch e { panic("{e}") }
  found = assess(responder, odds, margin, reply.predict(responder, odds).response)
  expect safe_payoff_under(responder, margin, 0, 1) == payoffs[found.counted].0
  found
}

test "a response that trails by exactly the margin isn't close" {
  payoffs = [(-9, 3), (0, 5), (-1, 4)]
  expect risk_of(payoffs, margin: 1) == Risk { close: [], counted: 1 }
  expect risk_of(payoffs, margin: 2) == Risk { close: [2], counted: 2 }
  expect risk_of(payoffs, margin: 3) == Risk { close: [0, 2], counted: 0 }
}

test "a tied response is close, unless the margin is 0" {
  expect risk_of([(-9, 5), (0, 5)], margin: 0) == Risk { close: [], counted: 1 }
  expect risk_of([(-9, 5), (0, 5)], margin: 1) == Risk { close: [0], counted: 0 }
}

test "among equals, the predicted response is counted, and else the first listed" {
  expect risk_of([(1, 4), (1, 5), (2, 4)], margin: 9).counted == 1
  expect risk_of([(2, 4), (0, 3), (1, 5), (0, 4)], margin: 9).counted == 1
}

test "the widest margin is compared exactly with the widest payoffs" {
  (low, high) = (Int.min_value(), Int.max_value())
  expect risk_of([(0, high), (-1, 1), (-2, 0), (-3, low)], margin: high).close == [1]
  expect risk_of([(high, -2), (low, low)], margin: high) == Risk { close: [1], counted: 1 }
}
