import /tests/support/samples { game_of, responder }

test "the grain divides each of the leader's payoffs, times its likelihood" {
  game = game_of([
    responder(3, [([-20, 0], [1, 1]), ([40, 100], [0, 7])]),
    responder(2, [([45, 15], [1, 1])]),
    responder(0, [([1, 1], [1, 1])]),
  ])

  expect of(game) == Integer.from_int(30)
}

test "a game with nothing at stake has a grain of 1" {
  expect of(game_of([responder(3, [([0, 0], [1, 2])])])) == Integer.from_int(1)
}
