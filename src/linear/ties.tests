import /tests/support/samples { linear }

fn tie(own: [Int], leaders: [Int], is_rival_first: Bool) -> Tie {
  Tie { for_responder: linear(own), for_leader: linear(leaders), is_rival_first }
}

// Each response is a best reply, as in a branch's program.
fn are_ruled_out(ties: [Tie]) -> Bool {
  var work = Work()
  cannot_all_be_won(ties, ties.map(each => each.for_responder), 3, edit work)
}

test "a tie that other odds would break can be won" {
  expect not are_ruled_out([tie([1, -1, 0], [-1, -1, -1], is_rival_first: true)])
}

test "a lasting tie goes to the response that's better for the leader" {
  held = tie([1, -1, 0], [1, 1, 1], is_rival_first: false)
  expect are_ruled_out([held, tie([-1, 1, 0], [-1, -1, -1], is_rival_first: false)])
  expect not are_ruled_out([held, tie([-1, 1, 0], [-1, -1, 1], is_rival_first: true)])
}

test "a tie for both sides goes to the first response" {
  // The leader's payoffs only let both be won where it's indifferent too.
  held = tie([1, -1, 0], [1, 1, -1], is_rival_first: false)
  expect are_ruled_out([held, tie([-1, 1, 0], [-1, -1, 1], is_rival_first: true)])
  expect not are_ruled_out([held, tie([-1, 1, 0], [-1, -1, 1], is_rival_first: false)])
}

test "ties aren't ruled out by programs that the limit left unsolved" {
  held = tie([1, -1, 0], [1, 1, 1], is_rival_first: false)
  lost = tie([-1, 1, 0], [-1, -1, -1], is_rival_first: false)
  limit = each(1..=4)
  var work = Work(limit)
  is_shown = cannot_all_be_won([held, lost], [held.for_responder, lost.for_responder], 3, edit work)
  expect is_shown == (limit >= 3) and work.programs == min(limit, 3)
}
