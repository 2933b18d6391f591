import ./game { Response }

// The leader's options are to check and not to check. Cheating pays if under 1/4 are checked.
fn supplier(responses: [Str]) -> Responder {
  Responder {
    name: "supplier",
    likelihood: 1,
    responses: responses.map(name => match name {
      "cheat" => Response { name, leader_payoffs: [1, -9], responder_payoffs: [-3, 1] }
      else => Response { name, leader_payoffs: [-1, 0], responder_payoffs: [0, 0] }
    }),
  }
}

test "a responder does what's best for itself, whatever that costs the leader" {
  expect predict(supplier(["comply", "cheat"]), Odds([1, 4]))
    == Reply { response: 1, tied_with: [] }
  expect predict(supplier(["comply", "cheat"]), Odds([1, 0]))
    == Reply { response: 0, tied_with: [] }
}

test "a tie goes the leader's way and is flagged, whichever response is listed first" {
  expect predict(supplier(["comply", "cheat"]), Odds([1, 3]))
    == Reply { response: 0, tied_with: [1] }
  expect predict(supplier(["cheat", "comply"]), Odds([1, 3]))
    == Reply { response: 1, tied_with: [0] }
}

test "a tie for the leader too goes to the first response" {
  reply = predict(supplier(["cheat", "comply", "comply"]), Odds([1, 3]))
  expect reply == Reply { response: 1, tied_with: [0, 2] } and reply.is_tied()
}

test "a near tie, or one between worse responses, isn't flagged" {
  nearly = Odds([1 << 60, (3 << 60) + 1])
  reply = predict(supplier(["comply", "comply", "cheat"]), nearly)
  expect reply.response == 2 and not reply.is_tied()
}
