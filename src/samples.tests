// Games that several modules' tests use.

import ./game { Game, Responder, Response }

// Each pair is a response's payoffs for the leader, and then its payoffs for the responder.
pub fn responder(likelihood: Int, payoffs: [(List<Int>, List<Int>)]) -> Responder {
  responses = List.filled_by(payoffs.size, at => Response {
    name: "response {at}",
    leader_payoffs: payoffs[at].0,
    responder_payoffs: payoffs[at].1,
  })

  Responder { name: "responder", likelihood, responses }
}

pub fn game_of(responders: List<Responder>) -> Game {
  option_count = responders[0].responses[0].leader_payoffs.size
  Game(List.filled_by(option_count, at => "option {at}"), responders) catch e { panic("{e}") }
}

// The leader checks or doesn't, and each supplier complies or cheats. Checking 1/4 of the time
// deters the first supplier, and the second takes 3/4.
pub fn two_suppliers(timid: Int, bold: Int) -> Game {
  game_of([
    responder(timid, [([-4, 0], [0, 0]), ([-4, -20], [-3, 1])]),
    responder(bold, [([-4, 0], [0, 0]), ([-4, -20], [-1, 3])]),
  ])
}
