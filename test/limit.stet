// Times the built package on a game that takes minutes without a limit.

import announce { Game, Responder, Response }

const shipments = 10

fn main() -> u8 {
  game = Game(List.filled(shipments, "check"), List.filled_by(10, at => supplier(at + 1)))
  start = Clock.monotonic()
  policy = announce.solve_within(game, limit: 2000)
  time = Clock.monotonic() - start
  if time <= 10s { return 0 }
  Log.line("{policy.programs_solved} programs took {time}")
  1
}

fn supplier(number: Int) -> Responder {
  nothing = List.filled(shipments, 0)
  comply = Response { name: "comply", leader_payoffs: nothing, responder_payoffs: nothing }
  cheats = List.filled_by(shipments, bad => {
    var leader_payoffs = List.filled(shipments, -50)
    var responder_payoffs = List.filled(shipments, 5 + (number + bad + 1) * (bad + 1) % 53)
    leader_payoffs[bad] = 0
    responder_payoffs[bad] = -20 * number
    Response { name: "cheat", leader_payoffs, responder_payoffs }
  })

  Responder { name: "supplier", likelihood: 1, responses: [comply] + cheats }
}
