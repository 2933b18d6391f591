// Times the built package on five searches, each of which has to answer within 10 seconds. Two are
// of a game that takes minutes without a limit. The other three are plans that run to their end.

import announce { Game, Responder, Response }

const shipments = 10

fn main() -> u8 {
  slow = office(suppliers: 10, harms: List.filled(shipments, 50), fine: 20)
  graded = office(suppliers: 5, harms: List.filled_by(shipments, at => 10 * (at + 1)), fine: 60)
  results = [
    is_quick("a limited policy", () => announce.solve_within(slow, limit: 2000).programs_solved),
    is_quick(
      "a limited plan",
      () => announce.plan_within(slow, 100, [1; 10], 2000).programs_solved,
    ),
    is_quick("a plan in percents", () => announce.plan(graded, 100, [2; 5]).programs_solved),
    is_quick(
      "a plan in millionths",
      () => announce.plan(graded, 1_000_000, [2; 5]).programs_solved,
    ),
    is_quick(
      "a plan with minimums",
      () => announce.plan(graded, 100, [2; 5], [5; 10]).programs_solved,
    ),
  ]

  if results.has(false) { 1 } else { 0 }
}

// `search` returns how many programs it solved.
fn is_quick<E>(name: Str, search: fn() -> Int fails E) -> Bool fails E {
  start = Clock.monotonic()
  programs = search()
  time = Clock.monotonic() - start
  if time > 10s { Log.line("{name}: {programs} programs took {time}") }
  time <= 10s
}

fn office(suppliers: Size, harms: [Int], fine: Int) -> Game {
  Game(
    List.filled(shipments, "check"),
    List.filled_by(suppliers, at => supplier(at + 1, harms, fine)),
  )
}

fn supplier(number: Int, harms: [Int], fine: Int) -> Responder {
  nothing = List.filled(shipments, 0)
  comply = Response { name: "comply", leader_payoffs: nothing, responder_payoffs: nothing }
  cheats = List.filled_by(shipments, bad => {
    var leader_payoffs = List.filled(shipments, -harms[bad])
    var responder_payoffs = List.filled(shipments, 5 + (number + bad + 1) * (bad + 1) % 53)
    leader_payoffs[bad] = 0
    responder_payoffs[bad] = -fine * number
    Response { name: "cheat", leader_payoffs, responder_payoffs }
  })

  Responder { name: "supplier", likelihood: 1, responses: [comply] + cheats }
}
