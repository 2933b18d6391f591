// A quality office can check one kind of shipment each day, and publishes how often it will pick
// each. Suppliers read that, and then decide whether to cut corners on one kind.

import announce { Game, Odds, Responder, Response }

const shipments: List<Text> = ["fruit", "fish", "toys"]

// What the office loses when a bad shipment of each kind gets through.
const harms: List<Int> = [20, 60, 90]

// A supplier saves something by cutting corners, unless that shipment is checked, and it's fined.
fn supplier(name: Str, likelihood: Int, savings: [Int], fine: Int) -> Responder {
  nothing = List.filled(shipments.size, 0)
  comply = Response { name: "comply", leader_payoffs: nothing, responder_payoffs: nothing }
  cheats = List.filled_by(shipments.size, bad => Response {
    name: "cheat on {shipments[bad]}",
    leader_payoffs: List.filled_by(shipments.size, checked => if checked == bad {
      0
    } else {
      -harms[bad]
    }),
    responder_payoffs: List.filled_by(shipments.size, checked => if checked == bad {
      -fine
    } else {
      savings[bad]
    }),
  })

  Responder { name, likelihood, responses: [comply] + cheats }
}

// The package's own tests use this game too.
pub fn office() -> Game {
  Game(shipments.map(shipment => "check {shipment}"), [
    supplier("household name", likelihood: 50, savings: [10, 20, 30], fine: 120),
    supplier("wholesaler", likelihood: 35, savings: [20, 30, 30], fine: 60),
    supplier("fly-by-night", likelihood: 15, savings: [30, 20, 40], fine: 20),
  ])
}

fn main() {
  game = office()
  Console.print("{announce.solve(game)}")

  evenly = announce.assess(game, Odds([1, 1, 1]))
  Console.print("\nChecking each kind equally often would bring {evenly.payoff}.")
}
