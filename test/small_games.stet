// Plans many small, drawn games in very many steps. Only about one in 10,000 has best odds that lie
// along a line between whole counts, so it takes the built package to try enough of them.

import announce { Game, Responder, Response }
import random

const games = 30_000
const limit = 1000

fn main() -> u8 {
  var status: u8 = 0
  for seed in 0..games {
    if not is_settled(seed) {
      Log.line("game {seed} isn't settled in {limit} programs")
      status = 1
    }
  }

  status
}

fn is_settled(seed: Int) -> Bool {
  var rng = random.new(seed)
  game = drawn_game(edit rng)
  steps = [10_000, 1_000_000, Int.max_value()][rng.below(3)]
  margins = game.responders.map(_ => rng.between(0, 2))
  minimums = List.filled(game.options.size, rng.below(2))
  plan = announce.plan_within(game, steps, margins, limit, minimums) catch reason {
    return reason is :minimums_less_safe(_, _, _)
  }

  plan.is_known_best()
}

fn drawn_game(edit rng: random.Rng) -> Game {
  (options, spread) = (rng.between(3, 6), [2, 3, 9][rng.below(3)])
  responders = List.filled_by(2, _ => {
    responses = List.filled_by(rng.between(2, 4), _ => Response {
      name: "response",
      leader_payoffs: List.filled_by(options, _ => rng.between(-spread, spread)),
      responder_payoffs: List.filled_by(options, _ => rng.between(-spread, spread)),
    })

    Responder { name: "responder", likelihood: rng.between(1, 5), responses }
  })

  Game(List.filled(options, "option"), responders) catch e { panic("{e}") }
}
