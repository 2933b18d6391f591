// Compares the built package with a plain model, on games of the size that users have.
//
// The model tries every combination of responses, and solves each by the textbook's simplex method.
// It has no bounds and no pruning, and shares nothing with the package's solver.

import announce { Game, Responder, Response }
import big { Integer }
import random

data Shape { options: Size, responders: Size, responses: Size, spread: Int }

// A narrow spread of payoffs makes many ties.
const shapes: List<Shape> = [
  Shape { options: 10, responders: 3, responses: 10, spread: 99 },
  Shape { options: 10, responders: 3, responses: 10, spread: 1 },
  Shape { options: 20, responders: 2, responses: 12, spread: 99 },
  Shape { options: 40, responders: 2, responses: 10, spread: 2 },
  Shape { options: 10, responders: 1, responses: 40, spread: 1_000_000_000 },
  Shape { options: 40, responders: 1, responses: 40, spread: 99 },
  Shape { options: 40, responders: 1, responses: 40, spread: 1 },
]

fn main() -> u8 {
  var rng = random.new(1), status: u8 = 0
  for shape in shapes {
    game = random_game(edit rng, shape)
    policy = announce.solve(game)
    found = Ratio { top: policy.payoff.numerator, bottom: policy.payoff.denominator }
    best = best_payoff(game)
    if found.compare(best) != 0 {
      Log.line("{shape}: the payoff is {found}, but the model's is {best}")
      status = 1
    }
  }

  status
}

// The two sides' interests are partly opposed, so the best odds are a mix.
fn random_game(edit rng: random.Rng, shape: Shape) -> Game {
  responders = List.filled_by(shape.responders, _ => {
    responses = List.filled_by(shape.responses, _ => {
      own = List.filled_by(shape.options, _ => rng.between(-shape.spread, shape.spread))
      leaders = own.map(payoff => rng.between(-shape.spread, shape.spread) - payoff)
      Response { name: "response", leader_payoffs: leaders, responder_payoffs: own }
    })

    Responder { name: "responder", likelihood: rng.between(1, 9), responses }
  })

  Game(List.filled(shape.options, "option"), responders)
}

// The bottom is positive.
data Ratio { top: Integer, bottom: Integer }

fn Ratio.compare(self, other: Ratio) -> Int {
  @top.mul(other.bottom).compare(other.top.mul(@bottom))
}

fn best_payoff(game: Game) -> Ratio {
  var combinations: List<List<Response>> = [[]]
  for responder in game.responders {
    combinations = combinations.flat_map(chosen => responder.responses.map(next => chosen + [next]))
  }

  var payoffs = combinations.filter_map(chosen => best_payoff_with(game, chosen))
  payoffs.sort_with((a, b) => a.compare(b) > 0)
  payoffs[0]
}

// Returns the most that the leader can get while these are best replies, if they ever all are.
fn best_payoff_with(game: Game, chosen: [Response]) -> Ratio? {
  var gains = List.filled(game.options.size, 0), regrets = List<List<Int>>()
  for kind, responder in game.responders {
    for option, edit gain in gains {
      gain += responder.likelihood * chosen[kind].leader_payoffs[option]
    }

    for rival in responder.responses {
      regrets.push(
        List.filled_by(
          gains.size,
          option => rival.responder_payoffs[option] - chosen[kind].responder_payoffs[option],
        )
      )
    }
  }

  // A bonus makes every gain positive. The best chances then add up to one, unless all must be
  // zero.
  bonus = 1 - gains.sorted()[0]
  Ratio { top, bottom } = maximize(gains.map(gain => gain + bonus), regrets)
  if top.is_zero() { return none }
  likelihoods = game.responders.sum(responder => responder.likelihood)
  Ratio { top: top.sub(bottom.mul_int(bonus)), bottom: bottom.mul_int(likelihoods) }
}

// Returns the highest gain from chances that add up to at most one, and make no regret positive.
// It's the primal simplex method, from all chances at zero, and always by Bland's rule.
fn maximize(gains: List<Int>, regrets: List<List<Int>>) -> Ratio {
  width = gains.size

  // The last item of a row is its limit, and the last row is the objective.
  var rows = (
    regrets.map(regret => regret + [0])
      + [List.filled(width + 1, 1), gains.map(gain => -gain) + [0]]
  ).map(row => row.map(number => Integer.from_int(number)))
  last = rows.size - 1
  var column_names = List.filled_by(width, at => at)
  var row_names = List.filled_by(last, at => width + at)
  var scale = Integer.from_int(1)
  loop {
    improving = List.filled_by(width, at => at).filter(at => rows[last][at].sign() < 0)
    column = improving.min_by(at => column_names[at])
      else return Ratio { top: rows[last][width], bottom: scale }
    var limiting = List.filled_by(last, at => at).filter(at => rows[at][column].sign() > 0)
    limiting.sort_with((a, b) => {
      order = rows[a][width].mul(rows[b][column]).compare(rows[b][width].mul(rows[a][column]))
      order < 0 or (order == 0 and row_names[a] < row_names[b])
    })

    pivot_row = copy rows[limiting[0]]
    for at, edit row in rows {
      if at == limiting[0] {
        row[column] = copy scale
        continue
      }

      factor = copy row[column]
      for place, edit number in row {
        number = number.mul(pivot_row[column])
            .sub(factor.mul(pivot_row[place]))
            .div_rounded(scale, :floor)
          else panic("the scale is positive")
      }

      row[column] = factor.neg()
    }

    scale = pivot_row[column]
    swap(edit column_names[column], edit row_names[limiting[0]])
  }
}
