// A slow, plain answer to a game, written from the spec, for the tests to compare with. It has no
// linear programs and no pruning, and is only for small numbers.

import /src/game { Game }
import /src/numbers/fraction { Fraction }
import ./corners { dot }

// Replies only change where a responder is indifferent between two responses, and there a tie goes
// the leader's way. So the best odds are at a corner of those planes.
pub fn best_payoff(game: Game) -> Fraction {
  var planes = List<List<Int>>()
  for responder in game.responders {
    for at, a in responder.responses {
      for b in responder.responses[..at] {
        planes.push(
          List.filled_by(game.options.size, i => a.responder_payoffs[i] - b.responder_payoffs[i])
        )
      }
    }
  }

  var payoffs = corners.corners(game.options.size, planes).map(shares => payoff(game, shares))
  payoffs.sort_with((a, b) => a.compare(b) > 0)
  payoffs[0]
}

pub fn payoff(game: Game, shares: [Int]) -> Fraction {
  sum = game.responders.sum(responder => {
    replies = responder.responses.map(
      response => (dot(response.responder_payoffs, shares), dot(response.leader_payoffs, shares))
    )
    responder.likelihood * (replies.max() else panic("a responder has a response")).1
  })

  Fraction(sum, shares.sum() * game.responders.sum(responder => responder.likelihood))
}

// Each responder takes the worst for the leader of its predicted response and those that trail it
// by less than the margin.
pub fn safe_payoff(game: Game, shares: [Int], margins: [Int]) -> Fraction {
  total = shares.sum()
  var sum = 0
  for kind, responder in game.responders {
    replies = responder.responses.map(
      response => (dot(response.responder_payoffs, shares), dot(response.leader_payoffs, shares))
    )
    predicted = replies.max() else panic("a responder has a response")
    var worst = predicted.1
    for (own, leaders) in replies {
      if predicted.0 - own < margins[kind] * total { worst = min(worst, leaders) }
    }

    sum += responder.likelihood * worst
  }

  Fraction(sum, total * game.responders.sum(responder => responder.likelihood))
}

// Every way to share the steps among the options.
pub fn all_counts(option_count: Int, steps: Int) -> List<List<Int>> {
  if option_count == 1 { return [[steps]] }
  var all = List<List<Int>>()
  for last in 0..=steps {
    for others in all_counts(option_count - 1, steps - last) { all.push(others + [last]) }
  }

  all
}

pub fn meets(counts: [Int], minimums: [Int]) -> Bool {
  for option, minimum in minimums {
    if counts[option] < minimum { return false }
  }

  true
}

pub fn best_safe_payoff(game: Game, steps: Int, margins: [Int], minimums: [Int] = []) -> Fraction {
  allowed = all_counts(game.options.size, steps).filter(counts => meets(counts, minimums))
  var payoffs = allowed.map(counts => safe_payoff(game, counts, margins))
  payoffs.sort_with((a, b) => a.compare(b) > 0)
  payoffs[0]
}
