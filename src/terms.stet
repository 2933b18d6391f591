// What one responder adds to the objective of the search's linear programs.
//
// Every term is the leader's payoff times the responder's likelihood, in steps of 1/`precision`.

import big { Integer }
import ./game { Responder, Response }
import ./integers
import ./odds { Odds }
import ./simplex { Linear, Term }

// A ceiling is rounded up to whole steps. Finer steps only make it tighter, and can't change the
// best payoff.
const precision = 256

// What the leader gets if the responder makes this response.
pub fn earnings(responder: Responder, response: Response) -> Term {
  [response.leader_payoffs.map(payoff => weight(responder).mul_int(payoff))]
}

// Returns a term that, whatever the odds, is at least the earnings from the responder's best reply.
pub fn ceiling(responder: Responder) -> Term {
  // The leader gets no more than if the responder knew each option and did as the leader liked.
  one = Integer.from_int(1)
  kindest = highest_joint_payoffs(responder, one, Integer.from_int(0))
  var pieces: Term = [kindest.map(payoff => payoff.mul(weight(responder)))]

  // That's far too hopeful if their interests are opposed. But for any rate, the leader's payoff is
  // the joint payoff (leader's + rate * responder's), less rate times the responder's payoff. And a
  // best reply gives the responder at least as much as each response that it could fall back on.
  // The rate here is the ratio of their stakes, which makes the ceiling exact in a zero-sum game.
  leader_stake = stake(responder.responses.map(response => response.leader_payoffs))
  own_stake = stake(responder.responses.map(response => response.responder_payoffs))
  if leader_stake.is_zero() or own_stake.is_zero() { return pieces }

  joint = highest_joint_payoffs(responder, own_stake, leader_stake)
  for fallback in responder.responses {
    pieces.push(List.filled_by(joint.size, option => {
      left = joint[option].sub(leader_stake.mul_int(fallback.responder_payoffs[option]))
      left.mul(weight(responder)).div_rounded(own_stake, :ceiling)
        else panic("the stake isn't zero")
    }))
  }

  pieces
}

fn weight(responder: Responder) -> Integer {
  Integer.from_int(responder.likelihood).mul_int(precision)
}

// Returns, for each option, the highest that any response makes a weighted sum of the two payoffs.
fn highest_joint_payoffs(
  responder: Responder,
  leader_weight: Integer,
  own_weight: Integer,
) -> Linear {
  List.filled_by(responder.responses[0].leader_payoffs.size, option => {
    sums = responder.responses.map(response => {
      leaders = leader_weight.mul_int(response.leader_payoffs[option])
      leaders.add(own_weight.mul_int(response.responder_payoffs[option]))
    })

    sums[integers.find_highest(sums)]
  })
}

// Returns how much the choice of response can matter to one side, added up over the options.
fn stake(payoffs: [List<Int>]) -> Integer {
  var sum = Integer.from_int(0)
  for option in 0..payoffs[0].size {
    sorted = payoffs.map(response => response[option]).sorted()
    sum = sum.add_int(sorted[sorted.size - 1]).sub_int(sorted[0])
  }

  sum
}

// Returns a term's value at some odds, times their total.
pub fn weigh(term: Term, odds: Odds) -> Integer {
  values = term.map(piece => {
    var sum = Integer.from_int(0)
    for option, share in odds.shares {
      if not share.is_zero() { sum = sum.add(share.mul(piece[option])) }
    }

    sum
  })

  values[integers.find_lowest(values)]
}
