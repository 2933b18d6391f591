// What one responder adds to the objective of the search's linear programs.
//
// Every term is the leader's payoff times the responder's likelihood, in steps of 1/`precision`.

part proofs/terms

import big { Integer }
import ../game { Responder, Response }
import ../numbers/integers
import ../numbers/vectors { dot_at_most, dot_equals, values }
import ../odds { Odds }
import ../reply { for_leader, is_favored }
import ./simplex { Linear, Term, is_term, term_value }

// A ceiling is rounded up to whole steps. Finer steps only make it tighter, and can't change the
// best payoff.
pub const precision = 256

// What the leader gets if the responder makes this response.
pub fn earnings(responder: Responder, response: Response) -> Term {
  claim is_earnings(result, responder, response)

  piece = response.leader_payoffs.map(payoff => weight(responder).mul_int(payoff))
  proof scaled_payoffs_are_earnings(piece, responder, response)
  [piece]
}

// Returns a term that, whatever the odds, is at least the earnings from the responder's best reply.
pub fn ceiling(responder: Responder) -> Term {
  proved require responder.fits(option_count(responder))
  claim is_ceiling(result, responder)

  // The leader gets no more than if the responder knew each option and did as the leader liked.
  one = Integer.from_int(1)
  kindest = highest_joint_payoffs(responder, one, Integer.from_int(0))
  var pieces: Term = [kindest.map(payoff => payoff.mul(weight(responder)))]
  proof kindest_is_a_ceiling(pieces[0], responder)

  // That's far too hopeful if their interests are opposed. But for any rate, the leader's payoff is
  // the joint payoff (leader's + rate * responder's), less rate times the responder's payoff. And a
  // best reply gives the responder at least as much as each response that it could fall back on.
  // The rate here is the ratio of their stakes, which makes the ceiling exact in a zero-sum game.
  leader_stake = stake(responder.responses.map(response => response.leader_payoffs))
  own_stake = stake(responder.responses.map(response => response.responder_payoffs))
  if leader_stake.is_zero() or own_stake.is_zero() { return pieces }

  joint = highest_joint_payoffs(responder, own_stake, leader_stake)
  for fallback in responder.responses {
    invariant is_ceiling(pieces, responder)

    piece = List.filled_by(joint.size, option => {
      left = joint[option].sub(leader_stake.mul_int(fallback.responder_payoffs[option]))
      left.mul(weight(responder)).div_rounded(own_stake, :ceiling) else never
    })

    proof fallback_gives_a_ceiling(
      piece,
      responder,
      fallback,
      values(joint),
      own_stake.value(),
      leader_stake.value(),
    )
    pieces.push(piece)
  }

  pieces
}

fn weight(responder: Responder) -> Integer {
  claim result.value() == weight_of(responder)

  Integer.from_int(responder.likelihood).mul_int(precision)
}

// Returns, for each option, the highest that any response makes a weighted sum of the two payoffs.
fn highest_joint_payoffs(
  responder: Responder,
  leader_weight: Integer,
  own_weight: Integer,
) -> Linear {
  proved require responder.fits(option_count(responder))
  claim tops_joint_payoffs(values(result), responder, leader_weight.value(), own_weight.value())

  List.filled_by(responder.responses[0].leader_payoffs.size, option => {
    sums = responder.responses.map(response => {
      leaders = leader_weight.mul_int(response.leader_payoffs[option])
      leaders.add(own_weight.mul_int(response.responder_payoffs[option]))
    })

    sums[integers.find_highest(sums)]
  })
}

// Returns how much the choice of response can matter to one side, added up over the options.
fn stake(payoffs: [List<Int>]) -> Integer {
  proved require payoffs.size > 0 and every each in payoffs { each.size == payoffs[0].size }
  claim result.value() >= 0

  var sum = Integer.from_int(0)
  for option in 0..payoffs[0].size {
    sorted = payoffs.map(response => response[option]).sorted()
    sum = sum.add_int(sorted[sorted.size - 1]).sub_int(sorted[0])
  }

  sum
}

// Returns a term's value at some odds, times their total.
pub fn weigh(term: Term, odds: Odds) -> Integer {
  proved require is_term(term, odds.shares.size)
  claim result.value() == term_value(term, odds)

  weighed = term.map(piece => weigh_piece(piece, odds))
  weighed[integers.find_lowest(weighed)]
}

// Returns a linear function's value at some odds, times their total.
pub fn weigh_piece(piece: Linear, odds: Odds) -> Integer {
  proved require piece.size == odds.shares.size
  claim result.value() == odds.weighed(values(piece))

  var sum = Integer.from_int(0)
  for option, share in odds.shares {
    if not share.is_zero() { sum = sum.add(share.mul(piece[option])) }
  }

  sum
}

// Whether, at any odds, a term is exactly what a response brings the leader.
pub spec fn is_earnings(term: [Linear], responder: Responder, response: Response) -> Bool {
  is_term(term, response.leader_payoffs.size) and every odds: Odds {
    if odds.shares.size == response.leader_payoffs.size {
      term_value(term, odds) == weight_of(responder) * odds.weighed(response.leader_payoffs)
    }
  }
}

// Whether, at any odds, each of a term's pieces is at least what the reply brings the leader.
pub spec fn is_ceiling(term: [Linear], responder: Responder) -> Bool {
  is_term(term, option_count(responder))
    and every piece in term { is_never_too_low(piece, responder) }
}

pub spec fn is_never_too_low(piece: [Integer], responder: Responder) -> Bool {
  every odds: Odds {
    every response in 0..responder.responses.size {
      if odds.shares.size == piece.size and is_favored(responder, odds, response) {
        weight_of(responder) * for_leader(responder, odds, response) <= odds.weighed(values(piece))
      }
    }
  }
}

pub spec fn weight_of(responder: Responder) -> Int { responder.likelihood * precision }

pub spec fn option_count(responder: Responder) -> Int {
  if responder.responses.size > 0 { responder.responses[0].leader_payoffs.size } else { 0 }
}
