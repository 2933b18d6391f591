// Why a response's earnings are exact, and a ceiling is never too low.

part of terms

// Whether, under each option, `joint` is at least any response's weighted sum of the two payoffs.
spec fn tops_joint_payoffs(
  joint: [Int],
  responder: Responder,
  leader_weight: Int,
  own_weight: Int,
) -> Bool {
  responder.fits(joint.size) and every response in responder.responses {
    every option, top in joint {
      leader_weight * response.leader_payoffs[option]
          + own_weight * response.responder_payoffs[option]
        <= top
    }
  }
}

proof fn scaled_payoffs_are_earnings(piece: Linear, responder: Responder, response: Response) {
  payoffs = response.leader_payoffs

  require piece.size == payoffs.size
  require every option, payoff in payoffs { piece[option].value() == weight_of(responder) * payoff }

  claim is_earnings([piece], responder, response)

  prove every odds: Odds {
    if odds.shares.size == payoffs.size {
      term_value([piece], odds) == weight_of(responder) * odds.weighed(payoffs)
    }
  } by {
    dot_equals(1, values(piece), weight_of(responder), payoffs, 0, payoffs, values(odds.shares))
  }
}

proof fn kindest_is_a_ceiling(piece: Linear, responder: Responder) {
  weight = weight_of(responder)

  require responder.fits(piece.size)
  require every response in responder.responses {
    every option, top in piece { weight * response.leader_payoffs[option] <= top.value() }
  }

  claim is_never_too_low(piece, responder)

  prove every odds: Odds {
    every response in responder.responses {
      if odds.shares.size == piece.size {
        weight * odds.weighed(response.leader_payoffs) <= odds.weighed(values(piece))
      }
    }
  } by {
    dot_at_most(
      weight,
      response.leader_payoffs,
      1,
      values(piece),
      0,
      values(piece),
      values(odds.shares),
    )
  }
}

proof fn fallback_gives_a_ceiling(
  piece: Linear,
  responder: Responder,
  fallback: Response,
  joint: [Int],
  own_stake: Int,
  leader_stake: Int,
) {
  weight = weight_of(responder)

  require own_stake > 0, leader_stake >= 0, piece.size == joint.size
  require tops_joint_payoffs(joint, responder, own_stake, leader_stake)
  require responder.responses.has(fallback)
  require every option, top in joint {
    weight * (top - leader_stake * fallback.responder_payoffs[option])
      <= own_stake * piece[option].value()
  }

  claim is_never_too_low(piece, responder)

  prove every odds: Odds {
    every at, response in responder.responses {
      if odds.shares.size == piece.size and is_favored(responder, odds, at) {
        weight * odds.weighed(response.leader_payoffs) <= odds.weighed(values(piece))
      }
    }
  } by {
    shares = values(odds.shares)
    leaders = odds.weighed(response.leader_payoffs)
    own = odds.weighed(response.responder_payoffs)
    safe = odds.weighed(fallback.responder_payoffs)
    dot_at_most(
      own_stake,
      response.leader_payoffs,
      1,
      joint,
      -leader_stake,
      response.responder_payoffs,
      shares,
    )
    dot_at_most(
      weight,
      joint,
      own_stake,
      values(piece),
      weight * leader_stake,
      fallback.responder_payoffs,
      shares,
    )
    prove safe <= own
    mul_monotonic(safe, own, leader_stake)
    mul_monotonic(own_stake * leaders, odds.weighed(joint) - leader_stake * safe, weight)
    prove own_stake * (weight * leaders) <= own_stake * odds.weighed(values(piece))
  }
}
