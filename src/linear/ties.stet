// The ties that a response has to win to be predicted, and whether several can all win theirs.
//
// A linear program can only ask that a response is a best reply, and not that it's the one that a
// tie is settled for. So where responders share a tie, a program allows every combination of the
// tied responses, though few of them are ever predicted. This tells the search for a policy which
// to leave out. A plan's whole counts let a tie be a constraint (see `counts.winning`).

import ../game { Responder }
import ../numbers/fraction { Fraction }
import ../numbers/vectors { values }
import ../odds { Odds }
import ../reply { gives_way, is_predicted }
import ./leads { difference }
import ./simplex { Linear, Term, Work, meets }
import ./terms

// How much better a response is than its rival, for the responder and for the leader.
pub data Tie { for_responder: Linear, for_leader: Linear, is_rival_first: Bool }

// Returns the tie that a response has to win against another, if it's to be predicted.
pub fn Tie.new(responder: Responder, response: Size, other: Size) -> Tie {
  proved require terms.option_count(responder) > 0 and responder.fits(terms.option_count(responder))
  proved require max(response, other) < responder.responses.size
  claim is_won_with(result, responder, response)

  own = responder.responses[response]
  rival = responder.responses[other]
  tie = Tie {
    for_responder: difference(own.responder_payoffs, rival.responder_payoffs),
    for_leader: difference(own.leader_payoffs, rival.leader_payoffs),
    is_rival_first: other < response,
  }

  prove every odds: Odds {
    if odds.shares.size == terms.option_count(responder)
        and is_predicted(responder, odds, response) {
      tie.is_won(odds)
    }
  } by {
    // To win the tie is just what it means for the rival to give way.
    prove gives_way(responder, odds, other, response)
  }

  tie
}

// Whether a tie is won at any odds at which the response is predicted.
pub spec fn is_won_with(tie: Tie, responder: Responder, response: Int) -> Bool {
  tie.fits(terms.option_count(responder)) and every odds: Odds {
    if odds.shares.size == terms.option_count(responder)
        and is_predicted(responder, odds, response) {
      tie.is_won(odds)
    }
  }
}

// Whether the response would be predicted over its rival.
pub spec fn Tie.is_won(self, odds: Odds) -> Bool {
  own = odds.weighed(values(@for_responder))
  leaders = odds.weighed(values(@for_leader))
  own > 0 or (own == 0 and (leaders > 0 or (leaders == 0 and not @is_rival_first)))
}

// Whether it's won, though the responder likes both equally.
spec fn Tie.is_won_on_level(self, odds: Odds) -> Bool {
  @is_won(odds) and odds.weighed(values(@for_responder)) == 0
}

pub spec fn Tie.fits(self, option_count: Int) -> Bool {
  option_count > 0 and @for_responder.size == @for_leader.size == option_count
}

// Returns true if it can show, within the limit on its work, that no odds meet the constraints and
// win all the ties.
pub fn cannot_all_be_won(
  ties: [Tie],
  constraints: [Linear],
  option_count: Size,
  edit work: Work,
) -> Bool {
  proved require every tie in ties { tie.fits(option_count) }
  proved require every constraint in constraints { constraint.size == option_count }
  claim work.limit == old work.limit
  claim if result {
    every odds: Odds { not wins_all(odds, ties, constraints, option_count) }
  }

  // Where the constraints leave no way to break a tie, it's settled by the leader's payoff.
  var lasting = List<Tie>(), settled = copy constraints
  for tie in ties {
    invariant every each in lasting { each.fits(option_count) }
    invariant every constraint in settled { constraint.size == option_count }
    invariant every odds: Odds {
      if wins_all(odds, ties, constraints, option_count) {
        meets(odds, settled) and every each in lasting { each.is_won_on_level(odds) }
      }
    }

    if may_exceed(Fraction(0), tie.for_responder, constraints, edit work) { continue }
    lasting.push(tie)
    settled.push(tie.for_leader)
  }

  // The leader has to gain something from a response that's listed after its rival.
  for tie in lasting {
    floor: Fraction? = if tie.is_rival_first { Fraction(0) } else { none }
    if not may_exceed(floor, tie.for_leader, settled, edit work) { return true }
  }

  false
}

pub spec fn wins_all(odds: Odds, ties: [Tie], constraints: [Linear], option_count: Int) -> Bool {
  odds.shares.size == option_count
    and meets(odds, constraints)
    and every tie in ties { tie.is_won(odds) }
}

// Whether any odds meet the constraints, and take the function above the floor, if there is one.
// With no program left to find out, they may.
fn may_exceed(floor: Fraction?, function: Linear, constraints: [Linear], edit work: Work) -> Bool {
  proved require function.size > 0
  proved require every constraint in constraints { constraint.size == function.size }
  claim work.limit == old work.limit
  claim result or every odds: Odds {
    if odds.shares.size == function.size and meets(odds, constraints) {
      floor is some(most) and most.is_at_least(odds.weighed(values(function)), odds.total.value())
    }
  }

  if work.is_spent() { return true }
  term: Term = [function]
  var objective = List<read Term>()
  objective.push(term)
  simplex.maximize(objective, constraints, floor, edit work) is not none
}
