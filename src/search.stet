// The search for the best odds, by branch and bound over combinations of responses.
//
// Once each responder's response is fixed, the best odds are a linear program's: keep those
// responses best replies, and make the leader's payoff as high as possible. A branch fixes only
// some of them, and counts each of the others at its *ceiling*, a function of the odds that's never
// below what that responder's real reply brings the leader. So a branch's program bounds all the
// combinations under it, and the branch is dropped if that's no better than odds already found.

part proofs/narrow

import big { Integer }
import ./fraction { Fraction }
import ./game { Game, Responder, Response }
import ./odds { Odds }
import ./outcome { worth }
import ./reply { favored_among, for_leader, for_responder, from_reply, gives_way, is_favored }
import ./simplex { Linear, Optimum, Term }
import ./terms
import ./vectors { values }

pub data Found { odds: Odds, programs_solved: Int }

// Returns odds that no others beat.
pub fn best_odds(game: Game) -> Found {
  narrowed = narrow(game)
  var search = Search {
    game: narrowed,
    kinds: narrowed.responders.map(responder => Kind(responder)),
  }

  root = search.solve(List.filled(search.kinds.size, none))
    else panic("a program with no constraints and no floor has an optimum")

  var pending: List<Branch> = [root]
  while pending.pop() is some(branch) { pending.append(search.explore(branch)) }

  best = search.best else panic("the root's odds were tried")
  Found { odds: best.odds, programs_solved: search.programs_solved }
}

// Leaves out the responders and responses that can't affect the leader's payoff. They would loosen
// the ceilings, and each repeat of a response would have its whole branch searched again.
fn narrow(game: Game) -> Game {
  claim result.options == game.options
  claim every odds: Odds {
    if odds.shares.size == game.options.size {
      worth(result.responders, odds) == worth(game.responders, odds)
    }
  }

  likely = game.responders.filter(responder => responder.likelihood > 0)
  responders =
    likely.map(responder => Responder { ..responder, responses: contenders(responder.responses) })
  proof narrowing_keeps_worth(game, likely, responders)
  Game(game.options, responders) catch _ { panic("a responder and its best response are kept") }
}

fn contenders(responses: [Response]) -> List<Response> {
  proved require are_of_one_size(responses)
  claim stand_in_for(result, responses)

  var kept = List<Response>()
  for at, response in responses {
    invariant stand_in_for(kept, responses[..at])

    if kept.any(rival => displaces(rival, response)) { continue }
    spec before = kept
    kept.retain(rival => not displaces(response, rival))
    prove kept == before.filter(rival => not outranks(response, rival))
    kept.push(response)
    proof newcomer_stands_in(kept, before, responses, at)
  }

  kept
}

// Whether, under every option, `a` is better than `b` for the responder, or whether, under every
// option, it's at least as good for both sides.
fn displaces(a: Response, b: Response) -> Bool {
  proved require are_of_one_size([a, b])
  claim result == outranks(a, b)

  all_pairs(a.responder_payoffs, b.responder_payoffs, (x, y) => x > y)
    or (all_pairs(a.responder_payoffs, b.responder_payoffs, (x, y) => x >= y)
      and all_pairs(a.leader_payoffs, b.leader_payoffs, (x, y) => x >= y))
}

fn all_pairs(a: [Int], b: [Int], holds: fn(Int, Int) -> Bool) -> Bool {
  for option, payoff in a {
    if not holds(payoff, b[option]) { return false }
  }

  true
}

// A responder's terms: one for each response, and one for while its response is open.
type Kind { earnings: List<Term>, ceiling: Term }

fn Kind.new(responder: Responder) -> Kind {
  proved require responder.fits(terms.option_count(responder))
  claim result.is_for(responder)

  Kind {
    earnings: responder.responses.map(response => terms.earnings(responder, response)),
    ceiling: terms.ceiling(responder),
  }
}

spec fn Kind.is_for(self, responder: Responder) -> Bool {
  terms.is_ceiling(@ceiling, responder)
    and @earnings.size == responder.responses.size
    and every at, response in responder.responses {
      terms.is_earnings(@earnings[at], responder, response)
    }
}

// Returns the constraints under which a response is a best reply. They're made afresh for each
// program, since keeping them all would take memory in the square of the number of responses.
fn best_reply_constraints(responder: Responder, response: Size) -> List<Linear> {
  proved require responder.fits(terms.option_count(responder))
  claim every constraint in result { constraint.size == terms.option_count(responder) }

  payoffs = responder.responses[response].responder_payoffs
  responder.responses.filter_map(rival => advantage(payoffs, rival.responder_payoffs))
}

// Returns how much better one response is than its rival, or none if it's never worse.
fn advantage(payoffs: [Int], rival: [Int]) -> Linear? {
  margins =
    List.filled_by(payoffs.size, option => Integer.from_int(payoffs[option]).sub_int(rival[option]))
  if margins.any(margin => margin.sign() < 0) { margins } else { none }
}

// The response that's fixed for each responder, if any is, and the optimum of the branch's program.
type Branch { responses: List<Size?>, bound: Optimum }

type Search {
  game: read Game,
  kinds: List<Kind>,
  // The best odds so far, and what they bring the leader, on the same scale as a program's value.
  best: Optimum? = none,
  programs_solved: Int = 0,
}
  claim @kinds.size == @game.responders.size
  claim every at, kind in @kinds { kind.is_for(@game.responders[at]) }

// Returns the branch that fixes these responses, or none if it can't beat the best odds so far.
fn Search.solve(edit self, take responses: List<Size?>) -> Branch? {
  var objective = List<read Term>()
  var constraints = List<Linear>()
  for at, kind in @kinds {
    invariant objective.size == at
    invariant every term in objective { simplex.is_term(term, @game.options.size) }
    invariant every constraint in constraints { constraint.size == @game.options.size }

    if responses[at] is some(response) {
      objective.push(kind.earnings[response])
      constraints.append(best_reply_constraints(@game.responders[at], response))
    } else {
      objective.push(kind.ceiling)
    }
  }

  @programs_solved += 1
  Branch { responses, bound: try simplex.maximize(objective, constraints, @best?.value) }
}

// Tries a branch's own odds, and returns the branches under it that may still hold better ones,
// with the most promising last.
fn Search.explore(edit self, branch: Branch) -> List<Branch> {
  if not @would_improve(branch.bound.value) { return [] }
  odds = branch.bound.odds
  replies = outcome.assess(@game, odds).replies
  earned =
    List.filled_by(@kinds.size, at => terms.weigh(@kinds[at].earnings[replies[at].response], odds))

  var sum = Integer.from_int(0)
  for each in earned { sum = sum.add(each) }
  value = fraction.reduced(sum, odds.total)
  if @would_improve(value) { @best = Optimum { odds, value } }

  split = @most_overrated(branch, earned) else return []
  var children = List<Branch>()
  for response in 0..@kinds[split].earnings.size {
    var responses = copy branch.responses
    responses[split] = response
    if @solve(responses) is some(child) { children.push(child) }
  }

  children.sort_with((a, b) => a.bound.value.compare(b.bound.value) < 0)
  children
}

fn Search.would_improve(self, value: Fraction) -> Bool {
  best = @best else return true
  value.compare(best.value) > 0
}

// Returns the open responder whose ceiling is furthest above what it really brings at the branch's
// odds. If there's none, those odds reach the bound, and nothing under the branch can beat them.
fn Search.most_overrated(self, branch: Branch, earned: [Integer]) -> Size? {
  var found: Size? = none, widest = Integer.from_int(0)
  for at, kind in @kinds {
    if branch.responses[at] is not none { continue }
    gap = terms.weigh(kind.ceiling, branch.bound.odds).sub(earned[at])
    if gap.compare(widest) > 0 { (found, widest) = (at, gap) }
  }

  found
}
