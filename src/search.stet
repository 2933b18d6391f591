// The search for the best odds, by branch and bound over combinations of responses.
//
// Once each responder's response is fixed, the best odds are a linear program's: keep those
// responses best replies, and make the leader's payoff as high as possible. A branch fixes only
// some of them, and counts each of the others at its *ceiling*, a linear function that's never
// below what that responder's real reply brings the leader. So a branch's program bounds all the
// combinations under it, and the branch is dropped if that's no better than odds already found.

import big { Integer }
import ./fraction { Fraction }
import ./game { Game, Responder }
import ./odds { Odds }
import ./outcome
import ./simplex { Linear, Optimum, Term }

pub data Found { odds: Odds, programs_solved: Int }

// Returns odds that no others beat.
pub fn best_odds(game: Game) -> Found {
  var search = Search { game, kinds: game.responders.map(responder => Kind(responder)) }
  root = search.solve(List.filled(game.responders.size, none))
    else panic("a program with no constraints and no floor has an optimum")

  var pending: List<Branch> = [root]
  while pending.pop() is some(branch) { pending.append(search.explore(branch)) }

  best = search.best else panic("the root's odds were tried")
  Found { odds: best.odds, programs_solved: search.programs_solved }
}

// A responder, in the terms of a linear program. Its payoffs are multiplied by its likelihood.
type Kind { choices: List<Choice>, ceiling: Term }

// What a response brings the leader, and the constraints under which it's a best reply.
type Choice { payoffs: Term, constraints: List<Linear> }

fn Kind.new(responder: Responder) -> Kind {
  choices = responder.responses.map(response => Choice {
    payoffs: [
      response.leader_payoffs.map(payoff => Integer.from_int(payoff).mul_int(responder.likelihood)),
    ],
    constraints: responder.responses.filter_map(
      rival => advantage(response.responder_payoffs, rival.responder_payoffs)
    ),
  })

  var ceiling = copy choices[0].payoffs[0]
  for choice in choices {
    for option, payoff in choice.payoffs[0] {
      if payoff.compare(ceiling[option]) > 0 { ceiling[option] = payoff }
    }
  }

  Kind { choices, ceiling: [ceiling] }
}

// Returns how much better one response is than its rival, or none if it's never worse.
fn advantage(payoffs: [Int], rival: [Int]) -> Linear? {
  margins =
    List.filled_by(payoffs.size, option => Integer.from_int(payoffs[option]).sub_int(rival[option]))
  if margins.any(margin => margin.sign() < 0) { margins } else { none }
}

// The response that's fixed for each responder, if any is, and the optimum of the branch's program.
type Branch { responses: List<Size?>, bound: Optimum }

type Search {
  game: read Game,
  kinds: List<Kind>,
  // The best odds so far, and what they bring the leader, on the same scale as a program's value.
  best: Optimum? = none,
  programs_solved: Int = 0,
}

// Returns the branch that fixes these responses, or none if it can't beat the best odds so far.
fn Search.solve(edit self, take responses: List<Size?>) -> Branch? {
  var terms = List<read Term>()
  var constraints = List<Linear>()
  for at, kind in @kinds {
    if responses[at] is some(response) {
      terms.push(kind.choices[response].payoffs)
      constraints.extend(kind.choices[response].constraints)
    } else {
      terms.push(kind.ceiling)
    }
  }

  @programs_solved += 1
  Branch { responses, bound: try simplex.maximize(terms, constraints, @best?.value) }
}

// Tries a branch's own odds, and returns the branches under it that may still hold better ones,
// with the most promising last.
fn Search.explore(edit self, branch: Branch) -> List<Branch> {
  if not @would_improve(branch.bound.value) { return [] }
  odds = branch.bound.odds
  replies = outcome.assess(@game, odds).replies
  earned =
    List.filled_by(@kinds.size, at => weigh(odds, @kinds[at].choices[replies[at].response].payoffs))

  var sum = Integer.from_int(0)
  for each in earned { sum = sum.add(each) }
  value = fraction.reduced(sum, odds.total)
  if @would_improve(value) { @best = Optimum { odds, value } }

  split = @most_overrated(branch, earned) else return []
  var children = List<Branch>()
  for response in 0..@kinds[split].choices.size {
    var responses = copy branch.responses
    responses[split] = response
    if @solve(responses) is some(child) { children.push(child) }
  }

  children.sort_with((a, b) => a.bound.value.compare(b.bound.value) < 0)
  children
}

fn Search.would_improve(self, value: Fraction) -> Bool {
  best = @best else return true
  value.compare(best.value) > 0
}

// Returns the open responder whose ceiling is furthest above what it really brings at the branch's
// odds. If there's none, those odds reach the bound, and nothing under the branch can beat them.
fn Search.most_overrated(self, branch: Branch, earned: [Integer]) -> Size? {
  var found: Size? = none, widest = Integer.from_int(0)
  for at, kind in @kinds {
    if branch.responses[at] is not none { continue }
    gap = weigh(branch.bound.odds, kind.ceiling).sub(earned[at])
    if gap.compare(widest) > 0 { (found, widest) = (at, gap) }
  }

  found
}

// Returns a term's value at some odds, times their total.
fn weigh(odds: Odds, term: Term) -> Integer {
  values = term.map(piece => {
    var sum = Integer.from_int(0)
    for option, share in odds.shares {
      if not share.is_zero() { sum = sum.add(share.mul(piece[option])) }
    }

    sum
  })

  values[simplex.find_lowest(values)]
}
