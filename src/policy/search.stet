// The search for the best odds, by branch and bound over combinations of responses.
//
// Once each responder's response is fixed, the best odds are a linear program's: keep those
// responses best replies, and make the leader's payoff as high as possible. A branch fixes only
// some of them, and counts each of the others at its *ceiling*, a function of the odds that's never
// below what that responder's real reply brings the leader. So a branch's program bounds all the
// combinations under it, and the branch is dropped if that's no better than odds already found.
// It's also dropped if its responses can't all win their ties, and so are never predicted together.
//
// A limit doesn't change the order of the steps. The search stops when it needs a program that it
// may not solve, and the branches that are still pending bound all the odds that it hasn't ruled
// out.

part proofs/search, proofs/search_ends

import big { Integer }
import ../game { Game, Responder, Response }
import ../linear/leads { difference, difference_is_weighed, is_difference }
import ../linear/simplex {
  Linear, Optimum, Term, Work, is_limit, meets, objective_value, term_value,
}
import ../linear/terms
import ../linear/ties { Tie, is_won_with }
import ../numbers/fraction { Fraction }
import ../numbers/integers { sign }
import ../numbers/vectors { is_above_by }
import ../odds { Odds, in_lowest_terms }
import ../outcome { ordinary_worth }
import ../reply { Reply, favored_among, for_responder, from_reply, is_favored, is_predicted }
import ../worth { as_payoff, total_likelihood }
import ./narrowing { narrow }

// `bound` is a payoff that no odds beat.
pub data Found { odds: Odds, bound: Fraction, work: Work }

// Returns the best odds that it finds in at most `limit` programs. They reach the bound, unless it
// took that many.
pub fn best_odds(game: Game, limit: Int? = none) -> Found {
  proved require if limit is some(most) { most >= 1 }
  claim terminates
  claim result.odds.shares.size == game.options.size and result.odds.has_no_common_factor()
  claim result.work.limit == limit
  claim outcome.is_bound(result.bound, game)
  claim result.work.is_spent() or outcome.is_payoff_of(result.bound, result.odds, game)

  narrowed = narrow(game)
  var search = Search {
    game: narrowed,
    kinds: narrowed.responders.map(responder => Kind(responder)),
    work: Work(limit),
  }

  // A program with no constraints and no floor has an optimum.
  open = List<Size?>.filled(search.kinds.size, none)
  prove allows(open, Odds.example(game.options.size), narrowed)
  prove not stays_within(none, open, narrowed)
  root = search.solve(open) else never

  spec some_odds = root.bound.odds
  var pending: List<Branch> = [root]
  while pending.pop() is some(branch) {
    decreases total_size(pending, search.kinds)
    invariant search.work.limit == limit
    invariant every each in pending { each.is_bounded(narrowed, search.kinds) }
    invariant every odds: Odds {
      is_accounted_for(odds, narrowed, search.best?.value, pending)
    }

    if search.explore(branch) is some(children) {
      pending.append(children)
    } else {
      pending.push(branch)
      break
    }
  }

  // The root's odds were tried, so there's a best.
  prove is_accounted_for(some_odds, narrowed, search.best?.value, pending)
  var best = search.best else never
  spec explored = best.value
  if search.fallback is some(other) and search.would_improve(other.value) { best = other }

  odds = in_lowest_terms(best.odds)
  proof outcome.equal_odds_are_worth_the_same(odds, best.odds, narrowed)
  highest = highest_value(best.value, pending)

  // A program's value is a worth times the precision, over the odds' total.
  bound = as_payoff(highest.numerator, highest.denominator.mul_int(terms.precision), game)
  prove is_value_of(highest, bound, game)
  proof highest_is_a_limit(highest, best.value, explored, pending, narrowed)
  proof limit_gives_a_bound(highest, bound, narrowed, game)
  proof value_compares_as_payoff(highest, bound, odds, game)
  Found { odds, bound, work: search.work }
}

fn highest_value(best: Fraction, pending: [Branch]) -> Fraction {
  claim best.is_at_most(result)
    and every branch in pending { branch.bound.value.is_at_most(result) }
  claim if pending.size == 0 { result == best }

  all = pending.map(branch => branch.bound.value) + [best]
  all[fraction.find_highest(all)]
}

// A responder's terms: one for each response, and one for while its response is open.
type Kind { earnings: List<Term>, ceiling: Term }

fn Kind.new(responder: Responder) -> Kind {
  proved require responder.fits(terms.option_count(responder))
  claim result.is_for(responder)

  Kind {
    earnings: responder.responses.map(response => terms.earnings(responder, response)),
    ceiling: terms.ceiling(responder),
  }
}

spec fn Kind.is_for(self, responder: Responder) -> Bool {
  terms.is_ceiling(@ceiling, responder)
    and @earnings.size == responder.responses.size
    and every at, response in responder.responses {
      terms.is_earnings(@earnings[at], responder, response)
    }
}

// Returns the constraints under which each response that's fixed is a best reply.
fn constraints_for(responses: [Size?], game: Game) -> List<Linear> {
  proved require are_in_range(responses, game)
  claim every constraint in result { constraint.size == game.options.size }
  claim keep_best_replies(result, responses, game)

  var constraints = List<Linear>()
  for at, fixed in responses {
    invariant keep_best_replies(constraints, responses[..at], game)

    response = fixed else continue
    added = best_reply_constraints(game.responders[at], response)
    constraints.append(added)
  }

  constraints
}

// Returns the constraints under which a response is a best reply. They're made afresh for each
// program, since keeping them all would take memory in the square of the number of responses.
fn best_reply_constraints(responder: Responder, response: Size) -> List<Linear> {
  proved require responder.fits(terms.option_count(responder))
    and response < responder.responses.size
  claim every constraint in result { constraint.size == terms.option_count(responder) }
  claim keep_best_reply(result, responder, response)

  payoffs = responder.responses[response].responder_payoffs
  constraints = responder.responses.filter_map(rival => advantage(payoffs, rival.responder_payoffs))
  proof advantages_keep_best_reply(constraints, responder, response)
  constraints
}

// Returns how much better one response is than its rival, or none if it's never worse.
fn advantage(payoffs: [Int], rival: [Int]) -> Linear? {
  proved require payoffs.size == rival.size
  claim if result is some(margins) {
    is_difference(margins, payoffs, rival)
  } else {
    is_above_by(payoffs, rival, 0)
  }

  margins = difference(payoffs, rival)
  if margins.any(margin => sign(margin) < 0) { margins } else { none }
}

// Returns the ties that the fixed responses are in at these odds.
fn ties_in(responses: [Size?], odds: Odds, game: Game) -> List<Tie> {
  proved require are_in_range(responses, game) and odds.shares.size == game.options.size
  claim every tie in result { is_won_in(tie, responses, game) }

  var found = List<Tie>()
  for at, fixed in responses {
    response = fixed else continue
    added = ties_of(game.responders[at], response, odds)
    found.append(added)
  }

  found
}

fn ties_of(responder: Responder, response: Size, odds: Odds) -> List<Tie> {
  proved require responder.fits(odds.shares.size) and response < responder.responses.size
  claim every tie in result { is_won_with(tie, responder, response) }

  own = responder.responses[response]
  payoff = odds.weigh(own.responder_payoffs)
  var found = List<Tie>()
  for at, rival in responder.responses {
    if at == response or odds.weigh(rival.responder_payoffs) != payoff { continue }
    found.push(Tie(responder, response, at))
  }

  found
}

// The response that's fixed for each responder, if any is, and the optimum of the branch's program.
type Branch { responses: List<Size?>, bound: Optimum }

type Search {
  game: read Game,
  kinds: List<Kind>,
  // The best odds so far, and what they bring the leader, on the same scale as a program's value.
  best: Optimum? = none,
  // The same, but counting branches that haven't been explored, in case a limit stops the search.
  // It isn't used for pruning, since a limited search has to take the same steps as any other.
  fallback: Optimum? = none,
  work: Work,
}
  claim @kinds.size == @game.responders.size
  claim every at, kind in @kinds { kind.is_for(@game.responders[at]) }
  claim if @best is some(best) { is_earned(best, @game) }
  claim if @fallback is some(fallback) { is_earned(fallback, @game) }

// Returns the branch that fixes these responses, or none if it can't beat the best odds so far.
fn Search.solve(edit self, take responses: List<Size?>) -> Branch? {
  proved require are_in_range(responses, @game) and not @work.is_spent()
  claim identical(@best, old @best) and @work.limit == old @work.limit
  claim if result is some(branch) {
    branch.responses == old responses and branch.is_bounded(@game, @kinds)
  }

  claim if result is none { stays_within(@best?.value, old responses, @game) }

  var objective = List<read Term>()
  for at, kind in @kinds {
    invariant objective.size == at
    invariant every term in objective { simplex.is_term(term, @game.options.size) }

    if responses[at] is some(response) {
      objective.push(kind.earnings[response])
    } else {
      objective.push(kind.ceiling)
    }
  }

  constraints = constraints_for(responses, @game)
  bound = simplex.maximize(objective, constraints, @best?.value, edit @work) else {
    proof program_limits_branch(@best?.value, objective, constraints, responses, @game, @kinds)
    return none
  }

  proof optimum_bounds_branch(bound, objective, constraints, responses, @game, @kinds)
  if @work.limit is not none { @offer_fallback(bound.odds) }
  Branch { responses, bound }
}

// Tries a branch's own odds, and returns the branches under it that may still hold better ones,
// with the most promising last. Returns none if that would take more programs than the limit
// leaves.
fn Search.explore(edit self, branch: Branch) -> List<Branch>? {
  proved require branch.is_bounded(@game, @kinds)
  claim @work.limit == old @work.limit and (result is not none or @work.is_spent())
  claim @best is not none and is_no_lower(@best?.value, (old self).best?.value)
  claim if result is some(children) {
    (every child in children { child.is_bounded(@game, @kinds) })
      and total_size(children, @kinds) < branch.size(@kinds)
  }

  claim if result is some(children) {
    every odds: Odds {
      if allows(branch.responses, odds, @game) {
        is_accounted_for(odds, @game, @best?.value, children)
      }
    }
  }

  if not @would_improve(branch.bound.value) { return [] }

  odds = branch.bound.odds
  Trial { replies, earned, value } = @try_odds(odds)
  spec reached = value
  if @would_improve(value) { @best = Optimum { odds, value } }

  split = @most_overrated(branch, earned) else {
    proof reached_bound_is_within_best(@best?.value, reached, branch, earned, @game, @kinds)
    return []
  }

  if @is_ruled_out(branch, replies) { return [] }

  spec factor = @kinds[split].earnings.size + 1
  var children = List<Branch>()
  for response in 0..@kinds[split].earnings.size {
    // There are fewer than `factor` children, and each counts for that share of the branch.
    invariant children.size <= response
      and every child in children { child.size(@kinds) * factor == branch.size(@kinds) }
    invariant every earlier in 0..response {
      is_settled_or_kept(branch.responses, split, earlier, @game, @best?.value, children)
    }

    if @work.is_spent() { return none }
    var responses = copy branch.responses
    responses[split] = response
    proof fixing_one_divides_the_ways(branch.responses, split, response, @kinds)
    if @solve(responses) is some(child) { children.push(child) }
  }

  proof children_cover_branch(branch.responses, split, @game, @best?.value, children)
  children.sort_with((a, b) => a.bound.value.compare(b.bound.value) < 0)
  proof children_are_smaller(children, branch, factor, @kinds)
  children
}

// The real replies to some odds, what each of them brings the leader, and the value of them all.
type Trial { replies: List<Reply>, earned: List<Integer>, value: Fraction }

fn Search.try_odds(self, odds: Odds) -> Trial {
  proved require odds.shares.size == @game.options.size
  claim result.replies.size == @kinds.size and are_earned(result.earned, odds, @game)
  claim is_earned(Optimum { odds, value: result.value }, @game)

  replies = outcome.assess(@game, odds).replies
  earned =
    List.filled_by(@kinds.size, at => terms.weigh(@kinds[at].earnings[replies[at].response], odds))
  prove are_earned(earned, odds, @game)

  var sum = Integer.from_int(0)
  for at, each in earned {
    invariant sum.value() == terms.precision * ordinary_worth(@game.responders[..at], odds)

    sum = sum.add(each)
  }

  Trial { replies, earned, value: fraction.reduced(sum, odds.total) }
}

// Keeps these odds to fall back on, if they're the best that any branch has had.
fn Search.offer_fallback(edit self, odds: Odds) {
  proved require odds.shares.size == @game.options.size

  value = @try_odds(odds).value
  if @fallback is some(kept) and value.compare(kept.value) <= 0 { return }
  @fallback = Optimum { odds, value }
}

// Returns true if it can show that no odds have all of a branch's responses predicted. `replies`
// are the ones at the branch's own odds.
fn Search.is_ruled_out(edit self, branch: Branch, replies: [Reply]) -> Bool {
  proved require branch.is_bounded(@game, @kinds) and replies.size == @kinds.size
  claim identical(@best, old @best) and @work.limit == old @work.limit
  claim if result {
    every odds: Odds { not allows(branch.responses, odds, @game) }
  }

  // Most branches win their ties at their own odds, which settles it without a program.
  if are_predicted(branch.responses, replies) { return false }

  tied = ties_in(branch.responses, branch.bound.odds, @game)
  constraints = constraints_for(branch.responses, @game)
  ties.cannot_all_be_won(tied, constraints, @game.options.size, edit @work)
}

fn are_predicted(responses: [Size?], replies: [Reply]) -> Bool {
  proved require responses.size == replies.size

  for at, fixed in responses {
    if fixed is some(response) and response != replies[at].response { return false }
  }

  true
}

fn Search.would_improve(self, value: Fraction) -> Bool {
  claim result == not (@best is some(best) and value.is_at_most(best.value))

  best = @best else return true
  value.compare(best.value) > 0
}

// Returns the open responder whose ceiling is furthest above what it really brings at the branch's
// odds. If there's none, those odds reach the bound, and nothing under the branch can beat them.
fn Search.most_overrated(self, branch: Branch, earned: [Integer]) -> Size? {
  proved require branch.is_bounded(@game, @kinds) and earned.size == @kinds.size
  claim if result is some(at) { at < @kinds.size and branch.responses[at] is none }
  claim if result is none {
    every at, kind in @kinds { not is_overrated(kind, branch, at, earned) }
  }

  var found: Size? = none, widest = Integer.from_int(0)
  for at, kind in @kinds {
    invariant if found is none {
      widest.value() == 0
        and every earlier in 0..at { not is_overrated(@kinds[earlier], branch, earlier, earned) }
    }

    if branch.responses[at] is not none { continue }
    gap = terms.weigh(kind.ceiling, branch.bound.odds).sub(earned[at])
    if gap.compare(widest) > 0 { (found, widest) = (at, gap) }
  }

  found
}
