// The search for the counts with the highest safe payoff, by branch and bound. Here, counts are
// only those that meet the request's minimums.
//
// Each branch's program bounds its counts, and the program's best odds are rounded to counts and
// tried. A branch that may still hold better ones is split. The one with the highest bound always
// goes next. A search that went depth first could spend a program on each of a million steps, in a
// branch that another one would soon rule out.
//
// Safe payoffs are compared as worths, which are whole (see ../worth.stet). A limit doesn't change
// the order of the steps.

part proofs/planner, proofs/planner_ends

import big { Integer }
import ../linear/simplex { Work }
import ../numbers/integers
import ../odds { Odds }
import ./allotment
import ./best { Best }
import ./counts
import ./lone
import ./program { Fact, Program, Solution, all_hold }
import ./request { Request }
import ./split { keys_left }

// `bound` is a safe worth that no counts beat.
pub data Found { counts: Odds, bound: Integer, work: Work }

// Returns the best counts that it finds in at most `limit` programs, or `start` if it finds none
// better. They reach the bound, unless it took that many.
pub fn best_counts(request: Request, start: Odds, limit: Int? = none) -> Found {
  proved require request.allows(start) and if limit is some(most) { most >= 1 }
  claim terminates
  claim request.allows(result.counts) and result.work.limit == limit
  claim identical(result.counts, start)
    or request.safe_worth(result.counts) > request.safe_worth(start)
  claim request.is_bound(result.bound.value())
  claim result.work.is_spent() or result.bound.value() == request.safe_worth(result.counts)

  (best, work) = (Best(start, request), Work(limit))

  // Minimums that use up the steps leave nothing to choose.
  if request.allotment.spare == 0 {
    proof only_counts_are_best(start, request)
    return Found { counts: start, bound: best.safe_worth, work }
  }

  var search = Search { request, best, work }
  all = Program(request)
  var pending = Heap<Branch>()
  if search.solve([], all, known: none) is some(root) { pending.push(root, goes_before) }

  while pending.pop(goes_before) is some(branch) {
    decreases total_size(pending.items(), request)
    invariant every each in pending.items() { each.is_bounded(request) }
    invariant every odds: Odds {
      if request.allows(odds) {
        is_accounted_for(odds, request, search.best.safe_worth.value(), pending.items())
      }
    }

    children = search.explore(branch, all) else {
      add_all(edit pending, [branch])
      break
    }

    add_all(edit pending, children)
  }

  bound = highest_bound(search.best.safe_worth, pending.unordered())
  Found { counts: search.best.counts, bound, work: search.work }
}

// `number` says how many programs had been solved when it was made.
type Branch { facts: List<Fact>, solution: Solution, number: Int }

// Among equals the newest goes first, since it's nearest to being settled.
fn goes_before(a: Branch, b: Branch) -> Bool {
  order = a.solution.bound.compare(b.solution.bound)
  order > 0 or (order == 0 and a.number > b.number)
}

fn add_all(edit pending: Heap<Branch>, take branches: List<Branch>) {
  claim is_permutation(pending.items(), (old pending).items() + old branches)

  for at, branch in take branches {
    invariant is_permutation(pending.items(), (old pending).items() + (old branches)[..at])

    pending.push(branch, goes_before)
  }
}

fn highest_bound(best: Integer, pending: [Branch]) -> Integer {
  claim best.value() <= result.value()
  claim every branch in pending { branch.solution.bound.value() <= result.value() }
  claim if pending.size == 0 { result == best }

  all = pending.map(branch => branch.solution.bound) + [best]
  all[integers.find_highest(all)]
}

type Search { request: read Request, best: Best, work: Work }
  claim @best.is_for(@request) and @request.allotment.spare > 0

// Tries the counts nearest to a program's best odds. Returns the branch for these facts, or none if
// it can't beat the best counts so far. `known` is a bound that it already has.
fn Search.solve(edit self, take facts: List<Fact>, program: Program, known: Integer?) -> Branch? {
  proved require program.is_for(facts, @request) and not @work.is_spent()
  proved require if known is some(most) { stay_within(facts, most.value(), @request) }
  proved require every fact in facts { fact.fits(@request) }
  claim @follows(old self)
  claim if result is some(branch) { branch.facts == old facts and branch.is_bounded(@request) }
  claim if result is none { stay_within(old facts, @best.safe_worth.value(), @request) }

  if known is some(most) and most.compare(@best.safe_worth) <= 0 {
    @work.skip_program()
    return none
  }

  var solution = try program.solve(@best.safe_worth, @request, edit @work)
  if known is some(most) and most.compare(solution.bound) < 0 { solution.bound = most }
  @best.offer(counts.nearest(solution.odds, @request.steps), @request)
  Branch { facts, solution, number: @work.programs }
}

// If the last fact fixes a lone responder's prediction, this halves the gap between the best counts
// and the branch's bound, for as long as each target is either reached or ruled out. Returns the
// new bound.
fn Search.close_gap(edit self, facts: [Fact], program: Program, bound: Integer) -> Integer {
  proved require program.is_for(facts, @request) and every fact in facts { fact.fits(@request) }
  proved require stay_within(facts, bound.value(), @request)
  claim @follows(old self) and @work == old @work
  claim stay_within(facts, result.value(), @request)

  [.., :predicted(at, response)] = facts else return bound
  if not lone.is_lone(at, @request.game) { return bound }

  // Most predictions can't beat the best counts at all, so that's the first target.
  demands = lone.demands(program, at, response, @request)
  var most = copy bound, target = @best.safe_worth.add_int(1)
  while @best.safe_worth.compare(most) < 0 {
    decreases most.value() - @best.safe_worth.value()
    invariant stay_within(facts, most.value(), @request)
    invariant if @best.safe_worth.value() < most.value() {
      @best.safe_worth.value() < target.value() <= most.value()
    }

    if lone.counts_for(target, demands, @request) is some(guess) {
      @best.offer(guess, @request)
      if @best.safe_worth.compare(target) < 0 { break }
    } else {
      most = target.sub_int(1)
    }

    target = @best.safe_worth.add(most).div_rounded(Integer.from_int(2), :ceiling) else never
  }

  most
}

// Returns the branches under this one that may still hold better counts, or none if that would take
// more programs than the limit leaves. `all` is the program for all counts.
fn Search.explore(edit self, branch: Branch, all: Program) -> List<Branch>? {
  proved require branch.is_bounded(@request) and all.is_for([], @request)
  claim @follows(old self) and (result is not none or @work.is_spent())
  claim if result is some(children) { total_size(children, @request) < branch.size(@request) }
  claim if result is some(children) {
    (every child in children { child.is_bounded(@request) }) and every odds: Odds {
      if all_hold(branch.facts, odds, @request) {
        is_accounted_for(odds, @request, @best.safe_worth.value(), children)
      }
    }
  }

  if branch.solution.bound.compare(@best.safe_worth) <= 0 { return [] }

  // A program is far larger than its facts, so pending branches don't keep theirs.
  program = narrowed(all, branch.facts, @request)
  cases = split.cases(program, branch.facts, branch.solution.odds, @request)
  var children = List<Branch>()
  for at, case in cases {
    // There's at most one child for each case, and each has less left to learn than its parent.
    invariant children.size <= at and every child in children {
      keys_left(child.facts, @request) < keys_left(branch.facts, @request)
    }

    invariant every earlier in 0..at {
      is_settled_or_kept(branch.facts, cases[earlier], @request, @best.safe_worth.value(), children)
    }

    if @work.is_spent() { return none }
    facts = copy branch.facts + [case]
    narrower = narrowed(program, [case], @request)
    known = @close_gap(facts, narrower, branch.solution.bound)
    if @solve(facts, narrower, known) is some(child) { children.push(child) }
  }

  proof children_are_smaller(children, branch, @request)
  children
}

fn narrowed(program: Program, facts: [Fact], request: Request) -> Program {
  proved require program.fits(request) and every fact in facts { fact.fits(request) }
  claim result.fits(request)
  claim every odds: Odds {
    if program.covers(odds, request) and all_hold(facts, odds, request) {
      result.covers(odds, request)
    }
  }

  var narrower = copy program
  for fact in facts { narrower.add(fact, request) }

  narrower
}
