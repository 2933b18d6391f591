// The search for the counts with the highest safe payoff, by branch and bound. Here, counts are
// only those that meet the request's minimums. Safe payoffs are compared as worths, which are whole
// (see ../worth.stet).
//
// A branch starts with its parent's bound. If it fixes the prediction of a *lone* responder, the
// only one with any likelihood, lone.stet may lower that bound and find better counts. A branch
// whose bound is then no higher than the best counts is settled, and its program isn't solved.
// Otherwise its program bounds it too, and the program's best odds are rounded to counts and tried.
// Either way it counts as one program, so that a limit bounds all the work.
//
// A branch that may still hold better counts is split. The one with the highest bound always goes
// next. A search that went depth first could spend a program on each of a million steps, in a
// branch that another one would soon rule out. A limit doesn't change the order of the steps.

part proofs/planner, proofs/planner_ends

import big { Integer }
import ../linear/simplex { Work }
import ../numbers/integers
import ../odds { Odds }
import ./allotment
import ./best { Best }
import ./counts
import ./lone
import ./program { Fact, Program, Solution, all_hold }
import ./request { Request }
import ./split { keys_left }

// `bound` is a safe worth that no counts beat.
pub data Found { counts: Odds, bound: Integer, work: Work }

// Returns the best counts that it finds in at most `limit` programs, or `start` if it finds none
// better. They reach the bound, unless it took that many.
pub fn best_counts(request: Request, start: Odds, limit: Int? = none) -> Found {
  proved require request.allows(start) and if limit is some(most) { most >= 1 }
  claim terminates
  claim request.allows(result.counts) and result.work.limit == limit
  claim identical(result.counts, start)
    or request.safe_worth(result.counts) > request.safe_worth(start)
  claim request.is_bound(result.bound.value())
  claim result.work.is_spent() or result.bound.value() == request.safe_worth(result.counts)

  (best, work) = (Best(start, request), Work(limit))

  // Minimums that use up the steps leave nothing to choose.
  if request.allotment.spare == 0 {
    proof only_counts_are_best(start, request)
    return Found { counts: start, bound: best.safe_worth, work }
  }

  var search = Search { request, best, work }
  all = Program(request)
  var pending = Heap<Branch>()
  if search.solve([], all) is some(root) { pending.push(root, goes_before) }

  while pending.pop(goes_before) is some(branch) {
    decreases total_size(pending.items(), request)
    invariant every each in pending.items() { each.is_bounded(request) }
    invariant every odds: Odds {
      if request.allows(odds) {
        is_accounted_for(odds, request, search.best.safe_worth.value(), pending.items())
      }
    }

    children = search.explore(branch, all) else {
      add_all(edit pending, [branch])
      break
    }

    add_all(edit pending, children)
  }

  bound = highest_bound(search.best.safe_worth, pending.unordered())
  Found { counts: search.best.counts, bound, work: search.work }
}

// `number` says how many programs had been counted when it was made.
type Branch { facts: List<Fact>, solution: Solution, number: Int }

// Among equals the newest goes first, since it's nearest to being settled.
fn goes_before(a: Branch, b: Branch) -> Bool {
  order = a.solution.bound.compare(b.solution.bound)
  order > 0 or (order == 0 and a.number > b.number)
}

fn add_all(edit pending: Heap<Branch>, take branches: List<Branch>) {
  claim is_permutation(pending.items(), (old pending).items() + old branches)

  for at, branch in take branches {
    invariant is_permutation(pending.items(), (old pending).items() + (old branches)[..at])

    pending.push(branch, goes_before)
  }
}

fn highest_bound(best: Integer, pending: [Branch]) -> Integer {
  claim best.value() <= result.value()
  claim every branch in pending { branch.solution.bound.value() <= result.value() }
  claim if pending.size == 0 { result == best }

  all = pending.map(branch => branch.solution.bound) + [best]
  all[integers.find_highest(all)]
}

type Search { request: read Request, best: Best, work: Work }
  claim @best.is_for(@request) and @request.allotment.spare > 0

// Solves a branch's program, and tries the counts nearest to its best odds. Returns the branch, or
// none if it can't beat the best counts so far.
fn Search.solve(edit self, take facts: List<Fact>, program: Program) -> Branch? {
  proved require program.is_for(facts, @request) and not @work.is_spent()
  proved require every fact in facts { fact.fits(@request) }
  claim @follows(old self)
  claim if result is some(branch) { branch.facts == old facts and branch.is_bounded(@request) }
  claim if result is none { stay_within(old facts, @best.safe_worth.value(), @request) }

  solution = try program.solve(@best.safe_worth, @request, edit @work)
  @best.offer(counts.nearest(solution.odds, @request.steps), @request)
  Branch { facts, solution, number: @work.programs }
}

// Returns the branches under this one that may still hold better counts, or none if that would take
// more programs than the limit leaves. `all` is the program for all counts.
fn Search.explore(edit self, branch: Branch, all: Program) -> List<Branch>? {
  proved require branch.is_bounded(@request) and all.is_for([], @request)
  claim @follows(old self) and (result is not none or @work.is_spent())
  claim if result is some(children) { total_size(children, @request) < branch.size(@request) }
  claim if result is some(children) {
    (every child in children { child.is_bounded(@request) }) and every odds: Odds {
      if all_hold(branch.facts, odds, @request) {
        is_accounted_for(odds, @request, @best.safe_worth.value(), children)
      }
    }
  }

  if branch.solution.bound.compare(@best.safe_worth) <= 0 { return [] }

  // A program is far larger than its facts, so pending branches don't keep theirs.
  program = narrowed(all, branch.facts, @request)
  cases = split.cases(program, branch.facts, branch.solution.odds, @request)
  var children = List<Branch>()
  for at, case in cases {
    // There's at most one child for each case, and each has less left to learn than its parent.
    invariant children.size <= at and every child in children {
      keys_left(child.facts, @request) < keys_left(branch.facts, @request)
    }

    invariant every earlier in 0..at {
      is_settled_or_kept(branch.facts, cases[earlier], @request, @best.safe_worth.value(), children)
    }

    if @work.is_spent() { return none }
    if @make_child(branch, program, case) is some(child) { children.push(child) }
  }

  proof children_are_smaller(children, branch, @request)
  children
}

// Returns a branch's child for one case of its split, or none if that can't beat the best counts so
// far. `program` is the parent's.
fn Search.make_child(edit self, parent: Branch, program: Program, case: Fact) -> Branch? {
  spec facts = parent.facts + [case]

  proved require parent.is_bounded(@request) and program.is_for(parent.facts, @request)
  proved require case.fits(@request) and not @work.is_spent()
  claim @follows(old self)
  claim if result is some(child) { child.facts == facts and child.is_bounded(@request) }
  claim if result is none { stay_within(facts, @best.safe_worth.value(), @request) }

  narrower = narrowed(program, [case], @request)
  var bound = copy parent.solution.bound
  if case is :predicted(at, response) and lone.is_lone(at, @request.game) {
    lone.close_gap(edit @best, edit bound, narrower, at, response, @request)
  }

  prove stay_within(facts, bound.value(), @request)
  if bound.compare(@best.safe_worth) <= 0 {
    @work.count_settled_branch()
    return none
  }

  var child = try @solve(copy parent.facts + [case], narrower)
  if bound.compare(child.solution.bound) < 0 { child.solution.bound = bound }

  child
}

fn narrowed(program: Program, facts: [Fact], request: Request) -> Program {
  proved require program.fits(request) and every fact in facts { fact.fits(request) }
  claim result.fits(request)
  claim every odds: Odds {
    if program.covers(odds, request) and all_hold(facts, odds, request) {
      result.covers(odds, request)
    }
  }

  var narrower = copy program
  for fact in facts { narrower.add(fact, request) }

  narrower
}
