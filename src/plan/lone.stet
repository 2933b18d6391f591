// Bounds a branch without a linear program, where only one responder matters and its prediction is
// fixed. It does that by looking for counts that reach a *target*, which is a safe worth.
//
// Each of the responses then has to be too far behind to be close, or else bring the leader the
// target. A program can't say "or", so the search would have to branch on every response. But often
// both ways need more steps on the same option, as when cheating on a kind is only deterred, and
// only made harmless, by checking that kind. That option then needs the smaller number either way.

part proofs/lone

import big { Integer }
import ../game { Game }
import ../linear/leads { difference }
import ../numbers/vectors { values }
import ../odds { Odds }
import ../reply { for_leader }
import ./allotment { Allotment }
import ./best { Best }
import ./counts
import ./need { Lack, Need }
import ./program { Fact, Program }
import ./request { Request }
import ./risk { at_worst }
import ./safety

// Whether no other responder has any likelihood.
pub fn is_lone(responder: Size, game: Game) -> Bool {
  claim result == every at, other in game.responders { at == responder or other.likelihood == 0 }

  for at, other in game.responders {
    if at != responder and other.likelihood != 0 { return false }
  }

  true
}

// `bound` is for the program's counts that lead to this prediction. This halves the gap between it
// and the best counts, for as long as each target is either reached or ruled out.
pub fn close_gap(
  edit best: Best,
  edit bound: Integer,
  program: Program,
  at: Size,
  predicted: Size,
  request: Request,
) {
  proved require program.fits(request) and Fact.predicted(at, predicted).fits(request)
  proved require is_lone(at, request.game) and best.is_for(request)
  claim best.is_for(request) and best.keeps_or_beats(old best)
  claim has_none_between(bound.value(), (old bound).value(), program, at, predicted, request)

  // Most predictions can't beat the best counts at all, so that's the first target.
  all = demands(program, at, predicted, request)
  var target = best.safe_worth.add_int(1)
  while best.safe_worth.compare(bound) < 0 {
    decreases bound.value() - best.safe_worth.value()
    invariant best.is_for(request) and best.keeps_or_beats(old best)

    // The bound only falls past targets that no counts reach.
    invariant has_none_between(bound.value(), (old bound).value(), program, at, predicted, request)
    invariant if best.safe_worth.value() < bound.value() {
      best.safe_worth.value() < target.value() <= bound.value()
    }

    if counts_for(target, all, request) is some(guess) {
      best.offer(guess, request)
      if best.safe_worth.compare(target) < 0 { break }
    } else {
      bound = target.sub_int(1)
    }

    target = best.safe_worth.add(bound).div_rounded(Integer.from_int(2), :ceiling) else never
  }
}

// Counts have to meet the need, or else the other one.
type Demand { need: Need, otherwise: Need? = none }

// Returns what's true of any of a program's counts that lead to this prediction and reach a target.
fn demands(program: Program, at: Size, predicted: Size, request: Request) -> List<Demand> {
  proved require program.fits(request) and Fact.predicted(at, predicted).fits(request)
  proved require is_lone(at, request.game)
  claim all_fit(result, request) and follow(result, program, at, predicted, request)

  proof worth_is_capped(at, predicted, request)
  var found: List<Demand> = [Demand { need: harmless(at, predicted, request) }]
  for constraint in program.constraints {
    invariant all_fit(found, request) and follow(found, program, at, predicted, request)

    found.push(Demand { need: Need(constraint, :fixed(Integer.from_int(0)), request.steps) })
  }

  for other in 0..request.game.responders[at].responses.size {
    invariant all_fit(found, request) and follow(found, program, at, predicted, request)

    otherwise = harmless(at, other, request)
    found.push(Demand { need: far_behind(at, other, predicted, request), otherwise })
  }

  found
}

// The need for a response to bring the leader the target, as it must if it may be taken.
fn harmless(at: Size, response: Size, request: Request) -> Need {
  proved require Fact.predicted(at, response).fits(request)
  claim result.fits(request.game.options.size)
  claim every odds: Odds {
    every target: Integer {
      if request.allows(odds) and brings(odds, at, response, request) >= target.value() {
        result.is_met(odds, target)
      }
    }
  }

  responder = request.game.responders[at]
  payoffs = responder.responses[response].leader_payoffs
  worths = payoffs.map(payoff => Integer.from_int(payoff).mul_int(responder.likelihood))
  prove every odds: Odds {
    if request.allows(odds) {
      odds.weighed(values(worths)) == brings(odds, at, response, request)
    }
  } by {
    counts.line_is_weighed(odds, values(worths), responder.likelihood, payoffs, 0)
  }

  Need(worths, :target, request.steps)
}

// The need for a response not to be close.
fn far_behind(at: Size, other: Size, predicted: Size, request: Request) -> Need {
  spec fact = Fact.not_close(at, predicted, other)

  proved require fact.fits(request)
  claim result.fits(request.game.options.size)
  claim every odds: Odds {
    every target: Integer {
      if request.allows(odds) and fact.holds(odds, request) { result.is_met(odds, target) }
    }
  }

  responses = request.game.responders[at].responses
  leads = difference(responses[predicted].responder_payoffs, responses[other].responder_payoffs)
  Need(leads, :fixed(Integer.from_int(request.margins[at]).mul_int(request.steps)), request.steps)
}

// Where checks have costs, each raise calls for a smaller one, so the passes that it takes for them
// to die out grow with the steps' digits. They may never die out, and stopping only leaves more to
// the programs.
fn most_passes(request: Request) -> Int { 20 * (64 - u64(request.steps).leading_zeros()) }

// Returns none if no counts meet all the demands. Otherwise it returns its best guess at some that
// do.
fn counts_for(target: Integer, all: [Demand], request: Request) -> Odds? {
  proved require all_fit(all, request)
  claim if result is some(guess) { request.allows(guess) }
  claim if result is none {
    every odds: Odds { not (request.allows(odds) and are_met(all, odds, target)) }
  }

  var allotment = copy request.allotment
  for _ in 0..most_passes(request) {
    invariant are_needed(allotment, all, target, request)

    spare = allotment.spare
    for demand in all {
      lack = try demand.lack(target, allotment)
      allotment.raise(lack.option, lack.steps)
    }

    if allotment.spare == spare { break }
  }

  allotment.topped_up(safest_option(target, all, allotment))
}

// Returns none if no counts that fill this allotment can meet the demand.
fn Demand.lack(self, target: Integer, allotment: Allotment) -> Lack? {
  proved require @fits(allotment.minimums.size)
  claim if result is some(lack) { lack.fits(allotment) }
  claim every odds: Odds {
    if allotment.is_filled_by_counts(odds) and @is_met(odds, target) {
      result is some(lack) and lack.is_made_up(odds, allotment)
    }
  }

  one_way = @need.lack(target, allotment)
  otherwise = @otherwise else return one_way
  second = otherwise.lack(target, allotment) else return one_way
  first = one_way else return second
  steps = if first.option == second.option { min(first.steps, second.steps) } else { 0 }
  Lack { option: first.option, steps }
}

// Returns the option that breaks the fewest demands if it gets all the spare steps.
fn safest_option(target: Integer, all: [Demand], allotment: Allotment) -> Size {
  proved require allotment.minimums.size > 0
    and every demand in all { demand.fits(allotment.minimums.size) }
  claim result < allotment.minimums.size

  var broken = List.filled(allotment.minimums.size, 0)
  for demand in all {
    is_met = demand.is_met_by_each(target, allotment)
    broken = List.filled_by(broken.size, option => broken[option] + Int(not is_met[option]))
  }

  broken.find_min_by(count => count) else never
}

fn Demand.is_met_by_each(self, target: Integer, allotment: Allotment) -> List<Bool> {
  proved require @fits(allotment.minimums.size)
  claim result.size == allotment.minimums.size

  one_way = @need.is_met_by_each(target, allotment)
  other_way = (@otherwise else return one_way).is_met_by_each(target, allotment)
  List.filled_by(one_way.size, option => one_way[option] or other_way[option])
}
