// The rough shape of the part of a branch that's nearly as good as its program's best odds.
//
// Those odds are the origin, so the floats stay small however many steps there are. There's a
// coordinate for each option but the last: how many steps it has taken from the last one.

import big { Integer }
import ../../linear/simplex { Linear, Term, is_term }
import ../../linear/terms
import ../../numbers/integers { find_highest, find_lowest }
import ../../odds { Odds }
import ../program { Program }
import ../request { Request }
import ./ellipsoid { Ellipsoid, Wall }

// These numbers were chosen by timing drawn games, and can't change a safe payoff.

// The best odds are on some walls, so each wall is moved out by this many steps.
const give = 0.000_01

// A wall that's further than this many steps is brought in. Such a direction is wide either way.
const reach = 10_000.0

// Odds are nearly as good if they lose no more than the dearest step would, divided by this. A far
// deeper region would hide the directions in which odds shift at no cost.
const shallowness = 16

// An option that's in use is given this many more steps to lose. One that held only a fraction of a
// step would look thin, though splitting on it just passes the fraction to another option.
const leeway = 30.0

pub fn shape(program: Program, odds: Odds, request: Request) -> Ellipsoid {
  proved require program.fits(request) and odds.shares.size == request.game.options.size
  claim result.center.size == odds.shares.size - 1

  (steps, size) = (request.steps, odds.shares.size - 1)
  var walls = List.filled_by(size + 1, option => minimum_wall(option, odds, request))
  for constraint in program.constraints {
    if wall(constraint, Integer.from_int(0), odds, steps) is some(found) { walls.push(found) }
  }

  added = objective_walls(program.terms, odds, steps)
  Ellipsoid(size, walls + added)
}

fn minimum_wall(option: Size, odds: Odds, request: Request) -> Wall {
  proved require option < odds.shares.size == request.game.options.size
  claim result.slopes.size == odds.shares.size - 1

  last = odds.shares.size - 1
  minimum = odds.total.mul_int(request.allotment.minimums[option])
  excess = odds.shares[option].mul_int(request.steps).sub(minimum)
  Wall {
    slopes: List.filled_by(last, at => F64(Int(option == at) - Int(option == last))),
    room: as_room(excess, odds.total) + (if excess.is_zero() { 0.0 } else { leeway }),
  }
}

// The objective is the sum of each term's lowest piece. Nearby, another piece may be lower.
fn objective_walls(objective: [Term], odds: Odds, steps: Int) -> List<Wall> {
  proved require odds.shares.size > 0
    and every term in objective { is_term(term, odds.shares.size) }
  claim every each in result { each.slopes.size == odds.shares.size - 1 }

  var sum = List.filled(odds.shares.size, Integer.from_int(0)), changes = List<Linear>()
  for term in objective {
    invariant every change in changes { change.size == sum.size }

    lowest = term[find_lowest(term.map(piece => terms.weigh_piece(piece, odds)))]
    for option, edit value in sum { value = value.add(lowest[option]) }

    for piece in term {
      if piece != lowest {
        changes.push(List.filled_by(sum.size, at => piece[at].sub(lowest[at])))
      }
    }
  }

  peak = terms.weigh_piece(sum, odds).mul_int(steps).div_rounded(odds.total, :floor) else never
  depth = spread(sum).div_rounded(Integer.from_int(shallowness), :floor) else never
  caps = [sum] + changes.map(change => List.filled_by(sum.size, at => sum[at].add(change[at])))
  caps.filter_map(cap => wall(cap, peak.sub(depth), odds, steps))
}

// Returns the wall that keeps a function of the counts at least `least`, or none if it's constant.
fn wall(function: Linear, least: Integer, odds: Odds, steps: Int) -> Wall? {
  proved require 0 < function.size == odds.shares.size
  claim if result is some(found) { found.slopes.size == odds.shares.size - 1 }

  (last, scale) = (function.size - 1, spread(function))
  if scale.is_zero() { return none }
  excess = terms.weigh_piece(function, odds).mul_int(steps).sub(least.mul(odds.total))
  Wall {
    slopes: List.filled_by(last, at => ratio(function[at].sub(function[last]), scale)),
    room: as_room(excess, odds.total.mul(scale)),
  }
}

// The most that moving one step can change a function by.
fn spread(function: Linear) -> Integer {
  proved require function.size > 0

  function[find_highest(function)].sub(function[find_lowest(function)])
}

fn as_room(top: Integer, bottom: Integer) -> F64 { min(ratio(top, bottom), reach) + give }

// Only a room can be too large for a float, and a room isn't negative.
pub fn ratio(top: Integer, bottom: Integer) -> F64 {
  top.divide_to_float(bottom) else F64.infinity()
}
