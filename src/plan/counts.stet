// Whole counts, which are odds whose shares add up to a given number of steps.

import big { Integer }
import ../linear/simplex { Linear, meets }
import ../linear/ties { Tie }
import ../numbers/divisors
import ../numbers/fraction { exact_quotient }
import ../numbers/integers { find_lowest }
import ../numbers/vectors { dot_below, values }
import ../odds { Odds }

pub spec fn are_counts(odds: Odds, option_count: Int, steps: Int) -> Bool {
  odds.shares.size == option_count and odds.total.value() == steps
}

// Rounds each option's steps down, and gives those left over to the options that lost the most.
pub fn nearest(odds: Odds, steps: Int) -> Odds {
  proved require steps >= 1
  claim are_counts(result, odds.shares.size, steps)

  // No option loses a whole step, so odds that meet a minimum give counts that do.
  claim every option, share in odds.shares {
    (result.shares[option].value() + 1) * odds.total.value() > share.value() * steps
  }

  var counts = List<Integer>(), lost = List<Integer>(), left = Integer.from_int(steps)
  for option, share in odds.shares {
    invariant counts.sum(count => count.value()) + left.value() == steps
    invariant (steps - left.value()) * odds.total.value()
      <= steps * odds.shares[..option].sum(each => each.value())
    invariant every at, count in counts {
      (count.value() + 1) * odds.total.value() > odds.shares[at].value() * steps
    }

    division = share.mul_int(steps).div_rem_floor(odds.total) else never
    left = left.sub(division.quotient)
    counts.push(division.quotient)
    lost.push(division.remainder)
  }

  prove left.value() >= 0
  spec rounded_down = counts
  while not left.is_zero() {
    decreases left.value()
    invariant left.value() >= 0 and every count in counts { count.value() >= 0 }
    invariant counts.sum(count => count.value()) + left.value() == steps
    invariant counts.size == rounded_down.size
      and every at, count in counts { count.value() >= rounded_down[at].value() }

    option = integers.find_highest(lost)
    counts[option] = counts[option].add_int(1)
    lost[option] = Integer.from_int(0)
    left = left.sub_int(1)
  }

  Odds.of_integers(counts) catch _ { never }
}

// Returns a constraint that's met by all the counts at which a function is at least `least`. Moving
// steps between options changes the function by multiples of some stride, so `least` is raised to
// the next value that counts can give. That rules out many odds that aren't whole.
pub fn at_least(least: Integer, function: Linear, steps: Int) -> Linear {
  proved require function.size > 0 and steps >= 1
  claim result.size == function.size
  claim every odds: Odds {
    if are_counts(odds, function.size, steps) and odds.weighed(values(function)) >= least.value() {
      odds.weighed(values(result)) >= 0
    }
  }

  rises = function.map(value => value.sub(function[0]))
  common = divisors.greatest_of_all(rises)
  stride = if common.is_zero() { Integer.from_int(1) } else { common }
  strides = rises.map(rise => exact_quotient(rise, stride))
  spare = (function[0].mul_int(steps).sub(least).div_rem_floor(stride) else never).quotient
  constraint = strides.map(each => each.mul_int(steps).add(spare))
  prove every odds: Odds {
    if are_counts(odds, function.size, steps) and odds.weighed(values(function)) >= least.value() {
      odds.weighed(values(constraint)) >= 0
    }
  } by {
    line_is_weighed(odds, values(function), stride.value(), values(strides), function[0].value())
    line_is_weighed(odds, values(constraint), steps, values(strides), spare.value())
    prove (odds.weighed(values(strides)) + spare.value() + 1) * stride.value() > 0
    prove odds.weighed(values(strides)) + spare.value() >= 0
  }

  constraint
}

// Returns constraints that are met by all the counts at which a response is predicted over its
// rival.
pub fn winning(tie: Tie, steps: Int) -> List<Linear> {
  proved require tie.fits(tie.for_leader.size) and steps >= 1
  claim every constraint in result { constraint.size == tie.for_leader.size }
  claim every odds: Odds {
    if are_counts(odds, tie.for_leader.size, steps) and tie.is_won(odds) { meets(odds, result) }
  }

  Tie { for_responder, for_leader, is_rival_first } = tie
  no_worse = at_least(Integer.from_int(0), for_responder, steps)
  can_tie = no_worse != at_least(Integer.from_int(1), for_responder, steps)
  if not can_tie { return [no_worse] }

  // At whole counts, any lead for the responder is at least 1. So with enough weight it makes up
  // for whatever the leader loses, and the leader's payoff only settles a tie.
  lowest = for_leader[find_lowest(for_leader)]
  weight = lowest.abs().mul_int(steps).add_int(1)
  both = List.filled_by(for_leader.size, at => for_responder[at].mul(weight).add(for_leader[at]))
  prove every odds: Odds {
    if are_counts(odds, both.size, steps) and tie.is_won(odds) {
      odds.weighed(values(both)) >= Int(is_rival_first)
    }
  } by {
    (own, leaders) = (values(for_responder), values(for_leader))
    vectors.dot_equals(1, values(both), weight.value(), own, 1, leaders, values(odds.shares))
    lowest_is_weighed(odds, leaders, lowest.value())
    prove weight.value() > 0 and weight.value() + odds.weighed(leaders) >= 1
  }

  [no_worse, at_least(Integer.from_int(Int(is_rival_first)), both, steps)]
}

pub proof fn line_is_weighed(odds: Odds, line: [Int], slope: Int, base: [Int], offset: Int) {
  require line.size == base.size == odds.shares.size
  require every at, value in line { value == slope * base[at] + offset }
  claim odds.weighed(line) == slope * odds.weighed(base) + offset * odds.total.value()

  shares = values(odds.shares)
  prove every end in 0..=line.size {
    dot_below(end, line, shares)
      == slope * dot_below(end, base, shares) + offset * shares[..end].sum()
  }
}

proof fn lowest_is_weighed(odds: Odds, payoffs: [Int], lowest: Int) {
  require payoffs.size == odds.shares.size, every payoff in payoffs { payoff >= lowest }
  claim odds.weighed(payoffs) >= lowest * odds.total.value()

  shares = values(odds.shares)
  prove every end in 0..=payoffs.size {
    dot_below(end, payoffs, shares) >= lowest * shares[..end].sum()
  }
}
