// What a linear constraint says about the count of the one option that does most to meet it.
//
// If counts meet some minimums, then at best all their spare steps go to the second-best option.
// Whatever that leaves missing has to come from the best one, so its minimum can be raised.

part proofs/need

import big { Integer }
import ../linear/simplex { Linear }
import ../numbers/integers { find_highest, find_lowest, sign }
import ../numbers/vectors { dot, dot_below, values }
import ../odds { Odds }
import ./allotment { Allotment }
import ./counts { are_counts }

// What a function of the counts has to come to. The target is only given later, so that one need
// serves for many targets.
pub type Goal = fixed(Integer) | target

// The function is `base` plus the gains, which are measured from the second-best option.
pub type Need { gains: Linear, best: Size, base: Integer, goal: Goal }
  claim @best < @gains.size
    and every option, gain in @gains { option == @best or gain.value() <= 0 }

pub fn Need.new(function: Linear, goal: Goal, steps: Int) -> Need {
  proved require function.size > 0
  claim result.fits(function.size)
  claim every odds: Odds {
    every target: Integer {
      if are_counts(odds, function.size, steps) {
        result.is_met(odds, target)
          == (odds.weighed(values(function)) >= goal.least(target).value())
      }
    }
  }

  best = find_highest(function)
  var others = copy function
  others[best] = function[find_lowest(function)]
  second = others[find_highest(others)]
  gains = function.map(value => value.sub(second))
  prove every odds: Odds {
    if are_counts(odds, function.size, steps) {
      odds.weighed(values(function)) == odds.weighed(values(gains)) + second.value() * steps
    }
  } by {
    counts.line_is_weighed(odds, values(function), 1, values(gains), second.value())
  }

  Need { gains, best, base: second.mul_int(steps), goal }
}

pub fn Goal.least(self, target: Integer) -> Integer {
  match self {
    :fixed(least) => least
    :target => target
  }
}

// How many more steps than its minimum an option has to get.
pub data Lack { option: Size, steps: Int }

// Returns none if no counts that fill this allotment can meet the need.
pub fn Need.lack(self, target: Integer, allotment: Allotment) -> Lack? {
  proved require @fits(allotment.minimums.size)
  claim if result is some(lack) { lack.fits(allotment) }
  claim every odds: Odds {
    if allotment.is_filled_by_counts(odds) and @is_met(odds, target) {
      result is some(lack) and lack.is_made_up(odds, allotment)
    }
  }

  missing = @missing(target, allotment)
  proof only_best_gains(self, allotment)
  if sign(missing) <= 0 { return Lack { option: @best, steps: 0 } }

  gain = @gains[@best]
  if gain.mul_int(allotment.spare).compare(missing) < 0 { return none }
  steps = (missing.sub_int(1).div_rem_floor(gain) else never).quotient.add_int(1)
  Lack { option: @best, steps: steps.to_int() else never }
}

// Returns, for each option, whether giving it all the spare steps would meet the need.
pub fn Need.is_met_by_each(self, target: Integer, allotment: Allotment) -> List<Bool> {
  proved require @fits(allotment.minimums.size)
  claim result.size == allotment.minimums.size

  missing = @missing(target, allotment)
  @gains.map(gain => gain.mul_int(allotment.spare).compare(missing) >= 0)
}

// What the spare steps have to gain.
fn Need.missing(self, target: Integer, allotment: Allotment) -> Integer {
  proved require @fits(allotment.minimums.size)
  claim result.value()
    == @goal.least(target).value() - @base.value() - dot(values(@gains), allotment.minimums)

  var reached = copy @base
  for option, minimum in allotment.minimums {
    if minimum != 0 and not @gains[option].is_zero() {
      reached = reached.add(@gains[option].mul_int(minimum))
    }
  }

  @goal.least(target).sub(reached)
}

pub spec fn Need.fits(self, option_count: Int) -> Bool { @gains.size == option_count }

pub spec fn Need.is_met(self, odds: Odds, target: Integer) -> Bool {
  @base.value() + odds.weighed(values(@gains)) >= @goal.least(target).value()
}

pub spec fn Lack.fits(self, allotment: Allotment) -> Bool {
  @option < allotment.minimums.size and 0 <= @steps <= allotment.spare
}

pub spec fn Lack.is_made_up(self, odds: Odds, allotment: Allotment) -> Bool {
  @option < allotment.minimums.size == odds.shares.size
    and odds.shares[@option].value() >= allotment.minimums[@option] + @steps
}
