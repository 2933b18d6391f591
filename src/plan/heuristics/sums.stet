// The sums of counts that a branch can be split on.

import big { Integer }
import ../../odds { Odds }

// A sum of the counts, given by a weight for each option.
pub type Sum = List<Int>

// The proof that the search ends needs some limit on a weight. The floats can't find larger ones.
pub const heaviest = 1_000_000

pub spec fn is_sum(weights: [Int], option_count: Int) -> Bool {
  weights.size == option_count and every weight in weights { 0 <= weight <= heaviest }
}

pub fn is_whole(share: Integer, odds: Odds, steps: Int) -> Bool {
  remainder(share, odds, steps).is_zero()
}

// How far a share is above a whole count, times the odds' total.
pub fn remainder(share: Integer, odds: Odds, steps: Int) -> Integer {
  (share.mul_int(steps).div_rem_floor(odds.total) else never).remainder
}
