// Chooses the sum of counts to split a branch on, when its best odds aren't whole.
//
// Any sum that isn't whole gives the best safe payoff in the end. So this folder only affects the
// time, how far a limited search gets, and which of several equally safe counts are found. But if
// odds can shift among options at no cost, then splitting on one option's count just shifts them, a
// step for each program. What helps is a sum that the shift leaves alone.
//
// There are two ways to look for one. thin.stet works it out from the branch's shape, in floats,
// and goes first. groups.stet guesses it from the payoffs, and takes over when there are too many
// options for a shape, or when the shape gives no sum that will do. It's exact, so it always finds
// a sum unless all the counts are whole.

import ../../odds { Odds }
import ../program { Program }
import ../request { Request }
import ./groups { sum_of_groups }
import ./sums { Sum, is_sum }
import ./thin { thin_sum }

// Returns a sum that isn't whole at these odds, or none if all the counts are. `used` has the sum
// for each split that led to the branch.
pub fn choose(program: Program, odds: Odds, request: Request, used: [Sum]) -> Sum? {
  proved require program.fits(request) and odds.shares.size == request.game.options.size
  proved require every sum in used { sum.size == odds.shares.size }
  claim if result is some(sum) { is_sum(sum, odds.shares.size) }

  if should_shape(odds.shares.size, used.size) and thin_sum(program, odds, request) is some(sum) {
    return sum
  }

  sum_of_groups(request.game, odds, request.steps, used)
}

// Finding thin sums takes time that grows with the cube of the options. With a few hundred it takes
// longer than a program, so it waits until some plain splits have failed to settle the branch.
fn should_shape(option_count: Size, splits: Size) -> Bool {
  option_count <= 130 or (option_count <= 500 and splits >= 3)
}
