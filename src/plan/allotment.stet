// A plan's steps, divided into a minimum for each option and those that are still spare.
//
// A request's allotment has the caller's minimums. `lone` raises them in its own copy, as it finds
// out how many steps each option needs.

import big { Integer }
import ../numbers/vectors { values }
import ../odds { Odds }

pub type Allotment { pub readonly minimums: List<Int>, pub readonly spare: Int }
  claim @spare >= 0 and every minimum in @minimums { minimum >= 0 }

pub fn Allotment.new(take minimums: List<Int>, steps: Int) -> Allotment {
  proved require (every minimum in minimums { minimum >= 0 }) and minimums.sum() <= steps
  claim result.minimums == old minimums and result.minimums.sum() + result.spare == steps

  spare = steps - minimums.sum()
  Allotment { minimums, spare }
}

// Adds some of the spare steps to an option's minimum.
pub fn Allotment.raise(edit self, option: Size, steps: Int) {
  proved require option < @minimums.size and 0 <= steps <= @spare
  proved require @minimums.sum() + @spare <= Int.max_value()
  claim @minimums.size == old @minimums.size
    and @minimums.sum() + @spare == old @minimums.sum() + old @spare
  claim every at, minimum in @minimums {
    minimum == (old @minimums)[at] + (if at == option { steps } else { 0 })
  }

  @minimums[option] += steps
  @spare -= steps
}

// Returns the counts that give each option its minimum, and one option all the spare steps too.
pub fn Allotment.topped_up(self, option: Size) -> Odds {
  spec steps = @minimums.sum() + @spare

  proved require option < @minimums.size and steps >= 1
  claim result.total.value() == steps and @is_met_by_chances(result, steps)
  claim if allow_always(@minimums, option) { result.is_certain(option) }

  var shares = @minimums.map(minimum => Integer.from_int(minimum))
  shares[option] = shares[option].add_int(@spare)
  Odds.of_integers(shares) catch _ { never }
}

pub spec fn Allotment.fits(self, option_count: Int, steps: Int) -> Bool {
  @minimums.size == option_count and @minimums.sum() + @spare == steps >= 1
}

// Whether these odds, which may not be whole, give each option at least its minimum of the steps.
pub spec fn Allotment.is_met_by_chances(self, odds: Odds, steps: Int) -> Bool {
  odds.shares.size == @minimums.size and every option, minimum in @minimums {
    odds.shares[option].value() * steps >= minimum * odds.total.value()
  }
}

// Whether these whole counts are the minimums, plus a share of the spare steps for each option.
pub spec fn Allotment.is_filled_by_counts(self, whole: Odds) -> Bool {
  counts_meet(whole, @minimums) and whole.total.value() == @minimums.sum() + @spare
}

// Whether these whole counts give each option at least its minimum.
pub spec fn counts_meet(whole: Odds, minimums: [Int]) -> Bool {
  whole.shares.size == minimums.size
    and every option, minimum in minimums { whole.shares[option].value() >= minimum }
}

// Whether this option may have every step.
pub spec fn allow_always(minimums: [Int], option: Int) -> Bool {
  every other, minimum in minimums { other == option or minimum == 0 }
}

// With no spare steps, a count above its minimum would leave another below its own.
pub proof fn no_spare_leaves_one_choice(allotment: Allotment, whole: Odds, steps: Int) {
  require allotment.spare == 0, allotment.fits(whole.shares.size, steps)
  require whole.total.value() == steps, allotment.is_met_by_chances(whole, steps)
  claim values(whole.shares) == allotment.minimums
}
