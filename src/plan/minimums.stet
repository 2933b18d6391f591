// The least count that a plan has to give each option.

import big { Integer }
import ../numbers/vectors { values }
import ../odds { Odds }

// `spare` is how many of the steps are left once each option has its minimum.
pub type Minimums { pub readonly counts: List<Int>, pub readonly spare: Int }
  claim @spare >= 0 and every count in @counts { count >= 0 }

pub fn Minimums.new(counts: [Int], steps: Int) -> Minimums {
  proved require (every count in counts { count >= 0 }) and counts.sum() <= steps
  claim result.counts == counts and result.counts.sum() + result.spare == steps

  Minimums { counts, spare: steps - counts.sum() }
}

// Adds some of the spare steps to an option's minimum.
pub fn Minimums.raise(edit self, option: Size, steps: Int) {
  proved require option < @counts.size and 0 <= steps <= @spare
  proved require @counts.sum() + @spare <= Int.max_value()
  claim @counts.size == old @counts.size
    and @counts.sum() + @spare == old @counts.sum() + old @spare
  claim every at, count in @counts {
    count == (old @counts)[at] + (if at == option { steps } else { 0 })
  }

  @counts[option] += steps
  @spare -= steps
}

// Returns the counts that give each option its minimum, and one option all the spare steps too.
pub fn Minimums.topped_up(self, option: Size) -> Odds {
  spec steps = @counts.sum() + @spare

  proved require option < @counts.size and steps >= 1
  claim result.total.value() == steps and @are_met(result, steps)
  claim if allow_always(@counts, option) { result.is_certain(option) }

  var shares = @counts.map(count => Integer.from_int(count))
  shares[option] = shares[option].add_int(@spare)
  Odds.of_integers(shares) catch _ { never }
}

pub spec fn Minimums.fit(self, option_count: Int, steps: Int) -> Bool {
  @counts.size == option_count and @counts.sum() + @spare == steps >= 1
}

// Whether these odds, which may not be whole, give each option at least its minimum of the steps.
pub spec fn Minimums.are_met(self, odds: Odds, steps: Int) -> Bool {
  odds.shares.size == @counts.size and every option, count in @counts {
    odds.shares[option].value() * steps >= count * odds.total.value()
  }
}

// Whether these whole counts give each option at least its minimum.
pub spec fn are_kept(least: [Int], whole: Odds) -> Bool {
  whole.shares.size == least.size
    and every option, count in least { whole.shares[option].value() >= count }
}

// Whether these whole counts are the minimums, plus a share of the spare steps for each option.
pub spec fn Minimums.are_shared_in(self, whole: Odds) -> Bool {
  are_kept(@counts, whole) and whole.total.value() == @counts.sum() + @spare
}

// Whether this option may have every step.
pub spec fn allow_always(least: [Int], option: Int) -> Bool {
  every other, count in least { other == option or count == 0 }
}

// With no spare steps, a count above its minimum would leave another below its own.
pub proof fn leave_one_choice(least: Minimums, whole: Odds, steps: Int) {
  require least.spare == 0, least.fit(whole.shares.size, steps)
  require whole.total.value() == steps, least.are_met(whole, steps)
  claim values(whole.shares) == least.counts
}
