// Why only the best option can make up what a need is missing: no other's spare steps gain
// anything.

part of need

proof fn only_best_gains(need: Need, least: Minimums) {
  (gains, best) = (values(need.gains), need.best)

  require need.fits(least.counts.size)

  claim every odds: Odds {
    if least.are_shared_in(odds) {
      extra = odds.shares[best].value() - least.counts[best]
      0 <= extra <= least.spare
        and odds.weighed(gains) <= dot(gains, least.counts) + gains[best] * extra
    }
  } by {
    shares = values(odds.shares)
    extra = shares[best] - least.counts[best]
    prove every end in 0..=gains.size {
      dot_below(end, gains, shares)
        <= dot_below(end, gains, least.counts) + (if best < end { gains[best] * extra } else { 0 })
    }
  }
}
