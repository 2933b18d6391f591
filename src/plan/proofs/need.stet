// Why only the best option can make up what a need is missing: no other's spare steps gain
// anything.

part of need

proof fn only_best_gains(need: Need, allotment: Allotment) {
  (gains, best) = (values(need.gains), need.best)

  require need.fits(allotment.minimums.size)

  claim every odds: Odds {
    if allotment.is_filled_by_counts(odds) {
      extra = odds.shares[best].value() - allotment.minimums[best]
      0 <= extra <= allotment.spare
        and odds.weighed(gains) <= dot(gains, allotment.minimums) + gains[best] * extra
    }
  } by {
    shares = values(odds.shares)
    extra = shares[best] - allotment.minimums[best]
    prove every end in 0..=gains.size {
      dot_below(end, gains, shares)
        <= dot_below(end, gains, allotment.minimums)
          + (if best < end { gains[best] * extra } else { 0 })
    }
  }
}
