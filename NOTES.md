# Notes

## Open questions about the spec
- **What kind of number is a payoff?** The spec doesn't say. Payoffs are whole numbers, any Int, in
  a unit that the user picks, such as cents. Multiplying them all by one factor doesn't change which
  odds are best, so fractions can be scaled up.
- **Do likelihoods have to add up to something?** They're taken as whole weights, relative to their
  sum, so 70 and 30 mean the same as 7 and 3. A list of percentages that misses 100 isn't refused.
- **What is "the gain over any fixed choice"?** It's read both ways: the result gives the gain over
  the best single option, and over each one. Responders see a fixed choice and reply to it just as
  they do to odds, with ties going the leader's way.

## Rules that must always hold
1. The announced odds are exact fractions, none is negative, and they add up to one.
2. Every predicted response is a best reply to those odds.
3. If a responder has several best replies, the prediction is the one that's best for me, the
   leader, and I'm told about the tie. I'm never told of a tie that isn't one.
4. The result is never worse than committing to a single option.
5. The payoff and the gain that I'm told are exactly what those odds and responses bring me.
6. No other odds would bring me more.
7. A game that makes no sense is refused with the reason, and every other game gets an answer.
