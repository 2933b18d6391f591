# Notes

## Open questions about the spec
- **What kind of number is a payoff?** The spec doesn't say. Payoffs are whole numbers, any Int, in
  a unit that the user picks, such as cents. Multiplying them all by one factor doesn't change which
  odds are best, so fractions can be scaled up.
- **Do likelihoods have to add up to something?** They're taken as whole weights, relative to their
  sum, so 70 and 30 mean the same as 7 and 3. A list of percentages that misses 100 isn't refused.
- **What is "the gain over any fixed choice"?** It's read both ways: the result gives the gain over
  the best single option, and over each one. Responders see a fixed choice and reply to it just as
  they do to odds, with ties going the leader's way.
- **Should a search that takes too long give up?** The spec asks for the best odds, so `solve` runs
  until it has them, and there's no way to stop it or to get the best so far. README.md has games of
  ten responders that take over half a minute.

## Rules that must always hold
1. The announced odds are exact fractions, none is negative, and they add up to one.
2. Every predicted response is a best reply to those odds.
3. If a responder has several best replies, the prediction is the one that's best for me, the
   leader, and I'm told about the tie. I'm never told of a tie that isn't one.
4. The result is never worse than committing to a single option.
5. The payoff and the gain that I'm told are exactly what those odds and responses bring me.
6. No other odds would bring me more.
7. A game that makes no sense is refused with the reason, and every other game gets an answer.

## Other rules
- If a tie between best replies is a tie for the leader too, the first one listed is predicted, and
  the tie is still flagged. The other best replies are named once each, in the order they're listed.
- If no mix is strictly better than the best single option, that option is announced. Among equally
  good single options, it's the first.
- If several mixes are equally good, one is returned, and always the same one for the same game. It
  isn't chosen for having fewer ties.
- A responder with a likelihood of zero gets a prediction, and has no effect on the odds.
- Beside each fraction, the report gives the nearest thousandth, with halves rounded away from zero.
  So a chance below 1/2000 reads "about 0.000", though it isn't zero.
- Names are only labels for the report and for refusals. They may be empty or repeated.
- `Odds(…)` refuses a negative share, or shares that are all zero. Giving `assess` odds for the wrong
  number of options, or `gain_over` an option that isn't there, is the caller's bug, and panics.
