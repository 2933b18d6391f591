# Notes

## Open questions about the spec
None.

## Rules that must always hold
1. The announced odds are exact fractions, none is negative, and they add up to one.
2. Every predicted response is a best reply to those odds.
3. If a responder has several best replies, the prediction is the one that's best for me, the
   leader, and I'm told about the tie. I'm never told of a tie that isn't one.
4. The result is never worse than committing to a single option.
5. The payoff and the gain that I'm told are exactly what those odds and responses bring me.
6. No other odds would bring me more, unless I set a limit on the search and it stopped there. If
   other odds might bring more, I'm told. The other rules hold however early it stops.
7. A game that makes no sense is refused with the reason, and every other game gets an answer.
8. A limited search never solves more linear programs than I allowed, and no odds bring more than
   the bound that it gives me.
9. Odds with the same chances are equal, and no others are.

Rules 4 and 6, and the bound in rule 8, are about a policy. A plan has these in their place:

10. A plan's counts are whole, none is negative, and they add up to my steps. Its predictions are
    best replies to exactly those odds.
11. The safe payoff is exactly the least that I can expect while every responder takes its predicted
    response or a close one. That goes for odds of my own too.
12. No single option has a higher safe payoff than the plan. Nor do any other counts that meet my
    minimums, unless I'm told that the search stopped at my limit, and then none beats the bound.
13. Every plan that I get gives each option at least its minimum, however early the search stops.
14. A plan's limited search never solves more linear programs than I allowed, and a higher limit
    never gives me a less safe plan.

## Other rules
The owner has settled these three readings of the spec:
- Payoffs are whole numbers, any Int, in a unit that the user picks.
- Likelihoods are whole weights, relative to their sum. A list of percentages that misses 100 isn't
  refused.
- "The gain over any fixed choice" is given both over the best single option, and over each one.
  Responders see a fixed choice and reply to it just as they do to odds.

And these hold too:
- A limit counts programs as `programs_solved` does, so the same game and limit always give the same
  answer. The owner has settled that it isn't a time. A limit below 1 is the caller's bug, and
  panics.
- A limited search gives the best odds that it has found, and a bound as low as it has shown. Its
  odds are known to be the best just when the bound equals the payoff. If they aren't, the report
  says that the search stopped at its limit, and gives the bound.
- A higher limit never brings a lower payoff. A limit of at least what `solve` takes gives `solve`'s
  own answer.
- If a tie between best replies is a tie for the leader too, the first one listed is predicted, and
  the tie is still flagged. The other best replies are named once each, in the order they're listed.
- If no mix that was found is strictly better than the best single option, that option is announced.
  Among equally good single options, it's the first.
- If several mixes are equally good, one is returned, and always the same one for the same game. It
  isn't chosen for having fewer ties.
- A responder with a likelihood of zero gets a prediction, and has no effect on the odds.
- Beside each fraction, the report gives the nearest thousandth, with halves rounded away from zero.
  So a chance below 1/2000 reads "about 0.000", though it isn't zero. The owner accepts that.
- Names are only labels for the report and for refusals. They may be empty or repeated.
- The shares that a search returns have no common factor. `Odds(…)` and `assess` keep the shares
  that they're given.
- `Odds(…)` refuses a negative share, or shares that are all zero. Giving `assess` odds for the wrong
  number of options, or `gain_over` an option that isn't there, is the caller's bug, and panics.

For plans and margins:
- A margin is a whole number, in its responder's own unit. Another response is close if it trails
  the predicted one, for the responder, by less than the margin. So one that trails by exactly the
  margin isn't close, and with a margin of 0 none is, even a tied one. Margins change no prediction
  and no tie.
- Close responses are named in the order they're listed. Of those and the predicted one, the worst
  for the leader is counted. Among equals it's the predicted one, and else the first listed.
- The rules above for a limit, for single options, for equally good mixes and for a likelihood of
  zero hold for a plan too, with the safe payoff in place of the payoff. Its gain is over the best
  single option's safe payoff, with the same margins.
- A branch that's settled without solving its program still counts as one, in `programs_solved` and
  toward a limit. So a limit bounds that work too.
- A plan's counts stay as they're published, such as 26 and 74. Its odds have the same chances, in
  shares with no common factor.
- Steps below 1, the wrong number of margins and a negative margin are refused, with the first of
  those reasons that applies. Any other Ints are allowed. A responder with a likelihood of zero
  needs a margin too.

For minimums:
- No minimums are the same as a zero for each option, and the plan gives back those zeros. An empty
  list is the wrong number of minimums.
- After the reasons above, the wrong number of minimums, a negative one and a sum above the steps
  are refused, with the first of those reasons that applies, and the first negative one's option.
- The fixed choices, and the gain over them, take no notice of minimums. A single option is only
  announced if it meets them. Counts that are just as safe as the best one are a plan, with no gain.
- If the best counts that were found are less safe than the best single option, the minimums are
  refused. The reason says whether no counts can be as safe, or the limit came before that was
  known. The owner has settled both refusals. A higher limit never turns a plan into a refusal.
- Minimums that use up the steps take no linear program, so their plan is known to be the best at
  any limit.
- A report only mentions minimums if one is above zero.
