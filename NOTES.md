# Notes

## Open questions about the spec
None.

## Rules that must always hold
They hold for a policy and for a plan, however early the search stops.

1. The odds are exact fractions, none is negative, and they add up to one. A plan's counts are whole
   and add up to my steps. Every predicted response is a best reply to exactly those odds.
2. If a responder has several best replies, the prediction is the one that's best for me, the
   leader, and I'm told about the tie. I'm never told of a tie that isn't one.
3. The payoff and the gain are exactly what those odds and responses bring me. A safe payoff is
   exactly the least that I can expect while every responder takes its predicted response or a close
   one. That goes for odds of my own too.
4. The answer is the best there is: a policy by its payoff, and a plan by its safe payoff, among the
   counts that meet my minimums. If I set a limit, the search solves no more linear programs than
   that, and may stop short of the best. Then I'm told so, and given a bound that none of those
   answers beats. No answer is ever worse than a single option, and a higher limit never gives me a
   worse one.
5. Every plan gives each option at least its minimum.
6. A game that makes no sense is refused with the reason, and every other game gets an answer.
7. Odds with the same chances are equal, and no others are.

## Other rules
- If several mixes are equally good, one is returned, and always the same one for the same call. It
  isn't chosen for having fewer ties.
- A responder with a likelihood of zero still gets a prediction, and still needs a margin.
- Names are only labels for the report and for refusals. They may be empty or repeated.
- Beside each fraction, the report gives the nearest thousandth, with halves rounded away from zero.
  So a chance below 1/2000 reads "about 0.000", though it isn't zero. The owner accepts that.
- Assessing odds for the wrong number of options, or asking `gain_over` for an option that isn't
  there, is the caller's bug, and panics.
- Margins change no prediction and no tie. With a margin of 0 no response is close, even a tied one.
- Steps, margins and minimums have no upper limit but an Int's. An empty list of minimums is the
  wrong number of them.
- Counts that meet the minimums and are just as safe as the best single option are a plan, with no
  gain.
- Minimums that use up the steps take no linear program, so their plan is known to be the best at
  any limit.
- A report only mentions minimums if one is above zero.
- A call with several faults is refused for the first of these: too few steps, the wrong number of
  margins, a negative margin, the wrong number of minimums, a negative minimum, and minimums above
  the steps. Of several negative margins or minimums, the first is named.
