# announce

Finds the best random policy to commit to in public, when others will see the odds and respond in
their own interest. You give the leader's options, the kinds of responder with their likelihoods,
and everyone's payoffs. You get the odds to announce, each predicted response, and the gain over
any fixed choice, all as exact fractions. In game theory, that's the strong Stackelberg equilibrium
of a Bayesian game. It also finds [odds that can be published](#a-plan-that-can-be-published), in
whole steps and with a safety margin.

## Using it

Add this folder to your program with `stet add DIR local/announce`. Then:

```stet
import local/announce { Game, Responder, Response }

fn main() {
  // Each list has a payoff for each option: here for "inspect", and then for "wave through".
  supplier = Responder {
    name: "supplier",
    likelihood: 1,
    responses: [
      Response { name: "comply", leader_payoffs: [-4, 0], responder_payoffs: [0, 0] },
      Response { name: "cheat", leader_payoffs: [-4, -20], responder_payoffs: [-3, 1] },
    ],
  }

  policy = announce.solve(Game(["inspect", "wave through"], [supplier]))
  Console.print("{policy}")
}
```

```text
Odds to announce:
  inspect       1/4 (about 0.250)
  wave through  3/4 (about 0.750)

Predicted responses:
  supplier  comply  tied with cheat

Expected payoff, against the best fixed choice:
  these odds      -1
  always inspect  -4
  gain            3
```

[demo/main.stet](demo/main.stet) is a larger example, with three kinds of supplier.

- **Payoffs** are any Ints, and more is better. Count in a unit that makes them whole, such as
  cents. The leader's payoffs all need the same unit, and each responder can have its own.
- **Likelihoods** are whole weights, so 70 and 30 mean the same as 7 and 3.
- **`Game(…)` fails** with an `InvalidGame` if there's no option, a likelihood is negative or none
  is positive, a responder has no response, or a list of payoffs has the wrong length.

| Of a `Policy` | What it is |
|-|-|
| `odds.chances()` | A `Fraction` for each option |
| `odds.shares`, `odds.total` | The same as whole numbers, with no common factor |
| `replies[responder].response` | The position of that responder's predicted response |
| `replies[responder].is_tied()`, `.tied_with` | Whether others are just as good for it, and which |
| `payoff` | What the leader can expect |
| `bound`, `is_known_best()` | A payoff that no odds beat, and whether `payoff` reaches it, as it always does from `solve` |
| `fixed_payoffs`, `best_fixed` | What each single option would bring, and which is best |
| `gain()`, `gain_over(option)` | The gain over the best single option, or over any one |
| `programs_solved` | How many linear programs the search took |

A `Fraction` prints as `3/4`, and has `numerator`, `denominator`, `add`, `sub`, `compare` and
`to_float`. Two `Odds` are `==` if their chances are, so `Odds([25, 75]) == Odds([1, 3])`. They
can't be a Map's keys or go in a Set, but their `chances()` can.

**Mind the ties.** The best odds often leave a responder exactly indifferent, as above, and the
prediction then counts on its settling the tie your way. Rounding the odds the wrong way can change
its reply. `announce.assess(game, Odds([26, 74]))` gives the `replies` and `payoff` for odds of your
own, with a share for each option. For odds that need no rounding and no goodwill, ask for a plan.

## A plan that can be published

A plan gives each option a whole count out of some number of steps, such as 100 for percents or 20
for days. It also takes a margin for each responder. With the supplier from above:

```stet
game = Game(["inspect", "wave through"], [supplier])
plan = announce.plan(game, steps: 100, margins: [1])
Console.print("{plan}")
```

```text
Counts to publish:
  inspect       50 of 100
  wave through  50 of 100

Predicted responses:
  supplier  comply

Ordinary payoff, if each responder does as predicted:
  this plan  -2

Safe payoff, allowing for close responses, against the best fixed choice:
  this plan       -2
  always inspect  -4
  gain            2
```

A response is *close* if its expected payoff to the responder trails the predicted one's by less
than the margin. Of the predicted and close responses, the worst for the leader is *counted*, and
the *safe payoff* is what the counted responses bring. A plan has the highest safe payoff of any
counts. Here cheating trails by exactly 1, so it isn't close, but at 49 of 100 it would be. If any
response is close, the report names it, and says if it's counted in the prediction's place.

| Of a `Plan` | What it is |
|-|-|
| `counts` | Each option's steps, as published, so 50 and 50 |
| `minimums` | Each option's [minimum](#a-minimum-for-each-option), or zeros if you gave none |
| `odds` | The odds that they make, whose shares have no common factor, so 1 and 1 |
| `replies`, `payoff` | The predictions, ties and ordinary payoff, as in a `Policy` |
| `risks[responder].close`, `.counted` | The positions of its close responses, and of the one that's counted |
| `safe_payoff` | The least to expect, while each responder takes its predicted response or a close one |
| `fixed_safe_payoffs`, `best_fixed` | Each single option's safe payoff, and which is best |
| `gain()` | How far `safe_payoff` is above the best of those |
| `bound`, `is_known_best()` | A safe payoff that no counts beat, and whether the plan reaches it, as it always does from `plan` |
| `programs_solved` | How many linear programs the search took, counting one for each branch that was settled without its program |

- **`announce.plan_within(game, steps, margins, limit)`** solves at most `limit` linear programs, by
  the same rules as `solve_within` below. Its counts are whole however early it stops.
- **`announce.assess_with_margins(game, Odds([26, 74]), margins)`** gives the `replies`, `payoff`,
  `risks` and `safe_payoff` for odds of your own.
- **These calls fail** with an `InvalidPlan` for steps below 1, a negative margin, or the wrong
  number of margins.

**To choose a margin,** ask how wrong you could be about the gap between two of that responder's
payoffs, in its own unit. If each payoff may be off by up to 2, the gap may be off by 4, so a margin
of 5 covers every response that could really be a best reply. A margin of 0 trusts your numbers
exactly, and every tie to go your way. A margin of 1 is the least that doesn't rest on a tie. For a
finer one, count that responder's payoffs in a smaller unit. Then try a few, to see what they cost:

| Margin | Inspect | Safe payoff | Gain |
|-:|-:|-:|-:|
| 0 | 25 of 100 | -1 | 3 |
| 1 | 50 of 100 | -2 | 2 |
| 2 | 75 of 100 | -3 | 1 |
| 3 or more | 100 of 100 | -4 | 0 |

## A minimum for each option

A plan may leave an option at zero. To prevent that, give `plan` or `plan_within` a whole minimum
for each option, out of the same steps:

```stet
plan = announce.plan(game, steps: 100, margins: [1], minimums: [60, 10])
Console.print("{plan}")
```

```text
Counts to publish:
  inspect       60 of 100  at least 60
  wave through  40 of 100  at least 10

Predicted responses:
  supplier  comply

Ordinary payoff, if each responder does as predicted:
  this plan  -12/5 (about -2.400)

Safe payoff, allowing for close responses, against the best fixed choice:
  this plan       -12/5 (about -2.400)
  always inspect  -4
  gain            8/5 (about 1.600)
```

The search only looks among the counts that meet the minimums, and `bound` and `is_known_best()`
speak of just those. The gain is still over the best single option, whether or not that meets them.
Minimums that are all zero are the same as none.

**A plan is never less safe than a single option,** so minimums that would make it so are refused.
These reasons come after those for steps and margins:

| `InvalidPlan` | Why |
|-|-|
| `wrong_minimum_count` | There isn't one for each option |
| `negative_minimum(option)` | That option's is negative |
| `minimums_above_steps` | They add up to more than the steps |
| `minimums_less_safe(option, fixed, bound)` | Always taking that option has the safe payoff `fixed`, and counts that meet the minimums have at most `bound`, which is lower |
| `limit_too_low` | `plan_within` stopped before it found counts that are as safe as the best single option, or showed that there are none. Try a higher limit |

To see what such counts would bring anyway, pass them to `assess_with_margins`.

## How it works, and how long it takes

It branches on one responder's response at a time, and solves an exact linear program for each
branch. Responders that are still open count at an upper bound, so most branches are dropped early.
So is a branch whose responses can't all win their ties. The problem is NP-hard, and the time can
grow exponentially with the number of responders. `solve` sets no limit. These times are for random
games, on one core:

| Options | Responders | Responses each | Time |
|-:|-:|-:|-:|
| 5 | 10 | 6 | under 0.1 s |
| 10 | 6 | 11 | under 0.2 s |
| 20 | 5 | 21 | about 0.5 s |
| 10 | 8 | 11 | about 1 s |
| 5 | 20 | 6 | 1 to 2 s |
| 10 | 12 | 11 | 3 to 15 s |

A real game can take far longer than a random one of its size, above all if many outcomes are equal
for the leader. In these, an office checks some kinds of shipment each day, and each supplier
complies or cheats on one kind, as in the demo:

| Kinds | Checked each day | Suppliers | Harm of each kind | Time |
|-:|-:|-:|-|-:|
| 10 | 1 | 10 | different | under 0.5 s |
| 10 | 1 | 8 | equal | about 6 s |
| 10 | 1 | 10 | equal | over 30 s |
| 10 | 1 | 20 | different | 10 to 20 s |
| 15 | 4, which makes 1,365 options | 2 | different | 4 to 8 s |

**To limit the search,** give the most linear programs that it may solve:

```stet
policy = announce.solve_within(game, limit: 2000)
if not policy.is_known_best() { Console.print("Other odds may bring up to {policy.bound}.") }
```

You get a whole `Policy` for the best odds found by then. If they aren't known to be the best, its
report says that the search stopped at its limit, and gives the bound. A limit isn't a time, so the
same game and limit always give the same answer. A limit below 1 panics.

**Try a limit on a game of your own size,** for a policy or for a plan, since one program takes
longer in a larger game. It's about a millisecond with 10 kinds of shipment, but can be a tenth of a
second with 60, and over 10 s with 200.

Here is a game like the third row's, in which every fixed choice brings -50. Its best odds come
early, but the bound stays far above them for a long time:

| Limit | Payoff | Bound | Time |
|-:|-:|-:|-:|
| 1 | -44.418 | -11.618 | under 0.01 s |
| 2,000 | -43.255 | -15.724 | under 0.5 s |
| 20,000 | -43.255 | -15.724 | about 3.5 s |
| none, which takes 435,136 | -43.255 | -43.255 | about 90 s |

**The search for a plan** also branches on which responses are close, and on sums of the counts,
which it chooses from each branch's shape. With just one responder, it first works out how many
steps each option needs, and that often settles a branch. It always takes the branch with the
highest bound, so it uses more memory the longer it runs. These are inspection games again:

| Kinds | Checked each day | Suppliers | Harm of each kind | Steps | Margins | Time |
|-:|-:|-:|-|-:|-:|-:|
| 3, as in the demo | 1 | 3 | different | 100 or 1,000,000 | 1 | under 0.01 s |
| 6 to 8 | 2, at a cost | 1 | some equal | 100 or 365 | 1 | under 0.5 s |
| 60 | 1, with or without a cost | 1 | different or equal | 20 to 1,000,000 | 0 to 5 | under 1 s |
| 10 | 1 | 5 | different | 100 or 1,000,000 | 2 | 1 to 2 s |
| 10 | 1 | 5 | different | 20 | 2 | about 3 s |
| 10 | 1 | 10 | different | 100 | 2 | about 8 s |
| 10 | 3, which makes 120 options | 2 | different | 100 | 1 | about 2 s |

If there are up to 100 options that are amounts, such as 0 to 3 inspectors with 0 to 3 tests, and a
supplier complies or cheats, a plan takes under 0.5 s.

With up to 500 options, more steps seldom take much longer, and very few can take longer, as above.
Minimums seldom do either. With a minimum of 5 in 100 for each kind, the game with five suppliers
still takes 1 to 2 s, and the one with ten about 5 s. Of 80,000 drawn games with three to six
options, in 10,000 to a million million steps, a third with minimums of 1, none took over 0.1 s.

**Some plans still take over 10 seconds.** These are the kinds that are known. The first two can be
quite small:

| Kind of game | Example | Steps | Margins | Time |
|-|-|-:|-:|-:|
| Several suppliers, and 15 or more kinds with one checked each day | 2 suppliers, 20 kinds | 20 | 5 | up to 11 s |
| | 3 suppliers, 15 kinds | 10,000 | 5 | up to 16 s |
| | 3 suppliers, 20 kinds | 100 | 5 | about 40 s |
| | 2 suppliers, 30 kinds | 100 | 5 | about 35 s |
| | 2 suppliers, 60 kinds | 20 | 1 | over 60 s |
| One supplier and many kinds, where a check covers two neighboring kinds | 40 kinds | 10 | 1 | about 18 s |
| | 60 kinds | 20 | 1 | over 60 s |
| So many kinds that the first program is slow | 1 supplier, 200 kinds | 20 | 1 | about 15 s |
| Over 500 options, where a branch's shape isn't used | 0 to 30 inspectors with 0 to 30 tests | 365 | 1 | over 60 s |
| | 2 suppliers, 4 checks of 13 kinds | 100 | 1 | 10 to 60 s |
| | 2 suppliers, 4 checks of 15 kinds | 100 | 1 | 45 s to over 180 s |

So does the game with ten suppliers and ten equal harms, which needs a limit here too. In 100 steps,
with margins of 1:

| Limit | Safe payoff | Bound | Time |
|-:|-:|-:|-:|
| 1 | -44.75 | -11.65 | under 0.01 s |
| 2,000 | -44.2 | -24.9 | about 2 s |
| 20,000 | -44.2 | -33.45 | about 20 s |

## What's proved, and what's tested

Proved, for every policy that's returned, whatever the size of the game and however early it stops:
- The odds are exact fractions, none is negative, and they add up to one.
- Every predicted response is a best reply to those odds. Among the best replies, none is better for
  the leader, and it's the first of those that are as good. `tied_with` names exactly the
  responder's other best replies, each once.
- The payoff is exactly what those odds and responses bring, and likewise each fixed choice's. Each
  of `fixed_payoffs` is `==` to the payoff that `assess` gives for always taking that option.
- **No odds would bring more than `bound`,** when each responder replies to them in that same way.
  `is_known_best()` is true just when the payoff equals `bound`. **From `solve` it always does,** so
  no other odds would bring more.
- The payoff is at least that of every single option, and each gain is exactly the difference.
  `best_fixed` is the first of the best single options, and it's announced unless the payoff is
  higher.

The first three are also proved of `assess`. These are proved too:
- From `solve_within`, `programs_solved` is at most the limit, and it's exactly the limit if the
  odds aren't known to be the best.
- Every call that searches or assesses, for a policy or for a plan, comes to an end. That says
  nothing about how long it takes, and one of the panics below counts as an end.
- Every fraction is in lowest terms, so two are `==` just when their values are equal.
- A game is refused just when it has one of the faults listed above. The reason is a fault that it
  has, and gives the name of a responder, and of a response, with that fault.
- Two odds are `==` just when they have the same number of options and the same chance for each. A
  policy's shares have no common factor.
- `Odds(…)` keeps the shares that it's given. It refuses them just when one is negative or all are
  zero, and says which of the two it is.
- No index in this package is out of range, and the search always has odds to return.

Proved, for every plan that's returned, however early it stops:
- The counts are whole, none is negative, and they add up to the steps. Each chance is its count
  over the steps. The replies, ties and ordinary payoff are right for exactly those odds, as above.
- **Each option gets at least its minimum,** and `minimums` are the ones that you gave, or zeros.
- `close` names exactly the close responses, each once and in order. `counted` is the worst for the
  leader of those and the predicted one. Among equals it's the predicted one, and else the first.
- The safe payoff is exactly what the counted responses bring, and **no choice of predicted and
  close responses brings less.** Each of `fixed_safe_payoffs` is `==` to the one that
  `assess_with_margins` gives for always taking that option.
- **No counts that meet the minimums have a safe payoff above `bound`.** `is_known_best()` is true
  just when the plan's safe payoff equals `bound`. **From `plan` it always does.**
- From `plan_within`, `programs_solved` is at most the limit, and it's exactly the limit if the plan
  isn't known to be the best.
- No single option has a higher safe payoff, and the gain is exactly the difference from the best.
  `best_fixed` is the first of the best, and it gets every step unless the safe payoff is higher,
  or another option has a minimum above zero.

What those say of replies, close and counted responses and both payoffs is also proved of
`assess_with_margins`.

Proved, of refusals to plan:
- Steps, margins and minimums that make no sense are refused, with a reason that's true. If no
  minimum is above zero, nothing else is refused.
- **Minimums that fit in the steps can still be refused.** `plan` does that just when all the counts
  that meet them are less safe than some single option. The reason is then `minimums_less_safe`, and
  its option and numbers are true.
- `plan_within` only gives that reason when it's true, too. But with a minimum above zero it may
  give `limit_too_low`, whether or not there's a plan. When it does so is only tested.

Checked on every call, with a panic if it fails:
- That the divisions are exact: in the linear programs, in putting a fraction or odds in lowest
  terms, and in tightening a plan's constraints and bounds.
- That the search for a plan can split each unsettled branch in a new way.

So a slip there can't give a wrong answer. But it's only tested that these panics never happen, so
it isn't proved that every call that isn't refused gets an answer.

Only tested:
- That a higher limit never brings a lower payoff, and that a limit of at least what `solve` takes
  gives `solve`'s own answer.
- That a limited search returns the best odds that it has found, with a bound as low as it has
  shown, and that `programs_solved` leaves out no program.
- That a responder with a likelihood of zero doesn't change which of several best mixes is returned.
- The same three things of plans, with the safe payoff in place of the payoff.
- That a high enough limit never gives `limit_too_low`, and that a higher limit never turns a plan
  into a refusal.
- That minimums that are all zero give the very same counts as none.
- That the searches prune well, and that many options or many steps don't make a call stall. That
  only holds for the kinds of game tested, and the slow ones above are exceptions. A plan's search
  uses floats to choose where to split, which can change its time and which of several equally safe
  counts it finds, but nothing that's proved.
- Everything in the printed report: its wording, its rounding, which number is beside which name,
  and that it says when the search stopped at its limit. So are the wording of refusals and
  `Fraction.to_float`.

The proofs rest on the claims of the `big` package and of std, and suppose that memory and the stack
don't run out, and that the counts of linear programs and of their steps fit an Int. As a check on
what the claims say, tests also compare whole games with plain models that share nothing with the
search: generated small ones, and seven with 10 to 40 options and responses (`stet test --scripts`).
Small plans are compared with a model that tries all the counts, and drawn games with costly checks,
amounts, many kinds or very many steps have to be settled in few programs. Other tests give the
simplex method programs on which it would cycle without its rule against that.
