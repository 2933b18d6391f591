# announce

This Stet package finds the best odds to announce, when others will see the odds and then act in
their own interest. Say that a quality office publishes how often it will inspect shipments, and
suppliers then decide whether to cheat. Inspecting everything is costly, and inspecting nothing
invites cheating, so the office does best to inspect at random, just often enough.

The side that announces its odds is the *leader*, and its choices are *options*. Each kind of party
that reacts is a *responder*, and its choices are *responses*. You say what each option and response
pay both sides, and how likely each responder is to turn up. You can then ask for two answers:
- A *policy* has the odds that bring the leader the most, as exact fractions. In game theory, that's
  the strong Stackelberg equilibrium of a Bayesian game.
- A *plan* has odds that are easier to publish, in whole steps such as percents, with a safety
  margin in case your numbers are a little off.

## A whole program

An inspection costs the office 4, and a bad shipment that gets through costs it 20. A supplier gets
0 for complying. If it cheats, it gains 1 when it's waved through, and loses 3 when it's inspected.

Add this folder to your project with `stet add DIR local/announce`. Then save this as src/main.stet,
and run it with `stet run`:

```stet
import local/announce { Game, Responder, Response }

fn main() {
  // Each list has a payoff for each option: here for "inspect", and then for "wave through".
  supplier = Responder {
    name: "supplier",
    likelihood: 1,
    responses: [
      Response { name: "comply", leader_payoffs: [-4, 0], responder_payoffs: [0, 0] },
      Response { name: "cheat", leader_payoffs: [-4, -20], responder_payoffs: [-3, 1] },
    ],
  }

  game = Game(["inspect", "wave through"], [supplier])
  policy = announce.solve(game)
  Console.print("{policy}\n")

  plan = announce.plan(game, steps: 100, margins: [1])
  Console.print("{plan}")
}
```

```text
Odds to announce:
  inspect       1/4 (about 0.250)
  wave through  3/4 (about 0.750)

Predicted responses:
  supplier  comply  tied with cheat

Expected payoff, against the best fixed choice:
  these odds      -1
  always inspect  -4
  gain            3

Counts to publish:
  inspect       50 of 100
  wave through  50 of 100

Predicted responses:
  supplier  comply

Ordinary payoff, if each responder does as predicted:
  this plan  -2

Safe payoff, allowing for close responses, against the best fixed choice:
  this plan       -2
  always inspect  -4
  gain            2
```

The policy inspects one shipment in four, which is just enough that cheating gains nothing. That
costs the office 1 for each shipment, where the best *fixed choice*, always inspecting, costs 4. But
the supplier is left with a tie, and the policy counts on its settling that the office's way. The
plan inspects half, so that cheating trails by the whole margin of 1, and it costs 2.
[demo/main.stet](demo/main.stet) is a larger example, with three kinds of supplier.

## Describing a game
- Payoffs are any Ints, and more is better. Count in a unit that makes them whole, such as cents.
  The leader's payoffs all need the same unit, and each responder can have its own.
- Likelihoods are whole weights, relative to their sum, so 70 and 30 mean the same as 7 and 3. A
  responder with a likelihood of zero has no effect on the odds.
- `Game(…)` fails with an `InvalidGame` if there's no option, a likelihood is negative or none is
  positive, a responder has no response, or a list of payoffs has the wrong length.

## Reading an answer

| Of a `Policy` or a `Plan` | What it is |
|-|-|
| `odds.chances()` | A `Fraction` for each option |
| `odds.shares`, `odds.total` | The same as whole numbers, with no common factor |
| `replies[responder].response` | The position of that responder's predicted response |
| `replies[responder].is_tied()`, `.tied_with` | Whether others are just as good for it, and which |
| `payoff` | What the leader can expect if the predictions come true |
| `best_fixed`, `gain()` | The best single option, and the gain over always taking it |
| `bound`, `is_known_best()` | A payoff that no answer beats, and whether this one reaches it |
| `programs_solved` | How many linear programs the search took. A plan also counts one for each branch that was settled without its program |
| **Only of a `Policy`** | |
| `fixed_payoffs`, `gain_over(option)` | What each single option would bring, once responders reply to it, and the gain over any one |
| **Only of a `Plan`** | |
| `counts` | Each option's steps, as published, such as 50 and 50 |
| `minimums` | Each option's minimum, or zeros if you gave none |
| `risks[responder].close`, `.counted` | The positions of its close responses, and of the one that's counted |
| `safe_payoff`, `fixed_safe_payoffs` | The safe payoff of the plan, and of each single option with the same margins. A plan's `best_fixed`, `gain()` and `bound` go by these |

A `Fraction` prints as `3/4`, and has `numerator`, `denominator`, `add`, `sub`, `compare` and
`to_float`. Two `Odds` are `==` if their chances are, so `Odds([25, 75]) == Odds([1, 3])`. They
can't be a Map's keys or go in a Set, but their `chances()` can.

Rounding a policy's odds the wrong way can change a reply. To try odds of your own, call
`announce.assess(game, Odds([26, 74]))`, which gives their `replies` and `payoff`.
`assess_with_margins` also takes margins, and adds the `risks` and the `safe_payoff`.

## Margins and minimums

A plan takes a whole margin for each responder, in that responder's unit. A response is *close* if
its expected payoff to the responder trails the predicted one's by less than the margin. Of the
predicted and close responses, the worst for the leader is *counted*, and the *safe payoff* is what
the counted responses bring. A plan has the highest safe payoff of any counts, and its report names
any close responses. Above, cheating trails by exactly 1, so it isn't close, but at 49 of 100 it
would be.

**To choose a margin,** ask how wrong you could be about the gap between two of that responder's
payoffs. If each payoff may be off by up to 2, the gap may be off by 4, so a margin of 5 covers
every response that could really be a best reply. A margin of 0 trusts your numbers exactly, and
every tie to go your way. A margin of 1 is the least that doesn't rest on a tie. For a finer one,
count that responder's payoffs in a smaller unit. Then try a few, to see what they cost:

| Margin | Inspect | Safe payoff | Gain |
|-:|-:|-:|-:|
| 0 | 25 of 100 | -1 | 3 |
| 1 | 50 of 100 | -2 | 2 |
| 2 | 75 of 100 | -3 | 1 |
| 3 or more | 100 of 100 | -4 | 0 |

**A plan may leave an option at zero,** unless you give each option a minimum, out of the same
steps. Adding `minimums: [60, 10]` to the program's call of `plan` gives counts of 60 and 40, with a
safe payoff of -12/5. The search and its `bound` then only cover counts that meet the minimums. The
gain is still over the best single option, whether or not that meets them.

A call fails with an `InvalidPlan` for steps below 1, the wrong number of margins or minimums, a
negative one, or minimums that add up to more than the steps. A plan is never less safe than a
single option, so minimums can also be refused for two other reasons:
- `minimums_less_safe(option, fixed, bound)` says that always taking that option has the safe payoff
  `fixed`, and that counts which meet the minimums have at most `bound`, which is lower. To see what
  such counts would bring anyway, pass them to `assess_with_margins`.
- `limit_too_low` says that a [limited search](#how-long-it-takes) stopped before it found counts
  that are as safe as the best single option, or showed that there are none. Try a higher limit.

## What's proved, and what's only tested

These are proved of every policy and plan, whatever the game and however early the search stops. For
a plan, the last three are about safe payoffs.
- The odds are exact fractions with no negative chance, they add up to one, and their shares have no
  common factor.
- Every predicted response is a best reply to those odds. Among the best replies, it's the first of
  those that are best for the leader. `tied_with` names just the others, each once and in order.
- The payoff is exactly what those odds and responses bring. Each fixed choice's is `==` to the one
  that you get by assessing that option alone.
- **No single option brings more,** and each gain is exactly the difference. `best_fixed` is the
  first of the best, and it's announced unless the answer brings more or a minimum rules it out.
- **No other odds bring more than `bound`,** or for a plan, no other counts that meet the minimums.
  `is_known_best()` is true just when the answer reaches `bound`. **Without a limit it always
  does.**
- With a limit, `programs_solved` is at most the limit, and it's exactly the limit if the answer
  isn't known to be the best.

These are proved of every plan as well:
- The counts are whole, none is negative, they add up to the steps, and each chance is its count
  over the steps. **Each option gets at least its minimum,** and `minimums` are the ones you gave.
- `close` names just the close responses, each once and in order. `counted` is the worst for the
  leader of those and the predicted one. Among equals it's the predicted one, and else the first.
- The safe payoff is exactly what the counted responses bring, and **no choice of predicted and
  close responses brings less.**

These are proved of the calls:
- `assess` and `assess_with_margins` keep your shares, and their replies, risks and payoffs are
  right in the same ways.
- A game is refused just when it has a fault that's listed above, and the reason and its names are
  true. `Odds(…)` keeps your shares, and refuses them just when one is negative or all are zero.
- Steps, margins and minimums that make no sense are refused, with a reason that's true. If no
  minimum is above zero, nothing else is. Otherwise `minimums_less_safe` is only given when its
  option and numbers are true, and `plan` gives it just when no counts are safe enough.
- Every fraction is in lowest terms, so two are `==` just when their values are. Two odds are `==`
  just when they have the same chances.
- No index is out of range, and every call that searches or assesses comes to an end. That says
  nothing about how long it takes, and a panic counts as an end.

Two things are checked on every call, with a panic if they fail: that the divisions are exact, and
that a plan's search can split each unsettled branch in a new way. So a slip there can't give a
wrong answer, but it isn't proved that every call that isn't refused gets an answer.

These are only tested:
- Those two panics never happen.
- A limited search returns the best that it has found, with a bound as low as it has shown, and
  `programs_solved` leaves out no program. A higher limit never gives a worse answer, or turns a
  plan into a refusal. A limit that's high enough gives the very same answer as none.
- `plan_within` gives `limit_too_low` only when its limit stopped it. That can happen whether or not
  there's a plan.
- A responder with a likelihood of zero, or minimums that are all zero, don't change which of
  several best answers you get.
- The searches don't stall on the kinds of game that are tested. A plan's search uses floats to
  choose where to split, which can change its time and which of several equally safe counts it
  finds, but nothing that's proved.
- The reports and refusals have the right wording, rounding and number beside each name, and
  `Fraction.to_float` is right.

The proofs rest on the claims of the `big` package and of std. They suppose that memory and the
stack don't run out, and that the counts of linear programs and of their steps fit an Int. As a
check on what the claims say, tests also compare answers with plain models that share nothing with
the search. `stet prove` runs the proofs, and `stet test --scripts` runs the tests.

## How long it takes

The search branches on the responses, bounds each branch by an exact linear program, and drops the
branches that can't win. The problem is NP-hard, and the time can grow exponentially with the number
of responders, above all if many outcomes are equal for the leader. A plan's search also uses more
memory the longer it runs.

Small games take well under a second. On one core, a policy for a random game of 20 options, 5
responders and 21 responses takes about 0.5 s. A plan takes under 1 s for one supplier and 60 kinds
of shipment, 1 to 3 s for five suppliers and 10 kinds, and about 8 s for ten. With up to 500
options, more steps or minimums seldom make it much slower.

These games are known to be slow. Unless a row says otherwise, an office checks one kind of shipment
each day, and each supplier complies or cheats on one kind, as in the demo.

| Kind of game | Example | Steps | Margins | Time |
|-|-|-:|-:|-:|
| **For a policy** | | | | |
| Many responders | A random game of 10 options, 12 responders and 11 responses | | | 3 to 15 s |
| | 20 suppliers, 10 kinds | | | 10 to 20 s |
| Equally harmful kinds | 8 suppliers, 10 kinds | | | about 6 s |
| | 10 suppliers, 10 kinds | | | about 90 s |
| Many options | 2 suppliers, 4 checks of 15 kinds | | | 4 to 8 s |
| **For a plan** | | | | |
| Equally harmful kinds | 10 suppliers, 10 kinds | 100 | 1 | unfinished after 20 s |
| Several suppliers, and 15 or more kinds | 2 suppliers, 20 kinds | 20 | 5 | up to 11 s |
| | 3 suppliers, 15 kinds | 10,000 | 5 | up to 16 s |
| | 3 suppliers, 20 kinds | 100 | 5 | about 40 s |
| | 2 suppliers, 30 kinds | 100 | 5 | about 35 s |
| | 2 suppliers, 60 kinds | 20 | 1 | over 60 s |
| One supplier, where a check covers two neighboring kinds | 40 kinds | 10 | 1 | about 18 s |
| | 60 kinds | 20 | 1 | over 60 s |
| So many kinds that the first program is slow | 1 supplier, 200 kinds | 20 | 1 | about 15 s |
| Over 500 options | 0 to 30 inspectors with 0 to 30 tests | 365 | 1 | over 60 s |
| | 2 suppliers, 4 checks of 13 kinds | 100 | 1 | 10 to 60 s |
| | 2 suppliers, 4 checks of 15 kinds | 100 | 1 | 45 s to over 180 s |

**To limit a search,** call `announce.solve_within(game, limit)`, or
`announce.plan_within(game, steps, margins, limit)`, which can take minimums too. The limit is the
most that `programs_solved` may be, and one below 1 panics. It isn't a time, so the same game and
limit always give the same answer. You get the best answer that was found by then, and if it isn't
known to be the best, its report says so and gives the bound.

**To choose a limit,** try one on a game of your own size, since a program takes longer in a larger
game. It's about a millisecond with 10 kinds of shipment, but can be a tenth of a second with 60,
and over 10 s with 200. Good answers tend to come early, while the bound stays far above them. For
ten suppliers and ten equally harmful kinds, a limit of 2,000 finds the best policy's payoff of
-43.255 in under 0.5 s, with a bound of -15.724. Showing that it's the best takes 435,136 programs.
The same limit gives a plan with -44.2 in about 2 s, and ten times as many programs only lower its
bound from -24.9 to -33.45.
