# Reviews

## 2027-01-09, after minimums were added

I found no wrong answer and no panic. I found two kinds of small game on which `plan` takes minutes.

### What I tried
All through a built caller of the package:
- 12,000 small drawn games, with many ties, payoffs up to the largest Int, margins and minimums,
  each at 33 limits and with none. Plans and refusals matched a model that tries all the counts. A
  higher limit never did worse, and a responder with no likelihood changed nothing.
- `solve` on 4,000 larger games, and again on each one reordered, rescaled and with an option and a
  response repeated. The payoffs agreed, and none took over 3 s.
- The time of `plan` on 20,000 drawn games, in 100 to 1,000,000 steps, and on 150 inspection games
  with one supplier and a cost for each check.
- Reports with empty names, names with line breaks, and the largest steps, margins and payoffs.

### Bug 1: a plan in percents for one supplier takes minutes, if checks have costs
An office checks two of seven kinds each day, so there's an option for each of the 21 pairs, in the
order (1, 2), (1, 3), … (6, 7). There's one supplier, with likelihood 1, whose responses are to
comply, and then to cheat on each kind:
- The leader always loses the costs of the two kinds that it checks. It also loses a kind's harm if
  the supplier cheats on that kind and it isn't checked.
- The supplier gets 0 for complying. For cheating it gets that kind's saving, or loses the fine if
  that kind is checked.

| Game | Costs | Harms | Savings | Fine |
|-|-|-|-|-:|
| A | 0, 3, 0, 0, 1, 0, 3 | 10, 50, 10, 10, 10, 20, 10 | 25, 10, 5, 5, 20, 20, 5 | 20 |
| B, with six kinds | 3, 0, 1, 2, 3, 0 | 10, 10, 10, 50, 10, 50 | 30, 5, 30, 25, 25, 15 | 30 |

**Input:** `announce.plan(game, steps: 100, margins: [1])`, with no minimums.

**Right answer:** a safe payoff of -669/100 for A and -471/50 for B, in seconds. A separate model,
which searches how often each kind is checked, gets each in half a second. `plan_within` already has
counts that reach them at a limit of 100. With costs of zero, both games take about 0.01 s, and
README.md gives under 1 s for a larger game, with 120 options and two suppliers.

**What it did:** A had no answer after 480 s, when I stopped it. B was right, after 182 s and
299,898 programs.

It's common. Of 150 such games with six to eight kinds and costs of 0 to 3, 44 took over 5 s, and 31
of those were still running at 40 s.

### Bug 2: with minimums of 1, a game of five options takes minutes and gigabytes
| Responder | Likelihood | Leader's payoffs | Responder's payoffs |
|-|-:|-|-|
| first | 1 | 3, 3, 1, 3, 3 | -3, -2, -1, -2, -3 |
| | | 0, -3, 2, 3, 1 | 1, 3, -1, -3, -1 |
| | | -1, 1, 2, 3, 3 | 1, -1, -2, -2, -3 |
| | | -3, -3, 2, 1, -3 | 3, 3, -1, -1, 3 |
| second | 4 | 3, 1, -1, -1, -1 | -2, -1, 2, 1, 1 |
| | | -2, -2, -3, 0, 2 | 2, 2, 3, 1, -2 |

**Input:** `announce.plan(game, steps: 10_000, margins: [0, 1], minimums: [1, 1, 1, 1, 1])`.

**Right answer:** a safe payoff of -10011/50000, as from counts of 1666, 1, 1, 8331 and 1, in a
second or so. Without minimums it takes 15 programs and under 0.01 s. README.md says that neither
more steps nor minimums often take longer, and that it's tested that many steps don't stall a call.

**What it did:** it was right, after 101 s, 27,123 programs and 1.5 GB. It takes 255 programs in 100
steps, and 2,709 in 1,000. A limit is little help: in 1,000,000 steps, `plan_within` with a limit of
20,000 took 156 s and 2.9 GB. This is rare, at 2 of about 12,000 games with random payoffs.

### For the owner to decide
These are documented, so I don't count them as bugs, but they could hurt a user:
- **Minimums that fit in the steps can be refused.** In the README's game, with a margin of 3 and
  minimums of 0 and 1, `plan` fails with `minimums_less_safe`, since the best counts have -4.16 and
  always inspecting has -4. The ticket's office has a duty to keep its minimums, so it can't take
  that single option, and it gets neither a plan nor the best counts that were found. This is the
  open question in NOTES.md.
- **A limit can give no plan where there is one.** In the demo's game, with margins of 1, minimums
  of 60, 0 and 0 in 100 steps and a limit of 1, `plan_within` fails with `limit_too_low`, though
  `plan` gives 60, 19 and 21. So a caller who sets a limit, as bug 1 makes it do, can't count on an
  answer. The same decision would settle this.
