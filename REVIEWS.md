# Reviews

Bugs 1 to 5 below have since been mended, and the owner has settled the three questions.

## 2027-01-09, after minimums were added

I found no wrong answer and no panic. I found two kinds of small game on which `plan` takes minutes.

### What I tried
All through a built caller of the package:
- 12,000 small drawn games, with many ties, payoffs up to the largest Int, margins and minimums,
  each at 33 limits and with none. Plans and refusals matched a model that tries all the counts. A
  higher limit never did worse, and a responder with no likelihood changed nothing.
- `solve` on 4,000 larger games, and again on each one reordered, rescaled and with an option and a
  response repeated. The payoffs agreed, and none took over 3 s.
- The time of `plan` on 20,000 drawn games, in 100 to 1,000,000 steps, and on 150 inspection games
  with one supplier and a cost for each check.
- Reports with empty names, names with line breaks, and the largest steps, margins and payoffs.

### Bug 1: a plan in percents for one supplier takes minutes, if checks have costs
An office checks two of seven kinds each day, so there's an option for each of the 21 pairs, in the
order (1, 2), (1, 3), … (6, 7). There's one supplier, with likelihood 1, whose responses are to
comply, and then to cheat on each kind:
- The leader always loses the costs of the two kinds that it checks. It also loses a kind's harm if
  the supplier cheats on that kind and it isn't checked.
- The supplier gets 0 for complying. For cheating it gets that kind's saving, or loses the fine if
  that kind is checked.

| Game | Costs | Harms | Savings | Fine |
|-|-|-|-|-:|
| A | 0, 3, 0, 0, 1, 0, 3 | 10, 50, 10, 10, 10, 20, 10 | 25, 10, 5, 5, 20, 20, 5 | 20 |
| B, with six kinds | 3, 0, 1, 2, 3, 0 | 10, 10, 10, 50, 10, 50 | 30, 5, 30, 25, 25, 15 | 30 |

**Input:** `announce.plan(game, steps: 100, margins: [1])`, with no minimums.

**Right answer:** a safe payoff of -669/100 for A and -471/50 for B, in seconds. A separate model,
which searches how often each kind is checked, gets each in half a second. `plan_within` already has
counts that reach them at a limit of 100. With costs of zero, both games take about 0.01 s, and
README.md gives under 1 s for a larger game, with 120 options and two suppliers.

**What it did:** A had no answer after 480 s, when I stopped it. B was right, after 182 s and
299,898 programs.

It's common. Of 150 such games with six to eight kinds and costs of 0 to 3, 44 took over 5 s, and 31
of those were still running at 40 s.

### Bug 2: with minimums of 1, a game of five options takes minutes and gigabytes
| Responder | Likelihood | Leader's payoffs | Responder's payoffs |
|-|-:|-|-|
| first | 1 | 3, 3, 1, 3, 3 | -3, -2, -1, -2, -3 |
| | | 0, -3, 2, 3, 1 | 1, 3, -1, -3, -1 |
| | | -1, 1, 2, 3, 3 | 1, -1, -2, -2, -3 |
| | | -3, -3, 2, 1, -3 | 3, 3, -1, -1, 3 |
| second | 4 | 3, 1, -1, -1, -1 | -2, -1, 2, 1, 1 |
| | | -2, -2, -3, 0, 2 | 2, 2, 3, 1, -2 |

**Input:** `announce.plan(game, steps: 10_000, margins: [0, 1], minimums: [1, 1, 1, 1, 1])`.

**Right answer:** a safe payoff of -10011/50000, as from counts of 1666, 1, 1, 8331 and 1, in a
second or so. Without minimums it takes 15 programs and under 0.01 s. README.md says that neither
more steps nor minimums often take longer, and that it's tested that many steps don't stall a call.

**What it did:** it was right, after 101 s, 27,123 programs and 1.5 GB. It takes 255 programs in 100
steps, and 2,709 in 1,000. A limit is little help: in 1,000,000 steps, `plan_within` with a limit of
20,000 took 156 s and 2.9 GB. This is rare, at 2 of about 12,000 games with random payoffs.

### For the owner to decide
These are documented, so I don't count them as bugs, but they could hurt a user:
- **Minimums that fit in the steps can be refused.** In the README's game, with a margin of 3 and
  minimums of 0 and 1, `plan` fails with `minimums_less_safe`, since the best counts have -4.16 and
  always inspecting has -4. The ticket's office has a duty to keep its minimums, so it can't take
  that single option, and it gets neither a plan nor the best counts that were found. This is the
  open question in NOTES.md.
- **A limit can give no plan where there is one.** In the demo's game, with margins of 1, minimums
  of 60, 0 and 0 in 100 steps and a limit of 1, `plan_within` fails with `limit_too_low`, though
  `plan` gives 60, 19 and 21. So a caller who sets a limit, as bug 1 makes it do, can't count on an
  answer. The same decision would settle this.

## 2027-01-09, a second look at the same code

I found no wrong answer and no panic. I found three more kinds of game on which `plan` takes
minutes, none with minimums. They're numbered on from the two above, which are still open. I don't
know which of the five share a cause, so try them all after a fix.

### What I tried
All through a program that added the package with `stet add`, with up to four calls on four cores:
- `solve` on 5,750 small games, with many ties and payoffs up to the largest Int, against a model
  that tries every corner. Its payoffs matched, and each bound held at 25 limits.
- The reports of those games' policies and plans, word for word against a model, and `to_float`.
- 5,900 larger games of 13 kinds, such as patrols, prices, zero-sum games and repeated suppliers. A
  higher limit never did worse, for a policy or for a plan, even in the most steps that an Int
  holds. `solve_within` gave `solve`'s answer at exactly its number of programs, and a responder
  with no likelihood changed no policy.
- A limit of 1 on 100,000 options, 30,000 responses or 20,000 responders. None took over 4 s.
- The time of `plan` on about 70,000 games, most with payoffs that follow a pattern.

### Bug 3: a plan for one supplier with two responses takes minutes, if options are amounts
Each day an office sends some inspectors and runs some lab tests. There's an option for each pair of
amounts, in the order (0, 0), (0, 1), … There's one supplier, with likelihood 1, whose responses are
to comply and to cheat:
- The leader always loses the cost of each inspector and test, and 100 more if the supplier cheats.
- The supplier gets 0 for complying. For cheating it gets its saving, less an expected fine for each
  inspector and each test.

| Game | Inspectors | Tests | Cost of each | Saving | Fine for each |
|-|-|-|-|-:|-|
| C, with 12 options | 0 to 2 | 0 to 3 | 3 and 5 | 30 | 11 and 20 |
| D, with 16 options | 0 to 3 | 0 to 3 | 10 and 8 | 32 | 14 and 20 |

**Input:** `announce.plan(game, steps: 365, margins: [1])`.

**Right answer:** a safe payoff of -566/73 for C and -4824/365 for D, in a second or so. Only the
year's totals of inspectors and of tests matter, and a Python loop over all of them gets each in
under 2 s. `plan_within` already has counts that reach them at a limit of 100.

**What it did:** it was right, after 198 s and 343,979 programs for C, and 191 s and 255,253 for D.

It's common. Of 200 such games with 12 or 16 options, in 100 or 365 steps, 33 took over 5 s, and 11
of those were still running at 60 s. All 33 were in 365 steps.

### Bug 4: a plan for 20 days takes five minutes, with 60 kinds of shipment and one supplier
This is the demo's game, with an option to check each of 60 kinds, whose harms are 10, 11, … 69.
There's one supplier, with likelihood 1, a saving of 5 on every kind and a fine of 60.

**Input:** `announce.plan(game, steps: 20, margins: [1])`.

**Right answer:** a safe payoff of -49, in seconds. At least 40 kinds go unchecked, and cheating on
any of those is a best reply, so the most harmful of them is counted. The best is to check the 20
most harmful kinds once each. `solve` takes 0.2 s on this game, and `plan` 0.6 s with a margin of 0.

**What it did:** it was right, after 301 s, though that was only 1,662 programs. With 40 kinds it
took 24 s. With 60 harms of 50, savings that repeat 5, 12, 9, 6, 13, 10, 7, 14, 11, 8, a margin of 5
and 100 steps, there was no answer after 400 s.

### Bug 5: a game of four options takes over a minute and gigabytes, with no minimums
| Responder | Likelihood | Leader's payoffs | Responder's payoffs |
|-|-:|-|-|
| first | 2 | -4, -7, -8, 8 | 2, -1, -6, -1 |
| | | -4, 2, -7, 0 | 5, -4, -6, 3 |
| second | 3 | 7, -9, -1, 1 | -9, 6, 9, 1 |
| | | -7, 4, 0, -5 | 4, -9, -5, 5 |

**Input:** `announce.plan(game, steps: 10_000, margins: [1, 1])`.

**Right answer:** a safe payoff of -639/1250, as from counts of 0, 0, 2778 and 7222, in seconds. A
separate search in C gets it in 5 s, and `plan_within` has those counts at a limit of 100.

**What it did:** it was right, after 74 s, 24,077 programs and 2.5 GB. It takes 251 programs in 100
steps, and 2,417 in 1,000. In 1,000,000 steps it had 5.4 GB and no answer after 120 s. It looks like
bug 2, so mending that for minimums alone may not be enough. It's rare, at 1 of 20,000 random games
with two to four options and a million steps or more.

### For the owner to decide
The two questions above are still open. This one is documented too, but could hurt a user:
- **A limit is the only way to stop a search, and it doesn't say how long the wait is.** A limit of
  100 takes under 0.1 s in bug 3, but 14 s in bug 4, where the counts then have -50 and not -49.
  README.md's tables show 2,000 programs in under 1.5 s. A caller that has to answer in time can't
  choose a limit without trying the game first.
