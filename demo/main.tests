import announce { Fraction, Reply, Risk }
import system { FakeLog, FakeStdout }

test "the report gives the odds, each response with its ties, and the gain" {
  var stdout = FakeStdout.new()
  code = with Console = edit stdout, Log = FakeLog.new() { main() }
  expect code == 0
  expect stdout.out.utf8_lossy() == """
    Odds to announce:
      check fruit  3/11 (about 0.273)
      check fish   1/3 (about 0.333)
      check toys   13/33 (about 0.394)

    Predicted responses:
      household name  comply
      wholesaler      comply          tied with cheat on fish
      fly-by-night    cheat on fruit  tied with cheat on toys

    Expected payoff, against the best fixed choice:
      these odds         -24/11 (about -2.182)
      always check toys  -54
      gain               570/11 (about 51.818)

    Checking each kind equally often would bring -9.

    """
}

test "each fixed payoff is == to the one that assess gives for always taking that option" {
  fixed = announce.solve(office()).fixed_payoffs
  expect fixed == [Fraction(-159, 2), Fraction(-90), Fraction(-54)]
  expect fixed[0] == announce.assess(office(), Odds([1, 0, 0])).payoff
  expect fixed[1] == announce.assess(office(), Odds([0, 1, 0])).payoff
  expect fixed[2] == announce.assess(office(), Odds([0, 0, 1])).payoff
}

test "each higher limit brings as much or more, up to the answer without one" {
  whole = announce.solve(office())
  expect whole.odds.chances() == [Fraction(3, 11), Fraction(1, 3), Fraction(13, 33)]
  expect whole.payoff == Fraction(-24, 11)
    and whole.fixed_payoffs[whole.best_fixed] == Fraction(-54)

  var before = Fraction(-54)
  for limit in 1..=whole.programs_solved {
    found = announce.solve_within(office(), limit)
    expect found.programs_solved <= limit
    expect found.payoff.compare(before) >= 0 and found.payoff.compare(whole.payoff) <= 0
    expect found.bound.compare(whole.payoff) >= 0
    before = found.payoff
  }

  last = announce.solve_within(office(), whole.programs_solved)
  expect last == whole and last.is_known_best()
}

test "a report says if the search stopped at its limit, and gives the bound" {
  expect "{announce.solve_within(office(), limit: 1)}" == """
    Odds to announce:
      check fruit  11657735429/42744934400 (about 0.273)
      check fish   238933/716800 (about 0.333)
      check toys   8419453691/21372467200 (about 0.394)

    Predicted responses:
      household name  comply
      wholesaler      cheat on fish
      fly-by-night    cheat on toys

    Expected payoff, against the best fixed choice:
      these odds         -474080431887/21372467200 (about -22.182)
      always check toys  -54
      gain               680032796913/21372467200 (about 31.818)

    The search stopped at its limit, so other odds may bring more.
    No odds can bring more than -140439821852363/136783790080000 (about -1.027).
    """
}

test "the best exact odds rest on ties, so their safe payoff is far lower" {
  found = announce.assess_with_margins(office(), Odds([9, 11, 13]), margins: [1, 1, 1])
  expect found.payoff == Fraction(-24, 11) and found.safe_payoff == Fraction(-244, 11)
}

test "the best exact odds lose most of their gain when they're rounded to percents" {
  found = announce.assess_with_margins(office(), Odds([27, 33, 40]), margins: [1, 1, 1])
  expect found.payoff == Fraction(-813, 50) and found.safe_payoff == Fraction(-2217, 100)
  expect found.replies[1] == Reply { response: 2, tied_with: [] }
  expect found.risks[1] == Risk { close: [0], counted: 2 }
  expect found.replies[2] == Reply { response: 1, tied_with: [] }
  expect found.risks[2] == Risk { close: [3], counted: 3 }
}

test "the best plan in percents counts a tied response in its prediction's place" {
  best = announce.plan(office(), steps: 100, margins: [1, 1, 1])
  expect best.fixed_safe_payoffs == [Fraction(-90), Fraction(-90), Fraction(-54)]
  expect "{best}" == """
    Counts to publish:
      check fruit  25 of 100
      check fish   35 of 100
      check toys   40 of 100

    Predicted responses:
      household name  comply
      wholesaler      comply          tied with cheat on fruit
      fly-by-night    cheat on fruit

    Close responses:
      wholesaler  cheat on fruit  (cheat on fruit is counted in place of comply)

    Ordinary payoff, if each responder does as predicted:
      this plan  -9/4 (about -2.250)

    Safe payoff, allowing for close responses, against the best fixed choice:
      this plan          -15/2 (about -7.500)
      always check toys  -54
      gain               93/2 (about 46.500)
    """
}

test "other steps and margins give other plans" {
  expect announce.plan(office(), 20, [1, 1, 1]).counts == [5, 7, 8]
  expect announce.plan(office(), 1, [1, 1, 1]).counts == [0, 0, 1]
  expect announce.plan(office(), 1_000_000, [1, 1, 1]).safe_payoff == Fraction(-29697, 4000)

  exact = announce.plan(office(), 100, [0, 0, 0])
  expect exact.payoff == Fraction(-111, 50) and exact.safe_payoff == Fraction(-111, 50)
}

test "a minimum takes steps from the other options, and changes what the suppliers do" {
  best = announce.plan(office(), steps: 100, margins: [1, 1, 1], minimums: [30, 0, 0])
  expect best.counts == [30, 35, 35] and best.replies.map(reply => reply.response) == [0, 0, 3]
  expect not best.replies.any(reply => reply.is_tied())
    and best.risks.all(risk => risk.close.is_empty())
  expect [best.payoff, best.safe_payoff, best.bound].all(each => each == Fraction(-351, 40))
  expect best.gain() == Fraction(1809, 40)
  expect announce.plan(office(), 20, [1, 1, 1], minimums: [6, 0, 0]).counts == [6, 7, 7]

  toys = announce.plan(office(), 100, [1, 1, 1], minimums: [0, 0, 50])
  expect toys.counts == [20, 30, 50]
    and toys.replies[1].response == 1
    and toys.replies[2].response == 1
  expect toys.payoff == Fraction(-8)
    and toys.safe_payoff == Fraction(-8)
    and toys.gain() == Fraction(46)
}

test "minimums that the best plan already meets cost nothing" {
  best = announce.plan(office(), 100, [1, 1, 1], minimums: [10, 10, 10])
  expect best.counts == [25, 35, 40] and best.safe_payoff == Fraction(-15, 2)
}

test "minimums that use up the steps are the counts, and are known to be the best" {
  best = announce.plan(office(), 100, [1, 1, 1], minimums: [27, 33, 40])
  expect best.counts == [27, 33, 40] and best.payoff == Fraction(-813, 50)
  expect best.safe_payoff == Fraction(-2217, 100) and best.bound == Fraction(-2217, 100)
  expect best.is_known_best()
  expect announce.plan_within(office(), 100, [1, 1, 1], limit: 1, minimums: [27, 33, 40]) == best
}

test "minimums that make no sense are refused, after the steps and margins" {
  (game, margins) = (office(), [1, 1, 1])
  expect announce.plan(game, 100, margins, [10, 10]) fails :wrong_minimum_count
  expect announce.plan(game, 100, margins, []) fails :wrong_minimum_count
  expect announce.plan(game, 100, margins, [10, -1, 10]) fails :negative_minimum("check fish")
  expect announce.plan(game, 100, margins, [34, 34, 33]) fails :minimums_above_steps
  expect announce.plan(game, 100, margins, [Int.max_value(); 3]) fails :minimums_above_steps
  expect announce.plan(game, 0, margins, [10, 10]) fails :too_few_steps
  expect announce.plan(game, 100, [1, 1], [10, 10]) fails :wrong_margin_count
  expect announce.plan_within(game, 100, [1, -1, 1], 1, [10, 10]) fails :negative_margin(
    "wholesaler"
  )
}

test "a plan meets its minimums after a single program" {
  (margins, minimums) = ([1, 1, 1], [30, 30, 30])
  found = announce.plan_within(office(), 100, margins, limit: 1, minimums)
  expect found.counts.all(count => count >= 30) and found.counts.sum() == 100
  expect found.safe_payoff.compare(Fraction(-63, 2)) >= 0
  expect found.bound.compare(Fraction(-351, 40)) >= 0
  expect announce.plan(office(), 100, margins, minimums).counts == [30, 35, 35]
}

test "a limit is refused if it comes before any counts that are as safe as a single option" {
  (margins, minimums) = ([1, 1, 1], [60, 0, 0])
  expect announce.plan(office(), 100, margins, minimums).counts == [60, 19, 21]
  expect announce.plan_within(office(), 100, margins, limit: 1, minimums) fails :limit_too_low
  expect "{announce.InvalidPlan.limit_too_low}"
    == "the search stopped at its limit before it found counts that meet the minimums "
      + "and are as safe as the best single option"
}

test "a report gives each minimum that's above zero beside its count" {
  report = "{announce.plan(office(), 100, [1, 1, 1], minimums: [30, 0, 0])}"
  expect report.cut_text("\n\n").0 == """
    Counts to publish:
      check fruit  30 of 100  at least 30
      check fish   35 of 100
      check toys   35 of 100
    """
}

test "a report says that its bound is for counts that meet the minimums" {
  found = announce.plan_within(office(), 100, [1, 1, 1], limit: 1, minimums: [30, 30, 30])
  expect "{found}".contains("check toys   {found.counts[2]} of 100  at least 30\n")
  expect "{found}".contains(
    "\nNo counts that meet the minimums can have a safe payoff above {found.bound}"
  )
}

test "minimums that are all zero leave the report as it is without them" {
  (margins, limit) = ([1, 1, 1], each(1, 1000))
  report = "{announce.plan_within(office(), 100, margins, limit, minimums: [0, 0, 0])}"
  expect report == "{announce.plan_within(office(), 100, margins, limit)}"
  expect not report.contains("minimum") and not report.contains("at least")
}
