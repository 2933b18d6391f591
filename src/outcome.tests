import /tests/support/samples

test "the payoff is weighed by the odds and the likelihoods" {
  outcome = assess(samples.two_suppliers(timid: 3, bold: 1), Odds([1, 1]))
  expect outcome.replies.map(each => each.response) == [0, 1]
  expect outcome.payoff == Fraction(3 * -2 + 1 * -12, 4)
}

test "only the ratios of likelihoods and of shares matter" {
  expect assess(samples.two_suppliers(timid: 75, bold: 25), Odds([7, 7])).payoff == Fraction(-9, 2)
}

test "a responder with no likelihood gets a prediction, and doesn't count in the payoff" {
  outcome = assess(samples.two_suppliers(timid: 1, bold: 0), Odds([1, 1]))
  expect outcome.replies[1].response == 1 and outcome.payoff == Fraction(-2)
}
