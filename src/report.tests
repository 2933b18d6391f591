test "a large payoff is rounded to its own digits" {
  expect exact_and_rounded(Fraction(300_000_000_000_000_011, 3))
    == "300000000000000011/3 (about 100000000000000003.667)"
  expect exact_and_rounded(Fraction(30_000_000_000_011, 3))
    == "30000000000011/3 (about 10000000000003.667)"
}

test "a small loss isn't rounded to minus zero" {
  expect exact_and_rounded(Fraction(-1, 10_000)) == "-1/10000 (about 0.000)"
}
