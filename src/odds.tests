test "chances are the shares of the total" {
  expect Odds([2, 0, 6]).chances() == [Fraction(1, 4), Fraction(0), Fraction(3, 4)]
  expect Odds.certain(1, 3).chances() == [Fraction(0), Fraction(1), Fraction(0)]
}

test "shares that give no odds are refused" {
  expect Odds([3, -1]) fails :negative_share
  expect Odds([1, -1]) fails :negative_share
  expect Odds([0, 0]) fails :no_positive_share
  expect Odds([]) fails :no_positive_share
}

test "chances add up to one" (others: List<Size>) {
  var sum = Fraction(0)
  for chance in Odds([Int.max_value()] + others.map(share => Int(share))).chances() {
    sum = sum.add(chance)
  }

  expect sum == Fraction(1)
}

test "payoffs are weighed by the shares" {
  expect Odds([2, 0, 6]).weigh([10, 99, -1]) == Integer.from_int(14)
}
