test "chances are the shares of the total" {
  expect Odds([2, 0, 6]).chances() == [Fraction(1, 4), Fraction(0), Fraction(3, 4)]
  expect Odds.certain(1, 3).chances() == [Fraction(0), Fraction(1), Fraction(0)]
}

test "odds keep their shares, and are compared by their chances" {
  odds = Odds([25, 75])
  expect odds.shares == [Integer.from_int(25), Integer.from_int(75)]
  expect odds == Odds([2, 6]) and Odds([2, 6]) == Odds([1, 3])
  expect odds != Odds([26, 74]) and odds != Odds([3, 1]) and odds != Odds([1, 3, 0])
}

type Few = Int where 0 <= it <= 2

// Few shares and small ones, so that some pairs have the same chances by accident.
test "odds are equal just when their chances are" (a: List<Few>, b: List<Few>, scale: u32) {
  odds = Odds([1] + a.map(share => Int(share)))
  other = Odds([each(1, 2)] + b.map(share => Int(share)))
  expect (odds == other) == (odds.chances() == other.chances())

  scaled = Odds.of_integers(odds.shares.map(share => share.mul_int(Int(scale) + 1).shl(64)))
  expect scaled == odds and odds == scaled and (scaled == other) == (odds == other)
}

test "lowest terms divide out what all the shares have in common, and nothing else" {
  expect "{in_lowest_terms(Odds([0, 12, 20, 30])).shares}" == "[0, 6, 10, 15]"
  expect "{in_lowest_terms(Odds([0, 7])).shares}" == "[0, 1]"
}

test "shares that give no odds are refused" {
  expect Odds([3, -1]) fails :negative_share
  expect Odds([1, -1]) fails :negative_share
  expect Odds([0, 0]) fails :no_positive_share
  expect Odds([]) fails :no_positive_share
}

test "each refusal of shares says why" {
  expect Odds([3, -1]) fails e and "{e}" == "an option has a negative share of the odds"
  expect Odds([0, 0]) fails e and "{e}" == "no option has a share of the odds"
}

test "chances add up to one" (others: List<Size>) {
  var sum = Fraction(0)
  for chance in Odds([Int.max_value()] + others.map(share => Int(share))).chances() {
    sum = sum.add(chance)
  }

  expect sum == Fraction(1)
}

test "payoffs are weighed by the shares" {
  expect Odds([2, 0, 6]).weigh([10, 99, -1]) == Integer.from_int(14)
}
