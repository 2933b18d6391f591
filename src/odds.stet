// Odds over the leader's options.

import big { Integer, Nat }
import ./numbers/divisors
import ./numbers/fraction { Fraction }
import ./numbers/integers
import ./numbers/vectors { dot, values }

// Each option's chance is its share of the total, so the chances always add up to one.
pub type Odds {
  pub readonly shares: List<Integer>,
  pub readonly total: Integer,
  // Only a record with a private field may have its own `equals`.
  compared_by_chances: () = (),
}
  claim every share in @shares { share.value() >= 0 }
  claim @total.value() > 0 and @total.value() == @shares.sum(share => share.value())

// Odds are equal if their chances are, whatever shares they were made from. So to say that the
// shares are the same too, a claim needs `identical`.
Odds is Equal {
  fn equals(self, other: Odds) -> Bool {
    claim result == @has_chances_of(other)

    if @shares.size != other.shares.size { return false }
    for option, share in @shares {
      if share.mul(other.total).compare(other.shares[option].mul(@total)) != 0 { return false }
    }

    true
  }
}

// Why some shares were refused as odds.
pub type InvalidOdds = negative_share | no_positive_share

InvalidOdds is Shown {
  fn text(self) -> Text {
    match self {
      :negative_share => "an option has a negative share of the odds"
      :no_positive_share => "no option has a share of the odds"
    }
  }
}

// Makes odds from a share for each option, so [1, 0, 3] gives 1/4, 0 and 3/4.
pub fn Odds.new(shares: [Int]) -> Odds fails InvalidOdds {
  claim (fails :negative_share) == any share in shares { share < 0 }
  claim (fails :no_positive_share) == every share in shares { share == 0 }
  claim if succeeds { result.shares.map(share => share.value()) == shares }

  Odds.of_integers(shares.map(share => Integer.from_int(share)))
}

// The same as `new`, for shares of any size.
pub fn Odds.of_integers(take shares: List<Integer>) -> Odds fails InvalidOdds {
  claim (fails :negative_share) == any share in old shares { share.value() < 0 }
  claim (fails :no_positive_share) == every share in old shares { share.value() == 0 }
  claim if succeeds { result.shares == old shares }

  var total = Integer.from_int(0)
  for share in shares {
    if integers.sign(share) < 0 { fail :negative_share }
    total = total.add(share)
  }

  if total.is_zero() { fail :no_positive_share }
  Odds { shares, total }
}

// The odds of always taking one option.
pub fn Odds.certain(option: Size, option_count: Size) -> Odds {
  require option < option_count
  claim result.shares.size == option_count and result.is_certain(option)
  claim result.has_no_common_factor()

  var shares = List.filled(option_count, Integer.from_int(0))
  shares[option] = Integer.from_int(1)
  Odds { shares, total: Integer.from_int(1) }
}

// Returns the same odds, with the smallest shares that give them.
pub fn in_lowest_terms(odds: Odds) -> Odds {
  claim result.has_chances_of(odds) and result.has_no_common_factor()

  common = divisors.greatest_of_all(odds.shares)
  shares = odds.shares.map(share => fraction.exact_quotient(share, common))
  total = fraction.exact_quotient(odds.total, common)
  proof divisors.quotients_have_no_common_factor(
    values(shares),
    values(odds.shares),
    common.value(),
  )
  proof vectors.sum_equals(
    1,
    values(odds.shares),
    common.value(),
    values(shares),
    0,
    values(shares),
  )
  Odds { shares, total }
}

// Returns each option's chance, in the order of the game's options.
pub fn Odds.chances(self) -> List<Fraction> {
  claim result.size == @shares.size
  claim every option, chance in result { chance.is_ratio(@shares[option].value(), @total.value()) }

  @shares.map(share => fraction.reduced(share, @total))
}

// Returns the expected value of a payoff for each option, times `total`. That keeps it whole.
pub fn Odds.weigh(self, payoffs: [Int]) -> Integer {
  require payoffs.size == @shares.size
  claim result.value() == @weighed(payoffs)

  var sum = Integer.from_int(0)
  for option, share in @shares {
    if not share.is_zero() { sum = sum.add(share.mul_int(payoffs[option])) }
  }

  sum
}

pub spec fn Odds.weighed(self, payoffs: [Int]) -> Int { dot(payoffs, values(@shares)) }

// Whether this option has the only share.
pub spec fn Odds.is_certain(self, option: Int) -> Bool {
  0 <= option < @shares.size and every at, share in @shares {
    share.value() == if at == option { @total.value() } else { 0 }
  }
}

// Whether both have the same number of options, and the same chance for each.
pub spec fn Odds.has_chances_of(self, other: Odds) -> Bool {
  @shares.size == other.shares.size and every option, share in @shares {
    share.value() * other.total.value() == other.shares[option].value() * @total.value()
  }
}

pub spec fn Odds.has_no_common_factor(self) -> Bool {
  every factor: Int {
    if factor > 1 {
      any share in @shares { share.value() % factor != 0 }
    }
  }
}

// Odds with the same chances are equal, and no others are.
pub proof fn equals_by_chances(a: Odds, b: Odds) { claim (a == b) == a.has_chances_of(b) }

pub proof fn equal_odds_weigh_alike(a: Odds, b: Odds, payoffs: [Int]) {
  require a.has_chances_of(b), payoffs.size == a.shares.size
  claim a.weighed(payoffs) * b.total.value() == b.weighed(payoffs) * a.total.value()

  (ours, theirs) = (values(a.shares), values(b.shares))
  vectors.dot_equals(b.total.value(), ours, a.total.value(), theirs, 0, theirs, payoffs)
  vectors.dot_commutes(ours, payoffs)
}

pub proof fn certain_odds_weigh_one_payoff(odds: Odds, option: Int, payoffs: [Int]) {
  require odds.is_certain(option), payoffs.size == odds.shares.size
  claim odds.weighed(payoffs) == payoffs[option] * odds.total.value()

  vectors.dot_of_one_item(values(odds.shares), payoffs, option)
}

// Some odds over that many options, for a proof that there are any.
pub spec fn Odds.example(option_count: Int) -> Odds {
  opaque

  require 0 < option_count <= 1 << 48
  claim result.shares.size == option_count

  zero = Integer { negative: false, magnitude: Nat { limbs: [] } }
  one = Integer { negative: false, magnitude: Nat { limbs: [1] } }
  Odds { shares: [one] + range_list(1, option_count).map(_ => zero), total: one }
}

// The odds with these shares, for a proof that there are such odds.
pub spec fn Odds.with_shares(shares: [Int]) -> Odds {
  opaque

  require shares.size <= 1 << 48 and 0 < shares.sum() <= Int.max_value()
  require every share in shares { share >= 0 }
  claim values(result.shares) == shares and result.total.value() == shares.sum()

  prove every share in shares { share <= shares.sum() }

  numbers = shares.map(share => small_integer(share))
  prove values(numbers) == shares
  Odds { shares: numbers, total: small_integer(shares.sum()) }
}

spec fn small_integer(number: Int) -> Integer {
  require 0 <= number <= Int.max_value()
  claim result.value() == number

  Integer {
    negative: false,
    magnitude: Nat { limbs: if number == 0 { [] } else { [u64(number)] } },
  }
}
