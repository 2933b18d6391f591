import random
import ./corners

fn linear(values: [Int]) -> Linear { values.map(value => Integer.from_int(value)) }

test "with no constraints, the best option is certain" {
  expect maximize(linear([3, 7, 5]), []) is some(best)
    and best.value == Fraction(7)
    and best.odds.chances() == [Fraction(0), Fraction(1), Fraction(0)]
}

test "constraints force a mix" {
  // The second option has at least half the chance of the first, and the third of the second.
  expect maximize(linear([7, 0, 0]), [linear([-1, 2, 0]), linear([0, -1, 2])]) is some(best)
    and best.value == Fraction(4)
    and best.odds.chances() == [Fraction(4, 7), Fraction(2, 7), Fraction(1, 7)]
}

test "constraints that can't all be met give none" {
  expect maximize(linear([1, 1]), [linear([1, -2]), linear([-2, 1])]) is none
  expect maximize(linear([1]), [linear([-1])]) is none
}

test "an optimum has to be above the floor" {
  expect maximize(linear([1, 0]), [linear([-1, 2])], Fraction(665, 1000)) is not none
  expect maximize(linear([1, 0]), [linear([-1, 2])], Fraction(2, 3)) is none
}

// Small numbers make many ties, where a simplex method is likeliest to go wrong.
test "it finds the best corner that meets the constraints" (seed: u32) {
  var rng = random.new(seed)
  size = rng.between(1, 5)
  spread = rng.between(1, 9)
  objective = List.filled_by(size, _ => rng.between(-spread, spread))
  planes =
    List.filled_by(rng.below(6), _ => List.filled_by(size, _ => rng.between(-spread, spread)))
  values = corners.corners(size, planes)
    .filter(shares => planes.all(plane => corners.dot(plane, shares) >= 0))
    .map(shares => Fraction(corners.dot(objective, shares), shares.sum()))

  best = maximize(linear(objective), planes.map(plane => linear(plane))) else {
    expect values.is_empty()
    return
  }

  expect values.has(best.value) and values.all(value => value.compare(best.value) <= 0)
  expect planes.all(plane => best.odds.weigh(plane).sign() >= 0)
  expect fraction.reduced(best.odds.weigh(objective), best.odds.total) == best.value
}
