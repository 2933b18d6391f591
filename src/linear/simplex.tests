import random
import /tests/support/corners
import /tests/support/samples { linear }

fn maximize_sum(
  terms: [List<List<Int>>],
  constraints: [Linear],
  floor: Fraction? = none,
  patience: u8 = 20,
) -> Optimum? {
  owned = terms.map(term => term.map(piece => linear(piece)))
  var borrowed = List<read Term>()
  for term in owned { borrowed.push(term) }
  var work = Work()
  maximize(borrowed, constraints, floor, edit work, patience)
}

test "with no constraints, the best option is certain" {
  expect maximize_sum([[[3, 7, 5]]], []) is some(best)
    and best.value == Fraction(7)
    and best.odds.chances() == [Fraction(0), Fraction(1), Fraction(0)]
}

test "constraints force a mix" {
  // The second option has at least half the chance of the first, and the third of the second.
  expect maximize_sum([[[7, 0, 0]]], [linear([-1, 2, 0]), linear([0, -1, 2])]) is some(best)
    and best.value == Fraction(4)
    and best.odds.chances() == [Fraction(4, 7), Fraction(2, 7), Fraction(1, 7)]
}

test "constraints that can't all be met give none" {
  expect maximize_sum([[[1, 1]]], [linear([1, -2]), linear([-2, 1])]) is none
  expect maximize_sum([[[1]]], [linear([-1])]) is none
}

test "an optimum has to be above the floor" {
  expect maximize_sum([[[1, 0]]], [linear([-1, 2])], Fraction(665, 1000)) is not none
  expect maximize_sum([[[1, 0]]], [linear([-1, 2])], Fraction(2, 3)) is none
}

// Small numbers make many ties, where a simplex method is likeliest to go wrong.
test "it finds the best corner that meets the constraints" (seed: u32) {
  var rng = random.new(seed)
  size = rng.between(1, 5)
  spread = rng.between(1, 9)
  objective = List.filled_by(size, _ => rng.between(-spread, spread))
  planes =
    List.filled_by(rng.below(6), _ => List.filled_by(size, _ => rng.between(-spread, spread)))
  expect_best_corner(objective, planes)
}

// Each of these was found by a search for a program on which one slip in Bland's rule makes the
// pivots go round in a circle. All the options but the last are equally good, so the objective
// stays level. A slip shows as this test running out of time.
test "it doesn't cycle" {
  planes: List<List<Int>> = each(
    // This one cycles if it always mends the worst break,
    [[-26, -6, -4, -6, 21], [-26, 24, 17, -2, -17], [-26, -14, -12, -17, 10]],
    // this if it mends the last break when it's stalled,
    [[-9, 9, 5, 5, 3], [-9, -7, -4, -3, 9], [5, 4, 9, 4, -6]],
    // and these if, of the cheapest columns, it takes the highest in rank, or goes by position.
    [[-1, -3, 9, 0], [-7, 9, -1, 2], [0, -1, -2, 1]],
    [[4, -6, -3, 2], [-2, 5, -8, 4], [-4, -2, 3, -1]],
    [[-6, 8, -3, 7], [4, -2, -3, 7], [-3, -8, 0, 4]],
  )

  expect_best_corner(List.filled(planes[0].size - 1, 1) + [0], planes)
}

fn expect_best_corner(objective: List<Int>, planes: [List<Int>]) {
  values = corners.corners(objective.size, planes)
    .filter(shares => planes.all(plane => corners.dot(plane, shares) >= 0))
    .map(shares => Fraction(corners.dot(objective, shares), shares.sum()))

  // With no patience, it follows Bland's rule throughout.
  patience = each(u8(0), 20)
  best = maximize_sum([[objective]], planes.map(plane => linear(plane)), none, patience) else {
    expect values.is_empty()
    return
  }

  expect values.has(best.value) and values.all(value => value.compare(best.value) <= 0)
  expect planes.all(plane => best.odds.weigh(plane).sign() >= 0)
  expect fraction.reduced(best.odds.weigh(objective), best.odds.total) == best.value
}

test "a term with several pieces peaks where they cross" {
  expect maximize_sum([[[6, 0], [0, 3]], [[1, 1]]], []) is some(best)
    and best.value == Fraction(3)
    and best.odds.chances() == [Fraction(1, 3), Fraction(2, 3)]
}

test "it finds the best corner for a sum of terms" (seed: u32) {
  var rng = random.new(seed)
  size = rng.between(1, 4)
  spread = rng.between(1, 9)
  terms =
    List.filled_by(rng.between(1, 3), _ => random_rows(edit rng, rng.between(1, 3), size, spread))
  constraints = random_rows(edit rng, rng.below(3), size, spread)
  var planes = copy constraints
  for term in terms {
    for at, a in term {
      for b in term[..at] {
        planes.push(List.filled_by(size, option => a[option] - b[option]))
      }
    }
  }

  values = corners.corners(size, planes)
    .filter(shares => constraints.all(plane => corners.dot(plane, shares) >= 0))
    .map(shares => {
      sum = terms.sum(term => term.map(piece => corners.dot(piece, shares)).sorted()[0])
      Fraction(sum, shares.sum())
    })

  best = maximize_sum(terms, constraints.map(plane => linear(plane))) else {
    expect values.is_empty()
    return
  }

  expect values.has(best.value) and values.all(value => value.compare(best.value) <= 0)
}

fn random_rows(edit rng: random.Rng, count: Size, size: Size, spread: Int) -> List<List<Int>> {
  List.filled_by(count, _ => List.filled_by(size, _ => rng.between(-spread, spread)))
}

// The objective has only one or two values, so most pivots leave it level. Against each constraint,
// too, many options are equally good.
test "equally good options don't multiply the pivots" (seed: u32) {
  (options, rows) = (200, 12)
  var rng = random.new(seed)
  levels = rng.between(1, 2)
  objective: Term = [linear(List.filled_by(options, _ => rng.below(levels)))]
  constraints = List.filled_by(rows, _ => {
    (loss, gain) = (rng.between(10, 60), rng.between(20, 120))
    linear(List.filled_by(options, _ => if rng.below(4) == 0 { gain } else { -loss }))
  })

  var terms = List<read Term>(), work = Work()
  terms.push(objective)
  _ = maximize(terms, constraints, none, edit work)
  expect work.pivots <= 7 * rows
}
