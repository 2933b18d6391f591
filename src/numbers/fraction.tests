type Positive = Int where it > 0

test "a fraction prints in lowest terms" {
  expect "{Fraction(6, 8)} {Fraction(-6, 4)} {Fraction(0, 7)} {Fraction(12, 4)}" == "3/4 -3/2 0 3"
}

test "sums, differences and comparisons are exact" {
  expect Fraction(1, 6).add(Fraction(1, 3)) == Fraction(1, 2)
  expect Fraction(1, 6).sub(Fraction(1, 2)) == Fraction(-1, 3)
  expect Fraction(1, 3).compare(Fraction(333, 1000)) == 1
  expect Fraction(-1, 2).compare(Fraction(-1, 3)) == -1
  expect Fraction(2, 4).compare(Fraction(1, 2)) == 0
  expect Fraction(-3, 8).to_float() == -0.375
}

test "a fraction can outgrow an Int" {
  expect "{Fraction(Int.min_value()).sub(Fraction(1, 2))}" == "-18446744073709551617/2"
}

test "subtracting undoes adding" (a: Int, b: Positive, c: Int, d: Positive) {
  expect Fraction(a, b).add(Fraction(c, d)).sub(Fraction(c, d)) == Fraction(a, b)
}
