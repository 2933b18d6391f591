import big { Integer }

test "a large payoff is rounded to its own digits" {
  expect exact_and_rounded(Fraction(300_000_000_000_000_011, 3))
    == "300000000000000011/3 (about 100000000000000003.667)"
  expect exact_and_rounded(Fraction(30_000_000_000_011, 3))
    == "30000000000011/3 (about 10000000000003.667)"
}

test "a small loss isn't rounded to minus zero" {
  expect exact_and_rounded(Fraction(-1, 10_000)) == "-1/10000 (about 0.000)"
}

test "half a thousandth is rounded away from zero" {
  expect exact_and_rounded(Fraction(1, 2000)) == "1/2000 (about 0.001)"
  expect exact_and_rounded(Fraction(-1, 2000)) == "-1/2000 (about -0.001)"
}

type Positive = Int where it > 0

test "a rounded number is within half a thousandth of the exact one" (
  whole: Int,
  top: Int,
  bottom: Positive,
) {
  number = Fraction(whole).add(Fraction(top, bottom))
  (exact, rest) = exact_and_rounded(number).cut_text(" (about ")
  expect exact == "{number}" and (rest is none) == number.is_whole()

  rounded = (rest else return).trim_suffix(")")
  expect rounded.cut('.').1?.size == 3 and rounded != "-0.000"

  thousandths = Integer.parse_decimal(rounded.replace(".", "")) else panic("it's a number")
  error = fraction.reduced(thousandths, Integer.from_int(1000)).sub(number)
  expect error.compare(Fraction(-1, 2000)) >= 0 and error.compare(Fraction(1, 2000)) <= 0
}
