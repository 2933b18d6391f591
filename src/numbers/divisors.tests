fn whole(number: Int) -> Integer { Integer.from_int(number) }

test "signs are ignored, and anything divides zero" {
  expect greatest_common(whole(-12), whole(18)) == whole(6)
  expect greatest_common(whole(0), whole(-7)) == whole(7)
  expect greatest_common(whole(0), whole(0)) == whole(0)
  expect greatest_common(whole(3).pow(99), whole(0)) == whole(3).pow(99)
}

test "it agrees with the big package, for numbers of any size" (
  shared: [Int; 2],
  left: [Int; 3],
  right: [Int; 3],
) {
  (a, b) =
    (product(shared).mul(product(left)), product(shared).mul(product(right)).add_int(each(0, 1)))
  expect greatest_common(a, b).magnitude == a.magnitude.gcd(b.magnitude)
}

fn product(factors: [Int]) -> Integer {
  var result = whole(1)
  for factor in factors { result = result.mul_int(factor) }
  result
}
