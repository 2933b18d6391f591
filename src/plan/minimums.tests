import /tests/support/samples

fn of_ten(counts: [Int]) -> Minimums { Minimums(counts, samples.two_suppliers(1, 1), steps: 10) }

test "minimums may leave any of the steps spare, or none" {
  expect of_ten([0, 0]).spare == 10 and of_ten([2, 5]).spare == 3 and of_ten([0, 10]).spare == 0
}

test "minimums are refused for their first fault" {
  expect of_ten([]) fails :wrong_minimum_count
  expect of_ten([-1, 11, 0]) fails :wrong_minimum_count
  expect of_ten([11, -1]) fails :negative_minimum("option 1")
  expect of_ten([Int.min_value(), -1]) fails :negative_minimum("option 0")
  expect of_ten([5, 6]) fails :minimums_above_steps
  expect of_ten([Int.max_value(), Int.max_value()]) fails :minimums_above_steps
}

test "each refusal of minimums says why" {
  expect "{InvalidPlan.wrong_minimum_count}" == "there has to be one minimum for each option"
  expect "{InvalidPlan.negative_minimum("a")}" == "option \"a\" has a negative minimum"
  expect "{InvalidPlan.minimums_above_steps}" == "the minimums add up to more than the steps"
}
