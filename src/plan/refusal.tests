import /tests/support/samples

fn check_of_ten(minimums: [Int]) {
  check_minimums(samples.two_suppliers(1, 1), steps: 10, minimums)
}

test "minimums that fit in the steps are accepted" {
  expect check_of_ten(each([0, 0], [2, 5], [0, 10])) succeeds
}

test "minimums are refused for their first fault" {
  expect check_of_ten([]) fails :wrong_minimum_count
  expect check_of_ten([-1, 11, 0]) fails :wrong_minimum_count
  expect check_of_ten([11, -1]) fails :negative_minimum("option 1")
  expect check_of_ten([Int.min_value(), -1]) fails :negative_minimum("option 0")
  expect check_of_ten([5, 6]) fails :minimums_above_steps
  expect check_of_ten([Int.max_value(), Int.max_value()]) fails :minimums_above_steps
}

test "each refusal of steps or margins says why" {
  expect "{InvalidPlan.too_few_steps}" == "a plan needs at least one step"
  expect "{InvalidPlan.wrong_margin_count}" == "there has to be one margin for each responder"
  expect "{InvalidPlan.negative_margin("a")}" == "responder \"a\" has a negative margin"
}

test "each refusal of minimums says why" {
  expect "{InvalidPlan.wrong_minimum_count}" == "there has to be one minimum for each option"
  expect "{InvalidPlan.negative_minimum("a")}" == "option \"a\" has a negative minimum"
  expect "{InvalidPlan.minimums_above_steps}" == "the minimums add up to more than the steps"
}
