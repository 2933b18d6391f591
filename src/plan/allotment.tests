test "minimums may leave any of the steps spare, or none" {
  (minimums, spare): (List<Int>, Int) = each(([0, 0], 10), ([2, 5], 3), ([0, 10], 0))
  expect Allotment(minimums, steps: 10).spare == spare
}
