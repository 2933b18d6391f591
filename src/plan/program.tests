import /tests/support/samples

// The README's game in 10 steps, where response 0 complies and response 1 cheats.
fn solution(facts: [Fact], margin: Int, best: Int = -999, minimums: [Int]? = none) -> Solution? {
  request = Request(samples.readme_example(), 10, [margin], minimums) catch e { panic("{e}") }
  var program = Program(request), work = Work()
  for fact in facts { program.add(fact, request) }

  program.solve(Integer.from_int(best), request, edit work)
}

test "a prediction's program stops at the nearest whole counts that keep it" {
  expect solution([:predicted(0, 0)], margin: 0)
    == Solution { odds: Odds([3, 7]), bound: Integer.from_int(-12) }
}

test "a response is kept away by its margin, or else it counts" {
  expect solution([:predicted(0, 0), :not_close(0, 0, 1)], margin: 1)
    == Solution { odds: Odds([5, 5]), bound: Integer.from_int(-20) }
  expect solution([:predicted(0, 0), :close(0, 0, 1)], margin: 1)
    == Solution { odds: Odds([4, 6]), bound: Integer.from_int(-136) }
}

test "a sum of the counts can be limited either way" {
  six = Integer.from_int(6)
  expect solution([:predicted(0, 0), :at_most([0, 1], six)], margin: 0)?.odds == Odds([4, 6])
  expect solution([:predicted(0, 0), :more_than([1, 0], six)], margin: 0)?.odds == Odds([7, 3])
}

test "a program that can't beat the best so far has no solution" {
  expect solution([:predicted(0, 0)], margin: 0, best: -12) is none
  expect solution([:predicted(0, 0)], margin: 0, best: -13) is not none
}

test "a program's best odds meet the minimums, and its bound is for counts that do" {
  complies = [Fact.predicted(0, 0)]
  expect solution(complies, margin: 0, minimums: [6, 1])
    == Solution { odds: Odds([6, 4]), bound: Integer.from_int(-24) }
  expect solution(complies, margin: 0, minimums: [2, 5]) == solution(complies, margin: 0)
  expect solution(complies, margin: 0, minimums: [0, 8]) is none
  expect solution(complies, margin: 0, best: -24, minimums: [6, 1]) is none
}
