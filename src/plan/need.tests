import /tests/support/corners
import /tests/support/model
import /tests/support/samples { linear }

type Small = Int where -6 <= it <= 6
type Count = Int where 0 <= it <= 2

test "checking a kind has to make up for the harm that's left" {
  need = Need(linear([-50, 0, -50]), :target, steps: 20)
  allotment = Allotment([5, 1, 0], steps: 20)
  expect need.lack(Integer.from_int(-950), allotment) == Lack { option: 1, steps: 0 }
  expect need.lack(Integer.from_int(-849), allotment) == Lack { option: 1, steps: 3 }
  expect need.lack(Integer.from_int(-249), allotment) is none
}

test "a lack is the least that any counts which meet the need give its option" (
  numbers: [Small; 3],
  goal: Small,
  drawn: [Count; 3],
) {
  (function, minimums) = (numbers.map(each => Int(each)), drawn.map(each => Int(each)))
  (target, allotment) = (Integer.from_int(4 * goal), Allotment(minimums, steps: 8))
  need = Need(linear(function), each(Goal.target, Goal.fixed(target)), steps: 8)
  enough = model.all_counts(3, 8)
    .filter(each => model.meets(each, minimums) and corners.dot(function, each) >= 4 * goal)
  for option, is_met in need.is_met_by_each(target, allotment) {
    var topped_up = copy minimums
    topped_up[option] += allotment.spare
    expect is_met == enough.has(topped_up)
  }

  lack = need.lack(target, allotment) else {
    expect enough.is_empty()
    return
  }

  expect enough.map(each => each[lack.option]).min() == minimums[lack.option] + lack.steps
}
