import /tests/support/corners { dot }
import /tests/support/model
import /tests/support/samples { linear }
import ../linear/terms

type Small = Int where -6 <= it <= 6
type Steps = Int where 1 <= it <= 6

fn is_met(constraints: List<Linear>, shares: [Int]) -> Bool {
  terms.weigh(constraints, Odds(shares) catch e { panic("{e}") }).sign() >= 0
}

test "the steps that rounding leaves go to the options that lost the most" {
  expect nearest(Odds([9, 11, 13]), 100).shares == linear([27, 33, 40])
  expect nearest(Odds([1, 0, 1, 1]), 2).shares == linear([1, 0, 1, 0])
  expect nearest(Odds([13, 37]), 100).shares == linear([26, 74])
  expect nearest(Odds([0, 5]), Int.max_value()).shares == linear([0, Int.max_value()])
}

test "a constraint is raised to the next value that counts can give" {
  deterred = at_least(Integer.from_int(0), linear([3, -1]), steps: 10)
  expect is_met([deterred], [3, 7]) and not is_met([deterred], [29, 71])
}

test "counts meet a constraint just when they reach its value" (
  numbers: [Small; 3],
  least: Small,
  steps: Steps,
) {
  function = numbers.map(number => Int(number))
  constraint = at_least(Integer.from_int(least), linear(function), steps)
  for counts in model.all_counts(3, steps) {
    expect is_met([constraint], counts) == (dot(function, counts) >= least)
  }
}

test "counts meet a tie's constraints just when they win it" (
  leads: [(Small, Small); 3],
  is_rival_first: Bool,
  steps: Steps,
) {
  (own, leaders) = (leads.map(lead => Int(lead.0)), leads.map(lead => Int(lead.1)))
  tie = Tie { for_responder: linear(own), for_leader: linear(leaders), is_rival_first }
  constraints = winning(tie, steps)
  for counts in model.all_counts(3, steps) {
    is_won = (dot(own, counts), dot(leaders, counts)) >= (0, Int(is_rival_first))
    expect is_met(constraints, counts) == is_won
  }
}
