// Guesses a sum of the counts to split on, without the branch's shape. The best guess is the total
// for some options that are paid alike.

import big { Integer }
import ../../game { Game }
import ../../odds { Odds }
import ./sums { Sum, is_sum, is_whole }

// Some options, by their positions.
type Group = List<Size>

// Returns a sum that isn't whole at these odds, or none if all the counts are. `used` has the sum
// for each split that led to the branch.
pub fn sum_of_groups(game: Game, odds: Odds, steps: Int, used: [Sum]) -> Sum? {
  proved require odds.shares.size == game.options.size
  proved require every sum in used { sum.size == odds.shares.size }
  claim if result is some(sum) { is_sum(sum, odds.shares.size) }

  var groups = fractional_groups(game, odds, steps)
  if groups.is_empty() {
    for option, share in odds.shares {
      if not is_whole(share, odds, steps) { groups.push([option]) }
    }
  }

  // Each sum gets its turn, since the one that helps isn't known.
  var sums = List<Sum>()
  for group in groups {
    sum = sum_of(group, odds.shares.size)
    if not used.has(sum) { return sum }
    sums.push(sum)
  }

  sums.append(
    pairs(used, odds.shares.size).filter(sum => not is_whole(odds.weigh(sum), odds, steps))
  )
  sums[try sums.find_min_by(sum => used.count(each => each == sum))]
}

// A list of payoffs only depends on the total for each group of options that it pays alike. Returns
// the groups whose totals aren't whole.
fn fractional_groups(game: Game, odds: Odds, steps: Int) -> List<Group> {
  proved require odds.shares.size == game.options.size

  var found = Set<Group>()
  for responder in game.responders {
    if responder.likelihood == 0 { continue }
    for response in responder.responses {
      found.extend(fractional_groups_of(response.leader_payoffs, odds, steps))
      found.extend(fractional_groups_of(response.responder_payoffs, odds, steps))
    }
  }

  found.keys()
}

fn fractional_groups_of(payoffs: [Int], odds: Odds, steps: Int) -> List<Group> {
  proved require payoffs.size == odds.shares.size

  var groups = Map<Int, (Group, Integer)>()
  for option, payoff in payoffs {
    edit group = groups.get_or_insert(payoff, ([], Integer.from_int(0)))
    group.0.push(option)
    group.1 = group.1.add(odds.shares[option])
  }

  groups.filter_map((_, (group, share)) => if is_whole(share, odds, steps) { none } else { group })
}

fn sum_of(group: Group, option_count: Size) -> Sum {
  claim is_sum(result, option_count)

  members = Set.of(group)
  List.filled_by(option_count, option => Int(members.has(option)))
}

// If odds keep shifting from one group to another, the two together keep their total.
fn pairs(used: [Sum], option_count: Size) -> List<Sum> {
  proved require every sum in used { sum.size == option_count }
  claim every sum in result { is_sum(sum, option_count) }

  var groups = List<Sum>(), found = List<Sum>()
  for sum in used {
    invariant every group in groups {
      group.size == option_count and every weight in group { 0 <= weight <= 1 }
    }

    if groups.has(sum) or sum.any(weight => not 0 <= weight <= 1) { continue }
    for other in groups {
      found.push(List.filled_by(option_count, at => sum[at] + other[at]))
    }

    groups.push(sum)
  }

  found
}
