// Chooses the sum of counts to split a branch on, when its best odds aren't whole.
//
// Any sum that isn't whole gives the right answer, so this only affects the time. But if odds can
// shift among options at no cost, then splitting on one option's count just shifts them, a step for
// each program. What helps is a sum that the shift leaves alone: one across which the branch is
// thin.

import big { Integer }
import ../../game { Game }
import ../../odds { Odds }
import ../program { Program }
import ../request { Request }
import ./floats { dot }
import ./lattice
import ./region

// A sum of the counts, given by a weight for each option.
pub type Sum = List<Int>

// The proof that the search ends needs some limit on a weight. The floats can't find larger ones.
pub const heaviest = 1_000_000

pub spec fn is_sum(weights: [Int], option_count: Int) -> Bool {
  weights.size == option_count and every weight in weights { 0 <= weight <= heaviest }
}

// Finding thin sums takes time that grows with the cube of the options. With a few hundred it takes
// longer than a program, so it waits until some plain splits have failed to settle the branch.
fn is_worth_shaping(option_count: Size, splits: Size) -> Bool {
  option_count <= 130 or (option_count <= 500 and splits >= 3)
}

// Returns a sum that isn't whole at these odds, or none if all the counts are. `used` has the sum
// for each split that led to the branch.
pub fn choose(program: Program, odds: Odds, request: Request, used: [Sum]) -> Sum? {
  proved require program.fits(request) and odds.shares.size == request.game.options.size
  proved require every sum in used { sum.size == odds.shares.size }
  claim if result is some(sum) { is_sum(sum, odds.shares.size) }

  if is_worth_shaping(odds.shares.size, used.size)
      and thin_sum(program, odds, request) is some(sum) {
    return sum
  }

  sum_of_groups(request.game, odds, request.steps, used)
}

// Returns the thin sum that's furthest from being whole, for its width. The further that is, the
// more both halves of the split have to give up.
fn thin_sum(program: Program, odds: Odds, request: Request) -> Sum? {
  proved require program.fits(request) and odds.shares.size == request.game.options.size
  claim if result is some(sum) { is_sum(sum, odds.shares.size) }

  shape = region.shape(program, odds, request)
  var chosen: Sum? = none, highest = 0.0
  for direction in lattice.thin_directions(shape) {
    // The shape has no coordinate for the last option, whose count follows from the others'. So its
    // weight is zero.
    sum = as_sum(direction.weights + [0.0]) else continue
    over = remainder(odds.weigh(sum), odds, request.steps)
    if over.is_zero() { continue }

    // These odds are a corner of the branch, and may be far outside its ellipsoid.
    width = direction.width() + dot(direction.weights, shape.center).abs()
    fraction = region.ratio(over, odds.total)
    score = min(fraction, 1.0 - fraction) / width
    if score > highest { (chosen, highest) = (sum, score) }
  }

  chosen
}

// The counts have a fixed total, so adding the same to every weight gives the same split.
fn as_sum(weights: [F64]) -> Sum? {
  claim if result is some(sum) { is_sum(sum, weights.size) }

  lowest = try weights.min()
  var sum = List<Int>()
  for weight in weights { sum.push(try (weight - lowest).to_int(0, heaviest)) }

  sum
}

// Some options, by their positions.
type Group = List<Size>

// Without the branch's shape, the best guess is the total for some options that are paid alike.
fn sum_of_groups(game: Game, odds: Odds, steps: Int, used: [Sum]) -> Sum? {
  proved require odds.shares.size == game.options.size
  proved require every sum in used { sum.size == odds.shares.size }
  claim if result is some(sum) { is_sum(sum, odds.shares.size) }

  var groups = fractional_groups(game, odds, steps)
  if groups.is_empty() {
    for option, share in odds.shares {
      if not is_whole(share, odds, steps) { groups.push([option]) }
    }
  }

  // Each sum gets its turn, since the one that helps isn't known.
  var sums = List<Sum>()
  for group in groups {
    sum = sum_of(group, odds.shares.size)
    if not used.has(sum) { return sum }
    sums.push(sum)
  }

  sums.append(
    pairs(used, odds.shares.size).filter(sum => not is_whole(odds.weigh(sum), odds, steps))
  )
  sums[try sums.find_min_by(sum => used.count(each => each == sum))]
}

// A list of payoffs only depends on the total for each group of options that it pays alike. Returns
// the groups whose totals aren't whole.
fn fractional_groups(game: Game, odds: Odds, steps: Int) -> List<Group> {
  proved require odds.shares.size == game.options.size

  var found = Set<Group>()
  for responder in game.responders {
    if responder.likelihood == 0 { continue }
    for response in responder.responses {
      found.extend(fractional_groups_of(response.leader_payoffs, odds, steps))
      found.extend(fractional_groups_of(response.responder_payoffs, odds, steps))
    }
  }

  found.keys()
}

fn fractional_groups_of(payoffs: [Int], odds: Odds, steps: Int) -> List<Group> {
  proved require payoffs.size == odds.shares.size

  var groups = Map<Int, (Group, Integer)>()
  for option, payoff in payoffs {
    edit group = groups.get_or_insert(payoff, ([], Integer.from_int(0)))
    group.0.push(option)
    group.1 = group.1.add(odds.shares[option])
  }

  groups.filter_map((_, (group, share)) => if is_whole(share, odds, steps) { none } else { group })
}

fn sum_of(group: Group, option_count: Size) -> Sum {
  claim is_sum(result, option_count)

  members = Set.of(group)
  List.filled_by(option_count, option => Int(members.has(option)))
}

// If odds keep shifting from one group to another, the two together keep their total.
fn pairs(used: [Sum], option_count: Size) -> List<Sum> {
  proved require every sum in used { sum.size == option_count }
  claim every sum in result { is_sum(sum, option_count) }

  var groups = List<Sum>(), found = List<Sum>()
  for sum in used {
    invariant every group in groups {
      group.size == option_count and every weight in group { 0 <= weight <= 1 }
    }

    if groups.has(sum) or sum.any(weight => not 0 <= weight <= 1) { continue }
    for other in groups {
      found.push(List.filled_by(option_count, at => sum[at] + other[at]))
    }

    groups.push(sum)
  }

  found
}

fn is_whole(share: Integer, odds: Odds, steps: Int) -> Bool {
  remainder(share, odds, steps).is_zero()
}

// How far a share is above a whole count, times the odds' total.
fn remainder(share: Integer, odds: Odds, steps: Int) -> Integer {
  (share.mul_int(steps).div_rem_floor(odds.total) else never).remainder
}
