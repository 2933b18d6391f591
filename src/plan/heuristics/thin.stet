// Finds a sum of the counts across which a branch is thin. region.stet gives the branch's walls,
// ellipsoid.stet their rough shape, and lattice.stet the thin directions of that shape.

import ../../odds { Odds }
import ../program { Program }
import ../request { Request }
import ./floats { dot }
import ./lattice
import ./region
import ./sums { Sum, heaviest, is_sum, remainder }

// Returns the thin sum that's furthest from being whole, for its width. The further that is, the
// more both halves of the split have to give up.
pub fn thin_sum(program: Program, odds: Odds, request: Request) -> Sum? {
  proved require program.fits(request) and odds.shares.size == request.game.options.size
  claim if result is some(sum) { is_sum(sum, odds.shares.size) }

  shape = region.shape(program, odds, request)
  var chosen: Sum? = none, highest = 0.0
  for direction in lattice.thin_directions(shape) {
    // The shape has no coordinate for the last option, whose count follows from the others'. So its
    // weight is zero.
    sum = as_sum(direction.weights + [0.0]) else continue
    over = remainder(odds.weigh(sum), odds, request.steps)
    if over.is_zero() { continue }

    // These odds are a corner of the branch, and may be far outside its ellipsoid.
    width = direction.width() + dot(direction.weights, shape.center).abs()
    fraction = region.ratio(over, odds.total)
    score = min(fraction, 1.0 - fraction) / width
    if score > highest { (chosen, highest) = (sum, score) }
  }

  chosen
}

// The counts have a fixed total, so adding the same to every weight gives the same split.
fn as_sum(weights: [F64]) -> Sum? {
  claim if result is some(sum) { is_sum(sum, weights.size) }

  lowest = try weights.min()
  var sum = List<Int>()
  for weight in weights { sum.push(try (weight - lowest).to_int(0, heaviest)) }

  sum
}
