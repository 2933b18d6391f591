// Finds the sums with whole weights that vary least over an ellipsoid, by the lattice reduction of
// Lenstra, Lenstra and Lovász. It's in floats, like the ellipsoid.

import ./ellipsoid { Ellipsoid }
import ./floats { Rotation, Vector, length }

// A direction is *clearly* thinner at under this share of another's width. At 1, rounding could
// swap two equal ones back and forth. A lower share takes fewer swaps, but leaves wider directions.
const clearly_thinner = 0.9

// The weights are whole. `image` is theirs under the ellipsoid, after some rotations.
pub type Direction { pub readonly weights: Vector, image: Vector }

// How far the sum can move from its value at the center.
pub fn Direction.width(self) -> F64 { length(@image) }

// Returns a thin direction for each dimension. Any whole weights are a whole combination of theirs,
// so if all their sums are whole at some point, so are its coordinates.
pub fn thin_directions(shape: Ellipsoid) -> List<Direction> {
  claim every direction in result { direction.weights.size == shape.center.size }

  var directions = List.filled_by(shape.center.size, axis => {
    weights = List.filled_by(shape.center.size, at => if at == axis { 1.0 } else { 0.0 })
    Direction { weights, image: shape.image(weights) }
  })

  // Rounding could keep it going for ever, so it gives up after far more steps than it should take.
  var next = 1, steps_left = i128(directions.size) * directions.size * 100
  while next < directions.size and steps_left > 0 {
    decreases steps_left

    shorten(edit directions, next)
    next = if swap_if_thinner(edit directions, next) { max(1, next - 1) } else { next + 1 }
    steps_left -= 1
  }

  directions
}

// Takes whole multiples of the earlier directions off this one.
fn shorten(edit directions: [Direction], position: Size) {
  proved require position < directions.size and are_square(directions)
  claim are_square(directions)

  for earlier in reverse 0..position {
    times = (directions[position].image[earlier] / directions[earlier].image[earlier]).round()
    if times == 0.0 { continue }
    directions.edit_two(position, earlier, (this, other) => {
      subtract(edit this.weights, times, other.weights)
      subtract(edit this.image, times, other.image)
    })
  }
}

fn subtract(edit vector: [F64], times: F64, other: [F64]) {
  proved require vector.size == other.size

  for at, edit value in vector { value -= times * other[at] }
}

// Swaps a direction with the one before it, if it's clearly thinner once all those before them are
// held fixed.
fn swap_if_thinner(edit directions: [Direction], position: Size) -> Bool {
  proved require 0 < position < directions.size and are_square(directions)
  claim are_square(directions)

  before = position - 1
  (x, y) = (directions[position].image[before], directions[position].image[position])
  if length([x, y]) >= clearly_thinner * directions[before].image[before].abs() { return false }

  // The rotation keeps each image zero after its own position.
  directions.swap(before, position)
  rotation = Rotation(x, y)
  for later in before..directions.size {
    edit image = directions[later].image
    (image[before], image[position]) = rotation.apply(image[before], image[position])
  }

  true
}

spec fn are_square(directions: [Direction]) -> Bool {
  every each in directions { each.weights.size == each.image.size == directions.size }
}
