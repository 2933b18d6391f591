// The rough shape of a region that has flat walls, as an ellipsoid around its center.
//
// The center is where the product of the distances to the walls is highest, and the ellipsoid is
// Dikin's. It's all in floats, so it may only be used to choose among steps that are all right.

import ./floats { Rotation, Vector, dot, length }

// The region is on the side where `room` plus the slopes times the point isn't negative. So `room`
// is what the origin has, and it should be above zero.
pub data Wall { slopes: Vector, room: F64 }

// The center plus any move that `rows` take to a vector no longer than 1. Each row is zero after
// its own position.
pub type Ellipsoid { pub readonly center: Vector, rows: List<Vector> }
  claim @rows.size == @center.size and every row in @rows { row.size == @center.size }

// About ten are usually enough, and stopping early only makes the shape rougher.
const most_moves = 40

// The pull's length is about how far off the center is, where the ellipsoid reaches to 1. Any limit
// that's well below 1 gives roughly the center's shape, and a lower one takes more moves.
const near_enough = 0.7

// This finds a move's length to 1/4096 of the way to the wall ahead. The next move makes up for
// what it misses.
const halvings = 12

// Moves from the origin to the center by Newton's method, and returns the ellipsoid there.
pub fn Ellipsoid.new(size: Size, take walls: List<Wall>) -> Ellipsoid {
  proved require every wall in walls { wall.slopes.size == size }
  claim result.center.size == size

  var shape = around(List.filled(size, 0.0), walls)
  for _ in 0..most_moves {
    pull = shape.image(List.filled_by(size, at => walls.sum(wall => wall.slopes[at] / wall.room)))
    if length(pull) < near_enough { break }

    move = shape.point_with_image(pull)
    rates = walls.map(wall => dot(wall.slopes, move) / wall.room)
    distance = best_distance(rates)
    for at, edit wall in walls { wall.room *= 1.0 + distance * rates[at] }

    shape = around(List.filled_by(size, at => shape.center[at] + distance * move[at]), walls)
  }

  shape
}

// Here each wall's room is what this center has. Each wall is a row, and rotations fold them all
// into a triangle. Multiplying the rows out would be quicker, but would lose half of the digits.
fn around(take center: Vector, walls: [Wall]) -> Ellipsoid {
  proved require every wall in walls { wall.slopes.size == center.size }
  claim result.center.size == (old center).size

  size = center.size
  var rows = List.filled(size, List.filled(size, 0.0))
  for wall in walls {
    var extra = wall.slopes.map(slope => slope / wall.room)
    for last in reverse 0..size {
      if extra[last] == 0.0 { continue }
      edit row = rows[last]
      rotation = Rotation(row[last], extra[last])
      for at in 0..=last { (row[at], extra[at]) = rotation.apply(row[at], extra[at]) }
    }
  }

  Ellipsoid { center, rows }
}

// Each wall's room grows at its own rate along a line. Returns where their product is highest.
fn best_distance(rates: [F64]) -> F64 {
  var low = 0.0, high = -1.0 / (rates.min() else return 0.0)
  for _ in 0..halvings {
    middle = (low + high) / 2.0
    if rates.sum(rate => rate / (1.0 + middle * rate)) > 0.0 { low = middle } else { high = middle }
  }

  low
}

// Returns a vector whose length is how far a sum with these weights can move from its value at the
// center. It's linear in the weights, and is zero after the last one that isn't.
pub fn Ellipsoid.image(self, weights: [F64]) -> Vector {
  proved require weights.size == @center.size
  claim result.size == @center.size

  var image = copy weights
  for last, row in reverse @rows {
    value = image[last] / row[last]
    image[last] = value
    if value == 0.0 { continue }
    for at in 0..last { image[at] -= value * row[at] }
  }

  image
}

fn Ellipsoid.point_with_image(self, image: [F64]) -> Vector {
  proved require image.size == @center.size
  claim result.size == @center.size

  var point = copy image
  for at, row in @rows {
    point[at] = (image[at] - dot(row[..at], point[..at])) / row[at]
  }

  point
}
