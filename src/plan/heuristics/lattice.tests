import ./ellipsoid { Wall }

type Weight = Int where -50 <= it <= 50

// A cube that's 20,000 across, cut down to where this sum is nearly zero.
fn sheet(weights: Vector) -> Ellipsoid {
  var walls = List<Wall>()
  for side in [1.0, -1.0] {
    walls.push(Wall { slopes: weights.map(weight => side * weight), room: 0.001 })
    for axis in 0..weights.size {
      slopes = List.filled_by(weights.size, at => if at == axis { side } else { 0.0 })
      walls.push(Wall { slopes, room: 10_000.0 })
    }
  }

  Ellipsoid(weights.size, walls)
}

test "the thinnest direction is straight across a sheet, with no common factor" (
  slant: [Weight; 5],
) {
  common = slant[0].gcd(slant[1]).gcd(slant[2]).gcd(slant[3]).gcd(slant[4])
  if common == 0 { return }
  directions = thin_directions(sheet(slant.map(weight => F64(weight))))
  thinnest = directions.min_by(each => each.width()) else panic("there are five")
  expect [common, -common].any(factor => thinnest.weights == slant.map(each => F64(each / factor)))
  expect thinnest.width() < 0.001
}

test "every whole point is told apart by the directions" (slant: [Weight; 2]) {
  [a, b] = thin_directions(sheet(slant.map(weight => F64(weight)))) else panic("there are two")
  expect (a.weights[0] * b.weights[1] - a.weights[1] * b.weights[0]).abs() == 1.0
}
