// The walls that keep a sum between two values.
fn between(low: F64, weights: Vector, high: F64) -> List<Wall> {
  [
    Wall { slopes: weights, room: -low },
    Wall { slopes: weights.map(weight => -weight), room: high },
  ]
}

// At the middle of a slab, the ellipsoid reaches about 0.35 of the way across it.
fn is_about_as_wide(shape: Ellipsoid, weights: [F64], width: F64) -> Bool {
  0.2 * width < length(shape.image(weights)) < 0.4 * width
}

test "a box's shape is found from anywhere in it, even a corner" {
  near = each(0.00001, 0.5)
  shape = Ellipsoid(2, between(-near, [1.0, 0.0], 1.0) + between(-near, [0.0, 1.0], 10_000.0))
  expect is_about_as_wide(shape, [1.0, 0.0], 1.0 + near)
  expect is_about_as_wide(shape, [0.0, 1.0], 10_000.0)
  expect 2000.0 < shape.center[1] < 8000.0
}

test "a slanted sliver is only thin across its slant" {
  walls = between(-0.00001, [11.0, 20.0], 0.00001) + between(-0.00001, [1.0, 0.0], 10_000.0)
  shape = Ellipsoid(2, walls)
  expect is_about_as_wide(shape, [11.0, 20.0], 0.00002)
  expect is_about_as_wide(shape, [1.0, 2.0], 1000.0)
}

test "a region with no dimensions has an empty shape" { expect Ellipsoid(0, []).image([]) == [] }
