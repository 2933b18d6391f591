// Vectors of floats, and their rotations.

pub type Vector = List<F64>

pub fn length(vector: [F64]) -> F64 { dot(vector, vector).sqrt() }

pub fn dot(a: [F64], b: [F64]) -> F64 {
  proved require a.size == b.size

  var sum = 0.0
  for at, value in a { sum += value * b[at] }

  sum
}

pub type Rotation { cosine: F64, sine: F64 }

// Returns the rotation that takes this point to the first axis.
pub fn Rotation.new(x: F64, y: F64) -> Rotation {
  radius = length([x, y])
  Rotation { cosine: x / radius, sine: y / radius }
}

pub fn Rotation.apply(self, x: F64, y: F64) -> (F64, F64) {
  (@cosine * x + @sine * y, @cosine * y - @sine * x)
}
