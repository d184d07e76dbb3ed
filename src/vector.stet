// Arithmetic on points and directions of any dimension.

pub type Vector = List<F64>

pub fn dot(a: [F64], b: [F64]) -> F64 {
  require a.size == b.size

  var total = 0.0
  for i, x in a { total += x * b[i] }
  total
}

// Returns how far `point` is from `origin` along `direction`. Subtracting first keeps the digits of
// a small shape that's far from zero.
pub fn height(point: [F64], origin: [F64], direction: [F64]) -> F64 {
  require origin.size == point.size, direction.size == point.size

  var total = 0.0
  for i, x in point { total += (x - origin[i]) * direction[i] }
  total
}

// Returns the Euclidean length, even where the squares would overflow or underflow.
pub fn length(a: [F64]) -> F64 {
  squared = dot(a, a)
  if 1e-280 < squared < 1e280 { return squared.sqrt() }

  var total = 0.0
  for x in a { total = total.hypot(x) }
  total
}

// Returns the greatest length, which is 0 if there are no vectors.
pub fn longest(vectors: [Vector]) -> F64 { vectors.map(each => length(each)).max() else 0.0 }

pub fn difference(a: [F64], b: [F64]) -> Vector {
  require a.size == b.size

  List.filled_by(a.size, i => a[i] - b[i])
}

pub fn scaled(a: [F64], factor: F64) -> Vector { a.map(x => x * factor) }

pub fn all_scaled(vectors: [Vector], factor: F64) -> List<Vector> {
  vectors.map(each => scaled(each, factor))
}

// Scales by a power of two, so that products with the result neither overflow nor underflow.
pub fn near_unit(a: [F64]) -> Vector {
  (_, exponent) = (a.map(x => x.abs()).max() else 0.0).frexp()
  a.map(x => x.ldexp(-exponent))
}

// Returns the vector of length 1 that points the same way, or none for a vector of zeros.
pub fn unit(a: [F64]) -> Vector? {
  claim never panics
  claim (result is none) == a.all(x => x == 0.0)

  if a.all(x => x == 0.0) { return none }

  near = near_unit(a)
  size = length(near)
  near.map(x => x / size)
}

pub fn add_scaled(edit total: [F64], a: [F64], factor: F64) {
  require total.size == a.size

  for i, x in a { total[i] += x * factor }
}

// Projects a vector on the span of an orthonormal basis.
pub fn projected(a: [F64], basis: [Vector]) -> Vector {
  var total = List.filled(a.size, 0.0)
  for each in basis { add_scaled(edit total, each, dot(a, each)) }
  total
}

// Turns two vectors in the plane that they span, so that `a` moves toward `b`.
pub fn rotate(edit a: [F64], edit b: [F64], cosine: F64, sine: F64) {
  require a.size == b.size

  for i in 0..a.size {
    (a[i], b[i]) = (cosine * a[i] + sine * b[i], cosine * b[i] - sine * a[i])
  }
}

// Returns the unit vector of each coordinate, which are the rows of the identity matrix.
pub fn standard_basis(dimension: Size) -> List<Vector> {
  List.filled_by(dimension, i => List.filled_by(dimension, j => if i == j { 1.0 } else { 0.0 }))
}

pub fn is_finite(a: [F64]) -> Bool {
  claim result == every x in a { x.is_finite() }

  a.all(x => x.is_finite())
}
