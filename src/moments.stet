// The second moments of weighted vectors, which are the matrix M = sum of weight * q * q^T.
//
// If each q is a point with a 1 put before it, and the weights add up to 1, then M has the same
// determinant as the points' covariance.

import ./vector { Vector, dot }

// The matrix is symmetric, so row i stops at the diagonal.
pub type Moments { rows: List<Vector> }

// The Cholesky factor, which is the lower triangular L for which L * L^T = M.
pub type Root { rows: List<Vector> }

pub fn Moments.new(size: Size) -> Moments {
  Moments { rows: List.filled_by(size, i => List.filled(i + 1, 0.0)) }
}

pub fn Moments.add(edit self, q: [F64], weight: F64) {
  for i, x in q { vector.add_scaled(edit @rows[i], q[..i + 1], weight * x) }
}

// Returns none if the vectors that were added don't span their space.
pub fn Moments.root(self) -> Root? {
  var rows = copy @rows
  for i in 0..rows.size {
    for j in 0..i {
      rows[i][j] = (rows[i][j] - dot(rows[i][..j], rows[j][..j])) / rows[j][j]
    }

    square = rows[i][i] - dot(rows[i][..i], rows[i][..i])
    if not square > 0.0 { return none }
    rows[i][i] = square.sqrt()
  }

  Root { rows }
}

// Returns the determinant of L, which is the square root of M's.
pub fn Root.determinant(self) -> F64 {
  var product = 1.0
  for i, row in @rows { product *= row[i] }
  product
}

// Changes a vector to the coordinates in which M is the identity, by solving L * x = q.
pub fn Root.whiten(self, edit q: [F64]) {
  for i, row in @rows { q[i] = (q[i] - dot(row[..i], q[..i])) / row[i] }
}
