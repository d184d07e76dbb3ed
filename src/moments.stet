// The second moments of weighted vectors, which are the matrix M = sum of weight * q * q^T.
//
// If each q is a point with a 1 put before it, and the weights add up to 1, then M has the same
// determinant as the points' covariance.

import ./vector { Vector, dot }

// M is kept as its Cholesky factor, which is the lower triangular L for which L * L^T = M. Row i
// stops at the diagonal. M itself would lose to rounding any axis under 1e-8 of the longest.
pub type Moments { rows: List<Vector> }

// An L that has no 0 on its diagonal.
pub type Root { rows: List<Vector> }

pub fn Moments.new(size: Size) -> Moments {
  Moments { rows: List.filled_by(size, i => List.filled(i + 1, 0.0)) }
}

// Turns the weighted vector into each column of L in order, until nothing is left of it.
pub fn Moments.add(edit self, q: [F64], weight: F64) {
  var rest = vector.scaled(q, weight.sqrt())
  for j in 0..rest.size {
    if rest[j] == 0.0 { continue }

    diagonal = @rows[j][j].hypot(rest[j])
    (cosine, sine) = (@rows[j][j] / diagonal, rest[j] / diagonal)
    @rows[j][j] = diagonal
    for i in j + 1..rest.size {
      (kept, added) = (@rows[i][j], rest[i])
      (@rows[i][j], rest[i]) = (cosine * kept + sine * added, cosine * added - sine * kept)
    }
  }
}

// Returns none if the vectors that were added don't span their space.
pub fn Moments.root(self) -> Root? {
  for i, row in @rows {
    if not row[i] > 0.0 { return none }
  }

  Root { rows: @rows }
}

// Returns the determinant of L, which is the square root of M's.
pub fn Root.determinant(self) -> F64 {
  var product = 1.0
  for i, row in @rows { product *= row[i] }
  product
}

// Changes a vector to the coordinates in which M is the identity, by solving L * x = q.
pub fn Root.whiten(self, edit q: [F64]) {
  for i, row in @rows { q[i] = (q[i] - dot(row[..i], q[..i])) / row[i] }
}
