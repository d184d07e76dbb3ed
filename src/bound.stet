// Bounds how much larger an ellipsoid is than the smallest one around the same points.
//
// Give the points any weights that add up to 1, and let S be their covariance in k dimensions. Then
// every ellipsoid that holds them has at least sqrt(det(k S)) times the volume of the unit ball.
// The bound is taken from the finished ellipsoid and the caller's own points, so it doesn't rely on
// anything that the search computed.

import math
import ./axis { Axis }
import ./moments { Moments }
import ./shape { Ellipsoid }
import ./support { Support }
import ./vector { Vector }

// Returns an e for which `shape` has at most 1 + e times the smallest volume, within its flat.
pub fn excess_bound(shape: Ellipsoid, points: [Vector], support: [Support]) -> F64 {
  rank = shape.rank()
  if rank == 0 { return 0.0 }

  // In these coordinates the shape is the unit ball, so the matrix is well conditioned however thin
  // the shape is.
  total = math.exact_sum(support.map(each => each.weight))
  var moments = Moments(rank + 1)
  for each in support {
    shares =
      shape.axes.map(axis => F64(rank).sqrt() * share_of(axis, shape.center, points[each.index]))
    moments.add([1.0] + shares, each.weight / total)
  }

  root = moments.root() else return F64.infinity()
  (1.0 + rounding_allowance(rank, shape.dimension())) / min(root.determinant(), 1.0) - 1.0
}

// Returns how far along an axis a point is, in radii. A plain sum would lose a digit of a thin axis
// for each factor of ten by which another is longer.
fn share_of(axis: Axis, center: [F64], point: [F64]) -> F64 {
  scale = if axis.radius < 1e-200 { (1.0).ldexp(400) } else { 1.0 }  // Tiny products aren't exact.
  direction = vector.scaled(axis.direction, scale)
  var height = math.ExactSum.new()
  height.add_dot(point, direction)
  height.add_dot(center, vector.scaled(direction, -1.0))
  height.value() / (axis.radius * scale)
}

// This covers the rounding in the determinant, and axes that aren't exactly orthonormal.
fn rounding_allowance(rank: Size, dimension: Size) -> F64 {
  8.0 * F64(rank + 1) * F64(dimension + 1) * F64.epsilon()
}
