// Estimates of how far rounding may have moved a point.

import ./axis { principal_axes }
import ./vector { Vector }

// `errors` has a distance for each coordinate, and `floor` is one that applies in every direction.
pub type Rounding { errors: List<F64>, floor: F64 }

// Describes a shape whose coordinates are no larger than `magnitudes`, and whose width is `size`.
// Each coordinate is rounded on its own scale, so a large one, such as a timestamp, doesn't blur
// the rest. Directions are rounded too, which blurs all of them by a share of the size.
// `terms` is the length of the sums that its coordinates came from.
pub fn Rounding.new(magnitudes: [F64], size: F64, terms: Size) -> Rounding {
  share = relative_error(terms)
  Rounding {
    errors: magnitudes.map(magnitude => share * magnitude.abs()),
    floor: share * max(size, F64.smallest_normal()),
  }
}

// Returns how far rounding may have moved a point along a unit vector.
pub fn Rounding.along(self, direction: [F64]) -> F64 {
  var total = @floor
  for i, error in @errors { total += error * direction[i].abs() }
  total
}

// Returns whether rounding alone could explain a distance along a unit vector.
pub fn Rounding.hides(self, distance: F64, direction: [F64]) -> Bool {
  distance <= @along(direction)
}

// Turns an orthonormal basis to the axes of the rounding. If rounding hides a spread along each of
// those, it explains the spread along any mix of them too. In another basis, several vectors can
// share one large coordinate's error, and so hide a mix of them in which that error cancels.
pub fn Rounding.aligned(self, basis: [Vector]) -> List<Vector> {
  var moves = vector.standard_basis(@errors.size)
  for i, error in @errors { moves[i][i] = error }
  principal_axes(moves, copy basis).map(each => each.direction)
}

// This is enough for a few sums of this many terms, as when a point is rotated and then moved.
fn relative_error(terms: Size) -> F64 { 4.0 * F64(terms) * F64.epsilon() }
