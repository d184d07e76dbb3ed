// Estimates of how far rounding may have moved a point.

import ./vector { Vector }

// A coordinate's rounding never counts as less than the widest one's over this. That keeps the
// squares in `principal_axes` from vanishing.
const max_width_ratio = 1e100

// `errors` has a distance for each coordinate, and `floor` is one that applies in every direction.
pub type Rounding { errors: List<F64>, floor: F64 }

// The rounding of points that reach `widths` from `place`. Each coordinate is rounded on its own
// scale, so a large or wide one doesn't blur the rest. That takes directions that are as accurate
// as a Frame's. `terms` is the length of the sums that its coordinates came from.
pub fn Rounding.of_points(place: [F64], widths: [F64], terms: Size) -> Rounding {
  share = relative_error(terms)
  Rounding {
    errors: List.filled_by(place.size, i => share * place[i].abs() + share * widths[i]),
    floor: share * max((widths.max() else 0.0) / max_width_ratio, F64.smallest_normal()),
  }
}

// The rounding of just such points' offsets from their center, wherever that is.
pub fn Rounding.of_offsets(widths: [F64], terms: Size) -> Rounding {
  Rounding.of_points(widths.map(_ => 0.0), widths, terms)
}

// The rounding of an image under a map that mixes coordinates. They're no larger than `magnitudes`,
// and its width is `size`. Its directions may be off by a rounding error either way, which blurs
// every coordinate by a share of the size.
pub fn Rounding.of_mixed_image(magnitudes: [F64], size: F64, terms: Size) -> Rounding {
  share = relative_error(terms)
  Rounding {
    errors: magnitudes.map(magnitude => share * magnitude.abs()),
    floor: share * max(size, F64.smallest_normal()),
  }
}

// The rounding of a sum, such as a dot product, that has a term of this size for each coordinate.
pub fn Rounding.of_sum(magnitudes: [F64]) -> Rounding {
  share = relative_error(magnitudes.size)
  Rounding {
    errors: magnitudes.map(magnitude => share * magnitude.abs()),
    floor: share * F64.smallest_normal(),
  }
}

// Adds a distance to each coordinate's error.
pub fn Rounding.plus(self, distances: [F64]) -> Rounding {
  Rounding { errors: List.filled_by(@errors.size, i => @errors[i] + distances[i]), floor: @floor }
}

pub fn Rounding.dimension(self) -> Size { @errors.size }

// Returns how far rounding may have moved a point along a unit vector.
pub fn Rounding.along(self, direction: [F64]) -> F64 {
  var total = @floor
  for i, error in @errors { total += error * direction[i].abs() }
  total
}

// Returns whether rounding alone could explain a distance along a unit vector.
pub fn Rounding.hides(self, distance: F64, direction: [F64]) -> Bool {
  distance <= @along(direction)
}

// Returns the longest move that rounding can make in each coordinate.
pub fn Rounding.moves(self) -> List<Vector> {
  var moves = vector.standard_basis(@errors.size)
  for i, error in @errors { moves[i][i] = @floor + error }
  moves
}

// This is enough for a few sums of this many terms, as when a point is rotated and then moved.
fn relative_error(terms: Size) -> F64 { 4.0 * F64(terms) * F64.epsilon() }
