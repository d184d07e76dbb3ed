// Why a call was refused. An index is that of a point, a matrix's row or a direction.
pub type Problem =
  | no_points
  | wrong_dimension(Size)
  | not_finite(Size)
  | invalid_excess
  | invalid_shift
  | zero_direction(Size)
  | not_perpendicular(Size)
  | overflow
  | different_dimensions
  | invalid_displacement

pub Problem is Shown {
  fn text(self) -> Text {
    match self {
      :no_points => "there are no points to enclose"
      :wrong_dimension(index) => "the vector at index {index} has the wrong number of coordinates"
      :not_finite(index) => "the vector at index {index} has a NaN or an infinity"
      :invalid_excess => "the allowed excess is negative or a NaN"
      :invalid_shift => "the shift needs one finite number for each row of the matrix"
      :zero_direction(index) => "the direction at index {index} is zero"
      :not_perpendicular(index) => "the direction at index {index} is oblique to an earlier one"
      :overflow => "a distance is too large for an F64"
      :different_dimensions => "the two shapes have different numbers of coordinates"
      :invalid_displacement => "the displacement needs one finite number for each coordinate"
    }
  }
}

pub spec fn are_valid(vectors: [List<F64>], dimension: Int) -> Bool {
  every each in vectors {
    each.size == dimension and every x in each { x.is_finite() }
  }
}

// Fails at the first vector that isn't finite, or isn't of this dimension.
pub fn check_vectors(vectors: [List<F64>], dimension: Size) fails Problem {
  claim succeeds == are_valid(vectors, dimension)
  claim if fails :wrong_dimension(at) { at < vectors.size and vectors[at].size != dimension }
  claim if fails :not_finite(at) {
    at < vectors.size and vectors[at].any(x => not x.is_finite())
  }

  for index, each in vectors {
    if each.size != dimension { fail :wrong_dimension(index) }
    if not each.all(x => x.is_finite()) { fail :not_finite(index) }
  }
}

pub fn check_displacement(displacement: [F64], dimension: Size) fails Problem {
  claim succeeds == are_valid([displacement], dimension)
  claim succeeds or fails :invalid_displacement

  if displacement.size != dimension or not displacement.all(x => x.is_finite()) {
    fail :invalid_displacement
  }
}
