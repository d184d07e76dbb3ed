// Affine images and projections. Each is padded for rounding, so that it holds the image that a
// caller computes for any point that the original holds. rescale.stet has those that keep each
// coordinate on its own scale.

part of shape

// This lets in directions that were computed with F32s.
const max_cosine_of_right_angle = 1e-6

// Returns the image under x => matrix * x + shift. The matrix is a list of rows, one for each
// coordinate of the image. It needn't be square or invertible.
pub fn Ellipsoid.transform(self, matrix: [List<F64>], shift: [F64]) -> Ellipsoid fails Problem {
  spec is_well_formed =
    problem.are_valid(matrix, @center.size) and problem.are_valid([shift], matrix.size)

  claim is_well_formed == (succeeds or fails :overflow)
  claim if succeeds { result.dimension() == matrix.size }

  problem.check_vectors(matrix, @dimension())
  if shift.size != matrix.size or not vector.is_finite(shift) { fail :invalid_shift }
  @image(matrix, shift)
}

fn Ellipsoid.image(self, matrix: [Vector], shift: [F64]) -> Ellipsoid fails Problem {
  if only_rescales(matrix) { return @rescaled(matrix).moved(shift) }

  center = List.filled_by(matrix.size, i => vector.dot(matrix[i], @center) + shift[i])
  body = axis.mapped_generators(@axes, matrix)
  margin = axis.mapped_generators(@normals, matrix)
  error = Rounding.of_mixed_image(
    @image_magnitudes(matrix, shift),
    vector.longest(body + margin),
    @dimension() + matrix.size,
  )

  found = principal_axes(body, vector.standard_basis(matrix.size))
  axes = found.filter(each => not error.hides(each.radius, each.direction))
  collapsed = found.filter(each => error.hides(each.radius, each.direction))
  normals = principal_axes(margin, collapsed.map(each => each.direction))

  // The map can tip the margin into the new flat, and leave a sliver of the body outside it.
  assemble(
    center,
    padding.along_axes(axes, direction => error.along(direction) + reach(margin, direction)),
    padding.along_axes(normals, direction => error.along(direction) + reach(body, direction)),
  )
}

// Returns the shadow on the subspace that some perpendicular directions span. It has a coordinate
// for each direction, which is the distance along it, so their lengths don't matter.
pub fn Ellipsoid.project(self, directions: [List<F64>]) -> Ellipsoid fails Problem {
  spec is_well_formed =
    problem.are_valid(directions, @center.size) and are_perpendicular(directions, directions.size)

  claim is_well_formed == (succeeds or fails :overflow)
  claim if succeeds { result.center.size == directions.size }

  problem.check_vectors(directions, @dimension())
  var units = List<Vector>()
  for index, direction in directions {
    invariant units.size == index and are_perpendicular(directions, index)
    invariant every i in 0..index { identical(vector.unit(directions[i]), some(units[i])) }

    unit = vector.unit(direction) else fail :zero_direction(index)

    // Oblique coordinates would distort the shadow's axes and volume.
    if units.any(earlier => vector.dot(earlier, unit).abs() > max_cosine_of_right_angle) {
      fail :not_perpendicular(index)
    }

    units.push(unit)
  }

  @image(units, List.filled(units.size, 0.0))
}

// None of the first `count` directions is zero, and no two are further from a right angle than
// README.md allows.
spec fn are_perpendicular(directions: [List<F64>], count: Int) -> Bool {
  every i in 0..count {
    vector.unit(directions[i]) is some(later) and every j in 0..i {
      vector.unit(directions[j]) is some(earlier) and not vector.dot(earlier, later).abs() > 1e-6
    }
  }
}

// Returns the lowest and highest distance from zero that the ellipsoid reaches along a direction.
pub fn Ellipsoid.extent(self, direction: [F64]) -> (F64, F64) fails Problem {
  spec is_well_formed =
    problem.are_valid([direction], @center.size) and vector.unit(direction) is not none

  claim is_well_formed == (succeeds or fails :overflow)
  claim if succeeds { result.0.is_finite() and result.1.is_finite() }

  shadow = @project([copy direction])
  radius = shadow.longest_radius()
  (low, high) = (shadow.center[0] - radius, shadow.center[0] + radius)
  if not (low.is_finite() and high.is_finite()) { fail :overflow }
  (low, high)
}

fn Ellipsoid.longest_radius(self) -> F64 {
  (@axes + @normals).map(each => each.radius).max() else 0.0
}

// Bounds the terms that are summed for each coordinate of a point's image.
fn Ellipsoid.image_magnitudes(self, matrix: [Vector], shift: [F64]) -> Vector {
  radius = max(@longest_radius(), F64.smallest_normal())  // Rounding gets no finer below this.
  magnitudes = @center.map(x => x.abs() + radius)
  List.filled_by(
    matrix.size,
    i => vector.dot(matrix[i].map(x => x.abs()), magnitudes) + shift[i].abs(),
  )
}
