// The axes of an ellipsoid, and how to find them.
//
// Any vectors g1, g2, … generate an ellipsoid: the sums t1 g1 + t2 g2 + … for which t is in the
// unit ball. They needn't be perpendicular or independent, so a linear map just maps each
// generator.

import ./vector { Vector, dot, length }

// A unit vector, and how far the ellipsoid reaches from its center along it.
pub data Axis { direction: List<F64>, radius: F64 }

// Jacobi's method needs about ten rounds. The limit only ends one that's chasing rounding errors.
const max_rounds = 60

// Each pass of it gains about 16 digits in a short axis's direction, and it sees at most 140.
const max_passes = 10

// Returns the square of the factor by which the axes must grow to just reach the point. Any part of
// its offset that's perpendicular to all of them is ignored.
pub fn squared_gauge(axes: [Axis], center: [F64], point: [F64]) -> F64 {
  var total = 0.0
  for axis in axes {
    share = vector.height(point, center, axis.direction) / axis.radius
    total += share * share
  }

  total
}

// Returns the point that's `shares[i]` radii from the center along each axis.
pub fn point_at(center: [F64], axes: [Axis], shares: [F64]) -> Vector {
  var point = List.filled(center.size, 0.0)
  for i, each in axes {
    vector.add_scaled(edit point, each.direction, shares[i] * each.radius)
  }

  vector.add_scaled(edit point, center, 1.0)
  point
}

pub fn directions(axes: [Axis]) -> List<Vector> { axes.map(each => each.direction) }

fn Axis.generator(self) -> Vector { vector.scaled(@direction, @radius) }

pub fn generators(axes: [Axis]) -> List<Vector> { axes.map(each => each.generator()) }

// Returns the generators of the axes' image under a matrix, which is a list of rows.
pub fn mapped_generators(axes: [Axis], matrix: [Vector]) -> List<Vector> {
  axes.map(each => {
    generator = each.generator()
    matrix.map(row => dot(row, generator))
  })
}

// Returns how far the generators' ellipsoid reaches from its center along a unit vector.
pub fn reach(generators: [Vector], direction: [F64]) -> F64 {
  length(generators.map(generator => dot(generator, direction)))
}

// Returns how far the axes' ellipsoid reaches from its center in each coordinate.
pub fn widths(axes: [Axis], dimension: Size) -> Vector {
  List.filled_by(dimension, i => length(axes.map(each => each.radius * each.direction[i])))
}

// Takes all of a shape's axes and normals, and turns each until a move along it has no height along
// the others. Rounding leaves them so nearly perpendicular that this seldom matters, but a slant of
// 1e-30 can take a point across a flat, if another normal is far thicker.
pub fn duals(axes: [Axis]) -> List<Axis> {
  var duals = copy axes
  for j, edit dual in duals {
    // The second pass mends what the first one's own turns upset.
    for _ in 0..2 {
      for i, other in axes {
        if i == j { continue }

        slant = dot(dual.direction, other.direction)
        vector.add_scaled(edit dual.direction, other.direction, -slant)
      }
    }
  }

  duals
}

// Takes all of a shape's axes and normals, and as `guides` either those or their duals. Returns how
// much further along each guide a point may be than `squared_gauge` finds it to be. Its sums are
// rounded, and a move along one guide has some height along the other axes.
pub fn leeway(axes: [Axis], guides: [Axis]) -> List<Axis> {
  errors = vector.scaled(widths(axes, axes.size), F64(axes.size + 2) * F64.epsilon())
  List.filled_by(axes.size, i => {
    direction = axes[i].direction
    var radius = dot(direction.map(x => x.abs()), errors)
    for j, guide in guides {
      radius += (dot(direction, guide.direction) - F64(Int(i == j))).abs() * guide.radius
    }

    Axis { direction: guides[i].direction, radius }
  })
}

// Returns the axes of the generators' ellipsoid, as projected on the span of an orthonormal basis.
// There's one for each vector of the basis, in no particular order, and a radius may be 0.
//
// This is the one-sided Jacobi method. It never forms the covariance matrix, in which an axis under
// 1e-8 of the longest would be lost to rounding.
pub fn principal_axes(generators: [Vector], take basis: List<Vector>) -> List<Axis> {
  // Each row has the generators' components along one direction, scaled so that they can be
  // squared. The scale comes from the rows, since a generator may be far longer than its
  // projection.
  components = basis.map(direction => generators.map(generator => dot(generator, direction)))
  scale = vector.longest(components)
  if scale > 0.0 {
    var rows = components.map(row => row.map(x => x / scale))

    // A row is only noise once it has lost all of its own digits, or its square would underflow.
    floors = rows.map(row => max(1e-40 * dot(row, row), 1e-280))
    for _ in 0..max_rounds {
      if not turn_each_pair(edit rows, floors, edit basis) { break }
    }
  }

  basis.map(direction => Axis { direction, radius: reach(generators, direction) })
}

// This is `principal_axes` for radii that may be any number of digits apart, in a basis that mixes
// the long axes with the short ones. The axes stay perpendicular to the directions in `fixed`.
pub fn graded_axes(generators: [Vector], basis: [Vector], fixed: [Vector]) -> List<Axis> {
  claim result.size == basis.size

  var axes = untangled(generators, basis), level = F64.infinity()
  for start in 0..axes.size {
    // Axes that are far shorter than those before them are found again, on their own scale.
    if axes[start].radius >= 1e-10 * level { continue }

    // Turning a short axis away from a long one cancels digits, which the next pass restores.
    for _ in 0..max_passes {
      found = principal_axes(generators, directions(axes[start..])).sorted_by(each => -each.radius)
      is_settled = every i in 0..found.size { not found[i].radius < axes[start + i].radius / 2.0 }
      for i, each in found { axes[start + i] = each }
      if is_settled { break }
    }

    level = axes[start].radius
  }

  straightened(directions(axes), fixed)
    .map(direction => { Axis { direction, radius: reach(generators, direction) } })
}

// Turns each vector away from the longer ones, from the longest down. What rounding leaves of a
// long one can outweigh a short one, and two short ones would then be mixed for the sake of noise.
fn untangled(generators: [Vector], basis: [Vector]) -> List<Axis> {
  var axes = basis.map(direction => Axis { direction, radius: reach(generators, direction) })
  for i in 0..axes.size {
    axes[i..].sort_by(each => -each.radius)
    for j in i + 1..axes.size {
      for _ in 0..max_passes {
        before = axes[j].radius
        (axes[i], axes[j]) = separated(generators, axes[i], axes[j])
        if not axes[j].radius < before / 2.0 { break }
      }
    }
  }

  axes
}

// Turns two axes in their plane, until they're the principal ones there.
fn separated(generators: [Vector], long: Axis, short: Axis) -> (Axis, Axis) {
  if not short.radius < 1e-100 * long.radius {
    found = principal_axes(generators, directions([long, short]))
    return (found[0], found[1])
  }

  // Jacobi's method squares the ratio of the radii, which could underflow. This turn is so slight
  // that its cosine is 1.
  shared =
    generators.sum(each => dot(each, long.direction) / long.radius * dot(each, short.direction))
  var a = copy long.direction, b = copy short.direction
  vector.rotate(edit a, edit b, 1.0, shared / long.radius)
  (Axis { ..long, direction: a }, Axis { direction: b, radius: reach(generators, b) })
}

// Makes each direction perpendicular to those after it, and to `fixed`. A turn keeps any error in
// their angles, and a long axis that leaned by that much would reach far along a short one.
fn straightened(take basis: List<Vector>, fixed: [Vector]) -> List<Vector> {
  var done = copy fixed
  for edit each in reverse basis {
    for _ in 0..max_passes {
      for other in done { vector.add_scaled(edit each, other, -dot(each, other)) }
    }

    done.push(each)
  }

  basis
}

// Makes each pair of rows perpendicular in turn, and turns the basis with them. Returns whether any
// pair needed it. A row is left alone once its squared length is under its floor.
fn turn_each_pair(edit rows: [Vector], floors: [F64], edit basis: [Vector]) -> Bool {
  var has_turned = false
  for j in 0..rows.size {
    for i in 0..j {
      (cosine, sine) = separating_turn(rows[i], rows[j], floors[i], floors[j]) else continue
      rows.edit_two(i, j, (a, b) => vector.rotate(edit a, edit b, cosine, sine))
      basis.edit_two(i, j, (a, b) => vector.rotate(edit a, edit b, cosine, sine))
      has_turned = true
    }
  }

  has_turned
}

// Returns the cosine and sine of the smallest turn that makes two rows perpendicular, or none if
// they already are, as far as rounding can tell.
fn separating_turn(a: [F64], b: [F64], a_floor: F64, b_floor: F64) -> (F64, F64)? {
  (aa, ab, bb) = (dot(a, a), dot(a, b), dot(b, b))
  has_vanished = aa < a_floor or bb < b_floor
  if has_vanished or ab.abs() <= 2.0 * F64.epsilon() * aa.sqrt() * bb.sqrt() { return none }

  cotangent = (aa - bb) / (2.0 * ab)  // This is of twice the angle.
  tangent = (1.0 / (cotangent.abs() + cotangent.hypot(1.0))).copysign(cotangent)
  cosine = 1.0 / tangent.hypot(1.0)
  (cosine, cosine * tangent)
}
