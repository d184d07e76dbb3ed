// The tests' own geometry. It shares no code with the package, so that one slip can't change both.

import ellipsoid { Axis, Ellipsoid }
import math

// Returns a + factor * b.
pub fn plus(a: [F64], b: [F64], factor: F64 = 1.0) -> List<F64> {
  List.filled_by(a.size, i => a[i] + factor * b[i])
}

pub fn minus(a: [F64], b: [F64]) -> List<F64> { List.filled_by(a.size, i => a[i] - b[i]) }

pub fn length(a: [F64]) -> F64 {
  var total = 0.0
  for x in a { total = total.hypot(x) }
  total
}

pub fn unit(point: [F64]) -> List<F64> {
  size = math.dot(point, point).sqrt()
  point.map(x => x / size)
}

pub fn is_near(a: [F64], b: [F64], tolerance: F64) -> Bool {
  minus(a, b).all(x => x.abs() <= tolerance)
}

// Returns whether a number is right to within this share of its size.
pub fn is_about(found: F64, expected: F64, share: F64) -> Bool {
  found.is_near(expected, share * expected.abs())
}

pub fn has_radii(shape: Ellipsoid, radii: [F64], share: F64) -> Bool {
  shape.rank() == radii.size
    and every i in 0..radii.size { is_about(shape.axes[i].radius, radii[i], share) }
}

// Returns the point that's `scale * shares[i]` radii from the center along each axis.
pub fn point_at(center: [F64], axes: [Axis], shares: [F64], scale: F64) -> List<F64> {
  var offset = center.map(_ => 0.0)
  for i, axis in axes {
    for j, x in axis.direction { offset[j] += shares[i] * axis.radius * x }
  }

  List.filled_by(center.size, j => center[j] + scale * offset[j])
}

// Returns how far some axes reach from their center in each coordinate.
pub fn widths(axes: [Axis], dimension: Size) -> List<F64> {
  List.filled_by(dimension, i => length(axes.map(axis => axis.radius * axis.direction[i])))
}

// Takes a distance in each coordinate, and returns the largest share of a radius that they come to.
pub fn worst_share(axes: [Axis], distances: [F64]) -> F64 {
  axes.map(axis => math.dot(axis.direction.map(x => x.abs()), distances) / axis.radius).max()
    else 0.0
}

pub fn longest_radius(shape: Ellipsoid) -> F64 {
  (shape.axes + shape.normals).map(axis => axis.radius).max() else 0.0
}
