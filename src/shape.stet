// An ellipsoid, which may have fewer dimensions than the space that it's in.

part common_flat, contact, image, move, nearest, rescale, sweep

import math { tau }
import ./axis { Axis, principal_axes, reach, squared_gauge }
import ./equations { Equations }
import ./frame { Frame }
import ./padding
import ./pair { Pair, Plane }
import ./problem { Problem }
import ./rounding { Rounding }
import ./span { Span }
import ./split { Split }
import ./support { Support }
import ./vector { Vector }

pub type Ellipsoid {
  pub readonly center: List<F64>,

  // The semi-axes, longest first. A flat ellipsoid has fewer of them than its center has
  // coordinates.
  pub readonly axes: List<Axis>,

  // The directions in which it's flat. Their radii say how far `contains` lets a point stray from
  // the flat, to allow for rounding.
  pub readonly normals: List<Axis>,
}
  claim vector.is_finite(@center) and are_finite(@axes) and are_finite(@normals)

// Returns the number of coordinates that a point has.
pub fn Ellipsoid.dimension(self) -> Size { @center.size }

// Returns the ellipsoid's own dimension: 0 for a point, 1 for a segment, 2 for an ellipse and so
// on.
pub fn Ellipsoid.rank(self) -> Size { @axes.size }

// Returns whether the point is inside or on the boundary. One with a NaN or an infinity never is.
pub fn Ellipsoid.contains(self, point: [F64]) -> Bool {
  require point.size == @center.size

  squared_gauge(@axes, @center, point) <= 1.0 and squared_gauge(@normals, @center, point) <= 1.0
}

// Returns the volume in the whole space, which is an area in the plane. It's 0 if the shape is
// flat.
pub fn Ellipsoid.volume(self) -> F64 {
  if @normals.is_empty() { @volume_in_flat() } else { 0.0 }
}

// Returns the volume in the ellipsoid's own dimension, such as the area of an ellipse in space or
// the length of a segment. A point counts as 1.
pub fn Ellipsoid.volume_in_flat(self) -> F64 {
  // The exponent is kept apart, so that long axes can't overflow before the short ones are counted.
  var fraction = unit_ball_volume(@rank()), exponent = 0
  for each in @axes {
    (radius_fraction, radius_exponent) = each.radius.frexp()
    fraction *= radius_fraction
    exponent += radius_exponent
  }

  fraction.ldexp(exponent)
}

fn unit_ball_volume(dimension: Size) -> F64 {
  var volume = if dimension % 2 == 0 { 1.0 } else { 2.0 }
  for n in (2 + dimension % 2)..=dimension by 2 { volume *= tau / F64(n) }
  volume
}

// Returns how far the axes and normals together reach from the center in each coordinate.
fn Ellipsoid.widths(self) -> Vector { axis.widths(@axes + @normals, @dimension()) }

// Returns the duals of the axes and then of the normals. They lead to the points that `contains`
// accepts, so a pair's shares are of these.
fn Ellipsoid.duals(self) -> List<Axis> { axis.duals(@axes + @normals) }

// All that a shape's `contains` accepts: its duals, and how far a point may go beyond each.
internal data Outline { duals: List<Axis>, leeway: List<Axis> }

internal fn Ellipsoid.outline(self) -> Outline {
  all = @axes + @normals
  duals = axis.duals(all)
  Outline { leeway: axis.leeway(all, duals), duals }
}

// Returns the ellipsoid that has the weighted mean and covariance of the supporting points, scaled
// until it holds all of `points`. The supporting points have to span the flat.
pub fn around(points: [Vector], span: Span, support: [Support]) -> Ellipsoid fails Problem {
  claim if succeeds {
    every point in points { result.contains(point) }
  }

  center = weighted_mean(points, support)
  generators = support.map(each => {
    offset = vector.difference(points[each.index], center)
    vector.scaled(offset, (F64(span.directions.size) * each.weight).sqrt())
  })

  axes = principal_axes(generators, span.directions)
  normals = span.normals.map(direction => {
    var stray = 0.0
    for point in points {
      stray = max(stray, vector.height(point, center, direction).abs())
    }

    Axis {
      direction,
      radius: F64(span.normals.size).sqrt() * (stray + span.rounding.along(direction)),
    }
  })

  shape =
    assemble(center, grown_to_hold(axes, center, points), grown_to_hold(normals, center, points))
  if not points.all(point => shape.contains(point)) { panic("a point is outside its ellipsoid") }
  shape
}

// Offsets are averaged, so that a coordinate that all the points share comes out exactly.
fn weighted_mean(points: [Vector], support: [Support]) -> Vector {
  origin = points[support[0].index]
  var mean = List.filled(origin.size, 0.0)
  for each in support {
    vector.add_scaled(edit mean, vector.difference(points[each.index], origin), each.weight)
  }

  vector.add_scaled(edit mean, origin, 1.0)
  mean
}

fn grown_to_hold(axes: [Axis], center: [F64], points: [Vector]) -> List<Axis> {
  var worst = 1.0
  for point in points { worst = max(worst, squared_gauge(axes, center, point)) }
  padding.stretched(axes, worst.sqrt())
}

fn assemble(take center: Vector, take axes: List<Axis>, take normals: List<Axis>) -> Ellipsoid
    fails Problem {
  axes.sort_by(each => -each.radius)
  if not (vector.is_finite(center) and are_finite(axes) and are_finite(normals)) { fail :overflow }
  Ellipsoid { center, axes, normals }
}

fn are_finite(axes: [Axis]) -> Bool {
  claim result == every each in axes {
    each.radius.is_finite() and every x in each.direction { x.is_finite() }
  }

  axes.all(each => each.radius.is_finite() and vector.is_finite(each.direction))
}
