// Finds the flat subspace that some points span.

import ./axis { principal_axes }
import ./frame { Frame }
import ./rounding { Rounding }
import ./vector { Vector, height, length }

pub data Span {
  // The indexes of points that are far apart, and span the flat. There's one more than the flat has
  // dimensions.
  corners: List<Size>,

  // Unit vectors along the flat, and across it. Together they're an orthonormal basis.
  directions: List<Vector>,
  normals: List<Vector>,

  // How far the points reach from the first corner along each of `directions`.
  widths: List<F64>,
  rounding: Rounding,
}

// Returns none if the distance between two points overflows.
pub fn Span.of(points: [Vector]) -> Span? {
  require not points.is_empty()

  (first, _) = try farthest(points, points[0], vector.standard_basis(points[0].size))
  origin = points[first]
  widths = try widths_from(origin, points)
  rounding = Rounding.of_points(origin, widths, origin.size)
  span = try grow(points, first, rounding, Frame(rounding, uneven_noise(origin, widths)))
  without_false_corners(span, points)
}

// Grows a flat through whichever point is farthest from it, until rounding explains what's left.
fn grow(points: [Vector], first: Size, rounding: Rounding, take frame: Frame) -> Span? {
  origin = points[first]
  var corners: List<Size> = [first], widths = List<F64>()
  for _ in 0..origin.size {
    frame.set_aside(each => is_flat(points, origin, rounding, each))
    if frame.undecided.is_empty() { break }

    (corner, width) = try farthest(points, origin, frame.undecided)
    frame.extend_toward(vector.difference(points[corner], origin))
    corners.push(corner)
    widths.push(width)
  }

  Span {
    corners,
    directions: frame.directions,
    normals: frame.normals,
    widths,
    rounding: copy rounding,
  }
}

// Each corner is well off the flat through the earlier ones. But if they all lean the same way,
// they magnify their rounding, and a point of the true flat can seem to be off it. The corners
// together are then no thicker than rounding, along one of their principal axes. A flat that's
// fitted to all of them at once has the true normals.
fn without_false_corners(take span: Span, points: [Vector]) -> Span? {
  (first, rounding) = (span.corners[0], copy span.rounding)
  origin = points[first]
  var all_edges = List<Vector>()
  for _ in 0..origin.size {
    edges = span.corners.map(corner => vector.difference(points[corner], origin))
    axes = principal_axes(edges, copy span.directions)
    if not axes.any(each => rounding.hides(2.0 * each.radius, each.direction)) { break }

    all_edges += edges
    var frame = Frame(rounding, rounding.moves())
    frame.fit(all_edges, each => is_flat(points, origin, rounding, each))
    if frame.normals.size < span.normals.size { break }

    // Even the same rank is worth taking, as a false corner can take a narrow coordinate's place.
    rank = span.directions.size
    span = try grow(points, first, rounding, frame.reopened())
    if span.directions.size == rank { break }
  }

  span
}

fn is_flat(points: [Vector], origin: [F64], rounding: Rounding, direction: [F64]) -> Bool {
  limit = rounding.along(direction)
  points.all(point => height(point, origin, direction).abs() <= limit)
}

// Returns how far the points reach from `origin` in each coordinate, or none if that overflows.
fn widths_from(origin: [F64], points: [Vector]) -> Vector? {
  var widths = List.filled(origin.size, 0.0)
  for point in points {
    for i, x in point { widths[i] = max(widths[i], (x - origin[i]).abs()) }
  }

  if vector.is_finite(widths) { widths } else { none }
}

// Returns the moves of the rounding that has a bearing on its axes. A width is left out if it's
// near the narrowest, and so adds about the same in every direction, or if its place covers it.
// Counting those would shift the last bits of an ordinary fit's directions. The search breaks ties
// by those bits, so callers would get other weights than they've had.
fn uneven_noise(origin: [F64], widths: [F64]) -> List<Vector> {
  narrowest = widths.filter(each => each > 0.0).min() else 0.0
  uneven = List.filled_by(widths.size, i => {
    if widths[i] / 16.0 > origin[i].abs() + narrowest { widths[i] } else { 0.0 }
  })

  Rounding.of_points(origin, uneven, origin.size).moves()
}

// Returns the index of the point that's farthest from a flat, and its distance.
fn farthest(points: [Vector], origin: [F64], normals: [Vector]) -> (Size, F64)? {
  var heights = List.filled(normals.size, 0.0), best: Size = 0, best_distance = 0.0
  for index, point in points {
    for i, normal in normals { heights[i] = height(point, origin, normal) }
    distance = length(heights)
    if not distance.is_finite() { return none }
    if distance > best_distance { (best, best_distance) = (index, distance) }
  }

  (best, best_distance)
}
