// Finds the flat subspace that some points span.

import ./axis { principal_axes }
import ./rounding { Rounding }
import ./vector { Vector, dot, height, length }

pub data Span {
  // The indexes of points that are far apart, and span the flat. There's one more than the flat has
  // dimensions.
  corners: List<Size>,

  // Unit vectors along the flat, and across it. Together they're an orthonormal basis.
  directions: List<Vector>,
  normals: List<Vector>,

  // How far the points reach from the first corner along each of `directions`.
  widths: List<F64>,
  rounding: Rounding,
}

// Returns none if the distance between two points overflows.
pub fn Span.of(points: [Vector]) -> Span? {
  require not points.is_empty()

  basis = vector.standard_basis(points[0].size)
  (first, size) = try farthest(points, points[0], basis)
  rounding = Rounding(points[first], size, basis.size)
  var span = try grow(points, first, rounding, basis, [])
  for _ in 0..basis.size { span = span.flatter(points) else break }
  span
}

// Grows a flat through whichever point is farthest from it, until rounding explains what's left.
// `undecided` and the `normals` that are already known make up an orthonormal basis.
fn grow(
  points: [Vector],
  first: Size,
  rounding: Rounding,
  take undecided: List<Vector>,
  take normals: List<Vector>,
) -> Span? {
  origin = points[first]
  var corners: List<Size> = [first], directions = List<Vector>(), widths = List<F64>()
  for _ in 0..origin.size {
    var wide = List<Vector>()
    for each in undecided {
      is_flat = points.all(point => rounding.hides(height(point, origin, each).abs(), each))
      if is_flat { normals.push(each) } else { wide.push(each) }
    }

    if wide.is_empty() { break }

    (corner, width) = try farthest(points, origin, wide)
    (direction, others) = split_toward(wide, vector.difference(points[corner], origin))
    corners.push(corner)
    directions.push(direction)
    widths.push(width)
    undecided = rounding.aligned(others)
  }

  Span { corners, directions, normals, widths, rounding: copy rounding }
}

// Returns a span of lower rank, or none if there's no sign of one.
//
// Each corner is well off the flat through the earlier ones. But if they all lean the same way,
// they magnify their rounding, and a point of the true flat can seem to be off it. The corners
// together are then no thicker than rounding, along one of their principal axes.
fn Span.flatter(self, points: [Vector]) -> Span? {
  origin = points[@corners[0]]
  edges = @corners.map(corner => vector.difference(points[corner], origin))
  axes = principal_axes(edges, copy @directions)
  if not axes.any(each => @rounding.hides(2.0 * each.radius, each.direction)) { return none }

  span = try grow(points, @corners[0], @rounding, axes.map(each => each.direction), copy @normals)
  if span.normals.size > @normals.size { span } else { none }
}

// Returns the index of the point that's farthest from a flat, and its distance.
fn farthest(points: [Vector], origin: [F64], normals: [Vector]) -> (Size, F64)? {
  var heights = List.filled(normals.size, 0.0), best: Size = 0, best_distance = 0.0
  for index, point in points {
    for i, normal in normals { heights[i] = height(point, origin, normal) }
    distance = length(heights)
    if not distance.is_finite() { return none }
    if distance > best_distance { (best, best_distance) = (index, distance) }
  }

  (best, best_distance)
}

// Turns an orthonormal basis until only one of its vectors has a component along `offset`. Returns
// that one, and the others. Unlike subtracting a projection, turning keeps them perpendicular
// however small that component is.
fn split_toward(basis: [Vector], offset: [F64]) -> (Vector, List<Vector>) {
  target = vector.near_unit(offset)
  var others = copy basis
  nearest = others.find_max_by(each => dot(each, target).abs()) else panic("the basis is empty")
  var direction = others.remove(nearest)
  if dot(direction, target) < 0.0 { direction = vector.scaled(direction, -1.0) }

  var gathered = dot(direction, target)
  for edit other in others {
    component = dot(other, target)
    if component == 0.0 { continue }

    tangent = component / gathered
    secant = tangent.hypot(1.0)
    vector.rotate(edit direction, edit other, 1.0 / secant, tangent / secant)
    gathered *= secant
  }

  (direction, others)
}
