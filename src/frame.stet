// Divides a space into the directions along a flat and those across it.
//
// Each direction has to be accurate on every coordinate's own scale. If one coordinate is 1e40
// times as wide as another, even the wide one's noise dwarfs the narrow one. So a flat grows from
// its widest direction down, and a flat direction is set aside as soon as it's seen, before a
// narrower coordinate can be fitted to its noise.

import ./axis { principal_axes, reach }
import ./rounding { Rounding }
import ./vector { Vector, dot }

pub type Frame {
  // These three lists together are an orthonormal basis.
  pub readonly directions: List<Vector> = [],
  pub readonly normals: List<Vector> = [],
  pub readonly undecided: List<Vector>,

  // For each direction, the vector that it took the flat through.
  offsets: List<Vector> = [],

  // How far rounding may have moved a point, and generators that have about the same axes as that.
  rounding: Rounding,
  noise: List<Vector>,
}

pub fn Frame.new(take rounding: Rounding, take noise: List<Vector>) -> Frame {
  Frame { undecided: aligned(vector.standard_basis(rounding.dimension()), noise), rounding, noise }
}

// Finds the flat that a shape spans. `body` has the generators of its axes, and `margin` those of
// its normals.
pub fn Frame.of(body: [Vector], margin: [Vector], error: Rounding) -> Frame {
  // A fit's flat may slant through its points by as much as its margin, and a tip of its ellipsoid
  // magnifies that by up to the root of the rank. A slant mustn't become a dimension.
  slant = vector.all_scaled(margin, F64(body.size).sqrt())
  var frame = Frame(error, slant + error.moves())

  // An overflow counts as flat, so that the caller gets to refuse it.
  frame.fit(body, each => not reach(body, each) > error.along(each) + reach(slant, each))
  frame
}

// Returns a frame that has the same normals, and no directions yet.
pub fn Frame.reopened(self) -> Frame {
  Frame {
    normals: @normals,
    undecided: @directions + @undecided,
    noise: @noise,
    rounding: @rounding,
  }
}

// Makes a normal of each undecided vector that's flat.
pub fn Frame.set_aside(edit self, is_flat: fn([F64]) -> Bool) {
  for each in replace(edit @undecided, []) {
    if is_flat(each) { @normals.push(each) } else { @undecided.push(each) }
  }
}

// Adds the direction that takes the flat through `offset`.
pub fn Frame.extend_toward(edit self, offset: [F64]) {
  (direction, others) = split_toward(@undecided, offset)
  @directions.push(direction)
  @offsets.push(copy offset)
  @undecided = aligned(others, @noise)
  @correct()
}

// Fits the flat to the generators by least squares, until `is_flat` accepts all that's left. A
// vector stays undecided only if it's rejected though the generators have no width along it.
pub fn Frame.fit(edit self, generators: [Vector], is_flat: fn([F64]) -> Bool) {
  for _ in 0..@undecided.size {
    @set_aside(is_flat)
    widest = @undecided.max_by(each => reach(generators, each)) else break

    // The tip is the point of the generators' ellipsoid that's farthest along `widest`.
    shares = vector.unit(generators.map(generator => dot(generator, widest))) else break
    var tip = List.filled(widest.size, 0.0)
    for i, generator in generators { vector.add_scaled(edit tip, generator, shares[i]) }
    @extend_toward(tip)
  }
}

// With no rounding, this would change nothing. But where a turn cancels a wide coordinate, what
// rounding leaves of it can outweigh the narrow ones.
fn Frame.correct(edit self) {
  for edit each in @undecided {
    for i, offset in @offsets {
      height = dot(each, offset)
      if is_slight(height, each, @rounding) { continue }

      tangent = height / dot(@directions[i], offset)
      _ = turn(edit @directions[i], edit each, tangent)
    }
  }

  // A turn keeps the angle between two vectors, along with any error in it.
  for each in @undecided + @normals {
    for i, offset in @offsets {
      cosine = dot(@directions[i], each)
      if is_slight(cosine * dot(@directions[i], offset), each, @rounding) { continue }

      vector.add_scaled(edit @directions[i], each, -cosine)
    }
  }
}

// Returns whether an error along a direction is too small to make flat data look thick.
fn is_slight(error: F64, direction: [F64], rounding: Rounding) -> Bool {
  rounding.hides(4.0 * error.abs(), direction)
}

// Turns an orthonormal basis to the axes of the noise. If noise hides a spread along each of those,
// it explains the spread along any mix of them too. In another basis, several vectors can share one
// large coordinate's error, and so hide a mix of them in which that error cancels.
fn aligned(take basis: List<Vector>, noise: [Vector]) -> List<Vector> {
  principal_axes(noise, basis).map(each => each.direction)
}

// Turns an orthonormal basis until only one of its vectors has a component along `offset`. Returns
// that one, and the others. Unlike subtracting a projection, turning keeps them perpendicular
// however small that component is.
fn split_toward(basis: [Vector], offset: [F64]) -> (Vector, List<Vector>) {
  target = vector.near_unit(offset)
  var others = copy basis
  nearest = others.find_max_by(each => dot(each, target).abs()) else panic("the basis is empty")
  var direction = others.remove(nearest)
  if dot(direction, target) < 0.0 { direction = vector.scaled(direction, -1.0) }

  var gathered = dot(direction, target)
  for edit other in others {
    component = dot(other, target)
    if component != 0.0 {
      gathered *= turn(edit direction, edit other, component / gathered)
    }
  }

  (direction, others)
}

// Turns two vectors by the angle that has this tangent, and returns its secant.
fn turn(edit a: [F64], edit b: [F64], tangent: F64) -> F64 {
  secant = tangent.hypot(1.0)
  vector.rotate(edit a, edit b, 1.0 / secant, tangent / secant)
  secant
}
