// Pads an ellipsoid, so that it still holds its points once rounding has moved them.
//
// The moves lie in ellipsoids of their own, so the points lie in a sum of ellipsoids. Give the
// terms of that sum any weights that add up to 1, and divide each term's generators by the root of
// its weight. All of those together then generate an ellipsoid that holds the sum.
//
// For a shape and its errors, take the weights 1 / (1 + t) and t / (1 + t), for any t > 0. The
// shape grows by sqrt(1 + t), and the errors are magnified by sqrt(1 + 1 / t). So a small t spares
// the long axes at the cost of the thin ones, and each kind of padding differs mainly in its choice
// of t.

import ./axis { Axis, principal_axes, reach }
import ./rounding { Rounding }
import ./vector { Vector, all_scaled }

// A thin band may widen by this many times the error across it. Keeping to that costs the ranges at
// most 3%, and a lower number would cost them more.
const max_band_errors = 4.0

// Returns the generators of one term of a sum, whose weight is 1 / `one_in`.
pub fn weighted(generators: [Vector], one_in: Size) -> List<Vector> {
  all_scaled(generators, F64(one_in).sqrt())
}

// Returns the generators of the ellipsoid through the corners of a box, which is the sum of its
// half-sides.
pub fn around_box(sides: [Vector]) -> List<Vector> { weighted(sides, one_in: sides.size) }

// Returns the generators of an ellipsoid that holds the sum of a shape and its errors, times
// `scale`.
pub fn around_sum(
  generators: [Vector],
  errors: [Vector],
  t: F64,
  scale: F64 = 1.0,
) -> List<Vector> {
  all_scaled(generators, scale * (1.0 + t).sqrt())
    + all_scaled(errors, scale * (1.0 + 1.0 / t).sqrt())
}

// Lengthens the axes to hold each of their points after it's moved by up to `error` along each
// axis. This is `around_sum` for errors that have the shape's own axes, so no axis turns.
pub fn along_axes(axes: [Axis], error: fn([F64]) -> F64) -> List<Axis> {
  // The moves fill a box, and these are the radii of the ellipsoid through its corners.
  pads = axes.map(each => F64(axes.size).sqrt() * error(each.direction))
  t = t_for_ranges(axes, pads, 0.0) else return []
  List.filled_by(axes.size, i => {
    Axis { ..axes[i], radius: (1.0 + t).sqrt() * axes[i].radius.hypot(pads[i] / t.sqrt()) }
  })
}

// Returns axes that hold each point of the generators' ellipsoid after it's moved within that of
// the errors, as projected on the span of `basis`. Unlike `along_axes`, it adds the errors before
// it chooses the axes, so widening a thin axis doesn't widen a narrow coordinate that slopes with
// it. The long axes may grow by the share `allowed` for a thin one's sake.
pub fn with_new_axes(
  generators: [Vector],
  errors: [Vector],
  basis: [Vector],
  allowed: F64,
) -> List<Axis> {
  axes = principal_axes(generators, copy basis)
  pads = axes.map(each => reach(errors, each.direction))
  for_ranges = t_for_ranges(axes, pads, allowed) else return []
  t = max(for_ranges, t_for_bands(axes, pads))

  // An error can be far longer than its projection, and mustn't overflow when it's magnified.
  scale = if vector.longest(errors) > 1e290 { (1.0).ldexp(-64) } else { 1.0 }
  sum = around_sum(generators, errors, t, scale)
  axis.graded_axes(sum, basis, []).map(each => Axis { ..each, radius: each.radius / scale })
}

// Chooses t, unless there are no axes. `pads` has the errors' reach along each axis.
//
// The highest ratio is about the best t for the volume. The square root keeps a thin axis from
// lengthening the others by more than sqrt(widest * longest), or by the share `allowed`.
fn t_for_ranges(axes: [Axis], pads: [F64], allowed: F64) -> F64? {
  highest = try List.filled_by(axes.size, i => pads[i] / axes[i].radius).max()
  (widest, longest) = (try pads.max(), try axes.map(each => each.radius).max())
  min(min(highest, max((widest / longest).sqrt(), allowed)), 1.0)
}

// Returns the least t that keeps every band within `max_band_errors` of its width.
fn t_for_bands(axes: [Axis], pads: [F64]) -> F64 {
  // No band's error is more than this share of its width, and units don't change the share.
  share = vector.length(List.filled_by(axes.size, i => pads[i] / axes[i].radius))
  1.0 / (max_band_errors * (max_band_errors + 2.0 / share))
}

// Lengthens all the axes by this factor, and by enough more that `contains` accepts their tips.
pub fn stretched(axes: [Axis], factor: F64) -> List<Axis> {
  // The slack outweighs the rounding in `contains`, and `nextafter` that of a subnormal radius.
  with_slack = factor * (1.0 + F64(axes.size + 4) * F64.epsilon())
  axes.map(each => Axis { ..each, radius: (each.radius * with_slack).nextafter(F64.infinity()) })
}

// Shortens each axis by its rounding, doubled this many times, until nothing is left of it. This is
// for finding a point that's still inside once it's rounded.
pub fn inset(axes: [Axis], error: Rounding, doublings: Int) -> List<Axis> {
  axes.map(each => Axis {
    ..each,
    radius: max(each.radius - error.along(each.direction).ldexp(doublings), 0.0),
  })
}
