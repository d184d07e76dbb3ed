// Projects a point onto an ellipsoid.

part of shape

// Returns the point of the solid ellipsoid that's nearest to `point`, which is `point` itself if
// it's inside. The answer always passes `contains`.
pub fn Ellipsoid.nearest_point(self, point: [F64]) -> List<F64> fails Problem {
  claim if succeeds { @contains(result) }
  claim if point.size == @center.size and succeeds and @contains(point) {
    identical(result[..], point)
  }

  claim problem.are_valid([point], @center.size) == (succeeds or fails :overflow)

  problem.check_vectors([copy point], @dimension())
  if @contains(point) { return point }
  if not vector.length(vector.difference(point, @center)).is_finite() { fail :overflow }

  // A point on the boundary may round to one outside it, so this aims further in until it doesn't.
  // At worst no axis is left, and the answer is the center.
  error = Rounding.of_points(@center, axis.widths(@axes, @dimension()), @dimension())
  for doublings in -4..64 {
    axes = padding.inset(@axes, error, doublings).filter(each => each.radius > 0.0)
    nearest = nearest_within(axes, @center, point)
    if @contains(nearest) { return nearest }
  }

  panic("an ellipsoid doesn't contain its center")
}

fn nearest_within(axes: [Axis], center: [F64], point: [F64]) -> Vector {
  heights = axes.map(each => vector.height(point, center, each.direction))
  axis.point_at(center, axes, nearest_shares(axes.map(each => each.radius), heights))
}

// Takes a point's height along each axis, and returns those of the nearest point, in radii.
//
// By Lagrange's method each is height / (radius + m / radius), for the least m >= 0 that puts them
// in the unit ball.
fn nearest_shares(radii: [F64], heights: [F64]) -> Vector {
  longest = radii.max() else return []
  scale = max(longest, vector.length(heights))
  terms = List.filled_by(radii.size, i => {
    Term { height: heights[i] / scale, radius: radii[i] / scale, thinness: longest / radii[i] }
  })

  // On this scale m is at most 1. Bisecting its bits finds it in 62 steps, however small it is.
  var low: u64 = 0, high = (1.0).bits()
  while high - low > 1 {
    middle = low + (high - low) / 2
    squared = terms.sum(term => term.share(F64.from_bits(middle)).powi(2))
    if squared > 1.0 { low = middle } else { high = middle }
  }

  terms.map(term => term.share(F64.from_bits(high)))
}

data Term { height: F64, radius: F64, thinness: F64 }

fn Term.share(self, multiplier: F64) -> F64 { @height / (@radius + multiplier * @thinness) }
