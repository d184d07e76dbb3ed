// Checks that a nearest point is inside the shape, and as near as README.md says.

import ellipsoid { Axis }
import math
import random
import ./helpers/balls { ball_in_any_units }
import ./helpers/exact { Exact }
import ./helpers/geometry { is_about, is_near, minus, point_at, unit }
import ./helpers/samples
import ./helpers/shapes { any_cloud, around, radio_parts, tight, tilted_ellipse }

expect tilted_ellipse().nearest_point([11.0, 21.0]) == [11.0, 21.0]
expect is_near(tilted_ellipse().nearest_point([22.0, 36.0]), [16.0, 28.0], 1e-12)
expect is_near(tilted_ellipse().nearest_point([-4e300, 3e300]), [6.0, 23.0], 1e-12)
expect around([[1.0, 2.0]]).nearest_point([5.0, 5.0]) == [1.0, 2.0]
expect is_near(around([[0.0, 0.0], [4.0, 4.0]]).nearest_point([0.0, 2.0]), [1.0, 1.0], 1e-13)
expect is_near(around([[0.0, 0.0], [4.0, 4.0]]).nearest_point([9.0, 2.0]), [4.0, 4.0], 1e-13)

expect tilted_ellipse().nearest_point([1.0]) fails :wrong_dimension(0)
expect tilted_ellipse().nearest_point([1.0, F64.nan()]) fails :not_finite(0)
expect around([[-1e308]]).nearest_point([1e308]) fails :overflow

test "a point beside a tilted needle lands straight across from it" {
  needle = around([[0.6, 0.8], [-0.6, -0.8], [-0.8e-13, 0.6e-13], [0.8e-13, -0.6e-13]])
  along = F64(each(-9..=9)) / 10.0
  foot = [0.6 * along, 0.8 * along]
  expect needle.rank() == 2
  expect is_near(needle.nearest_point([foot[0] - 0.8, foot[1] + 0.6]), foot, 1e-12)
}

// For a convex shape, that's the same as being nearest.
test "the shape reaches no further toward a point than its nearest point does" (seed: u32) {
  var rng = random.new(seed)
  shape = around(samples.tilted(edit rng, rng.between(1, 9), [3.0, 1.0, 0.01], 1.0))
  point = samples.gaussian(edit rng, 1, 3)[0]
  nearest = shape.nearest_point(point)
  toward = minus(point, nearest)
  reach = shape.axes.sum(axis => (axis.radius * math.dot(axis.direction, toward)).powi(2)).sqrt()
  expect math.dot(minus(nearest, shape.center), toward).is_near(reach, 1e-11)
}

test "the nearest point is inside, whatever the shape" (seed: u32) {
  var rng = random.new(seed)
  shape = around(any_cloud(edit rng))
  distance = (shape.axes + shape.normals)[0].radius * (10.0).powi(rng.between(-2, 5))
  point = shape.center.map(x => x + distance * rng.normal())
  expect shape.contains(shape.nearest_point(point))
}

test "the nearest point is as near as README.md says, whatever the shape" (seed: u32) {
  var rng = random.new(seed)
  shape = around(any_cloud(edit rng))
  (some(longest), some(shortest)) =
    (shape.axes.first()?.radius, shape.axes.last()?.radius) else return

  // Going straight out from a point of the boundary leaves it the nearest. Some are near a tip.
  shares = unit(shape.axes.map(_ => rng.normal() * (10.0).powi(-rng.below(8))))
  foot = point_at(shape.center, shape.axes, shares, 1.0)
  slopes = List.filled_by(shares.size, i => shares[i] * (shortest / shape.axes[i].radius))
  outward = unit(slopes + shape.normals.map(_ => rng.normal() * F64(rng.below(2))))
  units = (shape.axes + shape.normals).map(axis => Axis { ..axis, radius: 1.0 })
  distance = longest * (10.0).powi(rng.between(-9, 3))
  point = point_at(foot, units, outward, distance)

  largest = (shape.center + point).map(x => x.abs()).max() else 0.0
  blur = 2e-16 * F64(shape.dimension()) * (largest + longest)
  found = minus(point, shape.nearest_point(point))
  expect math.dot(found, found).sqrt()
    <= distance + 20.0 * blur + longest * (blur / shortest).powi(2)
}

test "the nearest part to one with too much capacitance has the most that's allowed" {
  nearest = tight(radio_parts).ellipsoid.nearest_point([2.4e9, 1.2e-12])
  expect is_about(nearest[0], 2.4e9, 0.01) and is_about(nearest[1], 1.1e-12, 0.01)
}

test "a point that's beyond the shape along its flat is nearest to the boundary, in any units" (
  seed: u32,
) {
  var rng = random.new(seed)
  for _ in 0..10 {
    ball = ball_in_any_units(edit rng)
    shape = tight(ball.points(edit rng)).ellipsoid
    nearest = shape.nearest_point(ball.any_point(edit rng, 1.01 + rng.float()))
    squared = shape.axes.sum(axis => {
      exact.height(nearest, shape.center, axis.direction).ratio_to(Exact(axis.radius)).powi(2)
    })

    expect squared.is_near(1.0, 1e-5)
  }
}

test "any finite point has a nearest one, unless it's hugely far" (
  pairs: [[F64; 2]; 3],
  point: [F64; 2],
) {
  points = pairs.map(pair => copy pair[..])
  numbers = points.flat_map(each => each) + copy point[..]
  _ = around(points).nearest_point(point) catch problem {
    expect numbers.any(x => if problem is :overflow { x.abs() > 1e306 } else { not x.is_finite() })
    return
  }
}
