// Checks that each coordinate is judged on its own scale, whatever the shape and the units.

import ellipsoid
import math
import random { Rng }
import ./helpers/balls { Ball, any_ball }
import ./helpers/exact { Exact }
import ./helpers/samples { Points }
import ./helpers/shapes { around, tight }

fn ball_in_any_units(edit rng: Rng) -> Ball {
  ball = any_ball(edit rng)
  ball.in_units(samples.any_units(edit rng, ball.rows.size, [5.0, 40.0, 90.0]))
}

test "a fit is tight, has the data's rank and passes the same points, in any units" (seed: u32) {
  var rng = random.new(seed)
  for _ in 0..10 {
    ball = ball_in_any_units(edit rng)
    ball.expect_matches(edit rng, tight(ball.points(edit rng)).ellipsoid)
  }
}

test "thin and flat data keeps its rank in any units, beside coordinates with few digits" (
  seed: u32,
) {
  var rng = random.new(seed)
  for _ in 0..10 {
    spreads = List.filled_by(
      rng.between(1, 5),
      _ => [1.0, (10.0).pow(-9.0 * rng.float()), 0.0][rng.below(3)],
    )
    var points = samples.tilted(edit rng, 20, spreads, 0.0)
    for _ in 0..rng.below(4) {
      // Each of these follows from the others, and may barely depend on some of them.
      slopes = spreads.map(_ => rng.normal() * [1.0, (10.0).pow(-12.0 * rng.float())][rng.below(2)])

      // It's at least as large as its terms, or their rounding could be a dimension of its own.
      terms = points.map(
        point => math.dot(slopes.map(x => x.abs()), point[..slopes.size].map(x => x.abs()))
      )
      start = max([0.0, (10.0).pow(17.0 * rng.float())][rng.below(2)], terms.max() else 0.0)
      for edit point in points { point.push(start + math.dot(slopes, point[..slopes.size])) }
    }

    shape = around(samples.rescaled(points, samples.units_within(edit rng, points[0].size, 40.0)))
    expect shape.rank() == spreads.count(spread => spread > 0.0)
  }
}

test "points that lean keep their rank in any units, and a narrow coordinate beside them" (
  seed: u32,
) {
  var rng = random.new(seed)
  rank = rng.between(2, 20)
  simplex = samples.leaning_simplex(rank, (10.0).pow(-1.0 - 5.0 * rng.float()))
  var points = samples.embedded(edit rng, simplex + [samples.point_beside(simplex)], rank + 1, 0.0)
  expect around(samples.rescaled(points, samples.any_units(edit rng, rank + 1, [5.0, 40.0, 90.0])))
      .rank()
    == rank

  for edit point in points { point.push(1e-30 * rng.float()) }
  :tight(fit) = ellipsoid.enclose(points, 0.01) else panic("the fit isn't tight")
  expect fit.ellipsoid.rank() == rank + 1
  expect not fit.ellipsoid.contains(copy points[0][..rank + 1] + [1e-29])
}

test "a point may stray from a flat only by the rounding of the coordinates involved" (seed: u32) {
  var rng = random.new(seed)
  cloud = shapes.any_cloud(edit rng)
  dimension = cloud[0].size
  points = samples.rescaled(cloud, samples.units_within(edit rng, dimension, 40.0))
  largest = List.filled_by(dimension, i => points.map(point => point[i].abs()).max() else 0.0)
  for normal in around(points).normals {
    involved = math.dot(normal.direction.map(x => x.abs()), largest)
    expect normal.radius <= max(1e-14 * F64(dimension).powi(2) * involved, F64.smallest_normal())
  }
}

test "an extent gives a coordinate's own range, in any units" (seed: u32) {
  var rng = random.new(seed)
  for _ in 0..10 {
    ball = ball_in_any_units(edit rng)
    ball.expect_ranges(tight(ball.points(edit rng)).ellipsoid)
  }
}

test "changing the units of a fit, there and back, changes nothing else" (seed: u32) {
  var rng = random.new(seed)
  for _ in 0..5 {
    var ball = any_ball(edit rng), points = ball.points(edit rng), shape = tight(points).ellipsoid
    units = samples.units_within(edit rng, ball.rows.size, 40.0)
    for factors in [copy units, units.map(x => 1.0 / x)] {
      shape = shape.transform(samples.diagonal(factors), factors.map(_ => 0.0))
      ball = ball.in_units(factors)
      points = samples.rescaled(points, factors)
      expect points.all(point => shape.contains(point))
      ball.expect_matches(edit rng, shape)
      ball.expect_ranges(shape)
    }
  }
}

test "a projection onto some coordinates is the fit of just those, in any units" (seed: u32) {
  var rng = random.new(seed)
  for _ in 0..10 {
    ball = ball_in_any_units(edit rng)
    points = ball.points(edit rng)
    picks = samples.any_picks(edit rng, ball.rows.size)
    zeros = picks.map(_ => 0.0)
    shadow = tight(points).ellipsoid.project(picks.map(row => row.map(x => 3.0 * x)))
    picked = samples.mapped(points, picks, zeros)
    expect picked.all(point => shadow.contains(point)) and shadow.rank() == around(picked).rank()
    ball.picked(picks).expect_ranges(shadow)
  }
}

test "a flat that slants within its margin stays flat through a change of units" {
  // The last coordinate has few digits, which slants the flat of the first two toward it.
  start = (10.0).pow(F64(each(500..900)) / 100.0)
  rows: Points = [[1.0, 0.0], [0.7, 0.0], [0.4, 1.0]]
  ball = Ball { rank: 2, rows, center: [0.0, 0.0, start] }
  var rng = random.new(each(0..5))
  units = [1e10, 1e10, 1e-10]
  image = tight(ball.points(edit rng)).ellipsoid.transform(samples.diagonal(units), [0.0, 0.0, 0.0])
  ball.in_units(units).expect_ranges(image)
}

test "a point that's beyond the shape along its flat is nearest to the boundary, in any units" (
  seed: u32,
) {
  var rng = random.new(seed)
  for _ in 0..10 {
    ball = ball_in_any_units(edit rng)
    shape = tight(ball.points(edit rng)).ellipsoid
    nearest = shape.nearest_point(ball.any_point(edit rng, 1.01 + rng.float()))
    squared = shape.axes.sum(axis => {
      exact.height(nearest, shape.center, axis.direction).ratio_to(Exact(axis.radius)).powi(2)
    })

    expect squared.is_near(1.0, 1e-5)
  }
}
