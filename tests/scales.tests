// Checks that each coordinate is judged on its own scale, whatever the shape and the units.

import random
import ./helpers/balls { Ball, any_ball, ball_in_any_units }
import ./helpers/samples { Points }
import ./helpers/shapes { around, tight }

test "an extent gives a coordinate's own range, in any units" (seed: u32) {
  var rng = random.new(seed)
  for _ in 0..10 {
    ball = ball_in_any_units(edit rng)
    ball.expect_ranges(tight(ball.points(edit rng)).ellipsoid)
  }
}

test "changing the units of a fit, there and back, changes nothing else" (seed: u32) {
  var rng = random.new(seed)
  for _ in 0..5 {
    var ball = any_ball(edit rng), points = ball.points(edit rng), shape = tight(points).ellipsoid
    units = samples.units_within(edit rng, ball.rows.size, 40.0)
    for factors in [copy units, units.map(x => 1.0 / x)] {
      shape = shape.transform(samples.diagonal(factors), factors.map(_ => 0.0))
      ball = ball.in_units(factors)
      points = samples.rescaled(points, factors)
      expect points.all(point => shape.contains(point))
      ball.expect_matches(edit rng, shape)
      ball.expect_ranges(shape)
    }
  }
}

test "a projection onto some coordinates is the fit of just those, in any units" (seed: u32) {
  var rng = random.new(seed)
  for _ in 0..10 {
    ball = ball_in_any_units(edit rng)
    points = ball.points(edit rng)
    picks = samples.any_picks(edit rng, ball.rows.size)
    zeros = picks.map(_ => 0.0)
    shadow = tight(points).ellipsoid.project(picks.map(row => row.map(x => 3.0 * x)))
    picked = samples.mapped(points, picks, zeros)
    expect picked.all(point => shadow.contains(point)) and shadow.rank() == around(picked).rank()
    ball.picked(picks).expect_ranges(shadow)
  }
}

test "a flat that slants within its margin stays flat through a change of units" {
  // The last coordinate has few digits, which slants the flat of the first two toward it.
  start = (10.0).pow(F64(each(500..900)) / 100.0)
  rows: Points = [[1.0, 0.0], [0.7, 0.0], [0.4, 1.0]]
  ball = Ball { rank: 2, rows, center: [0.0, 0.0, start] }
  var rng = random.new(each(0..5))
  units = [1e10, 1e10, 1e-10]
  image = tight(ball.points(edit rng)).ellipsoid.transform(samples.diagonal(units), [0.0, 0.0, 0.0])
  ball.in_units(units).expect_ranges(image)
}
