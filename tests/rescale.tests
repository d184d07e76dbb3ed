// Checks the maps that keep each coordinate on its own scale: extents along a coordinate,
// projections onto coordinates, and changes of unit, which may also drop, reorder or shift them.

import random
import ./helpers/balls { Ball, any_ball, ball_in_any_units }
import ./helpers/geometry { has_radii, is_about }
import ./helpers/maps { any_conversion }
import ./helpers/samples { Points }
import ./helpers/shapes {
  around, edge_point, fitted, now, region, temperatures, tight, tilted_ellipse,
}

test "the range of temperatures is 20 to 25, over a week or a year" {
  points = samples.rescaled(temperatures, [each(1.0, 1.0 / 52.0), 1.0])
  (low, high) = tight(points).ellipsoid.extent([0.0, 1.0])
  expect low.is_near(20.0, 0.05) and high.is_near(25.0, 0.05)
}

test "an extent gives a coordinate's own range, in any units" (seed: u32) {
  var rng = random.new(seed)
  for _ in 0..10 {
    ball = ball_in_any_units(edit rng)
    ball.expect_ranges(tight(ball.points(edit rng)).ellipsoid)
  }
}

test "a shadow that leaves out the time keeps both of the other coordinates" {
  points = temperatures.map(point => point + [0.5]) + [[now, 22.5, 0.4], [now, 22.5, 0.6]]
  shape = tight(points).ellipsoid
  expect shape.rank() == 3
  expect has_radii(shape.project([[0.0, 1.0, 0.0], [0.0, 0.0, 1.0]]), [2.5, 0.1], 0.01)
}

test "a projection onto some coordinates is the fit of just those, in any units" (seed: u32) {
  var rng = random.new(seed)
  for _ in 0..10 {
    ball = ball_in_any_units(edit rng)
    points = ball.points(edit rng)
    picks = samples.any_picks(edit rng, ball.rows.size)
    zeros = picks.map(_ => 0.0)
    shadow = tight(points).ellipsoid.project(picks.map(row => row.map(x => 3.0 * x)))
    picked = samples.mapped(points, picks, zeros)
    expect picked.all(point => shadow.contains(point)) and shadow.rank() == around(picked).rank()
    ball.picked(picks).expect_ranges(shadow)
  }
}

test "a huge segment that's seen in its own plane doesn't overflow" {
  shadow = around([[1e301, 1e301], [1e301, 0.0]]).project([[0.0, 1.0], [-1.0, 0.0]])
  expect shadow.rank() == 1 and shadow.contains([1e301, -1e301])
}

test "changing the units of a fit, there and back, changes nothing else" (seed: u32) {
  var rng = random.new(seed)
  for _ in 0..5 {
    var ball = any_ball(edit rng), points = ball.points(edit rng), shape = tight(points).ellipsoid
    units = samples.units_within(edit rng, ball.rows.size, 40.0)
    for factors in [copy units, units.map(x => 1.0 / x)] {
      shape = shape.transform(samples.diagonal(factors), factors.map(_ => 0.0))
      ball = ball.in_units(factors)
      points = samples.rescaled(points, factors)
      expect points.all(point => shape.contains(point))
      ball.expect_matches(edit rng, shape)
      ball.expect_ranges(shape)
    }
  }
}

test "a flat that slants within its margin stays flat through a change of units" {
  // The last coordinate has few digits, which slants the flat of the first two toward it.
  start = (10.0).pow(F64(each(500..900)) / 100.0)
  rows: Points = [[1.0, 0.0], [0.7, 0.0], [0.4, 1.0]]
  ball = Ball { rank: 2, rows, center: [0.0, 0.0, start] }
  var rng = random.new(each(0..5))
  units = [1e10, 1e10, 1e-10]
  image = tight(ball.points(edit rng)).ellipsoid.transform(samples.diagonal(units), [0.0, 0.0, 0.0])
  ball.in_units(units).expect_ranges(image)
}

test "a region in hertz and farads can be read in picofarads alone" {
  image = region(2.4e9, 1e-12).transform([[0.0, 1e12]], [0.0])
  (low, high) = image.extent([1.0])
  expect image.rank() == 1 and is_about(low, 0.9, 1e-4) and is_about(high, 1.1, 1e-4)
  expect image.contains([1.09]) and not image.contains([1.11])
}

test "a region in hertz and farads can be read as picofarads and gigahertz from its nominal value" {
  image = region(2.4e9, 1e-12).transform([[0.0, 1e12], [1e-9, 0.0]], [-1.0, -2.4])
  expect image.rank() == 2
  expect is_about(image.axes[0].radius, 0.1, 1e-4) and is_about(image.axes[1].radius, 0.01, 1e-4)
  expect image.contains([0.05, 0.008])
  expect not image.contains([0.07, 0.008]) and not image.contains([0.11, 0.0])
}

test "shifting a region's hertz leaves its farads as they were" {
  image = region(2.4e9, 1e-12).transform([[1.0, 0.0], [0.0, 1.0]], [-2.4e9, 0.0])
  expect image.rank() == 2
  expect image.contains([0.0, 1.09e-12]) and not image.contains([0.0, 1.11e-12])
}

test "a tilted ellipse's coordinates can be swapped, scaled and shifted at once" {
  image = tilted_ellipse().transform([[0.0, -2.0], [1.0, 0.0]], [40.0, -10.0])
  expect is_about(image.volume(), 314.16, 1e-4)
  (direction, reach) = each(([1.0, 0.0], 17.088), ([0.0, 1.0], 7.2111))
  (low, high) = image.extent(direction)
  expect is_about(low, -reach, 1e-4) and is_about(high, reach, 1e-4)
  expect image.contains([-15.84, 5.94]) and not image.contains([15.84, 5.94])
}

test "a conversion holds the points and keeps each coordinate's range, in any units" (seed: u32) {
  var rng = random.new(seed)
  for _ in 0..10 {
    plain = any_ball(edit rng)
    ball = plain.in_units(samples.units_within(edit rng, plain.center.size, 40.0))
    points = ball.points(edit rng)
    shape = fitted(points, 1e-6)
    picks = samples.any_picks(edit rng, shape.dimension())
    factors = samples.any_units(edit rng, picks.size, [0.0, 25.0])
    map = any_conversion(edit rng, shape, picks, factors, 2.0)
    image = shape.transform(map.matrix, map.shift)
    expect samples.mapped(points, map.matrix, map.shift).all(point => image.contains(point))
    ball.picked(picks).in_units(factors).moved(map.shift).expect_ranges(image)
  }
}

test "a conversion holds the edge, and has the rank of picking, scaling and then moving" (
  seed: u32,
) {
  var rng = random.new(seed)
  for _ in 0..10 {
    plain = any_ball(edit rng)
    ball = plain.in_units(samples.units_within(edit rng, plain.center.size, 40.0))
    shape = fitted(ball.points(edit rng), 1e-6)
    picks = samples.any_picks(edit rng, shape.dimension())
    factors = samples.any_units(edit rng, picks.size, [0.0, 25.0])
    map = any_conversion(edit rng, shape, picks, factors, 20.0)
    image = shape.transform(map.matrix, map.shift)
    edge = List.filled_by(10, _ => edge_point(edit rng, shape))
    expect samples.mapped(edge, map.matrix, map.shift).all(point => image.contains(point))

    scaled = shape.project(picks).transform(samples.diagonal(factors), map.shift.map(_ => 0.0))
    expect image.rank() == scaled.moved(map.shift).rank()
  }
}
