// Changes of unit that also drop, reorder or shift a coordinate.

import random
import ./helpers/balls { any_ball }
import ./helpers/geometry { is_about }
import ./helpers/maps { any_conversion }
import ./helpers/samples
import ./helpers/shapes { edge_point, fitted, region }

test "a region in hertz and farads can be read in picofarads alone" {
  image = region(2.4e9, 1e-12).transform([[0.0, 1e12]], [0.0])
  (low, high) = image.extent([1.0])
  expect image.rank() == 1 and is_about(low, 0.9, 1e-4) and is_about(high, 1.1, 1e-4)
  expect image.contains([1.09]) and not image.contains([1.11])
}

test "it can be read as picofarads and gigahertz from its nominal value" {
  image = region(2.4e9, 1e-12).transform([[0.0, 1e12], [1e-9, 0.0]], [-1.0, -2.4])
  expect image.rank() == 2
  expect is_about(image.axes[0].radius, 0.1, 1e-4) and is_about(image.axes[1].radius, 0.01, 1e-4)
  expect image.contains([0.05, 0.008])
  expect not image.contains([0.07, 0.008]) and not image.contains([0.11, 0.0])
}

test "shifting its hertz leaves its farads as they were" {
  image = region(2.4e9, 1e-12).transform([[1.0, 0.0], [0.0, 1.0]], [-2.4e9, 0.0])
  expect image.rank() == 2
  expect image.contains([0.0, 1.09e-12]) and not image.contains([0.0, 1.11e-12])
}

test "a tilted ellipse's coordinates can be swapped, scaled and shifted at once" {
  image = shapes.tilted_ellipse().transform([[0.0, -2.0], [1.0, 0.0]], [40.0, -10.0])
  expect is_about(image.volume(), 314.16, 1e-4)
  (direction, reach) = each(([1.0, 0.0], 17.088), ([0.0, 1.0], 7.2111))
  (low, high) = image.extent(direction)
  expect is_about(low, -reach, 1e-4) and is_about(high, reach, 1e-4)
  expect image.contains([-15.84, 5.94]) and not image.contains([15.84, 5.94])
}

test "a conversion holds the points and keeps each coordinate's range, in any units" (seed: u32) {
  var rng = random.new(seed)
  for _ in 0..10 {
    plain = any_ball(edit rng)
    ball = plain.in_units(samples.units_within(edit rng, plain.center.size, 40.0))
    points = ball.points(edit rng)
    shape = fitted(points, 1e-6)
    picks = samples.any_picks(edit rng, shape.dimension())
    factors = samples.any_units(edit rng, picks.size, [0.0, 25.0])
    map = any_conversion(edit rng, shape, picks, factors, 2.0)
    image = shape.transform(map.matrix, map.shift)
    expect samples.mapped(points, map.matrix, map.shift).all(point => image.contains(point))
    ball.picked(picks).in_units(factors).moved(map.shift).expect_ranges(image)
  }
}

test "a conversion holds the original's edge, and has the rank of its three steps" (seed: u32) {
  var rng = random.new(seed)
  for _ in 0..10 {
    plain = any_ball(edit rng)
    ball = plain.in_units(samples.units_within(edit rng, plain.center.size, 40.0))
    shape = fitted(ball.points(edit rng), 1e-6)
    picks = samples.any_picks(edit rng, shape.dimension())
    factors = samples.any_units(edit rng, picks.size, [0.0, 25.0])
    map = any_conversion(edit rng, shape, picks, factors, 20.0)
    image = shape.transform(map.matrix, map.shift)
    edge = List.filled_by(10, _ => edge_point(edit rng, shape))
    expect samples.mapped(edge, map.matrix, map.shift).all(point => image.contains(point))

    scaled = shape.project(picks).transform(samples.diagonal(factors), map.shift.map(_ => 0.0))
    expect image.rank() == scaled.moved(map.shift).rank()
  }
}
