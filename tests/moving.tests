// Checks that units don't change what a move does, and that a moved shape is like any other.

import random { Rng }
import ./helpers/balls { Ball, any_ball }
import ./helpers/geometry { widths }
import ./helpers/samples { Points }
import ./helpers/shapes { circle, fitted }

// Each coordinate may stay, or move by up to about 10^digits times its width.
fn any_modest_displacement(edit rng: Rng, ball: Ball, digits: F64) -> List<F64> {
  List.filled_by(ball.center.size, i => {
    size = if ball.width(i) == 0.0 { ball.center[i] } else { ball.width(i) }
    F64(rng.below(2)) * rng.normal() * size * (10.0).pow(digits * rng.float())
  })
}

fn expect_like_data(seed: u32) {
  var rng = random.new(seed)
  for _ in 0..5 {
    plain = any_ball(edit rng)
    var ball = plain.in_units(samples.any_units(edit rng, plain.center.size))
    var shape = fitted(ball.points(edit rng), 1e-6)
    for _ in 0..2 {
      displacement = any_modest_displacement(edit rng, ball, 2.0)
      (ball, shape) = (ball.moved(displacement), shape.moved(displacement))
      ball.expect_matches(edit rng, shape)
      ball.expect_ranges(shape)
    }
  }
}

test "a moved fit passes the points that the moved data does, in any units" (seed: u32) {
  expect_like_data(seed)
}

test "a constant that's moved toward zero keeps the rounding that it had" {
  expect_like_data(65536004)
}

test "changing units before a move or after it gives the same shape" (seed: u32) {
  var rng = random.new(seed)
  for _ in 0..5 {
    ball = any_ball(edit rng)
    shape = fitted(ball.points(edit rng), 1e-6)
    displacement = any_modest_displacement(edit rng, ball, 2.0)
    units = samples.units_within(edit rng, displacement.size, 40.0)
    (matrix, zeros) = (samples.diagonal(units), units.map(_ => 0.0))
    expected = ball.moved(displacement).in_units(units)
    before = shape.transform(matrix, zeros).moved(samples.rescaled([displacement], units)[0])
    for each in [before, shape.moved(displacement).transform(matrix, zeros)] {
      expected.expect_matches(edit rng, each)
      expected.expect_ranges(each)
    }
  }
}

test "a move that costs digits pads each coordinate alike in any units" (seed: u32) {
  var rng = random.new(seed)
  n = rng.between(1, 4)
  half_axes = samples.rotation(edit rng, n).map(row => row.map(x => x * (1.0 + rng.float())))
  points = half_axes + half_axes.map(half => half.map(x => -x))
  displacement = List.filled_by(n, _ => F64(rng.below(2)) * (10.0).pow(10.0 + 15.0 * rng.float()))
  units = samples.any_units(edit rng, n)
  plain = fitted(points).moved(displacement)
  other = fitted(samples.rescaled(points, units)).moved(samples.rescaled([displacement], units)[0])
  for i, width in widths(plain.axes, n) {
    expect (widths(other.axes, n)[i] / units[i].abs() / width).is_near(1.0, 1e-4)
  }
}

test "a moved shape has nearest points, and overlaps one that shares an inner point" (seed: u32) {
  var rng = random.new(seed)
  plain = any_ball(edit rng)
  ball = plain.in_units(samples.any_units(edit rng, plain.center.size))
  displacement = any_modest_displacement(edit rng, ball, 4.0)
  (there, shape) = (ball.moved(displacement), fitted(ball.points(edit rng)).moved(displacement))
  inner = there.any_point(edit rng, 0.9)
  expect shape.nearest_point(inner) == inner
  expect shape.contains(shape.nearest_point(there.any_point(edit rng, 2.0)))

  // Sliding along its own flat, it overlaps its old self until it has gone two radii.
  step = Ball { ..ball, center: inner.map(_ => 0.0) }.any_point(edit rng, 1.0)
  expect shape.moved(step.map(x => 1.9 * x)).contact(shape) is :overlapping(_)
  expect shape.moved(step.map(x => 2.1 * x)).contact(shape) is :apart(_)
}

test "a part that's moved as far as a sweep allows has all but reached the other" {
  (part, post) = (circle(0.0, 0.0), circle(5.0, 1.2))
  :hit(hit) = part.sweep(post, [10.0, 0.0]) else panic("it should be a hit")
  expect part.moved([10.0 * hit.share - 1e-12, 0.0]).contact(post) is :apart(found)
    and found.gap < 1e-12
}

test "a region goes from degrees Fahrenheit to kelvins, beside farads, without another fit" {
  points: Points = [[68.0, 0.9e-12], [86.0, 1.1e-12], [77.0, 1.05e-12], [75.0, 0.95e-12]]
  (factor, offset) = (5.0 / 9.0, 459.67 * 5.0 / 9.0)
  shape = fitted(points).transform([[factor, 0.0], [0.0, 1.0]], [0.0, 0.0]).moved([offset, 0.0])
  kelvins: Points = points.map(point => copy [point[0] * factor + offset, point[1]][..])
  expect shape.rank() == 2 and kelvins.all(point => shape.contains(point))
  expect (shape.volume() / fitted(kelvins).volume()).is_near(1.0, 1e-8)
}
