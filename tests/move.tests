// Checks that a moved shape is the same one somewhere else, in any units, and what's refused.

import random { Rng }
import ./helpers/balls { Ball, any_ball }
import ./helpers/geometry { has_radii, is_about, is_near, plus }
import ./helpers/samples { Points }
import ./helpers/shapes {
  any_displacement, any_fit_or_image, around, circle, disc, edge_point, fitted, region, spanned,
  tilted_ellipse,
}

test "a moved ellipse is the same one somewhere else" {
  shape = tilted_ellipse().moved([5.0, -30.0])
  expect shape.center == [15.0, -10.0] and has_radii(shape, [10.0, 5.0], 1e-4)
  expect is_about(shape.volume(), 157.08, 1e-4)
  expect shape.contains([18.0, -6.0])
  expect not shape.contains([10.0, 20.0]) and not shape.contains([22.0, -1.0])
}

test "a displacement of zero gives back exactly the same shape" {
  zero = each(0.0, -0.0)
  for shape in [tilted_ellipse(), disc(), fitted([[1.0, 2.0]])] {
    same = shape.moved(shape.center.map(_ => zero))
    expect same.center == shape.center and same.axes == shape.axes and same.normals == shape.normals
  }
}

test "a region in hertz and farads keeps its range of farads" {
  shape = region(2.4e9, 1e-12).moved([0.0, 1e-13])
  (low, high) = shape.extent([0.0, 1.0])
  expect shape.rank() == 2 and is_about(low, 1e-12, 1e-4) and is_about(high, 1.2e-12, 1e-4)
  expect shape.contains([2.4e9, 1.19e-12]) and not shape.contains([2.4e9, 1.21e-12])
}

test "a tilted region can be measured from its nominal value" {
  shape = spanned([2.4e9, 1e-12], [[1e7, 1e-13], [0.0, 1e-14]]).moved([-2.4e9, -1e-12])
  expect shape.rank() == 2 and shape.contains([5e6, 5e-14]) and not shape.contains([5e6, 7e-14])
}

test "a disc stays flat, and a point stays a point" {
  shape = disc().moved([1.0, 2.0, 3.0])
  expect shape.rank() == 2 and is_about(shape.volume_in_flat(), 3.1416, 1e-4)
  expect shape.contains([1.5, 2.0, 3.0]) and not shape.contains([1.5, 2.0, 3.000001])

  point = fitted([[1.0, 2.0]]).moved([3.0, 4.0])
  expect point.rank() == 0 and point.center == [4.0, 6.0]
}

test "a thousand moves leave an ellipse as it was" {
  var shape = tilted_ellipse()
  for _ in 0..1000 { shape = shape.moved([0.01, 0.02]) }
  expect is_near(shape.center, [20.0, 40.0], 1e-10) and has_radii(shape, [10.0, 5.0], 1e-4)
}

test "an ordinary move keeps the directions of the axes, even where any others would do" {
  shape = spanned([1.0, 2.0, 3.0], [[0.6, 0.8, 0.0], [-0.8, 0.6, 0.0]])
  moved = shape.moved([1000.0, 0.0, 0.1])
  for i, axis in moved.axes {
    expect axis.direction == shape.axes[i].direction and axis.radius.is_near(1.0, 1e-12)
  }
}

test "a region in degrees Celsius holds its points in kelvins, even if it's flat" {
  var rng = random.new(each(0..50))
  points = samples.tilted(edit rng, 8, [1.0, each(1.0, 1e-9, 0.0)], 20.0)
  shape = fitted(points).moved([273.15, 0.0])
  expect points.all(point => shape.contains(plus(point, [273.15, 0.0])))
}

test "a region goes from degrees Fahrenheit to kelvins, beside farads, without another fit" {
  points: Points = [[68.0, 0.9e-12], [86.0, 1.1e-12], [77.0, 1.05e-12], [75.0, 0.95e-12]]
  (factor, offset) = (5.0 / 9.0, 459.67 * 5.0 / 9.0)
  shape = fitted(points).transform([[factor, 0.0], [0.0, 1.0]], [0.0, 0.0]).moved([offset, 0.0])
  kelvins: Points = points.map(point => copy [point[0] * factor + offset, point[1]][..])
  expect shape.rank() == 2 and kelvins.all(point => shape.contains(point))
  expect (shape.volume() / fitted(kelvins).volume()).is_near(1.0, 1e-8)
}

// Each coordinate may stay, or move by up to about 10^digits times its width.
fn any_modest_displacement(edit rng: Rng, ball: Ball, digits: F64) -> List<F64> {
  List.filled_by(ball.center.size, i => {
    size = if ball.width(i) == 0.0 { ball.center[i] } else { ball.width(i) }
    F64(rng.below(2)) * rng.normal() * size * (10.0).pow(digits * rng.float())
  })
}

fn expect_like_data(seed: u32) {
  var rng = random.new(seed)
  for _ in 0..5 {
    plain = any_ball(edit rng)
    var ball = plain.in_units(samples.any_units(edit rng, plain.center.size))
    var shape = fitted(ball.points(edit rng), 1e-6)
    for _ in 0..2 {
      displacement = any_modest_displacement(edit rng, ball, 2.0)
      (ball, shape) = (ball.moved(displacement), shape.moved(displacement))
      ball.expect_matches(edit rng, shape)
      ball.expect_ranges(shape)
    }
  }
}

test "a moved fit passes the points that the moved data does, in any units" (seed: u32) {
  expect_like_data(seed)
}

test "a constant that's moved toward zero keeps the rounding that it had" {
  expect_like_data(65536004)
}

test "changing units before a move or after it gives the same shape" (seed: u32) {
  var rng = random.new(seed)
  for _ in 0..5 {
    ball = any_ball(edit rng)
    shape = fitted(ball.points(edit rng), 1e-6)
    displacement = any_modest_displacement(edit rng, ball, 2.0)
    units = samples.units_within(edit rng, displacement.size, 40.0)
    (matrix, zeros) = (samples.diagonal(units), units.map(_ => 0.0))
    expected = ball.moved(displacement).in_units(units)
    before = shape.transform(matrix, zeros).moved(samples.rescaled([displacement], units)[0])
    for each in [before, shape.moved(displacement).transform(matrix, zeros)] {
      expected.expect_matches(edit rng, each)
      expected.expect_ranges(each)
    }
  }
}

test "a moved shape has nearest points, and overlaps one that shares an inner point" (seed: u32) {
  var rng = random.new(seed)
  plain = any_ball(edit rng)
  ball = plain.in_units(samples.any_units(edit rng, plain.center.size))
  displacement = any_modest_displacement(edit rng, ball, 4.0)
  (there, shape) = (ball.moved(displacement), fitted(ball.points(edit rng)).moved(displacement))
  inner = there.any_point(edit rng, 0.9)
  expect shape.nearest_point(inner) == inner
  expect shape.contains(shape.nearest_point(there.any_point(edit rng, 2.0)))

  // Sliding along its own flat, it overlaps its old self until it has gone two radii.
  step = Ball { ..ball, center: inner.map(_ => 0.0) }.any_point(edit rng, 1.0)
  expect shape.moved(step.map(x => 1.9 * x)).contact(shape) is :overlapping(_)
  expect shape.moved(step.map(x => 2.1 * x)).contact(shape) is :apart(_)
}

fn expect_usable(seed: u32) {
  var rng = random.new(seed)
  shape = any_fit_or_image(edit rng)
  displacement = any_displacement(edit rng, shape)
  moved = shape.moved(displacement)
  point = plus(edge_point(edit rng, shape), displacement)
  expect moved.contact(fitted([point])) is not :apart(_)
  expect moved.contains(moved.nearest_point(shape.center))
  for i, direction in samples.diagonal(point.map(_ => 1.0)) {
    (low, high) = moved.extent(direction)
    expect low <= point[i] <= high
  }
}

test "however far it's moved, a shape has extents, nearest points and contacts" (seed: u32) {
  expect_usable(seed)
}

test "any finite points can be moved, unless the numbers are huge" (
  corners: [[F64; 2]; 3],
  displacement: [F64; 2],
) {
  points: Points = corners[each(0, 1, 2)..].map(pair => copy pair[..])
  numbers = points.flat_map(each => each) + copy displacement[..]
  {
    shape = around(points)
    moved = shape.moved(displacement)
    expect moved.rank() == shape.rank()
    expect points.all(point => moved.contains(plus(point, displacement)))
  } catch problem {
    expect numbers.any(x => if problem is :overflow { x.abs() > 1e306 } else { not x.is_finite() })
  }
}

expect circle(0.0, 0.0).moved([1.0, 0.0, 0.0]) fails :invalid_displacement
expect circle(0.0, 0.0).moved([0.0]) fails :invalid_displacement
expect circle(0.0, 0.0).moved([F64.nan(), 0.0]) fails :invalid_displacement
expect circle(0.0, 0.0).moved([F64.infinity(), 0.0]) fails :invalid_displacement
expect fitted([[1e308]]).moved([1e308]) fails :overflow
expect fitted([[0.0], [1e308]]).moved([1e308]) fails :overflow
expect fitted([[0.0], [1e308]]).moved([-1e308]).contains([-1e308])
expect fitted([[-8e307, 0.0], [8e307, 0.0]]).moved([1e307, 1.0]).contains([9e307, 1.0])
