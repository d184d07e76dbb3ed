// Checks that the units of the coordinates don't decide which points a fit passes.

import ellipsoid { Ellipsoid }
import random
import ./helpers/balls { ball_in_any_units }
import ./helpers/geometry { has_radii, is_about }
import ./helpers/samples { Points }
import ./helpers/shapes { half_year, now, radio_parts, temperatures, tight }

test "parts in hertz and farads get an ellipse" {
  shape = tight(radio_parts).ellipsoid
  expect has_radii(shape, [1e7, 1e-13], 0.01)
  expect shape.contains([2.4e9, 1.09e-12]) and not shape.contains([2.4e9, 1.2e-12])
}

test "temperatures over a year of nanoseconds get an ellipse" {
  fit = tight(temperatures)
  shape = fit.ellipsoid
  expect shape.rank() == 2 and fit.support.map(each => each.index) == [0, 1, 2, 3]
  expect shape.contains([now, 24.9])
  expect not shape.contains([now, 25.2]) and not shape.contains([now + 0.9 * half_year, 24.9])
}

test "temperatures that rise steadily over a year get a sharp segment" {
  points: Points = [
    [now - half_year, 20.0],
    [now, 22.5],
    [now + half_year / 2.0, 23.75],
    [now + half_year, 25.0],
  ]
  shape = tight(points).ellipsoid
  expect shape.rank() == 1 and shape.contains([now, 22.5]) and not shape.contains([now, 22.6])
}

test "a temperature that never changes over a year gets a sharp segment" {
  shape = tight([[now - half_year, 20.0], [now, 20.0], [now + half_year, 20.0]]).ellipsoid
  expect shape.rank() == 1 and not shape.contains([now, 20.1])
}

const five: Points = [[16.0, 28.0], [4.0, 12.0], [11.0, 21.0], [6.0, 23.0], [14.0, 17.0]]
const far_apart: Points = [[1e15, 0.0], [0.0, 1e-15]]

fn expect_five_far_apart(shape: Ellipsoid) {
  expect shape.rank() == 2 and is_about(shape.volume(), 157.08, 0.01)
  expect shape.contains([12e15, 22e-15]) and not shape.contains([16e15, 12e-15])
}

test "a tilted ellipse keeps its area in units that are 1e30 apart" {
  expect_five_far_apart(tight(samples.mapped(five, far_apart, [0.0, 0.0])).ellipsoid)
}

test "changing units before a fit or after it gives the same ellipse and range" {
  shape = if each(true, false) {
    tight(samples.mapped(five, far_apart, [0.0, 0.0])).ellipsoid
  } else {
    tight(five).ellipsoid.transform(far_apart, [0.0, 0.0])
  }

  expect_five_far_apart(shape)
  (low, high) = shape.extent([0.0, 1.0])
  expect is_about(low, 11.456e-15, 0.01) and is_about(high, 28.544e-15, 0.01)
}

test "a fit is tight, has the data's rank and passes the same points, in any units" (seed: u32) {
  var rng = random.new(seed)
  for _ in 0..10 {
    ball = ball_in_any_units(edit rng)
    ball.expect_matches(edit rng, tight(ball.points(edit rng)).ellipsoid)
  }
}
