// Checks that the units of the coordinates don't decide the shape.

import ellipsoid { Ellipsoid }
import ./helpers/geometry { has_radii, is_about }
import ./helpers/samples { Points }
import ./helpers/shapes { now, tight }

// This is in nanoseconds.
const half_year = 1.6e16

const parts: Points = [[2.4e9, 0.9e-12], [2.4e9, 1.1e-12], [2.39e9, 1e-12], [2.41e9, 1e-12]]

const temperatures: Points = [
  [now - half_year, 22.5],
  [now + half_year, 22.5],
  [now, 20.0],
  [now, 25.0],
]

const five: Points = [[16.0, 28.0], [4.0, 12.0], [11.0, 21.0], [6.0, 23.0], [14.0, 17.0]]
const far_apart: Points = [[1e15, 0.0], [0.0, 1e-15]]

fn expect_five_far_apart(shape: Ellipsoid) {
  expect shape.rank() == 2 and is_about(shape.volume(), 157.08, 0.01)
  expect shape.contains([12e15, 22e-15]) and not shape.contains([16e15, 12e-15])
}

test "parts in hertz and farads get an ellipse" {
  shape = tight(parts).ellipsoid
  expect has_radii(shape, [1e7, 1e-13], 0.01)
  expect shape.contains([2.4e9, 1.09e-12]) and not shape.contains([2.4e9, 1.2e-12])
}

test "temperatures over a year of nanoseconds get an ellipse" {
  fit = tight(temperatures)
  shape = fit.ellipsoid
  expect shape.rank() == 2 and fit.support.map(each => each.index) == [0, 1, 2, 3]
  expect shape.contains([now, 24.9])
  expect not shape.contains([now, 25.2]) and not shape.contains([now + 0.9 * half_year, 24.9])
}

test "a tilted ellipse keeps its area in units that are 1e30 apart" {
  expect_five_far_apart(tight(samples.mapped(five, far_apart, [0.0, 0.0])).ellipsoid)
}

test "temperatures that rise steadily over a year get a sharp segment" {
  points: Points = [
    [now - half_year, 20.0],
    [now, 22.5],
    [now + half_year / 2.0, 23.75],
    [now + half_year, 25.0],
  ]
  shape = tight(points).ellipsoid
  expect shape.rank() == 1 and shape.contains([now, 22.5]) and not shape.contains([now, 22.6])
}

test "so does a temperature that never changes" {
  shape = tight([[now - half_year, 20.0], [now, 20.0], [now + half_year, 20.0]]).ellipsoid
  expect shape.rank() == 1 and not shape.contains([now, 20.1])
}

test "noise around zero is a dimension, and zero isn't" {
  (z, rank) = each((1e-17, 3), (0.0, 2))
  points: Points = [[1.0, 0.0, z], [-1.0, 0.0, z], [0.0, 1.0, -z], [0.0, -1.0, -z]]
  expect tight(points).ellipsoid.rank() == rank
}

test "the range of temperatures is 20 to 25, over a week or a year" {
  points = samples.rescaled(temperatures, [each(1.0, 1.0 / 52.0), 1.0])
  (low, high) = tight(points).ellipsoid.extent([0.0, 1.0])
  expect low.is_near(20.0, 0.05) and high.is_near(25.0, 0.05)
}

test "a shadow that leaves out the time keeps both of the other coordinates" {
  points = temperatures.map(point => point + [0.5]) + [[now, 22.5, 0.4], [now, 22.5, 0.6]]
  shape = tight(points).ellipsoid
  expect shape.rank() == 3
  expect has_radii(shape.project([[0.0, 1.0, 0.0], [0.0, 0.0, 1.0]]), [2.5, 0.1], 0.01)
}

test "changing units before a fit or after it gives the same ellipse and range" {
  shape = if each(true, false) {
    tight(samples.mapped(five, far_apart, [0.0, 0.0])).ellipsoid
  } else {
    tight(five).ellipsoid.transform(far_apart, [0.0, 0.0])
  }

  expect_five_far_apart(shape)
  (low, high) = shape.extent([0.0, 1.0])
  expect is_about(low, 11.456e-15, 0.01) and is_about(high, 28.544e-15, 0.01)
}

test "the nearest part to one with too much capacitance has the most that's allowed" {
  nearest = tight(parts).ellipsoid.nearest_point([2.4e9, 1.2e-12])
  expect is_about(nearest[0], 2.4e9, 0.01) and is_about(nearest[1], 1.1e-12, 0.01)
}

test "noise that's left when large terms cancel is a dimension too" {
  // The last coordinate is x / 1000, but with x's rounding, which is far more than its own.
  points = List.filled_by(20, i => {
    x = F64(i) / 7.0
    copy [x, 1.001 * x - x][..]
  })

  expect ellipsoid.enclose(points, 0.1).best_effort().ellipsoid.rank() == 2
  expect tight(points.map(point => copy [point[0], point[0] / 1000.0][..])).ellipsoid.rank() == 1
}
