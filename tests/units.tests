// Checks that the units of the coordinates don't decide the shape.

import ellipsoid { Ellipsoid, Fit }
import ./helpers/samples { Points }

// A year of nanosecond times has about this middle, and reaches this far to each side of it.
const middle = 1.8e18
const half = 1.6e16

fn tight(points: Points) -> Fit {
  :tight(fit) = ellipsoid.enclose(points, 1e-6) else panic("the fit isn't tight")
  expect points.all(point => fit.ellipsoid.contains(point))
  fit
}

fn is_about(found: F64, expected: F64) -> Bool { found.is_near(expected, 0.01 * expected.abs()) }

fn has_radii(shape: Ellipsoid, radii: [F64]) -> Bool {
  shape.rank() == radii.size
    and every i in 0..radii.size { is_about(shape.axes[i].radius, radii[i]) }
}

const parts: Points = [[2.4e9, 0.9e-12], [2.4e9, 1.1e-12], [2.39e9, 1e-12], [2.41e9, 1e-12]]

const temperatures: Points = [
  [middle - half, 22.5],
  [middle + half, 22.5],
  [middle, 20.0],
  [middle, 25.0],
]

const five: Points = [[16.0, 28.0], [4.0, 12.0], [11.0, 21.0], [6.0, 23.0], [14.0, 17.0]]
const far_apart: Points = [[1e15, 0.0], [0.0, 1e-15]]

fn expect_five_far_apart(shape: Ellipsoid) {
  expect shape.rank() == 2 and is_about(shape.volume(), 157.08)
  expect shape.contains([12e15, 22e-15]) and not shape.contains([16e15, 12e-15])
}

test "parts in hertz and farads get an ellipse" {
  shape = tight(parts).ellipsoid
  expect has_radii(shape, [1e7, 1e-13])
  expect shape.contains([2.4e9, 1.09e-12]) and not shape.contains([2.4e9, 1.2e-12])
}

test "temperatures over a year of nanoseconds get an ellipse" {
  fit = tight(temperatures)
  shape = fit.ellipsoid
  expect shape.rank() == 2 and fit.support.map(each => each.index) == [0, 1, 2, 3]
  expect shape.contains([middle, 24.9])
  expect not shape.contains([middle, 25.2]) and not shape.contains([middle + 0.9 * half, 24.9])
}

test "a tilted ellipse keeps its area in units that are 1e30 apart" {
  expect_five_far_apart(tight(samples.mapped(five, far_apart, [0.0, 0.0])).ellipsoid)
}

test "temperatures that rise steadily over a year get a sharp segment" {
  points: Points = [
    [middle - half, 20.0],
    [middle, 22.5],
    [middle + half / 2.0, 23.75],
    [middle + half, 25.0],
  ]
  shape = tight(points).ellipsoid
  expect shape.rank() == 1 and shape.contains([middle, 22.5]) and not shape.contains([middle, 22.6])
}

test "so does a temperature that never changes" {
  shape = tight([[middle - half, 20.0], [middle, 20.0], [middle + half, 20.0]]).ellipsoid
  expect shape.rank() == 1 and not shape.contains([middle, 20.1])
}

test "noise around zero is a dimension, and zero isn't" {
  (z, rank) = each((1e-17, 3), (0.0, 2))
  points: Points = [[1.0, 0.0, z], [-1.0, 0.0, z], [0.0, 1.0, -z], [0.0, -1.0, -z]]
  expect tight(points).ellipsoid.rank() == rank
}

test "the range of temperatures is 20 to 25, over a week or a year" {
  points = samples.rescaled(temperatures, [each(1.0, 1.0 / 52.0), 1.0])
  (low, high) = tight(points).ellipsoid.extent([0.0, 1.0])
  expect low.is_near(20.0, 0.05) and high.is_near(25.0, 0.05)
}

test "a shadow that leaves out the time keeps both of the other coordinates" {
  points = temperatures.map(point => point + [0.5]) + [[middle, 22.5, 0.4], [middle, 22.5, 0.6]]
  shape = tight(points).ellipsoid
  expect shape.rank() == 3
  expect has_radii(shape.project([[0.0, 1.0, 0.0], [0.0, 0.0, 1.0]]), [2.5, 0.1])
}

test "changing units before a fit or after it gives the same ellipse and range" {
  shape = if each(true, false) {
    tight(samples.mapped(five, far_apart, [0.0, 0.0])).ellipsoid
  } else {
    tight(five).ellipsoid.transform(far_apart, [0.0, 0.0])
  }

  expect_five_far_apart(shape)
  (low, high) = shape.extent([0.0, 1.0])
  expect is_about(low, 11.456e-15) and is_about(high, 28.544e-15)
}

test "the nearest part to one with too much capacitance has the most that's allowed" {
  nearest = tight(parts).ellipsoid.nearest_point([2.4e9, 1.2e-12])
  expect is_about(nearest[0], 2.4e9) and is_about(nearest[1], 1.1e-12)
}

test "noise that's left when large terms cancel is a dimension too" {
  // The last coordinate is x / 1000, but with x's rounding, which is far more than its own.
  points = List.filled_by(20, i => {
    x = F64(i) / 7.0
    copy [x, 1.001 * x - x][..]
  })

  expect ellipsoid.enclose(points, 0.1).best_effort().ellipsoid.rank() == 2
  expect tight(points.map(point => copy [point[0], point[0] / 1000.0][..])).ellipsoid.rank() == 1
}
