// Checks that the units of the coordinates don't decide the shape.

import ./helpers/geometry { has_radii }
import ./helpers/samples
import ./helpers/shapes { now, temperatures, tight }

test "the range of temperatures is 20 to 25, over a week or a year" {
  points = samples.rescaled(temperatures, [each(1.0, 1.0 / 52.0), 1.0])
  (low, high) = tight(points).ellipsoid.extent([0.0, 1.0])
  expect low.is_near(20.0, 0.05) and high.is_near(25.0, 0.05)
}

test "a shadow that leaves out the time keeps both of the other coordinates" {
  points = temperatures.map(point => point + [0.5]) + [[now, 22.5, 0.4], [now, 22.5, 0.6]]
  shape = tight(points).ellipsoid
  expect shape.rank() == 3
  expect has_radii(shape.project([[0.0, 1.0, 0.0], [0.0, 0.0, 1.0]]), [2.5, 0.1], 0.01)
}
