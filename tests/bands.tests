// Checks that a thin band stays thin through a projection or a change of units.

import ellipsoid { Ellipsoid }
import ./samples { Points }
import ./shapes { fitted }

// This is about today, in nanoseconds.
const now = 1.8e18

// As (time, set point, reading), a ramp of two seconds whose reading follows to within 1 mV.
const ramp: Points = [
  [now - 1e9, 0.0, 0.0],
  [now + 1e9, 100.0, 100.0],
  [now, 50.0, 49.999],
  [now, 50.0, 50.001],
]

fn ramp_in(nanoseconds: F64) -> Points {
  ramp.map(point => copy [point[0] / nanoseconds, point[1], point[2]][..])
}

fn stays_near_ramp(shape: Ellipsoid, direction: [F64]) -> Bool {
  (low, high) = shape.extent(direction)
  -1.0 <= low and high <= 101.0
}

test "a reading stays near its set point once the time is projected away, in any unit of time" {
  points = ramp_in(each(1.0, 1e3, 1e6, 1e9))
  shadow = fitted(points).project([[0.0, 1.0, 0.0], [0.0, 0.0, 1.0]])
  expect shadow.rank() == 2 and points.all(point => shadow.contains(point[1..]))
  expect not shadow.contains([50.0, 50.003])
  expect stays_near_ramp(shadow, [1.0, 0.0]) and stays_near_ramp(shadow, [0.0, 1.0])
}

test "and once the set point is put in millivolts" {
  (nanoseconds, factors) = (each(1.0, 1e3, 1e6, 1e9), [1.0, 1000.0, 1.0])
  points = ramp_in(nanoseconds)
  image = fitted(points).transform(samples.diagonal(factors), [0.0, 0.0, 0.0])
  expect image.rank() == 2 and samples.rescaled(points, factors).all(point => image.contains(point))
  expect not image.contains([now / nanoseconds, 50_000.0, 50.003])
  expect stays_near_ramp(image, [0.0, 0.0, 1.0])
}
