// Checks that a move's rounding doesn't run along a flat's slope into the other coordinates.

import ./shapes { fitted }

// This is about today, in nanoseconds. Times there are 256 apart.
const now = 1.8e18

test "a ramp that's shorter than a move's rounding keeps its range, in any unit of voltage" {
  volt = each(1.0, 300.0, 1000.0, 1e4, 1e6)
  ramp = fitted([[0.0, 0.0], [200.0, volt]]).moved([now, 0.0])
  (low, high) = ramp.extent([0.0, 1.0])
  expect ramp.rank() == 1 and -0.001 * volt <= low and high <= 1.001 * volt
  expect ramp.contains([now, 0.0]) and ramp.contains([now + 200.0, volt])
  expect not ramp.contains([now, 1.1 * volt]) and not ramp.contains([now - 512.0, 1.2 * volt])
  expect ramp.contact(fitted([[now - 512.0, 1.2 * volt]])) is :apart(_)
}
