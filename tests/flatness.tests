// Checks that a fit has just as many dimensions as its data.

import ./samples { Points }
import ./shapes { around }

test "a timed track keeps its width, whichever way it heads" {
  (east, north) = each((1.0, 0.0), (0.6, 0.8), (-0.8, 0.6))

  // It's 1 km long and 1 mm wide, and takes a second. The last point is 3 mm to its side.
  points: Points = [(0.0, 0.0), (1000.0, 0.0), (500.0, 0.001), (500.0, 0.003)].map(
    ((along, across)) => {
      nanoseconds = 1.7e18 + 1e6 * along
      copy [nanoseconds, along * east - across * north, along * north + across * east][..]
    }
  )

  shape = around(points[..3])
  expect shape.rank() == 2 and not shape.contains(points[3])
}
