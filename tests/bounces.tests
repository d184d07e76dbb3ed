// Checks that a hit within a flat has a direction in that flat, so a part that bounces stays there.

import ./samples { Points, is_near }
import ./shapes { spanned }

test "two ellipses in a tilted plane hit within that plane" {
  half_axes: Points = [[2.0, 3.0, 0.0], [-3.0, 2.0, 1.0]]
  (part, post) = (spanned([0.0, 0.0, 0.0], half_axes), spanned([7.0, 17.0, 1.0], half_axes))
  :hit(hit) = part.sweep(post, [20.0, 30.0, 0.0]) else panic("it should be a hit")
  expect hit.share.is_near(0.32679, 1e-5)
  expect hit.direction is some(direction) and is_near(direction, [0.094927, 0.98697, 0.12994], 5e-6)
}
