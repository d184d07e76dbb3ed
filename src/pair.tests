// These allowances only matter if many roundings go the same way, which generated shapes don't
// show. So each is checked here by itself.

import /tests/helpers/shapes { circle }

test "a gap leaves room for how far `contains` may go beyond each shape" {
  (first, second) = (circle(0.0, 0.0), circle(5.0, 0.0))
  sharp = Pair { ..Pair(first, second), leeway: [] }
  (some(allowed), some(bare)) = (
    Pair(first, second).plane_along([1.0, 0.0]),
    sharp.plane_along([1.0, 0.0]),
  ) else panic("they should be apart")

  // Each circle's leeway is 4 epsilons, and is doubled.
  expect bare.gap - allowed.gap >= 14.0 * F64.epsilon()
}

test "a gap leaves room for the rounding of a move, even one that cancels another" {
  back = Pair(circle(0.0, 0.0), circle(5.0, 0.0)).moved([1e9, 0.0], 1.0).moved([-1e9, 0.0], 1.0)
  expect back.plane_along([1.0, 0.0]) is some(plane) and plane.gap <= 3.0 - 1e9 * F64.epsilon()
}

test "a move that's parallel to a plane only up to rounding isn't safe for ever" {
  plane = Plane { direction: [0.6, 0.8], gap: 1.0 }
  expect plane.safe_share([0.8, -0.6]) <= 1.0 / F64.epsilon()
}
