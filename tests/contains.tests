// The claims say that points pass `contains`, so this checks what passing it means.

import ellipsoid { Axis }
import random
import ./helpers/exact { Exact }
import ./helpers/geometry { point_at }
import ./helpers/shapes { any_cloud, around }

// Returns limits on the factor by which the axes must grow to just reach the point. The heights are
// exact, and the limits allow `contains` a few rounding errors in each of its sums.
fn gauge_limits(axes: [Axis], center: [F64], point: [F64]) -> (F64, F64) {
  var gauge = 0.0, terms = 0.0
  for axis in axes {
    gauge = gauge.hypot(exact.height(point, center, axis.direction).ratio_to(Exact(axis.radius)))
    for i, x in axis.direction { terms += ((point[i] - center[i]) * x).abs() / axis.radius }
  }

  blur = F64(point.size + 4) * F64.epsilon() * terms
  (gauge - blur, gauge + blur)
}

test "contains agrees with exact geometry, up to rounding" (seed: u32) {
  var rng = random.new(seed)
  shape = around(any_cloud(edit rng))
  for frame in [shape.axes, shape.normals] {
    // This aims just inside or just outside the boundary, along the flat or across it.
    scale = 1.0 + rng.normal() * (10.0).powi(-rng.below(15))
    point = point_at(shape.center, frame, shapes.any_shares(edit rng, frame), scale)
    (along_low, along_high) = gauge_limits(shape.axes, shape.center, point)
    (across_low, across_high) = gauge_limits(shape.normals, shape.center, point)
    if shape.contains(point) {
      expect max(along_low, across_low) <= 1.0
    } else {
      expect max(along_high, across_high) > 1.0
    }
  }
}
