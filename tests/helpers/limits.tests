// The limits that README.md puts on padding, written out from its words.

import ellipsoid { Ellipsoid }
import math
import ./geometry { longest_radius, widths, worst_share }
import ./maps { AffineMap }

// This is README.md's `image_blur`.
pub fn image_blur(map: AffineMap, shape: Ellipsoid) -> F64 {
  sizes = shape.center.map(x => x.abs() + longest_radius(shape))
  var largest = 0.0, stretch = 0.0
  for i, row in map.matrix {
    largest = max(largest, math.dot(row.map(x => x.abs()), sizes) + map.shift[i].abs())
    for x in row { stretch = stretch.hypot(x) }
  }

  (m, n) = (F64(map.matrix.size), F64(shape.dimension()))
  thickness = shape.normals.map(normal => normal.radius).max() else 0.0
  m * (2e-15 * (m + n) * largest + stretch * thickness)
}

// These are README.md's `scale_blur` for each coordinate of the image, and its `scale_share`.
pub fn scale_limits(map: AffineMap, shape: Ellipsoid, image: Ellipsoid) -> (List<F64>, F64) {
  n = shape.dimension()
  (along, across) = (widths(shape.axes, n), widths(shape.normals, n))
  before = List.filled_by(n, i => {
    1e-14 * F64(n * n) * (shape.center[i].abs() + along[i]) + 4.0 * F64(n) * across[i]
  })

  after = map.matrix.map(row => math.dot(row, before).abs())
  share = max(worst_share(shape.axes, before), worst_share(image.axes, after))
  (after, share)
}

// Returns README.md's `move_blur` for each coordinate.
pub fn move_blurs(shape: Ellipsoid, moved: Ellipsoid) -> List<F64> {
  n = shape.dimension()
  reaches = widths(shape.axes + shape.normals, n)
  own = List.filled_by(n, i => 1e-14 * F64(n * n) * (moved.center[i].abs() + reaches[i] + 1e-300))
  floor = 1e-100 * (own.max() else 0.0)
  own.map(blur => max(blur, floor))
}

// Checks a moved shape against each of README.md's limits for a move.
pub fn expect_move_within_limits(shape: Ellipsoid, moved: Ellipsoid) {
  (n, blur) = (shape.dimension(), move_blurs(shape, moved))
  (before, after) = (widths(shape.axes + shape.normals, n), widths(moved.axes + moved.normals, n))
  share = worst_share(shape.axes, blur)

  // A flat that loses a coordinate may be turned. That shortens an axis, and costs some thickness.
  has_lost = any i in 0..n {
    4.0 * F64.epsilon() * (moved.center[i].abs() + before[i]) > before[i]
  }

  (least, times) = if has_lost and shape.rank() < n { (-share, 4.0) } else { (0.0, 1.0) }
  for k, axis in shape.axes {
    growth = moved.axes[k].radius / axis.radius - 1.0
    if share <= 5e-5 {
      expect moved.axes[k].direction == axis.direction and growth <= share
    }

    if share <= 1.0 { expect least <= growth <= 20.0 * share }
  }

  (thickness, thickened) = (widths(shape.normals, n).map(x => times * x), widths(moved.normals, n))
  is_plump = shape.rank() == n and worst_share(shape.axes, before) <= 1e8
  for i, width in before {
    expect after[i] <= 10.0 * F64(n) * width + 2.0 * blur[i]
    if is_plump { expect after[i] <= 1.00005 * width + 2.0 * blur[i] }
    if share <= 1.0 {
      expect after[i] <= (1.0 + share) * width + thickness[i] + 2.0 * blur[i]
      expect thickened[i] <= 2.0 * thickness[i] + share * width + blur[i]
    }
  }

  all = moved.axes + moved.normals
  for i, axis in all {
    for j, other in all {
      expect math.dot(axis.direction, other.direction).is_near(F64(Int(i == j)), 1e-13)
    }
  }
}
