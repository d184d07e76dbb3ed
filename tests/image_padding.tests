// Checks that any image is padded enough for rounding, and by no more than README.md says.

import math
import random
import ./helpers/geometry { unit }
import ./helpers/limits
import ./helpers/maps { AffineMap, any_map }
import ./helpers/samples { Points }
import ./helpers/shapes { any_cloud, around, edge_point, tilted_ellipse }

// Returns the factor by which the identity map lengthens each axis of an upright ellipse. With the
// slightest shear, it's padded as any map that mixes coordinates is.
fn growth_in_place(x: F64, y: F64, long: F64, short: F64) -> (F64, F64) {
  shape = around([[x + long, y], [x - long, y], [x, y + short], [x, y - short]])
  image = shape.transform([[1.0, each(0.0, 1e-30)], [0.0, 1.0]], [each(0.0, 1.0), 0.0])
  (image.axes[0].radius / shape.axes[0].radius, image.axes[1].radius / shape.axes[1].radius)
}

test "a thin ellipse at map coordinates grows as README.md says" {
  (long, short) = growth_in_place(500_000.0, 5_400_000.0, 1.0, 1e-5)
  expect 1.0 <= long <= 1.0001 and 1.0 <= short <= 1.03
}

test "a round ellipse with one large coordinate grows only by that coordinate's rounding" {
  (long, short) = growth_in_place(1e12, 0.0, 1.0, 0.99)
  expect 1.0 <= long <= 1.01 and 1.0 <= short <= 1.01
}

test "a shape that's seen almost edge on keeps its length" {
  squash = (10.0).pow(-F64(each(20..36)) / 2.0)
  image = tilted_ellipse().transform([[0.6, 0.8], [-0.8 * squash, 0.6 * squash]], [0.0, 0.0])

  // The padding is 3e-14 of this axis, which may grow by half the square root of that.
  expect 10.0 <= image.axes[0].radius <= 10.0 * (1.0 + 1e-7)
}

test "the padding stays small over a thousand turns" {
  var rng = random.new(3)
  var shape = around([[-1.0, 0.0, 0.0], [1.0, 0.0, 0.0]])
  for _ in 0..1000 {
    shape = shape.transform(samples.rotation(edit rng, 3), [0.0, 0.0, 0.0])
  }

  expect shape.rank() == 1 and shape.axes[0].radius.is_near(1.0, 1e-10)
  expect shape.normals.all(normal => normal.radius < 1e-10)
}

fn expect_images_within_limits(seed: u32) {
  var rng = random.new(seed)
  var shape = around(any_cloud(edit rng))
  for _ in 0..3 {
    whole = any_map(edit rng, shape)

    // A map that keeps scales is judged without its shift, which may pad as much as a move does.
    map = if whole.keeps_scales() {
      AffineMap { ..whole, shift: whole.shift.map(_ => 0.0) }
    } else {
      copy whole
    }

    image = shape.transform(map.matrix, map.shift)
    allowance = limits.image_blur(map, shape)
    center = samples.mapped([copy shape.center], map.matrix, map.shift)[0]
    for i, x in center { expect image.center[i].is_near(x, allowance) }

    radii = image.axes.map(axis => map.reach(shape.axes, axis.direction))
    (shortest, longest) = (radii.min() else 0.0, radii.max() else 0.0)
    thin_below = allowance.sqrt() * longest.sqrt()
    share = if map.keeps_scales() { limits.scale_limits(map, shape, image).1 } else { 0.0 }
    for i, radius in radii {
      limit = if shortest < thin_below {
        1.5 * allowance + thin_below
      } else {
        radius * (allowance / shortest)
      }

      expect radius <= image.axes[i].radius <= radius + max(limit, share * radius)
    }

    expect image.normals.all(normal => normal.radius <= 4.0 * allowance)
    shape = shape.transform(whole.matrix, whole.shift)
    if whole.keeps_scales() { limits.expect_move_within_limits(image, shape) }
  }
}

test "an image is the true one, with no more padding than README.md allows" (seed: u32) {
  expect_images_within_limits(seed)
}

test "a rescaled image's long axis doesn't lean along a far shorter one" {
  expect_images_within_limits(1749644998)
}

test "an extent is the true one, to within rounding" (seed: u32) {
  var rng = random.new(seed)
  shape = around(any_cloud(edit rng))
  direction = samples.gaussian(edit rng, 1, shape.dimension())[0]
  map = AffineMap { matrix: [unit(direction)], shift: [0.0] }
  (middle, reach) = (math.exact_dot(map.matrix[0], shape.center), map.reach(shape.axes, [1.0]))
  (low, high) = shape.extent(direction)
  limit = 4.0 * limits.image_blur(map, shape)
  expect middle - reach - limit <= low <= middle - reach
  expect middle + reach <= high <= middle + reach + limit
}

test "an image holds the images of points at the very edge of the original" (seed: u32) {
  var rng = random.new(seed)
  var shape = around(any_cloud(edit rng))
  for _ in 0..3 {
    map = any_map(edit rng, shape)
    image = shape.transform(map.matrix, map.shift)
    points = List.filled_by(10, _ => edge_point(edit rng, shape))
    expect samples.mapped(points, map.matrix, map.shift).all(point => image.contains(point))
    shape = image
  }
}

test "a needle through zero that's seen end on holds its points, though their terms cancel" {
  needle = around([[0.6, 0.8], [-0.6, -0.8], [-0.8e-14, 0.6e-14], [0.8e-14, -0.6e-14]])
  matrix: Points = [[-2.4, 1.8]]
  image = needle.transform(matrix, [0.0])
  var rng = random.new(5)
  points = List.filled_by(2000, _ => edge_point(edit rng, needle))
  expect samples.mapped(points, matrix, [0.0]).all(point => image.contains(point))
}
