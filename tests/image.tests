// Checks the answers and refusals of `transform`, `project` and `extent`. rescale.tests has what's
// special about the maps that keep each coordinate on its own scale.

import math { pi }
import random
import ./helpers/geometry { is_near }
import ./helpers/samples { Points }
import ./helpers/shapes { any_cloud, around, tilted_ellipse }

test "an invertible map moves the center, and scales the volume by its determinant" {
  image = tilted_ellipse().transform([[2.0, 1.0], [0.0, -3.0]], [1.0, 2.0])
  expect image.center[0].is_near(41.0, 1e-12) and image.center[1].is_near(-58.0, 1e-12)
  expect image.volume().is_near(6.0 * 50.0 * pi, 1e-9)
}

test "a singular map flattens, and a tall one embeds" {
  expect tilted_ellipse().transform([[0.1, 0.2], [0.3, 0.6]], [0.0, 0.0]).rank() == 1
  expect tilted_ellipse().transform([[0.0, 0.0]], [7.0]).rank() == 0

  raised = tilted_ellipse().transform([[1.0, 0.0], [0.0, 0.6], [0.0, 0.8]], [0.0, 0.0, 0.0])
  expect raised.rank() == 2 and raised.volume_in_flat().is_near(50.0 * pi, 1e-10)
}

test "a map that uses one coordinate twice gives a segment along the diagonal" {
  image = tilted_ellipse().transform([[1.0, 0.0], [1.0, 0.0]], [0.0, 0.0])
  expect image.rank() == 1 and is_near(image.center, [10.0, 10.0], 1e-3)
  expect image.axes[0].radius.is_near(10.198, 1e-3) and image.contains([17.0, 17.0])
  expect not image.contains([17.3, 17.3]) and not image.contains([17.0, 17.000001])
}

test "a shadow's coordinates are distances along the directions" {
  shadow = tilted_ellipse().project([[-8.0, 6.0]])
  expect shadow.center[0].is_near(4.0, 1e-12) and shadow.axes[0].radius.is_near(5.0, 1e-12)

  scale = each(5e-324, 1.0, 1e300)
  (low, high) = tilted_ellipse().extent([3.0 * scale, 4.0 * scale])
  expect low.is_near(12.0, 1e-12) and high.is_near(32.0, 1e-12)
}

test "a segment's extent across itself is one value" {
  (low, high) = around([[0.0, 3.0], [5.0, 3.0]]).extent([0.0, -1.0])
  expect low <= -3.0 <= high and high - low < 1e-12
}

test "an image holds the images of the points" (seed: u32) {
  var rng = random.new(seed)
  var points = any_cloud(edit rng), shape = around(points)
  for _ in 0..3 {
    matrix = samples.gaussian(edit rng, rng.between(1, 5), shape.dimension()).map(row => {
      row.map(x => x * [1.0, 1.0, 0.0, (10.0).powi(rng.between(-17, 17))][rng.below(4)])
    })

    shift = matrix.map(row => if rng.chance(0.5) { -math.dot(row, shape.center) } else { 0.0 })
    image = shape.transform(matrix, shift)
    points = samples.mapped(points, matrix, shift)
    expect points.all(point => image.contains(point)) and image.rank() <= shape.rank()
    shape = image
  }
}

test "a shadow and an extent hold the points' shadows" (seed: u32) {
  var rng = random.new(seed)
  points = any_cloud(edit rng)
  shape = around(points)
  directions = copy samples.rotation(edit rng, shape.dimension()).first_items(rng.between(1, 3))
  shadow = shape.project(directions)
  (low, high) = shape.extent(directions[0])
  for point in samples.mapped(points, directions, directions.map(_ => 0.0)) {
    expect shadow.contains(point) and low <= point[0] <= high
  }
}

test "an image leaves out the images of points that are just outside" (seed: u32) {
  var rng = random.new(seed)
  matrix = samples.rotation(edit rng, 3).map(row => copy [50.0 * row[0], 0.1 * row[1]][..])
  shift = [1.0, 2.0, 3.0]
  angle = math.tau * rng.float()
  (a, b) = (1.00000001 * angle.cos(), 1.00000001 * angle.sin())
  outside: Points = [[10.0 + 6.0 * a - 4.0 * b, 20.0 + 8.0 * a + 3.0 * b]]
  expect not tilted_ellipse()
    .transform(matrix, shift)
    .contains(samples.mapped(outside, matrix, shift)[0])
}

test "subnormal numbers in the matrix or the points lose no point" {
  (size, factor) = each((1.0, 5e-324), (5e-324, 1e300))
  points: Points = [[0.0, 0.0], [-82.0 * size, 0.0], [0.0, 238.0 * size]]
  matrix: Points = [[0.0, 0.0], [factor, factor]]
  image = around(points).transform(matrix, [0.0, 0.0])
  expect samples.mapped(points, matrix, [0.0, 0.0]).all(point => image.contains(point))
}

test "any finite map gives an image that holds the points, unless it overflows" (
  pairs: [[F64; 2]; 3],
  rows: [[F64; 2]; 2],
  shift: [F64; 2],
) {
  (points, matrix) = (pairs.map(pair => copy pair[..]), rows.map(row => copy row[..]))
  numbers = (points + matrix).flat_map(each => each) + copy shift[..]
  image = around(points).transform(matrix, shift) catch problem {
    expect numbers.any(x => if problem is :overflow { x.abs() > 1e150 } else { not x.is_finite() })
    return
  }

  expect samples.mapped(points, matrix, shift).all(point => image.contains(point))
}

test "any direction gives a shadow and an extent, unless the shape is huge" (
  pairs: [[F64; 2]; 3],
  direction: [F64; 2],
) {
  points = pairs.map(pair => copy pair[..])
  shape = around(points) catch _ { return }
  (x, y) = (direction[0], direction[1])
  _ = (shape.project([[x, y], [-y, x]]), shape.extent(direction)) catch problem {
    expect match problem {
      :zero_direction(_) => x == 0.0 and y == 0.0
      :not_finite(_) => not (x.is_finite() and y.is_finite())
      :overflow => points.any(point => point.any(each => each.abs() > 1e306))
      else => false
    }

    return
  }
}

test "directions may be up to 1e-6 from a right angle, on either side and at any length" {
  (side, length) = (each(1.0, -1.0), each(1e-300, 1.0, 1e300))
  shape = tilted_ellipse()
  expect shape.project([[3.0, 0.0], [side * 0.99e-6 * length, length]]).rank() == 2
  expect shape.project([[3.0, 0.0], [side * 1.01e-6 * length, length]]) fails :not_perpendicular(1)
  expect shape.project([[3.0, 0.0], [side * length, 0.0]]) fails :not_perpendicular(1)
}

test "an extent is finite or refused, however near the largest F64 it ends" {
  side = each(1.0, -1.0)
  var refused = 0
  for step in 0..40 {
    end = F64.max_value() * (1.0 - F64(step) * F64.epsilon())
    segment = around([[0.5 * end], [end]])
    _ = segment.project([[side]]) catch :overflow { continue }
    (low, high) = segment.extent([side]) catch :overflow {
      refused += 1
      continue
    }

    expect -F64.infinity() < low <= side * end <= high < F64.infinity()
  }

  // Just a few of these have a shadow whose center and radius fit, but whose sum doesn't.
  expect 0 < refused < 20
}

expect tilted_ellipse().transform([[1.0, 0.0], [1.0]], [0.0, 0.0]) fails :wrong_dimension(1)
expect tilted_ellipse().transform([[F64.nan(), 0.0]], [0.0]) fails :not_finite(0)
expect tilted_ellipse().transform([[1.0, 0.0]], [0.0, 0.0]) fails :invalid_shift
expect tilted_ellipse().transform([[1.0, 0.0]], [F64.nan()]) fails :invalid_shift
expect tilted_ellipse().transform([[1e308, 0.0]], [0.0]) fails :overflow
expect tilted_ellipse().transform([[1.0]], [F64.nan()]) fails :wrong_dimension(0)
expect tilted_ellipse().project([[1.0, 0.0], [1.0, 1.0]]) fails :not_perpendicular(1)
expect tilted_ellipse().project([[1.0, 0.0], [0.0, 1.0], [1.0, 0.0]]) fails :not_perpendicular(2)
expect tilted_ellipse().project([[1.0, 0.0], [0.0, -0.0]]) fails :zero_direction(1)
expect tilted_ellipse().project([[1.0, 0.0], [0.0, F64.infinity()]]) fails :not_finite(1)
expect tilted_ellipse().project([]).dimension() == 0
expect tilted_ellipse().extent([0.0, 0.0]) fails :zero_direction(0)
expect tilted_ellipse().extent([1.0]) fails :wrong_dimension(0)
