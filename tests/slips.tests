// Checks that a moved shape is padded enough for rounding, and by no more than README.md says.

import ellipsoid { Ellipsoid }
import random { Rng }
import ./helpers/geometry { plus, widths }
import ./helpers/limits
import ./helpers/samples
import ./helpers/shapes { any_cloud, around, edge_point, fitted, spanned }

// Returns a fit, an image or a projection, in any units.
fn any_fit_or_image(edit rng: Rng) -> Ellipsoid {
  cloud = any_cloud(edit rng)
  n = cloud[0].size
  units = samples.any_units(edit rng, n, [0.0, 5.0, 40.0])
  shape = around(samples.rescaled(cloud, units))
  match rng.below(6) {
    0 => shape.transform(samples.rotation(edit rng, n), units.map(_ => 0.0))
    1 => shape.transform(samples.diagonal(units), units.map(_ => 0.0))
    2 => shape.project(samples.any_picks(edit rng, n))
    else => shape
  }
}

// Each coordinate may stay, go to zero, or move by anything from a sliver to far beyond its digits.
fn any_displacement(edit rng: Rng, shape: Ellipsoid) -> List<F64> {
  reaches = widths(shape.axes + shape.normals, shape.dimension())
  digits = [3.0, 16.0, 20.0, 200.0][rng.below(4)]
  List.filled_by(reaches.size, i => {
    far = rng.normal() * min(reaches[i] * (10.0).pow((digits + 3.0) * rng.float() - 3.0), 1e300)
    [0.0, -shape.center[i], far, far][rng.below(4)]
  })
}

fn expect_held(seed: u32) {
  var rng = random.new(seed)
  for _ in 0..5 {
    var shape = any_fit_or_image(edit rng)
    for _ in 0..3 {
      displacement = any_displacement(edit rng, shape)
      moved = shape.moved(displacement)
      expect moved.rank() == shape.rank() and moved.center == plus(shape.center, displacement)
      for _ in 0..10 {
        expect moved.contains(plus(edge_point(edit rng, shape), displacement))
      }

      shape = moved
    }
  }
}

test "a moved shape keeps its rank, and holds the very edge of the original" (seed: u32) {
  expect_held(seed)
}

test "normals that are over 1e140 times as thick as each other still hold the edge" {
  expect_held(each(1195553, 3507022, 5198641))
}

test "a huge slip can turn the normals far, and they still hold the edge" {
  expect_held(each(941, 945, 967))
}

fn expect_moves_within_limits(seed: u32) {
  var rng = random.new(seed)
  for _ in 0..5 {
    var shape = any_fit_or_image(edit rng)
    for _ in 0..3 {
      moved = shape.moved(any_displacement(edit rng, shape))
      limits.expect_move_within_limits(shape, moved)
      shape = moved
    }
  }
}

test "a move pads each radius and each coordinate by no more than README.md says" (seed: u32) {
  expect_moves_within_limits(seed)
}

test "a normal that gets far thicker doesn't lean along the axes or the other normals" {
  expect_moves_within_limits(each(3, 667, 4931, 8413, 9099, 357883))
}

test "a flat that's chosen anew holds the edge, and keeps a narrow coordinate's range" {
  expect_held(146816)
  expect_moves_within_limits(each(198535, 216887, 258660))
}

test "a flat that's turned from a lost coordinate gets only a little shorter or thicker" {
  expect_moves_within_limits(each(1287691839, 317961735, 1201145, 6734254))
}

test "a move that takes all of one coordinate's digits leaves the other's range" {
  half_axes: samples.Points = [[6.0, 8.0], [-4.0, 3.0]]
  rank = each(1, 2)
  var shape = spanned([10.0, 20.0], half_axes[..rank])
  displacement = [each(1.7e18, 1e40, 1e150, -1e300), 0.0]
  for _ in 0..2 {
    (_, before) = shape.extent([0.0, 1.0])
    shape = shape.moved(displacement)
    (_, after) = shape.extent([0.0, 1.0])
    expect shape.rank() == rank and (after - 20.0).is_near(before - 20.0, 5e-5 * (before - 20.0))
  }
}

test "a disc that's moved beyond its digits is still level" {
  shape = shapes.disc().moved([1e20, each(0.0, 1e20), 0.0])
  expect shape.rank() == 2 and shape.normals[0].direction.map(x => x.abs()) == [0.0, 0.0, 1.0]
}

test "a thousand moves leave a tilted flat thin" {
  var rng = random.new(each(0..5))
  var points = samples.tilted(edit rng, 6, [1.0, each(1.0, 1e-13, 0.0), 0.0, 0.0], 1.0)
  var shape = around(points)
  rank = shape.rank()
  for _ in 0..1000 {
    displacement = shape.center.map(_ => rng.normal())
    shape = shape.moved(displacement)
    points = points.map(point => plus(point, displacement))
  }

  expect shape.rank() == rank and points.all(point => shape.contains(point))
  expect shape.normals.all(normal => normal.radius < 1e-10)
}

fn expect_usable(seed: u32) {
  var rng = random.new(seed)
  shape = any_fit_or_image(edit rng)
  displacement = any_displacement(edit rng, shape)
  moved = shape.moved(displacement)
  point = plus(edge_point(edit rng, shape), displacement)
  expect moved.contact(fitted([point])) is not :apart(_)
  expect moved.contains(moved.nearest_point(shape.center))
  expect shape.sweep(moved, displacement) is :hit(_)
  for i, direction in samples.diagonal(point.map(_ => 1.0)) {
    (low, high) = moved.extent(direction)
    expect low <= point[i] <= high
  }
}

test "however far it's moved, a shape has extents, nearest points and collisions" (seed: u32) {
  expect_usable(seed)
}

test "a region in degrees Celsius holds its points in kelvins, even if it's flat" {
  var rng = random.new(each(0..50))
  points = samples.tilted(edit rng, 8, [1.0, each(1.0, 1e-9, 0.0)], 20.0)
  shape = fitted(points).moved([273.15, 0.0])
  expect points.all(point => shape.contains(plus(point, [273.15, 0.0])))
}

test "an ordinary move keeps the directions of the axes, even where any others would do" {
  shape = spanned([1.0, 2.0, 3.0], [[0.6, 0.8, 0.0], [-0.8, 0.6, 0.0]])
  moved = shape.moved([1000.0, 0.0, 0.1])
  for i, axis in moved.axes {
    expect axis.direction == shape.axes[i].direction and axis.radius.is_near(1.0, 1e-12)
  }
}

test "a flat that was at zero allows for the rounding of its new place" {
  shape = shapes.disc().moved([0.0, 0.0, 0.3])
  expect shape.contains([0.5, 0.0, 0.1 + 0.2]) and not shape.contains([0.5, 0.0, 0.3 + 1e-15])
}

test "many moves along one coordinate don't blur a flat in another" {
  var shape = fitted([[0.0, 5.0]])
  for _ in 0..10_000 { shape = shape.moved([0.01, 0.0]) }
  expect widths(shape.normals, 2).all(width => width < 1e-9)
}

test "any finite points can be moved, unless the numbers are huge" (
  corners: [[F64; 2]; 3],
  displacement: [F64; 2],
) {
  points: samples.Points = corners[each(0, 1, 2)..].map(pair => copy pair[..])
  numbers = points.flat_map(each => each) + copy displacement[..]
  {
    shape = around(points)
    moved = shape.moved(displacement)
    expect moved.rank() == shape.rank()
    expect points.all(point => moved.contains(plus(point, displacement)))
  } catch problem {
    expect numbers.any(x => if problem is :overflow { x.abs() > 1e306 } else { not x.is_finite() })
  }
}

expect fitted([[0.0], [1e308]]).moved([1e308]) fails :overflow
expect fitted([[0.0], [1e308]]).moved([-1e308]).contains([-1e308])
expect fitted([[-8e307, 0.0], [8e307, 0.0]]).moved([1e307, 1.0]).contains([9e307, 1.0])
