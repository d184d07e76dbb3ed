// Checks that a moved shape is padded enough for rounding, and by no more than README.md says.

import ellipsoid { Ellipsoid }
import random { Rng }
import ./samples { plus }
import ./shapes { any_cloud, around, edge_point, fitted, spanned, widths }

// Returns a fit, an image or a projection, in any units.
fn any_shape(edit rng: Rng) -> Ellipsoid {
  cloud = any_cloud(edit rng)
  n = cloud[0].size
  units = samples.any_units(edit rng, n, [0.0, 5.0, 40.0][rng.below(3)])
  shape = around(samples.rescaled(cloud, units))
  match rng.below(6) {
    0 => shape.transform(samples.rotation(edit rng, n), units.map(_ => 0.0))
    1 => shape.transform(samples.diagonal(units), units.map(_ => 0.0))
    2 => shape.project(samples.any_picks(edit rng, n))
    else => shape
  }
}

// Each coordinate may stay, go to zero, or move by anything from a sliver to far beyond its digits.
fn any_displacement(edit rng: Rng, shape: Ellipsoid) -> List<F64> {
  reaches = widths(shape.axes + shape.normals, shape.dimension())
  digits = [3.0, 16.0, 20.0, 200.0][rng.below(4)]
  List.filled_by(reaches.size, i => {
    far = rng.normal() * min(reaches[i] * (10.0).pow((digits + 3.0) * rng.float() - 3.0), 1e300)
    [0.0, -shape.center[i], far, far][rng.below(4)]
  })
}

fn expect_held(seed: u32) {
  var rng = random.new(seed)
  for _ in 0..5 {
    var shape = any_shape(edit rng)
    for _ in 0..3 {
      displacement = any_displacement(edit rng, shape)
      moved = shape.moved(displacement)
      expect moved.rank() == shape.rank() and moved.center == plus(shape.center, displacement)
      for _ in 0..10 {
        expect moved.contains(plus(edge_point(edit rng, shape), displacement))
      }

      shape = moved
    }
  }
}

test "a moved shape keeps its rank, and holds the very edge of the original" (seed: u32) {
  expect_held(seed)
}

test "a huge slip can turn the normals far, and they still hold the edge" {
  expect_held(each(941, 945, 967))
}

test "a region in degrees Celsius holds its points in kelvins, even if it's flat" {
  var rng = random.new(each(0..50))
  points = samples.tilted(edit rng, 8, [1.0, each(1.0, 1e-9, 0.0)], 20.0)
  shape = fitted(points).moved([273.15, 0.0])
  expect points.all(point => shape.contains(plus(point, [273.15, 0.0])))
}

test "an ordinary move keeps the directions of the axes, even where any others would do" {
  shape = spanned([1.0, 2.0, 3.0], [[0.6, 0.8, 0.0], [-0.8, 0.6, 0.0]])
  moved = shape.moved([1000.0, 0.0, 0.1])
  for i, axis in moved.axes {
    expect axis.direction == shape.axes[i].direction and axis.radius.is_near(1.0, 1e-12)
  }
}

test "a flat that was at zero allows for the rounding of its new place" {
  shape = shapes.disc().moved([0.0, 0.0, 0.3])
  expect shape.contains([0.5, 0.0, 0.1 + 0.2]) and not shape.contains([0.5, 0.0, 0.3 + 1e-15])
}

test "many moves along one coordinate don't blur a flat in another" {
  var shape = fitted([[0.0, 5.0]])
  for _ in 0..10_000 { shape = shape.moved([0.01, 0.0]) }
  expect widths(shape.normals, 2).all(width => width < 1e-9)
}

test "any finite points can be moved, unless the numbers are huge" (
  corners: [[F64; 2]; 3],
  displacement: [F64; 2],
) {
  points: samples.Points = corners[each(0, 1, 2)..].map(pair => copy pair[..])
  numbers = points.flat_map(each => each) + copy displacement[..]
  {
    shape = around(points)
    moved = shape.moved(displacement)
    expect moved.rank() == shape.rank()
    expect points.all(point => moved.contains(plus(point, displacement)))
  } catch problem {
    expect numbers.any(x => if problem is :overflow { x.abs() > 1e306 } else { not x.is_finite() })
  }
}

expect fitted([[0.0], [1e308]]).moved([1e308]) fails :overflow
expect fitted([[0.0], [1e308]]).moved([-1e308]).contains([-1e308])
