// Checks that a change of units or a projection onto coordinates is padded enough for rounding, and
// widens ranges and bands by no more than README.md says.

import ellipsoid { Axis, Ellipsoid }
import math
import random { Rng }
import ./helpers/geometry { widths }
import ./helpers/limits
import ./helpers/maps { AffineMap, any_rescaling }
import ./helpers/samples { Points }
import ./helpers/shapes { any_cloud, around, edge_point, fitted, now }

test "a rescaled image holds the original's edge, and pads each coordinate as README.md says" (
  seed: u32,
) {
  var rng = random.new(seed)
  for _ in 0..5 {
    cloud = any_cloud(edit rng)
    var shape = around(samples.rescaled(cloud, samples.units_within(edit rng, cloud[0].size, 25.0)))
    for _ in 0..2 {
      map = any_rescaling(edit rng, shape.dimension())
      image = shape.transform(map.matrix, map.shift)
      points = List.filled_by(10, _ => edge_point(edit rng, shape))
      expect samples.mapped(points, map.matrix, map.shift).all(point => image.contains(point))
      expect image.rank() <= shape.rank()

      (blurs, share) = limits.scale_limits(map, shape, image)
      (along, across) = (widths(image.axes, blurs.size), widths(image.normals, blurs.size))
      for i, row in map.matrix {
        width = math.dot(row, widths(shape.axes, row.size)).abs()
        expect along[i] + across[i] <= (1.0 + share) * width + blurs[i]
      }

      shape = image
    }
  }
}

test "a change of units holds the edge of a shape that's nearly flat in several ways" {
  rows: Points = [[1.0, 0.0, 0.0], [0.3, 1e-13, 0.0], [0.0, 0.0, 1.0]]
  var rng = random.new(each(0..200))
  shape = around(samples.mapped(samples.gaussian(edit rng, 6, 3), rows, [0.0, 0.0, 0.0]))
  factors = [1.7, 0.9, 1e-20]
  image = shape.transform(samples.diagonal(factors), [0.0, 0.0, 0.0])
  points = List.filled_by(20, _ => edge_point(edit rng, shape))
  expect samples.rescaled(points, factors).all(point => image.contains(point))
}

test "a coordinate with few digits stays sharp beside a wide one, at a small cost in length" {
  shape = around([[1e20, 1e12], [-1e20, 1e12], [0.0, 1e12 + 1.0], [0.0, 1e12 - 1.0]])
  image = shape.transform([[3.0, 0.0], [0.0, 3.0]], [0.0, 0.0])
  for i, axis in image.axes { expect 3.0 <= axis.radius / shape.axes[i].radius <= 3.003 }
}

test "a tilted needle keeps its width through a change of units, and its ranges give a little" {
  needle = around([[0.6, 0.8], [-0.6, -0.8], [-0.8e-13, 0.6e-13], [0.8e-13, -0.6e-13]])
  factor = each(1.0, 1e-30)
  image = needle.transform([[1.0, 0.0], [0.0, factor]], [0.0, 0.0])
  expect image.rank() == 2 and 1.0 <= image.volume() / needle.volume() / factor <= 1.15
  for i, width in widths(image.axes, 2) {
    expect 1.0 <= width / widths(needle.axes, 2)[i] / [1.0, factor][i] <= 1.0025
  }
}

test "the padding stays small over a thousand changes of unit" {
  var rng = random.new(each(0..5))
  var shape = around([[1.0, 3.0, 0.0, 7.0], [2.0, 5.0, 0.0, 7.0]]), units = List.filled(4, 1.0)
  for _ in 0..1000 {
    next = units.map(_ => (10.0).pow(40.0 * rng.float()))
    factors = List.filled_by(4, i => next[i] / units[i])
    shape = shape.transform(samples.diagonal(factors), [0.0, 0.0, 0.0, 0.0])
    units = next
  }

  shape = shape.transform(samples.diagonal(units.map(x => 1.0 / x)), [0.0, 0.0, 0.0, 0.0])
  expect shape.rank() == 1 and shape.volume_in_flat().is_near((5.0).sqrt(), 1e-6)
  expect shape.normals.all(normal => normal.radius < 1e-8)
}

// As (time, set point, reading), a ramp of two seconds whose reading follows to within 1 mV.
const ramp: Points = [
  [now - 1e9, 0.0, 0.0],
  [now + 1e9, 100.0, 100.0],
  [now, 50.0, 49.999],
  [now, 50.0, 50.001],
]

fn ramp_in(nanoseconds: F64) -> Points {
  ramp.map(point => copy [point[0] / nanoseconds, point[1], point[2]][..])
}

fn stays_near_ramp(shape: Ellipsoid, direction: [F64]) -> Bool {
  (low, high) = shape.extent(direction)
  -1.0 <= low and high <= 101.0
}

test "a reading stays near its set point once the time is projected away, in any unit of time" {
  points = ramp_in(each(1.0, 1e3, 1e6, 1e9))
  shadow = fitted(points).project([[0.0, 1.0, 0.0], [0.0, 0.0, 1.0]])
  expect shadow.rank() == 2 and points.all(point => shadow.contains(point[1..]))
  expect not shadow.contains([50.0, 50.003])
  expect stays_near_ramp(shadow, [1.0, 0.0]) and stays_near_ramp(shadow, [0.0, 1.0])
}

test "a reading stays near its set point once that's in millivolts, in any unit of time" {
  (nanoseconds, factors) = (each(1.0, 1e3, 1e6, 1e9), [1.0, 1000.0, 1.0])
  points = ramp_in(nanoseconds)
  image = fitted(points).transform(samples.diagonal(factors), [0.0, 0.0, 0.0])
  expect image.rank() == 2 and samples.rescaled(points, factors).all(point => image.contains(point))
  expect not image.contains([now / nanoseconds, 50_000.0, 50.003])
  expect stays_near_ramp(image, [0.0, 0.0, 1.0])
}

// Returns points that may be thin in several ways. Some coordinates follow from the others, and
// have few digits, as a time does.
fn any_band(edit rng: Rng) -> Points {
  spreads = List.filled_by(
    rng.between(1, 4),
    _ => (10.0).pow(-[0.0, 7.0, 15.0][rng.below(3)] * rng.float()),
  )
  var points =
    samples.tilted(edit rng, 12, spreads, F64(rng.below(2)) * (10.0).pow(8.0 * rng.float()))
  for _ in 0..rng.below(3) {
    slopes = spreads.map(_ => rng.normal() * F64(rng.below(2)))
    start = (10.0).pow(15.0 * rng.float())
    for edit point in points { point.push(start + math.dot(slopes, point[..slopes.size])) }
  }

  points
}

// Lengthens each axis by the rounding in `contains`, which may come from a coordinate that's
// dropped.
fn blurred(shape: Ellipsoid) -> List<Axis> {
  n = shape.dimension()
  blurs = widths(shape.axes, n).map(width => 1e-14 * F64(n * n) * width)
  shape.axes.map(axis => Axis {
    ..axis,
    radius: axis.radius + math.dot(axis.direction.map(x => x.abs()), blurs),
  })
}

fn expect_thin_bands(seed: u32) {
  var rng = random.new(seed)
  for _ in 0..5 {
    points = any_band(edit rng)
    units = samples.any_units(edit rng, points[0].size, [0.0, 8.0, 25.0])
    var shape = around(samples.rescaled(points, units))
    for _ in 0..2 {
      map = any_rescaling(edit rng, shape.dimension())
      image = shape.transform(map.matrix, map.shift)
      (blurs, share) = limits.scale_limits(map, shape, image)
      for normal in image.normals {
        expect normal.radius <= math.dot(normal.direction.map(x => x.abs()), blurs)
      }

      same = AffineMap { matrix: samples.diagonal(blurs.map(_ => 1.0)), shift: map.shift }
      for direction in (image.axes + image.normals).map(axis => axis.direction) + same.matrix {
        rounding =
          math.dot(direction.map(x => x.abs()), blurs) + 8.0 * same.reach(image.normals, direction)
        expect same.reach(image.axes, direction)
          <= (1.0 + min(share, 0.42)) * map.reach(blurred(shape), direction) + rounding
      }

      shape = image
    }
  }
}

test "no band widens by more than README.md says, in any units" (seed: u32) {
  expect_thin_bands(seed)
}

test "a needle's band keeps the rounding of a coordinate that's dropped" {
  expect_thin_bands(1446245393)
}
