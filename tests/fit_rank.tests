// Checks that a fit has just as many dimensions as its data, and that a flat one is thin.

import ellipsoid
import math
import random
import ./helpers/samples { Points }
import ./helpers/shapes { any_cloud, around, tight }

test "a timed track keeps its width, whichever way it heads" {
  (east, north) = each((1.0, 0.0), (0.6, 0.8), (-0.8, 0.6))

  // It's 1 km long and 1 mm wide, and takes a second. The last point is 3 mm to its side.
  points: Points = [(0.0, 0.0), (1000.0, 0.0), (500.0, 0.001), (500.0, 0.003)].map(
    ((along, across)) => {
      nanoseconds = 1.7e18 + 1e6 * along
      copy [nanoseconds, along * east - across * north, along * north + across * east][..]
    }
  )

  shape = around(points[..3])
  expect shape.rank() == 2 and not shape.contains(points[3])
}

test "coordinates that follow from the others keep the rank, however large they are" (seed: u32) {
  var rng = random.new(seed)
  spreads = List.filled_by(
    rng.between(1, 5),
    _ => [1.0, (10.0).pow(-10.0 * rng.float()), 0.0][rng.below(3)],
  )
  plain = samples.tilted(edit rng, 20, spreads, 0.0)

  var points = copy plain
  for _ in 0..rng.between(1, 3) {
    // The largest starts absorb the rest of the sum, and so give a coordinate that never changes.
    start = (10.0).pow(rng.float() * if rng.chance(0.8) { 17.0 } else { 300.0 })
    slopes = spreads.map(_ => rng.normal())
    place = rng.between(0, points[0].size)
    for i, point in plain { points[i].insert(place, start + math.dot(slopes, point)) }
  }

  expect around(points).rank() == spreads.count(spread => spread > 0.0)
}

test "points on a hyperplane are flat, though they lean so as to magnify their rounding" {
  rank = each(9, 12, 19)
  var rng = random.new(each(0..100))
  simplex = samples.leaning_simplex(rank, 1e-9)
  points = samples.embedded(edit rng, simplex + [samples.point_beside(simplex)], rank + 1, 0.0)
  fit = ellipsoid.enclose(points, 1e-3).best_effort()
  expect fit.ellipsoid.rank() == rank and fit.excess_bound <= 1e-3
}

test "data on any flat gets that flat's rank, and a tight fit" (seed: u32) {
  var rng = random.new(seed)
  rank = rng.between(2, 20)
  var inner = if rng.chance(0.3) {
    samples.gaussian(edit rng, 2 * rank, rank)
  } else {
    simplex = samples.leaning_simplex(rank, (10.0).pow(-1.0 - 6.0 * rng.float()))
    simplex + [samples.point_beside(simplex)]
  }

  rng.shuffle(edit inner)
  distance = (10.0).powi(rng.between(-2, 2))
  points = samples.embedded(edit rng, inner, rank + rng.below(4), distance)
  fit = ellipsoid.enclose(points, 0.01).best_effort()
  expect fit.ellipsoid.rank() == rank and fit.excess_bound <= 0.01
}

test "noise around zero is a dimension, and zero isn't" {
  (z, rank) = each((1e-17, 3), (0.0, 2))
  points: Points = [[1.0, 0.0, z], [-1.0, 0.0, z], [0.0, 1.0, -z], [0.0, -1.0, -z]]
  expect tight(points).ellipsoid.rank() == rank
}

test "noise that's left when large terms cancel is a dimension" {
  // The last coordinate is x / 1000, but with x's rounding, which is far more than its own.
  points = List.filled_by(20, i => {
    x = F64(i) / 7.0
    copy [x, 1.001 * x - x][..]
  })

  expect ellipsoid.enclose(points, 0.1).best_effort().ellipsoid.rank() == 2
  expect tight(points.map(point => copy [point[0], point[0] / 1000.0][..])).ellipsoid.rank() == 1
}

test "thin and flat data keeps its rank in any units, beside coordinates with few digits" (
  seed: u32,
) {
  var rng = random.new(seed)
  for _ in 0..10 {
    spreads = List.filled_by(
      rng.between(1, 5),
      _ => [1.0, (10.0).pow(-9.0 * rng.float()), 0.0][rng.below(3)],
    )
    var points = samples.tilted(edit rng, 20, spreads, 0.0)
    for _ in 0..rng.below(4) {
      // Each of these follows from the others, and may barely depend on some of them.
      slopes = spreads.map(_ => rng.normal() * [1.0, (10.0).pow(-12.0 * rng.float())][rng.below(2)])

      // It's at least as large as its terms, or their rounding could be a dimension of its own.
      terms = points.map(
        point => math.dot(slopes.map(x => x.abs()), point[..slopes.size].map(x => x.abs()))
      )
      start = max([0.0, (10.0).pow(17.0 * rng.float())][rng.below(2)], terms.max() else 0.0)
      for edit point in points { point.push(start + math.dot(slopes, point[..slopes.size])) }
    }

    shape = around(samples.rescaled(points, samples.units_within(edit rng, points[0].size, 40.0)))
    expect shape.rank() == spreads.count(spread => spread > 0.0)
  }
}

test "points that lean keep their rank in any units, and a narrow coordinate beside them" (
  seed: u32,
) {
  var rng = random.new(seed)
  rank = rng.between(2, 20)
  simplex = samples.leaning_simplex(rank, (10.0).pow(-1.0 - 5.0 * rng.float()))
  var points = samples.embedded(edit rng, simplex + [samples.point_beside(simplex)], rank + 1, 0.0)
  expect around(samples.rescaled(points, samples.any_units(edit rng, rank + 1, [5.0, 40.0, 90.0])))
      .rank()
    == rank

  for edit point in points { point.push(1e-30 * rng.float()) }
  :tight(fit) = ellipsoid.enclose(points, 0.01) else panic("the fit isn't tight")
  expect fit.ellipsoid.rank() == rank + 1
  expect not fit.ellipsoid.contains(copy points[0][..rank + 1] + [1e-29])
}

test "a flat fit is no thicker than rounding needs" (seed: u32) {
  var rng = random.new(seed)
  points = any_cloud(edit rng)
  largest = points.flat_map(point => point.map(x => x.abs())).max() else 0.0
  limit = max(1e-14 * F64(points[0].size).powi(2) * largest, F64.smallest_normal())
  expect around(points).normals.all(normal => normal.radius <= limit)
}

test "a point may stray from a flat only by the rounding of the coordinates involved" (seed: u32) {
  var rng = random.new(seed)
  cloud = any_cloud(edit rng)
  dimension = cloud[0].size
  points = samples.rescaled(cloud, samples.units_within(edit rng, dimension, 40.0))
  largest = List.filled_by(dimension, i => points.map(point => point[i].abs()).max() else 0.0)
  for normal in around(points).normals {
    involved = math.dot(normal.direction.map(x => x.abs()), largest)
    expect normal.radius <= max(1e-14 * F64(dimension).powi(2) * involved, F64.smallest_normal())
  }
}
