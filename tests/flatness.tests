// Checks that a fit has just as many dimensions as its data.

import ellipsoid
import math
import random
import ./helpers/samples { Points }
import ./helpers/shapes { around }

test "a timed track keeps its width, whichever way it heads" {
  (east, north) = each((1.0, 0.0), (0.6, 0.8), (-0.8, 0.6))

  // It's 1 km long and 1 mm wide, and takes a second. The last point is 3 mm to its side.
  points: Points = [(0.0, 0.0), (1000.0, 0.0), (500.0, 0.001), (500.0, 0.003)].map(
    ((along, across)) => {
      nanoseconds = 1.7e18 + 1e6 * along
      copy [nanoseconds, along * east - across * north, along * north + across * east][..]
    }
  )

  shape = around(points[..3])
  expect shape.rank() == 2 and not shape.contains(points[3])
}

test "coordinates that follow from the others keep the rank, however large they are" (seed: u32) {
  var rng = random.new(seed)
  spreads = List.filled_by(
    rng.between(1, 5),
    _ => [1.0, (10.0).pow(-10.0 * rng.float()), 0.0][rng.below(3)],
  )
  plain = samples.tilted(edit rng, 20, spreads, 0.0)

  var points = copy plain
  for _ in 0..rng.between(1, 3) {
    // The largest starts absorb the rest of the sum, and so give a coordinate that never changes.
    start = (10.0).pow(rng.float() * if rng.chance(0.8) { 17.0 } else { 300.0 })
    slopes = spreads.map(_ => rng.normal())
    place = rng.between(0, points[0].size)
    for i, point in plain { points[i].insert(place, start + math.dot(slopes, point)) }
  }

  expect around(points).rank() == spreads.count(spread => spread > 0.0)
}

test "points on a hyperplane are flat, though they lean so as to magnify their rounding" {
  rank = each(9, 12, 19)
  var rng = random.new(each(0..100))
  simplex = samples.leaning_simplex(rank, 1e-9)
  points = samples.embedded(edit rng, simplex + [samples.point_beside(simplex)], rank + 1, 0.0)
  fit = ellipsoid.enclose(points, 1e-3).best_effort()
  expect fit.ellipsoid.rank() == rank and fit.excess_bound <= 1e-3
}

test "data on any flat gets that flat's rank, and a tight fit" (seed: u32) {
  var rng = random.new(seed)
  rank = rng.between(2, 20)
  var inner = if rng.chance(0.3) {
    samples.gaussian(edit rng, 2 * rank, rank)
  } else {
    simplex = samples.leaning_simplex(rank, (10.0).pow(-1.0 - 6.0 * rng.float()))
    simplex + [samples.point_beside(simplex)]
  }

  rng.shuffle(edit inner)
  distance = (10.0).powi(rng.between(-2, 2))
  points = samples.embedded(edit rng, inner, rank + rng.below(4), distance)
  fit = ellipsoid.enclose(points, 0.01).best_effort()
  expect fit.ellipsoid.rank() == rank and fit.excess_bound <= 0.01
}
