// Checks that a move's rounding doesn't run along a flat's slope into the other coordinates.

import ellipsoid { Ellipsoid }
import random { Rng }
import ./helpers/balls { any_ball }
import ./helpers/geometry { plus, widths, worst_share }
import ./helpers/limits
import ./helpers/samples
import ./helpers/shapes { edge_point, fitted, now }

test "a ramp that's shorter than a move's rounding keeps its range, in any unit of voltage" {
  volt = each(1.0, 300.0, 1000.0, 1e4, 1e6)
  ramp = fitted([[0.0, 0.0], [200.0, volt]]).moved([now, 0.0])
  (low, high) = ramp.extent([0.0, 1.0])
  expect ramp.rank() == 1 and -0.001 * volt <= low and high <= 1.001 * volt
  expect ramp.contains([now, 0.0]) and ramp.contains([now + 200.0, volt])
  expect not ramp.contains([now, 1.1 * volt]) and not ramp.contains([now - 512.0, 1.2 * volt])
  expect ramp.contact(fitted([[now - 512.0, 1.2 * volt]])) is :apart(_)
}

// Returns a shape of any rank, in any units. Its flat may slope along all coordinates or just some.
fn any_sloping_shape(edit rng: Rng) -> Ellipsoid {
  n = rng.between(2, 6)
  points = if rng.chance(0.5) {
    any_ball(edit rng).points(edit rng)
  } else {
    samples.tilted(edit rng, 12, samples.flat_spreads(n, rng.between(1, n)), 3.0)
  }

  units = samples.any_units(edit rng, points[0].size, [0.0, 8.0, 40.0])
  shapes.around(samples.rescaled(points, units))
}

fn reaches(shape: Ellipsoid) -> List<F64> { widths(shape.axes + shape.normals, shape.dimension()) }

// Expects each coordinate that isn't moved to grow by at most this share, beyond README.md's
// 1.0001.
fn expect_growth(shape: Ellipsoid, displacement: [F64], share: F64) {
  moved = shape.moved(displacement)
  (before, blurs, n) = (reaches(shape), limits.move_blurs(shape, moved), shape.dimension())
  (along, across) = (widths(moved.axes, n), widths(moved.normals, n))
  for i, x in displacement {
    if x == 0.0 {
      expect along[i] + across[i] <= (1.0001 + share) * before[i] + 2.0 * blurs[i]
    }
  }
}

test "a move that takes all of a coordinate's digits leaves the ranges that aren't moved" (
  seed: u32,
) {
  var rng = random.new(seed)
  for _ in 0..10 {
    shape = any_sloping_shape(edit rng)

    // Each coordinate stays, moves a little, or moves so far that it's rounded by half its reach or
    // more.
    displacement = reaches(shape).map(width => {
      far = 0.5 / F64.epsilon() * (10.0).pow([1.0, 8.0][rng.below(2)] * rng.float())
      width * [0.0, 0.0, rng.normal(), far, -far][rng.below(5)]
    })

    expect_growth(shape, displacement, 0.0)
    expect shape.moved(displacement).contains(plus(edge_point(edit rng, shape), displacement))
  }
}

test "short of that, they grow by a few times the rounding times the slope" (seed: u32) {
  var rng = random.new(seed)
  for _ in 0..10 {
    shape = any_sloping_shape(edit rng)
    before = reaches(shape)
    displacement = before.map(width => {
      F64(rng.below(2)) * width / F64.epsilon()
        * (10.0).pow(-[2.0, 8.0][rng.below(2)] * rng.float())
    })

    // These are README.md's `e` and `q`.
    rounding = List.filled_by(before.size, i => {
      size = (shape.center[i] + displacement[i]).abs() + before[i]
      if displacement[i] == 0.0 { 0.0 } else { F64.epsilon() * size }
    })

    share = worst_share(shape.axes, rounding)
    expect_growth(shape, displacement, 4.0 * F64(before.size) * share)
  }
}

test "a ramp of any length thickens by at most 6 times that, even beside a constant" {
  (length, volt) = (200.0 * (1.5).powi(each(0..30)), (10.0).powi(each(-3..12)))
  constant = List.filled(each(0, 1), 5.0)
  ends: samples.Points = [copy [0.0, 0.0][..] + constant, copy [length, volt][..] + constant]
  ramp = fitted(ends).moved(copy [now, 0.0][..] + constant.map(_ => 0.0))
  (_, high) = ramp.extent(copy [0.0, 1.0][..] + constant.map(_ => 0.0))
  expect high <= volt * (1.0001 + 6.0 * F64.epsilon() * now / length)
}
