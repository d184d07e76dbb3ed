// Checks that a moved shape is padded enough for rounding, and by no more than README.md says, even
// where the rounding runs along a flat's slope.

import ellipsoid { Ellipsoid }
import random { Rng }
import ./helpers/balls { any_ball }
import ./helpers/geometry { plus, widths, worst_share }
import ./helpers/limits
import ./helpers/samples { Points }
import ./helpers/shapes {
  any_displacement, any_fit_or_image, around, disc, edge_point, fitted, now, spanned,
}

fn expect_held(seed: u32) {
  var rng = random.new(seed)
  for _ in 0..5 {
    var shape = any_fit_or_image(edit rng)
    for _ in 0..3 {
      displacement = any_displacement(edit rng, shape)
      moved = shape.moved(displacement)
      expect moved.rank() == shape.rank() and moved.center == plus(shape.center, displacement)
      for _ in 0..10 {
        expect moved.contains(plus(edge_point(edit rng, shape), displacement))
      }

      shape = moved
    }
  }
}

test "a moved shape keeps its rank, and holds the very edge of the original" (seed: u32) {
  expect_held(seed)
}

test "normals that are over 1e140 times as thick as each other still hold the edge" {
  expect_held(each(1195553, 3507022, 5198641))
}

test "a huge slip can turn the normals far, and they still hold the edge" {
  expect_held(each(941, 945, 967))
}

fn expect_moves_within_limits(seed: u32) {
  var rng = random.new(seed)
  for _ in 0..5 {
    var shape = any_fit_or_image(edit rng)
    for _ in 0..3 {
      moved = shape.moved(any_displacement(edit rng, shape))
      limits.expect_move_within_limits(shape, moved)
      shape = moved
    }
  }
}

test "a move pads each radius and each coordinate by no more than README.md says" (seed: u32) {
  expect_moves_within_limits(seed)
}

test "a normal that gets far thicker doesn't lean along the axes or the other normals" {
  expect_moves_within_limits(each(3, 667, 4931, 8413, 9099, 357883))
}

test "a flat that's chosen anew holds the edge, and keeps a narrow coordinate's range" {
  expect_held(146816)
  expect_moves_within_limits(each(198535, 216887, 258660))
}

test "a flat that's turned from a lost coordinate gets only a little shorter or thicker" {
  expect_moves_within_limits(each(1287691839, 317961735, 1201145, 6734254))
}

test "a move that takes all of one coordinate's digits leaves the other's range" {
  half_axes: Points = [[6.0, 8.0], [-4.0, 3.0]]
  rank = each(1, 2)
  var shape = spanned([10.0, 20.0], half_axes[..rank])
  displacement = [each(1.7e18, 1e40, 1e150, -1e300), 0.0]
  for _ in 0..2 {
    (_, before) = shape.extent([0.0, 1.0])
    shape = shape.moved(displacement)
    (_, after) = shape.extent([0.0, 1.0])
    expect shape.rank() == rank and (after - 20.0).is_near(before - 20.0, 5e-5 * (before - 20.0))
  }
}

test "a disc that's moved beyond its digits is still level" {
  shape = disc().moved([1e20, each(0.0, 1e20), 0.0])
  expect shape.rank() == 2 and shape.normals[0].direction.map(x => x.abs()) == [0.0, 0.0, 1.0]
}

test "a thousand moves leave a tilted flat thin" {
  var rng = random.new(each(0..5))
  var points = samples.tilted(edit rng, 6, [1.0, each(1.0, 1e-13, 0.0), 0.0, 0.0], 1.0)
  var shape = around(points)
  rank = shape.rank()
  for _ in 0..1000 {
    displacement = shape.center.map(_ => rng.normal())
    shape = shape.moved(displacement)
    points = points.map(point => plus(point, displacement))
  }

  expect shape.rank() == rank and points.all(point => shape.contains(point))
  expect shape.normals.all(normal => normal.radius < 1e-10)
}

test "a flat that was at zero allows for the rounding of its new place" {
  shape = disc().moved([0.0, 0.0, 0.3])
  expect shape.contains([0.5, 0.0, 0.1 + 0.2]) and not shape.contains([0.5, 0.0, 0.3 + 1e-15])
}

test "a thin axis allows for the rounding in `contains`, even if the move is perpendicular to it" {
  shape = spanned([0.0, 0.0, 0.0], [[1.0, 0.0, 0.0], [0.0, 0.6, 0.8], [0.0, -0.8e-6, 0.6e-6]])
  growth = shape.moved([1.0, 0.0, 0.0]).axes[2].radius - shape.axes[2].radius
  expect growth >= F64.epsilon()
}

test "many moves along one coordinate don't blur a flat in another" {
  var shape = fitted([[0.0, 5.0]])
  for _ in 0..10_000 { shape = shape.moved([0.01, 0.0]) }
  expect widths(shape.normals, 2).all(width => width < 1e-9)
}

test "a move that costs digits pads each coordinate alike in any units" (seed: u32) {
  var rng = random.new(seed)
  n = rng.between(1, 4)
  half_axes = samples.rotation(edit rng, n).map(row => row.map(x => x * (1.0 + rng.float())))
  points = half_axes + half_axes.map(half => half.map(x => -x))
  displacement = List.filled_by(n, _ => F64(rng.below(2)) * (10.0).pow(10.0 + 15.0 * rng.float()))
  units = samples.any_units(edit rng, n)
  plain = fitted(points).moved(displacement)
  other = fitted(samples.rescaled(points, units)).moved(samples.rescaled([displacement], units)[0])
  for i, width in widths(plain.axes, n) {
    expect (widths(other.axes, n)[i] / units[i].abs() / width).is_near(1.0, 1e-4)
  }
}

test "a ramp that's shorter than a move's rounding keeps its range, in any unit of voltage" {
  volt = each(1.0, 300.0, 1000.0, 1e4, 1e6)
  ramp = fitted([[0.0, 0.0], [200.0, volt]]).moved([now, 0.0])
  (low, high) = ramp.extent([0.0, 1.0])
  expect ramp.rank() == 1 and -0.001 * volt <= low and high <= 1.001 * volt
  expect ramp.contains([now, 0.0]) and ramp.contains([now + 200.0, volt])
  expect not ramp.contains([now, 1.1 * volt]) and not ramp.contains([now - 512.0, 1.2 * volt])
  expect ramp.contact(fitted([[now - 512.0, 1.2 * volt]])) is :apart(_)
}

// Returns a shape of any rank, in any units. Its flat may slope along all coordinates or just some.
fn any_sloping_shape(edit rng: Rng) -> Ellipsoid {
  n = rng.between(2, 6)
  points = if rng.chance(0.5) {
    any_ball(edit rng).points(edit rng)
  } else {
    samples.tilted(edit rng, 12, samples.flat_spreads(n, rng.between(1, n)), 3.0)
  }

  units = samples.any_units(edit rng, points[0].size, [0.0, 8.0, 40.0])
  around(samples.rescaled(points, units))
}

fn full_widths(shape: Ellipsoid) -> List<F64> {
  widths(shape.axes + shape.normals, shape.dimension())
}

// Expects each coordinate that isn't moved to grow by at most this share, beyond README.md's
// 1.0001.
fn expect_growth(shape: Ellipsoid, displacement: [F64], share: F64) {
  moved = shape.moved(displacement)
  (before, blurs, n) = (full_widths(shape), limits.move_blurs(shape, moved), shape.dimension())
  (along, across) = (widths(moved.axes, n), widths(moved.normals, n))
  for i, x in displacement {
    if x == 0.0 {
      expect along[i] + across[i] <= (1.0001 + share) * before[i] + 2.0 * blurs[i]
    }
  }
}

test "a move that takes all of a coordinate's digits leaves the ranges that aren't moved" (
  seed: u32,
) {
  var rng = random.new(seed)
  for _ in 0..10 {
    shape = any_sloping_shape(edit rng)

    // Each coordinate stays, moves a little, or moves so far that it's rounded by half its reach or
    // more.
    displacement = full_widths(shape).map(width => {
      far = 0.5 / F64.epsilon() * (10.0).pow([1.0, 8.0][rng.below(2)] * rng.float())
      width * [0.0, 0.0, rng.normal(), far, -far][rng.below(5)]
    })

    expect_growth(shape, displacement, 0.0)
    expect shape.moved(displacement).contains(plus(edge_point(edit rng, shape), displacement))
  }
}

test "a move that leaves some digits grows the other ranges by a few roundings times the slope" (
  seed: u32,
) {
  var rng = random.new(seed)
  for _ in 0..10 {
    shape = any_sloping_shape(edit rng)
    before = full_widths(shape)
    displacement = before.map(width => {
      F64(rng.below(2)) * width / F64.epsilon()
        * (10.0).pow(-[2.0, 8.0][rng.below(2)] * rng.float())
    })

    // These are README.md's `slip` and `slip_share`.
    rounding = List.filled_by(before.size, i => {
      size = (shape.center[i] + displacement[i]).abs() + before[i]
      if displacement[i] == 0.0 { 0.0 } else { F64.epsilon() * size }
    })

    share = worst_share(shape.axes, rounding)
    expect_growth(shape, displacement, 4.0 * F64(before.size) * share)
  }
}

test "any ramp thickens by at most 6 times the rounding times its slope, even beside a constant" {
  (length, volt) = (200.0 * (1.5).powi(each(0..30)), (10.0).powi(each(-3..12)))
  constant = List.filled(each(0, 1), 5.0)
  ends: Points = [copy [0.0, 0.0][..] + constant, copy [length, volt][..] + constant]
  ramp = fitted(ends).moved(copy [now, 0.0][..] + constant.map(_ => 0.0))
  (_, high) = ramp.extent(copy [0.0, 1.0][..] + constant.map(_ => 0.0))
  expect high <= volt * (1.0001 + 6.0 * F64.epsilon() * now / length)
}
