// Builds pairs that meet, or just miss, in a way that's known. Each has to get that answer, and not
// a touch or a graze, in any units.

import ellipsoid { Ellipsoid }
import math
import random { Rng }
import ./helpers/balls { Ball }
import ./helpers/geometry { is_near, minus, plus, unit }
import ./helpers/samples { Points }

// Returns two balls, of any rank, around zero. They may be in the same flat or in parallel ones,
// and either may be far narrower than the other, in some coordinates or in all.
fn any_two(edit rng: Rng) -> (Ball, Ball) {
  dimension = rng.between(1, 5)
  first =
    any_ball_within(edit rng, samples.rotation(edit rng, dimension), rng.between(0, dimension))
  var second = if first.rank > 0 and rng.chance(0.4) {
    any_ball_within(edit rng, first.rows, rng.between(0, first.rank))
  } else {
    any_ball_within(edit rng, samples.rotation(edit rng, dimension), rng.between(0, dimension))
  }

  size = (10.0).powi(-rng.below(2) * rng.below(4))
  second = second.in_units(List.filled(dimension, size))
  if rng.chance(0.5) { (first, second) } else { (second, first) }
}

// Returns a ball in the span of the columns, which may be a hundred times as long as it's wide.
fn any_ball_within(edit rng: Rng, columns: Points, rank: Size) -> Ball {
  count = columns[0].size
  turn = if rng.chance(0.3) {
    samples.diagonal(List.filled(count, 1.0))
  } else {
    samples.rotation(edit rng, count)
  }

  radii = List.filled_by(rank, _ => (10.0).pow(-2.0 * rng.float()))
  rows = columns.map(row => List.filled_by(rank, j => radii[j] * math.dot(row, turn[j])))
  Ball { rank, rows, center: columns.map(_ => 0.0) }
}

// It allows no excess, so that the shape is the ball, up to rounding.
fn fit_in_units(ball: Ball, units: [F64]) -> Ellipsoid {
  tips =
    samples.diagonal(List.filled(ball.rank, 1.0)) + samples.diagonal(List.filled(ball.rank, -1.0))
  points = samples.mapped(tips, ball.rows, ball.center) + [copy ball.center]
  ellipsoid.enclose(samples.rescaled(points, units), 0.0, 500).best_effort().ellipsoid
}

// Returns the ball's farthest point along a direction, as an offset from its center.
fn tip(ball: Ball, direction: [F64]) -> List<F64> {
  reaches = List.filled_by(ball.rank, j => math.dot(ball.rows.map(row => row[j]), direction))
  shares = unit(reaches)
  ball.rows.map(row => math.dot(row, shares))
}

// Moves the second ball until it's this far beyond the first, along a unit vector that's then the
// direction between their nearest points. A negative gap makes them overlap.
fn beyond(first: Ball, second: Ball, direction: [F64], gap: F64) -> Ball {
  reach = plus(tip(first, direction), tip(second, direction))
  Ball { ..second, center: plus(plus(first.center, reach), direction, gap) }
}

fn any_direction(edit rng: Rng, dimension: Size) -> List<F64> {
  unit(samples.gaussian(edit rng, 1, dimension)[0])
}

fn expect_overlaps(seed: u32) {
  var rng = random.new(seed)
  for _ in 0..10 {
    (first, second) = any_two(edit rng)
    radii = 1.0 - (10.0).pow(-7.0 * rng.float())
    center = minus(first.any_point(edit rng, radii), second.any_point(edit rng, radii))
    units = samples.any_units(edit rng, center.size)
    expect fit_in_units(first, units).contact(fit_in_units(Ball { ..second, center }, units))
      is :overlapping(_)
  }
}

test "shapes of any rank that share an inner point overlap, in any units" (seed: u32) {
  expect_overlaps(seed)
}

test "a tiny rod overlaps a flat that it crosses near its tip" { expect_overlaps(3602506987) }

test "shapes that only just overlap, or only just miss, are told apart in any units" (seed: u32) {
  var rng = random.new(seed)
  for _ in 0..10 {
    (first, second) = any_two(edit rng)
    if first.rank + second.rank == 0 { continue }

    direction = any_direction(edit rng, first.center.size)
    reach = beyond(first, second, direction, 0.0).center
    share = (10.0).pow(-7.0 * rng.float())
    units = samples.any_units(edit rng, direction.size)
    (inner, outer) = (plus(reach, reach, -share), plus(reach, reach, share))
    expect fit_in_units(first, units).contact(fit_in_units(Ball { ..second, center: inner }, units))
      is :overlapping(_)
    expect fit_in_units(first, units).contact(fit_in_units(Ball { ..second, center: outer }, units))
      is :apart(_)
  }
}

test "a gap and its direction and points are the true ones" (seed: u32) {
  var rng = random.new(seed)
  for _ in 0..10 {
    (first, around_zero) = any_two(edit rng)
    direction = any_direction(edit rng, first.center.size)
    gap = (10.0).pow(9.0 * rng.float() - 7.0)
    second = beyond(first, around_zero, direction, gap)
    ones = direction.map(_ => 1.0)
    :apart(found) = fit_in_units(first, ones).contact(fit_in_units(second, ones))
      else panic("they should be apart")
    expect found.gap.is_near(gap, 1e-12 * (1.0 + gap))
    expect is_near(found.direction, direction, 1e-4)
    expect is_near(found.on_first, tip(first, direction), 1e-4)
    expect is_near(minus(found.on_second, found.on_first), direction.map(x => gap * x), 1e-6)
  }
}

test "a gap is as sharp as the coordinates that it involves, in any units" (seed: u32) {
  var rng = random.new(seed)
  for _ in 0..10 {
    (first, second) = any_two(edit rng)
    units = samples.any_units(edit rng, first.center.size)

    // This direction involves each coordinate equally, on its own scale. The gap is then far under
    // the rounding of the widest.
    own = any_direction(edit rng, units.size)
    slopes = List.filled_by(units.size, i => own[i] / units[i])
    scale = 1.0 / math.dot(slopes, slopes).sqrt()
    gap = scale * (10.0).pow(-6.0 * rng.float())
    step = List.filled_by(units.size, i => gap * (scale * slopes[i]) / units[i])
    placed = Ball { ..second, center: plus(beyond(first, second, own, 0.0).center, step) }
    :apart(found) = fit_in_units(first, units).contact(fit_in_units(placed, units))
      else panic("they should be apart")
    expect found.gap.is_near(gap, 1e-10 * scale)
  }
}

test "a hit is at the true share, and a near miss is clear, in any units" (seed: u32) {
  var rng = random.new(seed)
  for _ in 0..10 {
    (first, second) = any_two(edit rng)
    direction = any_direction(edit rng, first.center.size)
    units = samples.any_units(edit rng, direction.size)
    any = any_direction(edit rng, direction.size).map(x => 5.0 * x)
    across = plus(any, direction, -math.dot(any, direction))
    share = 0.01 + 0.98 * rng.float()

    // The first shape starts this much of the move before zero, where the two would touch.
    toward = plus(across, direction, (10.0).pow(-3.0 * rng.float()))
    start = fit_in_units(Ball { ..first, center: toward.map(x => -share * x) }, units)
    touching = fit_in_units(beyond(first, second, direction, 0.0), units)
    expect start.sweep(touching, samples.rescaled([toward], units)[0]) is :hit(hit)
      and hit.share.is_near(share, 1e-7)

    passing = fit_in_units(Ball { ..first, center: across.map(x => -share * x) }, units)
    beside = fit_in_units(beyond(first, second, direction, 1e-9), units)
    expect passing.sweep(beside, samples.rescaled([across], units)[0]) == :clear
  }
}
