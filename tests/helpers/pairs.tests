// Builds pairs of shapes that meet, or just miss, in a way that's known.

import ellipsoid { Axis, Ellipsoid }
import math
import random { Rng }
import ./balls { Ball }
import ./geometry { minus, plus, unit }
import ./samples { Points }
import ./shapes { spanned }

// Returns two balls, of any rank, around zero. They may be in the same flat or in parallel ones,
// and either may be far narrower than the other, in some coordinates or in all.
pub fn any_two(edit rng: Rng) -> (Ball, Ball) {
  dimension = rng.between(1, 5)
  first =
    any_ball_within(edit rng, samples.rotation(edit rng, dimension), rng.between(0, dimension))
  var second = if first.rank > 0 and rng.chance(0.4) {
    any_ball_within(edit rng, first.rows, rng.between(0, first.rank))
  } else {
    any_ball_within(edit rng, samples.rotation(edit rng, dimension), rng.between(0, dimension))
  }

  size = (10.0).powi(-rng.below(2) * rng.below(4))
  second = second.in_units(List.filled(dimension, size))
  if rng.chance(0.5) { (first, second) } else { (second, first) }
}

// Returns a ball in the span of the columns, which may be a hundred times as long as it's wide.
fn any_ball_within(edit rng: Rng, columns: Points, rank: Size) -> Ball {
  count = columns[0].size
  turn = if rng.chance(0.3) {
    samples.diagonal(List.filled(count, 1.0))
  } else {
    samples.rotation(edit rng, count)
  }

  radii = List.filled_by(rank, _ => (10.0).pow(-2.0 * rng.float()))
  rows = columns.map(row => List.filled_by(rank, j => radii[j] * math.dot(row, turn[j])))
  Ball { rank, rows, center: columns.map(_ => 0.0) }
}

// Returns the ball's farthest point along a direction, as an offset from its center.
pub fn tip(ball: Ball, direction: [F64]) -> List<F64> {
  reaches = List.filled_by(ball.rank, j => math.dot(ball.rows.map(row => row[j]), direction))
  shares = unit(reaches)
  ball.rows.map(row => math.dot(row, shares))
}

// Moves the second ball until it's this far beyond the first, along a unit vector that's then the
// direction between their nearest points. A negative gap makes them overlap.
pub fn beyond(first: Ball, second: Ball, direction: [F64], gap: F64) -> Ball {
  reach = plus(tip(first, direction), tip(second, direction))
  Ball { ..second, center: plus(plus(first.center, reach), direction, gap) }
}

// A tilted shape that may be far from zero, and one of its axes, along which it can be copied.
pub data Twins {
  shape: Ellipsoid,
  axis: Axis,
  center: List<F64>,
  half_axes: Points,

  // This is README.md's `pair_blur`, for shapes whose coordinates are alike.
  blur: F64,
}

pub fn any_twins(edit rng: Rng) -> Twins {
  dimension = [1, 2, 3, 4, 8, 16][rng.below(6)]
  turn = samples.rotation(edit rng, dimension)
  half_axes = turn.map(row => {
    radius = 0.2 + 0.8 * rng.float()
    row.map(x => radius * x)
  })

  far = (10.0).powi(rng.below(9))
  center = List.filled_by(dimension, _ => far * rng.float())
  shape = spanned(center, half_axes, excess: 0.0)
  axis = shape.axes[rng.below(dimension)]
  blur = 1e-14 * F64(dimension).powi(2) * (2.0 * (far + 1.0))
  Twins { shape, axis, center, half_axes, blur }
}

// Returns the same shape, this far behind it along the axis. A negative gap makes them overlap.
pub fn Twins.behind(self, gap: F64) -> Ellipsoid {
  distance = 2.0 * @axis.radius + gap
  spanned(minus(@center, @axis.direction.map(x => distance * x)), @half_axes, excess: 0.0)
}
