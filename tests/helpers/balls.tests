// A model whose answers are known in any units: the unit ball, seen through an affine map.

import ellipsoid { Ellipsoid }
import math
import random { Rng }
import ./geometry { length, plus, unit }
import ./samples { Points }

// Coordinate i of the ball's point z is rows[i] · z + center[i]. The map is one to one.
pub data Ball {
  rank: Size,
  rows: Points,
  center: List<F64>,

  // The centers that it was moved from, whose rounding a shape still has to allow for.
  former: Points = [],
}

// Its coordinates may be independent, all but equal, multiples or sums of others, or constant.
pub fn any_ball(edit rng: Rng) -> Ball {
  rank = rng.between(1, 4)
  thin = rng.below(2 * rank)
  var rows = List.filled_by(rank + rng.below(4), i => List.filled_by(rank, j => {
    if j < i {
      F64(rng.between(-2, 2))
    } else if j > i {
      0.0
    } else if j == thin {
      1e-4
    } else {
      1.0
    }
  }))

  for i in rank..rows.size {
    if rng.chance(0.4) { rows[i] = rows[rng.below(i)].map(x => 0.7 * x) }
  }

  rng.shuffle(edit rows)
  ball = Ball { rank, rows, center: rows.map(_ => 0.0) }
  center = List.filled_by(ball.rows.size, i => {
    rng.normal()
      * if ball.width(i) == 0.0 { 1.0 } else { [0.0, 1.0, 30.0][rng.below(3)] * ball.width(i) }
  })

  Ball { ..ball, center }
}

pub fn ball_in_any_units(edit rng: Rng) -> Ball {
  ball = any_ball(edit rng)
  ball.in_units(samples.any_units(edit rng, ball.rows.size, [5.0, 40.0, 90.0]))
}

pub fn Ball.in_units(self, factors: [F64]) -> Ball {
  Ball {
    rank: @rank,
    rows: List.filled_by(factors.size, i => @rows[i].map(x => x * factors[i])),
    center: samples.rescaled([copy @center], factors)[0],
    former: samples.rescaled(@former, factors),
  }
}

pub fn Ball.moved(self, displacement: [F64]) -> Ball {
  Ball { ..self, center: plus(@center, displacement), former: @former + [copy @center] }
}

// Returns the furthest from zero that its center has been in one coordinate.
fn Ball.place(self, i: Size) -> F64 {
  max(@center[i].abs(), @former.map(center => center[i].abs()).max() else 0.0)
}

// Keeps some of the coordinates. The map may no longer be one to one, which `expect_ranges` allows.
pub fn Ball.picked(self, picks: Points) -> Ball {
  Ball {
    rank: @rank,
    rows: picks.map(pick => List.filled_by(@rank, j => math.dot(pick, @rows.map(row => row[j])))),
    center: picks.map(pick => math.dot(pick, @center)),
  }
}

// Returns points whose smallest ellipsoid is the ball: a cross-polytope, and some inside it.
pub fn Ball.points(self, edit rng: Rng) -> Points {
  tips = if rng.chance(0.5) {
    samples.rotation(edit rng, @rank)
  } else {
    samples.diagonal(List.filled(@rank, 1.0))
  }

  inner = List.filled_by(rng.below(8), _ => @any_point(edit rng, 0.9 * rng.float()))
  var points = samples.mapped(tips + tips.map(tip => tip.map(x => -x)), @rows, @center) + inner
  rng.shuffle(edit points)
  points
}

// Fits its tips in these units. That allows no excess, so that the shape is the ball, up to
// rounding.
pub fn Ball.fit(self, units: [F64]) -> Ellipsoid {
  tips = samples.diagonal(List.filled(@rank, 1.0)) + samples.diagonal(List.filled(@rank, -1.0))
  points = samples.mapped(tips, @rows, @center) + [copy @center]
  ellipsoid.enclose(samples.rescaled(points, units), 0.0, 500).best_effort().ellipsoid
}

// Returns a point that's this many radii from the center.
pub fn Ball.any_point(self, edit rng: Rng, radii: F64) -> List<F64> {
  z = unit(samples.gaussian(edit rng, 1, @rank)[0]).map(x => radii * x)
  samples.mapped([z], @rows, @center)[0]
}

// Returns how far it reaches from its center in one coordinate. `length` rounds differently, and
// would change what a pinned seed draws.
pub fn Ball.width(self, i: Size) -> F64 { math.dot(@rows[i], @rows[i]).sqrt() }

// Returns whether coordinate i is constant, or is a multiple of another.
fn Ball.is_tied(self, i: Size) -> Bool {
  @width(i) == 0.0
    or @rows.count(row => {
      length(row) > 0.0 and math.dot(unit(row), unit(@rows[i])).abs() > 1.0 - 1e-14
    }) > 1
}

// Checks that the shape passes the points that the ball does, to within 1% along its flat and a
// coordinate's own rounding across it.
pub fn Ball.expect_matches(self, edit rng: Rng, shape: Ellipsoid) {
  expect shape.rank() == @rank
  for _ in 0..5 {
    inside = @any_point(edit rng, 0.99)
    expect shape.contains(inside) and not shape.contains(@any_point(edit rng, 1.01))
    for i in 0..inside.size {
      var stray = copy inside
      stray[i] += 1e-10 * (@place(i) + @width(i))
      if @is_tied(i) { expect not shape.contains(stray) }
    }
  }
}

// Checks that the shape's extent in each coordinate is the ball's, to within 1%. A constant
// coordinate may be off by its rounding.
pub fn Ball.expect_ranges(self, shape: Ellipsoid) {
  widest = @rows.map(row => length(row)).max() else 0.0
  for i, direction in samples.diagonal(@center.map(_ => 1.0)) {
    (low, high) = shape.extent(direction)
    rounding = 1e-12 * max(@place(i), 1e-70 * widest)
    tolerance = if @width(i) == 0.0 { rounding } else { 0.01 * @width(i) }
    expect low.is_near(@center[i] - @width(i), tolerance)
    expect high.is_near(@center[i] + @width(i), tolerance)
  }
}
