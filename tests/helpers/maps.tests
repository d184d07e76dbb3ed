// Makes affine maps for the tests.

import ellipsoid { Axis, Ellipsoid }
import math
import random { Rng }
import ./geometry { longest_radius, widths }
import ./samples { Points }

// It takes x to matrix * x + shift.
pub data AffineMap { matrix: Points, shift: List<F64> }

// Returns whether each new coordinate comes from a different old one.
pub fn AffineMap.keeps_scales(self) -> Bool {
  @matrix.all(row => row.count(x => x != 0.0) == 1)
    and every j in 0..@matrix[0].size { @matrix.count(row => row[j] != 0.0) <= 1 }
}

// Returns how far the unpadded image of some axes reaches from its center along a unit vector.
pub fn AffineMap.reach(self, axes: [Axis], direction: [F64]) -> F64 {
  var total = 0.0
  for axis in axes {
    mapped = @matrix.map(row => math.exact_dot(row, axis.direction))
    total = total.hypot(axis.radius * math.exact_dot(mapped, direction))
  }

  total
}

// Returns a map that may leave coordinates apart, stretch them unevenly, or cancel the center.
pub fn any_map(edit rng: Rng, shape: Ellipsoid) -> AffineMap {
  is_diagonal = rng.chance(0.3)
  matrix = List.filled_by(rng.between(1, 5), i => {
    scale = if rng.chance(0.7) { 1.0 } else { (10.0).powi(rng.between(-17, 17)) }
    List.filled_by(shape.dimension(), j => if is_diagonal and i != j {
      0.0
    } else {
      scale * rng.normal()
    })
  })

  far = longest_radius(shape) * (10.0).powi(rng.below(16))
  shift = matrix.map(row => [0.0, far, -math.dot(row, shape.center)][rng.below(3)])
  AffineMap { matrix, shift }
}

// Returns a change of units, a projection onto some coordinates, or both at once.
pub fn any_rescaling(edit rng: Rng, dimension: Size) -> AffineMap {
  matrix = match rng.below(3) {
    0 => samples.diagonal(samples.units_within(edit rng, dimension, 25.0))
    1 => samples.any_picks(edit rng, dimension)
    else => samples.rescaled(
      samples.any_picks(edit rng, dimension),
      samples.units_within(edit rng, dimension, 25.0),
    )
  }

  AffineMap { shift: matrix.map(_ => 0.0), matrix }
}

// Returns a map that picks coordinates, scales them by `factors` and then shifts them. A shift may
// be nothing, cancel the center, or be up to about 10^digits times the width.
pub fn any_conversion(
  edit rng: Rng,
  shape: Ellipsoid,
  picks: Points,
  factors: [F64],
  digits: F64,
) -> AffineMap {
  reaches = widths(shape.axes + shape.normals, shape.dimension())
  shift = List.filled_by(picks.size, i => {
    far = rng.normal() * math.dot(picks[i], reaches) * (10.0).pow(digits * rng.float())
    factors[i] * [0.0, -math.dot(picks[i], shape.center), far][rng.below(3)]
  })

  AffineMap { matrix: List.filled_by(picks.size, i => picks[i].map(x => x * factors[i])), shift }
}
