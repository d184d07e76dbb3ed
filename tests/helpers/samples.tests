// Makes points for the tests, without any of the package's code.

import math
import random { Rng }
import ./geometry { unit }

pub type Points = List<List<F64>>

pub fn gaussian(edit rng: Rng, count: Size, dimension: Size) -> Points {
  List.filled_by(count, _ => List.filled_by(dimension, _ => rng.normal()))
}

// Returns the rows of a random orthogonal matrix, which is a product of reflections.
pub fn rotation(edit rng: Rng, dimension: Size) -> Points {
  var rows = List.filled_by(dimension, i => List.filled_by(dimension, j => F64(Int(i == j))))
  for mirror in gaussian(edit rng, 2, dimension).map(point => unit(point)) {
    for edit row in rows {
      along = math.dot(row, mirror)
      for i, x in mirror { row[i] -= 2.0 * along * x }
    }
  }

  rows
}

// Returns matrix * point + shift for each point.
pub fn mapped(points: [List<F64>], matrix: [List<F64>], shift: [F64]) -> Points {
  points.map(point => List.filled_by(matrix.size, i => math.dot(matrix[i], point) + shift[i]))
}

// Returns points that have these spreads along random perpendicular directions, and whose center is
// about `distance` from zero. A spread of 0 makes them flat, up to rounding.
pub fn tilted(edit rng: Rng, count: Size, spreads: [F64], distance: F64) -> Points {
  matrix = rotation(edit rng, spreads.size)
    .map(row => { List.filled_by(row.size, i => row[i] * spreads[i]) })

  shift = spreads.map(_ => distance * rng.normal())
  mapped(gaussian(edit rng, count, spreads.size), matrix, shift)
}

// Returns `dimension` spreads, of which `rank` are `size` and the rest are 0.
pub fn flat_spreads(dimension: Size, rank: Size, size: F64 = 1.0) -> List<F64> {
  List.filled_by(dimension, i => if i < rank { size } else { 0.0 })
}

// Returns the corners of a simplex that's far thinner than it looks. Each corner is well off the
// flat through those before it, and the last is `last_height` off. But they all lean the same way,
// which can halve the true thickness with each dimension. They're the columns of Kahan's matrix.
pub fn leaning_simplex(dimension: Size, last_height: F64) -> Points {
  shrink = last_height.pow(1.0 / F64(dimension - 1))
  lean = 0.999 * (1.0 - shrink * shrink).sqrt()
  corners = List.filled_by(dimension, corner => List.filled_by(dimension, i => {
    shrink.powi(i)
      * if i == corner { 1.0 } else if i > corner { 0.0 } else if i == 0 { 0.4 } else { -lean }
  }))

  corners + [List.filled(dimension, 0.0)]
}

// Returns a point that's far from that simplex, as measured by its thickness, though it's no
// further out along any coordinate than the corners are.
pub fn point_beside(simplex: Points) -> List<F64> {
  List.filled_by(simplex[0].size, i => 0.5 * simplex[i][i])
}

// Returns the points on a random flat in a space of this dimension, about `distance` from zero.
pub fn embedded(edit rng: Rng, points: Points, dimension: Size, distance: F64) -> Points {
  matrix = rotation(edit rng, dimension).map(row => copy row[..points[0].size])
  mapped(points, matrix, matrix.map(_ => distance * rng.normal()))
}

pub fn diagonal(factors: [F64]) -> Points {
  List.filled_by(factors.size, i => {
    List.filled_by(factors.size, j => if i == j { factors[i] } else { 0.0 })
  })
}

// Returns a factor for each coordinate. They're up to about 10^digits apart, and some are alike.
pub fn units_within(edit rng: Rng, dimension: Size, digits: F64) -> List<F64> {
  sizes = List.filled_by(rng.between(2, 4), _ => (10.0).pow(digits * (rng.float() - 0.5)))
  List.filled_by(dimension, _ => {
    sizes[rng.below(sizes.size)] * (1.0 + rng.float()) * [-1.0, 1.0][rng.below(2)]
  })
}

// Picks one of these numbers of digits, and returns units that are within it. The default goes from
// units that are alike to nearly the 1e100 that README.md allows.
pub fn any_units(
  edit rng: Rng,
  dimension: Size,
  digits: [F64] = [0.0, 5.0, 40.0, 90.0],
) -> List<F64> {
  units_within(edit rng, dimension, digits[rng.below(digits.size)])
}

// Multiplies each coordinate by its own factor.
pub fn rescaled(points: [List<F64>], factors: [F64]) -> Points {
  points.map(point => List.filled_by(factors.size, i => point[i] * factors[i]))
}

// Returns the rows of a map that keeps some of the coordinates, in any order and with either sign.
pub fn any_picks(edit rng: Rng, dimension: Size) -> Points {
  var rows = diagonal(List.filled_by(dimension, _ => [-1.0, 1.0][rng.below(2)]))
  rng.shuffle(edit rows)
  rows.truncate(rng.between(1, dimension))
  rows
}

pub fn any_direction(edit rng: Rng, dimension: Size) -> List<F64> {
  unit(gaussian(edit rng, 1, dimension)[0])
}
