// Makes points for the tests, without any of the package's code.

import math
import random { Rng }

pub type Points = List<List<F64>>

pub fn gaussian(edit rng: Rng, count: Size, dimension: Size) -> Points {
  List.filled_by(count, _ => List.filled_by(dimension, _ => rng.normal()))
}

pub fn unit(point: [F64]) -> List<F64> {
  length = math.dot(point, point).sqrt()
  point.map(x => x / length)
}

// Returns the rows of a random orthogonal matrix, which is a product of reflections.
pub fn rotation(edit rng: Rng, dimension: Size) -> Points {
  var rows = List.filled_by(dimension, i => List.filled_by(dimension, j => F64(Int(i == j))))
  for mirror in gaussian(edit rng, 2, dimension).map(point => unit(point)) {
    for edit row in rows {
      along = math.dot(row, mirror)
      for i, x in mirror { row[i] -= 2.0 * along * x }
    }
  }

  rows
}

// Returns matrix * point + shift for each point.
pub fn mapped(points: [List<F64>], matrix: [List<F64>], shift: [F64]) -> Points {
  points.map(point => List.filled_by(matrix.size, i => math.dot(matrix[i], point) + shift[i]))
}

// Returns points that have these spreads along random perpendicular directions, and whose center is
// about `distance` from zero. A spread of 0 makes them flat, up to rounding.
pub fn tilted(edit rng: Rng, count: Size, spreads: [F64], distance: F64) -> Points {
  matrix = rotation(edit rng, spreads.size)
    .map(row => { List.filled_by(row.size, i => row[i] * spreads[i]) })

  shift = spreads.map(_ => distance * rng.normal())
  mapped(gaussian(edit rng, count, spreads.size), matrix, shift)
}

// Returns `dimension` spreads, of which `rank` are `size` and the rest are 0.
pub fn flat_spreads(dimension: Size, rank: Size, size: F64 = 1.0) -> List<F64> {
  List.filled_by(dimension, i => if i < rank { size } else { 0.0 })
}
