// Solves linear equations A * x = b that have more unknowns than equations, for the shortest x.
//
// This is the modified Gram-Schmidt method, which takes the longest row that's left at each step.
// Its answer is exact for an A in which each entry is off by rounding of its row's length, and also
// of its column's. So some unknowns may be weighted far more than others, which `Moments` can't do.
// That holds for weights up to 1e8 apart, beyond which powers of the rounding start to show.

import ./vector { Vector, add_scaled, dot, length }

pub type Equations {
  // Orthonormal rows that span the same space as A's.
  pub readonly rows: List<Vector>,

  // Row `order[i]` of A is the sum of `factors[order[i] * rows.size + j] * rows[j]`, for j up to i.
  order: List<Size>,
  factors: List<F64>,
}

// Takes the rows of A. If they aren't independent, the answers have NaNs or infinities.
pub fn Equations.new(take rows: List<Vector>) -> Equations {
  count = rows.size
  var order: List<Size> = List.filled_by(count, i => i), factors = List.filled(count * count, 0.0)
  for j in 0..count {
    var pivot = j, longest = length(rows[j])
    for i in j + 1..count {
      size = length(rows[i])
      if size > longest { (pivot, longest) = (i, size) }
    }

    rows.swap(j, pivot)
    order.swap(j, pivot)
    factors[order[j] * count + j] = longest
    for edit x in rows[j] { x /= longest }
    for i in j + 1..count {
      factor = dot(rows[i], rows[j])
      factors[order[i] * count + j] = factor
      rows.edit_two(i, j, (row, done) => add_scaled(edit row, done, -factor))
    }
  }

  Equations { rows, order, factors }
}

fn Equations.factor(self, i: Size, j: Size) -> F64 { @factors[@order[i] * @rows.size + j] }

// Takes b, and returns the height of every solution along each of `rows`.
pub fn Equations.heights(self, b: [F64]) -> Vector {
  var heights = List.filled(b.size, 0.0)
  for i in 0..b.size {
    var rest = b[@order[i]]
    for j in 0..i { rest -= @factor(i, j) * heights[j] }
    heights[i] = rest / @factor(i, i)
  }

  heights
}

// Returns the shortest x that has these heights. The rows are only roughly perpendicular, so each
// step measures what the earlier ones left. A heavy unknown magnifies even the rounding of that,
// which the second pass removes.
pub fn Equations.shortest(self, heights: [F64]) -> Vector {
  var x = List.filled(@rows[0].size, 0.0)
  for _ in 0..2 {
    for j, row in reverse @rows { add_scaled(edit x, row, heights[j] - dot(row, x)) }
  }

  x
}

// Returns how much of each of A's rows adds up to that x.
pub fn Equations.multipliers(self, heights: [F64]) -> Vector {
  var multipliers = List.filled(heights.size, 0.0)
  for j in reverse 0..heights.size {
    var rest = heights[j]
    for i in j + 1..heights.size { rest -= @factor(i, j) * multipliers[@order[i]] }
    multipliers[@order[j]] = rest / @factor(j, j)
  }

  multipliers
}

// Leaves just the part of x that A takes to zero.
pub fn Equations.strip(self, edit x: [F64]) {
  for row in @rows { add_scaled(edit x, row, -dot(row, x)) }
}
