import random

test "the shortest solution of two equations, and the rows that add up to it" {
  equations = Equations([[1.0, 0.0, 1.0], [0.0, 2.0, 2.0]])
  heights = equations.heights([4.0, 10.0])
  expect length(vector.difference(equations.shortest(heights), [1.0, 2.0, 3.0])) < 1e-14
  expect length(vector.difference(equations.multipliers(heights), [1.0, 1.0])) < 1e-14

  var x = [2.0, 3.0, 2.0]
  equations.strip(edit x)
  expect length(vector.difference(x, [1.0, 1.0, -1.0])) < 1e-14
}

test "heavy unknowns cost the light ones no digits" (seed: u32) {
  var rng = random.new(seed)
  count = rng.between(1, 5)
  weights = List.filled_by(count + rng.below(5), _ => (10.0).powi(rng.below(9)))

  // A heavy unknown may be light in some of the rows.
  rows =
    List.filled_by(count, _ => weights.map(weight => rng.normal() * [weight, 1.0][rng.below(2)]))

  b = rows.map(_ => rng.normal())
  equations = Equations(rows)
  x = equations.shortest(equations.heights(b))
  terms = List.filled_by(x.size, j => x[j] * length(rows.map(row => row[j])))
  for i, row in rows { expect dot(row, x).is_near(b[i], 1e-14 * length(terms)) }
}
