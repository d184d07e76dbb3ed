import random
import ./moments { Moments, Root }
import /tests/helpers/samples

fn root_of(lifted: [Vector], weights: [F64]) -> Root {
  var sums = Moments(lifted[0].size)
  for i, q in lifted { sums.add(q, weights[i]) }
  sums.root() else panic("the weighted points span their space")
}

test "each step raises the determinant, and agrees with leverages found afresh" (seed: u32) {
  var rng = random.new(seed)
  dimension = rng.between(1, 4)
  weights = List.filled(16, 0.0625)
  var lifted = samples.gaussian(edit rng, 16, dimension).map(point => [1.0] + point)
  start = root_of(lifted, weights)
  for edit q in lifted { start.whiten(edit q) }

  var balance = Balance(lifted, weights), determinant = 1.0
  for _ in 0..20 {
    if balance.run(1e-5, 1) == 0 { break }

    expect balance.weights.all(weight => weight >= 0.0)
    expect balance.weights.sum().is_near(1.0, 1e-13)
    root = root_of(lifted, balance.weights)
    expect root.determinant() > determinant
    determinant = root.determinant()
    for i, q in lifted {
      var whitened = copy q
      root.whiten(edit whitened)
      expect balance.leverages[i].is_near(dot(whitened, whitened), 1e-10)
    }
  }

  expect determinant > 1.0
}
