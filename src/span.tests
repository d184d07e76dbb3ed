import random
import /tests/helpers/samples

fn rank(points: [Vector]) -> Int? { (try Span.of(points)).directions.size }

expect rank([[1.0, 2.0]]) == 0
expect rank([[1.0, 2.0], [1.0, 2.0]]) == 0
expect rank([[0.1, 0.2], [0.2, 0.5], [0.3, 0.8]]) == 1
expect rank([[0.0, 0.0], [1.0, 0.0], [0.0, 1.0]]) == 2
expect rank([[-1e308], [1e308]]) is none

test "rounding doesn't add a dimension, at any scale or distance from zero" (seed: u32) {
  var rng = random.new(seed)
  dimension = rng.between(1, 8)
  expected = rng.between(0, dimension)
  size = (10.0).powi(rng.between(-290, 290))
  spreads = samples.flat_spreads(dimension, expected, size)
  points = samples.tilted(edit rng, 40, spreads, size * (10.0).powi(rng.between(-2, 9)))
  expect rank(points) == expected
}

test "thin data isn't flat" (seed: u32) {
  var rng = random.new(seed)
  expect rank(samples.tilted(edit rng, 40, [1.0, 1e-6, 1e-12], 1.0)) == 3
}

test "a large coordinate doesn't hide a small one" {
  expect rank([[1.7e18, 0.0], [1.7e18 + 1e9, 0.0], [1.7e18 + 5e8, 0.01]]) == 2
}

test "what's left of a rotation there and back can't be told from a coordinate in small units" {
  expect rank([[0.0, 1e-17], [1.0, -6e-17], [0.5, 1.2e-16]]) == 2
}

test "the rounding of a large coordinate doesn't hide a small one either" {
  late = 1.7e18 + 256.0  // This is the next F64.
  expect rank([[1.7e18, 0.0, 0.0], [late, 1.0, 0.0], [late, 0.0, 1.0], [1.7e18, 1.0, 1.0]]) == 2
}

test "data is flat up to 4 rounding errors for each dimension, of the coordinate's own size" {
  (dimension, place, width) = (each(2, 3, 8), each(1e-30, 1.0, 1024.0), each(2.0, 2e30))
  limit = 4.0 * F64(dimension) * F64.epsilon() * place
  (share, expected) = each((0.9, 1), (-0.9, 1), (1.1, 2), (-1.1, 2))
  bent: List<Vector> = [[width, place], [0.0, place], [width / 2.0, place + share * limit]]
  expect rank(bent.map(point => point + List.filled(dimension - 2, 0.0))) == expected
}

test "a coordinate is sharp beside one that's 1e100 times as wide, and flat beside 1e116" {
  (narrow, expected) = each((1e-100, 2), (1e-116, 1))
  size = each(1e-180, 1.0, 1e300)
  expect rank([[0.0, 0.0], [size, 0.0], [0.5 * size, narrow * size]]) == expected
}
