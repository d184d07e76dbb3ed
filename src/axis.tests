import random

fn radii(generators: [Vector], dimension: Size) -> List<F64> {
  principal_axes(generators, vector.standard_basis(dimension)).map(axis => axis.radius).sorted()
}

test "a sheared circle has the golden ratio's axes, at any scale" {
  scale = each(1e-300, 1.0, 1e300)
  found = radii([[scale, 0.0], [scale, scale]], 2)
  expect (found[0] / scale).is_near(0.618033988749895, 1e-14)
  expect (found[1] / scale).is_near(1.618033988749895, 1e-14)
}

test "a thin tilted axis keeps its length" {
  found = radii([[0.6, 0.8], [-0.8e-11, 0.6e-11]], 2)
  expect found[0].is_near(1e-11, 1e-18)
}

test "coordinates that are far narrower than another still get their own axes" {
  narrow = each(1e-30, 1e-116)
  found = radii([[1.0, narrow, 0.0], [0.0, narrow, 0.0], [0.0, narrow, narrow]], 3)
  expect (found[0] / narrow).is_near(0.618033988749895, 1e-14)
  expect (found[1] / narrow).is_near(1.618033988749895, 1e-14)
}

test "a generator that's outside the basis changes nothing, however long it is" {
  generators: List<Vector> = [[1.0, 0.0, 0.0], [1.0, 1.0, 0.0], [0.0, 0.0, each(1.0, 1e300)]]
  found = principal_axes(generators, [[1.0, 0.0, 0.0], [0.0, 1.0, 0.0]]).map(axis => axis.radius)
  expect found.sorted()[0].is_near(0.618033988749895, 1e-14)
}

expect radii([], 2) == [0.0, 0.0]
expect radii([[0.0, 0.0]], 2) == [0.0, 0.0]

test "the axes are orthonormal, and reach as far as the generators" (seed: u32) {
  var rng = random.new(seed)
  dimension = rng.between(1, 6)
  generators = List.filled_by(rng.below(9), _ => List.filled_by(dimension, _ => rng.normal()))
  axes = principal_axes(generators, vector.standard_basis(dimension))
  for i, a in axes {
    for j, b in axes {
      expect dot(a.direction, b.direction).is_near(if i == j { 1.0 } else { 0.0 }, 1e-14)
    }
  }

  probe = List.filled_by(dimension, _ => rng.normal())
  rebuilt = axes.map(axis => vector.scaled(axis.direction, axis.radius))
  expect reach(rebuilt, probe).is_near(reach(generators, probe), 1e-12)
}

test "graded axes hold all of the generators' ellipsoid, however far apart their radii are" (
  seed: u32,
) {
  var rng = random.new(seed)
  dimension = rng.between(2, 5)
  sizes = List.filled_by(dimension, _ => (10.0).pow(280.0 * rng.float() - 140.0))
  generators = List.filled_by(dimension + 2, _ => sizes.map(size => size * rng.normal()))
  axes = graded_axes(generators, vector.standard_basis(dimension), [])
  shares = vector.unit(generators.map(_ => rng.normal())) else return
  zero = sizes.map(_ => 0.0)
  var point = copy zero
  for i, generator in generators { vector.add_scaled(edit point, generator, shares[i]) }
  expect squared_gauge(axes, zero, point) <= 1.0 + 1e-9
}

test "a thin axis's leeway covers the height that a long one has along it" {
  axes: List<Axis> = [
    Axis { direction: [1.0, 0.0], radius: 1.0 },
    Axis { direction: [1e-17, 1.0], radius: 1e-20 },
  ]

  expect leeway(axes, axes)[1].radius >= 1e-17
}
