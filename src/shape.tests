fn evenly_around(points: [Vector]) -> Ellipsoid {
  support = List.filled_by(points.size, index => Support { index, weight: 1.0 / F64(points.size) })
  around(points, Span.of(points) else panic("the points are close together"), support)
}

test "a tilted diamond gets the ellipse through its corners" {
  shape = evenly_around([[16.0, 28.0], [4.0, 12.0], [6.0, 23.0], [14.0, 17.0]])
  expect shape.center == [10.0, 20.0]
  expect shape.axes[0].radius.is_near(10.0, 1e-13) and shape.axes[1].radius.is_near(5.0, 1e-13)
  expect vector.dot(shape.axes[0].direction, [0.6, 0.8]).abs().is_near(1.0, 1e-15)
  expect shape.volume().is_near(50.0 * math.pi, 1e-11)
  expect shape.contains([10.0, 20.0]) and shape.contains([16.0, 28.0])
  expect not shape.contains([16.0, 28.000001]) and not shape.contains([15.0, 17.0])
}

test "an ellipse in space has an area, and holds nothing off its plane" {
  shape = evenly_around([[2.0, 0.0, 5.0], [-2.0, 0.0, 5.0], [0.0, 1.0, 5.0], [0.0, -1.0, 5.0]])
  expect shape.rank() == 2 and shape.dimension() == 3
  expect shape.volume() == 0.0 and shape.volume_in_flat().is_near(tau, 1e-13)
  expect shape.contains([1.0, 0.5, 5.0]) and shape.contains([1.0, 0.5, 5.000000000000001])
  expect not shape.contains([0.0, 0.0, 5.000000000001])
}

test "a point that isn't finite is never inside" {
  shape = evenly_around(if each(true, false) { [[1.0, 2.0]] } else { [[1.0, 2.0], [3.0, 2.0]] })
  bad = each(F64.nan(), F64.infinity(), -F64.infinity())
  expect not shape.contains([bad, 2.0]) and not shape.contains([1.0, bad])
}

test "unit balls have their known volumes" {
  for dimension, volume in [1.0, 2.0, 3.14159265359, 4.18879020479, 4.93480220054, 5.26378901391] {
    expect unit_ball_volume(dimension).is_near(volume, 1e-10)
  }
}

fn upright_volume(radii: [F64]) -> F64 {
  basis = vector.standard_basis(radii.size)
  axes = List.filled_by(radii.size, i => Axis { direction: basis[i], radius: radii[i] })
  assemble(radii.map(_ => 0.0), axes, []).volume()
}

test "a volume is infinite or 0 only if it's beyond the range of an F64" {
  expect (upright_volume([1e200, 1e200, 1e-300]) / 1e100).is_near(4.18879020479, 1e-10)
  expect upright_volume([1e200, 1e200]) == F64.infinity()
  expect upright_volume([1e-200, 1e-200]) == 0.0

  // Its power of two is out of range, but the whole product isn't.
  expect (upright_volume([7e153, 7e153]) / 49e306).is_near(math.pi, 1e-14)
}
