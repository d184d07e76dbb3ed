import ./span { Span }

// Returns the bound for the ellipsoid that weights only the first `count` points, all alike.
fn bound_from_first(count: Size, points: [Vector]) -> F64 {
  support = List.filled_by(count, index => Support { index, weight: 1.0 / F64(count) })
  flat = Span.of(points) else panic("the points are close together")
  excess_bound(shape.around(points, flat, support), points, support)
}

test "the best weights leave no excess, and worse ones leave what geometry says" {
  side = each(1e-305, 1.0, 1e305)
  square: List<Vector> = [[0.0, 0.0], [side, 0.0], [0.0, side], [side, side]]
  expect 0.0 <= bound_from_first(4, square) < 1e-13

  // The ellipse through three corners has to double in size to reach the fourth.
  expect 3.0 <= bound_from_first(3, square) < 3.0 + 1e-12
}

expect 2.0 <= bound_from_first(2, [[0.0, 0.0], [1.0, 1.0], [2.0, 2.0]]) < 2.0 + 1e-12
expect bound_from_first(1, [[4.0, 5.0]]) == 0.0

test "weights that are too heavy, or that don't span the shape, can't lower the bound" {
  points: List<Vector> = [[0.0], [1.0], [2.0]]
  flat = Span.of(points) else panic("the points are close together")
  halves = List.filled_by(2, index => Support { index, weight: 0.5 })
  segment = shape.around(points, flat, halves)
  heavy = halves.map(half => Support { ..half, weight: 4.0 })
  expect excess_bound(segment, points, heavy) == excess_bound(segment, points, halves)
  expect excess_bound(segment, points, halves[..1]) == F64.infinity()
}
