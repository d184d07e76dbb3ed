// Images that keep each coordinate on its own scale: changes of unit, which may also drop or
// reorder coordinates. These maps add no coordinate to another, so a wide one needn't blur the
// rest.

part of shape

// Returns whether each new coordinate is a different old one, times a nonzero factor.
fn only_rescales(matrix: [Vector]) -> Bool {
  var columns = List<Size>()
  for row in matrix {
    column = row.find_where(x => x != 0.0) else return false
    if columns.has(column) or row[column + 1..].any(x => x != 0.0) { return false }
    columns.push(column)
  }

  true
}

fn only_picks(row: [F64]) -> Bool { row.all(x => x == 0.0 or x.abs() == 1.0) }

fn Ellipsoid.rescaled(self, matrix: [Vector]) -> Ellipsoid fails Problem {
  center = matrix.map(row => vector.dot(row, @center))
  body = axis.mapped_generators(@axes, matrix)
  margin = axis.mapped_generators(@normals, matrix)

  // Rounding gets no finer below the smallest normal number.
  before = @widths().map(x => max(x, F64.smallest_normal()))
  widths = matrix.map(row => vector.dot(row, before).abs())
  flat = Frame.of(body, margin, Rounding.of_points(center, widths, @dimension()))

  // A product rounds the center and a point by half an epsilon each, and picking rounds neither.
  var moves = Rounding.of_offsets(widths, @dimension()).moves()
  for i, row in matrix {
    if not only_picks(row) { moves[i][i] += F64.epsilon() * center[i].abs() }
  }

  // The map can tip the margin into the new flat, and leave a sliver of the body outside it. Each
  // is one term of three, beside the two boxes of rounding.
  all = @axes + @normals
  rounding = padding.around_box(moves)
    + padding.around_box(axis.mapped_generators(axis.leeway(all, all), matrix))
  along = padding.weighted(rounding + margin, one_in: 3)
  across = padding.weighted(rounding + body, one_in: 3)

  // A coordinate with few digits grows by only about its blur, if the rest may grow by that share.
  within = vector.standard_basis(center.size).map(each => vector.projected(each, flat.directions))
  errors = within.map(each => reach(along, each))
  allowed = List.filled_by(center.size, i => errors[i] / (widths[i] + moves[i][i])).max() else 0.0
  assemble(
    center,
    padding.with_new_axes(body, along, flat.directions, allowed),
    padding.with_new_axes(margin, across, flat.normals, 1.0),
  )
}
