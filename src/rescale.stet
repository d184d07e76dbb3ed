// Images that keep each coordinate on its own scale: changes of unit, which may also drop or
// reorder coordinates. These maps add no coordinate to another, so a wide one needn't blur the
// rest.

part of shape

// Returns whether each new coordinate is a different old one, times a nonzero factor.
fn only_rescales(matrix: [Vector]) -> Bool {
  var columns = List<Size>()
  for row in matrix {
    column = row.find_where(x => x != 0.0) else return false
    if columns.has(column) or row[column + 1..].any(x => x != 0.0) { return false }
    columns.push(column)
  }

  true
}

fn only_picks(row: [F64]) -> Bool { row.all(x => x == 0.0 or x.abs() == 1.0) }

fn Ellipsoid.rescaled(self, matrix: [Vector]) -> Ellipsoid fails Problem {
  claim succeeds or fails :overflow
  claim if succeeds { result.center.size == matrix.size }

  image = Rescaling(self, matrix)
  flat =
    Frame.of(image.body, image.margin, Rounding.of_points(image.center, image.widths, @dimension()))

  // The map can tip the margin into the new flat, and leave a sliver of the body outside it.
  along = image.errors(image.margin)
  across = image.errors(image.body)
  assemble(
    image.center,
    padding.with_new_axes(image.body, along, flat.directions, image.allowed_growth(along, flat)),
    padding.with_new_axes(image.margin, across, flat.normals, 1.0),
  )
}

// A shape's image before it's padded, and what rounding can do to its points.
type Rescaling {
  center: Vector,

  // The generators of the mapped axes and of the mapped normals, and their reach in each
  // coordinate.
  body: List<Vector>,
  margin: List<Vector>,
  widths: Vector,

  // The longest move that the map's rounding can make in each coordinate.
  moves: List<Vector>,

  // The generators of two ellipsoids. One holds those moves, and the other the original's leeway.
  rounding: List<Vector>,
}

fn Rescaling.new(shape: Ellipsoid, matrix: [Vector]) -> Rescaling {
  center = matrix.map(row => vector.dot(row, shape.center))
  all = shape.axes + shape.normals

  // Rounding gets no finer below the smallest normal number.
  before = axis.widths(all, shape.dimension()).map(x => max(x, F64.smallest_normal()))
  widths = matrix.map(row => vector.dot(row, before).abs())

  // A product rounds the center and a point by half an epsilon each, and picking rounds neither.
  var moves = Rounding.of_offsets(widths, shape.dimension()).moves()
  for i, row in matrix {
    if not only_picks(row) { moves[i][i] += F64.epsilon() * center[i].abs() }
  }

  leeway = axis.mapped_generators(axis.leeway(all, all), matrix)
  Rescaling {
    body: axis.mapped_generators(shape.axes, matrix),
    margin: axis.mapped_generators(shape.normals, matrix),
    rounding: padding.around_box(moves) + padding.around_box(leeway),
    center,
    widths,
    moves,
  }
}

// Returns the generators of an ellipsoid that holds all that rounding and the `other` generators
// can add to a point. That's a sum of three terms.
fn Rescaling.errors(self, other: [Vector]) -> List<Vector> {
  padding.weighted(@rounding + other, one_in: 3)
}

// Returns the largest share of a coordinate's width that the errors come to, within the flat. A
// coordinate with few digits grows by only about its errors, if the rest may grow by that share.
fn Rescaling.allowed_growth(self, errors: [Vector], flat: Frame) -> F64 {
  coordinates = vector.standard_basis(@widths.size)
  shares = List.filled_by(@widths.size, i => {
    reach(errors, vector.projected(coordinates[i], flat.directions)) / (@widths[i] + @moves[i][i])
  })

  shares.max() else 0.0
}
