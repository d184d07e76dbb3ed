// Images that keep each coordinate on its own scale: changes of unit, which may also drop or
// reorder coordinates. These maps add no coordinate to another, so a wide one needn't blur the
// rest.

part of shape

// A thin band may widen by this many times the slip across it. Keeping to that costs the ranges at
// most 3%, and a lower number would cost them more.
const max_band_slips = 4.0

// Returns whether each new coordinate is a different old one, times a nonzero factor.
fn only_rescales(matrix: [Vector]) -> Bool {
  var columns = List<Size>()
  for row in matrix {
    column = row.find_where(x => x != 0.0) else return false
    if columns.has(column) or row[column + 1..].any(x => x != 0.0) { return false }
    columns.push(column)
  }

  true
}

fn only_picks(row: [F64]) -> Bool { row.all(x => x == 0.0 or x.abs() == 1.0) }

fn Ellipsoid.rescaled(self, matrix: [Vector]) -> Ellipsoid fails Problem {
  center = matrix.map(row => vector.dot(row, @center))
  body = axis.mapped_generators(@axes, matrix)
  margin = axis.mapped_generators(@normals, matrix)

  // Rounding gets no finer below the smallest normal number.
  before = @widths().map(x => max(x, F64.smallest_normal()))
  widths = matrix.map(row => vector.dot(row, before).abs())
  flat = Frame.of(body, margin, Rounding.per_coordinate(center, widths, @dimension()))

  // A product rounds the center and a point by half an epsilon each, and picking rounds neither.
  var moves = Rounding.per_coordinate(center.map(_ => 0.0), widths, @dimension()).moves()
  for i, row in matrix {
    if not only_picks(row) { moves[i][i] += F64.epsilon() * center[i].abs() }
  }

  // The map can tip the margin into the new flat, and leave a sliver of the body outside it. The
  // sum of three ellipsoids fits in sqrt(3) times the one that all their generators make.
  all = @axes + @normals
  rounding = around_box(moves) + around_box(axis.mapped_generators(axis.leeway(all, all), matrix))
  along = vector.all_scaled(rounding + margin, (3.0).sqrt())
  across = vector.all_scaled(rounding + body, (3.0).sqrt())

  // A coordinate with few digits grows by only about its blur, if the rest may grow by that share.
  within = vector.standard_basis(center.size).map(each => vector.projected(each, flat.directions))
  blurs = within.map(each => reach(along, each))
  blur = List.filled_by(center.size, i => blurs[i] / (widths[i] + moves[i][i])).max() else 0.0
  assemble(
    center,
    widened(body, along, flat.directions, blur),
    widened(margin, across, flat.normals, 1.0),
  )
}

// Returns axes that hold each point of the generators' ellipsoid after it's moved within that of
// the slips, as projected on the span of `basis`. Unlike `padded`, it adds the slips before it
// chooses the axes, so widening a thin axis doesn't widen a narrow coordinate that slopes with it.
fn widened(generators: [Vector], slips: [Vector], basis: [Vector], blur: F64) -> List<Axis> {
  axes = principal_axes(generators, copy basis)
  pads = axes.map(each => reach(slips, each.direction))
  for_ranges = growth(axes, pads, blur) else return []
  t = max(for_ranges, growth_for_bands(axes, pads))

  // A slip can be far longer than its projection, and mustn't overflow when it's magnified.
  scale = if vector.longest(slips) > 1e290 { (1.0).ldexp(-64) } else { 1.0 }
  sum = vector.all_scaled(generators, scale * (1.0 + t).sqrt())
    + vector.all_scaled(slips, scale * (1.0 + 1.0 / t).sqrt())

  axis.graded_axes(sum, basis, []).map(each => Axis { ..each, radius: each.radius / scale })
}

// Returns the least t, as in `growth`, that keeps every band within `max_band_slips` of its width.
// A smaller one would spare the long axes, but magnify the slips.
fn growth_for_bands(axes: [Axis], pads: [F64]) -> F64 {
  // No band's slip is more than this share of its width, and units don't change the share.
  share = vector.length(List.filled_by(axes.size, i => pads[i] / axes[i].radius))
  1.0 / (max_band_slips * (max_band_slips + 2.0 / share))
}

// Returns the generators of the ellipsoid through the corners of a box.
fn around_box(sides: [Vector]) -> List<Vector> { vector.all_scaled(sides, F64(sides.size).sqrt()) }
