// Moves an ellipsoid without turning it.
//
// Adding a displacement rounds the center and each point, so a point can slip by an epsilon of each
// coordinate that changes. The axes and the normals each grow to hold that. How they grow is chosen
// from shares of a radius or a width, which don't depend on units.

part of shape

// To hold a slip of the share s of one coordinate, an ellipsoid can grow by s all round. Or its
// other coordinates can grow by a smaller share g, while that one takes a slip that's magnified by
// 1 / sqrt(2 g), which makes padding.stet's t twice g. These are the values of g. Normals are only
// rounding, so they can spare more.
const max_axis_growth = 5e-5
const max_normal_growth = 5e-3

// A coordinate or an axis has next to no digits left if it reaches less far than this many slips.
const min_slips = 4.0

// A flat may go on sloping along such a coordinate, if that blurs no other by more than this share.
const max_leak = 1e-6

// Returns the same shape, with `displacement` added to its center. It has the same rank, and holds
// each point of the original once that's been moved in floating point.
pub fn Ellipsoid.moved(self, displacement: [F64]) -> Ellipsoid fails Problem {
  claim problem.are_valid([displacement], @center.size) == (succeeds or fails :overflow)
  claim succeeds or fails :overflow or fails :invalid_displacement
  claim if succeeds {
    result.rank() == @rank() and result.dimension() == @dimension()
  }

  claim if succeeds {
    every i in 0..@center.size { result.center[i] == @center[i] + displacement[i] }
  }

  claim if displacement.size == @center.size and displacement.all(x => x == 0.0) {
    succeeds and identical(result, self)
  }

  claim terminates

  problem.check_displacement(displacement, @dimension())
  if displacement.all(x => x == 0.0) { return self }

  center = List.filled_by(@center.size, i => @center[i] + displacement[i])
  slippage = Slippage(self, displacement, center)
  if not vector.is_finite(slippage.slips) { fail :overflow }

  (axes, normals) = if slippage.needs_new_flat(@axes, @normals) {
    slippage.on_new_flat()
  } else {
    slippage.on_same_flat(@axes, @normals)
  }

  assemble(center, axes, normals)
}

// What rounding can do to a shape's points when they're moved.
type Slippage {
  // The shape before the move, and how far it reaches in each coordinate.
  outline: Outline,
  rank: Size,
  widths: Vector,

  // How far a point can slip in each coordinate, as seen from the center.
  slips: Vector,

  // The rounding in sums of offsets from the center, and all that each coordinate gets from its own
  // move.
  sums: Rounding,
  own: Rounding,
}

fn Slippage.new(shape: Ellipsoid, displacement: [F64], center: [F64]) -> Slippage {
  (outline, dimension) = (shape.outline(), center.size)
  widths = axis.widths(outline.duals, dimension)

  // A sum rounds the center and a point by half an epsilon each, and adding 0 rounds neither.
  slips = List.filled_by(dimension, i => {
    if displacement[i] == 0.0 { 0.0 } else { F64.epsilon() * (center[i].abs() + widths[i]) }
  })

  places = List.filled_by(dimension, i => if displacement[i] == 0.0 { 0.0 } else { center[i] })
  Slippage {
    sums: Rounding.of_sum(List.filled_by(dimension, i => widths[i] + slips[i])),
    own: Rounding.of_points(places, widths, dimension),
    rank: shape.rank(),
    outline,
    widths,
    slips,
  }
}

// These are the duals of the axes, and those of the normals.
fn Slippage.body(self) -> [Axis] { @outline.duals[..@rank] }
fn Slippage.margin(self) -> [Axis] { @outline.duals[@rank..] }

// Returns how far a point can slip along a unit vector.
fn Slippage.slip_along(self, direction: [F64]) -> F64 {
  vector.dot(direction.map(x => x.abs()), @slips)
}

// Returns whether the flat has to be turned away from whatever loses its digits.
fn Slippage.needs_new_flat(self, axes: [Axis], normals: [Axis]) -> Bool {
  axes.any(each => @swamps(each)) or @leaks(axes, normals)
}

// Returns whether a move leaves a coordinate with next to no digits. Units don't change that.
fn Slippage.has_lost(self, i: Size) -> Bool { min_slips * @slips[i] > @widths[i] }

// Returns whether a move leaves an axis with next to no digits. A flat that still sloped along it
// would spread its blur to coordinates that have all of theirs.
fn Slippage.swamps(self, each: Axis) -> Bool {
  min_slips * @slip_along(each.direction) > each.radius
}

// Returns whether a lost coordinate's slip would run along the flat's slope into one that isn't
// lost, by more than the flat's thickness there already.
fn Slippage.leaks(self, axes: [Axis], normals: [Axis]) -> Bool {
  dimension = @slips.size
  for i in 0..dimension {
    if not @has_lost(i) { continue }

    var leak = List.filled(dimension, 0.0)
    for each in axes {
      vector.add_scaled(edit leak, each.direction, each.direction[i] * @slips[i])
    }

    for j, thickness in axis.widths(normals, dimension) {
      if not @has_lost(j) and leak[j].abs() > max_leak * @widths[j] + thickness { return true }
    }
  }

  false
}

// Returns the padded axes and normals. They keep their directions if they can.
fn Slippage.on_same_flat(self, axes: [Axis], normals: [Axis]) -> (List<Axis>, List<Axis>) {
  claim result.0.size == axes.size

  along = @stretched(axes, max_axis_growth) else @reshaped_axes(axis.directions(axes))
  across =
    @stretched(normals, max_normal_growth) else @reshaped_normals(axis.directions(normals), along)
  (along, across)
}

// Returns padded axes and normals for a flat that's chosen anew, where the old ones are no use.
fn Slippage.on_new_flat(self) -> (List<Axis>, List<Axis>) {
  claim result.0.size == @rank

  basis = @new_basis()
  along = @reshaped_axes(basis[..@rank])
  across = @reshaped_normals(basis[@rank..], along)
  (along, across)
}

// Returns the generators of the axes' shadow on the coordinates that aren't lost.
fn Slippage.shadow(self, axes: [Axis]) -> List<Vector> {
  axis.generators(axes).map(each => {
    List.filled_by(each.size, i => if @has_lost(i) { 0.0 } else { each[i] })
  })
}

// Returns the directions of the flat that the body's shadow spans, and then its normals, of which
// each lost coordinate is one. The normals in which the body had some width come first, since they
// have to make up its rank.
fn Slippage.new_basis(self) -> List<Vector> {
  // The flat may slant by this error, and is thickened to make up for that. So it's just the slips,
  // where a fit would allow several times as much.
  error = Rounding.of_offsets(@widths, @widths.size).plus(@slips)
  flat = Frame.of(@shadow(@body()), @shadow(@margin()), error)

  (along, across) = (axis.generators(@body()), axis.generators(@margin()))
  noise = Rounding.of_sum(@widths)
  flat.directions + (flat.undecided + flat.normals).sorted_by(each => {
    -reach(along, each) / (reach(across, each) + noise.along(each))
  })
}

// Lengthens all the axes by the same share, unless that's more than `max_growth`.
fn Slippage.stretched(self, axes: [Axis], max_growth: F64) -> List<Axis>? {
  share = vector.length(axes.map(each => {
    (@slip_along(each.direction) + @sums.along(each.direction)) / each.radius
  }))

  if share <= max_growth { padding.stretched(axes, 1.0 + share) } else { none }
}

fn Slippage.reshaped_axes(self, basis: [Vector]) -> List<Axis> {
  @reshaped(@body(), @margin(), basis, [], max_axis_growth)
}

fn Slippage.reshaped_normals(self, basis: [Vector], axes: [Axis]) -> List<Axis> {
  @reshaped(@margin(), @body(), basis, axis.directions(axes), max_normal_growth)
}

// Returns axes in the span of `flat` that hold the `own` duals, wherever rounding and the `other`
// duals may take a point. They're perpendicular to `fixed`. Only the coordinates that are blurred
// grow by more than `max_growth`.
fn Slippage.reshaped(
  self,
  own: [Axis],
  other: [Axis],
  flat: [Vector],
  fixed: [Vector],
  max_growth: F64,
) -> List<Axis> {
  claim result.size == flat.size

  // Straightening can move the basis a little, so the other duals are measured again after it.
  generators = axis.generators(own)
  var basis = copy flat, axes = List<Axis>()
  for _ in 0..2 {
    errors = @errors(other, basis)
    t = max(2.0 * max_growth, @unavoidable_share(generators, errors, basis))
    axes = axis.graded_axes(padding.around_sum(generators, errors, t), basis, fixed)
    basis = axis.directions(axes)
  }

  axes
}

// Returns the generators of an ellipsoid that holds all that rounding and the `other` duals can add
// to a point, along the directions of `basis`.
fn Slippage.errors(self, other: [Axis], basis: [Vector]) -> List<Vector> {
  slips = vector.standard_basis(@slips.size)
    .map(each => vector.scaled(each, @slip_along(each)))
    .filter(side => side.any(x => x != 0.0))

  // A dual can be far longer than its projection, and mustn't overflow when it's magnified.
  others = axis.generators(other).map(each => vector.projected(each, basis))
  rounding =
    padding.around_box(@sums.moves()) + padding.around_box(axis.generators(@outline.leeway))

  // The slips get half of the weight, and the other three terms a sixth each.
  padding.weighted(padding.around_box(slips), one_in: 2)
    + padding.weighted(others + rounding, one_in: 6)
}

// Returns a share, of at most 1, by which it's better to grow all round than to magnify the errors.
// Magnifying spares nothing if every coordinate is blurred by that share. And it does harm if a
// coordinate is blurred by another's rounding, as when the two slope together in a flat.
fn Slippage.unavoidable_share(
  self,
  generators: [Vector],
  errors: [Vector],
  basis: [Vector],
) -> F64 {
  var least = 1.0, foreign = 0.0
  for coordinate in vector.standard_basis(@widths.size) {
    within = vector.projected(coordinate, basis)
    (width, error) = (reach(generators, within), reach(errors, within))
    if width > 0.0 { least = min(least, error / width) }

    rounding = @own.along(coordinate)
    foreign = max(foreign, (error - rounding) / (width + rounding))
  }

  min(max(least, foreign), 1.0)
}
