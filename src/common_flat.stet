// Keeps a hit's direction in the flat that holds both shapes and the move, if there is one. Where
// rims meet, many planes are between the shapes, and a search may end on any of them.

part of shape

// Turning the planes into the flat may bring a hit forward by this many times the flat's thickness.
// Where rims meet, it costs about one thickness, and under 1.5 in 40,000 random scenes. Where faces
// meet, it costs all of the slide from the rims to there. So the exact number matters little.
const max_thicknesses_lost = 4.0

// `Frame.of` magnifies the noise by at most the root of the number of generators. So noise that's
// under this share of their reach can't make a direction flat, with room to spare for rounding. A
// lower share would change no answer, and only skip that search less often.
const max_dwarfed_share = 1e-3

// Turns the steps' planes until their directions lie in the common flat. Returns none if there's no
// such flat, or if the hit is across it, from one face to the other.
fn Ellipsoid.within_flat(
  self,
  other: Ellipsoid,
  displacement: [F64],
  start: Pair,
  steps: [Step],
) -> List<Step>? {
  reached = try steps.map(step => step.share).max()
  flat = try CommonFlat.of(self, other, displacement, start)
  level = steps.filter_map(step => flat.turned(step, displacement, start, reached))
  best = try level.max_by(step => step.share)
  if flat.have_rims_met(best, displacement, reached) { level } else { none }
}

type CommonFlat {
  directions: List<Vector>,

  // The generators of both shapes' normals, and the rounding of their points.
  margin: List<Vector>,
  error: Rounding,
}

// Returns none if the shapes and the move together span the whole space.
fn CommonFlat.of(
  first: Ellipsoid,
  second: Ellipsoid,
  displacement: [F64],
  start: Pair,
) -> CommonFlat? {
  if first.normals.is_empty() or second.normals.is_empty() { return none }

  widths = start.overall_widths()
  error = Rounding.of_points(second.center, widths, widths.size)

  // A long move is cut down to the pair's size, or its rounding would count as a dimension.
  longest = List.filled_by(widths.size, i => displacement[i].abs() / widths[i]).max() else 0.0
  body = axis.generators(first.axes + second.axes)
    + [vector.scaled(displacement, 1.0 / max(longest, 1.0))]
  margin = axis.generators(first.normals + second.normals)
  if dwarfs(body, margin + error.moves()) { return none }

  frame = Frame.of(body, margin, error)
  if frame.normals.is_empty() { return none }
  CommonFlat { directions: frame.directions, margin, error }
}

// Returns whether the generators reach far beyond the noise in every direction, so that no flat
// holds them. That's much quicker to tell than which flat does.
fn dwarfs(generators: [Vector], noise: [Vector]) -> Bool {
  equations = Equations(List.filled_by(generators[0].size, i => generators.map(each => each[i])))
  noise.sum(each => vector.length(equations.heights(each))) < max_dwarfed_share
}

// Turns a step's direction into the flat, and measures its plane again. It goes no further than the
// share that the search had `reached`.
fn CommonFlat.turned(self, step: Step, displacement: [F64], start: Pair, reached: F64) -> Step? {
  direction = try vector.unit(vector.projected(step.direction, @directions))
  plane = try start.plane_along(direction)
  Step.of(min(plane.safe_share(displacement), reached), plane, displacement)
}

// Returns whether the flat's thickness explains how far the best turned step falls short of the
// share that was `reached`. If it doesn't, the faces met.
fn CommonFlat.have_rims_met(self, best: Step, displacement: [F64], reached: F64) -> Bool {
  lost = (reached - best.share) * vector.dot(best.direction, displacement)
  thickness = @error.along(best.direction) + reach(@margin, best.direction)
  lost <= max_thicknesses_lost * thickness
}
