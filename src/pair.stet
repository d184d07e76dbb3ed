// Two ellipsoids, and the search for a plane between them.
//
// Each shape is all that its `contains` accepts, which is the sum of the ellipsoid of its axes and
// that of its normals. A search only proposes a direction. The gap along it is then measured from
// the shapes themselves, less all that rounding could add, so a poor search can't overstate it.

import ./axis { reach }
import ./problem { Problem }
import ./rounding { Rounding }
import ./shape { Ellipsoid }
import ./split { Part, Split }
import ./vector { Vector, dot }

// Each round finds a better plane by Newton's method, so a few are usually enough. Units that are
// far apart can take dozens. This only ends a search that's stuck.
pub const max_rounds = 1000

pub type Pair {
  // The axes and normals of the first shape and then of the second, without any list that's empty.
  pub readonly parts: List<Part>,

  // From the first center to the second.
  pub readonly offset: Vector,

  // The size of the terms that were summed for each coordinate of the offset.
  magnitudes: Vector,

  // How far the parts reach together in each coordinate.
  pub readonly widths: Vector,

  // The half-sides of boxes that hold how far `contains` may go beyond the parts.
  leeway: List<Vector>,
}

// Along this unit vector, all of the second shape is at least `gap` beyond all of the first.
pub type Plane { pub readonly direction: Vector, pub readonly gap: F64 }
  claim @gap > 0.0 and @gap.is_finite() and vector.is_finite(@direction)

// What a search found: the split that it ended with, and the plane that it led to, if any.
pub data Probe { split: Split?, plane: Plane? }

// Returns whether another round could gain no more than rounding.
pub fn Probe.is_last(self) -> Bool { not (@split is some(found) and found.upper() > 1.0) }

pub fn Pair.new(first: Ellipsoid, second: Ellipsoid) -> Pair fails Problem {
  if first.dimension() != second.dimension() { fail :different_dimensions }

  var parts = List<Part>(), leeway = List<Vector>(), widths = List.filled(first.dimension(), 0.0)
  add_parts(first, edit parts, edit leeway, edit widths)
  add_parts(second, edit parts, edit leeway, edit widths)

  offset = vector.difference(second.center, first.center)
  both = Pair { parts, magnitudes: offset.map(x => x.abs()), offset, widths, leeway }
  if not vector.length(both.overall_widths()).is_finite() { fail :overflow }
  both
}

// Returns the distance between the centers plus the reach of both shapes, in each coordinate.
pub fn Pair.overall_widths(self) -> Vector {
  List.filled_by(@offset.size, i => @offset[i].abs() + @widths[i])
}

fn add_parts(
  solid: Ellipsoid,
  edit parts: List<Part>,
  edit leeway: List<Vector>,
  edit widths: [F64],
) {
  var outline = solid.outline()
  for axes in [outline.duals[..solid.rank()], outline.duals[solid.rank()..]] {
    if axes.is_empty() { continue }

    parts.push(axis.generators(axes))
    vector.add_scaled(edit widths, axis.widths(axes, widths.size), 1.0)
  }

  // The leeway is only right to first order, and is rounded itself, so it's doubled.
  for edit each in outline.leeway { each.radius *= 2.0 }
  leeway += axis.generators(outline.leeway)
}

// Returns the pair after the first shape has made this share of a move.
pub fn Pair.moved(self, displacement: [F64], share: F64) -> Pair {
  var moved = copy self
  for i, x in displacement {
    moved.offset[i] -= share * x
    moved.magnitudes[i] += share * x.abs()
  }

  moved
}

// Returns a share of a move that the first shape can make without closing the gap. It's infinite if
// the move leads away from the plane.
pub fn Plane.safe_share(self, displacement: [F64]) -> F64 {
  speed = dot(@direction, displacement) + Rounding.of_sum(displacement).along(@direction)

  if speed <= 0.0 { F64.infinity() } else { (@gap / speed).nextafter(0.0) }
}

// Looks for a plane whose gap is more than `distance`. If the split's gauge is at most 1, there's
// none beyond rounding, and its shares lead to points that are about that near.
pub fn Pair.probe(self, distance: F64) -> Probe fails Problem {
  sides = @error_sides()
  var parts = @parts + [sides.map(side => vector.scaled(side, search_factor(sides)))]
  if distance > 0.0 {
    parts.push(vector.standard_basis(@offset.size).map(each => vector.scaled(each, distance)))
  }

  found = split.search(parts, @offset, each => is_settled(each))
    else return Probe { split: none, plane: none }

  if not found.upper().is_finite() { fail :overflow }
  Probe { plane: @measure_plane(found.direction() else [], sides), split: found }
}

// Returns the factor by which a search magnifies the sides of the errors' boxes. The root takes it
// to their corners, and the rest allows for more rounding than the measuring does. So a direction
// that looks better to the search really is, and it never chases its own noise.
fn search_factor(sides: [Vector]) -> F64 { 1.5 * F64(sides.size).sqrt() }

// Returns whether the offset is inside the sum, or the direction is nearly the best for showing
// that it isn't.
fn is_settled(found: Split) -> Bool {
  found.upper() <= 1.0 or found.lower() - 1.0 >= 0.9 * (found.upper() - 1.0)
}

// Returns the half-sides of boxes that hold the rounding in `contains` and in measuring a gap.
fn Pair.error_sides(self) -> List<Vector> {
  // A long move is as good as a width, or the coordinates' roundings could get too far apart.
  widths = List.filled_by(@widths.size, i => @widths[i] + F64.epsilon() * @magnitudes[i])
  @leeway + Rounding.of_points(@magnitudes, widths, widths.size).moves()
}

// Returns by how much the gap along each unit vector is wider than a search needs, to be sure of
// finding a plane. It's negative if there's too little room.
pub fn Pair.spare_gaps(self, directions: [Vector]) -> List<F64> {
  sides = @error_sides()
  directions.map(each => @gap_along(each, sides) - search_factor(sides) * reach(sides, each))
}

fn Pair.gap_along(self, direction: [F64], sides: [Vector]) -> F64 {
  dot(direction, @offset)
    - @parts.sum(part => reach(part, direction))
    - sides.sum(side => dot(side, direction).abs())
}

// Returns the plane that's perpendicular to a unit vector, if it's between the shapes.
pub fn Pair.plane_along(self, take direction: Vector) -> Plane? {
  @measure_plane(direction, @error_sides())
}

fn Pair.measure_plane(self, take direction: Vector, sides: [Vector]) -> Plane? {
  if direction.size != @offset.size { return none }

  gap = @gap_along(direction, sides)
  if gap > 0.0 and gap.is_finite() and vector.is_finite(direction) {
    Plane { direction, gap }
  } else {
    none
  }
}
