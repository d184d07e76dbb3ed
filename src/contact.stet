// Whether two ellipsoids meet, while both are at rest.

part of shape

pub type Contact =
  // Both shapes contain this point.
  | overlapping(List<F64>)
  | apart(Separation)
  // They're so close to just meeting that rounding can't settle it.
  | touching

pub data Separation {
  // Along `direction`, all of the second shape is at least this far beyond all of the first.
  gap: F64,

  // A unit vector from the first shape toward the second.
  direction: List<F64>,

  // The point of each shape that's nearest to the other. It passes that shape's `contains`.
  on_first: List<F64>,
  on_second: List<F64>,
}

spec fn Separation.is_finite(self) -> Bool {
  @gap.is_finite()
    and vector.is_finite(@direction)
    and vector.is_finite(@on_first)
    and vector.is_finite(@on_second)
}

// Returns whether this solid shape meets another in the same space.
pub fn Ellipsoid.contact(self, other: Ellipsoid) -> Contact fails Problem {
  claim (other.center.size == @center.size) == (succeeds or fails :overflow)
  claim if succeeds and result is :overlapping(point) {
    @contains(point) and other.contains(point) and vector.is_finite(point)
  }

  claim if succeeds and result is :apart(found) {
    found.gap > 0.0 and @contains(found.on_first) and other.contains(found.on_second)
  }

  claim if succeeds and result is :apart(found) { found.is_finite() }
  claim terminates

  both = Pair(self, other)
  if both.probe(0.0).plane is some(plane) { return :apart(separation(self, other, both, plane)) }
  if shared_point(self, other, both) is some(point) { :overlapping(point) } else { :touching }
}

// Finds planes with ever wider gaps, until there are points that are as near as the widest says.
fn separation(first: Ellipsoid, second: Ellipsoid, both: Pair, take widest: Plane) -> Separation
    fails Problem {
  var shares = List<F64>()
  for _ in 0..pair.max_rounds {
    probe = both.probe(widest.gap)
    found = probe.split else panic("shapes that are apart have the same center")
    shares = found.shares()
    if probe.plane is some(plane) and plane.gap > widest.gap { widest = plane } else { break }
    if probe.is_last() { break }
  }

  (forward, backward) = own_shares(shares, first.dimension())
  Separation {
    gap: widest.gap,
    direction: widest.direction,
    on_first: first.point_inside(forward),
    on_second: second.point_inside(backward),
  }
}

fn shared_point(first: Ellipsoid, second: Ellipsoid, both: Pair) -> Vector? {
  // A single point is then its own answer, with no rounding.
  if shared(first, second, first.center) is some(center) { return center }
  if shared(first, second, second.center) is some(center) { return center }

  found = try split.search(both.parts, both.offset, each => {
    each.lower() > 1.0 or (each.upper() <= 1.0 and meeting_point(first, second, each) is not none)
  })

  if meeting_point(first, second, found) is some(point) { return point }

  // Rounding can take the point just outside a thin shape, where the other has room to spare.
  (forward, backward) = own_shares(found.shares(), first.dimension())
  shared(first, second, first.point_inside(forward))
    else shared(first, second, second.point_inside(backward))
}

// A split leads to the same point from either center, but for rounding. Each coordinate is taken
// from the shape that's narrower in it, since the other allows more for its rounding.
fn meeting_point(first: Ellipsoid, second: Ellipsoid, found: Split) -> Vector? {
  (forward, backward) = own_shares(found.shares(), first.dimension())
  var point = axis.point_at(first.center, first.duals(), forward)
  other = axis.point_at(second.center, second.duals(), backward)
  (first_widths, second_widths) = (first.widths(), second.widths())
  for i, x in other {
    if second_widths[i] < first_widths[i] { point[i] = x }
  }

  shared(first, second, point)
}

fn shared(first: Ellipsoid, second: Ellipsoid, point: [F64]) -> Vector? {
  if first.contains(point) and second.contains(point) and vector.is_finite(point) {
    copy point
  } else {
    none
  }
}

// Takes the shares of a pair's split, which lead from the first center to the second. Returns each
// shape's own, which lead away from its center.
fn own_shares(shares: [F64], dimension: Size) -> (Vector, Vector) {
  (copy shares[..dimension], vector.scaled(shares[dimension..2 * dimension], -1.0))
}

// Returns the point that's these many radii along each axis and normal, once it's been moved in far
// enough to pass `contains`. At worst that's the center.
fn Ellipsoid.point_inside(self, shares: [F64]) -> Vector {
  error = Rounding.of_points(@center, @widths(), @dimension())
  duals = @duals()

  // The axes and normals move in separately, so that a narrow normal costs a wide axis nothing.
  var along = -4, across = -4
  for _ in 0..128 {
    within =
      padding.inset(duals[..@rank()], error, along) + padding.inset(duals[@rank()..], error, across)
    point = axis.point_at(@center, within, shares)
    if @contains(point) and vector.is_finite(point) { return point }
    if not squared_gauge(@axes, @center, point) <= 1.0 { along += 1 }
    if not squared_gauge(@normals, @center, point) <= 1.0 { across += 1 }
  }

  if not @contains(@center) { panic("an ellipsoid doesn't contain its center") }
  @center
}
