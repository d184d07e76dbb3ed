// Whether one ellipsoid meets another as it moves in a straight line.

part of shape

pub type Sweep =
  // They don't meet anywhere on the way, including both ends.
  | clear
  | hit(Hit)

pub data Hit {
  // How much of the move is made before they first meet, from 0 to 1. It's never too much.
  share: F64,

  // A unit vector from the first shape toward the second, perpendicular to a plane that's between
  // them at that moment. It's none just when the share is 0.
  direction: List<F64>?,
}

spec fn Hit.is_valid(self) -> Bool {
  match @direction {
    none => @share == 0.0
    some(direction) => 0.0 < @share <= 1.0 and vector.is_finite(direction)
  }
}

// Returns whether this shape meets another, which stays still, as it's moved by `displacement`.
pub fn Ellipsoid.sweep(self, other: Ellipsoid, displacement: [F64]) -> Sweep fails Problem {
  spec is_well_formed =
    other.center.size == @center.size and problem.are_valid([displacement], @center.size)

  claim is_well_formed == (succeeds or fails :overflow)
  claim if succeeds and result is :hit(found) { found.is_valid() }
  claim terminates

  if other.dimension() != @dimension() { fail :different_dimensions }
  if displacement.size != @dimension() or not vector.is_finite(displacement) {
    fail :invalid_displacement
  }

  if not vector.length(displacement).is_finite() { fail :overflow }

  // Each round finds a plane between the shapes, and moves as far as that plane shows to be safe.
  // So wherever this stops, the hit isn't late.
  start = Pair(self, other)
  var hit = Hit { share: 0.0, direction: none }
  for _ in 0..pair.max_rounds {
    invariant hit.is_valid()

    probe = start.moved(displacement, hit.share).probe(0.0)
    plane = probe.plane else break
    share = (hit.share + plane.safe_share(displacement)).nextafter(0.0)
    if share >= 1.0 { return :clear }
    if not share > hit.share { break }

    hit = Hit { share, direction: plane.direction }
    if probe.is_last() { break }
  }

  :hit(hit)
}
