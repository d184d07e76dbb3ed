// Whether one ellipsoid meets another as it moves in a straight line.

part of shape

pub type Sweep =
  // They don't meet anywhere on the way, including both ends.
  | clear
  | hit(Hit)

pub data Hit {
  // How much of the move is made before they first meet, from 0 to 1. It's never too much, and
  // unless it's 0, the first shape is still apart from the second once it's moved that far.
  share: F64,

  // A unit vector from the first shape toward the second, perpendicular to a plane that's between
  // them at that moment. It lies in any flat that holds both shapes and the move, and is none just
  // when the share is 0.
  direction: List<F64>?,
}

const at_once = Hit { share: 0.0, direction: none }

// Each try leaves twice the room, and one or two are usually enough.
const max_tries = 64

spec fn Hit.is_valid(self) -> Bool {
  match @direction {
    none => @share == 0.0
    some(direction) => 0.0 < @share <= 1.0 and vector.is_finite(direction)
  }
}

// Returns whether this shape meets another, which stays still, as it's moved by `displacement`.
pub fn Ellipsoid.sweep(self, other: Ellipsoid, displacement: [F64]) -> Sweep fails Problem {
  spec is_well_formed =
    other.center.size == @center.size and problem.are_valid([displacement], @center.size)

  claim is_well_formed == (succeeds or fails :overflow)
  claim if succeeds and result is :hit(found) { found.is_valid() }
  claim terminates

  if other.dimension() != @dimension() { fail :different_dimensions }
  problem.check_displacement(displacement, @dimension())
  if not vector.length(displacement).is_finite() { fail :overflow }

  start = Pair(self, other)
  steps = approach(start, displacement) else return :clear
  level = @within_flat(other, displacement, start, steps) else steps
  :hit(@stop_short(other, displacement, start, level))
}

// A plane that's perpendicular to `direction` is between the shapes for this share of a move.
type Step { share: F64, direction: Vector }
  claim 0.0 < @share <= 1.0 and vector.is_finite(@direction)

// Returns none unless the move nears the plane, since backing off from it would gain nothing.
fn Step.of(share: F64, plane: Plane, displacement: [F64]) -> Step? {
  direction = plane.direction
  if 0.0 < share <= 1.0 and vector.dot(direction, displacement) > 0.0 {
    Step { share, direction }
  } else {
    none
  }
}

// Returns the steps that lead to a hit, or none if the move is clear. Each finds a plane between
// the shapes, and moves as far as that plane shows to be safe. So wherever they stop, the hit isn't
// late.
fn approach(start: Pair, displacement: [F64]) -> List<Step>? fails Problem {
  claim succeeds or fails :overflow

  var steps = List<Step>(), reached = 0.0
  for _ in 0..pair.max_rounds {
    probe = start.moved(displacement, reached).probe(0.0)
    plane = probe.plane else break
    share = (reached + plane.safe_share(displacement)).nextafter(0.0)
    if share >= 1.0 { return none }
    if not share > reached { break }

    if Step.of(share, plane, displacement) is some(step) { steps.push(step) }
    reached = share
    if probe.is_last() { break }
  }

  steps
}

// Backs off from the steps, until one of their planes still leaves room once this shape is moved
// there. It's then apart from the other, and going back takes it away from that plane. Each try
// makes the move, since that can pad a thin shape by far more than its rounding.
fn Ellipsoid.stop_short(
  self,
  other: Ellipsoid,
  displacement: [F64],
  start: Pair,
  steps: [Step],
) -> Hit fails Problem {
  claim if succeeds { result.is_valid() }
  claim if other.center.size == @center.size { succeeds or fails :overflow }

  places = List.filled_by(displacement.size, i => {
    if displacement[i] == 0.0 { 0.0 } else { other.center[i].abs() + start.widths[i] }
  })

  (slips, directions) = (Rounding.of_sum(places), steps.map(step => step.direction))
  var share = steps.map(step => step.share).max() else return at_once
  var gaps = start.moved(displacement, share).spare_gaps(directions)
  for tries in 0..max_tries {
    // In a graze, an earlier plane faces the move better than the last, and so gives up less of it.
    shares = List.filled_by(steps.size, k => {
      missing = max(slips.along(directions[k]).ldexp(tries) - gaps[k], 0.0)
      min(share - missing / vector.dot(directions[k], displacement), steps[k].share)
    })

    best = shares.find_max_by(each => each) else break
    share = shares[best]
    if not 0.0 < share <= steps[best].share { break }

    // No share of a valid displacement is invalid, so only an overflow can be refused.
    there = @moved(vector.scaled(displacement, share)) catch _ { fail :overflow }
    gaps = Pair(there, other).spare_gaps(directions)
    if gaps[best] > 0.0 { return Hit { share, direction: steps[best].direction } }
  }

  at_once
}
