// Wraps points in a nearly smallest ellipse or ellipsoid, with a bound on the excess volume.
//
//     :tight(fit) = ellipsoid.enclose(points, 0.01) else fail TooLoose {}
//     is_inside = fit.ellipsoid.contains([1.0, 2.0])

pub module

import ./src/axis
import ./src/bound
import ./src/problem
import ./src/search { Search }
import ./src/shape
import ./src/span { Span }
import ./src/support

pub type Axis = axis.Axis
pub type Contact = shape.Contact
pub type Ellipsoid = shape.Ellipsoid
pub type Hit = shape.Hit
pub type Problem = problem.Problem
pub type Separation = shape.Separation
pub type Support = support.Support
pub type Sweep = shape.Sweep

pub const default_max_steps = 1_000_000

pub data Fit {
  ellipsoid: Ellipsoid,

  // The ellipsoid has at most 1 + excess_bound times the volume of the smallest one around the
  // points. For flat data, both are measured within the flat.
  excess_bound: F64,

  // The points that shape the ellipsoid, in the input's order. They alone justify the bound.
  support: List<Support>,

  // How many times weight was shifted.
  steps: Size,
}

// In each case the ellipsoid contains every point, and its bound holds.
pub type Outcome =
  // The bound is within the allowed excess.
  | tight(Fit)
  // The bound is still too high after `max_steps`.
  | out_of_steps(Fit)
  // Rounding keeps the bound too high, so more steps wouldn't help.
  | out_of_precision(Fit)

// Returns the fit, whether or not it's as tight as was asked.
pub fn Outcome.best_effort(self) -> Fit {
  match self {
    :tight(fit) | :out_of_steps(fit) | :out_of_precision(fit) => fit
  }
}

// The fit holds every point, and its supporting points are distinct ones of them that have weight.
pub spec fn Fit.is_for(self, points: [List<F64>]) -> Bool {
  (every point in points { @ellipsoid.contains(point) })
    and support.are_distinct(@support, points.size)
    and (every each in @support { each.weight > 0.0 })
}

// Finds an ellipsoid around the points whose volume is at most 1 + `excess` times the smallest. So
// an excess of 0.01 allows 1% more. The points must all have the same number of coordinates.
pub fn enclose(points: [List<F64>], excess: F64, max_steps: Size = default_max_steps) -> Outcome
    fails Problem {
  spec is_well_formed =
    excess >= 0.0 and points.size > 0 and problem.are_valid(points, points[0].size)

  claim is_well_formed == (succeeds or fails :overflow)
  claim if succeeds { result.best_effort().is_for(points) }
  claim if succeeds {
    (result is :tight(_)) == (result.best_effort().excess_bound <= excess)
  }

  claim if succeeds { result.best_effort().steps <= max_steps }
  claim if succeeds and result is :out_of_steps(stopped) { stopped.steps == max_steps }
  claim terminates

  // A search that aims at no excess, and stops with steps left, has found the best weights.
  claim if succeeds and result is :out_of_precision(stopped) {
    stopped.steps < max_steps and last Search.improve(excess: 0.0, max_steps: max_steps) returned _
  }

  if not excess >= 0.0 { fail :invalid_excess }
  if points.is_empty() { fail :no_points }
  problem.check_vectors(points, points[0].size)

  flat = Span.of(points) else fail :overflow
  var search = Search(points, flat)

  // Rounding the center and axes costs some volume, so the search aims under the request. For a
  // very thin or distant shape, it may have to leave nearly all of the request to rounding. The
  // last try leaves all of it, since rounding can't be blamed while the weights can still improve.
  var fit = fit_to(points, flat, edit search, 0.9 * excess, max_steps)
  aims = [0.1 * excess, 0.001 * excess, 0.0]
  for tried, aim in aims {
    invariant fit.steps == search.steps and search.steps <= max_steps
    invariant if tried == aims.size {
      last Search.improve(excess: 0.0, max_steps: max_steps) returned _
    }

    if fit.excess_bound <= excess or fit.steps == max_steps { break }
    fit = fit_to(points, flat, edit search, aim, max_steps)
  }

  if fit.excess_bound <= excess { return :tight(fit) }
  if fit.steps == max_steps { :out_of_steps(fit) } else { :out_of_precision(fit) }
}

fn fit_to(
  points: [List<F64>],
  flat: Span,
  edit search: Search,
  excess: F64,
  max_steps: Size,
) -> Fit {
  search.improve(excess, max_steps)
  chosen = search.support()
  ellipsoid = shape.around(points, flat, chosen)
  excess_bound = bound.excess_bound(ellipsoid, points, chosen)
  Fit { ellipsoid, excess_bound, support: chosen, steps: search.steps }
}
