// Works out what a fit's supporting points and weights show, exactly and with none of the
// package's code.
//
// If S is their covariance in k dimensions, the radii of any ellipsoid around them have a product
// of at least sqrt(det(k S)). fit.tests tries that limit on solids whose answer is known.

import ellipsoid { Ellipsoid, Fit }
import ./exact { Exact }
import ./samples { Points }

// The square of a ratio of volumes, as a fraction.
pub data SquaredRatio { above: Exact, below: Exact }

pub fn SquaredRatio.root(self) -> F64 { @above.ratio_to(@below).sqrt() }

pub fn SquaredRatio.is_within(self, excess: F64) -> Bool {
  @above.is_at_most(@below.times(Exact(1.0).plus(Exact(excess)).pow(2)))
}

// Compares the fit's volume with the least that its supporting points allow.
pub fn volume_ratio(fit: Fit, points: Points) -> SquaredRatio {
  rank = fit.ellipsoid.rank()
  sums = moments(fit, points)
  total_weight = sums[0][0]
  var above = total_weight.pow(rank + 1)
  for axis in fit.ellipsoid.axes { above = above.times(Exact(axis.radius).pow(2)) }
  SquaredRatio { above, below: Exact(F64(rank)).pow(rank).times(exact.determinant(sums)) }
}

// Returns how far the highest leverage is above k + 1. It's 0 just when no weights are better.
pub fn gap(fit: Fit, points: Points) -> F64 {
  sums = moments(fit, points)
  before = exact.determinant(sums)
  var highest = 0.0
  for point in points {
    // Giving a point the total weight again multiplies the determinant by 1 + its leverage.
    var raised = copy sums
    add_moment(edit raised, lifted(fit.ellipsoid, point), sums[0][0])
    highest = max(highest, exact.determinant(raised).minus(before).ratio_to(before))
  }

  highest - F64(sums.size)
}

// The determinant of this matrix is det S, times the total weight to the power k + 1.
fn moments(fit: Fit, points: Points) -> List<List<Exact>> {
  size = fit.ellipsoid.rank() + 1
  var sums = List.filled(size, List.filled(size, Exact(0.0)))
  for chosen in fit.support {
    add_moment(edit sums, lifted(fit.ellipsoid, points[chosen.index]), Exact(chosen.weight))
  }

  sums
}

fn add_moment(edit sums: List<List<Exact>>, q: [Exact], weight: Exact) {
  for i, x in q {
    for j, y in q { sums[i][j] = sums[i][j].plus(weight.times(x).times(y)) }
  }
}

// Returns a 1, and then the point's coordinates. Only flat data needs the fit's axes for those.
fn lifted(shape: Ellipsoid, point: [F64]) -> List<Exact> {
  coordinates = if shape.rank() == point.size {
    point.map(x => Exact(x))
  } else {
    shape.axes.map(axis => exact.height(point, shape.center, axis.direction))
  }

  [Exact(1.0)] + coordinates
}
