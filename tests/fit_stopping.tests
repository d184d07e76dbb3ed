// Checks that `enclose` gives up only for the reason that it states.

import ellipsoid
import random
import ./helpers/certificate
import ./helpers/samples { Points }
import ./helpers/shapes { any_cloud }

// Rounding its center costs it up to about 1e-7 of its area.
fn distant_cloud(seed: Int) -> Points {
  var rng = random.new(seed)
  samples.gaussian(edit rng, 30, 2).map(point => point.map(x => x + 1e9))
}

test "points that are all near the boundary get the many rounds that they need" {
  points = List.filled_by(360, degrees => {
    angle = F64(degrees).to_radians()
    [20.0 + 5.0 * angle.cos(), 9.0 + 3.0 * angle.sin()].map(x => (x * 1e4).round() / 1e4)
  })

  expect ellipsoid.enclose(points, 1e-6) is :tight(_)
  expect ellipsoid.enclose(points, 1e-6, 2500) is :out_of_steps(_)
}

expect ellipsoid.default_max_steps == 1_000_000  // README.md gives this number.

test "a request is met even if rounding takes most of it, and without searching to the end" {
  points = distant_cloud(each(0..300))
  :tight(fit) = ellipsoid.enclose(points, 1e-7) else panic("the fit isn't tight")

  // The search can land right on the best weights for three points, which are equal.
  expect fit.support.size == 3 or fit.steps < ellipsoid.enclose(points, 0.0).best_effort().steps
}

test "rounding isn't blamed when more steps would meet the request" {
  expect ellipsoid.enclose(distant_cloud(each(9803, 11258, 20432)), 5e-8) is :tight(_)
}

test "a thin cloud isn't left at five times the request when more steps would meet it" {
  var rng = random.new(94)
  expect ellipsoid.enclose(samples.tilted(edit rng, 8, [1.0, 1e-8], 1e5), 1e-4) is :tight(_)
}

test "a fit that's out of precision has the best weights, and loses only to rounding" (seed: u32) {
  var rng = random.new(seed)
  points = if rng.chance(0.5) {
    any_cloud(edit rng)
  } else {
    // There are enough of these that a round works on only some of them.
    spreads = List.filled(rng.between(1, 3), 1.0)
    samples.tilted(edit rng, rng.between(200, 400), spreads, (10.0).powi(rng.below(13)))
  }

  :out_of_precision(fit) = ellipsoid.enclose(points, (10.0).powi(-rng.between(3, 17))) else return
  radii = fit.ellipsoid.axes.map(axis => axis.radius)
  (longest, shortest) = (radii[0], radii[radii.size - 1])
  largest = points.flat_map(point => point.map(x => x.abs())).max() else 0.0
  rounding = F64(points[0].size + 1).powi(2) * F64.epsilon()
  expect certificate.gap(fit, points) <= rounding * (32.0 + 4.0 * longest / shortest)
  expect fit.excess_bound <= rounding * (32.0 + 4.0 * largest / shortest)
}

test "points that lean in over 30 dimensions get a fit" {
  simplex = samples.leaning_simplex(each(31, 35, 40), 1e-10)
  expect ellipsoid.enclose(simplex + [samples.point_beside(simplex)], 0.01) is :tight(_)
}

test "a request is met in many dimensions, however the points lean" (seed: u32) {
  var rng = random.new(seed)
  rank = rng.between(20, 45)
  simplex = samples.leaning_simplex(rank, (10.0).pow(-1.0 - 9.0 * rng.float()))
  beside =
    List.filled_by(rng.below(4), _ => samples.point_beside(simplex).map(x => x * rng.float()))
  points = samples.embedded(edit rng, simplex + beside, rank + rng.below(3), rng.float())
  expect ellipsoid.enclose(points, 0.1) is :tight(_)
}
