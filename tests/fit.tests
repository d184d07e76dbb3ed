// Checks that a fit holds its points, and that its support and its bound are true, using only what
// a caller can see.

import ellipsoid { Fit, Outcome }
import math
import random { Rng }
import ./helpers/certificate
import ./helpers/samples { Points }
import ./helpers/shapes { any_cloud }

// Checks all that must hold of any outcome.
fn expect_sound(outcome: Outcome, points: Points, excess: F64) {
  fit = outcome.best_effort()
  shape = fit.ellipsoid
  expect points.all(point => shape.contains(point))
  expect (outcome is :tight(_)) == (fit.excess_bound <= excess)
  expect fit.excess_bound >= 0.0

  indexes = fit.support.map(chosen => chosen.index)
  expect Set.of(indexes).size == indexes.size and indexes.all(index => index < points.size)
  expect indexes.size > shape.rank()
  expect indexes.all(i => indexes.count(j => points[j] == points[i]) == 1)
  expect fit.support.sum(chosen => chosen.weight).is_near(1.0, 1e-12)
  expect fit.support.all(chosen => chosen.weight > 0.0)

  // The support justifies the bound, and wouldn't justify one that's noticeably lower.
  ratio = certificate.volume_ratio(fit, points)
  expect ratio.is_within(fit.excess_bound)
  expect 1.0 + fit.excess_bound <= max(ratio.root(), 1.0) * (1.0 + 1e-12)

  expect shape.axes.map(axis => -axis.radius).is_sorted()
  frame = shape.axes + shape.normals
  expect frame.size == points[0].size
  for i, a in frame {
    expect 0.0 < a.radius < F64.infinity()
    for j, b in frame {
      expect math.dot(a.direction, b.direction).is_near(F64(Int(i == j)), 1e-14)
    }
  }
}

fn sound_fit(points: Points, excess: F64, max_steps: Size) -> Fit {
  outcome = ellipsoid.enclose(points, excess, max_steps)
  expect_sound(outcome, points, excess)
  outcome.best_effort()
}

type Solid = simplex | cube | cross

// Returns a solid's corners, and the product of its smallest ellipsoid's radii. Symmetry gives
// that: for a regular solid it's the ball through the corners.
fn corners_of(solid: Solid, dimension: Size) -> (Points, F64) {
  d = F64(dimension)
  units = List.filled_by(dimension, i => List.filled_by(dimension, j => F64(Int(i == j))))
  match solid {
    :simplex => (units + [List.filled(dimension, 0.0)], (d.pow(d) / (d + 1.0).pow(d + 1.0)).sqrt())
    :cross => (units + units.map(unit => unit.map(x => -x)), 1.0)
    :cube => {
      corners =
        List.filled_by(1 << dimension, n => List.filled_by(dimension, j => F64((n >> j) & 1)))
      (corners, (d / 4.0).pow(d / 2.0))
    }
  }
}

// Adds inner points, and then shears and moves them all. That keeps the smallest volume, and every
// number is a short enough binary fraction that nothing is rounded.
fn disguise(edit rng: Rng, edit points: Points, max_shear: Int) {
  dimension = points[0].size
  for _ in 0..10 {
    (a, b) = (rng.below(points.size), rng.below(points.size))
    points.push(List.filled_by(dimension, i => (points[a][i] + points[b][i]) / 2.0))
  }

  for _ in 0..3 {
    (to, from) = (rng.below(dimension), rng.below(dimension))
    shear = if to == from { 0.0 } else { F64(rng.between(-max_shear, max_shear)) }
    shift = F64(rng.between(-9, 9))
    for edit point in points { point[to] += shear * point[from] + shift }
  }

  rng.shuffle(edit points)
}

fn radius_product(fit: Fit, exponent: Int = 0) -> F64 {
  var product = 1.0
  for axis in fit.ellipsoid.axes { product *= axis.radius.ldexp(-exponent) }
  product
}

test "the bound is true, however thin, large, small or early the fit" (solid: Solid, seed: u32) {
  var rng = random.new(seed)
  (corners, smallest) = corners_of(solid, rng.between(1, 5))
  var points = corners
  disguise(edit rng, edit points, 100)
  exponent = rng.between(-1000, 990)
  scaled = points.map(point => point.map(x => x.ldexp(exponent)))
  max_steps = if rng.chance(0.3) { rng.below(5) } else { 1000 }
  fit = sound_fit(scaled, (10.0).powi(-rng.below(16)), max_steps)
  expect fit.ellipsoid.rank() == points[0].size
  expect radius_product(fit, exponent) <= smallest * (1.0 + fit.excess_bound)
}

test "a reasonable request is met" (solid: Solid, seed: u32) {
  var rng = random.new(seed)
  (corners, smallest) = corners_of(solid, rng.between(1, 5))
  var points = corners
  disguise(edit rng, edit points, 5)
  excess = (10.0).powi(-rng.below(9))
  fit = sound_fit(points, excess, 10_000)
  expect fit.excess_bound <= excess
  expect 1.0 - 1e-10 <= radius_product(fit) / smallest <= 1.0 + excess

  // The other tests trust the certificate, so it mustn't understate an excess that's known.
  expect radius_product(fit) / smallest <= certificate.volume_ratio(fit, points).root() + 1e-14
}

test "flat data gets the same fit as it would in its own space" (solid: Solid, seed: u32) {
  var rng = random.new(seed)
  rank = rng.between(1, 4)
  dimension = rank + rng.between(1, 3)
  (corners, smallest) = corners_of(solid, rank)
  embedding = samples.rotation(edit rng, dimension).map(row => copy row[..rank])
  points = samples.mapped(corners, embedding, embedding.map(_ => 100.0 * rng.normal()))
  fit = sound_fit(points, 1e-9, 10_000)
  expect fit.ellipsoid.rank() == rank and fit.excess_bound <= 1e-9
  expect (radius_product(fit) / smallest).is_near(1.0, 1e-9)
  for normal in fit.ellipsoid.normals {
    off = List.filled_by(dimension, i => fit.ellipsoid.center[i] + 1e-10 * normal.direction[i])
    expect not fit.ellipsoid.contains(off)
  }
}

test "the supporting points alone need nearly as large an ellipsoid" (seed: u32) {
  var rng = random.new(seed)
  points = samples.tilted(edit rng, 60, [1e3, 1.0, 1e-4], 1e3)
  fit = sound_fit(points, 1e-4, 100_000)
  alone = sound_fit(fit.support.map(chosen => points[chosen.index]), 1e-4, 100_000)
  expect fit.excess_bound <= 1e-4
  expect fit.ellipsoid.volume() <= alone.ellipsoid.volume() * (1.0 + 1e-4)
}

test "the support justifies the bound for irregular, thin, flat and distant data" (seed: u32) {
  var rng = random.new(seed)
  points = any_cloud(edit rng)
  max_steps = if rng.chance(0.3) { rng.below(5) } else { 1000 }
  _ = sound_fit(points, (10.0).powi(-rng.below(16)), max_steps)
}

test "every point passes and the bound is true in any units, even beyond the limit" (seed: u32) {
  var rng = random.new(seed)
  cloud = any_cloud(edit rng)
  units = samples.any_units(edit rng, cloud[0].size, [40.0, 130.0, 370.0])
  max_steps = if rng.chance(0.3) { rng.below(5) } else { 1000 }
  _ = sound_fit(samples.rescaled(cloud, units), (10.0).powi(-rng.below(16)), max_steps)
}

test "the support justifies the bound in ten dimensions" {
  var rng = random.new(4)
  spreads = List.filled_by(10, i => (10.0).powi(-i))
  fit = sound_fit(samples.tilted(edit rng, 1000, spreads, 100.0), 1e-3, each(0, 20, 10_000))
  expect fit.ellipsoid.rank() == 10
}

test "data at the edge of being flat gets a sound fit" (seed: u32) {
  var rng = random.new(seed)
  size = (10.0).powi(rng.between(-20, 0)) * [1e-303, 1.0, 1e290][rng.below(3)]
  spreads = List.filled_by(rng.between(1, 6), _ => size * (10.0).pow(-17.0 * rng.float()))
  points =
    samples.tilted(edit rng, rng.between(1, 20), spreads, size * (10.0).powi(rng.between(-3, 15)))
  _ = sound_fit(points, 1e-6, rng.below(100))
}

test "any numbers get a sound fit, or a refusal that's true" (
  triples: List<[F64; 3]>,
  excess: F64,
  max_steps: u8,
) {
  points = triples.map(triple => copy triple[..])
  outcome = ellipsoid.enclose(points, excess, max_steps) catch problem {
    expect match problem {
      :no_points => points.is_empty()
      :invalid_excess => excess.is_nan() or excess < 0.0
      :not_finite(index) => points[index].any(x => not x.is_finite())
      :overflow => points.any(point => point.any(x => x.abs() > 1e306))
      else => false
    }

    return
  }

  expect_sound(outcome, points, excess)
}
