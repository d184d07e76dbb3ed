// Checks that shapes only count as touching, and gaps and hits only fall short, within the limits
// that README.md gives.

import ellipsoid { Ellipsoid }
import math
import random { Rng }
import ./helpers/geometry { minus }
import ./helpers/samples { Points }
import ./helpers/shapes { around, spanned }

// This is README.md's `b`, for shapes whose coordinates are alike.
fn blur(dimension: Size, size: F64) -> F64 { 1e-14 * F64(dimension).powi(2) * size }

test "overlaps, gaps and hits of tilted shapes are as sharp as their blur" (seed: u32) {
  var rng = random.new(seed)
  dimension = [1, 2, 3, 4, 8, 16][rng.below(6)]
  turn = samples.rotation(edit rng, dimension)
  half_axes = turn.map(row => {
    radius = 0.2 + 0.8 * rng.float()
    row.map(x => radius * x)
  })

  far = (10.0).powi(rng.below(9))
  center = List.filled_by(dimension, _ => far * rng.float())
  first = spanned(center, half_axes, excess: 0.0)

  // The second is the same shape, moved by about twice one of its axes.
  axis = first.axes[rng.below(dimension)]
  b = blur(dimension, 2.0 * (far + 1.0))
  for sign in [-1.0, 1.0] {
    distance = 2.0 * axis.radius + sign * b
    second = spanned(minus(center, axis.direction.map(x => distance * x)), half_axes, excess: 0.0)
    contact = first.contact(second)
    expect if sign > 0.0 { contact is :apart(_) } else { contact is :overlapping(_) }
  }

  // With a gap of 0.5, a move of 1 hits halfway.
  offset = axis.direction.map(x => (2.0 * axis.radius + 0.5) * x)
  second = spanned(minus(center, offset), half_axes, excess: 0.0)
  expect second.contact(first) is :apart(found) and found.gap.is_near(0.5, b)
  expect second.sweep(first, axis.direction) is :hit(hit) and hit.share.is_near(0.5, b)
}

// Returns a cloud that may be round, thin or flat, and far narrower in some coordinates.
fn any_uneven_cloud(edit rng: Rng, dimension: Size) -> Points {
  spreads =
    List.filled_by(dimension, _ => [1.0, (10.0).pow(-17.0 * rng.float()), 0.0][rng.below(3)])
  cloud = samples.tilted(edit rng, rng.between(1, 10), spreads, 0.0)
  samples.rescaled(
    cloud,
    spreads.map(_ => (10.0).powi(-rng.below(2) * rng.below(2) * rng.below(30))),
  )
}

// Returns a fit or an image of a cloud, moved so that the mean of its points is at `place`.
fn through(edit rng: Rng, place: [F64], units: [F64]) -> Ellipsoid {
  cloud = any_uneven_cloud(edit rng, place.size)
  weights = cloud.map(_ => rng.float())
  mean =
    List.filled_by(place.size, i => math.dot(cloud.map(point => point[i]), weights) / weights.sum())
  points = cloud.map(point => minus(place, minus(mean, point)))
  if rng.chance(0.7) { return around(samples.rescaled(points, units)) }

  around(points).transform(samples.diagonal(units), units.map(_ => 0.0))
}

// Returns whether the point is at most 90% of the way out along the axes, and half along the
// normals.
fn is_deep(shape: Ellipsoid, point: [F64]) -> Bool {
  [(shape.axes, 0.9), (shape.normals, 0.5)].all(((axes, limit)) => {
    axes.sum(axis => (math.dot(minus(point, shape.center), axis.direction) / axis.radius).powi(2))
      <= limit * limit
  })
}

fn expect_deep_overlaps(seed: u32) {
  var rng = random.new(seed)
  for _ in 0..10 {
    place = List.filled_by(
      rng.between(1, 5),
      _ => rng.normal() * F64(rng.below(2)) * (10.0).powi(rng.between(-9, 12)),
    )
    units = samples.any_units(edit rng, place.size, [0.0, 40.0])
    (first, second) = (through(edit rng, place, units), through(edit rng, place, units))
    point = samples.rescaled([copy place], units)[0]
    if is_deep(first, point) and is_deep(second, point) {
      expect first.contact(second) is :overlapping(_)
    }
  }
}

test "shapes that both hold a point well inside overlap, however thin, distant or unlike" (
  seed: u32,
) {
  expect_deep_overlaps(seed)
}

// A coordinate with few digits makes one normal thick, and a move along it crosses a thin one.
test "shapes overlap though their normals aren't quite perpendicular" {
  expect_deep_overlaps(13981478)
}
