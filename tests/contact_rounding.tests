// Checks that a gap is never overstated, and that it falls short or shapes count as touching only
// within the limits that README.md gives.

import ellipsoid { Ellipsoid }
import math
import random { Rng }
import ./helpers/exact { Exact }
import ./helpers/geometry { length, minus }
import ./helpers/pairs { any_twins }
import ./helpers/samples { Points }
import ./helpers/scenes { Scene, any_scene }
import ./helpers/shapes { around }

fn expect_true_contacts(seed: u32) {
  var rng = random.new(seed)
  for _ in 0..5 {
    scene = any_scene(edit rng)
    (first, second) = (scene.first, scene.second)
    match first.contact(second) {
      :overlapping(point) => {
        expect first.contains(point) and second.contains(point)
        expect second.contact(first) is not :apart(_)
      }
      :apart(found) => {
        expect found.gap > 0.0 and length(found.direction).is_near(1.0, 1e-15)
        expect Exact(found.gap).is_at_most(scene.gap_along(found.direction))
        expect first.contains(found.on_first) and second.contains(found.on_second)
        expect length(minus(found.on_second, found.on_first)) <= found.gap + scene.allowance()
      }
      :touching => {}
    }
  }
}

test "a gap is never overstated, and its points are as near as README.md says" (seed: u32) {
  expect_true_contacts(seed)
}

test "a nearest point can be at the tip of a needle of normals" { expect_true_contacts(3562692258) }

test "moving in from a normal's edge doesn't move a point along an axis" {
  expect_true_contacts(3276805)
}

test "any finite points give a contact, unless they're hugely far apart" (corners: [[F64; 2]; 4]) {
  points: Points = corners.map(pair => copy pair[..])
  numbers = points.flat_map(each => each)
  {
    (first, second) = (around(points[..2]), around(points[each(1, 2, 3)..]))
    if first.contact(second) is :apart(found) {
      expect Exact(found.gap)
        .is_at_most(Scene { first, second, displacement: [] }.gap_along(found.direction))
    }
  } catch problem {
    expect numbers.any(x => if problem is :overflow { x.abs() > 1e306 } else { not x.is_finite() })
  }
}

test "overlaps and gaps of tilted shapes are as sharp as their blur" (seed: u32) {
  var rng = random.new(seed)
  twins = any_twins(edit rng)
  expect twins.shape.contact(twins.behind(-twins.blur)) is :overlapping(_)
  expect twins.shape.contact(twins.behind(twins.blur)) is :apart(_)
  expect twins.behind(0.5).contact(twins.shape) is :apart(found)
    and found.gap.is_near(0.5, twins.blur)
}

// Returns a cloud that may be round, thin or flat, and far narrower in some coordinates.
fn any_uneven_cloud(edit rng: Rng, dimension: Size) -> Points {
  spreads =
    List.filled_by(dimension, _ => [1.0, (10.0).pow(-17.0 * rng.float()), 0.0][rng.below(3)])
  cloud = samples.tilted(edit rng, rng.between(1, 10), spreads, 0.0)
  samples.rescaled(
    cloud,
    spreads.map(_ => (10.0).powi(-rng.below(2) * rng.below(2) * rng.below(30))),
  )
}

// Returns a fit or an image of a cloud, moved so that the mean of its points is at `place`.
fn through(edit rng: Rng, place: [F64], units: [F64]) -> Ellipsoid {
  cloud = any_uneven_cloud(edit rng, place.size)
  weights = cloud.map(_ => rng.float())
  mean =
    List.filled_by(place.size, i => math.dot(cloud.map(point => point[i]), weights) / weights.sum())
  points = cloud.map(point => minus(place, minus(mean, point)))
  if rng.chance(0.7) { return around(samples.rescaled(points, units)) }

  around(points).transform(samples.diagonal(units), units.map(_ => 0.0))
}

// Returns whether the point is at most 90% of the way out along the axes, and half along the
// normals.
fn is_deep(shape: Ellipsoid, point: [F64]) -> Bool {
  [(shape.axes, 0.9), (shape.normals, 0.5)].all(((axes, limit)) => {
    axes.sum(axis => (math.dot(minus(point, shape.center), axis.direction) / axis.radius).powi(2))
      <= limit * limit
  })
}

fn expect_deep_overlaps(seed: u32) {
  var rng = random.new(seed)
  for _ in 0..10 {
    place = List.filled_by(
      rng.between(1, 5),
      _ => rng.normal() * F64(rng.below(2)) * (10.0).powi(rng.between(-9, 12)),
    )
    units = samples.any_units(edit rng, place.size, [0.0, 40.0])
    (first, second) = (through(edit rng, place, units), through(edit rng, place, units))
    point = samples.rescaled([copy place], units)[0]
    if is_deep(first, point) and is_deep(second, point) {
      expect first.contact(second) is :overlapping(_)
    }
  }
}

test "shapes that both hold a point well inside overlap, however thin, distant or unlike" (
  seed: u32,
) {
  expect_deep_overlaps(seed)
}

// A coordinate with few digits makes one normal thick, and a move along it crosses a thin one.
test "shapes overlap though their normals aren't quite perpendicular" {
  expect_deep_overlaps(13981478)
}
