// Checks each answer against the shapes' own `contains`, with arithmetic that never rounds.

import random
import ./helpers/exact { Exact }
import ./helpers/geometry { length, minus }
import ./helpers/samples { Points }
import ./helpers/scenes { Scene, any_scene, outermost }
import ./helpers/shapes { around }

fn expect_true_contacts(seed: u32) {
  var rng = random.new(seed)
  for _ in 0..5 {
    scene = any_scene(edit rng)
    (first, second) = (scene.first, scene.second)
    match first.contact(second) {
      :overlapping(point) => {
        expect first.contains(point) and second.contains(point)
        expect second.contact(first) is not :apart(_)
      }
      :apart(found) => {
        expect found.gap > 0.0 and length(found.direction).is_near(1.0, 1e-15)
        expect Exact(found.gap).is_at_most(scene.gap_along(found.direction))
        expect first.contains(found.on_first) and second.contains(found.on_second)
        expect length(minus(found.on_second, found.on_first)) <= found.gap + scene.allowance()
      }
      :touching => {}
    }
  }
}

test "a gap is never overstated, and its points are as near as README.md says" (seed: u32) {
  expect_true_contacts(seed)
}

test "a nearest point can be at the tip of a needle of normals" { expect_true_contacts(3562692258) }

test "moving in from a normal's edge doesn't move a point along an axis" {
  expect_true_contacts(3276805)
}

test "a hit is never late, and is at 0 just when there's no room to move" (seed: u32) {
  var rng = random.new(seed)
  for _ in 0..5 {
    scene = any_scene(edit rng)
    contact = scene.first.contact(scene.second)
    is_apart = contact is :apart(_)
    :hit(hit) = scene.first.sweep(scene.second, scene.displacement) else {
      expect is_apart
      continue
    }

    expect 0.0 <= hit.share <= 1.0
    expect (hit.share > 0.0) == (hit.direction is not none) and (is_apart or hit.share == 0.0)
    if hit.share == 0.0 and contact is :apart(found) {
      expect found.gap <= scene.allowance() + 8.0 * scene.padding()
    }

    // The plane is still between them, and the first shape has been nearing it all along.
    direction = hit.direction else continue
    closed = scene.closed_by(hit.share, direction)
    expect length(direction).is_near(1.0, 1e-15) and Exact(0.0).is_at_most(closed)
    expect not scene.gap_along(direction).is_at_most(closed)
  }
}

test "a move that takes a point of one shape exactly to a point of the other is a hit" (seed: u32) {
  var rng = random.new(seed)
  for _ in 0..5 {
    Scene { first, second, .. } = any_scene(edit rng)

    // Points at the very edge make it a graze, or a touch at the very end.
    edge = first.center.map(_ => rng.normal())
    start = outermost(first, edge)
    end = outermost(second, edge.map(x => -x))

    // Subtracting may round, but by less than a displacement is allowed for.
    stretch = [1.0, 2.0, 1024.0][rng.below(3)]
    sweep = first.sweep(second, minus(end, start).map(x => stretch * x))
    expect sweep is :hit(hit) and hit.share * stretch <= 1.0
  }
}

test "any finite points give an answer, unless they're hugely far apart" (
  corners: [[F64; 2]; 4],
  displacement: [F64; 2],
) {
  points: Points = corners.map(pair => copy pair[..])
  numbers = points.flat_map(each => each) + copy displacement[..]
  {
    (first, second) = (around(points[..2]), around(points[each(1, 2, 3)..]))
    if first.contact(second) is :apart(found) {
      expect Exact(found.gap)
        .is_at_most(Scene { first, second, displacement: [] }.gap_along(found.direction))
    }

    _ = first.sweep(second, displacement)
  } catch problem {
    expect numbers.any(x => if problem is :overflow { x.abs() > 1e306 } else { not x.is_finite() })
  }
}
