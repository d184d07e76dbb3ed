// Checks whether a moving shape hits another, and when. A hit may be early, but never late.

import ellipsoid { Hit, Problem, Sweep }
import math
import random
import ./helpers/balls { Ball }
import ./helpers/exact { Exact }
import ./helpers/geometry { is_about, is_near, length, minus, plus }
import ./helpers/pairs { any_twins, any_two, beyond }
import ./helpers/samples { Points, any_direction }
import ./helpers/scenes { Scene, any_scene, outermost }
import ./helpers/shapes {
  any_displacement, any_fit_or_image, around, circle, disc, fitted, region, tilted_ellipse,
}

// Expects a hit that's a little early at most, and returns its direction.
fn hit_at(sweep: Sweep, share: F64) -> List<F64> {
  :hit(hit) = sweep else panic("it should be a hit")
  expect share - 1e-8 <= hit.share <= share
  hit.direction else panic("it should have a direction")
}

const at_once = Sweep.hit(Hit { share: 0.0, direction: none })

test "a circle hits one that's in its way" {
  direction = hit_at(circle(0.0, 0.0).sweep(circle(5.0, 1.2), [10.0, 0.0]), 0.34)
  expect is_near(direction, [0.8, 0.6], 1e-6)
}

test "a circle is clear if it stops short, goes away, stays or passes by" {
  expect circle(0.0, 0.0).sweep(circle(5.0, 1.2), [each(3.0, -10.0, 0.0), 0.0]) == :clear
  expect circle(0.0, 0.0).sweep(circle(5.0, 2.1), [10.0, 0.0]) == :clear
}

test "circles that overlap or touch at the start hit at 0, whichever way the move goes" {
  other = circle(each(0.0, 1.0, 2.0), 0.0)
  expect circle(0.0, 0.0).sweep(other, [each(-10.0, 0.0, 10.0), 0.0]) == at_once
}

test "a move that ends in a touch, or grazes, is a hit" {
  _ = hit_at(circle(0.0, 0.0).sweep(circle(5.0, 0.0), [3.0, 0.0]), 1.0)
  graze = circle(0.0, 0.0).sweep(circle(5.0, 2.0), [10.0, 0.0])
  expect graze is :hit(hit) and 0.499999 < hit.share <= 0.5
  expect circle(0.0, 0.0).sweep(circle(5.0, 2.0 + 1e-12), [10.0, 0.0]) == :clear
}

test "a segment in one coordinate hits another, unless it stops short" {
  (part, post) = (fitted([[0.0], [2.0]]), fitted([[5.0], [9.0]]))
  expect is_near(hit_at(part.sweep(post, [6.0]), 0.5), [1.0], 1e-6)
  expect part.sweep(post, [2.9]) == :clear
}

test "a point doesn't jump over a disc" {
  direction = hit_at(fitted([[0.5, 0.0, -1.0]]).sweep(disc(), [0.0, 0.0, 4.0]), 0.25)
  expect is_near(direction, [0.0, 0.0, 1.0], 1e-6)
  expect fitted([[1.5, 0.0, -1.0]]).sweep(disc(), [0.0, 0.0, 4.0]) == :clear
}

test "a disc hits another within their plane, and slides over one that's just above it" {
  start = disc().transform([[1.0, 0.0, 0.0], [0.0, 1.0, 0.0], [0.0, 0.0, 1.0]], [-5.0, -1.2, 0.0])
  expect is_near(hit_at(start.sweep(disc(), [10.0, 0.0, 0.0]), 0.34), [0.8, 0.6, 0.0], 1e-6)
  expect start.sweep(disc(1e-9), [10.0, 0.0, 0.0]) == :clear
}

test "a ray is sharp however long it is" {
  length = each(10.0, 1e20, 1e150, 1e308)
  ray = fitted([[-3.0, 0.6]]).sweep(circle(0.0, 0.0), [length, 0.0])
  expect ray is :hit(hit) and (hit.share * length).is_near(2.2, 1e-9)
  expect fitted([[-3.0, 1.000000001]]).sweep(circle(0.0, 0.0), [length, 0.0]) == :clear
}

test "a tilted ray is sharp however long it is, and is clear once it has passed" {
  length = each(10.0, 1e20, 1e150, 1e308)
  displacement = [0.6 * length, 0.8 * length]
  ray = fitted([[-2.28, -2.04]]).sweep(circle(0.0, 0.0), displacement)
  expect ray is :hit(hit) and (hit.share * length).is_near(2.2, 1e-9)
  expect fitted([[-2.600000001, -1.8]]).sweep(circle(0.0, 0.0), displacement) == :clear
}

test "a move in farads hits beside coordinates in hertz" {
  _ = hit_at(region(2.4e9, 1e-12).sweep(region(2.412e9, 1.4e-12), [0.0, 4e-13]), 0.6)
}

test "a moved circle hits from where it now is" {
  part = circle(0.0, 0.0).moved([3.0, 0.0])
  expect part.sweep(circle(5.0, 1.2), [1.0, 0.0]) is :hit(hit) and is_about(hit.share, 0.4, 1e-4)
}

test "a shape hits its own moved copy, however far that is" (seed: u32) {
  var rng = random.new(seed)
  shape = any_fit_or_image(edit rng)
  displacement = any_displacement(edit rng, shape)
  expect shape.sweep(shape.moved(displacement), displacement) is :hit(_)
}

test "a hit is at the true share, and a near miss is clear, in any units" (seed: u32) {
  var rng = random.new(seed)
  for _ in 0..10 {
    (first, second) = any_two(edit rng)
    direction = any_direction(edit rng, first.center.size)
    units = samples.any_units(edit rng, direction.size)
    any = any_direction(edit rng, direction.size).map(x => 5.0 * x)
    across = plus(any, direction, -math.dot(any, direction))
    share = 0.01 + 0.98 * rng.float()

    // The first shape starts this much of the move before zero, where the two would touch.
    toward = plus(across, direction, (10.0).pow(-3.0 * rng.float()))
    start = Ball { ..first, center: toward.map(x => -share * x) }.fit(units)
    touching = beyond(first, second, direction, 0.0).fit(units)
    expect start.sweep(touching, samples.rescaled([toward], units)[0]) is :hit(hit)
      and hit.share.is_near(share, 1e-7)

    passing = Ball { ..first, center: across.map(x => -share * x) }.fit(units)
    beside = beyond(first, second, direction, 1e-9).fit(units)
    expect passing.sweep(beside, samples.rescaled([across], units)[0]) == :clear
  }
}

test "hits of tilted shapes are as sharp as their blur" (seed: u32) {
  var rng = random.new(seed)
  twins = any_twins(edit rng)

  // With a gap of 0.5, a move of 1 hits halfway.
  expect twins.behind(0.5).sweep(twins.shape, twins.axis.direction) is :hit(hit)
    and hit.share.is_near(0.5, twins.blur)
}

test "a hit is never late, and is at 0 just when there's no room to move" (seed: u32) {
  var rng = random.new(seed)
  for _ in 0..5 {
    scene = any_scene(edit rng)
    contact = scene.first.contact(scene.second)
    is_apart = contact is :apart(_)
    :hit(hit) = scene.first.sweep(scene.second, scene.displacement) else {
      expect is_apart
      continue
    }

    expect 0.0 <= hit.share <= 1.0
    expect (hit.share > 0.0) == (hit.direction is not none) and (is_apart or hit.share == 0.0)
    if hit.share == 0.0 and contact is :apart(found) {
      expect found.gap <= scene.allowance() + 8.0 * scene.padding()
    }

    // The plane is still between them, and the first shape has been nearing it all along.
    direction = hit.direction else continue
    closed = scene.closed_by(hit.share, direction)
    expect length(direction).is_near(1.0, 1e-15) and Exact(0.0).is_at_most(closed)
    expect not scene.gap_along(direction).is_at_most(closed)
  }
}

test "a move that takes a point of one shape exactly to a point of the other is a hit" (seed: u32) {
  var rng = random.new(seed)
  for _ in 0..5 {
    Scene { first, second, .. } = any_scene(edit rng)

    // Points at the very edge make it a graze, or a touch at the very end.
    edge = first.center.map(_ => rng.normal())
    start = outermost(first, edge)
    end = outermost(second, edge.map(x => -x))

    // Subtracting may round, but by less than a displacement is allowed for.
    stretch = [1.0, 2.0, 1024.0][rng.below(3)]
    sweep = first.sweep(second, minus(end, start).map(x => stretch * x))
    expect sweep is :hit(hit) and hit.share * stretch <= 1.0
  }
}

test "any finite points can be swept, unless they're hugely far apart" (
  corners: [[F64; 2]; 4],
  displacement: [F64; 2],
) {
  points: Points = corners.map(pair => copy pair[..])
  numbers = points.flat_map(each => each) + copy displacement[..]
  {
    (first, second) = (around(points[..2]), around(points[each(1, 2, 3)..]))
    _ = first.sweep(second, displacement)
  } catch problem {
    expect numbers.any(x => if problem is :overflow { x.abs() > 1e306 } else { not x.is_finite() })
  }
}

expect circle(0.0, 0.0).sweep(disc(), [1.0, 0.0]) fails :different_dimensions
expect tilted_ellipse().sweep(fitted([[0.0]]), [F64.nan()]) fails :different_dimensions
expect circle(0.0, 0.0).sweep(circle(5.0, 0.0), [1.0, 0.0, 0.0]) fails :invalid_displacement
expect circle(0.0, 0.0).sweep(circle(0.0, 0.0), [F64.nan(), 0.0]) fails :invalid_displacement
expect circle(0.0, 0.0).sweep(circle(5.0, 0.0), [F64.infinity(), 0.0]) fails :invalid_displacement
expect circle(0.0, 0.0).sweep(circle(5.0, 0.0), [1.5e308, 1.5e308]) fails :overflow
expect fitted([[-1e308]]).sweep(fitted([[1e308]]), [1.0]) fails :overflow

expect "{Problem.invalid_displacement}"
  == "the displacement needs one finite number for each coordinate"
