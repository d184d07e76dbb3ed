// Moves whose answers are known.

import ellipsoid { Hit, Problem, Sweep }
import ./helpers/geometry { is_near }
import ./helpers/shapes { circle, disc, fitted, region }

// Expects a hit that's a little early at most, and returns its direction.
fn hit_at(sweep: Sweep, share: F64) -> List<F64> {
  :hit(hit) = sweep else panic("it should be a hit")
  expect share - 1e-8 <= hit.share <= share
  hit.direction else panic("it should have a direction")
}

const at_once = Sweep.hit(Hit { share: 0.0, direction: none })

test "a circle hits one that's in its way" {
  direction = hit_at(circle(0.0, 0.0).sweep(circle(5.0, 1.2), [10.0, 0.0]), 0.34)
  expect is_near(direction, [0.8, 0.6], 1e-6)
}

test "a circle is clear if it stops short, goes away, stays or passes by" {
  expect circle(0.0, 0.0).sweep(circle(5.0, 1.2), [each(3.0, -10.0, 0.0), 0.0]) == :clear
  expect circle(0.0, 0.0).sweep(circle(5.0, 2.1), [10.0, 0.0]) == :clear
}

test "circles that overlap or touch at the start hit at 0, whichever way the move goes" {
  other = circle(each(0.0, 1.0, 2.0), 0.0)
  expect circle(0.0, 0.0).sweep(other, [each(-10.0, 0.0, 10.0), 0.0]) == at_once
}

test "a move that ends in a touch, or grazes, is a hit" {
  _ = hit_at(circle(0.0, 0.0).sweep(circle(5.0, 0.0), [3.0, 0.0]), 1.0)
  graze = circle(0.0, 0.0).sweep(circle(5.0, 2.0), [10.0, 0.0])
  expect graze is :hit(hit) and 0.499999 < hit.share <= 0.5
  expect circle(0.0, 0.0).sweep(circle(5.0, 2.0 + 1e-12), [10.0, 0.0]) == :clear
}

test "a segment in one coordinate hits another, unless it stops short" {
  (part, post) = (fitted([[0.0], [2.0]]), fitted([[5.0], [9.0]]))
  expect is_near(hit_at(part.sweep(post, [6.0]), 0.5), [1.0], 1e-6)
  expect part.sweep(post, [2.9]) == :clear
}

test "a point doesn't jump over a disc" {
  direction = hit_at(fitted([[0.5, 0.0, -1.0]]).sweep(disc(), [0.0, 0.0, 4.0]), 0.25)
  expect is_near(direction, [0.0, 0.0, 1.0], 1e-6)
  expect fitted([[1.5, 0.0, -1.0]]).sweep(disc(), [0.0, 0.0, 4.0]) == :clear
}

test "a disc hits another within their plane, and slides over one that's just above it" {
  start = disc().transform([[1.0, 0.0, 0.0], [0.0, 1.0, 0.0], [0.0, 0.0, 1.0]], [-5.0, -1.2, 0.0])
  expect is_near(hit_at(start.sweep(disc(), [10.0, 0.0, 0.0]), 0.34), [0.8, 0.6, 0.0], 1e-6)
  expect start.sweep(disc(1e-9), [10.0, 0.0, 0.0]) == :clear
}

test "a ray is as sharp however long it is" {
  length = each(10.0, 1e20, 1e150, 1e308)
  ray = fitted([[-3.0, 0.6]]).sweep(circle(0.0, 0.0), [length, 0.0])
  expect ray is :hit(hit) and (hit.share * length).is_near(2.2, 1e-9)
  expect fitted([[-3.0, 1.000000001]]).sweep(circle(0.0, 0.0), [length, 0.0]) == :clear
}

test "a tilted ray is as sharp, and is clear once it has passed" {
  length = each(10.0, 1e20, 1e150, 1e308)
  displacement = [0.6 * length, 0.8 * length]
  ray = fitted([[-2.28, -2.04]]).sweep(circle(0.0, 0.0), displacement)
  expect ray is :hit(hit) and (hit.share * length).is_near(2.2, 1e-9)
  expect fitted([[-2.600000001, -1.8]]).sweep(circle(0.0, 0.0), displacement) == :clear
}

test "a move in farads hits beside coordinates in hertz" {
  _ = hit_at(region(2.4e9, 1e-12).sweep(region(2.412e9, 1.4e-12), [0.0, 4e-13]), 0.6)
}

expect circle(0.0, 0.0).sweep(disc(), [1.0, 0.0]) fails :different_dimensions
expect shapes.tilted_ellipse().sweep(fitted([[0.0]]), [F64.nan()]) fails :different_dimensions
expect circle(0.0, 0.0).sweep(circle(5.0, 0.0), [1.0, 0.0, 0.0]) fails :invalid_displacement
expect circle(0.0, 0.0).sweep(circle(0.0, 0.0), [F64.nan(), 0.0]) fails :invalid_displacement
expect circle(0.0, 0.0).sweep(circle(5.0, 0.0), [F64.infinity(), 0.0]) fails :invalid_displacement
expect circle(0.0, 0.0).sweep(circle(5.0, 0.0), [1.5e308, 1.5e308]) fails :overflow
expect fitted([[-1e308]]).sweep(fitted([[1e308]]), [1.0]) fails :overflow

expect "{Problem.invalid_displacement}"
  == "the displacement needs one finite number for each coordinate"
