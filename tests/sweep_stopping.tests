// Checks that a part that's moved to its hit is still apart from the other shape, and can go back.

import ellipsoid { Ellipsoid, Hit }
import random
import ./helpers/geometry { is_near }
import ./helpers/scenes { Scene, any_scene }
import ./helpers/shapes { circle, spanned }

fn hit_of(part: Ellipsoid, other: Ellipsoid, displacement: [F64]) -> Hit {
  :hit(hit) = part.sweep(other, displacement) else panic("it should be a hit")
  hit
}

test "a part that's moved as far as a sweep allows has all but reached the other" {
  (part, post) = (circle(0.0, 0.0), circle(5.0, 1.2))
  :hit(hit) = part.sweep(post, [10.0, 0.0]) else panic("it should be a hit")
  expect part.moved([10.0 * hit.share - 1e-12, 0.0]).contact(post) is :apart(found)
    and found.gap < 1e-12
}

test "a circle that's moved to its hit is just apart, however often it's pushed again" {
  x = each(0.0, 100.0, 1000.0, 1e6)
  var part = circle(x, 0.0)
  post = circle(x + 5.0, 1.2)
  hit = hit_of(part, post, [10.0, 0.0])
  expect hit.share.is_near(0.34, 1e-8)
  expect hit.direction is some(direction) and is_near(direction, [0.8, 0.6], 1e-6)

  part = part.moved([hit.share * 10.0, 0.0])
  expect part.contact(post) is :apart(found) and found.gap < 1e-11 * (x + 10.0)
  for _ in 0..100 {
    expect part.sweep(post, [-10.0, 0.0]) == :clear
    share = hit_of(part, post, [10.0, 0.0]).share
    expect share < 1e-6
    part = part.moved([share * 10.0, 0.0])
  }

  expect part.sweep(post, [-10.0, 0.0]) == :clear
}

fn expect_free_parts(seed: u32) {
  var rng = random.new(seed)
  for _ in 0..5 {
    Scene { first, second, displacement } = any_scene(edit rng)
    var part = first
    for _ in 0..2 {
      :hit(hit) = part.sweep(second, displacement) else break
      if hit.share == 0.0 { break }

      part = part.moved(displacement.map(x => hit.share * x))
      expect part.contact(second) is :apart(_) and second.contact(part) is :apart(_)
      expect part.sweep(second, displacement.map(x => -x)) == :clear
    }
  }
}

test "any shape that's moved to its hit is apart, and free to go back" (seed: u32) {
  expect_free_parts(seed)
}

test "a thin ellipse stops short by about what the move pads it, and no more" {
  (x, thin) = (each(0.0, 1000.0, 1e6), (10.0).powi(-each(0..9)))
  part = spanned([x, 0.0], [[0.6, 0.8], [-0.8 * thin, 0.6 * thin]], excess: 0.0)
  (tip, post) = (part.axes[0].radius, circle(x + 3.0, 4.0))
  padding = part.moved([1.8, 2.4]).axes[0].radius - tip
  gap = 5.0 - tip - post.axes[0].radius
  early = gap - 10.0 * hit_of(part, post, [6.0, 8.0]).share
  expect early.abs() <= 1e-13 * (x + 5.0) + 2.0 * padding
}

test "a graze far from zero stops only a little short" {
  share = hit_of(circle(1e6, 0.0), circle(1e6 + 5.0, 2.0), [10.0, 0.0]).share
  expect 0.4999 < share <= 0.5
}

test "a part with no room left hits at 0, but can still go back" {
  (part, post) = (circle(1e6, 0.0), circle(1e6 + 2.0 + 3e-10, 0.0))
  expect part.contact(post) is :apart(_)
  expect hit_of(part, post, [1.0, 0.0]) == Hit { share: 0.0, direction: none }
  expect part.sweep(post, [-1.0, 0.0]) == :clear
}
