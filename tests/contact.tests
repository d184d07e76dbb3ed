// Pairs of shapes at rest, whose answers are known. Each that's built to overlap or to miss has to
// get that answer, and not a touch, in any units.

import ellipsoid { Ellipsoid, Problem, Separation }
import math
import random
import ./helpers/balls { Ball }
import ./helpers/geometry { is_about, is_near, minus, plus }
import ./helpers/pairs { any_two, beyond, tip }
import ./helpers/samples { any_direction }
import ./helpers/shapes { circle, disc, fitted, region, spanned }

// Expects an overlap in either order, and returns the point.
fn overlap(first: Ellipsoid, second: Ellipsoid) -> List<F64> {
  expect second.contact(first) is :overlapping(_)
  :overlapping(point) = first.contact(second) else panic("they should overlap")
  expect first.contains(point) and second.contains(point)
  point
}

fn apart(first: Ellipsoid, second: Ellipsoid, gap: F64) -> Separation {
  :apart(found) = first.contact(second) else panic("they should be apart")
  expect found.gap.is_near(gap, 1e-4 * gap)
  expect first.contains(found.on_first) and second.contains(found.on_second)
  found
}

test "tilted ellipses are apart though their boxes overlap, in either order" {
  first = spanned([0.0, 0.0], [[8.0, 6.0], [-3.0, 4.0]])
  second = spanned([-7.2, 9.6], [[8.0, 6.0], [-3.0, 4.0]])
  found = apart(first, second, 2.0)
  expect is_near(found.direction, [-0.6, 0.8], 1e-6)
  expect is_near(found.on_first, [-3.0, 4.0], 1e-6) and is_near(found.on_second, [-4.2, 5.6], 1e-6)
  expect is_near(apart(second, first, 2.0).direction, [0.6, -0.8], 1e-6)
}

test "the nearest points needn't be on the line between the centers" {
  found = apart(spanned([0.0, 0.0], [[16.0, 0.0], [0.0, 9.0]]), circle(18.8, 13.4, 5.0), 5.0)
  expect is_near(found.direction, [0.6, 0.8], 1e-6)
  expect is_near(found.on_first, [12.8, 5.4], 1e-6) and is_near(found.on_second, [15.8, 9.4], 1e-6)
}

test "an ellipse overlaps one that crosses it, itself, and one inside it" {
  long = spanned([0.0, 0.0], [[10.0, 0.0], [0.0, 1.0]])
  _ = overlap(long, spanned([6.0, 6.0], [[1.0, 0.0], [0.0, 10.0]]))
  _ = overlap(long, long)
  _ = overlap(long, circle(3.0, 0.0, 0.1))
}

test "an overlap's point is a center that both shapes contain, and the first shape's if it can be" {
  expect overlap(circle(0.0, 0.0), circle(0.5, 0.0)) == [0.0, 0.0]
  expect overlap(circle(0.5, 0.0), circle(0.0, 0.0)) == [0.5, 0.0]
  expect overlap(circle(0.0, 0.0, 5.0), circle(3.0, 0.0)) == [3.0, 0.0]
  expect overlap(circle(3.0, 0.0), circle(0.0, 0.0, 5.0)) == [3.0, 0.0]
}

test "segments in one coordinate are apart by the gap between their ends" {
  found = apart(fitted([[0.0], [2.0]]), fitted([[5.0], [9.0]]), 3.0)
  expect is_near(found.direction, [1.0], 1e-6)
  expect is_near(found.on_first, [2.0], 1e-6) and is_near(found.on_second, [5.0], 1e-6)
}

test "circles that all but touch are told apart" {
  _ = overlap(circle(0.0, 0.0), circle(1.9999, 0.0))
  _ = apart(circle(0.0, 0.0), circle(2.0001, 0.0), 0.0001)
  expect circle(0.0, 0.0).contact(circle(2.0, 0.0)) is :touching | :overlapping(_)
}

test "flat shapes cross, or pass each other by" {
  point = overlap(disc(), fitted([[0.5, 0.0, -0.7], [0.5, 0.0, 1.3]]))
  expect is_near(point, [0.5, 0.0, 0.0], 1e-12)
  _ = apart(disc(), disc(1e-9), 1e-9)
  _ = apart(
    fitted([[-1.0, 0.0, 0.0], [1.0, 0.0, 0.0]]),
    fitted([[0.0, -1.0, 3.0], [0.0, 1.0, 3.0]]),
    3.0,
  )
}

test "a single point overlaps itself, and is apart from another" {
  point = fitted([[1.0, 2.0]])
  expect overlap(point, point) == [1.0, 2.0]
  _ = apart(point, fitted([[4.0, 6.0]]), 5.0)
}

test "shares that add up to 100 overlap within their flat" {
  first = fitted([[50.0, 30.0, 20.0], [40.0, 40.0, 20.0], [40.0, 30.0, 30.0]])
  second = fitted([[46.0, 32.0, 22.0], [36.0, 42.0, 22.0], [36.0, 32.0, 32.0]])
  expect first.rank() == 2 and second.rank() == 2
  _ = overlap(first, second)
}

test "hertz don't drown out farads" {
  _ = overlap(region(2.4e9, 1e-12), region(2.413e9, 1.13e-12))
  expect apart(region(2.4e9, 1e-12), region(2.415e9, 1.15e-12), 1.7712e-14).gap < 1.772e-14
}

test "shapes with no coordinates share their one point" {
  expect overlap(fitted([[]]), fitted([[]])).is_empty()
}

test "an image is as thick as its padding, right up to its corners" {
  far = fitted([[1e12 - 1.0, 1e12], [1e12 + 1.0, 1e12]])
  rod = far.transform([[1.0, 0.0], [0.0, 1.0]], [-1e12, -1e12])
  (long, thick) = (rod.axes[0].radius, rod.normals[0].radius)
  expect thick > 1e-3
  _ = overlap(rod, circle(long + 0.5, thick + 0.5, 0.7072))
  found = apart(rod, circle(long + 0.5, thick + 0.5, 0.7), (0.5).sqrt() - 0.7)
  expect is_near(found.on_first, [long, thick], 1e-9)
}

test "flat images and shadows overlap within their flat, or are apart" {
  tilt: List<List<F64>> = [[0.6, 0.0], [0.48, 0.8], [0.64, -0.6]]
  (first, shift) = (circle(0.0, 0.0), [30.0, -20.0, 10.0])
  _ = overlap(first.transform(tilt, shift), circle(1.2, 1.59).transform(tilt, shift))
  _ = apart(first.transform(tilt, shift), circle(1.8, 2.4).transform(tilt, shift), 1.0)

  edge_on: List<List<F64>> = [[0.6, 0.8, 0.0], [0.0, 0.0, 1.0]]
  beside = spanned([1.9, 1.0, 0.0], [[1.0, 0.0, 0.0], [0.0, 1.0, 0.0]])
  _ = overlap(disc().project(edge_on), beside.project(edge_on))
  _ = apart(disc().project(edge_on), disc(0.5).project(edge_on), 0.5)
}

test "a moved circle is apart or overlaps from where it now is" {
  post = circle(5.0, 1.2)
  expect circle(0.0, 0.0).moved([3.0, 0.0]).contact(post) is :apart(found)
    and is_about(found.gap, 0.33238, 1e-4)
  expect circle(0.0, 0.0).moved([4.0, 0.0]).contact(post) is :overlapping(_)
}

fn expect_overlaps(seed: u32) {
  var rng = random.new(seed)
  for _ in 0..10 {
    (first, second) = any_two(edit rng)
    radii = 1.0 - (10.0).pow(-7.0 * rng.float())
    center = minus(first.any_point(edit rng, radii), second.any_point(edit rng, radii))
    units = samples.any_units(edit rng, center.size)
    expect first.fit(units).contact(Ball { ..second, center }.fit(units)) is :overlapping(_)
  }
}

test "shapes of any rank that share an inner point overlap, in any units" (seed: u32) {
  expect_overlaps(seed)
}

test "a tiny rod overlaps a flat that it crosses near its tip" { expect_overlaps(3602506987) }

test "shapes that only just overlap, or only just miss, are told apart in any units" (seed: u32) {
  var rng = random.new(seed)
  for _ in 0..10 {
    (first, second) = any_two(edit rng)
    if first.rank + second.rank == 0 { continue }

    direction = any_direction(edit rng, first.center.size)
    reach = beyond(first, second, direction, 0.0).center
    share = (10.0).pow(-7.0 * rng.float())
    units = samples.any_units(edit rng, direction.size)
    (inner, outer) = (plus(reach, reach, -share), plus(reach, reach, share))
    expect first.fit(units).contact(Ball { ..second, center: inner }.fit(units)) is :overlapping(_)
    expect first.fit(units).contact(Ball { ..second, center: outer }.fit(units)) is :apart(_)
  }
}

test "a gap and its direction and points are the true ones" (seed: u32) {
  var rng = random.new(seed)
  for _ in 0..10 {
    (first, around_zero) = any_two(edit rng)
    direction = any_direction(edit rng, first.center.size)
    gap = (10.0).pow(9.0 * rng.float() - 7.0)
    second = beyond(first, around_zero, direction, gap)
    ones = direction.map(_ => 1.0)
    :apart(found) = first.fit(ones).contact(second.fit(ones)) else panic("they should be apart")
    expect found.gap.is_near(gap, 1e-12 * (1.0 + gap))
    expect is_near(found.direction, direction, 1e-4)
    expect is_near(found.on_first, tip(first, direction), 1e-4)
    expect is_near(minus(found.on_second, found.on_first), direction.map(x => gap * x), 1e-6)
  }
}

test "a gap is as sharp as the coordinates that it involves, in any units" (seed: u32) {
  var rng = random.new(seed)
  for _ in 0..10 {
    (first, second) = any_two(edit rng)
    units = samples.any_units(edit rng, first.center.size)

    // This direction involves each coordinate equally, on its own scale. The gap is then far under
    // the rounding of the widest.
    own = any_direction(edit rng, units.size)
    slopes = List.filled_by(units.size, i => own[i] / units[i])
    scale = 1.0 / math.dot(slopes, slopes).sqrt()
    gap = scale * (10.0).pow(-6.0 * rng.float())
    step = List.filled_by(units.size, i => gap * (scale * slopes[i]) / units[i])
    placed = Ball { ..second, center: plus(beyond(first, second, own, 0.0).center, step) }
    :apart(found) = first.fit(units).contact(placed.fit(units)) else panic("they should be apart")
    expect found.gap.is_near(gap, 1e-10 * scale)
  }
}

expect circle(0.0, 0.0).contact(disc()) fails :different_dimensions
expect fitted([[-1e308]]).contact(fitted([[1e308]])) fails :overflow
expect "{Problem.different_dimensions}" == "the two shapes have different numbers of coordinates"
