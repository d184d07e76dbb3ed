// Moved shapes whose answers are known.

import ./helpers/geometry { has_radii, is_about, is_near }
import ./helpers/shapes { circle, disc, fitted, region, spanned, tilted_ellipse }

test "a moved ellipse is the same one somewhere else" {
  shape = tilted_ellipse().moved([5.0, -30.0])
  expect shape.center == [15.0, -10.0] and has_radii(shape, [10.0, 5.0], 1e-4)
  expect is_about(shape.volume(), 157.08, 1e-4)
  expect shape.contains([18.0, -6.0])
  expect not shape.contains([10.0, 20.0]) and not shape.contains([22.0, -1.0])
}

test "a displacement of zero gives back exactly the same shape" {
  zero = each(0.0, -0.0)
  for shape in [tilted_ellipse(), disc(), fitted([[1.0, 2.0]])] {
    same = shape.moved(shape.center.map(_ => zero))
    expect same.center == shape.center and same.axes == shape.axes and same.normals == shape.normals
  }
}

test "a region in hertz and farads keeps its range of farads" {
  shape = region(2.4e9, 1e-12).moved([0.0, 1e-13])
  (low, high) = shape.extent([0.0, 1.0])
  expect shape.rank() == 2 and is_about(low, 1e-12, 1e-4) and is_about(high, 1.2e-12, 1e-4)
  expect shape.contains([2.4e9, 1.19e-12]) and not shape.contains([2.4e9, 1.21e-12])
}

test "a tilted region can be measured from its nominal value" {
  shape = spanned([2.4e9, 1e-12], [[1e7, 1e-13], [0.0, 1e-14]]).moved([-2.4e9, -1e-12])
  expect shape.rank() == 2 and shape.contains([5e6, 5e-14]) and not shape.contains([5e6, 7e-14])
}

test "a disc stays flat, and a point stays a point" {
  shape = disc().moved([1.0, 2.0, 3.0])
  expect shape.rank() == 2 and is_about(shape.volume_in_flat(), 3.1416, 1e-4)
  expect shape.contains([1.5, 2.0, 3.0]) and not shape.contains([1.5, 2.0, 3.000001])

  point = fitted([[1.0, 2.0]]).moved([3.0, 4.0])
  expect point.rank() == 0 and point.center == [4.0, 6.0]
}

test "a moved circle collides from where it now is" {
  (part, post) = (circle(0.0, 0.0).moved([3.0, 0.0]), circle(5.0, 1.2))
  expect part.contact(post) is :apart(found) and is_about(found.gap, 0.33238, 1e-4)
  expect part.sweep(post, [1.0, 0.0]) is :hit(hit) and is_about(hit.share, 0.4, 1e-4)
  expect circle(0.0, 0.0).moved([4.0, 0.0]).contact(post) is :overlapping(_)
}

test "a thousand moves leave an ellipse as it was" {
  var shape = tilted_ellipse()
  for _ in 0..1000 { shape = shape.moved([0.01, 0.02]) }
  expect is_near(shape.center, [20.0, 40.0], 1e-10) and has_radii(shape, [10.0, 5.0], 1e-4)
}

expect circle(0.0, 0.0).moved([1.0, 0.0, 0.0]) fails :invalid_displacement
expect circle(0.0, 0.0).moved([0.0]) fails :invalid_displacement
expect circle(0.0, 0.0).moved([F64.nan(), 0.0]) fails :invalid_displacement
expect circle(0.0, 0.0).moved([F64.infinity(), 0.0]) fails :invalid_displacement
expect fitted([[1e308]]).moved([1e308]) fails :overflow
