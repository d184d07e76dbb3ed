// Changes of unit that also drop, reorder or shift a coordinate.

import ./shapes { region }

fn is_about(found: F64, expected: F64) -> Bool { found.is_near(expected, 1e-4 * expected.abs()) }

test "a region in hertz and farads can be read in picofarads alone" {
  image = region(2.4e9, 1e-12).transform([[0.0, 1e12]], [0.0])
  (low, high) = image.extent([1.0])
  expect image.rank() == 1 and is_about(low, 0.9) and is_about(high, 1.1)
  expect image.contains([1.09]) and not image.contains([1.11])
}

test "it can be read as picofarads and gigahertz from its nominal value" {
  image = region(2.4e9, 1e-12).transform([[0.0, 1e12], [1e-9, 0.0]], [-1.0, -2.4])
  expect image.rank() == 2
  expect is_about(image.axes[0].radius, 0.1) and is_about(image.axes[1].radius, 0.01)
  expect image.contains([0.05, 0.008])
  expect not image.contains([0.07, 0.008]) and not image.contains([0.11, 0.0])
}

test "shifting its hertz leaves its farads as they were" {
  image = region(2.4e9, 1e-12).transform([[1.0, 0.0], [0.0, 1.0]], [-2.4e9, 0.0])
  expect image.rank() == 2
  expect image.contains([0.0, 1.09e-12]) and not image.contains([0.0, 1.11e-12])
}
