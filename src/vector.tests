test "a length is right at any scale" {
  scale = each(1e-300, 1e-160, 1.0, 1e160, 1e300)
  expect (length([3.0 * scale, -4.0 * scale]) / scale).is_near(5.0, 1e-14)
}

expect length([0.0, 0.0]) == 0.0
expect height([1e15 + 5.0, 1e15], [1e15, 1e15], [0.6, 0.8]) == 3.0

test "a quarter turn takes the first vector to the second" {
  var a = [1.0, 0.0], b = [0.0, 1.0]
  rotate(edit a, edit b, 0.0, 1.0)
  expect a == [0.0, 1.0] and b == [-1.0, 0.0]
}
