test "the root of a known matrix" {
  var moments = Moments(2)
  moments.add([2.0, 1.0], 1.0)
  expect moments.root() is none

  moments.add([0.0, 6.0], 0.25)
  root = moments.root() else panic("the vectors are independent")
  expect root.rows == [[2.0], [1.0, 3.0]] and root.determinant() == 6.0

  var q = [2.0, 7.0]
  root.whiten(edit q)
  expect q == [1.0, 2.0]
}

test "a thin tilted axis keeps its length" {
  var moments = Moments(2)
  moments.add([0.6, 0.8], 1.0)
  moments.add([-0.8e-12, 0.6e-12], 1.0)
  root = moments.root() else panic("the vectors are independent")
  expect root.determinant().is_near(1e-12, 1e-16)
}
