import math { pi }
import random
import /tests/helpers/samples
import /tests/helpers/shapes { tight }

test "a triangle gets its Steiner ellipse, which inner and repeated points don't support" {
  fit = tight([[1.0, 1.0], [0.0, 0.0], [6.0, 0.0], [6.0, 0.0], [0.0, 3.0], [0.0, 0.0]], 1e-9)
  expect fit.ellipsoid.center[0].is_near(2.0, 1e-12) and fit.ellipsoid.center[1].is_near(1.0, 1e-12)
  expect fit.ellipsoid.volume().is_near(9.0 * 4.0 * pi / (27.0).sqrt(), 1e-10)
  expect fit.support.map(each => each.index) == [1, 2, 4]
}

test "points on a line get the segment between its ends" {
  fit = tight([[1.0, 2.0, 2.0], [3.0, 6.0, 6.0], [0.0, 0.0, 0.0], [2.0, 4.0, 4.0]], 1e-9)
  expect fit.ellipsoid.rank() == 1 and fit.ellipsoid.volume_in_flat().is_near(9.0, 1e-12)
  expect fit.support.map(each => each.index) == [1, 2]
}

test "one point, however often it's given, gets itself" {
  point: List<F64> = [each(0.0, 5e-324, 0.1, F64.max_value()), -7.0]
  fit = tight(List.filled(each(1, 3), point), 0.0)
  expect fit.ellipsoid.center == point and fit.ellipsoid.rank() == 0
  expect fit.support == [Support { index: 0, weight: 1.0 }]
  expect not fit.ellipsoid.contains([point[0], -7.000001])
}

test "a search that stops early says so, and still holds every point" {
  var rng = random.new(1)
  points = samples.gaussian(edit rng, 100, 3)
  max_steps = each(0..5)
  :out_of_steps(fit) = enclose(points, 0.01, max_steps) else panic("it should need more steps")
  expect fit.steps == max_steps and fit.excess_bound > 0.01
  expect points.all(point => fit.ellipsoid.contains(point))
  expect tight(points, 0.01).ellipsoid.volume() < fit.ellipsoid.volume()
}

test "ten digits take few steps, and leave only points on the boundary as support" {
  var rng = random.new(2)
  points = samples.gaussian(edit rng, 200, each(2..=5))
  fit = tight(points, 1e-10)
  expect fit.steps < 2000
  for chosen in fit.support {
    gauge = axis.squared_gauge(fit.ellipsoid.axes, fit.ellipsoid.center, points[chosen.index])
    expect gauge.is_near(1.0, 1e-8)
  }
}

test "a request that rounding rules out isn't called a success" {
  expect enclose([[0.0, 0.0], [1.0, 0.0], [0.0, 1.0]], 0.0) is :out_of_precision(_)

  // The center can only be placed to a 64th of this triangle's side.
  far: samples.Points = [[1e14, 1e14], [1e14 + 1.0, 1e14], [1e14, 1e14 + 1.0]]
  expect enclose(far, 1e-3) is :out_of_precision(_)
  expect tight(far, 0.2).ellipsoid.rank() == 2
}

expect enclose([[0.0], [1.0]], F64.infinity()) is :tight(_)
expect enclose([], 0.1) fails :no_points
expect enclose([], -1.0) fails :invalid_excess
expect enclose([[1.0, 2.0], [1.0]], 0.1) fails :wrong_dimension(1)
expect enclose([[1.0], [F64.nan()]], 0.1) fails :not_finite(1)
expect enclose([[1.0]], -0.1) fails :invalid_excess
expect enclose([[1.0]], F64.nan()) fails :invalid_excess
expect enclose([[-1e308], [1e308]], 0.1) fails :overflow
