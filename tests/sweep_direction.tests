// Checks that a hit within a flat has a direction in that flat, so a part that bounces stays there.

import ellipsoid { Hit }
import math
import random { Rng }
import ./helpers/geometry { is_near, minus, plus, unit }
import ./helpers/samples { Points }
import ./helpers/shapes { around, disc, spanned }

test "two ellipses in a tilted plane hit within that plane" {
  half_axes: Points = [[2.0, 3.0, 0.0], [-3.0, 2.0, 1.0]]
  (part, post) = (spanned([0.0, 0.0, 0.0], half_axes), spanned([7.0, 17.0, 1.0], half_axes))
  :hit(hit) = part.sweep(post, [20.0, 30.0, 0.0]) else panic("it should be a hit")
  expect hit.share.is_near(0.32679, 1e-5)
  expect hit.direction is some(direction) and is_near(direction, [0.094927, 0.98697, 0.12994], 5e-6)
}

// Returns points of any rank, around the center.
fn any_cloud_around(edit rng: Rng, center: [F64]) -> Points {
  spreads = center.map(_ => [0.0, 1.0, (10.0).pow(-2.0 * rng.float())][rng.below(3)])
  samples.tilted(edit rng, 8, spreads, 0.0).map(point => plus(point, center))
}

fn expect_within_flat(seed: u32) {
  var rng = random.new(seed)
  for _ in 0..5 {
    // The scene is made within the flat, and aims a point of one shape at a point of the other.
    rank = rng.between(1, 4)
    start = unit(samples.gaussian(edit rng, 1, rank)[0]).map(x => 20.0 * x)
    (first, second) =
      (any_cloud_around(edit rng, start), any_cloud_around(edit rng, start.map(_ => 0.0)))
    stretch = [2.0, 1e6][rng.below(2)]
    displacement = minus(second[0], first[0]).map(x => stretch * x)
    :hit(plain) = around(first).sweep(around(second), displacement) else panic("it should be a hit")
    if plain.share == 0.0 { continue }

    n = rank + rng.between(1, 3)
    units = samples.any_units(edit rng, n, [0.0, 5.0, 40.0])
    turn = samples.rotation(edit rng, n)
    matrix = List.filled_by(n, i => turn[i][..rank].map(x => x * units[i]))
    far = (10.0).powi(rng.below(4))
    shift = units.map(unit => unit * far * rng.normal())
    (part, post) =
      (around(samples.mapped(first, matrix, shift)), around(samples.mapped(second, matrix, shift)))
    zeros = shift.map(_ => 0.0)
    :hit(hit) = part.sweep(post, samples.mapped([displacement], matrix, zeros)[0])
      else panic("it should be a hit")
    direction = hit.direction else panic("it should have a direction")

    // Each coordinate is put back on its own scale, where the flat's normals are known.
    own = unit(List.filled_by(n, i => direction[i] / units[i]))
    for k in rank..n { expect math.dot(own, turn.map(row => row[k])).abs() <= 1e-6 }
  }
}

test "shapes of any rank that move within one flat hit within it, in any units" (seed: u32) {
  expect_within_flat(seed)
}

test "a disc that drops onto another, however slightly, still hits along their normal" {
  (height, drift) = (each(1.0, 1e-13), each(0.0, 0.5))
  :hit(hit) =
    disc(height).sweep(disc(), [drift, 0.0, -2.0 * height]) else panic("it should be a hit")
  expect hit.share.is_near(0.5, 0.01)
  expect hit.direction is some(direction) and is_near(direction, [0.0, 0.0, -1.0], 1e-6)
}

// One disc slides over another, and sinks from this far above it to as far below.
fn sinking_hit(height: F64) -> Hit {
  part = spanned([-5.0, 0.0, 1.0 + height], [[1.0, 0.0, 0.0], [0.0, 1.0, 0.0]])
  :hit(hit) = part.sweep(disc(1.0), [10.0, 0.0, -2.0 * height]) else panic("it should be a hit")
  hit
}

test "a sliding disc that sinks by more than rounding meets another face to face" {
  hit = sinking_hit(3e-14)
  expect 0.35 <= hit.share <= 0.5
  expect hit.direction is some(direction) and is_near(direction, [0.0, 0.0, -1.0], 1e-6)
}

test "a sliding disc that sinks only by rounding meets another rim to rim" {
  hit = sinking_hit(1e-15)
  expect hit.share.is_near(0.3, 3e-5)
  expect hit.direction is some(direction) and is_near(direction, [1.0, 0.0, 0.0], 1e-6)
}
