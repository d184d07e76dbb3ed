// Makes two shapes and a move, and measures them by their own `contains`, with arithmetic that
// never rounds. The shapes may be thin, flat, distant or padded, in any units, and many all but
// touch.

import ellipsoid { Ellipsoid }
import math
import random { Rng }
import ./exact { Exact }
import ./geometry { length, minus, point_at }
import ./samples
import ./shapes { around }

pub data Scene { first: Ellipsoid, second: Ellipsoid, displacement: List<F64> }

pub fn any_scene(edit rng: Rng) -> Scene {
  dimension = rng.between(1, 5)
  size = (10.0).powi(rng.between(-200, 200))
  far = size * (10.0).powi(rng.below(2) * rng.below(15))
  other_size = size * (10.0).powi(-rng.below(2) * rng.below(20))
  var first = any_shape_of_size(edit rng, dimension, size, far)
  var second = any_shape_of_size(edit rng, dimension, other_size, other_size)
  if rng.chance(0.5) { swap(edit first, edit second) }

  // The move aims at some point of the second shape, or just beside it.
  (start, end) = (any_point_near(edit rng, first), any_point_near(edit rng, second))
  stretch = [1.0, 2.0, 1e9][rng.below(3)]
  var displacement = minus(end, start).map(x => stretch * x)

  // Going nearly as far as a hit leaves them all but touching.
  if rng.chance(0.5) and first.sweep(second, displacement) is :hit(hit) {
    share = hit.share * (1.0 - (10.0).powi(-rng.below(17)))
    first = shifted(first, displacement.map(x => share * x))
  }

  if rng.chance(0.5) { return Scene { first, second, displacement } }

  units = samples.units_within(edit rng, dimension, 90.0)
  (matrix, zeros) = (samples.diagonal(units), units.map(_ => 0.0))
  Scene {
    first: first.transform(matrix, zeros),
    second: second.transform(matrix, zeros),
    displacement: samples.rescaled([displacement], units)[0],
  }
}

// Returns a fit, an image or a projection, with this many coordinates and about this size.
fn any_shape_of_size(edit rng: Rng, dimension: Size, size: F64, far: F64) -> Ellipsoid {
  kind = rng.below(4)
  spreads = List.filled_by(
    dimension + Int(kind == 0),
    _ => size * [1.0, 1.0, (10.0).pow(-17.0 * rng.float()), 0.0][rng.below(4)],
  )

  // Some coordinates may have far fewer digits than the others.
  place = spreads.map(_ => rng.normal() * [far, size][rng.below(2)])
  cloud = samples.tilted(edit rng, rng.between(1, 8), spreads, 0.0)
  shape = around(cloud.map(point => minus(place, point)))
  turn = samples.rotation(edit rng, spreads.size)
  match kind {
    0 => shape.project(turn[..dimension])
    1 => shape.transform(turn, spreads.map(_ => size * rng.normal()))
    else => shape
  }
}

fn shifted(shape: Ellipsoid, shift: [F64]) -> Ellipsoid {
  shape.transform(samples.diagonal(shift.map(_ => 1.0)), shift)
}

fn any_point_near(edit rng: Rng, shape: Ellipsoid) -> List<F64> {
  shares = shapes.any_shares(edit rng, shape.axes)
  point_at(shape.center, shape.axes, shares, [1.0, 1.2 * rng.float()][rng.below(2)])
}

// Returns a point that the shape only just contains, as far along the direction as it can find.
pub fn outermost(shape: Ellipsoid, direction: [F64]) -> List<F64> {
  var point = copy shape.center
  for axes in [shape.axes[..], shape.normals[..]] {
    reaches = axes.map(axis => axis.radius * math.exact_dot(axis.direction, direction))
    total = length(reaches)
    if total == 0.0 { continue }

    shares = reaches.map(x => x / total)
    var low = 0.0, high = 2.0
    for _ in 0..56 {
      middle = (low + high) / 2.0
      if shape.contains(point_at(point, axes, shares, middle)) {
        low = middle
      } else {
        high = middle
      }
    }

    point = point_at(point, axes, shares, low)
  }

  point
}

// Returns how far the second shape is beyond the first along a direction.
pub fn Scene.gap_along(self, direction: [F64]) -> Exact {
  exact.height(outermost(@second, direction.map(x => -x)), outermost(@first, direction), direction)
}

// Returns how much of that is closed by a share of the move.
pub fn Scene.closed_by(self, share: F64, direction: [F64]) -> Exact {
  exact.height(@displacement, direction.map(_ => 0.0), direction).times(Exact(share))
}

// Returns how much the least share of the move pads the first shape's radii, in all.
pub fn Scene.padding(self) -> F64 {
  nudged = @first.moved(@displacement.map(x => if x == 0.0 { 0.0 } else { 5e-324 }))
  radii = (nudged.axes + nudged.normals).map(axis => axis.radius)
  minus(radii, (@first.axes + @first.normals).map(axis => axis.radius)).sum(x => x.abs())
}

// This is how much further apart than the gap README.md lets the nearest points be.
pub fn Scene.allowance(self) -> F64 {
  n = @first.dimension()
  blur = List.filled_by(n, i => 1e-14 * F64(n * n) * (farthest(@first, i) + farthest(@second, i)))
  length(blur) + needle_allowance(@first) + needle_allowance(@second)
}

// Returns how far from zero a shape reaches in one coordinate.
fn farthest(shape: Ellipsoid, i: Size) -> F64 {
  reaches = (shape.axes + shape.normals).map(axis => axis.radius * axis.direction[i])
  shape.center[i].abs() + length(reaches)
}

// The axes make one ellipsoid and the normals another, and either can be a needle.
fn needle_allowance(shape: Ellipsoid) -> F64 {
  largest = shape.center.map(x => x.abs()).max() else 0.0
  size = (shape.axes + shape.normals).map(axis => axis.radius).max() else 0.0
  blur = 2e-16 * F64(shape.dimension()) * (largest + size)
  [shape.axes, shape.normals].sum(axes => {
    radii = axes.map(axis => axis.radius)
    (some(longest), some(shortest)) = (radii.max(), radii.min()) else return 0.0
    longest * min((blur / shortest).powi(2), 1.0)
  })
}
