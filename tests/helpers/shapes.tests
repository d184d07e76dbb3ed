// Makes ellipsoids for the tests.

import ellipsoid { Axis, Ellipsoid, Fit }
import random { Rng }
import ./geometry { point_at, unit, widths }
import ./samples { Points }

// This is about today, in nanoseconds. Times there are 256 apart.
pub const now = 1.8e18

// Returns a quick, loose fit.
pub fn around(points: Points) -> Ellipsoid {
  ellipsoid.enclose(points, 1e-3, 50).best_effort().ellipsoid
}

pub fn fitted(points: Points, excess: F64 = 1e-9) -> Ellipsoid {
  ellipsoid.enclose(points, excess).best_effort().ellipsoid
}

// Expects a fit that's tight and holds the points.
pub fn tight(points: Points, excess: F64 = 1e-6) -> Fit {
  :tight(fit) = ellipsoid.enclose(points, excess) else panic("the fit isn't tight")
  expect points.all(point => fit.ellipsoid.contains(point))
  fit
}

// Its center is (10, 20), and its semi-axes are (6, 8) and (-4, 3).
pub fn tilted_ellipse() -> Ellipsoid {
  around([[16.0, 28.0], [4.0, 12.0], [6.0, 23.0], [14.0, 17.0]])
}

// Returns points that may be round, thin, nearly flat or flat, and far from zero.
pub fn any_cloud(edit rng: Rng) -> Points {
  size = (10.0).powi(rng.between(-100, 100))
  spreads = List.filled_by(
    rng.between(1, 5),
    _ => size * [1.0, (10.0).pow(-17.0 * rng.float()), 0.0][rng.below(3)],
  )
  samples.tilted(edit rng, rng.between(1, 12), spreads, size * (10.0).powi(rng.between(-3, 15)))
}

// Returns how far along each axis, in radii, a random point on their boundary is.
pub fn any_shares(edit rng: Rng, axes: [Axis]) -> List<F64> { unit(axes.map(_ => rng.normal())) }

// Returns a point that's as far out as `contains` allows, both along the flat and across it.
pub fn edge_point(edit rng: Rng, shape: Ellipsoid) -> List<F64> {
  along = any_shares(edit rng, shape.axes)
  across = any_shares(edit rng, shape.normals)
  for exponent in -54..0 {
    scale = 1.0 - (1.0).ldexp(exponent)
    point = point_at(shape.center, shape.axes + shape.normals, along + across, scale)
    if shape.contains(point) { return point }
  }

  shape.center
}

// Returns the fit of the center plus and minus each half-axis.
pub fn spanned(center: [F64], half_axes: Points, excess: F64 = 1e-9) -> Ellipsoid {
  var points = Points()
  for half in half_axes {
    for sign in [1.0, -1.0] {
      points.push(List.filled_by(center.size, i => center[i] + sign * half[i]))
    }
  }

  fitted(points, excess)
}

pub fn circle(x: F64, y: F64, radius: F64 = 1.0) -> Ellipsoid {
  spanned([x, y], [[radius, 0.0], [0.0, radius]])
}

// It's level, has a radius of 1, and is this far above zero.
pub fn disc(height: F64 = 0.0) -> Ellipsoid {
  spanned([0.0, 0.0, height], [[1.0, 0.0, 0.0], [0.0, 1.0, 0.0]])
}

// A tolerance region whose coordinates are 1e20 times as wide as each other.
pub fn region(hertz: F64, farads: F64) -> Ellipsoid {
  spanned([hertz, farads], [[1e7, 0.0], [0.0, 1e-13]])
}

// This is in nanoseconds.
pub const half_year = 1.6e16

// Four parts at the ends of such a region, as (hertz, farads).
pub const radio_parts: Points = [
  [2.4e9, 0.9e-12],
  [2.4e9, 1.1e-12],
  [2.39e9, 1e-12],
  [2.41e9, 1e-12],
]

// They go from 20 to 25 degrees over a year, as (nanoseconds, degrees).
pub const temperatures: Points = [
  [now - half_year, 22.5],
  [now + half_year, 22.5],
  [now, 20.0],
  [now, 25.0],
]

// Returns a fit, an image or a projection, in any units.
pub fn any_fit_or_image(edit rng: Rng) -> Ellipsoid {
  cloud = any_cloud(edit rng)
  n = cloud[0].size
  units = samples.any_units(edit rng, n, [0.0, 5.0, 40.0])
  shape = around(samples.rescaled(cloud, units))
  match rng.below(6) {
    0 => shape.transform(samples.rotation(edit rng, n), units.map(_ => 0.0))
    1 => shape.transform(samples.diagonal(units), units.map(_ => 0.0))
    2 => shape.project(samples.any_picks(edit rng, n))
    else => shape
  }
}

// Each coordinate may stay, go to zero, or move by anything from a sliver to far beyond its digits.
pub fn any_displacement(edit rng: Rng, shape: Ellipsoid) -> List<F64> {
  reaches = widths(shape.axes + shape.normals, shape.dimension())
  digits = [3.0, 16.0, 20.0, 200.0][rng.below(4)]
  List.filled_by(reaches.size, i => {
    far = rng.normal() * min(reaches[i] * (10.0).pow((digits + 3.0) * rng.float() - 3.0), 1e300)
    [0.0, -shape.center[i], far, far][rng.below(4)]
  })
}
