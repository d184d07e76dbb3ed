// Makes ellipsoids for the tests.

import ellipsoid { Ellipsoid }
import random { Rng }
import ./samples { Points }

pub fn around(points: Points) -> Ellipsoid {
  ellipsoid.enclose(points, 1e-3, 50).best_effort().ellipsoid
}

// Its center is (10, 20), and its semi-axes are (6, 8) and (-4, 3).
pub fn tilted_ellipse() -> Ellipsoid {
  around([[16.0, 28.0], [4.0, 12.0], [6.0, 23.0], [14.0, 17.0]])
}

// Returns points that may be round, thin, nearly flat or flat, and far from zero.
pub fn any_cloud(edit rng: Rng) -> Points {
  size = (10.0).powi(rng.between(-100, 100))
  spreads = List.filled_by(
    rng.between(1, 5),
    _ => size * [1.0, (10.0).pow(-17.0 * rng.float()), 0.0][rng.below(3)],
  )
  samples.tilted(edit rng, rng.between(1, 12), spreads, size * (10.0).powi(rng.between(-3, 15)))
}
