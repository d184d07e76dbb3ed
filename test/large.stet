// Encloses a large cloud whose smallest ellipsoid is known, since it includes the corners of its
// box.

import ellipsoid
import math { pi }
import random

fn main() -> u8 {
  var rng = random.new(1)
  var box = List.filled_by(1_000_000, _ => [rng.float(), rng.float(), rng.float()])
  for corner in 0..8 {
    box.push([F64(corner % 2), F64(corner / 2 % 2), F64(corner / 4)])
  }

  rng.shuffle(edit box)

  // A shear makes it long and tilted, and keeps its volume.
  points = box.map(([x, y, z]) => copy [x + 40.0 * y, y + 40.0 * z, z][..])
  smallest = pi * (3.0).sqrt() / 2.0
  :tight(fit) = ellipsoid.enclose(points, 1e-9) else panic("the fit isn't tight")
  excess = fit.ellipsoid.volume() / smallest - 1.0
  Console.print("The excess is {excess}, and its bound is {fit.excess_bound}.")

  is_right = 0.0 <= excess <= fit.excess_bound and points.all(p => fit.ellipsoid.contains(p))
  if is_right { 0 } else { 1 }
}
