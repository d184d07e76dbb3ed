// Times ten thousand ordinary pairs in three dimensions, at rest and moving, and checks that the
// two agree. They should each take under a second, but the limit leaves room for a busy machine.

import ellipsoid { Ellipsoid }
import random { Rng }

const count = 10_000

fn any_part(edit rng: Rng) -> Ellipsoid {
  center = List.filled_by(3, _ => 3.0 * rng.normal())
  points = List.filled_by(rng.between(3, 8), _ => center.map(x => x + rng.normal()))
  ellipsoid.enclose(points, 0.01).best_effort().ellipsoid
}

fn main() -> u8 {
  var rng = random.new(1)
  pairs = List.filled_by(count, _ => (any_part(edit rng), any_part(edit rng)))

  start = Clock.monotonic()
  contacts = pairs.map(((first, second)) => first.contact(second))
  middle = Clock.monotonic()

  // Each move is aimed near the other shape, since a hit or a near miss takes the longest.
  sweeps = pairs.map(((first, second)) => {
    first.sweep(
      second,
      List.filled_by(3, i => 2.0 * (second.center[i] - first.center[i] + rng.normal())),
    )
  })

  (at_rest, moving) = (middle - start, Clock.monotonic() - middle)
  apart = contacts.count(each => each is :apart(_))
  clear = sweeps.count(each => each is :clear)
  Console.print("At rest, {apart} of {count} pairs are apart, in {at_rest}.")
  Console.print("On the move, {clear} are clear, in {moving}.")

  for i, contact in contacts {
    hits_at_once = sweeps[i] is :hit(hit) and hit.share == 0.0
    if contact is :touching or hits_at_once != (contact is :overlapping(_)) { return 1 }
  }

  if max(at_rest, moving) < 10s { 0 } else { 1 }
}
