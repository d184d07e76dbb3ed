# Notes

## Rules that must always hold
1. Every point that I gave passes the result's own containment test, even if the search stopped early.
2. The bound is true: no ellipsoid around my points is smaller than it says. I'm told of success only
   when it's within the excess that I allowed, and that precision ran out only when more steps
   couldn't improve the weights.
3. Flat data gets an ellipsoid of lower dimension, and data that's merely thin doesn't.
4. The supporting points are distinct indexes into my input.
5. Input that has no answer is refused with a reason. I never get a shape, an extent, a contact or a
   hit with a NaN or an infinity, and every call ends.
6. A projection, an affine image or a moved shape still holds the images of my points, and is padded
   by no more than README.md says. In particular:
   - A projection onto coordinates or a change of units widens a band by only a few times the
     rounding that's in it, and by the share that the ranges give for that.
   - If a move's rounding is as wide as the shape in one coordinate, those that aren't moved keep
     their ranges. Short of that, a sloping flat thickens by only a few times the rounding times its
     slope.
7. A move never changes a shape's rank, and a displacement of zero gives back exactly my shape.
8. If I'm told apart or clear, no point belongs to both shapes, at rest or anywhere along the move.
   The gap is never overstated, and a hit is never late. If a hit's share is above 0, my part is
   apart from the other shape once I've moved it that far, and is free to go straight back.
9. If I'm told overlapping, both shapes contain the point that I'm given, so swapping the shapes
   never turns overlapping into apart. I'm told touching only when rounding can't settle it.
10. When one flat holds both shapes and the move, up to rounding, a hit's direction lies in it too,
    within the limits that README.md gives.
11. Each coordinate is judged on its own scale. Rules 1 and 2 hold whatever my units, and the rest of
    this rule holds for units that are as far apart as README.md allows.
    - Beyond rounding and the excess that I allowed, units don't decide whether my data is flat, or
      which parts pass.
    - Beyond rounding, they don't change what a move does to a shape, the kind of answer that a
      collision gets, or the share of a hit.
    - Picking, reordering, scaling or shifting coordinates, in any mix, keeps each on its own scale.
      So does an extent along a coordinate.

## Other rules
- In n dimensions, a direction is flat if the spread along it is within about 4 n rounding errors of
  the coordinates that it involves, each taken at its own size plus its own width.
- Of points that are equal, at most one is a supporting point.
- One distinct point gets rank 0, a bound of 0 and a `volume_in_flat()` of 1, so it's always tight.
- An infinite excess accepts the first ellipsoid that's found.
- Even the identity map grows a shape, and an image's axis that's no longer than its rounding becomes
  a normal. A fit's bound isn't carried to an image.
- A `transform` that uses an old coordinate twice, or has a row of zeros, is padded like one that
  mixes coordinates.
- A volume that's too small for an F64 is reported as 0. The bound doesn't depend on whether the
  volume fits in one.
- If one shape contains the other's center, that center is the overlap's point. The first shape's
  center is tried first.
