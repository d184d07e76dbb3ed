# Notes

## Open questions about the spec
- What should a hit do if a move pads the part by more than a few roundings, as it does a needle? It
  can't both be that sharp and leave the part apart. Leaving it apart is rule 10, so that comes
  first, and the hit is earlier by the padding.
- How much may one band widen for the sake of another? An ellipsoid can't hold one band's rounding
  without growing in every direction. So a change of units lets the other bands give by the same
  share as the ranges: up to 3%, or up to 41% beside a coordinate that has hardly any digits.

## Rules that must always hold
1. Every point that I gave passes the result's own containment test, even if the search stopped early.
2. I'm told of success only when the reported bound is within the excess that I allowed.
3. The bound is true: no ellipsoid around my points is smaller than it says. This and rule 1 hold
   whatever my units.
4. Flat data gets an ellipsoid of lower dimension, and data that's merely thin doesn't.
5. The supporting points are distinct indexes into my input.
6. A projection, an affine image or a moved shape still holds the images of my points, and is padded
   by no more than README.md says. Picking, reordering, scaling or shifting coordinates, in any mix,
   keeps each on its own scale. So does an extent along a coordinate. A projection onto coordinates
   or a change of units widens a band by only a few times the rounding that's in it, and by the
   share that the ranges give for that.
7. Input that has no answer is refused with a reason. I never get a shape, an extent, a contact or a
   hit with a NaN or an infinity, and every call ends.
8. I'm told that precision ran out only when more steps couldn't improve the weights.
9. My choice of units doesn't decide whether my data is flat, or which parts pass, beyond rounding
   and the excess that I allowed. README.md gives the limit on how far apart the units may be.
10. If I'm told apart or clear, no point belongs to both shapes, at rest or anywhere along the move.
    The gap is never overstated, and a hit is never late. If a hit's share is above 0, my part is
    apart from the other shape once I've moved it that far, and is free to go straight back.
11. If I'm told overlapping, both shapes contain the point that I'm given. So swapping the shapes
    never turns overlapping into apart.
12. I'm told touching only when rounding can't settle it. Units change neither the kind of answer
    nor the share of a move, beyond rounding.
13. A move never changes a shape's rank, and a displacement of zero gives back exactly my shape.
14. My choice of units doesn't change what a move does to a shape, beyond rounding. If that's as
    wide as the shape in one coordinate, those that aren't moved keep their ranges. Short of that, a
    sloping flat thickens by only a few times the rounding times its slope.
15. When one flat holds both shapes and the move, up to rounding, a hit's direction lies in it too.

## Other rules
- In d dimensions, a direction is flat if the spread along it is within about 4 d rounding errors of
  the coordinates that it involves, each taken at its own size plus its own width.
- Of points that are equal, at most one is a supporting point.
- One distinct point gets rank 0, a bound of 0 and a `volume_in_flat()` of 1, so it's always tight.
- An infinite excess accepts the first ellipsoid that's found.
- Each image or projection is padded for rounding, so even the identity map grows a shape,
  and an axis no longer than that rounding becomes a normal. A fit's bound isn't carried to an image
  or a moved shape.
- A `transform` that uses an old coordinate twice, or has a row of zeros, is padded like one that
  mixes coordinates.
- Directions count as perpendicular if the cosine between them is within 1e-6 of 0.
- A volume beyond the range of an F64 is reported as infinity or 0. The bound doesn't depend on it.
- If one shape contains the other's center, that center is the overlap's point. The first shape's
  center is tried first.
