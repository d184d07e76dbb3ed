# Notes

## Open questions about the spec
- **Should units decide how sharp a flat fit is, if a wide coordinate has few digits?** Axes and
  normals are perpendicular in the caller's units, so a point's place along a flat is read from its
  widest coordinates. If those are known to only 1 part in 1,000 of their spread, the ends of the
  shape are that blurred in the narrow ones too, and a request for less gets `:out_of_precision`.
  In other units it might be met. Doing better would take normals that are oblique to the axes.
- **Should a change of units keep a very thin image's length, or a coordinate that has few digits?**
  Both are asked for, and they clash if a narrow coordinate varies only in about its last seven
  digits: once it's rounded, the ends of the long axis no longer fit. The coordinate is kept, and the
  other axes grow by the share that its rounding is of its width, such as 0.03% at 1e12 ± 1.

## Rules that must always hold
1. Every point that I gave passes the result's own containment test, even if the search stopped early.
2. I'm told of success only when the reported bound is within the excess that I allowed.
3. The bound is true: no ellipsoid around my points is smaller than it says. This and rule 1 hold
   whatever my units.
4. Flat data gets an ellipsoid of lower dimension, and data that's merely thin doesn't.
5. The supporting points are distinct indexes into my input.
6. A projection or an affine image still holds the images of my points, and is padded by no more
   than README.md says. An extent along a coordinate, a projection onto coordinates and a change of
   units keep every coordinate on its own scale.
7. Input that has no answer is refused with a reason. I never get a shape or an extent with a NaN
   or an infinity.
8. I'm told that precision ran out only when more steps couldn't improve the weights.
9. My choice of units doesn't decide whether my data is flat, or which parts pass, beyond rounding
   and the excess that I allowed. README.md gives the limit on how far apart the units may be.

## Other rules
- In d dimensions, a direction is flat if the spread along it is within about 4 d rounding errors of
  the coordinates that it involves, each taken at its own size plus its own width.
- Of points that are equal, at most one is a supporting point.
- One distinct point gets rank 0, a bound of 0 and a `volume_in_flat()` of 1, so it's always tight.
- An infinite excess accepts the first ellipsoid that's found.
- Each image or projection is padded for rounding, so even the identity map grows a shape,
  and an axis no longer than that rounding becomes a normal. A fit's bound isn't carried to an image.
- A `transform` that only picks coordinates, with factors of 1 or -1 and no shift, counts as a
  projection onto them. One that both scales them and drops or reorders some is padded
  like any other map.
- Directions count as perpendicular if the cosine between them is within 1e-6 of 0.
- A volume beyond the range of an F64 is reported as infinity or 0. The bound doesn't depend on it.
