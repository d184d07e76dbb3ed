# Notes

## Open questions about the spec
- **What is a "projection"?** It could be the ellipsoid's shadow on a subspace, or a point's
  projection onto the ellipsoid. The package offers both.
- **Should units decide how sharp a flat fit is, if a wide coordinate has few digits?** Axes and
  normals are perpendicular in the caller's units, so a point's place along a flat is read from its
  widest coordinates. If those are known to only 1 part in 1,000 of their spread, the ends of the
  shape are that blurred in the narrow ones too, and a request for less gets `:out_of_precision`.
  In other units it might be met. Doing better would take normals that are oblique to the axes.
- **Should a change of units keep a very thin image's length, or a coordinate that has few digits?**
  Both are asked for, and they clash if a narrow coordinate varies only in about its last seven
  digits: once it's rounded, the ends of the long axis no longer fit. The coordinate is kept, and the
  other axes grow by the share that its rounding is of its width, such as 0.03% at 1e12 ± 1.
- **What is the "excess" of flat data,** whose volume is 0? It's measured inside the flat: by length
  on a line, by area on a plane, and so on.
- **Should a very thin image keep its length or its volume?** Padding it for rounding has to cost
  one of them. The package favors length, so a shape that's nearly as thin as its rounding can get
  thousands of times as wide.
- **Should an image keep a small coordinate sharp beside a huge one?** A fit does, but a tilted image
  is padded for its largest coordinate. Shifting an ellipse with radii of 10 and 5 by 1.7e18 in x
  takes its reach in y from 8.5 to 8,215. That's within README.md's limit. Doing better would mean
  choosing an image's axes by its rounding as well as by its shape.
- **Must the search be Khachiyan's alone?** It crawls when more points are almost on the boundary
  than the fit needs. Eleven points of a circle, rounded to six places, run out of steps at 1e-7.
  Finishing with Newton's method should be far faster, but would be a second solver.
- **Should asking for more never give less?** The last fit is returned, and not the best so far. So
  one more step can give a larger ellipsoid. What rounding costs a fit is also partly luck, so close
  to that limit a request may get `:out_of_precision` though a stricter one happens to be met.
  Ruling those out would mean building and comparing a fit at every step.
- **Which points "shape" a fit?** The supporting points are those with weight, which set its center
  and proportions and justify its bound. It's then scaled to reach the outermost point, which may
  have no weight, as in about 1 fit in 100 at an excess of 0.01. Listing it would allow a weight of 0.

## Rules that must always hold
1. Every point that I gave passes the result's own containment test, even if the search stopped early.
2. I'm told of success only when the reported bound is within the excess that I allowed.
3. The bound is true: no ellipsoid around my points is smaller than it says. This and rule 1 hold
   whatever my units.
4. Flat data gets an ellipsoid of lower dimension, and data that's merely thin doesn't.
5. The supporting points are distinct indexes into my input.
6. A projection or an affine image still holds the images of my points, and is padded by no more
   than README.md says. An extent along a coordinate, a projection onto coordinates and a change of
   units keep every coordinate on its own scale.
7. Input that has no answer is refused with a reason. I never get a shape or an extent with a NaN
   or an infinity.
8. I'm told that precision ran out only when more steps couldn't improve the weights.
9. My choice of units doesn't decide whether my data is flat, or which parts pass, beyond rounding
   and the excess that I allowed. README.md gives the limit on how far apart the units may be.

## Other rules
- In d dimensions, a direction is flat if the spread along it is within about 4 d rounding errors of
  the coordinates that it involves, each taken at its own size plus its own width.
- Of points that are equal, at most one is a supporting point.
- One distinct point gets rank 0, a bound of 0 and a `volume_in_flat()` of 1, so it's always tight.
- An infinite excess accepts the first ellipsoid that's found.
- Each image or projection is padded for rounding, so even the identity map grows a shape,
  and an axis no longer than that rounding becomes a normal. A fit's bound isn't carried to an image.
- A `transform` that only picks coordinates, with factors of 1 or -1 and no shift, counts as a
  projection onto them. One that also scales them, or scales and reorders them, is padded like any other.
- Directions count as perpendicular if the cosine between them is within 1e-6 of 0.
- A volume beyond the range of an F64 is reported as infinity or 0. The bound doesn't depend on it.
