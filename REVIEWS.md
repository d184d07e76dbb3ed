# Reviews

## 2027-01-08, at a32405f
I found one bug, and four gaps for the owner to decide. Below, T is 1.8e18, which is about today in
nanoseconds. Each fit has an excess of 1e-9, unless it gives another.

### What I tried
I called the built library from a caller that isn't committed, on about two million random cases.
- Fits with a known rank, many ties and repeated points, noise at the edge of flatness, 0 to 8
  coordinates, and scales from 1e-320 to 1e300. I compared loose fits' bounds with tight fits.
- Chains of moves, changes of unit, projections and images, which had to hold the input and the
  outermost points that `contains` accepts. I checked moves against README.md's limits.
- Collisions of needles and unlike sizes against 80-digit arithmetic, and of flat shapes within one
  tilted flat against the same pair in the plane.
- The same job in other units, up to 216,000 moves in a row, a million points, and times in up to
  100 dimensions. README.md's three examples work in a new project.

Nothing panicked, no point was lost, and no valid input was refused. Of 800,000 chains of moves, 24
went a hair over README.md's `1.00005 w + 2 b` for a shape that's no needle. The worst was
`1.000052 w`, so I don't count that as a bug.

### Bug: units decide which points a moved flat shape passes
**Input.** A ramp goes from 0 to 1 volt in 200 ns. Fit its two ends, and move it by (T, 0), which
changes only the time. Do that in each of three units.

| Points | `extent([0, 1])` after the move | Contains 1.1 V at T? | 1.2 V at T − 512? |
|-|-|-|-|
| (0, 0), (200, 1), in volts | −0.00002 to 1.00002 | no | no |
| (0, 0), (200, 1000), in millivolts | **−375 to 1375** | **yes** | **yes** |
| (0, 0), (200, 1e6), in microvolts | −0.4 to 1,000,000.4 | no | no |

**The right answer** is the same in each row: 0 to 1 V, and neither point. Rule 14 of NOTES.md and
the ticket say that units don't change what a move does, beyond rounding, and rule 6 says that a
move keeps every coordinate on its own scale. The time loses its digits, but the voltage isn't moved
and loses none. A new fit of the moved points gets 0 to 1 V in all three units.

**What it did.** In millivolts, the range is 75% too wide, and the region passes parts that are 10%
and 20% over, with no warning. `contact` with the single point at 1.2 V is `:overlapping` there, and
`:apart` in the other units. That's within README.md's `10 n w + 2 b`, but README.md also says that
units don't change a moved shape's points or ranges.

The time's unit matters too. The fit of (0, 20) and (4000, 25), moved by (T, 0), reaches from 17.56
to 27.44 degrees and contains (T + 4096, 25.5). With the times in seconds, it reaches from 20 to 25,
and doesn't. A new fit in nanoseconds is blurred there as well, which README.md allows. I saw no
such difference for a shape of full rank.

### For the owner to decide
README.md or NOTES.md names each of these, but they could hurt a user. The worst is first.

1. **Many small moves inflate a shape, even in coordinates that never move.** README.md says that
   padding adds up, and shows 5%. Is this much acceptable, for a part that's moved on every frame?
   - Fit (T ± 1e6, 22.5) and (T, 22.5 ± 2.5), which is 20 to 25 degrees. Move it by (1e9, 0), one
     second, 10,000 times. No sum is rounded, yet it reaches from 18.4 to 26.6 degrees and contains
     26.5. After a day of such moves, it reaches from 2 to 43. One move by the total keeps 20 to 25.
   - A tilted plate whose corners were F32s has radii of 1.22, 1.22 and 7e-9. Move it by 1,000 in x,
     and then back and forth by 0.01. Its long radii are 1.48 after 10,000 moves, and 7.2 after an
     hour at 60 a second.
2. **A change of units that also drops, reorders or shifts a coordinate can wipe out a narrow one,**
   with no warning. Fit (2.4e9 ± 1e7, 1e-12) and (2.4e9, 1e-12 ± 1e-13), in hertz and farads, and
   read it in picofarads with `transform([[0, 1e12]], [0])`. That should be 0.9 to 1.1, as it is if
   you project and then scale. It has rank 0, and accepts anything within 37,682. An extent along a
   mix of two narrow coordinates is lost in the same way. Should such maps keep each scale too?
3. **One move can widen a coordinate by far more than its rounding.** Fit (±1e4, 22.5) and
   (0, 22.5 ± 2.5), and move it by (T, 0). Times there are 256 apart, but it reaches ±57,404, with
   5.7 times the area. A new fit of the moved points reaches ±9,984. The ticket asks for the same
   axes and volume, up to rounding. This is the price of the open question in NOTES.md.
4. **A request that runs out of steps can take a minute, and gain next to nothing.** Take 200,000
   unit vectors in 10 dimensions, rounded to six places, and an excess of 1e-6. The default steps
   take 50 s, for a bound of 1.5e-5, where 10,000 steps take 1.4 s, for 1.7e-5. With 20,000 in 20
   dimensions, it's 68 s. README.md says that the steps can run out, but not how long that takes.

## 2027-01-09, at 61a001b
I found one more bug, and two more gaps for the owner to decide. The code hasn't changed since the
last review, so its findings still stand. T and the excess are as they are there.

### What I tried
I called the built library from a caller that isn't committed, on over a million random cases.
- Nearest points against 100-digit arithmetic, in mixed units, and on images and moved shapes.
- Collisions and sweeps with many ties, swapped and in other units, in up to 24 dimensions, at
  scales from 1e-280 to 1e280, and between images and moved shapes that share a known point.
- Decimal data that's flat on paper, with its points and coordinates shuffled, and its signs flipped.
- The width of a thin band, as well as each coordinate's range, after projections and changes of unit.
- 10,000 turns, moves or changes of unit in a row, on a point, a rod, a disc and a solid.
- A million points on spirals, cylinders, spheres and curves, and in cubes and balls.

Nothing panicked, no point was lost, no valid input was refused, and no hit was late. The only slow
calls ran out of steps, as in gap 4 above.

### Bug: the time's unit decides which parts pass, even once the time is projected away
**Input.** A set point ramps from 0 to 100 V in two seconds, and a reading follows it to within 1 mV.
Fit these as (time, set point, reading), once in nanoseconds and once with the times divided by 1e9:

    (T − 1e9, 0, 0)   (T + 1e9, 100, 100)   (T, 50, 49.999)   (T, 50, 50.001)

Both fits are tight and have rank 2. Then see how far over 50 V a reading may be, at mid-ramp.

| Shape | Nanoseconds | Seconds | A new fit of the mapped points |
|-|-|-|-|
| The fit | 1 mV | 1 mV | |
| Its `project([[0, 1, 0], [0, 0, 1]])` | **9.3 mV** | 1 mV | 1 mV |
| Its `transform` by the factors (1, 1000, 1), with no shift | **83 mV** | 1 mV | 1 mV |

**The right answer** is about 1 mV throughout. Rule 9 of NOTES.md says that units don't decide which
parts pass, beyond rounding, and README.md says that you can fit in one set of units and map the
result to another. The time's rounding doesn't explain it, since 256 ns is 0.013 mV of the ramp, and
the fit's own normal has a radius of 0.24 mV.

**What it did.** In nanoseconds, the shadow contains (50, 50.005), and its area is 1.457 for a true
0.157. With the set point in millivolts, the region contains (T, 50000, 50.05), which is 50 times the
tolerance, and `contact` with that point is `:overlapping`. In seconds, both parts fail, and the
contact is `:apart`. Nothing gives a warning.

The rank can change too. Give the readings in millivolts, as 0, 100000, 49999.7 and 50000.3. Both
fits still have rank 2, but the shadow has rank 1 and a `volume()` of 0 in nanoseconds. In seconds it
has rank 2 and an area of 50.9, for a true 47.1.

Each coordinate's range stays right, and the padding is within README.md's `sqrt(e R)` for a thin
image, which the owner has accepted. I count it because that padding depends on the time's unit.

### For the owner to decide
README.md names both of these. The worst is first.

1. **A part that's moved to its hit is usually stuck there.** Sweep the unit circle at (100, 0) by
   (10, 0) against the one at (105, 1.2), and move it by `hit.share` times that, as README.md says
   to. They're then `:touching`, so a sweep straight back by (−10, 0) hits at 0, with no direction,
   as does a move any other way. Of 2,000 such pairs, 5% stuck near (0, 0), 98% near (100, 100) and
   all near (1000, 1000), so a caller's first trials may well miss it. None stuck if the move was a
   millionth shorter. Should README.md say to stop short, or should a share leave that room?
2. **A hit within a tilted plane can point mostly out of that plane.** Take two ellipses with
   half-axes (2, 3, 0) and (−3, 2, 1), at (0, 0, 0) and (7, 17, 1), and sweep the first by
   (20, 30, 0). The share is right, but the direction is (0.237, 0.437, 0.868), which is 56 degrees
   out of their plane. Over 3,000 random tilts of two discs, half leaned by over 7 degrees, a tenth
   by about 40 or more, and the worst by 86. A part that bounces or slides along that direction
   leaves its plane. Should the direction stay within a flat that holds both shapes and the move?
