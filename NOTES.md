# Notes

## Rules that must always hold
Each holds for every pass of a stroke.
1. The tool is raised before every rapid move, so it never drags across my work.
2. No path leaves the work area, and that includes the bulge of an arc.
3. Rounding never adds up: the millionth point is as close to where I asked as the first.
4. An `arc_around` that comes back to within a nanometer of its stroke's start, in both X and Y, ends on
   the start's grid point.
5. Leaving out a repeated word never changes where a move goes, or how fast.
6. Every stroke is drawn, in order, with my tool and at my speed, or else I'm told why not. A circle with
   a negative radius is always refused, and so is an `arc_to` of more than half a turn that ends at its
   own start.
7. Every stroke's whole path is cut at just its depth, and never deeper, and nothing goes beyond
   `max_depth`. No pass goes more than its tool's `step_down` below that stroke's pass before it, or
   below the surface if it's the first. A bit never enters the work before it's up to speed.
8. The tool is raised to `up` between two strokes if and only if they aren't joined. A stroke is joined
   to the one just before it if `joins_strokes` is on, it has the same tool, and it starts on the grid
   point where that one ended. Joining changes nothing else: not what's cut, which jobs are refused or
   why, the extent or the travel.
9. The extent and the travel that I'm given are those of the program that I'm given.
10. A tool that the program set turning is never changed until it has been stopped and given its whole
    `spin_up` to come to rest.
11. No program asks a changer for tool 0.
12. No program is returned for a Z axis whose `up` and `down` disagree with the way that I said it points.
13. A program reaches its last line, M2, at home, with the tool raised and any spindle that it started
    stopped.

## Other rules
These are the ones that neither SPEC.md nor README.md gives.

### Lengths and rounding
- A length has to be within 1,000 km of the origin. It's read to the nanometer before it's compared, so
  a depth of -0.0000004 is 0.
- Arc centers are written to the nanometer, since a center on the grid would give an arc two radii,
  which controllers refuse.
- A point that's halfway between two grid points goes toward +X or +Y.
- A move that rounds to nothing isn't written. Nor is anything written for a joined dot's first pass, not
  even a servo's pause, if the tool is already at that depth.
- Whether a stroke is closed goes by its rounded path. One whose moves all round to nothing is a dot,
  and one that goes out and comes back along the same line is closed.

### Arcs
- An arc of more than half a turn is written as two.
- A machine with arcs still gets lines for one that's within `arc_tolerance` of straight, has a radius
  under 0.01 mm, has ends that round to one point, or might cross an edge once it's rounded. That
  includes most arcs that start or end on an edge.
- The extent of a G2 or G3 may be a few nanometers too large.
- The nanometer of rule 4 is between the two points as they are, before either is read or rounded. A
  thousandth more is allowed, for float error.
- After an `arc_around`, an `arc_to` also counts as ending at its own start if it ends within a
  thousandth of a nanometer of it, or at the stroke's start when the `arc_around` came back there.

### Lifts and tools
- The G-code is the common RS274/NGC dialect, in which G4's P is in seconds. Firmware that needs a G word
  on every line, such as Marlin, isn't supported.
- A lift is a G1, since a G0 would be a rapid move that starts in the work.
- A servo's pause is 0.2 s and a spindle's is 2 s, unless they're given.
- A servo machine can't have a spinning tool, since both use the spindle's output.
- With a fixed tool, a spindle that's found running is left alone. Otherwise the first tool is loaded
  like any other.
- After a tool change, the position, speed and kind of move are written again, since it may have altered
  them.

### Which refusal is given
- A machine with several faults is refused for the first that's found. Its lift is checked before its
  work, and its tools last, in the order that they're listed. A `step_down` is checked even if no stroke
  uses its tool.
- A stroke is checked for a negative radius first, and then for its first speed, its tool, its depth,
  its passes and its path, in that order.
- A radius of minus infinity counts as negative. Any other that isn't a finite number is refused as
  outside the area.
- A refusal for too many passes holds the number that the stroke needs in all.
