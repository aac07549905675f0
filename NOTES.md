# Notes

## Open questions
None.

## Rules that must always hold
Each holds for every pass of a stroke.
1. The tool is raised before every rapid move, so it never drags across my work.
2. No path leaves the work area, and that includes the bulge of an arc.
3. Rounding never adds up: the millionth point is as close to where I asked as the first.
4. Leaving out a repeated word never changes where a move goes, or how fast.
5. Every stroke is drawn, in order, with my tool and at my speed, or else I'm told why not.
6. The extent and the travel that I'm given are those of the program that I'm given.
7. A bit never enters the work before it's up to speed, and never goes deeper than I said.
8. A program reaches its last line at home, with the tool raised and any spindle that it started
   stopped. That line is M2, which turns a servo's output off, and so may let its pen down at home.
9. A tool that the program set turning is never changed until it has been stopped and given its whole
   `spin_up` to come to rest.
10. No program is returned for a job that has a circle with a negative radius.
11. No pass goes more than its tool's `step_down` below that stroke's pass before it, or below the
    surface if it's the first.
12. Every stroke's whole path is cut at just its depth, and never deeper, and nothing goes beyond
    `max_depth`.
13. With `joins_strokes` on, the tool is never raised to `up` between two strokes that are joined, and
    it always is between any other two. A stroke is joined to the one just before it if it has the same
    tool, and starts on the grid point where that one ended.
14. With `joins_strokes` off, the tool is raised between any two strokes, even if they touch. The setting
    changes nothing else: not what's cut, which jobs are refused or why, the extent or the travel.
15. No program is returned for a Z axis whose `up` and `down` disagree with the way that I said it points.
16. No program asks a changer for tool 0.
17. An `arc_around` that comes back to within a nanometer of its stroke's start, in both X and Y, ends on
    the start's grid point.
18. An `arc_to` of more than half a turn that ends at its own start is always refused.

## Other rules
- The G-code is the common RS274/NGC dialect. Firmware that needs a G word on every line, such as
  Marlin, isn't supported.
- A lift is a G1, since a G0 would be a rapid move that starts in the work.
- The grid applies only to X and Y. Heights and arc centers are written to the nanometer, since a center
  on the grid would give an arc two radii, which controllers refuse.
- A length is read to the nearest nanometer, and has to be within 1,000 km of the origin.
- The grid's step isn't rounded, but each multiple of it is written to the nearest nanometer.
- A point goes to the nearest grid point inside the area, and a tie goes toward +X or +Y.
- A point or a bulge that's up to half a grid step outside is drawn inside. Farther out, it's refused.
- A negative radius is reported ahead of any other problem with its stroke, and minus infinity counts
  as one. Any other radius that isn't a finite number is refused as outside the area.
- The nanometer of rule 17 is between the two points as they are, before either is read or rounded. A
  thousandth more is allowed, for float error.
- After an `arc_around`, an `arc_to` also counts as ending at its own start if it ends within a
  thousandth of a nanometer of it, or at the stroke's start when the `arc_around` came back there.
- A move that rounds to nothing isn't written.
- Strokes are joined even if their depths differ. The second starts again from the surface, since
  carrying on at the first one's depth would break rules 11 and 12.
- If a joined dot's first pass is at the depth where the tool already is, nothing is written for it, not
  even a servo's pause.
- Whether a stroke is closed goes by its rounded path. One whose moves all round to nothing is a dot,
  and one that goes out and comes back along the same line is closed.
- Depths, heights and steps are compared once they're read to the nanometer, so a depth of -0.0000004
  is 0.
- The limit of 1,000 passes also applies to a stroke with no `depth` of its own. The refusal holds the
  number of passes that the stroke needs in all.
- A problem with a stroke's depth or passes is reported after one with its radius, first speed or
  tool, and ahead of one with its path.
- A `step_down` is checked even if no stroke uses its tool.
- An arc of more than half a turn is written as two.
- A machine with arcs still gets lines for one that's within `arc_tolerance` of straight, has a radius
  under 0.01 mm, has ends that round to one point, or might cross an edge once it's rounded. That
  includes most arcs that start or end on an edge.
- The extent of a G2 or G3 may be a few nanometers too large, and is never too small.
- With a fixed tool, a spindle that's found running is left alone.
- Unless it's fixed, the first tool is loaded like any other.
- Before a tool change, a machine with a Z axis stops its spindle. After an automatic one, it applies
  the tool's length with G43. It also starts with a G43, for whichever tool is already loaded.
- A tool change has to leave the machine at home, and travel is counted from there. It may alter the
  machine's settings, so after one the modes are set and the tool is raised again, and the position,
  speed and kind of move are written again.
- A machine with several faults is refused for the first that's found. Its lift is checked before its
  work, and its tools last, in the order that they're listed.
- A servo's pause is 0.2 s and a spindle's is 2 s, unless they're given. G4's P is in seconds.
- A servo machine can't have a spinning tool, since both use the spindle's output.
