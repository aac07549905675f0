# Reviews
The owner has answered every question in the two reviews below. README.md and NOTES.md say what holds now.

## 2027-01-09, of commit 1c397df
**No bug found.**

### What was tried
All of it went through a separate program that added the package as README.md says. Nothing was run
on a real machine or controller.
- 100,000 random jobs, each with `joins_strokes` on and off, against a separate interpreter and a
  model with exact rounding. They mixed lifts, tool changes, depths, passes, 55,000 joints, ties,
  edges off the grid, and arcs near 0°, 180° and 360°. Points, passes, lifts, pauses, refusals, extent,
  travel and depth all agreed. No arc strayed more than its tolerance and a grid step, or 1.4 steps
  beside an edge. About 700 jobs came within a nanometer of being refused, and the model skipped those.
- Known answers: README.md's two programs, and a million arcs around one center, which end just where
  they began, even on a tie.
- Odd input: NaN, an infinite tolerance, an angle of 1e-320, a center 1e12 away, the largest
  `extra_passes`, no tools, no strokes, and the same dot many times.
- Size: a million strokes, arcs or tool changes take about a second or less, and the time is in
  proportion to the job. So it is for 1,000 passes, and for the finest `arc_tolerance`.

### For the owner to decide
These are gaps that could hurt a user, worst first. The G-code was seen, and the harm is inferred.
The first three use a Z axis with `up` 5, `surface` 0 and `max_depth` 3.
1. **After a tool change, Z goes to `up` before X and Y go anywhere.** The program has `T1 M6`, the
   modes, `G43 H1`, `G1 Z5 F300` and `M3 S12000`, and only then a move across. README.md assumes that a
   change ends at home, but NOTES.md says that it may move the machine. If a changer stops high above
   its rack or a probe, the bit comes down to Z5 there, starts, and leaves at that height. Should the
   program go home first, or must the changer?
2. **A bit that's changed by hand is taken to be as long as the last.** `M0 (MSG, load tool 1)` is
   followed by the modes and `G1 Z5 F300`. Unless the operator sets Z's zero again, a bit that's 2 mm
   longer cuts 2 mm too deep, even past `max_depth`. Should the message tell the operator
   to do that?
3. **Tool 0 is allowed with a changer,** and gives `T0 M6` and `G43 H0`. Many changers take that to
   mean "unload", and would run the strokes with no tool. Should it be refused?
4. **The first line leaves some modes as it finds them.** It sets no work offset (G54, G92) and no path
   mode (G61, G64). An offset that's left from another job moves the whole area, and a controller that
   blends moves rounds off corners, including those of a lift. Should the program set them?
5. **Joined strokes that need several passes go up at the joint.** With a `step_down` of 1, two that are
   2 deep go from `Z-2` to `Z-1` there. NOTES.md already asks about this. It costs only time.

You've already accepted these three, and each is still as described.
- `M2` may drop a servo's pen at home. The default home is the area's corner, which may be on the paper.
- With a fixed blade or pen, no `M5` is written, so a spindle that's found running would spin it.
- No pause comes between the first `M5` and the first tool change, or after the last `M5`.

One harmless surprise: a `step_down` of `1.0 / 3.0` cuts a depth of 1 in four passes, the last of them a
nanometer deep, since steps are read to the nanometer.

## 2027-01-09, second review, of commit 3d3f0c3
**No bug found.**

### What was tried
This looked where the review above didn't, again through a separate caller, and on no real machine.
- A controller with 32-bit floats: 244,000 G2 and G3 moves, up to 3 m from the origin, through a model
  of how GRBL reads numbers and arcs, written from memory. None was refused or became a full circle,
  even on the finest grid or with no practical `max_arc_radius`. The longest line had 61 characters.
- Changing one thing: 10,000 jobs were mirrored, turned, moved, reversed, drawn twice, and written with
  `arc_around` for `arc_to`. The extent and drawing travel agreed in all but 37. Each of those has a
  point within a nanometer of a tie, and its extent moved by one grid step at most.
- 20,000 rounded rectangles, cut in passes, and then again with their own extent as the area. None was
  refused. All were closed, but for 34 of the kind in 4 below.
- Odd machines: a grid in inches, an area that's all negative or has no height, paths along every edge,
  pauses of a microsecond and of 36,000 years, and 100,000 tools.
- Other builds: 3,000 jobs gave the same bytes in JavaScript as natively. In a caller's project,
  `stet prove deps` passes, and README.md's router is released under `must only panic explicitly`.
- Memory is about 70 bytes a move, or five times the text. 100,000 lines in 100 passes take 3 s and
  685 MB, and 20,000 circles as lines in 20 passes take 5 s and 1.1 GB.

### For the owner to decide
These add to the five above, worst first. The G-code was seen, and the harm is inferred.
1. **`up` and `down` the wrong way round are accepted.** `ZAxis { up: -1.0, down: 5.0, speed: 300 }`
   gives `G1 Z-1 F300` and then `G0 X10 Y10`. On an ordinary router, that makes every rapid move in the
   work, and every stroke in the air. NOTES.md allows it, for plotters whose Z points at the paper.
   Should such a machine have to say so?
2. **There may be no way to set Z's zero at a change by hand.** README.md asks the operator to, but the
   program only pauses with `M0`. As far as I know, neither GRBL nor LinuxCNC lets you jog or set a zero
   during that pause. If so, a bit of another length cuts at the wrong depth. Should README.md advise
   one program for each bit?
3. **An `arc_to` that ends where it starts is dropped without a word.** From (50, 50),
   `arc_to(Point(50.0, 50.0), 359.999)` gives a dot, and in the middle of a stroke it gives nothing.
   Such an arc has no size, so that's within the rules. But a caller whose 360 was refused may try just
   this, and lose the circle. Should it be refused?
4. **A loop of `arc_around`s can end one step from its start.** On a grid of `1.0 / 64.0`, start at
   (20.0078125, 10.0078125), and add four arcs of 90° around (10.0078125, 10.0078125). The stroke starts
   at `Y10.015625` and ends at `Y10`. So 0.016 mm is left uncut, and the tool is raised between passes.
   README.md names this gap. I saw it only where a point is halfway both between grid points and between
   nanometers, and never on grids of 0.01, 0.0125, 0.0254 or 1/96. Does it matter to you?
