# Notes

## Open questions
SPEC.md leaves these open. Each says what the package does today.
- **Which G-code?** The common RS274/NGC dialect, as GRBL and LinuxCNC read it, in millimeters.
  Firmware that needs a G word on every line, such as Marlin, isn't supported.
- **Is a path that leaves the work area clipped or refused?** It's refused, and no program is
  returned, since a clipped cut spoils the piece without saying so.
- **Does the lift itself count as a rapid move?** It would if it were written as G0, so it's a G1.

## Rules that must always hold
1. The tool is raised before every rapid move, so it never drags across my work.
2. No path leaves the work area, and that includes the bulge of an arc.
3. Rounding never adds up: the millionth point is as close to where I asked as the first.
4. Leaving out a repeated word never changes where a move goes, or how fast.
5. Every stroke is drawn, in order, with my tool and at my speed, or else I'm told why not.
6. The extent and the travel that I'm given are those of the program that I'm given.
