# gcode
A Stet package that writes drawing and cutting paths as G-code, for pen plotters, engravers and
craft cutters that run GRBL, LinuxCNC or the like. You describe the machine and build strokes from
lines and arcs. It adds the lifts and tool changes, rounds to the machine's grid, replaces the arcs
that the machine can't draw, and leaves out words that are already in force.

Add it to a program with `stet add PATH/TO/THIS/FOLDER local/gcode`. Lengths are in millimeters, and
speeds in millimeters a minute.

```stet
import local/gcode { Machine, Point, Rectangle, Stroke, ZAxis }

fn main() {
  machine = Machine {
    area: Rectangle.sized(297.0, 210.0),
    grid: 0.01,
    max_speed: 3000,
    lift: :z_axis(ZAxis { up: 5.0, down: 0.0, speed: 600 }),
    supports_arcs: true,
  }

  var letter = Stroke(Point(10.0, 10.0), speed: 1200)
  letter.line_to(Point(10.0, 30.0))
  letter.arc_to(Point(10.0, 10.0), degrees: -180.0)

  program = gcode.write(machine, [letter])
  Console.print(program.text.trim_end())
  Log.line("{program.travel.total().round()} mm")  // 80 mm
}
```
```gcode
G17 G21 G40 G91.1 G90 G94
G1 Z5 F600
G0 X10 Y10
G1 Z0
Y30 F1200
G2 Y10 I0 J-10
G1 Z5 F600
G0 X0 Y0
M2
```
demo/main.stet is a longer example, with two pens and a servo.

## Strokes
| Call | What it does |
|-|-|
| `Stroke(start, speed, tool = 1)` | Starts a stroke. With nothing added, it's a dot. |
| `Stroke.circle(center, radius, speed, tool = 1)` | Makes a whole circle. |
| `line_to(end)` | Adds a line. |
| `arc_to(end, degrees)` | Adds an arc that turns through less than 360°. Positive is counterclockwise. |
| `arc_around(center, degrees)` | Adds an arc of up to 360° around a point. |
| `change_speed(speed)` | Sets the speed of what follows, with no lift. |

## The machine
| Field | Default | What it says |
|-|-|-|
| `area` | | Where the tool may go, including the edges. |
| `grid` | | The step that each X and Y is rounded to. |
| `max_speed` | | The fastest that it may draw or lift. |
| `lift` | | `:z_axis(ZAxis { up, down, speed })`, or `:servo(Servo { up, down, pause })` for a servo that `M3 S…` sets. |
| `supports_arcs` | `false` | Whether it has G2 and G3. If not, arcs become lines. |
| `max_arc_radius` | 10,000 | Larger arcs become lines too. |
| `arc_tolerance` | 0.01 | How far those lines may be from the arc, before they're rounded. |
| `home` | `area.min` | Where a program starts, changes tools and ends. |
| `tools` | Tool 1 | Each is a `Tool { number }`. For a bit, add `spindle: Spindle { rpm, spin_up }`. |
| `tool_change` | `:fixed` | `:fixed` for one tool, `:manual` to pause with M0, or `:automatic` for M6. |

## The result
`gcode.write(machine, strokes)` returns a `Program`:
- `text` is the G-code.
- `extent` is the rectangle around all that's drawn, including bulges. It's none with no strokes.
- `travel` has `drawing`, `rapid` and `total()`, in millimeters across the work, from home and back.

It fails with a `MachineError` if the description makes no sense. It fails with a `StrokeError`,
which has the stroke's `index` and its `problem`, if a stroke leaves the area or asks for a speed,
tool or angle that can't be had. Nothing is clipped or slowed down to make it fit.

## What's proved
These are proved of every program that's returned, as the list of instructions that its text is
spelled from. core/safety.stet states the first three.
- The tool is raised before and throughout every rapid move, and before every tool change.
- Every move across the work ends on a grid point in the work area, and no point of an arc is outside
  it. That covers the arc as it's written, with its rounded ends and center.
- Each line and arc is drawn with the tool down, at a speed that the machine has.
- A stroke whose last segment is a `line_to` or an `arc_to` ends on the grid point in the area that's
  nearest to the point you gave, however many segments came before.
- Leaving out repeated words doesn't change the position, speed or kind of any move, and no word that
  stays repeats a setting that's known.
- Nothing overflows or reads out of range.

The proofs take lengths as whole nanometers, and take it that the machine starts at home.

## What's only tested
- That the instructions are spelled correctly as text, with the pauses for a servo or a spindle.
- That each stroke is drawn, in order, with its tool and speeds, and is refused only if it has to be.
- The float geometry: where an `arc_around` ends, and that arcs, and the lines that replace them,
  follow the curve that you asked for.
- The extent and the travel.

The tests run random jobs on a strict controller that shares no code with the package. No program
has been run on a real machine, so try your first one with the tool clear of the work. Two checks
remain at run time, that an arc's radius and its count of lines are of a possible size.
