# gcode
This Stet package writes drawing and cutting paths as G-code, which is the text of moves that a pen
plotter, an engraver or a craft cutter follows. It's for machines that run GRBL, LinuxCNC or the like.

You describe your machine, and build your drawing from strokes. A stroke is a path of lines and arcs that
the tool follows without being lifted. The package adds the lifts, passes and tool changes, rounds to the
machine's grid, replaces the arcs that the machine can't draw, and leaves out words that are already in
force. If the job can't be done as you asked, it tells you why and writes nothing.

## Your first program
Make a project, and add this package to it.

```sh
stet new letter tool empty
cd letter
stet add PATH/TO/THIS/FOLDER local/gcode
```

Put this in src/main.stet. It draws the letter D on a plotter that takes A4 paper. Lengths are always in
millimeters, and speeds are in millimeters a minute.

```stet
import local/gcode { Machine, Point, Rectangle, Stroke, ZAxis }

fn main() {
  machine = Machine {
    area: Rectangle.sized(297.0, 210.0),
    grid: 0.01,
    max_speed: 3000,
    lift: :z_axis(ZAxis { up: 5.0, down: 0.0, speed: 600 }),
    supports_arcs: true,
  }

  var letter = Stroke(Point(10.0, 10.0), speed: 1200)
  letter.line_to(Point(10.0, 30.0))
  letter.arc_to(Point(10.0, 10.0), degrees: -180.0)

  program = gcode.write(machine, [letter])
  Console.print(program.text.trim_end())
  Log.line("{program.travel.total().round()} mm")  // 80 mm
}
```

`stet run` prints the program below, and logs that the pen travels 80 mm. The program sets the
controller's modes, raises the pen, goes to the letter, draws it, and then raises the pen and goes home.

```gcode
G17 G21 G40 G91.1 G90 G94
G1 Z5 F600
G0 X10 Y10
G1 Z0
Y30 F1200
G2 Y10 I0 J-10
G1 Z5 F600
G0 X0 Y0
M2
```

There's a longer example in demo/main.stet, with two pens and a servo.

## Before you run a program on a machine
No program from this package has been run on a real machine, so try your first one with the tool clear
of the work. The package only knows what you tell it, and its proofs assume what follows, so check each
of these yourself.

**On any machine**
- The machine has to start at `home`, with its spindle off and any fixed tool in place.
- Its zero has to be where you mean it to be, and its Z has to point the way that you said.
- It has to follow each move exactly. The program sets no work offset (G54, G92) and no path mode (G61,
  G64), so set those first. An offset that's left from another job moves the whole area, and blending
  moves rounds off corners.

**If a servo lifts the pen**
- A program ends with `M2`, which turns a servo's output off, and an `M6` may do so too. If that lets
  your pen down, as with `down: 0`, choose a `home` that's in the area but off the paper.

**If a bit spins**
- It has to get up to speed within its `spin_up`, and come to rest within it too, so give the longer of
  those two times.
- There's no pause before the first tool is loaded, or after the `M5` that ends the program.

**If tools are changed**
- A change has to leave the machine at `home`, with no spindle started. After a change, Z goes to `up`
  before X or Y moves, so a tool that was left above its rack would come down there.
- With an automatic changer and a Z axis, a G43 with no H has to apply the loaded tool's length, as it
  does on LinuxCNC.
- If you change tools by hand on a Z axis, load each at the length that Z was zeroed for. The program
  can only ask for that, since nothing measures the tool, and a controller may not let you set Z's zero
  during the pause. A bit that's 2 mm longer would cut 2 mm too deep, even past `max_depth`. If your
  bits' lengths differ, write one program for each bit, as a `:fixed` tool, and zero Z before you run
  it.

## Strokes
You start a stroke at a point, and then add segments, each of which begins where the last one ended.

| Call | What it does |
|-|-|
| `Stroke(start, speed, tool = 1, depth = none, extra_passes = 0)` | Starts a stroke. With nothing added, it's a dot. |
| `Stroke.circle(center, radius, speed, …)` | Makes a whole circle, with the same options. A radius that reads as 0, to the nearest nanometer, gives a dot. |
| `line_to(end)` | Adds a line. |
| `arc_to(end, degrees)` | Adds an arc that turns through less than 360°. Positive is counterclockwise. |
| `arc_around(center, degrees)` | Adds an arc of up to 360° around a point. |
| `change_speed(speed)` | Sets the speed of what follows, with no lift. |

To draw a whole circle, use `Stroke.circle`, or in the middle of a stroke, `arc_around(center, 360.0)`.
An `arc_to` can't, since ends that meet don't say how large the circle is. If its end is its own start,
once both are read to the nanometer, it's refused with `bad_angle` for more than 180° either way, and
otherwise draws nothing.

An `arc_around` that comes back to within a nanometer of its stroke's start, in both X and Y, ends on the
start's grid point. What follows is still worked out from its true end, so rounding doesn't add up.

## The machine
A `Machine` needs the first four of these fields, and the rest have defaults.

| Field | Default | What it says |
|-|-|-|
| `area` | | Where the tool may go, including the edges. |
| `grid` | | The step that each X and Y is rounded to. For 96 steps a millimeter, give `1.0 / 96.0`. |
| `max_speed` | | The fastest that it may draw or lift. |
| `lift` | | `:z_axis(ZAxis { up, down, speed })`, or `:servo(Servo { up, down, pause })` for a servo that `M3 S…` sets. For depths, give a Z axis `work: Work { surface, max_depth }`. |
| `supports_arcs` | `false` | Whether it has G2 and G3. If not, arcs become lines. |
| `max_arc_radius` | 10,000 | Larger arcs become lines too. |
| `arc_tolerance` | 0.01 | How far those lines may be from the arc, before they're rounded. |
| `home` | `area.min` | Where a program starts, changes tools and ends. |
| `tools` | Tool 1 | Each is a `Tool { number }`. For a bit, add `spindle: Spindle { rpm, spin_up }`, and to cut in passes, `step_down`. |
| `tool_change` | `:fixed` | `:fixed` for one tool, `:manual` to pause with M0, or `:automatic` for M6. A changer can't have a tool 0, since many take `T0` to mean "unload". |
| `joins_strokes` | `false` | Whether the tool stays down between strokes that touch. See "Joining strokes". |

Each point goes to the nearest grid point in the area. A point or a bulge that's up to half a grid step
outside is drawn inside, and one that's farther out is refused. Only X and Y are put on the grid.

A Z axis's `up` must be more than its `down`. If your Z grows toward the work, as on some plotters, give
it `points_down: true`, and then `up` must be less. Otherwise the machine is refused with `bad_lift`,
since every rapid move would go through the work. The setting changes nothing else, and a servo's two
settings may be either way round.

Before a bit is changed, `M5` is followed by a pause (`G4`) of its whole `spin_up`. For a change by hand,
a program for a Z axis pauses with `M0 (MSG, load tool 2 at the length that Z was zeroed for)`, and one
for a servo pauses with `M0 (MSG, load tool 2)`.

## Depths and passes
This scores a line on a label, and then cuts the label out of 3 mm acrylic, a millimeter at a time.

```stet
import local/gcode { Machine, Point, Rectangle, Spindle, Stroke, Tool, Work, ZAxis }

fn main() {
  acrylic = Work { surface: 0.0, max_depth: 3.0 }
  router = Machine {
    area: Rectangle.sized(297.0, 210.0),
    grid: 0.01,
    max_speed: 3000,
    lift: :z_axis(ZAxis { up: 5.0, down: -0.2, speed: 300, work: acrylic }),
    supports_arcs: true,
    tools: [Tool { number: 1, spindle: Spindle { rpm: 12_000, spin_up: 3s }, step_down: 1.0 }],
  }

  var score = Stroke(Point(40.0, 50.0), speed: 600, depth: 0.3)
  score.line_to(Point(60.0, 50.0))
  outline = Stroke.circle(Point(50.0, 50.0), radius: 20.0, speed: 600, depth: 3.0)

  Console.print(gcode.write(router, [score, outline]).text.trim_end())
}
```
```gcode
G17 G21 G40 G91.1 G90 G94
G1 Z5 F300
M3 S12000
G4 P3
G0 X40 Y50
G1 Z-0.3
X60 F600
Z5 F300
G0 X70
G1 Z-1
G3 X30 I-20 J0 F600
X70 I20 J0
G1 Z-2 F300
G3 X30 I-20 J0 F600
X70 I20 J0
G1 Z-3 F300
G3 X30 I-20 J0 F600
X70 I20 J0
G1 Z5 F300
G0 X0 Y0
M5
M2
```

All of these are optional. Their lengths are read to the nanometer, and aren't put on the grid.

| Field | What it says |
|-|-|
| `surface`, of a Z axis's `work` | The Z of the material's top. It's between `up` and `down`, or at `down`. Depth is counted from it, away from `up`. |
| `max_depth`, of that `work` | The deepest that anything may go. It's at least the depth of `down`. |
| `step_down`, of a tool | The most depth that it takes in one pass. It needs `work`. |
| `depth`, of a stroke | From 0 to `max_depth`. It needs `work`. With none, the stroke is as deep as `down`. |
| `extra_passes`, of a stroke | How many times its last pass is repeated. This works on any machine, a servo's too. |

A stroke is cut at one `step_down`, then two, and so on while that's short of its depth, and then at
just its depth. Its extra passes follow, and it may have 1,000 in all. It's finished before the next
stroke, which starts again from the surface. Every pass follows the same rounded path at the same
speeds, and the spindle keeps running.

A stroke that moves, and ends on the grid point where it began, is closed. It stays down between
passes, and goes straight to the next depth. Any other is raised to `up` and returns to its start, so
a dot is drilled in pecks.

## Joining strokes
The tool is raised between any two strokes, unless you give the machine `joins_strokes: true`. Then a
stroke is joined to the one just before it if it has the same tool, and starts on the grid point where
that one ended. The tool isn't raised to `up` between them, and carries on at the second stroke's own
speed. That goes for a servo and a Z axis, for circles and dots, and for any number of strokes in a
row. Three lines that go end to end, the second of them faster, are drawn like this.

```gcode
G0 X10 Y10
S90
G4 P0.2
G1 X40 F600
Y30 F900
X10 F600
S30
G4 P0.2
```

- It's the rounded points that count. Strokes that are one grid step apart aren't joined, and nothing
  bridges the gap. No stroke is reordered or turned round, and the first is joined to nothing.
- They're still separate strokes. Each has its own passes, with the same lifts between those, and its
  own `index` in a `StrokeError`.
- Each still has its own depth, and starts again from the surface. At a joint, Z goes straight up or
  down to the depth of the second stroke's first pass, if it isn't there already.
- A joined dot is still pecked: only the lift before its first pass is left out.
- The same jobs are refused, for the same reasons, and the extent, travel and depth are the same.

## The result
`gcode.write(machine, strokes)` returns a `Program`:
- `text` is the G-code.
- `extent` is the rectangle around all that's drawn, including bulges. It's none with no strokes.
- `travel` has `drawing`, `rapid` and `total()`, in millimeters across the work, from home and back.
  It counts every pass, and leaves out moves in Z.
- `depth` is the greatest that the program reaches. It's none with no `work`, or no strokes.

It fails with a `MachineError` if the description makes no sense. It fails with a `StrokeError`,
which has the `index` and the `problem` of the first stroke that can't be drawn, if one leaves the
area, asks for a speed, tool, angle, depth or number of passes that can't be had, or is a circle with a
negative radius. Nothing is clipped, slowed down or made shallower to fit.

A stroke from `Stroke.circle` keeps its radius in `circle_radius`, which is what's checked. If you
build one stroke from another's fields, carry that over too, as `Stroke { ..other, … }` does.

## What's proved, and what's only tested
It's proved, for every machine and every job, that the tool is raised before each rapid move, never
leaves the work area, and never cuts deeper than you said. Your strokes are drawn in order, with your
tools and at your speeds. Each start or end that you give goes to its nearest grid point, so rounding
doesn't add up. If a job is refused, the reason is true.

The shape of arcs is only tested. An arc is proved to stay in the area, but not to follow the curve that
you asked for. The length of each move is only tested too, and so is which reason you get when there are
several. Nothing is proved or tested of a real machine, which is why you need the checks in "Before you
run a program on a machine".

The rest of this page gives the details.

### What's proved
These are proved of `gcode.write`, for every machine, every list of strokes and every pass, within the
limits in "Where the proofs stop". "Raised" means all the way to `up`. The claims are in gcode.stet, and
the files named here define their terms.

**The program is safe on the machine that you described** (core/safety.stet).
- The tool is raised before and throughout every rapid move.
- No program is returned for a Z axis unless its `up` is more than its `down`, or less with
  `points_down` on.
- Every move across the work ends on a grid point in the work area, and no point of an arc is outside
  it. That covers the arc as it's written, with its rounded ends and center.
- Z moves at your Z speed, and never together with X or Y. It goes only to `up`, or to a depth from 0
  to `max_depth`. With no `work`, it goes only to `up` and `down`.
- A servo is set only to its `up` and `down`, and each setting is followed by its `pause`.
- A tool that spins is started while it's raised, and gets its whole `spin_up` before it comes down.
  It turns at its own rpm for as long as it's down. No spindle is started for any other tool.
- A tool is changed only while it's raised and at home. A machine with a Z axis stops its spindle
  first, and a bit that the program started then gets its whole `spin_up` to come to rest.
- On a Z axis, every pause for a change by hand tells the operator to load the tool at the length that
  Z was zeroed for.
- A changer is never asked for tool 0, and no program is returned if it lists one.
- With an automatic changer, Z never moves until the loaded tool's length is applied, at the start or
  after a change.
- After any change, no axis moves until millimeters, absolute positions and the other modes of the
  first line are set again.
- The program reaches its last line, M2, at home, with the tool raised and no spindle left on by it.
- No word repeats a setting that's known to be in force. Every other rule here is proved of the program
  with those words already left out.

**It draws your strokes, and nothing else** (core/drawing.stet and core/cut.stet).
- The strokes are cut in order, each in just the passes that are described above, at their depths.
- In each pass, the stroke's tool begins at its start, and stays at one depth to its end. Every pass
  has the same moves as the first, at the same speeds.
- A closed stroke stays down between passes, and any other is raised.
- The tool is never raised between two strokes that are joined, though Z may go up or down to the
  second one's first pass. It's raised between any other two. With `joins_strokes` off, none are joined.
- Each segment is drawn in its turn, at just the speed that you gave it. A `line_to` is one line, or
  none if it rounds to nothing.
- A stroke's start, and the end of each `line_to` and `arc_to`, is the grid point in the area that's
  nearest to the point you gave, however many segments came before. If such a point is more than half
  a step outside, no program is returned.
- An `arc_around` ends on the grid point of its stroke's start, if the end that's worked out for it is
  within a nanometer of that start in both X and Y. Working out that end is only tested.
- No program is returned if a stroke from `Stroke.circle` has a radius that's negative to the nearest
  nanometer, whatever has been added to it.
- No program is returned if an `arc_to` of more than 180°, either way, ends at its own start, to the
  nanometer. After an `arc_around`, that's proved of the start that's worked out for it.
- No program is returned if a stroke has a depth that's not allowed or a negative `extra_passes`, or
  needs more than 1,000 passes.

**It never cuts too much** (core/depths.stet, which derives these from the claims above).
- No pass goes more than its tool's `step_down` below that stroke's pass before it, or below the
  surface if it's the first.
- A stroke's last pass cuts its whole path at just its depth, and no pass goes deeper.
- A joined stroke is cut in the same passes, at the same depths, as if the tool had been raised before
  it. So those two rules hold for it too.
- Z never goes beyond `max_depth`.

**A refusal is true** (core/setup.stet, core/drawing.stet and core/cut.stet).
- You get a `MachineError` if and only if the machine has a fault that one of its cases names.
- The stroke that a `StrokeError` names really has that problem. So a job of lines and dots in the
  area, with the machine's tools, speeds and depths, and an allowed number of passes, is never refused.

**The result describes that same program** (core/spelling.stet and core/measures.stet).
- The text spells its instructions, and each length and pause in it reads back exactly.
- The extent, in nanometers, holds all that's drawn, including bulges. For lines and dots, it's the
  smallest rectangle that does.
- The travel adds up the length of each of its moves across the work, once.
- The depth, in nanometers, is the greatest that the tool goes to.

Nothing overflows or reads out of range.

### Where the proofs stop
- **They stop at the shape of arcs and circles.** Those are proved to be safe, and to be drawn or
  refused as the trigonometry in core/arc.stet says. That trigonometry is only tested, so it isn't
  proved that they follow the curve you asked for. Nor is it proved that the end which is worked out for
  an `arc_around` is right, and that can decide whether a stroke is closed or joined.
- **They stop at floats.** The rules are about your lengths once they're read as whole nanometers. That
  reading is proved to be right to about a nanometer, and the grid's step to 14 digits. A grid point is
  a multiple of that step, to the nearest nanometer. The length of each move, and turning the extent and
  depth back into millimeters, are only tested.
- **They stop at the controller.** `State.after` in core/modal.stet says what each instruction is taken
  to do, and core/spelling.stet says how it's written. What M2 does isn't covered. The proofs also assume
  all that's listed in "Before you run a program on a machine".
- **They stop at calls that don't return.** A job can run out of memory. It isn't proved that every arc
  in the area can be split into a finite number of lines. That's checked for each arc, and panics if it
  fails.

### What's only tested
Tests check each of these, and no proof does.
- Arcs, and the lines that replace them, follow your curve, and an `arc_around` ends where it should.
  Rounding adds to the tolerance: the tests allow one more grid step, or three beside an edge.
- A G2 or G3 has the same radius at both ends, to two nanometers.
- No rapid move or tool change is made without need, the spindle isn't stopped and started again between
  passes, and no pause follows the last `M5`.
- A job has the same refusal, extent, travel and depth with `joins_strokes` on as with it off. Either
  way, its refusal is proved to be true, and its measures to be those of its program.
- An arc is refused just when its angle isn't allowed, or it goes more than half a step outside.
- A machine with arcs gets lines only for the arcs that NOTES.md lists.
- An arc's extent is hardly larger than the arc, and each move's length is right.
- A length is read to the nearest nanometer, and a circle whose radius reads as 0 is a dot.
- You get the `MachineError` for the first fault, or the `StrokeError` for the first stroke that can't be
  drawn and the first of its problems, and each failure is worded as it should be.

The tests run random jobs on a strict controller that shares no code with the package, and compare
their passes and joints with plain models. test/large.stet writes a million segments, a million
strokes, a million joined ones, a thousand passes and a loop of a million arcs.
