import gcode { Machine, Point, Rectangle, Servo, Spindle, Stroke, StrokeError, Tool, Work, ZAxis }
import ./controller { run }

const axis = ZAxis { up: 5.0, down: -0.2, speed: 300, work: Work { surface: 0.0, max_depth: 3.0 } }
const bit = Tool { number: 1, spindle: Spindle { rpm: 12_000, spin_up: 3s } }

const router = Machine {
  area: Rectangle.sized(297.0, 210.0),
  grid: 0.01,
  max_speed: 3000,
  lift: :z_axis(axis),
  supports_arcs: true,
  tools: [bit],
}

const cutter = Machine {
  ..router,
  lift: :servo(Servo { up: 30, down: 90, pause: 200ms }),
  tools: [Tool { number: 1 }],
}

const modes = "G17 G21 G40 G91.1 G90 G94"
const start = modes + " / G1 Z5 F300 / M3 S12000 / G4 P3"
const end = "G0 X0 Y0 / M5 / M2"

fn dot(depth: F64?, extra_passes: Int = 0) -> Stroke {
  Stroke(Point(10.0, 10.0), 600, 1, depth, extra_passes)
}

fn line(depth: F64?, extra_passes: Int = 0) -> Stroke {
  var stroke = dot(depth, extra_passes)
  stroke.line_to(Point(40.0, 10.0))
  stroke
}

// The whole program on one line, once the controller has run it.
fn listing(machine: Machine, strokes: [Stroke]) -> Text {
  program = gcode.write(machine, strokes)
  _ = run(machine, Point(0.0, 0.0), program.text)
  program.text.lines().join(" / ")
}

test "each stroke is cut at its own depth, which isn't put on the grid, or else at down" {
  strokes = [line(1.234_567), dot(none), Stroke.circle(Point(50.0, 50.0), 2.0, 600, depth: 0.0)]
  expect listing(router, strokes)
    == "{start} / G0 X10 Y10 / G1 Z-1.234567 / X40 F600 / Z5 F300 / G0 X10 / G1 Z-0.2 / Z5 / "
      + "G0 X52 Y50 / G1 Z0 / G3 X48 I-2 J0 F600 / X52 I2 J0 / G1 Z5 F300 / {end}"
}

test "the result's depth is the greatest that's reached" {
  expect gcode.write(router, [dot(1.0), dot(2.5), dot(none)]).depth == 2.5
  expect gcode.write(router, [dot(0.1), dot(none)]).depth == 0.2
  expect gcode.write(router, [dot(0.0)]).depth == 0.0
}

test "the result has no depth without a stroke, or without work" {
  expect gcode.write(router, []).depth is none
  lift = each(cutter.lift, :z_axis(ZAxis { ..axis, work: none }))
  expect gcode.write(Machine { ..cutter, lift }, [dot(none)]).depth is none
}

test "a depth is read to the nanometer before it's checked" {
  expect listing(router, [dot(-0.000_000_4)]) == listing(router, [dot(0.0)])
  expect listing(router, [dot(3.000_000_4)]) == listing(router, [dot(3.0)])
}

test "a depth that's negative, too great or no number is refused, and not made to fit" {
  depth = each(3.000_001, -0.1, -0.000_001, 1e12, F64.nan(), F64.infinity(), -F64.infinity())
  expect gcode.write(router, [dot(3.0), dot(depth)]) fails StrokeError {
    index: 1,
    problem: :bad_depth(held),
  } and held.bits() == depth.bits()
}

test "a machine with no work takes no depth, not even 0" {
  lift = each(cutter.lift, :z_axis(ZAxis { ..axis, work: none }))
  expect gcode.write(Machine { ..cutter, lift }, [line(0.0)]) fails StrokeError {
    index: 0,
    problem: :bad_depth(held),
  } and held == 0.0
}

test "a craft cutter lifts, and goes back, to go over a line twice" {
  expect listing(cutter, [line(none, extra_passes: 1)])
    == "{modes} / M3 S30 / G4 P0.2 / G0 X10 Y10 / S90 / G4 P0.2 / G1 X40 F600 / S30 / G4 P0.2 / "
      + "G0 X10 / S90 / G4 P0.2 / G1 X40 / S30 / G4 P0.2 / G0 X0 Y0 / M2"
  expect gcode.write(cutter, [line(none, extra_passes: 1)]).depth is none
}

test "a stroke that comes back to its start goes straight on, from its first speed" {
  var stroke = line(none, extra_passes: 1)
  stroke.change_speed(900)
  stroke.line_to(stroke.start)
  expect listing(cutter, [stroke])
    .contains("S90 / G4 P0.2 / G1 X40 F600 / X10 F900 / X40 F600 / X10 F900 / S30 / ")
}

test "a stroke whose moves all round to nothing is lifted between passes, like a dot" {
  var speck = dot(1.0, extra_passes: 1)
  speck.segments.push(each(:line_to(Point(10.004, 10.0)), :arc_around(Point(10.001, 10.0), 360.0)))
  expect listing(router, [line(1.0), speck])
    .ends_with("Z5 F300 / G0 X10 / G1 Z-1 / Z5 / Z-1 / Z5 / {end}")
}

test "a negative number of extra passes is refused" {
  count = each(-1, Int.min_value())
  expect gcode.write(router, [dot(3.0), dot(3.0, count)]) fails StrokeError {
    index: 1,
    problem: :negative_extra_passes(held),
  } and held == count
}

test "a stroke may take 1,000 passes, and is refused for any more" {
  expect listing(cutter, [dot(none, extra_passes: 999)]).count("S90") == 1000
  count = each(1000, Int.max_value())
  expect gcode.write(cutter, [dot(none), dot(none, count)]) fails StrokeError {
    index: 1,
    problem: :too_many_passes(held),
  } and held == i128(count) + 1
}
