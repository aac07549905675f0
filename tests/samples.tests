// Machines, strokes and ways to write them, which several files of tests use.

import gcode { Machine, Point, Rectangle, Servo, Spindle, Stroke, StrokeError, Tool, Work, ZAxis }
import ./controller { modes, run }

// It's the only one of these machines that has no arcs.
pub const plotter = Machine {
  area: Rectangle.sized(100.0, 100.0),
  grid: 0.01,
  max_speed: 3000,
  lift: :z_axis(ZAxis { up: 5.0, down: -0.2, speed: 300 }),
}

pub const knife_lift = ZAxis { up: 5.0, down: 0.0, speed: 300 }

pub const knife = Machine {
  area: Rectangle.sized(297.0, 210.0),
  grid: 0.01,
  max_speed: 3000,
  lift: :z_axis(knife_lift),
  supports_arcs: true,
}

pub const servo_cutter = Machine { ..knife, lift: :servo(Servo { up: 30, down: 90, pause: 200ms }) }

pub const bit = Tool { number: 1, spindle: Spindle { rpm: 12_000, spin_up: 3s } }

pub const engraver = Machine {
  ..knife,
  lift: :z_axis(ZAxis { up: 5.0, down: -1.0, speed: 600 }),
  tools: [bit],
}

pub const router_lift = ZAxis {
  up: 5.0,
  down: -0.2,
  speed: 300,
  work: Work { surface: 0.0, max_depth: 3.0 },
}

pub const router = Machine { ..knife, lift: :z_axis(router_lift), tools: [bit] }

// The router, with a bit that takes only so much at a time.
pub fn stepping(step_down: F64) -> Machine {
  Machine { ..router, tools: [Tool { ..bit, step_down }] }
}

// How a listing begins and ends on those machines.
pub const servo_start = modes + " / M3 S30 / G4 P0.2"
pub const router_start = modes + " / G1 Z5 F300 / M3 S12000 / G4 P3"
pub const plain_end = "G0 X0 Y0 / M2"
pub const router_end = "G0 X0 Y0 / M5 / M2"

pub fn dot(x: F64, y: F64, tool: Int = 1, depth: F64? = none, extra_passes: Int = 0) -> Stroke {
  Stroke(Point(x, y), 600, tool, depth, extra_passes)
}

pub fn line(x1: F64, y1: F64, x2: F64, y2: F64) -> Stroke {
  var stroke = dot(x1, y1)
  stroke.line_to(Point(x2, y2))
  stroke
}

pub const slit = line(10.0, 10.0, 40.0, 10.0)

// The whole program on one line, once the controller has run it.
pub fn listing(machine: Machine, strokes: [Stroke]) -> Text {
  program = gcode.write(machine, strokes)
  _ = run(machine, program.text)
  program.text.lines().join(" / ")
}

// It's none if the job is written.
pub fn refusal(machine: Machine, strokes: [Stroke]) -> StrokeError? {
  _ = gcode.write(machine, strokes) catch StrokeError(error) { return error }
  none
}
