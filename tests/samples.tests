// Machines and strokes that several files of tests use.

import gcode { Machine, Point, Rectangle, Spindle, Stroke, Tool, ZAxis }
import ./controller { run }

pub const plotter = Machine {
  area: Rectangle.sized(100.0, 100.0),
  grid: 0.01,
  max_speed: 3000,
  lift: :z_axis(ZAxis { up: 5.0, down: -0.2, speed: 300 }),
}

pub const engraver = Machine {
  area: Rectangle.sized(297.0, 210.0),
  grid: 0.01,
  max_speed: 3000,
  lift: :z_axis(ZAxis { up: 5.0, down: -1.0, speed: 600 }),
  supports_arcs: true,
  tools: [Tool { number: 1, spindle: Spindle { rpm: 12_000, spin_up: 3s } }],
}

pub const knife_lift = ZAxis { up: 5.0, down: 0.0, speed: 300 }

pub const knife = Machine {
  area: Rectangle.sized(297.0, 210.0),
  grid: 0.01,
  max_speed: 3000,
  lift: :z_axis(knife_lift),
  supports_arcs: true,
}

pub fn dot(x: F64, y: F64, tool: Int = 1, depth: F64? = none, extra_passes: Int = 0) -> Stroke {
  Stroke(Point(x, y), 600, tool, depth, extra_passes)
}

pub fn line(x1: F64, y1: F64, x2: F64, y2: F64) -> Stroke {
  var stroke = dot(x1, y1)
  stroke.line_to(Point(x2, y2))
  stroke
}

pub const slit = line(10.0, 10.0, 40.0, 10.0)

// The whole program on one line, once the controller has run it.
pub fn listing(machine: Machine, strokes: [Stroke]) -> Text {
  program = gcode.write(machine, strokes)
  _ = run(machine, program.text)
  program.text.lines().join(" / ")
}
