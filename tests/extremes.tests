import gcode { Machine, Point, Rectangle, Segment, Stroke }
import random
import ./controller { run }
import ./samples { dot, line, listing, plotter }

// The floats here are of every size, and include infinities and NaN.
test "any segments at all are either refused or drawn safely" (
  segments: List<Segment>,
  supports_arcs: Bool,
) {
  area = Rectangle { min: Point(-100.0, -100.0), max: Point(100.0, 100.0) }
  machine = Machine { ..plotter, area, home: Point(0.0, 0.0), supports_arcs }
  var stroke = dot(1.0, 2.0)
  for segment in segments {
    stroke.segments.push(segment)
    program = gcode.write(machine, [stroke]) catch _ {
      _ = stroke.segments.pop()
      continue
    }

    expect run(machine, program.text).marks.size == 1
  }
}

test "the largest area can be drawn to its edges on the finest grid" {
  machine = Machine {
    ..plotter,
    area: Rectangle { min: Point(-1e9, -1e9), max: Point(1e9, 1e9) },
    grid: 1e-6,
    supports_arcs: true,
    max_arc_radius: F64.infinity(),
  }

  expect listing(machine, [line(1e9, 1e9, -1e9, 999_999_999.999_999)])
    .contains("X-1000000000 Y999999999.999999 F600")
  expect listing(machine, [Stroke.circle(Point(0.0, 0.0), 1e9, 600)])
    .contains("G3 X-1000000000 I-1000000000 J0 F600 / X1000000000 I1000000000 J0")
}

// The machine takes `steps` steps to go `pitch` millimeters, as in one turn of a screw or a pulley.
test "on any grid, a place that the machine can reach is drawn just there, however far out" (
  seed: u32,
) {
  var rng = random.new(seed)
  (pitch, steps) = (1 + rng.below(100), 1 + rng.below(51_200))
  edge = F64(pitch * (1 + rng.below(each(10, 1_000_000))))
  machine = Machine {
    ..plotter,
    area: Rectangle { min: Point(-edge, -edge), max: Point(edge, edge) },
    grid: F64(pitch) / F64(steps),
  }

  expect gcode.write(machine, [line(-edge, -edge, edge, edge)]).extent == machine.area
}
