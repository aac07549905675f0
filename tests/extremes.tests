import gcode { Machine, Point, Rectangle, Segment, Stroke }
import ./controller { run }
import ./samples { body, line, plotter }

// The floats here are of every size, and include infinities and NaN.
test "any segments at all are either refused or drawn safely" (
  segments: List<Segment>,
  supports_arcs: Bool,
) {
  area = Rectangle { min: Point(-100.0, -100.0), max: Point(100.0, 100.0) }
  machine = Machine { ..plotter, area, home: Point(0.0, 0.0), supports_arcs }
  var stroke = Stroke(Point(1.0, 2.0), 1000)
  for segment in segments {
    stroke.segments.push(segment)
    program = gcode.write(machine, [stroke]) catch _ {
      _ = stroke.segments.pop()
      continue
    }

    expect run(machine, Point(0.0, 0.0), program.text).marks.size == 1
  }
}

test "the largest area can be drawn to its edges on the finest grid" {
  machine = Machine {
    ..plotter,
    area: Rectangle { min: Point(-1e9, -1e9), max: Point(1e9, 1e9) },
    grid: 1e-6,
    supports_arcs: true,
    max_arc_radius: F64.infinity(),
  }

  expect body(machine, [line(1e9, 1e9, -1e9, 999_999_999.999_999)])
    .contains("X-1000000000 Y999999999.999999 F1000")
  expect body(machine, [Stroke.circle(Point(0.0, 0.0), 1e9, 1000)])
    .contains("G3 X-1000000000 I-1000000000 J0 F1000; X1000000000 I1000000000 J0")
}
