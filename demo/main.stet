// Prints the G-code for a two-pen coaster: a rounded border in one pen, and a flower in the other.
// The program goes to standard output, and its extent and travel to standard error.

import gcode { Machine, Point, Rectangle, Servo, Stroke, Tool }
import math { tau }

const black = 1
const red = 2

const plotter = Machine {
  area: Rectangle.sized(297.0, 210.0),
  grid: 0.0125,  // 80 steps to the millimeter.
  max_speed: 6000,
  lift: :servo(Servo { up: 30, down: 90 }),
  supports_arcs: true,
  tools: [Tool { number: black }, Tool { number: red }],
  tool_change: :manual,
}

// A square with rounded corners, from 10 to 110 on each axis.
fn border() -> Stroke {
  var stroke = Stroke(Point(20.0, 10.0), 3000, black)
  stroke.line_to(Point(100.0, 10.0))
  stroke.arc_to(Point(110.0, 20.0), 90.0)
  stroke.line_to(Point(110.0, 100.0))
  stroke.arc_to(Point(100.0, 110.0), 90.0)
  stroke.line_to(Point(20.0, 110.0))
  stroke.arc_to(Point(10.0, 100.0), 90.0)
  stroke.line_to(Point(10.0, 20.0))
  stroke.arc_to(Point(20.0, 10.0), 90.0)
  stroke
}

fn petal(center: Point, angle: F64) -> Stroke {
  var stroke = Stroke(center, 1500, red)
  stroke.arc_to(Point(center.x + 40.0 * angle.cos(), center.y + 40.0 * angle.sin()), 100.0)
  stroke.arc_to(center, 100.0)
  stroke
}

fn main() {
  center = Point(60.0, 60.0)
  var strokes: List<Stroke> = [border(), Stroke.circle(center, 44.0, 3000, black)]
  for i in 0..12 { strokes.push(petal(center, tau * F64(i) / 12.0)) }

  program = gcode.write(plotter, strokes)
  for line in program.text.lines() { Console.print(line) }
  if program.extent is some(extent) {
    Log.line("covers X {extent.min.x} to {extent.max.x}, and Y {extent.min.y} to {extent.max.y}")
  }

  Log.line("travels {program.travel.total().round()} mm")
}
