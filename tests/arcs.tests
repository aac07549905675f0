import gcode { Machine, Point, Stroke, StrokeError }
import ./samples { body, plotter }

fn arc(start: Point, end: Point, degrees: F64) -> Stroke {
  var stroke = Stroke(start, 1000)
  stroke.arc_to(end, degrees)
  stroke
}

test "an arc is replaced by the fewest lines that are within the tolerance" {
  coarse = Machine { ..plotter, arc_tolerance: 1.0 }
  expect body(coarse, [arc(Point(20.0, 0.0), Point(0.0, 0.0), 180.0)])
    .contains("Z-0.2; X17.07 Y7.07 F1000; X10 Y10; X2.93 Y7.07; X0 Y0; Z5")
}

test "an arc whose ends are inside is refused if its bulge isn't" {
  // With this tolerance the arc would be one line, which is inside.
  machine = Machine { ..plotter, arc_tolerance: each(0.01, 50.0) }
  stroke = each(
    arc(Point(40.0, 9.0), Point(60.0, 9.0), 180.0),
    arc(Point(40.0, 91.0), Point(60.0, 91.0), -180.0),
    arc(Point(9.0, 40.0), Point(9.0, 60.0), -180.0),
    arc(Point(91.0, 40.0), Point(91.0, 60.0), 180.0),
    arc(Point(50.0, 50.0), Point(51.0, 50.0), 359.999),
    Stroke.circle(Point(49.0, 50.0), 49.01, 1000),
  )

  expect gcode.write(machine, [stroke]) fails StrokeError { problem: :outside_area(_), .. }
}

test "an arc is drawn though its center and the rest of its circle are outside" {
  expect gcode.write(plotter, [arc(Point(0.0, 0.0), Point(100.0, 0.0), -20.0)]) succeeds
}

test "a circle may touch every edge" {
  expect gcode.write(plotter, [Stroke.circle(Point(50.0, 50.0), 50.0, 1000)]) succeeds
}

test "an arc can't turn more than once, or by what isn't a number" {
  degrees = each(360.001, -720.0, F64.infinity(), F64.nan())
  start = Point(50.0, 50.0)
  stroke = each(
    Stroke { start, speed: 1000, segments: [:arc_around(Point(51.0, 50.0), degrees)] },
    arc(start, Point(51.0, 50.0), degrees),
    arc(start, start, 360.0),  // Its ends don't say how large it is.
  )

  expect gcode.write(plotter, [stroke]) fails StrokeError { problem: :bad_angle(_), .. }
}

test "a center that isn't a number is refused" {
  var stroke = Stroke(Point(50.0, 50.0), 1000)
  stroke.arc_around(Point(each(F64.nan(), F64.infinity(), 1e308), 0.0), each(90.0, 360.0))
  expect gcode.write(plotter, [stroke]) fails StrokeError { problem: :outside_area(_), .. }
}

test "ten thousand arcs, each from the last one's end, close their circle" {
  var stroke = Stroke(Point(90.0, 50.0), 1000)
  for _ in 0..10_000 { stroke.arc_around(Point(50.0, 50.0), 0.036) }
  expect body(Machine { ..plotter, grid: 0.1, home: stroke.start }, [stroke])
    .ends_with("; Y50; Z5 F600")
}
