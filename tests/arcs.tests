import gcode { Machine, Point, Rectangle, Stroke, StrokeError, ZAxis }
import math { pi }
import ./controller { modes, run }
import ./pieces { distance, rotated }
import ./samples { dot, knife, line, listing, plotter, slit }

const with_arcs = Machine { ..plotter, supports_arcs: true }

fn arc(start: Point, end: Point, degrees: F64) -> Stroke {
  var stroke = Stroke(start, 600)
  stroke.arc_to(end, degrees)
  stroke
}

test "an arc is replaced by the fewest lines that are within the tolerance" {
  coarse = Machine { ..plotter, arc_tolerance: 1.0 }
  expect listing(coarse, [arc(Point(20.0, 0.0), Point(0.0, 0.0), 180.0)])
    .contains("Z-0.2 / X17.07 Y7.07 F600 / X10 Y10 / X2.93 Y7.07 / X0 Y0 / Z5")
}

test "however large an arc is, and however fine the tolerance, its lines keep to it" {
  (radius, tolerance) = each((1.0, 1e-5), (50.0, 1e-5), (50.0, 0.003), (1e4, 1e-4), (1e7, 0.1))
  machine = Machine {
    ..plotter,
    area: Rectangle.sized(2.0 * radius, radius),
    grid: max(1e-6, radius * 1e-8),  // The controller's floats couldn't check a finer one.
    arc_tolerance: tolerance,
  }

  center = Point(radius, 0.0)
  text = gcode.write(machine, [arc(Point(2.0 * radius, 0.0), Point(0.0, 0.0), 180.0)]).text
  lines = run(machine, text).marks[0].pieces
  expect F64(lines.size) == (pi / 2.0 / (1.0 - tolerance / radius).acos()).ceil()
  for piece in lines {
    expect distance(center, piece.end).is_near(radius, machine.grid)
    expect piece.distance_to(center) >= radius - tolerance - machine.grid
  }
}

test "an arc whose ends are inside is refused if its bulge isn't" {
  // With this tolerance the arc would be one line, which is inside.
  machine = Machine { ..each(plotter, with_arcs), arc_tolerance: each(0.01, 50.0) }
  stroke = each(
    arc(Point(40.0, 9.0), Point(60.0, 9.0), 180.0),
    arc(Point(40.0, 91.0), Point(60.0, 91.0), -180.0),
    arc(Point(9.0, 40.0), Point(9.0, 60.0), -180.0),
    arc(Point(91.0, 40.0), Point(91.0, 60.0), 180.0),
    arc(Point(50.0, 50.0), Point(51.0, 50.0), 359.999),
    Stroke.circle(Point(49.0, 50.0), 49.01, 600),
  )

  expect gcode.write(machine, [stroke]) fails StrokeError { problem: :outside_area(_), .. }
}

test "an arc is drawn though its center and the rest of its circle are outside" {
  expect gcode.write(plotter, [arc(Point(0.0, 0.0), Point(100.0, 0.0), -20.0)]) succeeds
}

test "a circle may touch every edge" {
  expect gcode.write(plotter, [Stroke.circle(Point(50.0, 50.0), 50.0, 600)]) succeeds
}

test "an arc can't turn more than once, or by what isn't a number" {
  degrees = each(360.001, -720.0, F64.infinity(), F64.nan())
  start = Point(50.0, 50.0)
  stroke = each(
    Stroke { start, speed: 600, segments: [:arc_around(Point(51.0, 50.0), degrees)] },
    arc(start, Point(51.0, 50.0), degrees),
    arc(start, start, 360.0),  // Its ends don't say how large it is.
  )

  expect gcode.write(plotter, [stroke]) fails StrokeError { problem: :bad_angle(_), .. }
}

fn slit_and_arc(end: Point, degrees: F64) -> Stroke {
  Stroke { ..slit, segments: slit.segments + [:arc_to(end, degrees)] }
}

test "an arc_to of more than half a turn can't end at its own start" {
  (x, degrees) = each((40.0, 359.999), (40.0, -180.001), (40.000_000_4, 270.0))
  expect gcode.write(knife, [slit, slit_and_arc(Point(x, 10.0), degrees)]) fails StrokeError(error)
    and error == StrokeError { index: 1, problem: :bad_angle(degrees) }
}

test "one of half a turn or less is a corner, and draws nothing" {
  corner = slit_and_arc(Point(40.0, 10.0), each(180.0, -180.0, 90.0, 0.0))
  expect listing(knife, [corner])
    == "{modes} / G1 Z5 F300 / G0 X10 Y10 / G1 Z0 / X40 F600 / Z5 F300 / G0 X0 Y0 / M2"
}

test "an arc_to whose ends differ is drawn, though they round to one grid point" {
  stroke = arc(Point(50.0, 50.0), Point(50.001, 50.0), 359.99)
  expect listing(knife, [stroke])
    == "{modes} / G1 Z5 F300 / G0 X50 Y50 / G1 Z0 / "
      + "G3 Y38.54 I0.00025 J-5.73 F600 / Y50 I-0.00025 J5.73 / G1 Z5 F300 / G0 X0 Y0 / M2"
}

test "a center that isn't a number is refused" {
  var stroke = dot(50.0, 50.0)
  stroke.arc_around(Point(each(F64.nan(), F64.infinity(), 1e308), 0.0), each(90.0, 360.0))
  expect gcode.write(plotter, [stroke]) fails StrokeError { problem: :outside_area(_), .. }
}

test "ten thousand arcs, each from the last one's end, close their circle" {
  var stroke = dot(90.0, 50.0)
  for _ in 0..10_000 { stroke.arc_around(Point(50.0, 50.0), 0.036) }
  expect listing(Machine { ..plotter, grid: 0.1, home: stroke.start }, [stroke])
    .ends_with(" / Y50 / Z5 F300 / M2")
}

test "a machine that has arcs gets G2 and G3, with each center" {
  var stroke = arc(Point(10.0, 10.0), Point(20.0, 20.0), -90.0)
  stroke.arc_around(Point(20.0, 25.0), 180.0)
  expect listing(with_arcs, [stroke]).contains(" / G2 X20 Y20 I10 J0 F600 / G3 Y30 I0 J5 / G1 Z5")
}

test "a circle is two halves, and its extent and travel include their bulges" {
  circle = Stroke.circle(Point(50.0, 50.0), 50.0, 600)
  expect listing(with_arcs, [circle]).contains(" / G3 X0 I-50 J0 F600 / X100 I50 J0 / G1 Z5")
  program = gcode.write(with_arcs, [circle])
  expect program.extent == Rectangle.sized(100.0, 100.0)
  expect program.travel.drawing.is_near(100.0 * pi, 1e-9)
}

test "a whole turn may come in the middle of a stroke" {
  var stroke = line(10.0, 50.0, 40.0, 50.0)
  stroke.arc_around(Point(40.0, 60.0), -360.0)
  stroke.line_to(Point(70.0, 50.0))
  expect listing(knife, [stroke])
    == "{modes} / G1 Z5 F300 / G0 X10 Y50 / G1 Z0 / X40 F600 / G2 Y70 I0 J10 / Y50 I0 J-10 / "
      + "G1 X70 / Z5 F300 / G0 X0 Y0 / M2"
  expect gcode.write(knife, [stroke]).extent
    == Rectangle { min: Point(10.0, 50.0), max: Point(70.0, 70.0) }
}

// Each of these is more than the tolerance from straight, and the first radius is almost the least.
test "an arc of any size is one G2 or G3 that turns the right way, or two if it's over half a turn" {
  (radius, size) = each(
    (0.0101, 180.0),
    (0.0101, 359.9),
    (1.0, 7.0),
    (40.0, 180.001),
    (40.0, 359.995),
    (9000.0, 0.06),
    (9000.0, 91.0),
  )

  degrees = size * each(1.0, -1.0)
  machine = Machine {
    ..with_arcs,
    area: Rectangle { min: Point(-20_000.0, -20_000.0), max: Point(20_000.0, 20_000.0) },
    grid: 1e-5,
    arc_tolerance: 0.001,
  }

  (start, center) = (Point(radius, 0.0), Point(0.0, 0.0))
  stroke = Stroke { start, speed: 600, segments: [:arc_around(center, degrees)] }
  program = gcode.write(machine, [stroke])
  pieces = run(machine, program.text).marks[0].pieces
  expect pieces.size == if size > 180.0 { 2 } else { 1 }

  // Each center is rounded to the nanometer, which changes a small arc's angle most.
  expect pieces.sum(piece => piece.angle).is_near(degrees.to_radians(), 4e-6 / radius)
  end = rotated(start, center, degrees.to_radians())
  expect distance(pieces[pieces.size - 1].end, end) <= machine.grid
  expect program.travel.drawing.is_near(radius * size.to_radians(), 1e-4)
}

test "a center is moved to suit the rounded ends" {
  expect listing(Machine { ..with_arcs, grid: 1.0 }, [
    arc(Point(10.4, 10.0), Point(14.6, 10.0), 180.0),
  ]).contains("G0 X10 Y10 / G1 Z-0.2 / G3 X15 I2.5 J0 F600")
}

test "an arc that rounding would push over the edge is drawn as lines" {
  // It has a radius of 2.1 and is 2.4 from the edge. Rounded, those would be 2.5 and 2.
  text =
    listing(Machine { ..with_arcs, grid: 1.0 }, [arc(Point(10.4, 2.4), Point(14.6, 2.4), 180.0)])
  expect not text.contains("G3") and text.contains("Y0") and not text.contains("Y-")
}

test "an arc whose ends round to one point doesn't become a full circle" {
  machine = Machine { ..with_arcs, grid: 1.0 }
  expect listing(machine, [arc(Point(9.9, 10.0), Point(10.1, 10.0), 170.0)])
    == "{modes} / G1 Z5 F300 / G0 X10 Y10 / G1 Z-0.2 / Z5 / G0 X0 Y0 / M2"
}

test "an arc that's nearly straight, too large or too small is drawn as lines" {
  start = Point(10.0, 50.0)
  (machine, stroke) = each(
    (with_arcs, arc(start, Point(11.0, 50.0), 1.0)),
    (Machine { ..with_arcs, max_arc_radius: 39.9 }, arc(start, Point(90.0, 50.0), 180.0)),
    (Machine { ..with_arcs, grid: 1e-4, arc_tolerance: 1e-4 }, Stroke.circle(start, 0.005, 600)),
  )

  expect listing(machine, [stroke])
    == listing(Machine { ..machine, supports_arcs: false }, [stroke])
}

test "the first program in README.md draws its letter" {
  machine = Machine { ..knife, lift: :z_axis(ZAxis { up: 5.0, down: 0.0, speed: 600 }) }
  var letter = Stroke(Point(10.0, 10.0), speed: 1200)
  letter.line_to(Point(10.0, 30.0))
  letter.arc_to(Point(10.0, 10.0), degrees: -180.0)
  expect listing(machine, [letter])
    == "{modes} / G1 Z5 F600 / G0 X10 Y10 / G1 Z0 / Y30 F1200 / G2 Y10 I0 J-10 / G1 Z5 F600 / "
      + "G0 X0 Y0 / M2"
  expect gcode.write(machine, [letter]).travel.total().round() == 80.0
}
