import gcode { Machine, Point, Servo, Stroke, StrokeError }
import ./controller { modes }
import ./samples { dot, line, listing, plotter }

test "the tool is raised first, between strokes, and at the end" {
  program = gcode.write(plotter, [line(10.0, 10.0, 20.0, 10.0), line(20.0, 30.0, 0.0, 100.0)])
  expect program.text == """
    G17 G21 G40 G91.1 G90 G94
    G1 Z5 F300
    G0 X10 Y10
    G1 Z-0.2
    X20 F600
    Z5 F300
    G0 Y30
    G1 Z-0.2
    X0 Y100 F600
    Z5 F300
    G0 Y0
    M2

    """
}

test "a servo is given time to move, and is turned on just once" {
  machine = Machine { ..plotter, lift: :servo(Servo { up: 0, down: 90, pause: 150ms }) }
  expect listing(machine, [line(1.0, 1.0, 2.0, 1.0)])
    == "{modes} / M3 S0 / G4 P0.15 / G0 X1 Y1 / S90 / G4 P0.15 / G1 X2 F600 / S0 / G4 P0.15 / "
      + "G0 X0 Y0 / M2"
}

test "a lift that needs no time gets no pause" {
  machine = Machine { ..plotter, lift: :servo(Servo { up: 0, down: 90, pause: 0s }) }
  expect listing(machine, [line(1.0, 1.0, 2.0, 1.0)])
    == "{modes} / M3 S0 / G0 X1 Y1 / S90 / G1 X2 F600 / S0 / G0 X0 Y0 / M2"
}

test "with no strokes, the machine just goes home" {
  expect listing(Machine { ..plotter, home: Point(3.0, 4.0) }, [])
    == "{modes} / G1 Z5 F300 / G0 X3 Y4 / M2"
}

test "a stroke that's shorter than the grid is a dot" {
  speck = each(dot(1.0, 1.0), line(1.0, 1.0, 1.004, 0.996))
  expect listing(plotter, [speck])
    == "{modes} / G1 Z5 F300 / G0 X1 Y1 / G1 Z-0.2 / Z5 / G0 X0 Y0 / M2"
}

test "the tool is lifted even between strokes that meet" {
  expect listing(plotter, [line(0.0, 0.0, 1.0, 0.0), line(1.0, 0.0, 0.0, 0.0)])
    == "{modes} / G1 Z5 F300 / G0 X0 Y0 / G1 Z-0.2 / X1 F600 / Z5 F300 / Z-0.2 / X0 F600 / "
      + "Z5 F300 / M2"
}

test "the speed can change within a stroke" {
  var stroke = line(0.0, 0.0, 1.0, 0.0)
  stroke.change_speed(50)
  stroke.line_to(Point(1.001, 0.0))  // This rounds away, so the next move has to carry the speed.
  stroke.line_to(Point(2.0, 0.0))
  expect listing(plotter, [stroke]).contains(" / X1 F600 / X2 F50 / ")
}

test "a fast machine is given all of its speed" {
  stroke = Stroke { ..line(0.0, 0.0, 1.0, 0.0), speed: 250_000 }
  expect listing(Machine { ..plotter, max_speed: 250_000 }, [stroke]).contains(" / X1 F250000 / ")
}

test "steps that are smaller than the grid still add up to the whole way" {
  var stroke = dot(0.0, 0.0)
  for i in 1..=10_000 { stroke.line_to(Point(F64(i) * 0.004, 0.0)) }
  expect listing(plotter, [stroke]).ends_with(" / X39.99 / X40 / Z5 F300 / G0 X0 / M2")
}

test "a grid of 96 steps to the millimeter has a point at each millimeter, and at the edge" {
  expect listing(Machine { ..plotter, grid: 1.0 / 96.0 }, [line(10.0, 0.01, 100.0, 50.0)])
    .contains("G0 X10 Y0.010417 / G1 Z-0.2 / X100 Y50 F600")
}

test "a point outside the area is refused, with its stroke" {
  x = each(-0.006, 100.006, 1e300, F64.infinity())
  outside = each(line(x, 1.0, 1.0, 1.0), line(1.0, 1.0, x, 1.0))
  expect gcode.write(plotter, [line(0.0, 0.0, 1.0, 1.0), outside]) fails StrokeError {
    index: 1,
    problem: :outside_area(_),
  }
}

test "a refusal names the first bad stroke, wherever that is" {
  bad = each(0..100)
  strokes = List.filled_by(100, i => line(1.0, 1.0, if i < bad { 2.0 } else { 200.0 }, 1.0))
  expect gcode.write(plotter, strokes) fails StrokeError(e) and e.index == bad
}

test "a point that isn't a number is refused" {
  expect gcode.write(plotter, [line(1.0, 1.0, 1.0, F64.nan())]) fails StrokeError {
    index: 0,
    problem: :outside_area(_),
  }
}

test "float error at the edge is forgiven" {
  expect listing(plotter, [line(-1e-13, 50.0, 100.004, 50.0)])
    .contains("G0 X0 Y50 / G1 Z-0.2 / X100 F")
}

test "a speed that the machine doesn't have is refused" {
  speed = each(-1, 0, 3001)
  var changed = line(0.0, 0.0, 1.0, 0.0)
  changed.change_speed(speed)
  expect gcode.write(plotter, [each(Stroke(Point(0.0, 0.0), speed), changed)]) fails StrokeError {
    index: 0,
    problem: :bad_speed(_),
  }

  expect gcode.write(plotter, [Stroke(Point(0.0, 0.0), each(1, 3000))]) succeeds
}

test "a failure says what to mend" {
  expect "{StrokeError { index: 2, problem: :outside_area(Point(120.5, 3.0)) }}"
    == "stroke 2: (120.5, 3) isn't in the work area"
}

test "the edge forgives half a step, to the nanometer" {
  expect gcode.write(plotter, [line(1.0, 1.0, 1.0, 100.005_000_4)]) succeeds
  expect gcode.write(plotter, [line(1.0, 1.0, 1.0, 100.005_000_9)]) fails StrokeError { .. }
}
