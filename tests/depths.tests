import gcode { Machine, MachineError, Point, Rectangle, Stroke, StrokeError, Work, ZAxis }
import ./controller { modes }
import ./samples {
  dot, listing, router, router_end, router_lift, router_start, servo_cutter, servo_start, slit,
  stepping,
}

test "each stroke is cut at its own depth, which isn't put on the grid, or else at down" {
  strokes = [
    Stroke { ..slit, depth: 1.234_567 },
    dot(10.0, 10.0),
    Stroke.circle(Point(50.0, 50.0), 2.0, 600, depth: 0.0),
  ]
  expect listing(router, strokes)
    == "{router_start} / G0 X10 Y10 / G1 Z-1.234567 / X40 F600 / Z5 F300 / G0 X10 / G1 Z-0.2 / "
      + "Z5 / G0 X52 Y50 / G1 Z0 / G3 X48 I-2 J0 F600 / X52 I2 J0 / G1 Z5 F300 / {router_end}"
}

test "the result's depth is the greatest that's reached" {
  strokes = [dot(10.0, 10.0, depth: 1.0), dot(10.0, 10.0, depth: 2.5), dot(10.0, 10.0)]
  expect gcode.write(router, strokes).depth == 2.5
  expect gcode.write(router, [dot(10.0, 10.0, depth: 0.1), dot(10.0, 10.0)]).depth == 0.2
  expect gcode.write(router, [dot(10.0, 10.0, depth: 0.0)]).depth == 0.0
}

test "the result has no depth without a stroke, or without work" {
  expect gcode.write(router, []).depth is none
  lift = each(servo_cutter.lift, :z_axis(ZAxis { ..router_lift, work: none }))
  expect gcode.write(Machine { ..servo_cutter, lift }, [dot(10.0, 10.0)]).depth is none
}

test "a depth is read to the nanometer before it's checked" {
  expect listing(router, [dot(10.0, 10.0, depth: -0.000_000_4)])
    == listing(router, [dot(10.0, 10.0, depth: 0.0)])
  expect listing(router, [dot(10.0, 10.0, depth: 3.000_000_4)])
    == listing(router, [dot(10.0, 10.0, depth: 3.0)])
}

test "a depth that's negative, too great or no number is refused, and not made to fit" {
  depth = each(3.000_001, -0.1, -0.000_001, 1e12, F64.nan(), F64.infinity(), -F64.infinity())
  strokes = [dot(10.0, 10.0, depth: 3.0), dot(10.0, 10.0, depth: depth)]
  expect gcode.write(stepping(1.0), strokes) fails StrokeError {
    index: 1,
    problem: :bad_depth(held),
  } and held.bits() == depth.bits()
}

test "a machine with no work takes no depth, not even 0" {
  lift = each(servo_cutter.lift, :z_axis(ZAxis { ..router_lift, work: none }))
  strokes = [Stroke { ..slit, depth: 0.0 }]
  expect gcode.write(Machine { ..servo_cutter, lift }, strokes) fails StrokeError {
    index: 0,
    problem: :bad_depth(held),
  } and held == 0.0
}

test "a craft cutter lifts, and goes back, to go over a line twice" {
  expect listing(servo_cutter, [Stroke { ..slit, extra_passes: 1 }])
    == "{servo_start} / G0 X10 Y10 / S90 / G4 P0.2 / G1 X40 F600 / S30 / G4 P0.2 / "
      + "G0 X10 / S90 / G4 P0.2 / G1 X40 / S30 / G4 P0.2 / G0 X0 Y0 / M2"
  expect gcode.write(servo_cutter, [Stroke { ..slit, extra_passes: 1 }]).depth is none
}

test "a stroke that comes back to its start goes straight on, from its first speed" {
  var stroke = Stroke { ..slit, extra_passes: 1 }
  stroke.change_speed(900)
  stroke.line_to(stroke.start)
  expect listing(servo_cutter, [stroke])
    .contains("S90 / G4 P0.2 / G1 X40 F600 / X10 F900 / X40 F600 / X10 F900 / S30 / ")
}

test "a stroke whose moves all round to nothing is lifted between passes, like a dot" {
  var speck = dot(10.0, 10.0, depth: 1.0, extra_passes: 1)
  speck.segments.push(each(:line_to(Point(10.004, 10.0)), :arc_around(Point(10.001, 10.0), 360.0)))
  expect listing(router, [Stroke { ..slit, depth: 1.0 }, speck])
    .ends_with("Z5 F300 / G0 X10 / G1 Z-1 / Z5 / Z-1 / Z5 / {router_end}")
}

test "a negative number of extra passes is refused" {
  count = each(-1, Int.min_value())
  strokes = [dot(10.0, 10.0, depth: 3.0), dot(10.0, 10.0, depth: 3.0, extra_passes: count)]
  expect gcode.write(stepping(1.0), strokes) fails StrokeError {
    index: 1,
    problem: :negative_extra_passes(held),
  } and held == count
}

test "a stroke may take 1,000 passes, and is refused for any more" {
  expect listing(servo_cutter, [dot(10.0, 10.0, extra_passes: 999)]).count("S90") == 1000
  count = each(1000, Int.max_value())
  strokes = [dot(10.0, 10.0), dot(10.0, 10.0, extra_passes: count)]
  expect gcode.write(servo_cutter, strokes) fails StrokeError {
    index: 1,
    problem: :too_many_passes(held),
  } and held == i128(count) + 1
}

test "an open stroke is raised, and goes back to its start, between steps down" {
  expect listing(stepping(1.0), [Stroke { ..slit, depth: 2.5 }])
    == "{router_start} / G0 X10 Y10 / G1 Z-1 / X40 F600 / Z5 F300 / G0 X10 / G1 Z-2 / X40 F600 / "
      + "Z5 F300 / G0 X10 / G1 Z-2.5 / X40 F600 / Z5 F300 / {router_end}"

  program = gcode.write(stepping(1.0), [Stroke { ..slit, depth: 2.5 }])
  expect program.travel.drawing == 90.0 and program.travel.rapid.round_to(3) == 115.373
  expect program.extent == Rectangle { min: Point(10.0, 10.0), max: Point(40.0, 10.0) }
  expect program.depth == 2.5
}

test "a circle stays down between steps, and goes straight on into its extra pass" {
  hole = Stroke.circle(Point(50.0, 50.0), 2.0, 600, depth: 2.0, extra_passes: 1)
  expect listing(stepping(1.0), [hole])
    == "{router_start} / G0 X52 Y50 / G1 Z-1 / G3 X48 I-2 J0 F600 / X52 I2 J0 / G1 Z-2 F300 / "
      + "G3 X48 I-2 J0 F600 / X52 I2 J0 / X48 I-2 J0 / X52 I2 J0 / G1 Z5 F300 / {router_end}"
  expect gcode.write(stepping(1.0), [hole]).travel.drawing.round_to(3) == 37.699
}

test "a dot is drilled in pecks, with none added by the error in a float" {
  expect listing(stepping(0.7), [dot(10.0, 10.0, depth: 2.1)])
    == "{router_start} / G0 X10 Y10 / G1 Z-0.7 / Z5 / Z-1.4 / Z5 / Z-2.1 / Z5 / {router_end}"
}

test "a stroke is closed if it ends on the grid point where it began" {
  var stroke = dot(10.0, 10.0, depth: 2.0)
  stroke.line_to(Point(20.0, 10.0))
  stroke.change_speed(900)
  stroke.line_to(Point(20.0, 20.0))
  stroke.line_to(Point(10.004, 10.0))
  expect listing(stepping(1.0), [stroke])
    == "{router_start} / G0 X10 Y10 / G1 Z-1 / X20 F600 / Y20 F900 / X10 Y10 / Z-2 F300 / "
      + "X20 F600 / Y20 F900 / X10 Y10 / Z5 F300 / {router_end}"
}

test "depth is counted away from up, and a stroke with none steps down to down" {
  work = Work { surface: 5.0, max_depth: 3.0 }
  inverted = ZAxis { ..router_lift, up: 0.0, down: 5.5, work, points_down: true }
  machine = Machine { ..stepping(0.3), lift: :z_axis(inverted) }
  strokes = [dot(10.0, 10.0), dot(20.0, 10.0, depth: 0.0)]
  expect listing(machine, strokes)
    == "{modes} / G1 Z0 F300 / M3 S12000 / G4 P3 / G0 X10 Y10 / G1 Z5.3 / Z0 / Z5.5 / Z0 / "
      + "G0 X20 / G1 Z5 / Z0 / {router_end}"
  expect gcode.write(machine, strokes).depth == 0.5
}

test "a stroke starts again from the surface, even where the last one was cut" {
  hole = Stroke.circle(Point(50.0, 50.0), 2.0, 600, depth: 2.0)
  expect listing(stepping(1.0), [hole, hole]).contains("X52 I2 J0 / G1 Z5 F300 / Z-1 / G3 X48")
}

test "steps down and extra passes count toward one limit" {
  expect listing(stepping(0.003), [dot(10.0, 10.0, depth: 3.0)]).count("Z-") == 1000
  (step_down, stroke, needed) = each(
    (0.003, dot(10.0, 10.0, depth: 3.0, extra_passes: 1), 1001),
    (0.002_999, dot(10.0, 10.0, depth: 3.0), 1001),
    (0.000_001, dot(10.0, 10.0), 200_000),
    (1.0, dot(10.0, 10.0, depth: 3.0, extra_passes: Int.max_value()), i128(Int.max_value()) + 3),
  )

  strokes = [dot(10.0, 10.0, depth: 0.0), stroke]
  expect gcode.write(stepping(step_down), strokes) fails StrokeError {
    index: 1,
    problem: :too_many_passes(held),
  } and held == needed
}

fn router_with_work(surface: F64, max_depth: F64) -> Machine {
  Machine {
    ..stepping(1.0),
    lift: :z_axis(ZAxis { ..router_lift, work: Work { surface, max_depth } }),
  }
}

test "work or a step_down that makes no sense is refused, even with no strokes" {
  (machine, error) = each(
    (router_with_work(5.0, 3.0), MachineError.bad_work),
    (router_with_work(-0.3, 3.0), MachineError.bad_work),
    (router_with_work(0.0, 0.1), MachineError.bad_work),
    (router_with_work(0.0, F64.infinity()), MachineError.bad_work),
    (stepping(0.000_000_4), MachineError.bad_step_down(1)),
    (
      Machine { ..stepping(1.0), lift: :z_axis(ZAxis { ..router_lift, work: none }) },
      MachineError.bad_step_down(1),
    ),
  )

  expect gcode.write(machine, []) fails MachineError(held) and held == error
}

test "the surface may be at down, with no depth allowed below it" {
  expect listing(router_with_work(-0.2, 0.0), [dot(10.0, 10.0)])
    == "{router_start} / G0 X10 Y10 / G1 Z-0.2 / Z5 / {router_end}"
}

test "the label in README.md is scored, and then cut out" {
  var score = Stroke(Point(40.0, 50.0), speed: 600, depth: 0.3)
  score.line_to(Point(60.0, 50.0))
  outline = Stroke.circle(Point(50.0, 50.0), radius: 20.0, speed: 600, depth: 3.0)
  lap = "G3 X30 I-20 J0 F600 / X70 I20 J0"
  expect listing(stepping(1.0), [score, outline])
    == "{router_start} / G0 X40 Y50 / G1 Z-0.3 / X60 F600 / Z5 F300 / G0 X70 / G1 Z-1 / {lap} / "
      + "G1 Z-2 F300 / {lap} / G1 Z-3 F300 / {lap} / G1 Z5 F300 / {router_end}"
}
