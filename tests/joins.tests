import gcode { Machine, Point, Rectangle, Stroke, StrokeError, Tool, Work, ZAxis }
import ./controller { modes }
import ./samples {
  dot, knife, line, listing, plain_end, router_end, router_start, servo_cutter, servo_start,
  stepping,
}

const joining = Machine { ..servo_cutter, joins_strokes: true }

const down = "S90 / G4 P0.2"
const up = "S30 / G4 P0.2"

// Three sides of a rectangle, each of which starts where the last one ended.
const bottom = line(10.0, 10.0, 40.0, 10.0)
const side = line(40.0, 10.0, 40.0, 30.0)
const top = line(40.0, 30.0, 10.0, 30.0)

test "strokes that touch are drawn with no lift, each at its own speed" {
  expect listing(joining, [bottom, Stroke { ..side, speed: 900 }, top])
    == "{servo_start} / G0 X10 Y10 / {down} / G1 X40 F600 / Y30 F900 / X10 F600 / {up} / "
      + "{plain_end}"
}

test "strokes aren't joined unless the setting is turned on" {
  machine = each(servo_cutter, Machine { ..joining, joins_strokes: false })
  expect listing(machine, [bottom, Stroke { ..side, speed: 900 }, top])
    == "{servo_start} / G0 X10 Y10 / {down} / G1 X40 F600 / {up} / {down} / Y30 F900 / {up} / "
      + "{down} / X10 F600 / {up} / {plain_end}"
}

test "the extent and the travel are the same either way" {
  program = gcode.write(each(joining, servo_cutter), [bottom, Stroke { ..side, speed: 900 }, top])
  expect program.extent == Rectangle { min: Point(10.0, 10.0), max: Point(40.0, 30.0) }
  expect program.travel.drawing == 80.0 and program.travel.rapid.round_to(3) == 45.765
}

test "it's the rounded points that count, and a gap of one step isn't bridged" {
  strokes = [
    line(10.0, 10.0, 39.996, 10.0),
    line(40.004, 10.0, 70.0, 10.0),
    line(70.005, 10.0, 90.0, 10.0),
  ]

  expect listing(joining, strokes)
    == "{servo_start} / G0 X10 Y10 / {down} / G1 X40 F600 / X70 / {up} / G0 X70.01 / {down} / "
      + "G1 X90 / {up} / {plain_end}"
}

test "a Z axis stays down too, into a circle and out of it" {
  machine = Machine { ..knife, joins_strokes: true }
  circle = Stroke.circle(Point(50.0, 50.0), 2.0, 600)
  expect listing(machine, [line(10.0, 50.0, 52.0, 50.0), circle, line(52.0, 50.0, 60.0, 50.0)])
    == "{modes} / G1 Z5 F300 / G0 X10 Y50 / G1 Z0 / X52 F600 / G3 X48 I-2 J0 / X52 I2 J0 / "
      + "G1 X60 / Z5 F300 / {plain_end}"
}

test "a dot is joined, a first stroke at home isn't, and no stroke is turned round" {
  strokes = [line(0.0, 0.0, 40.0, 10.0), dot(40.0, 10.0), line(70.0, 10.0, 40.0, 10.0)]
  expect listing(joining, strokes)
    == "{servo_start} / G0 X0 Y0 / {down} / G1 X40 Y10 F600 / {up} / G0 X70 / {down} / G1 X40 / "
      + "{up} / {plain_end}"
}

const two_pens = Machine {
  ..joining,
  tools: [Tool { number: 1 }, Tool { number: 2 }],
  tool_change: :manual,
}

test "strokes with different tools aren't joined" {
  expect listing(two_pens, [bottom, Stroke { ..side, tool: 2 }])
    == "{servo_start} / G0 X0 Y0 / M0 (MSG, load tool 1) / {servo_start} / G0 X10 Y10 / {down} / "
      + "G1 X40 F600 / {up} / G0 X0 Y0 / M0 (MSG, load tool 2) / {servo_start} / G0 X40 Y10 / "
      + "{down} / G1 Y30 F600 / {up} / {plain_end}"
}

test "nor are they if they meet at home, where the tool is changed" {
  strokes = [line(10.0, 10.0, 0.0, 0.0), Stroke { ..line(0.0, 0.0, 5.0, 0.0), tool: 2 }]
  expect listing(two_pens, strokes)
    == listing(Machine { ..two_pens, joins_strokes: false }, strokes)
}

test "an extra pass repeats only its own stroke" {
  strokes = [bottom, Stroke { ..side, extra_passes: 1 }, top]
  expect listing(joining, strokes)
    == "{servo_start} / G0 X10 Y10 / {down} / G1 X40 F600 / Y30 / {up} / G0 Y10 / {down} / "
      + "G1 Y30 / X10 / {up} / {plain_end}"
  expect gcode.write(joining, strokes).travel.drawing == 100.0
}

test "a joined dot is still lifted between its own passes" {
  expect listing(joining, [bottom, dot(40.0, 10.0, extra_passes: 1), side])
    == "{servo_start} / G0 X10 Y10 / {down} / G1 X40 F600 / {up} / {down} / Y30 / {up} / "
      + "{plain_end}"
}

test "a refusal counts the strokes as they were given" {
  expect gcode.write(joining, [bottom, side, line(40.0, 30.0, 40.0, 211.0)]) fails StrokeError {
    index: 2,
    problem: :outside_area(_),
  }
}

const joining_router = Machine { ..stepping(1.0), joins_strokes: true }

test "at a joint, the tool goes straight down or up to the next stroke's depth" {
  strokes = [Stroke { ..bottom, depth: 0.5 }, Stroke { ..side, depth: 1.0 }, top]
  expect listing(joining_router, strokes)
    == "{router_start} / G0 X10 Y10 / G1 Z-0.5 / X40 F600 / Z-1 F300 / Y30 F600 / Z-0.2 F300 / "
      + "X10 F600 / Z5 F300 / {router_end}"
}

test "a joined stroke starts again from the surface, even if the last one was as deep" {
  expect listing(joining_router, [Stroke { ..bottom, depth: 2.0 }, Stroke { ..side, depth: 2.0 }])
    == "{router_start} / G0 X10 Y10 / G1 Z-1 / X40 F600 / Z5 F300 / G0 X10 / G1 Z-2 / X40 F600 / "
      + "Z-1 F300 / Y30 F600 / Z5 F300 / G0 Y10 / G1 Z-2 / Y30 F600 / Z5 F300 / {router_end}"
}

test "Z doesn't move at a joint if it's already at the depth of the first pass" {
  expect listing(joining_router, [Stroke { ..bottom, depth: 1.0 }, Stroke { ..side, depth: 2.0 }])
    == "{router_start} / G0 X10 Y10 / G1 Z-1 / X40 F600 / Y30 / Z5 F300 / G0 Y10 / G1 Z-2 / "
      + "Y30 F600 / Z5 F300 / {router_end}"
}

test "strokes are joined on a Z axis that points down" {
  work = Work { surface: 5.0, max_depth: 3.0 }
  lift = ZAxis { up: 0.0, down: 5.2, speed: 300, work, points_down: true }
  machine = Machine { ..joining_router, lift: :z_axis(lift) }
  strokes = [Stroke { ..bottom, depth: 1.0 }, Stroke { ..side, depth: 2.0 }]
  expect listing(machine, strokes)
    == "{modes} / G1 Z0 F300 / M3 S12000 / G4 P3 / G0 X10 Y10 / G1 Z6 / X40 F600 / Y30 / Z0 F300 / "
      + "G0 Y10 / G1 Z7 / Y30 F600 / Z0 F300 / {router_end}"

  program = gcode.write(machine, strokes)
  expect program.travel.drawing == 70.0 and program.depth == 2.0
}

test "a joined dot is still drilled in pecks" {
  strokes = [Stroke { ..bottom, depth: 1.0 }, dot(40.0, 10.0, depth: 2.5), side]
  expect listing(joining_router, strokes)
    == "{router_start} / G0 X10 Y10 / G1 Z-1 / X40 F600 / Z5 F300 / Z-2 / Z5 / Z-2.5 / Z-0.2 / "
      + "Y30 F600 / Z5 F300 / {router_end}"
}
