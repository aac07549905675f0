// Which refusal is given, when there's more than one reason for it.

import gcode { Machine, MachineError, Point, Stroke, StrokeError, Tool, Work, ZAxis }
import ./samples { knife, knife_lift, refusal }

test "a stroke's problems are named in order, as each is mended" {
  center = Point(400.0, 50.0)
  var stroke = Stroke.circle(center, -1.0, speed: 0, tool: 9, depth: 9.0, extra_passes: -1)
  expect refusal(knife, [stroke]) == StrokeError { index: 0, problem: :negative_radius(-1.0) }
  stroke = Stroke.circle(center, 1.0, speed: 0, tool: 9, depth: 9.0, extra_passes: -1)
  expect refusal(knife, [stroke]) == StrokeError { index: 0, problem: :bad_speed(0) }
  stroke.speed = 600
  expect refusal(knife, [stroke]) == StrokeError { index: 0, problem: :unknown_tool(9) }
  stroke.tool = 1
  expect refusal(knife, [stroke]) == StrokeError { index: 0, problem: :bad_depth(9.0) }
  stroke.depth = none
  expect refusal(knife, [stroke]) == StrokeError { index: 0, problem: :negative_extra_passes(-1) }
  stroke.extra_passes = 1000
  expect refusal(knife, [stroke]) == StrokeError { index: 0, problem: :too_many_passes(1001) }
  stroke.extra_passes = 0
  expect refusal(knife, [stroke])
    == StrokeError { index: 0, problem: :outside_area(Point(401.0, 50.0)) }
}

test "a machine's faults are named in order, as each is mended" {
  work = Work { surface: 9.0, max_depth: 1.0 }
  var machine = Machine {
    ..knife,
    lift: :z_axis(ZAxis { ..knife_lift, up: -1.0, down: 5.0, work }),
    tools: [Tool { number: -1 }, Tool { number: 0 }],
    tool_change: :automatic,
  }

  expect gcode.write(machine, []) fails MachineError.bad_lift
  machine.lift = :z_axis(ZAxis { ..knife_lift, work })
  expect gcode.write(machine, []) fails MachineError.bad_work
  machine.lift = knife.lift
  expect gcode.write(machine, []) fails MachineError.bad_tool(-1)
  machine.tools.reverse()
  expect gcode.write(machine, []) fails MachineError.bad_tool(0)
}
