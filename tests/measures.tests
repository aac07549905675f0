import gcode { Machine, Point, Rectangle, Stroke, Tool, Travel }
import ./samples { dot, line, plotter }

test "travel is from home and back, along the rounded path" {
  travel = gcode.write(plotter, [line(3.004, 4.0, 6.0, 7.996)]).travel
  expect travel == Travel { drawing: 5.0, rapid: 15.0 }
  expect travel.total() == 20.0
}

test "travel includes the trips home for tools" {
  machine = Machine {
    ..plotter,
    tools: [Tool { number: 1 }, Tool { number: 2 }],
    tool_change: :manual,
  }

  strokes = [dot(3.0, 4.0, tool: 1), dot(3.0, 4.0, tool: 2)]
  expect gcode.write(machine, strokes).travel == Travel { drawing: 0.0, rapid: 20.0 }
}

test "the extent has the lines and dots, but not home" {
  program = gcode.write(plotter, [line(30.0, 20.004, 10.0, 40.0), dot(50.0, 30.0)])
  expect program.extent == Rectangle { min: Point(10.0, 20.0), max: Point(50.0, 40.0) }
}

test "a program with no strokes has no extent and no travel" {
  program = gcode.write(plotter, [])
  expect program.extent is none and program.travel.total() == 0.0
}
