// Turns strokes into a toolpath, and refuses those that the machine can't draw.

import ./length { Point, Position }
import ./setup { Setup }
import ./stroke { Problem, Stroke, StrokeError }
import ./toolpath { Toolpath }

pub fn plan(setup: Setup, strokes: [Stroke]) -> Toolpath fails StrokeError {
  var toolpath = Toolpath(setup)
  for index, stroke in strokes {
    draw_stroke(edit toolpath, stroke) catch problem { fail StrokeError { index, problem } }
  }

  toolpath.finish()
  toolpath
}

fn draw_stroke(edit toolpath: Toolpath, stroke: Stroke) fails Problem {
  var speed = checked_speed(toolpath.setup, stroke.speed)
  tool = toolpath.setup.tools.get(stroke.tool) else fail :unknown_tool(stroke.tool)
  toolpath.use_tool(tool)
  toolpath.travel_to(place(toolpath.setup, stroke.start))
  toolpath.lower()
  for segment in stroke.segments {
    match segment {
      :line_to(end) => toolpath.line_to(place(toolpath.setup, end), speed)
      :change_speed(wanted) => speed = checked_speed(toolpath.setup, wanted)
    }
  }
}

fn place(setup: Setup, point: Point) -> Position fails Problem {
  setup.grid.place(point) else fail :outside_area(point)
}

fn checked_speed(setup: Setup, speed: Int) -> Int fails Problem {
  if not 1 <= speed <= setup.max_speed { fail :bad_speed(speed) }
  speed
}
