// How a caller describes what to draw. Nothing is checked until a machine is known.

import ./length { Point }

// What's drawn between lowering the tool and raising it. With no segments, it's a dot.
pub data Stroke { start: Point, speed: Int, tool: Int = 1, segments: List<Segment> = [] }

// Each segment starts where the last one ended.
pub type Segment = line_to(Point) | change_speed(Int)

// The speed is in millimeters a minute, and the tool is the number of one of the machine's.
pub fn Stroke.new(start: Point, speed: Int, tool: Int = 1) -> Stroke {
  Stroke { start, speed, tool }
}

pub fn Stroke.line_to(edit self, end: Point) { @segments.push(:line_to(end)) }

// Sets the speed of the segments that follow, without lifting the tool.
pub fn Stroke.change_speed(edit self, speed: Int) { @segments.push(:change_speed(speed)) }

pub type Problem = outside_area(Point) | bad_speed(Int) | unknown_tool(Int)

Problem is Shown {
  fn text(self) -> Text {
    match self {
      :outside_area(point) => "({point.x}, {point.y}) isn't in the work area"
      :bad_speed(speed) => "the speed {speed} isn't from 1 to the machine's max_speed"
      :unknown_tool(number) => "the machine has no tool {number}"
    }
  }
}

// Says which stroke can't be drawn, counting from 0, and why.
pub data StrokeError { index: Int, problem: Problem }

StrokeError is Shown {
  fn text(self) -> Text { "stroke {@index}: {@problem}" }
}
