// How a caller describes what to draw. Nothing is checked until a machine is known.

import ./length { Point, from_mm }

// A path that the tool follows without a lift, once for each pass. With no segments, it's a dot.
pub data Stroke {
  start: Point,
  speed: Int,
  tool: Int = 1,
  depth: F64? = none,  // Below the work's surface. By default, it's that of the machine's `down`.
  extra_passes: Int = 0,  // How many times its last pass is repeated.
  segments: List<Segment> = [],
  circle_radius: F64? = none,  // What `Stroke.circle` was given, since the path has lost its sign.
}

// Each segment starts where the last one ended.
pub type Segment = line_to(Point) | arc_to(Point, F64) | arc_around(Point, F64) | change_speed(Int)

// The speed is in millimeters a minute, and the tool is the number of one of the machine's.
pub fn Stroke.new(
  start: Point,
  speed: Int,
  tool: Int = 1,
  depth: F64? = none,
  extra_passes: Int = 0,
) -> Stroke {
  claim identical(result, Stroke { start, speed, tool, depth, extra_passes, segments: [] })

  Stroke { start, speed, tool, depth, extra_passes }
}

// A circle that's drawn counterclockwise, from the point to the right of its center. If its radius
// is negative, `write` refuses it.
pub fn Stroke.circle(
  center: Point,
  radius: F64,
  speed: Int,
  tool: Int = 1,
  depth: F64? = none,
  extra_passes: Int = 0,
) -> Stroke {
  claim result.speed == speed and result.tool == tool and identical(result.circle_radius, radius)
  claim identical(result.depth, depth) and result.extra_passes == extra_passes
  claim identical(result.segments, [:arc_around(center, 360.0)])
  claim identical(
    result.start,
    if from_mm(radius) == 0 { center } else { Point { x: center.x + radius, y: center.y } },
  )

  // The two sides of a dot could otherwise round to different grid points.
  start = if from_mm(radius) == 0 { center } else { Point(center.x + radius, center.y) }
  Stroke {
    start,
    speed,
    tool,
    depth,
    extra_passes,
    segments: [:arc_around(center, 360.0)],
    circle_radius: radius,
  }
}

spec fn Stroke.adds(self, earlier: Stroke, segment: Segment) -> Bool {
  identical(self, Stroke { ..earlier, segments: @segments })
    and identical(@segments, earlier.segments + [segment])
}

pub fn Stroke.line_to(edit self, end: Point) {
  claim @adds(old self, :line_to(end))

  @segments.push(:line_to(end))
}

// Adds an arc that turns through less than 360 degrees on its way to `end`. A positive angle is
// counterclockwise, and 0 gives a line. One of more than 180 can't end at its own start, so for a
// whole circle, use `Stroke.circle` or `arc_around`.
pub fn Stroke.arc_to(edit self, end: Point, degrees: F64) {
  claim @adds(old self, :arc_to(end, degrees))

  @segments.push(:arc_to(end, degrees))
}

// Adds an arc of up to 360 degrees around `center`. A positive angle is counterclockwise.
pub fn Stroke.arc_around(edit self, center: Point, degrees: F64) {
  claim @adds(old self, :arc_around(center, degrees))

  @segments.push(:arc_around(center, degrees))
}

// Sets the speed of the segments that follow, without lifting the tool.
pub fn Stroke.change_speed(edit self, speed: Int) {
  claim @adds(old self, :change_speed(speed))

  @segments.push(:change_speed(speed))
}

pub const max_passes = 1000

pub type Problem =
  | outside_area(Point)
  | bad_angle(F64)
  | bad_speed(Int)
  | unknown_tool(Int)
  | negative_radius(F64)
  | bad_depth(F64)
  | negative_extra_passes(Int)
  | too_many_passes(i128)  // How many it needs in all, which may be more than an Int holds.

Problem is Shown {
  fn text(self) -> Text {
    match self {
      :outside_area(point) => "({point.x}, {point.y}) isn't in the work area"
      :bad_angle(degrees) => "this arc can't turn through {degrees} degrees"
      :bad_speed(speed) => "the speed {speed} isn't from 1 to the machine's max_speed"
      :unknown_tool(number) => "the machine has no tool {number}"
      :negative_radius(radius) => "a radius can't be negative, and this one is {radius}"
      :bad_depth(depth) => "the depth {depth} isn't from 0 to max_depth, or the machine has no work"
      :negative_extra_passes(count) => "extra_passes can't be negative, and this is {count}"
      :too_many_passes(count) => "it needs {count} passes, and the limit is {max_passes}"
    }
  }
}

// Says which stroke can't be drawn, counting from 0, and why.
pub data StrokeError { index: Int, problem: Problem }

StrokeError is Shown {
  fn text(self) -> Text { "stroke {@index}: {@problem}" }
}
