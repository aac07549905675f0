// The geometry of a caller's arc, in millimeters.

import math { pi }
import ./bulge { GridArc }
import ./length { Point, Position, to_mm }

// Controllers refuse an arc of almost no radius, or mistake it for a full circle.
const min_radius = 0.01

// An arc is held as its ends and the angle that it turns through, and not by its center. Any two
// ends and any angle agree with each other, and a nearly straight arc loses no precision.
// The angle is in radians, counterclockwise, and is at most half a turn either way.
pub data Arc { start: Point, end: Point, angle: F64 }

// These two take up to a full turn, and return one arc, or two halves if it's over half a turn.
pub fn arcs_between(start: Point, end: Point, degrees: F64) -> List<Arc> {
  whole = Arc { start, end, angle: degrees.to_radians() }
  if degrees.abs() <= 180.0 { [whole] } else { halves(whole, whole.point_at(0.5)) }
}

pub fn arcs_around(start: Point, center: Point, degrees: F64) -> List<Arc> {
  angle = degrees.to_radians()
  whole = Arc { start, end: end_around(start, center, degrees), angle }
  if degrees.abs() <= 180.0 { [whole] } else { halves(whole, turned(start, center, angle / 2.0)) }
}

pub fn end_around(start: Point, center: Point, degrees: F64) -> Point {
  if degrees.abs() == 360.0 { start } else { turned(start, center, degrees.to_radians()) }
}

fn halves(whole: Arc, middle: Point) -> List<Arc> {
  angle = whole.angle / 2.0
  [Arc { start: whole.start, end: middle, angle }, Arc { start: middle, end: whole.end, angle }]
}

fn turned(point: Point, center: Point, angle: F64) -> Point {
  chord_scale = 2.0 * (angle / 2.0).sin()
  step_from(point, point.x - center.x, point.y - center.y, chord_scale, (pi + angle) / 2.0)
}

// Adds the vector (x, y) to a point, after scaling and turning it.
fn step_from(point: Point, x: F64, y: F64, scale: F64, angle: F64) -> Point {
  cos = scale * angle.cos()
  sin = scale * angle.sin()
  Point(point.x + (x * cos - y * sin), point.y + (x * sin + y * cos))
}

// Returns the point that's some fraction of the way along.
pub fn Arc.point_at(self, fraction: F64) -> Point {
  half = @angle / 2.0

  // Below this angle a sine equals its angle, and dividing two of them could give 0 / 0.
  scale = if half.abs() < 1e-9 { fraction } else { (fraction * half).sin() / half.sin() }
  step_from(@start, @end.x - @start.x, @end.y - @start.y, scale, (fraction - 1.0) * half)
}

// Returns the points between the ends where the arc is farthest left, right, down or up.
pub fn Arc.extremes(self) -> List<Point> {
  heading = (@end.y - @start.y).atan2(@end.x - @start.x)  // That's the heading at the middle.
  var points = List<Point>()
  for quarter in -3..=3 {
    turn = F64(quarter) * pi / 2.0 - heading
    if turn.abs() < @angle.abs() / 2.0 { points.push(@point_at(0.5 + turn / @angle)) }
  }

  points
}

fn Arc.chord(self) -> F64 { (@end.x - @start.x).hypot(@end.y - @start.y) }

// Returns the fewest equal lines that stay within `tolerance` of the arc. It's none if the ends
// aren't finite.
pub fn Arc.line_count(self, tolerance: F64) -> Size? {
  claim if result is some(count) { count >= 1 }

  angle = @angle.abs()
  if @chord() / 2.0 * (angle / 4.0).tan() <= tolerance { return 1 }

  // A chord across the angle a is at most 2r sin²(a / 4) from its arc.
  diameter = @chord() / (angle / 2.0).sin()
  widest_angle = 4.0 * (tolerance / diameter).sqrt().asin()
  (angle / widest_angle).ceil().to_int(1, Size.largest())
}

// Returns the arc that turns through the same angle between the rounded ends, or none if its radius
// is too small or too large. The caller's own center won't do, since the rounded ends are at
// different distances from it, and a controller stops with an error at that.
pub fn Arc.fitted(self, start: Position, end: Position, max_radius: F64) -> GridArc? {
  claim if result is some(arc) { arc.is_clockwise == (@angle < 0.0) }

  x = to_mm(end.x - start.x)
  y = to_mm(end.y - start.y)
  lean = 0.5 / (@angle / 2.0).tan()
  to_center = Point(x / 2.0 - lean * y, y / 2.0 + lean * x)
  if not min_radius <= to_center.x.hypot(to_center.y) <= max_radius { return none }
  GridArc { start, end, to_center: try Position.from_point(to_center), is_clockwise: @angle < 0.0 }
}
