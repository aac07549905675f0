// Plain geometry for the tests. It goes by centers and radii, and shares no code with the package.

import gcode { Point, Rectangle }
import math { tau }

// A line if it has no center, and otherwise an arc that turns through `angle` radians.
pub data Piece { start: Point, end: Point, speed: Int, center: Point? = none, angle: F64 = 0.0 }

pub fn distance(a: Point, b: Point) -> F64 { (a.x - b.x).hypot(a.y - b.y) }

// It's negative for a point that's inside.
pub fn distance_outside(area: Rectangle, point: Point) -> F64 {
  max(
    max(area.min.x - point.x, point.x - area.max.x),
    max(area.min.y - point.y, point.y - area.max.y),
  )
}

pub fn bearing(from: Point, to: Point) -> F64 { (to.y - from.y).atan2(to.x - from.x) }

pub fn rotated(point: Point, center: Point, angle: F64) -> Point {
  radius = distance(center, point)
  direction = bearing(center, point) + angle
  Point(center.x + radius * direction.cos(), center.y + radius * direction.sin())
}

pub fn Piece.length(self) -> F64 {
  center = @center else return distance(@start, @end)
  distance(center, @start) * @angle.abs()
}

fn Piece.point_at(self, t: F64) -> Point {
  if @center is some(center) { return rotated(@start, center, t * @angle) }
  Point(@start.x + t * (@end.x - @start.x), @start.y + t * (@end.y - @start.y))
}

fn Piece.passes(self, center: Point, direction: F64) -> Bool {
  ((direction - bearing(center, @start)) * @angle.sign()).floor_mod(tau) <= @angle.abs()
}

// Points along it, which include its farthest in each of the four directions.
pub fn Piece.samples(self) -> List<Point> {
  center = @center else return [@start, @point_at(0.5), @end]
  var points = List.filled_by(17, i => @point_at(F64(i) / 16.0))
  for quarter in 0..4 {
    direction = F64(quarter) * tau / 4.0
    if @passes(center, direction) {
      points.push(rotated(@start, center, direction - bearing(center, @start)))
    }
  }

  points
}

pub fn Piece.distance_to(self, point: Point) -> F64 {
  to_ends = min(distance(point, @start), distance(point, @end))
  if @center is some(center) {
    if not @passes(center, bearing(center, point)) { return to_ends }
    return (distance(center, point) - distance(center, @start)).abs()
  }

  along = (point.x - @start.x) * (@end.x - @start.x) + (point.y - @start.y) * (@end.y - @start.y)
  squared = @length() * @length()
  if 0.0 < along < squared { distance(point, @point_at(along / squared)) } else { to_ends }
}
