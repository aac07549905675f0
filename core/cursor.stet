// How far along a stroke's path the tool has got. It has a method for each kind of segment.

import ./arc { arcs_around, arcs_between }
import ./length { Point }
import ./waypoint { Leg, Waypoint, legs_along }

pub data Cursor { stroke_start: Point, waypoint: Waypoint, speed: Int }

pub fn Cursor.new(start: Point, speed: Int) -> Cursor {
  Cursor { stroke_start: start, waypoint: Waypoint(start), speed }
}

pub fn Cursor.line_to(edit self, end: Point) { @waypoint = Waypoint(end) }

// These two return the legs that the cursor has gone along.
pub fn Cursor.arc_to(edit self, end: Point, degrees: F64) -> List<Leg> {
  from = replace(edit @waypoint, Waypoint(end))
  legs_along(arcs_between(from.true_point, end, degrees), from, @waypoint)
}

pub fn Cursor.arc_around(edit self, center: Point, degrees: F64) -> List<Leg> {
  arcs = arcs_around(@waypoint.true_point, center, degrees)
  from = replace(edit @waypoint, Waypoint.after_arc_around(arcs[arcs.size - 1].end, @stroke_start))
  legs_along(arcs, from, @waypoint)
}

pub fn Cursor.change_speed(edit self, speed: Int) { @speed = speed }
