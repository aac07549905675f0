// Follows the tool, and keeps the measures that a caller is given: how far it travels, what it
// covers and how deep it goes. The length of a line and of an arc are worked out here too.

import math { tau }
import ./bulge { GridArc }
import ./length { Bounds, Length, Position, nanometers_per_mm }

// Distances across the work, in millimeters. Raising and lowering the tool aren't counted.
pub data Travel { drawing: F64 = 0.0, rapid: F64 = 0.0 }

pub fn Travel.total(self) -> F64 { @drawing + @rapid }

pub type Odometer {
  pub readonly position: Position,
  pub readonly extent: Bounds? = none,
  pub readonly depth: Length? = none,  // The greatest so far.
  pub readonly travel: Travel = Travel {},
}

pub fn Odometer.new(position: Position) -> Odometer { Odometer { position } }

pub fn Odometer.add_rapid(edit self, end: Position) {
  if end == @position { return }
  @travel.rapid += distance_mm(@position, end)
  @position = end
}

// Records that the tool has gone down into the work where it is.
pub fn Odometer.add_descent(edit self, depth: Length) {
  @depth = max(@depth else depth, depth)
  @cover(Bounds.around(@position))
}

pub fn Odometer.add_line(edit self, end: Position) {
  if end == @position { return }
  @travel.drawing += distance_mm(@position, end)
  @position = end
  @cover(Bounds.around(end))
}

pub fn Odometer.add_arc(edit self, arc: GridArc) {
  @travel.drawing += arc_length_mm(arc)
  @position = arc.end
  @cover(arc.bounds())
}

fn Odometer.cover(edit self, bounds: Bounds) {
  @extent = if @extent is some(extent) { extent.union(bounds) } else { bounds }
}

pub fn distance_mm(a: Position, b: Position) -> F64 {
  F64(b.x - a.x).hypot(F64(b.y - a.y)) / F64(nanometers_per_mm)
}

pub fn arc_length_mm(arc: GridArc) -> F64 {
  (radius_x, radius_y) = (-F64(arc.to_center.x), -F64(arc.to_center.y))
  (chord_x, chord_y) = (F64(arc.end.x - arc.start.x), F64(arc.end.y - arc.start.y))
  cross = radius_x * chord_y - radius_y * chord_x
  dot = radius_x * (radius_x + chord_x) + radius_y * (radius_y + chord_y)
  angle = (if arc.is_clockwise { -cross } else { cross }).atan2(dot).floor_mod(tau)
  angle * radius_x.hypot(radius_y) / F64(nanometers_per_mm)
}
