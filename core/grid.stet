// Rounds to the places that a machine can reach. Rounding looks only at the place that's wanted,
// and never at an earlier move, so its errors can't add up.

import ./length { Bounds, Length, Point, Position }

pub type Step = Length where it >= 1

// The multiples of `step` from `low` to `high`. The two ends needn't be multiples themselves.
pub data Axis { low: Length, high: Length, step: Step } where low.round_up(step) <= high

// Returns none if there's no multiple between the ends.
pub fn Axis.between(low: Length, high: Length, step: Step) -> Axis? {
  if low.round_up(step) <= high { Axis { low, high, step } } else { none }
}

pub spec fn Axis.can_reach(self, place: Int) -> Bool {
  @low <= place <= @high and place.floor_mod(@step) == 0
}

pub spec fn Axis.is_nearest(self, place: Int, wanted: Int) -> Bool {
  @can_reach(place) and every other: Length {
    if @can_reach(other) { (place - wanted).abs() <= (other - wanted).abs() }
  }
}

spec fn Axis.is_too_far(self, wanted: Int) -> Bool {
  2 * (@low - wanted) > @step or 2 * (wanted - @high) > @step
}

// Returns the nearest place that can be reached, or none if `wanted` is more than half a step past
// an end. That half step forgives the float error in a point that was meant to be on the edge.
pub fn Axis.snap(self, wanted: Length) -> Length? {
  claim (result is none) == @is_too_far(wanted)
  claim if result is some(place) { @is_nearest(place, wanted) }

  half_step = @step / 2
  if wanted < @low - half_step or wanted > @high + half_step { return none }
  nearest = (wanted + half_step).round_down(@step)
  nearest.clamp(@low.round_up(@step), @high.round_down(@step))
}

pub data Grid { x: Axis, y: Axis }

pub fn Grid.area(self) -> Bounds {
  claim result.left == @x.low and result.right == @x.high
  claim result.bottom == @y.low and result.top == @y.high

  Bounds { left: @x.low, bottom: @y.low, right: @x.high, top: @y.high }
}

pub spec fn Grid.can_reach(self, position: Position) -> Bool {
  @x.can_reach(position.x) and @y.can_reach(position.y)
}

// Returns the grid point for a caller's point, or none if that's outside the area or isn't a
// number.
pub fn Grid.place(self, point: Point) -> Position? {
  claim if result is some(position) {
    Position.from_point(point) is some(wanted)
      and @x.is_nearest(position.x, wanted.x)
      and @y.is_nearest(position.y, wanted.y)
  }

  claim if Position.from_point(point) is some(wanted) and @area().has(wanted) { result is not none }
  claim if Position.from_point(point) is some(wanted) {
    (result is none) == (@x.is_too_far(wanted.x) or @y.is_too_far(wanted.y))
  }

  wanted = try Position.from_point(point)
  Position { x: try @x.snap(wanted.x), y: try @y.snap(wanted.y) }
}
