// Rounds to the places that a machine can reach. Rounding looks only at the place that's wanted,
// and never at an earlier move, so its errors can't add up.

import ./length { Bounds, Length, Point, Position, from_mm, longest, to_mm }

// A step such as 1/96 mm isn't a whole number of nanometers, and an error in it would grow with
// each step from the origin. So it's held in tiny parts of one, and only its multiples are rounded.
const parts_per_nanometer: i128 = 1_000_000_000_000_000_000

// The extra parts are negative if the step is a little under its nearest nanometer.
pub data Step { nanometers: Length, extra_parts: Int }
  where nanometers * parts_per_nanometer + extra_parts >= parts_per_nanometer / 10

fn Step.parts(self) -> i128 {
  claim result == @nanometers * 1_000_000_000_000_000_000 + @extra_parts

  @nanometers * parts_per_nanometer + @extra_parts
}

// Returns none unless it's a Length of at least a nanometer.
pub fn Step.from_mm(mm: F64) -> Step? {
  claim (result is not none) == (from_mm(mm) is some(nanometers) and nanometers >= 1)

  // It's the caller's own step, to 14 digits.
  claim if result is some(step) {
    (F64(step.nanometers) * 1e18 + F64(step.extra_parts) - mm * 1e24).abs() <= mm * 1e10
  }

  nanometers = try from_mm(mm)
  if nanometers < 1 { return none }

  // This is exactly 0 for a step such as 0.01, though a float only comes close to that.
  extra = (mm - to_mm(nanometers)) * 1e24
  prove 1e-7 <= mm <= 1.1e9
  prove extra.abs() <= 2e18
  prove if nanometers <= 3 { extra.abs() <= 0.6e18 }
  extra_parts = extra.to_int() else never
  prove (F64(extra_parts) - extra).abs() <= 1000.0
  prove (F64(nanometers) * 1e18 + extra - mm * 1e24).abs() <= mm * 2e9
  Step { nanometers, extra_parts }
}

// Says that some multiple of the step is `place`, to the nearest nanometer.
pub spec fn Step.reaches(self, place: Int) -> Bool {
  opaque
  any count: Int { @rounds_to(count, place) }
}

pub spec fn Step.lands_in(self, low: Int, high: Int) -> Bool {
  any place in low..=high { @reaches(place) }
}

spec fn Step.rounds_to(self, count: Int, place: Int) -> Bool {
  error = count * @parts() - place * parts_per_nanometer
  -parts_per_nanometer <= 2 * error < parts_per_nanometer
}

// Returns where so many steps from the origin end, to the nearest nanometer.
fn Step.times(self, count: Int) -> i128 {
  proved require (count * @parts()).abs() <= 3 * longest * parts_per_nanometer
  claim @rounds_to(count, result)
  claim @reaches(result)

  (count * @parts() + parts_per_nanometer / 2).floor_div(parts_per_nanometer)
}

// Returns the last place on the grid that isn't past `place`, and the next one.
fn Step.around(self, place: Length) -> (i128, i128) {
  claim result.0 <= place < result.1 and @reaches(result.0) and @reaches(result.1)
  claim every other: Int {
    if result.0 < other < result.1 { not @reaches(other) }
  }

  count = Int((place * parts_per_nanometer + parts_per_nanometer / 2 - 1).floor_div(@parts()))
  (below, above) = (@times(count), @times(count + 1))

  // Any other count of steps ends before these two, or after them.
  prove every steps: Int, other: Int {
    if @rounds_to(steps, other) { other <= below or other >= above }
  } by {
    prove steps * @parts() <= count * @parts() or steps * @parts() >= (count + 1) * @parts()
  }

  (below, above)
}

// The multiples of `step` from `low` to `high`. The two ends needn't be multiples themselves.
pub data Axis { low: Length, high: Length, step: Step } where low <= step.around(high).0

// Returns none if there's no multiple between the ends.
pub fn Axis.between(low: Length, high: Length, step: Step) -> Axis? {
  claim (result is not none) == step.lands_in(low, high)

  if low <= step.around(high).0 { Axis { low, high, step } } else { none }
}

pub spec fn Axis.can_reach(self, place: Int) -> Bool {
  @low <= place <= @high and @step.reaches(place)
}

pub spec fn Axis.is_nearest(self, place: Int, wanted: Int) -> Bool {
  @can_reach(place) and every other: Length {
    if @can_reach(other) { (place - wanted).abs() <= (other - wanted).abs() }
  }
}

spec fn Axis.is_too_far(self, wanted: Int) -> Bool {
  2 * (@low - wanted) * parts_per_nanometer > @step.parts()
    or 2 * (wanted - @high) * parts_per_nanometer > @step.parts()
}

// Returns the nearest place that can be reached, or none if `wanted` is more than half a step past
// an end. That half step forgives the float error in a point that was meant to be on the edge.
pub fn Axis.snap(self, wanted: Length) -> Length? {
  claim (result is none) == @is_too_far(wanted)
  claim if result is some(place) { @is_nearest(place, wanted) }

  inside = wanted.clamp(@low, @high)
  if (wanted - inside).abs() * parts_per_nanometer > @step.parts() / 2 { return none }
  (below, above) = @step.around(inside)
  goes_up = below < @low or (above <= @high and above - inside <= inside - below)
  Int(if goes_up { above } else { below })
}

pub data Grid { x: Axis, y: Axis }

pub fn Grid.area(self) -> Bounds {
  claim result.left == @x.low and result.right == @x.high
  claim result.bottom == @y.low and result.top == @y.high

  Bounds { left: @x.low, bottom: @y.low, right: @x.high, top: @y.high }
}

pub spec fn Grid.can_reach(self, position: Position) -> Bool {
  @x.can_reach(position.x) and @y.can_reach(position.y)
}

// Returns the grid point for a caller's point, or none if that's outside the area or isn't a
// number.
pub fn Grid.place(self, point: Point) -> Position? {
  claim if result is some(position) {
    Position.from_point(point) is some(wanted)
      and @x.is_nearest(position.x, wanted.x)
      and @y.is_nearest(position.y, wanted.y)
  }

  claim if Position.from_point(point) is some(wanted) and @area().has(wanted) { result is not none }
  claim if Position.from_point(point) is some(wanted) {
    (result is none) == (@x.is_too_far(wanted.x) or @y.is_too_far(wanted.y))
  }

  wanted = try Position.from_point(point)
  Position { x: try @x.snap(wanted.x), y: try @y.snap(wanted.y) }
}
