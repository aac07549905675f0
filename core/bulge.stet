// Works out exactly how far an arc reaches, from the numbers that the machine is given for it.

part proofs/bulge

import ./length { Bounds, Position, longest }

// An arc as a program states it. Its center is `to_center` away from its start.
pub data GridArc { start: Position, end: Position, to_center: Position, is_clockwise: Bool }

// A place, as seen from an arc's center.
type Component = Int where -3 * longest <= it <= 3 * longest
data Offset { x: Component, y: Component }

pub spec data Vector { x: Int, y: Int }

spec fn cross(a: Vector, b: Vector) -> Int { a.x * b.y - a.y * b.x }

spec fn squared(a: Vector) -> Int { a.x * a.x + a.y * a.y }

// Says whether a counterclockwise turn from one direction to another passes the direction of a
// point.
spec fn passes(from: Vector, to: Vector, point: Vector) -> Bool {
  if cross(from, to) > 0 {
    cross(from, point) >= 0 and cross(point, to) >= 0
  } else {
    cross(from, point) >= 0 or cross(point, to) >= 0
  }
}

// The two ends of an arc are seldom at just the same radius, and controllers differ in how they
// make up for that. So every radius from one to the other counts.
spec fn is_on_arc(from: Vector, to: Vector, point: Vector) -> Bool {
  passes(from, to, point)
    and min(squared(from), squared(to)) <= squared(point) <= max(squared(from), squared(to))
}

// Says whether the tool may pass through (x / scale, y / scale). The scale lets this speak of the
// points between whole nanometers.
pub spec fn GridArc.may_visit(self, x: Int, y: Int, scale: Int) -> Bool {
  center = Vector { x: @start.x + @to_center.x, y: @start.y + @to_center.y }
  start = Vector { x: scale * (@start.x - center.x), y: scale * (@start.y - center.y) }
  end = Vector { x: scale * (@end.x - center.x), y: scale * (@end.y - center.y) }
  point = Vector { x: x - scale * center.x, y: y - scale * center.y }
  scale >= 1
    and if @is_clockwise { is_on_arc(end, start, point) } else { is_on_arc(start, end, point) }
}

spec fn covers(bounds: Bounds, x: Int, y: Int, scale: Int) -> Bool {
  scale * bounds.left <= x <= scale * bounds.right
    and scale * bounds.bottom <= y <= scale * bounds.top
}

pub spec fn GridArc.stays_in(self, bounds: Bounds) -> Bool {
  every x: Int, y: Int, scale: Int {
    if @may_visit(x, y, scale) { covers(bounds, x, y, scale) }
  }
}

// Returns a rectangle that holds the whole arc. It's larger than it needs to be by no more than the
// difference between the two radii, and two nanometers.
pub fn GridArc.bounds(self) -> Bounds {
  claim @stays_in(result) and result.has(@end)
  claim never panics
  claim terminates

  center_x = @start.x + @to_center.x
  center_y = @start.y + @to_center.y
  start = Offset { x: @start.x - center_x, y: @start.y - center_y }
  end = Offset { x: @end.x - center_x, y: @end.y - center_y }
  (from, to) = if @is_clockwise { (end, start) } else { (start, end) }
  radii = Radii.of(from, to)

  // The other three sides are found by turning the arc until each is on the right.
  bounds = Bounds {
    right: center_x + reach_right(from, to, radii),
    top: center_y + reach_right(from.turned(), to.turned(), radii),
    left: center_x - reach_right(from.opposite(), to.opposite(), radii),
    bottom: center_y - reach_right(from.opposite().turned(), to.opposite().turned(), radii),
  }

  prove every x: Int, y: Int, scale: Int {
    if @may_visit(x, y, scale) { covers(bounds, x, y, scale) }
  } by {
    stays_in_reach_all_round(
      from,
      to,
      radii,
      Vector { x: x - scale * center_x, y: y - scale * center_y },
      scale,
    )
  }

  proof visits_its_end(self)
  bounds
}

// A quarter turn clockwise.
fn Offset.turned(self) -> Offset { Offset { x: @y, y: -@x } }

fn Offset.opposite(self) -> Offset { Offset { x: -@x, y: -@y } }

fn Offset.squared(self) -> i128 { i128(@x) * @x + i128(@y) * @y }

// Both ends' radii are from `inner` to `outer`. The tool may be up to `slack` off the circle
// through either end.
data Radii { inner: Size, outer: Size, slack: Size }

fn Radii.of(from: Offset, to: Offset) -> Radii {
  claim result.suit(from, to)

  least = min(from.squared(), to.squared())
  most = max(from.squared(), to.squared())
  inner = floor_sqrt(least)
  root = floor_sqrt(most)
  outer = if i128(root) * root == most { root } else { root + 1 }
  Radii { inner, outer, slack: if least == most { 0 } else { outer - inner } }
}

// Returns how far to the right of its center a counterclockwise arc can get.
fn reach_right(from: Offset, to: Offset, radii: Radii) -> Int {
  claim result == radii.reach(from, to)

  is_under_half_turn = i128(from.x) * to.y > i128(from.y) * to.x
  passes_right = if is_under_half_turn {
    from.y <= 0 and to.y >= 0
  } else {
    from.y <= 0 or to.y >= 0
  }

  if passes_right { radii.outer } else { max(from.x, to.x) + radii.slack }
}

// Int.isqrt would do for radii of up to three meters, but not for their squares beyond that.
fn floor_sqrt(n: i128) -> Int {
  require 0 <= n <= i128(5 * longest) * (5 * longest)
  claim 0 <= result <= 5 * longest and result * result <= n < (result + 1) * (result + 1)

  var root = F64(n).sqrt().to_int_clamped(0, 5 * longest)
  while i128(root) * root > n { root -= 1 }
  while root < 5 * longest and i128(root + 1) * (root + 1) <= n { root += 1 }
  root
}
