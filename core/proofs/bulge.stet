// Why an arc stays inside its bounds. If it doesn't pass to the right of its center, then each of
// its points has turned farther from the right than one of its ends has, and so is no farther right
// than that end, apart from any difference in radius.

part of bulge

spec fn scaled(offset: Offset, scale: Int) -> Vector {
  Vector { x: scale * offset.x, y: scale * offset.y }
}

spec fn mirrored(a: Vector) -> Vector { Vector { x: a.x, y: -a.y } }

// What Radii promises, of two squared radii.
spec fn are_close(a: Int, b: Int, inner: Int, outer: Int, slack: Int) -> Bool {
  0 <= inner <= outer
    and inner * inner <= min(a, b)
    and max(a, b) <= outer * outer
    and (slack >= outer - inner or (slack >= 0 and a == b))
}

proof fn squares_keep_order(a: Int, b: Int) {
  require 0 <= a <= b
  claim a * a <= b * b
}

proof fn roots_keep_order(a: Int, b: Int) {
  require 0 <= b, a * a <= b * b
  claim a <= b
}

// Two points are `a` and `b` to the right of the center, and the first points no farther right than
// the second does. If it's farther right all the same, that's only because its radius is larger.
proof fn gain_is_slack(
  a: Int,
  b: Int,
  a_squared: Int,
  b_squared: Int,
  inner: Int,
  outer: Int,
  slack: Int,
) {
  require 0 <= b < a, a * a <= a_squared, a * a * b_squared <= b * b * a_squared
  require are_close(a_squared, b_squared, inner, outer, slack)
  claim a - b <= slack

  squares_keep_order(b + 1, a)

  // So a / b is at most outer / inner, and a is at most outer.
  if a_squared != b_squared { roots_keep_order(a * inner, b * outer) }
}

// Both are above the center, and `point` has turned farther from the right than `end` has.
spec fn is_past(end: Vector, point: Vector) -> Bool {
  end.y >= 0 and point.y >= 0 and cross(end, point) >= 0 and (end.y > 0 or point.x <= 0)
}

proof fn no_farther_right(end: Vector, point: Vector, inner: Int, outer: Int, slack: Int) {
  require is_past(end, point), are_close(squared(end), squared(point), inner, outer, slack)
  claim point.x <= end.x + slack

  if point.x <= end.x { return }
  if point.x > 0 {
    squares_keep_order(end.y * point.x, end.x * point.y)
    gain_is_slack(point.x, end.x, squared(point), squared(end), inner, outer, slack)
  } else {
    squares_keep_order(-end.x * point.y, end.y * -point.x)
    gain_is_slack(-end.x, -point.x, squared(end), squared(point), inner, outer, slack)
  }
}

spec fn passes_right(from: Vector, to: Vector) -> Bool {
  if cross(from, to) > 0 { from.y <= 0 and to.y >= 0 } else { from.y <= 0 or to.y >= 0 }
}

proof fn upper_points_are_past_the_start(from: Vector, to: Vector, point: Vector) {
  require passes(from, to, point), not passes_right(from, to), point.y >= 0
  require squared(point) >= min(squared(from), squared(to))
  claim is_past(from, point)

  prove cross(from, to) * point.y == cross(point, to) * from.y + cross(from, point) * to.y
}

spec fn reach(from: Vector, to: Vector, outer: Int, slack: Int) -> Int {
  if passes_right(from, to) { outer } else { max(from.x, to.x) + slack }
}

proof fn stays_in_reach(
  from: Vector,
  to: Vector,
  point: Vector,
  inner: Int,
  outer: Int,
  slack: Int,
) {
  require is_on_arc(from, to, point), are_close(squared(from), squared(to), inner, outer, slack)
  claim point.x <= reach(from, to, outer, slack)

  if passes_right(from, to) {
    roots_keep_order(point.x, outer)  // No point is farther right than its radius.
  } else if point.y >= 0 {
    // The lower half is the mirror image of this case.
    upper_points_are_past_the_start(from, to, point)
    no_farther_right(from, point, inner, outer, slack)
  } else {
    upper_points_are_past_the_start(mirrored(to), mirrored(from), mirrored(point))
    no_farther_right(mirrored(to), mirrored(point), inner, outer, slack)
  }
}

spec fn Radii.suit(self, from: Offset, to: Offset) -> Bool {
  are_close(squared(scaled(from, 1)), squared(scaled(to, 1)), @inner, @outer, @slack)
}

spec fn Radii.reach(self, from: Offset, to: Offset) -> Int {
  reach(scaled(from, 1), scaled(to, 1), @outer, @slack)
}

proof fn scaling_keeps_close(a: Int, b: Int, inner: Int, outer: Int, slack: Int, scale: Int) {
  require scale >= 1, are_close(a, b, inner, outer, slack)
  claim are_close(scale * scale * a, scale * scale * b, scale * inner, scale * outer, scale * slack)
}

proof fn scaling_keeps_reach(from: Offset, to: Offset, radii: Radii, scale: Int) {
  require scale >= 1
  claim reach(scaled(from, scale), scaled(to, scale), scale * radii.outer, scale * radii.slack)
    == scale * radii.reach(from, to)

  prove cross(scaled(from, scale), scaled(to, scale))
    == scale * scale * cross(scaled(from, 1), scaled(to, 1))
}

proof fn stays_in_reach_at_scale(
  from: Offset,
  to: Offset,
  radii: Radii,
  point: Vector,
  scale: Int,
) {
  require scale >= 1, radii.suit(from, to), is_on_arc(scaled(from, scale), scaled(to, scale), point)
  claim point.x <= scale * radii.reach(from, to)

  Radii { inner, outer, slack } = radii
  scaling_keeps_close(squared(scaled(from, 1)), squared(scaled(to, 1)), inner, outer, slack, scale)
  stays_in_reach(
    scaled(from, scale),
    scaled(to, scale),
    point,
    scale * inner,
    scale * outer,
    scale * slack,
  )
  scaling_keeps_reach(from, to, radii, scale)
}

proof fn stays_in_reach_all_round(
  from: Offset,
  to: Offset,
  radii: Radii,
  point: Vector,
  scale: Int,
) {
  require scale >= 1, radii.suit(from, to), is_on_arc(scaled(from, scale), scaled(to, scale), point)
  claim point.x <= scale * radii.reach(from, to)
  claim point.y <= scale * radii.reach(from.turned(), to.turned())
  claim -point.x <= scale * radii.reach(from.opposite(), to.opposite())
  claim -point.y <= scale * radii.reach(from.opposite().turned(), to.opposite().turned())

  // One step for each side.
  stays_in_reach_at_scale(from, to, radii, point, scale)
  stays_in_reach_at_scale(
    from.turned(),
    to.turned(),
    radii,
    Vector { x: point.y, y: -point.x },
    scale,
  )
  stays_in_reach_at_scale(
    from.opposite(),
    to.opposite(),
    radii,
    Vector { x: -point.x, y: -point.y },
    scale,
  )
  stays_in_reach_at_scale(
    from.opposite().turned(),
    to.opposite().turned(),
    radii,
    Vector { x: -point.y, y: point.x },
    scale,
  )
}

proof fn visits_its_end(arc: GridArc) { claim arc.may_visit(arc.end.x, arc.end.y, 1) }

pub proof fn stays_in_more(arc: GridArc, inner: Bounds, outer: Bounds) {
  require arc.stays_in(inner), outer.contains(inner)
  claim arc.stays_in(outer)
}
