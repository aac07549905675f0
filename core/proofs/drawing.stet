// The lemmas behind the claims that a program draws its strokes. Some show that touches which are
// added to those of a path, of an arc's legs or of a stroke's passes are what its definition asks
// for. The others show that a stroke has only one path, so that each pass follows the first.

part of drawing

pub proof fn one_more_segment(
  setup: Setup,
  stroke: Stroke,
  done: Int,
  earlier: [Touch],
  added: [Touch],
) {
  require 0 <= done < stroke.segments.size
  require draws_path(setup, stroke, stroke.segments[..done], earlier)
  require draws_segment(
    setup,
    cursor_after(stroke, stroke.segments[..done]),
    stroke.segments[done],
    added,
  )
  claim draws_path(setup, stroke, stroke.segments[..done + 1], earlier + added)

  prove (earlier + added)[..earlier.size] == earlier and (earlier + added)[earlier.size..] == added
}

pub proof fn one_more_leg(
  setup: Setup,
  legs: [Leg],
  speed: Int,
  done: Int,
  earlier: [Touch],
  added: [Touch],
) {
  require 0 <= done < legs.size
  require draws_legs(setup, legs[..done], speed, earlier),
    draws_leg(setup, legs[done], speed, added)
  claim draws_legs(setup, legs[..done + 1], speed, earlier + added)

  prove (earlier + added)[..earlier.size] == earlier and (earlier + added)[earlier.size..] == added
}

pub proof fn after_the_last_pass(setup: Setup, stroke: Stroke, cut: Cut, path: [Touch]) {
  require wanted_cut(setup, stroke, cut.joint) == cut
  require draws_path(setup, stroke, stroke.segments, path)
  claim draws_stroke(setup, stroke, cut.joint, cut.passes(path, cut.pass_count()))

  earlier = cut.passes(path, cut.pass_count() - 1) + cut.descent(path, cut.pass_count())
  prove cut.passes(path, cut.pass_count())[earlier.size..] == path
}

pub proof fn only_one_path(
  setup: Setup,
  stroke: Stroke,
  segments: [Segment],
  a: [Touch],
  b: [Touch],
) {
  require draws_path(setup, stroke, segments, a), draws_path(setup, stroke, segments, b)
  claim a == b

  last = segments.last() else return
  earlier = segments[..segments.size - 1]
  cursor = cursor_after(stroke, earlier)
  prove every i in 0..=a.size, j in 0..=b.size {
    if draws_path(setup, stroke, earlier, a[..i])
        and draws_segment(setup, cursor, last, a[i..])
        and draws_path(setup, stroke, earlier, b[..j])
        and draws_segment(setup, cursor, last, b[j..]) {
      a == b
    }
  } by {
    only_one_path(setup, stroke, earlier, a[..i], b[..j])
    if last is :arc_to(_, _) | :arc_around(_, _) {
      only_one_way_round(setup, legs_of(cursor, last), cursor.speed, a[i..], b[j..])
    }
  }
}

proof fn only_one_way_round(setup: Setup, legs: [Leg], speed: Int, a: [Touch], b: [Touch]) {
  require draws_legs(setup, legs, speed, a), draws_legs(setup, legs, speed, b)
  claim a == b

  last = legs.last() else return
  earlier = legs[..legs.size - 1]
  prove every i in 0..=a.size, j in 0..=b.size {
    if draws_legs(setup, earlier, speed, a[..i])
        and draws_leg(setup, last, speed, a[i..])
        and draws_legs(setup, earlier, speed, b[..j])
        and draws_leg(setup, last, speed, b[j..]) {
      a == b
    }
  } by {
    only_one_way_round(setup, earlier, speed, a[..i], b[..j])
  }
}
