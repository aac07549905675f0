// The harm that passes must never do. These follow from what `write` claims, and are worded without
// the rule that chooses each pass's depth, so that they don't share its mistakes.

part proofs/depths

import ./block { Block }
import ./cut { Cut, wanted_cut, wanted_depth }
import ./drawing {
  after_the_last_pass, draws_all, draws_path, draws_segment, draws_stroke, joint_after,
  cursor_after,
}
import ./safety { is_safe, state_after }
import ./setup { Setup }
import ./stroke { Segment, Stroke }
import ./touch { Touch }

// How deep a stroke has got. It starts from the surface.
spec fn depth_after(touches: [Touch]) -> Int {
  last = touches.last() else return 0
  last.new_depth() else depth_after(touches[..touches.size - 1])
}

// Each time that the tool goes down, it's at most `limit` below where the stroke had got to.
spec fn bites_at_most(limit: Int, touches: [Touch]) -> Bool {
  last = touches.last() else return true
  earlier = touches[..touches.size - 1]
  bites_at_most(limit, earlier)
    and if last.new_depth() is some(depth) { depth <= depth_after(earlier) + limit }
}

spec fn goes_no_deeper(limit: Int, touches: [Touch]) -> Bool {
  every touch in touches {
    if touch.new_depth() is some(depth) { depth <= limit }
  }
}

spec fn is_level(touches: [Touch]) -> Bool {
  every touch in touches { touch.new_depth() is none }
}

// A joined stroke's touches, with a landing at the depth where its first pass is. That's where the
// tool was left, unless the stroke begins by going to another depth.
spec fn as_if_lifted(setup: Setup, stroke: Stroke, joint: Int?, touches: [Touch]) -> [Touch] {
  left_at = joint else return touches
  start = setup.grid.place(stroke.start) else return touches
  tool = setup.tools.get(stroke.tool) else return touches
  if touches.first() is some(:plunge(place, depth)) {
    [:landing(place, tool, depth)] + touches[1..]
  } else {
    [:landing(start, tool, left_at)] + touches
  }
}

// Joining a stroke changes nothing that it does to the work.
pub proof fn only_the_lift_is_left_out(
  setup: Setup,
  stroke: Stroke,
  joint: Int?,
  touches: [Touch],
) {
  require draws_stroke(setup, stroke, joint, touches)
  claim draws_stroke(setup, stroke, none, as_if_lifted(setup, stroke, joint, touches))

  cut = wanted_cut(setup, stroke, joint) else return
  prove every split in 0..=touches.size {
    if draws_path(setup, stroke, stroke.segments, touches[split..])
        and touches == cut.passes(touches[split..], cut.pass_count()) {
      draws_stroke(setup, stroke, none, as_if_lifted(setup, stroke, joint, touches))
    }
  } by {
    path_is_level(setup, stroke, stroke.segments, touches[split..])
    lifted_passes(setup, stroke, cut, touches[split..], cut.pass_count())
    after_the_last_pass(setup, stroke, Cut { ..cut, joint: none }, touches[split..])
  }
}

// A joined stroke finds the tool at the depth that its `joint` says.
pub proof fn is_left_at_last_depth(setup: Setup, strokes: [Stroke], touches: [Touch]) {
  require draws_all(setup, strokes, touches)
  claim if strokes.last() is some(last) { wanted_depth(setup, last) == depth_after(touches) }

  last = strokes.last() else return
  earlier = strokes[..strokes.size - 1]
  joint = joint_after(setup, earlier, last)
  prove every split in 0..=touches.size {
    if draws_all(setup, earlier, touches[..split])
        and draws_stroke(setup, last, joint, touches[split..]) {
      wanted_depth(setup, last) == depth_after(touches)
    }
  } by {
    is_left_at_last_depth(setup, earlier, touches[..split])
    after_stroke(setup, last, joint, touches[..split], touches[split..])
  }
}

// A bit isn't broken by being given too much at once, even by a stroke that's joined to a deep one.
pub proof fn no_pass_takes_too_much(setup: Setup, stroke: Stroke, joint: Int?, touches: [Touch]) {
  require draws_stroke(setup, stroke, joint, touches)
  claim if setup.tools.get(stroke.tool)?.step_down is some(step) {
    bites_at_most(step, as_if_lifted(setup, stroke, joint, touches))
  }

  only_the_lift_is_left_out(setup, stroke, joint, touches)
  lifted = as_if_lifted(setup, stroke, joint, touches)
  cut = wanted_cut(setup, stroke, none) else return
  prove every split in 0..=lifted.size {
    if draws_path(setup, stroke, stroke.segments, lifted[split..])
        and lifted == cut.passes(lifted[split..], cut.pass_count()) {
      if cut.tool.step_down is some(step) { bites_at_most(step, lifted) }
    }
  } by {
    path_is_level(setup, stroke, stroke.segments, lifted[split..])
    after_passes(cut, lifted[split..], cut.pass_count())
  }
}

// A piece isn't left uncut anywhere along its outline, and a score doesn't go through.
pub proof fn ends_at_just_its_depth(setup: Setup, stroke: Stroke, joint: Int?, touches: [Touch]) {
  require draws_stroke(setup, stroke, joint, touches)

  spec lifted = as_if_lifted(setup, stroke, joint, touches)
  claim wanted_depth(setup, stroke) is some(depth)
    and goes_no_deeper(depth, lifted)
    and ends_with_path(setup, stroke, depth, lifted)

  only_the_lift_is_left_out(setup, stroke, joint, touches)
  cut = wanted_cut(setup, stroke, none) else return
  prove every split in 0..=lifted.size {
    if draws_path(setup, stroke, stroke.segments, lifted[split..])
        and lifted == cut.passes(lifted[split..], cut.pass_count()) {
      goes_no_deeper(cut.depth, lifted) and ends_with_path(setup, stroke, cut.depth, lifted)
    }
  } by {
    path_is_level(setup, stroke, stroke.segments, lifted[split..])
    last_pass(setup, stroke, cut, lifted[split..])
  }
}

spec fn ends_with_path(setup: Setup, stroke: Stroke, depth: Int, touches: [Touch]) -> Bool {
  any split in 1..=touches.size {
    depth_after(touches[..split]) == depth
      and is_level(touches[split..])
      and draws_path(setup, stroke, stroke.segments, touches[split..])
  }
}

// The bed under the work is never cut. This goes by Z alone, after any number of blocks.
pub proof fn spares_the_bed(setup: Setup, blocks: [Block], done: Int) {
  require is_safe(setup, blocks), 0 <= done <= blocks.size
  claim if setup.lift is :z_axis(heights)
      and heights.work is some(work)
      and state_after(blocks[..done]).z is some(z) {
    (z - heights.up).abs() <= (work.surface - heights.up).abs() + work.max_depth
  }

  if blocks.size > 0 {
    spares_the_bed(setup, blocks[..blocks.size - 1], min(done, blocks.size - 1))
  }
}
