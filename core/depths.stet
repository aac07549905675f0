// The harm that passes must never do. These follow from what `write` claims, and are worded without
// the rule that chooses each pass's depth, so that they don't share its mistakes.

part proofs/depths

import ./block { Block }
import ./cut { Cut, wanted_cut, wanted_depth }
import ./drawing { draws_path, draws_segment, draws_stroke, pen_after }
import ./safety { is_safe, state_after }
import ./setup { Setup }
import ./stroke { Segment, Stroke }
import ./touch { Touch }

// How deep a stroke has got. It starts from the surface.
spec fn depth_after(touches: [Touch]) -> Int {
  last = touches.last() else return 0
  last.new_depth() else depth_after(touches[..touches.size - 1])
}

// Each time that the tool goes down, it's at most `limit` below where the stroke had got to.
spec fn bites_at_most(limit: Int, touches: [Touch]) -> Bool {
  last = touches.last() else return true
  earlier = touches[..touches.size - 1]
  bites_at_most(limit, earlier)
    and if last.new_depth() is some(depth) { depth <= depth_after(earlier) + limit }
}

spec fn goes_no_deeper(limit: Int, touches: [Touch]) -> Bool {
  every touch in touches {
    if touch.new_depth() is some(depth) { depth <= limit }
  }
}

spec fn is_level(touches: [Touch]) -> Bool {
  every touch in touches { touch.new_depth() is none }
}

// A bit isn't broken by being given too much at once.
pub proof fn no_pass_takes_too_much(setup: Setup, stroke: Stroke, touches: [Touch]) {
  require draws_stroke(setup, stroke, touches)
  claim if setup.tools.get(stroke.tool)?.step_down is some(step) { bites_at_most(step, touches) }

  cut = wanted_cut(setup, stroke) else return
  prove every end in 1..=touches.size {
    if draws_path(setup, stroke, stroke.segments, touches[1..end])
        and touches == cut.passes(touches[1..end], cut.pass_count()) {
      if cut.tool.step_down is some(step) { bites_at_most(step, touches) }
    }
  } by {
    path_is_level(setup, stroke, stroke.segments, touches[1..end])
    after_passes(cut, touches[1..end], cut.pass_count())
  }
}

// A piece isn't left uncut anywhere along its outline, and a score doesn't go through.
pub proof fn ends_at_just_its_depth(setup: Setup, stroke: Stroke, touches: [Touch]) {
  require draws_stroke(setup, stroke, touches)
  claim wanted_depth(setup, stroke) is some(depth)
    and goes_no_deeper(depth, touches)
    and ends_with_path(setup, stroke, depth, touches)

  cut = wanted_cut(setup, stroke) else return
  prove every end in 1..=touches.size {
    if draws_path(setup, stroke, stroke.segments, touches[1..end])
        and touches == cut.passes(touches[1..end], cut.pass_count()) {
      goes_no_deeper(cut.depth, touches) and ends_with_path(setup, stroke, cut.depth, touches)
    }
  } by {
    path_is_level(setup, stroke, stroke.segments, touches[1..end])
    last_pass(setup, stroke, cut, touches[1..end])
  }
}

spec fn ends_with_path(setup: Setup, stroke: Stroke, depth: Int, touches: [Touch]) -> Bool {
  any split in 1..=touches.size {
    depth_after(touches[..split]) == depth
      and is_level(touches[split..])
      and draws_path(setup, stroke, stroke.segments, touches[split..])
  }
}

// The bed under the work is never cut. This goes by Z alone, after any number of blocks.
pub proof fn spares_the_bed(setup: Setup, blocks: [Block], done: Int) {
  require is_safe(setup, blocks), 0 <= done <= blocks.size
  claim if setup.lift is :z_axis(heights)
      and heights.work is some(work)
      and state_after(blocks[..done]).z is some(z) {
    (z - heights.up).abs() <= (work.surface - heights.up).abs() + work.max_depth
  }

  if blocks.size > 0 {
    spares_the_bed(setup, blocks[..blocks.size - 1], min(done, blocks.size - 1))
  }
}
