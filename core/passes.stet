// Works out how deep each pass of a stroke is, and cuts them in turn.

import ./checks { CheckedStroke }
import ./cut { Cut }
import ./drawing { draws_path, draws_stroke, end_of, has_major_arc_to_own_start, has_problem }
import ./length { Length }
import ./path { draw_path }
import ./setup { CheckedTool }
import ./stroke { Problem, Stroke, max_passes }
import ./toolpath { Toolpath }

// A stroke that's no deeper than the surface still takes one.
pub fn passes_to_reach(tool: CheckedTool, depth: Length) -> Int {
  if tool.step_down is some(step) { max(depth.ceil_div(step), 1) } else { 1 }
}

// Passes are counted from 1, and from the surface, even for a stroke that's joined to a deeper one.
fn pass_depth(checked: CheckedStroke, pass: Int) -> Length {
  proved require 1 <= pass <= max_passes

  step = checked.tool.step_down else return checked.depth
  min(pass * step, checked.depth)
}

// Cuts all of a stroke's passes, and leaves the tool down at its end. If the stroke is joined to
// the one before it, `joint` is the depth at which that one left the tool.
pub fn cut_passes(edit toolpath: Toolpath, stroke: Stroke, checked: CheckedStroke, joint: Length?)
    fails Problem {
  proved require checked.describes(toolpath.setup, stroke), is_set_for(toolpath, checked, joint)
  claim has_same_tool(toolpath, old toolpath)
  claim if succeeds {
    draws_stroke(toolpath.setup, stroke, joint, toolpath.touches_since(old toolpath))
      and is_at_end(toolpath, stroke, checked.depth)
  }

  claim if has_major_arc_to_own_start(stroke) { fails }
  claim if fails Problem(problem) { has_problem(toolpath.setup, stroke, problem) }

  spec cut = Cut {
    start: checked.start,
    tool: checked.tool,
    depth: checked.depth,
    extra_passes: stroke.extra_passes,
    joint,
  }

  begin_pass(edit toolpath, checked, pass_depth(checked, 1), joint)
  spec at_start = toolpath
  is_closed = draw_path(edit toolpath, stroke)
  spec path = toolpath.touches_since(at_start)

  for pass in 2..checked.pass_count + 1 {
    invariant has_same_tool(toolpath, old toolpath)
    invariant toolpath.touches_since(old toolpath) == cut.passes(path, pass - 1)
    invariant is_at_end(toolpath, stroke, cut.depth_of(pass - 1))

    // A closed stroke stays down. Any other is raised, and goes back to its start.
    down_at = if is_closed { some(pass_depth(checked, pass - 1)) } else { none }
    begin_pass(edit toolpath, checked, pass_depth(checked, pass), down_at)
    spec lowered = toolpath
    _ = draw_path(edit toolpath, stroke)
    proof drawing.only_one_path(
      toolpath.setup,
      stroke,
      stroke.segments,
      path,
      toolpath.touches_since(lowered),
    )
  }

  proof drawing.after_the_last_pass(toolpath.setup, stroke, cut, path)
}

// Gets the tool to a depth at the stroke's start. If it's down there already, and is to stay down,
// `down_at` is its depth.
fn begin_pass(edit toolpath: Toolpath, checked: CheckedStroke, depth: Length, down_at: Length?) {
  proved require is_set_for(toolpath, checked, down_at), toolpath.setup.allows_depth(depth)
  proved require toolpath.setup.grid.can_reach(checked.start)
  claim has_same_tool(toolpath, old toolpath) and is_set_for(toolpath, checked, depth)
  claim toolpath.touches_since(old toolpath)
    == if down_at is none {
      [:landing(checked.start, checked.tool, depth)]
    } else if down_at == depth {
      []
    } else {
      [:plunge(checked.start, depth)]
    }

  if down_at is none { toolpath.travel_to(checked.start) }
  if down_at != depth { toolpath.lower(depth) }
}

// The stroke's tool is loaded. If there's a depth, the tool is down at it, on the stroke's start.
spec fn is_set_for(toolpath: Toolpath, checked: CheckedStroke, down_at: Int?) -> Bool {
  toolpath.knows_its_tool()
    and toolpath.is_measured()
    and toolpath.tool == checked.tool
    and if down_at is some(depth) {
      toolpath.is_drawing() and toolpath.is_at(checked.start) and toolpath.depth() == depth
    }
}

spec fn has_same_tool(toolpath: Toolpath, earlier: Toolpath) -> Bool {
  toolpath.continues(earlier) and toolpath.knows_its_tool() and toolpath.tool == earlier.tool
}

spec fn is_at_end(toolpath: Toolpath, stroke: Stroke, depth: Int) -> Bool {
  toolpath.is_drawing()
    and toolpath.depth() == depth
    and end_of(toolpath.setup, stroke) == toolpath.odometer.position
}
