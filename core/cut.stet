// The passes that a stroke is to be cut in. Only claims use this.

import ./length { Position, from_mm }
import ./setup { CheckedTool, Setup }
import ./stroke { Problem, Stroke }
import ./touch { Touch }

// All that a stroke asks for, apart from its path. If it's joined to the stroke before it, `joint`
// is the depth at which that one left the tool.
pub spec data Cut { start: Position, tool: CheckedTool, depth: Int, extra_passes: Int, joint: Int? }

// It's none if the stroke asks for what it can't have.
pub spec fn wanted_cut(setup: Setup, stroke: Stroke, joint: Int?) -> Cut? {
  cut = Cut {
    start: try setup.grid.place(stroke.start),
    tool: try setup.tools.get(stroke.tool),
    depth: try wanted_depth(setup, stroke),
    extra_passes: stroke.extra_passes,
    joint,
  }

  if cut.extra_passes >= 0 and cut.pass_count() <= 1000 { cut } else { none }
}

pub spec fn wanted_depth(setup: Setup, stroke: Stroke) -> Int? {
  given = stroke.depth else return depth_of_down(setup)
  work = try setup.work()
  depth = try from_mm(given)
  if 0 <= depth <= work.max_depth { depth } else { none }
}

spec fn depth_of_down(setup: Setup) -> Int {
  if setup.lift is :z_axis(heights) and heights.work is some(work) {
    max(heights.down - work.surface, work.surface - heights.down)
  } else {
    0
  }
}

pub spec fn Cut.pass_count(self) -> Int { steps_to(@depth, @tool) + @extra_passes }

// The passes that it takes to get to a depth.
spec fn steps_to(depth: Int, tool: CheckedTool) -> Int {
  if tool.step_down is some(step) and depth > 0 { (depth + step - 1) / step } else { 1 }
}

// One step down, then two, and so on while that's short of its depth, and then just its depth.
pub spec fn Cut.depth_of(self, pass: Int) -> Int {
  if @tool.step_down is some(step) and pass * step < @depth { pass * step } else { @depth }
}

// The touches of its first `count` passes along a path.
pub spec fn Cut.passes(self, path: [Touch], count: Int) -> [Touch] {
  if count <= 0 { return [] }
  @passes(path, count - 1) + @descent(path, count) + path
}

// How a pass begins, counting from 1. The tool has been raised before any landing.
pub spec fn Cut.descent(self, path: [Touch], pass: Int) -> [Touch] {
  depth = @depth_of(pass)
  before = @depth_before(path, pass) else return [:landing(@start, @tool, depth)]
  if depth == before { [] } else { [:plunge(@start, depth)] }
}

// The depth at which the tool stays down for a pass. It's none if it's raised first.
pub spec fn Cut.depth_before(self, path: [Touch], pass: Int) -> Int? {
  if pass == 1 { return @joint }
  if @is_closed(path) { @depth_of(pass - 1) } else { none }
}

pub spec fn Cut.is_closed(self, path: [Touch]) -> Bool {
  path.last() is some(last) and last.end() == @start
}

// Says that a refusal of the stroke's depth or its passes is true.
pub spec fn has_pass_problem(setup: Setup, stroke: Stroke, problem: Problem) -> Bool {
  match problem {
    :bad_depth(depth) => identical(stroke.depth, depth) and wanted_depth(setup, stroke) is none
    :negative_extra_passes(count) => count == stroke.extra_passes and count < 0
    :too_many_passes(count) => setup.tools.get(stroke.tool) is some(tool)
      and wanted_depth(setup, stroke) is some(depth)
      and count == steps_to(depth, tool) + stroke.extra_passes
      and count > 1000
    else => false
  }
}
