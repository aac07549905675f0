// Turns strokes into a toolpath, and refuses those that the machine can't draw.

import ./checks { checked_speed, place }
import ./cut { Cut, wanted_cut, wanted_depth }
import ./drawing {
  draws_all, draws_path, draws_stroke, end_of, has_major_arc_to_own_start, has_negative_radius,
  has_problem, is_justified,
}
import ./length { Length, Position, from_mm, is_negative }
import ./path { draw_path }
import ./safety { is_sound }
import ./setup { CheckedTool, Setup }
import ./stroke { Problem, Stroke, StrokeError, max_passes }
import ./toolpath { Toolpath }
import ./touch { Touch }

// How a stroke leaves the tool, which is still down.
data Ending { tool: Int, place: Position, depth: Length }

spec fn Ending.is_that_of(self, setup: Setup, stroke: Stroke) -> Bool {
  @tool == stroke.tool and end_of(setup, stroke) == @place and wanted_depth(setup, stroke) == @depth
}

spec fn Ending.describes(self, toolpath: Toolpath) -> Bool {
  toolpath.is_drawing()
    and toolpath.setup.tools.get(@tool) is some(tool)
    and toolpath.tool == tool
    and toolpath.is_at(@place)
    and toolpath.depth() == @depth
}

pub fn plan(setup: Setup, strokes: [Stroke]) -> Toolpath fails StrokeError {
  claim if succeeds {
    identical(result.setup, setup) and is_sound(setup, result.blocks)
  }

  claim if succeeds {
    draws_all(setup, strokes, result.touches()) and result.is_measured()
  }

  claim if succeeds {
    every stroke in strokes {
      not has_negative_radius(stroke) and not has_major_arc_to_own_start(stroke)
    }
  }

  claim if fails StrokeError(error) { is_justified(setup, strokes, error) }

  var toolpath = Toolpath(setup), ending: Ending? = none
  for index, stroke in strokes {
    // The touches so far are those of the strokes that are done, each with all of its passes.
    invariant draws_all(setup, strokes[..index], toolpath.touches()) and toolpath.is_measured()
    invariant if ending is some(last) {
      index > 0 and last.is_that_of(setup, strokes[index - 1]) and last.describes(toolpath)
    } else {
      index == 0
    }

    ending = draw_stroke(edit toolpath, stroke, ending) catch problem {
      fail StrokeError { index, problem }
    }
  }

  toolpath.finish()
  toolpath
}

fn draw_stroke(edit toolpath: Toolpath, stroke: Stroke, previous: Ending?) -> Ending fails Problem {
  proved require toolpath.knows_its_tool(), toolpath.is_measured()
  proved require if previous is some(ending) { ending.describes(toolpath) }
  claim toolpath.continues(old toolpath) and toolpath.knows_its_tool()
  claim if succeeds {
    toolpath.setup.grid.place(stroke.start) is some(place)
      and draws_stroke(
        toolpath.setup,
        stroke,
        depth_if_joined(toolpath.setup, previous, stroke.tool, place),
        toolpath.touches_since(old toolpath),
      )
  }

  claim if succeeds {
    result.is_that_of(toolpath.setup, stroke) and result.describes(toolpath)
  }

  claim if has_negative_radius(stroke) or has_major_arc_to_own_start(stroke) { fails }
  claim if fails Problem(problem) { has_problem(toolpath.setup, stroke, problem) }

  // This comes first, since a negative radius may also be what puts the start outside.
  if stroke.circle_radius is some(radius) and is_negative(radius) { fail :negative_radius(radius) }

  _ = checked_speed(toolpath.setup, stroke.speed)
  tool = toolpath.setup.tools.get(stroke.tool) else fail :unknown_tool(stroke.tool)
  depth = checked_depth(toolpath.setup, stroke)
  count = checked_pass_count(stroke, tool, depth)
  start = place(toolpath.setup, stroke.start)
  toolpath.use_tool(tool)

  // The depth at which the tool stays down for the next pass. It's none if it has to be raised.
  var stays_at = depth_if_joined(toolpath.setup, previous, stroke.tool, start)

  spec cut = Cut { start, tool, depth, extra_passes: stroke.extra_passes, joint: stays_at }
  prove wanted_cut(toolpath.setup, stroke, cut.joint) == cut and count == cut.pass_count()
  spec var path: [Touch] = []
  for pass in 1..count + 1 {
    invariant toolpath.continues(old toolpath)
      and toolpath.knows_its_tool()
      and toolpath.tool == tool
    invariant toolpath.touches_since(old toolpath) == cut.passes(path, pass - 1)
    invariant pass == 1 or draws_path(toolpath.setup, stroke, stroke.segments, path)
    invariant pass == 1 or (toolpath.is_drawing() and toolpath.depth() == cut.depth_of(pass - 1))
    invariant pass == 1 or end_of(toolpath.setup, stroke) == toolpath.odometer.position
    invariant pass == 1 or not has_major_arc_to_own_start(stroke)
    invariant stays_at == cut.depth_before(path, pass)
    invariant if stays_at is some(held) {
      toolpath.is_drawing() and toolpath.is_at(start) and toolpath.depth() == held
    }

    spec before = toolpath
    level = pass_depth(tool, depth, pass)
    prove level == cut.depth_of(pass)

    // A joined stroke's passes count from the surface too, so the tool may have to go less deep.
    if stays_at is none { toolpath.travel_to(start) }
    if stays_at != level { toolpath.lower(level) }

    spec lowered = toolpath
    prove lowered.touches() == before.touches() + cut.descent(path, pass)
    touch_count = toolpath.odometer.touch_count
    draw_path(edit toolpath, stroke)
    spec added = toolpath.touches_since(lowered)
    proof drawing.one_more_pass(toolpath.setup, stroke, cut, pass, path, added)
    spec path = added

    // A closed stroke stays down. Any other is raised, and goes back to its start.
    has_moved = toolpath.odometer.touch_count > touch_count
    stays_at = if has_moved and toolpath.odometer.position == start { level } else { none }
  }

  proof drawing.after_the_last_pass(toolpath.setup, stroke, cut, path)
  Ending { tool: stroke.tool, place: toolpath.odometer.position, depth }
}

// Returns the depth that the tool is at, if a stroke is joined to the one before it.
fn depth_if_joined(setup: Setup, previous: Ending?, tool: Int, start: Position) -> Length? {
  ending = try previous
  if setup.joins_strokes and ending.tool == tool and ending.place == start {
    ending.depth
  } else {
    none
  }
}

fn checked_depth(setup: Setup, stroke: Stroke) -> Length fails Problem {
  given = stroke.depth else return setup.depth_of_down()
  work = setup.work() else fail :bad_depth(given)
  depth = from_mm(given) else fail :bad_depth(given)
  if not 0 <= depth <= work.max_depth { fail :bad_depth(given) }
  depth
}

fn checked_pass_count(stroke: Stroke, tool: CheckedTool, depth: Length) -> Int fails Problem {
  if stroke.extra_passes < 0 { fail :negative_extra_passes(stroke.extra_passes) }
  steps = if tool.step_down is some(step) { max(depth.ceil_div(step), 1) } else { 1 }
  count = i128(stroke.extra_passes) + steps
  if count > max_passes { fail :too_many_passes(count) }
  Int(count)
}

// Passes are counted from 1.
fn pass_depth(tool: CheckedTool, depth: Length, pass: Int) -> Length {
  proved require 1 <= pass <= max_passes

  if tool.step_down is some(step) { min(pass * step, depth) } else { depth }
}
