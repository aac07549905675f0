// Turns strokes into a toolpath, one after another, and refuses those that the machine can't draw.

import ./checks { CheckedStroke }
import ./cut { wanted_depth }
import ./drawing {
  draws_all, draws_stroke, end_of, has_major_arc_to_own_start, has_negative_radius, has_problem,
  is_justified,
}
import ./length { Length, Position }
import ./passes { cut_passes }
import ./safety { is_sound }
import ./setup { Setup }
import ./stroke { Problem, Stroke, StrokeError }
import ./toolpath { Toolpath }

// How a stroke leaves the tool, which is still down.
data Ending { tool: Int, place: Position, depth: Length }

spec fn Ending.is_that_of(self, setup: Setup, stroke: Stroke) -> Bool {
  @tool == stroke.tool and end_of(setup, stroke) == @place and wanted_depth(setup, stroke) == @depth
}

spec fn Ending.describes(self, toolpath: Toolpath) -> Bool {
  toolpath.is_drawing()
    and toolpath.setup.tools.get(@tool) is some(tool)
    and toolpath.tool == tool
    and toolpath.is_at(@place)
    and toolpath.depth() == @depth
}

pub fn plan(setup: Setup, strokes: [Stroke]) -> Toolpath fails StrokeError {
  claim if succeeds {
    identical(result.setup, setup) and is_sound(setup, result.blocks)
  }

  claim if succeeds {
    draws_all(setup, strokes, result.touches()) and result.is_measured()
  }

  claim if succeeds {
    every stroke in strokes {
      not has_negative_radius(stroke) and not has_major_arc_to_own_start(stroke)
    }
  }

  claim if fails StrokeError(error) { is_justified(setup, strokes, error) }

  var toolpath = Toolpath(setup), ending: Ending? = none
  for index, stroke in strokes {
    // The touches so far are those of the strokes that are done, each with all of its passes.
    invariant draws_all(setup, strokes[..index], toolpath.touches()) and toolpath.is_measured()
    invariant if ending is some(last) {
      index > 0 and last.is_that_of(setup, strokes[index - 1]) and last.describes(toolpath)
    } else {
      index == 0
    }

    ending = draw_stroke(edit toolpath, stroke, ending) catch problem {
      fail StrokeError { index, problem }
    }
  }

  toolpath.finish()
  toolpath
}

fn draw_stroke(edit toolpath: Toolpath, stroke: Stroke, previous: Ending?) -> Ending fails Problem {
  proved require toolpath.knows_its_tool(), toolpath.is_measured()
  proved require if previous is some(ending) { ending.describes(toolpath) }
  claim toolpath.continues(old toolpath) and toolpath.knows_its_tool()
  claim if succeeds {
    toolpath.setup.grid.place(stroke.start) is some(place)
      and draws_stroke(
        toolpath.setup,
        stroke,
        depth_if_joined(toolpath.setup, previous, stroke.tool, place),
        toolpath.touches_since(old toolpath),
      )
  }

  claim if succeeds {
    result.is_that_of(toolpath.setup, stroke) and result.describes(toolpath)
  }

  claim if has_negative_radius(stroke) or has_major_arc_to_own_start(stroke) { fails }
  claim if fails Problem(problem) { has_problem(toolpath.setup, stroke, problem) }

  checked = CheckedStroke(toolpath.setup, stroke)
  toolpath.use_tool(checked.tool)
  joint = depth_if_joined(toolpath.setup, previous, stroke.tool, checked.start)
  cut_passes(edit toolpath, stroke, checked, joint)
  Ending { tool: stroke.tool, place: toolpath.odometer.position, depth: checked.depth }
}

// Returns the depth that the tool is at, if a stroke is joined to the one before it.
fn depth_if_joined(setup: Setup, previous: Ending?, tool: Int, start: Position) -> Length? {
  ending = try previous
  if setup.joins_strokes and ending.tool == tool and ending.place == start {
    ending.depth
  } else {
    none
  }
}
