// Checks what a stroke asks for against the machine, and puts it in exact units.

import ./cut { wanted_cut }
import ./drawing { has_negative_radius, has_problem }
import ./length { Length, Point, Position, from_mm, is_negative }
import ./passes { passes_to_reach }
import ./setup { CheckedTool, Setup }
import ./stroke { Problem, Stroke, max_passes }

// All of a stroke but its segments, which are checked as they're drawn.
pub data CheckedStroke { start: Position, tool: CheckedTool, depth: Length, pass_count: Int }

pub spec fn CheckedStroke.describes(self, setup: Setup, stroke: Stroke) -> Bool {
  wanted_cut(setup, stroke, none) is some(cut)
    and @start == cut.start
    and @tool == cut.tool
    and @depth == cut.depth
    and @pass_count == cut.pass_count()
    and 1 <= stroke.speed <= setup.max_speed
}

// The order of these checks decides which problem is named.
pub fn CheckedStroke.new(setup: Setup, stroke: Stroke) -> CheckedStroke fails Problem {
  claim if succeeds { result.describes(setup, stroke) }
  claim if has_negative_radius(stroke) { fails }
  claim if fails Problem(problem) { has_problem(setup, stroke, problem) }

  // This comes first, since a negative radius may also be what puts the start outside.
  if stroke.circle_radius is some(radius) and is_negative(radius) { fail :negative_radius(radius) }

  _ = checked_speed(setup, stroke.speed)
  tool = setup.tools.get(stroke.tool) else fail :unknown_tool(stroke.tool)
  depth = checked_depth(setup, stroke)
  pass_count = checked_pass_count(stroke, tool, depth)
  CheckedStroke { start: place(setup, stroke.start), tool, depth, pass_count }
}

pub fn place(setup: Setup, point: Point) -> Position fails Problem {
  setup.grid.place(point) else fail :outside_area(point)
}

pub fn checked_speed(setup: Setup, speed: Int) -> Int fails Problem {
  if not 1 <= speed <= setup.max_speed { fail :bad_speed(speed) }
  speed
}

fn checked_depth(setup: Setup, stroke: Stroke) -> Length fails Problem {
  given = stroke.depth else return setup.depth_of_down()
  work = setup.work() else fail :bad_depth(given)
  depth = from_mm(given) else fail :bad_depth(given)
  if not 0 <= depth <= work.max_depth { fail :bad_depth(given) }
  depth
}

fn checked_pass_count(stroke: Stroke, tool: CheckedTool, depth: Length) -> Int fails Problem {
  if stroke.extra_passes < 0 { fail :negative_extra_passes(stroke.extra_passes) }
  count = i128(stroke.extra_passes) + passes_to_reach(tool, depth)
  if count > max_passes { fail :too_many_passes(count) }
  Int(count)
}
