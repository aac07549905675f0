// What it means for a program to be safe on a machine. These definitions read the finished blocks
// as a controller would, with the repeated words already left out. Only claims use them.

import ./block { Block, Spin }
import ./bulge { GridArc }
import ./length { Position }
import ./modal { State }
import ./setup { CheckedTool, Setup }

// All that's asked of a whole program, whatever it draws.
pub spec fn is_sound(setup: Setup, blocks: [Block]) -> Bool {
  is_safe(setup, blocks) and repeats_nothing(blocks) and is_parked(setup, state_after(blocks))
}

pub spec fn state_after(blocks: [Block]) -> State {
  last = blocks.last() else return State {}
  state_after(blocks[..blocks.size - 1]).after(last)
}

pub spec fn is_safe(setup: Setup, blocks: [Block]) -> Bool {
  last = blocks.last() else return true
  earlier = blocks[..blocks.size - 1]
  is_safe(setup, earlier) and is_safe_block(setup, state_after(earlier), last)
}

// No block is idle, and no word repeats a setting that's known.
pub spec fn repeats_nothing(blocks: [Block]) -> Bool {
  last = blocks.last() else return true
  earlier = blocks[..blocks.size - 1]
  before = state_after(earlier)
  repeats_nothing(earlier) and not before.has_no_need_of(last) and not before.is_repeated_by(last)
}

pub spec fn is_safe_block(setup: Setup, before: State, block: Block) -> Bool {
  match block {
    :move(move) =>
      before.has_modes and is_safe_move(setup, before, before.after(block), move.to_center)
    :spin(spin) => is_safe_spin(setup, before, before.after(block), spin)
    :stop_spindle => setup.lift is :z_axis(_) and is_raised(setup, before)
    :wait(pause) => is_safe_wait(setup, before, pause)
    // Nothing measures a tool that's loaded by hand, so on a Z axis its length is up to the
    // operator.
    :ask_for_tool(tool, wording) => setup.tool_change is :manual
      and can_load(setup, before, tool)
      and (wording is :tool_and_length) == (setup.lift is :z_axis(_))
    // A changer numbers its tools from 1, and may take 0 to mean "unload".
    :change_tool(tool) =>
      setup.tool_change is :automatic and tool >= 1 and can_load(setup, before, tool)
    :set_modes => true
    :use_tool_length(tool) => setup.applies_tool_length()
      and (tool is none or before.tool == tool)
      and not is_lowered(setup, before)
  }
}

// A tool that's down leaves the work only by going all the way to `up`. So one that lands again has
// been raised, and isn't dragged from one stroke to the next.
pub proof fn leaves_only_by_a_lift(setup: Setup, before: State, block: Block) {
  require is_safe_block(setup, before, block), is_lowered(setup, before)
  claim is_raised(setup, before.after(block)) != is_lowered(setup, before.after(block))
}

// Nothing else happens until a servo has had time to move, or a spindle to get up to speed.
spec fn is_safe_spin(setup: Setup, before: State, next: State, spin: Spin) -> Bool {
  if setup.lift is :servo(servo) {
    return spin.pause == servo.pause and (is_raised(setup, next) or can_draw(setup, next))
  }

  spindle = loaded_tool(setup, before)?.spindle else return false
  is_raised(setup, before) and is_ready(setup, next) and spin.pause == spindle.spin_up
}

// The only wait that stands alone is for a tool that has been stopped, and is that tool's own time.
spec fn is_safe_wait(setup: Setup, before: State, pause: Duration) -> Bool {
  spindle = loaded_tool(setup, before)?.spindle else return false
  before.is_spindle_on == false and before.waited == 0s and pause == spindle.spin_up
}

spec fn can_load(setup: Setup, state: State, tool: Int) -> Bool {
  setup.tools.has(tool) and is_parked(setup, state) and is_at_rest(setup, state)
}

// A hand or a changer can take hold of the tool. One that spins goes on turning once it's turned
// off, for as long as it takes to spin up.
pub spec fn is_at_rest(setup: Setup, state: State) -> Bool {
  if setup.lift is :servo(_) { return true }
  state.is_spindle_on == false
    and if loaded_tool(setup, state)?.spindle is some(spindle) { state.waited >= spindle.spin_up }
}

// The area is a rectangle, so a straight move is inside it if both of its ends are.
spec fn is_safe_move(setup: Setup, before: State, next: State, to_center: Position?) -> Bool {
  motion = next.motion else return false
  if motion is :rapid | :line and to_center is not none { return false }
  if motion is :rapid {
    return is_raised(setup, before) and is_raised(setup, next) and is_on_grid(setup, next)
  }

  if not (next.speed is some(speed) and 1 <= speed <= setup.max_speed) { return false }
  if motion is :line and next.x == before.x and next.y == before.y {
    return is_safe_lift(setup, next)
  }

  can_draw(setup, before)
    and can_draw(setup, next)
    and next.z == before.z
    and (motion is :line or is_safe_arc(setup, before, next, to_center))
}

// A move in Z alone goes to `up` or to a depth that the machine allows, and to no other height.
spec fn is_safe_lift(setup: Setup, next: State) -> Bool {
  setup.lift is :z_axis(heights)
    and next.speed == heights.speed
    and is_calibrated(setup, next)
    and (is_raised(setup, next) or can_draw(setup, next))
}

spec fn is_safe_arc(setup: Setup, before: State, next: State, to_center: Position?) -> Bool {
  start = position(before) else return false
  end = position(next) else return false
  offset = to_center else return false
  arc = GridArc { start, end, to_center: offset, is_clockwise: next.motion == :clockwise }
  setup.supports_arcs and arc.stays_in(setup.grid.area())
}

// The tool is raised and at home, and the program has left no spindle on.
pub spec fn is_parked(setup: Setup, state: State) -> Bool {
  is_raised(setup, state) and position(state) == setup.home and not is_spinning(setup, state)
}

pub spec fn is_spinning(setup: Setup, state: State) -> Bool {
  setup.lift is :z_axis(_) and state.is_spindle_on == true
}

// The machine will take a place or a height as it's meant.
pub spec fn is_calibrated(setup: Setup, state: State) -> Bool {
  state.has_modes and (not setup.applies_tool_length() or state.has_tool_length)
}

pub spec fn loaded_tool(setup: Setup, state: State) -> CheckedTool? {
  setup.tools.get(
    try if setup.tool_change is :fixed { setup.tools.keys().first() } else { state.tool }
  )
}

// A tool is loaded, and turns at its own rpm if it's one that spins, and not at all otherwise.
pub spec fn is_ready(setup: Setup, state: State) -> Bool {
  tool = loaded_tool(setup, state) else return false
  spindle = tool.spindle else return not is_spinning(setup, state)
  is_spinning(setup, state) and state.spindle_level == spindle.rpm
}

pub spec fn is_raised(setup: Setup, state: State) -> Bool {
  match setup.lift {
    :z_axis(heights) => state.z == heights.up
    :servo(servo) => state.is_spindle_on == true and state.spindle_level == servo.up
  }
}

pub spec fn is_lowered(setup: Setup, state: State) -> Bool {
  depth_of_tool(setup, state) is not none
}

// It's none unless the tool is from the surface to `max_depth`. With no work, it's 0 at `down`, and
// none anywhere else.
pub spec fn depth_of_tool(setup: Setup, state: State) -> Int? {
  match setup.lift {
    :z_axis(heights) => {
      z = try state.z
      work = heights.work else return if z == heights.down { 0 } else { none }
      depth = if heights.up > work.surface { work.surface - z } else { z - work.surface }
      if 0 <= depth <= work.max_depth { depth } else { none }
    }
    :servo(servo) => if state.is_spindle_on == true and state.spindle_level == servo.down {
      0
    } else {
      none
    }
  }
}

pub spec fn can_draw(setup: Setup, state: State) -> Bool {
  is_lowered(setup, state) and is_on_grid(setup, state) and is_ready(setup, state)
}

spec fn is_on_grid(setup: Setup, state: State) -> Bool {
  position(state) is some(place) and setup.grid.can_reach(place)
}

pub spec fn position(state: State) -> Position? { Position { x: try state.x, y: try state.y } }
